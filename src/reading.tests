fn line(kind: Str, rest: Str, sensor: Str = "north-1") -> Text {
  `{"kind":"`
    + kind
    + `","sensor":"`
    + sensor
    + `","seq":7,"lane":2,"at":"2027-03-01T09:00:00.250Z",`
    + rest
    + `}`
}

test "each kind of reading is read, and written back as it came" {
  text = each(
    line("tag", `"tag":"T-88","plate":"AB 123"`),
    line("plate", `"plate":"ab-123","confidence":97`),
    line("axles", `"axles":5`),
  )
  found = parse(text)
  expect found.id() is ReadingId { sensor: "north-1", seq: 7, lane: 2, .. }
  expect found.id().at == found.at and text.starts_with(`{"kind":"` + found.id().kind.name)
  expect json.encode(found) == text
  expect bytes.try_decode<Reading>(bytes.encode(found)) == found
}

test "a line can't say that it's joined" {
  joined = each(`"echo"`, `{"echo":1}`, `7`)
  expect parse(line("tag", `"tag":"T-88","plate":"AB123","joined":` + joined))
    == parse(line("tag", `"tag":"T-88","plate":"AB123"`))
}

test "a line can't give its own offset" {
  member = each(`"offset_ms":500`, `"offset_ms":"x"`, `"offset":"1s"`)
  expect parse(line("axles", `"axles":2,` + member)) == parse(line("axles", `"axles":2`))
}

test "a plate's case, spaces and hyphens don't matter" {
  expect parse(line("tag", `"tag":"T-88","plate":"AB 123"`)).plate() == "AB123"
  expect parse(line("plate", `"plate":"ab-123","confidence":97`)).plate() == "AB123"
}

test "a reading that makes no sense is refused" {
  text = each(
    line("axles", `"axles":0`),
    line("axles", `"axles":`),
    line("plate", `"plate":" - ","confidence":97`),
    line("plate", `"plate":"AB123","confidence":101`),
    line("tag", `"tag":"","plate":"AB123"`),
    line("tag", `"tag":"T-88"`),
    line("speed", `"kph":90`),
  )
  expect parse(text) fails json.Error { .. }
}

test "a sensor's name can't make two ids alike, or break a header" {
  text = line("axles", `"axles":2`, sensor: each("", "a.1", "a b", `a\n`))
  expect parse(text) fails json.Error { path: "sensor", .. }
}
