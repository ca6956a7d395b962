import ./samples { as_echo, as_misread, axles, car, names, plate, tag }

// Names the readings that are joined.
fn strays(readings: [Reading]) -> Text {
  names(join(readings, 400ms).filter(one => one.joined is not none))
}

// ## Echoes

test "a tag is an echo in the lane on either side of its camera's, whether or not that heard it" {
  heard = tag(2, 50, "a-1", lane: each(0, 2))
  own = each(car(1, 0, "A1"), [plate(1, 0, "A1", confidence: 90)])
  expect join(own + [heard], 400ms) == own + [as_echo(heard, 1)]
}

test "an echo is within twice the tolerance of its camera's reading" {
  expect strays([plate(1, 0, "A"), tag(1, each(-800, 800), "A", lane: 2)]) == "t1"
  expect strays([plate(1, 0, "A"), tag(1, each(-801, 801), "A", lane: 2)]) == ""
}

test "a tag is no echo two lanes away, or of another plate, or unless the camera was once sure" {
  heard = tag(1, 0, "A", lane: 2)
  unsure = plate(1, 0, "A", confidence: 89)
  expect strays([heard, each(plate(1, 0, "A", lane: 4), plate(1, 0, "B"), unsure, axles(1, 0))])
    == ""
  expect strays([heard, unsure, plate(2, 10, "A")]) == "t1"
}

test "a tag is no echo if any other lane's camera names its plate, however unsurely" {
  echo = [plate(1, 0, "A"), tag(1, 0, "A", lane: 2)]
  lane = each(2, 3, 9)
  expect strays(echo + [plate(2, each(-800, 800), "A", lane, confidence: 0)]) == ""
  expect strays(echo + [plate(2, each(-801, 801), "A", lane)]) == "t1"
}

// ## Misreads

fn unsure(seq: Int, ms: Int, number: Str, lane: Int = 1) -> Reading {
  plate(seq, ms, number, lane, confidence: 89)
}

test "a misread has at most one character changed, added or dropped, or no letter or digit" {
  spelled = each("A8123", "XB123", "ab-12", "B123", "AB1234", "AXB123", "A??28", "????", "?", "*.")
  own: List<Reading> = [tag(1, 0, "ab 123"), axles(1, 0)]
  camera = unsure(1, each(-90, 90), spelled)
  expect join(own + [camera], 400ms) == own + [as_misread(camera, "AB123")]
}

test "two slips are too many, and a swap is two" {
  spelled = each("A8128", "BA123", "XY?99", "AB1", "AB12345", "A??", "Ж", "٣")
  expect strays([tag(1, 0, "AB123"), axles(1, 0), unsure(1, 90, spelled)]) == ""
}

test "a character is a code point, and only the camera's question mark is free" {
  expect could_be_misread("ЖН123", "ЖК123") and could_be_misread("??123", "京Ж124")
  expect not could_be_misread("E\u{301}1", "É1")
  expect not could_be_misread("AB124", "A?123")
}

test "a misread's readings are all unsure ones from the camera, and its partner's are all tags" {
  three = [tag(1, 0, "AB123"), axles(1, 0), unsure(1, 90, "A8123")]
  expect strays(three + [unsure(2, 0, "a-8123"), tag(2, 10, "AB123")]) == "p1+p2"

  other = each(plate(2, 0, "A8123", confidence: 90), tag(2, 0, "A8123"), unsure(2, 0, "AB123"))
  expect strays(three + [other]) == ""
}

test "nothing is a misread if either sighting fits another count, or a third fits theirs" {
  three = [tag(1, 0, "AB123"), axles(1, 0), unsure(1, 90, "A8123")]
  expect strays(three + [each(axles(2, -400), axles(2, 490), tag(2, 400, "Z"))]) == ""
  expect strays(three + [each(axles(2, -401), axles(2, 491), tag(2, 401, "Z"))]) == "p1"
  expect strays([three[0], three[2]]) == ""
}

test "misreads are looked for once the echoes have moved" {
  echo = [plate(2, 0, "AB123", lane: 2), tag(2, 0, "AB123")]
  expect strays(echo + [axles(1, 0), unsure(1, 0, "?")]) == "t2"
  expect strays(echo + [axles(1, 0), unsure(1, 0, "CD45"), tag(1, 0, "CD456")]) == "t2+p1"
}

test "a misread still stops a tag of the plate that it spelled from being an echo" {
  three = [tag(1, 0, "AB123"), axles(1, 0), unsure(1, 90, "A8123")]
  expect strays(three + [plate(2, 0, "A8123", lane: 3), tag(2, 0, "A8123", lane: 4)]) == "p1"
}
