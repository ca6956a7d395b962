import ./samples { Strayed, as_echo, as_misread, axles, names, plate, readings_of, tag, vehicle }

// Names the readings that are joined.
fn strays(readings: [Reading]) -> Text {
  names(join(readings, 400ms).filter(one => one.joined is not none))
}

// ## Echoes

test "a tag is an echo in the lane on either side of its camera's, whether or not that heard it" {
  heard = tag(2, 50, "a-1", lane: each(0, 2))
  own = each(vehicle(1, 0, "A1"), [plate(1, 0, "A1", confidence: 90)])
  expect join(own + [heard], 400ms) == own + [as_echo(heard, 1)]
}

test "an echo is within twice the tolerance of its camera's reading" {
  expect strays([plate(1, 0, "A"), tag(1, each(-800, 800), "A", lane: 2)]) == "t1"
  expect strays([plate(1, 0, "A"), tag(1, each(-801, 801), "A", lane: 2)]) == ""
}

test "a tag is no echo two lanes away, or of another plate, or unless the camera was once sure" {
  heard = tag(1, 0, "A", lane: 2)
  unsure = plate(1, 0, "A", confidence: 89)
  expect strays([heard, each(plate(1, 0, "A", lane: 4), plate(1, 0, "B"), unsure, axles(1, 0))])
    == ""
  expect strays([heard, unsure, plate(2, 10, "A")]) == "t1"
}

test "a tag is no echo if any other lane's camera names its plate, however unsurely" {
  echo = [plate(1, 0, "A"), tag(1, 0, "A", lane: 2)]
  lane = each(2, 3, 9)
  expect strays(echo + [plate(2, each(-800, 800), "A", lane, confidence: 0)]) == ""
  expect strays(echo + [plate(2, each(-801, 801), "A", lane)]) == "t1"
}

// ## Misreads

fn unsure(seq: Int, ms: Int, number: Str, lane: Int = 1) -> Reading {
  plate(seq, ms, number, lane, confidence: 89)
}

test "a misread has at most one character changed, added or dropped, or no letter or digit" {
  spelled = each("A8123", "XB123", "ab-12", "B123", "AB1234", "AXB123", "A??28", "????", "?", "*.")
  own: List<Reading> = [tag(1, 0, "ab 123"), axles(1, 0)]
  camera = unsure(1, each(-90, 90), spelled)
  expect join(own + [camera], 400ms) == own + [as_misread(camera, "AB123")]
}

test "two slips are too many, and a swap is two" {
  spelled = each("A8128", "BA123", "XY?99", "AB1", "AB12345", "A??", "Ж", "٣")
  expect strays([tag(1, 0, "AB123"), axles(1, 0), unsure(1, 90, spelled)]) == ""
}

test "a character is a code point, and only the camera's question mark is free" {
  expect could_be_misread("ЖН123", "ЖК123") and could_be_misread("??123", "京Ж124")
  expect not could_be_misread("E\u{301}1", "É1")
  expect not could_be_misread("AB124", "A?123")
}

test "a misread's readings are all unsure ones from the camera, and its partner's are all tags" {
  three = [tag(1, 0, "AB123"), axles(1, 0), unsure(1, 90, "A8123")]
  expect strays(three + [unsure(2, 0, "a-8123"), tag(2, 10, "AB123")]) == "p1+p2"

  other = each(plate(2, 0, "A8123", confidence: 90), tag(2, 0, "A8123"), unsure(2, 0, "AB123"))
  expect strays(three + [other]) == ""
}

test "nothing is a misread if either sighting fits another count, or a third fits theirs" {
  three = [tag(1, 0, "AB123"), axles(1, 0), unsure(1, 90, "A8123")]
  expect strays(three + [each(axles(2, -400), axles(2, 490), tag(2, 400, "Z"))]) == ""
  expect strays(three + [each(axles(2, -401), axles(2, 491), tag(2, 401, "Z"))]) == "p1"
  expect strays([three[0], three[2]]) == ""
}

test "misreads are looked for once the echoes have moved" {
  echo = [plate(2, 0, "AB123", lane: 2), tag(2, 0, "AB123")]
  expect strays(echo + [axles(1, 0), unsure(1, 0, "?")]) == "t2"
  expect strays(echo + [axles(1, 0), unsure(1, 0, "CD45"), tag(1, 0, "CD456")]) == "t2+p1"
}

test "a misread still stops a tag of the plate that it spelled from being an echo" {
  three = [tag(1, 0, "AB123"), axles(1, 0), unsure(1, 90, "A8123")]
  expect strays(three + [plate(2, 0, "A8123", lane: 3), tag(2, 0, "A8123", lane: 4)]) == "p1"
}

// ## A slow model, from the words in NOTES.md

fn is_within(one: Reading, other: Reading, limit: Duration) -> Bool {
  (one.at - other.at).abs() <= limit
}

fn model_echo(one: Reading, all: [Reading]) -> Reading {
  cameras = all.filter(
    other => other.kind() is :plate
      and other.plate() == one.plate()
      and is_within(one, other, 800ms)
  )
  [lane] = Set.of(cameras.map(camera => camera.lane)).keys() else return one
  is_echo = one.kind() is :tag
    and (lane == one.lane + 1 or lane == one.lane - 1)
    and cameras.any(camera => (camera.confidence() else 0) >= 90)
  if is_echo { as_echo(one, lane) } else { one }
}

fn model_fits(sighting: [Reading], count: Reading) -> Bool {
  count.kind() is :axles
    and sighting.all(one => one.counted_lane() == count.lane and is_within(one, count, 400ms))
}

fn model_misread(one: Reading, sightings: [List<Reading>], all: [Reading]) -> Reading {
  own = sightings.first_where(sighting => sighting.has(one)) else return one
  if not own.all(each => each.kind() is :plate and (each.confidence() else 0) < 90) { return one }
  [count] = all.filter(each => model_fits(own, each)) else return one
  [tags] = sightings.filter(other => other != own and model_fits(other, count)) else return one
  if not tags.all(each => each.kind() is :tag) { return one }
  if all.any(each => each != count and model_fits(tags, each)) { return one }

  (some(spelled), some(number)) = (one.plate(), tags[0].plate()) else panic("both name plates")
  if model_resembles(spelled, number) { as_misread(one, number) } else { one }
}

fn model_resembles(spelled: Str, number: Str) -> Bool {
  spelled.char_list().all(char => char is '?' | '*')
    or edits(spelled.char_list(), number.char_list()) <= 1
}

fn edits(seen: [Char], real: [Char]) -> Int {
  if seen.is_empty() or real.is_empty() { return seen.size + real.size }
  change = if seen[0] == real[0] or seen[0] == '?' { 0 } else { 1 }
  min(change + edits(seen[1..], real[1..]), 1 + min(edits(seen[1..], real), edits(seen, real[1..])))
}

test "strays are just those that the model finds, whatever their order" (traffic: List<Strayed>) {
  readings = readings_of(traffic.first_items(12))
  moved = readings.map(one => model_echo(one, readings))
  sightings = matching.sightings_in(matching.in_order(moved), 400ms)
  expected = moved.map(one => model_misread(one, sightings, moved))
  expect join(readings, 400ms) == expected
  expect join(readings.reversed(), 400ms) == expected.reversed()
}

test "every pair of short plates is compared as the model does" {
  var plates: List<Text> = [""]
  for index in 0..85 {
    for char in ["A", "Ж", "?", "*"] { plates.push(plates[index] + char) }
  }

  for spelled in plates[1..] {
    for number in plates[1..] {
      expect could_be_misread(spelled, number) == model_resembles(spelled, number)
    }
  }
}
