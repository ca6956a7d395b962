import ./samples { as_echo, axles, car, names, plate, tag }

// Names the readings that are joined.
fn strays(readings: [Reading]) -> Text {
  names(join(readings, 400ms).filter(one => one.joined is not none))
}

// ## Echoes

test "a tag is an echo in the lane on either side of its camera's, whether or not that heard it" {
  heard = tag(2, 50, "a-1", lane: each(0, 2))
  own = each(car(1, 0, "A1"), [plate(1, 0, "A1", confidence: 90)])
  expect join(own + [heard], 400ms) == own + [as_echo(heard, 1)]
}

test "an echo is within twice the tolerance of its camera's reading" {
  expect strays([plate(1, 0, "A"), tag(1, each(-800, 800), "A", lane: 2)]) == "t1"
  expect strays([plate(1, 0, "A"), tag(1, each(-801, 801), "A", lane: 2)]) == ""
}

test "a tag is no echo two lanes away, or of another plate, or unless the camera was once sure" {
  heard = tag(1, 0, "A", lane: 2)
  unsure = plate(1, 0, "A", confidence: 89)
  expect strays([heard, each(plate(1, 0, "A", lane: 4), plate(1, 0, "B"), unsure, axles(1, 0))])
    == ""
  expect strays([heard, unsure, plate(2, 10, "A")]) == "t1"
}

test "a tag is no echo if any other lane's camera names its plate, however unsurely" {
  echo = [plate(1, 0, "A"), tag(1, 0, "A", lane: 2)]
  lane = each(2, 3, 9)
  expect strays(echo + [plate(2, each(-800, 800), "A", lane, confidence: 0)]) == ""
  expect strays(echo + [plate(2, each(-801, 801), "A", lane)]) == "t1"
}
