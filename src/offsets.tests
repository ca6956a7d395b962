test "an amount is a whole number of ms or s, with an optional sign, and at most a day" {
  (text, amount) = each(
    ("-500ms", -500ms),
    ("+18s", 18s),
    ("018s", 18s),
    ("-0ms", 0s),
    ("-86400s", -24h),
    ("86400000ms", 24h),
  )
  expect SensorOffset.read("Cam_1-b={text}") == SensorOffset { sensor: "Cam_1-b", amount }
}

test "any other amount is refused" {
  misshapen = [
    "", "s", "-ms", "5", "1m", "1us", "1S", "1.0s", "1e3ms", "1_0s", " 1s", "+-1s", "1s=1s",
  ]
  too_large = ["-86401s", "86400001ms", "9223372036854775807s", "-99999999999999999999ms"]
  for text in misshapen { expect SensorOffset.read("camera={text}") is none }
  for text in too_large { expect SensorOffset.read("camera={text}") is none }
}

test "a name is one that a sensor could have" {
  expect SensorOffset.read("{"c".repeat(64)}=1s") is not none
  expect SensorOffset.read("{each("", "cam.1", "cam ", "é", "c".repeat(65))}=1s") is none
}
