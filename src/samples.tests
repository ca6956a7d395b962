// Readings for tests. Each kind has its own sensor, whose name is a letter, so that a reading can
// be written as "t1", "p1" or "a1". Times are in milliseconds.
import format
import ./reading { AxleRead, Detail, Join, PlateRead, Reading, TagRead }

pub const year_9999 = 251_580_000_000_000

fn sample(sensor: Str, seq: Int, ms: Int, lane: Int, detail: Detail) -> Reading {
  at = Moment.from_ms(1_803_891_600_000 + ms)  // From 2027-03-01 at 09:00.
  Reading { sensor, seq, lane, at, detail: format.Flat(detail) }
}

// The tag is "T-" and its plate, unless another `number` is given.
pub fn tag(seq: Int, ms: Int, plate: Str, lane: Int = 1, number: Str? = none) -> Reading {
  sample("t", seq, ms, lane, :tag(TagRead { tag: number else "T-{plate}", plate }))
}

pub fn plate(seq: Int, ms: Int, number: Str, lane: Int = 1, confidence: Int = 99) -> Reading {
  sample("p", seq, ms, lane, :plate(PlateRead { plate: number, confidence }))
}

pub fn axles(seq: Int, ms: Int, lane: Int = 1, count: Int = 2) -> Reading {
  sample("a", seq, ms, lane, :axles(AxleRead { axles: count }))
}

// A whole vehicle, as all three sensors see it at one time.
pub fn vehicle(seq: Int, ms: Int, number: Str, lane: Int = 1, count: Int = 2) -> List<Reading> {
  [tag(seq, ms, number, lane), plate(seq, ms, number, lane, 97), axles(seq, ms, lane, count)]
}

// The same, if the camera misses it.
pub fn tag_and_count(seq: Int, ms: Int, number: Str, lane: Int = 1) -> List<Reading> {
  [tag(seq, ms, number, lane), axles(seq, ms, lane)]
}

// A second set of sensors has the next letters, "u", "q" and "b", and so has its own offsets.
pub fn from_second_sensors(readings: [Reading]) -> List<Reading> {
  readings.map(one => Reading { ..one, sensor: ["u", "q", "b"][Int(one.kind())] })
}

pub fn as_echo(one: Reading, lane: Int) -> Reading {
  Reading { ..one, joined: Frozen.of(Join.echo(lane)) }
}

pub fn as_misread(one: Reading, of: Str) -> Reading {
  Reading { ..one, joined: Frozen.of(Join.misread(of)) }
}

pub fn names(readings: [Reading]) -> Text { readings.map(one => "{one.sensor}{one.seq}").join("+") }

type Few = Int where 0 <= it < 3
type Tick = Int where 0 <= it < 12

// A generated reading. It has few lanes, plates and times, so that they often collide.
pub data Drawn { kind: Few, is_left: Bool, vehicle: Few, tick: Tick }

pub fn Drawn.reading(self, seq: Int) -> Reading {
  lane = if @is_left { 2 } else { 1 }
  match @kind {
    0 => tag(seq, @tick * 200, "V{@vehicle}", lane)
    1 => plate(seq, @tick * 200, "V{@vehicle}", lane)
    else => axles(seq, @tick * 200, lane)
  }
}

type Spelling = Int where 0 <= it < 5

// A generated vehicle, whose tag may be heard in other lanes and whose plate may be misread. Its
// readings are often enough together that strays are joined, and often enough among others'.
pub data Strayed {
  lane: Few,
  tick: Tick,
  number: Few,
  spelled: Spelling,
  is_confident: Bool,
  heard_in: Spelling,
  skews: [Spelling; 2],
  lost: Tick,
}

fn Strayed.readings(self) -> List<Reading> {
  ms = @tick * 400
  lane = @lane + 1
  tag_ms = ms + [0, 0, -400, 400, 1][@skews[0]]
  plate_ms = ms + [0, 0, -400, 400, -1][@skews[1]]
  number = ["AB1", "AB2", "CD"][@number]
  spelled = [number, number, "AB2", "?", "C?1"][@spelled]
  var readings: List<Reading> = [
    axles(0, ms, lane),
    plate(0, plate_ms, spelled, lane, if @is_confident { 90 } else { 89 }),
  ]

  tag_lanes: List<List<Int>> = [[lane], [lane], [lane, lane + 1], [lane - 1], [lane + 2]]
  for tag_lane in tag_lanes[@heard_in] { readings.push(tag(0, tag_ms, number, tag_lane)) }
  if @lost < readings.size { _ = readings.remove(@lost) }
  readings
}

// Each sensor numbers its readings from 1.
pub fn readings_of(traffic: [Strayed]) -> List<Reading> {
  var readings = traffic.flat_map(one => one.readings()), counted = Map<Text, Int>()
  for edit one in readings {
    counted.increment(one.sensor)
    one.seq = counted[one.sensor]
  }

  readings
}
