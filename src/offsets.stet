// What the operator has said of the sensors' clocks, at this start of the worker and at recent
// ones.
import bytes { Bytes }
import ./reading { Name, Offset, Reading }

const memory = 1h

// One --offset option, such as "camera=-500ms".
pub data SensorOffset { sensor: Name, amount: Offset }

pub SensorOffset is Shown {
  fn text(self) -> Text { "{@sensor}={@amount.ms()}ms" }
}

pub SensorOffset is FromText {
  misfit = "must be a sensor and a whole number of ms or s, as in camera=-500ms, within 86400s"

  fn read(text: Str) -> SensorOffset? {
    (sensor, amount) = text.cut('=')
    SensorOffset { sensor: try Name.of(sensor), amount: try parse_amount(try amount) }
  }
}

fn parse_amount(text: Str) -> Offset? {
  (number, unit) = match text.strip_suffix("ms") {
    some(number) => (number, 1ms)
    none => (try text.strip_suffix("s"), 1s)
  }

  Offset.of(unit * (try number.to_int()))
}

pub data Offsets { by_sensor: Map<Text, Offset> = Map() }

// Returns none if a sensor is named twice.
pub fn Offsets.from(given: [SensorOffset]) -> Offsets? {
  by_sensor: Map<Text, Offset> = Map.of(given, one => (one.sensor, one.amount))
  if by_sensor.size == given.size { Offsets { by_sensor } } else { none }
}

pub fn Offsets.get(self, sensor: Text) -> Offset { @by_sensor.get(sensor) else 0s }

pub fn Offsets.time_of(self, one: Reading) -> Moment { one.at + @get(one.sensor) }

pub fn Offsets.correct(self, one: Reading) -> Reading {
  Reading { ..one, offset: @get(one.sensor) }
}

// The offsets of each start that still counts. The first are those that are in force now.
pub type RecentOffsets = List<Offsets> where it.size > 0

// `until` is how long the worker had been running when other offsets took the place of these.
pub data EarlierStart { offsets: Offsets, until: Duration }

pub type History {
  pub readonly latest: Offsets? = none,
  pub readonly earlier: List<EarlierStart> = [],
}

pub History is Bytes

pub fn History.new() -> History { History {} }

pub fn History.begin(edit self, offsets: Offsets, now: Duration) {
  claim @latest == offsets and (old @earlier).is_prefix_of(@earlier)
  claim if old @latest is some(before) and before != offsets {
    @earlier.has(EarlierStart { offsets: before, until: now })
  }

  if @latest is some(before) and before != offsets {
    @earlier.push(EarlierStart { offsets: before, until: now })
  }

  @latest = offsets
}

pub fn History.recent(self, current: Offsets) -> RecentOffsets {
  claim identical(result[0], current)
  claim every start in @earlier {
    any offsets in result { identical(offsets, start.offsets) }
  }

  [current] + @earlier.map(start => start.offsets)
}

pub fn History.forget_old(edit self, now: Duration) {
  @earlier.retain(start => now - start.until < memory)
}
