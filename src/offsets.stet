// What the operator has said of the sensors' clocks, for one run of the worker.
import ./reading { Name, Offset, Reading }

// One --offset option, such as "camera=-500ms".
pub data SensorOffset { sensor: Name, amount: Offset }

pub SensorOffset is Shown {
  fn text(self) -> Text { "{@sensor}={@amount.ms()}ms" }
}

pub SensorOffset is FromText {
  misfit = "must be a sensor and a whole number of ms or s, as in camera=-500ms, within 86400s"

  fn read(text: Str) -> SensorOffset? {
    (sensor, amount) = text.cut('=')
    SensorOffset { sensor: try Name.of(sensor), amount: try parse_amount(try amount) }
  }
}

fn parse_amount(text: Str) -> Offset? {
  (number, unit) = match text.strip_suffix("ms") {
    some(number) => (number, 1ms)
    none => (try text.strip_suffix("s"), 1s)
  }

  Offset.of(unit * (try number.to_int()))
}

pub data Offsets { by_sensor: Map<Text, Offset> = Map() }

// Returns none if a sensor is named twice.
pub fn Offsets.from(given: [SensorOffset]) -> Offsets? {
  by_sensor: Map<Text, Offset> = Map.of(given, one => (one.sensor, one.amount))
  if by_sensor.size == given.size { Offsets { by_sensor } } else { none }
}

pub fn Offsets.get(self, sensor: Text) -> Offset { @by_sensor.get(sensor) else 0s }

pub fn Offsets.correct(self, one: Reading) -> Reading {
  Reading { ..one, offset: @get(one.sensor) }
}
