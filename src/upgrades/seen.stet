// What the upgrades need of the readings that have been seen.
part of seen

// ## Short ids

// All that those builds kept of a sensor's readings.
pub data OldSensor { numbers: NumberSet, latest: Moment }

pub fn Seen.upgraded(
  take recent: Map<ReadingId, Duration>,
  take old_sensors: Map<Text, OldSensor>,
) -> Seen {
  claim every id, _ in old recent { result.has(id) }

  Seen { recent, forgotten: Forgotten { old_sensors } }
}

// ## Before offsets
//
// A *witness* is a sensor that read a tag or a plate, and so may have had a part in a bill.

// Returns the sensors that read a tag or a plate at each time, of the readings that are remembered.
pub fn Seen.recent_witnesses(self) -> Map<Moment, List<Text>> {
  var witnesses = Map<Moment, List<Text>>()
  for id, _ in @recent {
    if id.kind is not :axles { witnesses.get_or_insert(id.at, []).push_unique(id.sensor) }
  }

  witnesses
}

// Returns when each sensor may have read a tag or a plate that's been forgotten.
pub fn Seen.forgotten_witnesses(self) -> List<(Text, Periods)> {
  var witnesses = List<(Text, Periods)>()
  for source, times in @forgotten.times {
    if source.kind is not :axles { witnesses.push((source.sensor, times)) }
  }

  for name, sensor in @forgotten.old_sensors {
    var times = Periods()
    times.add(sensor.latest)
    witnesses.push((name, times))
  }

  witnesses
}
