// Tells a new reading from a repeat.
//
// Each reading is remembered for an hour. After that, all that's kept is which numbers its sensor
// used on that day, and the periods in which that sensor reported its kind in its lane. A line
// that fits both could be a repeat, so it's taken for one.
part upgrades/seen

import bytes { Bytes }
import ./number_set { NumberSet }
import ./periods { Periods }
import ./reading { Kind, ReadingId }

const memory = 1h

// Numbers aren't kept by lane, since a sensor that sees several would leave a gap after each one.
data SensorDay { sensor: Text, day: Moment }
data Source { sensor: Text, kind: Kind, lane: Size }

pub type Seen {
  recent: Map<ReadingId, Duration> = Map(),  // when each one came
  forgotten: Forgotten = Forgotten {},
}

type Forgotten {
  numbers: Map<SensorDay, NumberSet> = Map(),
  times: Map<Source, Periods> = Map(),
  old_sensors: Map<Text, OldSensor> = Map(),
}

pub Seen is Bytes
pub Forgotten is Bytes

pub type Arrival = new | repeat | presumed_repeat

pub fn Seen.new() -> Seen { Seen {} }

// Returns true if this would be dropped as a repeat. Once that's true, it stays true.
pub fn Seen.has(self, id: ReadingId) -> Bool { @recent.has(id) or @forgotten.may_have(id) }

pub fn Seen.add(edit self, id: ReadingId, now: Duration) -> Arrival {
  claim (result is :new) == not (old self).has(id)
  claim every other: ReadingId { @has(other) == (other == id or (old self).has(other)) }

  if @recent.has(id) { return :repeat }
  if @forgotten.may_have(id) { return :presumed_repeat }
  @recent[id] = now
  :new
}

pub fn Seen.forget_old(edit self, now: Duration) {
  claim every id: ReadingId { not (old self).has(id) or @has(id) }

  for id, since in @recent {
    invariant every other, came in @recent {
      _rest.has(other) or now - came < memory or @forgotten.may_have(other)
    }

    if now - since >= memory { @forgotten.add(id) }
  }

  @recent.retain((_, since) => now - since < memory)
}

fn day_of(id: ReadingId) -> SensorDay {
  SensorDay { sensor: id.sensor, day: id.at.round_down(24h) }
}

fn source_of(id: ReadingId) -> Source { Source { sensor: id.sensor, kind: id.kind, lane: id.lane } }

fn Forgotten.may_have(self, id: ReadingId) -> Bool {
  (@numbers.get(day_of(id)) is some(numbers)
      and numbers.has(id.seq)
      and @times.get(source_of(id)) is some(times)
      and times.has(id.at))
    or (@old_sensors.get(id.sensor) is some(sensor)
      and sensor.numbers.has(id.seq)
      and id.at <= sensor.latest)
}

fn Forgotten.add(edit self, id: ReadingId) {
  claim @may_have(id)
  claim every other: ReadingId { not (old self).may_have(other) or @may_have(other) }

  _ = @numbers.get_or_insert(day_of(id), NumberSet()).add(id.seq)
  @times.get_or_insert(source_of(id), Periods()).add(id.at)
}
