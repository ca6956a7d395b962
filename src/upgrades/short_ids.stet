// Reads version 1 of the state. The builds that saved it had short ids, and knew a reading by just
// its sensor and its number.
part of correlator

data ReadingIdV1 { sensor: Text, seq: Size }

type CorrelatorV1 {
  elapsed: Duration = 0s,
  sensors: Map<Text, OldSensor> = Map(),
  open: Map<ReadingIdV1, Held> = Map(),
  closed: List<Held> = [],
}
  claim every id, held in @open { old_id(held.reading) == id }
  claim every id, _ in @open { is_recorded(@sensors, id) }
  claim every held in @closed {
    is_recorded(@sensors, old_id(held.reading)) and not @open.has(old_id(held.reading))
  }

pub CorrelatorV1 is Bytes

fn old_id(one: Reading) -> ReadingIdV1 { ReadingIdV1 { sensor: one.sensor, seq: one.seq } }

spec fn is_recorded(sensors: Map<Text, OldSensor>, id: ReadingIdV1) -> Bool {
  sensors.get(id.sensor) is some(sensor) and sensor.numbers.has(id.seq)
}

fn CorrelatorV1.upgraded(self) -> Correlator {
  var open = Map<ReadingId, Held>(), recent = Map<ReadingId, Duration>()
  for _, held in @open {
    invariant every id, one in open {
      one.reading.id() == id and recent.has(id) and @open.has(old_id(one.reading))
    }

    open[held.reading.id()] = held
    recent[held.reading.id()] = @elapsed
  }

  for done, held in @closed {
    invariant every id, _ in open { recent.has(id) }
    invariant every one in @closed[..done] { recent.has(one.reading.id()) }

    recent[held.reading.id()] = @elapsed
  }

  var numbers = Map<Text, NumberSet>()
  for name, sensor in @sensors { numbers[name] = sensor.numbers }

  seen = Seen.upgraded(recent, @sensors)
  Correlator { elapsed: @elapsed, seen, numbers, open, closed: @closed, ledger: @ledger() }
}

// Version 1 kept no bills, so any reading that it closed may have been in one.
fn CorrelatorV1.ledger(self) -> Ledger {
  var ledger = Ledger(), held_numbers = Map<Text, NumberSet>(), first_open = Map<Text, Moment>()
  for held in @closed {
    ledger.record(none, [held.reading], @elapsed)
    _ = held_numbers.get_or_insert(held.reading.sensor, NumberSet()).add(held.reading.seq)
  }

  for id, held in @open {
    _ = held_numbers.get_or_insert(id.sensor, NumberSet()).add(id.seq)
    first_open[id.sensor] = min(first_open.get(id.sensor) else held.reading.at, held.reading.at)
  }

  // What a sensor had forgotten is taken to be older than what it had open.
  for name, sensor in @sensors {
    if held_numbers.get(name) == sensor.numbers { continue }
    if first_open.get(name) is some(first) {
      ledger.presume_billed_before(first - matching.shortest_return)
    } else {
      ledger.presume_billed_before(sensor.latest)
      ledger.presume_billed_at(sensor.latest)
    }
  }

  ledger
}
