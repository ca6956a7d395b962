// The terms that say where the ledger keeps a bill's times, and a lemma.
part of ledger

// One of a billed reading's two times. Only claims use it, but a spec type's text would have no
// limit, and couldn't be passed to `Offsets.get`.
type Stamp = corrected(Moment) | by_sensor(sensor: Text, at: Moment)

spec fn Stamp.at(self) -> Moment {
  match self {
    :corrected(at) | :by_sensor(_, at) => at
  }
}

// It's within 10 s of the reading. A sensor's own time is compared by these offsets.
spec fn Stamp.is_close_to(self, one: Reading, offsets: Offsets) -> Bool {
  match self {
    :corrected(at) => -10s <= at - one.corrected_at() <= 10s
    :by_sensor(sensor, at) => -10s <= at - offsets.time_of(one) + offsets.get(sensor) <= 10s
  }
}

spec fn Mark.has(self, stamp: Stamp) -> Bool {
  match stamp {
    :corrected(at) => @corrected_at() == at
    :by_sensor(sensor, at) => @sensor == sensor and @at == at
  }
}

spec fn Ledger.is_marked(self, identity: Identity, stamp: Stamp) -> Bool {
  @marks.get(Slot { identity, number: slot_number(stamp.at()) }) is some(marks)
    and any mark in marks { mark.has(stamp) }
}

spec fn Ledger.has_forgotten(self, stamp: Stamp) -> Bool {
  match stamp {
    :corrected(at) => @forgotten.holds(at)
    :by_sensor(sensor, at) => @forgotten_by_sensor.get(sensor) is some(times) and times.holds(at)
  }
}

spec fn Ledger.covers(self, identity: Identity, stamp: Stamp) -> Bool {
  @has_forgotten(stamp) or @is_marked(identity, stamp)
}

spec fn Ledger.guards(self, billed: Reading, stamp: Stamp) -> Bool {
  (if billed.plate() is some(plate) { @covers(:plate(plate), stamp) } else { true })
    and (if billed.tag() is some(tag) { @covers(:tag(tag), stamp) } else { true })
}

spec fn Ledger.has_mark(self, identity: Identity, billed: Reading, hour_start: Duration) -> Bool {
  @marks.get(Slot { identity, number: slot_number(billed.at) }) is some(marks)
    and any mark in marks {
      mark.has(:by_sensor(billed.sensor, billed.at)) and mark.hour_start >= hour_start
    }
}

spec fn has_slots_around(numbers: [Int], at: Moment) -> Bool {
  every other: Moment {
    if -10s <= other - at <= 10s { numbers.has(slot_number(other)) }
  }
}

spec fn has_slots_near(numbers: [Int], one: Reading, offsets: Offsets) -> Bool {
  every stamp: Stamp {
    not stamp.is_close_to(one, offsets) or numbers.has(slot_number(stamp.at()))
  }
}

// A ledger only gains bills during a round, so what it allows later, it would have at the start.
pub proof fn allowed_at_start(
  start: Ledger,
  later: Ledger,
  readings: [Reading],
  recent: [Offsets],
) {
  require later.guards_all_of(start), later.remembers_all_of(start)
  claim not later.allows(readings, recent) or start.allows(readings, recent)
}
