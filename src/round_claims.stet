// The terms that `close_due`'s claims are written in. No code uses them. A method's `start` is the
// correlator as the round began.
part of correlator

// ## One passage for each reading

spec fn Correlator.closed_each_once(self, passages: [Passage], start: Correlator) -> Bool {
  (every id: ReadingId {
    passages.sum(one => copies_in(one.readings, id)) + @copies_open(id) == start.copies_open(id)
  })
    and every id: ReadingId {
      @has_closed(id) == (start.has_closed(id) or any one in passages { one.has_reading(id) })
    }
}

// Each passage is named for a reading that has never been in another.
spec fn Correlator.gave_new_ids(self, passages: [Passage], start: Correlator) -> Bool {
  passage.have_own_ids(passages) and every one in passages {
    one.is_named_for_source() and @has_closed(one.source()) and not start.has_closed(one.source())
  }
}

spec fn copies_in(readings: [Reading], id: ReadingId) -> Int {
  readings.count(one => one.id() == id)
}

spec fn Correlator.copies_open(self, id: ReadingId) -> Int {
  if @open.has(id) { 1 } else { 0 }
}

// ## One vehicle in each passage

// Each reading is as it came, with its own sensor's offset, and isn't joined unless that was asked
// for.
spec fn Correlator.is_true_to_readings(self, closed: Passage, rules: Rules) -> Bool {
  (every one in closed.readings {
    @agrees_with_open(one)
      and one.offset == rules.offsets.get(one.sensor)
      and (rules.join_strays or one.joined is none)
  })
    and is_one_vehicle(closed.readings, rules.tolerance)
    and if closed.outcome is :bill(charge) {
      justifies(closed.readings, charge, rules.tolerance)
    } else {
      true
    }
}

// No other reading is open under this one's id.
spec fn Correlator.agrees_with_open(self, one: Reading) -> Bool {
  if @open.get(one.id()) is some(held) { held.reading == one.as_it_came() } else { true }
}

spec fn is_sure(one: Reading) -> Bool { one.tag() is not none or (one.confidence() else 0) >= 90 }

// The readings are the axle count that's charged for, and tags or camera readings of the plate
// that's charged, all in the count's lane and within the tolerance of it. One of those is sure, all
// that are sure really gave that plate, and any tag is the one that's charged.
spec fn justifies(readings: [Reading], charge: Charge, tolerance: Duration) -> Bool {
  opaque
  (any count in readings {
    count.axles() == charge.axles and every one in readings {
      one == count or (one.plate() == charge.plate and is_near(one, count, tolerance))
    }
  })
    and any one in readings { is_sure(one) }
    and (every one in readings { not is_sure(one) or one.as_it_came().plate() == charge.plate })
    and charge.makes_sense()
    and (charge.tag is none or any one in readings { one.tag() == charge.tag })
    and every one in readings { one.tag() is none or one.tag() == charge.tag }
}

// ## Waiting

spec fn Correlator.has_waited(self, one: Reading, time: Duration) -> Bool {
  @open.get(one.id()) is some(held) and @elapsed - held.since >= time
}

// Only a bill with all three kinds of reading, all settled and none joined, closes before its
// window has ended.
spec fn Correlator.may_close(self, readings: [Reading], outcome: Outcome, rules: Rules) -> Bool {
  opaque
  (any one in readings { @has_waited(one, rules.window) })
    or (outcome is :bill(_)
      and (any one in readings { one.detail.value is :tag(_) })
      and (any one in readings { one.detail.value is :plate(_) })
      and every one in readings { @has_waited(one, rules.settle) and one.joined is none })
}

// ## No guessing

// The passage comes from this group, and if that has rivals, it's a review that lists them.
spec fn shows_rivals(closed: Passage, own: Group, groups: [Group], tolerance: Duration) -> Bool {
  (every one in closed.readings { own.readings.has(one) }) and every other in groups {
    if matching.are_rivals(own.readings, other.readings, tolerance) {
      closed.outcome is :review(doubt)
        and matching.lists(doubt.candidates, doubt.unlisted, other.readings)
    }
  }
}

// Just these readings are one of the groups, and it has no rival and no twin.
spec fn is_clear_in(groups: [Group], readings: [Reading]) -> Bool {
  opaque
  any found in groups {
    found.possible_partners.is_empty()
      and found.twins.is_empty()
      and every one: Reading { found.readings.has(one) == readings.has(one) }
  }
}

// ## One bill for each trip

// The bill takes every held reading of its trip, in any lane, so none of those can be in another.
// Nor has an earlier round billed that trip. Both go by these offsets and by each earlier start's.
spec fn Correlator.is_first_bill(
  self,
  billed: [Reading],
  held: [Reading],
  offsets: Offsets,
) -> Bool {
  has_whole_trip(billed, held, offsets)
    and (every earlier in @history.earlier { has_whole_trip(billed, held, earlier.offsets) })
    and @ledger.allows(billed, @history.recent(offsets))
}

// ## Nothing is forgotten

spec fn Correlator.keeps_all_of(self, start: Correlator) -> Bool {
  @ledger.guards_all_of(start.ledger)
    and @ledger.remembers_all_of(start.ledger)
    and start.closed.is_prefix_of(@closed)
    and identical(@history, start.history)
    and identical(@seen, start.seen)
    and @elapsed == start.elapsed
}

spec fn Correlator.has_just_closed(self, readings: [Reading]) -> Bool {
  every one in readings {
    @closed.has(Held { reading: one.as_it_came(), since: @elapsed, sent_with: one.offset })
  }
}
