// The lemmas that carry a group's facts over to its passage, and to the start of its round.
part of correlator

proof fn same_readings_justify(
  one: [Reading],
  other: [Reading],
  outcome: Outcome,
  tolerance: Duration,
) {
  claim if outcome is :bill(charge)
      and justifies(other, charge, tolerance)
      and every each: Reading { one.has(each) == other.has(each) } {
    justifies(one, charge, tolerance)
  }
}

proof fn could_close_at_start(start: Correlator, later: Correlator, closed: Passage, rules: Rules) {
  require later.elapsed == start.elapsed,
    every id, held in later.open { start.open.get(id) == held }
  require later.may_close(closed.readings, closed.outcome, rules)
  claim start.may_close(closed.readings, closed.outcome, rules)
}

// Every group that's billed is like this. `passage.judge` asks more, but the rest depends on the
// ledger, which changes during a round, or has no bearing on how the groups are paired.
spec fn Correlator.is_open_and_paired(self, found: Group) -> Bool {
  found.twins.is_empty()
    and found.readings.any(one => one.axles() is not none)
    and found.readings.any(one => one.plate() is not none)
    and found.readings.all(one => @open.has(one.id()))
}

spec fn Correlator.is_bill_among(self, groups: [Group], readings: [Reading]) -> Bool {
  opaque
  any found in groups {
    @is_open_and_paired(found)
      and every one: Reading { found.readings.has(one) == readings.has(one) }
  }
}

proof fn could_bill_at_start(
  start: Correlator,
  later: Correlator,
  closed: Passage,
  own: Group,
  groups: [Group],
) {
  require groups.has(own), every id, held in later.open { start.open.get(id) == held }
  require if closed.outcome is :bill(_) {
    later.is_open_and_paired(own)
      and every one: Reading { closed.readings.has(one) == own.readings.has(one) }
  }

  claim closed.outcome is not :bill(_) or start.is_bill_among(groups, closed.readings)
}

proof fn bills_are_sound(
  start: Correlator,
  passages: [Passage],
  groups: [Group],
  held: [Reading],
  recent: [Offsets],
  tolerance: Duration,
) {
  require matching.are_groups_of(groups, held, tolerance, recent)
  require every one in passages {
    one.outcome is not :bill(_) or start.is_bill_among(groups, one.readings)
  }

  claim every one in passages {
    one.outcome is not :bill(_) or has_nearest_count(one.readings, held)
  }

  claim every one in passages {
    every offsets in recent {
      one.outcome is not :bill(_) or has_whole_trip(one.readings, held, offsets)
    }
  }

  claim every unaided: List<Group> {
    if every found in groups {
      not start.is_open_and_paired(found) or is_clear_in(unaided, found.readings)
    } {
      every one in passages {
        one.outcome is not :bill(_) or is_clear_in(unaided, one.readings)
      }
    }
  }
}
