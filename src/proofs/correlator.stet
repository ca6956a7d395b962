// The lemmas that carry a group's facts over to its passage, and to the start of its round.
part of correlator

proof fn same_readings_justify(
  one: [Reading],
  other: [Reading],
  outcome: Outcome,
  tolerance: Duration,
) {
  claim if outcome is :bill(charge)
      and justifies(other, charge, tolerance)
      and every each: Reading { one.has(each) == other.has(each) } {
    justifies(one, charge, tolerance)
  }
}

proof fn could_close_at_start(start: Correlator, later: Correlator, closed: Passage, rules: Rules) {
  require later.elapsed == start.elapsed,
    every id, held in later.open { start.open.get(id) == held }
  require later.may_close(closed.readings, closed.outcome, rules)
  claim start.may_close(closed.readings, closed.outcome, rules)
}

spec fn Correlator.is_bill_among(self, groups: [Group], readings: [Reading]) -> Bool {
  opaque
  any found in groups {
    @may_bill(found) and every one: Reading { found.readings.has(one) == readings.has(one) }
  }
}

proof fn could_bill_at_start(
  start: Correlator,
  later: Correlator,
  closed: Passage,
  own: Group,
  groups: [Group],
) {
  require groups.has(own), every id, held in later.open { start.open.get(id) == held }
  require if closed.outcome is :bill(_) {
    later.may_bill(own) and every one: Reading { closed.readings.has(one) == own.readings.has(one) }
  }

  claim closed.outcome is not :bill(_) or start.is_bill_among(groups, closed.readings)
}

proof fn bills_are_sound(
  start: Correlator,
  passages: [Passage],
  groups: [Group],
  known: [Reading],
  recent: [Offsets],
  tolerance: Duration,
) {
  require matching.are_groups_of(groups, known, tolerance, recent)
  require every one in passages {
    one.outcome is not :bill(_) or start.is_bill_among(groups, one.readings)
  }

  claim every one in passages {
    one.outcome is not :bill(_) or has_nearest_count(one.readings, known)
  }

  claim every one in passages {
    every offsets in recent {
      one.outcome is not :bill(_) or has_whole_trip(one.readings, known, offsets)
    }
  }

  claim every unaided: List<Group> {
    if every found in groups {
      not start.may_bill(found) or is_clear_in(unaided, found.readings)
    } {
      every one in passages {
        one.outcome is not :bill(_) or is_clear_in(unaided, one.readings)
      }
    }
  }
}
