// The lemmas that carry a group's facts over to its passage, and to the start of its round.
part of correlator

proof fn same_readings_justify(
  one: [Reading],
  other: [Reading],
  outcome: Outcome,
  tolerance: Duration,
) {
  claim if outcome is :bill(charge)
      and justifies(other, charge, tolerance)
      and every each: Reading { one.has(each) == other.has(each) } {
    justifies(one, charge, tolerance)
  }
}

proof fn could_close_at_start(start: Correlator, later: Correlator, closed: Passage, rules: Rules) {
  require later.elapsed == start.elapsed,
    every id, held in later.open { start.open.get(id) == held }
  require later.may_close(closed.readings, closed.outcome, rules)
  claim start.may_close(closed.readings, closed.outcome, rules)
}
