// A *round* closes the passages that are due. It takes all the readings that are held, open or sent
// on, and sorts them into groups. Then it judges each group that's due, and closes its open
// readings.
part of correlator

// Closes the passages that are due. Read the streams to their ends first, or a window could close
// on a reading whose partner has already arrived. `now` is by the machine's clock.
pub fn Correlator.close_due(edit self, rules: Rules, now: Moment) -> List<Passage> {
  // Each open reading stays open or goes into exactly one passage, whose id has never been used.
  claim @closed_each_once(result, old self) and @gave_new_ids(result, old self)

  // A passage is one vehicle's readings, as they came, and a bill's readings bear it out.
  claim every one in result { (old self).is_true_to_readings(one, rules) }

  // A doubtful passage waits out its window, and no reading stays open for longer.
  claim every one in result { (old self).may_close(one.readings, one.outcome, rules) }
  claim every _, held in @open { @elapsed - held.since < rules.window }

  // A reading that could fit either of two vehicles goes to review with the candidates.
  claim if (old self).groups((old self).held_readings(rules), rules) returns groups {
    every one in result {
      any own in groups { shows_rivals(one, own, groups, rules.tolerance) }
    }
  }

  // Nobody is billed for a count if another, open or sent on, is nearer to one of their readings.
  claim every one in result {
    if one.outcome is :bill(_) {
      has_nearest_count(one.readings, (old self).held_readings(rules))
    }
  }

  // Without the readings that an offset has moved, a bill's vehicle would have the same count.
  claim if (old self).has_moved(rules.offsets)
      and (old self).unaided_groups(rules) returns unaided {
    every one in result {
      one.outcome is not :bill(_) or is_clear_in(unaided, one.readings)
    }
  }

  // No trip is billed twice. A bill has all of its trip that's held, no earlier bill was for that
  // trip, and it's recorded for the later ones.
  claim every one in result {
    if one.outcome is :bill(_) {
      (old self).is_first_bill(one.readings, (old self).held_readings(rules), rules.offsets)
        and every each in one.readings { @ledger.has_recorded(each, @hour_start(one, now)) }
    }
  }

  // What it closes is held from now, and nothing is forgotten.
  claim @keeps_all_of(old self) and every one in result { @has_just_closed(one.readings) }

  if @open.is_empty() { return [] }

  var passages = List<Passage>()
  readings = @held_readings(rules)
  lagging = @lagging_sensors()
  recent = @history.recent(rules.offsets)
  groups = @groups(readings, rules)
  for done, group in groups {
    invariant every one in passages {
      one.is_named_for_source() and (old @open).has(one.source()) and not @open.has(one.source())
    }

    invariant every id: ReadingId {
      (any one in passages { one.has_reading(id) }) == ((old @open).has(id) and not @open.has(id))
    }

    invariant every later in 0..passages.size {
      every earlier in 0..later { passages[earlier].source() != passages[later].source() }
    }

    invariant every one in passages { (old self).is_true_to_readings(one, rules) }

    // Each passage was already due when the round began.
    invariant every one in passages { (old self).may_close(one.readings, one.outcome, rules) }
    invariant every id, held in @open { (old @open).get(id) == held }
    invariant every earlier in groups[..done] {
      every one in earlier.readings { not @has_waited(one, rules.window) }
    }

    invariant every one in passages {
      if one.outcome is :bill(_) {
        (old self).is_bill_among(groups, one.readings)
          and (old @ledger).allows(one.readings, recent)
          and every each in one.readings { @ledger.has_recorded(each, @hour_start(one, now)) }
      }
    }

    spec before = self
    closed = @close_if_due(group, lagging, recent, rules, now) else continue
    proof could_close_at_start(old self, before, closed, rules)
    proof could_bill_at_start(old self, before, closed, group, groups)
    proof ledger.allowed_at_start(old @ledger, before.ledger, closed.readings, recent)
    passages.push(closed)
  }

  prove every one in passages {
    every other in passages { one.id != other.id or one.source() == other.source() }
  } by {
    passage.id_names_one_reading(one, other)
  }

  proof bills_are_sound(old self, passages, groups, readings, recent, rules.tolerance)
  prove every one in readings { not @has_waited(one, rules.window) }
  passages
}

// ## Grouping

// Returns every reading that's held, with this start's offsets and with any strays joined.
fn Correlator.held_readings(self, rules: Rules) -> List<Reading> {
  claim every _, held in @open {
    any one in result { one.as_it_came() == held.reading }
  }

  claim every held in @closed {
    any one in result { one.as_it_came() == held.reading }
  }

  claim every one in result {
    @agrees_with_open(one) and (rules.join_strays or one.joined is none)
  }

  claim every one in result { one.offset == rules.offsets.get(one.sensor) }
  claim strays.is_consistent(result)

  with_strays_joined(@held_unjoined(rules.offsets), rules)
}

fn Correlator.held_unjoined(self, offsets: Offsets) -> List<Reading> {
  claim every _, held in @open { result.has(offsets.correct(held.reading)) }
  claim every held in @closed { result.has(offsets.correct(held.reading)) }
  claim every one in result { @agrees_with_open(one) and one.joined is none }
  claim every one in result { one.offset == offsets.get(one.sensor) }

  @open.map((_, held) => offsets.correct(held.reading))
    + @closed.map(held => offsets.correct(held.reading))
}

fn with_strays_joined(take readings: List<Reading>, rules: Rules) -> List<Reading> {
  proved require strays.is_consistent(readings) and every one in readings { one.joined is none }

  if rules.join_strays { strays.join(readings, rules.tolerance) } else { readings }
}

// Sorts the readings into groups, one for each vehicle.
fn Correlator.groups(self, readings: [Reading], rules: Rules) -> List<Group> {
  claim matching.are_groups_of(result, readings, rules.tolerance, @history.recent(rules.offsets))
  claim if @has_moved(rules.offsets) and @unaided_groups(rules) returns unaided {
    every found in result {
      not @is_open_and_paired(found) or is_clear_in(unaided, found.readings)
    }
  }

  recent = @history.recent(rules.offsets)
  if not @has_moved(rules.offsets) {
    return matching.group(readings, rules.tolerance, recent, (_, _) => true)
  }

  // A vehicle that may owe its count to a moved reading doesn't get it. One that has been partly
  // sent on can't be billed anyway, and keeps its count so that it stays `late`.
  clear = clear_among(@unaided_groups(rules), @near_moved(readings, rules))
  matching.group(readings, rules.tolerance, recent, (count, sighting) => {
    vehicle = [count] + sighting
    clear.has(vehicle) or vehicle.any(one => not @open.has(one.id()))
  })
}

// ## Judging and closing

// A gap in a sensor's numbers is a reading that may still come, and change how the others pair up.
// It's waited for as long as the reading just after the gap is open.
fn Correlator.lagging_sensors(self) -> Set<Text> {
  var lagging = Set<Text>()
  for id, _ in @open {
    if id.seq > 1 and not @numbers[id.sensor].has(id.seq - 1) { lagging.add(id.sensor) }
  }

  lagging
}

fn Correlator.close_if_due(
  edit self,
  group: Group,
  lagging: Set<Text>,
  recent: RecentOffsets,
  rules: Rules,
  now: Moment,
) -> Passage? {
  proved require is_one_vehicle(group.readings, rules.tolerance)
  proved require every one in group.readings { @agrees_with_open(one) }
  proved require strays.is_consistent(group.readings)
  claim if result is some(one) { is_one_vehicle(one.readings, rules.tolerance) }
  claim if result is some(one) and one.outcome is :bill(charge) {
    justifies(one.readings, charge, rules.tolerance)
  }

  claim if result is some(one) { (old self).may_close(one.readings, one.outcome, rules) }
  claim every one in group.readings { not @has_waited(one, rules.window) }
  claim if result is some(one) and one.outcome is :bill(_) {
    (old self).is_open_and_paired(group)
      and every each: Reading { one.readings.has(each) == group.readings.has(each) }
  }

  claim if result is some(one) {
    every each in one.readings { group.readings.has(each) }
  }

  claim if result is some(one) {
    every rival: List<Reading> {
      if matching.lists(group.possible_partners, group.unlisted_partners, rival) {
        one.outcome is :review(doubt) and matching.lists(doubt.candidates, doubt.unlisted, rival)
      }
    }
  }

  claim if result is some(one) { one.is_named_for_source() and one.has_reading(one.source()) }
  claim every id: ReadingId {
    (result is some(one) and one.has_reading(id)) == ((old @open).has(id) and not @open.has(id))
  }

  claim if result is some(one) and one.outcome is :bill(_) {
    (old @ledger).allows(one.readings, recent)
      and every each in one.readings { @ledger.has_recorded(each, @hour_start(one, now)) }
  }

  claim @ledger.guards_all_of(old @ledger)
  claim @ledger.remembers_all_of(old @ledger)
  claim if result is some(one) { @has_just_closed(one.readings) }
  claim (old @closed).is_prefix_of(@closed)
  claim every id, held in @open { (old @open).get(id) == held }
  claim every id: ReadingId {
    (if result is some(one) { copies_in(one.readings, id) } else { 0 }) + @copies_open(id)
      == (old self).copies_open(id)
  }

  outcome = try @outcome_if_due(group, lagging, recent, rules)
  readings = @close(group.readings)

  // The readings that have waited are all among those that were open.
  prove (old self).may_close(readings, outcome, rules)
  proof same_readings_justify(readings, group.readings, outcome, rules.tolerance)
  closed = Passage(rules.gantry, readings, @with_earlier_bills(outcome, readings, recent))
  if outcome is :bill(_) {
    @ledger.record(closed.id, readings, @hour_start(closed, now))
  }

  closed
}

// Returns the running time from which a bill that's made now is remembered for an hour.
fn Correlator.hour_start(self, bill: Passage, now: Moment) -> Duration {
  claim result >= @elapsed

  @elapsed + ledger.extra_memory(bill.readings[0].corrected_at(), now)
}

fn Correlator.with_earlier_bills(
  self,
  outcome: Outcome,
  readings: [Reading],
  recent: RecentOffsets,
) -> Outcome {
  claim match outcome {
    :bill(_) => result == outcome
    :review(doubt) => result is :review(named)
      and named.candidates == doubt.candidates
      and named.unlisted == doubt.unlisted
  }

  :review(doubt) = outcome else return outcome
  shown = readings + doubt.candidates.flat_map(candidate => candidate.readings)
  :review(Doubt { ..doubt, earlier_bills: @ledger.bills_for(shown, recent) })
}

fn Correlator.outcome_if_due(
  self,
  group: Group,
  lagging: Set<Text>,
  recent: RecentOffsets,
  rules: Rules,
) -> Outcome? {
  proved require is_one_vehicle(group.readings, rules.tolerance)
  claim match result {
    some(outcome) => @may_close(group.readings, outcome, rules)
    none => every one in group.readings { not @has_waited(one, rules.window) }
  }

  claim if result is some(:bill(charge)) {
    justifies(group.readings, charge, rules.tolerance)
      and @ledger.allows(group.readings, recent)
      and group.twins.is_empty()
      and every one in group.readings { @open.has(one.id()) }
  }

  claim if result is some(outcome) {
    every rival: List<Reading> {
      if matching.lists(group.possible_partners, group.unlisted_partners, rival) {
        outcome is :review(doubt) and matching.lists(doubt.candidates, doubt.unlisted, rival)
      }
    }
  }

  arrivals = group.readings.filter_map(one => @open.get(one.id())?.since)
  first_arrival = try arrivals.min()
  already_sent = group.readings.filter(one => not @open.has(one.id()))
  standing = @ledger.standing(group.readings, rules.tolerance, recent)
  outcome = passage.judge(group, already_sent, standing)
  if @elapsed - first_arrival >= rules.window { return outcome }

  is_settled = outcome is :bill(_)
    and passage.is_complete(group.readings)
    and group.readings.all(one => one.joined is none)
    and arrivals.all(arrival => @elapsed - arrival >= rules.settle)
    and not group.readings.any(one => lagging.has(one.sensor))
  if is_settled { outcome } else { none }
}

// Closes those of the readings that are open, and returns them.
fn Correlator.close(edit self, readings: [Reading]) -> List<Reading> {
  proved require strays.is_consistent(readings) and every one in readings { @agrees_with_open(one) }
  claim every one: Reading {
    result.has(one) == (readings.has(one) and (old @open).has(one.id()))
  }

  claim every one in readings { not @open.has(one.id()) }
  claim @has_just_closed(result) and (old @closed).is_prefix_of(@closed)
  claim every id, held in @open { (old @open).get(id) == held }
  claim every id: ReadingId {
    copies_in(result, id) + @copies_open(id) == (old self).copies_open(id)
  }

  var taken = List<Reading>()
  for done, closing in readings {
    invariant every id, held in @open { (old @open).get(id) == held }
    invariant every one in readings {
      taken.has(one) == ((old @open).has(one.id()) and not @open.has(one.id()))
    }

    invariant every one in readings[..done] { not @open.has(one.id()) }

    held = @open.swap_remove(closing.id()) else continue
    @closed.push(Held { reading: held.reading, since: @elapsed, sent_with: closing.offset })
    taken.push(closing)
  }

  taken
}
