// Holds readings until their passage can be closed. It uses no ports, and is told when time passes.
part moved, proofs/correlator, upgrades/correlator, upgrades/short_ids

import bytes { Bytes }
import ./ledger { Ledger }
import ./matching { Group, has_nearest_count, has_whole_trip, is_near, is_one_vehicle }
import ./number_set { NumberSet }
import ./offsets { EarlierStart, History, Offsets, RecentOffsets }
import ./passage { Charge, Doubt, Outcome, Passage }
import ./reading { Name, Offset, Reading, ReadingId }
import ./seen { Arrival, OldSensor, Seen }
import ./strays

pub data Rules {
  gantry: Name,
  tolerance: Span,  // how far a vehicle's tag or plate can be from its axle count
  settle: Span,     // how long a complete, clear passage waits for a rival to turn up
  window: Span,     // how long any other reading waits for more evidence
  join_strays: Bool = false,
  offsets: Offsets = Offsets {},
}

pub type Span = Duration where it > 0s, "must be more than zero"

// How long readings are still matched against after their passage has closed. Without them, a late
// reading could be given to the wrong vehicle just because the right one had gone.
const memory = 5m

// Readings are held as they came, since the next one to come may change which of them are strays,
// and the next start may change the offsets. `sent_with` is the offset that a closed one had,
// unless a build that didn't keep it closed it.
data Held { reading: Reading, since: Duration, sent_with: Offset? = none }
  where reading.joined is none and reading.offset == 0s

pub type Correlator {
  // Windows run on the time that the worker has been running. So they aren't used up while it's
  // stopped, and a sensor's wrong clock can't hold one open.
  elapsed: Duration = 0s,
  seen: Seen = Seen(),
  numbers: Map<Text, NumberSet> = Map(),  // each sensor's, since it last started counting
  open: Map<ReadingId, Held> = Map(),
  closed: List<Held> = [],
  ledger: Ledger = Ledger(),
  history: History = History(),
}
  claim every id, held in @open { held.reading.id() == id }
  // All that it holds is known as a repeat if it comes again, and nothing is both open and closed.
  claim every id, _ in @open { @seen.has(id) }
  claim every held in @closed {
    @seen.has(held.reading.id()) and not @open.has(held.reading.id())
  }

pub Correlator is Bytes {
  version = 2
  fn upgrade(take old: CorrelatorV1) -> Correlator { old.upgraded() }
}

spec fn Correlator.has_seen(self, id: ReadingId) -> Bool { @seen.has(id) }

// This reading has gone into a passage, or can't be told from one that has. Once that's true, it
// stays true.
pub spec fn Correlator.has_closed(self, id: ReadingId) -> Bool {
  @has_seen(id) and not @open.has(id)
}

pub fn Correlator.new() -> Correlator { Correlator {} }

pub fn Correlator.open_count(self) -> Size { @open.size }

// Call this at each start of the worker, before anything else.
pub fn Correlator.start(edit self, offsets: Offsets, now: Moment) {
  claim every id: ReadingId { @has_closed(id) == (old self).has_closed(id) }
  claim @ledger.guards_all_of(old @ledger) and @ledger.remembers_all_of(old @ledger)
  claim @history.latest == offsets
  claim if old @history.latest is some(before) {
    (old @history).earlier.is_prefix_of(@history.earlier)
      and (before == offsets
        or @history.earlier.has(EarlierStart { offsets: before, until: @elapsed }))
  }

  // The upgrade has to come first, since it knows old state by its having no offsets on record.
  @finish_upgrade(now)
  @note_offsets(offsets)
}

fn Correlator.note_offsets(edit self, offsets: Offsets) {
  claim @history.latest == offsets and (old @history).earlier.is_prefix_of(@history.earlier)
  claim if old @history.latest is some(before) and before != offsets {
    @history.earlier.has(EarlierStart { offsets: before, until: @elapsed })
  }

  claim identical(self, Correlator { ..old self, history: @history })

  @history.begin(offsets, @elapsed)
}

pub fn Correlator.accept(edit self, take arrived: Reading) -> Arrival {
  // A reading is taken in the first time that it comes, and never again.
  claim (result is :new) == not (old self).has_seen((old arrived).id())
  claim every id: ReadingId {
    @has_seen(id) == (id == (old arrived).id() or (old self).has_seen(id))
  }

  claim every id: ReadingId {
    if result is :new and id == (old arrived).id() {
      @open.get(id) == Held { reading: old arrived, since: @elapsed }
    } else {
      @open.get(id) == (old @open).get(id)
    }
  }

  claim @closed == old @closed and @elapsed == old @elapsed and identical(@ledger, old @ledger)
  claim every id: ReadingId { @has_closed(id) == (old self).has_closed(id) }

  id = arrived.id()
  arrival = @seen.add(id, @elapsed)
  if arrival is not :new { return arrival }

  // After a reboot, the numbers of the last count would hide the gaps in this one.
  edit numbers = @numbers.get_or_insert(id.sensor, NumberSet())
  if numbers.has(id.seq) { numbers = NumberSet() }
  _ = numbers.add(id.seq)

  @open[id] = Held { reading: arrived, since: @elapsed }
  :new
}

pub fn Correlator.pass_time(edit self, time: Duration) {
  claim identical(@open, old @open)
  claim every id: ReadingId { not (old self).has_seen(id) or @has_seen(id) }
  claim @ledger.guards_all_of(old @ledger)
  claim @elapsed == old @elapsed + time

  // A closed reading is kept for five minutes, and then while any that came in that time is open.
  claim every held in old @closed {
    if @elapsed - held.since < 5m or any _, later in @open { later.since - held.since < 5m } {
      @closed.has(held)
    }
  }

  // A bill, and an earlier start's offsets, are remembered for an hour.
  claim every one: Reading {
    every hour_start: Duration {
      if (old @ledger).remembers(one, hour_start) and @elapsed - hour_start < 1h {
        @ledger.remembers(one, hour_start)
      }
    }
  }

  claim @history.latest == old @history.latest and every start in old @history.earlier {
    if @elapsed - start.until < 1h { @history.earlier.has(start) }
  }

  @elapsed += time

  // A reading is judged when its window ends, against all that was remembered when it came.
  var earliest_arrival = @elapsed
  for _, held in @open { earliest_arrival = min(earliest_arrival, held.since) }
  @closed.retain(held => earliest_arrival - held.since < memory)
  @ledger.forget_old(earliest_arrival)
  @history.forget_old(earliest_arrival)
  @seen.forget_old(@elapsed)
}

spec fn copies_in(readings: [Reading], id: ReadingId) -> Int {
  readings.count(one => one.id() == id)
}

spec fn Correlator.copies_open(self, id: ReadingId) -> Int {
  if @open.has(id) { 1 } else { 0 }
}

spec fn is_sure(one: Reading) -> Bool { one.tag() is not none or (one.confidence() else 0) >= 90 }

// The readings are the axle count that's charged for, and tags or camera readings of the plate
// that's charged, all in the count's lane and within the tolerance of it. One of those is sure, all
// that are sure really gave that plate, and any tag is the one that's charged.
spec fn justifies(readings: [Reading], charge: Charge, tolerance: Duration) -> Bool {
  opaque
  (any count in readings {
    count.axles() == charge.axles and every one in readings {
      one == count or (one.plate() == charge.plate and is_near(one, count, tolerance))
    }
  })
    and any one in readings { is_sure(one) }
    and (every one in readings { not is_sure(one) or one.as_it_came().plate() == charge.plate })
    and charge.makes_sense()
    and (charge.tag is none or any one in readings { one.tag() == charge.tag })
    and every one in readings { one.tag() is none or one.tag() == charge.tag }
}

spec fn Correlator.has_waited(self, one: Reading, time: Duration) -> Bool {
  @open.get(one.id()) is some(held) and @elapsed - held.since >= time
}

// Only a bill with all three kinds of reading, all settled and none joined, closes before its
// window has ended.
spec fn Correlator.may_close(self, readings: [Reading], outcome: Outcome, rules: Rules) -> Bool {
  opaque
  (any one in readings { @has_waited(one, rules.window) })
    or (outcome is :bill(_)
      and (any one in readings { one.detail.value is :tag(_) })
      and (any one in readings { one.detail.value is :plate(_) })
      and every one in readings { @has_waited(one, rules.settle) and one.joined is none })
}

spec fn Correlator.has_just_closed(self, readings: [Reading]) -> Bool {
  every one in readings {
    @closed.has(Held { reading: one.as_it_came(), since: @elapsed, sent_with: one.offset })
  }
}

// The passage comes from this group, and if that has rivals, it's a review that lists them.
spec fn shows_rivals(closed: Passage, own: Group, groups: [Group], tolerance: Duration) -> Bool {
  (every one in closed.readings { own.readings.has(one) }) and every other in groups {
    if matching.are_rivals(own.readings, other.readings, tolerance) {
      closed.outcome is :review(doubt)
        and matching.lists(doubt.candidates, doubt.unlisted, other.readings)
    }
  }
}

// Closes the passages that are due. Read the streams to their ends first, or a window could close
// on a reading whose partner has already arrived. `now` is by the machine's clock.
pub fn Correlator.close_due(edit self, rules: Rules, now: Moment) -> List<Passage> {
  // Each open reading either stays open or goes into exactly one passage, and no other does.
  claim every id: ReadingId {
    result.sum(one => copies_in(one.readings, id)) + @copies_open(id) == (old self).copies_open(id)
  }

  claim every id: ReadingId {
    @has_closed(id) == ((old self).has_closed(id) or any one in result { one.has_reading(id) })
  }

  // Its readings are as they came, and none is joined unless that was asked for.
  claim every one in result {
    every each in one.readings {
      (old self).is_known(each) and (rules.join_strays or each.joined is none)
    }
  }

  // Each has its own sensor's offset, as it is in this run.
  claim every one in result {
    every each in one.readings { each.offset == rules.offsets.get(each.sensor) }
  }

  // Each passage is named for a reading that has never been in another.
  claim passage.have_own_ids(result)
  claim every one in result {
    one.is_named_for_source()
      and @has_closed(one.source())
      and not (old self).has_closed(one.source())
  }

  // A passage is one vehicle, and a bill's readings bear it out.
  claim every one in result { is_one_vehicle(one.readings, rules.tolerance) }
  claim every one in result {
    if one.outcome is :bill(charge) { justifies(one.readings, charge, rules.tolerance) }
  }

  // Nobody is billed for a count if another, open or sent on, is nearer to one of their readings.
  claim every one in result {
    if one.outcome is :bill(_) { has_nearest_count(one.readings, (old self).matched(rules)) }
  }

  // A reading that could fit either of two vehicles goes to review with the candidates.
  claim if (old self).groups(
    (old self).matched(rules),
    (old @history).recent(rules.offsets),
    rules,
  ) returns groups {
    every one in result {
      any own in groups { shows_rivals(one, own, groups, rules.tolerance) }
    }
  }

  // Without the readings that an offset has moved, a bill's vehicle would have the same count.
  claim if (old self).has_moved(rules.offsets)
      and (old self).unaided_groups(rules) returns unaided {
    every one in result {
      one.outcome is not :bill(_) or is_clear_in(unaided, one.readings)
    }
  }

  // A bill takes every remembered reading of its vehicle's trip, in any lane, by these offsets and
  // by each earlier start's. So none of those is in another bill, earlier or later.
  claim every one in result {
    if one.outcome is :bill(_) {
      has_whole_trip(one.readings, (old self).matched(rules), rules.offsets)
        and every start in @history.earlier {
          has_whole_trip(one.readings, (old self).matched(rules), start.offsets)
        }
    }
  }

  // No bill is for a trip that an earlier round billed, and each is recorded for the later ones.
  claim every one in result {
    if one.outcome is :bill(_) {
      (old @ledger).allows(one.readings, @history.recent(rules.offsets))
        and every each in one.readings { @ledger.has_recorded(each, @hour_start(one, now)) }
    }
  }

  claim @ledger.guards_all_of(old @ledger) and @ledger.remembers_all_of(old @ledger)
  claim identical(@history, old @history)

  // What it closes is remembered from now, and nothing is forgotten.
  claim every one in result { @has_just_closed(one.readings) }
  claim (old @closed).is_prefix_of(@closed)

  // A doubtful passage waits out its window, and no reading stays open for longer.
  claim every one in result { (old self).may_close(one.readings, one.outcome, rules) }
  claim every _, held in @open { @elapsed - held.since < rules.window }

  claim identical(@seen, old @seen) and @elapsed == old @elapsed

  if @open.is_empty() { return [] }

  var passages = List<Passage>()
  known = @matched(rules)
  lagging = @lagging_sensors()
  recent = @history.recent(rules.offsets)
  groups = @groups(known, recent, rules)
  for done, group in groups {
    invariant every one in passages {
      one.is_named_for_source() and (old @open).has(one.source()) and not @open.has(one.source())
    }

    // Each passage was already due when the round began.
    invariant every one in passages { (old self).may_close(one.readings, one.outcome, rules) }
    invariant every id, held in @open { (old @open).get(id) == held }
    invariant every earlier in groups[..done] {
      every one in earlier.readings { not @has_waited(one, rules.window) }
    }

    invariant every one in passages {
      one.outcome is not :bill(_) or (old self).is_bill_among(groups, one.readings)
    }

    spec before = self
    closed = @close_if_due(group, lagging, recent, rules, now) else continue
    proof could_close_at_start(old self, before, closed, rules)
    proof could_bill_at_start(old self, before, closed, group, groups)
    passages.push(closed)
  }

  prove every one in passages {
    every other in passages { one.id != other.id or one.source() == other.source() }
  } by {
    passage.id_names_one_reading(one, other)
  }

  proof bills_are_sound(old self, passages, groups, known, recent, rules.tolerance)
  prove every one in known { not @has_waited(one, rules.window) }
  passages
}

fn Correlator.close_if_due(
  edit self,
  group: Group,
  lagging: Set<Text>,
  recent: RecentOffsets,
  rules: Rules,
  now: Moment,
) -> Passage? {
  proved require is_one_vehicle(group.readings, rules.tolerance)
  proved require every one in group.readings { @is_known(one) }
  proved require strays.is_consistent(group.readings)
  claim if result is some(one) { is_one_vehicle(one.readings, rules.tolerance) }
  claim if result is some(one) and one.outcome is :bill(charge) {
    justifies(one.readings, charge, rules.tolerance)
  }

  claim if result is some(one) { (old self).may_close(one.readings, one.outcome, rules) }
  claim every one in group.readings { not @has_waited(one, rules.window) }
  claim if result is some(one) and one.outcome is :bill(_) {
    (old self).may_bill(group)
      and every each: Reading { one.readings.has(each) == group.readings.has(each) }
  }

  claim if result is some(one) {
    every each in one.readings { group.readings.has(each) }
  }

  claim if result is some(one) {
    every rival: List<Reading> {
      if matching.lists(group.possible_partners, group.unlisted_partners, rival) {
        one.outcome is :review(doubt) and matching.lists(doubt.candidates, doubt.unlisted, rival)
      }
    }
  }

  claim if result is some(one) { one.is_named_for_source() and one.has_reading(one.source()) }
  claim every id: ReadingId {
    (result is some(one) and one.has_reading(id)) == ((old @open).has(id) and not @open.has(id))
  }

  claim if result is some(one) and one.outcome is :bill(_) {
    (old @ledger).allows(one.readings, recent)
      and every each in one.readings { @ledger.has_recorded(each, @hour_start(one, now)) }
  }

  claim @ledger.guards_all_of(old @ledger)
  claim @ledger.remembers_all_of(old @ledger)
  claim if result is some(one) { @has_just_closed(one.readings) }
  claim (old @closed).is_prefix_of(@closed)
  claim every id, held in @open { (old @open).get(id) == held }
  claim every id: ReadingId {
    (if result is some(one) { copies_in(one.readings, id) } else { 0 }) + @copies_open(id)
      == (old self).copies_open(id)
  }

  outcome = try @outcome_if_due(group, lagging, recent, rules)
  readings = @close(group.readings)

  // The readings that have waited are all among those that were open.
  prove (old self).may_close(readings, outcome, rules)
  proof same_readings_justify(readings, group.readings, outcome, rules.tolerance)
  closed = Passage(rules.gantry, readings, @with_earlier_bills(outcome, readings, recent))
  if outcome is :bill(_) {
    @ledger.record(closed.id, readings, @hour_start(closed, now))
  }

  closed
}

// Returns the running time from which a bill that's made now is remembered for an hour.
fn Correlator.hour_start(self, bill: Passage, now: Moment) -> Duration {
  claim result >= @elapsed

  @elapsed + ledger.extra_memory(bill.readings[0].corrected_at(), now)
}

fn Correlator.with_earlier_bills(
  self,
  outcome: Outcome,
  readings: [Reading],
  recent: RecentOffsets,
) -> Outcome {
  claim match outcome {
    :bill(_) => result == outcome
    :review(doubt) => result is :review(named)
      and named.candidates == doubt.candidates
      and named.unlisted == doubt.unlisted
  }

  :review(doubt) = outcome else return outcome
  shown = readings + doubt.candidates.flat_map(candidate => candidate.readings)
  :review(Doubt { ..doubt, earlier_bills: @ledger.bills_for(shown, recent) })
}

// Returns the readings that are matched against each other in a round.
fn Correlator.matched(self, rules: Rules) -> List<Reading> {
  claim every _, held in @open {
    any one in result { one.as_it_came() == held.reading }
  }

  claim every held in @closed {
    any one in result { one.as_it_came() == held.reading }
  }

  claim every one in result { @is_known(one) and (rules.join_strays or one.joined is none) }
  claim every one in result { one.offset == rules.offsets.get(one.sensor) }
  claim strays.is_consistent(result)

  corrected = @remembered(rules.offsets)
  if rules.join_strays { strays.join(corrected, rules.tolerance) } else { corrected }
}

fn Correlator.remembered(self, offsets: Offsets) -> List<Reading> {
  claim every _, held in @open { result.has(offsets.correct(held.reading)) }
  claim every held in @closed { result.has(offsets.correct(held.reading)) }
  claim every one in result { @is_known(one) and one.joined is none }
  claim every one in result { one.offset == offsets.get(one.sensor) }

  @open.map((_, held) => offsets.correct(held.reading))
    + @closed.map(held => offsets.correct(held.reading))
}

// No other reading is open under this one's id.
spec fn Correlator.is_known(self, one: Reading) -> Bool {
  if @open.get(one.id()) is some(held) { held.reading == one.as_it_came() } else { true }
}

fn Correlator.outcome_if_due(
  self,
  group: Group,
  lagging: Set<Text>,
  recent: RecentOffsets,
  rules: Rules,
) -> Outcome? {
  proved require is_one_vehicle(group.readings, rules.tolerance)
  claim match result {
    some(outcome) => @may_close(group.readings, outcome, rules)
    none => every one in group.readings { not @has_waited(one, rules.window) }
  }

  claim if result is some(:bill(charge)) {
    justifies(group.readings, charge, rules.tolerance)
      and @ledger.allows(group.readings, recent)
      and group.twins.is_empty()
      and every one in group.readings { @open.has(one.id()) }
  }

  claim if result is some(outcome) {
    every rival: List<Reading> {
      if matching.lists(group.possible_partners, group.unlisted_partners, rival) {
        outcome is :review(doubt) and matching.lists(doubt.candidates, doubt.unlisted, rival)
      }
    }
  }

  arrivals = group.readings.filter_map(one => @open.get(one.id())?.since)
  first_arrival = try arrivals.min()
  already_sent = group.readings.filter(one => not @open.has(one.id()))
  standing = @ledger.standing(group.readings, rules.tolerance, recent)
  outcome = passage.judge(group, already_sent, standing)
  if @elapsed - first_arrival >= rules.window { return outcome }

  is_settled = outcome is :bill(_)
    and passage.is_complete(group.readings)
    and group.readings.all(one => one.joined is none)
    and arrivals.all(arrival => @elapsed - arrival >= rules.settle)
    and not group.readings.any(one => lagging.has(one.sensor))
  if is_settled { outcome } else { none }
}

// A gap in a sensor's numbers is a reading that may still come, and change how the others pair up.
// It's waited for as long as the reading just after the gap is open.
fn Correlator.lagging_sensors(self) -> Set<Text> {
  var lagging = Set<Text>()
  for id, _ in @open {
    if id.seq > 1 and not @numbers[id.sensor].has(id.seq - 1) { lagging.add(id.sensor) }
  }

  lagging
}

// Closes those of the readings that are open, and returns them.
fn Correlator.close(edit self, readings: [Reading]) -> List<Reading> {
  proved require strays.is_consistent(readings) and every one in readings { @is_known(one) }
  claim every one: Reading {
    result.has(one) == (readings.has(one) and (old @open).has(one.id()))
  }

  claim every one in readings { not @open.has(one.id()) }
  claim @has_just_closed(result) and (old @closed).is_prefix_of(@closed)
  claim every id, held in @open { (old @open).get(id) == held }
  claim every id: ReadingId {
    copies_in(result, id) + @copies_open(id) == (old self).copies_open(id)
  }

  var taken = List<Reading>()
  for done, closing in readings {
    invariant every id, held in @open { (old @open).get(id) == held }
    invariant every one in readings {
      taken.has(one) == ((old @open).has(one.id()) and not @open.has(one.id()))
    }

    invariant every one in readings[..done] { not @open.has(one.id()) }

    held = @open.swap_remove(closing.id()) else continue
    @closed.push(Held { reading: held.reading, since: @elapsed, sent_with: closing.offset })
    taken.push(closing)
  }

  taken
}
