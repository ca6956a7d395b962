// Holds readings until their passage can be closed. It uses no ports, and is told when time passes.
//
// This file has the state, and takes in readings and time. round.stet closes the passages.
part round, round_claims, moved, proofs/round, upgrades/correlator, upgrades/short_ids

import bytes { Bytes }
import ./ledger { Ledger }
import ./matching { Group, has_nearest_count, has_whole_trip, is_near, is_one_vehicle }
import ./number_set { NumberSet }
import ./offsets { EarlierStart, History, Offsets, RecentOffsets }
import ./passage { Charge, Doubt, Outcome, Passage }
import ./reading { Name, Offset, Reading, ReadingId }
import ./seen { Arrival, OldSensor, Seen }
import ./strays

pub data Rules {
  gantry: Name,
  tolerance: Span,  // how far a vehicle's tag or plate can be from its axle count
  settle: Span,     // how long a complete, clear passage waits for a rival to turn up
  window: Span,     // how long any other reading waits for more evidence
  join_strays: Bool = false,
  offsets: Offsets = Offsets {},
}

pub type Span = Duration where it > 0s, "must be more than zero"

// How long readings are still matched against after their passage has closed. Without them, a late
// reading could be given to the wrong vehicle just because the right one had gone.
const memory = 5m

// Readings are held as they came, since the next one to come may change which of them are strays,
// and the next start may change the offsets. `sent_with` is the offset that a closed one had,
// unless a build that didn't keep it closed it.
data Held { reading: Reading, since: Duration, sent_with: Offset? = none }
  where reading.joined is none and reading.offset == 0s

pub type Correlator {
  // Windows run on the time that the worker has been running. So they aren't used up while it's
  // stopped, and a sensor's wrong clock can't hold one open.
  elapsed: Duration = 0s,
  seen: Seen = Seen(),
  numbers: Map<Text, NumberSet> = Map(),  // each sensor's, since it last started counting
  open: Map<ReadingId, Held> = Map(),
  closed: List<Held> = [],
  ledger: Ledger = Ledger(),
  history: History = History(),
}
  claim every id, held in @open { held.reading.id() == id }
  // All that it holds is known as a repeat if it comes again, and nothing is both open and closed.
  claim every id, _ in @open { @seen.has(id) }
  claim every held in @closed {
    @seen.has(held.reading.id()) and not @open.has(held.reading.id())
  }

pub Correlator is Bytes {
  version = 2
  fn upgrade(take old: CorrelatorV1) -> Correlator { old.upgraded() }
}

spec fn Correlator.has_seen(self, id: ReadingId) -> Bool { @seen.has(id) }

// This reading has gone into a passage, or can't be told from one that has. Once that's true, it
// stays true.
pub spec fn Correlator.has_closed(self, id: ReadingId) -> Bool {
  @has_seen(id) and not @open.has(id)
}

pub fn Correlator.new() -> Correlator { Correlator {} }

pub fn Correlator.open_count(self) -> Size { @open.size }

// Call this at each start of the worker, before anything else.
pub fn Correlator.start(edit self, offsets: Offsets, now: Moment) {
  claim every id: ReadingId { @has_closed(id) == (old self).has_closed(id) }
  claim @ledger.guards_all_of(old @ledger) and @ledger.remembers_all_of(old @ledger)
  claim @history.latest == offsets
  claim if old @history.latest is some(before) {
    (old @history).earlier.is_prefix_of(@history.earlier)
      and (before == offsets
        or @history.earlier.has(EarlierStart { offsets: before, until: @elapsed }))
  }

  // The upgrade has to come first, since it knows old state by its having no offsets on record.
  @finish_upgrade(now)
  @note_offsets(offsets)
}

fn Correlator.note_offsets(edit self, offsets: Offsets) {
  claim @history.latest == offsets and (old @history).earlier.is_prefix_of(@history.earlier)
  claim if old @history.latest is some(before) and before != offsets {
    @history.earlier.has(EarlierStart { offsets: before, until: @elapsed })
  }

  claim identical(self, Correlator { ..old self, history: @history })

  @history.begin(offsets, @elapsed)
}

pub fn Correlator.accept(edit self, take arrived: Reading) -> Arrival {
  // A reading is taken in the first time that it comes, and never again.
  claim (result is :new) == not (old self).has_seen((old arrived).id())
  claim every id: ReadingId {
    @has_seen(id) == (id == (old arrived).id() or (old self).has_seen(id))
  }

  claim every id: ReadingId {
    if result is :new and id == (old arrived).id() {
      @open.get(id) == Held { reading: old arrived, since: @elapsed }
    } else {
      @open.get(id) == (old @open).get(id)
    }
  }

  claim @closed == old @closed and @elapsed == old @elapsed and identical(@ledger, old @ledger)
  claim every id: ReadingId { @has_closed(id) == (old self).has_closed(id) }

  id = arrived.id()
  arrival = @seen.add(id, @elapsed)
  if arrival is not :new { return arrival }

  // After a reboot, the numbers of the last count would hide the gaps in this one.
  edit numbers = @numbers.get_or_insert(id.sensor, NumberSet())
  if numbers.has(id.seq) { numbers = NumberSet() }
  _ = numbers.add(id.seq)

  @open[id] = Held { reading: arrived, since: @elapsed }
  :new
}

pub fn Correlator.pass_time(edit self, time: Duration) {
  claim identical(@open, old @open)
  claim every id: ReadingId { not (old self).has_seen(id) or @has_seen(id) }
  claim @ledger.guards_all_of(old @ledger)
  claim @elapsed == old @elapsed + time

  // A closed reading is kept for five minutes, and then while any that came in that time is open.
  claim every held in old @closed {
    if @elapsed - held.since < 5m or any _, later in @open { later.since - held.since < 5m } {
      @closed.has(held)
    }
  }

  // A bill, and an earlier start's offsets, are remembered for an hour.
  claim every one: Reading {
    every hour_start: Duration {
      if (old @ledger).remembers(one, hour_start) and @elapsed - hour_start < 1h {
        @ledger.remembers(one, hour_start)
      }
    }
  }

  claim @history.latest == old @history.latest and every start in old @history.earlier {
    if @elapsed - start.until < 1h { @history.earlier.has(start) }
  }

  @elapsed += time

  // A reading is judged when its window ends, against all that was remembered when it came.
  var earliest_arrival = @elapsed
  for _, held in @open { earliest_arrival = min(earliest_arrival, held.since) }
  @closed.retain(held => earliest_arrival - held.since < memory)
  @ledger.forget_old(earliest_arrival)
  @history.forget_old(earliest_arrival)
  @seen.forget_old(@elapsed)
}
