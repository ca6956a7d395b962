// What has been billed, so that no trip is billed again.
//
// A bill's plate and tag are remembered for an hour. After that only its time is kept, and nothing
// else from that time can be billed.
import bytes { Bytes }
import ./matching { Identity, identities, is_same_trip, shortest_return }
import ./periods { Periods }
import ./reading { Reading }

const memory = 1h

// A reading at this time went into a bill. Version 1 of the state didn't say which.
data Mark { at: Moment, bill: Text?, since: Duration }

// Marks are filed by 10 s of their time, so that a plate that keeps coming back is quick to look
// up.
data Slot { identity: Identity, number: Int }

pub type Ledger {
  marks: Map<Slot, List<Mark>> = Map(),
  forgotten: Periods = Periods(),
  unknown_until: Moment? = none,  // Version 1 may have billed any trip before this.
}

pub Ledger is Bytes

// What the ledger knows of a passage's trip.
pub type Standing = unbilled | billed | maybe_billed

fn slot_number(at: Moment) -> Int { at.micros().floor_div(shortest_return.micros()) }

spec fn Ledger.covers(self, identity: Identity, at: Moment) -> Bool {
  @forgotten.holds(at)
    or (@marks.get(Slot { identity, number: slot_number(at) }) is some(marks)
      and any mark in marks { mark.at == at })
}

// No other reading of this one's trip can be billed. Once that's true, it stays true.
pub spec fn Ledger.bars(self, one: Reading) -> Bool {
  (if one.plate() is some(plate) { @covers(:plate(plate), one.at) } else { true })
    and (if one.tag() is some(tag) { @covers(:tag(tag), one.at) } else { true })
}

pub spec fn Ledger.allows(self, readings: [Reading]) -> Bool {
  every one in readings {
    every earlier: Reading { not (@bars(earlier) and is_same_trip(one, earlier)) }
  }
}

pub fn Ledger.new() -> Ledger { Ledger {} }

pub fn Ledger.standing(self, readings: [Reading], tolerance: Duration) -> Standing {
  require tolerance > 0s
  claim if result is :unbilled { @allows(readings) }

  if readings.any(one => not @marks_near(one).is_empty()) { return :billed }

  // A bill's own time is its axle count's, which can be the tolerance away from those that are
  // kept.
  is_too_old = readings.any(one => {
    @forgotten.has_near(one.at, shortest_return + tolerance)
      or (@unknown_until is some(until) and one.at < until)
  })

  if is_too_old { :maybe_billed } else { :unbilled }
}

// Returns the sorted ids of the remembered bills that share a trip with any of these readings.
pub fn Ledger.bills_for(self, readings: [Reading]) -> List<Text> {
  Set.of(readings.flat_map(one => @marks_near(one)).filter_map(mark => mark.bill)).keys().sorted()
}

fn Ledger.marks_near(self, one: Reading) -> List<Mark> {
  var near = List<Mark>()
  for identity in identities(one) {
    for number in slot_number(one.at) - 1..slot_number(one.at) + 2 {
      marks = @marks.get(Slot { identity, number }) else continue
      near.append(marks.filter(mark => (mark.at - one.at).abs() <= shortest_return))
    }
  }

  near
}

pub fn Ledger.record(edit self, bill: Str?, readings: [Reading], now: Duration) {
  claim every one in readings { @bars(one) }
  claim every one: Reading { not (old self).bars(one) or @bars(one) }

  for one in readings {
    for identity in identities(one) {
      slot = Slot { identity, number: slot_number(one.at) }
      @marks.get_or_insert(slot, []).push_unique(Mark { at: one.at, bill, since: now })
    }
  }
}

pub fn Ledger.forget_old(edit self, now: Duration) {
  claim every one: Reading { not (old self).bars(one) or @bars(one) }

  for _, edit marks in @marks {
    for mark in marks {
      if now - mark.since >= memory { @forgotten.add(mark.at) }
    }

    marks.retain(mark => now - mark.since < memory)
  }

  @marks.retain((_, marks) => not marks.is_empty())
}

// ## Bills that version 1 of the state had forgotten

pub fn Ledger.presume_billed_before(edit self, time: Moment) {
  @unknown_until = max(@unknown_until else time, time)
}

pub fn Ledger.presume_billed_at(edit self, time: Moment) { @forgotten.add(time) }

// Without this, one wrong date in the old state would send all traffic to review until that day.
pub fn Ledger.presume_nothing_after(edit self, now: Moment) {
  @unknown_until = @unknown_until.map(until => min(until, now))
}
