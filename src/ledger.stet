// What has been billed, so that no trip is billed again.
//
// A bill's plate and tag are remembered for an hour. After that only its time is kept, and nothing
// else from that time can be billed.
import bytes { Bytes }
import ./matching { Identity, is_same_trip, shortest_return }
import ./periods { Periods }
import ./reading { Reading }

const memory = 1h

// A reading at this time went into a bill. Version 1 of the state didn't say which.
data Mark { at: Moment, bill: Text?, since: Duration }

// Marks are filed by 10 s of their time, or a plate that keeps coming back would be slow to find.
data Slot { identity: Identity, number: Int }

pub type Ledger {
  marks: Map<Slot, List<Mark>> = Map(),
  forgotten: Periods = Periods(),
  unknown_until: Moment? = none,  // Version 1 may have billed any trip before this.
}

pub Ledger is Bytes

// What the ledger knows of a passage's trip.
pub type Standing = unbilled | billed | maybe_billed

fn slot_number(at: Moment) -> Int { at.micros().floor_div(shortest_return.micros()) }

spec fn Ledger.is_marked(self, identity: Identity, at: Moment) -> Bool {
  @marks.get(Slot { identity, number: slot_number(at) }) is some(marks)
    and any mark in marks { mark.at == at }
}

spec fn Ledger.covers(self, identity: Identity, at: Moment) -> Bool {
  @forgotten.holds(at) or @is_marked(identity, at)
}

// No other reading of this one's trip can be billed. Once that's true, it stays true.
pub spec fn Ledger.bars(self, one: Reading) -> Bool {
  opaque
  (if one.plate() is some(plate) { @covers(:plate(plate), one.corrected_at()) } else { true })
    and (if one.tag() is some(tag) { @covers(:tag(tag), one.corrected_at()) } else { true })
}

pub spec fn Ledger.allows(self, readings: [Reading]) -> Bool {
  every one in readings {
    every earlier: Reading { not (@bars(earlier) and is_same_trip(one, earlier)) }
  }
}

pub fn Ledger.new() -> Ledger { Ledger {} }

pub fn Ledger.standing(self, readings: [Reading], tolerance: Duration) -> Standing {
  require tolerance > 0s
  claim if result is :unbilled { @allows(readings) }

  if readings.any(one => not @marks_near(one).is_empty()) { return :billed }

  // A bill's own time is its count's, which can be the tolerance away from its plate's or tag's.
  is_too_old = readings.any(one => {
    @forgotten.has_near(one.corrected_at(), shortest_return + tolerance)
      or (@unknown_until is some(until) and one.corrected_at() < until)
  })

  if is_too_old { :maybe_billed } else { :unbilled }
}

// Returns the sorted ids of the remembered bills that share a trip with any of these readings.
pub fn Ledger.bills_for(self, readings: [Reading]) -> List<Text> {
  Set.of(readings.flat_map(one => @marks_near(one)).filter_map(mark => mark.bill)).keys().sorted()
}

fn Ledger.marks_near(self, one: Reading) -> List<Mark> {
  claim every earlier: Reading {
    if result.is_empty() and is_same_trip(one, earlier) and @bars(earlier) {
      @forgotten.holds(earlier.corrected_at())
    }
  }

  var near = List<Mark>()
  if one.plate() is some(plate) { near.append(@marks_of(:plate(plate), one.corrected_at())) }
  if one.tag() is some(tag) { near.append(@marks_of(:tag(tag), one.corrected_at())) }
  near
}

fn Ledger.marks_of(self, identity: Identity, near: Moment) -> List<Mark> {
  claim every at: Moment {
    if @is_marked(identity, at) and at - near <= 10s and near - at <= 10s { not result.is_empty() }
  }

  own = slot_number(near)
  var found = List<Mark>()
  for number in own - 1..own + 2 {
    invariant every at: Moment {
      if @is_marked(identity, at) and own - 1 <= slot_number(at) < number {
        any mark in found { mark.at == at }
      }
    }

    found.extend(@marks.get(Slot { identity, number }) else continue)
  }

  found.filter(mark => (mark.at - near).abs() <= shortest_return)
}

pub fn Ledger.record(edit self, bill: Str?, readings: [Reading], now: Duration) {
  claim every one in readings { @bars(one) }
  claim every one: Reading { not (old self).bars(one) or @bars(one) }

  for done, one in readings {
    invariant every earlier in readings[..done] { @bars(earlier) }

    mark = Mark { at: one.corrected_at(), bill, since: now }
    if one.plate() is some(plate) { @add(:plate(plate), mark) }
    if one.tag() is some(tag) { @add(:tag(tag), mark) }
  }
}

fn Ledger.add(edit self, identity: Identity, mark: Mark) {
  claim @covers(identity, mark.at)
  claim every other: Identity {
    every at: Moment { not (old self).covers(other, at) or @covers(other, at) }
  }

  @marks.get_or_insert(Slot { identity, number: slot_number(mark.at) }, []).push_unique(mark)
}

pub fn Ledger.forget_old(edit self, now: Duration) {
  claim every one: Reading { not (old self).bars(one) or @bars(one) }

  for _, marks in @marks {
    invariant every at: Moment { not (old @forgotten).holds(at) or @forgotten.holds(at) }
    invariant every slot, kept in @marks {
      _rest.has(slot) or not are_old(kept, now) or every mark in kept { @forgotten.holds(mark.at) }
    }

    if are_old(marks, now) { add_times(edit @forgotten, marks) }
  }

  @marks.retain((_, marks) => not are_old(marks, now))
}

fn are_old(marks: [Mark], now: Duration) -> Bool { marks.all(mark => now - mark.since >= memory) }

fn add_times(edit periods: Periods, marks: [Mark]) {
  claim every mark in marks { periods.holds(mark.at) }
  claim every at: Moment { not (old periods).holds(at) or periods.holds(at) }

  for mark in marks { periods.add(mark.at) }
}

// ## Bills that version 1 of the state had forgotten

pub fn Ledger.presume_billed_before(edit self, time: Moment) {
  @unknown_until = max(@unknown_until else time, time)
}

pub fn Ledger.presume_billed_at(edit self, time: Moment) { @forgotten.add(time) }

// Without this, one wrong date in the old state would send all traffic to review until that day.
pub fn Ledger.presume_nothing_after(edit self, now: Moment) {
  @unknown_until = @unknown_until.map(until => min(until, now))
}
