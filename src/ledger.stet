// What has been billed, so that no trip is billed again.
//
// A bill's plate and tag are remembered for an hour. After that only its time is kept, and nothing
// else from that time can be billed. For a bill that's dated ahead, the hour starts at that date,
// or a lane whose clocks are fast would stop the others when they caught up with it.
//
// If a sensor's offset has changed since a bill, its clock may have moved, or have been off all
// along. So the bill counts both at the time that it had, and at the one that it would have now.
// While it's remembered, it's also compared by the offsets of each recent start.
part upgrades/ledger

import bytes { Bytes }
import ./matching { Identity, has_same_name, is_same_trip, shortest_return }
import ./offsets { History, Offsets }
import ./periods { Periods }
import ./reading { Offset, Reading }
import ./seen { Seen }

const memory = 1h
const longest_lead = 24h

// A reading to which `sensor` gave this time went into a bill, with this offset. Its hour runs from
// `since`. Version 1 of the state didn't say which bill, and state from before there were offsets
// didn't say which sensor.
data Mark { at: Moment, bill: Text?, since: Duration, sensor: Text? = none, offset: Offset = 0s }

// Marks are filed by 10 s of their time, or a plate that keeps coming back would be slow to find.
// Each is under both its sensor's time and its corrected one, which are mostly in the same slot.
data Slot { identity: Identity, number: Int }

pub type Ledger {
  marks: Map<Slot, List<Mark>> = Map(),
  forgotten: Periods = Periods(),  // corrected times, as they were billed
  forgotten_by_sensor: Map<Text, Periods> = Map(),  // the same, as the sensors gave them
  unknown_until: Moment? = none,  // A build with short ids may have billed any trip before this.
  has_found_sensors: Bool = false,  // See upgrades/ledger.stet.
}

pub Ledger is Bytes

// What the ledger knows of a passage's trip.
pub type Standing = unbilled | billed | maybe_billed

fn slot_number(at: Moment) -> Int { at.micros().floor_div(shortest_return.micros()) }

// Times end some 18,000 years from now. One that's corrected past that can't be compared with
// bills.
fn is_in_range(one: Reading) -> Bool { one.corrected_at() - one.at == one.offset }

fn Mark.corrected_at(self) -> Moment { @at + @offset }

// Here and below, `at` is by the clock of the sensor that's named, or else is a corrected time.
spec fn Mark.has_time(self, clock: Text?, at: Moment) -> Bool {
  if clock is none { @corrected_at() == at } else { @sensor == clock and @at == at }
}

spec fn is_close(clock: Text?, at: Moment, near: Moment, offsets: Offsets) -> Bool {
  -10s <= at - near + (if clock is some(sensor) { offsets.get(sensor) } else { 0s }) <= 10s
}

spec fn Ledger.is_marked(self, identity: Identity, clock: Text?, at: Moment) -> Bool {
  @marks.get(Slot { identity, number: slot_number(at) }) is some(marks)
    and any mark in marks { mark.has_time(clock, at) }
}

spec fn Ledger.has_forgotten(self, clock: Text?, at: Moment) -> Bool {
  match clock {
    none => @forgotten.holds(at)
    some(sensor) => @forgotten_by_sensor.get(sensor) is some(times) and times.holds(at)
  }
}

spec fn Ledger.covers(self, identity: Identity, clock: Text?, at: Moment) -> Bool {
  @has_forgotten(clock, at) or @is_marked(identity, clock, at)
}

spec fn Ledger.covers_both_times(self, identity: Identity, one: Reading) -> Bool {
  @covers(identity, none, one.corrected_at()) and @covers(identity, one.sensor, one.at)
}

// No other reading of this one's trip can be billed. Once that's true, it stays true.
pub spec fn Ledger.bars(self, one: Reading) -> Bool {
  opaque
  (if one.plate() is some(plate) { @covers_both_times(:plate(plate), one) } else { true })
    and (if one.tag() is some(tag) { @covers_both_times(:tag(tag), one) } else { true })
}

// The same, at just the time that it was billed with. Of a bill from before there were offsets,
// that's all that's sure.
pub spec fn Ledger.bars_as_billed(self, one: Reading) -> Bool {
  opaque
  (if one.plate() is some(plate) { @covers(:plate(plate), none, one.corrected_at()) } else { true })
    and (if one.tag() is some(tag) { @covers(:tag(tag), none, one.corrected_at()) } else { true })
}

pub spec fn Ledger.bars_all_of(self, earlier: Ledger) -> Bool {
  every one: Reading {
    (not earlier.bars(one) or @bars(one))
      and (not earlier.bars_as_billed(one) or @bars_as_billed(one))
  }
}

spec fn Ledger.has_mark(self, identity: Identity, one: Reading, since: Duration) -> Bool {
  @marks.get(Slot { identity, number: slot_number(one.at) }) is some(marks)
    and any mark in marks { mark.has_time(one.sensor, one.at) and mark.since >= since }
}

// This reading's plate and tag are known to have been billed, and will be for an hour from `since`.
pub spec fn Ledger.remembers(self, one: Reading, since: Duration) -> Bool {
  opaque
  (if one.plate() is some(plate) { @has_mark(:plate(plate), one, since) } else { true })
    and (if one.tag() is some(tag) { @has_mark(:tag(tag), one, since) } else { true })
}

pub spec fn Ledger.remembers_all_of(self, earlier: Ledger) -> Bool {
  every one: Reading {
    every since: Duration { not earlier.remembers(one, since) or @remembers(one, since) }
  }
}

spec fn is_one_trip_by(offsets: Offsets, one: Reading, earlier: Reading) -> Bool {
  has_same_name(one, earlier)
    and is_close(earlier.sensor, earlier.at, offsets.time_of(one), offsets)
}

// By no earlier start's offsets is one of these readings from the trip of a remembered bill.
pub spec fn Ledger.allows_by(self, readings: [Reading], history: History) -> Bool {
  every one in readings {
    every start in history.earlier {
      every earlier: Reading {
        every since: Duration {
          not (@remembers(earlier, since) and is_one_trip_by(start.offsets, one, earlier))
        }
      }
    }
  }
}

// They're one trip by the offset that `earlier` had, or by the one that its sensor has now.
spec fn repeats_trip(one: Reading, earlier: Reading, offsets: Offsets) -> Bool {
  is_same_trip(one, earlier)
    or (has_same_name(one, earlier)
      and -10s <= earlier.at - one.corrected_at() + offsets.get(earlier.sensor) <= 10s)
}

pub spec fn Ledger.allows(self, readings: [Reading], offsets: Offsets) -> Bool {
  every one in readings {
    is_in_range(one) and every earlier: Reading {
      not (@bars(earlier) and repeats_trip(one, earlier, offsets))
        and not (@bars_as_billed(earlier) and is_same_trip(one, earlier))
    }
  }
}

// Whatever its offset was and is, a sensor that saw a vehicle twice in 10 s gets it only one bill.
pub proof fn no_offset_bills_again(
  bills: Ledger,
  billed: Reading,
  late: Reading,
  offsets: Offsets,
) {
  require bills.bars(billed), has_same_name(late, billed), late.sensor == billed.sensor
  require -10s <= late.at - billed.at <= 10s
  claim not bills.allows([offsets.correct(late)], offsets)
}

pub fn Ledger.new() -> Ledger { Ledger {} }

pub fn Ledger.standing(
  self,
  readings: [Reading],
  tolerance: Duration,
  offsets: Offsets,
  history: History,
) -> Standing {
  require tolerance > 0s
  claim if result is :unbilled { @allows(readings, offsets) and @allows_by(readings, history) }

  if readings.any(one => not @marks_of_trip(one, offsets, history).is_empty()) { return :billed }

  // A bill's own time is its count's, which can be the tolerance away from its plate's or tag's.
  is_too_old = readings.any(one => {
    @has_forgotten_near(one.corrected_at(), shortest_return + tolerance, offsets)
      or (@unknown_until is some(until) and min(one.at, one.corrected_at()) < until)
      or not is_in_range(one)
  })

  if is_too_old { :maybe_billed } else { :unbilled }
}

fn Ledger.has_forgotten_near(self, near: Moment, margin: Duration, offsets: Offsets) -> Bool {
  claim every clock: Text? {
    every at: Moment {
      if margin >= 10s and @has_forgotten(clock, at) and is_close(clock, at, near, offsets) {
        result
      }
    }
  }

  @forgotten.has_near(near, margin)
    or @forgotten_by_sensor.any(
      (sensor, times) => times.has_near(near - offsets.get(sensor), margin)
    )
}

// Returns the sorted ids of the remembered bills that share a trip with any of these readings.
pub fn Ledger.bills_for(
  self,
  readings: [Reading],
  offsets: Offsets,
  history: History,
) -> List<Text> {
  near = readings.flat_map(one => @marks_of_trip(one, offsets, history))
  Set.of(near.filter_map(mark => mark.bill)).keys().sorted()
}

fn Ledger.marks_of_trip(self, one: Reading, offsets: Offsets, history: History) -> List<Mark> {
  @marks_near(one, offsets) + history.earlier.flat_map(start => @marks_by(start.offsets, one))
}

// Both this reading and the marks go by these offsets, whichever they had.
fn Ledger.marks_by(self, offsets: Offsets, one: Reading) -> List<Mark> {
  claim every earlier: Reading {
    every since: Duration {
      if @remembers(earlier, since) and is_one_trip_by(offsets, one, earlier) {
        not result.is_empty()
      }
    }
  }

  near = @marks_near(offsets.correct(one), offsets)
  near.filter(mark => mark.is_near_by(offsets, offsets.time_of(one)))
}

fn Ledger.marks_near(self, one: Reading, offsets: Offsets) -> List<Mark> {
  claim every earlier: Reading {
    if result.is_empty()
        and is_same_trip(one, earlier)
        and (@bars(earlier) or @bars_as_billed(earlier)) {
      @forgotten.holds(earlier.corrected_at())
    }
  }

  claim every earlier: Reading {
    if result.is_empty()
        and has_same_name(one, earlier)
        and is_close(earlier.sensor, earlier.at, one.corrected_at(), offsets)
        and @bars(earlier) {
      @has_forgotten(earlier.sensor, earlier.at)
    }
  }

  claim every earlier: Reading {
    every since: Duration {
      if has_same_name(one, earlier)
          and is_close(earlier.sensor, earlier.at, one.corrected_at(), offsets)
          and @remembers(earlier, since) {
        any mark in result { mark.has_time(earlier.sensor, earlier.at) }
      }
    }
  }

  at = one.corrected_at()
  var near = List<Mark>()
  if one.plate() is some(plate) { near.append(@marks_of(:plate(plate), at, offsets)) }
  if one.tag() is some(tag) { near.append(@marks_of(:tag(tag), at, offsets)) }
  near
}

fn Ledger.marks_of(self, identity: Identity, near: Moment, offsets: Offsets) -> List<Mark> {
  claim every clock: Text? {
    every at: Moment {
      if @is_marked(identity, clock, at) and is_close(clock, at, near, offsets) {
        any mark in result { mark.has_time(clock, at) }
      }
    }
  }

  var found = List<Mark>()
  numbers = slots_near(near, offsets)
  for done, number in numbers {
    invariant every clock: Text? {
      every at: Moment {
        if @is_marked(identity, clock, at) and numbers[..done].has(slot_number(at)) {
          any mark in found { mark.has_time(clock, at) }
        }
      }
    }

    found.extend(@marks.get(Slot { identity, number }) else continue)
  }

  found.filter(mark => mark.is_near(near, offsets))
}

// Returns the numbers of the slots around this time, and around what each sensor's clock said then.
fn slots_near(near: Moment, offsets: Offsets) -> List<Int> {
  claim every clock: Text? {
    every at: Moment {
      not is_close(clock, at, near, offsets) or result.has(slot_number(at))
    }
  }

  var numbers = List<Int>()
  add_slots_around(edit numbers, near)
  for _, offset in offsets.by_sensor {
    invariant every clock: Text? {
      every at: Moment {
        if is_close(clock, at, near, offsets) {
          numbers.has(slot_number(at)) or (clock is some(sensor) and _rest.has(sensor))
        }
      }
    }

    add_slots_around(edit numbers, near - offset)
  }

  numbers
}

fn add_slots_around(edit numbers: List<Int>, at: Moment) {
  claim every number in old numbers { numbers.has(number) }
  claim every other: Moment {
    if -10s <= other - at <= 10s { numbers.has(slot_number(other)) }
  }

  own = slot_number(at)
  for number in own - 1..own + 2 { numbers.push_unique(number) }
}

fn Mark.is_near(self, near: Moment, offsets: Offsets) -> Bool {
  (@corrected_at() - near).abs() <= shortest_return or @is_near_by(offsets, near)
}

fn Mark.is_near_by(self, offsets: Offsets, near: Moment) -> Bool {
  @sensor is some(sensor) and (@at - near + offsets.get(sensor)).abs() <= shortest_return
}

// Returns how much longer than the hour a bill with this date is remembered, if it's made `now`.
pub fn extra_memory(dated: Moment, now: Moment) -> Duration {
  lead = dated - now
  if 0s < lead <= longest_lead { lead } else { 0s }
}

pub fn Ledger.record(edit self, bill: Str?, readings: [Reading], since: Duration) {
  claim every one in readings { @bars(one) and @remembers(one, since) }
  claim @remembers_all_of(old self)
  claim @bars_all_of(old self)

  for done, one in readings {
    invariant every earlier in readings[..done] { @bars(earlier) and @remembers(earlier, since) }

    mark = Mark { at: one.at, bill, since, sensor: one.sensor, offset: one.offset }
    if one.plate() is some(plate) { @add(:plate(plate), mark) }
    if one.tag() is some(tag) { @add(:tag(tag), mark) }
  }
}

fn Ledger.add(edit self, identity: Identity, mark: Mark) {
  claim @covers(identity, none, mark.corrected_at())
  claim mark.sensor is none or @covers(identity, mark.sensor, mark.at)
  claim every other: Identity {
    every clock: Text? {
      every at: Moment {
        not (old self).covers(other, clock, at) or @covers(other, clock, at)
      }
    }
  }

  claim @remembers_all_of(old self) and every one: Reading {
    not mark.has_time(one.sensor, one.at) or @has_mark(identity, one, mark.since)
  }

  claim every other: Identity {
    every one: Reading {
      not (old self).has_mark(other, one, mark.since) or @has_mark(other, one, mark.since)
    }
  }

  for at in [mark.at, mark.corrected_at()] {
    @marks.get_or_insert(Slot { identity, number: slot_number(at) }, []).push_unique(mark)
  }
}

pub fn Ledger.forget_old(edit self, now: Duration) {
  claim @bars_all_of(old self)
  claim every one: Reading {
    every since: Duration {
      if (old self).remembers(one, since) and now - since < 1h { @remembers(one, since) }
    }
  }

  aged = take_old(edit @marks, now)
  for done, mark in aged {
    invariant every clock: Text? {
      every at: Moment {
        if (old self).has_forgotten(clock, at)
            or any one in aged[..done] { one.has_time(clock, at) } {
          @has_forgotten(clock, at)
        }
      }
    }

    @keep_times(mark)
  }
}

// With offsets, a slot can have the marks of two bills, of which only one is old.
fn take_old(edit slots: Map<Slot, List<Mark>>, now: Duration) -> List<Mark> {
  claim every slot, marks in old slots {
    every mark in marks {
      (result.has(mark) and mark.is_old(now)) or (slots.get(slot) is some(kept) and kept.has(mark))
    }
  }

  var aged = List<Mark>()
  for _, edit marks in slots {
    aged.append(marks.filter(mark => mark.is_old(now)))
    marks.retain(mark => not mark.is_old(now))
  }

  slots.retain((_, marks) => not marks.is_empty())
  aged
}

fn Mark.is_old(self, now: Duration) -> Bool { now - @since >= memory }

fn Ledger.keep_times(edit self, mark: Mark) {
  claim every clock: Text? {
    every at: Moment {
      if mark.has_time(clock, at) or (old self).has_forgotten(clock, at) {
        @has_forgotten(clock, at)
      }
    }
  }

  @forgotten.add(mark.corrected_at())
  if mark.sensor is some(sensor) {
    @forgotten_by_sensor.get_or_insert(sensor, Periods()).add(mark.at)
  }
}
