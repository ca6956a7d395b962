// What has been billed, so that no trip is billed again.
//
// A bill is *remembered* for an hour, as a mark for each plate and tag in it. After that hour it's
// *forgotten*: only its time is kept, and nothing else from that time can be billed. For a bill
// that's dated ahead, the hour starts at that date, or a lane whose clocks are fast would stop the
// others when they caught up with it.
//
// If a sensor's offset has changed since a bill, its clock may have moved, or have been off all
// along. So the bill *guards* its trip at two times for good: the corrected time that it had, and
// its sensor's own time, moved by today's offset. While it's remembered, that second time is also
// moved by the offsets of each recent start.
part proofs/ledger, upgrades/ledger

import bytes { Bytes }
import ./matching { Identity, has_same_name, is_same_trip, shortest_return }
import ./offsets { Offsets, RecentOffsets }
import ./periods { Periods }
import ./reading { Offset, Reading }
import ./seen { Seen }

const memory = 1h
const longest_lead = 24h

// A reading to which `sensor` gave this time went into a bill, with this offset.
data Mark {
  at: Moment,
  bill: Text?,           // A build with short ids didn't say which.
  hour_start: Duration,  // in running time, and still to come if the bill was dated ahead
  sensor: Text? = none,  // A build from before offsets didn't say which.
  offset: Offset = 0s,
}

Mark is Bytes { hour_start as "since" }

// Marks are filed by 10 s of their time, or a plate that keeps coming back would be slow to find.
// Each is under both its sensor's time and its corrected one, which are mostly in the same slot.
data Slot { identity: Identity, number: Int }

pub type Ledger {
  marks: Map<Slot, List<Mark>> = Map(),
  forgotten: Periods = Periods(),  // corrected times, as they were billed
  forgotten_by_sensor: Map<Text, Periods> = Map(),  // the same, as the sensors gave them
  unknown_until: Moment? = none,  // A build with short ids may have billed any trip before this.
  has_found_sensors: Bool = false,  // See upgrades/ledger.stet.
}

pub Ledger is Bytes

// What the ledger knows of a passage's trip.
pub type Standing = unbilled | billed | maybe_billed

fn slot_number(at: Moment) -> Int { at.micros().floor_div(shortest_return.micros()) }

// Times end some 18,000 years from now. One that's corrected past that can't be compared with
// bills.
fn is_in_range(one: Reading) -> Bool { one.corrected_at() - one.at == one.offset }

fn Mark.corrected_at(self) -> Moment { @at + @offset }

// ## What a bill guards

// The ledger has this reading's plate and tag at the time that it was billed with, or has forgotten
// a bill from then. Of a bill from before offsets, that's all that's sure.
pub spec fn Ledger.guards_corrected_time(self, billed: Reading) -> Bool {
  opaque
  @guards(billed, :corrected(billed.corrected_at()))
}

// The same, at the time that its sensor gave.
pub spec fn Ledger.guards_sensor_time(self, billed: Reading) -> Bool {
  opaque
  @guards(billed, :by_sensor(billed.sensor, billed.at))
}

// This reading's bill isn't forgotten, and won't be for an hour from `hour_start`.
pub spec fn Ledger.remembers(self, billed: Reading, hour_start: Duration) -> Bool {
  opaque
  (if billed.plate() is some(plate) { @has_mark(:plate(plate), billed, hour_start) } else { true })
    and (if billed.tag() is some(tag) { @has_mark(:tag(tag), billed, hour_start) } else { true })
}

// A new bill's reading has all three of those.
pub spec fn Ledger.has_recorded(self, billed: Reading, hour_start: Duration) -> Bool {
  @guards_corrected_time(billed) and @guards_sensor_time(billed) and @remembers(billed, hour_start)
}

pub spec fn Ledger.guards_all_of(self, earlier: Ledger) -> Bool {
  every one: Reading {
    (not earlier.guards_corrected_time(one) or @guards_corrected_time(one))
      and (not earlier.guards_sensor_time(one) or @guards_sensor_time(one))
  }
}

pub spec fn Ledger.remembers_all_of(self, earlier: Ledger) -> Bool {
  every one: Reading {
    every hour_start: Duration {
      not earlier.remembers(one, hour_start) or @remembers(one, hour_start)
    }
  }
}

// This is `is_same_trip`, if both readings had these offsets in place of their own.
spec fn is_same_trip_by(offsets: Offsets, one: Reading, billed: Reading) -> Bool {
  has_same_name(one, billed)
    and -10s <= billed.at - offsets.time_of(one) + offsets.get(billed.sensor) <= 10s
}

spec fn Ledger.has_billed_trip_of(self, one: Reading, recent: [Offsets]) -> Bool {
  any billed: Reading {
    (@guards_corrected_time(billed) and is_same_trip(one, billed))
      or (@guards_sensor_time(billed) and is_same_trip_by(recent[0], one, billed))
      or any hour_start: Duration {
        @remembers(billed, hour_start)
          and any offsets in recent { is_same_trip_by(offsets, one, billed) }
      }
  }
}

// These readings may be billed, as far as the earlier bills go.
pub spec fn Ledger.allows(self, readings: [Reading], recent: [Offsets]) -> Bool {
  opaque
  recent.size > 0
    and every one in readings { is_in_range(one) and not @has_billed_trip_of(one, recent) }
}

// Whatever its offset was and is, a sensor that saw a vehicle twice in 10 s gets it only one bill.
pub proof fn no_offset_bills_again(
  bills: Ledger,
  billed: Reading,
  late: Reading,
  recent: RecentOffsets,
) {
  require bills.guards_sensor_time(billed),
    has_same_name(late, billed),
    late.sensor == billed.sensor
  require -10s <= late.at - billed.at <= 10s
  claim not bills.allows([recent[0].correct(late)], recent)
}

// ## Looking a trip up

pub fn Ledger.new() -> Ledger { Ledger {} }

pub fn Ledger.standing(
  self,
  readings: [Reading],
  tolerance: Duration,
  recent: RecentOffsets,
) -> Standing {
  require tolerance > 0s
  claim if result is :unbilled { @allows(readings, recent) }

  if readings.any(one => not @marks_of_trip(one, recent).is_empty()) { return :billed }

  // A bill's own time is its count's, which can be the tolerance away from its plate's or tag's.
  is_too_old = readings.any(one => {
    @has_forgotten_near(one, shortest_return + tolerance, recent[0])
      or (@unknown_until is some(until) and min(one.at, one.corrected_at()) < until)
      or not is_in_range(one)
  })

  if is_too_old { :maybe_billed } else { :unbilled }
}

// Returns the sorted ids of the remembered bills that share a trip with any of these readings.
pub fn Ledger.bills_for(self, readings: [Reading], recent: RecentOffsets) -> List<Text> {
  marks = readings.flat_map(one => @marks_of_trip(one, recent))
  Set.of(marks.filter_map(mark => mark.bill)).keys().sorted()
}

fn Ledger.has_forgotten_near(self, one: Reading, margin: Duration, offsets: Offsets) -> Bool {
  claim every stamp: Stamp {
    if margin >= 10s and @has_forgotten(stamp) and stamp.is_close_to(one, offsets) { result }
  }

  near = offsets.time_of(one)
  @forgotten.has_near(one.corrected_at(), margin)
    or @forgotten_by_sensor.any(
      (sensor, times) => times.has_near(near - offsets.get(sensor), margin)
    )
}

// Returns the marks of this reading's plate or tag that are too close to it to be another trip's.
fn Ledger.marks_of_trip(self, one: Reading, recent: [Offsets]) -> List<Mark> {
  claim every stamp: Stamp {
    if result.is_empty() and any offsets in recent { stamp.is_close_to(one, offsets) } {
      (if one.plate() is some(plate) { not @is_marked(:plate(plate), stamp) } else { true })
        and (if one.tag() is some(tag) { not @is_marked(:tag(tag), stamp) } else { true })
    }
  }

  plate = one.plate() else return []
  numbers = slots_near(one, recent)
  var filed = @filed_under(:plate(plate), numbers)
  if one.tag() is some(tag) { filed.append(@filed_under(:tag(tag), numbers)) }
  filed.filter(mark => mark.is_near(one, recent))
}

fn Mark.is_near(self, one: Reading, recent: [Offsets]) -> Bool {
  (@corrected_at() - one.corrected_at()).abs() <= shortest_return
    or (@sensor is some(sensor)
      and recent.any(
        offsets => (@at - offsets.time_of(one) + offsets.get(sensor)).abs() <= shortest_return
      ))
}

fn Ledger.filed_under(self, identity: Identity, numbers: [Int]) -> List<Mark> {
  claim every stamp: Stamp {
    if @is_marked(identity, stamp) and numbers.has(slot_number(stamp.at())) {
      any mark in result { mark.has(stamp) }
    }
  }

  var found = List<Mark>()
  for number in numbers {
    found.extend(@marks.get(Slot { identity, number }) else continue)
  }

  found
}

// Returns the numbers of the slots around this reading's corrected time, and around what each
// sensor's clock said then, by each start's offsets.
fn slots_near(one: Reading, recent: [Offsets]) -> List<Int> {
  claim every offsets in recent { has_slots_near(result, one, offsets) }

  var numbers = List<Int>()
  add_slots_around(edit numbers, one.corrected_at())
  for done, offsets in recent {
    invariant every earlier in recent[..done] { has_slots_near(numbers, one, earlier) }

    near = offsets.time_of(one)
    add_slots_around(edit numbers, near)
    for _, offset in offsets.by_sensor {
      invariant every stamp: Stamp {
        if stamp.is_close_to(one, offsets) {
          numbers.has(slot_number(stamp.at()))
            or (stamp is :by_sensor(sensor, _) and _rest.has(sensor))
        }
      }

      add_slots_around(edit numbers, near - offset)
    }
  }

  numbers.sort()
  numbers.dedup()
  numbers
}

fn add_slots_around(edit numbers: List<Int>, at: Moment) {
  claim every number in old numbers { numbers.has(number) }
  claim has_slots_around(numbers, at)

  own = slot_number(at)
  numbers.extend([own - 1, own, own + 1])
}

// ## Recording and forgetting

// Returns how much longer than the hour a bill with this date is remembered, if it's made `now`.
pub fn extra_memory(dated: Moment, now: Moment) -> Duration {
  lead = dated - now
  if 0s < lead <= longest_lead { lead } else { 0s }
}

pub fn Ledger.record(edit self, bill: Str?, readings: [Reading], hour_start: Duration) {
  claim every one in readings { @has_recorded(one, hour_start) }
  claim @guards_all_of(old self) and @remembers_all_of(old self)

  for done, one in readings {
    invariant every earlier in readings[..done] { @has_recorded(earlier, hour_start) }

    mark = Mark { at: one.at, bill, hour_start, sensor: one.sensor, offset: one.offset }
    if one.plate() is some(plate) { @add(:plate(plate), mark) }
    if one.tag() is some(tag) { @add(:tag(tag), mark) }
  }
}

fn Ledger.add(edit self, identity: Identity, mark: Mark) {
  claim every stamp: Stamp { not mark.has(stamp) or @covers(identity, stamp) }
  claim every other: Identity {
    every stamp: Stamp { not (old self).covers(other, stamp) or @covers(other, stamp) }
  }

  claim @remembers_all_of(old self) and every one: Reading {
    not mark.has(:by_sensor(one.sensor, one.at)) or @has_mark(identity, one, mark.hour_start)
  }

  claim every other: Identity {
    every one: Reading {
      not (old self).has_mark(other, one, mark.hour_start) or @has_mark(other, one, mark.hour_start)
    }
  }

  for at in [mark.at, mark.corrected_at()] {
    @marks.get_or_insert(Slot { identity, number: slot_number(at) }, []).push_unique(mark)
  }
}

pub fn Ledger.forget_old(edit self, now: Duration) {
  claim @guards_all_of(old self)
  claim every one: Reading {
    every hour_start: Duration {
      if (old self).remembers(one, hour_start) and now - hour_start < 1h {
        @remembers(one, hour_start)
      }
    }
  }

  aged = take_old(edit @marks, now)
  for done, mark in aged {
    invariant every stamp: Stamp {
      if (old self).has_forgotten(stamp) or any one in aged[..done] { one.has(stamp) } {
        @has_forgotten(stamp)
      }
    }

    @keep_times(mark)
  }
}

// With offsets, a slot can have the marks of two bills, of which only one is old.
fn take_old(edit slots: Map<Slot, List<Mark>>, now: Duration) -> List<Mark> {
  claim every slot, marks in old slots {
    every mark in marks {
      (result.has(mark) and mark.is_old(now)) or (slots.get(slot) is some(kept) and kept.has(mark))
    }
  }

  var aged = List<Mark>()
  for _, edit marks in slots {
    aged.append(marks.filter(mark => mark.is_old(now)))
    marks.retain(mark => not mark.is_old(now))
  }

  slots.retain((_, marks) => not marks.is_empty())
  aged
}

fn Mark.is_old(self, now: Duration) -> Bool { now - @hour_start >= memory }

fn Ledger.keep_times(edit self, mark: Mark) {
  claim every stamp: Stamp {
    if mark.has(stamp) or (old self).has_forgotten(stamp) { @has_forgotten(stamp) }
  }

  @forgotten.add(mark.corrected_at())
  if mark.sensor is some(sensor) {
    @forgotten_by_sensor.get_or_insert(sensor, Periods()).add(mark.at)
  }
}
