// What's presumed of the bills that earlier builds made. correlator.stet, in this folder, lists
// those.
part of ledger

// ## Short ids

pub fn Ledger.presume_billed_before(edit self, time: Moment) {
  @unknown_until = max(@unknown_until else time, time)
}

pub fn Ledger.presume_billed_at(edit self, time: Moment) { @forgotten.add(time) }

// Without this, one wrong date in the old state would send all traffic to review until that day.
pub fn Ledger.presume_nothing_after(edit self, now: Moment) {
  @unknown_until = @unknown_until.map(until => min(until, now))
}

// ## Before offsets

// This is true of a new ledger too, which has no sensors to find.
pub fn Ledger.is_from_before_offsets(self) -> Bool { not @has_found_sensors }

// Puts each bill down to all the sensors that saw a tag or a plate at its time.
pub fn Ledger.find_sensors(edit self, seen: Seen) {
  claim @guards_all_of(old self)
  claim @remembers_all_of(old self)

  @has_found_sensors = true
  for (identity, mark) in @marks_with_sensors(seen) { @add(identity, mark) }
  for (sensor, times) in seen.forgotten_witnesses() {
    @forgotten_by_sensor.get_or_insert(sensor, Periods()).add_overlap(times, @forgotten)
  }
}

fn Ledger.marks_with_sensors(self, seen: Seen) -> List<(Identity, Mark)> {
  recent = seen.recent_witnesses()
  forgotten = seen.forgotten_witnesses()
  var found = List<(Identity, Mark)>()
  for slot, marks in @marks {
    for mark in marks.filter(mark => mark.sensor is none) {
      var sensors = List<Text>()
      if recent.get(mark.at) is some(witnesses) { sensors.extend(witnesses) }
      for (sensor, times) in forgotten {
        if times.has(mark.at) { sensors.push(sensor) }
      }

      for sensor in sensors { found.push((slot.identity, Mark { ..mark, sensor })) }
    }
  }

  found
}

// This is what a build without offsets kept of a billed plate or tag, as it's read today.
spec fn Ledger.has_old_bill(self, identity: Identity, at: Moment) -> Bool {
  @forgotten.holds(at)
    or (@marks.get(Slot { identity, number: slot_number(at) }) is some(marks)
      and any mark in marks { mark.at == at and mark.offset == 0s })
}

// Such a bill's trip isn't billed again at the time that it had, whether or not its sensors are
// found.
pub proof fn old_bill_is_not_repeated(
  saved: Ledger,
  later: Ledger,
  billed: Reading,
  late: Reading,
  recent: RecentOffsets,
) {
  require billed.offset == 0s, is_same_trip(late, billed), later.guards_all_of(saved)
  require if billed.plate() is some(plate) { saved.has_old_bill(:plate(plate), billed.at) }
  require if billed.tag() is some(tag) { saved.has_old_bill(:tag(tag), billed.at) }
  claim not later.allows([late], recent)
}

// ## Before history

// Returns the offsets that the remembered bills had, once for each time that any is seen to change.
pub fn Ledger.offsets_shown(self) -> List<Offsets> {
  var starts = List<Offsets>(), shown = Offsets {}
  for mark in @marks.values().flat_map(marks => marks).sorted_by(mark => mark.hour_start) {
    sensor = mark.sensor else continue
    if shown.by_sensor.get(sensor) is some(offset) and offset != mark.offset { starts.push(shown) }
    shown.by_sensor[sensor] = mark.offset
  }

  starts + [shown]
}

// Those builds gave a bill just the hour, however it was dated.
pub fn Ledger.keep_those_ahead(edit self, now: Moment, elapsed: Duration) {
  claim @guards_all_of(old self) and @remembers_all_of(old self)

  for _, edit marks in @marks { marks = marks.map(mark => mark.kept_if_ahead(now, elapsed)) }
}

fn Mark.kept_if_ahead(self, now: Moment, elapsed: Duration) -> Mark {
  extra = extra_memory(@corrected_at(), now)
  if extra == 0s {
    self
  } else {
    Mark { ..self, hour_start: max(@hour_start, elapsed + extra) }
  }
}
