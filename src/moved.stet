// A new offset moves readings that have been sent on. If their sensor's clock has jumped, they were
// right where they were, and are now among other vehicles. So they may only cast doubt.
part of correlator

fn Held.is_moved(self, offsets: Offsets) -> Bool { @sent_with != offsets.get(@reading.sensor) }

fn Correlator.has_moved(self, offsets: Offsets) -> Bool {
  claim result == any held in @closed { held.sent_with != offsets.get(held.reading.sensor) }

  @closed.any(held => held.is_moved(offsets))
}

// Sorts the readings into groups, and leaves unresolved each vehicle that may owe its count to one
// that has moved.
fn Correlator.groups(self, known: [Reading], recent: [Offsets], rules: Rules) -> List<Group> {
  claim matching.are_groups_of(result, known, rules.tolerance, recent)
  claim if @has_moved(rules.offsets) and @unaided_groups(rules) returns unaided {
    every found in result { not @may_bill(found) or is_clear_in(unaided, found.readings) }
  }

  if not @has_moved(rules.offsets) {
    return matching.group(known, rules.tolerance, recent, (_, _) => true)
  }

  clear = clear_among(@unaided_groups(rules), @near_moved(known, rules))
  matching.group(known, rules.tolerance, recent, (count, sighting) => {
    readings = [count] + sighting
    clear.has(readings) or readings.any(one => not @open.has(one.id()))
  })
}

fn Correlator.moved_ids(self, offsets: Offsets) -> Set<ReadingId> {
  claim every id: ReadingId {
    result.has(id) == any held in @closed { held.reading.id() == id and held.is_moved(offsets) }
  }

  Set.of(@closed.filter(held => held.is_moved(offsets)).map(held => held.reading.id()))
}

// Returns the groups that there would be without the readings that have moved.
fn Correlator.unaided_groups(self, rules: Rules) -> List<Group> {
  claim every found in result {
    every one in found.readings {
      every held in @closed {
        held.reading.id() != one.id() or held.sent_with == rules.offsets.get(held.reading.sensor)
      }
    }
  }

  moved = @moved_ids(rules.offsets)
  unmoved = @remembered(rules.offsets).filter(one => not moved.has(one.id()))
  known = if rules.join_strays { strays.join(unmoved, rules.tolerance) } else { unmoved }
  matching.group(known, rules.tolerance, @history.recent(rules.offsets), (_, _) => true)
}

// Returns each crowd that has a moved reading, since one of those can hide the doubt that another
// casts. A stray there may owe its joining to one too, so it also counts with its own lane and
// plate.
fn Correlator.near_moved(self, known: [Reading], rules: Rules) -> Set<Reading> {
  moved = @moved_ids(rules.offsets)
  heard = known.filter(one => one.joined is not none).map(one => Reading { ..one, joined: none })
  crowds = crowds_in(known + heard, rules.tolerance)
  var near = Set<Reading>()
  for crowd in crowds.filter(crowd => crowd.any(one => moved.has(one.id()))) { near.extend(crowd) }

  spelled = Set.of(heard.filter(one => near.has(one)).filter_map(one => one.plate()))
  near.extend(known.filter(one => one.plate() is some(plate) and spelled.has(plate)))
  near
}

// Splits the readings at each change of lane, and each gap of over twice the tolerance. Nothing in
// one crowd bears on how another is paired.
fn crowds_in(readings: [Reading], tolerance: Duration) -> List<List<Reading>> {
  var found = List<List<Reading>>()
  for one in matching.in_order(readings) {
    if found.last()?.last() is some(last)
        and last.counted_lane() == one.counted_lane()
        and one.corrected_at() - last.corrected_at() <= tolerance * 2 {
      found[found.size - 1].push(one)
    } else {
      found.push([one])
    }
  }

  found
}

fn clear_among(groups: [Group], near_moved: Set<Reading>) -> Set<List<Reading>> {
  claim every readings in result { is_clear_in(groups, readings) }

  var clear = Set<List<Reading>>()
  for found in groups {
    if found.readings.any(one => near_moved.has(one)) { continue }
    if found.possible_partners.is_empty() and found.twins.is_empty() { clear.add(found.readings) }
  }

  clear
}

spec fn Correlator.may_bill(self, found: Group) -> Bool {
  found.twins.is_empty()
    and found.readings.any(one => one.axles() is not none)
    and found.readings.any(one => one.plate() is not none)
    and found.readings.all(one => @open.has(one.id()))
}

// Just these readings are one of the groups, and it has no rival and no twin.
spec fn is_clear_in(groups: [Group], readings: [Reading]) -> Bool {
  opaque
  any found in groups {
    found.possible_partners.is_empty()
      and found.twins.is_empty()
      and every one: Reading { found.readings.has(one) == readings.has(one) }
  }
}
