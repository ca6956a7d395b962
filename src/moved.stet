// A new offset moves readings that have been sent on. If their sensor's clock has jumped, they were
// right where they were, and are now among other vehicles. So they may only cast doubt. This
// finds which vehicles are clear without them, for `Correlator.groups`.
part of correlator

fn Held.is_moved(self, offsets: Offsets) -> Bool { @sent_with != offsets.get(@reading.sensor) }

fn Correlator.has_moved(self, offsets: Offsets) -> Bool {
  claim result == any held in @closed { held.sent_with != offsets.get(held.reading.sensor) }

  @closed.any(held => held.is_moved(offsets))
}

fn Correlator.moved_ids(self, offsets: Offsets) -> Set<ReadingId> {
  claim every id: ReadingId {
    result.has(id) == any held in @closed { held.reading.id() == id and held.is_moved(offsets) }
  }

  Set.of(@closed.filter(held => held.is_moved(offsets)).map(held => held.reading.id()))
}

// Returns the groups that there would be without the readings that have moved.
fn Correlator.unaided_groups(self, rules: Rules) -> List<Group> {
  claim every found in result {
    every one in found.readings {
      every held in @closed {
        held.reading.id() != one.id() or held.sent_with == rules.offsets.get(held.reading.sensor)
      }
    }
  }

  moved = @moved_ids(rules.offsets)
  unmoved = @held_unjoined(rules.offsets).filter(one => not moved.has(one.id()))
  readings = with_strays_joined(unmoved, rules)
  matching.group(readings, rules.tolerance, @history.recent(rules.offsets), (_, _) => true)
}

// Returns each crowd that has a moved reading, since one of those can hide the doubt that another
// casts. A stray there may owe its joining to one too, so it also counts with its own lane and
// plate.
fn Correlator.near_moved(self, readings: [Reading], rules: Rules) -> Set<Reading> {
  moved = @moved_ids(rules.offsets)
  heard = readings.filter(one => one.joined is not none).map(one => Reading { ..one, joined: none })
  crowds = crowds_in(readings + heard, rules.tolerance)
  var near = Set<Reading>()
  for crowd in crowds.filter(crowd => crowd.any(one => moved.has(one.id()))) { near.extend(crowd) }

  spelled = Set.of(heard.filter(one => near.has(one)).filter_map(one => one.plate()))
  near.extend(readings.filter(one => one.plate() is some(plate) and spelled.has(plate)))
  near
}

// Splits the readings at each change of lane, and each gap of over twice the tolerance. Nothing in
// one crowd bears on how another is paired.
fn crowds_in(readings: [Reading], tolerance: Duration) -> List<List<Reading>> {
  var found = List<List<Reading>>()
  for one in matching.in_order(readings) {
    if found.last()?.last() is some(last)
        and last.counted_lane() == one.counted_lane()
        and one.corrected_at() - last.corrected_at() <= tolerance * 2 {
      found[found.size - 1].push(one)
    } else {
      found.push([one])
    }
  }

  found
}

// Returns the readings of each group that has no rival and no twin, and is well clear of those that
// have moved.
fn clear_among(groups: [Group], near_moved: Set<Reading>) -> Set<List<Reading>> {
  claim every readings in result { is_clear_in(groups, readings) }

  var clear = Set<List<Reading>>()
  for found in groups {
    if found.readings.any(one => near_moved.has(one)) { continue }
    if found.possible_partners.is_empty() and found.twins.is_empty() { clear.add(found.readings) }
  }

  clear
}
