// Sorts readings into groups, one for each vehicle. The order in which they came doesn't matter.
//
// Tags and camera readings that name the same plate, in one lane at one moment, are a *sighting*.
// An axle count names no plate, so it's matched to a sighting by its lane and time alone.
import ./pairing
import ./reading { Percent, Reading }

// A plate or a tag can't really pass twice in this time, whatever the lane.
pub const shortest_return = 10s

// Other readings that a group may belong with. The score only ranks them for a reviewer.
pub data Candidate { score: Percent, readings: List<Reading> }

pub data Group {
  // The axle count is first, if there is one, and then the rest in order of time.
  readings: List<Reading>,
  // The groups that it fits, when it can't be paired with one of them for sure.
  fits: List<Candidate> = [],
  // The groups that name the same plate or tag, too soon for another trip.
  twins: List<Candidate> = [],
}

pub spec fn is_count(one: Reading) -> Bool { one.detail.value is :axles(_) }

pub spec fn is_near(one: Reading, other: Reading, limit: Duration) -> Bool {
  one.lane == other.lane and one.at - other.at <= limit and other.at - one.at <= limit
}

// One lane, one moment, one plate and one axle count, though the plate or the count may be missing.
pub spec fn is_one_vehicle(readings: [Reading], tolerance: Duration) -> Bool {
  every one in readings {
    every other in readings {
      match (is_count(one), is_count(other)) {
        (true, true) => one == other
        (false, false) => one.plate() == other.plate() and is_near(one, other, tolerance * 2)
        else => is_near(one, other, tolerance)
      }
    }
  }
}

// Tags and camera readings of one plate, in one lane at one moment, from the first to the last.
spec fn is_sighting(readings: [Reading], tolerance: Duration) -> Bool {
  readings.size > 0 and every one in readings {
    not is_count(one)
      and one.plate() == readings[0].plate()
      and is_near(one, readings[0], tolerance * 2)
      and readings[0].at <= one.at <= readings[readings.size - 1].at
  }
}

spec fn is_in_order(readings: [Reading]) -> Bool {
  every later in 0..readings.size {
    every earlier in 0..later {
      (readings[earlier].lane, readings[earlier].at) <= (readings[later].lane, readings[later].at)
    }
  }
}

// `tolerance` is how far a vehicle's tag or plate can be, in time, from its axle count.
pub fn group(readings: [Reading], tolerance: Duration) -> List<Group> {
  require tolerance > 0s
  claim every found in result { is_one_vehicle(found.readings, tolerance) }

  // Each reading is in a group, and nothing else is.
  claim every one in readings {
    any found in result { found.readings.has(one) }
  }

  claim every found in result {
    every one in found.readings { readings.has(one) }
  }

  ordered = readings.sorted_by(each => (each.lane, each.at, each.sensor[..], each.seq))
  counts = ordered.filter(each => each.axles() is not none)
  sightings = sightings_in(ordered, tolerance)
  fits = sightings.map(sighting => counts_that_fit(sighting, counts, tolerance))
  pairs = pairing.pair_up(fits, counts.size)

  var groups = List<Group>()
  for index, sighting in sightings {
    groups.push(
      if pairs[index] is some(count) {
        Group { readings: [counts[count]] + sighting }
      } else {
        Group {
          readings: sighting,
          fits: fits[index].map(count => candidate([counts[count]], sighting, tolerance)),
        }
      }
    )
  }

  prove every index, sighting in sightings {
    groups[index].readings
      == if pairs[index] is some(count) { [counts[count]] + sighting } else { sighting }
  }

  spec sighted = groups
  for (index, twin) in twins_in(sightings) {
    invariant groups.size == sighted.size and every at, found in sighted {
      groups[at].readings == found.readings and groups[at].fits == found.fits
    }

    groups[index].twins.push(candidate(groups[twin].readings, sightings[index], tolerance))
  }

  for count, claimants in pairing.claimants(fits, counts.size) {
    invariant groups.size >= sighted.size
      and every at, found in sighted { groups[at].readings == found.readings }
    invariant every done in 0..count {
      any found in groups { found.readings.has(counts[done]) }
    }

    if claimants.any(index => pairs[index] == count) { continue }
    groups.push(Group {
      readings: [counts[count]],
      fits: claimants.map(index => candidate(sightings[index], [counts[count]], tolerance)),
    })
  }

  prove every sighting in sightings {
    every one in sighting {
      any found in groups { found.readings.has(one) }
    }
  }

  prove every one in counts {
    any found in groups { found.readings.has(one) }
  }

  prove every one in ordered {
    any found in groups { found.readings.has(one) }
  }

  groups
}

fn sightings_in(ordered: [Reading], tolerance: Duration) -> List<List<Reading>> {
  proved require is_in_order(ordered) and tolerance > 0s
  claim every sighting in result { is_sighting(sighting, tolerance) }
  claim every sighting in result {
    every one in sighting { ordered.has(one) }
  }

  claim every one in ordered {
    is_count(one) or any sighting in result { sighting.has(one) }
  }

  var sightings = List<List<Reading>>(), latest = Map<(Size, Text), Size>()
  for done, each in ordered {
    invariant every sighting in sightings { is_sighting(sighting, tolerance) }
    invariant every sighting in sightings {
      every one in sighting { ordered[..done].has(one) }
    }

    invariant every one in ordered[..done] {
      is_count(one) or any sighting in sightings { sighting.has(one) }
    }

    invariant every place, index in latest {
      index < sightings.size
        and sightings[index][0].lane == place.0
        and sightings[index][0].plate() == place.1
    }

    key = (each.lane, each.plate() else continue)

    // A tag and a plate can be on opposite sides of their axle count.
    if latest.get(key) is some(index) and each.at - sightings[index][0].at <= tolerance * 2 {
      sightings[index].push(each)
    } else {
      latest[key] = sightings.size
      sightings.push([each])
    }
  }

  sightings
}

// A count has to be near all of a sighting's readings, so each one narrows the choice.
fn counts_that_fit(sighting: [Reading], counts: [Reading], tolerance: Duration) -> List<Size> {
  proved require is_sighting(sighting, tolerance) and is_in_order(counts) and tolerance > 0s
  claim every index: Size {
    result.has(index)
      == (index < counts.size and every one in sighting { is_near(one, counts[index], tolerance) })
  }

  lane = sighting[0].lane
  earliest = sighting[sighting.size - 1].at - tolerance
  latest = sighting[0].at + tolerance
  from = counts.partition_point(count => (count.lane, count.at) < (lane, earliest))
  to = counts.partition_point(count => (count.lane, count.at) <= (lane, latest))
  fitting = List.filled_by(to - from, offset => Size(from + offset))
  prove every index in from..to { fitting[index - from] == index }
  fitting
}

type Identity = plate(Text) | tag(Text)

// Returns the pairs of sightings that follow each other too soon with one identity, both ways
// round.
fn twins_in(sightings: [List<Reading>]) -> Set<(Size, Size)> {
  var mentions = List<(Moment, Size, Identity)>()
  for index, sighting in sightings {
    for each in sighting {
      if each.plate() is some(plate) { mentions.push((each.at, index, :plate(plate))) }
      if each.tag() is some(tag) { mentions.push((each.at, index, :tag(tag))) }
    }
  }

  mentions.sort_by(mention => mention.0)
  var twins = Set<(Size, Size)>(), previous = Map<Identity, (Moment, Size)>()
  for (at, index, identity) in mentions {
    if previous.get(identity) is some((before, other)) {
      if other != index and at - before <= shortest_return {
        twins.extend([(index, other), (other, index)])
      }
    }

    previous[identity] = (at, index)
  }

  twins
}

// The score falls from 100 at the same instant to 0 at the tolerance, by the two farthest readings.
fn candidate(readings: [Reading], near: [Reading], tolerance: Duration) -> Candidate {
  var gap = 0s
  for one in readings {
    for other in near { gap = max(gap, (one.at - other.at).abs()) }
  }

  Candidate { score: if gap >= tolerance { 0 } else { 100 - gap * 100 / tolerance }, readings }
}
