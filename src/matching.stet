// Sorts readings into groups, one for each vehicle. The order in which they came doesn't matter.
//
// Tags and camera readings that name the same plate, in one lane at one moment, are a *sighting*.
// An axle count names no plate, so it's matched to a sighting by its lane and time alone.
import ./pairing
import ./reading { Percent, Reading }

// A plate or a tag can't really pass twice in this time, whatever the lane.
pub const shortest_return = 10s

// Other readings that a group may belong with. The score only ranks them for a reviewer.
pub data Candidate { score: Percent, readings: List<Reading> }

pub data Group {
  // The axle count is first, if there is one, and then the rest in order of time.
  readings: List<Reading>,
  // The groups that it fits, when it can't be paired with one of them for sure.
  fits: List<Candidate> = [],
  // The groups that name the same plate or tag, too soon for another trip.
  twins: List<Candidate> = [],
}

// `tolerance` is how far a vehicle's tag or plate can be, in time, from its axle count.
pub fn group(readings: [Reading], tolerance: Duration) -> List<Group> {
  ordered = readings.sorted_by(each => (each.lane, each.at, each.sensor[..], each.seq))
  counts = ordered.filter(each => each.axles() is not none)
  sightings = sightings_in(ordered, tolerance)
  fits = sightings.map(sighting => counts_that_fit(sighting, counts, tolerance))
  pairs = pairing.pair_up(fits, counts.size)

  var groups = List<Group>()
  for index, sighting in sightings {
    groups.push(
      if pairs[index] is some(count) {
        Group { readings: [counts[count]] + sighting }
      } else {
        Group {
          readings: sighting,
          fits: fits[index].map(count => candidate([counts[count]], sighting, tolerance)),
        }
      }
    )
  }

  for (index, twin) in twins_in(sightings) {
    groups[index].twins.push(candidate(groups[twin].readings, sightings[index], tolerance))
  }

  for count, claimants in pairing.claimants(fits, counts.size) {
    if claimants.any(index => pairs[index] == count) { continue }
    groups.push(Group {
      readings: [counts[count]],
      fits: claimants.map(index => candidate(sightings[index], [counts[count]], tolerance)),
    })
  }

  groups
}

// `ordered` is in order of lane and then time, and so is each sighting.
fn sightings_in(ordered: [Reading], tolerance: Duration) -> List<List<Reading>> {
  var sightings = List<List<Reading>>(), latest = Map<(Size, Text), Size>()
  for each in ordered {
    key = (each.lane, each.plate() else continue)

    // A tag and a plate can be on opposite sides of their axle count.
    if latest.get(key) is some(index) and each.at - sightings[index][0].at <= tolerance * 2 {
      sightings[index].push(each)
    } else {
      latest[key] = sightings.size
      sightings.push([each])
    }
  }

  sightings
}

// A count has to be near all of a sighting's readings, so each one narrows the choice.
fn counts_that_fit(sighting: [Reading], counts: [Reading], tolerance: Duration) -> List<Size> {
  lane = sighting[0].lane
  earliest = sighting[sighting.size - 1].at - tolerance
  latest = sighting[0].at + tolerance
  from = counts.partition_point(count => (count.lane, count.at) < (lane, earliest))
  to = counts.partition_point(count => (count.lane, count.at) <= (lane, latest))
  List.filled_by(to - from, offset => Size(from + offset))
}

type Identity = plate(Text) | tag(Text)

// Returns the pairs of sightings that follow each other too soon with one identity, both ways
// round.
fn twins_in(sightings: [List<Reading>]) -> Set<(Size, Size)> {
  var mentions = List<(Moment, Size, Identity)>()
  for index, sighting in sightings {
    for each in sighting {
      if each.plate() is some(plate) { mentions.push((each.at, index, :plate(plate))) }
      if each.tag() is some(tag) { mentions.push((each.at, index, :tag(tag))) }
    }
  }

  mentions.sort_by(mention => mention.0)
  var twins = Set<(Size, Size)>(), previous = Map<Identity, (Moment, Size)>()
  for (at, index, identity) in mentions {
    if previous.get(identity) is some((before, other)) {
      if other != index and at - before <= shortest_return {
        twins.extend([(index, other), (other, index)])
      }
    }

    previous[identity] = (at, index)
  }

  twins
}

// The score falls from 100 at the same instant to 0 at the tolerance, by the two farthest readings.
fn candidate(readings: [Reading], near: [Reading], tolerance: Duration) -> Candidate {
  var gap = 0s
  for one in readings {
    for other in near { gap = max(gap, (one.at - other.at).abs()) }
  }

  Candidate { score: if gap >= tolerance { 0 } else { 100 - gap * 100 / tolerance }, readings }
}
