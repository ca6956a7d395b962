// Finds the readings that have strayed from their vehicle, and says what each counts as having.
//
// An *echo* is a tag that was heard in the lane next to its vehicle's. A *misread* is a sighting in
// which the camera, unsure of itself, got a tagged vehicle's plate wrong.
part proofs/strays

import unicode
import ./matching { is_count, is_near }
import ./pairing
import ./reading { Join, Reading, min_confidence }

// No reading is joined or corrected in two ways.
pub spec fn is_consistent(readings: [Reading]) -> Bool {
  every one in readings {
    every other in readings { one == other or one.as_it_came() != other.as_it_came() }
  }
}

// The camera named this tag's plate, in any lane, within twice the tolerance of it.
spec fn shows_plate_of(camera: Reading, tag: Reading, tolerance: Duration) -> Bool {
  camera.confidence() is not none
    and camera.plate() == tag.plate()
    and camera.corrected_at() - tag.corrected_at() <= tolerance * 2
    and tag.corrected_at() - camera.corrected_at() <= tolerance * 2
}

spec fn is_echo(one: Reading, lane: Int, all: [Reading], tolerance: Duration) -> Bool {
  one.tag() is not none
    and (lane == one.lane + 1 or lane == one.lane - 1)
    and (every camera in all {
      not shows_plate_of(camera, one, tolerance) or camera.lane == lane
    })
    and any camera in all {
      shows_plate_of(camera, one, tolerance) and (camera.confidence() else 0) >= 90
    }
}

// Returns the same readings in the same order, with the strays among them joined.
pub fn join(readings: [Reading], tolerance: Duration) -> List<Reading> {
  require tolerance > 0s
  proved require is_consistent(readings) and every one in readings { one.joined is none }
  claim result.size == readings.size
  claim every index, one in result { one.unjoined() == readings[index] }
  claim is_consistent(result)

  // A tag moves just when it's an echo, and then no camera in another lane has named its plate.
  claim every one in result {
    every lane: Size {
      (one.joined is some(:echo(moved_to)) and moved_to == lane)
        == is_echo(one.unjoined(), lane, readings, tolerance)
    }
  }

  join_misreads(join_echoes(readings, tolerance), tolerance)
}

// ## Echoes

// What matters here of a camera's reading.
data Shot { plate: Text, at: Moment, lane: Size, is_confident: Bool }

fn join_echoes(readings: [Reading], tolerance: Duration) -> List<Reading> {
  proved require tolerance > 0s and is_consistent(readings)
  proved require every one in readings { one.joined is none }
  claim result.size == readings.size
  claim every index, one in result { one.unjoined() == readings[index] }
  claim every one in result { one.joined is not some(:misread(_)) }
  claim is_consistent(result)
  claim every one in result {
    every lane: Size {
      (one.joined is some(:echo(moved_to)) and moved_to == lane)
        == is_echo(one.unjoined(), lane, readings, tolerance)
    }
  }

  var shots = readings.filter_map(shot_of)
  shots.sort_by(shot => (shot.plate[..], shot.at))
  prove are_shots_of(shots, readings)
  readings.map(one => match echoed_lane(one, shots, tolerance) {
    some(lane) => Reading { ..one, joined: Frozen.of(Join.echo(lane)) }
    none => one
  })
}

fn shot_of(one: Reading) -> Shot? {
  is_confident = (try one.confidence()) >= min_confidence
  Shot { plate: try one.plate(), at: one.corrected_at(), lane: one.lane, is_confident }
}

// Returns the camera's lane, if this is an echo.
fn echoed_lane(one: Reading, shots: [Shot], tolerance: Duration) -> Size? {
  proved require tolerance > 0s and are_in_order(shots)
  claim every all: List<Reading> {
    every lane: Size {
      if are_shots_of(shots, all) { (result == lane) == is_echo(one, lane, all, tolerance) }
    }
  }

  if one.tag() is none { return none }
  near = shots_near(try one.plate(), one.corrected_at(), tolerance * 2, shots)
  lane = (try near.first()).lane
  is_stray = (lane - one.lane).abs() == 1
    and near.all(shot => shot.lane == lane)
    and near.any(shot => shot.is_confident)
  if is_stray { lane } else { none }
}

fn shots_near(plate: Text, at: Moment, limit: Duration, shots: [Shot]) -> [Shot] {
  proved require limit > 0s and are_in_order(shots)
  claim every shot: Shot {
    result.has(shot)
      == (shots.has(shot)
        and shot.plate == plate
        and shot.at - at <= limit
        and at - shot.at <= limit)
  }

  from = shots.partition_point(shot => (shot.plate[..], shot.at) < (plate[..], at - limit))
  to = shots.partition_point(shot => (shot.plate[..], shot.at) <= (plate[..], at + limit))
  shots[from..to]
}

// ## Misreads

fn join_misreads(readings: [Reading], tolerance: Duration) -> List<Reading> {
  proved require tolerance > 0s and is_consistent(readings)
  claim result.size == readings.size and is_consistent(result)
  claim every index, one in result {
    one == readings[index]
      or (one.joined is some(:misread(_)) and one.unjoined() == readings[index].unjoined())
  }

  claim if matching.sightings_in(matching.in_order(readings), tolerance) returns found {
    every index, one in result {
      if one != readings[index] and one.joined is some(:misread(plate)) {
        has_one_owner(readings[index], plate, found, readings, tolerance)
      }
    }
  }

  ordered = matching.in_order(readings)
  counts = ordered.filter(one => one.axles() is not none)
  sightings = matching.sightings_in(ordered, tolerance)
  misreads = misreads_among(sightings, counts, tolerance)
  prove every one, plate in misreads { has_one_owner(one, plate, sightings, readings, tolerance) }
  readings.map(one => match misreads.get(one) {
    some(plate) => Reading { ..one, joined: Frozen.of(Join.misread(plate)) }
    none => one
  })
}

// Returns the tags' plate for each reading of each misread.
fn misreads_among(
  sightings: [List<Reading>],
  counts: [Reading],
  tolerance: Duration,
) -> Map<Reading, Text> {
  proved require tolerance > 0s and matching.is_in_order(counts)
  proved require every count in counts { is_count(count) }
  proved require every sighting in sightings { matching.is_sighting(sighting, tolerance) }
  claim every one, plate in result {
    (one.confidence() else 100) < 90 and has_one_owner(one, plate, sightings, counts, tolerance)
  }

  fits = sightings.map(sighting => matching.counts_that_fit(sighting, counts, tolerance))
  var misreads = Map<Reading, Text>()
  for count, vehicles in pairing.claimant_ranges(fits, counts.size) {
    invariant every one, plate in misreads {
      (one.confidence() else 100) < 90 and has_one_owner(one, plate, sightings, counts, tolerance)
    }

    [first, second] = pairing.claimants(count, vehicles, fits) else continue
    if fits[first].size() > 1 or fits[second].size() > 1 { continue }

    (tags, camera) = if sightings[first][0].tag() is none {
      (second, first)
    } else {
      (first, second)
    }

    plate = intended_plate(sightings[camera], sightings[tags]) else continue
    prove every index in 0..fits.size {
      fits[index].has(count) == (index == camera or index == tags)
    }

    prove are_alone_with(
      counts[count],
      sightings[camera],
      sightings[tags],
      sightings,
      counts,
      tolerance,
    )
    for one in sightings[camera] { misreads[one] = plate }
  }

  misreads
}

// Returns the plate of `tags`, if they're all tags and `camera` could be an unsure reading of it.
fn intended_plate(camera: [Reading], tags: [Reading]) -> Text? {
  claim if result is some(plate) {
    (every one in camera { (one.confidence() else 100) < 90 })
      and (every one in tags { one.tag() is not none })
      and tags[0].plate() == plate
  }

  is_unsure = camera.all(one => one.confidence() is some(percent) and percent < min_confidence)
  if not is_unsure or tags.any(one => one.tag() is none) { return none }

  plate = try tags[0].plate()
  if could_be_misread(try camera[0].plate(), plate) { plate } else { none }
}

fn could_be_misread(spelled: Str, plate: Str) -> Bool {
  seen = spelled.char_list()
  real = plate.char_list()
  if not seen.any(char => unicode.is_letter(char) or unicode.is_digit(char)) { return true }

  // What matches at the start and at the end has to leave at most one character of either.
  shorter = min(seen.size, real.size)
  var start = 0, end = 0
  while start < shorter and stands_for(seen[start], real[start]) { start += 1 }
  while start + end < shorter and stands_for(seen[seen.size - 1 - end], real[real.size - 1 - end]) {
    end += 1
  }

  max(seen.size, real.size) - start - end <= 1
}

fn stands_for(seen: Char, real: Char) -> Bool { seen == '?' or seen == real }
