// Finds the readings that have strayed from their vehicle, and says what each counts as having.
//
// An *echo* is a tag that was heard in the lane next to its vehicle's. A *misread* is a sighting in
// which the camera, unsure of itself, got a tagged vehicle's plate wrong.
import unicode
import ./matching
import ./pairing
import ./reading { Join, Reading, min_confidence }

// Returns the same readings in the same order, with the strays among them joined.
pub fn join(readings: [Reading], tolerance: Duration) -> List<Reading> {
  require tolerance > 0s

  join_misreads(join_echoes(readings, tolerance), tolerance)
}

// ## Echoes

// What matters here of a camera's reading.
data Shot { plate: Text, at: Moment, lane: Size, is_confident: Bool }

fn join_echoes(readings: [Reading], tolerance: Duration) -> List<Reading> {
  var shots = readings.filter_map(shot_of)
  shots.sort_by(shot => (shot.plate[..], shot.at))
  readings.map(one => match echoed_lane(one, shots, tolerance) {
    some(lane) => Reading { ..one, joined: Frozen.of(Join.echo(lane)) }
    none => one
  })
}

fn shot_of(one: Reading) -> Shot? {
  is_confident = (try one.confidence()) >= min_confidence
  Shot { plate: try one.plate(), at: one.at, lane: one.lane, is_confident }
}

// Returns the camera's lane, if this is an echo.
fn echoed_lane(one: Reading, shots: [Shot], tolerance: Duration) -> Size? {
  if one.tag() is none { return none }
  plate = try one.plate()
  from =
    shots.partition_point(shot => (shot.plate[..], shot.at) < (plate[..], one.at - tolerance * 2))
  to = shots.partition_point(
    shot => (shot.plate[..], shot.at) <= (plate[..], one.at + tolerance * 2)
  )

  near = shots[from..to]
  lane = (try near.first()).lane
  is_echo = (lane - one.lane).abs() == 1
    and near.all(shot => shot.lane == lane)
    and near.any(shot => shot.is_confident)
  if is_echo { lane } else { none }
}

// ## Misreads

fn join_misreads(readings: [Reading], tolerance: Duration) -> List<Reading> {
  ordered = matching.in_order(readings)
  counts = ordered.filter(one => one.axles() is not none)
  misreads = misreads_among(matching.sightings_in(ordered, tolerance), counts, tolerance)
  readings.map(one => match misreads.get(one) {
    some(plate) => Reading { ..one, joined: Frozen.of(Join.misread(plate)) }
    none => one
  })
}

// Returns the tags' plate for each reading of each misread.
fn misreads_among(
  sightings: [List<Reading>],
  counts: [Reading],
  tolerance: Duration,
) -> Map<Reading, Text> {
  fits = sightings.map(sighting => matching.counts_that_fit(sighting, counts, tolerance))
  var misreads = Map<Reading, Text>()
  for count, vehicles in pairing.claimant_runs(fits, counts.size) {
    [first, second] = pairing.claimants(count, vehicles, fits) else continue
    if fits[first].size() > 1 or fits[second].size() > 1 { continue }

    (tags, camera) = if sightings[first][0].tag() is none {
      (second, first)
    } else {
      (first, second)
    }

    plate = intended_plate(sightings[camera], sightings[tags]) else continue
    for one in sightings[camera] { misreads[one] = plate }
  }

  misreads
}

// Returns the plate of `tags`, if they're all tags and `camera` could be an unsure reading of it.
fn intended_plate(camera: [Reading], tags: [Reading]) -> Text? {
  is_unsure = camera.all(one => one.confidence() is some(percent) and percent < min_confidence)
  if not is_unsure or tags.any(one => one.tag() is none) { return none }

  plate = try tags[0].plate()
  if could_be_misread(try camera[0].plate(), plate) { plate } else { none }
}

fn could_be_misread(spelled: Str, plate: Str) -> Bool {
  seen = spelled.char_list()
  real = plate.char_list()
  if not seen.any(char => unicode.is_letter(char) or unicode.is_digit(char)) { return true }

  // What matches at the start and at the end has to leave at most one character of either.
  shorter = min(seen.size, real.size)
  var start = 0, end = 0
  while start < shorter and stands_for(seen[start], real[start]) { start += 1 }
  while start + end < shorter and stands_for(seen[seen.size - 1 - end], real[real.size - 1 - end]) {
    end += 1
  }

  max(seen.size, real.size) - start - end <= 1
}

fn stands_for(seen: Char, real: Char) -> Bool { seen == '?' or seen == real }
