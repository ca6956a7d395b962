// Finds the readings that have strayed from their vehicle, and says what each counts as having.
//
// An *echo* is a tag that was heard in the lane next to its vehicle's.
import ./reading { Join, Reading, min_confidence }

// Returns the same readings in the same order, with the strays among them joined.
pub fn join(readings: [Reading], tolerance: Duration) -> List<Reading> {
  join_echoes(readings, tolerance)
}

// ## Echoes

// What matters here of a camera's reading.
data Shot { plate: Text, at: Moment, lane: Size, is_confident: Bool }

fn join_echoes(readings: [Reading], tolerance: Duration) -> List<Reading> {
  var shots = readings.filter_map(shot_of)
  shots.sort_by(shot => (shot.plate[..], shot.at))
  readings.map(one => match echoed_lane(one, shots, tolerance) {
    some(lane) => Reading { ..one, joined: Frozen.of(Join.echo(lane)) }
    none => one
  })
}

fn shot_of(one: Reading) -> Shot? {
  is_confident = (try one.confidence()) >= min_confidence
  Shot { plate: try one.plate(), at: one.at, lane: one.lane, is_confident }
}

// Returns the camera's lane, if this is an echo.
fn echoed_lane(one: Reading, shots: [Shot], tolerance: Duration) -> Size? {
  if one.tag() is none { return none }
  plate = try one.plate()
  from =
    shots.partition_point(shot => (shot.plate[..], shot.at) < (plate[..], one.at - tolerance * 2))
  to = shots.partition_point(
    shot => (shot.plate[..], shot.at) <= (plate[..], one.at + tolerance * 2)
  )

  near = shots[from..to]
  lane = (try near.first()).lane
  is_echo = (lane - one.lane).abs() == 1
    and near.all(shot => shot.lane == lane)
    and near.any(shot => shot.is_confident)
  if is_echo { lane } else { none }
}
