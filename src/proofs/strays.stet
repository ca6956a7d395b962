// The terms that only the helpers' claims use.
part of strays

spec fn are_in_order(shots: [Shot]) -> Bool {
  every later in 0..shots.size {
    every earlier in 0..later {
      (shots[earlier].plate, shots[earlier].at) <= (shots[later].plate, shots[later].at)
    }
  }
}

spec fn are_shots_of(shots: [Shot], readings: [Reading]) -> Bool {
  (every shot in shots {
    any one in readings { shot_of(one) == shot }
  })
    and every one in readings {
      if shot_of(one) is some(shot) { shots.has(shot) } else { true }
    }
}

spec fn fits_count(sighting: [Reading], count: Reading, tolerance: Duration) -> Bool {
  is_count(count) and every one in sighting { is_near(one, count, tolerance) }
}

// This reading's sighting shares a count with tags of that plate. Neither fits another count, and
// no third sighting fits theirs, so there's no other vehicle that it could belong to.
spec fn has_one_owner(
  one: Reading,
  plate: Text,
  sightings: [List<Reading>],
  all: [Reading],
  tolerance: Duration,
) -> Bool {
  any camera in sightings {
    camera.has(one) and any tags in sightings {
      (every tag in tags { tag.tag() is not none and tag.plate() == plate }) and any count in all {
        are_alone_with(count, camera, tags, sightings, all, tolerance)
      }
    }
  }
}

spec fn are_alone_with(
  count: Reading,
  camera: [Reading],
  tags: [Reading],
  sightings: [List<Reading>],
  all: [Reading],
  tolerance: Duration,
) -> Bool {
  (every other in all {
    fits_count(camera, other, tolerance) == (other == count)
      and fits_count(tags, other, tolerance) == (other == count)
  })
    and every third in sightings {
      not fits_count(third, count, tolerance) or third == camera or third == tags
    }
}
