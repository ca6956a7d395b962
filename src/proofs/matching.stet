// The terms that only the helpers' claims use, and the lemmas.
part of matching

// Tags and camera readings of one plate, in one lane at one moment, from the first to the last.
pub spec fn is_sighting(readings: [Reading], tolerance: Duration) -> Bool {
  readings.size > 0 and every one in readings {
    not is_count(one)
      and one.plate() == readings[0].plate()
      and is_near(one, readings[0], tolerance * 2)
      and readings[0].corrected_at()
        <= one.corrected_at()
        <= readings[readings.size - 1].corrected_at()
  }
}

pub spec fn is_in_order(readings: [Reading]) -> Bool {
  every later in 0..readings.size {
    every earlier in 0..later {
      (readings[earlier].counted_lane(), readings[earlier].corrected_at())
        <= (readings[later].counted_lane(), readings[later].corrected_at())
    }
  }
}

spec fn is_nearest(count: Reading, sighting: [Reading], counts: [Reading]) -> Bool {
  every other in counts { not is_nearer(other, count, sighting) }
}

spec fn are_nearest(pairs: [Size?], sightings: [List<Reading>], counts: [Reading]) -> Bool {
  pairs.size == sightings.size and every index, sighting in sightings {
    if pairs[index] is some(count) {
      count < counts.size and is_nearest(counts[count], sighting, counts)
    }
  }
}

spec fn has_twin(twins: Set<(Size, Size)>, index: Int) -> Bool {
  any pair in twins { pair.0 == index }
}

spec fn has_all_twins(
  twins: Set<(Size, Size)>,
  sightings: [List<Reading>],
  offsets: Offsets,
) -> Bool {
  every index, sighting in sightings {
    every other in sightings {
      has_twin(twins, index) or has_whole_trip(sighting, other, offsets)
    }
  }
}

// Each sighting is in the group at its own index, and all else in the groups is a count.
spec fn are_laid_out(groups: [Group], sightings: [List<Reading>]) -> Bool {
  opaque
  sightings.size <= groups.size and every index, found in groups {
    every one: Reading {
      is_count(one)
        or found.readings.has(one) == (index < sightings.size and sightings[index].has(one))
    }
  }
}

spec fn is_mentioned(one: Reading, at: Moment, sighting: Size, mentions: [Mention]) -> Bool {
  (if one.plate() is some(plate) {
    mentions.has(Mention { at, sighting, identity: :plate(plate) })
  } else {
    true
  })
    and (if one.tag() is some(tag) {
      mentions.has(Mention { at, sighting, identity: :tag(tag) })
    } else {
      true
    })
}

// The pairing's claims are about indexes. This carries them over to the groups' readings.
spec data Layout {
  sightings: List<List<Reading>>,
  counts: List<Reading>,
  fits: List<IndexRange>,
  pairs: List<Size?>,
}

spec fn Layout.is_sound(self, tolerance: Duration) -> Bool {
  tolerance > 0s
    and @fits.size == @sightings.size
    and (every sighting in @sightings { is_sighting(sighting, tolerance) })
    and (every count in @counts { is_count(count) })
    and (every index, sighting in @sightings {
      every count: Size {
        @fits[index].has(count)
          == (count < @counts.size
            and every one in sighting { is_near(one, @counts[count], tolerance) })
      }
    })
    and pairing.is_possible(@pairs, @fits)
    and pairing.leaves_no_rival(@pairs, @fits)
    and pairing.allows_no_swap(@pairs, @fits)
    and pairing.leaves_no_count(@pairs, @fits)
    and are_nearest(@pairs, @sightings, @counts)
}

spec fn Layout.has_sighting_group(self, found: Group, index: Int) -> Bool {
  0 <= index < @sightings.size
    and @sightings.size == @fits.size
    and @fits.size == @pairs.size
    and match @pairs[index] {
      some(count) => count < @counts.size and found.readings == [@counts[count]] + @sightings[index]
      none => found.readings == @sightings[index]
        and every count in @fits[index].from..@fits[index].to {
          count < @counts.size
            and lists(found.possible_partners, found.unlisted_partners, [@counts[count]])
        }
    }
}

spec fn Layout.has_count_group(self, found: Group, count: Size) -> Bool {
  count < @counts.size
    and @sightings.size == @fits.size
    and found.readings == [@counts[count]]
    and not @pairs.has(count)
    and every index, sighting in @sightings {
      not @fits[index].has(count)
        or lists(found.possible_partners, found.unlisted_partners, sighting)
    }
}

spec fn Layout.has_group(self, found: Group) -> Bool {
  (any index in 0..@sightings.size { @has_sighting_group(found, index) })
    or any count: Size { @has_count_group(found, count) }
}

spec fn is_lone_count(found: Group) -> Bool {
  found.readings.size == 1 and is_count(found.readings[0])
}

proof fn groups_are_laid_out(layout: Layout, groups: [Group], tolerance: Duration) {
  require layout.is_sound(tolerance), layout.sightings.size <= groups.size
  require every index in 0..layout.sightings.size {
    layout.has_sighting_group(groups[index], index)
  }

  require every index in layout.sightings.size..groups.size { is_lone_count(groups[index]) }
  claim are_laid_out(groups, layout.sightings)
  claim every index, found in groups {
    if is_paired(found.readings) {
      index < layout.sightings.size
        and layout.pairs[index] is some(count)
        and count < layout.counts.size
        and found.readings == [layout.counts[count]] + layout.sightings[index]
    }
  }
}

proof fn group_is_one_vehicle(layout: Layout, found: Group, tolerance: Duration) {
  require layout.is_sound(tolerance), layout.has_group(found)
  claim is_one_vehicle(found.readings, tolerance)
}

proof fn group_has_nearest_count(layout: Layout, found: Group, tolerance: Duration) {
  require layout.is_sound(tolerance), layout.has_group(found)
  claim has_nearest_count(found.readings, layout.counts)
}

proof fn rival_is_listed(layout: Layout, found: Group, other: Group, tolerance: Duration) {
  require layout.is_sound(tolerance), layout.has_group(found), layout.has_group(other)
  claim if are_rivals(found.readings, other.readings, tolerance) {
    lists(found.possible_partners, found.unlisted_partners, other.readings)
  }
}

proof fn only_counts_are_nearer(own: [Reading], counts: [Reading], all: [Reading]) {
  require has_nearest_count(own, counts), every one in all { not is_count(one) or counts.has(one) }
  claim has_nearest_count(own, all)
}

proof fn group_has_whole_trip(
  groups: [Group],
  index: Int,
  sightings: [List<Reading>],
  twins: Set<(Size, Size)>,
  all: [Reading],
  offsets: Offsets,
) {
  require 0 <= index < groups.size,
    are_laid_out(groups, sightings),
    has_all_twins(twins, sightings, offsets)
  require every one in all {
    is_count(one) or any sighting in sightings { sighting.has(one) }
  }

  claim has_twin(twins, index) or has_whole_trip(groups[index].readings, all, offsets)
}
