// Lemmas that carry the pairing's claims, which are about indexes, over to the groups' readings.
part of matching

spec data Layout {
  sightings: List<List<Reading>>,
  counts: List<Reading>,
  fits: List<List<Size>>,
  pairs: List<Size?>,
}

spec fn Layout.is_sound(self, tolerance: Duration) -> Bool {
  tolerance > 0s
    and @fits.size == @sightings.size
    and (every sighting in @sightings { is_sighting(sighting, tolerance) })
    and (every count in @counts { is_count(count) })
    and (every index, sighting in @sightings {
      every count: Size {
        @fits[index].has(count)
          == (count < @counts.size
            and every one in sighting { is_near(one, @counts[count], tolerance) })
      }
    })
    and pairing.is_possible(@pairs, @fits)
    and pairing.leaves_no_rival(@pairs, @fits)
    and pairing.allows_no_swap(@pairs, @fits)
    and pairing.leaves_no_count(@pairs, @fits)
}

spec fn Layout.has_sighting_group(self, found: Group, index: Int) -> Bool {
  0 <= index < @sightings.size
    and @sightings.size == @fits.size
    and @fits.size == @pairs.size
    and match @pairs[index] {
      some(count) => count < @counts.size and found.readings == [@counts[count]] + @sightings[index]
      none => found.readings == @sightings[index] and every count in @fits[index] {
        count < @counts.size and lists(found.fits, [@counts[count]])
      }
    }
}

spec fn Layout.has_count_group(self, found: Group, count: Size) -> Bool {
  count < @counts.size
    and @sightings.size == @fits.size
    and found.readings == [@counts[count]]
    and not @pairs.has(count)
    and every index, sighting in @sightings {
      not @fits[index].has(count) or lists(found.fits, sighting)
    }
}

spec fn Layout.has_group(self, found: Group) -> Bool {
  (any index in 0..@sightings.size { @has_sighting_group(found, index) })
    or any count: Size { @has_count_group(found, count) }
}

proof fn group_is_one_vehicle(layout: Layout, found: Group, tolerance: Duration) {
  require layout.is_sound(tolerance), layout.has_group(found)
  claim is_one_vehicle(found.readings, tolerance)
}

proof fn rival_is_listed(layout: Layout, found: Group, other: Group, tolerance: Duration) {
  require layout.is_sound(tolerance), layout.has_group(found), layout.has_group(other)
  claim if are_rivals(found.readings, other.readings, tolerance) {
    lists(found.fits, other.readings)
  }
}
