// Sorts readings into groups, one for each vehicle. The order in which they came doesn't matter.
//
// Tags and camera readings that name the same plate, in one lane at one moment, are a *sighting*.
// An axle count names no plate, so it's matched to a sighting by its lane and time alone.
part proofs/matching

import ./offsets { Offsets }
import ./pairing { IndexRange }
import ./reading { Percent, Reading }

// A plate or a tag can't really pass twice in this time, whatever the lane.
pub const shortest_return = 10s

const max_candidates = 20

// Other readings that a group may belong with. The score only ranks them for a reviewer.
pub data Candidate { score: Percent, readings: List<Reading> }

pub data Group {
  // The axle count is first, if there is one, and then the rest in order of time.
  readings: List<Reading>,
  // The groups that it could belong with, if it can't be paired for sure. That's those that fit it,
  // and those that are linked to it by a nearer count, which needn't fit.
  possible_partners: List<Candidate> = [],
  // How many more of those there are, whose scores are no higher.
  unlisted_partners: Size = 0,
  // The groups that name the same plate or tag, too soon for another trip.
  twins: List<Candidate> = [],
}

pub spec fn is_count(one: Reading) -> Bool { one.detail.value is :axles(_) }

pub spec fn is_near(one: Reading, other: Reading, limit: Duration) -> Bool {
  one.counted_lane() == other.counted_lane()
    and one.corrected_at() - other.corrected_at() <= limit
    and other.corrected_at() - one.corrected_at() <= limit
}

spec fn distance(one: Reading, other: Reading) -> Duration {
  max(one.corrected_at() - other.corrected_at(), other.corrected_at() - one.corrected_at())
}

// `other` is a count in the same lane as `count`, and is nearer to one of the tags or plates.
pub spec fn is_nearer(other: Reading, count: Reading, readings: [Reading]) -> Bool {
  is_count(other) and other.counted_lane() == count.counted_lane() and any seen in readings {
    not is_count(seen) and distance(seen, other) < distance(seen, count)
  }
}

pub spec fn has_nearest_count(readings: [Reading], all: [Reading]) -> Bool {
  opaque
  every count in readings {
    every other in all { not (is_count(count) and is_nearer(other, count, readings)) }
  }
}

// One lane, one moment, one plate and one axle count, though the plate or the count may be missing.
pub spec fn is_one_vehicle(readings: [Reading], tolerance: Duration) -> Bool {
  every one in readings {
    every other in readings {
      match (is_count(one), is_count(other)) {
        (true, true) => one == other
        (false, false) => one.plate() == other.plate() and is_near(one, other, tolerance * 2)
        else => is_near(one, other, tolerance)
      }
    }
  }
}

pub spec fn has_same_name(one: Reading, other: Reading) -> Bool {
  (one.plate() is not none and one.plate() == other.plate())
    or (one.tag() is not none and one.tag() == other.tag())
}

// Both name one plate or one tag, in any lanes, too close together to be two trips.
pub spec fn is_same_trip(one: Reading, other: Reading) -> Bool {
  has_same_name(one, other)
    and one.corrected_at() - other.corrected_at() <= 10s
    and other.corrected_at() - one.corrected_at() <= 10s
}

// By these offsets, no reading outside `part` is from the same trip as one inside it.
pub spec fn has_whole_trip(part: [Reading], all: [Reading], offsets: Offsets) -> Bool {
  opaque
  every one in part {
    every other in all {
      if has_same_name(one, other)
          and -10s <= offsets.time_of(one) - offsets.time_of(other) <= 10s {
        part.has(other)
      }
    }
  }
}

// `one` has a tag or a plate, and `other` has an axle count that's near each of those.
spec fn fits_count_of(one: [Reading], other: [Reading], tolerance: Duration) -> Bool {
  (any seen in one { not is_count(seen) }) and any count in other {
    is_count(count) and every seen in one { is_count(seen) or is_near(seen, count, tolerance) }
  }
}

spec fn is_paired(readings: [Reading]) -> Bool {
  (any one in readings { is_count(one) }) and any one in readings { not is_count(one) }
}

// Either group could have the other's axle count. That's only ruled out if each has a count and a
// sighting of its own, and they couldn't swap.
pub spec fn are_rivals(one: [Reading], other: [Reading], tolerance: Duration) -> Bool {
  opaque
  one != other
    and if is_paired(one) and is_paired(other) {
      fits_count_of(one, other, tolerance) and fits_count_of(other, one, tolerance)
    } else {
      fits_count_of(one, other, tolerance) or fits_count_of(other, one, tolerance)
    }
}

// These readings are a candidate, unless the list is full and says that it leaves some out.
pub spec fn lists(candidates: [Candidate], unlisted: Int, readings: [Reading]) -> Bool {
  (any one in candidates { one.readings == readings }) or (candidates.size == 20 and unlisted > 0)
}

pub spec fn are_groups_of(
  groups: [Group],
  readings: [Reading],
  tolerance: Duration,
  recent: [Offsets],
) -> Bool {
  // Each reading is in a group, and nothing else is.
  (every one in readings {
    any found in groups { found.readings.has(one) }
  })
    and every found in groups {
      (every one in found.readings { readings.has(one) })
        and is_one_vehicle(found.readings, tolerance)
        and has_nearest_count(found.readings, readings)
        // A group has each of its rivals as a candidate.
        and (every other in groups {
          if are_rivals(found.readings, other.readings, tolerance) {
            lists(found.possible_partners, found.unlisted_partners, other.readings)
          }
        })
        // A group with no twins has every reading of its vehicle's trip.
        and every offsets in recent {
          not found.twins.is_empty() or has_whole_trip(found.readings, readings, offsets)
        }
    }
}

// `tolerance` is how far a vehicle's tag or plate can be, in time, from its axle count. Twins are
// looked for by each of the `recent` offsets, in place of those that the readings have.
//
// `may_pair` is asked of each count and sighting that would be paired, and can leave them in doubt.
// It's for moved.stet. A sighting with a twin isn't asked about, so that it stays `seen_twice`.
pub fn group(
  readings: [Reading],
  tolerance: Duration,
  recent: [Offsets],
  may_pair: fn(Reading, [Reading]) -> Bool,
) -> List<Group> {
  require tolerance > 0s
  claim are_groups_of(result, readings, tolerance, recent)
  claim every found in result {
    if is_paired(found.readings) and found.twins.is_empty() {
      may_pair(found.readings[0], found.readings[1..])
    }
  }

  ordered = in_order(readings)
  counts = ordered.filter(each => each.axles() is not none)
  sightings = sightings_in(ordered, tolerance)
  twins = twins_among(sightings, recent)
  twinned = Set.of(twins.map(pair => pair.0))
  var groups = pair_with_counts(sightings, counts, tolerance, (index, count) => {
    twinned.has(index) or may_pair(counts[count], sightings[index])
  })

  prove every one in readings {
    any found in groups { found.readings.has(one) }
  }

  prove every found in groups { has_nearest_count(found.readings, readings) } by {
    only_counts_are_nearer(found.readings, counts, readings)
  }

  prove every index in 0..groups.size {
    every offsets in recent {
      has_twin(twins, index) or has_whole_trip(groups[index].readings, readings, offsets)
    }
  } by {
    group_has_whole_trip(groups, index, sightings, twins, readings, offsets)
  }

  add_twins(edit groups, twins, tolerance)
  prove every one in readings {
    any found in groups { found.readings.has(one) }
  }

  groups
}

// The last part of the key is for an echo that's otherwise just like a tag in its new lane.
pub fn in_order(readings: [Reading]) -> List<Reading> {
  claim is_in_order(result) and every one: Reading { result.has(one) == readings.has(one) }

  readings.sorted_by(
    each => (
      each.counted_lane(),
      each.corrected_at(),
      each.sensor[..],
      each.seq,
      Int(each.kind()),
      each.lane,
    )
  )
}

// Makes a group of each sighting, with its count if that's sure, and then of each count that's
// left.
fn pair_with_counts(
  sightings: [List<Reading>],
  counts: [Reading],
  tolerance: Duration,
  may_pair: fn(Size, Size) -> Bool,
) -> List<Group> {
  proved require tolerance > 0s and every sighting in sightings { is_sighting(sighting, tolerance) }
  proved require is_in_order(counts) and every count in counts { is_count(count) }
  claim are_laid_out(result, sightings)
  claim every index, found in result {
    if is_paired(found.readings) {
      index < sightings.size and any count in 0..counts.size {
        found.readings == [counts[count]] + sightings[index] and may_pair(index, count)
      }
    }
  }

  claim every found in result { is_one_vehicle(found.readings, tolerance) }
  claim every found in result { has_nearest_count(found.readings, counts) }
  claim every one in counts {
    any found in result { found.readings.has(one) }
  }

  claim every sighting in sightings {
    every one in sighting {
      any found in result { found.readings.has(one) }
    }
  }

  claim every found in result {
    every one in found.readings {
      counts.has(one) or any sighting in sightings { sighting.has(one) }
    }
  }

  claim every found in result {
    every other in result {
      if are_rivals(found.readings, other.readings, tolerance) {
        lists(found.possible_partners, found.unlisted_partners, other.readings)
      }
    }
  }

  fits = sightings.map(sighting => counts_that_fit(sighting, counts, tolerance))
  Pairing { pairs, choices, rivals } = sure_pairs(sightings, counts, fits, may_pair)
  spec layout = Layout { sightings, counts, fits, pairs }

  var groups = List<Group>()
  for index, sighting in sightings {
    invariant groups.size == index
      and every done in 0..index { layout.has_sighting_group(groups[done], done) }

    groups.push(
      if pairs[index] is some(count) {
        Group { readings: [counts[count]] + sighting }
      } else {
        fitting = choices[index].list()
        listed = shortlist(fitting, count => score(counts[count..=count], sighting, tolerance))
        Group {
          readings: sighting,
          possible_partners: listed.map(count => candidate([counts[count]], sighting, tolerance)),
          unlisted_partners: fitting.size - listed.size,
        }
      }
    )
  }

  prove layout.is_sound(tolerance)

  spec named = groups
  for count, vehicles in rivals {
    invariant named.is_prefix_of(groups)
    invariant every found in groups { layout.has_group(found) }
    invariant every index in sightings.size..groups.size { is_lone_count(groups[index]) }

    claimants = pairing.claimants(count, vehicles, choices)
    prove every index: Size {
      claimants.has(index) == (index < fits.size and choices[index].has(count))
    }

    if claimants.any(index => pairs[index] == count) { continue }
    readings: List<Reading> = [counts[count]]
    listed = shortlist(claimants, index => score(sightings[index], readings, tolerance))
    groups.push(Group {
      readings,
      possible_partners: listed.map(index => candidate(sightings[index], readings, tolerance)),
      unlisted_partners: claimants.size - listed.size,
    })

    prove layout.has_count_group(groups[groups.size - 1], count)
  }

  // The prover can do without this, but takes over a minute longer.
  proof groups_are_laid_out(layout, groups, tolerance)
  prove every found in groups { is_one_vehicle(found.readings, tolerance) } by {
    group_is_one_vehicle(layout, found, tolerance)
  }

  prove every found in groups { has_nearest_count(found.readings, counts) } by {
    group_has_nearest_count(layout, found, tolerance)
  }

  prove every found in groups {
    every other in groups {
      if are_rivals(found.readings, other.readings, tolerance) {
        lists(found.possible_partners, found.unlisted_partners, other.readings)
      }
    }
  } by {
    rival_is_listed(layout, found, other, tolerance)
  }

  groups
}

// For each sighting, `pairs` has its count if that's sure, and `choices` those that it could belong
// with. For each count, `rivals` spans the sightings that have it as a choice.
data Pairing { pairs: List<Size?>, choices: List<IndexRange>, rivals: List<IndexRange> }

// Pairs the sightings with their counts by elimination, and then undoes each pair that's in doubt,
// along with its rivals'. A nearer count settles nothing, but casts doubt even if it doesn't fit.
fn sure_pairs(
  sightings: [List<Reading>],
  counts: [Reading],
  fits: [IndexRange],
  may_pair: fn(Size, Size) -> Bool,
) -> Pairing {
  proved require fits.size == sightings.size and is_in_order(counts)
  proved require every fit in fits { fit.to <= counts.size }
  claim pairing.is_possible(result.pairs, fits) and pairing.allows_no_swap(result.pairs, fits)
  claim pairing.leaves_no_rival(result.pairs, fits) and pairing.leaves_no_count(result.pairs, fits)
  claim are_nearest(result.pairs, sightings, counts)
  claim every index, pair in result.pairs {
    if pair is some(count) { may_pair(index, count) }
  }

  claim result.choices.size == fits.size and result.rivals.size == counts.size
  claim every index, own in result.choices {
    own.from <= fits[index].from and fits[index].to <= own.to <= counts.size
  }

  claim every count in 0..counts.size {
    every index, own in result.choices { not own.has(count) or result.rivals[count].has(index) }
  }

  var pairs = pairing.pair_up(fits, counts.size)
  choices = List.filled_by(
    fits.size,
    index => with_nearer_counts(fits[index], pairs[index], sightings[index], counts),
  )

  var doubtful = List<Size>()
  for index, sighting in sightings {
    invariant every done in 0..index {
      if pairs[done] is some(count) {
        doubtful.has(count)
          or (is_nearest(counts[count], sightings[done], counts) and may_pair(done, count))
      }
    }

    is_doubted = match pairs[index] {
      some(count) => not may_pair(index, count)
        or sighting.any(one => counts_nearer(one, counts[count], counts).size() > 0)
      none => choices[index] != fits[index]
    }

    if is_doubted { doubtful.append(choices[index].list()) }
  }

  rivals = pairing.claimant_ranges(choices, counts.size)
  pairing.spread_doubt(edit pairs, doubtful, fits, rivals)
  Pairing { pairs, choices, rivals }
}

// Adds the counts that are nearer to one of the sighting's readings than its pair is, or if it has
// no pair, than all that fit.
fn with_nearer_counts(
  fit: IndexRange,
  pair: Size?,
  sighting: [Reading],
  counts: [Reading],
) -> IndexRange {
  proved require is_in_order(counts) and fit.to <= counts.size
  claim result.from <= fit.from and fit.to <= result.to <= counts.size

  if fit.size() == 0 { return fit }
  earlier = counts_nearer(sighting[0], counts[pair else fit.from], counts)
  later = counts_nearer(sighting[sighting.size - 1], counts[pair else (fit.to - 1)], counts)
  IndexRange { from: min(fit.from, earlier.from), to: max(fit.to, later.to) }
}

// Returns the counts in the lane of `than` that are nearer to `one` than it is.
fn counts_nearer(one: Reading, than: Reading, counts: [Reading]) -> IndexRange {
  proved require is_in_order(counts)
  claim result.to <= counts.size
  claim every index, count in counts {
    result.has(index)
      == (count.counted_lane() == than.counted_lane()
        and distance(one, count) < distance(one, than))
  }

  lane = than.counted_lane()
  at = one.corrected_at()
  gap = (than.corrected_at() - at).abs()
  from = counts.partition_point(
    count => (count.counted_lane(), count.corrected_at() - at) <= (lane, -gap)
  )
  to = counts.partition_point(
    count => (count.counted_lane(), count.corrected_at() - at) < (lane, gap)
  )
  IndexRange { from, to: max(from, to) }
}

pub fn sightings_in(ordered: [Reading], tolerance: Duration) -> List<List<Reading>> {
  proved require is_in_order(ordered) and tolerance > 0s
  claim every sighting in result { is_sighting(sighting, tolerance) }
  claim every sighting in result {
    every one in sighting { ordered.has(one) }
  }

  claim every one in ordered {
    is_count(one) or any sighting in result { sighting.has(one) }
  }

  var sightings = List<List<Reading>>(), latest = Map<(Size, Text), Size>()
  for done, each in ordered {
    invariant every sighting in sightings { is_sighting(sighting, tolerance) }
    invariant every sighting in sightings {
      every one in sighting { ordered[..done].has(one) }
    }

    invariant every one in ordered[..done] {
      is_count(one) or any sighting in sightings { sighting.has(one) }
    }

    invariant every place, index in latest {
      index < sightings.size
        and sightings[index][0].counted_lane() == place.0
        and sightings[index][0].plate() == place.1
    }

    key = (each.counted_lane(), each.plate() else continue)

    // A tag and a plate can be on opposite sides of their axle count.
    if latest.get(key) is some(index)
        and each.corrected_at() - sightings[index][0].corrected_at() <= tolerance * 2 {
      sightings[index].push(each)
    } else {
      latest[key] = sightings.size
      sightings.push([each])
    }
  }

  sightings
}

// A count has to be near all of a sighting's readings, so each one narrows the choice.
pub fn counts_that_fit(sighting: [Reading], counts: [Reading], tolerance: Duration) -> IndexRange {
  proved require is_sighting(sighting, tolerance) and is_in_order(counts) and tolerance > 0s
  claim every index: Size {
    result.has(index)
      == (index < counts.size and every one in sighting { is_near(one, counts[index], tolerance) })
  }

  lane = sighting[0].counted_lane()
  earliest = sighting[sighting.size - 1].corrected_at() - tolerance
  latest = sighting[0].corrected_at() + tolerance
  from =
    counts.partition_point(count => (count.counted_lane(), count.corrected_at()) < (lane, earliest))
  to = counts.partition_point(
    count => (count.counted_lane(), count.corrected_at()) <= (lane, latest)
  )
  IndexRange { from, to }
}

pub type Identity = plate(Text) | tag(Text)

// The sighting at this index names a plate or a tag at this time.
data Mention { at: Moment, sighting: Size, identity: Identity }

// The first groups are those of the sightings, in the same order, so `twins` can index them too.
fn add_twins(edit groups: [Group], twins: Set<(Size, Size)>, tolerance: Duration) {
  claim every index, found in old groups {
    groups[index].readings == found.readings
      and groups[index].possible_partners == found.possible_partners
      and groups[index].unlisted_partners == found.unlisted_partners
  }

  claim every index, found in groups { not has_twin(twins, index) or not found.twins.is_empty() }

  for (index, twin) in twins {
    sighting = groups[index].readings.filter(one => one.axles() is none)
    groups[index].twins.push(candidate(groups[twin].readings, sighting, tolerance))
  }
}

// Returns the pairs of sightings that follow each other too soon with one identity, by any of these
// offsets. Each pair is there both ways round.
fn twins_among(sightings: [List<Reading>], recent: [Offsets]) -> Set<(Size, Size)> {
  claim every offsets in recent { has_all_twins(result, sightings, offsets) }

  var twins = Set<(Size, Size)>()
  for done, offsets in recent {
    invariant every earlier in recent[..done] { has_all_twins(twins, sightings, earlier) }

    twins.add_all(twins_by(offsets, sightings))
  }

  twins
}

fn twins_by(offsets: Offsets, sightings: [List<Reading>]) -> Set<(Size, Size)> {
  claim has_all_twins(result, sightings, offsets)

  var mentions = mentions_in(sightings, offsets)
  mentions.sort_by(mention => mention.at)
  var twins = Set<(Size, Size)>(), previous = Map<Identity, Size>()
  for done, mention in mentions {
    invariant every identity, index in previous {
      index < done and mentions[index].identity == identity
    }

    invariant every index in 0..done {
      previous.get(mentions[index].identity) is some(last) and index <= last
    }

    invariant every one in mentions[..done] {
      every other in mentions[..done] {
        if one.identity == other.identity
            and one.sighting != other.sighting
            and one.at - other.at <= 10s
            and other.at - one.at <= 10s {
          has_twin(twins, one.sighting)
        }
      }
    }

    before = mentions[previous.put(mention.identity, done) else continue]
    if before.sighting != mention.sighting and mention.at - before.at <= shortest_return {
      twins.add((mention.sighting, before.sighting))
      twins.add((before.sighting, mention.sighting))
    }
  }

  twins
}

fn mentions_in(sightings: [List<Reading>], offsets: Offsets) -> List<Mention> {
  claim every index in 0..sightings.size {
    every one in sightings[index] { is_mentioned(one, offsets.time_of(one), index, result) }
  }

  var mentions = List<Mention>()
  for sighting, readings in sightings {
    for each in readings {
      at = offsets.time_of(each)
      if each.plate() is some(plate) {
        mentions.push(Mention { at, sighting, identity: :plate(plate) })
      }

      if each.tag() is some(tag) { mentions.push(Mention { at, sighting, identity: :tag(tag) }) }
    }
  }

  mentions
}

// Returns all of a few items, or else those with the highest scores. Ties go to the earlier one.
pub fn shortlist<T: Copy + Equal>(items: [T], score_of: fn(T) -> Percent) -> List<T> {
  claim result.size == min(items.size, 20)
  claim if items.size <= 20 { result == items }
  claim every one in result { items.has(one) }

  if items.size <= max_candidates { return items }
  var ranked = copy items
  ranked.sort_by_int(one => -score_of(one))
  ranked.first_items(max_candidates)
}

fn candidate(readings: [Reading], near: [Reading], tolerance: Duration) -> Candidate {
  claim result.readings == readings

  Candidate { score: score(readings, near, tolerance), readings }
}

// The score falls from 100 at the same instant to 0 at the tolerance, by the two farthest readings.
fn score(readings: [Reading], near: [Reading], tolerance: Duration) -> Percent {
  var gap = 0s
  for one in readings {
    for other in near {
      gap = max(gap, (one.corrected_at() - other.corrected_at()).abs())
    }
  }

  if gap >= tolerance { 0 } else { 100 - gap * 100 / tolerance }
}
