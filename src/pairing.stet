// Decides which axle count belongs to which vehicle, by elimination. Both are just indexes here.
//
// Vehicles and counts that are linked by who could fit what make up a *tangle*. A tangle is paired
// only if there's exactly one way to give each of its vehicles a count, with none left over.
// Otherwise a reading is missing, and any pair in it could be off by one vehicle.

// The indexes `from..to`, which leave out `to`. If a lane's clock is stuck, every vehicle fits
// every count, and lists of them would take memory by the square of their number.
pub data IndexRange { from: Size, to: Size } where from <= to

pub fn IndexRange.has(self, index: Int) -> Bool { @from <= index < @to }

pub fn IndexRange.size(self) -> Size { @to - @from }

pub fn IndexRange.list(self) -> List<Size> {
  claim every index: Size { result.has(index) == @has(index) }

  List.filled_by(@to - @from, offset => Size(@from + offset))
}

// Each vehicle that has a count could have made it, and no count goes to two.
pub spec fn is_possible(pairs: [Size?], fits: [IndexRange]) -> Bool {
  pairs.size == fits.size and every vehicle in 0..fits.size {
    if pairs[vehicle] is some(count) {
      fits[vehicle].has(count)
        and every other in 0..fits.size { other == vehicle or pairs[other] != count }
    }
  }
}

// If two vehicles could have made the same count, neither is paired without the other.
pub spec fn leaves_no_rival(pairs: [Size?], fits: [IndexRange]) -> Bool {
  pairs.size == fits.size and every vehicle in 0..fits.size {
    every rival in 0..fits.size {
      every count in fits[vehicle].from..fits[vehicle].to {
        if pairs[vehicle] is not none and fits[rival].has(count) { pairs[rival] is not none }
      }
    }
  }
}

// Every count that a paired vehicle could have made belongs to some vehicle.
pub spec fn leaves_no_count(pairs: [Size?], fits: [IndexRange]) -> Bool {
  pairs.size == fits.size and every vehicle in 0..fits.size {
    every count in fits[vehicle].from..fits[vehicle].to {
      pairs[vehicle] is none or pairs.has(count)
    }
  }
}

// No two vehicles could each have made the other's count.
pub spec fn allows_no_swap(pairs: [Size?], fits: [IndexRange]) -> Bool {
  pairs.size == fits.size and every vehicle in 0..fits.size {
    every rival in 0..fits.size {
      if rival != vehicle and pairs[vehicle] is some(own) and pairs[rival] is some(theirs) {
        not (fits[vehicle].has(theirs) and fits[rival].has(own))
      }
    }
  }
}

// `fits` has the counts that each vehicle could have. Returns each vehicle's count, if it's sure.
pub fn pair_up(fits: [IndexRange], count_total: Size) -> List<Size?> {
  require every counts in fits { counts.to <= count_total }

  claim is_possible(result, fits) and leaves_no_rival(result, fits) and allows_no_swap(result, fits)
  claim leaves_no_count(result, fits)

  // No pair is a guess. However else a vehicle and its rivals are paired, it gets the same count.
  claim every other: List<Size?> {
    if is_possible(other, fits) and leaves_no_rival(other, fits) { agree(result, other) }
  }

  rivals = claimant_ranges(fits, count_total)
  var pairs = eliminate(fits, rivals)
  spread_doubt(edit pairs, left_over(pairs, fits, count_total), fits, rivals)
  pairs
}

// Doubt about a count spreads to each vehicle that fits it, and on to that one's other counts. None
// of those vehicles keeps its count. `rivals` has each count's claimants, and may have others.
pub fn spread_doubt(edit pairs: [Size?], counts: [Size], fits: [IndexRange], rivals: [IndexRange]) {
  proved require pairs.size == fits.size and every own in fits { own.to <= rivals.size }
  proved require every count in 0..rivals.size {
    every vehicle in 0..fits.size { not fits[vehicle].has(count) or rivals[count].has(vehicle) }
  }

  claim every vehicle in 0..fits.size {
    pairs[vehicle] is none or pairs[vehicle] == (old pairs)[vehicle]
  }

  claim every vehicle in 0..fits.size {
    every count in fits[vehicle].from..fits[vehicle].to {
      if counts.has(count) or pairs[vehicle] != (old pairs)[vehicle] {
        every rival in 0..fits.size { not fits[rival].has(count) or pairs[rival] is none }
      }
    }
  }

  var doubtful = copy counts, has_spread = List.filled(rivals.size, false)
  while doubtful.pop() is some(doubted) {
    invariant every count in 0..rivals.size {
      not counts.has(count) or doubtful.has(count) or has_spread[count]
    }

    invariant every vehicle in 0..fits.size {
      every count in fits[vehicle].from..fits[vehicle].to {
        if has_spread[count] {
          pairs[vehicle] is none
        } else {
          pairs[vehicle] == (old pairs)[vehicle] or doubtful.has(count)
        }
      }
    }

    if has_spread[doubted] { continue }
    has_spread[doubted] = true
    doubtful.append(unpair(edit pairs, claimants(doubted, rivals[doubted], fits), fits))
  }
}

spec fn agree(pairs: [Size?], other: [Size?]) -> Bool {
  pairs.size == other.size and every vehicle in 0..pairs.size {
    pairs[vehicle] is none or other[vehicle] is none or pairs[vehicle] == other[vehicle]
  }
}

// Returns, for each count, the range from the first vehicle that could have made it to the last.
pub fn claimant_ranges(fits: [IndexRange], count_total: Size) -> List<IndexRange> {
  claim result.size == count_total
  claim every count in 0..count_total {
    every vehicle in 0..fits.size { not fits[vehicle].has(count) or result[count].has(vehicle) }
  }

  var ranges = List.filled(count_total, IndexRange { from: 0, to: 0 })
  for vehicle, counts in fits {
    for fitting in counts.from..counts.to {
      invariant every count in 0..count_total {
        ranges[count].to <= vehicle + 1
          and (not (counts.from <= count < fitting) or ranges[count].has(vehicle))
          and every other in 0..vehicle { not fits[other].has(count) or ranges[count].has(other) }
      }

      from = if ranges[fitting].to == 0 { vehicle } else { ranges[fitting].from }
      ranges[fitting] = IndexRange { from, to: vehicle + 1 }
    }
  }

  ranges
}

// Returns those of the vehicles that could have made this count.
pub fn claimants(count: Size, vehicles: IndexRange, fits: [IndexRange]) -> List<Size> {
  claim every vehicle: Size {
    result.has(vehicle)
      == (vehicles.has(vehicle) and vehicle < fits.size and fits[vehicle].has(count))
  }

  vehicles.list().filter(vehicle => fits[vehicle].has(count))
}

// A vehicle with one choice left takes it, which may leave others with one. This pairs the whole of
// a tangle just when there's only one way to do so.
fn eliminate(fits: [IndexRange], rivals: [IndexRange]) -> List<Size?> {
  claim is_possible(result, fits) and allows_no_swap(result, fits)
  claim every other: List<Size?> {
    if is_possible(other, fits) and leaves_no_rival(other, fits) { agree(result, other) }
  }

  var pairs = List<Size?>.filled(fits.size, none), is_taken = List.filled(rivals.size, false)
  var choices_left = fits.map(counts => counts.to - counts.from), forced = List<Size>()
  for vehicle, choices in choices_left {
    if choices == 1 { forced.push(vehicle) }
  }

  while forced.pop() is some(vehicle) {
    invariant is_possible(pairs, fits) and allows_no_swap(pairs, fits)
    invariant every count in 0..is_taken.size { is_taken[count] == pairs.has(count) }
    invariant every paired in 0..fits.size {
      every count in fits[paired].from..fits[paired].to {
        pairs[paired] is none or is_taken.get(count) != false
      }
    }

    invariant every other: List<Size?> {
      if is_possible(other, fits) and leaves_no_rival(other, fits) { agree(pairs, other) }
    }

    // A rival may have taken its last choice in the meantime.
    [count] = fits[vehicle].list().filter(choice => not is_taken[choice]) else continue
    pairs[vehicle] = count
    is_taken[count] = true
    for rival in claimants(count, rivals[count], fits) {
      choices_left[rival] -= 1
      if choices_left[rival] == 1 { forced.push(rival) }
    }
  }

  pairs
}

// Returns the counts that no vehicle has, and those that a vehicle without one could have made.
fn left_over(pairs: [Size?], fits: [IndexRange], count_total: Size) -> List<Size> {
  require pairs.size == fits.size
  claim every count in 0..count_total { pairs.has(count) or result.has(count) }
  claim every vehicle in 0..fits.size {
    every count in fits[vehicle].from..fits[vehicle].to {
      pairs[vehicle] is not none or result.has(count)
    }
  }

  var is_taken = List.filled(count_total, false), is_wanted = List.filled(count_total, false)
  for vehicle, pair in pairs {
    invariant every count in 0..count_total { not is_taken[count] or pairs.has(count) }
    invariant every earlier in 0..vehicle {
      every count in fits[earlier].from..fits[earlier].to {
        pairs[earlier] is not none or (count < count_total and is_wanted[count])
      }
    }

    if pair is some(count) {
      is_taken[count] = true
    } else {
      for count in fits[vehicle].from..fits[vehicle].to { is_wanted[count] = true }
    }
  }

  IndexRange { from: 0, to: count_total }.list()
    .filter(count => is_wanted[count] or not is_taken[count])
}

// Takes away these vehicles' counts. Returns all the counts that those who had one could have made.
fn unpair(edit pairs: [Size?], vehicles: [Size], fits: [IndexRange]) -> List<Size> {
  require pairs.size == fits.size
  claim every vehicle in 0..fits.size {
    pairs[vehicle] == if vehicles.has(vehicle) { none } else { (old pairs)[vehicle] }
  }

  claim every vehicle in 0..fits.size {
    every count in fits[vehicle].from..fits[vehicle].to {
      pairs[vehicle] == (old pairs)[vehicle] or result.has(count)
    }
  }

  var counts = List<Size>()
  for vehicle in vehicles {
    if pairs[vehicle].take() is not none { counts.append(fits[vehicle].list()) }
  }

  counts
}
