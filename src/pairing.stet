// Decides which axle count belongs to which vehicle, by elimination. Both are just indexes here.
//
// Vehicles and counts that are linked by who could fit what make up a *tangle*. A tangle is paired
// only if there's exactly one way to give each of its vehicles a count, with none left over.
// Otherwise a reading is missing, and any pair in it could be off by one vehicle.
import graph

// `fits` lists the counts that each vehicle could have. Returns each vehicle's count, if it's sure.
pub fn pair_up(fits: [List<Size>], count_total: Size) -> List<Size?> {
  var pairs = eliminate(fits, count_total)
  var tangles = graph.UnionFind.new(), is_taken = List.filled(count_total, false)
  for vehicle, counts in fits {
    for count in counts { _ = tangles.union(counts[0], count) }
    if pairs[vehicle] is some(count) { is_taken[count] = true }
  }

  var unresolved = Set<Size>()
  for vehicle, counts in fits {
    for count in counts {
      if pairs[vehicle] is none or not is_taken[count] { unresolved.add(tangles.find(count)) }
    }
  }

  for edit pair in pairs {
    if pair is some(count) and unresolved.has(tangles.find(count)) { pair = none }
  }

  pairs
}

// Returns the vehicles that each count could belong to.
pub fn claimants(fits: [List<Size>], count_total: Size) -> List<List<Size>> {
  var vehicles = List.filled(count_total, List<Size>())
  for vehicle, counts in fits {
    for count in counts { vehicles[count].push(vehicle) }
  }

  vehicles
}

// A vehicle with one choice left takes it, which may leave others with one. This pairs the whole of
// a tangle just when there's only one way to do so.
fn eliminate(fits: [List<Size>], count_total: Size) -> List<Size?> {
  rivals = claimants(fits, count_total)
  var pairs = List<Size?>.filled(fits.size, none), is_taken = List.filled(count_total, false)
  var choices_left = fits.map(counts => Int(counts.size)), forced = List<Size>()
  for vehicle, counts in fits {
    if counts.size == 1 { forced.push(vehicle) }
  }

  while forced.pop() is some(vehicle) {
    // A rival may have taken its last choice in the meantime.
    count = fits[vehicle].first_where(choice => not is_taken[choice]) else continue
    pairs[vehicle] = count
    is_taken[count] = true
    for rival in rivals[count] {
      choices_left[rival] -= 1
      if choices_left[rival] == 1 { forced.push(rival) }
    }
  }

  pairs
}
