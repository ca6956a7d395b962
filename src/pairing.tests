// Each vehicle's counts are next to each other, since they're in order of time.
fn paired(fits: [List<Size>], count_total: Size) -> List<Size?> {
  ranges = fits.map(counts => IndexRange {
    from: counts.first() else 0,
    to: (counts.first() else 0) + counts.size,
  })

  expect ranges.map(range => range.list()) == fits
  pair_up(ranges, count_total)
}

test "a vehicle with one count to itself is paired" {
  expect paired([[1], [], [0]], 3) == [1, none, 0]
}

test "a count that's spoken for leaves the other one" { expect paired([[0, 1], [1]], 2) == [0, 1] }

test "nothing is paired if there's a choice, or too few of either" {
  expect paired([[0, 1]], 2) == [none]
  expect paired([[0], [0]], 1) == [none, none]
  expect paired([[0, 1], [0, 1]], 2) == [none, none]
  expect paired([[0], [0, 1, 2]], 3) == [none, none]
}

test "one tangle's doubt doesn't spread to another" { expect paired([[0, 1], [2]], 3) == [none, 2] }

// ## A plain model, which tries every way

fn ways(fits: [List<Size>], vehicles: [Size], counts: [Size]) -> List<List<Size>> {
  vehicle = vehicles.first() else return if counts.is_empty() { [[]] } else { [] }
  var found = List<List<Size>>()
  for count in counts.filter(count => fits[vehicle].has(count)) {
    for rest in ways(fits, vehicles[1..], counts.filter(other => other != count)) {
      found.push([count] + rest)
    }
  }

  found
}

fn plain_pair(fits: [List<Size>], vehicle: Size) -> Size? {
  var vehicles: List<Size> = [vehicle], counts = copy fits[vehicle]
  for _ in fits {
    for other, choices in fits {
      if not choices.any(count => counts.has(count)) { continue }
      vehicles.push_unique(other)
      for count in choices { counts.push_unique(count) }
    }
  }

  [only] = ways(fits, vehicles, counts) else return none
  only[0]
}

test "pairing agrees with the model on every case of four vehicles and three or four counts" {
  var choices: List<List<Size>> = [[]]
  for from in 0..4 {
    for to in from + 1..=4 { choices.push(IndexRange { from, to }.list()) }
  }

  for code in 0..choices.size.pow(4) {
    fits = List.filled_by(4, vehicle => choices[code / choices.size.pow(vehicle) % choices.size])
    for total in 3..=4 {
      if fits.any(counts => counts.has(total)) { continue }
      expect paired(fits, total) == List.filled_by(4, vehicle => plain_pair(fits, vehicle))
    }
  }
}
