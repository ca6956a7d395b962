test "a vehicle with one count to itself is paired" {
  expect pair_up([[1], [], [0]], 3) == [1, none, 0]
}

test "a count that's spoken for leaves the other one" { expect pair_up([[0, 1], [1]], 2) == [0, 1] }

test "nothing is paired if there's a choice, or too few of either" {
  expect pair_up([[0, 1]], 2) == [none]
  expect pair_up([[0], [0]], 1) == [none, none]
  expect pair_up([[0, 1], [0, 1]], 2) == [none, none]
  expect pair_up([[0], [0, 1, 2]], 3) == [none, none]
}

test "one tangle's doubt doesn't spread to another" {
  expect pair_up([[0, 1], [2]], 3) == [none, 2]
}

// ## A plain model, which tries every way

fn ways(fits: [List<Size>], vehicles: [Size], counts: [Size]) -> List<List<Size>> {
  vehicle = vehicles.first() else return if counts.is_empty() { [[]] } else { [] }
  var found = List<List<Size>>()
  for count in counts.filter(count => fits[vehicle].has(count)) {
    for rest in ways(fits, vehicles[1..], counts.filter(other => other != count)) {
      found.push([count] + rest)
    }
  }

  found
}

fn plain_pair(fits: [List<Size>], vehicle: Size) -> Size? {
  var vehicles: List<Size> = [vehicle], counts = copy fits[vehicle]
  for _ in fits {
    for other, choices in fits {
      if not choices.any(count => counts.has(count)) { continue }
      vehicles.push_unique(other)
      for count in choices { counts.push_unique(count) }
    }
  }

  [only] = ways(fits, vehicles, counts) else return none
  only[0]
}

test "it agrees with the model on every case of four vehicles and three counts" {
  for code in 0..4096 {
    fits = List.filled_by(4, vehicle => {
      all: List<Size> = [0, 1, 2]
      all.filter(count => ((code >> (vehicle * 3 + count)) & 1) == 1)
    })

    expect pair_up(fits, 3) == List.filled_by(4, vehicle => plain_pair(fits, vehicle))
  }
}
