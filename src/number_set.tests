type Small = Size where it < 12

test "a number set agrees with a plain one, in the fewest runs" (numbers: List<Small>) {
  var set = NumberSet {}, plain = Set<Int>()
  for number in numbers { expect set.add(number) == plain.add(number) }

  expect set.runs.size == plain.count(number => not plain.has(number - 1))
  for number in 0..=12 { expect set.has(number) == plain.has(number) }
}

test "a long count takes one run once its gaps are filled" {
  var set = NumberSet {}
  for number in 0..10_000 {
    if number != 5_000 { expect set.add(number) }
  }

  expect set.runs.size == 2
  expect set.add(5_000) and set.runs.size == 1 and not set.add(0)
}
