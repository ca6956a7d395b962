type Tick = Int where 0 <= it < 24

fn at(tick: Int) -> Moment { Moment.epoch() + 10m * tick }

test "periods have the times that were added, and those between two at most 30 minutes apart" (
  ticks: List<Tick>,
) {
  var set = Periods()
  for tick in ticks { set.add(at(tick)) }

  for tick in -1..=24 {
    expect set.has(at(tick))
      == ticks.any(before => ticks.any(after => before <= tick <= after and after - before <= 3))
  }
}

test "an overlap has just the times that are in both" (ticks: List<Tick>, others: List<Tick>) {
  var one = Periods(), other = Periods(), both = Periods()
  for tick in ticks { one.add(at(tick)) }
  for tick in others { other.add(at(tick)) }

  both.add_overlap(one, other)
  for tick in -1..=24 {
    expect both.has(at(tick)) == (one.has(at(tick)) and other.has(at(tick)))
  }
}
