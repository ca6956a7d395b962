type Tick = Int where 0 <= it < 24

fn at(tick: Int) -> Moment { Moment.epoch() + 10m * tick }

test "it has the times that were added, and those between two that are 30 minutes apart or less" (
  ticks: List<Tick>,
) {
  var set = Periods()
  for tick in ticks { set.add(at(tick)) }

  for tick in -1..=24 {
    expect set.has(at(tick))
      == ticks.any(before => ticks.any(after => before <= tick <= after and after - before <= 3))
  }
}
