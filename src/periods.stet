// A set of times that's kept as periods. Times that are close together are joined, along with all
// that's between them, so steady traffic takes one period. A wrong date gets one of its own.
part upgrades/periods

import bytes { Bytes }

// This is well under the hour for which readings and bills are remembered exactly. So by the time
// that a wrong date is joined to the traffic before it, all that's between them is in the past.
const longest_gap = 30m

data Period { first: Moment, last: Moment } where first <= last

pub type Periods { periods: List<Period> = [] }
  claim every i in 1..@periods.size { @periods[i - 1].last < @periods[i].first }

pub Periods is Bytes

pub spec fn Periods.holds(self, time: Moment) -> Bool {
  any period in @periods { period.first <= time <= period.last }
}

pub fn Periods.new() -> Periods { Periods {} }

pub fn Periods.has(self, time: Moment) -> Bool {
  claim result == @holds(time)

  @has_near(time, 0s)
}

pub fn Periods.has_near(self, time: Moment, margin: Duration) -> Bool {
  claim result == any period in @periods {
    period.first - time <= margin and time - period.last <= margin
  }

  next = @periods.partition_point(period => time - period.last > margin)
  next < @periods.size and @periods[next].first - time <= margin
}

pub fn Periods.add(edit self, time: Moment) {
  claim @holds(time)
  claim every other: Moment { not (old self).holds(other) or @holds(other) }
  claim every other: Moment {
    if @holds(other) and not (old self).holds(other) { time - other <= 30m and other - time <= 30m }
  }

  next = @periods.partition_point(period => period.last < time)
  if next < @periods.size and @periods[next].first <= time { return }

  joins_previous = next > 0 and time - @periods[next - 1].last <= longest_gap
  joins_next = next < @periods.size and @periods[next].first - time <= longest_gap
  if joins_previous and joins_next {
    @periods[next - 1].last = @periods[next].last
    _ = @periods.remove(next)
  } else if joins_previous {
    @periods[next - 1].last = time
  } else if joins_next {
    @periods[next].first = time
  } else {
    @periods.insert(next, Period { first: time, last: time })
  }
}
