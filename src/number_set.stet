// A set of numbers that's kept as runs. A sensor counts up by one, so all that it has ever sent
// takes one run, and one more for each reading that never arrived.
import bytes { Bytes }

data Run { first: Size, last: Size } where first <= last

pub type NumberSet { runs: List<Run> = [] }
  claim every i in 1..@runs.size { @runs[i - 1].last < @runs[i].first }

pub NumberSet is Bytes

pub spec fn NumberSet.holds(self, number: Int) -> Bool {
  any run in @runs { run.first <= number <= run.last }
}

pub fn NumberSet.new() -> NumberSet { NumberSet {} }

pub fn NumberSet.has(self, number: Size) -> Bool {
  claim result == @holds(number)

  next = @runs.partition_point(run => run.last < number)
  next < @runs.size and @runs[next].first <= number
}

// Returns false if the number was there already.
pub fn NumberSet.add(edit self, number: Size) -> Bool {
  claim result == not (old self).holds(number)
  claim every other: Int {
    @holds(other) == (other == number or (old self).holds(other))
  }

  next = @runs.partition_point(run => run.last < number)
  if next < @runs.size and @runs[next].first <= number { return false }

  joins_previous = next > 0 and @runs[next - 1].last == number - 1
  joins_next = next < @runs.size and @runs[next].first == number + 1
  if joins_previous and joins_next {
    @runs[next - 1].last = @runs[next].last
    _ = @runs.remove(next)
  } else if joins_previous {
    @runs[next - 1].last = number
  } else if joins_next {
    @runs[next].first = number
  } else {
    @runs.insert(next, Run { first: number, last: number })
  }

  true
}
