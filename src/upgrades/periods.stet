// Only `Ledger.find_sensors` needs this, for the bills that a build from before offsets had
// forgotten.
part of periods

// Adds the times that are in both of these.
pub fn Periods.add_overlap(edit self, one: Periods, other: Periods) {
  claim every time: Moment { not (old self).holds(time) or @holds(time) }

  for own in one.periods {
    for theirs in other.periods {
      first = max(own.first, theirs.first)
      last = min(own.last, theirs.last)
      if first > last { continue }

      // These are close enough that all that's between them is added too.
      for step in 0..=(last - first) / longest_gap { @add(first + longest_gap * step) }
      @add(last)
    }
  }
}
