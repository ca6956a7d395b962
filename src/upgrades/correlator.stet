// This folder brings up to date the state that earlier builds saved. Each .state file in it was
// saved by such a build, and main.tests opens them all. From the oldest, the builds are:
//
// - *Short ids.* Only these saved version 1, which short_ids.stet converts as it's read. They kept
//   no bills. Their passages and repeats are still known by `Passage.has_old_id` and `OldSensor`.
// - *Before strays.* What they lack has a default, so there's nothing to do.
// - *Before offsets.* They didn't keep which sensors a bill came from.
// - *Before history.* They didn't record each start's offsets, or keep a bill that's dated ahead
//   for longer. Nor did they keep `Held.sent_with`, so all that they sent on counts as moved.
// - *With history.* These save what this build does.
part of correlator

// Reading the state can't use the clock, so the rest of an upgrade is done at a start. Old state
// needs each step from its own build on.
fn Correlator.finish_upgrade(edit self, now: Moment) {
  claim every id: ReadingId { @has_closed(id) == (old self).has_closed(id) }
  claim @ledger.guards_all_of(old @ledger)
  claim @ledger.remembers_all_of(old @ledger)
  claim if old @history.latest is not none { identical(@history, old @history) }

  // This only changes state that had short ids.
  @ledger.presume_nothing_after(now)

  if @ledger.is_from_before_offsets() { @ledger.find_sensors(@seen) }

  if @is_from_before_history() {
    // It may have run with no offsets, or with those that its bills show.
    @history.begin(Offsets {}, @elapsed)
    for offsets in @ledger.offsets_shown() { @history.begin(offsets, @elapsed) }
    @ledger.keep_those_ahead(now, @elapsed)
  }
}

// New state has no history either, but it has never run.
fn Correlator.is_from_before_history(self) -> Bool {
  @history.latest is none and (@elapsed > 0s or not @open.is_empty())
}
