# Notes

## Rules that must always hold
1. Every reading ends up in exactly one passage, even if it comes late or twice, or its sensor reboots.
2. No trip is billed twice, whatever is retried or restarted, however late its other readings come, and
   whenever `--join-strays` or an offset is changed. A bill guards its trip for good, by the offsets
   that it had and by today's. The last hour's other offsets only guard it while the bill is remembered.
3. Nobody is charged on a guess. A reading that could fit either of two vehicles waits for more
   evidence, and if none comes it goes to review with the candidates. Nobody is billed for a count if
   the worker holds another that's nearer to one of their readings.
4. A passage is one vehicle: one lane, one moment, one plate and one axle count. A stray that has
   been joined counts as having its vehicle's lane and plate, and every reading its corrected time.
5. No work is lost. Each passage is sent until billing or review has taken it, and after a stop the
   next start carries on where the worker left off.
6. A stray that could belong to either of two vehicles joins neither. A misread never decides who
   pays, and a confident camera reading is never overruled.
7. Readings from a clock that's off, with the offset that makes up for it, get the bills and review
   reasons that a true clock's would. Rules 2 and 8 come first where they clash with this.
8. A reading that was sent on, and that a new offset has moved, may only cast doubt. Nobody is billed
   who wouldn't be, for the same count, without it.

## Other rules
- A line isn't read until it has its newline. One that's skipped is logged with its file and number.
- Names of sensors and gantries are 1 to 64 letters, digits, hyphens or underscores.
- Plates are compared and billed without spaces or hyphens, and with a to z in capitals.
- A tag and a camera that name different plates are taken for two vehicles, so both are reviewed,
  unless `--join-strays` finds an echo or a misread.
- Echoes are found once, by the plates that the cameras spelled, and then misreads. So an unsure
  reading in another lane stops a tag of that plate from being an echo, even if it's then a misread.
- Each side of an unresolved match is a passage of its own, and lists the others as candidates.
- If a nearer count doesn't fit a vehicle, the one that it does fit is a rival, so both are reviewed.
  A vehicle that's unresolved anyway also lists any count that's nearer to one of its readings than
  all that fit. One that fits no count lists none.
- A passage's id is the gantry, and then the sensor, `seq`, kind, lane and time (in microseconds since
  1970) of its axle count, or else of its earliest reading, with dots between them. An echo gives the
  lane that heard it. The earliest is found by corrected times, but the id has the time that its sensor gave.
- Strays and offsets are worked out afresh whenever a passage is judged. So as a later review's
  candidate, a reading that has been sent on can have another `joined` or `offset_ms` than it had.
- Such a reading counts as moved while its sensor's offset differs at all from the one that it was sent
  on with. Near it, an echo counts in both of its lanes, and a stray holds up the plate that it spelled.
- An earlier start's offsets count for an hour, and then while any reading that arrived in that time is open.
- A passage isn't billed, but is `too_old`, if an offset takes a reading past the times that can be held,
  which end some 18,000 years either side of 1970.
- Windows only run while the worker does, and don't depend on the sensors' clocks.
- A reading that arrives within five minutes of a passage's closing is matched against that passage's
  readings, however long its own window is. A later one may be judged without them, so a review that
  repeats an older bill's trip is `seen_twice` with no candidate, even if it couldn't have been billed.
- `--settle` never holds a passage past the end of its window. A passage doesn't settle while one of its
  sensors has a gap in its numbers just before a reading that's still open. Sensors are taken to count
  from 1, and to have started again when a new reading has a number that they've used.
- Each service gets at most four calls at once. A failed call is tried again after 0.25 to 0.5 s, which
  grows to at most 30 s while calls keep failing. Retry-After stops all new calls to that service, for
  up to ten minutes, or until a restart. Passages may arrive in any order.
- The worker won't start if its state file can't be decoded or contradicts itself, or if another
  worker is using the folder.
