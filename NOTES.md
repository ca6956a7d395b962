# Notes

## Rules that must always hold
1. Every reading ends up in exactly one passage, even if it comes late or twice, or its sensor reboots.
2. No trip is billed twice, whatever is retried or restarted, however late its other readings come, and
   whenever `--join-strays` or an offset is changed. A bill guards its trip for good, by the offsets
   that it had and by today's. The last hour's other offsets only guard it while the bill is remembered.
3. Nobody is charged on a guess. A reading that could fit either of two vehicles waits for more
   evidence, and if none comes it goes to review with the candidates. Nobody is billed for a count if
   the worker holds another that's nearer to one of their readings.
4. A passage is one vehicle: one lane, one moment, one plate and one axle count. A stray that has
   been joined counts as having its vehicle's lane and plate, and every reading its corrected time.
5. No work is lost. Each passage is sent until billing or review has taken it, and after a stop the
   next start carries on where the worker left off.
6. A stray that could belong to either of two vehicles joins neither. A misread never decides who
   pays, and a confident camera reading is never overruled.
7. Readings from a clock that's off, with the offset that makes up for it, get the bills and review
   reasons that a true clock's would. Rules 2 and 8 come first where they clash with this.
8. A reading that was sent on, and that a new offset has moved, may only cast doubt. Nobody is billed
   who wouldn't be, for the same count, without it.

## Other rules
### Streams and state
- A line isn't read until it has its newline. One that's skipped is logged with its file and number.
- A count of 0 isn't a valid reading, and nor is a plate with nothing but spaces and hyphens. Members that
  aren't a reading's are ignored, including `joined` and `offset_ms`.
- Names of sensors and gantries are 1 to 64 letters, digits, hyphens or underscores.
- A folder among the streams is ignored. A pipe, a link that leads out of the folder or an unreadable file
  may hold readings, so if its name ends in `.jsonl`, it stops the worker with 1.
- The worker won't start if its state file can't be decoded or contradicts itself, or if another
  worker is using the folder.

### Matching
- Plates are compared and billed without spaces or hyphens, and with a to z in capitals.
- A tag and a camera that name different plates are two vehicles, unless one is joined as a stray.
- A count that's just as near casts no doubt. A nearer one is a candidate even if it doesn't fit, and the
  vehicles that fit either count are reviewed too. A vehicle that's unresolved anyway lists any count
  that's nearer to one of its readings than all that fit. One that fits no count lists none.
- Windows only run while the worker does, and don't depend on the sensors' clocks. A number that never
  comes sends nothing to review.
- `--settle` never holds a passage past the end of its window. A passage doesn't settle if it has a joined
  reading, or while one of its sensors has a gap in its numbers just before an open reading. Sensors are
  taken to count from 1, and to have started again when a new reading has a number that they've used.
- A closed passage's readings are held for five minutes, and then while any that arrived in that time is
  open. After that, a review that repeats a bill's trip is `seen_twice` with no candidate, even if it
  couldn't have been billed. A bill's hour, and that of an earlier start's offsets, stretch in the same way.
- A bill that's dated up to a day ahead of the machine's clock is remembered for that much longer.

### Strays
- Take the camera readings, in any lane, that name a tag's plate within twice the tolerance of it. The tag
  is an echo if they're all in one lane, that lane's number differs from the tag's by 1, and one of them
  is confident. It then counts as heard only in the camera's lane, which is also its passage's `lane`.
- A sighting is a misread if it has only unsure camera readings, and fits exactly one count. Just one other
  sighting may fit that count, which has to have only tags and fit no other. The misread's plate has no
  letter or digit, or matches the tags' with at most one code point changed, added or dropped, where the
  camera's `?` matches any for free. It then counts as naming only the tags' plate.
- Echoes are found once, by the plates that the cameras spelled, and then misreads. So an unsure
  reading in another lane stops a tag of that plate from being an echo, even if it's then a misread.
- Held readings take part, so a stray that comes after its vehicle's bill is `late`.

### Offsets
- An amount is a whole number of `ms` or `s`, with an optional sign, and is at most 86,400 s either way.
  A sensor may be named once, and need never turn up. Its name is matched exactly, and one that begins
  with a hyphen is given as `--offset=-cam=1s`.
- Two readings are also one trip if they're within 10 s by any start's offsets of the last hour, or by
  none if such a start had none. That holds for `seen_twice` and `earlier_bills`, and makes nothing `too_old`.
- A held reading counts as moved while its sensor's offset differs at all from the one that it was sent on
  with. A vehicle is `ambiguous` if one is in its lane, and linked to it by readings that are at most twice
  the tolerance apart. There an echo counts in both of its lanes, and a stray holds up the plate that it spelled.
- A passage isn't billed, but is `too_old`, if an offset takes a reading past the times that can be stored,
  which end some 18,000 years either side of 1970.

### Calls
- A passage's id is the gantry, and then the sensor, `seq`, kind, lane and time (in microseconds since
  1970) of its axle count, or else of its earliest reading, with dots between them. The earliest is found
  by corrected times, but the id has the lane and the time that its sensor gave.
- Strays and offsets are worked out afresh whenever a passage is judged. So as a later review's
  candidate, a reading that has been sent on can have another `joined` or `offset_ms` than it had.
- Each service gets at most four calls at once. A failed call is tried again after 0.25 to 0.5 s, which
  grows to at most 30 s while calls keep failing. Retry-After stops all new calls to that service, for
  up to ten minutes, or until a restart. Passages may arrive in any order.

### State from earlier builds
- Builds that didn't record each start's offsets can't read today's state. For an hour, they're taken to
  have run with no offsets, and with those that their remembered bills' tags and plates had. All the
  readings that they had sent on and still held count as moved.
- A bill of theirs that's still dated ahead is remembered for that much longer, unless they had forgotten
  it. So if a lane was over an hour fast, vehicles are `too_old` until those bills' dates have passed.
- A bill from before `--offset` moves with the offset of any sensor that may have read a tag or a plate
  at its time.
- Passages with short ids keep them. A line is a repeat if such a build had seen its sensor's number, and
  it's dated no later than that sensor's newest time. If that was far in the future, rename the sensor.
- Those builds kept no bills, so their trips are `seen_twice` or `too_old`, and are in no `earlier_bills`.
  One that they had forgotten can be billed again if it's dated in the future, or after what they had open.
