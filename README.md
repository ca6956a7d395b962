# Gantry passage correlator
A worker that joins a toll gantry's tag, plate and axle readings into passages, one for each vehicle.
It sends clear passages to a billing service, and doubtful ones to manual review.

## Running it
Build it with `stet build`. This runs it on the sample streams, against stand-in services:

    python3 demo/services.py &
    export BILLING_URL=http://127.0.0.1:8080 BILLING_TOKEN=demo
    export REVIEW_URL=http://127.0.0.1:8080 REVIEW_TOKEN=demo
    tmp/main --gantry m7 --streams demo/streams --state tmp/demo --window 5s

Within six seconds it bills two vehicles, and sends a tag and the two axle counts that it could
belong with to review. Ctrl-C or SIGTERM saves the unfinished work and exits with 0, and the next
start with the same `--state` carries on. It exits with 1 if it can't read its streams or save, and
with 2 for a bad option or setting. A URL has to be https, unless it's on this machine.

## The streams
The worker follows every `.jsonl` file in the `--streams` folder, and ignores folders. A pipe, a link
that leads out of the folder or an unreadable file with such a name may hold readings, so it stops the
worker with 1. Each line is one reading:

    {"kind":"tag","sensor":"radio","seq":1,"lane":1,"at":"2027-03-01T09:00:00.000Z","tag":"T-88","plate":"AB 123"}
    {"kind":"plate","sensor":"camera","seq":1,"lane":1,"at":"2027-03-01T09:00:00.090Z","plate":"AB123","confidence":97}
    {"kind":"axles","sensor":"road","seq":1,"lane":1,"at":"2027-03-01T09:00:00.050Z","axles":2}

A tag carries the plate that it's registered to. Each sensor counts its readings in `seq`. A line is
a repeat, and is dropped, if an earlier one had the same sensor, `seq`, kind, lane and time. So a
sensor may reboot and count again, or share its name (see Limits). To rotate a file, give it another
name that ends in `.jsonl`, and delete it once the worker has read it.

A line that isn't a valid reading is logged and skipped, and its vehicle is judged without it. That
includes a count of 0, and a blank plate, which is one with nothing but spaces and hyphens.

## How readings are matched
Tags and camera readings that name one plate, in one lane at one moment, are one vehicle. An axle
count fits that vehicle if it's within `--tolerance` (400 ms) of all of them. Where several fit, being
nearer settles nothing. They're paired only if there's exactly one way to give each vehicle a count.

Being nearer does cast doubt. A vehicle isn't given a count if another in its lane, open or sent on, is
nearer to one of its tags or camera readings. A tie casts no doubt. The vehicle is then unresolved, and
so are its rivals for either count. Its review lists the nearer count, even if that doesn't fit.

A passage waits for more evidence until `--window` (30 s) has passed since its first reading arrived.
Then it's billed if it's clear, and has an axle count, and a tag or a plate with a confidence of 90 or
more. Otherwise it's reviewed:

| Reason | Meaning |
|-|-|
| `ambiguous` | It could belong with any of its candidates. |
| `late` | The rest of the vehicle's readings have already been sent on. |
| `seen_twice` | Its plate or tag was also seen or billed within 10 s, in any lane. |
| `unidentified` | There's no tag or plate. |
| `no_axle_count` | There's no axle count. |
| `two_tags` | The vehicle showed two different tags. |
| `too_old` | It would be billed, but it's from the time of a bill that's been forgotten. |
| `unsure_plate` | There's no tag, and the camera wasn't confident. Or the plate has no letter or digit of any alphabet, or has a `?`, a `*` or a control character. |
| `odd_axle_count` | It would be billed, but its count isn't from 2 to 20. |
| `refused` | Billing won't charge it. |

A bill is remembered for an hour of running. If its `at` is up to a day ahead of the machine's own clock
when it's made, it's remembered for that much longer. So a lane whose clocks are fast doesn't make the
other lanes' vehicles `too_old`.

With `--settle 2s`, a clear passage with all three readings is billed 2 s after the last of them
arrived, unless a gap in one of its sensors' numbers shows that a reading is still on its way. That's
only safe if no reading is ever later than that (see Limits), so it's off by default.

## Joining strays
One wrong character from the camera makes three cases of one car, and a tag that the next lane hears
holds up two cars. `--join-strays` joins such readings to their vehicles. Of 7,000 made-up vehicles,
with 5% of plates misread and 3% of tags heard next door, it left 43 unbilled in place of 671. It can
give a vehicle its neighbor's count (see Limits), and it's off by default.

Plates are compared in their plain spelling. A *sighting* is the tags and camera readings that name
one plate, in one lane at one moment.

**Echoes.** Take the camera readings, in any lane, that name a tag's plate within twice the tolerance
of it. The tag is an echo if they're all in one lane, that lane's number differs from the tag's by 1,
and one of them has a confidence of 90 or more. It then counts as heard in the camera's lane, and is
nobody's rival in its own.

**Misreads.** Once the echoes have moved, a sighting is a misread if all of this holds:
- It has only camera readings, each with a confidence under 90.
- It fits exactly one axle count. Just one other sighting fits that count, and that one has only tags,
  and fits no other count.
- Its plate has no letter or digit, or matches the tags' with at most one character (a code point)
  changed, added or dropped. A `?` from the camera matches any one character for free.

It then counts as naming the tags' plate, and the plate that it spelled holds up nobody.

The passage is judged as any other, by the lane and plate that its readings count as having, but it
waits out its window even with `--settle`. Readings that have been sent on, and are still matched
against, take part too, so a stray that comes after its vehicle's bill is `late`. The option may be
turned on or off at any start. Open readings go by the new setting, and closed passages don't change.

## A sensor whose clock is off
`--offset SENSOR=AMOUNT` adds the amount to the time of each of that sensor's readings, of any kind and
in any lane. For a camera that's 500 ms fast and a road sensor that's 18 s slow, give:

    --offset camera=-500ms --offset road=+18s

The amount is a whole number with an optional sign, followed by `ms` or `s`, and is at most 86,400 s
either way. A sensor may be named once. Its name is matched exactly, and need never turn up in the
streams. If it begins with a hyphen, write `--offset=-cam=1s`.

Readings are matched by these corrected times: for sightings, counts, scores, strays and the 10 s of
`seen_twice`. A passage's `at` is a corrected time too. Windows and `--settle` run as before.

Offsets may be added, adjusted or dropped at any start. Open readings go by the new ones, and so do
those that have been sent on and are still matched against. Closed passages are sent unchanged. So that
its trip isn't billed again, a bill counts both at the time that it had and at the one that it would
have now (see Limits).

Two readings of one plate or tag are also one trip if they're within 10 s by any start's offsets that
were in force in the last hour of running. A start that had none counts too. That holds for
`seen_twice` and `earlier_bills`, and makes nothing `too_old`.

A reading that has been sent on, and that a new offset has moved, may only cast doubt. A vehicle is
`ambiguous` if it wouldn't be billed, for the same count, without such readings. It also is if one is in
its lane, and linked to it by readings that are at most twice the tolerance apart. So some vehicles are
reviewed needlessly while those readings are matched against, which is for about five minutes.

## The services
Each call is a JSON `POST` with a bearer token, and has the passage's `id` as its `Idempotency-Key`.
Both bodies have `id`, `gantry`, `lane`, `at` and `readings`.

- `BILLING_URL/bills` also gets `axles`, `plate`, and `tag` if there was one.
- `REVIEW_URL/reviews` also gets `reason`, `candidates`, `candidate_count` and `earlier_bills`. A
  candidate has its `readings`, and a `score` that falls from 100 at the same instant to 0 at the
  tolerance. Only the 20 with the highest scores are listed, and `candidate_count` counts them all.
  `earlier_bills` has the sorted ids of the other remembered bills, whatever billing answered, that
  share a plate or tag, within 10 s, with a reading in the review or its listed candidates.

A joined reading is listed with the lane and plate that its sensor gave, and `"joined":"echo"` or
`"joined":"misread"`, among candidates too. No other reading has that member. A passage's `lane` is the
one that its readings count as having, while ids and repeats go by a reading as it came.

A reading is always listed with the `at` that its sensor gave. If its offset isn't zero it also has
`offset_ms`, the amount in milliseconds, among candidates too. An `offset_ms` in a stream is ignored.

A 2xx means that the passage was taken. A 422 from billing means that it wasn't charged and won't be,
and it goes to review. After anything else, or 5 s with no answer, it's sent again, for as long as it
takes. **A service has to act on each key only once, and give a repeat the same answer.** Billing
keeps its keys for good, as a passage may be sent again days later.

## What's proved, and what's tested
The numbers are those of the rules in NOTES.md. For all of the proofs:
- They're about the readings that the worker holds when a passage closes, and not about what really
  passed. They go by plain spellings, corrected times, and the lane and plate that a joined stray counts
  as having. So a reading that's lost, late or wrongly dated can still lead to a wrong bill (see Limits).
- They show that a bill follows the rules, but not that a clear vehicle gets one. That's only tested.
- They take the worker's word for how much time has passed, and they don't rule out a panic.

Proved:
- **One passage for each reading (1).** No reading is taken in twice. Once it's taken in, it stays open
  until it goes into exactly one passage, which is queued for sending. A check for due passages leaves
  none open past its window. That a new reading isn't dropped as a repeat is only tested (see Limits).
- **One bill for each trip (2).** Two readings of one plate or tag, within 10 s in any lanes, are never
  in two bills, however late the second comes. A bill has every such reading that the worker still
  holds. A reading is held for five minutes after its passage closes, and then while any that arrived
  in that time is open.
- **Changing an offset (2).** A passage closes with its sensors' current offsets, and keeps the times
  that they gave. An earlier bill guards its 10 s both by the offsets that it had and by the current
  ones. So if one sensor gave a plate or tag twice within 10 s, by its own clock, no change of offsets
  puts those in two bills. Whichever sensors gave them, two that are within 10 s by an earlier start's
  offsets aren't in two bills either, while that start's end and the first bill are under an hour old
  (see Limits). That each start records its offsets is only tested.
- **Moved readings only cast doubt (8).** If an offset has moved readings that were sent on, then in
  a matching that has none of those, each bill's readings are still one group, with no rival and no other
  sighting of its trip. That this matching has all the other readings is only tested. So are leaving out
  just some of the moved ones, and that the reason is `ambiguous`.
- **One id for each passage (2, 5).** An id names a reading that's in no other passage, and no two
  passages that are saved for sending share one. Every attempt has the passage's id as its key.
- **No guessing (3).** If a tag or plate fits the count in another group of readings, neither group is
  billed, unless each has a plate and a count and they couldn't swap counts. Each one's review lists the
  other, unless its list of 20 is full. A vehicle is only given a count if it gets the same one however
  it and its rivals are paired.
- **No nearer count (3).** Nobody is billed for a count if the worker holds another in that lane that's
  nearer to one of their tags or camera readings. That the review lists that count is only tested.
- **Waiting (3).** A passage only closes once its first reading has waited out the window. The exception
  is a bill with a tag, a plate and a count that have each waited for `--settle`, and no joined reading.
- **One vehicle in each passage (4).** It has one lane, at most one plate and at most one axle count.
  A bill charges for its own count, which is from 2 to 20. Its other readings are within the tolerance
  of that count, and name the plate that it charges. That plate has a letter or a digit, and no `?`,
  `*` or control character. If it has tags, they're all the one that it charges.
- **A misread never decides who pays (6).** Every bill has a tag or a confident camera reading, and each
  of those really gave the plate that it charges. Joining changes nothing that a sensor said, and
  without `--join-strays` no passage closes with a joined reading.
- **A stray has only one vehicle (6).** A tag is joined just when the rule for echoes says so. A sighting
  is only taken for a misread if it shares a count with tags of the plate that it's given, neither fits
  another count, and no third sighting fits theirs. That the right sightings and tolerance reach this
  step is only tested.
- **No passage is dropped unanswered (5).** It's saved before it's sent. It only counts as answered
  after a 2xx, or billing's 422, and is kept until then. One that billing refused becomes a review.
  That it does get sent, and sent again after a failure or a restart, is only tested. So are passing
  each answer from the call to the saved queue, and the last save at a stop.

For a bill that a build from before `--offset` saved, it's proved that its trip is never billed again at
the time that it had. That it also moves with an offset rests on finding its sensors, which is only tested.
So is all that's presumed of a bill from a build with short ids, and that has a gap (see below).

Checked at run time: when the state file is read, it's tested for what those proofs rely on, such as
that no id is used twice. One that fails is reported as damaged. That only an unsure camera reading is
joined as a misread is also checked on every call.

Only tested:
- That bills and offsets are forgotten on time, how much longer a bill that's dated ahead is remembered,
  when a passage is `too_old`, and what an upgrade presumes.
- That clear vehicles are grouped, paired and billed, and not sent to review needlessly. The pairing is
  compared with a model that tries every way.
- That misreads are found, and which plates are alike enough, both against a slow model. That the
  option reaches the matching, and that the calls show `joined`. test/strays.py runs the built program
  on traffic with strays, whose truth is known.
- That offsets which make up for steady errors give what true clocks do (7), on generated traffic and
  in test/strays.py. That doesn't always hold once a clock has jumped or an offset has changed. That
  `--offset` reaches the matching, and that the calls show `offset_ms`.
- That bills have the right axles in fog, when tags are heard again, and after a clock jumps.
  test/neighbors.py runs the built program on such traffic, whose truth is known.
- Waiting for a gap in a sensor's numbers, and that bills have the right axles when readings straggle.
  Without `--settle`, that's tested however they're numbered, if none is lost or later than the window.
- Following the files, reading their lines, the plain spelling of plates, the options, keeping time,
  the candidates' scores, which 20 are listed, `candidate_count`, `earlier_bills`, the calls' bodies,
  the retries, and carrying on after a stop.
- That the parts together lose no reading and bill nothing twice. The whole program is run against
  fake services through simulated outages, lost replies, kills, power cuts and disk failures, and
  test/traffic.py runs the built one on traffic whose truth is known, with lost and late readings.

## Limits
- A reading is remembered for an hour of running. After that, the worker only keeps which numbers its
  sensor used on that day (UTC), and the periods in which that sensor reported its kind in its lane,
  where gaps of up to 30 minutes are filled in. **A line that fits both is dropped as a repeat,** and
  the log says how many were. So a new reading is lost if its sensor's name has used its number on the
  same day, and it's dated among readings that came over an hour before it. What's kept grows by a few
  dozen bytes for each day of each sensor, each longer gap, and each number that never comes.
- Among tailgaters, if one's axle count is lost and so are another's tag and plate, the rest looks
  like one vehicle fewer, and a bill can have its neighbor's axle count. That happened to 4 bills in
  300,000 made-up vehicles. Each still named a vehicle that had passed, once. A number that never
  comes sends nothing to review, even if it was such a count.
- The same can happen if those readings come after the window. With `--settle`, it can happen if they
  come after that, and no gap in the numbers gives them away. There's none if a late reading is its
  sensor's newest, or if readings are numbered as they're sent and not as they're made.
- A nearer count only shows up a wrong one if some reading is nearer to the vehicle's own. If they're
  all as near to a neighbor's, and one is too far from its own count, the vehicle can get the neighbor's.
- With `--join-strays`, a vehicle can also get its neighbor's count in these ways. Each bill still names
  a plate that a tag or a confident camera gave, and shows what the sensors said.
  - A tagged vehicle's count and plate are lost or late, and a tailgater with no tag has a plate that's
    read unsurely, as nothing legible or as nearly the same. That's taken for a misread.
  - A tag is heard only in the next lane, and its own lane's camera misses its plate, so it's no echo.
    If the vehicle there has no tag and such a plate, the tag gets that vehicle's count.
  - A camera confidently names a plate from the next lane, whose own camera misses it. The tag is taken
    for an echo, and can get a count in the wrong lane. Its own count is left for a tailgater.
- Once a bill is forgotten, only its time is kept, in periods where gaps of up to 30 minutes are filled
  in. A passage with a reading within 10 s and the tolerance of such a period is `too_old`. So a lane
  that's over an hour behind the others mostly goes to review. One wrongly dated bill only holds up the
  vehicles that pass that close to its date. But if a lane's clock stays over a day ahead of the
  machine's, its bills come to cover the present, and hold up every lane.
- When an offset changes, the worker can't tell whether the clock was off all along or has just moved.
  So a vehicle is `seen_twice` if it really passes again within 10 s of its earlier bill by the new
  offsets, or by any of the last hour.
- If the offset of a radio or camera that has had bills goes up by more than an hour, because its clock
  went back that far, its forgotten bills come to cover the present. Every lane's bills are then
  `too_old`, for up to as long as the clock went back. A jump of just an hour doesn't do that at the
  default window, but can if `--settle` or `--window` is about 10 s or less.
- An offset is for all of a sensor's readings. After its clock jumps, those from before the jump that
  are still open, or come late, are wrongly dated by the new offset. They can pair with another vehicle's,
  and don't count as moved. If their trip's bill had only other sensors' readings, it can be billed
  again once the old offsets have been gone for an hour. So it can once that bill is forgotten, since
  old offsets make nothing `too_old`.
- A file is known by its name and the last 4 KB that were read from it. If it's edited further back,
  or replaced by one with those bytes in the same place, rename it to have it read again.
- The state file has no checksum, so damage that leaves it well formed, such as a changed letter in a
  plate, is billed as it stands. It's written whole, and has about 310 bytes for each vehicle of the
  last hour, or about twice that if its sensors have offsets of 10 s or more. A lane that's fast adds
  its vehicles for as long as it's ahead, unless offsets make up for that.
- A backlog is held in memory. One of 100,000 vehicles took about 420 MB, and was cleared in about a
  minute, with `--join-strays` or without.
- If a lane's sensors all give the same time, every vehicle fits every count. A backlog of 2,000 such
  vehicles took 74 MB and 5 s, and 10,000 took 351 MB and 36 s, or a second more with `--join-strays`.
  The time grows with the square, and delays the other lanes. If many of them also have one plate, each
  review lists all of its readings.
- A line that's cut short takes the next one with it, if its sensor writes on with no newline.
- A trip that has gone to review can still be billed, if its other readings come over five minutes later.
- Two vehicles' unreadable plates that are spelled alike can share one review.
- A `late` review scores the rest of its vehicle as 100, however far away that is.
- A `seen_twice` review may not list or count every other sighting.
- After a restart, bills that billing keeps rejecting can hold up new ones for minutes.
- An upgrade from short ids, with a slow camera's offset, makes vehicles `too_old` for as long as the
  camera is slow.

## Upgrading
State from earlier builds still opens. Those builds can't read state that this one has saved.
- They didn't record each start's offsets. So for an hour, they're taken to have run with none, and with
  those that their remembered bills' tags and plates had. Any others that they had guard no trip.
- They didn't keep the offset that a reading was sent on with, so all that they still held count as moved.
- A bill of theirs that's still dated ahead is remembered for that much longer, unless they had forgotten
  it. So if a lane was over an hour fast, vehicles are `too_old` until those bills' dates have passed.
- Those from before `--offset` didn't keep which sensors a bill came from, so it moves with the offset
  of any sensor that may have read a tag or a plate at its time.

## Upgrading from short ids
Earlier builds made ids such as `m7.road.1`. Their state is read, and its passages keep their ids, but
they can't read it again afterwards.
- They kept just each sensor's numbers and its newest time. A line with one of those numbers, dated no
  later than that, is dropped as a repeat. If that time was far in the future, rename the sensor.
- They kept no bills, so a trip from before the upgrade is `seen_twice` or `too_old`. A trip that they
  had forgotten can still be billed again if it's dated in the future, or after what they had open.
  Their bills are in no review's `earlier_bills`.
- Don't read lines that they billed with an empty state folder, as those would be billed under new ids.
