# Gantry passage correlator
A toll gantry sees each vehicle three ways. A radio reader hears its windshield tag, a camera reads
its plate, and a road sensor counts its axles. Each of those reports is a *reading*. This worker
joins the readings into *passages*, one for each vehicle. It sends the clear passages to a billing
service, and the doubtful ones to a review service, where a person decides.

## Running it
These commands build the worker, and run it on sample readings against stand-ins for both services:

    stet build
    python3 -u demo/services.py &
    export BILLING_URL=http://127.0.0.1:8080 BILLING_TOKEN=demo
    export REVIEW_URL=http://127.0.0.1:8080 REVIEW_TOKEN=demo
    tmp/main --gantry m7 --streams demo/streams --state tmp/demo --window 5s

After about five seconds the stand-ins print these lines, in any order, among the worker's own log.
Two vehicles are billed. A tag falls midway between two axle counts, so those three go to review.

    bill   m7.road.1.axles.1.1803891600050000: AB123, 2 axles
    bill   m7.road.2.axles.2.1803891600100000: CD456, 5 axles
    review m7.radio.2.tag.1.1803891605250000: ambiguous, 2 candidate(s)
    review m7.road.3.axles.1.1803891605000000: ambiguous, 1 candidate(s)
    review m7.road.4.axles.1.1803891605500000: ambiguous, 1 candidate(s)

The worker runs until you press Ctrl-C, or it gets SIGTERM or SIGHUP. It then saves its unfinished work
in the `--state` folder and exits with 0, and the next start carries on from there. So delete tmp/demo
to see the example again. The worker exits with 1 if it can't read its streams or save, and with 2 for
a bad option or setting. A service's URL has to be https, unless it's on the same machine.

## The streams
The worker follows every `.jsonl` file in the `--streams` folder. Each line is one reading:

    {"kind":"tag","sensor":"radio","seq":1,"lane":1,"at":"2027-03-01T09:00:00.000Z","tag":"T-88","plate":"AB 123"}
    {"kind":"plate","sensor":"camera","seq":1,"lane":1,"at":"2027-03-01T09:00:00.090Z","plate":"AB123","confidence":97}
    {"kind":"axles","sensor":"road","seq":1,"lane":1,"at":"2027-03-01T09:00:00.050Z","axles":2}

A tag carries the plate that it's registered to, and each sensor numbers its readings in `seq`. A line
is dropped as a *repeat* if an earlier one had the same sensor, `seq`, kind, lane and time. A line that
isn't a valid reading is logged and skipped. To rotate a file, give it another name that ends in
`.jsonl`, and delete it once the worker has read it.

## How readings are matched
The tags and camera readings that name one plate, in one lane at one moment, are a *sighting*. An axle
count *fits* a sighting if it's within the *tolerance* of all of its readings. That's 400 ms, unless
you give `--tolerance`. Sightings and counts are only paired if there's exactly one way to do so, and
no other count in the lane is nearer to one of a sighting's readings. Otherwise each is a passage of its
own, and its review lists what it could belong with as *candidates*.

A passage stays *open* for more evidence until its *window* has passed since its first reading arrived.
That's 30 s, unless you give `--window`. The passage then closes. It's billed if nothing casts doubt on
it, and it has an axle count, and a tag or a confident camera reading. A camera reading is *confident*
if its confidence is 90 or more, and otherwise *unsure*.

Readings of one plate or tag within 10 s, in any lanes, are one *trip*, which is only billed once. To
see to that, the worker *remembers* each bill for an hour of running. After that the bill is
*forgotten*, and only its time is kept. The worker also *holds* a closed passage's readings for about
five minutes, and matches later ones against them.

A review has one of these reasons:

| Reason | Meaning |
|-|-|
| `ambiguous` | It could belong with any of its candidates. |
| `late` | The rest of the vehicle's readings have already been sent on. |
| `seen_twice` | Its trip is also in another passage. |
| `unidentified` | There's no tag or plate. |
| `no_axle_count` | There's no axle count. |
| `two_tags` | The vehicle showed two different tags. |
| `too_old` | It would be billed, but it's from the time of a forgotten bill. |
| `unsure_plate` | There's no tag, and the camera wasn't confident. Or the plate has no letter or digit of any alphabet, or has a `?`, a `*` or a control character. |
| `odd_axle_count` | It would be billed, but its count isn't from 2 to 20. |
| `refused` | Billing won't charge it. |

## Options
These are off by default, and you can change them at any start. Open readings then go by the new
setting, and closed passages don't change. NOTES.md has their exact rules.

**`--settle 2s`** bills a clear passage that has all three readings 2 s after the last of them arrived.
That's only safe if no reading is ever later than that.

**`--join-strays`** joins two kinds of *stray* reading to their vehicles. An *echo* is a tag that was
heard in the lane next to its vehicle's. A *misread* is an unsure camera reading that got a tagged
vehicle's plate slightly wrong, or couldn't read it. Of 7,000 made-up vehicles, with 5% of plates misread
and 3% of tags echoed, the option left 43 unbilled in place of 671.

**`--offset SENSOR=AMOUNT`** makes up for a clock that's off. The amount, or *offset*, is added to the
time of each of that sensor's readings, and all matching goes by that *corrected time*. For a camera
that's 500 ms fast and a road sensor that's 18 s slow, give `--offset camera=-500ms --offset road=18s`.
Changing an offset also *moves* the readings that have been sent on and are still held. Vehicles near
those go to review, for about five minutes.

## The services
Each call is a JSON `POST` with a bearer token, and has the passage's `id` as its `Idempotency-Key`.
Both bodies have `id`, `gantry`, `lane`, `at` and `readings`, where `at` is a corrected time.

- `BILLING_URL/bills` also gets `axles`, `plate`, and `tag` if there was one.
- `REVIEW_URL/reviews` also gets `reason`, `candidates`, `candidate_count` and `earlier_bills`. A
  candidate has its `readings`, and a `score` that falls from 100 at the same instant to 0 at the
  tolerance. Only the 20 with the highest scores are listed, and `candidate_count` counts the rest too.
  `earlier_bills` has the sorted ids of the other remembered bills, whatever billing answered, that
  share a trip with a reading in the review or its listed candidates.

Every reading is listed as its sensor gave it. A joined one also has `"joined":"echo"` or
`"joined":"misread"`, and one whose offset isn't zero has `offset_ms`.

A 2xx means that the passage was taken. A 422 from billing means that it wasn't charged and won't be,
so it goes to review. After any other answer, or none for 5 s, it's sent again, for as long as it takes.
**A service has to act on each key only once, and give a repeat the same answer.** Billing has to keep
its keys for good, as a passage may be sent again days later.

## Upgrading
The worker opens state that any earlier build saved. NOTES.md says what it presumes of such state, and
which builds can't read it again. The oldest builds made *short ids*, such as `m7.road.1`. Don't start with
an empty state folder on lines that those billed, or the vehicles will be billed again under new ids.

## What's proved, and what's only tested
`stet prove` checks the proofs, and `stet test --scripts` runs the tests. The numbers below are those of
the rules in NOTES.md.

The proofs are about the readings that the worker holds when a passage closes, by their corrected times
and with strays joined. They aren't about what really passed, so a reading that's lost, late or wrongly
dated can still lead to a wrong bill. They take the worker's word for how much time has passed, and
don't rule out a crash.

These are proved:
- **Each reading is in one passage (1).** No reading is taken in twice. It stays open until it goes into
  exactly one passage, which is queued for sending. A check for due passages leaves none open past its window.
- **No trip is billed twice (2).** Two readings of one trip are never in two bills, however late the
  second comes. A bill guards its trip both by the offsets that it had and by today's. It also does by
  an earlier start's offsets, while the bill and the end of that run are under an hour old. For a bill
  from a build that had no offsets, this is only proved at the time that it had.
- **Each passage has its own id (2, 5).** No two passages that are saved for sending share one, and every
  attempt has it as its key.
- **Nobody is charged on a guess (3).** If a sighting fits the count in another passage, neither is billed,
  unless each has a sighting and a count and they couldn't swap counts. Each review lists the other, unless
  its list is full. Nobody is billed for a count if another in the lane is nearer to one of their readings.
  A sighting only gets a count if it gets the same one however it and the others that fit are paired.
- **A passage waits out its window (3).** The exception is a bill with a tag, a plate and a count that
  have each waited for `--settle`, and no joined reading.
- **A passage is one vehicle (4).** It has one lane, and at most one plate and one count. A bill charges
  for its own count, which is from 2 to 20. Its other readings fit that count, and name the plate that it
  charges. That plate has a letter or a digit, and no `?`, `*` or control character. If the bill has tags,
  they're all the one that it charges.
- **No passage is dropped unanswered (5).** It's saved before it's sent, and kept until a 2xx or billing's
  422. One that billing refused becomes a review.
- **A misread never decides who pays (6).** Every bill has a tag or a confident camera reading, and each of
  those really gave the plate that it charges. Joining changes nothing that a sensor said, and nothing is
  joined without `--join-strays`.
- **A stray has only one vehicle (6).** A tag is joined just when it's an echo. A misread shares a count
  with tags of the plate that it's given, neither fits another count, and no third sighting fits theirs.
- **Moved readings only cast doubt (8).** In a matching that has none of them, each bill's readings are
  still paired, with no candidate and no other sighting of their trip.

Two things are checked as the worker runs. The state file is tested for what the proofs rely on when it's
read, and every reading that's joined as a misread is checked to be an unsure one from a camera.

All the rest is only tested, including these:
- A clear vehicle does get a bill, and a new reading isn't dropped as a repeat.
- A saved passage does get sent, and sent again after a failure or a restart. Each answer reaches the
  saved queue, and a stop saves the unfinished work.
- Offsets that make up for steady errors give what true clocks do (7). That doesn't always hold once a
  clock has jumped or an offset has changed.
- Misreads are found, among the right sightings and with the right tolerance.
- The matching that has no moved readings has all the others. A vehicle that's billed would also be
  billed without just some of the moved ones.
- The worker records its offsets at each start, forgets bills and offsets on time, finds what's
  `too_old`, and upgrades old state as NOTES.md says.
- It follows the files, reads the options, tells when two spellings are one plate, and waits for gaps in
  a sensor's numbers. Each call has the right body, with its reason, its candidates and its `earlier_bills`.
- The parts together lose no reading and bill nothing twice. The whole program is run through simulated
  outages, lost replies, kills, power cuts and disk failures. The scripts in test/ run the built one on
  made-up traffic, and compare its bills with the vehicles that passed.

## Limits
**A bill can have a neighbor's axle count.** It still names a vehicle that passed. This can happen in these ways:
- Among tailgaters, one's count is lost and so are another's tag and plate, so the rest looks like one
  vehicle fewer. That happened to 4 bills in 300,000 made-up vehicles. It's the same if those readings
  come after the window, or after `--settle` with no gap in a sensor's numbers to give them away.
- One of a vehicle's readings is too far from its own count, and none is nearer to that than to the neighbor's.
- With `--join-strays`, a tailgater with no tag has an unsure plate that's illegible or nearly the same as
  a tag's. It's taken for a misread if the tagged vehicle's count and plate are lost or late, or if the
  tag is only heard in the tailgater's lane and its own lane's camera misses it.
- With `--join-strays`, a camera confidently names a plate from the next lane, whose own camera misses it.
  The tag is then taken for an echo, and its own count is left for a tailgater.

**A trip can be charged twice.**
- A trip that has gone to review can still be billed, if its other readings come over five minutes later.
- After a clock jumps, a new offset misdates that sensor's readings from before the jump, if they're still
  open or come late. They can pair with another vehicle's. If their trip's bill had only other sensors'
  readings, it can be billed again once it's forgotten, or the old offsets have been gone for an hour.

**A reading can be lost.**
- After an hour of running, the worker only keeps which numbers a sensor used on each day (UTC), and the
  periods in which it reported each kind in each lane, with gaps of up to 30 minutes filled in. A new line
  that fits both is dropped as a repeat, and the log says how many were.
- A line that's cut short takes the next one with it, if its sensor writes on with no newline.
- A file is known by its name and the last 4 KB that were read from it. If it's edited further back, or
  replaced by one with those bytes in the same place, rename it to have it read again.

**A clear vehicle can go to review.**
- Forgotten bills are kept as periods too, and a passage within 10 s and the tolerance of one is `too_old`.
  So a lane that's over an hour behind the others mostly goes to review. A lane whose clock stays over a
  day ahead of the machine's comes to hold up every lane.
- If a radio's or a camera's offset goes up by more than an hour, its forgotten bills come to cover the
  present. Every lane is then `too_old`, for up to as long as its clock went back. A jump of just an hour
  can do that if `--settle` or `--window` is about 10 s or less.
- An upgrade from short ids, with a slow camera's offset, makes vehicles `too_old` for as long as the
  camera is slow.
- When an offset changes, the worker can't tell whether the clock was off all along. So a vehicle is
  `seen_twice` if it really passes again within 10 s of its bill by any offsets of the last hour.

**A review can mislead.**
- A `late` review scores the rest of its vehicle as 100, however far away that is.
- A `seen_twice` review may not list or count every other sighting.
- Two vehicles' unreadable plates that are spelled alike can share one review.

**The worker can be slow, or its state large or damaged.**
- After a restart, bills that billing keeps rejecting can hold up new ones for minutes.
- A backlog is kept in memory. One of 100,000 vehicles took about 420 MB, and about a minute to clear.
- If a lane's sensors all give the same time, every vehicle fits every count, and the work grows with the
  square of their number. A backlog of 10,000 such vehicles took 351 MB, and delayed every lane for 36 s.
  If many of them also have one plate, each review lists all of that plate's readings.
- The state file is written whole. It has about 310 bytes for each remembered bill, or twice that with
  offsets of 10 s or more. It also keeps a few dozen bytes for each day of each sensor, each gap between
  periods, and each number that never comes.
- The state file has no checksum, so damage that leaves it well formed, such as a changed letter in a
  plate, is billed as it stands.
