# Reviews

## 2027-01-07, after `--offset` (8a70753)
Times are those in the lines, in milliseconds from 09:00:00, and the rest is as in the ticket's cases.

**Tried, with no fault found.** The built worker was given 31 forms of `--offset`, dates from the year
0 to 9999, the largest lanes and numbers, odd text, links, a pipe, a state file cut short, and
redirects and broken replies from billing. On made-up traffic of up to 100,000 vehicles (under a minute,
540 MB), steady offsets gave just what true clocks did. Kills, repeats, rotations and failing services,
with new offsets at each start, lost no reading and changed no passage. The build before `--offset` gave
the same answers on 3,000 vehicles, and its state opened. Runs of hours used the real main on a
simulated clock. State from the builds with short ids wasn't tried.

### Bugs
**1. After a clock jumps and its offset follows, a car is billed for a lorry's axles.**
- Input: with no offset, OLD1's tag, its plate and a count of 2 are at 0, and are billed. The worker is
  stopped, the camera's clock goes back a minute, and the worker starts with `--offset camera=60s`.
  A car then gives a count of 2 at 60,000, CAR's tag at 60,200, and the plate CAR at 200 (truly 60,200).
  A lorry behind it, whose plate is missed, gives a count of 5 at 60,550.
- Right answer: three `ambiguous` reviews and no bill, which is what a true clock gets. CAR fits both
  counts (rule 3), and each reading came with the offset that makes up for its clock (the ticket's
  second "must hold", and rule 9). Rule 2 isn't at stake.
- What it did: it **billed CAR for 5 axles**. The count of 2 was reviewed as `late`, with OLD1's plate
  as its candidate and OLD1's bill in `earlier_bills`. The same happens when a camera that was a
  minute fast is set right, and its `camera=-60s` is dropped.
- Plain traffic suffers too. Of 116 clear cars, 1 to 3 s apart, a true clock billed all. After a jump
  back of 18 s, 5 were `ambiguous`, and after one of 240 s, 41 were.
- NOTES.md's open question allows for needless reviews, but not for a wrong bill. It says that README.md's
  Limits tell when, but those only name readings that are still open or come late, and here none was.

**2. When a tag is heard in three lanes, a review can leave out its vehicle.** This one is minor.
- Input: A's tag is heard in lane 1 at 0, and in lane 3 at 10. Its tag, its plate and a count of 2 are
  in lane 2 at 20. There's no `--join-strays`.
- Right answer: three `seen_twice` reviews, each with the other two as candidates. NOTES.md says that each
  side "lists the others as candidates", and README.md that `candidate_count` "counts them all".
- What it did: the reviews of lanes 1 and 2 each list only lane 3's tag, with a `candidate_count` of 1.
  So lane 1's reviewer isn't shown the car, nor told that anything is left out.

### Known gaps, for the owner to decide
README.md or NOTES.md names each of these, and each was seen. The first three also fall short of the
ticket's "must hold" for offsets.
1. **A reboot that sets a clock back over an hour loses readings, even with the right offset.** After 130
   minutes of traffic, the road sensor counts from 1 again, 62 minutes slow, with `road=3720s`. Its next
   ten counts were all dropped as repeats, with a line in the log, and their cars were `no_axle_count`.
   With a true clock, or one just an hour slow, all ten were billed.
2. **A late offset can bill one trip twice.** A's tag, its plate and a count of 2 at 0 are still open at
   a restart with `radio=60s`. Another vehicle gives only a count of 5, at 60,000. AB123 was billed for 2
   axles and again for 5. So it was if the plate and count had been billed, and the tag came late.
3. **An offset of over an hour can stop billing.** All three clocks had always been two hours fast, and
   every car was billed. Once `-7200s` was given for each, the next two hours' cars were all `too_old`.
   So were all ten cars after the camera went back two hours and got `camera=7200s`.
4. **A car can get its neighbor's count.** It was billed for 5 axles when its own count and the lorry's
   plate were lost, when its count came after `--settle`, and in each of the three ways that README.md
   gives for `--join-strays`.
5. **A trip that has gone to review can still be billed.** A's plate was reviewed as `no_axle_count`.
   Its tag and count came ten minutes later, and were billed. Review isn't told, so may charge it too.
6. **A line that's cut short takes the next one with it,** if the sensor writes on with no newline. The
   log has one skipped line. A rotated file's last line is never read if it has no newline, and an edit
   far back in a file is never seen. Neither is logged.

Earlier tickets accepted these, which are as README.md says: a changed letter in the state file is
billed, a lane that's over an hour behind is `too_old`, and its reused numbers are dropped as repeats.

## 2027-01-07, a second review of the same code (6d4d2ed)
This one looked where the first didn't. Times and defaults are as above, except that runs with many
vehicles, the upgrades and bug 5 used a window of 1 or 2 s. A *whole* vehicle has a tag, a plate and a
count, all at one time. The made-up traffic has 20,000 vehicles in four lanes, of which 80% have tags
and 5% follow 300 to 500 ms behind another. None of its readings is lost or late.

**Tried, with no fault found.** The built worker was given:
- State that three older builds had really run up, two of them with short ids, holding forgotten,
  recent, unsent and open passages. No trip was billed twice, and unsent bills kept their ids. But see bug 4.
- Streams and state folders replaced while it ran, a link to the streams pointed elsewhere, file names
  that aren't UTF-8, a file copied and emptied, lines written a byte at a time, and 10,000 files.
- Lines with a byte-order mark, CR LF, time zones, nanoseconds, and extra members of 20 MB or 100,000 levels.
- Numbers that wrap, fall, never change or are random, a tag parked for an hour, and an unbroken convoy
  of 10,000. Each took under 20 s.
- URLs with paths and queries, 1xx, chunked and 40 MB replies, a 422 while review was down and then a
  kill, and 14 kills aimed at saves.

### Bugs
**1. When the camera can't read two plates in a row, a car is billed for the lorry ahead.**
- Input: a lorry with no tag gives a count of 5 at 0, and the camera gives "???" at 0 with confidence 10.
  A car behind it gives CAR's tag and a count of 2 at 350, and the camera gives "???" again at 450, with
  confidence 10. Nothing is lost, late or outside the tolerance of its own count.
- Right answer: `ambiguous` reviews and no bill. CAR's tag fits both counts, and two unreadable plates say
  nothing of which is whose (rule 3). That's what happens if the second is spelled "??".
- What it did: it **billed CAR for 5 axles**, though its own count is at the very instant of its tag. The
  count of 2 went to review as `unsure_plate`, in one passage with both vehicles' camera readings (against
  rule 4), and with no candidate or earlier bill to warn the reviewer. It's the same with `--join-strays`,
  and with "UNREAD" at confidence 0.
- On the made-up traffic, 4 bills had the wrong axles when 30% of plates were "???", and 42 when all were,
  as in fog. Without `--join-strays`, that's 42 of only 568 bills. None was wrong when neighbors'
  unreadable plates were spelled differently. README.md's Limits don't name this case.

**2. One more reading of a tag makes two vehicles pay each other's tolls.**
- Input: whole CAR, with 2 axles, is at 0, and whole LORRY, with 5, is at 390. The radio hears CAR's tag
  a second time at 450, under a new `seq`. Or, with `--join-strays`, lane 2 hears it at 450, which is an
  echo by README.md's rule.
- Right answer: `ambiguous` reviews and no bill, as without that reading (rule 3). Each vehicle has a tag
  and a plate at the very instant of its own count, and nothing is lost, late or wrongly dated.
- What it did: it **billed CAR for 5 axles and LORRY for 2**, and sent nothing to review. So it did with no
  second tag, but CAR's plate at 401.
- On the made-up traffic, with 10% of tags heard again 100 to 600 ms after their count, 10 bills had the
  wrong axles. With none heard again, none did.
- This follows README.md's rule that a count has to be within the tolerance of all of a vehicle's
  readings, so the rule itself allows the harm. Its Limits don't name it, even among the three ways
  that `--join-strays` can give a neighbor's count.

**3. After a restart, bills that billing keeps rejecting hold up new ones for minutes.**
- Input: 2,000 whole cars, 2 s apart. Billing answers 400 for every twentieth, each time, and 201 at once
  for the rest, with no Retry-After. Once the 1,900 are billed, the worker is stopped and started again,
  and one new car passes.
- Right answer: the new car is billed within seconds of its window's end, since billing is up. Before the
  restart, with the same 100 bills still failing, a new car took 4 s.
- What it did: the new car's bill was first sent after **441 s**. With 200 failing bills, it still hadn't
  been sent after eight minutes, when the run was ended. Such bills are kept for good, so every restart
  is open to this.

**4. Upgrading from short ids with a slow camera's offset stops billing for as long as it's slow.**
- Input: the camera has always been an hour slow. The build at 3691160 bills a car at 0 by its tag and
  count, runs for five and a half minutes, and bills two more. It's stopped at 360,000, and this build
  starts on its state with `--offset camera=3600s`. New whole cars pass at 400,000, 1,800,000, 3,900,000
  and 4,000,000, with each plate dated an hour earlier. All of these dates are in the past.
- Right answer: four bills, which is what a true clock gets after the same upgrade (rule 9), and what
  state from 37e5bb2 gets with the same offset. README.md only holds back trips from before the upgrade.
- What it did: the first three were `too_old`. Only the last, over an hour after the upgrade, was billed.

**5. A `late` review's candidate scores 100, however far away it is.** This one is minor.
- Input: A's tag and plate at 0 are reviewed as `no_axle_count`. Then a count of 2 at 390 arrives.
- Right answer: its `late` review gives that candidate 3, as an `ambiguous` one does at that distance.
  README.md says that a score "falls from 100 at the same instant to 0 at the tolerance".
- What it did: the score was 100, which tells the reviewer that a bare fit is a perfect one.

### Known gaps, for the owner to decide
There are none to add to the list above.
