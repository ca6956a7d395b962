# Reviews

## 2027-01-07, after `--offset` (8a70753)
Times are those in the lines, in milliseconds from 09:00:00, and the rest is as in the ticket's cases.

**Tried, with no fault found.** The built worker was given 31 forms of `--offset`, dates from the year
0 to 9999, the largest lanes and numbers, odd text, links, a pipe, a state file cut short, and
redirects and broken replies from billing. On made-up traffic of up to 100,000 vehicles (under a minute,
540 MB), steady offsets gave just what true clocks did. Kills, repeats, rotations and failing services,
with new offsets at each start, lost no reading and changed no passage. The build before `--offset` gave
the same answers on 3,000 vehicles, and its state opened. Runs of hours used the real main on a
simulated clock. State from the builds with short ids wasn't tried.

### Bugs
**1. After a clock jumps and its offset follows, a car is billed for a lorry's axles.**
- Input: with no offset, OLD1's tag, its plate and a count of 2 are at 0, and are billed. The worker is
  stopped, the camera's clock goes back a minute, and the worker starts with `--offset camera=60s`.
  A car then gives a count of 2 at 60,000, CAR's tag at 60,200, and the plate CAR at 200 (truly 60,200).
  A lorry behind it, whose plate is missed, gives a count of 5 at 60,550.
- Right answer: three `ambiguous` reviews and no bill, which is what a true clock gets. CAR fits both
  counts (rule 3), and each reading came with the offset that makes up for its clock (the ticket's
  second "must hold", and rule 9). Rule 2 isn't at stake.
- What it did: it **billed CAR for 5 axles**. The count of 2 was reviewed as `late`, with OLD1's plate
  as its candidate and OLD1's bill in `earlier_bills`. The same happens when a camera that was a
  minute fast is set right, and its `camera=-60s` is dropped.
- Plain traffic suffers too. Of 116 clear cars, 1 to 3 s apart, a true clock billed all. After a jump
  back of 18 s, 5 were `ambiguous`, and after one of 240 s, 41 were.
- NOTES.md's open question allows for needless reviews, but not for a wrong bill. It says that README.md's
  Limits tell when, but those only name readings that are still open or come late, and here none was.

**2. When a tag is heard in three lanes, a review can leave out its vehicle.** This one is minor.
- Input: A's tag is heard in lane 1 at 0, and in lane 3 at 10. Its tag, its plate and a count of 2 are
  in lane 2 at 20. There's no `--join-strays`.
- Right answer: three `seen_twice` reviews, each with the other two as candidates. NOTES.md says that each
  side "lists the others as candidates", and README.md that `candidate_count` "counts them all".
- What it did: the reviews of lanes 1 and 2 each list only lane 3's tag, with a `candidate_count` of 1.
  So lane 1's reviewer isn't shown the car, nor told that anything is left out.

### Known gaps, for the owner to decide
README.md or NOTES.md names each of these, and each was seen. The first three also fall short of the
ticket's "must hold" for offsets.
1. **A reboot that sets a clock back over an hour loses readings, even with the right offset.** After 130
   minutes of traffic, the road sensor counts from 1 again, 62 minutes slow, with `road=3720s`. Its next
   ten counts were all dropped as repeats, with a line in the log, and their cars were `no_axle_count`.
   With a true clock, or one just an hour slow, all ten were billed.
2. **A late offset can bill one trip twice.** A's tag, its plate and a count of 2 at 0 are still open at
   a restart with `radio=60s`. Another vehicle gives only a count of 5, at 60,000. AB123 was billed for 2
   axles and again for 5. So it was if the plate and count had been billed, and the tag came late.
3. **An offset of over an hour can stop billing.** All three clocks had always been two hours fast, and
   every car was billed. Once `-7200s` was given for each, the next two hours' cars were all `too_old`.
   So were all ten cars after the camera went back two hours and got `camera=7200s`.
4. **A car can get its neighbor's count.** It was billed for 5 axles when its own count and the lorry's
   plate were lost, when its count came after `--settle`, and in each of the three ways that README.md
   gives for `--join-strays`.
5. **A trip that has gone to review can still be billed.** A's plate was reviewed as `no_axle_count`.
   Its tag and count came ten minutes later, and were billed. Review isn't told, so may charge it too.
6. **A line that's cut short takes the next one with it,** if the sensor writes on with no newline. The
   log has one skipped line. A rotated file's last line is never read if it has no newline, and an edit
   far back in a file is never seen. Neither is logged.

Earlier tickets accepted these, which are as README.md says: a changed letter in the state file is
billed, a lane that's over an hour behind is `too_old`, and its reused numbers are dropped as repeats.
