# Gantry passage correlator
A worker that joins a toll gantry's tag, plate and axle readings into passages, one for each vehicle.
It sends clear passages to a billing service, and doubtful ones to manual review.

## Running it
Build it with `stet build`. This runs it on the sample streams, against stand-in services:

    python3 demo/services.py &
    export BILLING_URL=http://127.0.0.1:8080 BILLING_TOKEN=demo
    export REVIEW_URL=http://127.0.0.1:8080 REVIEW_TOKEN=demo
    tmp/main --gantry m7 --streams demo/streams --state tmp/demo --window 5s

Within six seconds it bills two vehicles, and sends a tag and the two axle counts that it could
belong with to review. Ctrl-C or SIGTERM saves the unfinished work and exits with 0, and the next
start with the same `--state` carries on. It exits with 1 if it can't read its streams or save, and
with 2 for a bad option or setting. A URL has to be https, unless it's on this machine.

## The streams
The worker follows every `.jsonl` file in the `--streams` folder. Each line is one reading:

    {"kind":"tag","sensor":"radio","seq":1,"lane":1,"at":"2027-03-01T09:00:00.000Z","tag":"T-88","plate":"AB 123"}
    {"kind":"plate","sensor":"camera","seq":1,"lane":1,"at":"2027-03-01T09:00:00.090Z","plate":"AB123","confidence":97}
    {"kind":"axles","sensor":"road","seq":1,"lane":1,"at":"2027-03-01T09:00:00.050Z","axles":2}

A tag carries the plate that it's registered to. Each sensor counts its readings in `seq`, which is
how repeats are known, so **a sensor that restarts its count has to take a new name.** To rotate a
file, give it another name that ends in `.jsonl`, and delete it once the worker has read it.

## How readings are matched
Tags and camera readings that name one plate, in one lane at one moment, are one vehicle. An axle
count fits that vehicle if it's within `--tolerance` (400 ms) of all of them. Where several fit, being
nearer settles nothing. They're paired only if there's exactly one way to give each vehicle a count.

A clear passage with all three readings is billed after `--settle` (2 s). Any other waits for more
evidence until `--window` (30 s) has passed since its first reading arrived. Then it's billed if it
has an axle count, and a tag or a plate with a confidence of 90 or more. Otherwise it's reviewed:

| Reason | Meaning |
|-|-|
| `ambiguous` | It could belong with any of its candidates. |
| `late` | The rest of the vehicle's readings have already been sent on. |
| `seen_twice` | Its plate or tag was also seen within 10 s, in any lane. |
| `unidentified` | There's no tag or plate. |
| `no_axle_count` | There's no axle count. |
| `two_tags` | The vehicle showed two different tags. |
| `unsure_plate` | There's no tag, and the camera wasn't confident. |
| `refused` | Billing won't charge it. |

## The services
Each call is a JSON `POST` with a bearer token, and has the passage's `id` as its `Idempotency-Key`.
Both bodies have `id`, `gantry`, `lane`, `at` and `readings`.

- `BILLING_URL/bills` also gets `axles`, `plate`, and `tag` if there was one.
- `REVIEW_URL/reviews` also gets `reason` and `candidates`. A candidate has its `readings`, and a
  `score` that falls from 100 at the same instant to 0 at the tolerance.

A 2xx means that the passage was taken. A 422 from billing means that it wasn't charged and won't be,
and it goes to review. After anything else, or 5 s with no answer, it's sent again, for as long as it
takes. **A service has to act on each key only once, and give a repeat the same answer.**

## What's proved, and what's tested
Proved:
- A sensor's reading number is taken in the first time that it comes, and never again. When passages
  close, each open reading either stays open or goes into exactly one of them.
- A group of readings that was found to fit another vehicle goes to review with those candidates, and
  one that was found to be late or seen twice isn't billed. Finding those is only tested.
- A bill's plate comes from a tag or a confident camera reading in its group, and its tag and axle
  count are the group's own. A group with one tag, a count and none of those doubts gets a bill.
- A passage is written to the state file before it's handed over for sending, and every attempt has
  its id as the key.
- An attempt only counts as taken after a 2xx, or as refused after billing's 422. The outbox keeps
  every other passage, and turns a refused one into a review.

Only tested:
- Which readings are grouped together, when windows close, and that ids are unique. The pairing is
  compared with a model that tries every way.
- Following the files, the calls' bodies, the retries, and carrying on after a stop.
- That the parts together lose no reading and bill nothing twice. The whole program is run against
  fake services through simulated outages, lost replies, kills, power cuts and disk failures, and
  test/traffic.py runs the built one on traffic whose truth is known.

## Limits
- Among tailgaters, if one's axle count is lost and so are another's tag and plate, the rest looks
  like one vehicle fewer, and a bill can have its neighbor's axle count. That happened to 4 bills in
  300,000 made-up vehicles. Each still named a vehicle that had passed, once.
- A backlog is held in memory. One of 100,000 vehicles took 390 MB, and was cleared in 35 s.
- If a lane's sensors all give the same time, every vehicle is a candidate for every count. A backlog
  of 1,000 such vehicles made 78 MB of reviews, and that grows with the square.
