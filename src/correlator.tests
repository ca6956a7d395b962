import time
import ./reading { Offset }
import ./samples {
  Drawn, Strayed, axles, from_second_sensors, names, plate, readings_of, tag, tag_and_count,
  vehicle, year_9999,
}

const rules = Rules { gantry: "m7", tolerance: 400ms, settle: 2s, window: 30s }

// The machine's clock, in tests whose bills aren't meant to be ahead of it.
const next_year = axles(1, 0).at + 24h * 365

// Generated tests draw these, and use each as an index or a multiple.
type Choice = Int where 0 <= it < 5
type Pause = Int where 0 <= it <= 12

fn after(readings: [Reading]) -> Correlator {
  var correlator = Correlator()
  correlator.take_in(readings)
  correlator
}

fn Correlator.take_in(edit self, readings: [Reading]) {
  for one in readings { expect @accept(one) is :new }
}

fn Correlator.restart(edit self) {
  self = bytes.try_decode<Correlator>(bytes.encode(self)) else panic("it reads back")
}

fn Correlator.start_with(edit self, under: Rules) {
  @restart()
  @start(under.offsets, axles(1, 0).at)
}

// Lets time pass, and describes the passages that close.
fn Correlator.wait(edit self, time: Duration, under: Rules = rules) -> Text {
  @pass_time(time)
  @close_due(under, next_year)
    .map(closed => match closed.outcome {
      :bill(_) => "bill {names(closed.readings)}"
      :review(doubt) => {
        candidates = doubt.candidates.map(candidate => "?{names(candidate.readings)}")
        "{doubt.reason.name} {names(closed.readings)}{candidates.join("")}"
      }
    })
    .join(", ")
}

// ## Windows, settling and memory

test "a complete passage is billed once it has settled" {
  var gantry = after([tag(1, 0, "A"), plate(1, 0, "A"), axles(1, 0)])
  expect gantry.wait(1999ms) == ""
  expect gantry.wait(1ms) == "bill a1+p1+t1"
  expect gantry.wait(1h) == "" and gantry.closed.is_empty()
}

test "a passage settles from when it's complete, so a rival has time to turn up" {
  var gantry = after([tag(1, 0, "A"), plate(1, 0, "A")])
  expect gantry.wait(10s) == ""
  gantry.take_in([axles(1, -350)])
  expect gantry.wait(1999ms) == ""
  gantry.take_in([axles(2, 0)])
  expect gantry.wait(1ms) == ""
}

test "settling doesn't hold a passage past its window" {
  var gantry = after([tag(1, 0, "A"), plate(1, 0, "A")])
  expect gantry.wait(29s) == ""
  gantry.take_in([axles(1, 0)])
  expect gantry.wait(1s) == "bill a1+p1+t1"
}

test "a passage that lacks a reading waits out its window" {
  var gantry = after([plate(1, 0, "A"), axles(1, 0), axles(2, 5000)])
  expect gantry.wait(29_999ms) == ""
  expect gantry.wait(1ms) == "bill a1+p1, unidentified a2"
}

test "a reading that fits two vehicles waits, and is billed when evidence comes" {
  var gantry = after([axles(1, 0), tag(1, 250, "A"), plate(1, 250, "A"), axles(2, 500)])
  expect gantry.wait(20s) == ""
  gantry.take_in([plate(2, 600, "B")])
  expect gantry.wait(0s) == "bill a1+p1+t1"
  expect gantry.wait(10s) == "bill a2+p2"
}

test "a reading that fits two counts goes to review with both, if no evidence comes" {
  var gantry = after([axles(1, 0), tag(1, 250, "A"), axles(2, 500)])
  expect gantry.wait(30s) == "ambiguous t1?a1?a2, ambiguous a1?t1, ambiguous a2?t1"
}

test "a rival that has gone to review is still a rival" {
  var gantry = after([tag(1, 0, "A")])
  expect gantry.wait(20s) == ""
  gantry.take_in([tag(2, 0, "B"), axles(1, 0)])
  expect gantry.wait(10s) == "ambiguous t1?a1"
  expect gantry.wait(20s) == "ambiguous t2?a1, ambiguous a1?t1?t2"
}

test "a reading that comes after its vehicle was billed isn't billed again" {
  var gantry = after([plate(1, 0, "A"), axles(1, 0)])
  expect gantry.wait(30s) == "bill a1+p1"
  gantry.take_in([tag(1, 0, "A")])
  expect gantry.wait(30s) == "late t1?a1+p1"
}

test "a tag that the next lane also picks up isn't billed again" {
  var gantry = after([tag(1, 0, "A"), plate(1, 0, "A"), axles(1, 0)])
  expect gantry.wait(2s) == "bill a1+p1+t1"
  gantry.take_in([tag(2, 0, "A", lane: 2), axles(2, 0, lane: 2)])
  expect gantry.wait(30s) == "seen_twice a2+t2?a1+p1+t1"
}

test "a bill is remembered for as long as its twin waits, however long the window is" {
  long = Rules { ..rules, window: each(30s, 310s, 24h) }
  var gantry = after([tag(1, 0, "A"), plate(1, 0, "A"), axles(1, 0)])
  expect gantry.wait(2s, long) == "bill a1+p1+t1"
  expect gantry.wait(each(2s, 299_999ms), long) == ""
  gantry.take_in([tag(2, 0, "A", lane: 2), axles(2, 0, lane: 2)])
  expect gantry.wait(long.window, long) == "seen_twice a2+t2?a1+p1+t1"
}

test "a bill is remembered for an hour, and then while a reading that came in that time is open" {
  (pause, reason) = each((5m, "seen_twice"), (1h - 1ms, "seen_twice"), (1h, "too_old"))
  var gantry = after([tag(1, 0, "A"), plate(1, 0, "A"), axles(1, 0)])
  expect gantry.wait(2s) == "bill a1+p1+t1"
  expect gantry.wait(pause) == ""
  gantry.take_in([tag(2, 0, "A", lane: 2), axles(2, 0, lane: 2)])
  expect gantry.wait(30s) == "{reason} a2+t2"
}

test "any vehicle within 10 s of a forgotten bill is too old, and one well clear of it isn't" {
  var gantry = after([tag(1, -400, "A"), axles(1, 0)])
  expect gantry.wait(30s) == "bill a1+t1" and gantry.wait(1h) == ""
  gantry.take_in(vehicle(2, 10_000, "B", lane: 2) + vehicle(3, 10_001, "C", lane: 3))
  expect gantry.wait(30s) == "too_old a2+p2+t2, bill a3+p3+t3"
}

test "a bill with a wrong date holds up none of the traffic before or after that time" {
  minutes_ahead = each(20, 45, 89, 91, 150)
  var gantry = after(vehicle(1, minutes_ahead * 60_000 + 30_000, "Z"))
  expect gantry.wait(30s) == "bill a1+p1+t1"
  for seq in 2..240 {
    gantry.take_in(vehicle(seq, seq * 60_000, "V{seq}"))
    expect gantry.wait(1m) == "bill a{seq}+p{seq}+t{seq}"
  }

  expect gantry.wait(1h) == "" and bytes.encode(gantry).size < 600
}

test "closed readings are forgotten even if some reading is always open" {
  var gantry = Correlator()
  for seq in 1..=100 {
    gantry.take_in([axles(seq, seq * 10_000)])
    _ = gantry.wait(10s)
    expect gantry.open_count() > 0 and gantry.closed.size <= 33
  }
}

test "a repeat is dropped however late it is, and a reused number is a new reading" {
  var gantry = after([tag(1, 0, "A"), axles(1, 0)])
  expect gantry.accept(axles(1, 0)) is :repeat
  expect gantry.wait(30s) == "bill a1+t1"
  expect gantry.wait(24h * 365) == ""
  expect gantry.accept(axles(1, 0)) is :presumed_repeat and gantry.open_count() == 0
  expect gantry.accept(axles(1, 9000)) is :new
}

test "a reading dated far in the future doesn't wait for that day, or hurry the others" {
  var gantry = after([axles(1, 100_000_000_000_000), axles(2, 0)])
  expect gantry.wait(29s) == ""
  expect gantry.wait(1s) == "unidentified a2, unidentified a1"
}

data Step { drawn: Drawn, pause: Pause, repeats_earlier: Bool, restarts: Bool }

test "each reading is in one passage, each passage is one vehicle, and no plate is billed twice" (
  steps: List<Step>,
) {
  tried = Rules { ..rules, window: each(1s, 30s, 310s) }
  pause_unit = each(1s, 30s, 10m)
  var gantry = Correlator(), sent = List<Reading>(), passages = List<Passage>()
  var now = 0s, arrived_at = List<Duration>()
  for seq, step in steps {
    sent.push(step.drawn.reading(seq))
    arrived_at.push(now)
    gantry.take_in([sent[seq]])
    if step.repeats_earlier {
      is_recent = now - arrived_at[seq / 2] < 1h
      expect gantry.accept(sent[seq / 2]) == if is_recent { :repeat } else { :presumed_repeat }
    }

    if step.restarts { gantry.restart() }

    now += pause_unit * step.pause
    gantry.pass_time(pause_unit * step.pause)
    passages.append(gantry.close_due(tried, next_year))
  }

  gantry.pass_time(tried.window)
  passages.append(gantry.close_due(tried, next_year))
  expect passages.flat_map(one => one.readings).sorted_by(one => one.seq) == sent
  expect Set.of(passages.map(one => one.id)).size == passages.size

  var billed = Set<Text>()
  for closed in passages {
    first = closed.readings[0]
    expect closed.readings.count(one => one.axles() is not none) <= 1
    expect Set.of(closed.readings.filter_map(one => one.plate())).size <= 1
    expect closed.readings.all(one => one.lane == first.lane and (one.at - first.at).abs() <= 800ms)
    :bill(charge) = closed.outcome else continue
    expect closed.readings.all(one => (one.at - first.at).abs() <= 400ms)

    // All the readings are within three seconds, so one plate can only have made one trip.
    expect billed.add(charge.plate)
  }
}

// ## Readings that straggle

test "a car isn't billed for the axles of the lorry behind, while its own count is on the way" {
  var gantry = after([tag(1, 0, "CAR"), plate(1, 20, "CAR"), axles(2, 350, count: 5)])
  expect gantry.wait(10s) == ""
  gantry.take_in([axles(1, 0), plate(2, 450, "LORRY")])
  expect gantry.wait(2s) == "bill a1+t1+p1"
  expect gantry.wait(18s) == "bill a2+p2"
}

test "a car isn't billed for the axles of the lorry ahead, while that one's plate is on the way" {
  var gantry = after([axles(1, -350, count: 5), tag(1, 0, "CAR"), plate(2, 20, "CAR")])
  expect gantry.wait(10s) == ""
  gantry.take_in([axles(2, 0), plate(1, -450, "LORRY")])
  expect gantry.wait(2s) == "bill a2+t1+p2"
  expect gantry.wait(18s) == "bill a1+p1"
}

test "a gap in a sensor's numbers is waited for, even after a vehicle's own readings" {
  var gantry = after([axles(1, 0), plate(1, 400, "A"), plate(2, 250, "B"), tag(1, 250, "B")])
  gantry.take_in([axles(3, 700)])
  expect gantry.wait(10s) == ""
}

test "a gap is waited for after a reboot, though its sensor had used that number before" {
  var gantry = after(vehicle(1, -60_000, "A") + vehicle(2, -50_000, "B"))
  expect gantry.wait(2s) == "bill a1+p1+t1, bill a2+p2+t2"
  gantry.take_in([tag(1, 0, "CAR"), plate(1, 20, "CAR"), axles(2, 350, count: 5)])
  expect gantry.wait(10s) == ""
}

test "another sensor's gap holds nothing up" {
  var gantry = after([tag(1, 0, "A"), plate(1, 0, "A"), axles(1, 0)])
  gantry.take_in([Reading { ..axles(7, 0, lane: 2), sensor: "b" }])
  expect gantry.wait(2s) == "bill a1+p1+t1"
}

test "a number that never comes holds up its sensor's bills for one window" {
  var gantry = after([tag(1, 0, "A"), plate(1, 0, "A"), axles(7, 0)])
  expect gantry.wait(20s) == ""
  gantry.take_in([tag(2, 20_000, "B"), plate(2, 20_000, "B"), axles(8, 20_000)])
  expect gantry.wait(9999ms) == ""
  expect gantry.wait(1ms) == "bill a7+p1+t1"
  expect gantry.wait(0s) == "bill a8+p2+t2"
  gantry.take_in([tag(3, 30_000, "C"), plate(3, 30_000, "C"), axles(9, 30_000)])
  expect gantry.wait(2s) == "bill a9+p3+t3"
}

test "if no number is missing, only a longer settling time waits for the car's own count" {
  first = [axles(1, -350, count: 5), tag(1, 0, "CAR"), plate(1, 20, "CAR")]
  var hasty = after(first)
  expect hasty.wait(2s) == "bill a1+t1+p1"

  patient = Rules { ..rules, settle: 30s }
  var gantry = after(first)
  expect gantry.wait(29s, patient) == ""
  gantry.take_in([axles(2, 0)])
  expect gantry.wait(1s, patient) == "ambiguous t1+p1?a1?a2, ambiguous a1?t1+p1"
}

// `delays` has those of the axle count, the plate and the tag.
data Straggler { headway: Choice, offset: Choice, has_tag: Bool, delays: [Choice; 3] }

test "when readings straggle but none is lost, each bill has its own vehicle's axles" (
  traffic: List<Straggler>,
) {
  // Vehicle n has the plate "Vn", its count's number is n + 1, and it has 2 to 20 axles. An arrival
  // is its second and its reading.
  var arrivals = List<(Int, Reading)>(), times = List<Int>(), tags_read = 0
  for n, drawn in traffic {
    ms = (times.last() else 0) + [250, 350, 450, 700, 2000][drawn.headway]
    seen_ms = ms + [0, 150, -150, 400, -400][drawn.offset]
    times.push(ms)
    var readings: List<Reading> = [
      axles(n + 1, ms, count: 2 + n % 19),
      plate(n + 1, seen_ms, "V{n}"),
    ]
    if drawn.has_tag {
      tags_read += 1
      readings.push(tag(tags_read, seen_ms, "V{n}"))
    }

    for kind, one in readings {
      arrivals.push((ms / 1000 + [0, 0, 3, 10, 25][drawn.delays[kind]], one))
    }
  }

  var gantry = Correlator(), billed = Set<Text>()
  for second in 0..(times.last() else 0) / 1000 + 60 {
    gantry.take_in(arrivals.filter(arrival => arrival.0 == second).map(arrival => arrival.1))
    gantry.pass_time(1s)
    for closed in gantry.close_due(rules, next_year) {
      :bill(charge) = closed.outcome else continue
      n = closed.readings[0].seq - 1
      expect charge.plate == "V{n}" and charge.axles == 2 + n % 19 and billed.add(charge.plate)
    }
  }

  expect gantry.open_count() == 0
  for n, ms in times {
    has_room = times.count(other => (other - ms).abs() <= 800) == 1
    if has_room { expect billed.has("V{n}") }
  }
}

// ## Readings that are far from their count

// `again` is how long after its count a vehicle's tag is heard again, and `skew` how far from it
// the camera is.
data Tailgater { headway: Choice, again: Choice, skew: Choice, has_tag: Bool, is_legible: Bool }

test "if each vehicle has one reading on time, no other reading gets it a neighbor's axles" (
  traffic: [Tailgater; 4],
  join_strays: Bool,
) {
  // Vehicle n has the plate "Vn" and n axles.
  var gantry = Correlator(), ms = 0
  for index, drawn in traffic {
    n = index + 2
    ms += [300, 350, 390, 450, 2000][drawn.headway]
    skew = if drawn.has_tag { [0, 100, -100, 401, -450][drawn.skew] } else { 0 }
    (spelled, confidence) = if drawn.is_legible { ("V{n}", 97) } else { ("???", 10) }
    gantry.take_in([axles(n, ms, count: n), plate(n, ms + skew, spelled, 1, confidence)])
    if not drawn.has_tag { continue }
    again = [0, 0, 200, 450, 600][drawn.again]
    gantry.take_in([tag(2 * n, ms, "V{n}"), tag(2 * n + 1, ms + again, "V{n}")])
  }

  gantry.pass_time(30s)
  for closed in gantry.close_due(Rules { ..rules, join_strays }, next_year) {
    if closed.outcome is :bill(charge) { expect charge.plate == "V{charge.axles}" }
  }
}

// ## Sensors that use a number again

type Mishap = nothing | reboot | wrong_date | late_line | replay | restart
data Event { drawn: Drawn, pause: Choice, mishap: Mishap }

test "however sensors reboot or share a name, each different line is in exactly one passage" (
  events: List<Event>,
  has_one_name: Bool,
) {
  var gantry = Correlator(), lines = List<Reading>(), passages = List<Passage>()
  var now = 0s, counts = Map<(Int, Bool), Int>(), arrived_at = List<Duration>()
  for event in events {
    source = (Int(event.drawn.kind), event.drawn.is_left)
    if event.mishap is :reboot { counts[source] = 0 }
    counts.increment(source)
    var line = event.drawn.reading(counts[source])
    if has_one_name { line.sensor = "all" }
    line.at += now
    match event.mishap {
      :wrong_date => line.at += [5m, 90m, 5h, 24h * 30, year_9999 * 1ms][event.pause]
      :late_line => line.at -= 20m
      :replay => for earlier in lines { _ = gantry.accept(earlier) }
      :restart => gantry.restart()
      :nothing | :reboot => {}
    }

    _ = gantry.accept(line)
    old_lines = lines[..arrived_at.count(arrival => now - arrival >= 1h)]
    if not lines.any(earlier => is_repeat(line, earlier)) {
      if is_past_telling(line, old_lines) {
        expect events.any(other => other.mishap is :wrong_date)
      } else {
        lines.push(line)
        arrived_at.push(now)
      }
    }

    pause = [0s, 1m, 25m, 2h, 24h * 21][event.pause]
    for part in [min(pause, 30s), pause - min(pause, 30s)] {
      gantry.pass_time(part)
      passages.append(gantry.close_due(rules, next_year))
    }

    now += pause
  }

  gantry.pass_time(rules.window)
  passages.append(gantry.close_due(rules, next_year))
  placed = passages.flat_map(one => one.readings)
  expect placed.size == lines.size and lines.all(line => placed.has(line))
  expect Set.of(passages.map(one => one.id)).size == passages.size
}

fn is_repeat(line: Reading, earlier: Reading) -> Bool {
  (line.sensor, line.seq, line.lane, line.at)
      == (earlier.sensor, earlier.seq, earlier.lane, earlier.at)
    and (line.tag() is none) == (earlier.tag() is none)
    and (line.axles() is none) == (earlier.axles() is none)
}

// This is the limit that README.md gives.
fn is_past_telling(line: Reading, forgotten: [Reading]) -> Bool {
  own = forgotten.filter(one => one.sensor == line.sensor)
  times = own.filter(one => one.kind() == line.kind() and one.lane == line.lane).map(one => one.at)
  own.any(one => one.seq == line.seq and time.date(one.at) == time.date(line.at))
    and times.any(first => times.any(last => first <= line.at <= last and last - first <= 30m))
}

test "a clock that runs ahead, and a second reboot on one day, can hide a new reading" {
  var gantry = after([axles(1, 90 * 60_000), axles(2, 116 * 60_000)])
  gantry.pass_time(102m)
  expect gantry.accept(axles(1, 102 * 60_000)) is :presumed_repeat
  expect gantry.accept(axles(3, 102 * 60_000)) is :new
}

// ## Readings that come long after their trip's bill

// A whole car, in a lane of its own. Its plate and its tag are drawn apart.
data Report {
  plate: Choice,
  tag: Choice,
  time: Choice,
  skew: Choice,
  pause: Choice,
  restarts: Bool,
}

test "a trip is billed once, however late it's seen again, and other trips are billed" (
  reports: List<Report>,
) {
  var gantry = Correlator(), now = 0s, sent = List<Reading>(), bills = List<(Passage, Duration)>()
  for lane, one in reports {
    ms = [0, 10_000, 10_500, 3600_000, year_9999][one.time]
    seen = tag(lane, ms, "V{one.plate}", lane, number: "T{one.tag}")
    count = axles(lane, ms + [0, 0, 0, 400, -400][one.skew], lane)
    gantry.take_in([seen, count])
    gantry.pass_time(30s)
    [closed] = gantry.close_due(rules, next_year) else panic("it's one vehicle")

    is_billed = closed.outcome is :bill(_)
    if bills.any(((bill, _)) => are_one_trip(bill.readings[1], seen)) { expect not is_billed }

    // It may only be held back by its own trip, or by the time of a bill that's an hour old.
    has_doubt = sent.any(earlier => are_one_trip(earlier, seen))
      or bills.any(
        ((bill, when)) => now - when >= 1h and (bill.readings[1].at - seen.at).abs() < 11s
      )
    expect is_billed or has_doubt

    now += 30s
    sent.push(seen)
    if is_billed { bills.push((closed, now)) }
    pause = [0s, 308s, 59m, 1h, 24h * 30][one.pause]
    gantry.pass_time(pause)
    now += pause
    if one.restarts { gantry.restart() }
  }
}

fn are_one_trip(one: Reading, other: Reading) -> Bool {
  has_same_name = (one.plate() is not none and one.plate() == other.plate())
    or (one.tag() is not none and one.tag() == other.tag())
  has_same_name and (one.at - other.at).abs() <= 10s
}

// A reading, and perhaps a count with it. Five pauses are still short of an hour.
data Round { drawn: Drawn, has_count: Bool, time: Choice, pause: Choice }

test "a review names just the bills that share a trip with its readings or its candidates" (
  rounds: [Round; 6],
) {
  var gantry = Correlator(), bills = List<Passage>()
  for index, round in rounds {
    var one = round.drawn.reading(2 * (6 - index))
    one.at += [0s, 0s, 0s, 9s, 18s][round.time]
    gantry.take_in([one])
    if round.has_count {
      gantry.take_in([Reading { ..axles(one.seq + 1, 0, one.lane), at: one.at }])
    }

    gantry.pass_time(30s)
    passages = gantry.close_due(rules, next_year)
    bills.append(passages.filter(closed => closed.outcome is :bill(_)))
    for closed in passages {
      :review(doubt) = closed.outcome else continue
      shown = closed.readings + doubt.candidates.flat_map(candidate => candidate.readings)
      related = bills.filter(bill => bill.readings.any(a => shown.any(b => are_one_trip(a, b))))
      expect doubt.earlier_bills == related.map(bill => bill.id).sorted()
    }

    gantry.pass_time(2m * round.pause)
  }
}

test "a review names a bill that only its candidate shares a trip with" {
  var gantry = after([tag(1, 0, "A"), axles(1, 0)])
  expect gantry.wait(30s) == "bill a1+t1"
  gantry.take_in([axles(2, 100)])
  gantry.pass_time(30s)
  [Passage { outcome: :review(doubt), .. }] =
    gantry.close_due(rules, next_year) else panic("it's in doubt")
  expect doubt.earlier_bills == ["m7.a.1.axles.1.1803891600000000"]
}

// ## Crowds

type Crowd = Int where 0 <= it <= 30

test "however many candidates a review has, it lists the 20 with the highest scores" (
  times: [Choice; 60],
  vehicles: Crowd,
  counts: Crowd,
  has_twin: Bool,
) {
  // All of these are near enough to fit, and so is the twin's time.
  ms = times.map(time => time * 100)
  tags = List.filled_by(vehicles + 2, seq => tag(seq, ms[seq], "V{seq}"))
  counted = List.filled_by(counts + 1, seq => axles(seq, ms[59 - seq]))
  twin = tag(99, ms[30], "V0", lane: 2)
  var gantry = after(tags + counted)
  if has_twin { gantry.take_in([twin]) }

  gantry.pass_time(30s)
  for closed in gantry.close_due(rules, next_year) {
    [own] = closed.readings else panic("nothing can be paired")
    :review(doubt) = closed.outcome else panic("nothing can be billed")
    if own == twin { continue }
    var others = if counted.has(own) { copy tags } else { copy counted }
    if has_twin and own == tags[0] { others.push(twin) }

    scores = others.map(other => 100 - (other.at - own.at).abs() / 4ms).sorted().reversed()
    expect doubt.reason is :ambiguous and doubt.candidates.size + doubt.unlisted == others.size
    expect doubt.candidates.map(one => Int(one.score)).sorted().reversed() == scores.first_items(20)
    expect Set.of(doubt.candidates.map(one => one.readings[0].id())).size == doubt.candidates.size
    expect doubt.candidates.all(one => others.has(one.readings[0]))
  }
}

// ## Strays

const joining = Rules { ..rules, join_strays: true }

test "a passage with an echo waits out its window, and the one that it left settles" {
  var gantry =
    after(vehicle(1, 0, "A") + vehicle(2, 100, "B", lane: 2) + [tag(3, 50, "A", lane: 2)])
  expect gantry.wait(2s, joining) == "bill a2+p2+t2"
  expect gantry.wait(27_999ms, joining) == ""
  expect gantry.wait(1ms, joining) == "bill a1+p1+t1+t3"
}

test "a tag that was billed in the lane that heard it isn't billed again as an echo" {
  var gantry = after([tag(1, 0, "A", lane: 2), axles(1, 0, lane: 2)])
  expect gantry.wait(30s, each(rules, joining)) == "bill a1+t1"
  gantry.take_in([plate(1, 0, "A"), axles(2, 0)])
  expect gantry.wait(30s, joining) == "late a2+p1?t1"
}

test "an echo that was billed isn't billed again in its own lane once the option is off" {
  var gantry = after([tag(1, 0, "A", lane: 2), plate(1, 0, "A"), axles(1, 0)])
  expect gantry.wait(30s, joining) == "bill a1+p1+t1"
  gantry.restart()
  gantry.take_in([axles(2, 0, lane: 2)])
  expect gantry.wait(30s) == "late a2?a1+p1?t1"
}

test "a misread's bill is remembered under its tag's plate, and not the one that it spelled" {
  var gantry = after([tag(1, 0, "AB"), plate(1, 0, "A8", confidence: 60), axles(1, 0)])
  expect gantry.wait(30s, joining) == "bill a1+p1+t1" and gantry.wait(5m, joining) == ""
  gantry.take_in(vehicle(2, 0, "A8", lane: 2) + [plate(3, 0, "AB", lane: 3), axles(3, 0, lane: 3)])
  expect gantry.wait(30s, each(rules, joining)) == "bill a2+p2+t2, seen_twice a3+p3"
}

test "a misread stops being one if a rival turns up in its window" {
  var gantry = after([tag(1, 0, "AB"), plate(1, 0, "A8", confidence: 60), axles(1, 0)])
  expect gantry.wait(29s, joining) == ""
  gantry.take_in([tag(2, 0, "A9")])
  expect gantry.wait(1s, joining) == "ambiguous p1?a1, ambiguous t1?a1, ambiguous a1?p1?t1?t2"
}

// What follows a reading's arrival.
data Turn { place: Choice, pause: Pause, toggles: Bool }

test "however strays straggle and the option changes, none is lost, pays or is billed twice" (
  traffic: [Strayed; 4],
  turns: [Turn; 16],
) {
  readings = readings_of(traffic)
  order =
    List.filled_by(readings.size, index => index).sorted_by(index => index + turns[index].place)
  var gantry = Correlator(), tried = joining, passages = List<Passage>()
  for index in order {
    gantry.take_in([readings[index]])
    if turns[index].toggles {
      gantry.restart()
      tried.join_strays = not tried.join_strays
    }

    gantry.pass_time([0s, 0s, 0s, 0s, 0s, 0s, 0s, 0s, 2s, 30s, 30s, 6m, 2h][turns[index].pause])
    closed = gantry.close_due(tried, next_year)
    expect tried.join_strays or closed.all(one => one.readings.all(each => each.joined is none))
    passages.append(closed)
  }

  gantry.pass_time(30s)
  passages.append(gantry.close_due(tried, next_year))
  placed = passages.flat_map(one => one.readings).map(one => Reading { ..one, joined: none })
  expect placed.size == readings.size and readings.all(one => placed.has(one))

  // All the readings are within ten seconds, so one plate can only have made one trip.
  var billed = Set<Text>()
  for closed in passages {
    :bill(charge) = closed.outcome else continue
    expect billed.add(charge.plate)
    sure = closed.readings.filter(one => one.kind() is :tag or (one.confidence() else 0) >= 90)
    expect not sure.is_empty()
    expect sure.all(one => Reading { ..one, joined: none }.plate() == charge.plate)
  }
}

// ## Clocks that are off

// The offsets are those of the radio, the camera and the road sensor.
fn offset_by(amounts: [Duration; 3]) -> Rules {
  var offsets = Offsets {}
  for index, sensor in ["t", "p", "a"] { offsets.by_sensor[sensor] = Offset(amounts[index]) }
  Rules { ..rules, offsets }
}

test "a lane's late readings aren't billed again after its offsets are added, adjusted or dropped" {
  (first, second) = each((0s, -1h), (0s, 24h), (1h, 1h + 11s), (-1h, 0s))
  (pause, reason) = each((5m, "seen_twice"), (1h, "too_old"))
  var gantry = after(vehicle(1, 0, "A"))
  expect gantry.wait(30s, offset_by([first; 3])) == "bill a1+p1+t1" and gantry.wait(pause) == ""
  gantry.restart()
  gantry.take_in(vehicle(2, 50, "A"))
  expect gantry.wait(30s, offset_by([second; 3])) == "{reason} a2+p2+t2"
}

test "a bill holds its trip at the time that it had and the one that it has now, and no other" {
  (pause, reason, margin) = each((5m, "seen_twice", 10_000), (1h, "too_old", 10_400))
  (ms, is_held) = each((0, false), (100_000, true), (-200_000, true))
  skew = each(-margin - 1, -margin, margin, margin + 1)
  var gantry = after(vehicle(1, 0, "A"))
  expect gantry.wait(30s, offset_by([100s; 3])) == "bill a1+p1+t1" and gantry.wait(pause) == ""
  gantry.take_in(from_second_sensors(tag_and_count(1, ms + skew, "A", lane: 2)))
  expect gantry.wait(30s, offset_by([-200s; 3]))
    == if is_held and skew.abs() == margin { "{reason} b1+u1" } else { "bill b1+u1" }
}

test "a bill isn't moved by the offset of a sensor that didn't name its vehicle" {
  var gantry = after([tag(1, 0, "A"), axles(1, 0)])
  expect gantry.wait(30s) == "bill a1+t1" and gantry.wait(each(0s, 5m, 1h)) == ""
  gantry.take_in(from_second_sensors(tag_and_count(1, 60_000, "A", lane: 2)))
  expect gantry.wait(30s, offset_by([0s, 1m, 1m])) == "bill b1+u1"
}

test "a review names a bill once, at either of its times" {
  var gantry = after(vehicle(1, 0, "A"))
  expect gantry.wait(30s, offset_by([1m; 3])) == "bill a1+p1+t1"
  gantry.take_in(from_second_sensors(tag_and_count(1, each(60_000, 3600_000), "A", lane: 2)))
  gantry.pass_time(30s)
  [Passage { outcome: :review(doubt), .. }] =
    gantry.close_due(offset_by([1h; 3]), next_year) else panic("it's in doubt")
  expect doubt.reason is :seen_twice and doubt.earlier_bills == ["m7.a.1.axles.1.1803891600000000"]
}

test "a bill is forgotten on time, though a slow clock gave its time to the vehicle's next trip" {
  slow = offset_by([1m; 3])
  var gantry = after(vehicle(1, 0, "A"))
  expect gantry.wait(30s, slow) == "bill a1+p1+t1"
  gantry.take_in(vehicle(2, 60_000, "A"))
  expect gantry.wait(1m, slow) == "bill a2+p2+t2" and gantry.wait(59m, slow) == ""
  gantry.take_in(
    from_second_sensors(tag_and_count(1, 60_000, "A", lane: 2)) + vehicle(3, 60_000, "A", lane: 3)
  )
  expect gantry.wait(30s, slow) == "too_old b1+u1, seen_twice a3+p3+t3"
}

test "an offset doesn't get a trip billed again by moving it past the last time that there is" {
  last = Moment.from_seconds(576_460_752_303)
  var gantry = after(vehicle(1, 0, "A").map(one => Reading { ..one, at: last }))
  expect gantry.wait(30s, offset_by([-1h; 3])) == "bill a1+p1+t1" and gantry.wait(5m) == ""
  gantry.take_in(vehicle(2, 0, "A").map(one => Reading { ..one, at: last }))
  expect gantry.wait(30s, offset_by([1h; 3])) == "too_old a2+p2+t2"
}

test "when clocks go back and offsets make up for it, an hour holds up nobody, but more does" {
  (jump, answer) = each((1h, "bill"), (2h, "too_old"))
  var gantry = Correlator()
  for seq in 1..150 {
    error = if seq < 130 { 0s } else { jump }
    gantry.take_in(vehicle(seq, seq * 60_000 - error.ms(), "V{seq}"))
    expect gantry.wait(1m, offset_by([error; 3]))
      == "{if seq < 130 { "bill" } else { answer }} a{seq}+p{seq}+t{seq}"
  }
}

const errors = [0s, -500ms, 11s, -1h, 24h]
const trip_times = [0s, 0s, 11s, 22s, 1h]
const pauses = [0s, 0s, 0s, 0s, 0s, 0s, 0s, 0s, 2s, 30s, 6m, 40m, 1h]

// What comes of a vehicle's readings, of which it has up to four.
data Trip { vehicle: Strayed, time: Choice, pauses: [Pause; 4] }

fn with_true_clock(one: Reading) -> Reading {
  Reading { ..one, at: one.at + one.offset, offset: 0s }
}

// Describes all of a passage but the ids, which have the sensors' own times.
fn answer_of(closed: Passage) -> (List<Reading>, Outcome) {
  var outcome = copy closed.outcome
  if edit outcome is :review(doubt) {
    for edit one in doubt.candidates { one.readings = one.readings.map(with_true_clock) }
    doubt.earlier_bills = doubt.earlier_bills.map(id => "{id.cut_last('.').0}")
  }

  (closed.readings.map(with_true_clock), outcome)
}

test "clocks that are off, with the offsets that make up for it, give what true ones do" (
  trips: [Trip; 8],
  drawn_errors: [Choice; 3],
  join_strays: Bool,
) {
  plain = Rules { ..rules, join_strays }
  [radio, camera, road] = drawn_errors
  correcting = Rules { ..offset_by([-errors[radio], -errors[camera], -errors[road]]), join_strays }
  var right = Correlator(), wrong = Correlator(), counted = Map<Text, Int>()
  for trip in trips {
    for index, drawn in readings_of([trip.vehicle]) {
      counted.increment(drawn.sensor)
      one = Reading { ..drawn, seq: counted[drawn.sensor], at: drawn.at + trip_times[trip.time] }
      right.take_in([one])
      wrong.take_in([Reading { ..one, at: one.at + errors[drawn_errors[Int(one.kind())]] }])

      right.pass_time(pauses[trip.pauses[index]])
      wrong.pass_time(pauses[trip.pauses[index]])
      expect wrong.close_due(correcting, next_year).map(answer_of)
        == right.close_due(plain, next_year).map(answer_of)
    }
  }
}

// A start of the worker, in which one offset is given for all three sensors, and they see a car.
data Start { offset: Choice, plate: Choice, time: Choice, pause: Choice }

test "however the offsets change, sensors that see a vehicle twice at one time get one bill" (
  starts: List<Start>,
) {
  var gantry = Correlator(), billed = Set<(Text, Moment)>()
  for index, start in starts {
    gantry.take_in(vehicle(index + 1, trip_times[start.time].ms(), "V{start.plate}", lane: index))
    gantry.pass_time(30s)
    [closed] = gantry.close_due(offset_by([errors[start.offset]; 3]), next_year)
      else panic("it's one vehicle")
    if closed.outcome is :bill(charge) { expect billed.add((charge.plate, closed.readings[0].at)) }
    expect not billed.is_empty()

    gantry.pass_time([0s, 0s, 6m, 59m, 1h][start.pause])
    gantry.restart()
  }
}

test "a start's offsets count for an hour after they've gone, and make nothing too old" {
  (pause, answer) = each(
    (1h - 1ms, "seen_twice a1+t1?a2+p1, seen_twice a2+p1?a1+t1"),
    (1h, "bill a1+t1, bill a2+p1"),
  )
  slow = offset_by([0s, 30s, 0s])
  var gantry = Correlator()
  gantry.start_with(rules)
  gantry.take_in(from_second_sensors(tag_and_count(1, -30_000, "A", lane: 2)))
  expect gantry.wait(30s) == "bill b1+u1" and gantry.wait(2h) == ""
  gantry.start_with(slow)
  gantry.take_in([plate(9, -30_000, "B", lane: 3), axles(9, 0, lane: 3)])
  expect gantry.wait(30s, slow) == "bill a9+p9" and gantry.wait(pause - 30s, slow) == ""
  gantry.take_in([
    tag(1, 600_000, "A"),
    axles(1, 600_000),
    plate(1, 600_000, "A"),
    axles(2, 630_000),
  ])
  expect gantry.wait(30s, slow) == answer
}

// A start with its own offsets for the radio and the camera, in which one of them sees A. That
// reading may still be open at the next start.
data Visit { radio: Choice, camera: Choice, is_tag: Bool, time: Choice, pause: Choice }

fn are_one_trip_by(offsets: Offsets, one: Reading, other: Reading) -> Bool {
  (one.at + offsets.get(one.sensor) - (other.at + offsets.get(other.sensor))).abs() <= 10s
}

test "a trip gets one bill by any offsets of the last hour, and no other offsets hold one up" (
  visits: [Visit; 6],
) {
  amounts = [0s, 0s, 30s, -30s, 1h]
  var gantry = Correlator(), now = 0s, sent = List<Reading>(), waiting = List<Reading>()
  var starts = List<(Offsets, Duration)>(), bills = List<(Reading, Text, Duration)>()
  for lane, visit in visits {
    under = offset_by([amounts[visit.radio], amounts[visit.camera], 0s])
    gantry.start_with(under)
    ms = [0, 10_000, 30_000, 40_001, 3600_000][visit.time]
    seen = if visit.is_tag { tag(lane, ms, "A", lane) } else { plate(lane, ms, "A", lane) }
    gantry.take_in([seen])
    waiting.push(seen)
    sent.push(seen)
    if visit.pause == 0 {
      starts.push((under.offsets, now))
      continue
    }

    // Each waiting reading finds a count where these offsets put it.
    for one in replace(edit waiting, []) {
      at = one.at + under.offsets.get(one.sensor)
      gantry.take_in([Reading { ..axles(one.seq, 0, one.lane), at }])
    }

    recent = starts.filter(start => now - start.1 < 1h).map(start => start.0) + [under.offsets]
    gantry.pass_time(30s)
    for closed in gantry.close_due(under, next_year) {
      own = closed.readings[1]
      trips = bills.filter(((billed, _, when)) => {
        now - when < 1h
          and (recent.any(offsets => are_one_trip_by(offsets, own, billed))
            or (own.corrected_at() - billed.corrected_at()).abs() <= 10s)
      })

      if closed.outcome is :review(doubt) {
        expect doubt.candidates.size > 0 or doubt.earlier_bills.size == trips.size
        expect trips.all(trip => doubt.earlier_bills.has(trip.1))
        has_twin = sent.any(other => {
          other.id() != own.id() and recent.any(offsets => are_one_trip_by(offsets, own, other))
        })

        is_old = bills.any(((_, _, when)) => now - when >= 1h)
        expect if doubt.reason is :too_old { is_old } else { has_twin or not trips.is_empty() }
      } else {
        expect trips.is_empty()
        bills.push((own, closed.id, now + 30s))
      }
    }

    pause = [0s, 0s, 6m, 29m, 59m][visit.pause]
    gantry.pass_time(pause)
    now += 30s + pause
    starts.push((under.offsets, now))
  }
}

// ## Readings that a new offset has moved

// Sends on these readings, dated a minute early, and starts again with offsets that make up for it.
fn after_moving(readings: [Reading], under: Rules) -> Correlator {
  var gantry = after(readings.map(one => Reading { ..one, sensor: "old", at: one.at - 1m }))
  _ = gantry.wait(30s)
  gantry.start_with(under)
  gantry
}

fn moving(join_strays: Bool = false) -> Rules {
  Rules {
    ..rules,
    join_strays,
    offsets: Offsets { by_sensor: Map.of_pairs([("old", Offset(1m))]) },
  }
}

test "a moved reading casts doubt within twice the tolerance, in its own lane" {
  (ms, answer) =
    each((800, "ambiguous t1?a1, bill a2+t2, ambiguous a1?t1"), (801, "bill a1+t1, bill a2+t2"))
  side = each(1, -1)
  var gantry = after_moving([tag(1, side * ms, "OLD")], moving())
  gantry.take_in([tag(1, 0, "A"), axles(1, 0), tag(2, 0, "B", lane: 2), axles(2, 0, lane: 2)])
  expect gantry.wait(30s, moving()) == answer
}

test "a moved reading doesn't hide the doubt that another casts" {
  var gantry = after_moving([tag(1, 500, "B"), tag(2, 500, "C")], moving())
  gantry.take_in([tag(1, 0, "A"), axles(1, 0), tag(2, 375, "B"), axles(2, 425)])
  expect gantry.wait(30s, moving()).starts_with("ambiguous t1?a1, ")
}

test "a moved plate doesn't hide the doubt that a moved tag casts by making an echo of it" {
  var gantry = after_moving([tag(1, 0, "B"), plate(2, 0, "B", lane: 2)], moving(true))
  gantry.take_in([tag(1, 0, "A"), axles(1, 0)])
  expect gantry.wait(30s, moving(true)) == "ambiguous t1?a1, ambiguous a1?t1"
}

test "a moved tag doesn't hide the doubt that a moved plate casts by making a misread of it" {
  var gantry =
    after_moving([tag(1, 900, "AC"), plate(2, 900, "AB", 1, 60), axles(3, 900)], moving(true))
  gantry.take_in([tag(1, 0, "AB"), axles(1, 0)])
  expect gantry.wait(30s, moving(true)) == "ambiguous t1?a1, ambiguous a1?t1"
}

test "a moved count that's nearer casts doubt" {
  var gantry = after_moving([axles(1, 500)], moving())
  gantry.take_in([plate(1, 0, "A"), tag(1, 300, "A"), axles(1, 0)])
  expect gantry.wait(30s, moving()) == "ambiguous p1+t1?a1?old1, ambiguous a1?p1+t1"
}

test "a moved reading doesn't free a vehicle by making a misread of its twin" {
  var gantry = after_moving([tag(1, 0, "AB", lane: 3)], moving(true))
  gantry.take_in([plate(1, 0, "A8", 3, 60), axles(1, 0, lane: 3), tag(2, 0, "A8"), axles(2, 0)])
  expect gantry.wait(30s, moving(true)) == "ambiguous t2?a2, late a1+p1?old1, ambiguous a2?t2"
}

test "a reading that was sent on with today's offset still settles which count is whose" {
  slow = offset_by([0s, 1m, 0s])
  var gantry = after([plate(1, -60_000, "OLD"), axles(1, 0)])
  expect gantry.wait(30s, slow) == "bill a1+p1"
  gantry.start_with(each(slow, rules))
  gantry.start_with(slow)
  gantry.take_in([tag(2, 300, "A"), axles(2, 550)])
  expect gantry.wait(30s, slow) == "bill a2+t2"
}

// A time in a crowded second and a half, in eighths of a second.
type Tick = Int where 0 <= it <= 12

// One reading from that time.
data Blip { kind: Choice, lane: Choice, plate: Choice, tick: Tick }

fn Blip.reading(self, seq: Int) -> Reading {
  (ms, lane, number) = (@tick * 125, [1, 1, 1, 1, 2][@lane], ["AB", "AC", "DE", "FG", "HI"][@plate])
  match @kind {
    0 => tag(seq, ms, number, lane)
    1 => plate(seq, ms, number, lane)
    2 => plate(seq, ms, number, lane, confidence: 60)
    else => axles(seq, ms, lane)
  }
}

// Returns the count and the plate of each bill.
fn bills_after(take gantry: Correlator, under: Rules) -> List<(Reading, Text)> {
  gantry.pass_time(30s)
  gantry.close_due(under, next_year).filter_map(closed => {
    :bill(charge) = closed.outcome else return none
    (closed.readings[0], charge.plate)
  })
}

// How far a count is from its tag, in twentieths of a second.
type Skew = Int where -6 <= it <= 6

test "nobody is billed, for any count, who wouldn't be without some of the readings that were moved" (
  earlier: [Blip; 3],
  others: [Blip; 3],
  tick: Tick,
  skew: Skew,
  join_strays: Bool,
) {
  under = moving(join_strays)
  var gantry = after_moving(List.filled_by(3, seq => earlier[seq].reading(seq)), under)
  for seq, blip in others { gantry.take_in([blip.reading(seq)]) }
  ms = tick * 125
  gantry.take_in([tag(3, ms, "AB"), axles(3, ms + skew * 50)])

  var without = copy gantry
  is_kept = [each(false, true), each(false, true), each(false, true)]
  without.closed.retain(held => is_kept[held.reading.seq])
  expected = bills_after(without, under)
  expect bills_after(gantry, under).all(bill => expected.has(bill))
}

// ## A lane whose clocks are fast

// A whole car passes now, in a lane whose own sensors are fast by `lead`. Returns true if it's
// billed.
fn Correlator.bills_car(edit self, seq: Int, lane: Int, lead: Duration, under: Rules) -> Bool {
  readings = vehicle(seq, (@elapsed + lead).ms(), "V{seq}-{lane}", lane)
  @take_in(readings.map(one => Reading { ..one, sensor: "{one.sensor}-{lane}" }))
  @pass_time(30s)
  @close_due(under, axles(1, 0).at + @elapsed) is [Passage { outcome: :bill(_), .. }]
}

fn correcting_lane_2(lead: Duration) -> Rules {
  var offsets = Offsets {}
  for sensor in ["t-2", "p-2", "a-2"] { offsets.by_sensor[sensor] = Offset(-lead) }
  Rules { ..rules, offsets }
}

test "a lane whose clocks are hours fast stops no billing, even once it's given offsets" {
  (lead, restarts) = each((2h, false), (1h, false), (2h, true))
  var gantry = Correlator(), under = rules
  gantry.start_with(under)
  for minute in 0..240 {
    if restarts and minute == 90 {
      under = correcting_lane_2(lead)
      gantry.start_with(under)
    }

    expect gantry.bills_car(minute + 1, 2, lead, under)
    expect gantry.bills_car(minute + 1, 1, 0s, under)
  }
}

test "a bill is remembered for longer by just how far it's dated ahead, if that's at most a day" {
  (lead, extra) = each((-1h, 0s), (1ms, 1ms), (2h, 2h), (24h, 24h), (24h + 1ms, 0s))
  (pause, reason) = each((1h - 1ms, "seen_twice"), (1h, "too_old"))

  // Its date is its corrected time.
  slow = offset_by([3h; 3])
  var gantry = after(vehicle(1, -3 * 3600_000, "A"))
  gantry.pass_time(30s)
  expect gantry.close_due(slow, axles(1, 0).at - lead).size == 1
  gantry.restart()
  gantry.pass_time(extra + pause)
  gantry.take_in(from_second_sensors(tag_and_count(1, 0, "A", lane: 2)))
  expect gantry.wait(30s, slow) == "{reason} b1+u1"
}

test "an earlier build's bill is remembered for longer by how far it's ahead at the first start" {
  (pause, reason) = each((3h - 1ms, "seen_twice"), (3h, "too_old"))
  var gantry = after(vehicle(1, 0, "A") + vehicle(2, 7200_000, "B"))
  expect gantry.wait(30s) == "bill a1+p1+t1, bill a2+p2+t2"
  gantry.start_with(rules)
  gantry.pass_time(1h)
  gantry.take_in(vehicle(3, 0, "A", lane: 2))
  expect gantry.wait(30s) == "too_old a3+p3+t3"
  gantry.start_with(rules)
  gantry.pass_time(pause - 1h - 30s)
  gantry.take_in(vehicle(4, 7200_000, "B", lane: 2))
  expect gantry.wait(30s) == "{reason} a4+p4+t4"
}

type Minutes = Int where 0 <= it <= 1440

test "no lane that's up to a day fast holds up a vehicle, whenever it's given offsets" (
  leads: [Minutes; 2],
  corrected_at: Minutes?,
) {
  // Cars come often enough that the gaps between forgotten bills are filled in.
  var gantry = Correlator(), under = rules
  gantry.start_with(under)
  for round in 0..max(leads[0], leads[1]) / 28 + 6 {
    if corrected_at is some(minute) and minute / 28 == round {
      under = correcting_lane_2(1m * leads[0])
      gantry.start_with(under)
    }

    for index, lead in [0, leads[0], leads[1]] {
      expect gantry.bills_car(round + 1, index + 1, 1m * lead, under)
    }

    gantry.pass_time(28m - 90s)
  }
}

// ## State with short ids

// It took in these readings, and has since forgotten all but those that are open.
fn upgraded_after(gone: [Reading], open: [Reading]) -> Correlator {
  var sensors = Map<Text, OldSensor>()
  for one in gone + open {
    edit sensor =
      sensors.get_or_insert(one.sensor, OldSensor { numbers: NumberSet(), latest: one.at })
    _ = sensor.numbers.add(one.seq)
    sensor.latest = max(sensor.latest, one.at)
  }

  held = Map.of(open, one => (old_id(one), Held { reading: one, since: 0s }))
  var gantry = CorrelatorV1 { sensors, open: held }.upgraded()
  gantry.start(Offsets {}, axles(1, 600_000).at)
  gantry
}

test "a wrong date in state with short ids holds up no traffic, and no old trip is billed again" {
  var gantry = upgraded_after(vehicle(1, 0, "A") + vehicle(2, year_9999, "Z"), [])
  gantry.take_in(
    vehicle(3, 0, "A", lane: 2) + vehicle(4, 600_000, "B") + vehicle(5, year_9999, "Z", lane: 2)
  )
  expect gantry.wait(30s) == "bill a4+p4+t4, too_old a3+p3+t3, too_old a5+p5+t5"
}

test "if state with short ids had forgotten nothing, no trip is too old" {
  var gantry = upgraded_after([], vehicle(1, 60_000, "A"))
  gantry.take_in(vehicle(2, 0, "B", lane: 2))
  expect gantry.wait(30s) == "bill a1+p1+t1, bill a2+p2+t2"
}

test "an offset doesn't get a trip from state with short ids billed again" {
  var gantry = upgraded_after(vehicle(1, 0, "A") + vehicle(2, year_9999, "Z"), [])
  gantry.take_in(
    vehicle(3, 0, "A", lane: 2) + vehicle(4, 600_000, "B") + vehicle(5, year_9999, "Z", lane: 2)
  )
  expect gantry.wait(30s, offset_by([1h; 3])) == "bill a4+p4+t4, too_old a3+p3+t3, too_old a5+p5+t5"
}
