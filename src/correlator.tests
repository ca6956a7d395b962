import ./samples { Drawn, axles, names, plate, tag }

const rules = Rules { gantry: "m7", tolerance: 400ms, settle: 2s, window: 30s }

fn after(readings: [Reading]) -> Correlator {
  var correlator = Correlator()
  correlator.take_in(readings)
  correlator
}

fn Correlator.take_in(edit self, readings: [Reading]) {
  for one in readings { expect @accept(one) is :new }
}

// Lets time pass, and describes the passages that close.
fn Correlator.wait(edit self, time: Duration, under: Rules = rules) -> Text {
  @pass_time(time)
  @close_due(under)
    .map(closed => match closed.outcome {
      :bill(_) => "bill {names(closed.readings)}"
      :review(doubt) => {
        candidates = doubt.candidates.map(candidate => "?{names(candidate.readings)}")
        "{doubt.reason.name} {names(closed.readings)}{candidates.join("")}"
      }
    })
    .join(", ")
}

test "a complete passage is billed once it has settled" {
  var gantry = after([tag(1, 0, "A"), plate(1, 0, "A"), axles(1, 0)])
  expect gantry.wait(1999ms) == ""
  expect gantry.wait(1ms) == "bill a1+p1+t1"
  expect gantry.wait(1h) == "" and gantry.closed.is_empty()
}

test "a passage settles from when it's complete, so a rival has time to turn up" {
  var gantry = after([tag(1, 0, "A"), plate(1, 0, "A")])
  expect gantry.wait(10s) == ""
  gantry.take_in([axles(1, -350)])
  expect gantry.wait(1999ms) == ""
  gantry.take_in([axles(2, 0)])
  expect gantry.wait(1ms) == ""
}

test "settling doesn't hold a passage past its window" {
  var gantry = after([tag(1, 0, "A"), plate(1, 0, "A")])
  expect gantry.wait(29s) == ""
  gantry.take_in([axles(1, 0)])
  expect gantry.wait(1s) == "bill a1+p1+t1"
}

test "a passage that lacks a reading waits out its window" {
  var gantry = after([plate(1, 0, "A"), axles(1, 0), axles(2, 5000)])
  expect gantry.wait(29_999ms) == ""
  expect gantry.wait(1ms) == "bill a1+p1, unidentified a2"
}

test "a reading that fits two vehicles waits, and is billed when evidence comes" {
  var gantry = after([axles(1, 0), tag(1, 250, "A"), plate(1, 250, "A"), axles(2, 500)])
  expect gantry.wait(20s) == ""
  gantry.take_in([plate(2, 600, "B")])
  expect gantry.wait(0s) == "bill a1+p1+t1"
  expect gantry.wait(10s) == "bill a2+p2"
}

test "without evidence, it goes to review with both candidates" {
  var gantry = after([axles(1, 0), tag(1, 250, "A"), axles(2, 500)])
  expect gantry.wait(30s) == "ambiguous t1?a1?a2, ambiguous a1?t1, ambiguous a2?t1"
}

test "a rival that has gone to review is still a rival" {
  var gantry = after([tag(1, 0, "A")])
  expect gantry.wait(20s) == ""
  gantry.take_in([tag(2, 0, "B"), axles(1, 0)])
  expect gantry.wait(10s) == "ambiguous t1?a1"
  expect gantry.wait(20s) == "ambiguous t2?a1, ambiguous a1?t1?t2"
}

test "a reading that comes after its vehicle was billed isn't billed again" {
  var gantry = after([plate(1, 0, "A"), axles(1, 0)])
  expect gantry.wait(30s) == "bill a1+p1"
  gantry.take_in([tag(1, 0, "A")])
  expect gantry.wait(30s) == "late t1?a1+p1"
}

test "a tag that the next lane also picks up isn't billed again" {
  var gantry = after([tag(1, 0, "A"), plate(1, 0, "A"), axles(1, 0)])
  expect gantry.wait(2s) == "bill a1+p1+t1"
  gantry.take_in([tag(2, 0, "A", lane: 2), axles(2, 0, lane: 2)])
  expect gantry.wait(30s) == "seen_twice a2+t2?a1+p1+t1"
}

test "a bill is remembered for as long as its twin waits, however long the window is" {
  long = Rules { ..rules, window: each(30s, 310s, 24h) }
  var gantry = after([tag(1, 0, "A"), plate(1, 0, "A"), axles(1, 0)])
  expect gantry.wait(2s, long) == "bill a1+p1+t1"
  expect gantry.wait(each(2s, 299_999ms), long) == ""
  gantry.take_in([tag(2, 0, "A", lane: 2), axles(2, 0, lane: 2)])
  expect gantry.wait(long.window, long) == "seen_twice a2+t2?a1+p1+t1"
}

test "readings that come five minutes after a bill are judged without it" {
  var gantry = after([tag(1, 0, "A"), plate(1, 0, "A"), axles(1, 0)])
  expect gantry.wait(2s) == "bill a1+p1+t1"
  expect gantry.wait(5m) == ""
  gantry.take_in([tag(2, 0, "A", lane: 2), axles(2, 0, lane: 2)])
  expect gantry.wait(30s) == "bill a2+t2"
}

test "closed readings are forgotten even if some reading is always open" {
  var gantry = Correlator()
  for seq in 1..=100 {
    gantry.take_in([axles(seq, seq * 10_000)])
    _ = gantry.wait(10s)
    expect gantry.open_count() > 0 and gantry.closed.size <= 33
  }
}

test "a repeat is dropped however late it is, and a reused number is noticed" {
  var gantry = after([tag(1, 0, "A"), axles(1, 0)])
  expect gantry.accept(axles(1, 0)) is :repeat
  expect gantry.wait(30s) == "bill a1+t1"
  expect gantry.wait(24h * 365) == ""
  expect gantry.accept(axles(1, 0)) is :repeat and gantry.accept(axles(1, 9000)) is :reused_number
  expect gantry.open_count() == 0
}

test "a reading dated far in the future doesn't wait for that day, or hurry the others" {
  var gantry = after([axles(1, 100_000_000_000_000), axles(2, 0)])
  expect gantry.wait(29s) == ""
  expect gantry.wait(1s) == "unidentified a2, unidentified a1"
}

type Pause = Int where 0 <= it <= 12
data Step { drawn: Drawn, pause: Pause, repeats_earlier: Bool, restarts: Bool }

test "each reading is in one passage, each passage is one vehicle, and no plate is billed twice" (
  steps: List<Step>,
) {
  tried = Rules { ..rules, window: each(1s, 30s, 310s) }
  pause_unit = each(1s, 30s)
  var gantry = Correlator(), sent = List<Reading>(), passages = List<Passage>()
  var now = 0s, arrived_at = List<Duration>(), closed_at = List<Duration>()
  for seq, step in steps {
    sent.push(step.drawn.reading(seq))
    arrived_at.push(now)
    gantry.take_in([sent[seq]])
    if step.repeats_earlier { expect gantry.accept(sent[seq / 2]) is :repeat }
    if step.restarts {
      gantry = bytes.try_decode<Correlator>(bytes.encode(gantry)) else panic("it reads back")
    }

    now += pause_unit * step.pause
    gantry.pass_time(pause_unit * step.pause)
    passages.append(gantry.close_due(tried))
    closed_at.grow_to(passages.size, now)
  }

  gantry.pass_time(tried.window)
  passages.append(gantry.close_due(tried))
  closed_at.grow_to(passages.size, now + tried.window)
  expect passages.flat_map(one => one.readings).sorted_by(one => one.seq) == sent
  expect Set.of(passages.map(one => one.id)).size == passages.size

  var billed = Map<Text, Duration>()
  for index, closed in passages {
    first = closed.readings[0]
    expect closed.readings.count(one => one.axles() is not none) <= 1
    expect Set.of(closed.readings.filter_map(one => one.plate())).size <= 1
    expect closed.readings.all(one => one.lane == first.lane and (one.at - first.at).abs() <= 800ms)
    :bill(charge) = closed.outcome else continue
    expect closed.readings.all(one => (one.at - first.at).abs() <= 400ms)

    // All the readings are within three seconds, so one plate can only have made one trip. It's
    // only billed again on readings that all came five minutes or more after its last bill.
    if billed.put(charge.plate, closed_at[index]) is some(earlier) {
      expect closed.readings.all(one => arrived_at[one.seq] - earlier >= 5m)
    }
  }
}
