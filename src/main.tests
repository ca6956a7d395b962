// These tests run the real main against fake services, on a simulated disk, network and clock.
import format
import json
import server/scenarios {
  FakeResponse, HostProcess, PeerRequest, Peers, becomes_true, checkpoint, peer_address, read_file,
  remove_file, run_command, set_disk_fault, set_peer, start_command, wait, write_file,
}
import ./reading { Percent, Reading }
import ./samples { axles, names, plate, tag, tag_and_count, vehicle, year_9999 }

// ## The fake services

// A call's body. A bill has the members from `plate` to `axles`, and a review has those after them.
data Body is json.Json {
  id: Text,
  lane: Int,
  at: Moment,
  readings: List<Listed>,
  plate: Text = "",
  tag: Text?,
  axles: Int = 0,
  reason: Text = "",
  candidates: List<ListedCandidate> = [],
  candidate_count: Int = 0,
  earlier_bills: List<Text> = [],
}

data ListedCandidate { score: Percent, readings: List<Listed> }
data Listed { reading: format.Flat<Reading>, joined: Text?, offset_ms: Int? }

// `calls` has each body as it came, by its service and its key, and `owners` the key of the passage
// that each reading is in. `bills` and `reviews` have what was taken, without the repeats.
shared type FakeServices {
  calls: Map<(Text, Text), Text> = Map(),
  owners: Map<Reading, Text> = Map(),
  bills: List<Body> = [],
  reviews: List<Body> = [],
}

FakeServices is Peers {
  fn respond(edit self, request: PeerRequest) -> FakeResponse {
    is_bill = request.peer == "billing"
    body = json.decode<Body>(request.body) catch e { panic("{e}") }
    expect request.route == ["POST", if is_bill { "bills" } else { "reviews" }]
    expect request.header("authorization") == "Bearer {request.peer}-token"
    expect request.header("idempotency-key") == body.id

    // A review has these members even if they're empty.
    for member in ["candidates", "candidate_count", "earlier_bills"] {
      expect is_bill or request.body.contains("\"{member}\":")
    }

    // No reading is in two passages, and a passage never changes.
    for one in readings_in(body.readings) { expect @owners.get_or_insert(one, body.id) == body.id }
    is_repeat = @calls.has((request.peer, body.id))
    expect @calls.get_or_insert((request.peer, body.id), request.body) == request.body

    // A passage only goes to both services if billing has refused it.
    if is_bill and body.plate == "UNKNOWN" { return FakeResponse { status: 422 } }
    if is_repeat { return FakeResponse {} }
    expect not @bills.any(bill => bill.id == body.id)
    if is_bill {
      expect not @calls.has(("review", body.id))
      @bills.push(body)
    } else {
      @reviews.push(body)
    }

    FakeResponse { status: 201 }
  }
}

with scenarios, Peers = FakeServices {}

// ## What the services were sent

fn readings_in(listed: [Listed]) -> List<Reading> { listed.map(one => one.reading.value) }

fn billed() -> Text {
  Peers.bills.map(bill => names(readings_in(bill.readings))).sorted().join(", ")
}

fn plates() -> Text { Peers.bills.map(bill => bill.plate).sorted().join(", ") }
fn charges() -> List<(Text, Int)> { Peers.bills.map(bill => (bill.plate, bill.axles)).sorted() }
fn bill_ids() -> List<Text> { Peers.bills.map(bill => bill.id) }

fn bill_of(number: Str) -> Body {
  Peers.bills.first_where(bill => bill.plate == number) else panic("it wasn't billed")
}

fn reviewed() -> Text {
  Peers.reviews
    .map(review => "{review.reason} {names(readings_in(review.readings))}")
    .sorted()
    .join(", ")
}

fn review_for(reason: Str) -> Body {
  Peers.reviews.last_where(review => review.reason == reason)
    else panic("no review has that reason")
}

fn review_of(one: Reading) -> Body {
  Peers.reviews.first_where(review => review.id == Peers.owners[one])
    else panic("it wasn't reviewed")
}

fn candidates_of(one: Reading) -> Text {
  review_of(one).candidates.map(candidate => names(readings_in(candidate.readings))).join(", ")
}

fn all_are_ambiguous() -> Bool { Peers.reviews.all(review => review.reason == "ambiguous") }
fn nothing_is_joined() -> Bool { Peers.calls.all((_, body) => not body.contains("joined")) }

// Describes each reading that has the member `joined`, with the plate as it's listed.
fn joined_in(readings: [Listed]) -> Text {
  readings
    .filter_map(listed => {
      one = listed.reading.value
      spelled: Str = match one.detail.value {
        :tag(read) => read.plate
        :plate(read) => read.plate
        :axles(_) => "no plate"
      }

      "{try listed.joined} {one.sensor}{one.seq} in {one.lane}: {spelled}"
    })
    .join(", ")
}

fn ms_of(at: Moment) -> Int { (at - axles(1, 0).at).ms() }

// Describes each reading's time, and its `offset_ms` if it has one.
fn times_in(readings: [Listed]) -> Text {
  readings
    .map(listed => {
      one = listed.reading.value
      "{one.sensor} {ms_of(one.at)}{listed.offset_ms.map(ms => " by {ms}") else ""}"
    })
    .join(", ")
}

// ## Running the worker

const arguments = "--gantry m7 --streams in --state state"
const early = "{arguments} --settle 2s"
const joining = "{arguments} --join-strays"

fn at_gantry(scene: fn()) {
  settings: [Str] = [
    "BILLING_URL={peer_address("billing")}",
    "BILLING_TOKEN=billing-token",
    "REVIEW_URL={peer_address("review")}",
    "REVIEW_TOKEN=review-token",
  ]
  files: [(Str, [u8])] = [("in/t.jsonl", ""), ("in/p.jsonl", ""), ("in/a.jsonl", "")]
  scenarios.run(main, autostart: false, settings: settings, files: files, scene)
}

fn append(file: Str, line: Str) { write_file(file, "{read_file(file) else ""}{line}\n") }

fn report(readings: [Reading]) {
  for one in readings { append("in/{one.sensor}.jsonl", json.encode(one)) }
}

// Waits without skipping any of the worker's rounds, so that it has run for all of that time.
fn run_for(time: Duration) {
  for _ in 0..time / 5m { wait(5m) }
  wait(time % 5m)
}

fn stop(process: HostProcess) {
  process.signal(:term)
  expect process.wait_for_exit(1s) == 0
}

// Reports these readings, and runs the worker until all that it holds has been sent on.
fn run_on(readings: [Reading], command: Str = arguments) {
  report(readings)
  process = start_command(command)
  wait(35s)
  stop(process)
}

// Reports these readings, and stops the worker while they're still open.
fn leave_open(readings: [Reading], command: Str = arguments) {
  report(readings)
  process = start_command(command)
  wait(5s)
  stop(process)
}

// ## Windows, options and restarts

test "a clear passage is billed when its window closes" {
  at_gantry(() => {
    report(vehicle(1, 2000, "A"))
    process = start_command(each(arguments, "{arguments} --settle 1h"))
    wait(29s)
    expect billed() == ""
    expect becomes_true(4s, () => billed() == "a1+p1+t1")
    stop(process)
  })
}

test "--settle bills a clear passage promptly, while a doubtful one waits for its window to close" {
  at_gantry(() => {
    process = start_command(early)
    report(
      vehicle(1, 2000, "A")
        + vehicle(1, 2000, "A")
        + [axles(2, 9000), tag(2, 9250, "B"), axles(3, 9500)]
    )
    wait(4s)
    expect billed() == "a1+p1+t1"
    wait(25s)
    expect reviewed() == ""
    wait(5s)
    expect reviewed() == "ambiguous a2, ambiguous a3, ambiguous t2" and billed() == "a1+p1+t1"
    stop(process)
  })
}

test "a stop saves open readings, and their window doesn't run while the worker is stopped" {
  at_gantry(() => {
    report([axles(1, 0), tag(1, 250, "A"), axles(2, 500)])
    first = start_command(arguments)
    wait(20s)
    stop(first)
    expect first.stderr() == "stopped, with open readings: 3, unsent passages: 0\n"

    write_file("in/a.jsonl", "")  // The counts are now only in the saved state.
    wait(1h)
    second = start_command(arguments)
    wait(5s)
    report([plate(1, 600, "B")])
    expect becomes_true(10s, () => billed() == "a1+t1, a2+p1") and reviewed() == ""
    stop(second)
  })
}

test "SIGHUP stops the worker and saves its readings, so the streams aren't needed again" {
  at_gantry(() => {
    report(vehicle(1, 0, "A"))
    first = start_command(arguments)
    wait(5s)
    first.signal(:hup)
    expect first.wait_for_exit(1s) == 0 and Peers.calls.is_empty()
    expect first.stderr() == "stopped, with open readings: 3, unsent passages: 0\n"

    for name in ["a", "p", "t"] { remove_file("in/{name}.jsonl") }
    run_on([])
    expect charges() == [("A", 2)] and reviewed() == ""
  })
}

test "with a long window, and across a restart, a tag in the next lane isn't billed again" {
  at_gantry(() => {
    report(vehicle(1, 2000, "A"))
    first = start_command("{early} --window 310s")
    expect becomes_true(4s, () => billed() == "a1+p1+t1")
    stop(first)

    report([tag(2, 2000, "A", lane: 2), axles(2, 2000, lane: 2)])
    second = start_command("{early} --window 310s")
    wait(305s)
    expect reviewed() == ""
    expect becomes_true(30s, () => reviewed() == "seen_twice a2+t2") and billed() == "a1+p1+t1"
    stop(second)
  })
}

test "a car whose own count straggles is billed for it, and not for the next lorry's" {
  at_gantry(() => {
    process = start_command(early)
    report([tag(1, 0, "CAR"), plate(1, 20, "CAR"), axles(2, 350, count: 5)])
    wait(10s)
    report([axles(1, 0), plate(2, 450, "LORRY")])
    expect becomes_true(25s, () => billed() == "a1+t1+p1, a2+p2") and reviewed() == ""
    stop(process)
  })
}

test "with --settle as long as --window, a car gets its own late count however it's numbered" {
  at_gantry(() => {
    process = start_command("{arguments} --settle 30s")
    report([tag(1, 0, "CAR"), plate(1, 20, "CAR"), axles(1, 350, count: 5)])
    wait(25s)
    report([axles(2, 0), plate(2, 450, "LORRY")])
    expect becomes_true(10s, () => billed() == "a1+p2, a2+t1+p1") and reviewed() == ""
    stop(process)
  })
}

test "a car isn't billed for the lorry ahead when its own count is late, and leaves no gap" {
  at_gantry(() => {
    process = start_command(arguments)
    report([axles(1, -350, count: 5), tag(1, 0, "CAR"), plate(1, 20, "CAR")])
    wait(3s)
    report([axles(2, 0)])
    wait(35s)
    expect billed() == "" and reviewed() == "ambiguous a1, ambiguous a2, ambiguous t1+p1"
    stop(process)
  })
}

type Choice = Int where 0 <= it < 3

// The count and the other two readings each have a delay.
data Tailgater { headway: Choice, count_delay: Choice, plate_delay: Choice }

test "with no options, readings that come within the window never give a bill the wrong axles" (
  traffic: [Tailgater; 4],
  numbers_as_sent: Bool,
) {
  set_time_limit(120s)

  // Vehicle n has the plate "Vn" and n axles. An arrival is its delay and its reading.
  delays = [0s, 3s, 25s]
  var arrivals = List<(Duration, Reading)>(), ms = 0
  for index, one in traffic {
    n = index + 2
    ms += [350, 450, 2000][one.headway]
    arrivals.push((delays[one.count_delay], axles(index + 1, ms, count: n)))
    arrivals.push((delays[one.plate_delay], tag(index + 1, ms, "V{n}")))
    arrivals.push((delays[one.plate_delay], plate(index + 1, ms, "V{n}")))
  }

  at_gantry(() => {
    process = start_command(arguments)
    var now = 0s, sent = Map<Text, Int>()
    for (delay, one) in arrivals.sorted_by(arrival => arrival.0) {
      wait(delay - now)
      now = delay
      sent.increment(one.sensor)
      report([if numbers_as_sent { Reading { ..one, seq: sent[one.sensor] } } else { one }])
    }

    wait(32s)
    stop(process)
    expect Peers.owners.size == arrivals.size
    for (number, count) in charges() { expect number == "V{count}" }

    // A count that's 450 ms away doesn't fit, so then there's no doubt about any of them.
    if traffic.all(one => one.headway > 0) { expect Peers.bills.size == traffic.size }
  })
}

test "--tolerance sets how far a count can be from its vehicle" {
  at_gantry(() => {
    report([tag(1, 0, "A"), axles(1, 100), tag(2, 5000, "B"), axles(2, 5101)])
    process = start_command("{arguments} --tolerance 100ms --window 1s")
    wait(3s)
    expect billed() == "a1+t1" and reviewed() == "no_axle_count t2, unidentified a2"
    stop(process)
  })
}

test "a line that can't be used is logged, and the rest are read" {
  at_gantry(() => {
    append("in/a.jsonl", "garbage")
    report(vehicle(1, 2000, "A"))
    process = start_command(early)
    expect becomes_true(4s, () => billed() == "a1+p1+t1")
    stop(process)
    expect process.stderr().contains(`"a.jsonl", line 1: skipped, as it isn't a reading`)
  })
}

test "a line that's cut short takes the next one with it" {
  at_gantry(() => {
    write_file("in/a.jsonl", json.encode(axles(1, 0)).first_bytes(30))
    report([axles(2, 5000), tag(1, 5000, "A")])
    process = start_command(arguments)
    wait(35s)
    stop(process)
    expect process.stderr().count("skipped") == 1
    expect billed() == "" and reviewed() == "no_axle_count t1"
  })
}

test "a folder among the streams stops neither the worker nor its next start" {
  at_gantry(() => {
    first = start_command(arguments)
    wait(1s)
    write_file("in/old.jsonl/a.jsonl", "{json.encode(axles(9, 9000))}\n")
    wait(1s)
    report(vehicle(1, 0, "A"))
    expect becomes_true(35s, () => plates() == "A")
    stop(first)

    second = start_command(arguments)
    report(vehicle(2, 60_000, "B"))
    expect becomes_true(35s, () => plates() == "A, B") and reviewed() == ""
    stop(second)
  })
}

test "a second worker can't use the same state" {
  at_gantry(() => {
    process = start_command(arguments)
    wait(1s)
    second = run_command(arguments)
    expect second.exit_code == 1 and second.stderr.contains("another worker is using")
    stop(process)
  })
}

test "damaged state is left alone, and the worker doesn't start" {
  at_gantry(() => {
    write_file("state/state", "junk")
    run = run_command(arguments)
    expect run.exit_code == 1 and run.stderr.contains("is damaged")
    expect read_file("state/state") == "junk"
  })
}

test "a missing folder or a bad option is reported" {
  at_gantry(() => {
    expect run_command("--gantry m7 --streams nowhere --state state").exit_code == 1
    expect run_command("{arguments} --window 0s").exit_code == 2
    expect run_command("--gantry m.7 --streams in --state state").exit_code == 2
  })
}

// ## Sensors that use a number again

test "a car is billed after its sensors reboot, and no line counts twice, however late" {
  set_time_limit(120s)
  at_gantry(() => {
    misdated = each(List<Reading>(), vehicle(2, year_9999, "Z"))
    first = start_command(arguments)
    report(vehicle(1, 0, "A") + misdated)
    wait(1m)
    report(vehicle(1, 60_000, "B"))
    wait(1m)
    expect plates() == if misdated.is_empty() { "A, B" } else { "A, B, Z" }
    stop(first)

    since = checkpoint()
    second = start_command(arguments)
    run_for(2h)
    report(vehicle(1, 0, "A") + misdated + vehicle(1, 60_000, "B"))
    wait(1m)
    expect since.outgoing_calls("POST").is_empty()

    report(vehicle(1, 7_400_000, "C") + vehicle(2, 7_420_000, "D"))
    wait(1m)
    expect plates().starts_with("A, B, C, D") and reviewed() == ""
    stop(second)
    expect second.stderr().contains("repeats of forgotten readings: {6 + misdated.size}\n")
  })
}

test "two lanes whose sensors share names are both billed, under ids that don't need the state" {
  at_gantry(() => {
    run_on(vehicle(1, 60_000, "A") + vehicle(1, 0, "B", lane: 2))
    expect plates() == "A, B" and reviewed() == ""

    // The fake refuses a reading that comes under a second id.
    since = checkpoint()
    for name in ["a", "p", "t"] { write_file("in/{name}.jsonl", "") }
    run_on(
      vehicle(1, 0, "B", lane: 2) + vehicle(1, 60_000, "A"),
      "--gantry m7 --streams in --state empty",
    )
    expect since.outgoing_calls("POST /bills").size == 2 and plates() == "A, B"
  })
}

// ## Readings that come long after their trip's bill

test "fifty minutes and a restart after its bill, a trip isn't billed again, but others are" {
  set_time_limit(120s)
  at_gantry(() => {
    first = start_command(arguments)
    report(vehicle(1, 0, "A"))
    expect becomes_true(35s, () => plates() == "A")
    stop(first)

    second = start_command(arguments)
    run_for(50m)
    report(tag_and_count(2, 0, "A", lane: 2) + vehicle(3, 5000, "C", lane: 2))
    wait(35s)
    expect plates() == "A, C" and reviewed() == "seen_twice a2+t2"
    expect review_for("seen_twice").earlier_bills == [bill_ids()[0]]
    stop(second)
  })
}

test "a late plate's review names its vehicle's bill, and a stray count's names none" {
  at_gantry(() => {
    process = start_command(arguments)
    report(tag_and_count(1, 0, "A"))
    wait(90s)
    report([plate(1, 50, "A"), axles(2, 100_000)])
    wait(35s)
    expect billed() == "a1+t1" and reviewed() == "late p1, unidentified a2"
    expect review_for("late").earlier_bills == bill_ids()
    expect review_for("late").candidates.size == 1 and review_for("late").candidate_count == 1
    expect review_for("unidentified")
      is Body { candidates: [], candidate_count: 0, earlier_bills: [], .. }
    stop(process)
  })
}

test "a late count's review scores the rest of its vehicle as 100, however far away that is" {
  at_gantry(() => {
    run_on([tag(1, 0, "A"), plate(1, 0, "A", confidence: 97)])
    run_on([axles(1, 390)])
    expect billed() == "" and reviewed() == "late a1, no_axle_count p1+t1"
    expect candidates_of(axles(1, 390)) == "p1+t1" and review_for("late").candidates[0].score == 100
  })
}

test "a reviewed trip is billed if its other readings come six minutes later" {
  at_gantry(() => {
    process = start_command(arguments)
    report([plate(1, 0, "A", confidence: 97)])
    expect becomes_true(35s, () => reviewed() == "no_axle_count p1")
    run_for(6m)
    report(tag_and_count(1, 0, "A"))
    wait(35s)
    stop(process)
    expect billed() == "a1+t1" and plates() == "A" and reviewed() == "no_axle_count p1"
  })
}

test "a bill that was refused is named in other reviews, and not in its own" {
  at_gantry(() => {
    process = start_command(arguments)
    report(vehicle(1, 0, "UNKNOWN"))
    wait(10m)
    report(tag_and_count(2, 0, "UNKNOWN", lane: 2))
    wait(35s)
    expect reviewed() == "refused a1+p1+t1, seen_twice a2+t2"
    expect review_for("refused").earlier_bills.is_empty()
    expect review_for("seen_twice").earlier_bills == ["m7.a.1.axles.1.1803891600000000"]
    stop(process)
  })
}

test "a forgotten trip isn't billed again, and a wrongly dated bill holds up no other" {
  set_time_limit(120s)
  at_gantry(() => {
    process = start_command(arguments)
    report(vehicle(1, 0, "A") + vehicle(2, year_9999, "Z"))
    run_for(65m)
    report(tag_and_count(3, 0, "A", lane: 2) + vehicle(4, 3 * 3600_000, "D", lane: 2))
    wait(35s)
    expect plates() == "A, D, Z" and reviewed() == "too_old a3+t3"
    stop(process)
  })
}

// ## Readings that make no sense

test "a plate or an axle count that makes no sense is reviewed, and not billed" {
  vehicles: [(Str, Int)] = [
    ("?", 2),
    ("\t", 2),
    ("AB?23", 2),
    ("ЖК 123", 2),
    ("AB1", 1),
    ("AB1", 21),
    ("AB1", 1_000_000_000_000_000),
    ("AB1", 20),
    ("?", 21),
  ]
  at_gantry(() => {
    for index, (number, count) in vehicles {
      seq = index + 1
      report([
        plate(seq, seq * 20_000, number, confidence: 97),
        axles(seq, seq * 20_000, count: count),
      ])
    }

    run_on([])
    expect charges() == [("AB1", 20), ("ЖК123", 2)]
    expect reviewed()
      == "odd_axle_count a5+p5, odd_axle_count a6+p6, odd_axle_count a7+p7, "
        + "unsure_plate a1+p1, unsure_plate a2+p2, unsure_plate a3+p3, unsure_plate a9+p9"
  })
}

test "two tags that are registered to one plate are reviewed together, with no candidate" {
  at_gantry(() => {
    run_on(vehicle(1, 0, "A") + [tag(2, 100, "A", number: "other")])
    expect billed() == "" and reviewed() == "two_tags a1+p1+t1+t2"
    expect review_for("two_tags") is Body { candidates: [], candidate_count: 0, .. }
  })
}

test "of a tag's sightings in three lanes, each review lists just those that are next in time" {
  (first, second, third) = (tag(1, 0, "A"), tag(2, 10, "A", lane: 3), tag(3, 20, "A", lane: 2))
  at_gantry(() => {
    run_on([first, second] + vehicle(3, 20, "A", lane: 2))
    expect billed() == "" and reviewed() == "seen_twice a3+p3+t3, seen_twice t1, seen_twice t2"
    expect candidates_of(first) == "t2" and candidates_of(third) == "t2"
    expect candidates_of(second) == "t1, a3+p3+t3"
  })
}

// ## A clock that's stuck

test "each review of a stuck lane lists 20 candidates and counts them all, and other lanes go on" {
  at_gantry(() => {
    for seq in 1..=25 { report(vehicle(seq, 0, "V{seq}")) }
    report(vehicle(26, 0, "OTHER", lane: 2))
    process = start_command("{arguments} --window 1s")
    wait(5s)
    stop(process)
    expect plates() == "OTHER" and Peers.reviews.size == 50
    for review in Peers.reviews {
      expect review.candidates.size == 20 and review.candidate_count == 25
    }
  })
}

// ## Strays

test "an echo is billed with its own vehicle, and doesn't hold up the one in the lane that heard it" {
  (own, first) =
    each((vehicle(1, 0, "AB123"), "a1+p1+t1+t2"), (copy vehicle(1, 0, "AB123")[1..], "a1+p1+t2"))
  at_gantry(() => {
    run_on(
      own + [tag(2, 50, "AB123", 2), plate(2, 100, "CD456", 2, 97), axles(2, 100, 2, count: 5)],
      joining,
    )
    expect billed() == "{first}, a2+p2" and reviewed() == ""
    expect charges() == [("AB123", 2), ("CD456", 5)]
    bill = bill_of("AB123")
    expect bill.lane == 1
      and bill.tag == "T-AB123"
      and joined_in(bill.readings) == "echo t2 in 2: AB123"
    expect bill_of("CD456").lane == 2 and joined_in(bill_of("CD456").readings) == ""
  })
}

test "without --join-strays, an echo holds up both vehicles" {
  at_gantry(() => {
    beside = [tag(2, 50, "AB123", 2), plate(2, 100, "CD456", 2, 97), axles(2, 100, 2, count: 5)]
    run_on(vehicle(1, 0, "AB123") + beside)
    expect billed() == "" and nothing_is_joined()
    expect reviewed() == "ambiguous a2, ambiguous p2, ambiguous t2, seen_twice a1+p1+t1"
  })
}

test "an echo isn't taken for the vehicle whose plate couldn't be read" {
  at_gantry(() => {
    run_on(
      vehicle(1, 0, "AB123")
        + [tag(2, 50, "AB123", 2), plate(2, 100, "?", 2, 0), axles(2, 100, 2, count: 5)],
      joining,
    )
    expect billed() == "a1+p1+t1+t2" and reviewed() == "unsure_plate a2+p2"
    expect charges() == [("AB123", 2)]
    expect joined_in(bill_of("AB123").readings) == "echo t2 in 2: AB123"
    expect joined_in(review_for("unsure_plate").readings) == ""
  })
}

test "a tag that's two lanes away, or whose plate that lane read too, is seen twice" {
  beside: List<Reading> =
    each([tag(2, 50, "AB123", 3)], [plate(2, 50, "AB123", 2, 40), tag(2, 50, "AB123", 2)])
  at_gantry(() => {
    run_on(vehicle(1, 0, "AB123") + beside, joining)
    expect reviewed() == "seen_twice a1+p1+t1, seen_twice {names(beside)}"
    expect billed() == "" and nothing_is_joined()
  })
}

test "a passage that begins with an echo has the camera's lane, and the echo's own in its id" {
  at_gantry(() => {
    run_on([tag(1, 0, "AB123", 2), plate(1, 50, "AB123", confidence: 97)], joining)
    expect billed() == "" and reviewed() == "no_axle_count t1+p1"
    expect review_for("no_axle_count") is Body { id: "m7.t.1.tag.2.1803891600000000", lane: 1, .. }
  })
}

test "an echo that comes after its vehicle's bill is late" {
  at_gantry(() => {
    process = start_command(joining)
    report(vehicle(1, 0, "AB123"))
    wait(90s)
    report([tag(2, 50, "AB123", 2)])
    wait(35s)
    stop(process)
    expect billed() == "a1+p1+t1" and reviewed() == "late t2"
    review = review_for("late")
    expect review.lane == 1 and joined_in(review.readings) == "echo t2 in 2: AB123"
    expect review_for("late").earlier_bills == bill_ids()
  })
}

// A's tag and count, and what the camera made of its plate.
fn misread_a(spelled: Str = "A8123", confidence: Int = 89) -> List<Reading> {
  [tag(1, 0, "AB123"), axles(1, 0), plate(1, 90, spelled, confidence: confidence)]
}

test "a misread is billed with its vehicle's tag, and listed as it came" {
  (number, spelled) = each(
    ("AB123", "A8123"),
    ("AB123", "ab-12"),
    ("AB123", "AB1234"),
    ("AB123", "A??28"),
    ("AB123", "?"),
    ("ЖК123", "ЖН123"),
  )
  at_gantry(() => {
    run_on(
      [tag(1, 0, number, number: "T1"), axles(1, 0), plate(1, 90, spelled, confidence: 89)],
      joining,
    )
    expect billed() == "a1+t1+p1" and reviewed() == ""
    expect charges() == [(number, 2)] and bill_of(number).tag == "T1"
    expect joined_in(bill_of(number).readings) == "misread p1 in 1: {spelled}"
  })
}

test "without --join-strays, a misread makes three cases" {
  at_gantry(() => {
    run_on(misread_a())
    expect billed() == "" and reviewed() == "ambiguous a1, ambiguous p1, ambiguous t1"
    expect nothing_is_joined()
  })
}

test "a confident reading, one that's too unlike the tag, or one with a rival isn't joined" {
  (readings, cases) = each(
    (misread_a(confidence: 90), 3),
    (misread_a("A8128"), 3),
    (misread_a("BA123"), 3),
    (misread_a("XY?99"), 3),
    (misread_a() + [plate(2, 0, "AB123", confidence: 97)], 3),
    (misread_a() + [tag(2, 100, "A8124", number: "T2")], 4),
  )
  at_gantry(() => {
    run_on(readings, joining)
    expect billed() == "" and nothing_is_joined()
    expect Peers.reviews.size == cases and all_are_ambiguous()
  })
}

test "an unsure reading that could be the next vehicle's isn't joined" {
  at_gantry(() => {
    run_on(
      [tag(1, 0, "AB123"), axles(1, 0), plate(1, 300, "A8123", 1, 60), axles(2, 600, count: 5)],
      joining,
    )
    expect billed() == "a1+t1" and reviewed() == "unsure_plate a2+p1" and nothing_is_joined()
    expect charges() == [("AB123", 2)]
  })
}

test "a misread doesn't hold up the vehicle that has the plate that it spelled" {
  at_gantry(() => {
    run_on(misread_a() + vehicle(2, 3000, "A8123", lane: 3), joining)
    expect plates() == "A8123, AB123" and reviewed() == ""
  })
}

test "with --settle, a passage with a misread still waits out its window" {
  at_gantry(() => {
    report(misread_a() + vehicle(2, 3000, "A8123", lane: 3))
    process = start_command("{joining} --settle 2s")
    wait(3s)
    expect plates() == "A8123"
    wait(26s)
    expect plates() == "A8123"
    expect becomes_true(4s, () => plates() == "A8123, AB123") and reviewed() == ""
    stop(process)
  })
}

test "a misread that comes after its vehicle's bill is late" {
  at_gantry(() => {
    process = start_command(joining)
    report(tag_and_count(1, 0, "AB123"))
    wait(90s)
    report([plate(1, 90, "A8123", confidence: 60)])
    wait(35s)
    stop(process)
    expect billed() == "a1+t1" and reviewed() == "late p1"
    expect joined_in(review_for("late").readings) == "misread p1 in 1: A8123"
    expect review_for("late").candidates.size == 1
      and review_for("late").earlier_bills == bill_ids()
  })
}

test "a tag that comes after its misread was reviewed is late, and its candidate is joined" {
  at_gantry(() => {
    run_on(misread_a()[1..], joining)
    run_on([tag(1, 0, "AB123")], joining)
    expect billed() == "" and reviewed() == "late t1, unsure_plate a1+p1"
    expect joined_in(review_for("late").candidates[0].readings) == "misread p1 in 1: A8123"
  })
}

test "readings that were open when --join-strays was turned on or off go by the new setting" {
  (before, after) = each((arguments, joining), (joining, arguments))
  at_gantry(() => {
    leave_open(misread_a(), before)
    run_on([], after)
    if after == joining {
      expect billed() == "a1+t1+p1" and reviewed() == ""
      expect joined_in(bill_of("AB123").readings) == "misread p1 in 1: A8123"
    } else {
      expect billed() == "" and Peers.reviews.size == 3 and nothing_is_joined()
    }
  })
}

test "a bill with a misread is sent again unchanged without --join-strays, and only that" {
  at_gantry(() => {
    failing = checkpoint()
    set_peer("billing", :status(503))
    run_on(misread_a(), joining)
    refused = failing.outgoing_calls("POST /bills")[0]

    since = checkpoint()
    set_peer("billing", :ok)
    run_on([])
    run_on(misread_a())
    [again] = since.outgoing_calls("POST") else panic("it's sent once more")
    expect again.body == refused.body
    expect again.header("idempotency-key") == refused.header("idempotency-key")
    expect joined_in(bill_of("AB123").readings) == "misread p1 in 1: A8123" and reviewed() == ""
  })
}

// ## A count that's nearer

test "a car with one reading that's too late for its own count doesn't swap tolls with a lorry" {
  late_plate: List<Reading> = [tag(1, 0, "CAR"), plate(1, 401, "CAR", 1, 97), axles(1, 0)]
  (own, option) = each(
    (vehicle(1, 0, "CAR") + [tag(3, 450, "CAR")], ""),
    (vehicle(1, 0, "CAR") + [tag(3, 450, "CAR", lane: 2)], " --join-strays"),
    (late_plate, ""),
  )
  at_gantry(() => {
    run_on(own + vehicle(2, 390, "LORRY", count: 5), "{arguments}{option}")
    expect billed() == "" and Peers.reviews.size == 4 and all_are_ambiguous()
    expect candidates_of(own[0]) == "a1, a2"
  })
}

test "when the camera can't read two plates in a row, a car isn't billed for the lorry ahead" {
  spelled = each("???", "UNREAD")
  at_gantry(() => {
    fog: List<Reading> = [plate(1, 0, spelled, 1, 10), plate(2, 450, spelled, 1, 10)]
    run_on(
      fog + [axles(1, 0, count: 5), tag(1, 350, "CAR"), axles(2, 350)],
      each(arguments, joining),
    )
    expect billed() == "" and Peers.reviews.size == 4 and all_are_ambiguous()
    expect candidates_of(tag(1, 350, "CAR")) == "a1, a2"
  })
}

test "a count that's just as near casts no doubt, but one that's a millisecond nearer does" {
  ms = each(300, 299)
  at_gantry(() => {
    ahead: List<Reading> = [axles(1, 0), tag(1, -100, "CAR"), plate(1, -100, "CAR", 1, 97)]
    run_on(ahead + [axles(2, 600, count: 5), tag(2, ms, "LORRY"), plate(2, 300, "LORRY", 1, 97)])
    if ms == 300 {
      expect charges() == [("CAR", 2), ("LORRY", 5)] and reviewed() == ""
    } else {
      expect billed() == "" and Peers.reviews.size == 4 and all_are_ambiguous()
    }
  })
}

test "a nearer count casts doubt even if it has been billed, and the worker restarted" {
  ms = each(251, 250)
  at_gantry(() => {
    run_on(vehicle(1, 500, "LORRY", count: 5))
    run_on([axles(2, 0), plate(2, 0, "CAR", confidence: 97), tag(2, ms, "CAR")])
    if ms == 250 {
      expect charges() == [("CAR", 2), ("LORRY", 5)] and reviewed() == ""
    } else {
      expect plates() == "LORRY" and reviewed() == "ambiguous a2, ambiguous p2+t2"
      expect candidates_of(tag(2, ms, "CAR")) == "a2, a1"
      expect review_of(tag(2, ms, "CAR")).candidates.map(one => Int(one.score)) == [38, 0]
    }
  })
}

// ## Clocks that are off

fn fast_camera() -> List<Reading> {
  [tag(1, 0, "AB123"), axles(1, 0), plate(1, 500, "AB123", confidence: 97)]
}

test "an offset brings a reading to its vehicle, where it's listed as it came" {
  (offset, times) =
    each(("p=-500ms", "a 0, p 500 by -500, t 0"), ("p=-100ms", "a 0, t 0, p 500 by -100"))
  at_gantry(() => {
    run_on(fast_camera(), "{arguments} --offset {offset}")
    expect charges() == [("AB123", 2)] and reviewed() == ""
    expect bill_of("AB123").tag == "T-AB123" and times_in(bill_of("AB123").readings) == times
  })
}

test "an offset that's too small, zero or for another name leaves a reading apart from its vehicle" {
  offset = each("p=-99ms", "p=0s", "P=-500ms")
  at_gantry(() => {
    run_on(fast_camera(), "{arguments} --offset {offset}")
    expect billed() == "" and reviewed() == "no_axle_count t1+p1, unidentified a1"
    expect Peers.calls.any((_, body) => body.contains("offset")) == (offset == "p=-99ms")
  })
}

test "each sensor has its own offset, and a passage's time is corrected but its id isn't" {
  at_gantry(() => {
    readings = [tag(1, 0, "AB123"), plate(1, 3600_000, "AB123", confidence: 97), axles(1, -18_000)]
    run_on(readings, "{arguments} --offset p=-3600s --offset a={each("+18s", "18s")}")
    expect bill_ids() == ["m7.a.1.axles.1.1803891582000000"] and reviewed() == ""
    expect ms_of(bill_of("AB123").at) == 0
    expect times_in(bill_of("AB123").readings) == "a -18000 by 18000, p 3600000 by -3600000, t 0"
  })
}

test "a sensor whose name begins with a hyphen can have an offset" {
  at_gantry(() => {
    seen = Reading { ..plate(1, -1000, "A", confidence: 97), sensor: "-cam" }
    run_on([axles(1, 0), seen], "{arguments} --offset=-cam=1s")
    expect charges() == [("A", 2)] and reviewed() == ""
    expect times_in(bill_of("A").readings) == "a 0, -cam -1000 by 1000"
  })
}

test "with its offset, a camera that's one vehicle behind gives each its own count" {
  at_gantry(() => {
    seen: List<Reading> = [plate(1, 1000, "AB123", 1, 97), plate(2, 2000, "CD456", 1, 97)]
    run_on(seen + [axles(1, 0), axles(2, 1000, count: 5)], "{arguments} --offset p=-1s")
    expect charges() == [("AB123", 2), ("CD456", 5)] and reviewed() == ""
  })
}

test "candidates are scored by corrected times, and listed with their offsets" {
  at_gantry(() => {
    readings = [axles(1, 0), axles(2, 300, count: 5), plate(1, 600, "AB123", confidence: 97)]
    run_on(readings, "{arguments} --offset p=-500ms")
    expect billed() == "" and reviewed() == "ambiguous a1, ambiguous a2, ambiguous p1"
    reviews = Peers.reviews.map(review => {
      candidates = review.candidates.map(one => "{times_in(one.readings)} scores {one.score}")
      "at {ms_of(review.at)}: {candidates.join(", ")}"
    })

    expect reviews.sorted() == [
      "at 0: p 600 by -500 scores 75",
      "at 100: a 0 scores 75, a 300 scores 50",
      "at 300: p 600 by -500 scores 50",
    ]
  })
}

test "a misread is found by its corrected time" {
  at_gantry(() => {
    run_on(
      [tag(1, 0, "AB123"), axles(1, 0), plate(1, 2090, "A8123", 1, 60)],
      "{joining} --offset p=-2s",
    )
    expect plates() == "AB123" and reviewed() == ""
    expect joined_in(bill_of("AB123").readings) == "misread p1 in 1: A8123"
    expect times_in(bill_of("AB123").readings) == "a 0, t 0, p 2090 by -2000"
  })
}

test "a tag is seen twice within 10 s of corrected time" {
  (amount, bills, reviews) = each(
    ("-5s", "", "seen_twice a1+p1+t1, seen_twice radio31"),
    ("-4999ms", "a1+p1+t1", "no_axle_count radio31"),
  )
  at_gantry(() => {
    again = Reading { ..tag(1, 15_000, "AB123", 3), sensor: "radio3" }
    run_on(vehicle(1, 0, "AB123") + [again], "{arguments} --offset radio3={amount}")
    expect billed() == bills and reviewed() == reviews
  })
}

test "a bad offset stops the worker from starting" {
  at_gantry(() => {
    report(vehicle(1, 0, "AB123"))
    for value in [
      "p", "p=500", "p=1.5s", "p=1h", "p=86401s", "=1s", "cam.1=1s", "p=1s --offset p=1s",
      "p=0s --offset p=1s",
    ] {
      run = run_command("{arguments} --offset {value}")
      expect run.exit_code == 2 and run.stderr.contains("--offset") and Peers.calls.is_empty()
    }

    run_on([], "{arguments} --offset p=-86400s")
    expect billed() == "a1+t1" and reviewed() == "no_axle_count p1"
  })
}

test "readings that were open when an offset was added, adjusted or dropped go by the new one" {
  settings = ["", " --offset p=1s", " --offset p=-500ms"]
  (before, after) = (each(0..3), each(0..3))
  at_gantry(() => {
    leave_open(fast_camera(), "{arguments}{settings[before]}")
    run_on([], "{arguments}{settings[after]}")
    if after == 2 {
      expect times_in(bill_of("AB123").readings) == "a 0, p 500 by -500, t 0" and reviewed() == ""
    } else if after == 1 {
      expect billed() == "" and reviewed() == "seen_twice a1+t1, seen_twice p1"
    } else {
      expect billed() == "" and reviewed() == "no_axle_count t1+p1, unidentified a1"
      expect times_in(review_for("no_axle_count").readings) == "t 0, p 500"
    }
  })
}

test "under another offset, a bill is sent again unchanged, and its lines are still repeats" {
  at_gantry(() => {
    failing = checkpoint()
    set_peer("billing", :status(503))
    run_on(fast_camera(), "{arguments} --offset p=-500ms")
    refused = failing.outgoing_calls("POST /bills")[0]

    since = checkpoint()
    set_peer("billing", :ok)
    run_on(fast_camera(), each(arguments, "{arguments} --offset a=500ms --offset t=500ms"))
    [again] = since.outgoing_calls("POST") else panic("it's sent once more")
    expect again.body == refused.body
  })
}

test "a reading that has been sent on is matched against by its sensor's new offset" {
  at_gantry(() => {
    run_on([plate(1, 3600_000, "AB123")])
    run_on(tag_and_count(1, 0, "AB123"), "{arguments} --offset p=-3600s")
    expect billed() == "" and reviewed() == "late a1+t1, no_axle_count p1"
    expect times_in(review_for("late").candidates[0].readings) == "p 3600000 by -3600000"
  })
}

// ## Offsets that were in force a short while ago

test "after a change of offset, a late plate isn't billed again, but the next vehicle is billed" {
  (before, after, error) = each(("", " --offset p=30s", -30_000), (" --offset p=-30s", "", 0))
  at_gantry(() => {
    run_on(tag_and_count(1, 0, "A"), "{arguments}{before}")
    late: List<Reading> = [plate(1, 30_000 + error, "A", 1, 97), axles(2, 30_000, count: 5)]
    next = [tag(2, 40_000, "B"), plate(2, 40_000 + error, "B", 1, 97), axles(3, 40_000)]
    run_on(late + next, "{arguments}{after}")
    expect billed() == "a1+t1, a3+p2+t2" and reviewed() == "seen_twice a2+p1"
    expect review_for("seen_twice").earlier_bills == [bill_ids()[0]]
  })
}

test "readings that were open at a change of offset aren't billed as two trips" {
  at_gantry(() => {
    leave_open(vehicle(1, 0, "A"))
    run_on([axles(2, 60_000, count: 5)], "{arguments} --offset t=60s")
    expect billed() == "" and reviewed() == "seen_twice a1+p1, seen_twice a2+t1"
  })
}

test "if every start has had an offset, a vehicle that comes back by that much is billed again" {
  at_gantry(() => {
    slow = "{arguments} --offset p=3600s"
    run_on(tag_and_count(1, 0, "A"), slow)
    run_on([plate(1, 0, "A", confidence: 97), axles(2, 3600_000)], slow)
    expect billed() == "a1+t1, a2+p1" and reviewed() == ""
  })
}

// ## Readings that a new offset has moved

// After the camera has jumped, CAR fits two counts, and OLD1's plate lands on the first of them.
fn after_jump(seq: Int, camera_ms: Int) -> List<Reading> {
  [
    axles(seq, 60_000),
    tag(seq, 60_300, "CAR"),
    plate(seq, camera_ms, "CAR", confidence: 97),
    axles(seq + 1, 60_550, count: 5),
  ]
}

test "after a clock jumps, an old vehicle's plate doesn't settle which count is a car's" {
  (before, after, ms) = each(("", " --offset p=60s", 0), (" --offset p=-60s", "", 60_000))
  at_gantry(() => {
    run_on([tag(1, 0, "OLD1"), plate(1, ms, "OLD1", 1, 97), axles(1, 0)], "{arguments}{before}")
    run_on(after_jump(2, ms + 300), "{arguments}{after}")
    expect plates() == "OLD1" and reviewed() == "ambiguous a2, ambiguous a3, ambiguous p2+t2"
    expect candidates_of(tag(2, 60_300, "CAR")) == "a2, a3"
  })
}

test "a reading that's moved by a millisecond casts doubt within 800 ms, for five minutes" {
  (ms, pause, is_billed) = each((801, 0s, false), (802, 0s, true), (801, 6m, true))
  at_gantry(() => {
    run_on(vehicle(1, 0, "OLD1"))
    process = start_command("{arguments} --offset p=1ms")
    run_for(pause)
    report(tag_and_count(2, ms, "CAR"))
    wait(35s)
    stop(process)
    expect plates() == if is_billed { "CAR, OLD1" } else { "OLD1" }
    expect reviewed() == if is_billed { "" } else { "ambiguous a2, ambiguous t2" }
  })
}

// ## A lane whose clocks are fast
//
// The machine's clock starts at the time from which the samples' are counted.

test "a bill that's dated ahead of the machine's clock is remembered for that much longer" {
  set_time_limit(120s)
  (lead, pause, reason) = each((0s, 90m, "too_old"), (2h, 90m, "seen_twice"), (2h, 4h, "too_old"))
  at_gantry(() => {
    process = start_command(arguments)
    report(vehicle(1, lead.ms(), "A"))
    expect becomes_true(35s, () => plates() == "A")
    run_for(pause)
    report(tag_and_count(2, lead.ms(), "A", lane: 2))
    wait(35s)
    stop(process)
    expect plates() == "A" and reviewed() == "{reason} a2+t2"
    expect (review_for(reason).earlier_bills == bill_ids()) == (reason == "seen_twice")
  })
}

// ## State that an older build saved

// A build with short ids billed GONE (seq 1, an hour before the samples begin) and forgot it, and
// then billed RECENT (2, at -104 s). It still had to send the bill for UNSENT (3, at -102 s), and a
// review of a tag (5, at -200 s) that fits 21 counts. The readings of OPEN (4, at -100 s) were
// open.
const short_ids: [u8] = embed "upgrades/short-ids.state"

test "after an upgrade from short ids, saved passages keep their ids, and old lines are repeats" {
  at_gantry(() => {
    write_file("state/state", short_ids)
    report(
      vehicle(1, -3600_000, "GONE") + vehicle(2, -104_000, "RECENT") + vehicle(4, -100_000, "OPEN")
    )
    run_on(vehicle(1, 0, "REBOOT"))
    expect plates() == "OPEN, REBOOT, UNSENT" and reviewed() == "ambiguous t5"
    expect bill_ids().has("m7.a.3") and Peers.calls.has(("review", "m7.t.5"))
    expect review_for("ambiguous").candidates.size == 20
      and review_for("ambiguous").candidate_count == 21
  })
}

test "after an upgrade from short ids, a trip that the older build billed isn't billed again" {
  at_gantry(() => {
    write_file("state/state", short_ids)
    process = start_command(arguments)
    run_for(each(0s, 10m))
    report(
      tag_and_count(30, -3600_000, "GONE", lane: 2) + tag_and_count(31, -104_000, "RECENT", lane: 2)
    )
    wait(35s)
    stop(process)
    expect plates() == "OPEN, UNSENT"
    expect reviewed() == "ambiguous t5, seen_twice a31+t31, too_old a30+t30"
  })
}

// The last build that joined no strays still had to send the bill for UNSENT (at -60 s), and three
// reviews of a car whose plate was misread (at -30 s). Another such car was open (AB123, at 0).
const before_strays: [u8] = embed "upgrades/before-strays.state"

test "state from before strays could be joined still opens" {
  at_gantry(() => {
    write_file("state/state", before_strays)
    run_on([])
    expect plates() == "UNSENT"
    expect reviewed()
      == "ambiguous a2, ambiguous a3, ambiguous p1, ambiguous p2, ambiguous t2, ambiguous t3"
  })
}

test "state from before --join-strays has its open readings joined, and its passages unchanged" {
  at_gantry(() => {
    write_file("state/state", before_strays)
    run_on([], joining)
    expect plates() == "AB123, UNSENT" and reviewed() == "ambiguous a2, ambiguous p1, ambiguous t2"
    expect Peers.calls.count((_, body) => body.contains("joined")) == 1
  })
}

// The last build that had no offsets billed GONE (at -2 h) and reviewed a plate from the sensor
// "slow" (at -4 h), and forgot both. It billed RECENT (at -10 m), whose readings it then forgot,
// and still had to send the bill for UNSENT. A's tag and count (at 0) and its plate (at 500) were
// open.
const before_offsets: [u8] = embed "upgrades/before-offsets.state"

test "state from before there were offsets still opens" {
  at_gantry(() => {
    write_file("state/state", before_offsets)
    run_on([])
    expect plates() == "UNSENT" and reviewed() == "no_axle_count t4+p4, unidentified a4"
  })
}

test "state from before --offset has its open readings corrected, and its passages unchanged" {
  at_gantry(() => {
    write_file("state/state", before_offsets)
    run_on([], "{arguments} --offset p=-500ms")
    expect plates() == "AB123, UNSENT" and reviewed() == ""
    expect times_in(bill_of("UNSENT").readings) == "a -60000, p -60000, t -60000"
  })
}

test "an offset doesn't get a trip from before --offset billed again, even a forgotten one" {
  at_gantry(() => {
    write_file("state/state", before_offsets)
    late =
      tag_and_count(30, -7200_000, "GONE", lane: 2) + tag_and_count(31, -600_000, "RECENT", lane: 2)
    run_on(late, "{arguments} --offset t=3600s --offset a=3600s --offset p=3599500ms")
    expect plates() == "AB123, UNSENT" and reviewed() == "seen_twice a31+t31, too_old a30+t30"
    expect review_for("seen_twice").earlier_bills == ["m7.a.2.axles.1.1803891000000000"]
  })
}

test "a bill from before --offset isn't moved by the offset of a sensor that had no part in it" {
  at_gantry(() => {
    write_file("state/state", before_offsets)
    later = tag_and_count(30, 0, "GONE", lane: 2) + tag_and_count(31, 6600_000, "RECENT", lane: 2)
    run_on(later, "{arguments} --offset slow=7200s --offset unheard=7200s --offset p=-500ms")
    expect plates() == "AB123, GONE, RECENT, UNSENT" and reviewed() == ""
  })
}

// The last build that kept no record of its offsets ran with p=-60s. It billed OLD1 (seq 2, at 0),
// and A by its tag and count (3, at 200 s). It still had to send the bill for UNSENT (1, at -200
// s).
const before_history: [u8] = embed "upgrades/before-history.state"

test "state with no record of its offsets still opens, and its bills are sent as they were" {
  at_gantry(() => {
    write_file("state/state", before_history)
    run_on([])
    expect plates() == "UNSENT" and reviewed() == ""
    expect times_in(bill_of("UNSENT").readings) == "a -200000, p -140000 by -60000, t -200000"
  })
}

test "state with no record of its offsets guards its trips by those that its bills show, and none" {
  (ms, offset, corrected) = each((260_000, "0s", 260_000), (200_000, "30s", 230_000))
  at_gantry(() => {
    write_file("state/state", before_history)
    run_on([plate(3, ms, "A"), axles(4, corrected, count: 5)], "{arguments} --offset p={offset}")
    expect plates() == "UNSENT" and reviewed() == "seen_twice a4+p3"
  })
}

test "in state with no record of its offsets, a reading that was sent on settles nothing" {
  at_gantry(() => {
    write_file("state/state", before_history)
    run_on(after_jump(4, 60_300))
    expect plates() == "UNSENT" and reviewed() == "ambiguous a4, ambiguous a5, ambiguous p4+t4"
  })
}

// A build that recorded its offsets ran with p=-60s, and billed OLD1 (seq 1, at 0) and A's tag and
// count (2, at 200 s). It then ran with p=30s, and still had to send the bill for UNSENT (3, at
// -200 s). The tag and count of OPEN (4, at 400 s) were open.
const with_history: [u8] = embed "upgrades/with-history.state"

test "state with a record of its offsets still opens, and guards its trips by just those" {
  (ms, bills, reviews) =
    each((260_000, "OPEN, UNSENT", "seen_twice a5+p3"), (200_000, "A, OPEN, UNSENT", ""))
  at_gantry(() => {
    write_file("state/state", with_history)
    run_on([plate(3, ms, "A"), axles(5, ms + 30_000)], "{arguments} --offset p=30s")
    expect plates() == bills and reviewed() == reviews
    expect Peers.reviews.all(review => review.earlier_bills == ["m7.a.2.axles.1.1803891800000000"])
    expect times_in(bill_of("UNSENT").readings) == "a -200000, p -230000 by 30000, t -200000"
  })
}

// ## Failures

test "billing's outage holds up no review, and its passages outlast a restart" {
  at_gantry(() => {
    set_peer("billing", each(:down, :stall, :status(503), :status(401)))
    report(vehicle(1, 2000, "A") + [axles(2, 9000)])
    first = start_command(early)
    wait(33s)
    expect reviewed() == "unidentified a2" and billed() == ""
    stop(first)
    expect first.stderr().contains("unsent passages: 1")

    set_peer("billing", :ok)
    second = start_command(arguments)
    expect becomes_true(1s, () => billed() == "a1+p1+t1")
    stop(second)
  })
}

test "when billing charges but replies too late, the retries charge nothing more" {
  at_gantry(() => {
    since = checkpoint()
    set_peer("billing", :slow(8s))
    report(vehicle(1, 2000, "A"))
    process = start_command(early)
    wait(20s)
    expect since.outgoing_calls("POST /bills").size >= 3 and billed() == "a1+p1+t1"

    set_peer("billing", :ok)
    wait(20s)
    stop(process)
    expect process.stderr().contains("unsent passages: 0") and billed() == "a1+p1+t1"
  })
}

test "what was delivered isn't sent again after a restart, even if the streams are read again" {
  at_gantry(() => {
    since = checkpoint()
    report(vehicle(1, 2000, "A"))
    first = start_command(early)
    expect becomes_true(4s, () => billed() == "a1+p1+t1")
    wait(100ms)
    stop(first)

    for name in ["a", "p", "t"] {
      write_file("in/copy-{name}.jsonl", read_file("in/{name}.jsonl") else panic("it's there"))
    }

    run_on([])
    expect since.outgoing_calls("POST").size == 1
  })
}

test "nothing is sent that couldn't be saved" {
  at_gantry(() => {
    report(vehicle(1, 2000, "A"))
    process = start_command(early)
    wait(1s)
    set_disk_fault(:full)
    expect process.wait_for_exit(5s) == 1 and billed() == ""
  })
}

test "a stop while the worker is starting isn't an error" {
  at_gantry(() => {
    set_disk_fault(:slow(100ms))
    process = start_command(arguments)
    wait(50ms)
    stop(process)
  })
}

test "the last save can take more than five seconds" {
  at_gantry(() => {
    report([axles(1, 0)])
    process = start_command(arguments)
    wait(1s)
    set_disk_fault(:slow(6s))
    process.signal(:term)
    expect process.wait_for_exit(30s) == 0
  })
}

type Tenths = Int where 0 <= it <= 100

test "a stop at any moment, however slow the disk, exits with 0 and loses nothing" (
  moment: Tenths,
  sync_time: Choice,
) {
  set_time_limit(120s)
  at_gantry(() => {
    quick = "{arguments} --window 1s"
    report(vehicle(1, 2000, "A") + [axles(2, 9000)])
    set_disk_fault(:slow([10ms, 500ms, 6s][sync_time]))
    first = start_command(quick)
    wait(5ms + 100ms * moment)
    first.signal(:term)
    expect first.wait_for_exit(30s) == 0

    set_disk_fault(:ok)
    second = start_command(quick)
    wait(3s)
    stop(second)
    expect billed() == "a1+p1+t1" and reviewed() == "unidentified a2"
  })
}

test "many passages at once get through two flaky services" {
  at_gantry(() => {
    set_peer("billing", :flaky(30))
    set_peer("review", :flaky(30))
    for seq in 1..=20 {
      report(vehicle(seq, seq * 2000, if seq % 2 == 0 { "UNKNOWN" } else { "V{seq}" }))
    }

    process = start_command("{arguments} --window 3s")
    expect becomes_true(
      5m,
      () => Peers.owners.size == 60 and Peers.bills.size == 10 and Peers.reviews.size == 10,
    )
    stop(process)
  })
}

test "whatever fails, each reading ends up in one passage, and nobody is billed twice" {
  set_time_limit(120s)
  at_gantry(() => {
    quick = "{arguments} --settle 500ms --window 1s"
    report(
      vehicle(1, 2000, "A") + vehicle(2, 4000, "UNKNOWN") + [plate(3, 9000, "C"), axles(3, 9000)]
    )
    simulate(() => {
      first = start_command(quick)
      wait(2s)
      first.signal(:term)
      _ = first.wait_for_exit(1m)
    })

    // If the first run closed the third vehicle's passage, this tag mustn't change it.
    report([tag(3, 9000, "C")])
    second = start_command(quick)
    expect becomes_true(10s, () => Peers.owners.size == 9)
    wait(2s)
    stop(second)
    expect second.stderr().contains("open readings: 0, unsent passages: 0")
    expect (billed(), reviewed()) is ("a1+p1+t1, a3+p3", "late t3, refused a2+p2+t2")
      | ("a1+p1+t1, a3+p3+t3", "refused a2+p2+t2")
  })
}
