// The loop that owns the state. Each round reads the streams, closes the passages that are due,
// saves, and only then lets the couriers have them.
import bytes { Bytes }
import error
import io
import tasks
import ./correlator { Correlator, Rules }
import ./dispatch { Desk, Dispatch, Receipt }
import ./follower { Follower, Line }
import ./outbox { Outbox }
import ./passage { Passage, have_own_ids }
import ./reading { ReadingId }
import ./seen { Arrival }
import ./services { Services }

const shortest_pause = 250ms
const longest_pause = 10s

pub data Setup { streams: Path, state_folder: Path, rules: Rules, services: Services }

// All three are saved in one file, so that a crash can't leave a reading in none of them, or in
// two.
type State { follower: Follower, correlator: Correlator, outbox: Outbox }
  // No passage that closes later can have the id of one that's waiting.
  claim every one in @outbox.passages {
    (one.is_named_for_source() or one.has_old_id()) and @correlator.has_closed(one.source())
  }

State is Bytes { is_saved = true }

// Works until the task is canceled, and then saves what's unfinished.
pub fn run(setup: Setup) {
  // Only the start can be cut short, and until then the saved state is all that there is.
  start_and_work(setup) catch io.Error { reason: :canceled, .. } {
    Log.line("stopped while starting")
  }
}

fn start_and_work(setup: Setup) {
  io.make_private_folders(setup.state_folder)
  _lock = io.lock("{setup.state_folder}/lock", 0s) catch io.Error { reason: :busy, .. } {
    fail error.other("another worker is using {setup.state_folder.display()}")
  }

  file: Path = "{setup.state_folder}/state"
  var state = load(file)
  state.correlator.start(setup.rules.offsets, Clock.now())
  with Dispatch = Desk() {
    // The last run may have died before its save was safely on the disk, so this saves again.
    save_and_send(file, state, state.outbox.passages)
    _ = tasks.all(() => state.correlate(setup, file), () => dispatch.run_couriers(setup.services))

    _ = state.outbox.update([], Dispatch.collect_receipts())
    tasks.uncanceled(forever, () => save(file, state))  // main limits how long this can take.
  }

  open = state.correlator.open_count()
  Log.line("stopped, with open readings: {open}, unsent passages: {state.outbox.passages.size}")
}

fn State.correlate(edit self, setup: Setup, file: Path) {
  proved require have_own_ids(@outbox.passages)
  claim have_own_ids(@outbox.passages)

  loop {
    began = Clock.monotonic()
    @run_round(setup, file) catch e {
      // A cancel makes file calls fail, and the last save makes up for that.
      if tasks.is_canceled() { return }
      fail e
    }

    pause = pause_after(Clock.monotonic() - began)
    if tasks.sleep(pause) is not :woke { return }

    // Time spent in a round doesn't count, so a slow one can't cut a window short.
    @correlator.pass_time(pause)
  }
}

// A large backlog makes rounds slow, and the couriers only run between them, so they get more time.
// But a round may also have been slow because the disk hung, or the process was suspended.
fn pause_after(round: Duration) -> Duration { (round * 4).clamp(shortest_pause, longest_pause) }

expect pause_after(1ms) == 250ms and pause_after(1s) == 4s and pause_after(1h) == 10s

fn State.run_round(edit self, setup: Setup, file: Path) {
  proved require have_own_ids(@outbox.passages)
  claim have_own_ids(@outbox.passages)

  // Every reading that leaves the correlator goes into the outbox, even if the round fails.
  claim every id: ReadingId {
    if @correlator.has_closed(id) and not (old @correlator).has_closed(id) {
      any one in @outbox.passages { one.has_reading(id) }
    }
  }

  // No reading is opened again, and no passage leaves the outbox unless a courier gave a receipt.
  claim every id: ReadingId {
    not (old @correlator).has_closed(id) or @correlator.has_closed(id)
  }

  claim every one in old @outbox.passages {
    @outbox.passages.has(one) or any Dispatch.collect_receipts returned given { given.has(one.id) }
  }

  has_news = read_streams(edit @follower, setup.streams, edit @correlator)
  receipts = Dispatch.collect_receipts()
  to_send = @advance(setup.rules, receipts, Clock.now())
  if has_news or not receipts.is_empty() or not to_send.is_empty() {
    save_and_send(file, self, to_send)
  }
}

// Moves the passages that are due to the outbox, and returns those that now have to be sent.
fn State.advance(
  edit self,
  rules: Rules,
  receipts: Map<Text, Receipt>,
  now: Moment,
) -> List<Passage> {
  proved require have_own_ids(@outbox.passages)
  claim have_own_ids(@outbox.passages)
  claim every one in result { @outbox.passages.has(one) }
  claim every id: ReadingId {
    if @correlator.has_closed(id) and not (old @correlator).has_closed(id) {
      any one in @outbox.passages { one.has_reading(id) and result.has(one) }
    }
  }

  claim every id: ReadingId {
    not (old @correlator).has_closed(id) or @correlator.has_closed(id)
  }

  claim every one in old @outbox.passages { @outbox.passages.has(one) or receipts.has(one.id) }

  closed = @correlator.close_due(rules, now)
  prove every one in closed {
    every other in @outbox.passages { one.id != other.id }
  } by {
    passage.id_names_one_reading(one, other)
  }

  @outbox.update(closed, receipts)
}

// Returns true if there were any new lines.
fn read_streams(edit from: Follower, folder: Path, edit into: Correlator) -> Bool {
  claim every id: ReadingId { into.has_closed(id) == (old into).has_closed(id) }

  // A whole file may be read again, so these are counted and not logged one by one.
  var presumed = 0
  has_news = from.read_new(folder, line => {
    if take_in(edit into, line) is some(:presumed_repeat) { presumed += 1 }
  })

  if presumed > 0 {
    Log.line("lines skipped as repeats of forgotten readings: {presumed}")
  }

  has_news
}

// A line that can't be used is logged, and stays in its file for the operator.
fn take_in(edit into: Correlator, line: Line) -> Arrival? {
  claim every id: ReadingId { into.has_closed(id) == (old into).has_closed(id) }

  arrived = reading.parse(line.text) catch e {
    Log.line("{line.file}, line {line.number}: skipped, as it isn't a reading: {e}")
    return none
  }

  into.accept(arrived)
}

// If a passage were sent first, a crash could put its readings into a second, different one.
fn save_and_send(file: Path, state: State, passages: [Passage]) {
  proved require have_own_ids(state.outbox.passages)
  proved require every one in passages { state.outbox.passages.has(one) }
  claim before Dispatch.offer(offered) {
    offered == passages
      and last io.save(file, contents) returned _
      and contents == bytes.encode(state)
  }

  save(file, state)
  Dispatch.offer(passages)
}

fn save(file: Path, state: State) {
  proved require have_own_ids(state.outbox.passages)

  io.save(file, bytes.encode(state))
}

fn load(file: Path) -> State {
  claim if succeeds { have_own_ids(result.outbox.passages) }

  saved = io.read(file) catch io.Error { reason: :missing, .. } {
    return State { follower: Follower(), correlator: Correlator(), outbox: Outbox() }
  }

  match bytes.try_decode<State>(saved) {
    some(state) if not outbox.repeats_an_id(state.outbox.passages) => state
    else => fail error.other("{file.display()} is damaged")
  }
}
