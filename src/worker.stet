// The loop that owns the state. Each round reads the streams, closes the passages that are due,
// saves, and only then lets the couriers have them.
import bytes { Bytes }
import error
import io
import tasks
import ./correlator { Correlator, Rules }
import ./dispatch { Desk, Dispatch }
import ./follower { Follower, Line }
import ./outbox { Outbox }
import ./passage { Passage }
import ./reading
import ./services { Services }

const shortest_pause = 250ms
const longest_pause = 10s

pub data Setup { streams: Path, state_folder: Path, rules: Rules, services: Services }

// All three are saved in one file, so that a crash can't leave a reading in none of them, or in
// two.
data State { follower: Follower, correlator: Correlator, outbox: Outbox }
State is Bytes { is_saved = true }

// Works until the task is canceled, and then saves what's unfinished.
pub fn run(setup: Setup) {
  io.make_private_folders(setup.state_folder)
  _lock = io.lock("{setup.state_folder}/lock", 0s) catch io.Error { reason: :busy, .. } {
    fail error.other("another worker is using {setup.state_folder.display()}")
  }

  file: Path = "{setup.state_folder}/state"
  var state = load(file)
  with Dispatch = Desk() {
    // The last run may have died before its save was safely on the disk, so this saves again.
    save_and_send(file, state, state.outbox.passages)
    _ = tasks.all(() => state.correlate(setup, file), () => dispatch.run_couriers(setup.services))

    _ = state.outbox.update([], Dispatch.collect_receipts())
    as_cleanup(() => save(file, state))
  }

  open = state.correlator.open_count()
  Log.line("stopped, with open readings: {open}, unsent passages: {state.outbox.passages.size}")
}

fn State.correlate(edit self, setup: Setup, file: Path) {
  loop {
    began = Clock.monotonic()
    @run_round(setup, file) catch e {
      // A cancel makes file calls fail, and the last save makes up for that.
      if tasks.is_canceled() { return }
      fail e
    }

    pause = pause_after(Clock.monotonic() - began)
    if tasks.sleep(pause) is not :woke { return }

    // Time spent in a round doesn't count, so a slow one can't cut a window short.
    @correlator.pass_time(pause)
  }
}

// A large backlog makes rounds slow, and the couriers only run between them, so they get more time.
// But a round may also have been slow because the disk hung, or the process was suspended.
fn pause_after(round: Duration) -> Duration { (round * 4).clamp(shortest_pause, longest_pause) }

expect pause_after(1ms) == 250ms and pause_after(1s) == 4s and pause_after(1h) == 10s

fn State.run_round(edit self, setup: Setup, file: Path) {
  has_news = @follower.read_new(setup.streams, line => take_in(edit @correlator, line))
  receipts = Dispatch.collect_receipts()
  to_send = @outbox.update(@correlator.close_due(setup.rules), receipts)
  if has_news or not receipts.is_empty() or not to_send.is_empty() {
    save_and_send(file, self, to_send)
  }
}

// A line that can't be used is logged, and stays in its file for the operator.
fn take_in(edit into: Correlator, line: Line) {
  arrived = reading.parse(line.text) catch e {
    return Log.line("{line.file}, line {line.number}: skipped, as it isn't a reading: {e}")
  }

  if into.accept(arrived) is :reused_number {
    Log.line("{line.file}, line {line.number}: skipped, as its sensor has used that seq before")
  }
}

// If a passage were sent first, a crash could put its readings into a second, different one.
fn save_and_send(file: Path, state: State, passages: [Passage]) {
  proved require every one in passages { state.outbox.passages.has(one) }
  claim before Dispatch.offer(offered) {
    offered == passages and last io.save(_, contents) returned _ and contents == bytes.encode(state)
  }

  save(file, state)
  Dispatch.offer(passages)
}

fn save(file: Path, state: State) { io.save(file, bytes.encode(state)) }

fn load(file: Path) -> State {
  saved = io.read(file) catch io.Error { reason: :missing, .. } {
    return State { follower: Follower(), correlator: Correlator(), outbox: Outbox() }
  }

  bytes.try_decode<State>(saved) else fail error.other("{file.display()} is damaged")
}
