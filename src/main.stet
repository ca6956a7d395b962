// gantry --gantry NAME --streams FOLDER --state FOLDER
import cli
import client
import io
import sockets
import web
import ./correlator { Rules, Span }
import ./dispatch
import ./offsets { Offsets, SensorOffset }
import ./reading { Name }
import ./services
import ./worker

// Joins a toll gantry's readings into passages, and sends each to billing or to review. Set
// BILLING_URL, BILLING_TOKEN, REVIEW_URL and REVIEW_TOKEN.
data Options {
  gantry: Name,  // this gantry's name, which begins each passage's id
  streams: cli.File,  // the folder of .jsonl files that the sensors add to
  state: cli.File,  // the folder to keep unfinished work in
  tolerance: Span = 400ms,  // how far a vehicle's tag or plate can be from its axle count
  window: Span = 30s,  // how long a passage waits for more evidence
  settle: Span?,  // bill a complete, clear passage this soon, and risk a wrong count
  join_strays: Bool,  // join misread plates, and tags heard in the next lane, to their vehicles
  offsets: List<SensorOffset>,  // add this to a sensor's times, as in camera=-500ms
}

Options is cli.Cli {
  gantry as "--gantry NAME"
  streams as "--streams FOLDER"
  state as "--state FOLDER"
  offsets as "--offset SENSOR=AMOUNT"
}

// Only the couriers call the services, and they're only given passages that are in the saved state.
claim never uses web.Client.send except [services.Services.deliver]
claim never uses services.Services.deliver except [dispatch.run_couriers]
claim never uses dispatch.Dispatch.offer except [worker.save_and_send]

// A passage only leaves the outbox with a receipt, and only a courier gives one.
claim never uses dispatch.Dispatch.finish except [dispatch.run_courier]

// How long the last save may take, after a signal.
const grace = 30s

fn main() -> u8 {
  options = cli.read<Options>("gantry") catch e { return cli.report(e) }
  Options { gantry, tolerance, window, join_strays, .. } = options
  offsets = Offsets.from(options.offsets)
    else return cli.report(cli.invalid("gantry", "--offset names a sensor twice"))

  // A late reading may give no sign that it's coming, so only the whole window is safe.
  settle = options.settle else window
  setup = worker.Setup {
    streams: options.streams.path(),
    state_folder: options.state.path(),
    rules: Rules { gantry, tolerance, settle, window, join_strays, offsets },
    services: services.from_env() catch e { return io.report(2, "gantry: {e}") },
  }

  // The couriers log their own failures.
  with Http = client.new_pool(quiet: true) {
    (exit_code, _) = sockets.until_signal([:int, :term, :hup], grace, () => {
      worker.run(setup) catch e { return io.report(1, "gantry: {e}") }
      0
    })

    exit_code
  }
}
