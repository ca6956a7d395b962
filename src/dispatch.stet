// Couriers take passages to the services, and try again until they get an answer. Each service has
// its own, so that an outage of one holds up neither the other nor the reading of the streams.
import backoff
import tasks
import ./passage { Passage }
import ./services { Services }

const couriers_per_service = 4
const first_delay = 500ms
const longest_delay = 30s

const has_work = tasks.Notify.new()

pub shared port Dispatch = Desk {
  offer,
  next,
  put_back,
  pause,
  pause_left,
  finish,
  collect_receipts,
}

pub type Receipt = taken | refused
pub type Service = billing | review

// New passages go first, so that some that a service keeps failing on can't block the rest.
type Tray {
  fresh: Deque<Passage> = Deque(),
  failed: Deque<Passage> = Deque(),
  paused_until: MonotonicTime? = none,  // The service has asked for no calls before this.
}

// This is only in memory. Whatever has no receipt is offered again at the next start.
pub type Desk {
  billing: Tray = Tray {},
  review: Tray = Tray {},
  receipts: Map<Text, Receipt> = Map(),
}

pub fn Desk.new() -> Desk { Desk {} }

fn service_for(sent: Passage) -> Service {
  if sent.outcome is :bill(_) { :billing } else { :review }
}

fn Desk.tray(self, service: Service) -> edit Tray {
  match service {
    :billing => @billing
    :review => @review
  }
}

pub fn Desk.offer(edit self, passages: [Passage]) {
  for one in passages { @tray(service_for(one)).fresh.push_back(one) }
  has_work.wake_all()
}

pub fn Desk.next(edit self, service: Service) -> Passage? {
  edit tray = @tray(service)
  tray.fresh.pop_front() else tray.failed.pop_front()
}

pub fn Desk.put_back(edit self, take one: Passage) {
  service = service_for(one)
  @tray(service).failed.push_back(one)
  has_work.wake_all()
}

pub fn Desk.pause(edit self, service: Service, until: MonotonicTime) {
  edit tray = @tray(service)
  tray.paused_until = max(tray.paused_until else until, until)
}

pub fn Desk.pause_left(self, service: Service, now: MonotonicTime) -> Duration? {
  until = try @tray(service).paused_until
  if until > now { until - now } else { none }
}

pub fn Desk.finish(edit self, id: Str, receipt: Receipt) { @receipts[id] = receipt }

pub fn Desk.collect_receipts(edit self) -> Map<Text, Receipt> { replace(edit @receipts, Map()) }

// Delivers what's offered, until the task is canceled.
pub fn run_couriers(to: Services) {
  tasks.each_index(2 * couriers_per_service, index => {
    run_courier(to, if index < couriers_per_service { :billing } else { :review })
  })
}

fn run_courier(to: Services, service: Service) {
  // A receipt is for the passage that was just sent, and says what the service answered.
  claim before Dispatch.finish(id, receipt) {
    last Services.deliver(_, sent) returned answer and sent.id == id and match receipt {
      :taken => answer is :taken
      :refused => answer is :refused
    }
  }

  var retries = backoff.Backoff.new(Int.max_value(), first_delay, longest_delay)
  while has_work.wait_for_item(() => Dispatch.next(service)) is :ok(one) {
    while Dispatch.pause_left(service, Clock.monotonic()) is some(time) {
      if tasks.sleep(time) is not :woke { return }
    }

    match to.deliver(one) {
      :taken => {
        Dispatch.finish(one.id, :taken)
        match one.outcome {
          :bill(_) => Log.line("{one.id}: billed")
          :review(doubt) => Log.line("{one.id}: sent to review ({doubt.reason})")
        }
      }
      :refused => {
        Dispatch.finish(one.id, :refused)
        Log.line("{one.id}: refused by billing")
      }
      :unconfirmed(setback) => {
        if tasks.is_canceled() { return }
        Log.line("{one.id}: {service} didn't confirm, so it will be sent again: {setback.why}")
        Dispatch.pause(service, Clock.monotonic() + setback.wait)

        // It's kept during the wait, or an idle courier would send it again at once.
        if not retries.wait() { return }
        Dispatch.put_back(one)
        continue
      }
    }

    retries.reset()
  }
}
