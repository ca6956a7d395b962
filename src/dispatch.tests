import sim
import system { FakeLog }
import web
import ./passage { Charge }
import ./samples { axles }

with Dispatch = Desk(), Http = web.FakeHttp {}, Log = FakeLog.new()

fn bill(seq: Int) -> Passage {
  Passage("m7", [axles(seq, 0)], :bill(Charge { plate: "A", tag: none, axles: 2 }))
}

fn run_for(time: Duration) {
  client = web.Client { site: web.site("https://toll.example") }
  tasks.limit_waits(time, () => run_couriers(Services { billing: client, review: client }))
}

test "a new passage goes before one that has failed, and only to its own service" {
  Dispatch.put_back(bill(1))
  Dispatch.offer([bill(2)])
  expect Dispatch.next(:review) is none
  expect Dispatch.next(:billing) == bill(2) and Dispatch.next(:billing) == bill(1)
}

test "a passage is sent until it's answered, with the same key, and then has a receipt" {
  Http.replies = [web.reply(500), :timed_out, web.reply(201)]
  Dispatch.offer([bill(1)])
  run_for(5m)
  expect Http.sent.size == 3 and Http.sent.all(call => call.header("idempotency-key") == bill(1).id)
  expect Dispatch.collect_receipts() == Map.of_pairs([(bill(1).id, :taken)])
  expect Dispatch.collect_receipts().is_empty()
}

test "a refusal is final" {
  Http.replies = [web.reply(422)]
  Dispatch.offer([bill(1)])
  run_for(5m)
  expect Http.sent.size == 1 and Dispatch.collect_receipts().get(bill(1).id) == :refused
}

test "a service that keeps failing is called a few times a minute, however many are waiting" {
  Dispatch.offer(List.filled_by(100, bill))
  run_for(10m)
  expect 80 <= Http.sent.size <= 190 and Dispatch.collect_receipts().is_empty()
}

test "every courier obeys Retry-After" {
  Http.replies = List.filled(4, web.reply(429, headers: [("retry-after", "120")]))
  Dispatch.offer(List.filled_by(100, bill))
  run_for(119s)
  expect Http.sent.size == 4
}

test "a passage that has just failed isn't sent again at once by an idle courier" {
  Http.replies = [web.reply(500), web.reply(201)]
  Dispatch.offer([bill(1)])
  run_for(200ms)
  expect Http.sent.size == 1
}

test "Retry-After holds back the idle couriers too" {
  Http.replies = [web.reply(429, headers: [("retry-after", "120")])]
  Dispatch.offer([bill(1)])
  _ = tasks.all(
    () => run_for(119s),
    () => {
      _ = tasks.sleep(10s)
      Dispatch.offer([bill(2)])
    },
  )

  expect Http.sent.size == 1
}

const tick = 50ms

// Makes the offers, and returns the time of each call, which may be up to a tick late.
fn call_times(offers: [Duration], length: Duration) -> List<Duration> {
  var times = List<Duration>()
  _ = tasks.all(
    () => for step in 0..length / tick {
      for seq, time in offers {
        if time == tick * step { Dispatch.offer([bill(seq)]) }
      }

      _ = tasks.sleep(tick)
      times.grow_to(Http.sent.size, tick * (step + 1))
    },
    () => run_for(length),
  )

  times
}

type Second = Int where 0 <= it <= 8
type Answer = taken | broken | silent | busy(Second)

test "whatever a service answers, it gets the pauses that it's owed, and then every passage" (
  offers: [Second; 6],
  answers: [Answer; 6],
) {
  // Replies take no time, so a call that's on its way when one comes is in the same tick.
  sim.set_max_delay(0ms)
  Http.replies = answers.map(answer => match answer {
    :taken => web.reply(201)
    :broken => web.reply(500)
    :silent => :timed_out
    :busy(seconds) => web.reply(429, headers: [("retry-after", "{seconds}")])
  }) + List.filled(offers.size, web.reply(201))

  times = call_times(offers.map(second => 1s * second), 1m)
  keys = Http.sent.map(call => copy (call.header("idempotency-key") else panic("each has a key")))
  for index, answer in answers {
    for later in index + 1..times.size {
      pause = times[later] - times[index] + tick
      if keys[later] == keys[index] { expect answer is not :taken and pause >= 250ms }

      // A call for another passage in the same tick may have been on its way already.
      if answer is :busy(seconds) and (keys[later] == keys[index] or times[later] > times[index]) {
        expect pause >= 1s * seconds
      }
    }
  }

  expect Dispatch.collect_receipts().size == offers.size
}

test "a passage that always fails holds up no other" {
  Dispatch.offer([bill(1)])
  _ = tasks.all(
    () => run_for(5m + 1s),
    () => {
      _ = tasks.sleep(5m)
      Http.replies = [web.reply(201)]
      Dispatch.offer([bill(2)])
    },
  )

  expect Dispatch.collect_receipts().keys() == [bill(2).id]
}

test "one service's Retry-After doesn't hold back the other" {
  now = Clock.monotonic()
  Dispatch.pause(:billing, now + 2m)
  Dispatch.pause(:billing, now + 1s)
  expect Dispatch.pause_left(:billing, now) == 2m and Dispatch.pause_left(:review, now) is none
}
