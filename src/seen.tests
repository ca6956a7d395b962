import ./samples { axles, tag, year_9999 }

const day = 24 * 3600 * 1000

// It has seen these readings, and forgotten them.
fn long_after(ids: [ReadingId]) -> Seen {
  var seen = Seen()
  for id in ids { expect seen.add(id, 0s) is :new }
  seen.forget_old(1h)
  seen
}

test "a line that differs in its sensor, seq, kind, lane or time is new, even much later" {
  first = axles(1, 0).id()
  other = each(
    ReadingId { ..first, sensor: "b" },
    ReadingId { ..first, seq: 2 },
    ReadingId { ..first, kind: :tag },
    ReadingId { ..first, lane: 2 },
    ReadingId { ..first, at: first.at + each(1us, -1us) },
  )
  var seen = Seen()
  expect seen.add(first, 0s) is :new and seen.add(first, 0s) is :repeat
  seen.forget_old(each(0s, 1h))
  expect seen.add(other, 1h) is :new
}

test "a used number among its sensor's readings is new for an hour, and then presumed a repeat" {
  var seen = Seen()
  for id in [axles(1, 0).id(), axles(2, 60_000).id()] { _ = seen.add(id, 0s) }
  seen.forget_old(1h - 1ms)
  expect not seen.has(axles(1, 30_000).id())
  seen.forget_old(1h)
  expect seen.add(axles(1, 30_000).id(), 1h) is :presumed_repeat
}

test "a straggler is new, however late, if its number was only used on another day" {
  var seen = long_after([axles(2, 0).id(), axles(1, day).id(), axles(3, day + 9000).id()])
  expect seen.add(axles(2, day + 5000).id(), 1h) is :new
}

test "a wrong date doesn't hide a reboot" {
  var seen = long_after([tag(1, 0, "A").id(), tag(2, each(5 * 3600_000, year_9999), "Z").id()])
  expect seen.add(tag(each(1, 2), 2 * 3600_000, "B").id(), 1h) is :new
}

test "ten days of a sensor that sees four lanes take a few hundred bytes" {
  ids = List.filled_by(14_400, seq => axles(seq, seq * 60_000, lane: seq % 4).id())
  seen = long_after(ids)
  expect ids.all(id => seen.has(id)) and bytes.encode(seen).size < 800
}
