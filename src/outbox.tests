import ./passage { Charge }
import ./samples { axles }

fn bill(seq: Int) -> Passage {
  Passage("m7", [axles(seq, 0)], :bill(Charge { plate: "A", tag: none, axles: 2 }))
}

test "a taken passage leaves, a refused one goes to review, and the rest stay" {
  var outbox = Outbox()
  expect outbox.update([bill(1), bill(2), bill(3)], Map()) == [bill(1), bill(2), bill(3)]

  receipts: Map<Text, Receipt> = Map.of_pairs([(bill(1).id, :taken), (bill(2).id, :refused)])
  refused = Passage("m7", [axles(2, 0)], :review(Doubt { reason: :refused }))
  expect outbox.update([bill(4)], receipts) == [refused, bill(4)]
  expect outbox.passages == [bill(3), refused, bill(4)]
}

test "two passages with one id are noticed, wherever they are" {
  expect repeats_an_id([bill(1), bill(2), for_review(bill(1))])
  expect not repeats_an_id([bill(1), bill(2)]) and not repeats_an_id([])
}
