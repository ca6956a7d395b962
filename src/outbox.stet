// The passages that have been closed, and that no service is known to have taken yet.
import bytes { Bytes }
import ./dispatch { Receipt }
import ./passage { Doubt, Passage, have_own_ids }

pub type Outbox { pub readonly passages: List<Passage> = [] }
pub Outbox is Bytes

pub fn Outbox.new() -> Outbox { Outbox {} }

// Adds the passages that have just closed, and removes those that were taken. One that billing
// refused stays, for review. Returns the passages that now have to be sent.
pub fn Outbox.update(edit self, closed: [Passage], receipts: Map<Text, Receipt>) -> List<Passage> {
  // Keys and receipts go by id, so of two passages with one id, one could be lost.
  proved require have_own_ids(@passages) and have_own_ids(closed)
  proved require every one in closed {
    every other in @passages { one.id != other.id }
  }

  claim have_own_ids(@passages)
  claim every one in closed { result.has(one) }
  claim every one in result { @passages.has(one) }
  claim every one in old @passages {
    match receipts.get(one.id) {
      none => @passages.has(one)
      some(:refused) => result.has(for_review(one))
      some(:taken) => true
    }
  }

  // It holds nothing else.
  claim every one in @passages {
    closed.has(one) or any earlier in old @passages { one == earlier or one == for_review(earlier) }
  }

  // Nothing that a service has answered is kept to be billed again.
  claim every one in @passages {
    if one.outcome is :bill(_) and receipts.has(one.id) { closed.has(one) }
  }

  to_send = @passages.filter(one => receipts.get(one.id) == :refused).map(for_review) + closed
  @passages.retain(one => not receipts.has(one.id))
  @passages.extend(to_send)
  to_send
}

fn for_review(refused: Passage) -> Passage {
  claim result.id == refused.id
    and result.gantry == refused.gantry
    and result.readings == refused.readings
  claim result.outcome is :review(_)

  // It has no earlier bills, since its own is the only one that its trip can have.
  Passage { ..refused, outcome: :review(Doubt { reason: :refused }) }
}

// This runs when a saved outbox is read, so it mustn't compare every pair.
pub fn repeats_an_id(passages: [Passage]) -> Bool {
  claim result == not have_own_ids(passages)

  var ids = Set<Text>()
  for done, one in passages {
    invariant every id: Text {
      ids.has(id) == any earlier in passages[..done] { earlier.id == id }
    }

    if not ids.add(one.id) { return true }
  }

  false
}
