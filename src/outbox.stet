// The passages that have been closed, and that no service is known to have taken yet.
import bytes { Bytes }
import ./dispatch { Receipt }
import ./passage { Doubt, Passage }

pub type Outbox { pub readonly passages: List<Passage> = [] }
pub Outbox is Bytes

pub fn Outbox.new() -> Outbox { Outbox {} }

// Adds the passages that have just closed, and removes those that were taken. One that billing
// refused stays, for review. Returns the passages that now have to be sent.
pub fn Outbox.update(edit self, closed: [Passage], receipts: Map<Text, Receipt>) -> List<Passage> {
  claim every one in closed { result.has(one) }
  claim every one in result { @passages.has(one) }
  claim every one in old @passages {
    match receipts.get(one.id) {
      none => @passages.has(one)
      some(:refused) => result.has(for_review(one))
      some(:taken) => true
    }
  }

  // Nothing that a service has answered is kept to be billed again.
  claim every one in @passages {
    if one.outcome is :bill(_) and receipts.has(one.id) { closed.has(one) }
  }

  to_send = @passages.filter(one => receipts.get(one.id) == :refused).map(for_review) + closed
  @passages.retain(one => not receipts.has(one.id))
  @passages.extend(to_send)
  to_send
}

fn for_review(refused: Passage) -> Passage {
  claim result.id == refused.id and result.readings == refused.readings
  claim result.outcome is :review(_)

  Passage { ..refused, outcome: :review(Doubt { reason: :refused }) }
}
