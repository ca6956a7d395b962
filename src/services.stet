// The billing and review services. README.md says what each has to do.
import format
import json { Json }
import web
import ./matching { Candidate }
import ./passage { Passage, Reason }
import ./reading { Reading }

const timeout = 5s
const longest_retry_after = 10m

pub data Services { billing: web.Client, review: web.Client }

pub type Delivery =
  | taken
  | refused               // Billing hasn't charged it, and never will under this key.
  | unconfirmed(Setback)  // It may have arrived or not, so it has to be sent again.

// `wait` is how long the service asked to be left alone.
pub data Setback { why: Text, wait: Duration = 0s }

data Bill {
  id: Text,
  gantry: Text,
  lane: Size,
  at: Moment,
  axles: Int,
  plate: Text,
  tag: Text?,
  readings: List<Listed>,
}

data Case {
  id: Text,
  gantry: Text,
  lane: Size,
  at: Moment,
  reason: Reason,
  readings: List<Listed>,
  candidates: List<ListedCandidate>,
  candidate_count: Int,
  earlier_bills: List<Text>,
}

// A disputed bill has to show what the sensors really said, so a reading keeps its lane, plate and
// time.
data Listed { reading: format.Flat<Reading>, joined: Text?, offset_ms: Int? }
data ListedCandidate { score: Int, readings: List<Listed> }

Bill is Json
Case is Json

pub fn from_env() -> Services {
  Services {
    billing: web.from_env(url: "BILLING_URL", bearer: "BILLING_TOKEN"),
    review: web.from_env(url: "REVIEW_URL", bearer: "REVIEW_TOKEN"),
  }
}

// Makes one attempt to hand the passage to the service that it's meant for.
pub fn Services.deliver(self, sent: Passage) -> Delivery {
  // Every attempt has the passage's own id as its key, and goes to the right service.
  claim before web.Client.send(client, _, call) {
    call.headers == [("idempotency-key", sent.id[..])]
      and identical(client, if sent.outcome is :bill(_) { @billing } else { @review })
  }

  // A passage is only given up when the service has said so.
  claim if result is :taken {
    any web.Client.send returned answer { answer.status() is some(200..=299) }
  }

  claim if result is :refused {
    sent.outcome is :bill(_) and any web.Client.send returned answer { answer.status() == 422 }
  }

  body = body_of(sent)
  call = web.Request {
    method: "POST",
    headers: [("idempotency-key", sent.id)],
    body: :json(body),
    timeout,
  }

  answer = match sent.outcome {
    :bill(_) => @billing.send("/bills", call)
    :review(_) => @review.send("/reviews", call)
  }

  match answer.status() {
    some(200..=299) => :taken
    some(422) if sent.outcome is :bill(_) => :refused
    else => :unconfirmed(Setback { why: answer.describe(), wait: requested_wait(answer) })
  }
}

fn requested_wait(answer: web.SendResult) -> Duration {
  :response(response) = answer else return 0s
  response.retry_after(Clock.now(), longest_retry_after) else 0s
}

fn body_of(sent: Passage) -> Text {
  Passage { id, gantry, outcome, .. } = sent
  lane = sent.readings[0].counted_lane()
  at = sent.readings[0].corrected_at()
  readings = sent.readings.map(listed)
  match outcome {
    :bill(charge) => json.encode(Bill {
      id,
      gantry,
      lane,
      at,
      axles: charge.axles,
      plate: charge.plate,
      tag: charge.tag,
      readings,
    })
    :review(doubt) => json.encode(Case {
      id,
      gantry,
      lane,
      at,
      reason: doubt.reason,
      readings,
      // A review from version 1 of the state still has all of its candidates.
      candidates: matching.shortlist(doubt.candidates, one => one.score).map(listed_candidate),
      candidate_count: doubt.candidates.size + doubt.unlisted,
      earlier_bills: doubt.earlier_bills,
    })
  }
}

fn listed(one: Reading) -> Listed {
  joined: Text? = match one.joined {
    none => none
    some(:echo(_)) => "echo"
    some(:misread(_)) => "misread"
  }

  offset_ms: Int? = if one.offset == 0s { none } else { one.offset.ms() }
  Listed { reading: format.Flat(one), joined, offset_ms }
}

fn listed_candidate(one: Candidate) -> ListedCandidate {
  ListedCandidate { score: one.score, readings: one.readings.map(listed) }
}
