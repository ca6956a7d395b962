import ./passage { Charge, Doubt }
import ./samples { as_echo, as_misread, axles, plate, tag }

fn bill() -> Passage {
  Passage("m7", [axles(1, 0), tag(4, 20, "A")], :bill(Charge { plate: "A", tag: "T-A", axles: 2 }))
}

fn case() -> Passage {
  candidates: List<Candidate> = [Candidate { score: 95, readings: [axles(1, 0)] }]
  Passage("m7", [tag(4, 20, "A")], :review(Doubt {
    reason: :ambiguous,
    candidates,
    earlier_bills: ["b"],
  }))
}

const axles_json =
  `{"kind":"axles","sensor":"a","seq":1,"lane":1,"at":"2027-03-01T09:00:00.000Z",` + `"axles":2}`

const tag_json = `{"kind":"tag","sensor":"t","seq":4,"lane":1,"at":"2027-03-01T09:00:00.020Z",`
  + `"tag":"T-A","plate":"A"}`

fn delivered(sent: Passage, status: u16) -> Delivery {
  var http = web.FakeHttp { replies: [web.reply(status)] }
  services = Services {
    billing: web.Client { site: web.site("https://billing.example") },
    review: web.Client { site: web.site("https://review.example") },
  }

  with Http = edit http { services.deliver(sent) }
}

test "a bill says whom to charge, and a review has the reason and the candidates" {
  expect body_of(bill())
    == `{"id":"m7.a.1.axles.1.1803891600000000",`
      + `"gantry":"m7","lane":1,"at":"2027-03-01T09:00:00.000Z",`
      + `"axles":2,"plate":"A","tag":"T-A","readings":[`
      + axles_json
      + ","
      + tag_json
      + `]}`
  expect body_of(case())
    == `{"id":"m7.t.4.tag.1.1803891600020000",`
      + `"gantry":"m7","lane":1,"at":"2027-03-01T09:00:00.020Z",`
      + `"reason":"ambiguous","readings":[`
      + tag_json
      + `],"candidates":[{"score":95,"readings":[`
      + axles_json
      + `]}],"candidate_count":1,"earlier_bills":["b"]}`
}

test "a stray is listed as it came, among candidates too, and its passage has its vehicle's lane" {
  misread = as_misread(plate(1, 0, "a-8", lane: 2, confidence: 60), "A")
  candidates: List<Candidate> = [Candidate { score: 100, readings: [misread] }]
  sent = Passage("m7", [as_echo(tag(4, 20, "A"), 2)], :review(Doubt { reason: :late, candidates }))
  expect body_of(sent)
    == `{"id":"m7.t.4.tag.1.1803891600020000",`
      + `"gantry":"m7","lane":2,"at":"2027-03-01T09:00:00.020Z","reason":"late","readings":[`
      + tag_json.replace(`"tag":"T-A"`, `"joined":"echo","tag":"T-A"`)
      + `],"candidates":[{"score":100,"readings":[`
      + `{"kind":"plate","sensor":"p","seq":1,"lane":2,"at":"2027-03-01T09:00:00.000Z",`
      + `"joined":"misread","plate":"a-8","confidence":60}`
      + `]}],"candidate_count":1,"earlier_bills":[]}`
}

test "a reading is listed with its own time and its offset, and its passage has the corrected time" {
  count = Reading { ..axles(1, 0), offset: 18s }
  doubt = Doubt { reason: :late, candidates: [Candidate { score: 100, readings: [count] }] }
  expect body_of(Passage("m7", [Reading { ..tag(4, 20, "A"), offset: -500ms }], :review(doubt)))
    == `{"id":"m7.t.4.tag.1.1803891600020000",`
      + `"gantry":"m7","lane":1,"at":"2027-03-01T08:59:59.520Z","reason":"late","readings":[`
      + tag_json.replace(`"tag":"T-A"`, `"offset_ms":-500,"tag":"T-A"`)
      + `],"candidates":[{"score":100,"readings":[`
      + axles_json.replace(`"axles":2`, `"offset_ms":18000,"axles":2`)
      + `]}],"candidate_count":1,"earlier_bills":[]}`
}

test "a 2xx means that the passage was taken" {
  expect delivered(each(bill(), case()), each(200, 201, 204)) is :taken
}

test "only billing can refuse a passage, and only with a 422" {
  expect delivered(bill(), 422) is :refused
  expect delivered(case(), 422) is :unconfirmed(_)
  expect delivered(bill(), each(302, 400, 401, 404, 409, 429, 500, 503)) is :unconfirmed(_)
}
