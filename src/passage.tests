import ./samples { axles, plate, tag }

fn judged(readings: [Reading]) -> Outcome { judge(Group { readings }, [], :unbilled) }
fn doubt(reason: Reason) -> Outcome { :review(Doubt { reason }) }

test "a tag and an axle count are billed, however unsure the camera was" {
  charge = Charge { plate: "A", tag: "T-A", axles: 5 }
  expect judged([axles(1, 0, count: 5), tag(1, 0, "A")]) == :bill(charge)
  expect judged([axles(1, 0, count: 5), plate(1, 0, "A", confidence: 5), tag(1, 0, "A")])
    == :bill(charge)
}

test "without a tag, the camera has to be confident" {
  expect judged([axles(1, 0), plate(1, 0, "a-1", confidence: 90)])
    == :bill(Charge { plate: "A1", tag: none, axles: 2 })
  expect judged([axles(1, 0), plate(1, 0, "A", confidence: 89)]) == doubt(:unsure_plate)
}

test "a vehicle that lacks a name or an axle count is reviewed" {
  expect judged([axles(1, 0)]) == doubt(:unidentified)
  expect judged([tag(1, 0, "A"), plate(1, 0, "A")]) == doubt(:no_axle_count)
}

test "two reads of a tag are billed, and two different tags are reviewed" {
  expect judged([axles(1, 0), tag(1, 0, "A"), tag(2, 0, "A")]) is :bill(_)
  expect judged([axles(1, 0), tag(1, 0, "A"), tag(2, 0, "A", number: "other")]) == doubt(:two_tags)
}

test "a twin or an earlier passage stops a bill, and is shown to the reviewer" {
  readings: List<Reading> = [axles(1, 0), tag(1, 0, "A")]
  twin = Candidate { score: 50, readings: [tag(2, 200, "A", lane: 2)] }
  expect judge(Group { readings, twins: [twin] }, [], :unbilled)
    == :review(Doubt { reason: :seen_twice, candidates: [twin] })

  earlier = Candidate { score: 100, readings: [axles(1, 0)] }
  expect judge(Group { readings }, [axles(1, 0)], :billed)
    == :review(Doubt { reason: :late, candidates: [earlier] })
}

test "only a passage that would be billed is too old" {
  expect judge(Group { readings: [axles(1, 0), tag(1, 0, "A")] }, [], :maybe_billed)
    == doubt(:too_old)
  expect judge(Group { readings: [tag(1, 0, "A")] }, [], :maybe_billed) == doubt(:no_axle_count)
}

test "a garbled plate is reviewed, even on a tag, and any alphabet's letters or digits will do" {
  garbled = each("*", "A*1", "...", "\u{a0}", "A\u{7f}", "A\u{85}", "A\n")
  expect judged([axles(1, 0), tag(1, 0, garbled)]) == doubt(:unsure_plate)
  expect judged([axles(1, 0), tag(1, 0, each("7", "٣٤", "京·A", "Ж"))]) is :bill(_)
}

test "a trip that may have been billed is reviewed for that, before its plate or its count" {
  odd = Group { readings: [axles(1, 0, count: 21), plate(1, 0, "?")] }
  expect judge(odd, [], :billed) == doubt(:seen_twice)
  expect judge(odd, [], :maybe_billed) == doubt(:too_old)
}

expect Passage("m7", [axles(41, 0), tag(1, 0, "A")], doubt(:late)).id
  == "m7.a.41.axles.1.1803891600000000"
