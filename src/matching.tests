import ./samples { Drawn, as_echo, as_misread, axles, names, plate, tag }

fn groups_of(readings: [Reading]) -> List<Group> {
  group(readings, 400ms, [Offsets {}], (_, _) => true)
}

// Writes each group's readings, then "?" and each possible partner, and "=" and each twin.
fn grouped(readings: [Reading]) -> Text {
  groups_of(readings)
    .map(found => {
      partners = found.possible_partners.map(other => "?{names(other.readings)}:{other.score}")
      twins = found.twins.map(other => "={names(other.readings)}")
      names(found.readings) + partners.join("") + twins.join("")
    })
    .join(" ")
}

test "readings are grouped by lane and time" {
  first = [tag(1, 0, "A"), plate(1, 90, "A"), axles(1, 50)]
  beside = [tag(2, 0, "B", lane: 2), axles(2, 50, lane: 2)]
  behind = [plate(2, 2000, "C"), axles(3, 2050)]
  expect grouped(first[..] + beside + behind) == "a1+t1+p1 a3+p2 a2+t2"
}

test "a count fits up to the tolerance, on either side" {
  expect grouped([tag(1, -400, "A"), plate(1, 400, "A"), axles(1, 0)]) == "a1+t1+p1"
  expect grouped([tag(1, each(-401, 401), "A"), axles(1, 0)]) == "t1 a1"
}

test "a tag that's read again joins its sighting" {
  expect grouped([tag(1, 0, "A"), tag(2, 30, "A"), axles(1, 0)]) == "a1+t1+t2"
}

test "a tag between two vehicles isn't given to the nearer one" {
  expect grouped([axles(1, 0), tag(1, 100, "A"), axles(2, 500)]) == "t1?a1:75?a2:0 a1?t1:75 a2?t1:0"
}

test "another vehicle's reading settles which of two counts is a tag's" {
  expect grouped([axles(1, 0), tag(1, 250, "A"), axles(2, 500), plate(1, 600, "B")])
    == "a1+t1 a2+p1"
}

test "a vehicle's own plate settles which of two counts is its tag's" {
  expect grouped([axles(1, 0), tag(1, 250, "A"), axles(2, 500), plate(1, 0, "A")]) == "a1+p1+t1 a2"
}

test "a nearer count casts doubt and is a candidate, even if it doesn't fit" {
  expect grouped([axles(1, 0), tag(1, 251, "A"), axles(2, 500), plate(1, 0, "A")])
    == "p1+t1?a1:38?a2:0 a1?p1+t1:38 a2?p1+t1:0"
  expect grouped([axles(1, 0), tag(1, 249, "A"), axles(2, 500), plate(1, 500, "A")])
    == "t1+p1?a1:0?a2:38 a1?t1+p1:0 a2?t1+p1:38"
}

test "a nearer count in another lane casts no doubt" {
  expect grouped([axles(1, 0), tag(1, 300, "A"), axles(2, 300, lane: each(0, 2))])
    .starts_with("a1+t1 ")
}

test "the vehicle that fits the nearer count is a rival" {
  expect grouped([axles(1, 0), plate(1, 0, "A"), tag(1, 251, "A"), axles(2, 500), tag(2, 500, "B")])
    == "p1+t1?a1:38?a2:0 t2?a2:100 a1?p1+t1:38 a2?p1+t1:0?t2:100"
}

test "a vehicle that's unresolved anyway lists a count that's nearer than all that fit" {
  rivals = [axles(1, 0), plate(1, 0, "A"), tag(2, 0, "B"), axles(2, 500)]
  expect grouped(rivals + [tag(1, 251, "A")]).contains("p1+t1?a1:38?a2:0 ")
  expect grouped(rivals + [tag(1, 250, "A")]).contains("p1+t1?a1:38 ")
}

test "a tag and a plate that disagree both claim the count" {
  expect grouped([tag(1, 0, "A"), plate(1, 200, "B"), axles(1, 0)])
    == "t1?a1:100 p1?a1:50 a1?t1:100?p1:50"
}

test "a plate or a tag that's back within ten seconds has a twin" {
  first = [tag(1, 0, "A"), axles(1, 0)]
  expect grouped(first[..] + [plate(1, 10_000, "A", lane: 2)]) == "a1+t1=p1 p1=a1+t1"
  expect grouped(first[..] + [plate(1, 10_001, "A", lane: 2)]) == "a1+t1 p1"
  expect grouped(first[..] + [tag(2, 0, "B", lane: 2, number: "T-A")]) == "a1+t1=t2 t2=a1+t1"
}

test "an echo is grouped in the lane that it counts as having, and is no rival in its own" {
  echo = as_echo(tag(1, 50, "A", lane: 2), 1)
  expect grouped([echo, plate(1, 0, "A"), axles(1, 0), plate(2, 0, "B", lane: 2), axles(2, 0, 2)])
    == "a1+p1+t1 a2+p2"
}

test "a tag and its echo are in one order, even if only their lanes tell them apart" {
  both = [tag(1, 0, "A"), as_echo(tag(1, 0, "A", lane: 2), 1)]
  expect groups_of(both) == groups_of(both.reversed())
}

test "a misread is grouped with its tag, and is no twin of the plate that it spelled" {
  misread = as_misread(plate(1, 90, "B", confidence: 89), "A")
  expect grouped([tag(1, 0, "A"), misread, axles(1, 0), tag(2, 3000, "B")]) == "a1+t1+p1 t2"
}

test "each reading is in one group, whatever their order" (drawn: List<Drawn>) {
  readings = List.filled_by(drawn.size, seq => drawn[seq].reading(seq))
  groups = groups_of(readings)
  expect groups.flat_map(found => found.readings).sorted_by(one => one.seq) == readings
  expect groups_of(readings.reversed()) == groups
}
