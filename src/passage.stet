// A passage, and the rule that sends it to billing or to review.
import bytes { Bytes }
import json { Json }
import unicode
import ./ledger { Standing }
import ./matching { Candidate, Group }
import ./reading { AxleCount, Name, Reading, ReadingId, min_confidence }

const min_axles = 2
const max_axles = 20

// `id` is the idempotency key of every call that's made for this passage.
pub data Passage { id: Text, gantry: Name, readings: Readings, outcome: Outcome }
pub Passage is Bytes

pub type Readings = List<Reading> where it.size > 0
pub type Outcome = bill(Charge) | review(Doubt)

pub data Charge { plate: Text, tag: Text?, axles: AxleCount }

pub data Doubt {
  reason: Reason,
  candidates: List<Candidate> = [],
  unlisted: Size = 0,              // how many more candidates there are
  earlier_bills: List<Text> = [],  // the ids of bills that may be for the same trip
}

pub type Reason =
  | ambiguous       // It could belong with any of the candidates.
  | late            // The rest of the vehicle's readings have already been sent on.
  | seen_twice      // The same plate or tag was seen moments apart.
  | unidentified    // There's no tag or plate.
  | no_axle_count   // There's nothing to set the toll by.
  | two_tags        // Either account could be the one to charge.
  | unsure_plate    // It's garbled, or there's no tag and the camera wasn't confident.
  | refused         // Billing won't charge it.
  | too_old         // A forgotten bill from the same time may have been for this trip.
  | odd_axle_count  // No vehicle has that many axles, or that few.

pub Reason is Json

// The id comes from the first reading, which for a bill is the axle count. So a vehicle gets the
// same id even if the worker's state is lost, and the streams are read again.
pub fn Passage.new(gantry: Name, take readings: Readings, take outcome: Outcome) -> Passage {
  claim result.is_named_for_source()
    and result.readings == old readings
    and result.outcome == old outcome

  ReadingId { sensor, seq, kind, lane, at } = readings[0].id()
  Passage {
    id: "{gantry}.{sensor}.{seq}.{kind.name}.{lane}.{at.micros()}",
    gantry,
    readings,
    outcome,
  }
}

pub spec fn Passage.has_reading(self, id: ReadingId) -> Bool {
  any one in @readings { one.id() == id }
}

pub spec fn Passage.source(self) -> ReadingId { @readings[0].id() }

pub spec fn Passage.is_named_for_source(self) -> Bool {
  first = @readings[0]
  @id == "{@gantry}.{first.sensor}.{first.seq}.{first.kind().name}.{first.lane}.{first.at.micros()}"
}

// A passage that was saved in version 1 of the state keeps the id that it had.
pub spec fn Passage.has_old_id(self) -> Bool {
  @id == "{@gantry}.{@readings[0].sensor}.{@readings[0].seq}"
}

// Names have no dots, so an id can only be read in one way.
pub proof fn id_names_one_reading(one: Passage, other: Passage) {
  require one.is_named_for_source(), other.is_named_for_source() or other.has_old_id()
  claim if one.id == other.id { one.source() == other.source() }
}

pub spec fn have_own_ids(passages: [Passage]) -> Bool {
  every later in 0..passages.size {
    every earlier in 0..later { passages[earlier].id != passages[later].id }
  }
}

// It could be a real vehicle's.
pub spec fn Charge.makes_sense(self) -> Bool {
  opaque
  2 <= @axles <= 20
    and (any char in @plate.chars { unicode.is_letter(char) or unicode.is_digit(char) })
    and every char in @plate.chars {
      char != '?' and char != '*' and unicode.category(char) != :control
    }
}

// `already_sent` has those of the group's readings that are in an earlier passage.
pub fn judge(group: Group, already_sent: [Reading], standing: Standing) -> Outcome {
  // A reading that could fit another vehicle goes to review, with its candidates or 20 of them.
  claim if not group.possible_partners.is_empty() {
    result is :review(doubt)
      and doubt.reason is :ambiguous
      and doubt.unlisted >= group.unlisted_partners
      and (doubt.candidates.starts_with(group.possible_partners)
        or (doubt.candidates.size == 20 and doubt.unlisted > 0))
  }

  claim if result is :review(doubt) { doubt.candidates.size <= 20 }

  // Nothing is billed that has been sent on before, or that may be billed in another lane.
  claim if result is :bill(_) {
    already_sent.is_empty() and group.twins.is_empty() and standing is :unbilled
  }

  // Nobody pays unless their tag or their plate was surely read, or for axles that weren't counted.
  claim if result is :bill(charge) {
    any one in group.readings {
      one.plate() == charge.plate and (one.tag() is not none or (one.confidence() else 0) >= 90)
    }
  }

  claim if result is :bill(charge) {
    any one in group.readings { one.axles() == charge.axles }
  }

  claim if result is :bill(charge) {
    (charge.tag is none or any one in group.readings { one.tag() == charge.tag })
      and every one in group.readings { one.tag() is none or one.tag() == charge.tag }
  }

  claim if result is :bill(charge) { charge.makes_sense() }

  // A vehicle with one tag and an axle count is billed, if nothing else casts doubt on it.
  claim if group.possible_partners.is_empty()
      and group.twins.is_empty()
      and already_sent.is_empty()
      and standing is :unbilled
      and group.readings.any(one => one.axles() is not none)
      and group.readings.count(one => one.tag() is not none) == 1
      and (every one in group.readings { 2 <= (one.axles() else 2) <= 20 })
      and (every one in group.readings {
        if one.plate() is some(plate) { is_legible(plate) } else { true }
      }) {
    result is :bill(_)
  }

  if not group.possible_partners.is_empty() {
    return review_with_candidates(:ambiguous, group, already_sent)
  }

  if not already_sent.is_empty() { return review_with_candidates(:late, group, already_sent) }
  if not group.twins.is_empty() or standing is :billed {
    return review_with_candidates(:seen_twice, group, already_sent)
  }

  charge = charge_for(group.readings) catch reason { return :review(Doubt { reason }) }
  if standing is :maybe_billed { return :review(Doubt { reason: :too_old }) }
  if not is_legible(charge.plate) { return :review(Doubt { reason: :unsure_plate }) }
  if not (min_axles <= charge.axles <= max_axles) {
    return :review(Doubt { reason: :odd_axle_count })
  }

  :bill(charge)
}

fn is_legible(plate: Str) -> Bool {
  chars = plate.char_list()
  chars.any(char => unicode.is_letter(char) or unicode.is_digit(char))
    and not chars.any(char => char is '?' | '*' or unicode.category(char) is :control)
}

fn review_with_candidates(reason: Reason, group: Group, already_sent: [Reading]) -> Outcome {
  var all = group.possible_partners + group.twins
  if not already_sent.is_empty() { all.push(Candidate { score: 100, readings: already_sent }) }

  candidates = matching.shortlist(all, one => one.score)
  unlisted = group.unlisted_partners + all.size - candidates.size
  :review(Doubt { reason, candidates, unlisted })
}

fn charge_for(readings: [Reading]) -> Charge fails Reason {
  if readings.all(one => one.plate() is none) { fail Reason.unidentified }
  axles =
    readings.first_where(one => one.axles() is not none)?.axles() else fail Reason.no_axle_count

  witness = readings.first_where(one => one.tag() is not none)
    else readings.first_where(
      one => one.confidence() is some(percent) and percent >= min_confidence
    )
    else fail Reason.unsure_plate
  if readings.any(one => one.tag() is not none and one.tag() != witness.tag()) {
    fail Reason.two_tags
  }

  plate = witness.plate() else panic("tags and camera readings name a plate")
  Charge { plate, tag: witness.tag(), axles }
}

// Returns true if all three sensors have reported, so that there's nothing more to wait for.
pub fn is_complete(readings: [Reading]) -> Bool {
  readings.any(one => one.tag() is not none)
    and readings.any(one => one.confidence() is not none)
    and readings.any(one => one.axles() is not none)
}
