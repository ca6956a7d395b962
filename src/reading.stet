// What the gantry's sensors report. Each line of a stream is one Reading, in JSON.
import bytes { Bytes }
import format
import json { Json }

// Names go into passage ids and HTTP headers, where a dot separates them.
pub type Name = Text where is_name(it), "must be 1 to 64 letters, digits, hyphens or underscores"

pub type PlateNumber = Text where not plain_plate(it).is_empty(), "can't be blank"
pub type TagNumber = Text where not it.is_blank(), "can't be blank"
pub type Percent = Int where 0 <= it <= 100
pub type AxleCount = Int where it >= 1

// What's added to a sensor's times, to make up for its clock.
pub type Offset = Duration where -24h <= it <= 24h

// Below this, the camera's reading isn't enough to bill a vehicle that showed no tag.
pub const min_confidence = 90

// A sensor counts its readings in `seq`, and starts again when it reboots. All but `joined` and
// `offset` is as the sensor gave it, so match by `counted_lane()`, `corrected_at()` and `plate()`.
pub data Reading {
  sensor: Name,
  seq: Size,
  lane: Size,
  at: Moment,
  detail: format.Flat<Detail>,
  joined: Frozen<Join>? = none,  // Few readings have one, so it's kept out of line.
  offset: Offset = 0s,
} where can_join(detail.value, joined)

// A line can't say that it's joined, or give its own offset.
pub Reading is Json { skip joined, offset }
pub Reading is Bytes

// What a stray reading counts as having, in place of its own.
pub type Join = echo(lane: Size) | misread(plate: Text)

pub type Detail = tag(TagRead) | plate(PlateRead) | axles(AxleRead)
pub Detail is Json { tag = :member("kind") }

// A tag carries the plate that it's registered to.
pub data TagRead { tag: TagNumber, plate: PlateNumber }
pub data PlateRead { plate: PlateNumber, confidence: Percent }
pub data AxleRead { axles: AxleCount }

pub type Kind = tag | plate | axles

// Two lines are one reading just when they agree on all of this.
pub data ReadingId { sensor: Text, seq: Size, kind: Kind, lane: Size, at: Moment }

fn is_name(text: Str) -> Bool {
  1 <= text.size <= 64
    and text.bytes.all(byte => byte.is_letter() or byte.is_digit() or byte is '-' | '_')
}

// A tag's plate and a confident camera's are never overruled, and only a tag changes lanes.
fn can_join(detail: Detail, joined: Frozen<Join>?) -> Bool {
  match joined {
    none => true
    some(:echo(_)) => detail is :tag(_)
    some(:misread(_)) => detail is :plate(read) and read.confidence < min_confidence
  }
}

// Tag issuers and cameras write one plate in different ways, such as "ab-123" and "AB 123".
fn plain_plate(plate: Str) -> Text { plate.replace(" ", "").replace("-", "").upper_ascii() }

pub fn parse(line: [u8]) -> Reading { json.decode<Reading>(line) }

pub fn Reading.id(self) -> ReadingId {
  ReadingId { sensor: @sensor, seq: @seq, kind: @kind(), lane: @lane, at: @at }
}

pub fn Reading.kind(self) -> Kind {
  match @detail.value {
    :tag(_) => :tag
    :plate(_) => :plate
    :axles(_) => :axles
  }
}

pub spec fn Reading.as_it_came(self) -> Reading { Reading { ..self, joined: none, offset: 0s } }

pub spec fn Reading.unjoined(self) -> Reading { Reading { ..self, joined: none } }

pub fn Reading.corrected_at(self) -> Moment { @at + @offset }

pub fn Reading.counted_lane(self) -> Size {
  if @joined is some(:echo(lane)) { lane } else { @lane }
}

// Returns the plate that this counts as naming, spelled for comparing. An axle count names none.
pub fn Reading.plate(self) -> Text? {
  match @detail.value {
    :tag(read) => plain_plate(read.plate)
    :plate(read) => if @joined is some(:misread(plate)) { plate } else { plain_plate(read.plate) }
    :axles(_) => none
  }
}

pub fn Reading.tag(self) -> Str? {
  if @detail.value is :tag(read) { read.tag } else { none }
}

pub fn Reading.axles(self) -> AxleCount? {
  if @detail.value is :axles(read) { read.axles } else { none }
}

// Returns how sure the camera was, or none if this isn't the camera's reading.
pub fn Reading.confidence(self) -> Percent? {
  if @detail.value is :plate(read) { read.confidence } else { none }
}
