// Holds readings until their passage can be closed. It uses no ports, and is told when time passes.
import bytes { Bytes }
import ./matching { Group }
import ./number_set { NumberSet }
import ./passage { Outcome, Passage }
import ./reading { Name, Reading, ReadingId }

pub data Rules {
  gantry: Name,
  tolerance: Duration,  // how far a vehicle's tag or plate can be from its axle count
  settle: Duration,     // how long a complete, clear passage waits for a rival to turn up
  window: Duration,     // how long any other reading waits for more evidence
}

// How long readings are still matched against after their passage has closed. Without them, a late
// reading could be given to the wrong vehicle just because the right one had gone.
const memory = 5m

data Held { reading: Reading, since: Duration }
data Sensor { numbers: NumberSet, latest: Moment }

pub type Correlator {
  // Windows run on the time that the worker has been running. So they aren't used up while it's
  // stopped, and a sensor's wrong clock can't hold one open.
  elapsed: Duration = 0s,
  sensors: Map<Text, Sensor> = Map(),
  open: Map<ReadingId, Held> = Map(),
  closed: List<Held> = [],
}
  claim every id, held in @open { held.reading.id() == id }

pub Correlator is Bytes

// `reused_number` is a number that was seen before, on a reading too recent to be a repeat.
pub type Arrival = new | repeat | reused_number

spec fn Correlator.has_seen(self, id: ReadingId) -> Bool {
  @sensors.get(id.sensor) is some(sensor) and sensor.numbers.holds(id.seq)
}

pub fn Correlator.new() -> Correlator { Correlator {} }

pub fn Correlator.open_count(self) -> Size { @open.size }

pub fn Correlator.accept(edit self, take arrived: Reading) -> Arrival {
  // A reading is taken in the first time that it comes, and never again.
  claim (result is :new) == not (old self).has_seen((old arrived).id())
  claim every id: ReadingId {
    @has_seen(id) == (id == (old arrived).id() or (old self).has_seen(id))
  }

  claim every id: ReadingId {
    if result is :new and id == (old arrived).id() {
      @open.get(id)?.reading == old arrived
    } else {
      @open.get(id) == (old @open).get(id)
    }
  }

  first = Sensor { numbers: NumberSet.new(), latest: arrived.at }
  edit sensor = @sensors.get_or_insert(arrived.sensor, first)
  if not sensor.numbers.add(arrived.seq) {
    return if arrived.at > sensor.latest { :reused_number } else { :repeat }
  }

  sensor.latest = max(sensor.latest, arrived.at)
  id = arrived.id()
  @open[id] = Held { reading: arrived, since: @elapsed }
  :new
}

pub fn Correlator.pass_time(edit self, time: Duration) {
  claim identical(@open, old @open) and identical(@sensors, old @sensors)

  @elapsed += time

  // A reading is judged when its window ends, against all that was remembered when it came.
  earliest_arrival = @open.map((_, held) => held.since).min() else @elapsed
  @closed.retain(held => earliest_arrival - held.since < memory)
}

spec fn copies_in(readings: [Reading], id: ReadingId) -> Int {
  readings.count(one => one.id() == id)
}

spec fn Correlator.copies_open(self, id: ReadingId) -> Int {
  if @open.has(id) { 1 } else { 0 }
}

// Closes the passages that are due. Read the streams to their ends first, or a window could close
// on a reading whose partner has already arrived.
pub fn Correlator.close_due(edit self, rules: Rules) -> List<Passage> {
  // Each open reading either stays open or goes into exactly one passage, and no other does.
  claim every id: ReadingId {
    result.sum(one => copies_in(one.readings, id)) + @copies_open(id) == (old self).copies_open(id)
  }

  claim identical(@sensors, old @sensors)

  var passages = List<Passage>()
  if @open.is_empty() { return passages }

  known = @open.map((_, held) => held.reading) + @closed.map(held => held.reading)
  lagging = @lagging_sensors()
  for group in matching.group(known, rules.tolerance) {
    outcome = @outcome_if_due(group, lagging, rules) else continue
    passages.push(Passage(rules.gantry, @close(group.readings), outcome))
  }

  passages
}

fn Correlator.outcome_if_due(self, group: Group, lagging: Set<Text>, rules: Rules) -> Outcome? {
  arrivals = group.readings.filter_map(one => @open.get(one.id())?.since)
  first_arrival = try arrivals.min()
  outcome = passage.judge(group, group.readings.filter(one => not @open.has(one.id())))
  if @elapsed - first_arrival >= rules.window { return outcome }

  is_settled = outcome is :bill(_)
    and passage.is_complete(group.readings)
    and arrivals.all(arrival => @elapsed - arrival >= rules.settle)
    and not group.readings.any(one => lagging.has(one.sensor))
  if is_settled { outcome } else { none }
}

// A gap in a sensor's numbers is a reading that may still come, and change how the others pair up.
// It's waited for as long as the reading just after the gap is open.
fn Correlator.lagging_sensors(self) -> Set<Text> {
  var lagging = Set<Text>()
  for id, _ in @open {
    if id.seq > 1 and not @sensors[id.sensor].numbers.has(id.seq - 1) { lagging.add(id.sensor) }
  }

  lagging
}

// Closes those of the readings that are open, and returns them.
fn Correlator.close(edit self, readings: [Reading]) -> List<Reading> {
  claim every id: ReadingId {
    copies_in(result, id) + @copies_open(id) == (old self).copies_open(id)
  }

  var taken = List<Reading>()
  for one in readings {
    held = @open.swap_remove(one.id()) else continue
    @closed.push(Held { reading: held.reading, since: @elapsed })
    taken.push(held.reading)
  }

  taken
}
