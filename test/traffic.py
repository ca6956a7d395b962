#!/usr/bin/env python3
# Runs the built worker on made-up traffic, whose truth is known, against real HTTP services that
# sometimes fail. Readings are lost, repeated, shuffled and held back, and the worker is killed and
# stopped. VEHICLES sets the size.
import collections
import os
import random
import signal

from harness import Sensors, Services, key, run_worker, vehicle_count, write_stream

VEHICLES = vehicle_count(5000)
LANES = 4
rng = random.Random(1)

# ## The traffic

sensors = Sensors()
lines = []  # (when it arrives, its reading)
stragglers = []  # The same, for lines that are held back until their vehicle could have settled.
held_back = {}  # The kinds of reading that straggle, for each vehicle that has any.
clean = set()  # Vehicles that every sensor saw, with room in front and behind.


# Makes a reading, and has it arrive up to five seconds later, and sometimes twice.
def send(vehicle, kind, lane, ms, **fields):
    reading = sensors.report(vehicle, kind, lane, ms, **fields)
    for _ in range(2 if rng.random() < 0.05 else 1):
        (stragglers if kind in held_back.get(vehicle, ()) else lines).append((ms + rng.randrange(5000), reading))


clocks, ahead = [0] * LANES, [None] * LANES
for vehicle in range(VEHICLES):
    # The two halves are written seconds apart, which is longer than this test's window. So the road
    # goes quiet between them, and only stragglers are written with the other half.
    if vehicle == VEHICLES // 2:
        clocks, half = [max(clocks) + 60_000] * LANES, len(lines)
    lane, plate = vehicle % LANES, f"V{vehicle}"
    tailgates = rng.random() < 0.05
    clocks[lane] += rng.randrange(300, 500) if tailgates else rng.randrange(1000, 3000)
    ms = clocks[lane]
    has_tag, has_plate, has_axles = (rng.random() < rate for rate in (0.8, 0.97, 0.99))
    if vehicle < VEHICLES // 2 and lane < 2:
        [held_back[vehicle]] = rng.choices([{"axles"}, {"tag", "plate"}, {"tag"}, {"plate"}], [4, 4, 1, 1])
    if has_tag:
        send(vehicle, "tag", lane, ms + rng.randrange(-150, 150), tag=f"T{vehicle}", plate=plate)
    if has_plate:
        send(vehicle, "plate", lane, ms + rng.randrange(-150, 150), plate=plate, confidence=rng.randrange(85, 101))
    if has_axles:
        send(vehicle, "axles", lane, ms, axles=2 + vehicle % 5)
    if tailgates:
        clean.discard(ahead[lane])
    elif has_tag and has_plate and has_axles:
        clean.add(vehicle)
    ahead[lane] = vehicle
lines.sort(key=lambda line: line[0])

# ## The runs

services = Services(status=lambda: 500 if rng.random() < 0.002 else 201)
passages, truth = services.passages, sensors.vehicle_of
seconds_left = 60 + VEHICLES / 500


def append(part):
    for kind in ("tag", "plate", "axles"):
        write_stream((reading for _, reading in part if reading["kind"] == kind), kind, "a")


def run_until(condition, stop_with, window="3s"):
    global seconds_left
    options = ["--settle", "1s", "--window", window]
    seconds_left -= run_worker(options, condition, seconds_left, stop_with=stop_with).seconds


append(lines[:half])
# Two lanes have no stragglers, so their bills show that the settling time has passed. The long
# window keeps the other lanes' readings open, however slow this machine is.
run_until(lambda: len(passages) >= VEHICLES // 10, signal.SIGKILL, window="1h")
os.rename("in/tag.jsonl", "in/tag-old.jsonl")
append(stragglers + lines[half:])
run_until(lambda: len(passages) >= VEHICLES * 6 // 10, signal.SIGTERM)
run_until(lambda: services.has_all(sensors), signal.SIGINT)

# ## The rules

assert not services.changed, services.changed[:3]
placed = [key(one) for _, body in passages.values() for one in body["readings"]]
assert sorted(placed) == sorted(truth), "each reading is in exactly one passage"

bills = services.bodies("/bills")
billed = collections.Counter(int(bill["plate"][1:]) for bill in bills)
assert max(billed.values()) == 1, "nobody is billed twice"
assert clean <= set(billed), "every clear passage is billed"

for bill in bills:
    counted, *named = (truth[key(one)] for one in bill["readings"])
    assert set(named) == {int(bill["plate"][1:])} and bill["axles"] == 2 + counted % 5, bill

# In a line of tailgaters, if the axle count is lost at one end, and the tag and plate at the other,
# what's left looks just like a line that's one shorter. Nothing else may mix two vehicles.
kinds_seen = collections.defaultdict(set)
for (sensor, _), vehicle in truth.items():
    kinds_seen[vehicle].add(sensor.split("-")[0])
mixed = {}  # Whose axle count each vehicle was wrongly given.
for _, body in passages.values():
    counted, *named = (truth[key(one)] for one in body["readings"])
    mixed.update((vehicle, counted) for vehicle in named if vehicle != counted)
for vehicle in [vehicle for vehicle in mixed if "axles" not in kinds_seen[vehicle]]:
    while vehicle in mixed:
        vehicle = mixed.pop(vehicle)
    assert kinds_seen[vehicle] == {"axles"}, vehicle
assert not mixed, mixed

reasons = collections.Counter(body["reason"] for body in services.bodies("/reviews"))
print(f"{VEHICLES} vehicles, {len(truth)} readings, {len(bills)} bills, reviews: {dict(reasons)}")
