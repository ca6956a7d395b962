#!/usr/bin/env python3
# Runs the built worker on a backlog in which 5% of plates are misread and 3% of tags are also heard
# in the next lane, without --join-strays and with it, and then with every sensor's clock off and an
# --offset for each. VEHICLES sets the size.
import datetime
import random

from harness import START, Sensors, Services, key, run_worker, stamp, vehicle_count, write_stream

VEHICLES = vehicle_count(7000)
LANES = 4
rng = random.Random(1)

# ## The traffic

sensors = Sensors()
strays = {}  # What kind of stray each one is, by its key.
crowded = set()  # Vehicles that tailgate, or are tailgated.

clocks = [0] * LANES
for vehicle in range(VEHICLES):
    lane, plate = vehicle % LANES, f"V{vehicle}"
    tailgates = rng.random() < 0.02
    clocks[lane] += rng.randrange(300, 500) if tailgates else rng.randrange(1000, 3000)
    ms = clocks[lane]
    if tailgates:
        crowded.update([vehicle, vehicle - LANES])
    sensors.report(vehicle, "axles", lane, ms, axles=2 + vehicle % 5)
    sensors.report(vehicle, "tag", lane, ms + rng.randrange(-150, 150), tag=f"T{vehicle}", plate=plate)
    luck = rng.random()
    if luck < 0.05:
        slip = rng.randrange(len(plate))
        spelled = plate[:slip] + rng.choice(["X", "?", "", "X" + plate[slip]]) + plate[slip + 1 :]
        seen = sensors.report(vehicle, "plate", lane, ms + rng.randrange(-150, 150), plate=spelled, confidence=60)
        strays[key(seen)] = "misread"
    else:
        sensors.report(vehicle, "plate", lane, ms + rng.randrange(-150, 150), plate=plate, confidence=97)
    if luck > 0.97:
        heard = sensors.report(vehicle, "tag", lane ^ 1, ms + rng.randrange(-150, 150), tag=f"T{vehicle}", plate=plate)
        strays[key(heard)] = "echo"

# ## The runs

services = Services()
lines = {key(line): line for line in sensors.readings}


# Returns the vehicles that were billed.
def run(state, *options, offsets={}):
    write_stream(sensors.readings)
    services.forget()
    command = ["--window", "1s", *options]
    for sensor, ms in offsets.items():
        command += ["--offset", f"{sensor}={ms}ms"]
    cost = run_worker(command, lambda: services.has_all(sensors), 60 + VEHICLES / 500, state)

    passages = services.passages
    assert sum(len(body["readings"]) for _, body in passages.values()) == len(lines), "each is in one passage"
    billed = set()
    for path, body in passages.values():
        for one in body["readings"]:
            vehicle, line, stray = sensors.vehicle_of[key(one)], lines[key(one)], strays.get(key(one))
            assert one.pop("offset_ms", None) == offsets.get(one["sensor"]), one
            assert one == line or (options and one == line | dict(joined=stray)), one
            if path == "/bills":
                assert one.get("joined") == stray, body
                assert (body["plate"], body["lane"], body["axles"]) == (f"V{vehicle}", vehicle % LANES, 2 + vehicle % 5)
        if path == "/bills":
            assert vehicle not in billed, "nobody is billed twice"
            billed.add(vehicle)

    cases = len(passages) - len(billed)
    print(f"{state}: {VEHICLES - len(billed)} of {VEHICLES} unbilled, in {cases} cases, {cost.seconds:.0f} s")
    return billed


apart, joined = run("apart"), run("joined", "--join-strays")
assert apart <= joined, "joining holds up no vehicle"
assert set(range(VEHICLES)) - crowded <= joined, "every vehicle with room is billed"


def answers():
    return {
        tuple(key(one) for one in body["readings"]): (path, body["at"], body.get("reason"))
        for path, body in services.passages.values()
    }


expected = answers()
offsets = {sensor: rng.choice([-500, 1250, 18_000, -3_600_000, 86_400_000]) for sensor in sensors.counts}
for line in sensors.readings:
    at = datetime.datetime.fromisoformat(line["at"].replace("Z", "+00:00"))
    line["at"] = stamp((at - START) // datetime.timedelta(milliseconds=1) - offsets[line["sensor"]])
run("offset", "--join-strays", offsets=offsets)
assert answers() == expected, "the offsets make up for the clocks"
