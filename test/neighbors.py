#!/usr/bin/env python3
# Runs the built worker on a backlog with tailgaters, unreadable plates and tags that are heard again.
# Halfway through, the cameras' clocks go back, and the worker is restarted with offsets for that.
# VEHICLES sets the size.
import random

from harness import Sensors, Services, run_worker, vehicle_count, write_stream

VEHICLES = vehicle_count(8000)
LANES = 4
JUMP_MS = 240_000
rng = random.Random(1)

# ## The traffic

sensors = Sensors()
clear = set()  # Vehicles with room, no odd reading, and no moved reading near them.


# Returns the time of the last vehicle.
def drive(vehicles, begin_ms, camera_error):
    clocks = [begin_ms] * LANES
    for vehicle in vehicles:
        lane, plate = vehicle % LANES, f"V{vehicle}"
        tailgates, is_foggy, is_heard_again = (rng.random() < rate for rate in (0.1, 0.3, 0.1))
        clocks[lane] += rng.randrange(300, 500) if tailgates else rng.randrange(1700, 3000)
        ms = clocks[lane]
        seen = dict(plate="???", confidence=10) if is_foggy else dict(plate=plate, confidence=97)
        sensors.report(vehicle, "axles", lane, ms, axles=2 + vehicle % 19)
        sensors.report(vehicle, "plate", lane, ms + rng.randrange(-140, 140) + camera_error, **seen)
        sensors.report(vehicle, "tag", lane, ms + rng.randrange(-140, 140), tag=f"T{vehicle}", plate=plate)
        if is_heard_again:
            sensors.report(vehicle, "tag", lane, ms + rng.randrange(100, 600), tag=f"T{vehicle}", plate=plate)
        if tailgates:
            clear.discard(vehicle - LANES)
        elif not (is_foggy or is_heard_again or ms < begin_ms - camera_error):
            clear.add(vehicle)
    return max(clocks)


# ## The runs

services = Services()


def run(*options):
    write_stream(sensors.readings)
    cost = run_worker(["--window", "1s", *options], lambda: services.has_all(sensors), 60 + VEHICLES / 500)
    print(f"{len(services.bodies('/bills'))} bills after {cost.seconds:.0f} s, in at most {cost.peak_mb} MB")


last_ms = drive(range(VEHICLES // 2), 0, 0)
run()
drive(range(VEHICLES // 2, VEHICLES), last_ms + 3000, -JUMP_MS)
run(*(f"--offset=plate-{lane}={JUMP_MS}ms" for lane in range(LANES)))

bills = services.bodies("/bills")
billed = {int(bill["plate"][1:]): bill["axles"] for bill in bills}
wrong = [vehicle for vehicle, axles in billed.items() if axles != 2 + vehicle % 19]
assert not wrong, f"billed for a neighbor's axles: {wrong}"
assert len(billed) == len(bills), "nobody is billed twice"
assert clear <= set(billed), "every clear vehicle is billed"
