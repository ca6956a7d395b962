#!/usr/bin/env python3
# Runs the built worker on a backlog from a lane whose clock is stuck, without --join-strays and with
# it, and prints its peak memory. VEHICLES sets the size.
import collections

from harness import Sensors, Services, run_worker, vehicle_count, write_stream

VEHICLES = vehicle_count(2000)

# The last vehicle is in another lane.
sensors = Sensors()
for vehicle in range(1, VEHICLES + 2):
    lane, plate = 1 if vehicle <= VEHICLES else 2, f"V{vehicle}"
    sensors.report(vehicle, "tag", lane, 0, tag=f"T{vehicle}", plate=plate)
    sensors.report(vehicle, "plate", lane, 0, plate=plate, confidence=97)
    sensors.report(vehicle, "axles", lane, 0, axles=2)
write_stream(sensors.readings)

services = Services()
for state, options in (("apart", []), ("joined", ["--join-strays"])):
    services.forget()
    cost = run_worker(["--window", "1s", *options], lambda: services.has_all(sensors), 60 + VEHICLES / 50, state)
    print(f"{state}: {VEHICLES} vehicles took {cost.seconds:.0f} s and at most {cost.peak_mb} MB")

    assert [bill["plate"] for bill in services.bodies("/bills")] == [f"V{VEHICLES + 1}"]
    reviews = collections.Counter(
        (body["reason"], len(body["candidates"]), body["candidate_count"]) for body in services.bodies("/reviews")
    )
    assert reviews == {("ambiguous", 20, VEHICLES): 2 * VEHICLES}, reviews
