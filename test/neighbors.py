#!/usr/bin/env python3
# Runs the built worker on a backlog with tailgaters, unreadable plates and tags that are heard again.
# Halfway through, the camera's clock goes back, and the worker is restarted with an offset for that.
# VEHICLES sets the size.
import datetime
import http.server
import json
import os
import random
import resource
import signal
import subprocess
import threading
import time

VEHICLES = int(os.environ.get("VEHICLES", 8000))
LANES = 4
JUMP_MS = 240_000
START = datetime.datetime(2027, 3, 1, 9, tzinfo=datetime.timezone.utc)
rng = random.Random(1)

# ## The services

bills = {}  # Each key's plate and axles.
arrived = set()


class Services(http.server.BaseHTTPRequestHandler):
    protocol_version = "HTTP/1.1"

    def do_POST(self):
        body = json.loads(self.rfile.read(int(self.headers["Content-Length"])))
        if self.path == "/bills":
            bills[body["id"]] = (body["plate"], body["axles"])
        arrived.update(one["seq"] for one in body["readings"])
        self.send_response(201)
        self.send_header("Content-Length", "0")
        self.end_headers()

    def log_message(self, *_):
        pass


server = http.server.ThreadingHTTPServer(("127.0.0.1", int(os.environ["PORT"])), Services)
threading.Thread(target=server.serve_forever, daemon=True).start()
url = f"http://127.0.0.1:{server.server_port}"
env = dict(os.environ, BILLING_URL=url, BILLING_TOKEN="test", REVIEW_URL=url, REVIEW_TOKEN="test")

# ## The traffic

lines = []
clear = set()  # Vehicles with room, no odd reading, and no moved reading near them.


def report(kind, lane, ms, **fields):
    at = (START + datetime.timedelta(milliseconds=ms)).isoformat(timespec="milliseconds")
    lines.append(json.dumps(dict(kind=kind, sensor=kind, seq=len(lines) + 1, lane=lane, at=at, **fields)) + "\n")


# Returns the time of the last vehicle.
def drive(vehicles, begin_ms, camera_error):
    clocks = [begin_ms] * LANES
    for vehicle in vehicles:
        lane, plate = vehicle % LANES, f"V{vehicle}"
        tailgates, is_foggy, is_heard_again = (rng.random() < rate for rate in (0.1, 0.3, 0.1))
        clocks[lane] += rng.randrange(300, 500) if tailgates else rng.randrange(1700, 3000)
        ms = clocks[lane]
        seen = dict(plate="???", confidence=10) if is_foggy else dict(plate=plate, confidence=97)
        report("axles", lane, ms, axles=2 + vehicle % 19)
        report("plate", lane, ms + rng.randrange(-140, 140) + camera_error, **seen)
        report("tag", lane, ms + rng.randrange(-140, 140), tag=f"T{vehicle}", plate=plate)
        if is_heard_again:
            report("tag", lane, ms + rng.randrange(100, 600), tag=f"T{vehicle}", plate=plate)
        if tailgates:
            clear.discard(vehicle - LANES)
        elif not (is_foggy or is_heard_again or ms < begin_ms - camera_error):
            clear.add(vehicle)
    return max(clocks)


# ## The runs


def run(*options):
    with open("in/all.jsonl", "w") as stream:
        stream.writelines(lines)
    command = [os.environ["PROGRAM"], *"--gantry m7 --streams in --state state --window 1s".split(), *options]
    began = time.monotonic()
    with open("log", "a") as log:
        worker = subprocess.Popen(command, env=env, stderr=log)
    try:
        while len(arrived) < len(lines):
            assert worker.poll() is None and time.monotonic() < began + 60 + VEHICLES / 500, len(arrived)
            time.sleep(0.05)
        worker.send_signal(signal.SIGTERM)
        assert worker.wait(30) == 0
    finally:
        worker.kill()

    peak = resource.getrusage(resource.RUSAGE_CHILDREN).ru_maxrss // 1024
    print(f"{len(bills)} bills after {time.monotonic() - began:.0f} s, in at most {peak} MB")


os.mkdir("in")
last_ms = drive(range(VEHICLES // 2), 0, 0)
run()
drive(range(VEHICLES // 2, VEHICLES), last_ms + 3000, -JUMP_MS)
run("--offset", f"plate={JUMP_MS}ms")

billed = {int(plate[1:]): axles for plate, axles in bills.values()}
wrong = [vehicle for vehicle, axles in billed.items() if axles != 2 + vehicle % 19]
assert not wrong, f"billed for a neighbor's axles: {wrong}"
assert len(billed) == len(bills), "nobody is billed twice"
assert clear <= set(billed), "every clear vehicle is billed"
