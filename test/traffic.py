#!/usr/bin/env python3
# Runs the built worker on made-up traffic, whose truth is known, against real HTTP services that
# sometimes fail. Readings are lost, repeated, shuffled and held back, and the worker is killed and
# stopped. VEHICLES sets the size.
import collections
import datetime
import http.server
import json
import os
import random
import signal
import subprocess
import threading
import time

VEHICLES = int(os.environ.get("VEHICLES", 5000))
LANES = 4
START = datetime.datetime(2027, 3, 1, 9, tzinfo=datetime.timezone.utc)
rng = random.Random(1)

# ## The traffic

truth = {}  # The vehicle behind each (sensor, seq).
lines = []  # (when it arrives, its stream, its JSON)
stragglers = []  # The same, for lines that are held back until their vehicle could have settled.
held_back = {}  # The kinds of reading that straggle, for each vehicle that has any.
clean = set()  # Vehicles that every sensor saw, with room in front and behind.
counters = collections.Counter()


def report(vehicle, kind, lane, ms, **fields):
    sensor = f"{kind}-{lane}"
    counters[sensor] += 1
    truth[sensor, counters[sensor]] = vehicle
    at = (START + datetime.timedelta(milliseconds=ms)).isoformat(timespec="milliseconds")
    line = json.dumps(dict(kind=kind, sensor=sensor, seq=counters[sensor], lane=lane, at=at, **fields))
    for _ in range(2 if rng.random() < 0.05 else 1):
        (stragglers if kind in held_back.get(vehicle, ()) else lines).append((ms + rng.randrange(5000), kind, line + "\n"))


clocks, ahead = [0] * LANES, [None] * LANES
for vehicle in range(VEHICLES):
    # The two halves are written seconds apart, which is longer than this test's window. So the road
    # goes quiet between them, and only stragglers are written with the other half.
    if vehicle == VEHICLES // 2:
        clocks, half = [max(clocks) + 60_000] * LANES, len(lines)
    lane, plate = vehicle % LANES, f"V{vehicle}"
    tailgates = rng.random() < 0.05
    clocks[lane] += rng.randrange(300, 500) if tailgates else rng.randrange(1000, 3000)
    ms = clocks[lane]
    has_tag, has_plate, has_axles = (rng.random() < rate for rate in (0.8, 0.97, 0.99))
    if vehicle < VEHICLES // 2 and lane < 2:
        [held_back[vehicle]] = rng.choices([{"axles"}, {"tag", "plate"}, {"tag"}, {"plate"}], [4, 4, 1, 1])
    if has_tag:
        report(vehicle, "tag", lane, ms + rng.randrange(-150, 150), tag=f"T{vehicle}", plate=plate)
    if has_plate:
        report(vehicle, "plate", lane, ms + rng.randrange(-150, 150), plate=plate, confidence=rng.randrange(85, 101))
    if has_axles:
        report(vehicle, "axles", lane, ms, axles=2 + vehicle % 5)
    if tailgates:
        clean.discard(ahead[lane])
    elif has_tag and has_plate and has_axles:
        clean.add(vehicle)
    ahead[lane] = vehicle
lines.sort()

# ## The services

passages = {}  # Each key's path and body.
problems = []
arrived = set()
lock = threading.Lock()


class Services(http.server.BaseHTTPRequestHandler):
    protocol_version = "HTTP/1.1"

    def do_POST(self):
        size = int(self.headers["Content-Length"])
        body = self.rfile.read(size)
        if len(body) < size:  # The worker was killed.
            return
        call = (self.path, json.loads(body))
        with lock:
            if passages.setdefault(self.headers["Idempotency-Key"], call) != call:
                problems.append(call)
            arrived.update((one["sensor"], one["seq"]) for one in call[1]["readings"])
            status = 500 if rng.random() < 0.002 else 201  # It fails after doing the work.
        self.send_response(status)
        self.send_header("Content-Length", "0")
        self.end_headers()

    def log_message(self, *_):
        pass


server = http.server.ThreadingHTTPServer(("127.0.0.1", int(os.environ["PORT"])), Services)
server.handle_error = lambda *_: None  # A kill resets connections.
threading.Thread(target=server.serve_forever, daemon=True).start()

# ## The run

url = f"http://127.0.0.1:{server.server_port}"
env = dict(os.environ, BILLING_URL=url, BILLING_TOKEN="test", REVIEW_URL=url, REVIEW_TOKEN="test")
command = [os.environ["PROGRAM"], *"--gantry m7 --streams in --state state --settle 1s".split()]
deadline = time.monotonic() + 60 + VEHICLES / 500


def append(part):
    for kind in ("tag", "plate", "axles"):
        with open(f"in/{kind}.jsonl", "a") as stream:
            stream.writelines(line for _, its_kind, line in part if its_kind == kind)


def run_until(condition, stop_with, window="3s"):
    with open("log", "a") as log:
        worker = subprocess.Popen([*command, "--window", window], env=env, stderr=log)
    try:
        while not condition():
            assert worker.poll() is None and time.monotonic() < deadline, open("log").readlines()[-5:]
            time.sleep(0.02)
        worker.send_signal(stop_with)
        return worker.wait(30)
    finally:
        worker.kill()


os.mkdir("in")
append(lines[:half])
# Two lanes have no stragglers, so their bills show that the settling time has passed. The long
# window keeps the other lanes' readings open, however slow this machine is.
run_until(lambda: len(passages) >= VEHICLES // 10, signal.SIGKILL, window="1h")
os.rename("in/tag.jsonl", "in/tag-old.jsonl")
append(stragglers + lines[half:])
assert run_until(lambda: len(passages) >= VEHICLES * 6 // 10, signal.SIGTERM) == 0
assert run_until(lambda: len(arrived) == len(truth), signal.SIGINT) == 0

# ## The rules

assert not problems, problems[:3]
placed = [(one["sensor"], one["seq"]) for _, body in passages.values() for one in body["readings"]]
assert sorted(placed) == sorted(truth), "each reading is in exactly one passage"

bills = [body for path, body in passages.values() if path == "/bills"]
billed = collections.Counter(int(bill["plate"][1:]) for bill in bills)
assert max(billed.values()) == 1, "nobody is billed twice"
assert clean <= set(billed), "every clear passage is billed"

for bill in bills:
    counted, *named = (truth[one["sensor"], one["seq"]] for one in bill["readings"])
    assert set(named) == {int(bill["plate"][1:])} and bill["axles"] == 2 + counted % 5, bill

# In a line of tailgaters, if the axle count is lost at one end, and the tag and plate at the other,
# what's left looks just like a line that's one shorter. Nothing else may mix two vehicles.
kinds_seen = collections.defaultdict(set)
for (sensor, _), vehicle in truth.items():
    kinds_seen[vehicle].add(sensor.split("-")[0])
mixed = {}  # Whose axle count each vehicle was wrongly given.
for _, body in passages.values():
    counted, *named = (truth[one["sensor"], one["seq"]] for one in body["readings"])
    mixed.update((vehicle, counted) for vehicle in named if vehicle != counted)
for vehicle in [vehicle for vehicle in mixed if "axles" not in kinds_seen[vehicle]]:
    while vehicle in mixed:
        vehicle = mixed.pop(vehicle)
    assert kinds_seen[vehicle] == {"axles"}, vehicle
assert not mixed, mixed

reasons = collections.Counter(body["reason"] for path, body in passages.values() if path == "/reviews")
print(f"{VEHICLES} vehicles, {len(truth)} readings, {len(bills)} bills, reviews: {dict(reasons)}")
