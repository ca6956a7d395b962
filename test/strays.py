#!/usr/bin/env python3
# Runs the built worker on a backlog in which 5% of plates are misread and 3% of tags are also heard
# in the next lane, without --join-strays and with it, and then with every sensor's clock off and an
# --offset for each. VEHICLES sets the size.
import collections
import datetime
import http.server
import json
import os
import random
import signal
import subprocess
import threading
import time

VEHICLES = int(os.environ.get("VEHICLES", 7000))
LANES = 4
START = datetime.datetime(2027, 3, 1, 9, tzinfo=datetime.timezone.utc)
rng = random.Random(1)

# ## The traffic

truth = {}  # The vehicle behind each (sensor, seq), its line, and what kind of stray it is.
crowded = set()  # Vehicles that tailgate, or are tailgated.
counters = collections.Counter()


def stamp(time):
    return time.isoformat(timespec="milliseconds").replace("+00:00", "Z")


def report(vehicle, kind, lane, ms, stray=None, **fields):
    sensor = f"{kind}-{lane}"
    counters[sensor] += 1
    at = stamp(START + datetime.timedelta(milliseconds=ms))
    line = dict(kind=kind, sensor=sensor, seq=counters[sensor], lane=lane, at=at, **fields)
    truth[sensor, counters[sensor]] = (vehicle, line, stray)


clocks = [0] * LANES
for vehicle in range(VEHICLES):
    lane, plate = vehicle % LANES, f"V{vehicle}"
    tailgates = rng.random() < 0.02
    clocks[lane] += rng.randrange(300, 500) if tailgates else rng.randrange(1000, 3000)
    ms = clocks[lane]
    if tailgates:
        crowded.update([vehicle, vehicle - LANES])
    report(vehicle, "axles", lane, ms, axles=2 + vehicle % 5)
    report(vehicle, "tag", lane, ms + rng.randrange(-150, 150), tag=f"T{vehicle}", plate=plate)
    luck = rng.random()
    if luck < 0.05:
        slip = rng.randrange(len(plate))
        spelled = plate[:slip] + rng.choice(["X", "?", "", "X" + plate[slip]]) + plate[slip + 1 :]
        report(vehicle, "plate", lane, ms + rng.randrange(-150, 150), "misread", plate=spelled, confidence=60)
    else:
        report(vehicle, "plate", lane, ms + rng.randrange(-150, 150), plate=plate, confidence=97)
    if luck > 0.97:
        report(vehicle, "tag", lane ^ 1, ms + rng.randrange(-150, 150), "echo", tag=f"T{vehicle}", plate=plate)

os.mkdir("in")

# ## The services

passages = {}  # Each key's path and body.
arrived = set()


class Services(http.server.BaseHTTPRequestHandler):
    protocol_version = "HTTP/1.1"

    def do_POST(self):
        body = json.loads(self.rfile.read(int(self.headers["Content-Length"])))
        passages[body["id"]] = (self.path, body)
        arrived.update((one["sensor"], one["seq"]) for one in body["readings"])
        self.send_response(201)
        self.send_header("Content-Length", "0")
        self.end_headers()

    def log_message(self, *_):
        pass


server = http.server.ThreadingHTTPServer(("127.0.0.1", int(os.environ["PORT"])), Services)
threading.Thread(target=server.serve_forever, daemon=True).start()

# ## The runs

url = f"http://127.0.0.1:{server.server_port}"
env = dict(os.environ, BILLING_URL=url, BILLING_TOKEN="test", REVIEW_URL=url, REVIEW_TOKEN="test")


# Returns the vehicles that were billed.
def run(state, *options, offsets={}):
    with open("in/all.jsonl", "w") as stream:
        stream.writelines(json.dumps(line) + "\n" for _, line, _ in truth.values())
    passages.clear()
    arrived.clear()
    command = [os.environ["PROGRAM"], *f"--gantry m7 --streams in --state {state} --window 1s".split(), *options]
    for sensor, ms in offsets.items():
        command += ["--offset", f"{sensor}={ms}ms"]
    began = time.monotonic()
    with open("log", "a") as log:
        worker = subprocess.Popen(command, env=env, stderr=log)
    try:
        while len(arrived) < len(truth):
            assert worker.poll() is None and time.monotonic() < began + 60 + VEHICLES / 500, len(arrived)
            time.sleep(0.05)
        worker.send_signal(signal.SIGTERM)
        assert worker.wait(30) == 0
    finally:
        worker.kill()

    assert sum(len(body["readings"]) for _, body in passages.values()) == len(truth), "each is in one passage"
    billed = set()
    for path, body in passages.values():
        for one in body["readings"]:
            vehicle, line, stray = truth[one["sensor"], one["seq"]]
            assert one.pop("offset_ms", None) == offsets.get(one["sensor"]), one
            assert one == line or (options and one == line | dict(joined=stray)), one
            if path == "/bills":
                assert one.get("joined") == stray, body
                assert (body["plate"], body["lane"], body["axles"]) == (f"V{vehicle}", vehicle % LANES, 2 + vehicle % 5)
        if path == "/bills":
            assert vehicle not in billed, "nobody is billed twice"
            billed.add(vehicle)

    cases = len(passages) - len(billed)
    print(f"{state}: {VEHICLES - len(billed)} of {VEHICLES} unbilled, in {cases} cases, {time.monotonic() - began:.0f} s")
    return billed


apart, joined = run("apart"), run("joined", "--join-strays")
assert apart <= joined, "joining holds up no vehicle"
assert set(range(VEHICLES)) - crowded <= joined, "every vehicle with room is billed"


def answers():
    return {
        tuple((one["sensor"], one["seq"]) for one in body["readings"]): (path, body["at"], body.get("reason"))
        for path, body in passages.values()
    }


expected = answers()
offsets = {sensor: rng.choice([-500, 1250, 18_000, -3_600_000, 86_400_000]) for sensor in counters}
for _, line, _ in truth.values():
    at = datetime.datetime.fromisoformat(line["at"].replace("Z", "+00:00"))
    line["at"] = stamp(at - datetime.timedelta(milliseconds=offsets[line["sensor"]]))
run("offset", "--join-strays", offsets=offsets)
assert answers() == expected, "the offsets make up for the clocks"
