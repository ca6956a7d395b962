#!/usr/bin/env python3
# Runs the built worker on a backlog from a lane whose clock is stuck, without --join-strays and with
# it, and prints its peak memory. VEHICLES sets the size.
import collections
import http.server
import json
import os
import resource
import signal
import subprocess
import threading
import time

VEHICLES = int(os.environ.get("VEHICLES", 2000))

os.mkdir("in")
with open("in/all.jsonl", "w") as stream:
    for seq in range(1, VEHICLES + 2):
        shared = dict(seq=seq, lane=1 if seq <= VEHICLES else 2, at="2027-03-01T09:00:00.000Z")
        for reading in (
            dict(kind="tag", sensor="radio", tag=f"T{seq}", plate=f"V{seq}"),
            dict(kind="plate", sensor="camera", plate=f"V{seq}", confidence=97),
            dict(kind="axles", sensor="road", axles=2),
        ):
            print(json.dumps(reading | shared), file=stream)

passages = {}  # What matters of each key's call.


class Services(http.server.BaseHTTPRequestHandler):
    protocol_version = "HTTP/1.1"

    def do_POST(self):
        body = json.loads(self.rfile.read(int(self.headers["Content-Length"])))
        if self.path == "/bills":
            passages[body["id"]] = body["plate"]
        else:
            passages[body["id"]] = (body["reason"], len(body["candidates"]), body.get("candidate_count"))
        self.send_response(201)
        self.send_header("Content-Length", "0")
        self.end_headers()

    def log_message(self, *_):
        pass


server = http.server.ThreadingHTTPServer(("127.0.0.1", int(os.environ["PORT"])), Services)
threading.Thread(target=server.serve_forever, daemon=True).start()

url = f"http://127.0.0.1:{server.server_port}"
env = dict(os.environ, BILLING_URL=url, BILLING_TOKEN="test", REVIEW_URL=url, REVIEW_TOKEN="test")
for state, options in (("apart", []), ("joined", ["--join-strays"])):
    passages.clear()
    command = [os.environ["PROGRAM"], *f"--gantry m7 --streams in --state {state} --window 1s".split(), *options]
    began = time.monotonic()
    with open("log", "w") as log:
        worker = subprocess.Popen(command, env=env, stderr=log)
    try:
        while len(passages) < 2 * VEHICLES + 1:
            assert worker.poll() is None and time.monotonic() < began + 60 + VEHICLES / 50, len(passages)
            time.sleep(0.05)
        worker.send_signal(signal.SIGTERM)
        assert worker.wait(30) == 0
    finally:
        worker.kill()

    peak = resource.getrusage(resource.RUSAGE_CHILDREN).ru_maxrss // 1024
    print(f"{state}: {VEHICLES} vehicles took {time.monotonic() - began:.0f} s and at most {peak} MB")
    sent = collections.Counter(passages.values())
    assert sent == {f"V{VEHICLES + 1}": 1, ("ambiguous", 20, VEHICLES): 2 * VEHICLES}, sent
