# What the scripts in this folder share: fake services, the sensors' lines, and running the worker.
import collections
import datetime
import http.server
import json
import os
import signal
import subprocess
import threading
import time

START = datetime.datetime(2027, 3, 1, 9, tzinfo=datetime.timezone.utc)
URL = f"http://127.0.0.1:{os.environ['PORT']}"


def vehicle_count(default):
    return int(os.environ.get("VEHICLES", default))


def stamp(ms):
    at = START + datetime.timedelta(milliseconds=ms)
    return at.isoformat(timespec="milliseconds").replace("+00:00", "Z")


# A reading's sensor and number, which no other reading in these scripts has.
def key(reading):
    return reading["sensor"], reading["seq"]


class Sensors:
    """Each lane has its own sensor of each kind, such as "plate-2", which counts from 1."""

    def __init__(self):
        self.counts = collections.Counter()
        self.readings = []
        self.vehicle_of = {}  # by each reading's key

    def report(self, vehicle, kind, lane, ms, **fields):
        sensor = f"{kind}-{lane}"
        self.counts[sensor] += 1
        reading = dict(kind=kind, sensor=sensor, seq=self.counts[sensor], lane=lane, at=stamp(ms), **fields)
        self.readings.append(reading)
        self.vehicle_of[key(reading)] = vehicle
        return reading


def write_stream(readings, name="all", mode="w"):
    os.makedirs("in", exist_ok=True)
    with open(f"in/{name}.jsonl", mode) as stream:
        stream.writelines(json.dumps(reading) + "\n" for reading in readings)


class Services:
    """Stands in for both billing and review. It does each call's work, and then answers `status()`."""

    def __init__(self, status=lambda: 201):
        self.forget()
        lock = threading.Lock()
        services = self

        class Handler(http.server.BaseHTTPRequestHandler):
            protocol_version = "HTTP/1.1"

            def do_POST(self):
                size = int(self.headers["Content-Length"])
                body = self.rfile.read(size)
                if len(body) < size:  # The worker was killed.
                    return
                with lock:
                    services.take(self.headers["Idempotency-Key"], self.path, json.loads(body))
                    answer = status()
                self.send_response(answer)
                self.send_header("Content-Length", "0")
                self.end_headers()

            def log_message(self, *_):
                pass

        server = http.server.ThreadingHTTPServer(("127.0.0.1", int(os.environ["PORT"])), Handler)
        server.handle_error = lambda *_: None  # A kill resets connections.
        threading.Thread(target=server.serve_forever, daemon=True).start()

    def forget(self):
        self.passages = {}  # each idempotency key's path and body
        self.arrived = set()  # the keys of their readings
        self.changed = []  # calls that differed from an earlier one with the same key

    def take(self, passage_key, path, body):
        if self.passages.setdefault(passage_key, (path, body)) != (path, body):
            self.changed.append(body)
        self.arrived.update(key(reading) for reading in body["readings"])

    def bodies(self, path):
        return [body for its_path, body in self.passages.values() if its_path == path]

    def has_all(self, sensors):
        return len(self.arrived) >= len(sensors.readings)


Cost = collections.namedtuple("Cost", "seconds peak_mb")


def run_worker(options, until, seconds, state="state", stop_with=signal.SIGTERM):
    """Runs the worker until the condition holds, which has to be within `seconds`, and then stops it."""
    command = [os.environ["PROGRAM"], "--gantry", "m7", "--streams", "in", "--state", state, *options]
    env = dict(os.environ, BILLING_URL=URL, BILLING_TOKEN="test", REVIEW_URL=URL, REVIEW_TOKEN="test")
    began = time.monotonic()
    with open("log", "a") as log:
        worker = subprocess.Popen(command, env=env, stderr=log)
    try:
        while not until():
            assert worker.poll() is None, ("the worker ended", open("log").readlines()[-5:])
            assert time.monotonic() < began + seconds, ("it took too long", open("log").readlines()[-5:])
            time.sleep(0.02)
        peak = peak_mb(worker.pid)
        worker.send_signal(stop_with)
        exit_code = worker.wait(30)
        assert exit_code == 0 or stop_with == signal.SIGKILL, exit_code
    finally:
        worker.kill()

    return Cost(time.monotonic() - began, peak)


# getrusage would count this script's own memory too, which the worker has until it's loaded.
def peak_mb(pid):
    if not os.path.exists("/proc"):
        return "?"
    with open(f"/proc/{pid}/status") as status:
        return next(int(line.split()[1]) // 1024 for line in status if line.startswith("VmHWM:"))
