"""What the scripts in this folder share."""
import http.client
import json
import os
import subprocess
import time
from contextlib import contextmanager
from datetime import datetime, timedelta, timezone

TOMORROW = datetime.now(timezone.utc).replace(minute=0, second=0, microsecond=0) + timedelta(days=1)
PASSWORD = "a long password"


@contextmanager
def running_server(data="data"):
    """Starts the built server, and kills it at the end of the block unless it has stopped."""
    settings = dict(os.environ, DATA=data, OFFICER_NAME="olga", OFFICER_PASSWORD=PASSWORD)
    with open("server.log", "a") as log:
        server = subprocess.Popen([os.environ["PROGRAM"]], env=settings, stdout=subprocess.PIPE, stderr=log)
    try:
        assert server.stdout.readline(), "the server didn't start"
        yield server
    finally:
        server.kill()
        server.wait()


class Client:
    def __init__(self, name):
        self.connection = http.client.HTTPConnection("127.0.0.1", int(os.environ["PORT"]), timeout=60)
        self.headers = {"content-type": "application/json"}
        token = self.call("POST", "/login", {"name": name, "password": PASSWORD})["token"]
        self.headers["authorization"] = f"Bearer {token}"

    def call(self, method, path, body=None, status=200):
        self.connection.request(method, path, None if body is None else json.dumps(body), self.headers)
        reply = self.connection.getresponse()
        text = reply.read().decode()
        assert reply.status == status, f"{method} {path}: {reply.status} {text[:300]}"
        return json.loads(text) if "json" in reply.getheader("content-type", "") else text

    def book(self, room, bench, hour, hours, lasers, people, status=201):
        wanted = {"room": room, "bench": bench, "lasers": lasers, "people": people, **times(hour, hours)}
        return self.call("POST", "/bookings", wanted, status)

    def change(self, booking, changes, status=200):
        return self.call("PATCH", f"/bookings/{booking['id']}", changes, status)


def times(hour, hours):
    start = TOMORROW + timedelta(hours=hour)
    return {"start": start.isoformat(), "end": (start + timedelta(hours=hours)).isoformat()}


def timed(label, action):
    began = time.monotonic()
    result = action()
    print(f"{label}: {time.monotonic() - began:.2f} s", flush=True)
    return result


def promptly(label, action):
    """Like `timed`, for a call that has to be answered within 10 seconds."""
    began = time.monotonic()
    result = timed(label, action)
    assert time.monotonic() - began < 10, f"{label} took too long"
    return result


def band(from_nm, to_nm, od):
    return {"from_nm": from_nm, "to_nm": to_nm, "od": od}


def add_researcher(officer, name):
    officer.call("PUT", f"/accounts/{name}", {"password": PASSWORD}, 204)
    return Client(name)


def add_room(officer, name, benches, curtains=()):
    officer.call("PUT", f"/rooms/{name}", {"benches": benches, "curtains": curtains})


def add_lasers(officer, names, room, beams, courses):
    for name in names:
        officer.call("PUT", f"/lasers/{name}", {"room": room, "beams": beams, "courses": courses, "in_service": True})


def add_goggles(officer, names, rating):
    for name in names:
        officer.call("PUT", f"/goggles/{name}", {"rating": rating, "in_service": True})


def add_people(officer, names, courses):
    training = [{"course": course, "valid_until": "2999-01-01T00:00:00Z"} for course in courses]
    for name in names:
        officer.call("PUT", f"/people/{name}", {"training": training})


def largest_records(officer, team_count=4):
    """Every list is at its limit, and each beam takes all 32 bands of a rating to cover. Returns the
    teams, each with its lasers and its people. There's a pair for each person, of the same name."""
    benches = [f"b{i}" for i in range(100)]
    courses = [f"c{i}" for i in range(200)]
    rating = [band(400 + 10 * i, 410 + 10 * i, 7) for i in reversed(range(32))]
    curtains = [{"encloses": [bench], "rating": rating[1:8]} for bench in benches]
    add_room(officer, "hall", benches, curtains)

    beams = [band(400 + i, 720, 5) for i in range(16)]
    teams = [([f"l{n}-{i}" for i in range(16)], [f"p{n}-{i}" for i in range(50)]) for n in range(team_count)]
    for lasers, people in teams:
        add_lasers(officer, lasers, "hall", beams, courses[-16:])
        add_people(officer, people, courses)
        add_goggles(officer, people, rating)
    return teams
