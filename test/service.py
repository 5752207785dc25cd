"""What the scripts in this folder share."""
import http.client
import json
import os
import subprocess
import time
from datetime import datetime, timedelta, timezone

TOMORROW = datetime.now(timezone.utc).replace(minute=0, second=0, microsecond=0) + timedelta(days=1)
PASSWORD = "a long password"


def start_server():
    settings = dict(os.environ, OFFICER_NAME="olga", OFFICER_PASSWORD=PASSWORD)
    with open("server.log", "a") as log:
        server = subprocess.Popen([os.environ["PROGRAM"]], env=settings, stdout=subprocess.PIPE, stderr=log)
    assert server.stdout.readline(), "the server didn't start"
    return server


class Client:
    def __init__(self, name):
        self.connection = http.client.HTTPConnection("127.0.0.1", int(os.environ["PORT"]), timeout=60)
        self.headers = {"content-type": "application/json"}
        token = self.call("POST", "/login", {"name": name, "password": PASSWORD})["token"]
        self.headers["authorization"] = f"Bearer {token}"

    def call(self, method, path, body=None, status=200):
        self.connection.request(method, path, None if body is None else json.dumps(body), self.headers)
        reply = self.connection.getresponse()
        text = reply.read().decode()
        assert reply.status == status, f"{method} {path}: {reply.status} {text[:300]}"
        return json.loads(text) if "json" in reply.getheader("content-type", "") else text

    def book(self, room, bench, hour, hours, lasers, people, status=201):
        wanted = {"room": room, "bench": bench, "lasers": lasers, "people": people, **times(hour, hours)}
        return self.call("POST", "/bookings", wanted, status)

    def change(self, booking, changes, status=200):
        return self.call("PATCH", f"/bookings/{booking['id']}", changes, status)


def times(hour, hours):
    start = TOMORROW + timedelta(hours=hour)
    return {"start": start.isoformat(), "end": (start + timedelta(hours=hours)).isoformat()}


def timed(label, action):
    began = time.monotonic()
    result = action()
    print(f"{label}: {time.monotonic() - began:.2f} s", flush=True)
    return result


def band(from_nm, to_nm, od):
    return {"from_nm": from_nm, "to_nm": to_nm, "od": od}


def add_people(officer, names, courses, rating):
    training = [{"course": course, "valid_until": "2999-01-01T00:00:00Z"} for course in courses]
    for name in names:
        officer.call("PUT", f"/people/{name}", {"training": training})
        officer.call("PUT", f"/goggles/{name}", {"rating": rating, "in_service": True})
