#!/usr/bin/env python3
"""Runs the built server with a week that is crowded with one-minute bookings."""
from datetime import timedelta

from service import (
    TOMORROW, Client, add_goggles, add_lasers, add_people, add_researcher, add_room, band, running_server, timed, times,
)


def crowded_week(officer):
    """A class of 50 has one bench for 10,000 minutes in a row, and each is a booking of its own."""
    students = [f"student-{i}" for i in range(50)]
    add_room(officer, "class", ["front", "back"])
    add_people(officer, students, ["basic"])
    add_goggles(officer, students, [band(500, 550, 6)])
    add_lasers(officer, ["demo"], "class", [band(532, 532, 5)], ["basic"])
    for n in range(5):
        teacher = add_researcher(officer, f"teacher-{n}")
        for minute in range(2000 * n, 2000 * (n + 1)):
            teacher.book("class", "front", minute / 60, 1 / 60, ["demo"], students)


def main():
    with running_server():
        timed("10,000 bookings in a week", lambda: crowded_week(Client("olga")))

        officer = Client("olga")
        add_people(officer, ["visitor"], courses=[])
        refusal = timed("a search past them", lambda: officer.book("class", "back", 0, 168, [], ["visitor"], 409))
        assert refusal["alternative"]["start"].startswith(f"{TOMORROW + timedelta(minutes=10_000):%FT%T}")

        add_people(officer, ["guest"], ["basic"])
        add_goggles(officer, ["guest"], [band(500, 550, 6)])
        visit = officer.book("class", "back", 200, 168, [], ["visitor"])
        moved = timed("a change's search past them", lambda: officer.change(visit, times(0, 168), 409))
        assert moved["alternative"]["start"] == refusal["alternative"]["start"]
        timed("moving beside them", lambda: officer.change(visit, {"people": ["guest"], **times(0, 168)}))
        timed("checking a pair beside them", lambda: officer.change(visit, {}))
        officer.call("DELETE", f"/bookings/{visit['id']}", status=204)

        withdrawn = {"rating": [], "in_service": False}
        change = timed("withdrawing a pair", lambda: officer.call("PUT", "/goggles/student-0", withdrawn))
        assert len(change["suspended"]) == 10_000

        week = f"/rooms/class/sign?hours=168&from={TOMORROW:%FT%TZ}"
        sign = timed("their sign", lambda: officer.call("GET", week))
        assert sign.count("Bench front") == 10_000

        front = timed("their bench's sign", lambda: officer.call("GET", f"{week}&bench=front"))
        assert front.split("\n\n")[1:-1] == sign.split("\n\n")[1:-1]
        back = timed("the next bench's sign", lambda: officer.call("GET", f"{week}&bench=back"))
        assert back.count("532 nm") == 10_000 and "student" not in back


main()
