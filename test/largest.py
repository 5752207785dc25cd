#!/usr/bin/env python3
"""Runs the built server with a busy year of bookings and with the largest records that it accepts,
and checks that what it confirmed outlasts a kill."""
from service import (
    Client, add_goggles, add_lasers, add_people, add_researcher, add_room, band, largest_records, running_server,
    timed, times,
)


def small_teams(officer):
    """Returns a team for each of the hall's benches, whose beam reaches all the others."""
    teams = [([f"h{n}"], [f"h{n}-0", f"h{n}-1"]) for n in range(100)]
    for lasers, people in teams:
        add_lasers(officer, lasers, "hall", [band(1064, 1064, 5)], ["basic"])
        add_people(officer, people, ["basic"])
        add_goggles(officer, people, [band(1000, 1100, 6)])
    return teams


def book_hall(officer, hour, teams):
    return [officer.book("hall", f"b{bench}", hour, 168, *team) for bench, team in enumerate(teams)]


def change_the_largest(officer, booking):
    """Everyone passes their pair to the next person, and then the booking moves by an hour."""
    names = [person["name"] for person in booking["people"]]
    pairs = [person["goggles"] for person in booking["people"]]
    passed_on = {"goggles": dict(zip(names, pairs[1:] + pairs[:1]))}
    assert timed("naming 50 pairs", lambda: officer.change(booking, passed_on))["goggles_changed"] == names
    assert timed("moving the largest", lambda: officer.change(booking, times(9001, 168)))["goggles_changed"] == []
    refusal = timed("refusing to move it", lambda: officer.change(booking, {"bench": "b1"}, 409))
    assert refusal["alternative"]["start"] == booking["end"]


def busy_year(officer):
    """Ten benches are each booked three times a day. Returns the last confirmation."""
    benches = [f"s{i}" for i in range(10)]
    add_room(officer, "shared", benches + ["spare"])
    add_lasers(officer, benches, "shared", [band(1064, 1064, 5)], ["basic"])
    add_people(officer, benches + ["guest"], ["basic"])
    add_goggles(officer, benches + ["guest"], [band(1000, 1100, 6)])

    clients = {bench: add_researcher(officer, bench) for bench in benches}
    for hour in range(0, 365 * 24, 8):
        for bench, client in clients.items():
            last = client.book("shared", bench, hour, 8, [bench], [bench])
    return last


def main():
    with running_server():
        officer = Client("olga")
        largest, small = largest_records(officer), small_teams(officer)
        last = timed("10,950 bookings", lambda: busy_year(officer))

        officer = Client("olga")
        refusal = timed("a year's search", lambda: officer.book("shared", "s0", 0, 168, [], ["guest"], 409))
        assert refusal["alternative"]["start"] == last["end"]
        timed("a week beside 210 others", lambda: officer.book("shared", "spare", 0, 168, [], ["guest"]))
        timed("a week's sign", lambda: officer.call("GET", "/rooms/shared/sign?hours=168"))

        add_people(officer, ["visitor"], courses=[])
        refusal = timed("a search past each booking", lambda: officer.book("shared", "spare", 168, 168, [], ["visitor"], 409))
        assert refusal["alternative"]["start"] == last["end"]

        visit = officer.book("shared", "spare", 9000, 168, [], ["visitor"])
        refusal = timed("a change's search past each", lambda: officer.change(visit, times(168, 168), 409))
        assert refusal["alternative"]["start"] == last["end"]

        hall = timed("the four largest bookings", lambda: book_hall(officer, 9000, largest))
        week = f"/rooms/hall/sign?hours=168&from={hall[0]['start']}"
        sign = timed("a bench's sign beside them", lambda: officer.call("GET", f"{week}&bench=b0"))
        assert sign.count(" nm, ") == 4 * 16 * 16 and sign.count(" wears ") == 50
        change_the_largest(officer, hall[0])
        hall = timed("100 benches at once", lambda: book_hall(officer, 9500, small))
        timed("moving one of them", lambda: officer.change(hall[0], times(9501, 168)))
        timed("the largest laser's areas", lambda: officer.call("GET", "/lasers/l0-0/areas"))
        timed("the longest list", lambda: officer.call("GET", "/bookings?limit=200&ending_after=" + last["end"]))

        change = timed("suspending them all", lambda: officer.call("PUT", "/people/s0", {"training": []}))
        assert len(change["suspended"]) == 10_950

    with running_server() as server:
        saved = Client("olga").call("GET", f"/bookings/{last['id']}")
        assert saved["people"] == last["people"] and saved["status"] == "suspended"

        server.terminate()
        assert server.wait(30) == 0


main()
