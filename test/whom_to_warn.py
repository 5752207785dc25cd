#!/usr/bin/env python3
"""Runs the built server with 1,200 bookings of the largest records, and asks it which are suspended."""
from service import (
    Client, add_goggles, add_lasers, add_people, add_researcher, add_room, band, largest_records, promptly,
    running_server, timed,
)


def book_daily(client, teams, days):
    for day in range(days):
        for bench, team in enumerate(teams):
            last = client.book("hall", f"b{bench}", 24 * day + 8, 8, *team)
    return last


def main():
    with running_server():
        officer = Client("olga")
        teams = largest_records(officer)
        infrared = [band(900, 1100, 6)]
        add_room(officer, "optics", ["east", "west"])
        add_lasers(officer, ["yag"], "optics", [band(1064, 1064, 5)], ["class-4"])
        add_people(officer, ["bo"], ["class-4"])
        add_goggles(officer, ["ir-1", "ir-2", "ir-3"], infrared)

        rita = add_researcher(officer, "rita")
        his = rita.book("optics", "west", 10, 2, ["yag"], ["bo"])
        assert his["people"] == [{"name": "bo", "goggles": "ir-1"}]
        last = timed("1,200 of the largest bookings", lambda: book_daily(rita, teams, 300))

        officer = Client("olga")
        withdrawn = {"rating": infrared, "in_service": False}
        for reply in [
            promptly("withdrawing a pair", lambda: officer.call("PUT", "/goggles/ir-1", withdrawn)),
            promptly("the suspended list", lambda: officer.call("GET", "/suspended")),
        ]:
            assert [booking["id"] for booking in reply["suspended"]] == [his["id"]]

        add_people(officer, ["visitor"], courses=[])
        refusal = promptly("a search past them", lambda: officer.book("hall", "b4", 0, 24, [], ["visitor"], 409))
        assert refusal["alternative"]["start"] == last["end"]

        # Of all the lasers in a booking's check, this is the last to be looked at.
        laser = {**officer.call("GET", "/lasers")["l3-15"], "courses": ["new"]}
        change = promptly("suspending them all", lambda: officer.call("PUT", "/lasers/l3-15", laser))
        assert len(change["suspended"]) == 1_201


main()
