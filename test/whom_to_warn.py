#!/usr/bin/env python3
"""Runs the built server with 1,200 bookings of the largest records, and asks it which are suspended."""
from service import PASSWORD, Client, add_people, band, largest_records, promptly, start_server, timed


def book_daily(client, teams, days):
    for day in range(days):
        for bench, team in enumerate(teams):
            last = client.book("hall", f"b{bench}", 24 * day + 8, 8, *team)
    return last


def main():
    server = start_server()
    try:
        officer = Client("olga")
        teams = largest_records(officer)
        officer.call("PUT", "/rooms/optics", {"benches": ["east", "west"], "curtains": []})
        yag = {"room": "optics", "beams": [band(1064, 1064, 5)], "courses": ["class-4"], "in_service": True}
        officer.call("PUT", "/lasers/yag", yag)
        infrared = [band(900, 1100, 6)]
        add_people(officer, ["bo"], ["class-4"], [])
        for pair in ["ir-1", "ir-2", "ir-3"]:
            officer.call("PUT", f"/goggles/{pair}", {"rating": infrared, "in_service": True})

        officer.call("PUT", "/accounts/rita", {"password": PASSWORD}, 204)
        rita = Client("rita")
        his = rita.book("optics", "west", 10, 2, ["yag"], ["bo"])
        assert his["people"] == [{"name": "bo", "goggles": "ir-1"}]
        last = timed("1,200 of the largest bookings", lambda: book_daily(rita, teams, 300))

        officer = Client("olga")
        withdrawn = {"rating": infrared, "in_service": False}
        for reply in [
            promptly("withdrawing a pair", lambda: officer.call("PUT", "/goggles/ir-1", withdrawn)),
            promptly("the suspended list", lambda: officer.call("GET", "/suspended")),
        ]:
            assert [booking["id"] for booking in reply["suspended"]] == [his["id"]]

        officer.call("PUT", "/people/visitor", {"training": []})
        refusal = promptly("a search past them", lambda: officer.book("hall", "b4", 0, 24, [], ["visitor"], 409))
        assert refusal["alternative"]["start"] == last["end"]

        # Of all the lasers in a booking's check, this is the last to be looked at.
        laser = {**officer.call("GET", "/lasers")["l3-15"], "courses": ["new"]}
        change = promptly("suspending them all", lambda: officer.call("PUT", "/lasers/l3-15", laser))
        assert len(change["suspended"]) == 1_201
    finally:
        server.kill()


main()
