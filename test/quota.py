#!/usr/bin/env python3
"""Runs the built server with an account that has as many bookings as it may."""
from service import Client, add_people, add_researcher, add_room, running_server


def book_minute(client, minute, status=201):
    return client.book("optics", "west", minute / 60, 1 / 60, [], ["ann"], status)


def main():
    with running_server():
        officer = Client("olga")
        add_room(officer, "optics", ["east", "west"])
        add_people(officer, ["ann"], ["class-4"])
        rita = add_researcher(officer, "rita")
        for minute in range(2000):
            last = book_minute(rita, minute)

        refusal = book_minute(rita, 2000, 409)
        assert refusal["message"] == "You have too many bookings." and "alternative" not in refusal
        assert rita.change(last, {"bench": "east"})["bench"] == "east"
        book_minute(officer, 2000)


main()
