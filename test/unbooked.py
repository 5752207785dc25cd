#!/usr/bin/env python3
"""Runs the built server with many of the largest records, which nobody books, and makes ordinary
requests beside them."""
from datetime import timedelta

from service import TOMORROW, Client, add_lasers, add_people, band, largest_records, promptly, running_server


def enter_hall(officer, team_count):
    largest_records(officer, team_count)
    add_lasers(officer, ["green"], "hall", [band(532, 532, 5)], ["class-4"])
    add_people(officer, ["ann", "bo"], ["class-4"])


def search_a_year(officer):
    for day in range(365):
        officer.book("hall", "b0", 24 * day + 8, 8, [], ["bo"])

    refusal = promptly("a year's search", lambda: officer.book("hall", "b0", 0, 24, ["green"], ["ann"], 409))
    assert refusal["error"] == "bench_taken"
    assert refusal["alternative"]["start"].startswith(f"{TOMORROW + timedelta(days=364, hours=16):%FT%T}")


def book_one_person(officer):
    booking = promptly("a booking beside 32 teams", lambda: officer.book("hall", "b0", 0, 1, ["green"], ["ann"]))
    promptly("adding a person to it", lambda: officer.change(booking, {"people": ["ann", "bo"]}))


def main():
    for team_count, case in [(4, search_a_year), (32, book_one_person)]:
        with running_server(data=case.__name__):
            officer = Client("olga")
            enter_hall(officer, team_count)
            case(officer)


main()
