# Notes

## Open questions
Each has the answer that the program gives today.

- **Should a change to a record wait until the lasers are off?** It doesn't. Rule 9 is taken to be about the booking, whose lasers always have the beams that today's records give them. So if an officer removes a beam from a running laser's record, or records a new curtain, that counts at once. Taking the laser out of service doesn't stop its beams counting.

## Rules that must always hold
1. If a beam can reach me, I have one pair of goggles that meets the officer's figures for every beam that can reach me during my booking.
2. If a beam can reach me, my training for its laser lasts for as long as it can.
3. Nobody else has my goggles, bench or lasers while I do, and I'm never booked in two places at once.
4. A later booking never leaves mine with inadequate protection or training, and never changes my goggles.
5. My booking is never shown as confirmed once the officer's records say that it's unsafe.
6. Only a safety officer changes the records, and only an officer or I can cancel my booking.
7. The door sign names every beam that's booked in the room for the time that it covers.
8. An officer whose account was closed can never change a record from it again, and one officer's account always stays open.
9. The beams of my running booking stop counting early only if I cancel it, or an officer says that its lasers are off.
10. No sign tells anyone in an unfinished booking to wear a pair that's out of service.

## Other rules
- A record's name is 1 to 64 lower-case letters, digits, hyphens or underscores. An account's name ignores case, so opening `Ann` resets `ann`.
- Wavelengths are in steps of 0.1 nm and densities in steps of 0.01. A finer figure is refused. A band includes both ends, so one that ends at 800 and one that starts at 800.1 leave no gap.
- Simultaneous beams don't add up. A pair has to meet the officer's figure for each beam, so the figures need a margin for beams that coincide.
- A curtain stops only a beam for which its own rating meets the figure that goggles would have to. Two weaker curtains don't add up, and a curtain doesn't lower the figure for a beam that it fails to stop. Optical density is the only figure: damage thresholds and pulse ratings aren't recorded.
- People and beams are at the booked bench, for the whole booking, with every curtain closed. The walk from the door isn't modeled, so the door sign lists every beam in the room. The pair that it lists for someone only has to cover the beams that reach their bench.
- A beam never leaves its room. A tunable beam passes a curtain unless that one curtain stops its whole range. No curtain shields a booking whose bench has been removed, or shields others from it.
- A laser belongs to one room, and can be set up on any bench there. All of its beams count whenever it's booked.
- Records are never removed. Lasers and goggles are taken out of service, and a person's training is emptied.
- People and accounts are separate. Any account can book anyone who's on record, and can read all records and bookings. Research groups aren't recorded.
- Closing an account refuses its tokens and logins, and leaves its bookings in place.
- An officer can close another officer's account, and reopening it gives a researcher's. Closing one's own account, or resetting an open officer's password, gets 403. If two officers close each other at once, only one succeeds.
- A booking's JSON has `booked_by`, the name of the account that made it, spelled as logging in returns it, even if that account is closed. The sign doesn't show it.
- Times are whole minutes. A booking may start in the current minute, and may start as another ends, with no gap for handing over goggles.
- Only people whom a beam reaches get goggles. They get the free pairs that cover most of the beams that could come from the room's other benches, and then the narrowest.
- A later booking never swaps an earlier one's goggles, or gives a pair to someone who was booked without. It's offered another time, even if a swap would have made room.
- A refusal gives one reason. Its alternative is the first later time for the same bench, lasers, people and length, and isn't held.
- A change to a record is saved even if it makes a booking unsafe. That booking is suspended, and so is any other whose beam reaches the unprotected person.
- No message is sent about a suspension or an outdated sign. The officer has to tell a suspended booking's people. A later booking can bring a beam that an earlier sign doesn't have, so fetch the room's sign each time that it's posted.
- A suspended booking keeps its bench, lasers, people and goggles, and its beams still count. It's confirmed again once the cause is gone. To get other goggles, cancel it and book again.
- Canceling removes a booking that hasn't begun. One that has begun ends with the current minute, and one that has ended can't be canceled.
- An officer who cancels another account's booking that has begun, hasn't ended and has a laser, suspended or not, gets 409 `lasers_may_be_on` unless they send `?lasers_off=true`. That gives nobody a new right to cancel. `false` is the same as leaving it out, and any other value, even an empty one, gets 400 whoever sends it.
- A repeated request shows its booking as it is now, or gets 409 `canceled`.
- If a confirmed booking's pair is out of service, no beam reaches its wearer. The booking keeps the pair, and every sign says `bo needs no goggles while at this bench (ir-2 is out of service)`. A suspended booking's people must stay out, and an ended one's lines still say what they wore.
- A door sign uses today's records, even for a time in the past.
- A booking lasts up to a week, starts within ten years, and has 1 to 50 people and up to 16 lasers. An account has up to 2,000 unfinished bookings, and one more gets 409 with no `alternative`. Its hours have no limit.
- A room has up to 100 benches and 100 curtains, a laser 1 to 16 beams and 1 to 16 courses, a rating up to 32 bands, and a person up to 200 certificates. A request's body is at most 64 KiB.
