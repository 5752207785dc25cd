# Notes

## Open questions
None.

## Rules that must always hold
1. If a beam can reach me, I have one pair of goggles that meets the officer's figures for every beam that can reach me during my booking.
2. If a beam can reach me, my training for its laser lasts for as long as it can.
3. Nobody else has my goggles, bench or lasers while I do, and I'm never booked in two places at once.
4. A later booking never leaves mine with inadequate protection or training, and never changes my goggles.
5. My booking is never shown as confirmed once the officer's records say that it's unsafe.
6. Only a safety officer changes the records, and only an officer or I can cancel or change my booking.
7. The door sign, a room's or a bench's, names every beam that's booked in the room for the time that it covers.
8. An officer whose account was closed can never change a record from it again, and one officer's account always stays open.
9. The beams of my running booking stop counting early only if I cancel or change it, or an officer says that its lasers are off. The exception is a change to a record, which counts at once, without `lasers_off`.
10. No sign, for any time, tells anyone to wear a pair that's out of service.
11. A change to my booking happens whole or not at all. If it's refused, I have exactly what I had, and nobody could take it meanwhile.
12. A change to another booking never alters mine or costs it its confirmation.
13. No change rewrites who had which pair and lasers in a minute that has passed.
14. Each of my bench's bookings in the sign's time is on my bench's sign, with the same lines as on the room's sign, including any STOP.
15. Asking for a sign changes nothing.
16. No change to a running booking takes my pair from me before the booking's end, unless someone says that the lasers are off.
17. When a pair is chosen for me, I never get one that protects against all that a free, suitable pair does and more, unless it covers more of the beams that could come from other benches.

## Other rules
- A record's name is 1 to 64 lower-case letters, digits, hyphens or underscores. An account's name ignores case, so opening `Ann` resets `ann`.
- Wavelengths are in steps of 0.1 nm and densities in steps of 0.01. A finer figure is refused. A band includes both ends, so one that ends at 800 and one that starts at 800.1 leave no gap.
- Simultaneous beams don't add up. A pair has to meet the officer's figure for each beam, so the figures need a margin for beams that coincide.
- A curtain stops only a beam for which its own rating meets the figure that goggles would have to. Two weaker curtains don't add up, and a curtain doesn't lower the figure for a beam that it fails to stop. Optical density is the only figure: damage thresholds and pulse ratings aren't recorded.
- People and beams are at the booked bench, for the whole booking, with every curtain closed. The walk from the door isn't modeled, so the door sign lists every beam in the room. The pair that it lists for someone only has to cover the beams that reach their bench.
- A beam never leaves its room. A tunable beam passes a curtain unless that one curtain stops its whole range. No curtain shields a booking whose bench has been removed, or shields others from it.
- A laser belongs to one room, and can be set up on any bench there. All of its beams count whenever it's booked.
- Records are never removed. Lasers and goggles are taken out of service, and a person's training is emptied.
- People and accounts are separate. Any account can book anyone who's on record, and can read all records and bookings. Research groups aren't recorded.
- Closing an account refuses its tokens and logins, and leaves its bookings in place.
- An officer can close another officer's account, and reopening it gives a researcher's. Closing one's own account, or resetting an open officer's password, gets 403. If two officers close each other at once, only one succeeds.
- A booking's JSON has `booked_by`, the name of the account that made it, spelled as logging in returns it, even if that account is closed. The sign doesn't show it.
- Times are whole minutes. A booking may start in the current minute, and may start as another ends, with no gap for handing over goggles.
- Only people whom a beam reaches get goggles, unless a change names or keeps a pair. They get the free pairs that cover most of the beams that could come from the room's other benches, then the narrowest, then the weakest, and then the first by name. The narrowest is rated at the fewest wavelengths, in steps of 0.1 nm, counting each once. The weakest has the lowest sum of its highest density at each of those.
- A later booking never swaps an earlier one's goggles, or gives a pair to someone who was booked without. It's offered another time, even if a swap would have made room.
- A refusal gives one reason. Its alternative is the first later time for the same bench, lasers, people and length, and isn't held.
- A change to a record is saved even if it makes a booking unsafe. That booking is suspended, and so is any other whose beam reaches the unprotected person. It counts at once, without `lasers_off`, even if it removes a running laser's beam or adds a curtain. Taking a laser out of service doesn't stop its beams counting.
- No message is sent about a suspension or an outdated sign. The officer has to tell a suspended booking's people. A later booking can bring a beam that an earlier sign doesn't have, so fetch the room's sign each time that it's posted.
- A suspended booking keeps its bench, lasers, people and goggles, and its beams still count. It's confirmed again once the cause is gone. To get other goggles, change it.
- Canceling removes a booking that hasn't begun. One that has begun ends with the current minute, and one that has ended can't be canceled.
- An officer who cancels another account's booking that has begun, hasn't ended and has a laser, suspended or not, gets 409 `lasers_may_be_on` unless they send `?lasers_off=true`. That gives nobody a new right to cancel. `false` is the same as leaving it out, and any other value, even an empty one, gets 400 whoever sends it.
- A repeated request shows its booking as it is now, or gets 409 `canceled`. A repeated change has the first one's `goggles_changed`.
- If a confirmed booking's pair is out of service, no beam reaches its wearer. The booking keeps the pair, and every sign says `bo needs no goggles while at this bench (ir-2 is out of service)`. A suspended booking's people must stay out. An ended one's read `ann wore ir-1` or `dee needed no goggles`, whether or not the pair is in service.
- A door sign uses today's records, even for a time in the past.
- A bench's sign lists that bench's bookings first. Then each other bench's booking that has a laser gets `Beams from bench west,` with its times, lasers and beams, in the usual order, and without its people or its STOP. That includes a beam that a curtain stops. The first line says DANGER whenever the room's sign does.
- A `bench` that the room doesn't have today gets 404, even if it's empty or still has bookings. A bad `from` or `hours` gets its 400 first, and so does a `bench` that's sent twice or can't be decoded.
- A booking lasts up to a week, starts within ten years, and has 1 to 50 people and up to 16 lasers. An account has up to 2,000 unfinished bookings, and one more gets 409 with no `alternative`. Its hours have no limit.
- A room has up to 100 benches and 100 curtains, a laser 1 to 16 beams and 1 to 16 courses, a rating up to 32 bands, and a person up to 200 certificates. A request's body is at most 64 KiB.

## Changing a booking
- Its maker or an officer can change a booking that hasn't ended. What the request leaves out stays, and a null gets 400. It keeps its `id` and `booked_by`, and isn't one more toward the 2,000.
- The result is judged as a new booking would be, beside every other booking but not its own old form. Sending a field's present value changes nothing, and the same lasers or people in another order only change their order.
- Goggles go first to the people who are named with a pair, even if no beam reaches them, and even if someone else in the booking has that pair. Anyone else who stays keeps theirs if it's in service, free for the new time and covers their beams, even if there are none. The rest are fitted as in a new booking.
- A named pair gets 409 `goggles_unavailable` if it's unknown or out of service, `goggles_taken` if another booking has it, or `no_eyewear`. Naming one pair twice, or someone who won't be in the booking, gets 400.
- `goggles_changed` lists, in the booking's order, those who stay and whose pair differs, counting to or from none.
- A change of nothing but pairs needs only that its own people's pairs are in service, free and cover their beams. It may leave the booking suspended for another cause.
- Every 409 that refuses a change has an `alternative`. That ignores the old form, and its sign has the pairs that the change would give. It's null if the booking has begun or a pair was named.
- Once a booking has begun, a different room, bench or start gets 409 `has_begun`. Its end has to be in the future, and within a week of the start that it had before the change, or it's 400. Only the time from the current minute on is judged.
- A maker may extend a running booking in the minute that's left after an officer cancels it.
- If a running booking's lasers, people or pairs change, it starts at the current minute. Any minutes before that are kept as they were, as an ended booking with a new `id` and the same `booked_by`. Changing only the end splits nothing.
- Two changes to a running booking that would otherwise be accepted get 409 `lasers_may_be_on`, unless they're sent with `?lasers_off=true`, which is read as for canceling. One is anybody's that has a name in `goggles_changed` or drops someone who has a pair, even if no laser reaches the bench. Its message lists the lasers that do in the current minute, before or after the change, or says that none is booked. The other is an officer's change to another account's booking that drops a laser, or brings forward the end of one with a laser, whose message lists the booking's own.
