# Notes

## Rules that must always hold
1. If a beam can reach me, I have one pair of goggles that meets the officer's figures for every beam that can reach me during my booking.
2. If a beam can reach me, my training for its laser lasts for as long as it can.
3. Nobody else has my goggles, bench or lasers while I do, and I'm never booked in two places at once.
4. Making or changing another booking never alters mine or costs it its confirmation. So it never leaves me with inadequate protection or training, swaps my goggles or gives me a pair, even if that would make room.
5. My booking is never shown as confirmed once the officer's records say that it's unsafe.
6. Only a safety officer changes the records, and only an officer or I can cancel or change my booking.
7. Every door sign names every beam that's booked in the room for the time that it covers, and none, for any time, tells anyone to wear a pair that's out of service. My bench's sign has each of its bookings in that time, with the same lines as on the room's sign, including any STOP. Asking for a sign changes nothing.
8. An officer whose account was closed can never change a record from it again. One officer's account always stays open, even if two close each other at once.
9. No change to a running booking takes my pair from me before the booking's end, unless someone says that the lasers are off. The beams of my running booking stop counting early only if I cancel or change it, or an officer says that they're off. The exception is a change to a record, which counts at once, without `lasers_off`, even if it removes a running laser's beam or adds a curtain.
10. A change to my booking happens whole or not at all. If it's refused, I have exactly what I had, and nobody could take it meanwhile.
11. No change rewrites who had which pair and lasers in a minute that has passed.
12. When a pair is chosen for me, I never get one that protects against all that a free, suitable pair does and more, unless it covers more of the beams that could come from other benches.

## Other rules
These are the ones that neither SPEC.md nor README.md gives.

### Beams and curtains
- Wavelengths are in steps of 0.1 nm and densities in steps of 0.01. A finer figure is refused. A band includes both ends, so one that ends at 800 and one that starts at 800.1 leave no gap.
- Simultaneous beams don't add up. A pair has to meet the officer's figure for each beam, so the figures need a margin for beams that coincide.
- A curtain stops only a beam for which its own rating meets the figure that goggles would have to, over the whole range of a tunable one. Two weaker curtains don't add up, and a curtain doesn't lower the figure for a beam that it fails to stop. Optical density is the only figure: damage thresholds and pulse ratings aren't recorded.
- People and beams are at the booked bench, for the whole booking, with every curtain closed. The walk from the door isn't modeled, so the pair that a sign lists for someone only has to cover the beams that reach their bench.
- A beam never leaves its room. No curtain shields a booking whose bench has been removed, or shields others from it.
- A laser belongs to one room, and can be set up on any bench there. All of its beams count whenever it's booked, even if it's out of service or the booking is suspended.

### Records and accounts
- A record's name is 1 to 64 lower-case letters, digits, hyphens or underscores. An account's name ignores case, so opening `Ann` resets `ann`.
- In place of being removed, lasers and goggles are taken out of service, and a person's training is emptied.
- A room has up to 100 benches and 100 curtains, a laser 1 to 16 beams and 1 to 16 courses, a rating up to 32 bands, and a person up to 200 certificates. A request's body is at most 64 KiB.
- Any account can book anyone who's on record. Research groups aren't recorded.
- `booked_by` is spelled as logging in returns it, even if that account is closed, and isn't on the sign.

### Booking and canceling
- Times are whole minutes. A booking may start in the current minute, and may start as another ends, with no gap for handing over goggles.
- A booking lasts up to a week, starts within ten years, and has 1 to 50 people and up to 16 lasers. An account has up to 2,000 unfinished bookings, of any total length, and one more gets 409 with no `alternative`.
- Only people whom a beam reaches get goggles, unless a change names or keeps a pair. They get the free pairs that cover most of the beams that could come from the room's other benches, then the narrowest, then the weakest, and then the first by name. The narrowest is rated at the fewest wavelengths, in steps of 0.1 nm, counting each once. The weakest has the lowest sum of its highest density at each of those.
- A refusal gives one reason.
- If a change to a record leaves someone unprotected, their booking is suspended, and so is any other whose beam reaches them. A suspended booking keeps its bench, lasers, people and goggles, and is confirmed again once the cause is gone.
- Canceling removes a booking that hasn't begun. One that has begun ends with the current minute, and its maker may extend it again in that minute, even if an officer canceled it.
- A repeated request shows its booking as it is now, or gets 409 `canceled`. A repeated change has the first one's `goggles_changed`.

### Changing a booking
- A changed booking keeps its `id` and `booked_by`, and isn't one more toward the 2,000. A null in the request gets 400.
- The result is judged as a new booking would be, beside every other booking but not its own old form. Sending a field's present value changes nothing, and the same lasers or people in another order only change their order.
- Goggles go first to the people who are named with a pair, even if someone else in the booking has that pair. Anyone else who stays keeps theirs if it's in service, free for the new time and covers their beams, even if there are none. The rest are fitted as in a new booking.
- A named pair gets 409 `goggles_unavailable` if it's unknown or out of service, `goggles_taken` if another booking has it, or `no_eyewear`. Naming one pair twice, or someone who won't be in the booking, gets 400.
- `goggles_changed` is in the booking's order, and counts a change to or from no pair.
- A refused change's `alternative` ignores the old form, and its sign has the pairs that the change would give.
- Once a booking has begun, a different room, bench or start gets 409 `has_begun`. Its end has to be in the future, and within a week of the start that it had before the change, or it's 400.
- When a running booking is split, it keeps its `id` and starts at the current minute, and the ended part gets a new `id`. Changing only the end splits nothing.
- `lasers_off`, for canceling too, is `true` or `false`, which is the same as leaving it out. Any other value, even an empty one, gets 400 whoever sends it. A change gets `lasers_may_be_on` only if it would otherwise be accepted. If goggles change or are taken, the message lists the lasers that reach the bench in the current minute, before or after the change, or says that none is booked. Otherwise it lists the booking's own.

### Door signs
- A sign uses today's records, even for a time in the past.
- If a confirmed booking's pair is out of service, no beam reaches its wearer. The booking keeps the pair, and the sign says `bo needs no goggles while at this bench (ir-2 is out of service)`. An ended booking's lines read `ann wore ir-1` or `dee needed no goggles`, whether or not the pair is in service.
- On a bench's sign, the other benches' beams are in the usual order, without their STOP, and include any that a curtain stops. The reason in its own STOP may name a person from another bench, whom only the room's sign and their own bench's tell to stay out.
- A `bench` that the room doesn't have today gets 404, even if it's empty or still has bookings. A bad `from` or `hours` gets its 400 first, and so does a `bench` that's sent twice or can't be decoded.
