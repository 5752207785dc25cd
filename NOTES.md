# Notes

## Open questions
The spec leaves these open. Each has the answer that the program gives today.

- **May a later booking change an earlier one's goggles?** No. People act on the confirmation that they hold, and the service can't reach them. The later booking is offered another time, even if a swap would have made room. The same goes for someone who was booked without goggles.
- **Do simultaneous beams add up?** No. A pair has to meet the officer's figure for each beam, so the figures need a margin for beams that coincide.
- **What does a curtain stop?** A beam for which its own rating meets the figure that goggles would have to. Two weaker curtains don't add up, and a curtain doesn't lower the figure for a beam that it fails to stop. Optical density is the only figure: damage thresholds and pulse ratings aren't recorded.
- **Where are people and beams?** At the booked bench, for the whole booking, with every curtain closed. The walk from the door isn't modeled, so the door sign lists every beam in the room. The pair that it lists for someone only has to cover the beams that reach their bench.
- **What if the officer's change makes a booking unsafe?** The change is saved, since it records a fact, and the booking is suspended. So is any other whose beam reaches the unprotected person. Nobody is sent a message, so the officer has to tell them.
- **Should a canceled booking's beams count until its people know?** They don't. If the officer cancels one that's running, its beams leave the sign within a minute, and someone with no training or goggles can be booked beside it. So stop the laser first. The alternative is to keep its beams until its maker cancels too, or its time is up.
- **Should the sign list a withdrawn pair that nobody needs?** It does. If the only beam that reached someone is canceled, they keep their pair. Taking it out of service then suspends nothing, so the officer isn't told, and the sign still says that they wear it. The alternative is to say that they need no goggles.
- **Who reprints the door sign?** Nobody is told to. A later booking can bring a beam that an earlier confirmation's sign doesn't have, so fetch the room's sign each time that it's posted.
- **How does an officer lose access?** They can't. Nobody can close an officer's account or reset its password, so one who has left can still change the records. One who forgets their password needs a new `OFFICER_NAME`. The alternative is to let officers close each other's accounts.
- **May one account hold any bench and any person?** Yes, with 2,000 bookings of a week each. No reply says who made a booking, and the officer cancels them one at a time. The alternatives are to show the maker, or to limit an account's hours.

## Rules that must always hold
1. If a beam can reach me, I have one pair of goggles that meets the officer's figures for every beam that can reach me during my booking.
2. If a beam can reach me, my training for its laser lasts for as long as it can.
3. Nobody else has my goggles, bench or lasers while I do, and I'm never booked in two places at once.
4. A later booking never leaves mine with inadequate protection or training, and never changes my goggles.
5. My booking is never shown as confirmed once the officer's records say that it's unsafe.
6. Only the safety officer changes the records, and only the officer or I can cancel my booking.
7. The door sign names every beam that's booked in the room for the time that it covers.

## Other rules
- A record's name is 1 to 64 lower-case letters, digits, hyphens or underscores. An account's name ignores case, so opening `Ann` resets `ann`.
- Wavelengths are in steps of 0.1 nm and densities in steps of 0.01. A finer figure is refused. A band includes both ends, so one that ends at 800 and one that starts at 800.1 leave no gap.
- A beam never leaves its room. A tunable beam passes a curtain unless that one curtain stops its whole range. No curtain shields a booking whose bench has been removed, or shields others from it.
- A laser belongs to one room, and can be set up on any bench there. All of its beams count whenever it's booked.
- Records are never removed. Lasers and goggles are taken out of service, and a person's training is emptied.
- People and accounts are separate. Any account can book anyone who's on record, and can read all records and bookings. Research groups aren't recorded.
- Closing an account leaves its bookings in place.
- Times are whole minutes. A booking may start in the current minute, and may start as another ends, with no gap for handing over goggles.
- Only people whom a beam reaches get goggles. They get the free pairs that cover most of the beams that could come from the room's other benches, and then the narrowest.
- A refusal gives one reason. Its alternative is the first later time for the same bench, lasers, people and length, and isn't held.
- A suspended booking keeps its bench, lasers, people and goggles, and its beams still count. It's confirmed again once the cause is gone. To get other goggles, cancel it and book again.
- Canceling removes a booking that hasn't begun. One that has begun ends with the current minute, and one that has ended can't be canceled.
- A repeated request shows its booking as it is now, or gets 409 `canceled`.
- A door sign uses today's records, even for a time in the past.
- A booking lasts up to a week, starts within ten years, and has 1 to 50 people and up to 16 lasers. An account has up to 2,000 unfinished bookings, and one more gets 409 with no `alternative`.
- A room has up to 100 benches and 100 curtains, a laser 1 to 16 beams and 1 to 16 courses, a rating up to 32 bands, and a person up to 200 certificates. A request's body is at most 64 KiB.
