# Notes

## Open questions
The spec leaves these open. Each has the answer that the program gives today.

- **May a later booking change an earlier one's goggles?** No. People act on the confirmation that they hold, and the service can't reach them. The later booking is offered another time, even if a swap would have made room. The same goes for someone who was booked without goggles.
- **Do simultaneous beams add up?** No. A pair has to meet the officer's figure for each beam, so the figures need a margin for beams that coincide.
- **What does a curtain stop?** A beam for which its own rating meets the figure that goggles would have to. Two weaker curtains don't add up, and a curtain doesn't lower the figure for a beam that it fails to stop. Optical density is the only figure: damage thresholds and pulse ratings aren't recorded.
- **Where are people and beams?** At the booked bench, for the whole booking, with every curtain closed. The walk from the door isn't modeled, so the door sign lists every beam in the room.
- **What if the officer's change makes a booking unsafe?** The change is saved, since it records a fact, and the booking is suspended. So is any other whose beam reaches the unprotected person. Nobody is sent a message, so the officer has to tell them.

## Rules that must always hold
1. If a beam can reach me, I have one pair of goggles that meets the officer's figures for every beam that can reach me during my booking.
2. If a beam can reach me, my training for its laser lasts for as long as it can.
3. Nobody else has my goggles, bench or lasers while I do, and I'm never booked in two places at once.
4. A later booking never leaves mine with inadequate protection or training, and never changes my goggles.
5. My booking is never shown as confirmed once the officer's records say that it's unsafe.
6. Only the safety officer changes the records, and only the officer or I can cancel my booking.
7. The door sign names every beam that's booked in the room for the time that it covers.
