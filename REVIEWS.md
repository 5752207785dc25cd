# Reviews

## 2027-01-09, at ecd6b23

I read the code and ran the built server. I found one bug, which takes very large records. I saw no unsafe confirmation, lost data or panic.

**Tried:** malformed bodies, figures, times and queries; a bench's sign with odd values of `bench`, and as the clocks go back; strangers, closed accounts and a replaced officer; repeated keys, also after a kill; twelve callers booking, moving and canceling at once; paging through ties; a second server on the same data; changing running bookings on the real clock; the 2,001st booking; up to 27,000 ordinary bookings on 60 benches; and a year's search with 500 pairs in stock.

### Bug: with the largest records, one account's bookings keep the officer from learning who is unsafe

**Input.**
1. Enter the room `hall` and its four teams, as `largest_records` in test/largest.py does. Each team has 16 lasers and 50 people.
2. In another room, book `bo` with the laser `yag`. He gets `ir-1`.
3. From one researcher's account, book the four teams on `b0` to `b3`, from 08:00 to 16:00 on 300 days in a row. That's 1,200 of the account's 2,000 bookings, and all get 201.
4. As the officer, take `ir-1` out of service, and then read `GET /suspended`.

**Right answer.** Both get 200 and list bo's booking. Everything is within NOTES.md's limits, and README.md says that a change to a record returns every suspended booking, and to read `GET /suspended` if that reply fails. No message is sent, so those lists are how the officer learns whom to warn.

**What it did.** The change was saved, but got 500 `unsure` after 30 s. `GET /suspended` got 504 after 30 s. `GET /bookings/:id` did show bo's booking as suspended. Saving a new person who is in no booking fails in the same way: it took 4 s beside 128 of these bookings and 16 s beside 400, and got 500 beside 800. README.md's "up to about a second" was measured with just four of them.

A real laboratory is unlikely to have such records. With ordinary ones the same calls succeeded, in 1.4 s for 2,000 bookings of 25 people, and in 5.6 s for 27,000 hourly bookings in a room of 60 benches.

### For the owner to decide

NOTES.md allows each of these, but each could hurt someone. I saw them all. Ann's booking on `west` is running, with `yag`, and she wears `ir-1`.

1. **Goggles can change hands beside a live laser without `lasers_off`.** An officer's `{"people": ["bo"]}` gets 200, and gives Bo `ir-1` from the current minute, while Ann may still be wearing it. If she's just dropped, a neighbor's new booking can get her pair in that minute. Dropping her and adding her back with `ir-3` also gets 200 twice, though the same swap in one request gets 409 `lasers_may_be_on`. Should taking an exposed person out of a running booking need `lasers_off`?
2. **A change to a record can stop a live beam counting, which rule 9 seems to rule out.** With `east` behind a curtain for visible light, untrained Dee is refused there. The officer saves `yag` as 532 nm, without `lasers_off`, and Dee is confirmed at once. Ann's booking is then suspended, but nobody tells her. Entering a curtain for infrared also lets Dee in at once, and suspends nobody. Should such a change need `lasers_off`, or should rule 9 name the exception?
3. **A sign that starts in the past still says to wear a withdrawn pair.** Replace `ir-1` during the booking, as README.md describes, and fetch the sign with a `from` earlier that day. It says `ann wears ir-1`, and further down `ann wears ir-2`. Only the times show that the first part has ended. Should an ended booking's lines say so?
4. **A bench's sign can name another bench's person, and doesn't tell them to stay out.** If `yag` comes to reach Dee at `east`, the sign for `west` says "Enter only if you are named below", and its STOP line names Dee. Only the room's sign has `dee must stay out`. Rule 14 requires the same STOP line on both.
5. **A change rewrites the seconds that have passed in the current minute.** Ann drops `yag` at 14:50:40. The record then has no laser from 14:50:00, and the sign says `NO LASERS BOOKED` at once. Canceling keeps that minute, and its beams. Should a change keep them too?
