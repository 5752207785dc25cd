# Reviews

## 2027-01-09, at ecd6b23

I read the code and ran the built server. I found one bug, which takes very large records. I saw no unsafe confirmation, lost data or panic.

**Tried:** malformed bodies, figures, times and queries; a bench's sign with odd values of `bench`, and as the clocks go back; strangers, closed accounts and a replaced officer; repeated keys, also after a kill; twelve callers booking, moving and canceling at once; paging through ties; a second server on the same data; changing running bookings on the real clock; the 2,001st booking; up to 27,000 ordinary bookings on 60 benches; and a year's search with 500 pairs in stock.

### Bug: with the largest records, one account's bookings keep the officer from learning who is unsafe

**Input.**
1. Enter the room `hall` and its four teams, as `largest_records` in test/largest.py does. Each team has 16 lasers and 50 people.
2. In another room, book `bo` with the laser `yag`. He gets `ir-1`.
3. From one researcher's account, book the four teams on `b0` to `b3`, from 08:00 to 16:00 on 300 days in a row. That's 1,200 of the account's 2,000 bookings, and all get 201.
4. As the officer, take `ir-1` out of service, and then read `GET /suspended`.

**Right answer.** Both get 200 and list bo's booking. Everything is within NOTES.md's limits, and README.md says that a change to a record returns every suspended booking, and to read `GET /suspended` if that reply fails. No message is sent, so those lists are how the officer learns whom to warn.

**What it did.** The change was saved, but got 500 `unsure` after 30 s. `GET /suspended` got 504 after 30 s. `GET /bookings/:id` did show bo's booking as suspended. Saving a new person who is in no booking fails in the same way: it took 4 s beside 128 of these bookings and 16 s beside 400, and got 500 beside 800. README.md's "up to about a second" was measured with just four of them.

A real laboratory is unlikely to have such records. With ordinary ones the same calls succeeded, in 1.4 s for 2,000 bookings of 25 people, and in 5.6 s for 27,000 hourly bookings in a room of 60 benches.

### For the owner to decide

NOTES.md allows each of these, but each could hurt someone. I saw them all. Ann's booking on `west` is running, with `yag`, and she wears `ir-1`.

1. **Goggles can change hands beside a live laser without `lasers_off`.** An officer's `{"people": ["bo"]}` gets 200, and gives Bo `ir-1` from the current minute, while Ann may still be wearing it. If she's just dropped, a neighbor's new booking can get her pair in that minute. Dropping her and adding her back with `ir-3` also gets 200 twice, though the same swap in one request gets 409 `lasers_may_be_on`. Should taking an exposed person out of a running booking need `lasers_off`?
2. **A change to a record can stop a live beam counting, which rule 9 seems to rule out.** With `east` behind a curtain for visible light, untrained Dee is refused there. The officer saves `yag` as 532 nm, without `lasers_off`, and Dee is confirmed at once. Ann's booking is then suspended, but nobody tells her. Entering a curtain for infrared also lets Dee in at once, and suspends nobody. Should such a change need `lasers_off`, or should rule 9 name the exception?
3. **A sign that starts in the past still says to wear a withdrawn pair.** Replace `ir-1` during the booking, as README.md describes, and fetch the sign with a `from` earlier that day. It says `ann wears ir-1`, and further down `ann wears ir-2`. Only the times show that the first part has ended. Should an ended booking's lines say so?
4. **A bench's sign can name another bench's person, and doesn't tell them to stay out.** If `yag` comes to reach Dee at `east`, the sign for `west` says "Enter only if you are named below", and its STOP line names Dee. Only the room's sign has `dee must stay out`. Rule 14 requires the same STOP line on both.
5. **A change rewrites the seconds that have passed in the current minute.** Ann drops `yag` at 14:50:40. The record then has no laser from 14:50:00, and the sign says `NO LASERS BOOKED` at once. Canceling keeps that minute, and its beams. Should a change keep them too?

## 2027-01-09, a second review, at 28b3cdf

I read the code and ran the built server, looking where the first review didn't. I found two bugs. Both deny someone a booking or another time, and neither confirms an unsafe one.

**Tried:** ratings that overlap or are single wavelengths; large stocks of lasers and goggles; 12,500 random requests, in which each of 1,992 alternatives was taken and gave the sign that it promised; unknown and doubled fields; extreme dates in training, across a restart; one key used on other routes, bookings and accounts; odd account names, and tokens after a new password; door signs in nine time zones over ten years; data saved by the first release; data files that were cut short, altered, missing or reached through a link; a limit on file size; SIGTERM while busy; and the gaps in NOTES.md that are listed below.

### Bug 1: the broader pair is handed out first, and the person who needs it is refused

**Input.** Room `a` has one bench and the laser `yag`, 1064 nm at OD 5. Room `b` has one bench and `diode`, 980 nm at OD 5. Ann and Bo are trained. There are two pairs:
- `narrow`: 1000 to 1100 nm at OD 5, and 1030 to 1090 nm at OD 7
- `broad`: 950 to 1100 nm at OD 7

Book Ann with `yag`, and then Bo with `diode` for the same time.

**Right answer.** Ann gets `narrow`, and Bo gets 201 with `broad`. NOTES.md gives people "the narrowest" pair where no other beam could come, and `broad` covers all that `narrow` does and more. Goggles are commonly marked like this, with a stronger band inside a weaker one.

**What it did.** Ann got `broad`, and Bo got 409 `no_eyewear`. With the same rating for `narrow` entered as three bands that don't overlap, Ann got `narrow` and both were confirmed.

It also happens with single wavelengths. Take `single`, rated at 1064 nm alone, and `dual`, rated at 532 nm and at 1064 nm, all at OD 7. Ann got `dual`, and Bo was refused a 532 nm laser in the other room. There the pairs' names decide which she gets.

### Bug 2: beside the largest records, an ordinary booking gets no answer

The first review's bug needs hundreds of bookings of these records. This one needs none. A real laboratory is unlikely to meet it: with 150 ordinary lasers and 500 pairs, a year's search took 0.6 s.

**Input.** Enter `hall` and its four teams, as `largest_records` in test/largest.py does, and don't book them. Add the laser `green` there, 532 nm at OD 5, and the people `bo` and `ann`, who is trained for it.
1. Book Bo on `b0` with no lasers, from 08:00 to 16:00 on 365 days in a row. Then ask for Ann and `green` on `b0`, for the 24 hours from the first midnight.
2. Or, with no bookings at all, enter 20 such teams, which is 320 lasers and 1,000 pairs. Ask for Ann and `green` on `b0` for an hour.

**Right answer.** The first gets 409 `bench_taken`, with an alternative that starts as Bo's last booking ends. The second gets 201. Every record is within NOTES.md's limits, which don't limit the number of lasers or pairs.

**What it did.** The first got 503 `unavailable` after 30 s, with no reason or alternative. The second got 422 `over_cpu` after 5 s, which says to "ask for less at once". With 24 teams, the officer's request to take a pair out of service waited 4.8 s behind one such try. With 4, 8 and 16 teams, the booking succeeded in 0.3, 1.1 and 4.3 s.

### For the owner to decide

Nothing in SPEC.md, README.md or NOTES.md rules these out, but each could hurt someone. I saw them all.

1. **A maker who isn't in the booking can stop its live beams counting.** Rita books Ann with `yag`, and cancels while it's running, with no `lasers_off`. Untrained Dee was refused the next bench, and is now confirmed there from the next minute, with `NO LASERS BOOKED`. Nobody tells Ann. Rule 9 trusts the maker, but any account can book anyone. Should a maker have to send `lasers_off` too?
2. **An officer can cancel a running booking that has no laser without any warning.** Bo is at `east` with goggles for infrared, so his neighbor is refused an ultraviolet laser. The officer cancels Bo's booking and gets a plain 204, and a minute later the laser is accepted, though nobody has told Bo to leave. Should the officer have to say that its people have left?
3. **The sign lets an untrained person without goggles into a room with a live beam.** With `east` curtained for infrared and `yag` firing in the open room, it says "Enter only if you are named below" and `dee needs no goggles while at this bench`. If Dee has to cross the room to get there, she's unprotected. Should a room's door count as a place that beams reach?
4. **A change that only lowers the risk can be refused.** Cy, in Ann's running booking, and Bo, at the next bench, both lose their training. The officer can neither take Cy out nor end the booking sooner, even with `lasers_off`: both get 409 `no_training`. The booking stays suspended, and can be canceled. Should dropping a person or shortening always be allowed?
5. **One account can keep people from booking for ten years.** It took 522 requests and about a second to book Ann, Bo and Cy for every week. Ann then gets `person_busy` with no alternative. Closing the account leaves its bookings, and the officer has to cancel them one at a time. Should an account's hours have a limit?
6. **One pair can be due in two rooms with no time between.** Ann has `ir-1` in one room until 12:00, and Bo is given it in another from 12:00, though `ir-2` is free all day. Should a pair that isn't being handed over come first?
7. **A data file that's cut short after a crash silently undoes saved changes.** I killed the server and cut `state.1` to half of its contents, as an unfinished copy might. It started with 11 of 50 bookings, and with a withdrawn pair back in service. The log only said that it had removed 157 bytes. After a clean stop, it refuses such a file. This is the store's way, but README.md says nothing of backups. Should it?
