# Sharing a laser laboratory

This is an HTTP service for research groups who share laser rooms. The safety officer enters the rooms and their curtains, the lasers, the goggles in stock and everyone's training. A researcher then asks for a bench, lasers and people at some time.

The service confirms a booking only if everyone present has training and eyewear for every beam that could reach them, including those who are already booked at other benches. It assigns actual pairs of goggles, and writes the sign for the door. If it has to refuse, it says why and offers the first time that works.

A safety officer should also read [How we know it's right](#how-we-know-its-right), and [NOTES.md](NOTES.md), which has what the service assumes about a laboratory.

## Making a first booking

Run the examples on this page in order, in one shell, from the project's folder. They need curl 7.82 or later, and start with no data. Your ids and the time after `Correct at` will differ.

**Build the service and start it.**

```sh
stet build
export OFFICER_NAME=olga OFFICER_PASSWORD='a long password' TIME_ZONE=Europe/Berlin
tmp/main >> server.log 2>&1 & server=$!
curl -s -o /dev/null --retry 5 --retry-connrefused 127.0.0.1:8080/healthz
```

The first two settings create a safety officer's account, once for each name. `TIME_ZONE` is for door signs, and is UTC if it isn't set. The service listens on `HOST` and `PORT`, which are 127.0.0.1 and 8080 unless you set them, and keeps its data in the folder `data`, unless `DATA` names another.

**Log in as the officer, and enter the records.** Logging in returns a token, which `call` sends with each request.

```sh
field() { sed "s/.*\"$1\":\"\([^\"]*\)\".*/\1/"; }
log_in() { curl -s 127.0.0.1:8080/login --json "{\"name\": \"$1\", \"password\": \"$2\"}" | field token; }
call() { curl -s -X "$2" "127.0.0.1:8080$3" -H "Authorization: Bearer $1" --json "$4"; echo; }

olga=$(log_in olga 'a long password')
call $olga PUT /rooms/optics '{"benches": ["east", "west"],
  "curtains": [{"encloses": ["east"], "rating": [{"from_nm": 400, "to_nm": 700, "od": 6}]}]}'
call $olga PUT /lasers/yag '{"room": "optics", "beams": [{"from_nm": 1064, "to_nm": 1064, "od": 5}],
  "courses": ["class-4"], "in_service": true}'
call $olga PUT /goggles/ir-1 '{"rating": [{"from_nm": 900, "to_nm": 1100, "od": 6}], "in_service": true}'
call $olga PUT /people/ann '{"training": [{"course": "class-4", "valid_until": "2040-01-01T00:00:00Z"}]}'
call $olga PUT /people/dee '{"training": []}'
```

Each of these answers `{"suspended":[]}`, which means that no booking is unsafe. A beam or a rating is made of bands, and a band is an optical density (`od`) from one wavelength to another. For a beam it's the protection that's required, and for goggles and curtains it's the protection that's given. A curtain closes off the benches that it `encloses` from the rest of the room.

**Give a researcher an account.** Nobody can sign up by themselves. The officer opens the account and tells the researcher its password, which they can replace with `POST /password`. An account is for making bookings, so Ann and Dee don't need one to be booked.

```sh
call $olga PUT /accounts/rita '{"password": "another long password"}'
rita=$(log_in rita 'another long password')
```

**Book a bench.** Rita books Ann with the laser, and keeps the booking's id for later.

```sh
reply=$(call $rita POST /bookings '{"room": "optics", "bench": "west", "lasers": ["yag"], "people": ["ann"],
  "start": "2030-03-01T10:00:00+01:00", "end": "2030-03-01T12:00:00+01:00"}')
id=$(echo "$reply" | field id)
echo "$reply"
```

The confirmation has status 201, and gives Ann the pair `ir-1`:

```text
{"id":"0664a62db8d2e013805bea15986baa10","status":"confirmed","booked_by":"rita","room":"optics","bench":"west","start":"2030-03-01T09:00:00.000Z","end":"2030-03-01T11:00:00.000Z","lasers":["yag"],"people":[{"name":"ann","goggles":"ir-1"}],"door_sign":"DANGER: LASER RADIATION\nRoom optics, 2030-03-01 10:00 CET to 2030-03-01 12:00 CET\nEnter only if you are named below, and wear the goggles listed.\n\nBench west, 2030-03-01 10:00 CET to 2030-03-01 12:00 CET\n  Laser yag (training: class-4)\n    1064 nm, OD 5 or more, reaches east, west\n  ann wears ir-1\n\nCorrect at 2027-01-09 18:12 CET. Later bookings can change this sign.\n"}
```

**Ask for something unsafe.** The curtain doesn't stop infrared, and Dee has no training, so she can't be at the next bench meanwhile.

```sh
call $rita POST /bookings '{"room": "optics", "bench": "east", "lasers": [], "people": ["dee"],
  "start": "2030-03-01T11:00:00+01:00", "end": "2030-03-01T12:00:00+01:00"}'
```

The refusal has status 409, and its `alternative` starts as Ann finishes. That time isn't held, so Rita has to ask for it.

```text
{"error":"no_training","message":"laser yag can reach dee, who has no class-4 training for that time","alternative":{"start":"2030-03-01T11:00:00.000Z","end":"2030-03-01T12:00:00.000Z","door_sign":"NO LASERS BOOKED\nRoom optics, 2030-03-01 12:00 CET to 2030-03-01 13:00 CET\n\nBench east, 2030-03-01 12:00 CET to 2030-03-01 13:00 CET\n  dee needs no goggles while at this bench\n\nCorrect at 2027-01-09 18:12 CET. Later bookings can change this sign.\n"}}
```

**Print the sign for the door.** A later booking can add a beam, so fetch the sign each time that you post it.

```sh
call $rita GET '/rooms/optics/sign?from=2030-03-01T00:00:00%2B01:00'
```

```text
DANGER: LASER RADIATION
Room optics, 2030-03-01 00:00 CET to 2030-03-02 00:00 CET
Enter only if you are named below, and wear the goggles listed.

Bench west, 2030-03-01 10:00 CET to 2030-03-01 12:00 CET
  Laser yag (training: class-4)
    1064 nm, OD 5 or more, reaches east, west
  ann wears ir-1

Correct at 2027-01-09 18:12 CET. Later bookings can change this sign.
```

A bench that has its own door can have its own sign:

```sh
call $rita GET '/rooms/optics/sign?from=2030-03-01T00:00:00%2B01:00&bench=east'
```

```text
DANGER: LASER RADIATION
Room optics, bench east, 2030-03-01 00:00 CET to 2030-03-02 00:00 CET
Enter only if you are named below, and wear the goggles listed.

Beams from bench west, 2030-03-01 10:00 CET to 2030-03-01 12:00 CET
  Laser yag (training: class-4)
    1064 nm, OD 5 or more, reaches east, west

Correct at 2027-01-09 18:12 CET. Later bookings can change this sign.
```

It lists that bench's bookings first. Every sign names every beam in the room, so the other benches' beams follow, without their people, and a bench with no laser of its own can still say DANGER.

## Changing or canceling a booking

Its maker or an officer can change a booking without giving it up, by `PATCH /bookings/:id`. Send any of `room`, `bench`, `start`, `end`, `lasers`, `people` and `goggles`, and the rest stays. If it's refused, you have exactly what you had. `DELETE /bookings/:id` cancels it.

**To replace a broken pair,** have the officer take it out of service, which suspends the bookings that rely on it.

```sh
call $olga PUT /goggles/ir-2 '{"rating": [{"from_nm": 900, "to_nm": 1100, "od": 6}], "in_service": true}'
call $olga PUT /goggles/ir-1 '{"rating": [{"from_nm": 900, "to_nm": 1100, "od": 6}], "in_service": false}'
```

Then send an empty change, and Ann gets the spare:

```sh
call $rita PATCH /bookings/$id '{}'
```

```text
{"id":"0664a62db8d2e013805bea15986baa10","status":"confirmed","booked_by":"rita","room":"optics","bench":"west","start":"2030-03-01T09:00:00.000Z","end":"2030-03-01T11:00:00.000Z","lasers":["yag"],"people":[{"name":"ann","goggles":"ir-2"}],"door_sign":"DANGER: LASER RADIATION\nRoom optics, 2030-03-01 10:00 CET to 2030-03-01 12:00 CET\nEnter only if you are named below, and wear the goggles listed.\n\nBench west, 2030-03-01 10:00 CET to 2030-03-01 12:00 CET\n  Laser yag (training: class-4)\n    1064 nm, OD 5 or more, reaches east, west\n  ann wears ir-2\n\nCorrect at 2027-01-09 18:12 CET. Later bookings can change this sign.\n","goggles_changed":["ann"]}
```

Read the reply's `status`, since a booking with new pairs may still be suspended for another cause. To choose the pair yourself, send `{"goggles": {"ann": "ir-2"}}`. That also works where no beam reaches you yet, so that a neighbor can book a laser.

**Once a booking has begun,** some requests get 409 `lasers_may_be_on`. See that the lasers are off, and then repeat the request with `?lasers_off=true`. That's needed:
- when anyone changes a person's goggles, or drops someone who has a pair. Switch off all the lasers that reach the bench. It's asked even if none is booked.
- when an officer cancels or shortens another account's booking that has a laser, or drops a laser from it, even if it's suspended. Switch off that booking's lasers, since their beams stop counting within a minute, and someone untrained can then be booked beside them.

If a running booking's lasers, people or pairs change, the minutes that have passed become an ended booking of their own, which `GET /bookings?ending_after=` lists.

**Two limits could hurt someone:**
- **A maker can cancel a running booking without `lasers_off`, even if they aren't in it, and nobody tells its people.** If Rita cancels while Ann's laser is on, Dee can be booked at the next bench from the next minute. So talk to a booking's people before you cancel it.
- **Dropping a person or shortening is refused if the booking would still be unsafe,** even with `lasers_off`, and even though it would lower the risk. The booking stays suspended until every cause is mended, and it can still be canceled.

## For the safety officer

**When you change a record, you have to warn people yourself.** The change is saved even if it makes bookings unsafe, and the reply lists those as `suspended`. The service sends nobody a message. The change may have been saved even if its reply fails, so read `GET /suspended` then.

**To replace an officer who has left or lost their password:**
1. Restart the service with a new `OFFICER_NAME` and `OFFICER_PASSWORD`. It has to be a name that no account has had, since a restart never resets a password or makes an existing account an officer's. Skip this if there's another officer already.
2. Log in as that officer, and close the old account with `DELETE /accounts/:name`. Until then it's still an officer's.

A closed account's tokens and logins are refused at once, and its bookings stand. `PUT /accounts/:name` reopens it, but only as a researcher's. Someone who has left still knows the passwords that they chose for researchers, so reset any that haven't been changed.

## Backing up and restoring

**To back up,** stop the service cleanly, by a plain `kill` (SIGTERM) or Ctrl-C, and wait until it has exited. Then copy the whole data folder, and start it again. Such a copy opens exactly as it was. It has everyone's records and password hashes, so keep it private, and on another machine.

```sh
kill $server; wait $server
tar -czf ../lab-backup.tgz data
tmp/main >> server.log 2>&1 & server=$!
curl -s -o /dev/null --retry 5 --retry-connrefused 127.0.0.1:8080/healthz
```

**Don't copy the folder while the service runs, or after a crash or `kill -9`.** Only a clean stop records where the data ends, in the file `state.end`, and with that the service refuses to start on a data file that was cut short. After a kill, such a file starts as an earlier state, with only a line in the log to show it. Bookings are then missing, and **a withdrawn pair can be back in service.** A kill alone loses nothing that was confirmed, so start the service on the original folder, stop it cleanly, and copy it then.

**To restore,** stop the service, set the present folder aside, and put the whole copy in its place. Never mix files from the two.

```sh
kill $server; wait $server
mv data ../lab-data-before-restoring
tar -xzf ../lab-backup.tgz
tmp/main >> server.log 2>&1 & server=$!
curl -s -o /dev/null --retry 5 --retry-connrefused 127.0.0.1:8080/healthz
call $olga GET /goggles
```

```text
{"ir-1":{"rating":[{"from_nm":900.0,"to_nm":1100.0,"od":6.00}],"in_service":false},"ir-2":{"rating":[{"from_nm":900.0,"to_nm":1100.0,"od":6.00}],"in_service":true}}
```

A restore undoes all that happened after the backup. Before anyone relies on it, enter again each pair or laser that was withdrawn, each other change to the records and each account that was closed, and have the researchers check their bookings.

To finish these examples, stop the service:

```sh
kill $server; wait $server
```

## Routes

| Route | Who | What |
|-|-|-|
| `POST /login` | anyone | Takes `name` and `password`, and returns a `token` |
| `POST /logout`, `POST /password` | signed in | The second takes `old_password` and `new_password` |
| `PUT /accounts/:name` | officer | Opens a researcher's account with a `password`, or resets or reopens it. An open officer's gets 403 |
| `DELETE /accounts/:name` | officer | Closes a researcher's account, or another officer's. One's own gets 403 |
| `PUT /rooms/:name`, `/lasers/:name`, `/goggles/:name`, `/people/:name` | officer | Adds or replaces a record, and returns every booking that's now `suspended` |
| `GET /rooms`, `/lasers`, `/goggles`, `/people` | signed in | The records, by name |
| `GET /lasers/:name/areas` | signed in | For each beam, the groups of benches that share exposure |
| `POST /bookings` | signed in | 201 with the booking and its `door_sign`, or 409 with `error`, `message` and `alternative`, which is null if no later time works. Send an `idempotency-key` header to retry safely |
| `GET /bookings/:id` | signed in | Its `status` is `confirmed`, `ended`, or `suspended` with a `reason`. Every booking in a reply has `booked_by`, the name of the account that made it |
| `GET /bookings?ending_after=&limit=&cursor=` | signed in | Unfinished bookings, or those that end after that time, in the order that they end. `next` is the next page's cursor |
| `GET /suspended` | signed in | Every suspended booking |
| `PATCH /bookings/:id?lasers_off=` | its maker, or officer | Changes it. 200 with the booking, its `door_sign` and `goggles_changed`, or 409 as for booking. The `alternative` is also null if it has begun or a pair was named |
| `DELETE /bookings/:id?lasers_off=` | its maker, or officer | Cancels it. An officer gets 409 `lasers_may_be_on` for another account's running booking with a laser, unless `lasers_off` is `true` |
| `GET /rooms/:name/sign?from=&hours=&bench=` | signed in | The door sign as plain text, for the next 24 hours unless you say otherwise. With `bench` it's for that bench's door, and one that the room doesn't have gets 404 |
| `GET /healthz` | anyone | Whether the service is up |

## How we know it's right

Something is *proved* if a checking program has shown that it holds for every possible laboratory and request, within the limits that are given below. It's *only tested* if it has been tried on many examples, which could miss a rare mistake.

**These are proved,** going by the records that the officer has entered:
- A booking is only confirmed while everyone whom a booked beam can reach at their bench has the training for it, and one pair of goggles that meets the officer's figures for all those beams.
- No pair, bench, laser or person is booked twice at once.
- Making, changing or canceling one booking never costs another its confirmation.
- Only an officer changes the records, and only an officer or a booking's maker changes or cancels it.
- A room's sign names every beam and person that's booked there for the time that it covers, and tells a suspended booking's people to stay out.

**These are only tested:** that the service knows who is calling, reads each request correctly and sends the answer that it worked out. So are which of the suitable pairs it picks, which reason it gives, the times on a sign, and that nothing is lost in a crash.

**Nothing checks the laboratory itself.** The service can't tell whether the records are true, the curtains are closed, people wear their goggles and stay at their bench, or the lasers are off when someone says so.

The rest of this section has the details. Its numbers are those of the rules in NOTES.md.

### What's proved

These hold by the officer's records, for calls that return, and given that the store's tables work as documented.
- **Protection (1, 2).** While a booking is confirmed, no booked beam can reach its people unprotected or untrained. The safety check misses no saved booking. A booking passes it exactly when its bench, lasers, people and pairs are available, and everyone is protected, both its own people and the neighbors whom its beams reach. Protected means trained, and given one pair that meets the figure at every wavelength that can reach them.
- **Booking.** What's checked and saved has the bench, time, lasers and people of the request. Its times are accepted exactly when they're within NOTES.md's limits. It's refused as unsafe only if no way of handing out goggles would be safe. The pairs that are chosen are also put through the safety check on every call.
- **Changing (10).** An accepted change saves what was sent, with each named pair, and keeps the maker and the rest of the bench, time, lasers and people. From the current minute on, every pair is in service and free, and the booking passes the safety check. If only its pairs change, they just have to cover their wearers' beams. A refused one changes nothing, and a booking that has ended is refused. `goggles_changed` has just those who stay and whose pair differs.
- **A change's goggles.** The code that chooses pairs lets everyone keep theirs if it still suits, unless the request names it or names another for them. If there's a safe way to hand out the pairs that weren't named, it finds one. That a change follows its choice is only tested.
- **Another time.** A new booking's alternative is the first time, from the one that was asked for, that's safe for the same bench, lasers, people and length, and there's none only if no such start within ten years is.
- **No sharing (3).** Starting from an empty laboratory, no route can leave two saved bookings that overlap with the same bench, laser, person or pair.
- **Other bookings (4).** A request alters at most one saved booking, and one that makes a new booking alters none. When someone books, changes or cancels, whatever is left of each confirmed booking stays confirmed.
- **Canceling.** A request to cancel is allowed exactly when the booking is unfinished and the caller made it or is an officer. If it's another account's, has begun and has a laser, the officer also has to say that its lasers are off. A refusal changes nothing. Canceling removes a booking that's a minute or more away, and ends one that has begun within a minute.
- **The past (11).** No route adds, removes or rewrites a minute that has passed. Each stays on record with its maker, bench, lasers, people and pairs, perhaps under a new id. The current minute can still be rewritten.
- **Status (5).** A booking is shown with its saved bench, time, lasers and pairs, and the name of its maker's account. It's `confirmed` exactly when it's unfinished and the rest of it passes the check by today's records. The suspended list has just the unfinished bookings that don't, and leaves none out.
- **Who may (6).** No route changes a record for anyone but the officer, or cancels or changes a booking for anyone but its maker or the officer. None removes a record.
- **Live lasers (9).** Once a booking has begun, no change moves it to another bench. Unless the lasers are said to be off, only its maker can drop a laser, or cancel or shorten it while it has one, and no change swaps anyone's goggles or drops someone who has a pair. **But `lasers_off` isn't needed** to change the record of a laser or a curtain, which can stop a live beam counting.
- **Beams on the door sign (7).** A room's sign and a bench's both have a line for each beam that's booked in the room in the sign's time, with just the benches that it reaches. The first line is the DANGER warning exactly when there is such a beam.
- **People on the door sign (7).** A room's sign has a line for each person booked in that time, with their saved pair. If their booking is suspended, the line tells them to stay out instead, and the sign has a STOP. If it's confirmed and their pair is out of service, the line says so, and doesn't tell them to wear it. If it has ended, the line says what they `wore`, or that they `needed no goggles`. A bench's sign does all this for its own bookings only.
- **Areas.** Each bench is in one of a beam's areas, and two are in the same one exactly when the beam passes between them.

### Where the proofs stop

The proofs cover the decisions, and mostly not the routes' code around them. So it's only tested that a route:
- knows who is calling, and reads and passes on what they sent, such as `lasers_off` or a sign's `from`, `hours` and `bench`
- refuses no booking or change without cause, and carries out a cancellation that it has allowed
- sends the booking, alternative, list or sign that was worked out, or the right error

### What's checked or only tested

**Some rules are checked on every change,** whichever route makes it. An account has at most 2,000 unfinished bookings, two people in one booking never have the same pair, no request makes anyone an officer, and only another officer takes that role away. These are checked as well as proved: a new booking is safe, a booking is only canceled or safely changed, the past stays as it was, and all of "Who may".

**The compiler checks** that the sign's route saves nothing (7).

**The rest is only tested:**
- The service is compared with a slow model on random laboratories, both directly and over HTTP. That covers each route's reply and its JSON, which changes are refused, a change's alternative, and that a pair which wasn't named or kept goes only to someone whom a beam reaches. The model shares no code with the proofs' rules, so it checks those too.
- Which pair is chosen (12) is compared with the same model, and tried with random ratings that are compared a wavelength at a time.
- The model also checks the rest of the sign: its order and times, its laser and training lines, that each line and STOP stands under the right booking, and that it has no line too many, such as a STOP without cause or a second line that names a withdrawn pair. For a bench's sign, that includes leaving out other benches' people, giving a STOP the same reason as on the room's sign, and which benches get 404.
- Examples and races show that closing an officer's account takes its role away, that neither a restart nor reopening gives it back, and that one officer's account stays open (8).
- Counting the work shows that the suspended list, the sign, judging a change and the search for another time grow with the number of bookings, and not with its square. With random records of the largest size, it shows that checking a booking doesn't grow with its people times its lasers, nor does checking new pairs if the lasers are alike, that choosing a pair doesn't grow with the square of its bands, and that unbooked lasers don't slow each step of a search.
- A beam's wavelengths and density are read back from the sign.
- Examples, generated requests and simulations cover which reason a refusal or a suspension gives, which lasers a refusal lists, time zones, paging, refusing a malformed request, accounts and signing in, simultaneous requests, that no request panics, and surviving crashes and disk faults, with a change saved whole or not at all.
- This page's examples, including the backup and the restore, are run against the built service.

## Sizes and times

These were measured on the built service, on a four-core virtual machine whose speed varied by about half between runs.

test/largest.py makes 11,000 ordinary bookings in a year, and test/crowded.py 10,000 in a week. There a typical booking takes a few milliseconds, and a change to a record up to about a second, since it rechecks every unfinished booking. Changing a booking costs about as much as making it.

The table is for the largest records. A team has 16 lasers of 16 beams and 16 courses, 50 people with 200 certificates each, and 50 pairs of 32 bands, in a room of 100 benches and 100 curtains. Teams' records are alike unless it says otherwise. test/whom_to_warn.py and test/unbooked.py run the rows in bold, and allow 10 seconds for each.

| Call | Beside | Time |
|-|-|-|
| A change to a record, or `GET /suspended` | **1,200 bookings of 4 teams, 4 at a time** | 1.2 to 2.3 s |
| | 2,000 such bookings | 2.4 to 3.2 s |
| | 2,000 such bookings, whose lasers all differ | 4.1 to 4.8 s |
| | 32 teams that are booked at once | 0.5 s |
| Booking a whole team | 31 teams that are booked then | 0.6 s |
| Booking one person and an ordinary laser | **32 teams in stock** | 0.01 s |
| | 128 teams, whose lasers all differ | 0.1 s |
| | 32 teams, whose lasers and pairs all differ | 0.9 s |
| | 64 such teams | 3.9 s, which is near the limit |
| A refusal that searches past 365 bookings | **4 teams in stock** | 0.05 s |
| | 32 teams | 0.3 s |
| | 32 teams, whose lasers and pairs all differ | 2.3 s |

**Some size will always be too much.** The suspended list grows with the unfinished bookings times the number that each overlaps, and fails after 30 seconds. Choosing a pair grows with the different ratings in stock times the different beams in the room, and gets 422 `over_cpu` after 5 seconds.
