# Sharing a laser laboratory

An HTTP service that books experiments in shared laser rooms only when everyone present has training and eyewear for every beam that could reach them. It assigns actual pairs of goggles, checks the effect on those already booked, and answers with a confirmation or another time, and the text for the door. [NOTES.md](NOTES.md) has what it assumes about a laboratory, which the safety officer should read.

## Running it

    stet build
    OFFICER_NAME=olga OFFICER_PASSWORD='a long password' TIME_ZONE=Europe/Berlin tmp/main

The first two settings create the safety officer's account, once for each name. `TIME_ZONE` is for door signs, and is UTC if it isn't set. The service listens on `HOST` and `PORT` (127.0.0.1:8080), and keeps its data in the folder `DATA` (data).

Log in, enter the records, and book:

    token=$(curl -s 127.0.0.1:8080/login --json '{"name": "olga", "password": "a long password"}' |
      sed 's/.*"token":"\([^"]*\)".*/\1/')
    call() { curl -s -X "$1" "127.0.0.1:8080$2" -H "Authorization: Bearer $token" ${3:+--json "$3"}; echo; }

    call PUT /rooms/optics '{"benches": ["east", "west"],
      "curtains": [{"encloses": ["east"], "rating": [{"from_nm": 400, "to_nm": 700, "od": 6}]}]}'
    call PUT /lasers/yag '{"room": "optics", "beams": [{"from_nm": 1064, "to_nm": 1064, "od": 5}],
      "courses": ["class-4"], "in_service": true}'
    call PUT /goggles/ir-1 '{"rating": [{"from_nm": 900, "to_nm": 1100, "od": 6}], "in_service": true}'
    call PUT /people/ann '{"training": [{"course": "class-4", "valid_until": "2031-01-01T00:00:00Z"}]}'
    call PUT /people/dee '{"training": []}'

    call POST /bookings '{"room": "optics", "bench": "west", "lasers": ["yag"], "people": ["ann"],
      "start": "2030-03-01T10:00:00+01:00", "end": "2030-03-01T12:00:00+01:00"}'
    call POST /bookings '{"room": "optics", "bench": "east", "lasers": [], "people": ["dee"],
      "start": "2030-03-01T11:00:00+01:00", "end": "2030-03-01T12:00:00+01:00"}'
    call GET '/rooms/optics/sign?from=2030-03-01T00:00:00Z'

The first booking gets 201, and Ann gets `ir-1`. The curtain doesn't stop infrared and Dee has no training, so the second gets 409, with an `alternative` that starts as Ann finishes.

## Routes

| Route | Who | What |
|-|-|-|
| `POST /login` | anyone | Takes `name` and `password`, and returns a `token` |
| `POST /logout`, `POST /password` | signed in | The second takes `old_password` and `new_password` |
| `PUT /accounts/:name` | officer | Opens a researcher's account with a `password`, or resets it |
| `DELETE /accounts/:name` | officer | Closes it |
| `PUT /rooms/:name`, `/lasers/:name`, `/goggles/:name`, `/people/:name` | officer | Adds or replaces a record, and returns every booking that's now `suspended` |
| `GET /rooms`, `/lasers`, `/goggles`, `/people` | signed in | The records, by name |
| `GET /lasers/:name/areas` | signed in | For each beam, the groups of benches that share exposure |
| `POST /bookings` | signed in | 201 with the booking and its `door_sign`, or 409 with `error`, `message` and `alternative`, which is null if no later time works. Send an `idempotency-key` header to retry safely |
| `GET /bookings/:id` | signed in | Its `status` is `confirmed`, `ended`, or `suspended` with a `reason` |
| `GET /bookings?ending_after=&limit=&cursor=` | signed in | Unfinished bookings, or those that end after that time, in the order that they end. `next` is the next page's cursor |
| `GET /suspended` | signed in | Every suspended booking |
| `DELETE /bookings/:id` | its maker, or officer | Cancels it |
| `GET /rooms/:name/sign?from=&hours=` | signed in | The door sign as plain text, for the next 24 hours unless you say otherwise |
| `GET /healthz` | anyone | Whether the service is up |

A band is an optical density (`od`) from one wavelength to another. For a beam it's the protection that's required, and for goggles and curtains it's the protection that's given. A curtain closes off the benches that it `encloses` from the rest of the room.

## How we know it's right

**Proved,** by the officer's records and given that the store's tables work as documented:
- The safety check passes a booking exactly when its bench, lasers and people are available, and everyone whom a beam can reach, in it or from it, has training and one pair that meets the figure at each of that beam's wavelengths.
- That check misses no saved booking. Two that overlap pass only if they share no bench, laser, person or pair.
- Booking saves only what passes the check, with the bench, time, lasers and people that were asked for, and changes no other booking. So a later booking leaves an earlier one safe. An alternative passes the same check. The choice of goggles isn't proved: it's put through the check on every call.
- An unfinished booking's status is `confirmed` exactly when the rest of it passes the check by today's records.

**Checked on every change,** whichever route makes it: a new booking is safe, two people in one booking never have the same pair, a booking only changes by being canceled, only its maker or the officer cancels it, and only the officer changes the records.

**Only tested:** that no booking is refused or put off without need (against a slow model), which pair is preferred, the door sign and the lists of areas and suspended bookings, reading requests and writing replies, accounts, simultaneous requests, and surviving crashes and disk faults. test/largest.py runs the built service with 11,000 bookings and the largest records. There a typical booking takes about a millisecond, and a change to a record up to about a second.
