// The routes for bookings. Anyone who is signed in may read them all, since they share the rooms.
import error
import json { Json }
import server/http { Request, Response, SignedIn }
import server/verbs { Verbs }
import ./booking { Attendee, Attendees, Booking, LaserNames, Period, longest_booking }
import ./names { Name, all_differ }
import ./reasons { explain }
import ./state { database }

const furthest_ahead = 24h * 3_650

pub fn add_routes(edit router: http.Router<Text>) {
  router.write("POST /bookings", book)
  router.read("GET /bookings/:id", show)
}

type PeopleNames = List<Name>
  where 1 <= it.size <= 50 and all_differ(it), "must be 1 to 50 different names"

data NewBooking is Json {
  room: Name,
  bench: Name,
  start: Moment,
  end: Moment,
  lasers: LaserNames,
  people: PeopleNames,
}

// Returns the booking that's wanted, in which nobody has goggles yet.
fn NewBooking.wanted(self, now: Moment) -> Booking {
  error.check(
    @start == @start.round_down(1m) and @end == @end.round_down(1m),
    "start and end must be whole minutes",
  )
  error.check(@start >= now.round_down(1m), "start is in the past")
  error.check(@start <= now + furthest_ahead, "start is more than ten years away")
  error.check(@start < @end <= @start + longest_booking, "end must be within a week after start")
  Booking {
    room: @room,
    bench: @bench,
    period: Period { start: @start, end: @end },
    lasers: @lasers,
    people: Attendees(@people.map(name => Attendee { name, goggles: none })),
  }
}

data BookingView is Json {
  id: Text,
  room: Text,
  bench: Text,
  start: Moment,
  end: Moment,
  lasers: List<Name>,
  people: List<Attendee>,
}

fn view(id: Str, booking: Booking) -> BookingView {
  Booking { room, bench, period, lasers, people } = booking
  BookingView { id, room, bench, start: period.start, end: period.end, lasers, people }
}

data Refusal is Json { error: Text, message: Text }

fn book(caller: SignedIn<Text>, request: Request, new: NewBooking) -> Response {
  database.write(request, caller, (state, tx) => {
    id = tx.new_id()
    match state.calendar.book(state.lab, id, tx.user_id, new.wanted(tx.now)) {
      :ready(booking) => http.json_of(201, view(id, booking))
      :blocked(obstacle) => {
        reason = explain(obstacle)
        http.json(409, json.encode(Refusal { error: reason.code, message: reason.message }))
      }
    }
  })
}

fn show(_: SignedIn<Text>, request: Request, id: Str) -> BookingView {
  database.read(request, state => view(id, error.found(state.calendar.entries.get(id)).booking))
}
