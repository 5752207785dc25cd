// How bookings are shown to callers.
import json { Json }
import ./booking { Attendee, Booking }
import ./names { Name }
import ./reasons { Reason, explain }
import ./state { State }
import ./status { Status, status_of }

pub data BookingView is Json {
  id: Text,
  status: Text,
  reason: Reason?,  // why it's suspended
  room: Text,
  bench: Text,
  start: Moment,
  end: Moment,
  lasers: List<Name>,
  people: List<Attendee>,
}

pub fn view(state: State, id: Str, booking: Booking, now: Moment) -> BookingView {
  status = status_of(state.lab, state.calendar, id, booking, now)
  Booking { room, bench, period, lasers, people } = booking
  BookingView {
    id,
    status: word_for(status),
    reason: if status is :suspended(obstacle) { explain(obstacle) } else { none },
    room,
    bench,
    start: period.start,
    end: period.end,
    lasers,
    people,
  }
}

fn word_for(status: Status) -> Text {
  match status {
    :confirmed => "confirmed"
    :suspended(_) => "suspended"
    :ended => "ended"
  }
}

pub data Suspensions is Json { suspended: List<BookingView> }

pub fn suspensions(state: State, now: Moment) -> Suspensions {
  var suspended = List<BookingView>()
  for row in state.calendar.entries.all_by(it => it.end).after(now) {
    shown = view(state, row.key(), row.value().booking, now)
    if shown.reason is not none { suspended.push(shown) }
  }

  Suspensions { suspended }
}
