// How bookings are shown to callers.
import json { Json }
import server/members { Members }
import ./booking { Attendee, Booking }
import ./calendar { Entry }
import ./names { Name }
import ./reasons { Reason, explain }
import ./state { State }
import ./status { Status, status_of }

pub data BookingView is Json {
  id: Text,
  status: Text,
  reason: Reason?,  // why it's suspended
  booked_by: Text,  // the account's name
  room: Name,
  bench: Name,
  start: Moment,
  end: Moment,
  lasers: List<Name>,
  people: List<Attendee>,
}

// It's the booking that's saved under its id, with the status that it has now.
pub spec fn BookingView.is_true(self, state: State, accounts: Members, now: Moment) -> Bool {
  state.calendar.entries.row(@id) is some(entry)
    and @booked_by == accounts.get(entry.booked_by)?.name
    and @room == entry.booking.room
    and @bench == entry.booking.bench
    and @start == entry.booking.period.start
    and @end == entry.booking.period.end
    and @lasers == entry.booking.lasers
    and @people == entry.booking.people
    and (@status == "confirmed") == state.calendar.is_confirmed(state.lab, @id, now)
    and (@status == "suspended") == state.calendar.is_suspended(state.lab, @id, now)
    and (@status == "ended") == (@end <= now)
    and (@reason is not none) == (@status == "suspended")
}

pub fn view(state: State, accounts: Members, id: Str, now: Moment) -> BookingView? {
  claim (result is none) == (state.calendar.entries.row(id) is none)
  claim if result is some(shown) { shown.id == id and shown.is_true(state, accounts, now) }

  Entry { booked_by, booking } = try state.calendar.entries.get(id)
  maker = accounts.get(booked_by) else panic("an account is never removed")
  status = status_of(state.lab, state.calendar, id, booking, now)
  Booking { room, bench, period, lasers, people } = booking
  BookingView {
    id,
    status: word_for(status),
    reason: if status is :suspended(obstacle) { explain(obstacle) } else { none },
    booked_by: maker.name,
    room,
    bench,
    start: period.start,
    end: period.end,
    lasers,
    people,
  }
}

fn word_for(status: Status) -> Text {
  match status {
    :confirmed => "confirmed"
    :suspended(_) => "suspended"
    :ended => "ended"
  }
}

pub data Suspensions is Json { suspended: List<BookingView> }

pub fn suspensions(state: State, accounts: Members, now: Moment) -> Suspensions {
  claim every id: Text {
    if state.calendar.is_suspended(state.lab, id, now) {
      any shown in result.suspended { shown.id == id }
    }
  }

  claim every shown in result.suspended {
    shown.status == "suspended" and shown.is_true(state, accounts, now)
  }

  unfinished = state.calendar.entries.all_by(it => it.end).after(now).keys()
  var suspended = List<BookingView>()
  for id in unfinished {
    if view(state, accounts, id, now) is some(shown) and shown.reason is not none {
      suspended.push(shown)
    }
  }

  Suspensions { suspended }
}
