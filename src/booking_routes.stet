// The routes for bookings. Anyone who is signed in may read them all, since they share the rooms.
import error
import json { Json }
import zone { Zone }
import server/http { Request, Response, SignedIn }
import server/saved_state { Tx }
import server/verbs { Verbs }
import ./booking { Booking, furthest_ahead }
import ./calendar { Calendar }
import ./new_booking { NewBooking }
import ./permission { Assurance, ended_error, entry_to, lasers_error }
import ./planner { why_refused }
import ./reasons { Reason, explain }
import ./replies { Refusal, another_time, read_confirmation, refuse, try_to_save }
import ./search { is_opening, nothing_works_sooner }
import ./state { State, database, officer_role, read_with_accounts }
import ./views { BookingView, Suspensions, suspensions, view }

pub fn add_routes(edit router: http.Router<Text>) {
  // Checking one of the largest bookings against several others could pass the usual limit.
  router.with(http.Options { cpu: 5s }, group => group.write("POST /bookings", book))
  router.read("GET /bookings/:id", show)
  router.read("GET /bookings", list)
  router.read("GET /suspended", list_suspended)
  router.write("DELETE /bookings/:id", cancel)
}

// replies.stet says why this saves first, and works out its reply afterward.
fn book(caller: SignedIn<Text>, request: Request, new: NewBooking) -> Response {
  claim before Calendar.book(_, _, _, _, wanted) { new.asks_for(wanted) }
  claim before why_not_booked(_, wanted, _, _) { new.asks_for(wanted) }

  receipt = try_to_save(request, caller, (state, tx) => {
    id = tx.new_id()
    planned = state.calendar.book(state.lab, id, tx.user_id, new.wanted(tx.now))
    if planned is :ready(_) { id } else { none }
  })

  match receipt {
    some(id) => http.json_of(201, read_confirmation(request, id))
    none =>
      refuse(request, (state, now, local) => why_not_booked(state, new.wanted(now), now, local))
  }
}

fn why_not_booked(state: State, wanted: Booking, now: Moment, local: Zone) -> Refusal {
  proved require wanted.has_no_goggles()

  // The time that's offered works, no earlier one does, and none is offered only if none works.
  claim if result.alternative is some(offer) {
    any booking: Booking {
      is_opening(state.lab, state.calendar, booking, wanted, now + furthest_ahead)
        and booking.period.start == offer.start
        and booking.period.end == offer.end
    }
  }

  claim every booking: Booking {
    if is_opening(state.lab, state.calendar, booking, wanted, now + furthest_ahead) {
      result.alternative is some(offer) and offer.start <= booking.period.start
    }
  }

  // What would stop it even in an empty laboratory is the reason that matters, and waiting won't
  // help.
  if why_refused(state.lab, wanted, []) is some(obstacle) {
    prove every booking: Booking {
      if is_opening(state.lab, state.calendar, booking, wanted, now + furthest_ahead) { false }
    } by {
      nothing_works_sooner(state.lab, wanted, [], booking)
    }

    return Refusal(explain(obstacle), none)
  }

  reason = match why_refused(state.lab, wanted, state.calendar.others(wanted.period)) {
    some(obstacle) => explain(obstacle)
    none => Reason { code: "try_again", message: "that time has only just become free" }
  }

  Refusal(reason, another_time(state, wanted, now, local))
}

fn show(_: SignedIn<Text>, request: Request, id: Str) -> BookingView {
  now = Clock.now()
  read_with_accounts(request, (state, accounts) => error.found(view(state, accounts, id, now)))
}

type PageSize = Int where 1 <= it <= 200
data Listing is http.Query { ending_after: Moment?, cursor: Text = "", limit: PageSize = 50 }
data BookingPage { bookings: List<BookingView>, next: Text? }
BookingPage is Json { writes_null = true }

// Lists bookings in the order that they end.
fn list(_: SignedIn<Text>, request: Request, listing: Listing) -> BookingPage {
  now = Clock.now()
  read_with_accounts(request, (state, accounts) => {
    page = state.calendar.entries
      .all_by(it => it.end)
      .after(listing.ending_after else now)
      .page(listing.cursor, listing.limit, (id, _) => view(state, accounts, id, now))
    BookingPage { bookings: page.items, next: page.next }
  })
}

fn list_suspended(_: SignedIn<Text>, request: Request) -> Suspensions {
  now = Clock.now()
  read_with_accounts(request, (state, accounts) => suspensions(state, accounts, now))
}

fn cancel(caller: SignedIn<Text>, request: Request, id: Str, said: Assurance) -> Response {
  database.write(request, caller, (state, tx) => {
    cancel_if_allowed(edit state.calendar, tx, id, lasers_off: said.is_given())
    http.empty(204)
  })
}

fn cancel_if_allowed(edit calendar: Calendar, tx: Tx, id: Str, lasers_off: Bool) {
  claim succeeds
    == ((old calendar).entries.row(id) is some(entry)
      and tx.now < entry.booking.period.end
      and (entry.booked_by == tx.user_id
        or (tx.role >= officer_role
          and (lasers_off
            or entry.booking.lasers.size == 0
            or tx.now < entry.booking.period.start))))
  claim if fails { identical(calendar, old calendar) }

  // Nobody else cuts my beams short once I've begun, unless an officer says that they're off.
  claim every mine: Text {
    if (old calendar).entries.row(mine) is some(entry)
        and entry.booking.lasers.size > 0
        and entry.booking.period.start <= tx.now
        and calendar.entries.row(mine) != entry {
      mine == id and (entry.booked_by == tx.user_id or (tx.role >= officer_role and lasers_off))
    }
  }

  entry = entry_to(:cancel, calendar, id, tx.user_id, tx.role)
  Booking { period, lasers, .. } = entry.booking
  if period.end <= tx.now { fail ended_error() }

  cuts_beams_short = period.start <= tx.now and not lasers.is_empty()
  if cuts_beams_short and entry.booked_by != tx.user_id and not lasers_off { fail lasers_error() }
  calendar.cancel(id, entry, tx.now)
}
