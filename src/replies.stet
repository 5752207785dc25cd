// How booking and changing both answer. Each is one short write, which only saves, and then a read
// that works out the reply:
// - Other writers wait for a write, so the search for another time, which can be long, is kept out
//   of it. The read decides again, to give the reason, and may find that the obstacle has gone.
// - A repeated request gets the write's stored response. If that were the reply, it could say
//   "confirmed" when that's out of date.
import error
import format
import json { Json }
import settings
import zone { Zone }
import server/http { Request, Response, SignedIn }
import server/members { Members }
import server/saved_state
import ./booking { Booking, Period, furthest_ahead }
import ./fitting { fit }
import ./reasons { Reason }
import ./search { first_opening, is_opening }
import ./sign { door_sign }
import ./state { State, database, read_with_accounts }
import ./views { BookingView, view }

// ## The write

// `save` returns none to refuse, or else a receipt, which is whatever the reply needs and can't
// read from the state. This returns the same. A repeated request doesn't run `save` and gets the
// first receipt, even from an earlier release, so a receipt's format mustn't change.
pub fn try_to_save(
  request: Request,
  caller: SignedIn<Text>,
  save: saved_state.Edit<State, Text?>,
) -> Text? {
  // A write can only return a response, so the receipt travels in one that's never sent. To refuse,
  // it fails with a code of its own, since a write that fails saves nothing, and leaves the
  // idempotency key unused.
  response = database.write(request, caller, (state, tx) => {
    http.text(200, save(edit state, edit tx) else fail error.conflict(code: "refused"))
  }) catch e {
    if e.client_code() == "refused" { return none }
    fail e
  }

  receipt = response.bytes()?.utf8() else panic("a receipt is text")
  Text(receipt)
}

// ## Confirming

pub data Confirmation is Json { booking: format.Flat<BookingView>, door_sign: Text }

pub fn read_confirmation(request: Request, id: Str) -> Confirmation {
  (now, local) = (Clock.now(), settings.Given<Zone>.get())
  read_with_accounts(request, (state, accounts) => confirm(state, accounts, id, now, local))
}

fn confirm(state: State, accounts: Members, id: Str, now: Moment, local: Zone) -> Confirmation {
  claim if succeeds {
    result.booking.value.id == id and result.booking.value.is_true(state, accounts, now)
  }

  shown = view(state, accounts, id, now)
    else fail error.conflict("that booking has since been canceled", code: "canceled")
  period = Period { start: shown.start, end: shown.end }
  Confirmation {
    booking: format.Flat(shown),
    door_sign: door_sign(state, shown.room, period, now, local),
  }
}

// ## Refusing

// Nothing is held for it. The sign is what the door would say if it were booked.
pub data Alternative { start: Moment, end: Moment, door_sign: Text }
pub data Refusal { error: Text, message: Text, alternative: Alternative? }
pub Refusal is Json { writes_null = true }

pub fn Refusal.new(reason: Reason, take alternative: Alternative?) -> Refusal {
  Refusal { error: reason.code, message: reason.message, alternative }
}

// `explain` is given the state and the time after the write, and the zone for signs.
pub fn refuse(
  request: Request,
  explain: pure fn(State, Moment, Zone) -> Refusal fails error.Error,
) -> Response {
  (now, local) = (Clock.now(), settings.Given<Zone>.get())
  http.json(409, json.encode(database.read(request, state => explain(state, now, local))))
}

// For a change, `was` is the booking's old form, which has to have been left out of the state.
pub fn another_time(
  state: State,
  wanted: Booking,
  now: Moment,
  local: Zone,
  was: Booking? = none,
) -> Alternative? {
  proved require wanted.has_no_goggles()

  // The time that's offered works, no earlier one does, and none is offered only if none works.
  claim if result is some(offer) {
    any booking: Booking {
      is_opening(state.lab, state.calendar, booking, wanted, now + furthest_ahead)
        and booking.period.start == offer.start
        and booking.period.end == offer.end
    }
  }

  claim every booking: Booking {
    if is_opening(state.lab, state.calendar, booking, wanted, now + furthest_ahead) {
      result is some(offer) and offer.start <= booking.period.start
    }
  }

  // A pair is only kept if it suits, so the times that work for a change are a new booking's.
  var booking = try first_opening(state.lab, state.calendar, wanted, now + furthest_ahead)
  period = booking.period
  if was is not none {
    booking = fit(state.lab, Booking { ..wanted, period }, state.calendar.others(period), was)
  }

  Alternative {
    start: period.start,
    end: period.end,
    door_sign: door_sign(state, booking.room, period, now, local, proposed: booking),
  }
}
