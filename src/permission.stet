// What canceling and changing a booking have in common: who may, and the words that refuse them.
import error
import server/http
import ./calendar { Calendar, Entry }
import ./names { Name }
import ./reasons { Reason }
import ./state { officer_role }

// A query's Bool would also take 1, yes and on.
pub type TrueOrFalse = Text where it == "true" or it == "false", "must be true or false"
pub data Assurance is http.Query { lasers_off: TrueOrFalse = "false" }

pub fn Assurance.is_given(self) -> Bool { @lasers_off == "true" }

pub type Action = cancel | change

// Returns the saved booking if the account made it or is an officer's, and otherwise fails.
pub fn entry_to(action: Action, calendar: Calendar, id: Str, account_id: Str, role: Int) -> Entry {
  claim succeeds
    == (calendar.entries.row(id) is some(entry)
      and (entry.booked_by == account_id or role >= officer_role))
  claim if succeeds { calendar.entries.row(id) == result }

  entry = error.found(calendar.entries.get(id))
  if entry.booked_by != account_id and role < officer_role {
    fail error.forbidden("only whoever made a booking, or the safety officer, can {action} it")
  }

  entry
}

// ## The words
// A cancellation is refused by an Error. A change's refusal is a Reason, since it goes with an
// alternative, and may name lasers, which an Error's message can't.

pub fn ended_error() -> error.Error { error.conflict("it has ended", code: "ended") }

pub fn ended_reason() -> Reason {
  Reason { code: ended_error().client_code(), message: ended_error().public_message() }
}

const may_be_on: Literal = "lasers_may_be_on"
const see_that: Literal = "this booking has begun, so see that"
const then_repeat: Literal = "and then repeat the request with ?lasers_off=true"

pub fn lasers_error() -> error.Error {
  error.conflict("{see_that} its lasers are off, {then_repeat}", code: "{may_be_on}")
}

pub fn lasers_reason(which: Str, lasers: [Name]) -> Reason {
  names = if lasers.is_empty() { "none is booked" } else { lasers.join(", ") }
  Reason { code: may_be_on, message: "{see_that} {which} are off ({names}), {then_repeat}" }
}
