// The route that changes a booking without giving it up.
import error
import format
import json { Json }
import settings
import zone { Zone }
import server/http { Request, Response, SignedIn }
import server/saved_state { Tx }
import server/verbs { Verbs }
import ./booking { Attendee, Attendees, Booking, LaserNames, Period, has_all, longest_booking }
import ./booking_routes {
  Alternative, Assurance, Confirmation, NewBooking, PeopleNames, Refusal, confirm, furthest_ahead,
}
import ./lab { Lab }
import ./names { Name }
import ./planner { plan, refit, replan }
import ./reasons { Reason, explain }
import ./safety { Obstacle }
import ./search { first_opening }
import ./sign { door_sign }
import ./state { State, database, officer_role, read_with_accounts }

pub fn add_routes(edit router: http.Router<Text>) {
  // It has as much to check as a new booking does.
  router.with(http.Options { cpu: 5s }, group => group.write("PATCH /bookings/:id", change))
}

// ## The request

// What's left out stays.
data Changes {
  room: Name?,
  bench: Name?,
  start: Moment?,
  end: Moment?,
  lasers: LaserNames?,
  people: PeopleNames?,
  goggles: Map<Name, Name> = Map(),  // by person
}

Changes is Json { null_is_none = false }

fn Changes.moves(self, was: Booking) -> Bool {
  (@room else was.room) != was.room
    or (@bench else was.bench) != was.bench
    or (@start else was.period.start) != was.period.start
}

// Returns the booking that's wanted from the current minute on, in which the only pairs are those
// that were named.
fn Changes.wanted(self, was: Booking, now: Moment) -> Booking {
  var start = @start else was.period.start
  end = @end else was.period.end
  if was.period.start <= now {
    error.check(
      now < end <= start + longest_booking,
      "end must be in the future, and within a week after start",
    )
    start = max(start, now.round_down(1m))
  }

  as_new = NewBooking {
    room: @room else was.room,
    bench: @bench else was.bench,
    start,
    end,
    lasers: @lasers else was.lasers,
    people: @people else PeopleNames(was.people.map(attendee => attendee.name)),
  }

  error.check(
    @goggles.all((person, _) => as_new.people.has(person)),
    "goggles names someone who won't be in the booking",
  )
  people = Attendees.of(as_new.people.map(name => Attendee { name, goggles: @goggles.get(name) }))
    else fail error.bad_request("goggles names one pair twice")
  Booking { ..as_new.wanted(now), people }
}

// ## The decision

data Asker { account_id: Text, role: Int, says_lasers_are_off: Bool }

type Objection =
  | ended
  | has_begun
  | blocked(Obstacle)
  | swaps_goggles(lasers: List<Name>)
  | cuts_beams_short(lasers: List<Name>)

// What's accepted is the booking from the current minute on.
type Decision = accepted(Booking) | refused(Objection)

fn decide(state: State, id: Str, changes: Changes, by: Asker, now: Moment) -> Decision {
  entry = error.found(state.calendar.entries.get(id))
  is_own = entry.booked_by == by.account_id
  if not is_own and by.role < officer_role {
    fail error.forbidden("only whoever made a booking, or the safety officer, can change it")
  }

  if entry.booking.period.end <= now { return :refused(:ended) }
  has_begun = entry.booking.period.start <= now
  if has_begun and changes.moves(entry.booking) { return :refused(:has_begun) }

  (was, wanted) = (entry.booking.rest(now.round_down(1m)), changes.wanted(entry.booking, now))
  others = state.calendar.others(wanted.period, except: id)
  booking = match replan(state.lab, was, wanted, others) {
    :ready(planned) => planned
    :blocked(obstacle) => return :refused(:blocked(obstacle))
  }

  if has_begun and not by.says_lasers_are_off {
    if not booking.goggles_changed(was).is_empty() {
      return :refused(:swaps_goggles(lasers_at_start(state.lab, booking, others + [was, booking])))
    }

    if not is_own and cuts_beams_short(was, booking) {
      return :refused(:cuts_beams_short(was.lasers))
    }
  }

  :accepted(booking)
}

fn cuts_beams_short(was: Booking, booking: Booking) -> Bool {
  not has_all(booking.lasers, was.lasers)
    or (booking.period.end < was.period.end and not was.lasers.is_empty())
}

// Returns the sources' lasers that reach the target's bench as it starts.
fn lasers_at_start(lab: Lab, target: Booking, sources: [Booking]) -> List<Name> {
  room = lab.room(target.room)
  names = sources
    .filter(source => source.room == target.room and source.period.start <= target.period.start)
    .flat_map(source => source.lasers.filter(name => {
      lab.laser(name).beams.any(beam => room.reaches(beam, source.bench, target.bench))
    }))

  Set.of(names).keys().sorted()
}

// Returns the names of those whose goggles changed, or none if it's refused.
fn change_if_allowed(
  edit state: State,
  edit tx: Tx,
  id: Str,
  changes: Changes,
  lasers_off: Bool,
) -> List<Name>? {
  by = Asker { account_id: tx.user_id, role: tx.role, says_lasers_are_off: lasers_off }
  :accepted(booking) = decide(state, id, changes, by, tx.now) else return none
  entry = state.calendar.entries.get(id) else panic("only a saved booking is accepted")
  state.calendar.change(id, entry, booking, tx.now.round_down(1m), past_id: tx.new_id())
  booking.goggles_changed(entry.booking)
}

// ## The reply

data Changed is Json { confirmation: format.Flat<Confirmation>, goggles_changed: List<Name> }

// As for a new booking, the reply is worked out after the write.
fn change(
  caller: SignedIn<Text>,
  request: Request,
  id: Str,
  said: Assurance,
  changes: Changes,
) -> Response {
  (lasers_off, local) = (said.lasers_off == "true", settings.Given<Zone>.get())
  saved = database.write(request, caller, (state, tx) => {
    names = change_if_allowed(edit state, edit tx, id, changes, lasers_off)
      else fail error.conflict(code: "refused")
    http.json_of(200, names)
  }) catch e {
    if e.client_code() != "refused" { fail e }
    by = Asker { account_id: caller.id, role: caller.role, says_lasers_are_off: lasers_off }
    now = Clock.now()
    refusal = database.read(request, state => refuse(state, id, changes, by, now, local))
    return http.json(409, json.encode(refusal))
  }

  reply = saved.bytes()?.utf8() else panic("the write replies with JSON")
  goggles_changed = json.try_decode<List<Name>>(reply) else panic("the write replies with names")
  now = Clock.now()
  confirmation =
    read_with_accounts(request, (state, accounts) => confirm(state, accounts, id, now, local))
  http.json_of(200, Changed { confirmation: format.Flat(confirmation), goggles_changed })
}

fn refuse(state: State, id: Str, changes: Changes, by: Asker, now: Moment, local: Zone) -> Refusal {
  reason = match decide(state, id, changes, by, now) {
    :refused(objection) => objection.reason()
    :accepted(_) => Reason { code: "try_again", message: "that has only just become possible" }
  }

  alternative = another_time(state, id, changes, now, local)
  Refusal { error: reason.code, message: reason.message, alternative }
}

fn another_time(state: State, id: Str, changes: Changes, now: Moment, local: Zone) -> Alternative? {
  was = error.found(state.calendar.entries.get(id)).booking
  if was.period.start <= now or not changes.goggles.is_empty() { return none }
  wanted = changes.wanted(was, now)
  if plan(state.lab, wanted, []) is :blocked(_) { return none }

  // The old form isn't in the way, isn't on the sign and suspends nobody there.
  without = (copy state).without_booking(id)

  // A pair is only kept if it suits, so the times that work are those of a new booking.
  period = (try first_opening(state.lab, without.calendar, wanted, now + furthest_ahead)).period
  booking = refit(state.lab, was, Booking { ..wanted, period }, without.calendar.others(period))
  Alternative {
    start: period.start,
    end: period.end,
    door_sign: door_sign(without, booking.room, period, now, local, proposed: booking),
  }
}

fn Objection.reason(self) -> Reason {
  match self {
    :ended => Reason { code: "ended", message: "it has ended" }
    :has_begun => Reason {
      code: "has_begun",
      message: "it has begun, so its room, bench and start can't change",
    }
    :blocked(obstacle) => explain(obstacle)
    :swaps_goggles(lasers) => may_be_on("all the lasers that reach its bench", lasers)
    :cuts_beams_short(lasers) => may_be_on("its lasers", lasers)
  }
}

fn may_be_on(which: Str, lasers: [Name]) -> Reason {
  names = if lasers.is_empty() { "none is booked" } else { lasers.join(", ") }
  Reason {
    code: "lasers_may_be_on",
    message: "this booking has begun, so see that {which} are off ({names}), and then repeat the request with ?lasers_off=true",
  }
}
