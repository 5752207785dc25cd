// The route that changes a booking without giving it up.
import error
import format
import json { Json }
import zone { Zone }
import server/http { Request, Response, SignedIn }
import server/saved_state { Tx }
import server/verbs { Verbs }
import ./booking { Attendee, Attendees, Booking, LaserNames, has_all, longest_booking }
import ./lab { Lab }
import ./names { Name }
import ./new_booking { NewBooking, PeopleNames }
import ./permission { Assurance, ended_reason, entry_to, lasers_reason }
import ./planner { replan, why_refused }
import ./reasons { Reason, explain }
import ./replies { Confirmation, Refusal, another_time, read_confirmation, refuse, try_to_save }
import ./safety { Obstacle, hazards_to }
import ./state { State, keeps_confirmations, officer_role }

pub fn add_routes(edit router: http.Router<Text>) {
  // It has as much to check as a new booking does.
  router.with(http.Options { cpu: 5s }, group => group.write("PATCH /bookings/:id", change))
}

// ## The request

// What's left out stays.
data Changes {
  room: Name?,
  bench: Name?,
  start: Moment?,
  end: Moment?,
  lasers: LaserNames?,
  people: PeopleNames?,
  goggles: Map<Name, Name> = Map(),  // by person
}

Changes is Json { null_is_none = false }

fn Changes.moves(self, was: Booking) -> Bool {
  (@room else was.room) != was.room
    or (@bench else was.bench) != was.bench
    or (@start else was.period.start) != was.period.start
}

// From the current minute on, the booking has what was sent, and the rest of it is as it was.
spec fn Changes.asks_for(self, was: Booking, booking: Booking, now: Moment) -> Bool {
  booking.room == (@room else was.room)
    and booking.bench == (@bench else was.bench)
    and booking.period.start == max(@start else was.period.start, now.round_down(1m))
    and booking.period.end == (@end else was.period.end)
    and booking.lasers == (@lasers else was.lasers)
    and (match @people {
      some(names) => booking.people.size == names.size
        and every i, name in names { booking.people[i].name == name }
      none => booking.people.size == was.people.size
        and every i, attendee in was.people { booking.people[i].name == attendee.name }
    })
    and every person, pair in @goggles {
      booking.people.has(Attendee { name: person, goggles: pair })
    }
}

// Returns the booking that's wanted from the current minute on, in which the only pairs are those
// that were named.
fn Changes.wanted(self, was: Booking, now: Moment) -> Booking {
  claim if succeeds { @asks_for(was, result, now) }
  claim if succeeds {
    every attendee in result.people { attendee.goggles == @goggles.get(attendee.name) }
  }

  var start = @start else was.period.start
  end = @end else was.period.end
  if was.period.start <= now {
    error.check(
      now < end <= start + longest_booking,
      "end must be in the future, and within a week after start",
    )
    start = max(start, now.round_down(1m))
  }

  as_new = NewBooking {
    room: @room else was.room,
    bench: @bench else was.bench,
    start,
    end,
    lasers: @lasers else was.lasers,
    people: @people else PeopleNames(was.people.map(attendee => attendee.name)),
  }

  error.check(
    @goggles.all((person, _) => as_new.people.has(person)),
    "goggles names someone who won't be in the booking",
  )
  people = Attendees.of(as_new.people.map(name => Attendee { name, goggles: @goggles.get(name) }))
    else fail error.bad_request("goggles names one pair twice")
  Booking { ..as_new.wanted(now), people }
}

// ## The decision

data Asker { account_id: Text, role: Int, says_lasers_are_off: Bool }

type Objection =
  | ended
  | has_begun
  | blocked(Obstacle)
  | moves_goggles(lasers: List<Name>)
  | cuts_beams_short(lasers: List<Name>)

// What's accepted is the booking from the current minute on.
type Decision = accepted(Booking) | refused(Objection)

fn decide(state: State, id: Str, changes: Changes, by: Asker, now: Moment) -> Decision {
  claim if succeeds and result is :accepted(booking) {
    state.calendar.entries.row(id) is some(entry)
      and (entry.booked_by == by.account_id or by.role >= officer_role)
      and now < entry.booking.period.end
      and now < booking.period.end
      and changes.asks_for(entry.booking, booking, now)
      and state.calendar.may_replace(state.lab, id, entry.booking.rest(now.round_down(1m)), booking)
  }

  // Once it has begun it stays where it is. Unless the lasers are said to be off, nobody's goggles
  // are swapped or taken, and nobody but its maker cuts its beams short.
  claim if succeeds
      and result is :accepted(booking)
      and state.calendar.entries.row(id) is some(entry)
      and entry.booking.period.start <= now {
    booking.room == entry.booking.room
      and booking.bench == entry.booking.bench
      and booking.period.start == max(entry.booking.period.start, now.round_down(1m))
      and (by.says_lasers_are_off
        or is_harmless(entry.booking, booking, entry.booked_by == by.account_id))
  }

  entry = entry_to(:change, state.calendar, id, by.account_id, by.role)
  if entry.booking.period.end <= now { return :refused(:ended) }
  has_begun = entry.booking.period.start <= now
  if has_begun and changes.moves(entry.booking) { return :refused(:has_begun) }

  (was, wanted) = (entry.booking.rest(now.round_down(1m)), changes.wanted(entry.booking, now))
  others = state.calendar.others(wanted.period, except: id)
  booking = match replan(state.lab, was, wanted, others) {
    :ready(planned) => planned
    :blocked(obstacle) => return :refused(:blocked(obstacle))
  }

  if has_begun and not by.says_lasers_are_off {
    if moves_goggles(was, booking) {
      return :refused(:moves_goggles(lasers_at_start(state.lab, booking, others + [was, booking])))
    }

    if entry.booked_by != by.account_id and cuts_beams_short(was, booking) {
      return :refused(:cuts_beams_short(was.lasers))
    }
  }

  :accepted(booking)
}

spec fn is_harmless(was: Booking, booking: Booking, is_own: Bool) -> Bool {
  (every ours in booking.people {
    every theirs in was.people {
      if ours.name == theirs.name { ours.goggles == theirs.goggles }
    }
  })
    and (every theirs in was.people {
      if theirs.goggles is not none { booking.people.has(theirs) }
    })
    and (is_own or every laser in was.lasers {
      booking.lasers.has(laser) and was.period.end <= booking.period.end
    })
}

// Someone who is dropped may still be wearing their pair, which anyone could then be given.
fn moves_goggles(was: Booking, booking: Booking) -> Bool {
  not booking.goggles_changed(was).is_empty()
    or was.people.any(attendee => attendee.goggles is not none and not booking.people.has(attendee))
}

fn cuts_beams_short(was: Booking, booking: Booking) -> Bool {
  not has_all(booking.lasers, was.lasers)
    or (booking.period.end < was.period.end and not was.lasers.is_empty())
}

// Returns the sources' lasers that reach the target's bench as it starts.
fn lasers_at_start(lab: Lab, target: Booking, sources: [Booking]) -> List<Name> {
  names = sources
    .filter(source => source.period.start <= target.period.start)
    .flat_map(source => hazards_to(lab, target, source).map(hazard => hazard.laser))

  Set.of(names).keys().sorted()
}

// Returns the names of those whose goggles changed, or none if it's refused.
fn change_if_allowed(
  edit state: State,
  edit tx: Tx,
  id: Str,
  changes: Changes,
  lasers_off: Bool,
) -> List<Name>? {
  // If it's refused, I have exactly what I had.
  claim if fails or result is none { identical(state, old state) }
  claim if succeeds and result is some(names) {
    (old state).calendar.entries.row(id) is some(was)
      and state.calendar.entries.row(id) is some(saved)
      and tx.now < was.booking.period.end
      and tx.now < saved.booking.period.end
      and changes.asks_for(was.booking, saved.booking.rest(tx.now.round_down(1m)), tx.now)
      and names == saved.booking.goggles_changed(was.booking)
      and saved.booked_by == was.booked_by
      and state.calendar.may_replace(
        state.lab,
        id,
        was.booking.rest(tx.now.round_down(1m)),
        saved.booking.rest(tx.now.round_down(1m)),
      )
  }

  claim if (old state).calendar.has_no_double_booking() { state.calendar.has_no_double_booking() }
  claim keeps_confirmations(old state, state)

  // Once I've begun, I stay at my bench. Unless the lasers are said to be off, nobody's goggles are
  // swapped or taken, and nobody else cuts my beams short.
  claim every mine: Text {
    if (old state).calendar.entries.row(mine) is some(was) and was.booking.period.start <= tx.now {
      state.calendar.entries.row(mine) is some(saved)
        and saved.booking.room == was.booking.room
        and saved.booking.bench == was.booking.bench
        and (lasers_off or is_harmless(was.booking, saved.booking, was.booked_by == tx.user_id))
    }
  }

  by = Asker { account_id: tx.user_id, role: tx.role, says_lasers_are_off: lasers_off }
  :accepted(booking) = decide(state, id, changes, by, tx.now) else return none
  entry = state.calendar.entries.get(id) else panic("only a saved booking is accepted")
  state.calendar.change(id, entry, booking, tx.now.round_down(1m), past_id: tx.new_id())
  booking.goggles_changed(entry.booking)
}

// ## The reply

data Changed is Json { confirmation: format.Flat<Confirmation>, goggles_changed: List<Name> }

// replies.stet says why this saves first, and works out its reply afterward.
fn change(
  caller: SignedIn<Text>,
  request: Request,
  id: Str,
  said: Assurance,
  changes: Changes,
) -> Response {
  lasers_off = said.is_given()
  receipt = try_to_save(request, caller, (state, tx) => {
    names = try change_if_allowed(edit state, edit tx, id, changes, lasers_off)
    json.encode(names)
  }) else {
    by = Asker { account_id: caller.id, role: caller.role, says_lasers_are_off: lasers_off }
    return refuse(
      request,
      (state, now, local) => why_not_changed(state, id, changes, by, now, local),
    )
  }

  goggles_changed = json.try_decode<List<Name>>(receipt) else panic("the receipt lists names")
  confirmation = format.Flat(read_confirmation(request, id))
  http.json_of(200, Changed { confirmation, goggles_changed })
}

fn why_not_changed(
  state: State,
  id: Str,
  changes: Changes,
  by: Asker,
  now: Moment,
  local: Zone,
) -> Refusal {
  reason = match decide(state, id, changes, by, now) {
    :refused(objection) => objection.reason()
    :accepted(_) => Reason { code: "try_again", message: "that has only just become possible" }
  }

  was = error.found(state.calendar.entries.get(id)).booking
  if was.period.start <= now or not changes.goggles.is_empty() { return Refusal(reason, none) }

  // Waiting won't help if it would be refused even in an empty laboratory.
  wanted = changes.wanted(was, now)
  if why_refused(state.lab, wanted, []) is not none { return Refusal(reason, none) }

  // The old form isn't in the way, isn't on the sign and suspends nobody there.
  without = (copy state).without_booking(id)
  Refusal(reason, another_time(without, wanted, now, local, was))
}

fn Objection.reason(self) -> Reason {
  match self {
    :ended => ended_reason()
    :has_begun => Reason {
      code: "has_begun",
      message: "it has begun, so its room, bench and start can't change",
    }
    :blocked(obstacle) => explain(obstacle)
    :moves_goggles(lasers) => lasers_reason("all the lasers that reach its bench", lasers)
    :cuts_beams_short(lasers) => lasers_reason("its lasers", lasers)
  }
}
