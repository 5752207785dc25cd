// These tests break each rule in `State.rules` on purpose. The routes never do, so nothing else
// would notice if a rule were weakened or removed.
import server/members
import ./booking { Booking }
import ./calendar { Entry }
import ./sample_lab { at, band, booking_at, sample_lab }

// Returns the name of the rule that this edit breaks, or "". It's made at 09:00.
fn broken_rule(before: State, user_id: Str, make_edit: fn(edit State)) -> Text {
  role = if user_id == "olga" { officer_role } else { 0 }
  var after = copy before, tx = saved_state.fake_tx(user_id, at(9), role)
  make_edit(edit after)
  saved_state.run_rules(before, after, edit tx)
  tx.broken_rule.map(rule => "{rule.text()}") else ""
}

fn edit_record(edit lab: Lab, table: Int) {
  _ = match table {
    0 => lab.rooms.update("optics", room => room.curtains = [])
    1 => lab.lasers.update("yag", laser => laser.beams = [band(1064, 1064, 1)])
    2 => lab.goggles.update("ir-1", pair => pair.in_service = false)
    else => lab.people.update("ann", person => person.training = [])
  }
}

test "only the safety officer changes the records" {
  (before, table) = (State { lab: sample_lab() }, each(0..4))
  expect broken_rule(before, "olga", state => edit_record(edit state.lab, table)) == ""
  expect broken_rule(before, "ann", state => edit_record(edit state.lab, table))
    == "only the safety officer changes the records"
}

test "a record is never removed" {
  table = each(0..4)
  rule = broken_rule(State { lab: sample_lab() }, "olga", state => match table {
    0 => state.lab.rooms.remove("optics")
    1 => state.lab.lasers.remove("yag")
    2 => state.lab.goggles.remove("ir-1")
    else => state.lab.people.remove("ann")
  })

  expect rule == "a record is never removed"
}

test "a role only changes when an officer takes away another's" {
  (caller_role, is_own, new_role) =
    (each(0, officer_role), each(false, true), each(0, officer_role))
  var tx = saved_state.fake_tx("olga", at(9), caller_role)
  id = members.add_account(edit tx, "omar", members.no_password(), database).id
  if is_own { saved_state.act_as(edit tx, id) }
  members.set_role(edit tx, id, new_role, members.allowed_by_app(), database)
  saved_state.run_rules(State {}, State {}, edit tx)
  is_allowed = (caller_role, is_own, new_role) == (officer_role, false, 0)
  expect (tx.broken_rule is none) == is_allowed
}

fn save(edit state: State, id: Str, booked_by: Str, booking: Booking) {
  state.calendar.entries.put(id, Entry { booked_by, booking })
}

// Ann is on the west bench, with goggles for infrared alone.
fn state_with_booking(from: Int, to: Int) -> State {
  var state = State { lab: sample_lab() }
  save(edit state, "first", "ann", booking_at("west", from, to, ["yag"], [("ann", "ir-1")]))
  state
}

test "a new booking is safe, and belongs to whoever made it" {
  (before, rule) =
    (state_with_booking(10, 12), "a new booking is safe, and belongs to whoever made it")
  safe = booking_at("east", 10, 12, ["green"], [("bo", "dual-1")])
  expect broken_rule(before, "bo", state => save(edit state, "second", "bo", safe)) == ""
  expect broken_rule(before, "cy", state => save(edit state, "second", "bo", safe)) == rule

  unsafe = Booking { ..safe, bench: "middle" }
  expect broken_rule(before, "bo", state => save(edit state, "second", "bo", unsafe)) == rule
}

const safe_change_rule = "a booking is only canceled, or safely changed"

fn rule_against(before: State, user_id: Str, booked_by: Str, changed: Booking) -> Text {
  broken_rule(before, user_id, state => save(edit state, "first", booked_by, changed))
}

test "only its owner or the officer changes a booking's goggles, and it keeps its owner" {
  before = state_with_booking(10, 12)
  swapped = booking_at("west", 10, 12, ["yag"], [("ann", "dual-1")])
  expect rule_against(before, each("ann", "olga"), "ann", swapped) == ""
  expect rule_against(before, "bo", "ann", swapped)
    == "only its owner or the officer cancels or changes a booking"
  expect rule_against(before, "olga", "olga", swapped) == safe_change_rule
}

test "a changed booking is safe" {
  var before = state_with_booking(10, 12)
  save(edit before, "second", "bo", booking_at("east", 11, 14, [], [("bo", "dual-1")]))
  unsafe = each(
    booking_at("west", 10, 12, ["yag"], [("ann", each("", "green-1", "dual-1"))]),
    booking_at("west", 10, 12, ["yag"], [("dee", "ir-1")]),
    booking_at("east", 10, 12, ["yag"], [("ann", "ir-1")]),
  )

  expect rule_against(before, "ann", "ann", unsafe) == safe_change_rule
}

test "a booking that has begun stays on record" {
  expect broken_rule(
    state_with_booking(8, 12),
    "olga",
    state => state.calendar.entries.remove("first"),
  ) == past_rule
}

const past_rule = "the minutes that have passed stay as they were"

fn rule_against_split(before: State, booked_by: Str, past: Booking) -> Text {
  broken_rule(before, "olga", state => {
    save(edit state, "first", "ann", booking_at("west", 9, 12, [], [("bo", "")]))
    save(edit state, "past", booked_by, past)
  })
}

test "the minutes that have passed stay as they were" {
  before = state_with_booking(8, 12)
  true_past = booking_at("west", 8, 9, ["yag"], [("ann", "ir-1")])
  expect rule_against_split(before, "ann", true_past) == ""
    and rule_against_split(before, "olga", true_past) == past_rule
  false_past = each(
    booking_at("west", 7, 9, ["yag"], [("ann", "ir-1")]),
    booking_at("east", 8, 9, ["yag"], [("ann", "ir-1")]),
    booking_at("west", 8, 9, [], [("ann", "ir-1")]),
    booking_at("west", 8, 9, ["yag"], [("ann", "dual-1")]),
    booking_at("west", 8, 9, ["yag"], [("bo", "ir-1")]),
  )

  expect rule_against_split(before, "ann", false_past) == past_rule
  expect broken_rule(before, "ann", state => save(edit state, "more", "ann", false_past))
    == past_rule

  longer = booking_at("west", 8, 13, ["yag"], [("ann", "ir-1")])
  expect rule_against(before, "ann", "ann", longer) == ""
  expect rule_against(before, "ann", "ann", Booking { ..longer, lasers: [] }) == past_rule
  expect rule_against(before, "ann", "ann", longer.rest(at(9))) == past_rule
}

test "only its owner or the officer cancels a booking" {
  before = state_with_booking(10, 12)
  expect broken_rule(before, each("ann", "olga"), state => state.calendar.entries.remove("first"))
    == ""
  expect broken_rule(before, "bo", state => state.calendar.entries.remove("first"))
    == "only its owner or the officer cancels or changes a booking"
}

test "an account has at most 2,000 unfinished bookings" {
  var before = state_with_booking(7, 8)
  one_more = booking_at("west", 10, 11, [], [("ann", "")])
  for i in 11..2_010 {
    save(edit before, "{i}", "ann", booking_at("west", i, i + 1, [], []))
  }

  expect broken_rule(before, "ann", state => save(edit state, "last", "ann", one_more)) == ""

  save(edit before, "2010", "ann", booking_at("west", 2_010, 2_011, [], []))
  expect broken_rule(before, "ann", state => save(edit state, "last", "ann", one_more))
    == "You have too many bookings."
  expect broken_rule(before, "bo", state => save(edit state, "last", "bo", one_more)) == ""
}

test "the part that a change splits off isn't one more toward the 2,000" {
  var before = state_with_booking(8, 12)
  for i in 12..2_011 {
    save(edit before, "{i}", "ann", booking_at("west", i, i + 1, [], []))
  }

  past = booking_at("west", 8, 9, ["yag"], [("ann", "ir-1")])
  expect before.calendar.unfinished_count("ann", at(9)) == 2_000
  expect rule_against_split(before, "ann", past) == ""
}
