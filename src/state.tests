// These tests break each rule in `State.rules` on purpose. The routes never do, so nothing else
// would notice if a rule were weakened or removed.
import ./sample_lab { at, band, sample_lab }

// Returns the name of the rule that this edit breaks, or "". It's made at 09:00.
fn broken_rule(before: State, user_id: Str, make_edit: fn(edit State)) -> Text {
  role = if user_id == "olga" { officer_role } else { 0 }
  var after = copy before, tx = saved_state.fake_tx(user_id, at(9), role)
  make_edit(edit after)
  saved_state.run_rules(before, after, edit tx)
  tx.broken_rule.map(rule => "{rule.text()}") else ""
}

fn edit_record(edit lab: Lab, table: Int) {
  _ = match table {
    0 => lab.rooms.update("optics", room => room.curtains = [])
    1 => lab.lasers.update("yag", laser => laser.beams = [band(1064, 1064, 1)])
    2 => lab.goggles.update("ir-1", pair => pair.in_service = false)
    else => lab.people.update("ann", person => person.training = [])
  }
}

test "only the safety officer changes the records" {
  (before, table) = (State { lab: sample_lab() }, each(0..4))
  expect broken_rule(before, "olga", state => edit_record(edit state.lab, table)) == ""
  expect broken_rule(before, "ann", state => edit_record(edit state.lab, table))
    == "only the safety officer changes the records"
}

test "a record is never removed" {
  table = each(0..4)
  rule = broken_rule(State { lab: sample_lab() }, "olga", state => match table {
    0 => state.lab.rooms.remove("optics")
    1 => state.lab.lasers.remove("yag")
    2 => state.lab.goggles.remove("ir-1")
    else => state.lab.people.remove("ann")
  })

  expect rule == "a record is never removed"
}
