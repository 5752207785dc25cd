import random
import server/saved_state
import ./against_model { expect_same_bookings, step_in_both, time_in }
import ./model { Diary, Sender, Wish }
import ./random_lab { body_for, lab_for, minute, name, random_patch, random_step, random_world }
import ./sample_lab { id_of_ann, sample_accounts }

// Fake transactions that are made at one moment give the same ids, so each turn has its own.
fn tx_for(by: Sender, ann: Str, diary: Diary, turn: Int) -> Tx {
  now = time_in(diary) + 1ms * turn
  if by.is_maker { return saved_state.fake_tx(ann, now) }
  saved_state.fake_tx("olga", now, officer_role)
}

fn change_in_both(
  edit state: State,
  edit diary: Diary,
  edit tx: Tx,
  id: Str,
  wish: Wish,
  by: Sender,
) {
  before = copy state
  changes = json.decode<Changes>(body_for(wish))
  verdict = diary.judge(id, wish, by)
  swapped = change_if_allowed(edit state, edit tx, id, changes, by.lasers_off) catch e {
    expect verdict is :invalid and e.status == 400
    return
  }

  expect (swapped is not none) == (verdict is :accepted)
  if swapped is some(names) {
    saved = state.calendar.entries.get(id) else panic("it keeps its id")
    pairs = saved.booking.people.map(attendee => attendee.goggles?.to_int())
    expect names == diary.change(id, wish, pairs, state.calendar.entries.all().keys()).map(name)
    saved_state.run_rules(before, state, edit tx)
    expect tx.broken_rule is none
    return
  }

  asker = Asker { account_id: tx.user_id, role: tx.role, says_lasers_are_off: by.lasers_off }
  refusal = why_not_changed(state, id, changes, asker, tx.now, Zone.new_utc())
  if verdict is :blocked(offer) {
    expect refusal.alternative?.start == offer.map(visit => minute(visit.from))
    expect refusal.error is not "ended" | "has_begun" | "lasers_may_be_on" | "try_again"
  } else {
    expect verdict == :refused(refusal.error) and refusal.alternative is none
  }
}

test "the service changes, splits and refuses as the model does" (seed: u64) {
  set_time_limit(120s)
  var rng = random.new(seed)
  var diary = Diary { world: random_world(edit rng) }
  var state = State { lab: lab_for(diary.world) }
  accounts = sample_accounts()
  ann = id_of_ann(accounts)
  for number in 0..30 {
    step = random_step(edit rng, diary)
    step_in_both(edit state, edit diary, step, "{number}", ann)
    for i in 0..2 {
      (id, wish, by) = random_patch(edit rng, diary) else break
      confirmed = diary.visits.keys().filter(other => diary.status(other) == "confirmed")
      var tx = tx_for(by, ann, diary, turn: 2 * number + i)
      change_in_both(edit state, edit diary, edit tx, id, wish, by)
      expect_same_bookings(state, accounts, diary)

      // Whatever the rules are, no change may cost a booking its confirmation.
      expect confirmed.all(other => diary.status(other) == "confirmed")
    }
  }
}
