// The proofs compare the code with the spec functions in safety.stet. This compares it with a model
// that shares nothing with those, so it would notice a mistake that's in both.
import random
import zone { Zone }
import server/members { Members }
import ./booking { Period }
import ./model { Diary, Step, Visit, last_start }
import ./random_lab { booking_for, lab_for, minute, name, random_step, random_world }
import ./sample_lab { id_of_ann, sample_accounts }
import ./search { first_opening }
import ./sign { door_sign }
import ./state { State }
import ./views { suspensions, view }

pub fn time_in(diary: Diary) -> Moment { minute(diary.now) + 30s }

fn book_in_both(edit state: State, edit diary: Diary, id: Str, booked_by: Str, visit: Visit) {
  (wanted, fit) = (booking_for(visit), diary.first_fit(visit))
  opening = first_opening(state.lab, state.calendar, wanted, minute(last_start))
  expect opening?.period == fit.map(booking_for)?.period

  planned = state.calendar.book(state.lab, id, booked_by, wanted)
  expect (planned is :ready(_)) == (fit == visit)
  if planned is :ready(booking) {
    diary.add(id, visit, booking.people.map(person => person.goggles?.to_int()))
  }
}

pub fn step_in_both(edit state: State, edit diary: Diary, step: Step, new_id: Str, maker: Str) {
  match step {
    :book(visit) => book_in_both(edit state, edit diary, new_id, maker, visit)
    :cancel(which, by) => if diary.pick(which) is some(id) and diary.cancel(id, by) is none {
      entry = state.calendar.entries.get(id) else panic("the service has it too")
      state.calendar.cancel(id, entry, time_in(diary))
    }
    :change_records(world) => {
      state.lab = lab_for(world)
      diary.world = world
    }
    :next_minute => diary.now += 1
  }
}

pub fn expect_same_bookings(state: State, accounts: Members, diary: Diary) {
  expect state.calendar.entries.size() == diary.visits.size
  for id, visit in diary.visits {
    expect state.calendar.entries.get(id)?.booking == booking_for(visit)
    expect view(state, accounts, id, time_in(diary))?.status == diary.status(id)
  }

  listed = suspensions(state, accounts, time_in(diary)).suspended
  expect listed.map(shown => shown.id).sorted() == diary.suspended()
}

fn notices_at(sign: Str, bench: Int) -> List<Str> {
  sign.split_text("\n\n").filter(notice => notice.starts_with("Bench {bench},"))
}

fn expect_same_signs(state: State, diary: Diary, from: Int, to: Int) {
  period = Period { start: minute(from), end: minute(to) }
  for room in 0..diary.world.rooms.size {
    sign = door_sign(state, name(room), period, time_in(diary), Zone.new_utc())
    diary.expect_sign(sign, room, from, to)
    for bench in diary.world.rooms[room].benches {
      short =
        door_sign(state, name(room), period, time_in(diary), Zone.new_utc(), bench: name(bench))
      diary.expect_sign(short, room, from, to, bench)

      // The model leaves out a STOP's reason, which has to be the room's sign's too.
      expect notices_at(short, bench) == notices_at(sign, bench)
    }
  }
}

test "the service books, refuses, offers times, suspends and writes signs as the model does" (
  seed: u64,
) {
  var rng = random.new(seed)
  var diary = Diary { world: random_world(edit rng) }
  var state = State { lab: lab_for(diary.world) }
  accounts = sample_accounts()
  for number in 0..30 {
    step = random_step(edit rng, diary)
    step_in_both(edit state, edit diary, step, "{number}", id_of_ann(accounts))
    expect_same_bookings(state, accounts, diary)
    from = rng.below(diary.now + 5)
    expect_same_signs(state, diary, from, from + 1 + rng.below(6))
  }
}
