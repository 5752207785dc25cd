// The stored data, and the rules that every change to it has to follow.
import error
import server/http { Request }
import server/members { Members }
import server/saved_state { Tx }
import server/store
import ./calendar { Calendar, Entry }
import ./lab { Lab }
import ./safety { obstacle, obstacle_to_change }

pub const officer_role = 1
const max_unfinished_bookings = 2_000

pub type State { pub lab: Lab = Lab {}, pub calendar: Calendar = Calendar {} }
pub State is store.Tables

pub fn State.without_booking(take self, id: Str) -> State {
  @calendar.entries.remove(id)
  self
}

pub const database = saved_state.Database<State>.new()

// Like `database.read`, with the accounts too. None is ever removed and they're taken second, so
// they include the maker of every booking.
pub fn read_with_accounts<T: Copy + Owned>(
  request: Request,
  f: pure fn(State, Members) -> T fails error.Error,
) -> T {
  snapshot = database.state()
  accounts = database.members()
  saved_state.read(request, snapshot, state => f(state, accounts))
}

pub State is saved_state.Stored {
  keeps_members = true

  fn rules(before: State, after: State, edit tx: Tx) {
    // A new table won't compile until it's listed here.
    State { lab, calendar } = after
    Calendar { entries } = calendar
    Lab { rooms, lasers, goggles, people } = lab

    records_are_unchanged = rooms.all_changes(before.lab.rooms, (_, _, _) => false)
      and lasers.all_changes(before.lab.lasers, (_, _, _) => false)
      and goggles.all_changes(before.lab.goggles, (_, _, _) => false)
      and people.all_changes(before.lab.people, (_, _, _) => false)
    kept_officer = tx.keeps_rule(
      "only the safety officer changes the records",
      tx.role >= officer_role or records_are_unchanged,
    )
    proved require kept_officer

    records_remain = rooms.all_changes(before.lab.rooms, (_, _, room) => room is not none)
      and lasers.all_changes(before.lab.lasers, (_, _, laser) => laser is not none)
      and goggles.all_changes(before.lab.goggles, (_, _, pair) => pair is not none)
      and people.all_changes(before.lab.people, (_, _, person) => person is not none)
    kept_records_remain = tx.keeps_rule("a record is never removed", records_remain)
    proved require kept_records_remain

    only_demotes_others = tx.members.new_roles().all(change => {
      tx.role >= officer_role and change.id != tx.user_id and change.role < officer_role
    })

    tx.guard_rule("a role only changes when an officer takes away another's", only_demotes_others)

    minute = tx.now.round_down(1m)
    past_stays = entries.all_changes(before.calendar.entries, (_, old_entry, new_entry) => {
      if old_entry is some(was) and not calendar.has_past_of(was, minute) { return false }
      before.calendar.has_past_of(new_entry else return true, minute)
    })

    kept_past = tx.keeps_rule("the minutes that have passed stay as they were", past_stays)
    proved require kept_past

    new_ones_are_safe = entries.all_changes(before.calendar.entries, (id, old_entry, new_entry) => {
      (none, some(entry)) = (old_entry, new_entry) else return true
      if entry.booking.period.end <= minute { return true }  // The rule above covers it.
      others = calendar.others(entry.booking.period, except: id)
      entry.booked_by == tx.user_id and obstacle(lab, entry.booking, others) is none
    })

    kept_new_ones_are_safe =
      tx.keeps_rule("a new booking is safe, and belongs to whoever made it", new_ones_are_safe)
    proved require kept_new_ones_are_safe

    changes_are_safe = entries.all_changes(before.calendar.entries, (id, old_entry, new_entry) => {
      was = old_entry else return true
      new_entry == was.booking.after_cancel(tx.now).map(booking => Entry { ..was, booking })
        or (new_entry is some(entry) and is_safe_change(after, id, was, entry, tx.now))
    })

    kept_changes_are_safe =
      tx.keeps_rule("a booking is only canceled, or safely changed", changes_are_safe)
    proved require kept_changes_are_safe

    by_its_owner =
      entries.all_old_rows(before.calendar.entries, entry => entry.booked_by == tx.user_id)
    kept_owner = tx.keeps_rule(
      "only its owner or the officer cancels or changes a booking",
      by_its_owner or tx.role >= officer_role,
    )
    proved require kept_owner

    within_quota = entries.all_new_values(
      before.calendar.entries,
      entry => entry.booked_by,
      account_id => calendar.unfinished_count(account_id, tx.now) <= max_unfinished_bookings,
    )
    tx.guard_rule(
      "an account has at most 2,000 unfinished bookings",
      within_quota,
      message: "You have too many bookings.",
    )

    // These are about every saved booking, so they're proved and never run.
    if not tx.skips_proof {
      proved require if before.calendar.has_no_double_booking() { calendar.has_no_double_booking() }
      proved require alters_one_at_most(before.calendar, calendar, tx.now)

      // Only a change to the records can suspend a booking.
      proved require identical(calendar, before.calendar) or keeps_confirmations(before, after)
    }
  }
}

fn is_safe_change(after: State, id: Str, was: Entry, entry: Entry, now: Moment) -> Bool {
  if was.booking.period.end <= now or entry.booking.period.end <= now { return false }
  minute = now.round_down(1m)
  rest = entry.booking.rest(minute)
  others = after.calendar.others(rest.period, except: id)
  entry.booked_by == was.booked_by
    and obstacle_to_change(after.lab, was.booking.rest(minute), rest, others) is none
}

pub proof fn a_new_laboratory_has_no_double_booking() {
  claim State {}.calendar.has_no_double_booking()
}

// Whoever makes, changes or cancels one booking leaves every other as it was. A change may also add
// a booking that has ended.
spec fn alters_one_at_most(before: Calendar, after: Calendar, now: Moment) -> Bool {
  every id: Text {
    every other_id: Text {
      if id != other_id
          and before.entries.row(id) is some(was)
          and after.entries.row(id) != was
          and after.entries.row(other_id) != before.entries.row(other_id) {
        before.entries.row(other_id) is none
          and after.entries.row(other_id) is some(added)
          and added.booking.period.end <= now
      }
    }
  }
}

// Whatever is left of a confirmed booking is still confirmed, at any moment.
pub spec fn keeps_confirmations(before: State, after: State) -> Bool {
  every id: Text {
    every now: Moment {
      if before.calendar.is_confirmed(before.lab, id, now)
          and after.calendar.entries.row(id) is some(entry)
          and now < entry.booking.period.end {
        after.calendar.is_confirmed(after.lab, id, now)
      }
    }
  }
}
