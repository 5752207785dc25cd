// The saved bookings.
part calendar_proofs

import server/store
import ./booking { Booking, Period, longest_booking }
import ./lab { Lab }
import ./planner { Plan, plan }
import ./safety {
  a_change_leaves_a_neighbor_safe, a_change_leaves_the_booking_safe, can_coexist, is_safe,
  is_saved_as, may_replace,
}

// `booked_by` is an account's id.
pub data Entry { booked_by: Text, booking: Booking }

// A booking's class is the first of these that it's no longer than.
const length_classes: List<Duration> = [4m, 15m, 1h, 4h, 16h, 64h, longest_booking]

// This has no loop, so that proofs can follow the index.
fn length_class(period: Period) -> Duration {
  claim length_classes.has(result) and period.end <= period.start + result

  length = period.end - period.start
  if length <= 4m { return 4m }
  if length <= 15m { return 15m }
  if length <= 1h { return 1h }
  if length <= 4h { return 4h }
  if length <= 16h { return 16h }
  if length <= 64h { 64h } else { longest_booking }
}

fn class_key(class: Duration, end: Moment) -> (Int, Int) { (class.seconds(), end.micros()) }

pub data EntryIndexes {
  end: store.Index<Moment>,
  class_and_end: store.Index<(Int, Int)>,
  account: store.Index<(Text, Moment)>,
}

pub EntryIndexes is store.Indexes<Text, Entry> {
  fn add_keys(edit self, _id: Text, entry: Entry) {
    @end.add(entry.booking.period.end)
    @class_and_end.add(class_key(length_class(entry.booking.period), entry.booking.period.end))
    @account.add((entry.booked_by, entry.booking.period.end))
  }
}

pub data Calendar {
  entries: store.Table<Text, Entry, store.InMemory, EntryIndexes> = store.Table(),  // by id
}

pub Calendar is store.Tables

// Returns the bookings, in any room, that overlap the period, with their ids.
pub fn Calendar.during(self, period: Period) -> List<(Text, Booking)> {
  // The index misses none.
  claim every id: Text {
    if @entries.row(id) is some(entry) and entry.booking.period.overlaps(period) {
      result.has((id, entry.booking))
    }
  }

  claim every found in result { @entries.row(found.0)?.booking == found.1 }
  claim every found in result { found.1.period.overlaps(period) }

  length_classes
    .flat_map(class => @near(period, class))
    .filter(((_, entry)) => entry.booking.period.overlaps(period))
    .map(((id, entry)) => (id, entry.booking))
}

// Returns the bookings of one class that could overlap the period. They're about as long as each
// other, so this reads only a few too many for each bench, however crowded the time after it is.
fn Calendar.near(self, period: Period, class: Duration) -> List<(Text, Entry)> {
  claim every id: Text {
    if @entries.row(id) is some(entry)
        and entry.booking.period.overlaps(period)
        and length_class(entry.booking.period) == class {
      result.has((id, entry))
    }
  }

  claim every found in result { @entries.row(found.0) == found.1 }

  @entries
    .all_by(it => it.class_and_end)
    .after(class_key(class, period.start))
    .through(class_key(class, period.end + class))
    .to_list()
}

// The same as `during`, apart from the booking with this id.
pub fn Calendar.others(self, period: Period, except: Str? = none) -> List<Booking> {
  claim every id: Text {
    if id != except and @entries.row(id) is some(entry) and entry.booking.period.overlaps(period) {
      result.has(entry.booking)
    }
  }

  claim every found in result {
    any id: Text { id != except and @entries.row(id)?.booking == found }
  }

  claim every found in result { found.period.overlaps(period) }

  @during(period).filter(((id, _)) => id != except).map(((_, booking)) => booking)
}

// The booking is safe by itself, and beside every other one that's saved. It has an id if it's
// saved too.
pub spec fn Calendar.is_safe(self, lab: Lab, id: Str?, booking: Booking) -> Bool {
  is_safe(lab, booking, []) and every other_id: Text {
    if other_id != id and @entries.row(other_id) is some(other) {
      can_coexist(lab, booking, other.booking)
    }
  }
}

// The booking may take the place of `was`, by itself and beside every other one that's saved.
pub spec fn Calendar.may_replace(self, lab: Lab, id: Str, was: Booking, booking: Booking) -> Bool {
  may_replace(lab, was, booking, []) and every other_id: Text {
    if other_id != id and @entries.row(other_id) is some(other) {
      may_replace(lab, was, booking, [other.booking])
    }
  }
}

// A booking with this id is saved, and what's left of it is safe.
pub spec fn Calendar.is_confirmed(self, lab: Lab, id: Str, now: Moment) -> Bool {
  @entries.row(id) is some(entry)
    and now < entry.booking.period.end
    and @is_safe(lab, id, entry.booking.rest(now))
}

pub spec fn Calendar.is_suspended(self, lab: Lab, id: Str, now: Moment) -> Bool {
  @entries.row(id) is some(entry)
    and now < entry.booking.period.end
    and not @is_confirmed(lab, id, now)
}

// Nobody has another's bench, laser or pair, or is in two places at once. This covers suspended and
// ended bookings too, and doesn't depend on the officer's records.
pub spec fn Calendar.has_no_double_booking(self) -> Bool {
  every id: Text {
    every other_id: Text {
      if id != other_id
          and @entries.row(id) is some(one)
          and @entries.row(other_id) is some(other) {
        one.booking.shares_nothing_with(other.booking)
      }
    }
  }
}

// Take any pair that two people have at the same moment. They're one person, in one booking.
pub proof fn no_pair_is_on_two_people(calendar: Calendar, id: Str, other_id: Str, now: Moment) {
  require calendar.has_no_double_booking()
  claim if calendar.entries.row(id) is some(one)
      and calendar.entries.row(other_id) is some(other)
      and one.booking.period.start <= now < one.booking.period.end
      and other.booking.period.start <= now < other.booking.period.end {
    every i, ours in one.booking.people {
      every j, theirs in other.booking.people {
        if ours.goggles is not none and ours.goggles == theirs.goggles { id == other_id and i == j }
      }
    }
  }
}

// Saves the booking under a new id, if it's safe.
pub fn Calendar.book(edit self, lab: Lab, id: Str, booked_by: Str, wanted: Booking) -> Plan {
  proved require wanted.has_no_goggles()
  claim match result {
    :ready(booking) => @entries.row(id) == Entry { booked_by, booking }
      and booking.is_as_wanted(wanted)
      and @is_safe(lab, id, booking)
    :blocked(_) => identical(self, old self)
  }

  claim @entries.differs_only_at(old @entries, id)

  // It refuses only if no way of handing out goggles would be safe.
  claim every booking: Booking {
    if booking.is_as_wanted(wanted) and (old self).is_safe(lab, id, booking) { result is :ready(_) }
  }

  // It never replaces a saved booking, or costs one its confirmation.
  claim if result is :ready(_) { (old @entries).row(id) is none }
  claim every other_id: Text {
    every now: Moment {
      if (old self).is_confirmed(lab, other_id, now) { @is_confirmed(lab, other_id, now) }
    }
  }

  planned = plan(lab, wanted, @others(wanted.period, except: id))
  if planned is :ready(booking) { @entries.insert(id, Entry { booked_by, booking }) }
  planned
}

pub fn Calendar.cancel(edit self, id: Str, entry: Entry, now: Moment) {
  proved require @entries.row(id) == entry
  claim @entries.row(id)
    == entry.booking.after_cancel(now).map(booking => Entry { ..entry, booking })
  claim @entries.differs_only_at(old @entries, id)

  // It costs no other booking its confirmation, then or later.
  claim every other_id: Text {
    every lab: Lab {
      every later: Moment {
        if other_id != id and (old self).is_confirmed(lab, other_id, later) {
          @is_confirmed(lab, other_id, later)
        }
      }
    }
  }

  match entry.booking.after_cancel(now) {
    some(booking) => @entries.put(id, Entry { ..entry, booking })
    none => @entries.remove(id)
  }
}

// Saves `rest` in place of what's left of the booking from this minute on. The minutes before stay
// part of it if its setup is the same, and otherwise become a booking of their own, `past_id`.
pub fn Calendar.change(
  edit self,
  id: Str,
  entry: Entry,
  rest: Booking,
  minute: Moment,
  past_id: Str,
) {
  proved require @entries.row(id) == entry and minute < entry.booking.period.end
  proved require minute <= rest.period.start
  proved require if entry.booking.period.start < minute { rest.period.start == minute }
  claim @entries.row(id) is some(saved)
    and saved.booked_by == entry.booked_by
    and saved.booking == Booking { ..rest, period: saved.booking.period }
    and saved.booking.period.end == rest.period.end
    and saved.booking.period.start
      == if entry.booking.period.start < minute and rest.is_set_up_like(entry.booking) {
        entry.booking.period.start
      } else {
        rest.period.start
      }

  claim if entry.booking.past(minute) is some(past) and not rest.is_set_up_like(entry.booking) {
    (old @entries).row(past_id) is none
      and @entries.row(past_id) == Entry { ..entry, booking: past }
      and every other_id: Text {
        if other_id != id and other_id != past_id {
          @entries.row(other_id) == (old @entries).row(other_id)
        }
      }
  } else {
    @entries.differs_only_at(old @entries, id)
  }

  claim @records_past_of(entry, minute)

  // If `rest` may replace the old form, nothing is double-booked and no confirmation is lost.
  claim every lab: Lab {
    if (old self).may_replace(lab, id, entry.booking.rest(minute), rest) {
      @may_replace(lab, id, entry.booking.rest(minute), rest)
        and (if (old self).has_no_double_booking() { @has_no_double_booking() })
    }
  }

  claim every lab: Lab {
    every any_id: Text {
      every now: Moment {
        if (old self).may_replace(lab, id, entry.booking.rest(minute), rest)
            and (old self).is_confirmed(lab, any_id, now)
            and (any_id != id or now < rest.period.end) {
          @is_confirmed(lab, any_id, now)
        }
      }
    }
  } by {
    a_change_keeps_confirmations(lab, old self, self, id, entry, rest, minute, any_id, now)
  }

  var booking = rest
  if entry.booking.past(minute) is some(past) {
    if rest.has_setup_of(past) {
      booking.period = Period { start: past.period.start, end: rest.period.end }
    } else {
      @entries.insert(past_id, Entry { ..entry, booking: past })
    }
  }

  @entries.put(id, Entry { ..entry, booking })
}

// The part of this entry that came before the minute is on record, under any id.
pub spec fn Calendar.records_past_of(self, entry: Entry, minute: Moment) -> Bool {
  minute <= entry.booking.period.start or any id: Text {
    @entries.row(id) is some(saved) and saved.has_same_past(entry, minute)
  }
}

spec fn Entry.has_same_past(self, other: Entry, minute: Moment) -> Bool {
  @booked_by == other.booked_by
    and @booking.period.start == other.booking.period.start
    and min(@booking.period.end, minute) == min(other.booking.period.end, minute)
    and @booking.is_set_up_like(other.booking)
}

pub fn Calendar.has_past_of(self, entry: Entry, minute: Moment) -> Bool {
  claim result == @records_past_of(entry, minute)

  past = entry.booking.past(minute) else return true
  first_minute = Period { start: past.period.start, end: past.period.start + 1m }
  @during(first_minute).any(((id, booking)) => {
    @entries.get(id)?.booked_by == entry.booked_by
      and booking.past(minute)?.period == past.period
      and booking.has_setup_of(past)
  })
}

pub fn Calendar.unfinished_count(self, account_id: Str, now: Moment) -> Size {
  @entries.all_by(it => it.account).under(account_id).after((account_id, now)).count()
}
