// Looks for another time for a booking that was refused.
import ./booking { Booking, Period }
import ./calendar { Calendar }
import ./lab { Lab }
import ./safety { can_coexist, is_safe }
import ./planner { can_be_safe, plan, why_refused }

// Returns the booking as it would be confirmed at the first time that works, from the time that's
// wanted up to `latest_start`. It keeps its length.
pub fn first_opening(
  lab: Lab,
  calendar: Calendar,
  wanted: Booking,
  latest_start: Moment,
) -> Booking? {
  proved require wanted.has_no_goggles()
  claim if result is some(booking) { is_opening(lab, calendar, booking, wanted, latest_start) }

  // It passes over no time that would work, however the goggles were handed out.
  claim every option: Booking {
    if is_opening(lab, calendar, option, wanted, latest_start) {
      result is some(booking) and booking.period.start <= option.period.start
    }
  }

  length = wanted.period.end - wanted.period.start
  var start = wanted.period.start
  while start <= latest_start {
    invariant wanted.period.start <= start
    invariant every option: Booking {
      if is_opening(lab, calendar, option, wanted, latest_start) { start <= option.period.start }
    }

    moved = Booking { ..wanted, period: Period { start, end: start + length } }
    others = calendar.others(moved.period)
    if why_refused(lab, moved, others) is none and plan(lab, moved, others) is :ready(booking) {
      return booking
    }

    chance = next_chance(lab, moved, others)
    prove every option: Booking {
      if is_opening(lab, calendar, option, wanted, latest_start) {
        chance is some(next) and next <= option.period.start
      }
    } by {
      nothing_works_sooner(lab, moved, others, option)
    }

    start = try chance
  }

  none
}

// It's the wanted booking, with any goggles, at the wanted time or a later one, and it's safe.
pub spec fn is_opening(
  lab: Lab,
  calendar: Calendar,
  booking: Booking,
  wanted: Booking,
  latest_start: Moment,
) -> Bool {
  booking.is_as_wanted(Booking { ..wanted, period: booking.period })
    and wanted.period.start <= booking.period.start <= latest_start
    and booking.period.end == booking.period.start + (wanted.period.end - wanted.period.start)
    and calendar.is_safe(lab, none, booking)
}

// Moving later only helps once those who are in the way have ended. If there are no others, no
// later time is any better.
fn next_chance(lab: Lab, refused: Booking, others: [Booking]) -> Moment? {
  proved require refused.has_no_goggles() and not can_be_safe(lab, refused, others)
  claim (result is none) == others.is_empty()
  claim if result is some(next) {
    any other in others { other.period.end == next }
  }

  claim if result is some(next) { stays_blocked(lab, refused, others, next) }

  // A clash needs no planning.
  clashing = others.filter(other => refused.clash_with(other) is not none)
  if clashing.map(other => other.period.end).max() is some(end) { return end }

  // There may be thousands of others, so this halves its way to the last end that's in the way.
  ends = others.map(other => other.period.end).sorted()
  if ends.is_empty() { return none }
  var blocked = 0, clear = ends.size
  while clear - blocked > 1 {
    invariant 0 <= blocked < clear <= ends.size
    invariant stays_blocked(lab, refused, others, ends[blocked])

    middle = (blocked + clear) / 2
    remaining = others.filter(other => ends[middle] <= other.period.end)
    if why_refused(lab, refused, remaining) is none { clear = middle } else { blocked = middle }
  }

  ends[blocked]
}

// However the goggles are handed out, it's unsafe by itself, or beside one that lasts until then.
spec fn stays_blocked(lab: Lab, refused: Booking, others: [Booking], until: Moment) -> Bool {
  every booking: Booking {
    if booking.is_as_wanted(refused) and is_safe(lab, booking, []) {
      any other in others {
        until <= other.period.end and not can_coexist(lab, booking, other)
      }
    }
  }
}

// If a later time works, one of the others has ended by then, and so has each that's in the way.
pub proof fn nothing_works_sooner(lab: Lab, refused: Booking, others: [Booking], later: Booking) {
  require not can_be_safe(lab, refused, others)
  require every other in others { other.period.overlaps(refused.period) }
  require later.is_as_wanted(Booking { ..refused, period: later.period })
  require refused.period.start <= later.period.start, refused.period.end <= later.period.end
  require is_safe(lab, later, others)
  claim any other in others { other.period.end <= later.period.start }
  claim every until: Moment {
    if stays_blocked(lab, refused, others, until) { until <= later.period.start }
  }

  sooner = Booking { ..later, period: refused.period }
  prove sooner.is_as_wanted(refused) and is_safe(lab, sooner, [])
  prove every other in others {
    if later.period.start < other.period.end { can_coexist(lab, sooner, other) }
  }
}
