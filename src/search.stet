// Looks for another time for a booking that was refused.
import ./booking { Booking, Period }
import ./calendar { Calendar }
import ./lab { Lab }
import ./planner { plan }

// Returns the booking as it would be confirmed at the first time that works, from the time that's
// wanted up to `latest_start`. It keeps its length.
pub fn first_opening(
  lab: Lab,
  calendar: Calendar,
  wanted: Booking,
  latest_start: Moment,
) -> Booking? {
  claim if result is some(booking) { calendar.is_safe(lab, none, booking) }

  length = wanted.period.end - wanted.period.start
  var start = wanted.period.start
  while start <= latest_start {
    moved = Booking { ..wanted, period: Period { start, end: start + length } }
    others = calendar.others(moved.period)
    if plan(lab, moved, others) is :ready(booking) { return booking }
    start = try next_chance(moved, others)
  }

  none
}

// Moving later only helps once one of the others has ended, and not before each one that has the
// bench, a laser or a person has. If there are no others, no later time is any better.
fn next_chance(refused: Booking, others: [Booking]) -> Moment? {
  clashing = others.filter(other => refused.clash_with(other) is not none)
  clashing.map(other => other.period.end).max() else others.map(other => other.period.end).min()
}
