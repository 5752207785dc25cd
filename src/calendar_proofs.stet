// Why changing one booking costs no booking its confirmation.
part of calendar

proof fn a_change_keeps_confirmations(
  lab: Lab,
  before: Calendar,
  after: Calendar,
  id: Str,
  entry: Entry,
  rest: Booking,
  minute: Moment,
  any_id: Str,
  now: Moment,
) {
  require before.entries.row(id) == entry and minute <= rest.period.start
  require after.entries.row(id) is some(saved)
    and is_saved_as(entry.booking, rest, minute, saved.booking)
  require every other_id: Text {
    if other_id != id and after.entries.row(other_id) != before.entries.row(other_id) {
      before.entries.row(other_id) is none
        and after.entries.row(other_id)?.booking == entry.booking.past(minute)
        and after.entries.row(id)?.booking == rest
    }
  }

  require before.may_replace(lab, id, entry.booking.rest(minute), rest)
  require before.is_confirmed(lab, any_id, now), any_id != id or now < rest.period.end
  claim after.is_confirmed(lab, any_id, now)

  was = entry.booking
  if after.entries.row(id)?.booking is some(saved) {
    if any_id == id {
      a_change_leaves_the_booking_safe(lab, was, rest, minute, saved, [], now)
      prove every other_id: Text {
        if other_id != id and before.entries.row(other_id) is some(other) {
          can_coexist(lab, saved.rest(now), other.booking)
        }
      } by {
        if before.entries.row(other_id) is some(other) {
          a_change_leaves_the_booking_safe(lab, was, rest, minute, saved, [other.booking], now)
        }
      }
    } else if before.entries.row(any_id) is some(neighbor) {
      a_change_leaves_a_neighbor_safe(lab, was, rest, minute, saved, neighbor.booking, now)
    }
  }
}
