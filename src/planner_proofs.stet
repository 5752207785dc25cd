// Why the planner never refuses a booking that could be safe, or a change that could be accepted.
part of planner

// Nothing else that makes a booking safe depends on its goggles.
proof fn any_suitable_pairs_will_do(
  lab: Lab,
  wanted: Booking,
  others: [Booking],
  safe_way: Booking,
  booking: Booking,
) {
  require safe_way.is_as_wanted(wanted), is_safe(lab, safe_way, others)
  require booking.is_as_wanted(wanted)
  require all_suit(lab, wanted, others, booking.people)
  claim is_safe(lab, booking, others)
}

proof fn accepted_pairs_suit(
  lab: Lab,
  was: Booking,
  wanted: Booking,
  others: [Booking],
  option: Booking,
) {
  require option.is_as_wanted(wanted), may_replace(lab, was, option, others)
  claim all_suit(lab, wanted, others, option.people)
}

proof fn suitable_pairs_are_accepted(
  lab: Lab,
  was: Booking,
  wanted: Booking,
  others: [Booking],
  option: Booking,
  booking: Booking,
) {
  require option.is_as_wanted(wanted), may_replace(lab, was, option, others)
  require booking.is_as_wanted(wanted), all_suit(lab, wanted, others, booking.people)
  claim may_replace(lab, was, booking, others)

  if not option.is_same_but_for_pairs(was) {
    any_suitable_pairs_will_do(lab, wanted, others, option, booking)
  }
}
