// The text for a room's door.
import zone { Zone }
import ./booking { Booking, Period }
import ./lab { Lab }
import ./names { Name }
import ./optics { Band }
import ./reasons { explain }
import ./state { State }
import ./status { Status, status_of }

data Notice { booking: Booking, status: Status }

// `proposed` is a booking that isn't saved, which is shown as if it were.
pub fn door_sign(
  state: State,
  room: Name,
  period: Period,
  now: Moment,
  local: Zone,
  proposed: Booking? = none,
) -> Text {
  var notices = List<Notice>()
  for (id, booking) in state.calendar.during(period) {
    if booking.room != room { continue }
    notices.push(Notice { booking, status: status_of(state.lab, state.calendar, id, booking, now) })
  }

  if proposed is some(booking) { notices.push(Notice { booking, status: :confirmed }) }
  notices.sort_by(notice => (notice.booking.period.start, notice.booking.bench[..]))

  has_beams = notices.any(notice => not notice.booking.lasers.is_empty())
  var lines: List<Text> = [
    if has_beams { "DANGER: LASER RADIATION" } else { "NO LASERS BOOKED" },
    "Room {room}, {describe_period(period, local)}",
  ]

  if has_beams {
    lines.push("Enter only if you are named below, and wear the goggles listed.")
  }

  for notice in notices {
    lines.push("")
    lines.append(notice_lines(state.lab, notice, local))
  }

  lines.push("")
  lines.push("Correct at {describe_time(now, local)}. Later bookings can change this sign.")
  lines.join("\n") + "\n"
}

fn notice_lines(lab: Lab, notice: Notice, local: Zone) -> List<Text> {
  booking = notice.booking
  var lines: List<Text> = ["Bench {booking.bench}, {describe_period(booking.period, local)}"]
  if notice.status is :suspended(obstacle) {
    lines.push("  STOP. This booking is suspended: {explain(obstacle).message}.")
  }

  room = lab.room(booking.room)
  for name in booking.lasers {
    laser = lab.laser(name)
    lines.push("  Laser {name} (training: {laser.courses.join(", ")})")
    for beam in laser.beams {
      reached = room.benches.filter(bench => room.reaches(beam, booking.bench, bench))
      lines.push("    {describe_beam(beam)}, reaches {reached.join(", ")}")
    }
  }

  for attendee in booking.people {
    lines.push(match (notice.status, attendee.goggles) {
      // Their pair may be the very thing that's wrong, so the sign mustn't tell them to rely on it.
      (:suspended(_), _) => "  {attendee.name} must stay out"
      (_, some(pair)) => "  {attendee.name} wears {pair}"
      (_, none) => "  {attendee.name} needs no goggles while at this bench"
    })
  }

  lines
}

fn describe_beam(beam: Band) -> Text {
  from = beam.from_nm.text().without_trailing_zeros()
  to = beam.to_nm.text().without_trailing_zeros()
  wavelengths = if from == to { from } else { "{from}-{to}" }
  "{wavelengths} nm, OD {beam.od.text().without_trailing_zeros()} or more"
}

fn describe_period(period: Period, local: Zone) -> Text {
  "{describe_time(period.start, local)} to {describe_time(period.end, local)}"
}

fn describe_time(moment: Moment, local: Zone) -> Text { local.format("%F %H:%M %Z", moment) }
