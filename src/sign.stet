// The text for a room's door, or a bench's.
import zone { Zone }
import ./booking { Attendee, Booking, Period }
import ./lab { Lab }
import ./names { Name }
import ./optics { Band }
import ./reasons { explain }
import ./rooms { Room }
import ./state { State }
import ./status { Status, status_of }

data Notice { booking: Booking, status: Status }

const danger = "DANGER: LASER RADIATION"
const stop = "  STOP. This booking is suspended: "

// `proposed` is a booking that isn't saved, which is shown as if it were. With a `bench`, the sign
// is for that bench's door, and has only the beams of the other benches' bookings.
pub fn door_sign(
  state: State,
  room: Name,
  period: Period,
  now: Moment,
  local: Zone,
  proposed: Booking? = none,
  bench: Name? = none,
) -> Text {
  claim any lines: List<Text> {
    result == lines.join("\n") + "\n"
      and leave_nothing_out(lines, state, room, period, now, proposed, bench)
  }

  notices = notices_for(state, room, period, now, proposed)
  has_beams = notices.any(notice => not notice.booking.lasers.is_empty())
  place = if bench is some(name) { "Room {room}, bench {name}" } else { "Room {room}" }
  var lines: List<Text> = [
    if has_beams { danger } else { "NO LASERS BOOKED" },
    "{place}, {describe_period(period, local)}",
  ]

  if has_beams {
    lines.push("Enter only if you are named below, and wear the goggles listed.")
  }

  var elsewhere = List<Text>()
  for at, notice in notices {
    invariant every done in notices[..at] {
      if bench is none or bench == done.booking.bench {
        tell_of(lines, state.lab, done.booking, done.status)
      } else if done.booking.lasers.size > 0 {
        name_beams_of(elsewhere, state.lab, done.booking)
      }
    }

    invariant lines.size > 0 and (lines[0] == danger) == has_beams

    if bench is none or bench == notice.booking.bench {
      lines.push("")
      lines.append(notice_lines(state.lab, notice, local))
    } else if not notice.booking.lasers.is_empty() {
      elsewhere.push("")
      elsewhere.append(neighbor_lines(state.lab, notice.booking, local))
    }
  }

  lines.append(elsewhere)
  lines.push("")
  lines.push("Correct at {describe_time(now, local)}. Later bookings can change this sign.")
  prove leave_nothing_out(lines, state, room, period, now, proposed, bench)
  lines.join("\n") + "\n"
}

fn notices_for(
  state: State,
  room: Name,
  period: Period,
  now: Moment,
  proposed: Booking?,
) -> List<Notice> {
  claim every id: Text {
    if state.calendar.entries.row(id) is some(entry) and is_due(entry.booking, room, period) {
      any notice in result { notice.is_for(state, id, now) }
    }
  }

  claim if proposed is some(booking) { result.has(Notice { booking, status: :confirmed }) }
  claim every notice in result {
    proposed == notice.booking
      or (is_due(notice.booking, room, period) and any id: Text { notice.is_for(state, id, now) })
  }

  var notices = List<Notice>()
  for (id, booking) in state.calendar.during(period) {
    if booking.room != room { continue }
    notices.push(Notice { booking, status: status_of(state.lab, state.calendar, id, booking, now) })
  }

  if proposed is some(booking) { notices.push(Notice { booking, status: :confirmed }) }
  notices.sort_by(notice => (notice.booking.period.start, notice.booking.bench[..]))
  notices
}

fn notice_lines(lab: Lab, notice: Notice, local: Zone) -> List<Text> {
  claim tell_of(result, lab, notice.booking, notice.status)

  booking = notice.booking
  var lines: List<Text> = ["Bench {booking.bench}, {describe_period(booking.period, local)}"]
  if notice.status is :suspended(obstacle) { lines.push("{stop}{explain(obstacle).message}.") }

  lines.append(laser_lines(lab, booking))
  for attendee in booking.people { lines.push(person_line(lab, attendee, notice.status)) }

  lines
}

// Every sign names every beam in the room. It mustn't name these people, since it lets in whoever
// it names, and their goggles were chosen for another bench.
fn neighbor_lines(lab: Lab, booking: Booking, local: Zone) -> List<Text> {
  heading = "Beams from bench {booking.bench}, {describe_period(booking.period, local)}"
  [heading] + laser_lines(lab, booking)
}

fn laser_lines(lab: Lab, booking: Booking) -> List<Text> {
  claim name_beams_of(result, lab, booking)

  var lines = List<Text>()
  room = lab.room(booking.room)
  for name in booking.lasers {
    laser = lab.laser(name)
    lines.push("  Laser {name} (training: {laser.courses.join(", ")})")
    for beam in laser.beams { lines.push(beam_line(room, booking.bench, beam)) }
  }

  lines
}

// The sign's claim calls these two, so only their own claims would notice a mistake in them.
fn beam_line(room: Room, bench: Name, beam: Band) -> Text {
  claim result
    == "    {describe_beam(beam)}, reaches {room.benches_reached(beam, bench).join(", ")}"

  "    {describe_beam(beam)}, reaches {room.benches_reached(beam, bench).join(", ")}"
}

fn person_line(lab: Lab, attendee: Attendee, status: Status) -> Text {
  claim if status is :suspended(_) { result == "  {attendee.name} must stay out" }
  claim if status is :confirmed and attendee.goggles is some(pair) {
    if lab.goggles.row(pair)?.in_service == true {
      result == "  {attendee.name} wears {pair}"
    } else {
      result == "  {attendee.name} needs no goggles while at this bench ({pair} is out of service)"
    }
  }

  claim if status is :confirmed and attendee.goggles is none {
    result == "  {attendee.name} needs no goggles while at this bench"
  }

  claim if status is :ended {
    match attendee.goggles {
      some(pair) => result == "  {attendee.name} wore {pair}"
      none => result == "  {attendee.name} needed no goggles"
    }
  }

  match (status, attendee.goggles) {
    // Their pair may be the very thing that's wrong, so the sign mustn't tell them to rely on it.
    (:suspended(_), _) => "  {attendee.name} must stay out"

    // It's confirmed without a working pair, so no beam reaches them.
    (:confirmed, some(pair)) if not lab.pair(pair).in_service =>
      "  {attendee.name} needs no goggles while at this bench ({pair} is out of service)"
    (:confirmed, some(pair)) => "  {attendee.name} wears {pair}"
    (:confirmed, none) => "  {attendee.name} needs no goggles while at this bench"
    (:ended, some(pair)) => "  {attendee.name} wore {pair}"
    (:ended, none) => "  {attendee.name} needed no goggles"
  }
}

fn describe_beam(beam: Band) -> Text {
  from = beam.from_nm.text().without_trailing_zeros()
  to = beam.to_nm.text().without_trailing_zeros()
  wavelengths = if from == to { from } else { "{from}-{to}" }
  "{wavelengths} nm, OD {beam.od.text().without_trailing_zeros()} or more"
}

fn describe_period(period: Period, local: Zone) -> Text {
  "{describe_time(period.start, local)} to {describe_time(period.end, local)}"
}

fn describe_time(moment: Moment, local: Zone) -> Text { local.format("%F %H:%M %Z", moment) }

// ## What the sign is proved to say

// The lines cover every booking in the room at that time, and the first says DANGER exactly when
// one of those has a laser.
spec fn leave_nothing_out(
  lines: [Text],
  state: State,
  room: Name,
  period: Period,
  now: Moment,
  proposed: Booking?,
  bench: Name?,
) -> Bool {
  (every id: Text {
    if state.calendar.entries.row(id) is some(entry) and is_due(entry.booking, room, period) {
      any notice: Notice {
        notice.is_for(state, id, now)
          and cover(lines, state.lab, entry.booking, notice.status, bench)
      }
    }
  })
    and (if proposed is some(booking) { cover(lines, state.lab, booking, :confirmed, bench) })
    and (lines.first() == danger)
      == ((proposed is some(booking) and booking.lasers.size > 0)
        or has_lasers(state, room, period))
}

spec fn has_lasers(state: State, room: Name, period: Period) -> Bool {
  any id: Text {
    state.calendar.entries.row(id) is some(entry)
      and is_due(entry.booking, room, period)
      and entry.booking.lasers.size > 0
  }
}

// The room's sign and its own bench's tell of the whole booking. Any other still has its beams.
spec fn cover(lines: [Text], lab: Lab, booking: Booking, status: Status, bench: Name?) -> Bool {
  if bench is none or bench == booking.bench {
    tell_of(lines, lab, booking, status)
  } else if booking.lasers.size > 0 {
    name_beams_of(lines, lab, booking)
  }
}

spec fn name_beams_of(lines: [Text], lab: Lab, booking: Booking) -> Bool {
  lab.rooms.row(booking.room) is some(room) and every name in booking.lasers {
    lab.lasers.row(name) is some(laser)
      and every beam in laser.beams { lines.has(beam_line(room, booking.bench, beam)) }
  }
}

// The lines have each of the booking's beams and people, and say STOP if it's suspended.
spec fn tell_of(lines: [Text], lab: Lab, booking: Booking, status: Status) -> Bool {
  name_beams_of(lines, lab, booking)
    and every attendee in booking.people { lines.has(person_line(lab, attendee, status)) }
    and if status is :suspended(_) {
      any line in lines { line.starts_with(stop) }
    }
}

spec fn is_due(booking: Booking, room: Name, period: Period) -> Bool {
  booking.room == room and booking.period.overlaps(period)
}

spec fn Notice.is_for(self, state: State, id: Str, now: Moment) -> Bool {
  state.calendar.entries.row(id)?.booking == @booking
    and (@status is :confirmed) == state.calendar.is_confirmed(state.lab, id, now)
    and (@status is :suspended(_)) == state.calendar.is_suspended(state.lab, id, now)
}
