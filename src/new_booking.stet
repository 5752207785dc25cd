// A request for a booking. A change has to meet the same limits.
import error
import json { Json }
import ./booking {
  Attendee, Attendees, Booking, LaserNames, Period, furthest_ahead, longest_booking,
}
import ./names { Name, all_differ }

pub type PeopleNames = List<Name>
  where 1 <= it.size <= 50 and all_differ(it), "must be 1 to 50 different names"

pub data NewBooking is Json {
  room: Name,
  bench: Name,
  start: Moment,
  end: Moment,
  lasers: LaserNames,
  people: PeopleNames,
}

// The booking has this bench and time, and these lasers and people and no others.
pub spec fn NewBooking.asks_for(self, booking: Booking) -> Bool {
  booking.room == @room
    and booking.bench == @bench
    and booking.period.start == @start
    and booking.period.end == @end
    and booking.lasers == @lasers
    and booking.people.size == @people.size
    and every i in 0..@people.size { booking.people[i].name == @people[i] }
}

spec fn is_whole_minute(moment: Moment) -> Bool { moment.micros() % 60_000_000 == 0 }

// Returns the booking that's wanted, in which nobody has goggles yet.
pub fn NewBooking.wanted(self, now: Moment) -> Booking {
  claim if succeeds { @asks_for(result) and result.has_no_goggles() }

  // Only the times can be wrong. The limits are those in NOTES.md. Rounding stops at the earliest
  // Moment, which is why the clock has to be past 1970.
  claim if now >= Moment.epoch() {
    succeeds
      == (is_whole_minute(@start)
        and is_whole_minute(@end)
        and -1m < @start - now <= 24h * 3_650
        and 0s < @end - @start <= 24h * 7)
  }

  error.check(
    @start == @start.round_down(1m) and @end == @end.round_down(1m),
    "start and end must be whole minutes",
  )
  error.check(@start >= now.round_down(1m), "start is in the past")
  error.check(@start <= now + furthest_ahead, "start is more than ten years away")
  error.check(@start < @end <= @start + longest_booking, "end must be within a week after start")
  Booking {
    room: @room,
    bench: @bench,
    period: Period { start: @start, end: @end },
    lasers: @lasers,
    people: Attendees(@people.map(name => Attendee { name, goggles: none })),
  }
}
