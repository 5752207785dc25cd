// What a booking is, and what two bookings can't share.
import json { Json }
import ./names { Name, all_differ }

pub const longest_booking = 168h
pub const furthest_ahead = 24h * 3_650

// It includes its start but not its end, so one booking can start as another ends.
pub data Period { start: Moment, end: Moment } where start < end <= start + longest_booking

pub fn Period.overlaps(self, other: Period) -> Bool {
  claim result == (max(@start, other.start) < min(@end, other.end))

  @start < other.end and other.start < @end
}

// A person keeps one pair for the whole booking, since changing goggles beside a beam isn't safe.
pub data Attendee { name: Name, goggles: Name? }
pub Attendee is Json { writes_null = true }

pub type Attendees = List<Attendee>
  where every i in 0..it.size {
    every j in 0..i {
      it[i].name != it[j].name and (it[i].goggles is none or it[i].goggles != it[j].goggles)
    }
  }

pub type LaserNames = List<Name>
  where it.size <= 16 and all_differ(it), "must be up to 16 different names"

pub data Booking { room: Name, bench: Name, period: Period, lasers: LaserNames, people: Attendees }

pub spec fn Booking.has_no_goggles(self) -> Bool {
  every attendee in @people { attendee.goggles is none }
}

pub fn Booking.pair_of(self, person: Name) -> Name? {
  claim every pair: Name {
    (result == pair) == @people.has(Attendee { name: person, goggles: pair })
  }

  try @people.first_where(attendee => attendee.name == person)?.goggles
}

pub fn has_pair(people: [Attendee], pair: Name) -> Bool {
  claim result == any attendee in people { attendee.goggles == pair }

  people.any(attendee => attendee.goggles == pair)
}

// Returns the names of those who stay and whose pair differs, counting to or from none.
pub fn Booking.goggles_changed(self, was: Booking) -> List<Name> {
  claim every name: Name {
    result.has(name) == any ours in @people {
      ours.name == name
        and any theirs in was.people { theirs.name == name and theirs.goggles != ours.goggles }
    }
  }

  @people
    .filter(ours => was.people.any(theirs => {
      theirs.name == ours.name and theirs.goggles != ours.goggles
    }))
    .map(attendee => attendee.name)
}

// It's what was asked for, with any goggles. Its lasers and people are in the order of the request.
pub spec fn Booking.is_as_wanted(self, wanted: Booking) -> Bool {
  @room == wanted.room
    and @bench == wanted.bench
    and @period == wanted.period
    and @lasers == wanted.lasers
    and @people.size == wanted.people.size
    and every i in 0..wanted.people.size { @people[i].name == wanted.people[i].name }
}

// A change from one to the other is a change of nothing but pairs. Unlike in `is_as_wanted`, the
// order of the lasers and people doesn't count.
pub spec fn Booking.is_same_but_for_pairs(self, other: Booking) -> Bool {
  @room == other.room
    and @bench == other.bench
    and @period == other.period
    and (every laser in @lasers { other.lasers.has(laser) })
    and (every laser in other.lasers { @lasers.has(laser) })
    and (every ours in @people {
      any theirs in other.people { theirs.name == ours.name }
    })
    and (every theirs in other.people {
      any ours in @people { theirs.name == ours.name }
    })
}

pub fn Booking.differs_only_in_pairs(self, other: Booking) -> Bool {
  claim result == @is_same_but_for_pairs(other)

  @room == other.room
    and @bench == other.bench
    and @period == other.period
    and has_all(@lasers, other.lasers)
    and has_all(other.lasers, @lasers)
    and @has_people_of(other)
    and other.has_people_of(self)
}

// It has the same bench, lasers, people and pairs, in any order and at any time.
pub spec fn Booking.is_set_up_like(self, other: Booking) -> Bool {
  @room == other.room
    and @bench == other.bench
    and (every laser in @lasers { other.lasers.has(laser) })
    and (every laser in other.lasers { @lasers.has(laser) })
    and (every attendee in @people { other.people.has(attendee) })
    and (every attendee in other.people { @people.has(attendee) })
}

pub fn Booking.has_setup_of(self, other: Booking) -> Bool {
  claim result == @is_set_up_like(other)

  @room == other.room
    and @bench == other.bench
    and has_all(@lasers, other.lasers)
    and has_all(other.lasers, @lasers)
    and has_all(@people, other.people)
    and has_all(other.people, @people)
}

pub fn has_all<T: Equal>(items: [T], wanted: [T]) -> Bool { wanted.all(item => items.has(item)) }

fn Booking.has_people_of(self, other: Booking) -> Bool {
  other.people.all(theirs => @people.any(ours => ours.name == theirs.name))
}

pub type Clash = bench_taken(Name) | laser_taken(Name) | person_busy(Name) | goggles_taken(Name)

pub spec fn Booking.shares_nothing_with(self, other: Booking) -> Bool {
  if @period.overlaps(other.period) {
    (@room != other.room or @bench != other.bench)
      and every laser in @lasers { not other.lasers.has(laser) }
      and every ours in @people {
        every theirs in other.people {
          ours.name != theirs.name and (ours.goggles is none or ours.goggles != theirs.goggles)
        }
      }
  }
}

pub fn Booking.clash_with(self, other: Booking) -> Clash? {
  claim (result is none) == @shares_nothing_with(other)

  if not @period.overlaps(other.period) { return none }
  if @room == other.room and @bench == other.bench { return :bench_taken(@bench) }
  for laser in @lasers {
    if other.lasers.has(laser) { return :laser_taken(laser) }
  }

  for ours in @people {
    for theirs in other.people {
      if ours.name == theirs.name { return :person_busy(ours.name) }
      if ours.goggles is some(pair) and ours.goggles == theirs.goggles {
        return :goggles_taken(pair)
      }
    }
  }

  none
}

// Returns the part of the booking that's still to come.
pub fn Booking.rest(self, now: Moment) -> Booking {
  require now < @period.end
  claim result.period.start == max(@period.start, now)
  claim result.period.end == @period.end
  claim result == Booking { ..self, period: result.period }

  Booking { ..self, period: Period { ..@period, start: max(@period.start, now) } }
}

// Returns the part of the booking that's over by then, if there is any.
pub fn Booking.past(self, until: Moment) -> Booking? {
  claim (result is none) == (until <= @period.start)
  claim if result is some(past) {
    past == Booking { ..self, period: past.period }
      and past.period.start == @period.start
      and past.period.end == min(@period.end, until)
  }

  if until <= @period.start { return none }
  Booking { ..self, period: Period { ..@period, end: min(@period.end, until) } }
}

// Returns what's left of a booking that's canceled now. One that has begun ends with the current
// minute, so that there's still a record of who was exposed.
pub fn Booking.after_cancel(self, now: Moment) -> Booking? {
  // The rule on stored bookings calls this too, so only these claims would notice a mistake in it.
  claim if now > @period.start { result is not none }
  claim if result is some(left) {
    left == Booking { ..self, period: left.period }
      and left.period.start == @period.start
      and min(now, @period.end) <= left.period.end <= @period.end
  }

  // It frees the bench, within a minute if it has begun.
  claim if @period.start - now >= 1m { result is none }
  claim if result is some(left) { left.period.end - now < 1m }

  end = min(now.round_up(1m), @period.end)
  if end <= @period.start { return none }
  Booking { ..self, period: Period { start: @period.start, end } }
}
