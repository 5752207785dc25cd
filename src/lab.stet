// The safety officer's records.
import json { Json }
import server/store
import ./names { Name }
import ./optics { Band, Rating }
import ./rooms { Barrier, Room }

pub type Beams = List<Band> where 1 <= it.size <= 16, "must have 1 to 16 beams"
pub type Courses = List<Name> where 1 <= it.size <= 16, "must have 1 to 16 courses"

// A laser can be set up on any bench of its room. Anyone whom one of its beams can reach needs all
// of its courses.
pub data Laser is Json { room: Name, beams: Beams, courses: Courses, in_service: Bool }

// One actual pair.
pub data Goggles is Json { rating: Rating, in_service: Bool }

pub data Certificate { course: Name, valid_until: Moment }
pub type Training = List<Certificate> where it.size <= 200, "can have up to 200 certificates"

// Someone who can be booked into a room. They don't need an account.
pub data Person is Json { training: Training }

// Each table's key is a Name. Records are never removed, since bookings refer to them.
pub data Lab {
  rooms: store.Table<Text, Room> = store.Table(),
  lasers: store.Table<Text, Laser> = store.Table(),
  goggles: store.Table<Text, Goggles> = store.Table(),
  people: store.Table<Text, Person> = store.Table(),
}

pub Lab is store.Tables

// These look up a name that's known to be on record, such as one in a saved booking.
pub fn Lab.room(self, name: Str) -> Room { @rooms.get(name) else panic("the room is on record") }

pub fn Lab.laser(self, name: Str) -> Laser {
  @lasers.get(name) else panic("the laser is on record")
}

pub fn Lab.pair(self, name: Str) -> Goggles {
  @goggles.get(name) else panic("the pair is on record")
}

// This doesn't copy the room, as `Lab.room` would.
pub fn Lab.barrier(self, room: Str, source: Name, target: Name) -> Barrier {
  claim @rooms.row(room) is some(found) and every beam: Band {
    result.stops(beam) == found.is_shielded(beam, source, target)
  }

  @rooms.read(room, found => found.barrier(source, target)) else panic("the room is on record")
}
