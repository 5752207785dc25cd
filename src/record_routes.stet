// The routes for the safety officer's records. Anyone who is signed in may read them.
import error
import json { Json }
import server/http { Request, SignedIn, Staff }
import server/verbs { Verbs }
import ./lab { Goggles, Lab, Laser, Person }
import ./names { Name }
import ./optics { Band }
import ./rooms { Room }
import ./state { database, read_with_accounts }
import ./views { Suspensions, suspensions }

pub fn add_routes(edit router: http.Router<Text>) {
  router.read("GET /rooms", list_rooms)
  router.read("GET /lasers", list_lasers)
  router.read("GET /goggles", list_goggles)
  router.read("GET /people", list_people)
  router.read("GET /lasers/:name/areas", show_areas)

  // allow(mass-assignment): the officer sets every field of a record.
  router.write("PUT /rooms/:name", put_room)

  // allow(mass-assignment): the same.
  router.write("PUT /lasers/:name", put_laser)

  // allow(mass-assignment): the same.
  router.write("PUT /goggles/:name", put_goggles)

  // allow(mass-assignment): the same.
  router.write("PUT /people/:name", put_person)
}

// ## Reading

fn list_rooms(_: SignedIn<Text>, request: Request) -> Map<Text, Room> {
  database.read(request, state => state.lab.rooms.all().to_map())
}

fn list_lasers(_: SignedIn<Text>, request: Request) -> Map<Text, Laser> {
  database.read(request, state => state.lab.lasers.all().to_map())
}

fn list_goggles(_: SignedIn<Text>, request: Request) -> Map<Text, Goggles> {
  database.read(request, state => state.lab.goggles.all().to_map())
}

fn list_people(_: SignedIn<Text>, request: Request) -> Map<Text, Person> {
  database.read(request, state => state.lab.people.all().to_map())
}

data BeamAreas is Json { beam: Band, areas: List<List<Name>> }

fn show_areas(_: SignedIn<Text>, request: Request, name: Str) -> List<BeamAreas> {
  database.read(request, state => {
    laser = error.found(state.lab.lasers.get(name))
    room = state.lab.room(laser.room)
    laser.beams.map(beam => BeamAreas { beam, areas: room.areas(beam) })
  })
}

// ## Writing

fn put_room(officer: Staff<Text>, request: Request, name: Str, room: Room) -> Suspensions {
  key = checked_name(name)
  error.check(
    not room.encloses_unknown_bench(),
    "a curtain encloses a bench that isn't in the room",
  )
  _ = database.write(request, officer, (state, _) => {
    state.lab.rooms.put(key, room)
    http.empty(204)
  })

  now_suspended(request)
}

fn put_laser(officer: Staff<Text>, request: Request, name: Str, laser: Laser) -> Suspensions {
  key = checked_name(name)
  _ = database.write(request, officer, (state, _) => {
    error.check(state.lab.rooms.has(laser.room), "the laser's room isn't on record")
    state.lab.lasers.put(key, laser)
    http.empty(204)
  })

  now_suspended(request)
}

fn put_goggles(officer: Staff<Text>, request: Request, name: Str, pair: Goggles) -> Suspensions {
  key = checked_name(name)
  _ = database.write(request, officer, (state, _) => {
    state.lab.goggles.put(key, pair)
    http.empty(204)
  })

  now_suspended(request)
}

fn put_person(officer: Staff<Text>, request: Request, name: Str, person: Person) -> Suspensions {
  key = checked_name(name)
  _ = database.write(request, officer, (state, _) => {
    state.lab.people.put(key, person)
    http.empty(204)
  })

  now_suspended(request)
}

// A record states a fact, so a change is saved even if it makes bookings unsafe. The reply lists
// those, so that the officer can tell their people.
fn now_suspended(request: Request) -> Suspensions {
  now = Clock.now()
  read_with_accounts(request, (state, accounts) => suspensions(state, accounts, now))
}

fn checked_name(text: Str) -> Name {
  Name.of(text) else fail error.bad_request(
    "a name is 1 to 64 lower-case letters, digits, hyphens or underscores"
  )
}
