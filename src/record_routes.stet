// The routes by which the safety officer keeps the records.
import error
import server/http { Request, Response, Staff }
import server/verbs { Verbs }
import ./lab { Goggles }
import ./names { Name }
import ./rooms { Room }
import ./state { database }

pub fn add_routes(edit router: http.Router<Text>) {
  // allow(mass-assignment): the officer sets every field of a record.
  router.write("PUT /rooms/:name", put_room)

  // allow(mass-assignment): the officer sets every field of a record.
  router.write("PUT /goggles/:name", put_goggles)
}

fn put_room(officer: Staff<Text>, request: Request, name: Str, room: Room) -> Response {
  key = checked_name(name)
  error.check(
    not room.encloses_unknown_bench(),
    "a curtain encloses a bench that isn't in the room",
  )
  database.write(request, officer, (state, _) => {
    state.lab.rooms.put(key, room)
    http.empty(204)
  })
}

fn put_goggles(officer: Staff<Text>, request: Request, name: Str, pair: Goggles) -> Response {
  key = checked_name(name)
  database.write(request, officer, (state, _) => {
    state.lab.goggles.put(key, pair)
    http.empty(204)
  })
}

fn checked_name(text: Str) -> Name {
  Name.of(text) else fail error.bad_request(
    "a name is 1 to 64 lower-case letters, digits, hyphens or underscores"
  )
}
