// The route for door signs.
import error
import settings
import zone { Zone }
import server/http { Request, Response, SignedIn }
import server/verbs { Verbs }
import ./booking { Period, furthest_ahead }
import ./names { Name }
import ./sign { door_sign }
import ./state { database }

pub fn add_routes(edit router: http.Router<Text>) {
  router.read("GET /rooms/:name/sign", show_sign)
}

type Hours = Int where 1 <= it <= 168

// An empty `bench` is `some(none)`, so that it isn't taken for a request for the room's sign.
data SignQuery is http.Query { from: Moment?, hours: Hours = 24, bench: Text?? }

fn show_sign(_: SignedIn<Text>, request: Request, name: Name, query: SignQuery) -> Response {
  (now, local) = (Clock.now(), settings.Given<Zone>.get())
  start = (query.from else now).round_down(1m)
  error.check(
    now - furthest_ahead <= start <= now + furthest_ahead,
    "from is more than ten years away",
  )
  period = Period { start, end: start + 1h * query.hours }
  sign = database.read(request, state => {
    room = error.found(state.lab.rooms.get(name))
    bench = query.bench.map(asked => error.found(room.benches.first_where(it => asked == it)))
    door_sign(state, name, period, now, local, bench: bench)
  })

  http.text(200, sign)
}
