// The routes for what the service allocates: each hotel's forecast, and the chain's priorities.
import error
import server/http { Request, Response, SignedIn, Staff }
import server/verbs { Verbs }
import ./access
import ./backlog
import ./desk
import ./forecast { Forecast }
import ./priorities { Priorities }
import ./state { database }

pub fn add_routes(edit router: http.Router<Text>) {
  router.read("GET /priorities", show_priorities)

  // It reads every hotel's forecast.
  router.with(http.Options { cpu: 1s }, group => {
    // allow(mass-assignment): the administrator sets every field of the priorities
    group.write("PUT /priorities", set_priorities)
  })

  router.read("GET /hotels/:hotel/forecast", show)
  router.with(http.Options { max_body: 16 << 20, cpu: 2s }, group => {
    group.write("PUT /hotels/:hotel/forecast", upload)
  })
}

fn show_priorities(caller: SignedIn<Text>, request: Request) -> Priorities {
  database.read(request, state => {
    if not access.sees_priorities(state, caller) { fail error.forbidden(code: "not_allowed") }
    state.priorities
  })
}

fn set_priorities(caller: Staff<Text>, request: Request, priorities: Priorities) -> Response {
  backlog.save_every_hotels_arrivals()
  database.write(request, caller, (state, tx) => {
    state.set_priorities(priorities, tx.now)
    http.json_of(200, priorities)
  })
}

fn show(caller: SignedIn<Text>, request: Request, hotel: Str) -> Response {
  database.read(request, state => http.json_of(200, desk.show_forecast(state, caller.id, hotel)))
}

fn upload(
  caller: SignedIn<Text>,
  request: Request,
  hotel: Str,
  body: http.Later<Forecast>,
) -> Response {
  // A body this large is only parsed for someone who may send it.
  _ = access.permit(database.state(), caller.id, hotel, :forecast)

  // allow(mass-assignment): a manager sets every field of a forecast
  forecast = body.read()
  database.write(request, caller, (state, tx) => {
    viewer = access.permit(state, tx.user_id, hotel, :forecast)
    state.set_forecast(viewer.hotel_id, viewer.hotel, forecast, tx.now)
    http.empty(204)
  })
}
