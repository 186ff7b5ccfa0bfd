// The routes for what the service allocates: each hotel's forecast.
import error
import server/http { Request, Response, SignedIn }
import server/verbs { Verbs }
import ./access
import ./forecast { Forecast }
import ./state { database }

pub fn add_routes(edit router: http.Router<Text>) {
  router.read("GET /hotels/:hotel/forecast", show)
  router.with(http.Options { max_body: 16 << 20, cpu: 2s }, group => {
    group.write("PUT /hotels/:hotel/forecast", upload)
  })
}

fn show(caller: SignedIn<Text>, request: Request, hotel: Str) -> Response {
  database.read(request, state => {
    viewer = access.permit(state, caller.id, hotel, :see)
    http.json_of(200, error.found(state.forecasts.get(viewer.hotel_id)))
  })
}

fn upload(
  caller: SignedIn<Text>,
  request: Request,
  hotel: Str,
  body: http.Later<Forecast>,
) -> Response {
  // A body this large is only parsed for someone who may send it.
  _ = access.permit(database.state(), caller.id, hotel, :forecast)

  // allow(mass-assignment): a manager sets every field of a forecast
  forecast = body.read()
  database.write(request, caller, (state, tx) => {
    viewer = access.permit(state, tx.user_id, hotel, :forecast)
    state.forecasts.put(viewer.hotel_id, forecast)
    http.empty(204)
  })
}
