// The routes for the chain's hotels.
import error
import json { Json }
import server/http { Created, Reply, Request, Response, SignedIn, Staff }
import server/verbs { Verbs }
import ./access
import ./hotel { Currency, Hotel, Name, Rooms, ZoneName }
import ./money { Rate }
import ./paging { Wanted }
import ./state { database }

// `Staff` is the library's word for a caller with an account role, which here is the administrator.
pub fn add_routes(edit router: http.Router<Text>) {
  router.read("GET /hotels", list)
  router.read("GET /hotels/:hotel", show)
  router.write("POST /hotels", create)
}

data NewHotel is Json {
  name: Name,
  currency: Currency,
  time_zone: ZoneName,
  capacity: Rooms,
  room_cost: Rate,
}

data HotelView is Json {
  id: Text,
  name: Text,
  currency: Text,
  time_zone: Text,
  capacity: Int,
  room_cost: Rate,
}

fn view(id: Str, hotel: Hotel) -> HotelView {
  Hotel { name, currency, time_zone, capacity, room_cost } = hotel
  HotelView { id, name, currency, time_zone, capacity, room_cost }
}

data HotelsView { hotels: List<HotelView>, next: Text? }
HotelsView is Json { writes_null = true }

fn list(caller: SignedIn<Text>, request: Request, wanted: Wanted) -> HotelsView {
  database.read(request, state => {
    page = state.hotels.all().page(wanted.from, wanted.limit, (id, hotel) => {
      if access.sees_hotel(state, caller, id) { view(id, hotel) } else { none }
    })

    HotelsView { hotels: page.items, next: page.next }
  })
}

fn show(caller: SignedIn<Text>, request: Request, hotel: Str) -> HotelView {
  database.read(request, state => {
    if not access.sees_hotel(state, caller, hotel) { fail error.not_found() }
    view(hotel, error.found(state.hotels.get(hotel)))
  })
}

fn create(caller: Staff<Text>, request: Request, new: NewHotel) -> Response {
  NewHotel { name, currency, time_zone, capacity, room_cost } = new
  hotel = Hotel { name, currency, time_zone, capacity, room_cost }
  database.write(request, caller, (state, tx) => {
    id = tx.new_id()
    state.hotels.insert(id, hotel)
    Created(view(id, hotel)).respond()
  })
}
