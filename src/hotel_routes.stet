// The routes for the chain's hotels.
import json { Json }
import server/http { Created, Reply, Request, Response, Staff }
import server/verbs { Verbs }
import ./hotel { Currency, Hotel, Name, Rooms, ZoneName }
import ./money { Rate }
import ./state { database }

// `Staff` is the library's word for a caller with an account role, which here is the administrator.
pub fn add_routes(edit router: http.Router<Text>) { router.write("POST /hotels", create) }

data NewHotel is Json {
  name: Name,
  currency: Currency,
  time_zone: ZoneName,
  capacity: Rooms,
  room_cost: Rate,
}

data HotelView is Json {
  id: Text,
  name: Text,
  currency: Text,
  time_zone: Text,
  capacity: Int,
  room_cost: Rate,
}

fn view(id: Str, hotel: Hotel) -> HotelView {
  Hotel { name, currency, time_zone, capacity, room_cost } = hotel
  HotelView { id, name, currency, time_zone, capacity, room_cost }
}

fn create(caller: Staff<Text>, request: Request, new: NewHotel) -> Response {
  NewHotel { name, currency, time_zone, capacity, room_cost } = new
  hotel = Hotel { name, currency, time_zone, capacity, room_cost }
  database.write(request, caller, (state, tx) => {
    id = tx.new_id()
    state.hotels.insert(id, hotel)
    Created(view(id, hotel)).respond()
  })
}
