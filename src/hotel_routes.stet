// The routes for the chain's hotels.
import error
import json { Json }
import server/http { Created, Reply, Request, Response, SignedIn, Staff }
import server/verbs { Verbs }
import ./access
import ./backlog
import ./desk { NightsView, Period }
import ./hotel { Currency, Hotel, Name, Rooms, ZoneName }
import ./money { Rate }
import ./paging { Wanted }
import ./state { database }

// `Staff` is the library's word for a caller with an account role, which here is the administrator.
pub fn add_routes(edit router: http.Router<Text>) {
  router.read("GET /hotels", list)
  router.read("GET /hotels/:hotel", show)
  router.write("POST /hotels", create)
  router.read("GET /hotels/:hotel/nights", nights)

  // It reads all of the hotel's holds, and may have a whole quota of expiries to save.
  router.with(http.Options { cpu: 1s }, group => group.write("PATCH /hotels/:hotel", change))
}

data NewHotel is Json {
  name: Name,
  currency: Currency,
  time_zone: ZoneName,
  capacity: Rooms,
  room_cost: Rate,
}

data HotelView is Json {
  id: Text,
  name: Text,
  currency: Text,
  time_zone: Text,
  capacity: Int,
  room_cost: Rate,
}

fn view(id: Str, hotel: Hotel) -> HotelView {
  Hotel { name, currency, time_zone, capacity, room_cost, .. } = hotel
  HotelView { id, name, currency, time_zone, capacity, room_cost }
}

data HotelsView { hotels: List<HotelView>, next: Text? }
HotelsView is Json { writes_null = true }

fn list(caller: SignedIn<Text>, request: Request, wanted: Wanted) -> HotelsView {
  database.read(request, state => {
    page = state.hotels.all().page(wanted.from, wanted.limit, (id, hotel) => {
      if access.sees_hotel(state, caller, id) { view(id, hotel) } else { none }
    })

    HotelsView { hotels: page.items, next: page.next }
  })
}

fn show(caller: SignedIn<Text>, request: Request, hotel: Str) -> HotelView {
  database.read(request, state => {
    if not access.sees_hotel(state, caller, hotel) { fail error.not_found() }
    view(hotel, error.found(state.hotels.get(hotel)))
  })
}

fn create(caller: Staff<Text>, request: Request, new: NewHotel) -> Response {
  NewHotel { name, currency, time_zone, capacity, room_cost } = new
  hotel = Hotel { name, currency, time_zone, capacity, room_cost }
  database.write(request, caller, (state, tx) => {
    id = tx.new_id()
    state.hotels.insert(id, hotel)
    Created(view(id, hotel)).respond()
  })
}

// The currency and the time zone are fixed, since saved amounts and expiries depend on them.
data Changes { name: Name?, capacity: Rooms?, room_cost: Rate? }
Changes is Json { null_is_none = false }

fn change(caller: Staff<Text>, request: Request, hotel: Str, changes: Changes) -> Response {
  backlog.clear(hotel)
  database.write(request, caller, (state, tx) => {
    current = error.found(state.hotels.get(hotel))
    changed = Hotel {
      ..current.resized(changes.capacity else current.capacity, tx.now),
      name: changes.name else current.name,
      room_cost: changes.room_cost else current.room_cost,
    }

    state.catch_up(hotel, tx.now)
    if not state.can_honor_holds(hotel, changed, tx.now) {
      fail error.conflict("groups hold more rooms than that", code: "rooms_held")
    }

    state.hotels.put(hotel, changed)
    http.json_of(200, view(hotel, changed))
  })
}

fn nights(caller: SignedIn<Text>, request: Request, hotel: Str, period: Period) -> NightsView {
  now = Clock.now()
  database.read(request, state => desk.nights(state, caller.id, hotel, period, now))
}
