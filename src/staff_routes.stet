// The routes by which the administrator says who works at each hotel.
import error
import json { Json }
import server/http { Request, Response, Staff }
import server/saved_state { Tx }
import server/verbs { Verbs }
import ./hotel { Role }
import ./state { database, State }

pub fn add_routes(edit router: http.Router<Text>) {
  router.read("GET /hotels/:hotel/staff", list)
  router.write("PUT /hotels/:hotel/staff/:name", appoint)
  router.write("DELETE /hotels/:hotel/staff/:name", dismiss)
}

data Appointment is Json { role: Role }
data PersonView is Json { id: Text, name: Text, role: Role }
data StaffView is Json { staff: List<PersonView> }

fn list(_: Staff<Text>, request: Request, hotel: Str) -> StaffView {
  roles = database.read(request, state => {
    if not state.hotels.has(hotel) { fail error.not_found() }
    state.staff.all().under(hotel).to_list()
  })

  accounts = database.members()
  StaffView {
    staff: roles.map((((_, id), role)) => {
      account = accounts.get(id) else panic("accounts are never removed")
      PersonView { id, name: account.name, role }
    }),
  }
}

// Returns the id of the account whose role at the hotel is about to change.
fn begin_role_change(state: State, edit tx: Tx, hotel: Str, name: Str) -> Text {
  if not state.hotels.has(hotel) { fail error.not_found() }
  id = error.found(tx.members.any_by_name(name)).id

  // Otherwise they could repeat an idempotency key to get a reply that was meant for their old
  // role.
  tx.withhold_stored_responses(id)
  id
}

fn appoint(
  caller: Staff<Text>,
  request: Request,
  hotel: Str,
  name: Str,
  new: Appointment,
) -> Response {
  database.write(request, caller, (state, tx) => {
    id = begin_role_change(state, edit tx, hotel, name)
    state.staff.put((hotel, id), new.role)
    http.json_of(200, PersonView { id, name, role: new.role })
  })
}

fn dismiss(caller: Staff<Text>, request: Request, hotel: Str, name: Str) -> Response {
  database.write(request, caller, (state, tx) => {
    id = begin_role_change(state, edit tx, hotel, name)
    state.staff.remove((hotel, id))
    http.empty(204)
  })
}
