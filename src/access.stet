// Who may do what at a hotel. Handlers get a hotel's rows through a Viewer, and don't test the
// caller themselves.
import error
import server/http { SignedIn }
import ./hotel { Hotel, Role }
import ./market { Market }
import ./offer { Offer }
import ./state { administrator, State }
import ./terms { Block }

pub type Action = see | forecast | sell | decide

table may(role: Role, action: Action) -> Bool {
  _                                    | :see                 => true
  :sales                               | :sell                => true
  :revenue_manager or :general_manager | :forecast or :decide => true
  _                                    | _                    => false
}

// Someone on a hotel's staff, whose role allows what they've asked to do.
pub check Viewer {
  pub readonly user_id: Text,
  pub readonly role: Role,
  pub readonly hotel_id: Text,
  pub readonly hotel: Hotel,
}

// A hotel where the user has no role gets 404, as if it didn't exist.
pub fn permit(state: State, user_id: Str, hotel_id: Str, action: Action) -> Viewer {
  claim if succeeds { result.user_id == user_id and result.hotel_id == hotel_id }
  claim if succeeds { state.staff.row((hotel_id, user_id)) == result.role }
  claim if succeeds { state.hotels.row(hotel_id) == result.hotel }

  // Sales staff sell, managers forecast and decide, and all of them see. Nobody else does anything.
  claim succeeds
    == (state.staff.row((hotel_id, user_id)) is some(role)
      and (action == :see or (action == :sell) == (role == :sales)))

  role = error.found(state.staff.get((hotel_id, user_id)))
  if not may(role, action) {
    fail error.forbidden("your role can't do that", code: "not_allowed")
  }

  hotel = state.hotels.get(hotel_id) else panic("staff only belong to a hotel that exists")
  Viewer { user_id, role, hotel_id, hotel }
}

// The same person at another hotel, which they may see. Returns none unless they have a role there.
pub fn Viewer.elsewhere(self, state: State, hotel_id: Str) -> Viewer? {
  if hotel_id == @hotel_id { return none }
  permit(state, @user_id, hotel_id, :see) catch _ { return none }
}

pub fn Viewer.key(self, id: Str) -> (Text, Text) { (@hotel_id, id) }

// Returns none unless the offer or its amendment was countered by someone who's still on the staff.
pub fn Viewer.role_of_counterer(self, state: State, offer: Offer) -> Role? {
  state.staff.get((@hotel_id, (try offer.countered_by()).id))
}

// A counter is for its author or the general manager to take back.
pub fn Viewer.permit_retracting(self, offer: Offer) {
  if offer.countered_by() is some(author) and author.id != @user_id and @role != :general_manager {
    fail error.forbidden("only the general manager retracts another's counter", code: "not_allowed")
  }
}

pub fn Viewer.offer(self, state: State, id: Str, now: Moment) -> Offer {
  error.found(state.offers.get(@key(id))).as_of(now)
}

// The groups that hold rooms now, and that haven't left before this night.
pub fn Viewer.holds(self, state: State, from_night: Int, now: Moment) -> List<Block> {
  state.live_holds(@hotel_id, from_night, now)
}

pub fn Viewer.market(self, state: State, now: Moment) -> Market {
  state.market(@hotel_id, @hotel, now)
}

// The administrator sees every hotel's settings, but needs a role there to see anything more.
pub fn sees_hotel(state: State, caller: SignedIn<Text>, hotel_id: Str) -> Bool {
  caller.role >= administrator or state.staff.has((hotel_id, caller.id))
}

pub fn sees_priorities(state: State, caller: SignedIn<Text>) -> Bool {
  caller.role >= administrator or state.staff.count_by(it => it.account, caller.id) > 0
}
