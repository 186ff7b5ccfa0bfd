// The stored data. rules.stet has the rules that every change to it has to follow.
part rules

import server/saved_state { Tx }
import server/store
import ./forecast { Forecast }
import ./hotel { Hotel, Role }
import ./inventory { Inventory }
import ./offer { Approval, Offer }
import ./priorities { Priorities }

// The account role of the chain's administrator. Every other account has role 0.
pub const administrator = 1

pub data StaffIndexes { account: store.Index<Text> }

pub StaffIndexes is store.Indexes<(Text, Text), Role> {
  fn add_keys(edit self, key: (Text, Text), _role: Role) { @account.add(key.1) }
}

// Both go by an offer's saved status, so an offer that has expired stays in them until that's
// saved.
pub data OfferIndexes {
  open: store.Index<(Text, Moment)>,  // by hotel and expiry
  holds: store.Index<(Text, Int)>,    // by hotel and day of departure
}

pub OfferIndexes is store.Indexes<(Text, Text), Offer> {
  fn add_keys(edit self, key: (Text, Text), offer: Offer) {
    if offer.is_open() { @open.add((key.0, offer.expires_at)) }
    if offer.holds_rooms() { @holds.add((key.0, offer.terms.end())) }
  }
}

pub type State {
  pub priorities: Priorities = Priorities.initial(),
  pub hotels: store.Table<Text, Hotel> = store.Table(),

  // By hotel and account.
  pub staff: store.Table<(Text, Text), Role, store.InMemory, StaffIndexes> = store.Table(),
  pub forecasts: store.Table<Text, Forecast> = store.Table(),  // by hotel

  // By hotel and id.
  pub offers: store.Table<(Text, Text), Offer, store.InMemory, OfferIndexes> = store.Table(),
}

pub State is store.Tables

pub const database = saved_state.Database<State>.new()

// The offers that are saved as holding rooms, and that haven't left before this night.
pub fn State.holds(self, hotel_id: Str, from_night: Int) -> List<Offer> {
  @offers.all_by(it => it.holds).under(hotel_id).after((hotel_id, from_night)).values()
}

// Call this before giving out rooms. An expiry that wasn't saved would be undone if the clock were
// set back, and two groups would then hold the same rooms.
pub fn State.save_expiries(edit self, hotel_id: Str, now: Moment) {
  for key in @offers.all_by(it => it.open).under(hotel_id).through((hotel_id, now)).keys() {
    offer = @offers.get(key) else panic("the index has just found it")
    @offers.put(key, offer.as_of(now))
  }
}

// Whether the hotel has the rooms for all that's saved as held, from tonight on.
pub fn State.can_honor_holds(self, hotel_id: Str, hotel: Hotel, now: Moment) -> Bool {
  tonight = hotel.tonight(now)
  holds = @holds(hotel_id, tonight).map(offer => offer.terms)
  not Inventory(hotel.capacity, holds).is_overbooked_from(tonight)
}
