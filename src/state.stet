// The stored data, and the rules that every change to it has to follow.
import server/saved_state { Tx }
import server/store
import ./forecast { Forecast }
import ./hotel { Hotel, Role }
import ./inventory { Inventory }
import ./offer { Offer }
import ./priorities { Priorities }
import ./terms { Terms }

// The account role of the chain's administrator. Every other account has role 0.
pub const administrator = 1

pub data StaffIndexes { account: store.Index<Text> }

pub StaffIndexes is store.Indexes<(Text, Text), Role> {
  fn add_keys(edit self, key: (Text, Text), _role: Role) { @account.add(key.1) }
}

// Both go by an offer's saved status, so an offer that has expired stays in them until that's
// saved.
pub data OfferIndexes {
  open: store.Index<(Text, Moment)>,  // by hotel and expiry
  holds: store.Index<(Text, Int)>,    // by hotel and day of departure
}

pub OfferIndexes is store.Indexes<(Text, Text), Offer> {
  fn add_keys(edit self, key: (Text, Text), offer: Offer) {
    if offer.is_open() { @open.add((key.0, offer.expires_at)) }
    if offer.holds_rooms() { @holds.add((key.0, offer.terms.end())) }
  }
}

pub type State {
  pub priorities: Priorities = Priorities.initial(),
  pub hotels: store.Table<Text, Hotel> = store.Table(),

  // By hotel and account.
  pub staff: store.Table<(Text, Text), Role, store.InMemory, StaffIndexes> = store.Table(),
  pub forecasts: store.Table<Text, Forecast> = store.Table(),  // by hotel

  // By hotel and id.
  pub offers: store.Table<(Text, Text), Offer, store.InMemory, OfferIndexes> = store.Table(),
}

pub State is store.Tables

pub const database = saved_state.Database<State>.new()

// The offers that are saved as holding rooms, and that haven't left before this night.
pub fn State.holds(self, hotel_id: Str, from_night: Int) -> List<Offer> {
  @offers.all_by(it => it.holds).under(hotel_id).after((hotel_id, from_night)).values()
}

// Call this before giving out rooms. An expiry that wasn't saved would be undone if the clock were
// set back, and two groups would then hold the same rooms.
pub fn State.save_expiries(edit self, hotel_id: Str, now: Moment) {
  for key in @offers.all_by(it => it.open).under(hotel_id).through((hotel_id, now)).keys() {
    offer = @offers.get(key) else panic("the index has just found it")
    @offers.put(key, offer.as_of(now))
  }
}

pub State is saved_state.Stored {
  keeps_members = true

  // This runs after every change, whichever route made it. If a rule is broken, nothing is saved.
  fn rules(before: State, after: State, edit tx: Tx) {
    // A new table won't compile until it's listed here.
    State { priorities, hotels, staff, forecasts, offers } = after

    is_administrator = tx.role >= administrator
    by_administrator = hotels.all_changes(before.hotels, (_, _, _) => is_administrator)
      and staff.all_changes(before.staff, (_, _, _) => is_administrator)
    tx.guard_rule("only the administrator changes a hotel or its staff", by_administrator)

    tx.guard_rule(
      "only the administrator sets priorities",
      is_administrator or priorities == before.priorities,
    )

    by_manager = forecasts.all_changes(before.forecasts, (hotel_id, _, _) => {
      before.staff.get((hotel_id, tx.user_id)) is some(:revenue_manager | :general_manager)
    })

    tx.guard_rule("only a hotel's managers change its forecast", by_manager)

    by_staff = offers.all_changes(before.offers, ((hotel_id, _), _, _) => {
      before.staff.has((hotel_id, tx.user_id))
    })

    tx.guard_rule("only a hotel's staff change its offers", by_staff)

    within_capacity = offers.all_changes(before.offers, ((hotel_id, _), _, offer) => {
      if offer is some(held) and held.holds_rooms() {
        after.has_rooms_held_by(hotel_id, held.terms)
      } else {
        true
      }
    })

    tx.guard_rule("groups never hold more rooms than the hotel has", within_capacity)

    holds_kept = offers.all_changes(before.offers, ((hotel_id, _), earlier, later) => {
      held = earlier else return true
      is_sales = before.staff.get((hotel_id, tx.user_id)) == :sales
      not held.as_of(tx.now).holds_rooms()
        or (is_sales and later is some(offer) and is_confirmed_or_withdrawn(held, offer))
    })

    tx.guard_rule("an approved offer keeps its rooms and its terms until it expires", holds_kept)

    rightly_approved = offers.all_changes(before.offers, ((hotel_id, _), earlier, later) => {
      some(:approved(approval) | :confirmed(approval)) = later?.status else return true
      if earlier is some(held) and held.as_of(tx.now).status == :approved(approval) { return true }
      role = before.staff.get((hotel_id, approval.by.id))
      approval.by.id == tx.user_id
        and earlier?.terms == later?.terms
        and (role == :general_manager
          or (role == :revenue_manager and approval.figures.profit >= 0))
    })

    tx.guard_rule(
      "a manager approves a deal, and the general manager one that loses money",
      rightly_approved,
    )
  }
}

// Whether the hotel has the rooms for all of its holds, on each night that this one is among them.
fn State.has_rooms_held_by(self, hotel_id: Str, terms: Terms) -> Bool {
  hotel = @hotels.get(hotel_id) else return false
  inventory = Inventory(hotel.capacity, @holds(hotel_id, terms.start()).map(offer => offer.terms))
  for night in terms.start()..terms.end() {
    if terms.rooms_on(night) > 0 and inventory.held_on(night) > hotel.capacity { return false }
  }

  true
}

fn is_confirmed_or_withdrawn(held: Offer, later: Offer) -> Bool {
  match later.status {
    :confirmed(approval) => held.status == :approved(approval) and later.terms == held.terms
    :withdrawn => true
    else => false
  }
}
