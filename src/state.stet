// The stored data. rules.stet has the rules that every change to it has to follow.
part rules, proofs/state

import server/saved_state { Tx }
import server/store
import ./arrivals { Arrivals, Settled }
import ./evaluation { evaluate }
import ./forecast { Forecast }
import ./hotel { Hotel, Role }
import ./inventory { Inventory }
import ./market { Market }
import ./offer { Approval, has_say, Hold, Offer, Status }
import ./priorities { Priorities }
import ./terms { Block, Terms }

// The account role of the chain's administrator. Every other account has role 0.
pub const administrator = 1

pub data StaffIndexes { account: store.Index<Text> }

pub StaffIndexes is store.Indexes<(Text, Text), Role> {
  fn add_keys(edit self, key: (Text, Text), _role: Role) { @account.add(key.1) }
}

// They go by an offer as it's saved, so one that has expired stays in them until that's saved.
pub data OfferIndexes {
  open: store.Index<Text>,             // by hotel
  expiries: store.Index<(Text, Int)>,  // by hotel and microsecond, whose order proofs know
  holds: store.Index<(Text, Int)>,     // by hotel and day of departure
}

pub OfferIndexes is store.Indexes<(Text, Text), Offer> {
  fn add_keys(edit self, key: (Text, Text), offer: Offer) {
    if offer.counts_as_open() { @open.add(key.0) }
    if offer.next_expiry() is some(end) { @expiries.add((key.0, end.micros())) }
    if offer.holds_rooms() { @holds.add((key.0, offer.terms.end())) }
  }
}

pub type State {
  pub priorities: Priorities = Priorities.initial(),
  pub hotels: store.Table<Text, Hotel> = store.Table(),

  // By hotel and account.
  pub staff: store.Table<(Text, Text), Role, store.InMemory, StaffIndexes> = store.Table(),
  pub forecasts: store.Table<Text, Forecast> = store.Table(),  // by hotel
  pub arrivals: store.Table<Text, Arrivals> = store.Table(),   // by hotel, for its forecast

  // By hotel and id.
  pub offers: store.Table<(Text, Text), Offer, store.InMemory, OfferIndexes> = store.Table(),
}

pub State is store.Tables

pub const database = saved_state.Database<State>.new()

// The rooms that a hotel's offers are saved as holding on a night. This and the next are what
// claims go by, so they read the whole table, and not an index.
pub spec fn State.rooms_saved(self, hotel_id: Str, night: Int) -> Int {
  @offers.entries().sum(((key, offer)) => {
    is_held = offer.status is :approved(_) | :confirmed(_)
    if key.0 == hotel_id and is_held { offer.terms.rooms_on(night) } else { 0 }
  })
}

// The same, without the holds that have expired by `now`.
pub spec fn State.rooms_held(self, hotel_id: Str, night: Int, now: Moment) -> Int {
  @offers.entries().sum(((key, offer)) => {
    if key.0 == hotel_id and offer.holds_at(now) { offer.terms.rooms_on(night) } else { 0 }
  })
}

// The offers that are saved as holding rooms, and that haven't left before this night.
pub fn State.holds(self, hotel_id: Str, from_night: Int) -> List<Hold> {
  claim result == @hold_rows(hotel_id, from_night).map(row => row.1.as_hold())

  // The store promises a proof that an index misses no row, but not that it repeats none, or how it
  // orders ties.
  var keys = @hold_keys(hotel_id, from_night)
  keys.sort()
  keys.dedup()
  proof lists_hold_rows(self, hotel_id, from_night, keys)
  keys.map(key => {
    // `get` would copy the whole offer.
    @offers.read(key, offer => offer.as_hold()) else panic("the index has just found it")
  })
}

pub spec fn State.hold_rows(self, hotel_id: Str, from_night: Int) -> [((Text, Text), Offer)] {
  @offers.entries().filter(((key, offer)) => is_hold(key, offer, hotel_id, from_night))
}

pub spec fn is_hold(key: (Text, Text), offer: Offer, hotel_id: Str, from_night: Int) -> Bool {
  key.0 == hotel_id and offer.holds_rooms() and offer.terms.end() > from_night
}

fn State.hold_keys(self, hotel_id: Str, from_night: Int) -> List<(Text, Text)> {
  claim every key in result {
    @offers.row(key) is some(offer) and is_hold(key, offer, hotel_id, from_night)
  }

  claim every key: (Text, Text) {
    if @offers.row(key) is some(offer) and is_hold(key, offer, hotel_id, from_night) {
      result.has(key)
    }
  }

  // The proof is much slower if `under` comes first.
  @offers.all_by(it => it.holds).after((hotel_id, from_night)).under(hotel_id).keys()
}

// The groups that hold rooms now, and that haven't left before this night.
pub fn State.live_holds(self, hotel_id: Str, from_night: Int, now: Moment) -> List<Block> {
  claim every night: Int {
    night < from_night
      or result.sum(hold => Int(hold.rooms_on(night))) == @rooms_held(hotel_id, night, now)
  }

  holds = @holds(hotel_id, from_night)
  prove every night: Int {
    holds.sum(hold => if hold.lasts_past(now) { Int(hold.block.rooms_on(night)) } else { 0 })
      == @hold_rows(hotel_id, from_night)
        .sum(row => if row.1.holds_at(now) { Int(row.1.terms.rooms_on(night)) } else { 0 })
  }

  prove every night: Int {
    night < from_night
      or @rooms_held(hotel_id, night, now)
        == @hold_rows(hotel_id, from_night)
          .sum(row => if row.1.holds_at(now) { Int(row.1.terms.rooms_on(night)) } else { 0 })
  }

  blocks = holds.filter(hold => hold.lasts_past(now)).map(hold => hold.block)
  prove every night: Int {
    blocks.sum(block => Int(block.rooms_on(night)))
      == holds.sum(hold => if hold.lasts_past(now) { Int(hold.block.rooms_on(night)) } else { 0 })
  }

  blocks
}

fn State.saved_arrivals(self, hotel_id: Str) -> Arrivals {
  @arrivals.get(hotel_id) else Arrivals {}
}

// The hotel's first day of arrival that isn't saved as settled, if it's before `day`.
fn State.first_due(self, hotel_id: Str, day: Int) -> Int? {
  saved = @saved_arrivals(hotel_id)
  try @forecasts.read(hotel_id, forecast => saved.first_due(forecast.stays, day))
}

// The hotel's forecast with the days before this one settled, whether or not that has been saved.
pub fn State.settled_before(self, hotel_id: Str, hotel: Hotel, day: Int) -> Settled {
  claim if @forecasts.row(hotel_id) is some(forecast) {
    result.is_of(forecast.stays, @priorities)
      and result.arrivals.covers(forecast.stays, day)
      and result.arrivals.goes_on_from(
        @arrivals.row(hotel_id) else Arrivals {},
        forecast.stays,
        day,
      )
  } else {
    result.stays.size == 0
  }

  saved = @saved_arrivals(hotel_id)
  @forecasts.read(hotel_id, forecast => {
    is_due = saved.first_due(forecast.stays, day) is not none
    holds = if is_due { @holds(hotel_id, forecast.earliest_night()) } else { List<Hold>() }
    saved.settled_before(day, forecast.stays, hotel, holds, @priorities)
  }) else Settled { arrivals: saved, stays: [] }
}

pub fn State.has_days_to_settle(self, hotel_id: Str, now: Moment) -> Bool {
  @hotels.get(hotel_id) is some(hotel) and @first_due(hotel_id, hotel.tonight(now)) is not none
}

// Who came on the days that are over, unless that's all saved already.
pub fn State.unsaved_arrivals(self, hotel_id: Str, now: Moment) -> Arrivals? {
  claim if @hotels.row(hotel_id) is some(hotel) and @forecasts.row(hotel_id) is some(forecast) {
    tonight = hotel.tonight(now)
    if result is some(arrivals) {
      arrivals == @settled_before(hotel_id, hotel, tonight).arrivals
    } else {
      (@arrivals.row(hotel_id) else Arrivals {}).covers(forecast.stays, tonight)
    }
  }

  if not @has_days_to_settle(hotel_id, now) { return none }
  hotel = try @hotels.get(hotel_id)
  @settled_before(hotel_id, hotel, hotel.tonight(now)).arrivals
}

// Whether it has saved who came on the days that were over by `now`, as `before` had them.
pub spec fn State.has_settled(self, before: State, hotel_id: Str, now: Moment) -> Bool {
  before.unsaved_arrivals(hotel_id, now) returns _
    and @arrivals.row(hotel_id)
      == (before.unsaved_arrivals(hotel_id, now) else before.arrivals.row(hotel_id))
}

// Call this before changing anything that the hotel's guests are allocated by.
fn State.settle(edit self, hotel_id: Str, now: Moment) {
  claim @has_settled(old self, hotel_id, now) and @arrivals.differs_only_at(old @arrivals, hotel_id)

  if @unsaved_arrivals(hotel_id, now) is some(arrivals) { @arrivals.put(hotel_id, arrivals) }
}

// One change gets a second, and settling allocates the forecast again for each day on which a hold
// expired. The largest takes some 4 ms.
const allocations_per_change = 30

pub fn State.settle_some(edit self, hotel_id: Str, now: Moment) {
  hotel = @hotels.get(hotel_id) else return
  var day = hotel.tonight(now)
  due = @first_due(hotel_id, day) else return
  if @first_overdue(hotel_id, now, allocations_per_change).size == allocations_per_change {
    day = min(day, due + allocations_per_change)
  }

  @arrivals.put(hotel_id, @settled_before(hotel_id, hotel, day).arrivals)
}

pub fn State.set_priorities(edit self, priorities: Priorities, now: Moment) {
  claim every hotel_id: Text {
    if @hotels.row(hotel_id) is not none { @has_settled(old self, hotel_id, now) }
  }

  earlier = copy self
  hotel_ids = @hotels.all().keys()
  for done, hotel_id in hotel_ids {
    invariant every id: Text {
      if hotel_ids[..done].has(id) {
        @has_settled(earlier, id, now)
      } else {
        @arrivals.row(id) == earlier.arrivals.row(id)
      }
    }

    if earlier.unsaved_arrivals(hotel_id, now) is some(arrivals) {
      @arrivals.put(hotel_id, arrivals)
    }
  }

  @priorities = priorities
}

// Nobody knows who really came, so its past arrivals are settled by the allocation at this moment.
pub fn State.set_forecast(edit self, hotel_id: Str, hotel: Hotel, forecast: Forecast, now: Moment) {
  holds = @holds(hotel_id, forecast.earliest_night()).filter(hold => hold.lasts_past(now))
  afresh = Arrivals {}.settled_before(hotel.tonight(now), forecast.stays, hotel, holds, @priorities)
  @arrivals.put(hotel_id, afresh.arrivals)
  @forecasts.put(hotel_id, forecast)
}

pub fn State.market(self, hotel_id: Str, hotel: Hotel, now: Moment) -> Market {
  claim result.is_for(hotel, @settled_before(hotel_id, hotel, hotel.tonight(now)).stays)
  claim result.tonight == hotel.tonight(now)

  // It has every live hold and no other, on each night that's to come or that a stay wants.
  claim every night: Int {
    if night >= hotel.tonight(now) or any stay in result.stays { stay.start() <= night } {
      result.inventory.held_on(night) == @rooms_held(hotel_id, night, now)
    }
  }

  forecast = @forecasts.get(hotel_id)

  // Groups that have already left still count, since a forecast's stay may span their nights and
  // ours.
  tonight = hotel.tonight(now)
  first_night = if forecast is some(known) { min(known.earliest_night(), tonight) } else { tonight }
  Settled { stays, .. } = @settled_before(hotel_id, hotel, tonight)
  Market(hotel, @live_holds(hotel_id, first_night, now), forecast, stays, tonight)
}

// However old the forecast is, a group is never credited with guests who should already have come.
pub proof fn credits_no_past_arrival(
  state: State,
  hotel_id: Str,
  hotel: Hotel,
  terms: Terms,
  now: Moment,
) {
  claim if state.market(hotel_id, hotel, now) returns market
      and market.inventory.has_room_for(terms) {
    every i, stay in market.stays {
      stay.start() >= hotel.tonight(now) or market.sold_with(terms)[i] <= market.sold[i]
    }
  }
}

// The market that an amendment is evaluated in has the hotel's stays, and every live hold but the
// offer's own.
pub proof fn leaves_out_just_its_own_hold(
  state: State,
  hotel_id: Str,
  id: Str,
  hotel: Hotel,
  now: Moment,
) {
  claim if state.offers.row((hotel_id, id)) is some(offer)
      and offer.holds_at(now)
      and state.market(hotel_id, hotel, now) returns market
      and market.without(offer.terms) returns others {
    others.is_for(hotel, market.stays)
      and others.tonight == hotel.tonight(now)
      and every night: Int {
        if night >= hotel.tonight(now) or any stay in others.stays { stay.start() <= night } {
          others.inventory.held_on(night)
            == state.rooms_held(hotel_id, night, now) - offer.terms.rooms_on(night)
        }
      }
  }
}

// Call this before changing a hotel or its offers. An expiry that wasn't saved would be undone if
// the clock were set back, and two groups would then hold the same rooms. It settles the days that
// are over first, while the holds that lasted for them are still known.
pub fn State.save_expiries(edit self, hotel_id: Str, now: Moment) {
  claim @has_settled(old self, hotel_id, now) and @arrivals.differs_only_at(old @arrivals, hotel_id)
  claim every key: (Text, Text) {
    @offers.row(key)
      == if key.0 == hotel_id { as_of(old @offers.row(key), now) } else { old @offers.row(key) }
  }

  claim every night: Int {
    @rooms_saved(hotel_id, night) == (old self).rooms_held(hotel_id, night, now)
  }

  claim every other: Text {
    every night: Int {
      @rooms_saved(other, night) <= (old self).rooms_saved(other, night)
    }
  }

  @settle(hotel_id, now)
  @expire(hotel_id, @overdue_keys(hotel_id, now.micros()), now)
}

// One change may write 64 MiB, and an offer can take some 90 KB.
const expiries_per_change = 100

pub fn State.has_expiry_backlog(self, hotel_id: Str, now: Moment) -> Bool {
  @first_overdue(hotel_id, now, expiries_per_change + 1).size > expiries_per_change
}

pub fn State.save_some_expiries(edit self, hotel_id: Str, now: Moment) {
  claim @has_settled(old self, hotel_id, now)
  claim every key: (Text, Text) {
    @offers.row(key) == old @offers.row(key)
      or (key.0 == hotel_id and @offers.row(key) == as_of(old @offers.row(key), now))
  }

  claim every other: Text {
    every night: Int {
      @rooms_saved(other, night) <= (old self).rooms_saved(other, night)
    }
  }

  @settle(hotel_id, now)
  @expire(hotel_id, @first_overdue(hotel_id, now, expiries_per_change), now)
}

// Declined amendments aren't in the quota of open offers, so a backlog can be too long to read for
// each batch.
fn State.first_overdue(self, hotel_id: Str, now: Moment, count: Int) -> List<(Text, Text)> {
  claim every key in result { key.0 == hotel_id }

  @offers
    .all_by(it => it.expiries)
    .under(hotel_id)
    .through((hotel_id, now.micros()))
    .limit(count)
    .keys()
}

fn State.expire(edit self, hotel_id: Str, keys: [(Text, Text)], now: Moment) {
  claim every key: (Text, Text) {
    @offers.row(key)
      == if keys.has(key) { as_of(old @offers.row(key), now) } else { old @offers.row(key) }
  }

  claim every night: Int {
    @rooms_held(hotel_id, night, now) == (old self).rooms_held(hotel_id, night, now)
  }

  claim every other: Text {
    every night: Int {
      @rooms_saved(other, night) <= (old self).rooms_saved(other, night)
    }
  }

  for done, key in keys {
    invariant every other: (Text, Text) {
      @offers.row(other)
        == if keys[..done].has(other) {
          as_of(old @offers.row(other), now)
        } else {
          old @offers.row(other)
        }
    }

    invariant every night: Int {
      @rooms_held(hotel_id, night, now) == (old self).rooms_held(hotel_id, night, now)
    }

    invariant every other: Text {
      every night: Int {
        @rooms_saved(other, night) <= (old self).rooms_saved(other, night)
      }
    }

    offer = @offers.get(key) else panic("the index has just found it")
    @offers.put(key, offer.as_of(now))
  }
}

pub spec fn as_of(row: Offer?, now: Moment) -> Offer? {
  if row is some(offer) { offer.as_of(now) } else { none }
}

fn State.overdue_keys(self, hotel_id: Str, now_micros: Int) -> List<(Text, Text)> {
  claim every key in result { key.0 == hotel_id }
  claim every id: Text {
    if @offers.row((hotel_id, id)) is some(offer)
        and offer.next_expiry() is some(end)
        and end.micros() <= now_micros {
      result.has((hotel_id, id))
    }
  }

  @offers.all_by(it => it.expiries).under(hotel_id).through((hotel_id, now_micros)).keys()
}

// Whether the hotel has the rooms for all that's saved as held, from tonight on.
pub fn State.can_honor_holds(self, hotel_id: Str, hotel: Hotel, now: Moment) -> Bool {
  claim if result {
    every night: Int {
      night < hotel.tonight(now) or @rooms_saved(hotel_id, night) <= hotel.capacity
    }
  }

  tonight = hotel.tonight(now)
  holds = @holds(hotel_id, tonight).map(hold => hold.block)
  not Inventory(hotel.capacity, holds).is_overbooked_from(tonight)
}
