// Finds the rooms that a hotel's groups hold. Nothing here saves.
part of state

// The rooms that a hotel's offers are saved as holding on a night. This and the next are what
// claims go by, so they read the whole table, and not an index.
pub spec fn State.rooms_saved(self, hotel_id: Str, night: Int) -> Int {
  @offers.entries().sum(((key, offer)) => {
    is_held = offer.status is :approved(_) | :confirmed(_)
    if key.0 == hotel_id and is_held { offer.terms.rooms_on(night) } else { 0 }
  })
}

// The same, without the holds that have expired by `now`.
pub spec fn State.rooms_held(self, hotel_id: Str, night: Int, now: Moment) -> Int {
  @offers.entries().sum(((key, offer)) => {
    if key.0 == hotel_id and offer.holds_at(now) { offer.terms.rooms_on(night) } else { 0 }
  })
}

// The offers that are saved as holding rooms, and that haven't left before this night.
pub fn State.holds(self, hotel_id: Str, from_night: Int) -> List<Hold> {
  claim result == @hold_rows(hotel_id, from_night).map(row => row.1.as_hold())

  // The store promises a proof that an index misses no row, but not that it repeats none, or how it
  // orders ties.
  var keys = @hold_keys(hotel_id, from_night)
  keys.sort()
  keys.dedup()
  proof lists_hold_rows(self, hotel_id, from_night, keys)
  keys.map(key => {
    // `get` would copy the whole offer.
    @offers.read(key, offer => offer.as_hold()) else panic("the index has just found it")
  })
}

pub spec fn State.hold_rows(self, hotel_id: Str, from_night: Int) -> [((Text, Text), Offer)] {
  @offers.entries().filter(((key, offer)) => is_hold(key, offer, hotel_id, from_night))
}

pub spec fn is_hold(key: (Text, Text), offer: Offer, hotel_id: Str, from_night: Int) -> Bool {
  key.0 == hotel_id and offer.holds_rooms() and offer.terms.end() > from_night
}

fn State.hold_keys(self, hotel_id: Str, from_night: Int) -> List<(Text, Text)> {
  claim every key in result {
    @offers.row(key) is some(offer) and is_hold(key, offer, hotel_id, from_night)
  }

  claim every key: (Text, Text) {
    if @offers.row(key) is some(offer) and is_hold(key, offer, hotel_id, from_night) {
      result.has(key)
    }
  }

  // The proof is much slower if `under` comes first.
  @offers.all_by(it => it.holds).after((hotel_id, from_night)).under(hotel_id).keys()
}

// The groups that hold rooms now, and that haven't left before this night.
pub fn State.live_holds(self, hotel_id: Str, from_night: Int, now: Moment) -> List<Block> {
  claim every night: Int {
    night < from_night
      or result.sum(hold => Int(hold.rooms_on(night))) == @rooms_held(hotel_id, night, now)
  }

  holds = @holds(hotel_id, from_night)
  prove every night: Int {
    holds.sum(hold => if hold.lasts_past(now) { Int(hold.block.rooms_on(night)) } else { 0 })
      == @hold_rows(hotel_id, from_night)
        .sum(row => if row.1.holds_at(now) { Int(row.1.terms.rooms_on(night)) } else { 0 })
  }

  prove every night: Int {
    night < from_night
      or @rooms_held(hotel_id, night, now)
        == @hold_rows(hotel_id, from_night)
          .sum(row => if row.1.holds_at(now) { Int(row.1.terms.rooms_on(night)) } else { 0 })
  }

  blocks = holds.filter(hold => hold.lasts_past(now)).map(hold => hold.block)
  prove every night: Int {
    blocks.sum(block => Int(block.rooms_on(night)))
      == holds.sum(hold => if hold.lasts_past(now) { Int(hold.block.rooms_on(night)) } else { 0 })
  }

  blocks
}

// Whether the hotel has the rooms for all that's saved as held, from tonight on.
pub fn State.can_honor_holds(self, hotel_id: Str, hotel: Hotel, now: Moment) -> Bool {
  claim if result {
    every night: Int {
      night < hotel.tonight(now) or @rooms_saved(hotel_id, night) <= hotel.capacity
    }
  }

  tonight = hotel.tonight(now)
  holds = @holds(hotel_id, tonight).map(hold => hold.block)
  not Inventory(hotel.capacity, holds).is_overbooked_from(tonight)
}
