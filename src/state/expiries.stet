// Finds the offers that have expired and the amendments that have lapsed, and saves them as such.
// Only catch_up.stet saves by these, since who came has to be saved first.
part of state

fn State.overdue_keys(self, hotel_id: Str, now_micros: Int) -> List<(Text, Text)> {
  claim every key in result { key.0 == hotel_id }
  claim every id: Text {
    if @offers.row((hotel_id, id)) is some(offer)
        and offer.next_expiry() is some(end)
        and end.micros() <= now_micros {
      result.has((hotel_id, id))
    }
  }

  @offers.all_by(it => it.expiries).under(hotel_id).through((hotel_id, now_micros)).keys()
}

// Declined amendments aren't in the quota of open offers, so a backlog can be too long to read for
// each batch.
fn State.first_overdue(self, hotel_id: Str, now: Moment, count: Int) -> List<(Text, Text)> {
  claim every key in result { key.0 == hotel_id }

  @offers
    .all_by(it => it.expiries)
    .under(hotel_id)
    .through((hotel_id, now.micros()))
    .limit(count)
    .keys()
}

fn State.expire(edit self, hotel_id: Str, keys: [(Text, Text)], now: Moment) {
  claim every key: (Text, Text) {
    @offers.row(key)
      == if keys.has(key) { as_of(old @offers.row(key), now) } else { old @offers.row(key) }
  }

  claim every night: Int {
    @rooms_held(hotel_id, night, now) == (old self).rooms_held(hotel_id, night, now)
  }

  claim every other: Text {
    every night: Int {
      @rooms_saved(other, night) <= (old self).rooms_saved(other, night)
    }
  }

  for done, key in keys {
    invariant every other: (Text, Text) {
      @offers.row(other)
        == if keys[..done].has(other) {
          as_of(old @offers.row(other), now)
        } else {
          old @offers.row(other)
        }
    }

    invariant every night: Int {
      @rooms_held(hotel_id, night, now) == (old self).rooms_held(hotel_id, night, now)
    }

    invariant every other: Text {
      every night: Int {
        @rooms_saved(other, night) <= (old self).rooms_saved(other, night)
      }
    }

    offer = @offers.get(key) else panic("the index has just found it")
    @offers.put(key, offer.as_of(now))
  }
}

pub spec fn as_of(row: Offer?, now: Moment) -> Offer? {
  if row is some(offer) { offer.as_of(now) } else { none }
}
