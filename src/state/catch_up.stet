// Saves what the passing of time has done to a hotel, since nothing runs at midnight or when a hold
// ends. A route needs just one of the first three functions, by what it changes:
//
//   a hotel or its offers   `backlog.clear`, and then `catch_up` in the change itself
//   the priorities          `backlog.save_every_hotels_arrivals`, and then `set_priorities`
//   a forecast              `set_forecast`
//
// A route that only reads needs none, since market.stet works out what hasn't been saved.
part of state

// Saves who came, and then what has expired. It's in that order because a day is settled by the
// holds that lasted for it. An expiry that wasn't saved would be undone if the clock were set back,
// and two groups would then hold the same rooms.
pub fn State.catch_up(edit self, hotel_id: Str, now: Moment) {
  claim @has_settled(old self, hotel_id, now) and @arrivals.differs_only_at(old @arrivals, hotel_id)
  claim every key: (Text, Text) {
    @offers.row(key)
      == if key.0 == hotel_id { as_of(old @offers.row(key), now) } else { old @offers.row(key) }
  }

  claim every night: Int {
    @rooms_saved(hotel_id, night) == (old self).rooms_held(hotel_id, night, now)
  }

  claim every other: Text {
    every night: Int {
      @rooms_saved(other, night) <= (old self).rooms_saved(other, night)
    }
  }

  @save_arrivals(hotel_id, now)
  @expire(hotel_id, @overdue_keys(hotel_id, now.micros()), now)
}

// They rank every hotel's guests, so it first saves who came to each under the old ones.
pub fn State.set_priorities(edit self, priorities: Priorities, now: Moment) {
  claim every hotel_id: Text {
    if @hotels.row(hotel_id) is not none {
      @has_settled(old self, hotel_id, now)
    } else {
      @arrivals.row(hotel_id) == old @arrivals.row(hotel_id)
    }
  }

  hotel_ids = @hotels.all().keys()
  for done, hotel_id in hotel_ids {
    invariant every id: Text {
      if hotel_ids[..done].has(id) {
        @has_settled(old self, id, now)
      } else {
        @arrivals.row(id) == old @arrivals.row(id)
      }
    }

    @save_arrivals(hotel_id, now)
  }

  @priorities = priorities
}

// Nobody knows who really came, so its past arrivals are settled by the allocation at this moment.
pub fn State.set_forecast(edit self, hotel_id: Str, hotel: Hotel, forecast: Forecast, now: Moment) {
  holds = @holds(hotel_id, forecast.earliest_night()).filter(hold => hold.lasts_past(now))
  afresh = Arrivals {}.settled_before(hotel.tonight(now), forecast.stays, hotel, holds, @priorities)
  @arrivals.put(hotel_id, afresh.arrivals)
  @forecasts.put(hotel_id, forecast)
}

// This has to come before a change to anything that the hotel's guests are allocated by.
fn State.save_arrivals(edit self, hotel_id: Str, now: Moment) {
  claim @has_settled(old self, hotel_id, now) and @arrivals.differs_only_at(old @arrivals, hotel_id)

  if @arrivals_to_save(hotel_id, now) is some(arrivals) { @arrivals.put(hotel_id, arrivals) }
}

// Whether it has saved who came on the days that were over by `now`, as `before` had them.
pub spec fn State.has_settled(self, before: State, hotel_id: Str, now: Moment) -> Bool {
  before.arrivals_to_save(hotel_id, now) returns _
    and @arrivals.row(hotel_id)
      == (before.arrivals_to_save(hotel_id, now) else before.arrivals.row(hotel_id))
}

// ## In batches
// These are for backlog.stet, and leave the rest for another change.

// One change gets a second, and settling allocates the forecast again for each day on which a hold
// expired. The largest takes some 4 ms.
const allocations_per_change = 30

pub fn State.save_some_arrivals(edit self, hotel_id: Str, now: Moment) {
  hotel = @hotels.get(hotel_id) else return
  var day = hotel.tonight(now)
  due = @first_due(hotel_id, day) else return
  if @first_overdue(hotel_id, now, allocations_per_change).size == allocations_per_change {
    day = min(day, due + allocations_per_change)
  }

  @arrivals.put(hotel_id, @settled_forecast(hotel_id, hotel, day).arrivals)
}

// One change may write 64 MiB, and an offer can take some 90 KB.
const expiries_per_change = 100

pub fn State.has_expiry_backlog(self, hotel_id: Str, now: Moment) -> Bool {
  @first_overdue(hotel_id, now, expiries_per_change + 1).size > expiries_per_change
}

// Like `catch_up`, but it saves just one batch of the expiries.
pub fn State.catch_up_partly(edit self, hotel_id: Str, now: Moment) {
  claim @has_settled(old self, hotel_id, now)
  claim every key: (Text, Text) {
    @offers.row(key) == old @offers.row(key)
      or (key.0 == hotel_id and @offers.row(key) == as_of(old @offers.row(key), now))
  }

  claim every other: Text {
    every night: Int {
      @rooms_saved(other, night) <= (old self).rooms_saved(other, night)
    }
  }

  @save_arrivals(hotel_id, now)
  @expire(hotel_id, @first_overdue(hotel_id, now, expiries_per_change), now)
}
