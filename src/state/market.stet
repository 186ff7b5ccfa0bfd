// Works out who came on the days that are over, whether or not that has been saved, and from that
// the market that an offer is evaluated in. Nothing here saves.
part of state

pub fn State.market(self, hotel_id: Str, hotel: Hotel, now: Moment) -> Market {
  claim result.is_for(hotel, @settled_forecast(hotel_id, hotel, hotel.tonight(now)).stays)
  claim result.tonight == hotel.tonight(now)

  // It has every live hold and no other, on each night that's to come or that a stay wants.
  claim every night: Int {
    if night >= hotel.tonight(now) or any stay in result.stays { stay.start() <= night } {
      result.inventory.held_on(night) == @rooms_held(hotel_id, night, now)
    }
  }

  forecast = @forecasts.get(hotel_id)

  // Groups that have already left still count, since a forecast's stay may span their nights and
  // ours.
  tonight = hotel.tonight(now)
  first_night = if forecast is some(known) { min(known.earliest_night(), tonight) } else { tonight }
  Settled { stays, .. } = @settled_forecast(hotel_id, hotel, tonight)
  Market(hotel, @live_holds(hotel_id, first_night, now), forecast, stays, tonight)
}

// The hotel's forecast with the days before this one settled, whether or not that has been saved.
pub fn State.settled_forecast(self, hotel_id: Str, hotel: Hotel, day: Int) -> Settled {
  claim if @forecasts.row(hotel_id) is some(forecast) {
    result.is_of(forecast.stays, @priorities)
      and result.arrivals.covers(forecast.stays, day)
      and result.arrivals.goes_on_from(
        @arrivals.row(hotel_id) else Arrivals {},
        forecast.stays,
        day,
      )
  } else {
    result.stays.size == 0
  }

  saved = @saved_arrivals(hotel_id)
  @forecasts.read(hotel_id, forecast => {
    is_due = saved.first_due(forecast.stays, day) is not none
    holds = if is_due { @holds(hotel_id, forecast.earliest_night()) } else { List<Hold>() }
    saved.settled_before(day, forecast.stays, hotel, holds, @priorities)
  }) else Settled { arrivals: saved, stays: [] }
}

// Who came on the days that are over, unless that's all saved already.
pub fn State.arrivals_to_save(self, hotel_id: Str, now: Moment) -> Arrivals? {
  claim if @hotels.row(hotel_id) is some(hotel) and @forecasts.row(hotel_id) is some(forecast) {
    tonight = hotel.tonight(now)
    if result is some(arrivals) {
      arrivals == @settled_forecast(hotel_id, hotel, tonight).arrivals
    } else {
      (@arrivals.row(hotel_id) else Arrivals {}).covers(forecast.stays, tonight)
    }
  }

  if not @has_arrivals_to_save(hotel_id, now) { return none }
  hotel = try @hotels.get(hotel_id)
  @settled_forecast(hotel_id, hotel, hotel.tonight(now)).arrivals
}

pub fn State.has_arrivals_to_save(self, hotel_id: Str, now: Moment) -> Bool {
  @hotels.get(hotel_id) is some(hotel) and @first_due(hotel_id, hotel.tonight(now)) is not none
}

// The hotel's first day of arrival that isn't saved as settled, if it's before `day`.
fn State.first_due(self, hotel_id: Str, day: Int) -> Int? {
  saved = @saved_arrivals(hotel_id)
  try @forecasts.read(hotel_id, forecast => saved.first_due(forecast.stays, day))
}

fn State.saved_arrivals(self, hotel_id: Str) -> Arrivals {
  @arrivals.get(hotel_id) else Arrivals {}
}
