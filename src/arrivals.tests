import ./model { forecast_of, Guests, Inn, MarchDay, Party, priorities_by }
import ./priorities { Ranking }
import ./samples { group, june, march, playa, stay }

fn settle(arrivals: Arrivals, stays: [Stay], holds: [Hold], today: Int) -> Arrivals {
  arrivals.settled_before(
    june(today).day_number(),
    stays,
    playa,
    holds,
    Priorities.initial(),
  ).arrivals
}

fn hold(rooms: Rooms, expires_at: Moment?) -> Hold {
  Hold { block: group(june(14), [rooms], rate: 1).block(), expires_at }
}

test "each day is settled beside the holds that lasted until it ended" {
  stays = [12, 10, 13, 11].map(day => stay(june(day), nights: 15 - day, rooms: 10, rate: 100))
  holds = [hold(1, playa.end_of(june(12)) - 1ms), hold(2, playa.end_of(june(10))), hold(3, none)]
  expect settle(Arrivals {}, stays, holds, today: 13).came == [some(1), some(4), none, some(2)]
}

test "an entry that's settled stays as it is, and takes no more rooms than it came with" {
  stays = [
    stay(june(9), nights: 7, rooms: 10, rate: 100),
    stay(june(10), nights: 1, rooms: 10, rate: 100),
  ]
  expect settle(Arrivals { came: [some(3)] }, stays, [], today: 11).came == [some(3), some(7)]
}

test "of two entries that tie, the forecast's first gets the rooms" {
  stays =
    ["b", "a"].map(segment => Stay { ..stay(june(9), nights: 1, rooms: 6, rate: 100), segment })
  expect settle(Arrivals {}, stays, [], today: 10).came == [some(6), some(4)]
}

test "settling many days at once gives what the plain model does a day at a time" (
  forecast: [Guests; 12],
  ranking: Ranking,
  parties: [(Party, MarchDay?); 4],
  saved_on: MarchDay,
) {
  // Each hold lasts for the days before its own.
  holds = parties.map(((party, ends)) => {
    Hold { block: party.terms().block(), expires_at: ends.map(day => playa.end_of(march(day - 1))) }
  })

  (stays, hotel) = (forecast_of(forecast).stays, Hotel { ..playa, capacity: 6 })
  var settled = Settled { arrivals: Arrivals {}, stays: [] }
  for today in [Int(saved_on), 11] {
    day = march(today).day_number()
    settled = settled.arrivals.settled_before(day, stays, hotel, holds, priorities_by(ranking))
  }

  var inn = Inn { forecast: copy forecast[..], ranking }
  for day in 1..=10 {
    lasting = parties.filter(((_, ends)) => ends is not some(end) or day < end)
    inn.close_doors(lasting.map(held => held.0), day, day)
  }

  came = settled.stays.flat_map(stay => List.filled(stay.rooms, Stay { ..stay, rooms: 1 }))
  expect came == forecast_of(inn.forecast).stays
}
