// The ordinary stays that a hotel expects to be asked for, whether or not it has room for them.
import json { Json }
import time
import ./calendar { Day, longest_stay }
import ./hotel { Rooms }
import ./money { Money, Rate }

// A kind of guest, such as "loyalty" or "agency". The chain chooses its own names. They have one
// spelling, so that "Loyalty" can't quietly rank as a segment that isn't listed.
pub type Segment = Text
  where 1 <= it.size <= 40 and it.bytes.all(c => c is 'a'..='z' | '0'..='9' | '_'),
    "must be 1 to 40 lower-case letters, digits or underscores"

pub type StayLength = Int where 1 <= it <= longest_stay

// `rooms` separate bookings of one room, each for all of these nights at `rate` a night.
pub data Stay is Json {
  segment: Segment,
  arrival: Day,
  nights: StayLength,
  rooms: Rooms,
  rate: Rate,
}

// What one of its rooms brings in over the whole stay.
pub fn Stay.income(self) -> Money { @rate * @nights }

pub fn Stay.start(self) -> Int { @arrival.day_number() }

// The day of departure, which isn't one of the stay's nights.
pub fn Stay.end(self) -> Int { @start() + @nights }

pub type Stays = List<Stay> where it.size <= 50_000, "may have at most 50,000 entries"

// It has every stay that wants a night from `first_night` to `last_night`, even one that begins
// before those or ends after them.
pub data Forecast is Json { first_night: Day, last_night: Day, stays: Stays }
  where 0 <= time.days_between(first_night, last_night) < 1_830, "must cover 1 to 1,830 nights",
    stays.all(stay => stay.arrival <= last_night and stay.end() > first_night.day_number()),
    "has a stay with no night from first_night to last_night"

pub fn Forecast.covers(self, night: Int) -> Bool {
  @first_night.day_number() <= night <= @last_night.day_number()
}

// None of its stays begins before this.
pub fn Forecast.earliest_night(self) -> Int { @first_night.day_number() - longest_stay }
