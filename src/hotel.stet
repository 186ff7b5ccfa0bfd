// One of the chain's hotels.
import tzdata
import zone
import ./calendar { Day }
import ./money { Rate }

pub type Name = Text
  where not it.is_blank() and it.char_count() <= 200, "must be 1 to 200 characters"

pub type Rooms = Int where 0 <= it <= 20_000

pub type Currency = Text
  where it.size == 3 and it.bytes.all(letter => letter is 'A'..='Z'), "must be a code such as MXN"

pub type ZoneName = Text where tzdata.load(it) is not none, "must be a name such as America/Cancun"

pub data Hotel {
  name: Name,
  currency: Currency,
  time_zone: ZoneName,
  capacity: Rooms,
  room_cost: Rate,  // what it costs to have one room occupied for a night
}

fn Hotel.clock(self) -> zone.Zone { tzdata.load(@time_zone) else panic("a ZoneName is known") }

pub fn Hotel.tonight(self, now: Moment) -> Int { @clock().to_local(now).date.day_number() }

// The midnight that ends this day at the hotel.
pub fn Hotel.end_of(self, day: Day) -> Moment {
  @clock().start_of_day(day.plus_days(1) else panic("a Day is long before the last Date"))
}

// A person has at most one role at a hotel, and may have roles at several hotels.
pub type Role = sales | revenue_manager | general_manager
