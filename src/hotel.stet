// One of the chain's hotels.
import tzdata
import zone
import ./calendar { Day }
import ./money { Rate }

pub type Name = Text
  where not it.is_blank() and it.char_count() <= 200, "must be 1 to 200 characters"

pub type Rooms = Int where 0 <= it <= 20_000

pub type Currency = Text
  where it.size == 3 and it.bytes.all(letter => letter is 'A'..='Z'), "must be a code such as MXN"

pub type ZoneName = Text where tzdata.load(it) is not none, "must be a name such as America/Cancun"

// The hotel had this many rooms at some time after every night before `until` had ended.
pub data FormerSize { until: Int, capacity: Rooms }

pub data Hotel {
  name: Name,
  currency: Currency,
  time_zone: ZoneName,
  capacity: Rooms,
  room_cost: Rate,  // what it costs to have one room occupied for a night
  former_sizes: List<FormerSize> = [],
}

fn Hotel.clock(self) -> zone.Zone { tzdata.load(@time_zone) else panic("a ZoneName is known") }

pub fn Hotel.tonight(self, now: Moment) -> Int { @clock().to_local(now).date.day_number() }

// The midnight that ends this day at the hotel.
pub fn Hotel.end_of(self, day: Day) -> Moment {
  @clock().start_of_day(day.plus_days(1) else panic("a Day is long before the last Date"))
}

// Its former sizes, which don't reach tonight even if the clock has been set back.
pub fn Hotel.sizes_before(self, tonight: Int) -> List<FormerSize> {
  @former_sizes.map(size => FormerSize { ..size, until: min(size.until, tonight) })
}

// The largest of `capacity` and the former sizes that reach this night.
pub fn largest_on(night: Int, capacity: Rooms, former: [FormerSize]) -> Rooms {
  claim result >= capacity
    and every size in former { night >= size.until or result >= size.capacity }
  claim result == capacity or any size in former { night < size.until and result == size.capacity }

  var largest = capacity
  for size in former {
    if night < size.until { largest = max(largest, size.capacity) }
  }

  largest
}

// The rooms that a night has for forecast stays. One that's past has the most that the hotel has
// had since it ended.
pub fn Hotel.capacity_on(self, night: Int, tonight: Int) -> Rooms {
  claim night < tonight or result == @capacity

  largest_on(night, @capacity, @sizes_before(tonight))
}

pub fn Hotel.resized(self, capacity: Rooms, now: Moment) -> Hotel {
  claim result == Hotel { ..self, capacity, former_sizes: result.former_sizes }

  // From now on, a night that's past keeps its rooms or gains some, and any other has the new size.
  claim every night: Int {
    every later: Int {
      if later >= @tonight(now) {
        result.capacity_on(night, later)
          == if night < @tonight(now) {
            max(@capacity_on(night, @tonight(now)), capacity)
          } else {
            capacity
          }
      }
    }
  }

  tonight = @tonight(now)
  var former_sizes = @sizes_before(tonight)

  // It only keeps the sizes that matter to some night, so it gains one a day at most.
  if @capacity_on(tonight - 1, tonight) == @capacity {
    former_sizes.push(FormerSize { until: tonight, capacity: @capacity })
  }

  Hotel { ..self, capacity, former_sizes: former_sizes.filter(size => size.capacity > capacity) }
}

// A person has at most one role at a hotel, and may have roles at several hotels.
pub type Role = sales | revenue_manager | general_manager
