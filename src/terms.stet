// What a group is offered: its rooms and rate on each night, and its catering.
import json { Json }
import ./calendar { Day, longest_stay }
import ./hotel { Name, Rooms }
import ./money { Money, Rate }

pub data GroupNight is Json { rooms: Rooms, rate: Rate }

pub type GroupNights = List<GroupNight>
  where it.size <= longest_stay, "may have at most 90 nights",
    it.any(night => night.rooms > 0), "must have at least one room"

pub type CateringAmount = Money where 0 <= it <= 1_000_000_000_000

// A meal or an event, with what the group pays for it and what it costs the hotel.
pub data Catering is Json { item: Name, income: CateringAmount, cost: CateringAmount }

pub type CateringList = List<Catering> where it.size <= 100, "may have at most 100 items"

// `nights` follow one another from `arrival`.
pub data Terms is Json { arrival: Day, nights: GroupNights, catering: CateringList = [] }

pub fn Terms.start(self) -> Int { @arrival.day_number() }

// The day of departure, which isn't one of the group's nights.
pub fn Terms.end(self) -> Int { @start() + @nights.size }

pub fn Terms.rooms_on(self, night: Int) -> Rooms {
  if @start() <= night < @end() { @nights[night - @start()].rooms } else { 0 }
}

// Claims about capacity go by `rooms_on`, as the code does, so this ties it to the terms
// themselves.
pub proof fn takes_just_its_nights(terms: Terms) {
  claim every i, night in terms.nights {
    terms.rooms_on(terms.arrival.day_number() + i) == night.rooms
  }

  claim every night: Int {
    0 <= night - terms.arrival.day_number() < terms.nights.size or terms.rooms_on(night) == 0
  }
}

// Just the rooms that a group takes. A request reads all of a hotel's holds, and couldn't afford
// the rest of their terms.
pub data Block { arrival: Day, rooms: List<Rooms> } where rooms.size <= longest_stay

pub fn Terms.block(self) -> Block {
  claim every night: Int { result.rooms_on(night) == @rooms_on(night) }

  Block { arrival: @arrival, rooms: @nights.map(night => night.rooms) }
}

pub fn Block.rooms_on(self, night: Int) -> Rooms {
  start = @arrival.day_number()
  if start <= night < start + @rooms.size { @rooms[night - start] } else { 0 }
}

pub fn Terms.room_nights(self) -> Int { @nights.sum(night => Int(night.rooms)) }
pub fn Terms.room_income(self) -> Money { @nights.sum(night => night.rate * night.rooms) }
pub fn Terms.catering_income(self) -> Money { @catering.sum(item => item.income) }
pub fn Terms.catering_cost(self) -> Money { @catering.sum(item => item.cost) }

// The same rooms, rates and catering, this many days later. Returns none if that's off the
// calendar.
pub fn Terms.moved(self, days: Int) -> Terms? {
  Terms { ..self, arrival: try Day.of(try @arrival.plus_days(days)) }
}
