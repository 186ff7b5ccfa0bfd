// What a deal is worth to the hotel, once the stays that it displaces are counted.
import json { Json }
import ./displacement { cents, Displacement, nights_of, occupancy, takings }
import ./hotel { Rooms }
import ./market { all_wanted, is_allocation, Market, still_wanted }
import ./money { Money, Rate }
import ./terms { Terms }

pub data Figures is Json {
  room_income: Money,
  catering_income: Money,
  costs: Money,  // of the group's rooms and its catering
  displaced_income: Money,
  costs_saved: Money,  // on the rooms that ordinary guests no longer occupy
  profit: Money,
  break_even_rate: Money,
}

// Returns none if the group doesn't fit beside those that already hold rooms.
pub fn evaluate(market: Market, terms: Terms) -> Figures? {
  claim (result is not none) == market.inventory.has_room_for(terms)
  claim if result is some(figures) { figures.compare(market, terms, market.sold_with(terms)) }

  if not market.inventory.has_room_for(terms) { return none }
  Figures.of(terms, market.displacement(terms), market.room_cost)
}

// Whether these figures are the difference between two allocations of the market's stays around its
// holds: its own, which is without the group, and `with_group`.
pub spec fn Figures.compare(self, market: Market, terms: Terms, with_group: [Rooms]) -> Bool {
  (stays, without) = (market.stays, market.sold)
  is_allocation(stays, all_wanted(stays), without, market.inventory, none)
    and is_allocation(
      stays,
      still_wanted(stays, without, market.tonight),
      with_group,
      market.inventory,
      terms,
    )
    and @add_up(
      terms,
      market.room_cost,
      takings(stays, without, stays.size) - takings(stays, with_group, stays.size),
      occupancy(stays, without, stays.size) - occupancy(stays, with_group, stays.size),
    )
}

pub fn Figures.of(terms: Terms, displacement: Displacement, room_cost: Rate) -> Figures {
  claim result.add_up(
    terms,
    room_cost,
    cents(displacement.displaced) - cents(displacement.replacements),
    nights_of(displacement.displaced) - nights_of(displacement.replacements),
  )

  room_income = terms.room_income()
  catering_income = terms.catering_income()
  costs = room_cost * terms.room_nights() + terms.catering_cost()
  displaced_income = displacement.income()
  costs_saved = room_cost * displacement.room_nights()

  // What the rooms have to earn. Catering may leave them nothing to cover.
  to_cover = displaced_income - costs_saved + costs - catering_income
  break_even_rate = Money.units(max(to_cover.units, 0).ceil_div(terms.room_nights()))
  profit = room_income - to_cover
  Figures {
    room_income,
    catering_income,
    costs,
    displaced_income,
    costs_saved,
    profit,
    break_even_rate,
  }
}

// Whether these are the figures of a deal that costs the hotel `lost_cents` and `lost_nights` of
// its ordinary guests. It reads the terms themselves, and not the totals that the code uses.
pub spec fn Figures.add_up(
  self,
  terms: Terms,
  room_cost: Rate,
  lost_cents: Int,
  lost_nights: Int,
) -> Bool {
  room_nights = terms.nights.sum(night => night.rooms)
  catering_cost = terms.catering.sum(item => item.cost.units)
  before_rooms = (@catering_income - @costs - @displaced_income + @costs_saved).units
  rate = @break_even_rate.units
  @room_income.units == terms.nights.sum(night => night.rate.units * night.rooms)
    and @catering_income.units == terms.catering.sum(item => item.income.units)
    and @costs.units == room_cost.units * room_nights + catering_cost
    and @displaced_income.units == lost_cents
    and @costs_saved.units == room_cost.units * lost_nights
    and @profit.units == @room_income.units + before_rooms
    // With every room at the break-even rate the deal loses nothing, and at a cent less it does.
    and rate >= 0
    and rate * room_nights + before_rooms >= 0
    and (rate == 0 or (rate - 1) * room_nights + before_rooms < 0)
}

pub fn Figures.loses_money(self) -> Bool { @profit < 0 }
