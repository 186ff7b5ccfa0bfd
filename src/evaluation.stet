// What a deal is worth to the hotel, once the stays that it displaces are counted.
import json { Json }
import ./displacement { Displacement }
import ./market { Market }
import ./money { Money, Rate }
import ./terms { Terms }

pub data Figures is Json {
  room_income: Money,
  catering_income: Money,
  costs: Money,  // of the group's rooms and its catering
  displaced_income: Money,
  costs_saved: Money,  // on the rooms that ordinary guests no longer occupy
  profit: Money,
  break_even_rate: Money,
}

// Returns none if the group doesn't fit beside those that already hold rooms.
pub fn evaluate(market: Market, terms: Terms) -> Figures? {
  claim (result is not none) == market.inventory.has_room_for(terms)

  if not market.inventory.has_room_for(terms) { return none }
  Figures.of(terms, market.displacement(terms), market.room_cost)
}

pub fn Figures.of(terms: Terms, displacement: Displacement, room_cost: Rate) -> Figures {
  claim result.displaced_income == displacement.income()
  claim result.profit == terms.room_income() + profit_before_rooms(result)

  // With every room at the break-even rate the deal loses nothing, and at a cent less it does.
  claim result.break_even_rate >= 0
  claim result.break_even_rate * terms.room_nights() + profit_before_rooms(result) >= 0
  claim result.break_even_rate == 0
    or (result.break_even_rate - 0.01) * terms.room_nights() + profit_before_rooms(result) < 0

  room_income = terms.room_income()
  catering_income = terms.catering_income()
  costs = room_cost * terms.room_nights() + terms.catering_cost()
  displaced_income = displacement.income()
  costs_saved = room_cost * displacement.room_nights()

  // What the rooms have to earn. Catering may leave them nothing to cover.
  to_cover = displaced_income - costs_saved + costs - catering_income
  break_even_rate = Money.units(max(to_cover.units, 0).ceil_div(terms.room_nights()))
  profit = room_income - to_cover
  Figures {
    room_income,
    catering_income,
    costs,
    displaced_income,
    costs_saved,
    profit,
    break_even_rate,
  }
}

spec fn profit_before_rooms(figures: Figures) -> Money {
  figures.catering_income - figures.costs - figures.displaced_income + figures.costs_saved
}

pub fn Figures.loses_money(self) -> Bool { @profit < 0 }
