// Other dates on which the same group would be worth more to the hotel.
import json { Json }
import ./calendar { Day }
import ./evaluation { evaluate, Figures }
import ./market { Market }
import ./terms { Terms }

// Two weeks reach the same weekday twice on each side, which matters to a wedding.
const furthest_move = 14
const most_suggestions = 5

pub data Alternative is Json { arrival: Day, days_moved: Int, figures: Figures }

// Returns the best few, with the most profitable first, and then the nearest. `current` is the
// deal's figures on its own dates. If it has no room there, any date that has room is better.
pub fn better_dates(market: Market, terms: Terms, current: Figures?) -> List<Alternative> {
  claim result.size <= 5
  claim every date in result { date.is_better(market, terms, current) }
  claim every i in 1..result.size { result[i - 1].figures.profit >= result[i].figures.profit }

  var better = List<Alternative>()
  for days in -furthest_move..=furthest_move {
    invariant every date in better { date.is_better(market, terms, current) }

    if days == 0 { continue }
    moved = terms.moved(days) else continue

    // A night that has no forecast would look as if nobody else wanted it.
    if moved.start() < market.tonight or market.nights_without_forecast(moved) > 0 { continue }
    figures = evaluate(market, moved) else continue
    if current is some(own) and figures.profit <= own.profit { continue }
    better.push(Alternative { arrival: moved.arrival, days_moved: days, figures })
  }

  better.sort_by(date => (-date.figures.profit.units, date.days_moved.abs()))
  better.truncate(most_suggestions)
  better
}

// Whether the group fits on this date, which hasn't passed, and would make just these figures
// there.
pub spec fn Alternative.is_better(self, market: Market, terms: Terms, current: Figures?) -> Bool {
  -14 <= @days_moved <= 14
    and @days_moved != 0
    and @arrival.day_number() == terms.start() + @days_moved
    and @arrival.day_number() >= market.tonight
    and evaluate(market, Terms { ..terms, arrival: @arrival }) == @figures
    and (current is not some(own) or @figures.profit > own.profit)
}
