// Other hotels of the chain where the same group, on the same dates, would be worth more.
import json { Json }
import ./access { Viewer }
import ./evaluation { evaluate, Figures }
import ./state { State }
import ./terms { Terms }

const most_suggestions = 5

pub data Suggestion is Json { id: Text, name: Text, figures: Figures }

// Returns the best few, with the most profitable first, and then the oldest hotel. A suggestion
// tells of a hotel's forecast and holds, so it's only made to someone on that hotel's staff.
pub fn better_hotels(state: State, here: Viewer, terms: Terms, now: Moment) -> List<Suggestion> {
  current = evaluate(here.market(state, now), terms)
  var better = List<Suggestion>()
  for id in state.hotels.all().keys() {
    there = here.elsewhere(state, id) else continue
    if there.hotel.currency != here.hotel.currency { continue }
    if there.hotel.end_of(terms.arrival) <= now { continue }

    // A night that has no forecast would look as if nobody else wanted it.
    market = there.market(state, now)
    if market.nights_without_forecast(terms) > 0 { continue }
    figures = evaluate(market, terms) else continue
    if current is some(own) and figures.profit <= own.profit { continue }
    better.push(Suggestion { id, name: there.hotel.name, figures })
  }

  // Ids sort in the order that they were made.
  better.sort_by(suggestion => (-suggestion.figures.profit.units, suggestion.id[..]))
  better.truncate(most_suggestions)
  better
}
