// How offers are shown to a hotel's staff.
import format
import json { Json }
import ./calendar { Day }
import ./evaluation { evaluate, Figures }
import ./forecast { Stay }
import ./hotel { Role }
import ./market { Market }
import ./money { Money }
import ./nearby { Alternative, better_dates }
import ./offer { Approval, Counter, goes_to, Offer, Person, Refusal }
import ./terms { Terms }

pub data StayView is Json { stay: format.Flat<Stay>, income: Money, nights_outside_visit: Int }

spec fn StayView.shows(self, stay: Stay) -> Bool {
  @stay.value == stay and @income.units == stay.rooms * stay.nights * stay.rate.units
}

fn stay_view(stay: Stay, terms: Terms) -> StayView {
  claim result.shows(stay)

  // They're the nights before the group arrives, and those after it leaves.
  claim result.nights_outside_visit
    == (terms.start() - stay.start()).clamp(0, stay.nights)
      + (stay.end() - terms.end()).clamp(0, stay.nights)

  shared_nights = max(min(stay.end(), terms.end()) - max(stay.start(), terms.start()), 0)
  StayView {
    stay: format.Flat(stay),
    income: stay.income() * stay.rooms,
    nights_outside_visit: stay.nights - shared_nights,
  }
}

pub data Report is Json {
  has_room: Bool,
  goes_to: Role,
  nights_without_forecast: Int,
  figures: Figures?,
  displaced: List<StayView>,
  replacements: List<StayView>,
  better_dates: List<Alternative>,
}

// Whether it has the figures that a decision on these terms would go by and the stays behind them,
// and suggests only dates that are better.
pub spec fn Report.is_of(self, market: Market, terms: Terms) -> Bool {
  @figures == evaluate(market, terms)
    and @has_room == market.inventory.has_room_for(terms)
    and @goes_to == goes_to(@figures)
    and @nights_without_forecast == market.nights_without_forecast(terms)
    and every date in @better_dates { date.is_better(market, terms, @figures) }
    and if @has_room {
      displacement = market.displacement(terms)
      all_show(@displaced, displacement.displaced)
        and all_show(@replacements, displacement.replacements)
    } else {
      @displaced.size == 0 and @replacements.size == 0
    }
}

spec fn all_show(views: [StayView], stays: [Stay]) -> Bool {
  views.size == stays.size and every i, view in views { view.shows(stays[i]) }
}

fn report(market: Market, terms: Terms) -> Report {
  claim result.is_of(market, terms)
  claim result.better_dates == better_dates(market, terms, result.figures)

  var figures: Figures? = none, displaced = List<StayView>(), replacements = List<StayView>()
  has_room = market.inventory.has_room_for(terms)
  if has_room {
    displacement = market.displacement(terms)
    figures = Figures.of(terms, displacement, market.room_cost)
    displaced = displacement.displaced.map(stay => stay_view(stay, terms))
    replacements = displacement.replacements.map(stay => stay_view(stay, terms))
  }

  Report {
    has_room,
    goes_to: goes_to(figures),
    nights_without_forecast: market.nights_without_forecast(terms),
    figures,
    displaced,
    replacements,
    better_dates: better_dates(market, terms, figures),
  }
}

pub type Stage = pending | countered | approved | confirmed | declined | withdrawn | expired

pub fn stage(offer: Offer) -> Stage {
  match offer.status {
    :pending => :pending
    :countered(_) => :countered
    :approved(_) => :approved
    :confirmed(_) => :confirmed
    :declined(_) => :declined
    :withdrawn => :withdrawn
    :expired => :expired
  }
}

pub data CounterView is Json {
  by: Person,
  at: Moment,
  note: Text,
  terms: Terms,
  evaluation: Report,
}

pub data OfferView is Json {
  id: Text,
  group: Text,
  entered_by: Person,
  revision: Int,
  status: Stage,
  expires_at: Moment?,
  terms: Terms,
  evaluation: Report? = none,
  counter: CounterView? = none,
  approval: Approval? = none,
  refusal: Refusal? = none,
}

pub fn in_full(id: Str, offer: Offer, market: Market) -> OfferView {
  claim result.status == stage(offer)
  claim if offer.status is :pending {
    result.evaluation is some(shown) and shown.is_of(market, offer.terms)
  }

  claim if offer.status is :countered(counter) {
    result.counter is some(shown) and shown.evaluation.is_of(market, counter.terms)
  }

  var view = OfferView {
    id,
    group: offer.group,
    entered_by: offer.entered_by,
    revision: offer.revision,
    status: stage(offer),
    expires_at: if offer.is_open() { offer.expires_at } else { none },
    terms: offer.terms,
  }

  match offer.status {
    :pending => view.evaluation = report(market, offer.terms)
    :countered(Counter { by, at, note, terms, .. }) => view.counter = CounterView {
      by,
      at,
      note,
      terms,
      evaluation: report(market, terms),
    }
    :approved(approval) | :confirmed(approval) => view.approval = approval
    :declined(refusal) => view.refusal = refusal
    :withdrawn | :expired => {}
  }

  view
}

// An offer in a list. Only a pending one has the last four fields, and its figures if it has room.
pub data Summary is Json {
  id: Text,
  group: Text,
  revision: Int,
  status: Stage,
  arrival: Day,
  nights: Int,
  has_room: Bool? = none,
  goes_to: Role? = none,
  nights_without_forecast: Int? = none,
  figures: Figures? = none,
}

pub fn in_brief(id: Str, offer: Offer, market: Market) -> Summary {
  claim if offer.status is :pending {
    result.figures == evaluate(market, offer.terms) and result.goes_to == goes_to(result.figures)
  } else {
    result.goes_to is none
  }

  claim result.nights_without_forecast
    == if offer.status is :pending {
      some(market.nights_without_forecast(offer.terms))
    } else {
      none
    }

  summary = Summary {
    id,
    group: offer.group,
    revision: offer.revision,
    status: stage(offer),
    arrival: offer.terms.arrival,
    nights: offer.terms.nights.size,
  }

  if offer.status is not :pending { return summary }
  figures = evaluate(market, offer.terms)
  Summary {
    ..summary,
    has_room: figures is not none,
    goes_to: goes_to(figures),
    nights_without_forecast: market.nights_without_forecast(offer.terms),
    figures,
  }
}
