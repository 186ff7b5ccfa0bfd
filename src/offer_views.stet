// How offers are shown to a hotel's staff.
import format
import json { Json }
import ./calendar { Day }
import ./evaluation { evaluate, Figures }
import ./forecast { Stay }
import ./hotel { Role }
import ./market { Market }
import ./money { Money }
import ./nearby { Alternative, better_dates }
import ./offer { Amendment, Approval, Counter, goes_to, Offer, Person, Refusal, Status }
import ./terms { Terms }

pub data StayView is Json { stay: format.Flat<Stay>, income: Money, nights_outside_visit: Int }

spec fn StayView.shows(self, stay: Stay) -> Bool {
  @stay.value == stay and @income.units == stay.rooms * stay.nights * stay.rate.units
}

fn stay_view(stay: Stay, terms: Terms) -> StayView {
  claim result.shows(stay)

  // They're the nights before the group arrives, and those after it leaves.
  claim result.nights_outside_visit
    == (terms.start() - stay.start()).clamp(0, stay.nights)
      + (stay.end() - terms.end()).clamp(0, stay.nights)

  shared_nights = max(min(stay.end(), terms.end()) - max(stay.start(), terms.start()), 0)
  StayView {
    stay: format.Flat(stay),
    income: stay.income() * stay.rooms,
    nights_outside_visit: stay.nights - shared_nights,
  }
}

pub data Report is Json {
  has_room: Bool,
  goes_to: Role,
  nights_without_forecast: Int,
  figures: Figures?,
  displaced: List<StayView>,
  replacements: List<StayView>,
  better_dates: List<Alternative>,
}

// Whether it has the figures that a decision on these terms would go by and the stays behind them,
// and suggests only dates that are better.
pub spec fn Report.is_of(self, market: Market, terms: Terms) -> Bool {
  @figures == evaluate(market, terms)
    and @has_room == market.inventory.has_room_for(terms)
    and @goes_to == goes_to(@figures)
    and @nights_without_forecast == market.nights_without_forecast(terms)
    and every date in @better_dates { date.is_better(market, terms, @figures) }
    and if @has_room {
      displacement = market.displacement(terms)
      all_show(@displaced, displacement.displaced)
        and all_show(@replacements, displacement.replacements)
    } else {
      @displaced.size == 0 and @replacements.size == 0
    }
}

spec fn all_show(views: [StayView], stays: [Stay]) -> Bool {
  views.size == stays.size and every i, view in views { view.shows(stays[i]) }
}

fn report(market: Market, terms: Terms) -> Report {
  claim result.is_of(market, terms)
  claim result.better_dates == better_dates(market, terms, result.figures)

  var figures: Figures? = none, displaced = List<StayView>(), replacements = List<StayView>()
  has_room = market.inventory.has_room_for(terms)
  if has_room {
    displacement = market.displacement(terms)
    figures = Figures.of(terms, displacement, market.room_cost)
    displaced = displacement.displaced.map(stay => stay_view(stay, terms))
    replacements = displacement.replacements.map(stay => stay_view(stay, terms))
  }

  Report {
    has_room,
    goes_to: goes_to(figures),
    nights_without_forecast: market.nights_without_forecast(terms),
    figures,
    displaced,
    replacements,
    better_dates: better_dates(market, terms, figures),
  }
}

pub type Stage = pending | countered | approved | confirmed | declined | withdrawn | expired

pub fn stage(status: Status) -> Stage {
  match status {
    :pending => :pending
    :countered(_) => :countered
    :approved(_) => :approved
    :confirmed(_) => :confirmed
    :declined(_) => :declined
    :withdrawn => :withdrawn
    :expired => :expired
  }
}

pub data CounterView is Json {
  by: Person,
  at: Moment,
  note: Text,
  terms: Terms,
  evaluation: Report,
}

fn counter_view(counter: Counter, market: Market) -> CounterView {
  Counter { by, at, note, terms, .. } = counter
  CounterView { by, at, note, terms, evaluation: report(market, terms) }
}

pub data AmendmentView is Json {
  status: Stage,
  terms: Terms,
  current_profit: Money? = none,  // of the held terms, until the amendment is declined
  evaluation: Report? = none,
  counter: CounterView? = none,
  refusal: Refusal? = none,
}

// Whether it has the figures of the amendment, or of its counter, and the profit of the `held`
// terms, all in a market that's without those.
pub spec fn AmendmentView.is_of(self, amendment: Amendment, held: Terms, market: Market) -> Bool {
  others = market.without(held)
  @status == stage(amendment.status) and @terms == amendment.terms and match amendment.status {
    :pending => @current_profit == evaluate(others, held)?.profit
      and @evaluation is some(shown)
      and shown.is_of(others, amendment.terms)
    :countered(counter) => @current_profit == evaluate(others, held)?.profit
      and @counter is some(shown)
      and shown.evaluation.is_of(others, counter.terms)
    else => @current_profit is none
  }
}

fn amendment_in_full(amendment: Amendment, held: Terms, market: Market) -> AmendmentView {
  claim result.is_of(amendment, held, market)

  view = AmendmentView { status: stage(amendment.status), terms: amendment.terms }
  if amendment.status is :declined(refusal) { return AmendmentView { ..view, refusal } }
  others = market.without(held)
  current_profit = evaluate(others, held)?.profit
  if amendment.status is :countered(counter) {
    AmendmentView { ..view, current_profit, counter: counter_view(counter, others) }
  } else {
    AmendmentView { ..view, current_profit, evaluation: report(others, amendment.terms) }
  }
}

pub data OfferView is Json {
  id: Text,
  group: Text,
  entered_by: Person,
  revision: Int,
  status: Stage,
  expires_at: Moment?,
  terms: Terms,
  evaluation: Report? = none,
  counter: CounterView? = none,
  approval: Approval? = none,
  refusal: Refusal? = none,
  amendment: AmendmentView? = none,
}

pub fn in_full(id: Str, offer: Offer, market: Market) -> OfferView {
  claim result.status == stage(offer.status)
  claim if offer.status is :pending {
    result.evaluation is some(shown) and shown.is_of(market, offer.terms)
  }

  claim if offer.status is :countered(counter) {
    result.counter is some(shown) and shown.evaluation.is_of(market, counter.terms)
  }

  claim if offer.amendment is some(amendment) {
    result.amendment is some(shown) and shown.is_of(amendment, offer.terms, market)
  } else {
    result.amendment is none
  }

  var view = OfferView {
    id,
    group: offer.group,
    entered_by: offer.entered_by,
    revision: offer.revision,
    status: stage(offer.status),
    expires_at: if offer.is_open() { offer.expires_at } else { none },
    terms: offer.terms,
    amendment: offer.amendment.map(amendment => amendment_in_full(amendment, offer.terms, market)),
  }

  match offer.status {
    :pending => view.evaluation = report(market, offer.terms)
    :countered(counter) => view.counter = counter_view(counter, market)
    :approved(approval) | :confirmed(approval) => view.approval = approval
    :declined(refusal) => view.refusal = refusal
    :withdrawn | :expired => {}
  }

  view
}

// An amendment in a list. Only a pending one has the last five fields, and its figures if it has
// room.
pub data AmendmentSummary is Json {
  status: Stage,
  arrival: Day,
  nights: Int,
  current_profit: Money? = none,
  has_room: Bool? = none,
  goes_to: Role? = none,
  nights_without_forecast: Int? = none,
  figures: Figures? = none,
}

spec fn AmendmentSummary.is_of(self, amendment: Amendment, held: Terms, market: Market) -> Bool {
  if amendment.status is not :pending { return @goes_to is none }
  others = market.without(held)
  @figures == evaluate(others, amendment.terms)
    and @goes_to == goes_to(@figures)
    and @current_profit == evaluate(others, held)?.profit
    and @nights_without_forecast == others.nights_without_forecast(amendment.terms)
}

fn amendment_in_brief(amendment: Amendment, held: Terms, market: Market) -> AmendmentSummary {
  claim result.is_of(amendment, held, market)

  Amendment { terms, status, .. } = amendment
  summary = AmendmentSummary {
    status: stage(status),
    arrival: terms.arrival,
    nights: terms.nights.size,
  }

  if status is not :pending { return summary }
  others = market.without(held)
  figures = evaluate(others, terms)
  AmendmentSummary {
    ..summary,
    current_profit: evaluate(others, held)?.profit,
    has_room: figures is not none,
    goes_to: goes_to(figures),
    nights_without_forecast: others.nights_without_forecast(terms),
    figures,
  }
}

// An offer in a list. Only a pending one has `has_room` and the next two, and `figures` if it has
// room.
pub data Summary is Json {
  id: Text,
  group: Text,
  revision: Int,
  status: Stage,
  arrival: Day,
  nights: Int,
  has_room: Bool? = none,
  goes_to: Role? = none,
  nights_without_forecast: Int? = none,
  figures: Figures? = none,
  amendment: AmendmentSummary? = none,
}

// The manager whose queue it's in, for its own sake or its amendment's.
pub fn Summary.queue(self) -> Role? { @goes_to else @amendment?.goes_to }

pub fn in_brief(id: Str, offer: Offer, market: Market) -> Summary {
  claim if offer.status is :pending {
    result.figures == evaluate(market, offer.terms) and result.goes_to == goes_to(result.figures)
  } else {
    result.goes_to is none
  }

  claim result.nights_without_forecast
    == if offer.status is :pending {
      some(market.nights_without_forecast(offer.terms))
    } else {
      none
    }

  claim if offer.amendment is some(amendment) {
    result.amendment is some(shown) and shown.is_of(amendment, offer.terms, market)
  } else {
    result.amendment is none
  }

  summary = Summary {
    id,
    group: offer.group,
    revision: offer.revision,
    status: stage(offer.status),
    arrival: offer.terms.arrival,
    nights: offer.terms.nights.size,
    amendment: offer.amendment.map(amendment => amendment_in_brief(amendment, offer.terms, market)),
  }

  if offer.status is not :pending { return summary }
  figures = evaluate(market, offer.terms)
  Summary {
    ..summary,
    has_room: figures is not none,
    goes_to: goes_to(figures),
    nights_without_forecast: market.nights_without_forecast(offer.terms),
    figures,
  }
}
