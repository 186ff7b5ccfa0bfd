// How offers are shown to a hotel's staff.
import format
import json { Json }
import ./calendar { Day }
import ./evaluation { evaluate, Figures }
import ./forecast { Stay }
import ./hotel { Role }
import ./market { Market }
import ./money { Money }
import ./nearby { Alternative, better_dates }
import ./offer { Amendment, Approval, Counter, goes_to, Offer, Person, Refusal, Status }
import ./terms { Terms }

pub data StayView is Json { stay: format.Flat<Stay>, income: Money, nights_outside_visit: Int }

spec fn StayView.shows(self, stay: Stay) -> Bool {
  @stay.value == stay and @income.units == stay.rooms * stay.nights * stay.rate.units
}

fn stay_view(stay: Stay, terms: Terms) -> StayView {
  claim result.shows(stay)

  // They're the nights before the group arrives, and those after it leaves.
  claim result.nights_outside_visit
    == (terms.start() - stay.start()).clamp(0, stay.nights)
      + (stay.end() - terms.end()).clamp(0, stay.nights)

  shared_nights = max(min(stay.end(), terms.end()) - max(stay.start(), terms.start()), 0)
  StayView {
    stay: format.Flat(stay),
    income: stay.income() * stay.rooms,
    nights_outside_visit: stay.nights - shared_nights,
  }
}

pub data Report is Json {
  has_room: Bool,
  goes_to: Role,
  nights_without_forecast: Int,
  figures: Figures?,
  displaced: List<StayView>,
  replacements: List<StayView>,
  better_dates: List<Alternative>,
}

// Whether it has the figures that a decision on these terms would go by and the stays behind them,
// and suggests only dates that are better.
pub spec fn Report.is_of(self, market: Market, terms: Terms) -> Bool {
  @figures == evaluate(market, terms)
    and @has_room == market.inventory.has_room_for(terms)
    and @goes_to == goes_to(@figures)
    and @nights_without_forecast == market.nights_without_forecast(terms)
    and every date in @better_dates { date.is_better(market, terms, @figures) }
    and if @has_room {
      displacement = market.displacement(terms)
      all_show(@displaced, displacement.displaced)
        and all_show(@replacements, displacement.replacements)
    } else {
      @displaced.size == 0 and @replacements.size == 0
    }
}

spec fn all_show(views: [StayView], stays: [Stay]) -> Bool {
  views.size == stays.size and every i, view in views { view.shows(stays[i]) }
}

fn report(market: Market, terms: Terms) -> Report {
  claim result.is_of(market, terms)
  claim result.better_dates == better_dates(market, terms, result.figures)

  var figures: Figures? = none, displaced = List<StayView>(), replacements = List<StayView>()
  has_room = market.inventory.has_room_for(terms)
  if has_room {
    displacement = market.displacement(terms)
    figures = Figures.of(terms, displacement, market.room_cost)
    displaced = displacement.displaced.map(stay => stay_view(stay, terms))
    replacements = displacement.replacements.map(stay => stay_view(stay, terms))
  }

  Report {
    has_room,
    goes_to: goes_to(figures),
    nights_without_forecast: market.nights_without_forecast(terms),
    figures,
    displaced,
    replacements,
    better_dates: better_dates(market, terms, figures),
  }
}

pub type Stage = pending | countered | approved | confirmed | declined | withdrawn | expired

pub fn stage(status: Status) -> Stage {
  match status {
    :pending => :pending
    :countered(_) => :countered
    :approved(_) => :approved
    :confirmed(_) => :confirmed
    :declined(_) => :declined
    :withdrawn => :withdrawn
    :expired => :expired
  }
}

pub data CounterView is Json {
  by: Person,
  at: Moment,
  note: Text,
  terms: Terms,
  evaluation: Report,
}

// What an offer or an amendment shows because of its status. It has one of these at most.
pub data Details is Json {
  evaluation: Report? = none,
  counter: CounterView? = none,
  approval: Approval? = none,
  refusal: Refusal? = none,
}

// Whether it has the evaluation of these terms if they're pending, or of their counter.
pub spec fn Details.is_of(self, status: Status, terms: Terms, market: Market) -> Bool {
  match status {
    :pending => @evaluation is some(shown) and shown.is_of(market, terms)
    :countered(counter) => @counter is some(shown) and shown.evaluation.is_of(market, counter.terms)
    else => true
  }
}

fn details(status: Status, terms: Terms, market: Market) -> format.Flat<Details> {
  claim result.value.is_of(status, terms, market)

  format.Flat(match status {
    :pending => Details { evaluation: report(market, terms) }
    :countered(counter) => Details { counter: counter_view(counter, market) }
    :approved(approval) | :confirmed(approval) => Details { approval }
    :declined(refusal) => Details { refusal }
    :withdrawn | :expired => Details {}
  })
}

fn counter_view(counter: Counter, market: Market) -> CounterView {
  Counter { by, at, note, terms, .. } = counter
  CounterView { by, at, note, terms, evaluation: report(market, terms) }
}

pub data AmendmentView is Json {
  status: Stage,
  terms: Terms,
  current_profit: Money? = none,  // of the held terms, until the amendment is declined
  details: format.Flat<Details>,
}

// Whether it has the figures of the amendment, or of its counter, and the profit of the `held`
// terms, all in a market that's without those.
pub spec fn AmendmentView.is_of(self, amendment: Amendment, held: Terms, market: Market) -> Bool {
  others = market.without(held)
  @status == stage(amendment.status)
    and @terms == amendment.terms
    and @details.value.is_of(amendment.status, amendment.terms, others)
    and if amendment.status is :pending | :countered(_) {
      @current_profit == evaluate(others, held)?.profit
    } else {
      @current_profit is none
    }
}

fn amendment_in_full(amendment: Amendment, held: Terms, market: Market) -> AmendmentView {
  claim result.is_of(amendment, held, market)

  // A refusal has no figures, so it isn't worth allocating the forecast without the held rooms.
  Amendment { terms, status, .. } = amendment
  if status is :declined(_) {
    return AmendmentView { status: stage(status), terms, details: details(status, terms, market) }
  }

  others = market.without(held)
  AmendmentView {
    status: stage(status),
    terms,
    current_profit: evaluate(others, held)?.profit,
    details: details(status, terms, others),
  }
}

pub data OfferView is Json {
  id: Text,
  group: Text,
  entered_by: Person,
  revision: Int,
  status: Stage,
  expires_at: Moment?,
  terms: Terms,
  details: format.Flat<Details>,
  amendment: AmendmentView?,
}

pub fn in_full(id: Str, offer: Offer, market: Market) -> OfferView {
  claim result.status == stage(offer.status)
  claim result.details.value.is_of(offer.status, offer.terms, market)
  claim if offer.amendment is some(amendment) {
    result.amendment is some(shown) and shown.is_of(amendment, offer.terms, market)
  } else {
    result.amendment is none
  }

  OfferView {
    id,
    group: offer.group,
    entered_by: offer.entered_by,
    revision: offer.revision,
    status: stage(offer.status),
    expires_at: if offer.is_open() { offer.expires_at } else { none },
    terms: offer.terms,
    details: details(offer.status, offer.terms, market),
    amendment: offer.amendment.map(amendment => amendment_in_full(amendment, offer.terms, market)),
  }
}

// ## In a list

// What a list says of an offer or an amendment that's pending. Any other has none of these fields,
// and one that has no room has no `figures`.
pub data Outlook is Json {
  has_room: Bool? = none,
  goes_to: Role? = none,
  nights_without_forecast: Int? = none,
  figures: Figures? = none,
}

spec fn Outlook.is_of(self, status: Status, terms: Terms, market: Market) -> Bool {
  if status is not :pending { return self == Outlook {} }
  @figures == evaluate(market, terms)
    and @has_room == market.inventory.has_room_for(terms)
    and @goes_to == goes_to(@figures)
    and @nights_without_forecast == market.nights_without_forecast(terms)
}

fn outlook(status: Status, terms: Terms, market: Market) -> format.Flat<Outlook> {
  claim result.value.is_of(status, terms, market)

  if status is not :pending { return format.Flat(Outlook {}) }
  figures = evaluate(market, terms)
  format.Flat(Outlook {
    has_room: figures is not none,
    goes_to: goes_to(figures),
    nights_without_forecast: market.nights_without_forecast(terms),
    figures,
  })
}

pub data AmendmentSummary is Json {
  status: Stage,
  arrival: Day,
  nights: Int,
  current_profit: Money? = none,  // of the held terms, while the amendment is pending
  outlook: format.Flat<Outlook> = format.Flat(Outlook {}),
}

spec fn AmendmentSummary.is_of(self, amendment: Amendment, held: Terms, market: Market) -> Bool {
  if amendment.status is not :pending { return @outlook.value == Outlook {} }
  others = market.without(held)
  @outlook.value.is_of(amendment.status, amendment.terms, others)
    and @current_profit == evaluate(others, held)?.profit
}

fn amendment_in_brief(amendment: Amendment, held: Terms, market: Market) -> AmendmentSummary {
  claim result.is_of(amendment, held, market)

  Amendment { terms, status, .. } = amendment
  summary = AmendmentSummary {
    status: stage(status),
    arrival: terms.arrival,
    nights: terms.nights.size,
  }

  if status is not :pending { return summary }
  others = market.without(held)
  AmendmentSummary {
    ..summary,
    current_profit: evaluate(others, held)?.profit,
    outlook: outlook(status, terms, others),
  }
}

pub data Summary is Json {
  id: Text,
  group: Text,
  revision: Int,
  status: Stage,
  arrival: Day,
  nights: Int,
  outlook: format.Flat<Outlook>,
  amendment: AmendmentSummary?,
}

// The manager whose queue it's in, for its own sake or its amendment's.
pub fn Summary.queue(self) -> Role? {
  @outlook.value.goes_to else @amendment?.outlook.value.goes_to
}

pub fn in_brief(id: Str, offer: Offer, market: Market) -> Summary {
  claim result.outlook.value.is_of(offer.status, offer.terms, market)
  claim if offer.amendment is some(amendment) {
    result.amendment is some(shown) and shown.is_of(amendment, offer.terms, market)
  } else {
    result.amendment is none
  }

  Summary {
    id,
    group: offer.group,
    revision: offer.revision,
    status: stage(offer.status),
    arrival: offer.terms.arrival,
    nights: offer.terms.nights.size,
    outlook: outlook(offer.status, offer.terms, market),
    amendment: offer.amendment.map(amendment => amendment_in_brief(amendment, offer.terms, market)),
  }
}
