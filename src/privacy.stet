// Proves that a hotel's offers and forecast make no difference to anyone who isn't on its staff.
// Nothing calls this code. Each function makes one request of desk.stet in two states, and compares
// the replies or refusals. Add one for each new request there. `list` has none, since a proof can't
// tell which rows the store puts on a page.
import error
import ./access { Viewer }
import ./desk { NightsView, Period }
import ./evaluation { Figures }
import ./hotel { Hotel, Name }
import ./offer { Person }
import ./sisters { try_each, better_hotels, if_better }
import ./state { is_hold, State }
import ./step { Step, Target }
import ./terms { Terms }

// Whether two states only differ in the offers and forecasts of hotels where the user has no role.
// There may be any number of those, and they may differ in any way.
pub spec fn look_alike(a: State, b: State, user_id: Str) -> Bool {
  a.priorities == b.priorities
    and identical(a.hotels, b.hotels)
    and identical(a.staff, b.staff)
    and every hotel_id: Text {
      a.staff.row((hotel_id, user_id)) is none or agree_on(a, b, hotel_id)
    }
}

spec fn agree_on(a: State, b: State, hotel_id: Str) -> Bool {
  a.forecasts.row(hotel_id) == b.forecasts.row(hotel_id)
    and a.arrivals.row(hotel_id) == b.arrivals.row(hotel_id)
    and every id: Text { a.offers.row((hotel_id, id)) == b.offers.row((hotel_id, id)) }
}

type Outcome<T> = replied(T) | refused(error.Error)

inline fn outcome<T>(reply: fn() -> T fails error.Error) -> Outcome<T> {
  :replied(reply() catch refusal { return :refused(refusal) })
}

pub fn forecast_is_private(a: State, b: State, user_id: Str, hotel_id: Str) -> ProofOnly<Bool>
    fails nothing {
  proved require look_alike(a, b, user_id)
  claim result

  first = outcome(() => desk.show_forecast(a, user_id, hotel_id))
  second = outcome(() => desk.show_forecast(b, user_id, hotel_id))
  proof_only(identical(first, second))
}

pub fn nights_are_private(
  a: State,
  b: State,
  user_id: Str,
  hotel_id: Str,
  period: Period,
  now: Moment,
) -> ProofOnly<Bool> fails nothing {
  proved require look_alike(a, b, user_id)
  claim result

  proof finds_same_holds(a, b, hotel_id)
  first = outcome(() => desk.nights(a, user_id, hotel_id, period, now))
  second = outcome(() => desk.nights(b, user_id, hotel_id, period, now))
  proof_only(identical(first, second))
}

pub fn offer_is_private(
  a: State,
  b: State,
  user_id: Str,
  hotel_id: Str,
  id: Str,
  now: Moment,
) -> ProofOnly<Bool> fails nothing {
  proved require look_alike(a, b, user_id)
  claim result

  proof has_same_market(a, b, hotel_id, now)
  first = outcome(() => desk.show(a, user_id, hotel_id, id, now))
  second = outcome(() => desk.show(b, user_id, hotel_id, id, now))
  proof_only(identical(first, second))
}

pub fn suggestions_are_private(
  a: State,
  b: State,
  user_id: Str,
  hotel_id: Str,
  id: Str,
  now: Moment,
) -> ProofOnly<Bool> fails nothing {
  proved require look_alike(a, b, user_id)
  claim result

  proof suggests_same_hotels(a, b, user_id, now)
  first = outcome(() => desk.other_hotels(a, user_id, hotel_id, id, now))
  second = outcome(() => desk.other_hotels(b, user_id, hotel_id, id, now))
  proof_only(identical(first, second))
}

pub fn entering_is_private(
  edit a: State,
  edit b: State,
  by: Person,
  hotel_id: Str,
  id: Str,
  group: Name,
  terms: Terms,
  now: Moment,
) -> ProofOnly<Bool> fails nothing {
  proved require look_alike(a, b, by.id)
  claim result

  proof has_same_market(a, b, hotel_id, now)
  proof saves_same_arrivals(a, b, hotel_id, now)
  first = outcome(() => desk.enter(edit a, by, hotel_id, id, group, terms, now))
  second = outcome(() => desk.enter(edit b, by, hotel_id, id, group, terms, now))
  proof_only(identical(first, second) and look_alike(a, b, by.id))
}

pub fn step_is_private(
  edit a: State,
  edit b: State,
  by: Person,
  target: Target,
  step: Step,
  now: Moment,
) -> ProofOnly<Bool> fails nothing {
  proved require look_alike(a, b, by.id)
  claim result

  proof has_same_market(a, b, target.hotel, now)
  proof saves_same_arrivals(a, b, target.hotel, now)
  first = outcome(() => desk.take_step(edit a, by, target, step, now))
  second = outcome(() => desk.take_step(edit b, by, target, step, now))

  // The proof is much slower if it has to find this half by itself.
  prove identical(first, second)
  proof_only(identical(first, second) and look_alike(a, b, by.id))
}

proof fn suggests_same_hotels(a: State, b: State, user_id: Str, now: Moment) {
  require look_alike(a, b, user_id)
  claim every here: Viewer {
    every terms: Terms {
      if here.user_id == user_id
          and agree_on(a, b, here.hotel_id)
          and a.hotels.row(here.hotel_id) == here.hotel
          and better_hotels(a, here, terms, now) returns first
          and better_hotels(b, here, terms, now) returns second {
        identical(first, second)
      }
    }
  } by {
    has_same_market(a, b, here.hotel_id, now)
    tries_same_hotels(a, b, here, terms, now)
  }
}

proof fn tries_same_hotels(a: State, b: State, here: Viewer, terms: Terms, now: Moment) {
  claim every current: Figures? {
    if look_alike(a, b, here.user_id)
        and try_each(a, here, terms, current, now) returns first
        and try_each(b, here, terms, current, now) returns second {
      identical(first, second)
    }
  }

  prove every id: Text {
    every current: Figures? {
      if look_alike(a, b, here.user_id)
          and if_better(a, here, id, terms, current, now) returns first
          and if_better(b, here, id, terms, current, now) returns second {
        identical(first, second)
      }
    }
  } by {
    has_same_market(a, b, id, now)
  }
}

proof fn has_same_market(a: State, b: State, hotel_id: Str, now: Moment) {
  claim if a.priorities == b.priorities
      and agree_on(a, b, hotel_id)
      and a.hotels.row(hotel_id) is some(hotel)
      and a.market(hotel_id, hotel, now) returns first
      and b.market(hotel_id, hotel, now) returns second {
    identical(first, second)
  }

  has_same_live_holds(a, b, hotel_id, now)
  settles_alike(a, b, hotel_id)
}

proof fn settles_alike(a: State, b: State, hotel_id: Str) {
  claim every day: Int {
    if a.priorities == b.priorities
        and agree_on(a, b, hotel_id)
        and a.hotels.row(hotel_id) is some(hotel)
        and a.settled_forecast(hotel_id, hotel, day) returns first
        and b.settled_forecast(hotel_id, hotel, day) returns second {
      identical(first, second)
    }
  }

  finds_same_holds(a, b, hotel_id)
}

proof fn saves_same_arrivals(a: State, b: State, hotel_id: Str, now: Moment) {
  claim if a.priorities == b.priorities
      and identical(a.hotels, b.hotels)
      and agree_on(a, b, hotel_id)
      and a.arrivals_to_save(hotel_id, now) returns first
      and b.arrivals_to_save(hotel_id, now) returns second {
    first == second
  }

  settles_alike(a, b, hotel_id)
}

proof fn has_same_live_holds(a: State, b: State, hotel_id: Str, now: Moment) {
  claim every night: Int {
    if agree_on(a, b, hotel_id)
        and a.live_holds(hotel_id, night, now) returns first
        and b.live_holds(hotel_id, night, now) returns second {
      identical(first, second)
    }
  }

  finds_same_holds(a, b, hotel_id)
}

proof fn finds_same_holds(a: State, b: State, hotel_id: Str) {
  claim if agree_on(a, b, hotel_id) {
    every night: Int {
      identical(a.hold_rows(hotel_id, night), b.hold_rows(hotel_id, night))
    }
  }

  if agree_on(a, b, hotel_id) {
    prove every night: Int {
      identical(a.hold_rows(hotel_id, night), b.hold_rows(hotel_id, night))
    } by {
      has_holds_of(a, b, hotel_id, night)
      has_holds_of(b, a, hotel_id, night)
      same_members_sorted(
        a.hold_rows(hotel_id, night),
        b.hold_rows(hotel_id, night),
        (x, y) => x.0 < y.0,
      )
    }
  }
}

proof fn has_holds_of(a: State, b: State, hotel_id: Str, night: Int) {
  require agree_on(a, b, hotel_id)
  claim every row in b.hold_rows(hotel_id, night) { a.hold_rows(hotel_id, night).has(row) }
  claim a.hold_rows(hotel_id, night).strictly_sorted((x, y) => x.0 < y.0)
}
