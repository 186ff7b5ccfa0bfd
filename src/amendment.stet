// A change that sales ask for, to an offer that holds rooms. The group keeps what it has until the
// change is approved.
part of offer

pub type AmendmentStatus = Status where it is :pending | :countered(_) | :declined(_)

pub data Amendment { terms: Terms, status: AmendmentStatus, lapses_at: Moment }

// Whether both have the same terms, status, approval and expiry, whatever their amendments.
pub fn Offer.is_same_deal(self, other: Offer) -> Bool {
  @terms == other.terms and @status == other.status and @expires_at == other.expires_at
}

// This replaces any earlier amendment, with its counter.
pub fn Offer.amend(edit self, terms: Terms, hotel: Hotel, now: Moment) {
  claim if fails { self == old self }
  claim succeeds
    == (old @status is :approved(_) | :confirmed(_)
      and now < hotel.end_of(old @terms.arrival)
      and now < hotel.end_of(terms.arrival))
  claim if succeeds {
    lapses_at = min(hotel.end_of(old @terms.arrival), hotel.end_of(terms.arrival))
    self == Offer { ..old self, amendment: Amendment { terms, status: :pending, lapses_at } }
  }

  if not @holds_rooms() { fail wrong_status() }
  lapses_at = min(last_chance(@terms, hotel, now), last_chance(terms, hotel, now))
  @amendment = Amendment { terms, status: :pending, lapses_at }
}

pub fn Offer.drop_amendment(edit self) {
  claim succeeds == (old @amendment is not none)
  claim self == Offer { ..old self, amendment: none }

  if @amendment is none { fail wrong_status() }
  @amendment = none
}

// ## Deciding
// A decision is taken on `amendment_as_offer`, by an offer's own step, and `record_decision` then
// carries its outcome back. So the two can't differ in their roles or their refusals.

pub fn Offer.amendment_as_offer(self, amendment: Amendment, hotel: Hotel) -> Offer {
  Amendment { terms, status, .. } = amendment
  arrival = if status is :countered(counter) { counter.terms.arrival } else { terms.arrival }
  Offer { ..self, terms, status, expires_at: hotel.end_of(arrival), amendment: none }
}

// `until` is the expiry that a manager asks for in approving the amendment.
pub fn Offer.check_new_expiry(self, until: Moment?) {
  if until is not none and @status is :confirmed(_) and @amendment?.status is some(:pending) {
    fail error.bad_request("a confirmed offer doesn't expire", code: "bad_expiry")
  }
}

pub fn Offer.record_decision(edit self, decided: Offer, until: Moment?, hotel: Hotel) {
  require @holds_rooms()

  @amendment = none
  match decided.status {
    :approved(approval) => {
      @terms = decided.terms
      if @status is :confirmed(_) {
        @status = :confirmed(approval)
      } else {
        @status = :approved(approval)
        @expires_at = until else min(@expires_at, hotel.end_of(@terms.arrival))
      }
    }
    :pending | :countered(_) | :declined(_) => @amendment = Amendment {
      terms: decided.terms,
      status: decided.status,
      lapses_at: min(hotel.end_of(@terms.arrival), decided.expires_at),
    }
    :expired => {}  // Its counter was retracted after its own day of arrival.
    :confirmed(_) | :withdrawn => panic("no decision does that")
  }
}
