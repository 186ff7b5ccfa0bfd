// A change that sales ask for, to an offer that holds rooms. The group keeps what it has until the
// change is approved.
part of offer

pub type AmendmentStatus = Status where it is :pending | :countered(_) | :declined(_)

pub data Amendment { terms: Terms, status: AmendmentStatus, lapses_at: Moment }

// Whether both have the same terms, status, approval and expiry, whatever their amendments.
pub fn Offer.is_same_deal(self, other: Offer) -> Bool {
  claim result
    == (@terms == other.terms and @status == other.status and @expires_at == other.expires_at)

  @terms == other.terms and @status == other.status and @expires_at == other.expires_at
}

// This replaces any earlier amendment, with its counter.
pub fn Offer.amend(edit self, terms: Terms, hotel: Hotel, now: Moment) {
  claim if fails { self == old self }
  claim succeeds
    == (old @status is :approved(_) | :confirmed(_)
      and now < hotel.end_of(old @terms.arrival)
      and now < hotel.end_of(terms.arrival))
  claim if succeeds {
    lapses_at = min(hotel.end_of(old @terms.arrival), hotel.end_of(terms.arrival))
    self == Offer { ..old self, amendment: Amendment { terms, status: :pending, lapses_at } }
  }

  if not @holds_rooms() { fail wrong_status() }
  lapses_at = min(last_chance(@terms, hotel, now), last_chance(terms, hotel, now))
  @amendment = Amendment { terms, status: :pending, lapses_at }
}

pub fn Offer.drop_amendment(edit self) {
  claim succeeds == (old @amendment is not none)
  claim self == Offer { ..old self, amendment: none }

  if @amendment is none { fail wrong_status() }
  @amendment = none
}
