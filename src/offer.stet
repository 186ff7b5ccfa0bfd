// An offer to a group, and the steps that it goes through.
//
// A pending offer has no figures of its own. They're worked out from the Market whenever it's shown
// or decided, so there are none to go stale when another group is approved or its hold ends.
import error
import json { Json }
import ./evaluation { Figures }
import ./hotel { Hotel, Name, Role }
import ./terms { Terms }

pub data Person is Json { id: Text, name: Text }

pub type Status = pending | expired

pub data Offer {
  group: Name,
  entered_by: Person,
  terms: Terms,
  status: Status,
  expires_at: Moment,  // if it's still open then
  revision: Int = 1,   // goes up with each step that someone takes
}

pub fn Offer.new(group: Name, by: Person, terms: Terms, hotel: Hotel, now: Moment) -> Offer {
  Offer {
    group,
    entered_by: by,
    terms,
    status: :pending,
    expires_at: last_chance(terms, hotel, now),
  }
}

// No offer stays open past the day of arrival, and none is made for a day that's over.
fn last_chance(terms: Terms, hotel: Hotel, now: Moment) -> Moment {
  end = hotel.end_of(terms.arrival)
  if end <= now {
    fail error.bad_request("the day of arrival is over", code: "in_the_past")
  }

  end
}

pub fn Offer.is_open(self) -> Bool { @status is :pending }

// The offer as it is at this time, whether or not its expiry has been saved.
pub fn Offer.as_of(self, now: Moment) -> Offer {
  if @is_open() and now >= @expires_at { Offer { ..self, status: :expired } } else { self }
}

// Who decides on a deal with these figures, which are none if the hotel has no room for it.
pub fn goes_to(figures: Figures?) -> Role {
  if figures is some(known) and known.loses_money() { :general_manager } else { :revenue_manager }
}
