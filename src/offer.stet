// An offer to a group, and the steps that it goes through.
//
// A pending offer has no figures of its own. They're worked out from the Market whenever it's shown
// or decided, so there are none to go stale when another group is approved or its hold ends.
part amendment

import error
import json { Json }
import ./evaluation { evaluate, Figures }
import ./hotel { Hotel, Name, Role }
import ./market { Market }
import ./money { Money }
import ./terms { Block, Terms }

pub data Person is Json { id: Text, name: Text }

// Someone who takes a step, with their role at the hotel.
pub data Actor { person: Person, role: Role }

// `figures` are those that the deal had when it was approved.
pub data Approval is Json { by: Person, at: Moment, figures: Figures }

pub type Note = Text where it.char_count() <= 2_000, "may have at most 2,000 characters"

// Terms that a manager would approve instead. `profit` is what they made when they were proposed.
pub data Counter { by: Person, at: Moment, note: Note, terms: Terms, profit: Money }

pub data Refusal is Json { by: Person, at: Moment, note: Note }

pub type Status =
  | pending
  | countered(Counter)
  | approved(Approval)
  | confirmed(Approval)  // The group has signed, so the offer no longer expires.
  | declined(Refusal)
  | withdrawn
  | expired

pub data Offer {
  group: Name,
  entered_by: Person,
  terms: Terms,
  status: Status,
  expires_at: Moment,  // if it's still open then
  revision: Int = 1,   // goes up with each step that someone takes
  amendment: Amendment? = none,
} where amendment is none or status is :approved(_) | :confirmed(_)

pub fn Offer.new(group: Name, by: Person, terms: Terms, hotel: Hotel, now: Moment) -> Offer {
  claim succeeds == (now < hotel.end_of(terms.arrival))
  claim if succeeds {
    result.status is :pending
      and result.terms == terms
      and result.expires_at == hotel.end_of(terms.arrival)
  }

  Offer {
    group,
    entered_by: by,
    terms,
    status: :pending,
    expires_at: last_chance(terms, hotel, now),
  }
}

// No offer stays open past the day of arrival, and none is made for a day that's over.
fn last_chance(terms: Terms, hotel: Hotel, now: Moment) -> Moment {
  end = hotel.end_of(terms.arrival)
  if end <= now { fail in_the_past() }
  end
}

fn in_the_past() -> error.Error {
  error.bad_request("the day of arrival is over", code: "in_the_past")
}

pub fn Offer.is_open(self) -> Bool { @status is :pending | :countered(_) | :approved(_) }

pub fn Offer.counts_as_open(self) -> Bool {
  @is_open() or @amendment?.status is some(:pending | :countered(_))
}

// When the offer expires or its amendment lapses, whichever is first. It's none if neither will.
pub fn Offer.next_expiry(self) -> Moment? {
  lapses_at = @amendment?.lapses_at
  if @is_open() { min(@expires_at, lapses_at else @expires_at) } else { lapses_at }
}

pub fn Offer.holds_rooms(self) -> Bool { @status is :approved(_) | :confirmed(_) }

// The offer as it is at this time, whether or not its expiry, or its amendment's, has been saved.
pub fn Offer.as_of(self, now: Moment) -> Offer {
  claim result.holds_rooms() == @holds_at(now)
  claim result == self
    or (now >= @expires_at and result == Offer { ..self, status: :expired, amendment: none })
    or (@amendment is some(lapsed)
      and now >= lapsed.lapses_at
      and result == Offer { ..self, amendment: none })
  claim if result.amendment is some(amendment) { now < amendment.lapses_at and @holds_at(now) }

  if @is_open() and now >= @expires_at {
    Offer { ..self, status: :expired, amendment: none }
  } else if @amendment is some(amendment) and now >= amendment.lapses_at {
    Offer { ..self, amendment: none }
  } else {
    self
  }
}

// An approved offer holds its rooms until it expires, and a confirmed one for good.
pub spec fn Offer.holds_at(self, now: Moment) -> Bool {
  @status is :confirmed(_) or (@status is :approved(_) and now < @expires_at)
}

// What an approved or confirmed offer keeps from other guests, and until when.
pub data Hold { block: Block, expires_at: Moment? }

pub fn Offer.as_hold(self) -> Hold {
  claim every night: Int { result.block.rooms_on(night) == @terms.rooms_on(night) }
  claim every now: Moment {
    if @holds_rooms() { result.lasts_past(now) == @holds_at(now) }
  }

  Hold { block: @terms.block(), expires_at: if @is_open() { @expires_at } else { none } }
}

pub fn Hold.lasts_past(self, now: Moment) -> Bool { @expires_at is not some(end) or now < end }

// Who decides on a deal with these figures, which are none if the hotel has no room for it.
pub fn goes_to(figures: Figures?) -> Role {
  claim result != :sales
  claim (result == :general_manager) == (figures is some(known) and known.profit < 0)

  if figures is some(known) and known.loses_money() { :general_manager } else { :revenue_manager }
}

pub table may_approve(role: Role, loses_money: Bool) -> Bool {
  :general_manager | _     => true
  :revenue_manager | false => true
  _                | _     => false
}

// The same rule for claims, which mustn't share a slip in the table or in `loses_money`.
pub spec fn has_say(role: Role, figures: Figures) -> Bool {
  role == :general_manager or (role == :revenue_manager and figures.profit >= 0)
}

// ## Steps
// Each is given the offer `as_of` the time of the step, and fails if it can't be taken.

pub fn wrong_status() -> error.Error {
  error.conflict("the offer's status doesn't allow that", code: "wrong_status")
}

fn figures_if_room(market: Market, terms: Terms) -> Figures {
  evaluate(market, terms)
    else fail error.conflict("the hotel hasn't enough free rooms", code: "no_room")
}

fn check_authority(role: Role, figures: Figures) {
  if not may_approve(role, figures.loses_money()) {
    fail error.forbidden("a deal that loses money goes to the general manager", code: "loses_money")
  }
}

// Without `min_profit`, a manager has only agreed to a deal that doesn't lose money.
fn check_stated(min_profit: Money?, figures: Figures) {
  if min_profit is some(least) and figures.profit < least {
    fail error.conflict("the deal's profit is now below min_profit", code: "profit_changed")
  }

  if min_profit is none and figures.loses_money() {
    fail error.conflict(
      "the deal's profit is {figures.profit}, so send that as min_profit to agree to the loss",
      code: "loss_not_stated",
    )
  }
}

const usual_hold = 168h  // a week

// `min_profit` lets a manager insist on the profit that they were shown, which other approvals may
// have lowered since. A loss needs one.
pub fn Offer.approve(
  edit self,
  by: Actor,
  market: Market,
  now: Moment,
  until: Moment? = none,
  min_profit: Money? = none,
) {
  claim if fails { self == old self }
  claim if succeeds {
    old @status is :pending and @terms == old @terms and @is_soundly_approved(by, market)
  }

  claim if succeeds { now < @expires_at or old @expires_at <= now }

  // The hold ends when the manager says, or else in a week, but never after the pending offer
  // would.
  claim if succeeds {
    @expires_at == (until else min(now + 168h, old @expires_at)) and @expires_at <= old @expires_at
  }

  // A deal that fits is never refused to a manager who may approve it, and has stated any loss.
  claim if old @status is :pending and evaluate(market, @terms) is some(figures) {
    succeeds
      == (has_say(by.role, figures)
        and (until is not some(end) or now < end <= old @expires_at)
        and @terms.start() >= market.tonight
        and figures.profit >= (min_profit else 0))
  }

  if @status is not :pending { fail wrong_status() }
  if until is some(end) and not (now < end <= @expires_at) {
    fail error.bad_request(
      "a hold has to end between now and the end of the day of arrival",
      code: "bad_expiry",
    )
  }

  figures = figures_if_room(market, @terms)
  check_authority(by.role, figures)

  // A past night is refused before `check_stated` can ask the manager to try again.
  approval = approval_for(@terms, by.person, figures, market, now)
  check_stated(min_profit, figures)
  @hold(approval, until)
}

// Every approval is made here, and none is for a night that's past, since the market only has the
// holds from tonight on. An offer expires before its nights are past, but that time was saved
// earlier, and the rules of the hotel's time zone may have changed since.
fn approval_for(
  terms: Terms,
  by: Person,
  figures: Figures,
  market: Market,
  now: Moment,
) -> Approval {
  if terms.start() < market.tonight { fail in_the_past() }
  Approval { by, at: now, figures }
}

fn Offer.hold(edit self, take approval: Approval, until: Moment?) {
  @expires_at = until else min(approval.at + usual_hold, @expires_at)
  @status = :approved(approval)
}

// The offer was approved on the market's present figures, by someone who may, and has no night
// that's past or oversold.
spec fn Offer.is_soundly_approved(self, by: Actor, market: Market) -> Bool {
  :approved(approval) = @status else return false
  rooms = market.inventory
  approval.by == by.person
    and has_say(by.role, approval.figures)
    and evaluate(market, @terms) == approval.figures
    and @terms.start() >= market.tonight
    and every night: Int {
      @terms.rooms_on(night) == 0 or rooms.held_on(night) + @terms.rooms_on(night) <= rooms.capacity
    }
}

// A revenue manager may counter a deal that loses money, but only with terms that don't.
// `min_profit` is as in `approve`, for the counter's own terms.
pub fn Offer.counter(
  edit self,
  by: Actor,
  terms: Terms,
  note: Note,
  hotel: Hotel,
  market: Market,
  now: Moment,
  min_profit: Money? = none,
) {
  claim if fails { self == old self }
  claim succeeds
    == (old @status is :pending
      and now < hotel.end_of(terms.arrival)
      and evaluate(market, terms) is some(figures)
      and has_say(by.role, figures)
      and figures.profit >= (min_profit else 0))

  // The counter records the profit of its own terms, which is what `accept` holds it to.
  claim if succeeds and evaluate(market, terms) is some(figures) {
    self == Offer {
      ..old self,
      status: :countered(Counter { by: by.person, at: now, note, terms, profit: figures.profit }),
      expires_at: hotel.end_of(terms.arrival),
    }
  }

  if @status is not :pending { fail wrong_status() }
  expires_at = last_chance(terms, hotel, now)
  figures = figures_if_room(market, terms)
  check_authority(by.role, figures)
  check_stated(min_profit, figures)
  @status = :countered(Counter { by: by.person, at: now, note, terms, profit: figures.profit })
  @expires_at = expires_at
}

// The author of its counter, or of its amendment's.
pub fn Offer.countered_by(self) -> Person? {
  if (@amendment?.status else @status) is :countered(counter) { counter.by } else { none }
}

// Takes back a counter. The offer's own terms are pending again, unless their day of arrival ended
// while the counter, for a later day, kept it open.
pub fn Offer.retract(edit self, hotel: Hotel, now: Moment) {
  claim if fails { self == old self }
  claim succeeds == (old @status is :countered(_))
  claim if succeeds {
    end = hotel.end_of(old @terms.arrival)
    self
      == Offer { ..old self, status: if now < end { :pending } else { :expired }, expires_at: end }
  }

  if @status is not :countered(_) { fail wrong_status() }
  @expires_at = hotel.end_of(@terms.arrival)
  @status = if now < @expires_at { :pending } else { :expired }
}

// Takes the counter's terms. They're approved in its author's name if that manager, whose role is
// now `author_role`, could still approve them, and they lose no more than the manager agreed to.
// Otherwise they go back for a decision.
pub fn Offer.accept(edit self, author_role: Role?, market: Market, now: Moment) {
  claim if fails { self == old self }
  claim if succeeds {
    old @status is :countered(counter)
      and @terms == counter.terms
      and (@status is :pending
        or (author_role is some(role)
          and @is_soundly_approved(Actor { person: counter.by, role }, market)))
  }

  // Nobody's name is put to a greater loss than they saw.
  claim if old @status is :countered(counter) and @status is :approved(approval) {
    approval.figures.profit >= 0 or approval.figures.profit >= counter.profit
  }

  // A counter is refused just if it no longer fits, or would hold a night that's past. It's
  // approved whenever the claims above allow.
  claim if succeeds { evaluate(market, @terms) is not none }
  claim if old @status is :countered(counter) and evaluate(market, counter.terms) is some(figures) {
    stands = author_role is some(role)
      and has_say(role, figures)
      and (figures.profit >= 0 or figures.profit >= counter.profit)
    if stands and counter.terms.start() < market.tonight {
      fails
    } else {
      succeeds and @holds_rooms() == stands
    }
  }

  claim if succeeds and @holds_rooms() { @expires_at == min(now + 168h, old @expires_at) }

  :countered(counter) = @status else fail wrong_status()
  figures = figures_if_room(market, counter.terms)
  still_stands = author_role is some(role)
    and may_approve(role, figures.loses_money())
    and figures.profit >= min(counter.profit, 0)

  if still_stands {
    approval = approval_for(counter.terms, counter.by, figures, market, now)
    @terms = counter.terms
    @hold(approval, until: none)
  } else {
    @terms = counter.terms
    @status = :pending
  }
}

// A deal that loses money is the general manager's to decline, as it is to approve.
pub fn Offer.decline(edit self, by: Actor, note: Note, market: Market, now: Moment) {
  claim if fails { self == old self }
  claim succeeds
    == (old @status is :pending
      and (evaluate(market, old @terms) is not some(figures) or has_say(by.role, figures)))
  claim if succeeds {
    self == Offer { ..old self, status: :declined(Refusal { by: by.person, at: now, note }) }
  }

  if @status is not :pending { fail wrong_status() }
  if evaluate(market, @terms) is some(figures) { check_authority(by.role, figures) }
  @status = :declined(Refusal { by: by.person, at: now, note })
}

// Sends new terms for a decision, or the same ones again.
pub fn Offer.revise(edit self, terms: Terms, hotel: Hotel, now: Moment) {
  claim if fails { self == old self }
  claim succeeds
    == (old @status is :pending | :countered(_) | :declined(_) | :expired
      and now < hotel.end_of(terms.arrival))
  claim if succeeds {
    self == Offer { ..old self, terms, status: :pending, expires_at: hotel.end_of(terms.arrival) }
  }

  if @holds_rooms() or @status is :withdrawn { fail wrong_status() }
  @expires_at = last_chance(terms, hotel, now)
  @terms = terms
  @status = :pending
}

pub fn Offer.confirm(edit self) {
  claim if old @status is :approved(approval) {
    succeeds and self == Offer { ..old self, status: :confirmed(approval) }
  } else {
    fails and self == old self
  }

  :approved(approval) = @status else fail wrong_status()
  @status = :confirmed(approval)
}

// This gives back any rooms that the offer holds, and is final.
pub fn Offer.withdraw(edit self) {
  claim if old @status is :declined(_) | :withdrawn | :expired {
    fails and self == old self
  } else {
    succeeds and self == Offer { ..old self, status: :withdrawn, amendment: none }
  }

  if not (@is_open() or @holds_rooms()) { fail wrong_status() }
  @amendment = none
  @status = :withdrawn
}
