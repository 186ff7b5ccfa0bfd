// A plain model of a hotel's offers, as they go through their steps. Its time is whole days, and it
// finds the holds by looking at every offer.
import ./model { beds_of, Inn, Party, Worth }
import ./offer_views { Stage }

// Rita is the revenue manager. Gil is the general manager, until he's demoted.
pub type Manager = rita | gil

// What a manager sends as `min_profit`, next to the deal's present profit.
pub type Stated = just_that | far_less | nothing | a_cent_more

pub type Move =
  | approve(Manager, Stated)
  | counter(Manager, Party, Stated)
  | retract(Manager)
  | decline(Manager)
  | accept
  | revise(Party)
  | confirm
  | withdraw

pub type Capacity = Int where 2 <= it <= 8
pub type Days = Int where 1 <= it <= 8

pub data Proposal { by: Manager, party: Party, profit: Int }

// `ends` is the first day on which it's no longer open.
pub data Deal { party: Party, stage: Stage, ends: Int, counter: Proposal? = none }

pub data Desk { inn: Inn, deals: List<Deal> = [], today: Int = 1, is_gil_demoted: Bool = false }

pub fn Desk.held(self) -> List<Party> {
  @deals.filter(deal => deal.stage is :approved | :confirmed).map(deal => deal.party)
}

pub fn Desk.worth(self, party: Party) -> Worth? { @inn.worth(@held(), party, @today) }

fn Desk.is_general(self, manager: Manager) -> Bool { manager == :gil and not @is_gil_demoted }

fn Desk.may_decide(self, manager: Manager, worth: Worth) -> Bool {
  worth.profit >= 0 or @is_general(manager)
}

fn Stated.covers(self, worth: Worth) -> Bool {
  match self {
    :just_that | :far_less => true
    :nothing => worth.profit >= 0
    :a_cent_more => false
  }
}

fn fresh(party: Party) -> Deal { Deal { party, stage: :pending, ends: party.day + 1 } }

fn Desk.holding(self, party: Party) -> Deal {
  Deal { party, stage: :approved, ends: min(@today + 7, party.day + 1) }
}

// Returns the deal after the move, or none if the move is refused.
fn Desk.after(self, deal: Deal, move: Move) -> Deal? {
  match (move, deal.stage) {
    (:approve(by, stated), :pending) => {
      worth = try @worth(deal.party)
      if not @may_decide(by, worth) or not stated.covers(worth) { return none }
      @holding(deal.party)
    }
    (:counter(by, party, stated), :pending) if party.day >= @today => {
      worth = try @worth(party)
      if not @may_decide(by, worth) or not stated.covers(worth) { return none }
      counter = Proposal { by, party, profit: worth.profit }
      Deal { ..deal, stage: :countered, ends: party.day + 1, counter }
    }
    (:retract(by), :countered) if @is_general(by) or deal.counter?.by == by => Deal {
      ..fresh(deal.party),
      stage: if deal.party.day >= @today { :pending } else { :expired },
    }
    (:decline(by), :pending) => {
      if @worth(deal.party) is some(worth) and not @may_decide(by, worth) { return none }
      Deal { ..deal, stage: :declined }
    }
    (:accept, :countered) => {
      Proposal { by, party, profit } = try deal.counter
      worth = try @worth(party)
      stands = @may_decide(by, worth) and (worth.profit >= 0 or worth.profit >= profit)
      if stands { @holding(party) } else { fresh(party) }
    }
    (:revise(party), :pending | :countered | :declined | :expired) if party.day >= @today =>
      fresh(party)
    (:confirm, :approved) => Deal { ..deal, stage: :confirmed }
    (:withdraw, :pending | :countered | :approved | :confirmed) => Deal {
      ..deal,
      stage: :withdrawn,
    }
    else => none
  }
}

pub fn Desk.first_allowing(self, move: Move) -> Int? {
  @deals.find_where(deal => @after(deal, move) is not none)
}

// These three return whether the service should agree to it.

pub fn Desk.enter(edit self, party: Party) -> Bool {
  if party.day < @today { return false }
  @deals.push(fresh(party))
  true
}

pub fn Desk.make(edit self, at: Int, move: Move) -> Bool {
  @deals[at] = @after(@deals[at], move) else return false
  true
}

pub fn Desk.resize(edit self, capacity: Capacity) -> Bool {
  if beds_of(@held())[min(@today, 30)..].any(used => used > capacity) { return false }
  @inn.capacity = capacity
  true
}

pub fn Desk.wait(edit self, days: Days) {
  @today += days
  for edit deal in @deals {
    if deal.stage is :pending | :countered | :approved and deal.ends <= @today {
      deal.stage = :expired
    }
  }
}
