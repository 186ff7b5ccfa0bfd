// A plain model of a hotel's offers, as they go through their steps. Its time is whole days, and it
// finds the holds by looking at every offer.
import ./model { beds_of, Guests, Inn, Party, Worth }
import ./offer_views { Stage }

// Rita is the revenue manager. Gil is the general manager, until he's demoted.
pub type Manager = rita | gil

// What a manager sends as `min_profit`, next to the deal's present profit.
pub type Stated = just_that | far_less | nothing | a_cent_more

pub type Move =
  | approve(Manager, Stated)
  | counter(Manager, Party, Stated)
  | retract(Manager)
  | decline(Manager)
  | accept
  | revise(Party)
  | confirm
  | withdraw
  | amend(Party)
  | drop_amendment

pub type Capacity = Int where 2 <= it <= 8
pub type Days = Int where 1 <= it <= 8

pub data Proposal { by: Manager, party: Party, profit: Int }

// An amendment.
pub data Change { party: Party, stage: Stage = :pending, counter: Proposal? = none }

// `ends` is the first day on which it's no longer open.
pub data Deal {
  party: Party,
  stage: Stage,
  ends: Int,
  counter: Proposal? = none,
  change: Change? = none,
}

pub data Desk { inn: Inn, deals: List<Deal> = [], today: Int = 1, is_gil_demoted: Bool = false }

pub fn Desk.held(self) -> List<Party> {
  @deals.filter(deal => deal.stage is :approved | :confirmed).map(deal => deal.party)
}

pub fn Desk.worth(self, party: Party) -> Worth? { @inn.worth(@held(), party, @today) }

// What the party would be worth in place of this deal, beside all the other holds.
pub fn Desk.worth_instead(self, at: Int, party: Party) -> Worth? {
  var others = copy self
  _ = others.deals.remove(at)
  others.worth(party)
}

fn Desk.is_general(self, manager: Manager) -> Bool { manager == :gil and not @is_gil_demoted }

fn Desk.may_decide(self, manager: Manager, worth: Worth) -> Bool {
  worth.profit >= 0 or @is_general(manager)
}

fn Stated.covers(self, worth: Worth) -> Bool {
  match self {
    :just_that | :far_less => true
    :nothing => worth.profit >= 0
    :a_cent_more => false
  }
}

fn fresh(party: Party) -> Deal { Deal { party, stage: :pending, ends: party.day + 1 } }

fn Desk.holding(self, party: Party) -> Deal {
  Deal { party, stage: :approved, ends: min(@today + 7, party.day + 1) }
}

fn Deal.changed_to(self, party: Party) -> Deal {
  Deal { party, stage: @stage, ends: min(@ends, party.day + 1) }
}

// Returns the deal after a move that's about its amendment, or none if the move is refused.
fn Desk.after_deciding(self, at: Int, change: Change, move: Move) -> Deal? {
  deal = @deals[at]
  match (move, change.stage) {
    (:approve(by, stated), :pending) => {
      worth = try @worth_instead(at, change.party)
      if not @may_decide(by, worth) or not stated.covers(worth) { return none }
      deal.changed_to(change.party)
    }
    (:counter(by, party, stated), :pending) if party.day >= @today => {
      worth = try @worth_instead(at, party)
      if not @may_decide(by, worth) or not stated.covers(worth) { return none }
      counter = Proposal { by, party, profit: worth.profit }
      Deal { ..deal, change: Change { party: change.party, stage: :countered, counter } }
    }
    (:retract(by), :countered) if @is_general(by) or change.counter?.by == by => Deal {
      ..deal,
      change: if change.party.day >= @today { Change { party: change.party } } else { none },
    }
    (:decline(by), :pending) => {
      if @worth_instead(at, change.party) is some(worth) and not @may_decide(by, worth) {
        return none
      }

      Deal { ..deal, change: Change { party: change.party, stage: :declined } }
    }
    (:accept, :countered) => {
      Proposal { by, party, profit } = try change.counter
      worth = try @worth_instead(at, party)
      stands = @may_decide(by, worth) and (worth.profit >= 0 or worth.profit >= profit)
      if stands { deal.changed_to(party) } else { Deal { ..deal, change: Change { party } } }
    }
    (:drop_amendment, _) => Deal { ..deal, change: none }
    else => none
  }
}

// Returns the deal after the move, or none if the move is refused.
fn Desk.after(self, at: Int, move: Move) -> Deal? {
  deal = @deals[at]
  if deal.change is some(change) and move is not :amend(_) | :confirm | :withdraw {
    return @after_deciding(at, change, move)
  }

  match (move, deal.stage) {
    (:approve(by, stated), :pending) => {
      worth = try @worth(deal.party)
      if not @may_decide(by, worth) or not stated.covers(worth) { return none }
      @holding(deal.party)
    }
    (:counter(by, party, stated), :pending) if party.day >= @today => {
      worth = try @worth(party)
      if not @may_decide(by, worth) or not stated.covers(worth) { return none }
      counter = Proposal { by, party, profit: worth.profit }
      Deal { ..deal, stage: :countered, ends: party.day + 1, counter }
    }
    (:retract(by), :countered) if @is_general(by) or deal.counter?.by == by => Deal {
      ..fresh(deal.party),
      stage: if deal.party.day >= @today { :pending } else { :expired },
    }
    (:decline(by), :pending) => {
      if @worth(deal.party) is some(worth) and not @may_decide(by, worth) { return none }
      Deal { ..deal, stage: :declined }
    }
    (:accept, :countered) => {
      Proposal { by, party, profit } = try deal.counter
      worth = try @worth(party)
      stands = @may_decide(by, worth) and (worth.profit >= 0 or worth.profit >= profit)
      if stands { @holding(party) } else { fresh(party) }
    }
    (:revise(party), :pending | :countered | :declined | :expired) if party.day >= @today =>
      fresh(party)
    (:confirm, :approved) => Deal { ..deal, stage: :confirmed }
    (:withdraw, :pending | :countered | :approved | :confirmed) => Deal {
      ..deal,
      stage: :withdrawn,
      change: none,
    }
    (:amend(party), :approved | :confirmed) if min(party.day, deal.party.day) >= @today => Deal {
      ..deal,
      change: Change { party },
    }
    else => none
  }
}

pub fn Desk.first_allowing(self, move: Move) -> Int? {
  List.filled_by(@deals.size, at => at).find_where(at => @after(at, move) is not none)
}

// These three return whether the service should agree to it.

pub fn Desk.enter(edit self, party: Party) -> Bool {
  if party.day < @today { return false }
  @deals.push(fresh(party))
  true
}

pub fn Desk.make(edit self, at: Int, move: Move) -> Bool {
  @deals[at] = @after(at, move) else return false
  true
}

pub fn Desk.resize(edit self, capacity: Capacity) -> Bool {
  if beds_of(@held())[min(@today, 30)..].any(used => used > capacity) { return false }
  @inn.capacity = capacity
  for day in 1..@today { @inn.most_rooms[day] = max(@inn.most_rooms[day], capacity) }
  true
}

pub fn Desk.reforecast(edit self, take forecast: List<Guests>) {
  @inn.forecast = forecast
  @inn.close_doors(@held(), 1, @today - 1)
}

pub fn Desk.wait(edit self, days: Days) {
  for _ in 0..days { @end_day() }
}

fn Desk.end_day(edit self) {
  @inn.close_doors(@held(), @today, @today)
  @inn.most_rooms[@today] = @inn.capacity
  @today += 1
  for edit deal in @deals {
    if deal.stage is :pending | :countered | :approved and deal.ends <= @today {
      deal.stage = :expired
    }

    change = deal.change else continue
    own_day = change.counter?.party.day else change.party.day
    if deal.stage == :expired or min(own_day, deal.party.day) < @today { deal.change = none }
  }
}
