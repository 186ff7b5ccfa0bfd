// The stored data, and the rules that every change to it has to follow.
import server/saved_state { Tx }
import server/store
import ./forecast { Forecast }
import ./hotel { Hotel, Role }
import ./offer { Offer }
import ./priorities { Priorities }

// The account role of the chain's administrator. Every other account has role 0.
pub const administrator = 1

pub data StaffIndexes { account: store.Index<Text> }

pub StaffIndexes is store.Indexes<(Text, Text), Role> {
  fn add_keys(edit self, key: (Text, Text), _role: Role) { @account.add(key.1) }
}

pub type State {
  pub priorities: Priorities = Priorities.initial(),
  pub hotels: store.Table<Text, Hotel> = store.Table(),

  // By hotel and account.
  pub staff: store.Table<(Text, Text), Role, store.InMemory, StaffIndexes> = store.Table(),
  pub forecasts: store.Table<Text, Forecast> = store.Table(),    // by hotel
  pub offers: store.Table<(Text, Text), Offer> = store.Table(),  // by hotel and id
}

pub State is store.Tables

pub const database = saved_state.Database<State>.new()

pub State is saved_state.Stored {
  keeps_members = true

  // This runs after every change, whichever route made it. If a rule is broken, nothing is saved.
  fn rules(before: State, after: State, edit tx: Tx) {
    // A new table won't compile until it's listed here.
    State { priorities, hotels, staff, forecasts, offers } = after

    is_administrator = tx.role >= administrator
    by_administrator = hotels.all_changes(before.hotels, (_, _, _) => is_administrator)
      and staff.all_changes(before.staff, (_, _, _) => is_administrator)
    tx.guard_rule("only the administrator changes a hotel or its staff", by_administrator)

    tx.guard_rule(
      "only the administrator sets priorities",
      is_administrator or priorities == before.priorities,
    )

    by_manager = forecasts.all_changes(before.forecasts, (hotel_id, _, _) => {
      before.staff.get((hotel_id, tx.user_id)) is some(:revenue_manager | :general_manager)
    })

    tx.guard_rule("only a hotel's managers change its forecast", by_manager)

    by_staff = offers.all_changes(before.offers, ((hotel_id, _), _, _) => {
      before.staff.has((hotel_id, tx.user_id))
    })

    tx.guard_rule("only a hotel's staff change its offers", by_staff)
  }
}
