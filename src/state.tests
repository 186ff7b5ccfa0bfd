// These tests break each rule in `State.rules` on purpose. The routes never do, so nothing else
// would notice if a rule were weakened or removed.
import ./samples { group, june, pending, resort }

// Sam sells for Playa, Rita is its revenue manager and Gil is its general manager.
fn staffed() -> State {
  var state = State {}
  state.hotels.put("playa", resort)
  state.staff.put(("playa", "sam"), :sales)
  state.staff.put(("playa", "rita"), :revenue_manager)
  state.staff.put(("playa", "gil"), :general_manager)
  state
}

// Returns whether the rules let this user make the edit. "root" is the administrator.
fn allows(before: State, user_id: Str, make_edit: fn(edit State)) -> Bool {
  role = if user_id == "root" { administrator } else { 0 }
  var after = copy before, tx = saved_state.fake_tx(user_id, Moment.epoch(), role)
  make_edit(edit after)
  saved_state.run_rules(before, after, edit tx)
  tx.broken_rule is none
}

test "only the administrator changes a hotel or its staff" {
  user = each("root", "gil", "sam", "")
  is_root = user == "root"
  expect allows(staffed(), user, state => state.hotels.put("other", resort)) == is_root
  expect allows(staffed(), user, state => state.staff.remove(("playa", "rita"))) == is_root
  expect allows(staffed(), user, state => state.staff.put(("playa", "sam"), :general_manager))
    == is_root
}

test "only a hotel's managers change its forecast" {
  user = each("root", "gil", "rita", "sam", "")
  empty = Forecast { first_night: june(1), last_night: june(30), stays: [] }
  is_manager = user == "gil" or user == "rita"
  expect allows(staffed(), user, state => state.forecasts.put("playa", empty)) == is_manager
  expect not allows(staffed(), user, state => state.forecasts.put("other", empty))
}

test "only the administrator sets priorities" {
  user = each("root", "gil", "rita", "")
  expect allows(staffed(), user, state => state.priorities.segments = ["direct"])
    == (user == "root")
}

test "only a hotel's staff change its offers" {
  user = each("root", "sam", "ann", "")
  offer = pending(group(12, [4], rate: 150))
  expect allows(staffed(), user, state => state.offers.put(("playa", "a"), offer))
    == (user == "sam")
  expect not allows(staffed(), user, state => state.offers.put(("other", "a"), offer))
}
