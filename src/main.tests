// The tests that call every route. The other tests of the running server are in scenes/, with a
// file for each subject, and start it by `with_server`.
import json
import server/access_test { Customer }
import server/request_search
import server/scenarios
import server/two_worlds
import ./samples { group, june }
import ./scenes/helpers {
  add_hotel, appoint, busy_week, counter, log_in, month_from, offer_body, open_hotel, Plan, sign_up,
  stating, step, suggested, with_terms,
}

with scenarios

pub fn with_server(scene: fn()) {
  scenarios.run(main, settings: ["ADMIN_NAME=root", "ADMIN_PASSWORD=root password"], scene)
}

// ## Every route
// These two find the routes by themselves, including any that's added later. If one of them can't
// make a request work, send that route one in the set-up.

// A customer here is a hotel, with a sister that one of its staff also works at. Its offers go
// through every step.
fn set_up_customer(name: Str) -> Customer {
  team = open_hotel(Plan.busy(name))
  spare = sign_up("{name}_spare")
  appoint(team.root, team.path, spare, :general_manager)
  sister = add_hotel(team.root, Plan { name: "{name} annex" })
  appoint(team.root, sister, team.general, :general_manager)
  _ = team.general.put("{sister}/forecast", json.encode(month_from(june(1), [busy_week(6)])))
  signed = team.enter(group(june(12), [4], rate: 150), "{name} wedding")
  _ = step(team.general, signed, "decline")
  _ = step(team.sales, signed, "revise", with_terms(group(june(12), [4], rate: 300)))
  _ = counter(team.revenue, signed, group(june(12), [4], rate: 700))
  _ = step(team.sales, signed, "accept")
  _ = step(team.sales, signed, "confirm")
  dropped = team.enter(group(june(12), [4], rate: 150), "{name} reunion")
  _ = step(team.general, dropped, "approve", stating(-2200))
  _ = step(team.sales, dropped, "withdraw")
  waiting = team.enter(group(june(12), [4], rate: 150), "{name} retreat")
  expect suggested(team.general.get("{waiting}/other_hotels")) == ["{name} annex 600.00"]
  _ = counter(team.revenue, waiting, group(june(12), [4], rate: 700))
  _ = step(team.revenue, waiting, "retract")
  _ = team.amend(signed, group(june(12), [5], rate: 700))
  _ = step(team.sales, signed, "drop_amendment")
  _ = team.amend(signed, group(june(12), [3], rate: 700))
  _ = team.held(june(11), 3)

  offer = "/hotels/:hotel/offers/:id"
  decisions = ["approve", "counter", "retract", "decline"].map(verb => "{offer}/{verb}").join(" ")
  Customer {
    people: [team.general, team.revenue, team.sales],
    staff: [team.root],
    staff_only: [
      "POST /hotels",
      "PATCH /hotels/:hotel",
      "/hotels/:hotel/staff/*",
      "PUT /priorities",
    ],
    refused: [
      (team.sales, "{offer}/approve"),
      (team.sales, "{offer}/counter"),
      (team.sales, "{offer}/retract"),
      (team.sales, "{offer}/decline"),
      (team.sales, "PUT /hotels/:hotel/forecast"),
      (team.revenue, "POST /hotels/:hotel/offers/* except {decisions}"),
      (team.general, "POST /hotels/:hotel/offers/* except {decisions}"),
    ],
    leavers: [(spare, team.root.new_request("DELETE", "{team.path}/staff/{name}_spare", ""))],
  }
}

test "each route keeps hotels apart, and refuses the wrong roles" {
  set_time_limit(5m)
  access_test.run(with_server, set_up_customer, [:shared_reply("GET /priorities")])
}

test "another hotel's staff can't tell that a hotel has a forecast, offers or holds" {
  set_time_limit(5m)
  two_worlds.run(with_server, worlds => {
    root = log_in("root")
    (playa, sierra) = (add_hotel(root, Plan {}), add_hotel(root, Plan { name: "Sierra" }))
    (sam, gil, ann) = (sign_up("sam"), sign_up("gil"), sign_up("ann"))
    appoint(root, playa, sam, :sales)
    appoint(root, playa, gil, :general_manager)
    appoint(root, sierra, ann, :sales)
    forecast = json.encode(month_from(june(1), [busy_week()]))
    body = offer_body(group(june(12), [7], rate: 150))
    approved = worlds.secretly(sam, [ann], () => {
      expect gil.put("{playa}/forecast", forecast).status() == 204
      id = sam.post("{playa}/offers", body).text_at("id")
      gil.post("{playa}/offers/{id}/approve", `{"revision":1,"min_profit":-3850}`)
    })

    // Her group has no room, so with a role at the other hotel she'd be told of it.
    expect root.patch(sierra, `{"capacity":0}`).status() == 200
    small = ann.post("{sierra}/offers", offer_body(group(june(12), [3], rate: 150))).text_at("id")
    expect suggested(ann.get("{sierra}/offers/{small}/other_hotels")) == []
    expect root.patch(sierra, `{"capacity":10}`).status() == 200

    expect ann.post("{sierra}/offers", body).status() == 201
    for hotel in [playa, sierra] {
      for verb in ["accept", "confirm", "drop_amendment"] {
        path = "{hotel}/offers/{approved.text_at("id")}/{verb}"
        expect ann.post(path, `{"revision":2}`).status() == 404
      }
    }

    worlds.also_get([sierra, playa].map(hotel => "{hotel}/nights?from=2027-06-11&count=3"))
  })
}

// This sends thousands of generated requests, and fails if one breaks a rule in rules.stet, causes
// a panic or gets a 500.
test "no sequence of requests breaks a rule" (seed: request_search.Seed) {
  request_search.run(with_server, seed, set_up_customer)
}
