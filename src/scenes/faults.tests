// No rooms are lost or given out twice when requests race, the clock is set back or the disk fails.
import tasks
import server/scenarios { day, wait }
import ../main { with_server }
import ../samples { group, june }
import ./helpers {
  approve_once, counter, offer_body, one_night, open_hotel, Plan, restart, standing, step,
}

with scenarios

test "an expired hold doesn't come back if the clock is set back after its rooms were given away" {
  with_server(() => {
    team = open_hotel()
    (first, second) =
      (team.enter(group(june(12), [7], rate: 80)), team.enter(group(june(12), [6], rate: 80)))
    _ = step(team.revenue, first, "approve")
    wait(7 * day)
    expect step(team.revenue, second, "approve").status() == 200
    scenarios.move_clock(-2 * day)
    expect team.sales.get(first).text_at("status") == "expired"
    expect team.held(june(11), 3) == [0, 6, 0]
  })
}

test "an approval, an accepted counter and a smaller hotel can't all have the same rooms" {
  with_server(() => {
    team = open_hotel()
    (first, second) =
      (team.enter(group(june(12), [6], rate: 80)), team.enter(group(june(12), [6], rate: 80)))
    _ = counter(team.revenue, second, group(june(12), [6], rate: 90))
    statuses = simulate(only: [], () => tasks.map_index(3, i => match i {
      0 => team.general.post("{first}/approve", `{"revision":1}`).status()
      1 => team.sales.post("{second}/accept", `{"revision":2}`).status()
      else => team.root.patch(team.path, `{"capacity":5}`).status()
    }))

    expect statuses.sorted() == [200, 409, 409]
  })
}

test "of a retraction and an acceptance at once, just one is done, and it outlasts any fault" {
  set_time_limit(5m)
  with_server(() => {
    team = open_hotel()
    offer = team.enter(group(june(12), [6], rate: 80))
    expect counter(team.revenue, offer, group(june(12), [4], rate: 90)).status() == 200
    send = [(team.revenue, "retract"), (team.sales, "accept")]
    replies =
      simulate(() => tasks.map(send, ((by, verb)) => by.post("{offer}/{verb}", `{"revision":2}`)))
    if replies[0].end is :status(200) { expect team.listed("status=pending") == ["Wedding"] }
    if replies[1].end is :status(200) { expect team.listed("status=approved") == ["Wedding"] }

    // Both try again, in case neither got through.
    for (by, verb) in send { _ = by.post("{offer}/{verb}", `{"revision":2}`) }
    after = team.sales.get(offer)
    expect after.int_at("revision") == 3
    expect team.held(june(11), 3)
      == [0, if after.text_at("status") == "approved" { 4 } else { 0 }, 0]
  })
}

test "of two amendments and an offer that want the same spare rooms at once, just one gets them" {
  with_server(() => {
    team = open_hotel()
    offers = [3, 3, 4].map(rooms => team.enter(group(june(12), [rooms], rate: 80)))
    for offer in offers[..2] {
      expect step(team.revenue, offer, "approve").status() == 200
      expect team.amend(offer, group(june(12), [7], rate: 80)).status() == 200
    }

    expect counter(team.revenue, offers[1], group(june(12), [7], rate: 90)).status() == 200
    statuses = simulate(only: [], () => tasks.map_index(3, i => match i {
      0 => team.general.post("{offers[0]}/approve", `{"revision":3}`).status()
      1 => team.sales.post("{offers[1]}/accept", `{"revision":4}`).status()
      else => team.revenue.post("{offers[2]}/approve", `{"revision":1}`).status()
    }))

    expect statuses.sorted() == [200, 409, 409] and team.held(june(11), 3) == [0, 10, 0]
  })
}

test "if an amendment is approved and dropped at once, a group has one set of rooms after any fault" {
  set_time_limit(5m)
  with_server(() => {
    team = open_hotel()
    offer = team.enter(group(june(11), [6], rate: 80))
    expect step(team.revenue, offer, "approve").status() == 200
    expect team.amend(offer, group(june(13), [4], rate: 80)).status() == 200
    (kept, moved) = ([6, 0, 0], [0, 0, 4])
    send = [(team.revenue, "approve"), (team.sales, "drop_amendment")]
    replies =
      simulate(() => tasks.map(send, ((by, verb)) => by.post("{offer}/{verb}", `{"revision":3}`)))
    if replies[0].end is :status(200) { expect team.held(june(11), 3) == moved }
    if replies[1].end is :status(200) { expect team.held(june(11), 3) == kept }

    // Both try again, in case neither got through.
    for (by, verb) in send { _ = by.post("{offer}/{verb}", `{"revision":3}`) }
    after = team.sales.get(offer)
    expect standing(after) == "approved 4" and not after.contains("amendment")
    expect team.held(june(11), 3)
      == if after.text_at("terms.arrival") == "2027-06-13" { moved } else { kept }
  })
}

// This runs many times, with a crash, a power loss or a disk fault at each write in turn.
test "whatever fails, an acknowledged approval is kept and no night is oversold" {
  set_time_limit(5m)
  with_server(() => {
    team = open_hotel()
    offers = List.filled_by(3, _ => team.enter(group(june(12), [4], rate: 80)))
    replies = simulate(() => tasks.map_index(3, i => approve_once(team.revenue, offers[i])))
    for i, reply in replies {
      if reply.end is :status(200) {
        expect team.sales.get(offers[i]).text_at("status") == "approved"
      }
    }

    // A manager who got no reply tries again.
    expect offers.map(offer => approve_once(team.revenue, offer).status()).sorted()
      == [200, 200, 409]
    expect team.held(june(11), 3) == [0, 8, 0]
  })
}

test "an offer that's sent again with its idempotency key is entered once, even after a restart" {
  with_server(() => {
    team = open_hotel(Plan.resort())
    sam = team.sales.with_header("idempotency-key", "wedding")
    first = sam.post("{team.path}/offers", offer_body(one_night()))
    restart()
    again = sam.post("{team.path}/offers", offer_body(one_night()))
    expect first.status() == 201 and again.status() == 201 and again.body == first.body
    expect team.listed("") == ["Wedding"]
  })
}
