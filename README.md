# Hotel Group Rate Review

An HTTP service that sends discounted group bookings for approval according to the ordinary stays
that they would displace, including nights outside the group's visit.

Sales staff enter a group's rooms, rates and catering. The service allocates the hotel's forecast with
and without the group, and reports the displaced income, a break-even rate and better nearby dates.
Revenue managers approve or counter, and a deal that loses money goes to the general manager.
NOTES.md has the open questions and the finer rules.

## Running it

    stet build
    ADMIN_NAME=root ADMIN_PASSWORD='a long password' tmp/main

It listens on `HOST` and `PORT` (127.0.0.1:8080), and keeps its data in `DATA` (data/). In another
shell, set up a resort with a forecast, and offer a wedding party 40 of its rooms on a Saturday:

```sh
api() { curl -s "127.0.0.1:8080$3" -X "$2" -H "Authorization: Bearer $1" ${4:+--json "$4"}; }
field() { python3 -c "import json, sys; print(json.load(sys.stdin)['$1'])"; }
token() { curl -s "127.0.0.1:8080/$1" -d "name=$2&password=a+long+password" | field token; }
root=$(token login root) sam=$(token join sam) rita=$(token join rita)

hotel=/hotels/$(api $root POST /hotels '{"name": "Playa", "currency": "MXN",
  "time_zone": "America/Cancun", "capacity": 100, "room_cost": 400}' | field id)
api $root PUT $hotel/staff/sam '{"role": "sales"}'
api $root PUT $hotel/staff/rita '{"role": "revenue_manager"}'
api $root PUT /priorities '{"segments": ["loyalty", "direct"], "within_segment": "stay_income"}'
api $rita PUT $hotel/forecast '{"first_night": "2035-06-01", "last_night": "2035-06-30", "stays": [
  {"segment": "direct", "arrival": "2035-06-13", "nights": 7, "rooms": 70, "rate": 3000}]}'

offer=$hotel/offers/$(api $sam POST $hotel/offers '{"group": "Ortiz wedding", "terms": {
  "arrival": "2035-06-16", "nights": [{"rooms": 40, "rate": 2000}],
  "catering": [{"item": "Banquet", "income": 150000, "cost": 90000}]}}' | field id)
api $rita GET $offer
```

Ten guests would lose their week, so `displaced_income` is 210,000, `profit` is -58,000 and the offer
`goes_to` the general manager. Rita counters at the `break_even_rate`, and Sam accepts, which holds
the rooms:

```sh
api $rita POST $offer/counter '{"revision": 1, "terms": {
  "arrival": "2035-06-16", "nights": [{"rooms": 40, "rate": 3450}],
  "catering": [{"item": "Banquet", "income": 150000, "cost": 90000}]}}'
api $sam POST $offer/accept '{"revision": 2}'
```

## Routes
Bodies are JSON, and amounts have two decimal places. An error has an `error` code and a `message`.
A write that repeats its `idempotency-key` header isn't done twice. A list takes `limit`, and its last
page's `next` as `from`. Below, H is `/hotels/:hotel`, and a manager is a revenue or general manager.

| Route | Who | What |
|-|-|-|
| `POST /join`, `/login`, `/logout` | anyone | `name` and `password` get a bearer `token` |
| `POST /hotels`, `PATCH H` | administrator | `name`, `capacity` and `room_cost` (per occupied night) can change |
| `GET H/staff`, `PUT` or `DELETE H/staff/:name` | administrator | `role` is `sales`, `revenue_manager` or `general_manager` |
| `PUT /priorities` | administrator | `segments` in order, and `within_segment`: `stay_income`, `nightly_rate` or `length_of_stay` |
| `GET /hotels`, `H`, `/priorities` | administrator, staff | |
| `PUT H/forecast` | manager | Replaces the whole forecast |
| `GET H/forecast`, `H/nights?from=DATE&count=N` | staff | The forecast, and each night's held and free rooms |
| `POST H/offers` | sales | `group` and `terms` |
| `GET H/offers?status=…&goes_to=…` | staff | The offers, or a manager's queue |
| `GET H/offers/:id` | staff | The offer, with an `evaluation` as of now if it's pending or countered |

Each step is `POST H/offers/:id/STEP`, with the `revision` that its sender last saw.

| Step | Who | From | To | Other fields |
|-|-|-|-|-|
| `approve` | manager | pending | approved | optional `expires_at` and `min_profit` |
| `counter` | manager | pending | countered | `terms`, optional `note` |
| `decline` | manager | pending | declined | optional `note` |
| `accept` | sales | countered | approved, or pending | |
| `revise` | sales | pending, countered, declined, expired | pending | `terms` |
| `confirm` | sales | approved | confirmed | |
| `withdraw` | sales | pending, countered, approved, confirmed | withdrawn | |

An evaluation lists the `displaced` stays, each with its `nights_outside_visit`, and the
`replacements` that get the nights they leave. `displaced_income` is the difference between the two, and
`profit` is `room_income + catering_income - costs - displaced_income + costs_saved`.

## What's proved, checked and tested
**Proved**
- Allocating a ranked list of stays oversells no night. A stay has its rooms on all of its nights, and
  is turned away only if one of them is full before any later stay is served.
- Given two allocations, the displaced income is exactly the difference in what their stays pay over
  all their nights, so no stay is counted twice or in part.
- Given a deal's other figures, its break-even rate is the lowest, to the cent, that loses nothing.
- An approval, or an accepted counter, takes rooms only if they fit on every night beside the holds that
  it was shown, and only on the general manager's authority if the profit is then negative.

**Checked on every write,** which is refused otherwise: groups never hold more rooms than the hotel
has, a hold stays until it expires or is withdrawn, an approval that records a loss is the general
manager's, and only a hotel's staff change its offers and forecast.

**Only tested:** ranking stays, setting up the two allocations, and a deal's income, costs and profit
(all but catering against a plain model that books one guest at a time); finding the holds, and so
evaluating pending offers again; nearby dates; expiry; who may see what; and races, crashes and disk faults.
