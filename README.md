# Hotel Group Rate Review

This HTTP service helps a hotel chain decide whether a discounted group booking is worth taking. A
wedding that fills a resort on Saturday may also shut out guests who would have stayed all week, so the
service charges each group for all the nights of the ordinary stays that it would displace.

Sales staff enter a group's rooms, rates and catering as an *offer*. The service gives out the hotel's
rooms to its forecast guests with and without the group, and reports the displaced income, a break-even
rate, better dates and better sister hotels. A revenue manager approves or counters the offer, and one
that loses money goes to the general manager. An approved offer *holds* its rooms until it expires, or
for good once sales confirm it. NOTES.md has the finer rules and the known limits.

## Running it
Build the server, and start it with a name and a password for the chain's administrator:

    stet build
    ADMIN_NAME=root ADMIN_PASSWORD='a long password' tmp/main

It listens on `HOST` and `PORT` (127.0.0.1:8080), and keeps its data in `DATA` (data/). In another
shell, with curl and Python, set up a resort with a forecast, and offer a wedding party 40 of its rooms
on a Saturday:

```sh
api() { curl -s "127.0.0.1:8080$3" -X "$2" -H "Authorization: Bearer $1" ${4:+--json "$4"}; }
field() { python3 -c "import json, sys; print(json.load(sys.stdin)['$1'])"; }
token() { curl -s "127.0.0.1:8080/$1" -d "name=$2&password=a+long+password" | field token; }
root=$(token login root) sam=$(token join sam) rita=$(token join rita)

hotel=/hotels/$(api $root POST /hotels '{"name": "Playa", "currency": "MXN",
  "time_zone": "America/Cancun", "capacity": 100, "room_cost": 400}' | field id)
api $root PUT $hotel/staff/sam '{"role": "sales"}'
api $root PUT $hotel/staff/rita '{"role": "revenue_manager"}'
api $root PUT /priorities '{"segments": ["loyalty", "direct"], "within_segment": "stay_income"}'
api $rita PUT $hotel/forecast '{"first_night": "2035-06-01", "last_night": "2035-06-30", "stays": [
  {"segment": "direct", "arrival": "2035-06-13", "nights": 7, "rooms": 70, "rate": 3000}]}'

offer=$hotel/offers/$(api $sam POST $hotel/offers '{"group": "Ortiz wedding", "terms": {
  "arrival": "2035-06-16", "nights": [{"rooms": 40, "rate": 2000}],
  "catering": [{"item": "Banquet", "income": 150000, "cost": 90000}]}}' | field id)
api $rita GET $offer
```

Ten guests would lose their week, so `displaced_income` is 210,000, `profit` is -58,000 and the offer
`goes_to` the general manager. Rita counters at the `break_even_rate`, and Sam accepts, which holds
the rooms:

```sh
api $rita POST $offer/counter '{"revision": 1, "terms": {
  "arrival": "2035-06-16", "nights": [{"rooms": 40, "rate": 3450}],
  "catering": [{"item": "Banquet", "income": 150000, "cost": 90000}]}}'
api $sam POST $offer/accept '{"revision": 2}'
```

## Routes
Bodies are JSON, and amounts have two decimal places. An error has an `error` code and a `message`.
A write that repeats its `idempotency-key` header isn't done twice. A list takes `limit`, and its last
page's `next` as `from`. Below, H is `/hotels/:hotel`, and a manager is a revenue or general manager.

| Route | Who | What |
|-|-|-|
| `POST /join`, `/login`, `/logout` | anyone | `name` and `password` get a bearer `token` |
| `POST /hotels`, `PATCH H` | administrator | `name`, `capacity` and `room_cost` (per occupied night) can change |
| `GET H/staff`, `PUT` or `DELETE H/staff/:name` | administrator | `role` is `sales`, `revenue_manager` or `general_manager` |
| `PUT /priorities` | administrator | `segments` in order, and `within_segment`: `stay_income`, `nightly_rate` or `length_of_stay` |
| `GET /hotels`, `H`, `/priorities` | administrator, staff | |
| `PUT H/forecast` | manager | Replaces the whole forecast. For days that are over, list only the guests who came |
| `GET H/forecast`, `H/nights?from=DATE&count=N` | staff | The forecast, and each night's held and free rooms |
| `POST H/offers` | sales | `group` and `terms` |
| `GET H/offers?status=…&goes_to=…` | staff | The offers, or a manager's queue. A pending offer or `amendment` has its `figures` and `nights_without_forecast` |
| `GET H/offers/:id` | staff | The offer, with an `evaluation` as of now if it's pending or countered, and any `amendment` |
| `GET H/offers/:id/other_hotels` | staff | Up to five `hotels` where a pending offer would make more profit, best first, each with its `id`, `name` and `figures`. Only hotels where the caller has a role are suggested |

Each step is `POST H/offers/:id/STEP`, with the `revision` that its sender last saw.

| Step | Who | From | To | Other fields |
|-|-|-|-|-|
| `approve` | manager | pending | approved | optional `expires_at` and `min_profit` |
| `counter` | manager | pending | countered | `terms`, optional `note` and `min_profit` |
| `retract` | the manager who countered, or a general manager | countered | pending, or expired | |
| `decline` | manager | pending | declined | optional `note` |
| `accept` | sales | countered | approved, or pending | |
| `revise` | sales | pending, countered, declined, expired | pending | `terms` |
| `confirm` | sales | approved | confirmed | |
| `withdraw` | sales | pending, countered, approved, confirmed | withdrawn | |
| `amend` | sales | approved, confirmed | the same, with a pending amendment | `terms` |
| `drop_amendment` | sales | any with an amendment | the same, without it | |

An amendment changes a group without giving up its rooms. The offer keeps its terms, approval, expiry and
rooms, and the first five steps act on its `amendment`, and go by that one's status. Once it's approved,
its terms and a new approval replace the offer's. It has a `status` (pending, countered or declined),
`terms`, and an `evaluation`, `counter` or `refusal` as an offer does. It's evaluated as a whole deal, as if
the offer held no rooms, and `current_profit` is what the held terms make, evaluated in the same way.

An evaluation lists the `displaced` stays, each with its `nights_outside_visit`, and the
`replacements` that get the nights they leave. `displaced_income` is the difference between the two, and
`profit` is `room_income + catering_income - costs - displaced_income + costs_saved`.

An approval goes by the figures at that moment, which may have changed since the manager read them even
though the `revision` hasn't. To have it refused if they're worse, with 409 `profit_changed`, send the
profit that was shown as `min_profit`. A loss has to be stated that way. Without `min_profit` it gets 409
`loss_not_stated`, whose message gives the present profit. The same goes for a counter, by the profit of its
own terms.

### Days that are over
When a day ends at the hotel, each forecast entry that arrives that day is settled with the rooms that it had
in the day's last moment. Guests who had none have gone elsewhere, so no later approval, expiry, amendment or
change of size or priorities lets them in. Those who came can still be displaced, with all their nights. For
them, a past night has the most rooms that the hotel has had since it ended.

The service can't know who really came. So saving a forecast, even the same one, settles its past arrivals
afresh by the allocation at that moment. That can let in guests who were turned away, and hide a loss.
**Managers should list only the guests who came, for days that are over.**

## What's proved and what's only tested
`stet prove` proves the claims in the code for every input, and `stet test --scripts` runs the tests. The
proofs cover requests that don't panic. They trust the store, sign-in and the time zone library, and take
the forecast as given. A loss here is what one deal's figures show, so groups can still lose money together,
as NOTES.md's known limits explain. The rules below have the numbers that they have in NOTES.md.

1. **A displaced stay counts once.** It's proved that a forecast's entry is listed at most once, with the
   rooms that changed hands and all its nights. It's also proved that the incomes, costs and profit are
   exactly what the terms and the two allocations give, and that the break-even rate is the lowest that
   loses nothing.
2. **Stays get rooms in order of priority.** It's proved that the forecast's stays are served in the chain's
   order, for all their nights or none, and never in a room that's taken. A stay is turned away only if one
   of its nights is full at its turn, or by rule 10.
3. **Groups never hold more rooms than the hotel has.** It's proved that no route gives out rooms that the
   hotel doesn't have, or shrinks it below its holds from tonight on, and that no step changes another
   group's hold. The `held` rooms in the list of nights are proved right, and the `free` ones are only
   tested.
4. **An approved offer keeps its rooms.** It's proved for every route that a hold only changes when it
   expires, sales confirm or withdraw it, or its amendment is approved, and that an amended hold has just
   the amendment's terms or its accepted counter's. The expiry that an approval sets is proved too. When an
   amendment lapses, and its status and terms after a decision that doesn't approve it, are only tested.
5. **Only a general manager approves a loss, and no more than they stated.** It's proved for every route
   that an approval is in a manager's name, a general manager's if it shows a loss, and that an accepted
   counter loses no more than when it was made. It's proved that `approve` and `counter` record at least
   their `min_profit`, and no loss without one. That leaves out counters from before losses had to be stated.
6. **A decision goes by the figures of that moment.** It's proved for every route that an approval records
   the figures that the stored forecast and all the other groups' holds give. It's proved that reading a
   pending offer or amendment shows those figures, and names the general manager just when they show a loss.
   That a list or a step's reply shows the same, and which offers are in a list or a queue, are only tested.
7. **Only a hotel's staff see or change its offers and forecast.** It's proved for every route that only its
   staff change its offers, apart from saving an expiry or a lapse, and only its managers its forecast. It's
   proved that they make no difference to what an outsider gets from reading a forecast, the nights or an
   offer, asking for other hotels, entering an offer or taking a step. That trusts each handler to pass its
   real caller, and says nothing of timing. For lists, other routes, new ids and the quota's refusal,
   privacy is only tested.
8. **A retracted counter can't be accepted.** It's proved that only its author or a general manager retracts
   it, which removes it and changes no hold. It's proved that each step needs the offer's present revision
   and raises it, so an `accept` can't get another counter than the one that was seen.
9. **A suggested hotel has room, and true figures.** Both are proved, and it's proved that the suggestions
   are the best five that qualify, in order. The compiler checks that asking saves nothing. How ties are
   broken, and that no hotel comes twice, are only tested.
10. **Days that are over stay as they were.** It's proved for every route that a change to a hotel, its
    offers or the priorities also saves who came, and lowers no past night's rooms. It's proved that a
    settled entry asks for just the rooms that it came with and replaces no other, and that only a manager's
    change that leaves the offers alone can settle it afresh. It's only tested that just saving a forecast
    does so, that a day is settled by the holds of the right moment, and that it stays the same from its end
    until it's saved.

Three more things are proved. Only the administrator changes hotels, staff and priorities. Each step's own
rule accepts and refuses the offers that it should, and leaves the right status and terms. A suggested date
is within 14 days, isn't past, has room, and makes more profit if the offer has room on its own dates.

The server also checks every write, and saves nothing if it breaks a rule on capacity, holds, who may approve
or who may change what. It checks the quota of offers in the same way, but that isn't proved.

Everything else is only tested. That includes whether a request reaches the right step with the fields that
were sent, the refusals' codes and order, the choice of the best five dates, which nights a forecast covers,
large hotels, races, crashes and disk faults. The tests also compare the running server with a plain model
that books one guest at a time, and call every route as every kind of caller.
