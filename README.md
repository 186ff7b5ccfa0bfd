# Hotel Group Rate Review

An HTTP service that sends discounted group bookings for approval according to the ordinary stays
that they would displace, including nights outside the group's visit.

Sales staff enter a group's rooms, rates and catering. The service allocates the hotel's forecast with
and without the group, and reports the displaced income, a break-even rate and better nearby dates.
It can also suggest sister hotels for the same dates. Revenue managers approve or counter, and a deal
that loses money goes to the general manager. NOTES.md has the finer rules and the known limits.

## Running it

    stet build
    ADMIN_NAME=root ADMIN_PASSWORD='a long password' tmp/main

It listens on `HOST` and `PORT` (127.0.0.1:8080), and keeps its data in `DATA` (data/). In another
shell, set up a resort with a forecast, and offer a wedding party 40 of its rooms on a Saturday:

```sh
api() { curl -s "127.0.0.1:8080$3" -X "$2" -H "Authorization: Bearer $1" ${4:+--json "$4"}; }
field() { python3 -c "import json, sys; print(json.load(sys.stdin)['$1'])"; }
token() { curl -s "127.0.0.1:8080/$1" -d "name=$2&password=a+long+password" | field token; }
root=$(token login root) sam=$(token join sam) rita=$(token join rita)

hotel=/hotels/$(api $root POST /hotels '{"name": "Playa", "currency": "MXN",
  "time_zone": "America/Cancun", "capacity": 100, "room_cost": 400}' | field id)
api $root PUT $hotel/staff/sam '{"role": "sales"}'
api $root PUT $hotel/staff/rita '{"role": "revenue_manager"}'
api $root PUT /priorities '{"segments": ["loyalty", "direct"], "within_segment": "stay_income"}'
api $rita PUT $hotel/forecast '{"first_night": "2035-06-01", "last_night": "2035-06-30", "stays": [
  {"segment": "direct", "arrival": "2035-06-13", "nights": 7, "rooms": 70, "rate": 3000}]}'

offer=$hotel/offers/$(api $sam POST $hotel/offers '{"group": "Ortiz wedding", "terms": {
  "arrival": "2035-06-16", "nights": [{"rooms": 40, "rate": 2000}],
  "catering": [{"item": "Banquet", "income": 150000, "cost": 90000}]}}' | field id)
api $rita GET $offer
```

Ten guests would lose their week, so `displaced_income` is 210,000, `profit` is -58,000 and the offer
`goes_to` the general manager. Rita counters at the `break_even_rate`, and Sam accepts, which holds
the rooms:

```sh
api $rita POST $offer/counter '{"revision": 1, "terms": {
  "arrival": "2035-06-16", "nights": [{"rooms": 40, "rate": 3450}],
  "catering": [{"item": "Banquet", "income": 150000, "cost": 90000}]}}'
api $sam POST $offer/accept '{"revision": 2}'
```

## Routes
Bodies are JSON, and amounts have two decimal places. An error has an `error` code and a `message`.
A write that repeats its `idempotency-key` header isn't done twice. A list takes `limit`, and its last
page's `next` as `from`. Below, H is `/hotels/:hotel`, and a manager is a revenue or general manager.

| Route | Who | What |
|-|-|-|
| `POST /join`, `/login`, `/logout` | anyone | `name` and `password` get a bearer `token` |
| `POST /hotels`, `PATCH H` | administrator | `name`, `capacity` and `room_cost` (per occupied night) can change |
| `GET H/staff`, `PUT` or `DELETE H/staff/:name` | administrator | `role` is `sales`, `revenue_manager` or `general_manager` |
| `PUT /priorities` | administrator | `segments` in order, and `within_segment`: `stay_income`, `nightly_rate` or `length_of_stay` |
| `GET /hotels`, `H`, `/priorities` | administrator, staff | |
| `PUT H/forecast` | manager | Replaces the whole forecast. For days that are over, list only the guests who came |
| `GET H/forecast`, `H/nights?from=DATE&count=N` | staff | The forecast, and each night's held and free rooms |
| `POST H/offers` | sales | `group` and `terms` |
| `GET H/offers?status=…&goes_to=…` | staff | The offers, or a manager's queue. A pending offer or `amendment` has its `figures` and `nights_without_forecast` |
| `GET H/offers/:id` | staff | The offer, with an `evaluation` as of now if it's pending or countered, and any `amendment` |
| `GET H/offers/:id/other_hotels` | staff | Up to five `hotels` where a pending offer would make more profit, best first, each with its `id`, `name` and `figures`. Only hotels where the caller has a role are suggested |

Each step is `POST H/offers/:id/STEP`, with the `revision` that its sender last saw.

| Step | Who | From | To | Other fields |
|-|-|-|-|-|
| `approve` | manager | pending | approved | optional `expires_at` and `min_profit` |
| `counter` | manager | pending | countered | `terms`, optional `note` and `min_profit` |
| `retract` | the manager who countered, or a general manager | countered | pending, or expired | |
| `decline` | manager | pending | declined | optional `note` |
| `accept` | sales | countered | approved, or pending | |
| `revise` | sales | pending, countered, declined, expired | pending | `terms` |
| `confirm` | sales | approved | confirmed | |
| `withdraw` | sales | pending, countered, approved, confirmed | withdrawn | |
| `amend` | sales | approved, confirmed | the same, with a pending amendment | `terms` |
| `drop_amendment` | sales | any with an amendment | the same, without it | |

An amendment changes a group without giving up its rooms. The offer keeps its terms, approval, expiry and
rooms, and the first five steps act on its `amendment`, and go by that one's status. Once it's approved,
its terms and a new approval replace the offer's. It has a `status` (pending, countered or declined),
`terms`, and an `evaluation`, `counter` or `refusal` as an offer does. It's evaluated as a whole deal, as if
the offer held no rooms, and `current_profit` is what the held terms make, evaluated in the same way.

An evaluation lists the `displaced` stays, each with its `nights_outside_visit`, and the
`replacements` that get the nights they leave. `displaced_income` is the difference between the two, and
`profit` is `room_income + catering_income - costs - displaced_income + costs_saved`.

An approval goes by the figures at that moment, which may have changed since the manager read them even
though the `revision` hasn't. To have it refused if they're worse, with 409 `profit_changed`, send the
profit that was shown as `min_profit`. A loss has to be stated that way. Without `min_profit` it gets 409
`loss_not_stated`, whose message gives the present profit. The same goes for a counter, by the profit of its
own terms.

### Days that are over
When a day ends at the hotel, each forecast entry that arrives that day is settled with the rooms that it had
in the day's last moment. Guests who had none have gone elsewhere, so no later approval, expiry, amendment or
change of size or priorities lets them in. Those who came can still be displaced, with all their nights. For
them, a past night has the most rooms that the hotel has had since it ended.

The service can't know who really came. So saving a forecast, even the same one, settles its past arrivals
afresh by the allocation at that moment. That can let in guests who were turned away, and hide a loss.
**Managers should list only the guests who came, for days that are over.**

## What's proved, checked and tested
The proofs cover requests that don't panic. They trust the store's tables and indexes, sign-in, and the
time zone library, which says which night it is and when a day ends at the hotel. They take the forecast
as given, and any of the hotel's managers can replace it.

A profit or a loss below is what one deal's figures show, beside the other holds at that moment. So groups
can lose money together though none shows a loss. NOTES.md's known limits have examples.

**Proved about the figures**
- A hotel's stays are just those of its stored forecast, ranked in the chain's order. Each entry whose day of
  arrival is over is settled, and asks for just the rooms that it came with. That it's settled by the holds of
  its day's last moment, or of the moment that the forecast was saved, is only tested.
- They're allocated twice around the same holds, with the group and without. Those holds are all of the
  hotel's confirmed and unexpired approved offers, and no others, so the figures follow every approval.
  For an amendment, its counter, its better dates and its `current_profit`, they're the same less the
  offer's own hold, so the group counts once.
- Neither allocation gives a guest a room that's taken. A stay has its rooms on all of its nights, and
  is turned away only if one of them is full before any later stay is served. The exception is a stay
  whose day of arrival is over, which never has more rooms with the group than without.
- A forecast's entry is listed at most once, as displaced or as a replacement, with the rooms that
  changed hands and all its nights.
- The incomes, costs, costs saved and profit are exactly what the terms and the two allocations give.
  The break-even rate is the lowest, to the cent, that loses nothing.
- Reading a pending offer or amendment shows the figures that approving it then would record, and it goes
  to the general manager just when they show a loss. That a list, or the reply to a step, shows the same
  evaluation is only tested.
- The rooms shown as `held` on a night are those of the hotel's holds. An amendment holds none.
- A suggested date is within 14 days, isn't past and has room. It makes more profit, if the offer has room
  on its own dates. That the best five are chosen is only tested.

**Proved about suggested hotels**
- Any of a hotel's staff can ask about its pending offers. Other callers and other offers are refused.
- A suggested hotel is another one where the caller has a role. It has the same currency, the day of arrival
  isn't over there, and it has room for the group beside all its holds.
- Its figures are those that entering the same terms there would show. It makes more profit than the
  offer's own hotel, if that has room.
- There are five at most, with the most profitable first. A hotel that qualifies is only left out for five
  that make at least as much. How ties are broken, and that no hotel comes twice, are only tested.
- Asking changes no offer and holds no rooms, since the compiler checks that its route saves nothing.

**Proved about every change that any route saves**
- If it gives out rooms on a night, the hotel has all the rooms that groups then hold on that night. A
  hotel only shrinks to a size that covers its holds from tonight on.
- An approval records the figures that the stored forecast and the other groups' holds gave its terms,
  whether it's of an offer or an amendment. It's in the name of one of the hotel's managers, and of its
  general manager if they show a loss.
- An accepted counter that's approved loses no more than it did when it was made.
- A hold keeps its rooms and its terms until it expires, unless sales withdraw it or its amendment is
  approved. Then it holds the rooms of just that amendment's terms, or its accepted counter's.
- Only a hotel's staff change its offers, apart from saving an expiry or a lapse, and only its managers
  its forecast. Only the administrator changes hotels, staff and priorities.

These are also **checked on every write,** except that the recorded figures aren't worked out again.
The quota of offers is checked on every write, and isn't proved.

**Proved about days that are over,** for every change that any route saves
- A change to a hotel, its offers or the priorities also saves who came, as the figures had them just before.
- An entry that's saved as settled keeps the rooms that it came with. The exception is a change by one of the
  hotel's managers that leaves its offers alone. That only saving a forecast makes use of this is only tested,
  and so is that a day's entries stay the same from its end until they're saved.
- No change to a hotel lowers the rooms that a past night has for forecast stays.

**Proved about each step on an offer**
- Each step's own rule accepts and refuses the offers that it should, and leaves the right status and terms.
- A hold lasts a week, or as long as the manager says, but never past the offer's own expiry.
- A step needs the offer's present revision, and raises it by one.
- The profit that `approve` or `counter` records is at least its `min_profit`, and is no loss if it has
  none. An accepted counter may make less than that, but no manager approves a greater loss than they
  stated. The exception is a counter that was saved before losses had to be stated.
- Only a general manager, or the revenue manager who made a counter, retracts it. That leaves every hold
  as it was, and the counter can never be accepted.
- No step changes another group's rooms, terms or expiry while it holds them.

**Proved about decisions on an amendment**
- The last four points above hold for them too.
- Until the amendment is approved, the offer keeps its terms, approval and expiry.
- After that, a confirmed offer is still confirmed. An approved one has the expiry that the manager sent, or
  else its own, and never past the new day of arrival.

**Only tested about steps**
- A request reaches the right step with the fields that were sent, and isn't wrongly refused on the way.
- A night that's past is refused.
- The amendment's status and terms after a decision that doesn't approve it, and when it lapses.
- The refusals' codes, messages and order, and which role may take a step, beyond the rules above.

**Proved about privacy:** the offers and forecast of a hotel where someone has no role make no difference
to the reply or refusal that they get when they read a forecast, the nights or an offer, ask for other
hotels, enter an offer, or take a step. That's for the functions in src/desk.stet, and trusts each handler
to pass its real caller. It says nothing of timing. For lists, other routes, new ids and the quota's
refusal it's only tested. The tests call every route as every kind of caller, and compare an outsider's
replies with and without another hotel's offers.

**Also only tested:** which offers are in a list or a queue; which nights a forecast covers, both for
`nights_without_forecast` and for suggested dates and hotels; the count of free rooms; reading and writing
JSON; that a hotel keeps working when it has many large offers or amendments; and races, crashes and disk
faults. The running server is also compared with a plain model that books one guest at a time,
over generated sequences of offers, amendments, steps, forecasts, priorities, hotel sizes, changes of role,
restarts and passing days. It remembers who was turned away, and each past night's size. Suggested hotels are compared with that model too, over generated chains.
