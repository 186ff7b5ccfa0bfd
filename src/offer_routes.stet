// The routes for a hotel's group offers.
import json { Json }
import server/http { Created, Reply, Request, Response, SignedIn }
import server/saved_state { Tx }
import server/verbs { Verbs }
import ./access
import ./backlog
import ./desk { Filter, OffersView, SuggestionsView }
import ./hotel { Name }
import ./money { Money }
import ./offer { Note, Person }
import ./offer_views { OfferView }
import ./paging { Wanted }
import ./state { database }
import ./step { Step, Target }
import ./terms { Terms }

type Caller = SignedIn<Text>

pub fn add_routes(edit router: http.Router<Text>) {
  // A queue of 1,000 offers takes over a second to evaluate against the largest forecast, and
  // one of 1,000 amendments about six. Trying an offer at 100 other such hotels takes about two,
  // and a second more if they all have days that are over and not yet saved.
  router.with(http.Options { slow: :finish }, group => {
    group.read("GET /hotels/:hotel/offers", list)
    group.read("GET /hotels/:hotel/offers/:id", show)
    group.read("GET /hotels/:hotel/offers/:id/other_hotels", other_hotels)
  })

  // The longest catering list needs this body, and a reply allocates the forecast some 30 times.
  router.with(http.Options { max_body: 512 << 10, cpu: 1s }, group => {
    group.write("POST /hotels/:hotel/offers", enter)
    group.write("POST /hotels/:hotel/offers/:id/approve", approve)
    group.write("POST /hotels/:hotel/offers/:id/counter", counter)
    group.write("POST /hotels/:hotel/offers/:id/retract", retract)
    group.write("POST /hotels/:hotel/offers/:id/decline", decline)
    group.write("POST /hotels/:hotel/offers/:id/accept", accept)
    group.write("POST /hotels/:hotel/offers/:id/revise", revise)
    group.write("POST /hotels/:hotel/offers/:id/confirm", confirm)
    group.write("POST /hotels/:hotel/offers/:id/withdraw", withdraw)
    group.write("POST /hotels/:hotel/offers/:id/amend", amend)
    group.write("POST /hotels/:hotel/offers/:id/drop_amendment", drop_amendment)
  })
}

fn list(
  caller: Caller,
  request: Request,
  hotel: Str,
  filter: Filter,
  wanted: Wanted,
) -> OffersView {
  now = Clock.now()
  database.read(request, state => desk.list(state, caller.id, hotel, filter, wanted, now))
}

fn show(caller: Caller, request: Request, hotel: Str, id: Str) -> OfferView {
  now = Clock.now()
  database.read(request, state => desk.show(state, caller.id, hotel, id, now))
}

fn other_hotels(caller: Caller, request: Request, hotel: Str, id: Str) -> SuggestionsView {
  now = Clock.now()
  database.read(request, state => desk.other_hotels(state, caller.id, hotel, id, now))
}

fn author(tx: Tx) -> Person {
  account = tx.members.get(tx.user_id) else panic("accounts are never removed")
  Person { id: tx.user_id, name: account.name }
}

fn clear_backlog(caller: Caller, hotel: Str) {
  if access.sees_hotel(database.state(), caller, hotel) { backlog.clear(hotel) }
}

data NewOffer is Json { group: Name, terms: Terms }

fn enter(caller: Caller, request: Request, hotel: Str, new: NewOffer) -> Response {
  clear_backlog(caller, hotel)
  database.write(request, caller, (state, tx) => {
    id = tx.new_id()
    Created(desk.enter(edit state, author(tx), hotel, id, new.group, new.terms, tx.now)).respond()
  })
}

// ## Steps

fn take_step(
  caller: Caller,
  request: Request,
  hotel: Str,
  id: Str,
  revision: Int,
  step: Step,
) -> Response {
  clear_backlog(caller, hotel)
  target = Target { hotel, id, revision }
  database.write(request, caller, (state, tx) => {
    http.json_of(200, desk.take_step(edit state, author(tx), target, step, tx.now))
  })
}

data Seen is Json { revision: Int }
data Approve is Json { revision: Int, expires_at: Moment?, min_profit: Money? }
data Counter is Json { revision: Int, terms: Terms, note: Note = "", min_profit: Money? }
data Decline is Json { revision: Int, note: Note = "" }
data NewTerms is Json { revision: Int, terms: Terms }

// The router reads a route's inputs by its handler's parameters, and takes no generic handler. So
// each step has one, which only says what step its body stands for.

fn approve(caller: Caller, request: Request, hotel: Str, id: Str, body: Approve) -> Response {
  take_step(caller, request, hotel, id, body.revision, :approve(body.expires_at, body.min_profit))
}

fn counter(caller: Caller, request: Request, hotel: Str, id: Str, body: Counter) -> Response {
  step = Step.counter(body.terms, body.note, body.min_profit)
  take_step(caller, request, hotel, id, body.revision, step)
}

fn retract(caller: Caller, request: Request, hotel: Str, id: Str, body: Seen) -> Response {
  take_step(caller, request, hotel, id, body.revision, :retract)
}

fn decline(caller: Caller, request: Request, hotel: Str, id: Str, body: Decline) -> Response {
  take_step(caller, request, hotel, id, body.revision, :decline(body.note))
}

fn accept(caller: Caller, request: Request, hotel: Str, id: Str, body: Seen) -> Response {
  take_step(caller, request, hotel, id, body.revision, :accept)
}

fn revise(caller: Caller, request: Request, hotel: Str, id: Str, body: NewTerms) -> Response {
  take_step(caller, request, hotel, id, body.revision, :revise(body.terms))
}

fn confirm(caller: Caller, request: Request, hotel: Str, id: Str, body: Seen) -> Response {
  take_step(caller, request, hotel, id, body.revision, :confirm)
}

fn withdraw(caller: Caller, request: Request, hotel: Str, id: Str, body: Seen) -> Response {
  take_step(caller, request, hotel, id, body.revision, :withdraw)
}

fn amend(caller: Caller, request: Request, hotel: Str, id: Str, body: NewTerms) -> Response {
  take_step(caller, request, hotel, id, body.revision, :amend(body.terms))
}

fn drop_amendment(caller: Caller, request: Request, hotel: Str, id: Str, body: Seen) -> Response {
  take_step(caller, request, hotel, id, body.revision, :drop_amendment)
}
