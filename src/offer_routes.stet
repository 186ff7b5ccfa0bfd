// The routes for a hotel's group offers.
import json { Json }
import server/http { Created, Reply, Request, Response, SignedIn }
import server/saved_state { Tx }
import server/verbs { Verbs }
import ./access
import ./backlog
import ./desk { Filter, OffersView, SuggestionsView }
import ./hotel { Name }
import ./money { Money }
import ./offer { Note, Person }
import ./offer_views { OfferView }
import ./paging { Wanted }
import ./state { database }
import ./step { Step, Target }
import ./terms { Terms }

pub fn add_routes(edit router: http.Router<Text>) {
  // A queue of 1,000 offers takes over a second to evaluate against the largest forecast, and
  // one of 1,000 amendments about six. Trying an offer at 100 other such hotels takes about one.
  router.with(http.Options { slow: :finish }, group => {
    group.read("GET /hotels/:hotel/offers", list)
    group.read("GET /hotels/:hotel/offers/:id", show)
    group.read("GET /hotels/:hotel/offers/:id/other_hotels", other_hotels)
  })

  // The longest catering list needs this body, and a reply allocates the forecast some 30 times.
  router.with(http.Options { max_body: 512 << 10, cpu: 1s }, group => {
    group.write("POST /hotels/:hotel/offers", enter)
    group.write("POST /hotels/:hotel/offers/:id/approve", approve)
    group.write("POST /hotels/:hotel/offers/:id/counter", counter)
    group.write("POST /hotels/:hotel/offers/:id/retract", retract)
    group.write("POST /hotels/:hotel/offers/:id/decline", decline)
    group.write("POST /hotels/:hotel/offers/:id/accept", accept)
    group.write("POST /hotels/:hotel/offers/:id/revise", revise)
    group.write("POST /hotels/:hotel/offers/:id/confirm", confirm)
    group.write("POST /hotels/:hotel/offers/:id/withdraw", withdraw)
    group.write("POST /hotels/:hotel/offers/:id/amend", amend)
    group.write("POST /hotels/:hotel/offers/:id/drop_amendment", drop_amendment)
  })
}

fn list(
  caller: SignedIn<Text>,
  request: Request,
  hotel: Str,
  filter: Filter,
  wanted: Wanted,
) -> OffersView {
  now = Clock.now()
  database.read(request, state => desk.list(state, caller.id, hotel, filter, wanted, now))
}

fn show(caller: SignedIn<Text>, request: Request, hotel: Str, id: Str) -> OfferView {
  now = Clock.now()
  database.read(request, state => desk.show(state, caller.id, hotel, id, now))
}

fn other_hotels(caller: SignedIn<Text>, request: Request, hotel: Str, id: Str) -> SuggestionsView {
  now = Clock.now()
  database.read(request, state => desk.other_hotels(state, caller.id, hotel, id, now))
}

fn author(tx: Tx) -> Person {
  account = tx.members.get(tx.user_id) else panic("accounts are never removed")
  Person { id: tx.user_id, name: account.name }
}

fn clear_backlog(caller: SignedIn<Text>, hotel: Str) {
  if access.sees_hotel(database.state(), caller, hotel) { backlog.clear(hotel) }
}

data NewOffer is Json { group: Name, terms: Terms }

fn enter(caller: SignedIn<Text>, request: Request, hotel: Str, new: NewOffer) -> Response {
  clear_backlog(caller, hotel)
  database.write(request, caller, (state, tx) => {
    id = tx.new_id()
    Created(desk.enter(edit state, author(tx), hotel, id, new.group, new.terms, tx.now)).respond()
  })
}

fn take_step(caller: SignedIn<Text>, request: Request, target: Target, step: Step) -> Response {
  clear_backlog(caller, target.hotel)
  database.write(request, caller, (state, tx) => {
    http.json_of(200, desk.take_step(edit state, author(tx), target, step, tx.now))
  })
}

data Approve is Json { revision: Int, expires_at: Moment?, min_profit: Money? }

fn approve(
  caller: SignedIn<Text>,
  request: Request,
  hotel: Str,
  id: Str,
  body: Approve,
) -> Response {
  target = Target { hotel, id, revision: body.revision }
  take_step(caller, request, target, :approve(body.expires_at, body.min_profit))
}

data NewCounter is Json { revision: Int, terms: Terms, note: Note = "", min_profit: Money? }

fn counter(
  caller: SignedIn<Text>,
  request: Request,
  hotel: Str,
  id: Str,
  body: NewCounter,
) -> Response {
  target = Target { hotel, id, revision: body.revision }
  take_step(caller, request, target, :counter(body.terms, body.note, body.min_profit))
}

data Decline is Json { revision: Int, note: Note = "" }

fn decline(
  caller: SignedIn<Text>,
  request: Request,
  hotel: Str,
  id: Str,
  body: Decline,
) -> Response {
  target = Target { hotel, id, revision: body.revision }
  take_step(caller, request, target, :decline(body.note))
}

data NewTerms is Json { revision: Int, terms: Terms }

fn revise(
  caller: SignedIn<Text>,
  request: Request,
  hotel: Str,
  id: Str,
  body: NewTerms,
) -> Response {
  target = Target { hotel, id, revision: body.revision }
  take_step(caller, request, target, :revise(body.terms))
}

fn amend(
  caller: SignedIn<Text>,
  request: Request,
  hotel: Str,
  id: Str,
  body: NewTerms,
) -> Response {
  target = Target { hotel, id, revision: body.revision }
  take_step(caller, request, target, :amend(body.terms))
}

data Seen is Json { revision: Int }

fn retract(caller: SignedIn<Text>, request: Request, hotel: Str, id: Str, body: Seen) -> Response {
  target = Target { hotel, id, revision: body.revision }
  take_step(caller, request, target, :retract)
}

fn accept(caller: SignedIn<Text>, request: Request, hotel: Str, id: Str, body: Seen) -> Response {
  target = Target { hotel, id, revision: body.revision }
  take_step(caller, request, target, :accept)
}

fn confirm(caller: SignedIn<Text>, request: Request, hotel: Str, id: Str, body: Seen) -> Response {
  target = Target { hotel, id, revision: body.revision }
  take_step(caller, request, target, :confirm)
}

fn withdraw(caller: SignedIn<Text>, request: Request, hotel: Str, id: Str, body: Seen) -> Response {
  target = Target { hotel, id, revision: body.revision }
  take_step(caller, request, target, :withdraw)
}

fn drop_amendment(
  caller: SignedIn<Text>,
  request: Request,
  hotel: Str,
  id: Str,
  body: Seen,
) -> Response {
  target = Target { hotel, id, revision: body.revision }
  take_step(caller, request, target, :drop_amendment)
}
