// The routes for a hotel's group offers.
import error
import json { Json }
import server/http { Created, Reply, Request, Response, SignedIn }
import server/saved_state { Tx }
import server/verbs { Verbs }
import ./access { Action }
import ./hotel { Hotel, Name, Role }
import ./market { Market }
import ./money { Money }
import ./offer { Actor, Note, Offer, Person }
import ./offer_views { OfferView, Stage, Summary }
import ./paging { Wanted }
import ./state { database }
import ./terms { Terms }

pub fn add_routes(edit router: http.Router<Text>) {
  // A queue of 1,000 offers takes over a second to evaluate against the largest forecast.
  router.with(http.Options { slow: :finish }, group => {
    group.read("GET /hotels/:hotel/offers", list)
    group.read("GET /hotels/:hotel/offers/:id", show)
  })

  // The longest catering list needs this body, and a reply allocates the forecast some 30 times.
  router.with(http.Options { max_body: 512 << 10, cpu: 1s }, group => {
    group.write("POST /hotels/:hotel/offers", enter)
    group.write("POST /hotels/:hotel/offers/:id/approve", approve)
    group.write("POST /hotels/:hotel/offers/:id/counter", counter)
    group.write("POST /hotels/:hotel/offers/:id/decline", decline)
    group.write("POST /hotels/:hotel/offers/:id/accept", accept)
    group.write("POST /hotels/:hotel/offers/:id/revise", revise)
    group.write("POST /hotels/:hotel/offers/:id/confirm", confirm)
    group.write("POST /hotels/:hotel/offers/:id/withdraw", withdraw)
  })
}

data Filter is http.Query { status: Stage?, goes_to: Role? }
data OffersView { offers: List<Summary>, next: Text? }
OffersView is Json { writes_null = true }

// With `goes_to`, this is a manager's queue. The oldest offers come first.
fn list(
  caller: SignedIn<Text>,
  request: Request,
  hotel: Str,
  filter: Filter,
  wanted: Wanted,
) -> OffersView {
  now = Clock.now()
  database.read(request, state => {
    viewer = access.permit(state, caller.id, hotel, :see)
    market = viewer.market(state, now)
    rows = state.offers.all().under(viewer.hotel_id)
    page = rows.page(wanted.from, wanted.limit, ((_, id), saved) => {
      offer = saved.as_of(now)
      if filter.status is some(status) and offer_views.stage(offer) != status { return none }
      summary = offer_views.in_brief(id, offer, market)
      if filter.goes_to is none or summary.goes_to == filter.goes_to { some(summary) } else { none }
    })

    OffersView { offers: page.items, next: page.next }
  })
}

fn show(caller: SignedIn<Text>, request: Request, hotel: Str, id: Str) -> OfferView {
  now = Clock.now()
  database.read(request, state => {
    viewer = access.permit(state, caller.id, hotel, :see)
    offer = viewer.offer(state, id, now)
    offer_views.in_full(id, offer, viewer.market(state, now), viewer.hotel.tonight(now))
  })
}

fn author(tx: Tx) -> Person {
  account = tx.members.get(tx.user_id) else panic("accounts are never removed")
  Person { id: tx.user_id, name: account.name }
}

data NewOffer is Json { group: Name, terms: Terms }

fn enter(caller: SignedIn<Text>, request: Request, hotel: Str, new: NewOffer) -> Response {
  database.write(request, caller, (state, tx) => {
    viewer = access.permit(state, tx.user_id, hotel, :sell)
    state.save_expiries(viewer.hotel_id, tx.now)  // so that they don't count toward the quota
    id = tx.new_id()
    offer = Offer(new.group, author(tx), new.terms, viewer.hotel, tx.now)
    state.offers.insert(viewer.key(id), offer)
    market = viewer.market(state, tx.now)
    Created(offer_views.in_full(id, offer, market, viewer.hotel.tonight(tx.now))).respond()
  })
}

// The offer that a step is for, as its sender last saw it.
data Target { hotel: Str, id: Str, revision: Int }

// All that a step on an offer depends on, as it is during that step's change.
type Setting {
  actor: Actor,
  hotel: Hotel,
  market: Market,
  now: Moment,
  // none unless the offer was countered by someone who's still on the staff
  counter_author_role: Role?,
}

// Checks a step and takes it in one change, so two approvals can't both count on the same rooms.
fn take_step(
  caller: SignedIn<Text>,
  request: Request,
  action: Action,
  target: Target,
  step: fn(edit Offer, Setting) fails error.Error,
) -> Response {
  database.write(request, caller, (state, tx) => {
    viewer = access.permit(state, tx.user_id, target.hotel, action)
    state.save_expiries(viewer.hotel_id, tx.now)
    var offer = viewer.offer(state, target.id, tx.now)
    if offer.revision != target.revision {
      fail error.conflict("the offer has changed, so read it again", code: "stale_revision")
    }

    setting = Setting {
      actor: Actor { person: author(tx), role: viewer.role },
      hotel: viewer.hotel,
      market: viewer.market(state, tx.now),
      now: tx.now,
      counter_author_role: if offer.countered_by() is some(manager) {
        viewer.role_of(state, manager.id)
      } else {
        none
      },
    }

    step(edit offer, setting)
    offer.revision += 1
    state.offers.put(viewer.key(target.id), offer)

    // A step that changes the market leaves the offer with no evaluation to show, so it can be
    // reused.
    tonight = viewer.hotel.tonight(tx.now)
    http.json_of(200, offer_views.in_full(target.id, offer, setting.market, tonight))
  })
}

data Approve is Json { revision: Int, expires_at: Moment?, min_profit: Money? }

fn approve(
  caller: SignedIn<Text>,
  request: Request,
  hotel: Str,
  id: Str,
  body: Approve,
) -> Response {
  target = Target { hotel, id, revision: body.revision }
  take_step(caller, request, :decide, target, (offer, setting) => {
    offer.approve(setting.actor, setting.market, setting.now, body.expires_at, body.min_profit)
  })
}

data NewCounter is Json { revision: Int, terms: Terms, note: Note = "" }

fn counter(
  caller: SignedIn<Text>,
  request: Request,
  hotel: Str,
  id: Str,
  body: NewCounter,
) -> Response {
  target = Target { hotel, id, revision: body.revision }
  take_step(caller, request, :decide, target, (offer, setting) => {
    offer.counter(setting.actor, body.terms, body.note, setting.hotel, setting.market, setting.now)
  })
}

data Decline is Json { revision: Int, note: Note = "" }

fn decline(
  caller: SignedIn<Text>,
  request: Request,
  hotel: Str,
  id: Str,
  body: Decline,
) -> Response {
  target = Target { hotel, id, revision: body.revision }
  take_step(caller, request, :decide, target, (offer, setting) => {
    offer.decline(setting.actor, body.note, setting.market, setting.now)
  })
}

data Revise is Json { revision: Int, terms: Terms }

fn revise(caller: SignedIn<Text>, request: Request, hotel: Str, id: Str, body: Revise) -> Response {
  target = Target { hotel, id, revision: body.revision }
  take_step(caller, request, :sell, target, (offer, setting) => {
    offer.revise(body.terms, setting.hotel, setting.now)
  })
}

data Seen is Json { revision: Int }

fn accept(caller: SignedIn<Text>, request: Request, hotel: Str, id: Str, body: Seen) -> Response {
  target = Target { hotel, id, revision: body.revision }
  take_step(caller, request, :sell, target, (offer, setting) => {
    offer.accept(setting.counter_author_role, setting.market, setting.now)
  })
}

fn confirm(caller: SignedIn<Text>, request: Request, hotel: Str, id: Str, body: Seen) -> Response {
  target = Target { hotel, id, revision: body.revision }
  take_step(caller, request, :sell, target, (offer, _) => offer.confirm())
}

fn withdraw(caller: SignedIn<Text>, request: Request, hotel: Str, id: Str, body: Seen) -> Response {
  target = Target { hotel, id, revision: body.revision }
  take_step(caller, request, :sell, target, (offer, _) => offer.withdraw())
}
