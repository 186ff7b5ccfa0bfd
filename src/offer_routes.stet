// The routes for a hotel's group offers.
import json { Json }
import server/http { Created, Reply, Request, Response, SignedIn }
import server/saved_state { Tx }
import server/verbs { Verbs }
import ./access
import ./hotel { Name }
import ./offer { Offer, Person }
import ./offer_views { OfferView }
import ./state { database }
import ./terms { Terms }

pub fn add_routes(edit router: http.Router<Text>) {
  router.read("GET /hotels/:hotel/offers/:id", show)
  router.write("POST /hotels/:hotel/offers", enter)
}

fn show(caller: SignedIn<Text>, request: Request, hotel: Str, id: Str) -> OfferView {
  now = Clock.now()
  database.read(request, state => {
    viewer = access.permit(state, caller.id, hotel, :see)
    offer_views.in_full(id, viewer.offer(state, id, now), viewer.market(state))
  })
}

fn author(tx: Tx) -> Person {
  account = tx.members.get(tx.user_id) else panic("accounts are never removed")
  Person { id: tx.user_id, name: account.name }
}

data NewOffer is Json { group: Name, terms: Terms }

fn enter(caller: SignedIn<Text>, request: Request, hotel: Str, new: NewOffer) -> Response {
  database.write(request, caller, (state, tx) => {
    viewer = access.permit(state, tx.user_id, hotel, :sell)
    id = tx.new_id()
    offer = Offer(new.group, author(tx), new.terms, viewer.hotel, tx.now)
    state.offers.insert(viewer.key(id), offer)
    Created(offer_views.in_full(id, offer, viewer.market(state))).respond()
  })
}
