// The price list. The owner writes it, and attendants can only sell what's on it.
import error
import format { Flat }
import json { Json }
import server/http { Created, Reply, Request, Response }
import server/verbs { Verbs }
import ./meter
import ./staff { Attendant, Owner }
import ./state { Offer }

const max_offers = 500

pub fn add_routes(edit router: http.Router<Text>) {
  router.read("GET /offers", list)

  // allow(mass-assignment): the owner sets every field of an offer.
  router.write("POST /offers", add)
  router.write("DELETE /offers/:id", withdraw)
}

data ListedOffer is Json { id: Text, offer: Flat<Offer> }
data PriceList is Json { offers: List<ListedOffer> }

fn list(_: Attendant, request: Request) -> PriceList {
  meter.read(request, state => {
    PriceList {
      offers: state.offers.all()
        .to_list()
        .map(((id, offer)) => ListedOffer { id, offer: Flat(offer) }),
    }
  })
}

fn add(owner: Owner, request: Request, offer: Offer) -> Response {
  meter.write(request, owner, (state, tx) => {
    if state.offers.size() >= max_offers {
      fail error.conflict("The price list is full.", code: "too_many_offers")
    }

    id = tx.new_id()
    state.offers.insert(id, offer)
    Created(ListedOffer { id, offer: Flat(offer) }).respond()
  })
}

// Whatever has been sold stays good.
fn withdraw(owner: Owner, request: Request, id: Str) -> Response {
  meter.write(request, owner, (state, _) => {
    if not state.offers.has(id) { fail error.not_found() }
    state.offers.remove(id)
    http.empty(204)
  })
}
