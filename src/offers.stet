// The routes for tenants' sealed offers. A meter has at most one offer in a round.
import error
import json { Json }
import server/http { Request, Response, SignedIn }
import server/private_rows { Private }
import server/verbs { Verbs }
import ./access
import ./state { Auction, Offer, database }
import ./terms { Blocks, Round }

pub fn add_routes(edit router: http.Router<Text>) {
  router.read("GET /auctions/:id/offers", list)
  router.write("PUT /auctions/:id/offers/:meter", put)
  router.write("DELETE /auctions/:id/offers/:meter", withdraw)
}

data OfferView is Json { meter: Text, blocks: Blocks }
data OfferList is Json { offers: List<OfferView> }

data RoundWanted is http.Query { round: Int? }

fn list(caller: SignedIn<Text>, request: Request, id: Str, wanted: RoundWanted) -> OfferList {
  database.read(request, state => {
    own = access.own_offers(state, access.viewer_for(caller), id, wanted.round)
    OfferList { offers: own.map(((meter, offer)) => OfferView { meter, blocks: offer.blocks }) }
  })
}

data NewOffer is Json { blocks: Blocks }

fn put(caller: SignedIn<Text>, request: Request, id: Str, meter: Str, new: NewOffer) -> Response {
  database.write(request, caller, (state, tx) => {
    viewer = access.writer_for(tx)
    auction = access.auction(state, viewer, id)
    posted = access.meter_to_offer(state, viewer, id, meter)
    key = (id, auction.latest_round(), meter)
    round = round_taking_offers(auction, tx.now)
    if round.refusal(new.blocks, posted.normal_kw - state.won_kw((id, meter))) is some(refusal) {
      fail error.with_field(error.bad_request("{refusal.problem}", code: "{refusal}"), "blocks")
    }

    // Sending the same offer again, as after a lost reply, doesn't cost it its place in a tie.
    if access.own_offer(state, viewer, key)?.blocks != new.blocks {
      offer = Offer { blocks: new.blocks, arrival: tx.new_id() }
      state.offers.put(key, Private(tx.user_id, offer))
    }

    http.json_of(200, OfferView { meter, blocks: new.blocks })
  })
}

fn withdraw(caller: SignedIn<Text>, request: Request, id: Str, meter: Str) -> Response {
  database.write(request, caller, (state, tx) => {
    viewer = access.writer_for(tx)
    _ = access.own_posted_meter(state, viewer, (id, meter))
    auction = access.auction(state, viewer, id)
    key = (id, auction.latest_round(), meter)
    _ = error.found(access.own_offer(state, viewer, key))
    _ = round_taking_offers(auction, tx.now)
    state.offers.remove(key)
    http.empty(204)
  })
}

fn round_taking_offers(auction: Auction, now: Moment) -> Round {
  round = auction.round(auction.latest_round()) else panic("the latest round is there")
  if auction.open_round() is none or now >= round.closes_at {
    fail error.conflict("This auction no longer takes offers.", code: "not_open")
  }

  round
}
