// The routes for tenants' sealed offers. A meter has at most one offer in a round.
import error
import json { Json }
import server/http { Request, Response, SignedIn }
import server/private_rows { Private }
import server/verbs { Verbs }
import ./access
import ./state { Auction, Offer, database }
import ./terms { Blocks }

pub fn add_routes(edit router: http.Router<Text>) {
  router.read("GET /auctions/:id/offers", list)
  router.write("PUT /auctions/:id/offers/:meter", put)
  router.write("DELETE /auctions/:id/offers/:meter", withdraw)
}

data OfferView is Json { meter: Text, blocks: Blocks }
data OfferList is Json { offers: List<OfferView> }

// The round whose offers are listed, or none for the latest. An empty `?round=` counts as none.
data RoundToRead is http.Query { round: Int? }

fn list(caller: SignedIn<Text>, request: Request, id: Str, named: RoundToRead) -> OfferList {
  database.read(request, state => {
    own = access.own_offers(state, access.viewer_for(caller), id, named.round)
    OfferList { offers: own.map(((meter, offer)) => OfferView { meter, blocks: offer.blocks }) }
  })
}

// This is a text, since one that's too long for an Int is still a whole number.
type WholeNumber = Text where is_whole_number(it), "must be a whole number"

fn is_whole_number(text: Str) -> Bool {
  digits = text.strip_prefix("-") else text
  not digits.is_empty() and digits.bytes.all(byte => byte.is_digit())
}

// The round that a write is for, or none for whichever is open. An empty `?round=` is refused.
data RoundToWrite { round: WholeNumber? }
RoundToWrite is http.Query { null_is_none = false }

data NewOffer is Json { blocks: Blocks }
data OfferMade is Json { meter: Text, round: Int, blocks: Blocks }

fn put(
  caller: SignedIn<Text>,
  request: Request,
  id: Str,
  meter: Str,
  named: RoundToWrite,
  new: NewOffer,
) -> Response {
  database.write(request, caller, (state, tx) => {
    viewer = access.writer_for(tx)
    auction = access.auction(state, viewer, id)
    posted = access.meter_to_offer(state, viewer, id, meter)
    key = (id, auction.latest_round(), meter)
    named.check_is_open(auction, tx.now)
    check_takes_offers(auction, tx.now)
    round = auction.round(auction.latest_round()) else panic("the latest round is there")
    if round.refusal(new.blocks, posted.normal_kw - state.won_kw((id, meter))) is some(refusal) {
      fail error.with_field(error.bad_request("{refusal.problem}", code: "{refusal}"), "blocks")
    }

    // Sending the same offer again, as after a lost reply, doesn't cost it its place in a tie.
    if access.own_offer(state, viewer, key)?.blocks != new.blocks {
      offer = Offer { blocks: new.blocks, arrival: tx.new_id() }
      state.offers.put(key, Private(tx.user_id, offer))
    }

    http.json_of(200, OfferMade { meter, round: auction.latest_round(), blocks: new.blocks })
  })
}

fn withdraw(
  caller: SignedIn<Text>,
  request: Request,
  id: Str,
  meter: Str,
  named: RoundToWrite,
) -> Response {
  database.write(request, caller, (state, tx) => {
    viewer = access.writer_for(tx)
    _ = access.own_posted_meter(state, viewer, (id, meter))
    auction = access.auction(state, viewer, id)
    key = (id, auction.latest_round(), meter)

    // A missing offer gets 404 even after closing, unless the caller named a round that isn't open.
    named.check_is_open(auction, tx.now)
    if access.own_offer(state, viewer, key) is none { fail error.not_found() }
    check_takes_offers(auction, tx.now)
    state.offers.remove(key)
    http.empty(204)
  })
}

// This passes if no round is named.
fn RoundToWrite.check_is_open(self, auction: Auction, now: Moment) {
  number = @round else return
  check_takes_offers(auction, now)
  if number.to_int() != auction.open_round() {
    fail error.conflict("That isn't the round that's open.", code: "not_open")
  }
}

fn check_takes_offers(auction: Auction, now: Moment) {
  round = auction.round(auction.latest_round()) else panic("the latest round is there")
  if auction.open_round() is none or now >= round.closes_at {
    fail error.conflict("This auction no longer takes offers.", code: "not_open")
  }
}
