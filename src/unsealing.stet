// Opens a round's sealed offers, and turns their blocks into bids. Only closing may call this, as a
// claim in main.stet says.
import server/private_rows
import ./access
import ./awards
import ./clearing { Bid }
import ./state { State }
import ./units { Price }
import ./zones { Row }

// How many blocks like this one are on offer. An offer has lapsed if its tenant no longer holds the
// meter.
pub spec fn times_offered(state: State, id: Str, round: Int, bid: Bid) -> Int {
  sealed = state.offers.row((id, round, bid.meter)) else return 0
  offer = sealed.read(private_rows.read_as(sealed.owner)) else return 0
  if state.meters.row(bid.meter)?.tenant != sealed.owner { return 0 }
  if state.posted_meters.row((id, bid.meter))?.row != bid.row { return 0 }
  offer.blocks.count(block => block.kw == bid.kw and block.price == bid.price)
}

// Returns the blocks of every offer in the round, earliest offer first.
pub fn unseal(state: State, id: Str, round: Int) -> List<Bid> {
  // No block is lost, changed, repeated or made up.
  claim every bid: Bid { result.count_of(bid) == times_offered(state, id, round, bid) }

  sealed_offers = state.offers.all().under((id, round)).to_list()
  var offers = List<(Text, List<Bid>)>()
  for done, ((_, _, meter), sealed) in sealed_offers {
    invariant every bid: Bid {
      offers.sum(((_, bids)) => bids.count_of(bid))
        == if any i in 0..done { sealed_offers[i].0.2 == bid.meter } {
          times_offered(state, id, round, bid)
        } else {
          0
        }
    }

    prove every i in 0..done { sealed_offers[i].0.2 != meter }
    prove identical(state.offers.row((id, round, meter)), some(sealed))
    if not access.holds_meter(state, sealed.owner, meter) { continue }
    reader = private_rows.read_as(sealed.owner)
    offer = sealed.read(reader) else panic("its owner can read it")
    row = state.posted_meters.get((id, meter))?.row else panic("only a posted meter has an offer")
    blocks = offer.blocks.map(block => Bid { meter, row, kw: block.kw, price: block.price })
    prove every bid: Bid {
      blocks.count_of(bid)
        == if bid.meter == meter { times_offered(state, id, round, bid) } else { 0 }
    }

    offers.push((offer.arrival, blocks))
  }

  prove every bid: Bid {
    offers.sum(((_, bids)) => bids.count_of(bid)) == times_offered(state, id, round, bid)
  }

  offers.sort_by(((arrival, _)) => arrival[..])
  joined = offers.flat_map(((_, bids)) => bids)
  prove every bid: Bid {
    joined.count_of(bid) == offers.sum(((_, bids)) => bids.count_of(bid))
  } by {
    counts_add_up(offers, bid)
  }

  joined
}

proof fn counts_add_up(offers: [(Text, List<Bid>)], bid: Bid) {
  claim offers.flat_map(((_, bids)) => bids).count_of(bid)
    == offers.sum(((_, bids)) => bids.count_of(bid))

  if offers.size > 0 { counts_add_up(offers[..offers.size - 1], bid) }
}

// At any rate, a meter's bids come to no more than its offer.
pub proof fn is_within_offer(
  state: State,
  id: Str,
  round: Int,
  bids: [Bid],
  key: (Text, Row),
  rate: Price,
) {
  require every bid: Bid { bids.count_of(bid) == times_offered(state, id, round, bid) }
  claim awards.watts_willing(bids, key, rate) <= state.watts_on_offer((id, round, key.0))

  own = bids.filter(bid => (bid.meter, bid.row) == key)
  prove awards.watts_willing(bids, key, rate) <= own.sum(bid => bid.kw.units)
  if own.size > 0 {
    prove times_offered(state, id, round, own[0]) > 0
    offered = state.blocks_of((id, round, key.0))
      .map(block => Bid { meter: key.0, row: key.1, kw: block.kw, price: block.price })
    prove every bid: Bid { own.count_of(bid) == offered.count_of(bid) }
    permutation_sum(own, offered, bid => bid.kw.units)
  }
}
