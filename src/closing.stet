// Closes each round when its time comes, or as soon as the server is running again. If that's too
// late to tell tenants what to cut, the round is missed, and with round 1 its whole auction.
import server/http
import server/jobs
import server/private_rows
import server/saved_state { Tx }
import ./access
import ./awards
import ./clearing { Bid }
import ./parts { Award, Part }
import ./state { MeterKey, State, database }
import ./units { Price }
import ./zones { Row }

// How long after `starts_at` a round may still close.
const grace_period = 60s

// How long after `closes_at` a round may stay open before the service counts as unhealthy.
const healthy_delay = 30s

pub fn add_job(edit router: http.Router<Text>) {
  router.background(
    () => jobs.when_due(database, state => state.auctions.times(it => it.closes), close)
  )
}

pub fn is_on_time(state: State, now: Moment) -> Bool {
  claim result == every id: Text {
    if state.auctions.row(id) is some(auction)
        and auction.open_round() is some(number)
        and auction.round(number) is some(round) {
      now - round.closes_at <= 30s
    }
  }

  late = state.auctions.all_by(it => it.closes.index).before(now - healthy_delay).keys()
  prove late.is_empty() or state.auctions.row(late[0])?.open_round() is not none
  late.is_empty()
}

fn close(edit state: State, edit tx: Tx, id: Str) {
  require state.auctions.get(id) is some(due)
    and due.open_round() is some(open)
    and due.round(open) is some(due_round)
    and tx.now >= due_round.closes_at

  tx.allow_when_full()  // The repair goes ahead on time, so tenants have to learn what to cut.
  var auction = state.auctions.get(id) else panic("an auction that's due is there")
  round = auction.latest_round()
  is_missed = tx.now > auction.terms.starts_at + grace_period
  if not is_missed { buy(edit state, id, round) }
  auction.end_round(is_missed)
  state.auctions.put(id, auction)
}

// Buys what each zone still lacks from the round's offers.
fn buy(edit state: State, id: Str, round: Int) {
  bids = unseal(state, id, round)
  decision = awards.decide(state.loads_left(id), bids)

  // These are for the rule on max_price: a rate is a bid's price, and each bid is a saved block.
  spec max_price = state.auctions.row(id)?.round(round)?.max_price
  prove every bid in bids { times_offered(state, id, round, bid) > 0 }
  prove if state.has_capped_offers() and max_price is some(most) {
    every bid in bids { bid.price <= most }
  }

  prove if state.has_capped_offers() and max_price is some(most) {
    every _, won in decision.awards { won.rate <= most }
  }

  // And this is for the rule on normal use: a cut is no more than its meter's offer.
  prove every key, won in decision.awards {
    won.kw.units <= state.watts_on_offer((id, round, key.0))
  } by {
    is_within_offer(state, id, round, bids, key, won.rate)
  }

  add_parts(edit state, id, round, decision.awards)
  state.outcomes.insert((id, round), decision.outcomes)
}

fn add_parts(edit state: State, id: Str, round: Int, cuts: awards.Awards) {
  claim identical(state, State { ..old state, awards: state.awards })
  claim every key, won in cuts {
    state.awards.row((id, key.0))?.parts
      == (old state).parts_of((id, key.0)) + [Part { round, kw: won.kw, rate: won.rate }]
  }

  claim every other: MeterKey {
    state.awards.row(other) == (old state).awards.row(other)
      or (other.0 == id and any key, _ in cuts { key.0 == other.1 })
  }

  entries = cuts.entry_list()
  for done, entry in entries {
    invariant every i in 0..done {
      state.awards.row((id, entries[i].key.0))?.parts
        == (old state).parts_of((id, entries[i].key.0))
          + [Part { round, kw: entries[i].value.kw, rate: entries[i].value.rate }]
    }

    invariant every other: MeterKey {
      state.awards.row(other) == (old state).awards.row(other)
        or (other.0 == id and any i in 0..done { entries[i].key.0 == other.1 })
    }

    (meter, won) = (entry.key.0, entry.value)
    earlier = state.awards.get((id, meter))?.parts else []
    if earlier.last()?.round == round { panic("a meter wins once in a round") }
    state.awards.put((id, meter), Award {
      parts: earlier + [Part { round, kw: won.kw, rate: won.rate }],
    })
  }
}

proof fn is_within_offer(
  state: State,
  id: Str,
  round: Int,
  bids: [Bid],
  key: (Text, Row),
  rate: Price,
) {
  require every bid: Bid { bids.count_of(bid) == times_offered(state, id, round, bid) }
  claim awards.watts_willing(bids, key, rate) <= state.watts_on_offer((id, round, key.0))

  own = bids.filter(bid => (bid.meter, bid.row) == key)
  prove awards.watts_willing(bids, key, rate) <= own.sum(bid => bid.kw.units)
  if own.size > 0 {
    prove times_offered(state, id, round, own[0]) > 0
    offered = state.blocks_of((id, round, key.0))
      .map(block => Bid { meter: key.0, row: key.1, kw: block.kw, price: block.price })
    prove every bid: Bid { own.count_of(bid) == offered.count_of(bid) }
    permutation_sum(own, offered, bid => bid.kw.units)
  }
}

// How many blocks like this one are on offer. An offer has lapsed if its tenant no longer holds the
// meter.
spec fn times_offered(state: State, id: Str, round: Int, bid: Bid) -> Int {
  sealed = state.offers.row((id, round, bid.meter)) else return 0
  offer = sealed.read(private_rows.read_as(sealed.owner)) else return 0
  if state.meters.row(bid.meter)?.tenant != sealed.owner { return 0 }
  if state.posted_meters.row((id, bid.meter))?.row != bid.row { return 0 }
  offer.blocks.count(block => block.kw == bid.kw and block.price == bid.price)
}

// Returns the blocks of every offer in the round, earliest offer first.
pub fn unseal(state: State, id: Str, round: Int) -> List<Bid> {
  // No block is lost, changed, repeated or made up.
  claim every bid: Bid { result.count_of(bid) == times_offered(state, id, round, bid) }

  sealed_offers = state.offers.all().under((id, round)).to_list()
  var offers = List<(Text, List<Bid>)>()
  for done, ((_, _, meter), sealed) in sealed_offers {
    invariant every bid: Bid {
      offers.sum(((_, bids)) => bids.count_of(bid))
        == if any i in 0..done { sealed_offers[i].0.2 == bid.meter } {
          times_offered(state, id, round, bid)
        } else {
          0
        }
    }

    prove every i in 0..done { sealed_offers[i].0.2 != meter }
    prove identical(state.offers.row((id, round, meter)), some(sealed))
    if not access.holds_meter(state, sealed.owner, meter) { continue }
    reader = private_rows.read_as(sealed.owner)
    offer = sealed.read(reader) else panic("its owner can read it")
    row = state.posted_meters.get((id, meter))?.row else panic("only a posted meter has an offer")
    blocks = offer.blocks.map(block => Bid { meter, row, kw: block.kw, price: block.price })
    prove every bid: Bid {
      blocks.count_of(bid)
        == if bid.meter == meter { times_offered(state, id, round, bid) } else { 0 }
    }

    offers.push((offer.arrival, blocks))
  }

  prove every bid: Bid {
    offers.sum(((_, bids)) => bids.count_of(bid)) == times_offered(state, id, round, bid)
  }

  offers.sort_by(((arrival, _)) => arrival[..])
  joined = offers.flat_map(((_, bids)) => bids)
  prove every bid: Bid {
    joined.count_of(bid) == offers.sum(((_, bids)) => bids.count_of(bid))
  } by {
    counts_add_up(offers, bid)
  }

  joined
}

proof fn counts_add_up(offers: [(Text, List<Bid>)], bid: Bid) {
  claim offers.flat_map(((_, bids)) => bids).count_of(bid)
    == offers.sum(((_, bids)) => bids.count_of(bid))

  if offers.size > 0 { counts_add_up(offers[..offers.size - 1], bid) }
}
