// Closes each round when its time comes, or as soon as the server is running again. If that's too
// late to tell tenants what to cut, the round is missed, and with round 1 its whole auction.
import server/http
import server/jobs
import server/saved_state { Tx }
import ./awards
import ./parts { Award, Part }
import ./state { MeterKey, State, database }
import ./unsealing { is_within_offer, times_offered, unseal }

// How long after `starts_at` a round may still close.
const grace_period = 60s

// allow(slow-guard): `close`'s `require` is tested once for each round that comes due. It looks up
// just that auction, which has at most five rounds, so the cost is accepted.
pub fn add_job(edit router: http.Router<Text>) {
  router.background(
    () => jobs.when_due(database, state => state.auctions.times(it => it.closes), close)
  )
}

fn close(edit state: State, edit tx: Tx, id: Str) {
  require state.auctions.get(id) is some(due)
    and due.open_round() is some(open)
    and due.round(open) is some(due_round)
    and tx.now >= due_round.closes_at

  tx.allow_when_full()  // The repair goes ahead on time, so tenants have to learn what to cut.
  var auction = state.auctions.get(id) else panic("an auction that's due is there")
  round = auction.latest_round()
  is_missed = tx.now > auction.terms.starts_at + grace_period
  if not is_missed { buy(edit state, id, round) }
  auction.end_round(is_missed)
  state.auctions.put(id, auction)
}

// Buys what each zone still lacks from the round's offers.
fn buy(edit state: State, id: Str, round: Int) {
  bids = unseal(state, id, round)
  decision = awards.decide(state.loads_left(id), bids)

  // These are for the rule on max_price: a rate is a bid's price, and each bid is a saved block.
  spec max_price = state.auctions.row(id)?.round(round)?.max_price
  prove every bid in bids { times_offered(state, id, round, bid) > 0 }
  prove if state.has_capped_offers() and max_price is some(most) {
    every bid in bids { bid.price <= most }
  }

  prove if state.has_capped_offers() and max_price is some(most) {
    every _, won in decision.awards { won.rate <= most }
  }

  // And this is for the rule on normal use: a cut is no more than its meter's offer.
  prove every key, won in decision.awards {
    won.kw.units <= state.watts_on_offer((id, round, key.0))
  } by {
    is_within_offer(state, id, round, bids, key, won.rate)
  }

  add_parts(edit state, id, round, decision.awards)
  state.outcomes.insert((id, round), decision.outcomes)
}

fn add_parts(edit state: State, id: Str, round: Int, cuts: awards.Awards) {
  claim identical(state, State { ..old state, awards: state.awards })
  claim every key, won in cuts {
    state.awards.row((id, key.0))?.parts
      == (old state).parts_of((id, key.0)) + [Part { round, kw: won.kw, rate: won.rate }]
  }

  claim every other: MeterKey {
    state.awards.row(other) == (old state).awards.row(other)
      or (other.0 == id and any key, _ in cuts { key.0 == other.1 })
  }

  entries = cuts.entry_list()
  for done, entry in entries {
    invariant every i in 0..done {
      state.awards.row((id, entries[i].key.0))?.parts
        == (old state).parts_of((id, entries[i].key.0))
          + [Part { round, kw: entries[i].value.kw, rate: entries[i].value.rate }]
    }

    invariant every other: MeterKey {
      state.awards.row(other) == (old state).awards.row(other)
        or (other.0 == id and any i in 0..done { entries[i].key.0 == other.1 })
    }

    (meter, won) = (entry.key.0, entry.value)
    earlier = state.awards.get((id, meter))?.parts else []
    if earlier.last()?.round == round { panic("a meter wins once in a round") }
    state.awards.put((id, meter), Award {
      parts: earlier + [Part { round, kw: won.kw, rate: won.rate }],
    })
  }
}
