// Closes each auction when its time comes, or as soon as the server is running again.
import server/http
import server/jobs
import server/private_rows
import server/saved_state { Tx }
import ./access
import ./awards
import ./clearing { Bid }
import ./state { State, database }

pub fn add_job(edit router: http.Router<Text>) {
  router.background(
    () => jobs.when_due(database, state => state.auctions.times(it => it.closes), close)
  )
}

fn close(edit state: State, edit tx: Tx, id: Str) {
  require state.auctions.get(id) is some(due)
    and due.status is :open
    and tx.now >= due.terms.closes_at

  tx.allow_when_full()  // The repair goes ahead on time, so tenants have to learn what to cut.
  decision = awards.decide(state.loads_of(id), unseal(state, id))
  for (meter, _), award in decision.awards { state.awards.insert((id, meter), award) }
  state.outcomes.insert(id, decision.outcomes)
  _ = state.auctions.update(id, auction => { auction.status = :closed })
}

// Returns the blocks of every offer, earliest offer first. An offer has lapsed if its tenant no
// longer holds the meter.
fn unseal(state: State, id: Str) -> List<Bid> {
  var offers = List<(Text, List<Bid>)>()
  for ((_, meter), sealed) in state.offers.all().under(id).to_list() {
    if not access.holds_meter(state, sealed.owner, meter) { continue }
    reader = private_rows.read_as(sealed.owner)
    offer = sealed.read(reader) else panic("its owner can read it")
    row = state.posted_meters.get((id, meter))?.row else panic("only a posted meter has an offer")
    offers.push(
      (
        offer.arrival,
        offer.blocks.map(block => Bid { meter, row, kw: block.kw, price: block.price }),
      )
    )
  }

  offers.sort_by(((arrival, _)) => arrival[..])
  offers.flat_map(((_, bids)) => bids)
}
