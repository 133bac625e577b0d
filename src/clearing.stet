// Chooses which offers to accept, and sets each zone's price.
//
// Each row buys the cheapest blocks that it needs. Then each room counts what its rows have bought,
// and buys the cheapest of what's left, and then the building does the same. Since zones nest, and
// part of a block can be bought, no other choice costs less.
part cheapest, needed

import ./units { Kw, Power, Price }
import ./zones { Row, Zone }

// An offer to cut up to `kw` at one meter.
pub data Bid { meter: Text, row: Row, kw: Power, price: Price }

// How much has to be cut in a zone to bring it down to its limit.
pub data Need { zone: Zone, kw: Kw }

// The price of the dearest bid that a zone had to buy for itself, or 0 if it bought none.
pub data Margin { zone: Zone, price: Price }

// `accepted[i]` is how much of `bids[i]` was bought.
pub data Clearing { bids: List<Bid>, accepted: List<Power>, margins: List<Margin> }
  where accepted.size == bids.size

// ## Terms for the claims. A plan says how much of each bid is bought.

pub spec fn watts_at(plan: [Power], i: Int) -> Int { plan.get(i)?.units else 0 }

pub spec fn watts_cut(bids: [Bid], plan: [Power], zone: Zone) -> Int {
  range_list(0, bids.size).sum(i => if zone.has(bids[i].row) { watts_at(plan, i) } else { 0 })
}

pub spec fn is_offered(bids: [Bid], plan: [Power]) -> Bool {
  plan.size == bids.size and every i, bid in bids { plan[i] <= bid.kw }
}

// The plan meets the need, or else buys all that's offered in its zone.
pub spec fn serves(bids: [Bid], plan: [Power], need: Need) -> Bool {
  watts_cut(bids, plan, need.zone) >= need.kw.units or every i, bid in bids {
    if need.zone.has(bid.row) { watts_at(plan, i) == bid.kw.units }
  }
}

// What the plan would cost at the prices that were asked.
pub spec fn cost(bids: [Bid], plan: [Power]) -> Int {
  range_list(0, bids.size).sum(i => bids[i].price.units * watts_at(plan, i))
}

// With one watt less from this row, the plan would fall short of the need.
pub spec fn relies_on(bids: [Bid], plan: [Power], need: Need, row: Row) -> Bool {
  need.zone.has(row) and watts_cut(bids, plan, need.zone) <= need.kw.units
}

// The plan buys a bid at this price that no need relies on, but the zone's and those around it.
pub spec fn had_to_pay(
  bids: [Bid],
  plan: [Power],
  needs: [Need],
  zone: Zone,
  price: Price,
) -> Bool {
  any i, bid in bids {
    watts_at(plan, i) > 0 and bid.price == price and every need in needs {
      if relies_on(bids, plan, need, bid.row) { need.zone.encloses(zone) }
    }
  }
}

// ## Clearing

// Of two bids at the same price, the one that's earlier in `bids` is bought first.
pub fn clear(needs: [Need], bids: [Bid]) -> Clearing {
  // Only what was offered is bought, and none of it twice.
  claim is_permutation(result.bids, bids) and is_offered(result.bids, result.accepted)

  // A limit is only missed if all the offers in its zone can't meet it.
  claim every need in needs { serves(result.bids, result.accepted, need) }

  // No other plan that does as well costs less.
  claim every other: List<Power> {
    if is_offered(result.bids, other) and every need in needs { serves(result.bids, other, need) } {
      cost(result.bids, result.accepted) <= cost(result.bids, other)
    }
  }

  // Nobody's rate is below their accepted offer.
  claim every i, bid in result.bids {
    if result.accepted[i] > 0 { bid.price <= price_in(result.margins, :row(bid.row)) }
  }

  // Nobody who asked for less than their row's price is turned away.
  claim every i, bid in result.bids {
    if bid.price < price_in(result.margins, :row(bid.row)) { result.accepted[i] == bid.kw }
  }

  // Whatever is bought is needed by some zone, whose price covers it.
  claim every i, bid in result.bids {
    if result.accepted[i] > 0 {
      any need in needs {
        relies_on(result.bids, result.accepted, need, bid.row)
          and bid.price <= price_in(result.margins, need.zone)
      }
    }
  }

  // No price is made up.
  claim every margin in result.margins {
    margin.price == 0 or had_to_pay(result.bids, result.accepted, needs, margin.zone, margin.price)
  }

  by_price = bids.sorted_by(bid => bid.price)
  inner_first = needs.sorted_by(need => -need.zone.depth())
  var accepted = List<Power>.filled(bids.size, 0), margins = List<Margin>()
  for done, need in inner_first {
    invariant margins.size == done
      and every k, margin in margins { margin.zone == inner_first[k].zone }
    invariant is_tight(by_price, accepted, inner_first, margins)
    invariant is_all_needed(by_price, accepted, inner_first, margins)

    // Each margin so far is a price that its zone had to pay.
    invariant are_all_paid(by_price, accepted, inner_first, margins)

    // An outer zone only buys more, so it never undoes an inner one's work.
    invariant every k in 0..done { serves(by_price, accepted, inner_first[k]) }

    spec earlier = accepted
    price = buy_for(need, by_price, edit accepted)
    proof stays_all_needed(by_price, earlier, accepted, inner_first, margins, price)
    proof stay_all_paid(by_price, earlier, accepted, inner_first, margins, price)
    margins.push(Margin { zone: need.zone, price })
  }

  prove is_inner_first(margins) and follows_prices(by_price, accepted, margins)
  prove every other: List<Power> {
    if is_offered(by_price, other) and every need in needs { serves(by_price, other, need) } {
      cost(by_price, accepted) <= cost(by_price, other)
    }
  } by {
    is_no_dearer(by_price, accepted, other, inner_first, margins)
  }

  prove every k, margin in margins {
    if margin.price > 0 {
      had_to_pay(by_price, accepted, inner_first, margin.zone, margin.price)
    }
  } by {
    paid_for_itself(by_price, accepted, inner_first, margins, k)
  }

  Clearing { bids: by_price, accepted, margins }
}

// Buys what the zone still lacks, and returns the last price that it paid.
fn buy_for(need: Need, by_price: [Bid], edit accepted: [Power]) -> Price {
  proved require is_offered(by_price, accepted)
  proved require every j in 0..by_price.size {
    every i in 0..j { by_price[i].price <= by_price[j].price }
  }

  claim is_offered(by_price, accepted) and serves(by_price, accepted, need)
  claim every i in 0..by_price.size { (old accepted)[i] <= accepted[i] }
  claim every i, bid in by_price {
    if accepted[i] != (old accepted)[i] { need.zone.has(bid.row) and bid.price <= result }
  }

  claim every i, bid in by_price {
    if need.zone.has(bid.row) and bid.price < result { accepted[i] == bid.kw }
  }

  claim if result > 0 or accepted != old accepted {
    watts_cut(by_price, accepted, need.zone) <= need.kw.units
  }

  claim result == 0
    or any i, bid in by_price { accepted[i] > (old accepted)[i] and bid.price == result }

  var lacking = need.kw - cut_in(by_price, accepted, need.zone), price: Price = 0
  for at, bid in by_price {
    // The prover can find most of these itself, but they show why each claim holds.
    invariant lacking.units == need.kw.units - watts_cut(by_price, accepted, need.zone)
    invariant is_offered(by_price, accepted)
    invariant if price > 0 or accepted != old accepted { lacking >= 0 }
    invariant every i in at..by_price.size { price <= by_price[i].price }
    invariant every i in 0..at {
      if need.zone.has(by_price[i].row) and (lacking > 0 or by_price[i].price < price) {
        accepted[i] == by_price[i].kw
      }
    }

    invariant every i in 0..by_price.size { (old accepted)[i] <= accepted[i] }
    invariant every i, other in by_price {
      if accepted[i] != (old accepted)[i] { need.zone.has(other.row) and other.price <= price }
    }

    invariant price == 0
      or any i, other in by_price { accepted[i] > (old accepted)[i] and other.price == price }

    if lacking <= 0 { break }
    if not need.zone.has(bid.row) or accepted[at] == bid.kw { continue }
    bought = min(lacking, bid.kw - accepted[at])
    spec earlier = accepted
    accepted[at] += bought

    // The proof takes a long search without this step.
    proof one_bid_adds_to_cut(by_price, earlier, accepted, need.zone, at)
    lacking -= bought
    price = bid.price
  }

  price
}

proof fn one_bid_adds_to_cut(bids: [Bid], plan: [Power], more: [Power], zone: Zone, at: Int) {
  require 0 <= at < bids.size, zone.has(bids[at].row)
  require every i in 0..bids.size { i == at or watts_at(more, i) == watts_at(plan, i) }
  claim watts_cut(bids, more, zone) - watts_cut(bids, plan, zone)
    == watts_at(more, at) - watts_at(plan, at)
}

pub fn cut_in(bids: [Bid], accepted: [Power], zone: Zone) -> Kw {
  require accepted.size == bids.size
  claim result.units == watts_cut(bids, accepted, zone)

  var total: Kw = 0
  for i, bid in bids {
    if zone.has(bid.row) { total += accepted[i] }
  }

  total
}

// A zone's price is the highest that it, or a zone around it, had to pay. They aren't added up,
// which would pay for the same kilowatt again at each level.
pub fn price_in(margins: [Margin], zone: Zone) -> Price {
  claim every margin in margins {
    if margin.zone.encloses(zone) { margin.price <= result }
  }

  claim result == 0
    or any margin in margins { margin.zone.encloses(zone) and margin.price == result }

  var price: Price = 0
  for margin in margins {
    if margin.zone.encloses(zone) { price = max(price, margin.price) }
  }

  price
}
