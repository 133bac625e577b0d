// Why no plan is cheaper than the one that `clear` chooses.
//
// Value each kilowatt at its row's price. The chosen plan buys every bid below that price and none
// above it, so another plan can only cost less if it's worth less. But a row's price is made of the
// premiums that its zones pay over the zones around them, and in a zone with a premium the chosen
// plan buys no more than it must. So any plan that serves the needs is worth at least as much.
part of clearing

// The price that the margins from `first` on give to a zone.
spec fn cents_from(margins: [Margin], first: Int, zone: Zone) -> Int {
  decreases margins.size - first
  claim result >= 0
  claim every k in 0..margins.size {
    if 0 <= first <= k and margins[k].zone.encloses(zone) { margins[k].price.units <= result }
  }

  claim result == 0 or any k in 0..margins.size {
    first <= k and margins[k].zone.encloses(zone) and margins[k].price.units == result
  }

  margin = margins.get(first) else return 0
  outer = cents_from(margins, first + 1, zone)
  if margin.zone.encloses(zone) { max(margin.price.units, outer) } else { outer }
}

// The plan's first `count` bids, valued at the prices that the margins from `first` on give them.
spec fn worth(bids: [Bid], plan: [Power], margins: [Margin], first: Int, count: Int) -> Int {
  bid = bids.get(count - 1) else return 0
  worth(bids, plan, margins, first, count - 1)
    + cents_from(margins, first, :row(bid.row)) * watts_at(plan, count - 1)
}

spec fn is_inner_first(margins: [Margin]) -> Bool {
  every j in 0..margins.size {
    every i in 0..j { margins[i].zone.depth() >= margins[j].zone.depth() }
  }
}

// The zone paid more than any zone around it.
spec fn has_premium(margins: [Margin], k: Int) -> Bool {
  0 <= k < margins.size and margins[k].price > 0 and every j in k + 1..margins.size {
    if margins[j].zone.encloses(margins[k].zone) { margins[j].price < margins[k].price }
  }
}

proof fn rows_share_outer_price(margins: [Margin], k: Int, first: Int, row: Row) {
  require is_inner_first(margins), 0 <= k < first <= margins.size, margins[k].zone.has(row)
  decreases margins.size - first
  claim cents_from(margins, first, :row(row)) == cents_from(margins, first, margins[k].zone)

  if first < margins.size { rows_share_outer_price(margins, k, first + 1, row) }
}

proof fn premium_adds_worth(
  bids: [Bid],
  plan: [Power],
  margins: [Margin],
  k: Int,
  premium: Int,
  count: Int,
) {
  require is_inner_first(margins), 0 <= k < margins.size, 0 <= count <= bids.size
  require premium == max(margins[k].price.units - cents_from(margins, k + 1, margins[k].zone), 0)
  claim worth(bids, plan, margins, k, count)
    == worth(bids, plan, margins, k + 1, count)
      + premium * range_list(0, count)
        .sum(i => if margins[k].zone.has(bids[i].row) { watts_at(plan, i) } else { 0 })

  if count > 0 {
    premium_adds_worth(bids, plan, margins, k, premium, count - 1)
    row = bids[count - 1].row
    if margins[k].zone.has(row) {
      rows_share_outer_price(margins, k, k + 1, row)
      prove cents_from(margins, k, :row(row)) == cents_from(margins, k + 1, :row(row)) + premium
    } else {
      prove cents_from(margins, k, :row(row)) == cents_from(margins, k + 1, :row(row))
    }
  }
}

proof fn is_worth_least(bids: [Bid], plan: [Power], other: [Power], margins: [Margin], first: Int) {
  require is_inner_first(margins), 0 <= first <= margins.size
  require every k, margin in margins {
    if has_premium(margins, k) {
      watts_cut(bids, plan, margin.zone) <= watts_cut(bids, other, margin.zone)
    }
  }

  decreases margins.size - first
  claim worth(bids, plan, margins, first, bids.size)
    <= worth(bids, other, margins, first, bids.size)

  if first < margins.size {
    is_worth_least(bids, plan, other, margins, first + 1)
    zone = margins[first].zone
    premium = max(margins[first].price.units - cents_from(margins, first + 1, zone), 0)
    premium_adds_worth(bids, plan, margins, first, premium, bids.size)
    premium_adds_worth(bids, other, margins, first, premium, bids.size)
  }
}

// The plan buys every bid below its row's price, and none above it.
spec fn follows_prices(bids: [Bid], plan: [Power], margins: [Margin]) -> Bool {
  every i, bid in bids {
    (bid.price.units <= cents_from(margins, 0, :row(bid.row)) or watts_at(plan, i) == 0)
      and (bid.price.units >= cents_from(margins, 0, :row(bid.row))
        or watts_at(plan, i) == bid.kw.units)
  }
}

proof fn cost_follows_worth(
  bids: [Bid],
  plan: [Power],
  other: [Power],
  margins: [Margin],
  count: Int,
) {
  require is_offered(bids, other), follows_prices(bids, plan, margins), 0 <= count <= bids.size
  claim range_list(0, count).sum(i => bids[i].price.units * watts_at(plan, i))
      - worth(bids, plan, margins, 0, count)
    <= range_list(0, count).sum(i => bids[i].price.units * watts_at(other, i))
      - worth(bids, other, margins, 0, count)

  if count > 0 {
    last = count - 1
    cost_follows_worth(bids, plan, other, margins, last)
    loss = bids[last].price.units - cents_from(margins, 0, :row(bids[last].row))
    prove loss * watts_at(plan, last) <= loss * watts_at(other, last)
  }
}

// No zone that pays a premium has bought more than it needs.
spec fn is_tight(bids: [Bid], plan: [Power], needs: [Need], margins: [Margin]) -> Bool {
  every k, need in needs {
    if has_premium(margins, k) { watts_cut(bids, plan, need.zone) <= need.kw.units }
  }
}

proof fn is_no_dearer(
  bids: [Bid],
  plan: [Power],
  other: [Power],
  needs: [Need],
  margins: [Margin],
) {
  require margins.size == needs.size, every k, margin in margins { margin.zone == needs[k].zone }
  require is_inner_first(margins), is_offered(bids, plan), follows_prices(bids, plan, margins)
  require is_tight(bids, plan, needs, margins)
  require is_offered(bids, other), every need in needs { serves(bids, other, need) }
  claim cost(bids, plan) <= cost(bids, other)

  is_worth_least(bids, plan, other, margins, 0)
  cost_follows_worth(bids, plan, other, margins, bids.size)
}
