// Why `clear` buys nothing that isn't needed.
//
// A zone that buys stops at its need. It can only end up with more if a zone around it buys there
// too, and then that zone stops at its own need, having paid at least as much.
part of clearing

// The needs that have `margins` have had their turns, and the next one takes `plan` to `more` by
// paying up to `price`.
spec fn is_turn(
  bids: [Bid],
  plan: [Power],
  more: [Power],
  needs: [Need],
  margins: [Margin],
  price: Price,
) -> Bool {
  need = needs.get(margins.size) else return false
  is_offered(bids, plan)
    and is_offered(bids, more)
    and (more == plan or watts_cut(bids, more, need.zone) <= need.kw.units)
    and (every i, bid in bids {
      if more[i] != plan[i] {
        plan[i] < more[i] and need.zone.has(bid.row) and bid.price <= price
      }
    })
    and every k, margin in margins {
      margin.zone == needs[k].zone
        and need.zone.depth() <= margin.zone.depth()
        and every i, bid in bids {
          if margin.zone.has(bid.row) and bid.price < margin.price { plan[i] == bid.kw }
        }
    }
}

spec fn is_needed(bids: [Bid], plan: [Power], needs: [Need], margins: [Margin], bid: Bid) -> Bool {
  any k, margin in margins {
    k < needs.size and relies_on(bids, plan, needs[k], bid.row) and bid.price <= margin.price
  }
}

spec fn is_all_needed(bids: [Bid], plan: [Power], needs: [Need], margins: [Margin]) -> Bool {
  every i, bid in bids {
    if watts_at(plan, i) > 0 { is_needed(bids, plan, needs, margins, bid) }
  }
}

proof fn stays_all_needed(
  bids: [Bid],
  plan: [Power],
  more: [Power],
  needs: [Need],
  margins: [Margin],
  price: Price,
) {
  require is_turn(bids, plan, more, needs, margins, price),
    is_all_needed(bids, plan, needs, margins)

  spec next = margins + [Margin { zone: needs[margins.size].zone, price }]
  claim is_all_needed(bids, more, needs, next)

  prove every i, bid in bids {
    if more[i] > 0 { is_needed(bids, more, needs, next, bid) }
  } by {
    prove next[margins.size].price == price
    if more[i] == plan[i] {
      prove is_needed(bids, plan, needs, margins, bid)
      prove every k, margin in margins {
        if relies_on(bids, plan, needs[k], bid.row) and bid.price <= margin.price {
          is_needed(bids, more, needs, next, bid)
        }
      } by {
        prove next[k] == margin
        if more != plan
            and (not needs[margins.size].zone.encloses(margin.zone) or price < margin.price) {
          leaves_dear_zone_alone(bids, plan, more, margin, next[margins.size])
        }
      }
    }
  }
}
