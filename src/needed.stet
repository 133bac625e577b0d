// Why `clear` buys nothing that isn't needed, and why each margin is a price that its zone had to
// pay.
//
// A zone that buys stops at its need. It can only end up with more if a zone around it buys there
// too, and then that zone stops at its own need, having paid at least as much. And a zone can
// only buy in inner zones whose needs are met, so none of them relies on what it buys.
part of clearing

// The needs that have `margins` have had their turns, and the next one takes `plan` to `more` by
// paying up to `price`.
spec fn is_turn(
  bids: [Bid],
  plan: [Power],
  more: [Power],
  needs: [Need],
  margins: [Margin],
  price: Price,
) -> Bool {
  need = needs.get(margins.size) else return false
  is_offered(bids, plan)
    and is_offered(bids, more)
    and (more == plan or watts_cut(bids, more, need.zone) <= need.kw.units)
    and (every i, bid in bids {
      if more[i] != plan[i] {
        plan[i] < more[i] and need.zone.has(bid.row) and bid.price <= price
      }
    })
    and every k, margin in margins {
      margin.zone == needs[k].zone
        and need.zone.depth() <= margin.zone.depth()
        and every i, bid in bids {
          if margin.zone.has(bid.row) and bid.price < margin.price { plan[i] == bid.kw }
        }
    }
}

spec fn is_needed(bids: [Bid], plan: [Power], needs: [Need], margins: [Margin], bid: Bid) -> Bool {
  any k, margin in margins {
    k < needs.size and relies_on(bids, plan, needs[k], bid.row) and bid.price <= margin.price
  }
}

spec fn is_all_needed(bids: [Bid], plan: [Power], needs: [Need], margins: [Margin]) -> Bool {
  every i, bid in bids {
    if watts_at(plan, i) > 0 { is_needed(bids, plan, needs, margins, bid) }
  }
}

proof fn stays_all_needed(
  bids: [Bid],
  plan: [Power],
  more: [Power],
  needs: [Need],
  margins: [Margin],
  price: Price,
) {
  require is_turn(bids, plan, more, needs, margins, price),
    is_all_needed(bids, plan, needs, margins)

  spec next = margins + [Margin { zone: needs[margins.size].zone, price }]
  claim is_all_needed(bids, more, needs, next)

  prove every i, bid in bids {
    if more[i] > 0 { is_needed(bids, more, needs, next, bid) }
  } by {
    prove next[margins.size].price == price
    if more[i] == plan[i] {
      prove every k, margin in margins {
        if relies_on(bids, plan, needs[k], bid.row) and bid.price <= margin.price {
          is_needed(bids, more, needs, next, bid)
        }
      }
    }
  }
}

// A bid at this price was bought where each of the first `k` needs has more than enough.
spec fn is_paid(bids: [Bid], plan: [Power], needs: [Need], k: Int, price: Price) -> Bool {
  any i, bid in bids {
    watts_at(plan, i) > 0 and bid.price == price and is_only_for(bids, plan, needs, k, bid.row)
  }
}

spec fn is_only_for(bids: [Bid], plan: [Power], needs: [Need], k: Int, row: Row) -> Bool {
  0 <= k < needs.size
    and needs[k].zone.has(row)
    and every j in 0..k { not relies_on(bids, plan, needs[j], row) }
}

spec fn are_all_paid(bids: [Bid], plan: [Power], needs: [Need], margins: [Margin]) -> Bool {
  every k, margin in margins {
    margin.price == 0 or is_paid(bids, plan, needs, k, margin.price)
  }
}

proof fn more_is_spare(bids: [Bid], plan: [Power], more: [Power], need: Need, at: Int) {
  require is_offered(bids, plan), is_offered(bids, more), serves(bids, plan, need)
  require every i in 0..bids.size { plan[i] <= more[i] }
  require 0 <= at < bids.size, plan[at] < more[at]
  claim not relies_on(bids, more, need, bids[at].row)
}

proof fn stay_all_paid(
  bids: [Bid],
  plan: [Power],
  more: [Power],
  needs: [Need],
  margins: [Margin],
  price: Price,
) {
  require is_turn(bids, plan, more, needs, margins, price), are_all_paid(bids, plan, needs, margins)
  require every k in 0..margins.size { serves(bids, plan, needs[k]) }
  require price == 0 or any i, bid in bids { plan[i] < more[i] and bid.price == price }
  claim are_all_paid(
    bids,
    more,
    needs,
    margins + [Margin { zone: needs[margins.size].zone, price }],
  )

  prove every need in needs {
    watts_cut(bids, plan, need.zone) <= watts_cut(bids, more, need.zone)
  }

  prove every i, bid in bids {
    if plan[i] < more[i] { is_only_for(bids, more, needs, margins.size, bid.row) }
  } by {
    prove every j in 0..margins.size { not relies_on(bids, more, needs[j], bid.row) } by {
      more_is_spare(bids, plan, more, needs[j], i)
    }
  }
}

// The needs that come later are no deeper, so any that has the bid is around the zone.
proof fn paid_for_itself(bids: [Bid], plan: [Power], needs: [Need], margins: [Margin], k: Int) {
  require margins.size == needs.size, every j, margin in margins { margin.zone == needs[j].zone }
  require is_inner_first(margins),
    0 <= k < margins.size,
    is_paid(bids, plan, needs, k, margins[k].price)
  claim had_to_pay(bids, plan, needs, margins[k].zone, margins[k].price)
}
