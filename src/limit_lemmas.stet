// `clear`'s claims are about needs and plans. These turn them into `decide`'s, which are about
// limits and awards.
part of awards

spec fn is_need_of(need: Need, load: Load) -> Bool {
  need.zone == load.zone and need.kw > 0 and need.kw.units == watts_over(load, 0)
}

spec fn are_needs_of(needs: [Need], loads: [Load]) -> Bool {
  (every need in needs {
    any load in loads { is_need_of(need, load) }
  })
    and every load in loads {
      watts_over(load, 0) == 0 or any need in needs { is_need_of(need, load) }
    }
}

proof fn misses_least(load: Load, bids: [Bid], cleared: Clearing, needs: [Need]) {
  require is_permutation(cleared.bids, bids), is_offered(cleared.bids, cleared.accepted)
  require every need in needs { serves(cleared.bids, cleared.accepted, need) }
  require watts_over(load, 0) == 0 or any need in needs {
    need.zone == load.zone and need.kw.units == watts_over(load, 0)
  }

  claim watts_over(load, watts_cut(cleared.bids, cleared.accepted, load.zone))
    == watts_over(load, watts_offered(bids, load.zone))

  prove watts_offered(bids, load.zone) == watts_offered(cleared.bids, load.zone)
}

proof fn serves_as_well(
  cleared: Clearing,
  other: [Power],
  awards: Awards,
  loads: [Load],
  needs: [Need],
) {
  require does_as_well(cleared.bids, other, awards, loads)
  require every load in loads {
    watts_awarded(awards, load.zone) == watts_cut(cleared.bids, cleared.accepted, load.zone)
  }

  require every need in needs { serves(cleared.bids, cleared.accepted, need) }
  require are_needs_of(needs, loads)
  claim every need in needs { serves(cleared.bids, other, need) } by {
    cuts_as_much(cleared.bids, cleared.accepted, other, need)
  }
}

proof fn cuts_as_much(bids: [Bid], plan: [Power], other: [Power], need: Need) {
  require is_offered(bids, other), serves(bids, plan, need)
  require watts_cut(bids, other, need.zone) >= min(need.kw.units, watts_cut(bids, plan, need.zone))
  claim serves(bids, other, need)
}

proof fn prices_zone(zone: Zone, cleared: Clearing, awards: Awards, loads: [Load], needs: [Need]) {
  spec bids = cleared.bids
  spec plan = cleared.accepted

  require are_needs_of(needs, loads)
  require every load in loads {
    watts_awarded(awards, load.zone) == watts_cut(bids, plan, load.zone)
  }

  require every i, bid in bids {
    if plan[i] > 0 {
      any need in needs {
        relies_on(bids, plan, need, bid.row) and bid.price <= price_in(cleared.margins, need.zone)
      }
    }
  }

  require every margin in cleared.margins {
    margin.price == 0 or had_to_pay(bids, plan, needs, margin.zone, margin.price)
  }

  claim is_price_of(zone, price_in(cleared.margins, zone), cleared, awards, loads)

  prove every i, bid in bids {
    every load in loads {
      if plan[i] > 0 and load.zone.has(bid.row) { watts_cut(bids, plan, load.zone) > 0 }
    }
  }
}
