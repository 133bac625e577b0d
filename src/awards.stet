// What's announced when a round closes: what each meter has to cut, and each zone's outcome.
part limit_lemmas

import ./clearing {
  Bid, Clearing, Need, cost, had_to_pay, is_offered, price_in, relies_on, serves, watts_at,
  watts_cut,
}
import ./loads { Load }
import ./units { Kw, Power, Price }
import ./zones { Row, Zone }

// All the kilowatts that a round accepts from a meter earn one rate, which is its row's price.
pub data Cut { kw: Power, rate: Price }

// By the meter's name and its row.
pub type Awards = Map<(Text, Row), Cut>

pub data Outcome { zone: Zone, cut_kw: Kw, missing_kw: Kw, price: Price }

// `outcomes` has one for each load, in the same order. `chosen` says which blocks the awards are
// made of, which only claims need to know.
pub data Decision { awards: Awards, outcomes: List<Outcome>, chosen: ProofOnly<Clearing> }

pub spec fn watts_awarded(awards: Awards, zone: Zone) -> Int {
  awards.entry_list().sum(entry => if zone.has(entry.key.1) { entry.value.kw.units } else { 0 })
}

pub spec fn watts_offered(bids: [Bid], zone: Zone) -> Int {
  bids.sum(bid => if zone.has(bid.row) { bid.kw.units } else { 0 })
}

// How much one meter is willing to cut at this rate.
pub spec fn watts_willing(bids: [Bid], key: (Text, Row), rate: Price) -> Int {
  bids.sum(bid => if (bid.meter, bid.row) == key and bid.price <= rate { bid.kw.units } else { 0 })
}

// Each meter's award is the total of what was accepted from its bids among the first `count`.
pub spec fn adds_up(awards: Awards, cleared: Clearing, count: Int) -> Bool {
  every key: (Text, Row) {
    (awards.get(key)?.kw.units else 0) == range_list(0, count).sum(i => {
      if cleared.bids.get(i) is some(bid) and (bid.meter, bid.row) == key {
        watts_at(cleared.accepted, i)
      } else {
        0
      }
    })
  }
}

// The plan leaves no zone further over its limit than the awards do.
pub spec fn does_as_well(bids: [Bid], plan: [Power], awards: Awards, loads: [Load]) -> Bool {
  is_offered(bids, plan) and every load in loads {
    watts_over(load, watts_cut(bids, plan, load.zone))
      <= watts_over(load, watts_awarded(awards, load.zone))
  }
}

// With one watt less cut in this row, the zone would be over its limit.
pub spec fn depends_on(load: Load, awards: Awards, row: Row) -> Bool {
  load.zone.has(row) and watts_over(load, watts_awarded(awards, load.zone) - 1) > 0
}

// No limit needs a cut in this row, other than that of `zone` or of a zone around it.
pub spec fn is_cut_for(zone: Zone, row: Row, awards: Awards, loads: [Load]) -> Bool {
  every load in loads {
    if depends_on(load, awards, row) { load.zone.encloses(zone) }
  }
}

// `price` is that of the dearest block that was bought for `zone`, or 0 if there's none.
pub spec fn is_price_of(
  zone: Zone,
  price: Price,
  chosen: Clearing,
  awards: Awards,
  loads: [Load],
) -> Bool {
  (every i, bid in chosen.bids {
    if chosen.accepted[i] > 0 and is_cut_for(zone, bid.row, awards, loads) { bid.price <= price }
  })
    and (price == 0 or any i, bid in chosen.bids {
      chosen.accepted[i] > 0 and is_cut_for(zone, bid.row, awards, loads) and bid.price == price
    })
}

pub fn decide(loads: [Load], bids: [Bid]) -> Decision {
  // The awards are made of blocks that were offered, and have each of their kilowatts just once.
  claim is_permutation(result.chosen.bids, bids)
    and is_offered(result.chosen.bids, result.chosen.accepted)
  claim adds_up(result.awards, result.chosen, bids.size)

  // No other choice of blocks that does as well for every limit costs less.
  claim every other: List<Power> {
    if does_as_well(result.chosen.bids, other, result.awards, loads) {
      cost(result.chosen.bids, result.chosen.accepted) <= cost(result.chosen.bids, other)
    }
  }

  // Not one watt is bought that no limit needs, even if it's free.
  claim every key, won in result.awards {
    won.kw > 0 and any load in loads { depends_on(load, result.awards, key.1) }
  }

  // A zone's cut is the total of the awards in it.
  claim result.outcomes.size == loads.size
  claim every outcome in result.outcomes {
    outcome.cut_kw.units == watts_awarded(result.awards, outcome.zone)
  }

  // With the awarded cuts, each zone is within its limit, or is over by just what's reported.
  claim every i, load in loads {
    result.outcomes[i].zone == load.zone
      and result.outcomes[i].missing_kw.units
        == watts_over(load, watts_awarded(result.awards, load.zone))
  }

  // It would be over by as much if every offer were accepted.
  claim every i, load in loads {
    result.outcomes[i].missing_kw.units == watts_over(load, watts_offered(bids, load.zone))
  }

  // No meter has to cut more than it offered at its rate, which is the price announced for its row.
  claim every key, won in result.awards { won.kw.units <= watts_willing(bids, key, won.rate) }
  claim every key, won in result.awards {
    every outcome in result.outcomes {
      if outcome.zone == :row(key.1) { won.rate == outcome.price }
    }
  }

  // A zone's price is that of the dearest block that it, or a zone around it, had to buy.
  claim every outcome in result.outcomes {
    is_price_of(outcome.zone, outcome.price, result.chosen, result.awards, loads)
  }

  // No rate is above every offer.
  claim every _, won in result.awards { won.rate == 0 or bids.any(bid => bid.price == won.rate) }

  // A block is accepted in full if it's cheaper than its row's price, and not at all if it's
  // dearer.
  claim every i, bid in result.chosen.bids {
    every outcome in result.outcomes {
      if outcome.zone == :row(bid.row) and bid.price != outcome.price {
        result.chosen.accepted[i] == if bid.price < outcome.price { bid.kw } else { 0 }
      }
    }
  }

  var needs = List<Need>()
  for load in loads {
    kw = load.excess_after(0)
    if kw > 0 { needs.push(Need { zone: load.zone, kw }) }
  }

  cleared = clearing.clear(needs, bids)
  awards = award(cleared)
  var outcomes = List<Outcome>()
  for load in loads {
    cut_kw = awarded_in(awards, load.zone)
    outcomes.push(Outcome {
      zone: load.zone,
      cut_kw,
      missing_kw: load.excess_after(cut_kw),
      price: price_in(cleared.margins, load.zone),
    })
  }

  prove every load in loads {
    watts_over(load, watts_cut(cleared.bids, cleared.accepted, load.zone))
      == watts_over(load, watts_offered(bids, load.zone))
  } by {
    misses_least(load, bids, cleared, needs)
  }

  prove are_needs_of(needs, loads)
  prove every other: List<Power> {
    if does_as_well(cleared.bids, other, awards, loads) {
      every need in needs { serves(cleared.bids, other, need) }
    }
  } by {
    serves_as_well(cleared, other, awards, loads, needs)
  }

  prove every load in loads {
    is_price_of(load.zone, price_in(cleared.margins, load.zone), cleared, awards, loads)
  } by {
    prices_zone(load.zone, cleared, awards, loads, needs)
  }

  Decision { awards, outcomes, chosen: proof_only(cleared) }
}

pub spec fn watts_over(load: Load, cut: Int) -> Int {
  if load.max_kw is some(limit) { max(load.normal_kw.units - cut - limit.units, 0) } else { 0 }
}

fn award(cleared: Clearing) -> Awards {
  proved require every i, bid in cleared.bids {
    cleared.accepted[i] <= bid.kw
      and (cleared.accepted[i] == 0 or bid.price <= price_in(cleared.margins, :row(bid.row)))
  }

  // Each accepted kilowatt is in exactly one award, however many limits it helps to meet.
  claim every zone: Zone {
    watts_awarded(result, zone) == watts_cut(cleared.bids, cleared.accepted, zone)
  }

  // Each accepted bid goes to its own meter, at its row's price.
  claim adds_up(result, cleared, cleared.bids.size)
  claim every i, bid in cleared.bids {
    if cleared.accepted[i] > 0 {
      result.get((bid.meter, bid.row)) is some(won) and won.kw >= cleared.accepted[i]
    }
  }

  claim every key, won in result {
    won.kw > 0 and any i, bid in cleared.bids { bid.row == key.1 and cleared.accepted[i] > 0 }
  }

  claim every key, won in result { won.rate == price_in(cleared.margins, :row(key.1)) }
  claim every key, won in result { won.kw.units <= watts_willing(cleared.bids, key, won.rate) }

  var awards = Awards()
  for at, bid in cleared.bids {
    invariant every key, won in awards {
      won.rate == price_in(cleared.margins, :row(key.1))
        and won.kw.units <= watts_willing(cleared.bids[..at], key, won.rate)
    }

    invariant every key, won in awards {
      won.kw > 0
        and any i, earlier in cleared.bids { earlier.row == key.1 and cleared.accepted[i] > 0 }
    }

    invariant adds_up(awards, cleared, at)
    invariant every zone: Zone {
      watts_awarded(awards, zone) == range_list(0, at)
        .sum(i => if zone.has(cleared.bids[i].row) { watts_at(cleared.accepted, i) } else { 0 })
    }

    if cleared.accepted[at] == 0 { continue }
    edit won = awards.get_or_insert_by((bid.meter, bid.row), () => {
      Cut { kw: 0, rate: price_in(cleared.margins, :row(bid.row)) }
    })

    won.kw += cleared.accepted[at]
  }

  awards
}

fn awarded_in(awards: Awards, zone: Zone) -> Kw {
  claim result.units == watts_awarded(awards, zone)

  var total: Kw = 0
  for (_, row), won in awards {
    if zone.has(row) { total += won.kw }
  }

  total
}
