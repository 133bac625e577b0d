// What's announced at closing: an award for each meter that has to cut, and each zone's outcome.
import ./clearing { Bid, Clearing, Need, price_in, watts_at, watts_cut }
import ./loads { Load }
import ./units { Kw, Power, Price }
import ./zones { Row, Zone }

// All of a meter's accepted kilowatts earn one rate, which is its row's price.
pub data Award { kw: Power, rate: Price }

// By the meter's name and its row.
pub type Awards = Map<(Text, Row), Award>

pub data Outcome { zone: Zone, cut_kw: Kw, missing_kw: Kw, price: Price }

// `outcomes` has one for each load, in the same order.
pub data Decision { awards: Awards, outcomes: List<Outcome> }

pub spec fn watts_awarded(awards: Awards, zone: Zone) -> Int {
  awards.entry_list().sum(entry => if zone.has(entry.key.1) { entry.value.kw.units } else { 0 })
}

pub spec fn watts_offered(bids: [Bid], zone: Zone) -> Int {
  bids.sum(bid => if zone.has(bid.row) { bid.kw.units } else { 0 })
}

// How much one meter is willing to cut at this rate.
pub spec fn watts_willing(bids: [Bid], key: (Text, Row), rate: Price) -> Int {
  bids.sum(bid => if (bid.meter, bid.row) == key and bid.price <= rate { bid.kw.units } else { 0 })
}

pub fn decide(loads: [Load], bids: [Bid]) -> Decision {
  claim result.outcomes.size == loads.size

  // With the awarded cuts, each zone is within its limit, or is over by just what's reported.
  claim every i, load in loads {
    result.outcomes[i].zone == load.zone
      and result.outcomes[i].missing_kw.units
        == watts_over(load, watts_awarded(result.awards, load.zone))
  }

  // It would be over by as much if every offer were accepted.
  claim every i, load in loads {
    result.outcomes[i].missing_kw.units == watts_over(load, watts_offered(bids, load.zone))
  }

  // No meter has to cut more than it offered at its rate, which is the price announced for its row.
  claim every key, won in result.awards { won.kw.units <= watts_willing(bids, key, won.rate) }
  claim every key, won in result.awards {
    every outcome in result.outcomes {
      if outcome.zone == :row(key.1) { won.rate == outcome.price }
    }
  }

  var needs = List<Need>()
  for load in loads {
    kw = load.excess_after(0)
    if kw > 0 { needs.push(Need { zone: load.zone, kw }) }
  }

  cleared = clearing.clear(needs, bids)
  awards = award(cleared)
  var outcomes = List<Outcome>()
  for load in loads {
    cut_kw = awarded_in(awards, load.zone)
    outcomes.push(Outcome {
      zone: load.zone,
      cut_kw,
      missing_kw: load.excess_after(cut_kw),
      price: price_in(cleared.margins, load.zone),
    })
  }

  prove every load in loads {
    watts_over(load, watts_cut(cleared.bids, cleared.accepted, load.zone))
      == watts_over(load, watts_offered(bids, load.zone))
  } by {
    misses_least(load, bids, cleared, needs)
  }

  Decision { awards, outcomes }
}

pub spec fn watts_over(load: Load, cut: Int) -> Int {
  if load.max_kw is some(limit) { max(load.normal_kw.units - cut - limit.units, 0) } else { 0 }
}

proof fn misses_least(load: Load, bids: [Bid], cleared: Clearing, needs: [Need]) {
  require is_permutation(cleared.bids, bids), clearing.is_offered(cleared.bids, cleared.accepted)
  require every need in needs { clearing.serves(cleared.bids, cleared.accepted, need) }
  require watts_over(load, 0) == 0 or any need in needs {
    need.zone == load.zone and need.kw.units == watts_over(load, 0)
  }

  claim watts_over(load, watts_cut(cleared.bids, cleared.accepted, load.zone))
    == watts_over(load, watts_offered(bids, load.zone))

  prove watts_offered(bids, load.zone) == watts_offered(cleared.bids, load.zone)
}

fn award(cleared: Clearing) -> Awards {
  proved require every i, bid in cleared.bids {
    cleared.accepted[i] <= bid.kw
      and (cleared.accepted[i] == 0 or bid.price <= price_in(cleared.margins, :row(bid.row)))
  }

  // Each accepted kilowatt is in exactly one award, however many limits it helps to meet.
  claim every zone: Zone {
    watts_awarded(result, zone) == watts_cut(cleared.bids, cleared.accepted, zone)
  }

  // Each accepted bid goes to its own meter, at its row's price.
  claim every i, bid in cleared.bids {
    if cleared.accepted[i] > 0 {
      result.get((bid.meter, bid.row)) is some(won) and won.kw >= cleared.accepted[i]
    }
  }

  claim every key, won in result { won.rate == price_in(cleared.margins, :row(key.1)) }
  claim every key, won in result { won.kw.units <= watts_willing(cleared.bids, key, won.rate) }

  var awards = Awards()
  for at, bid in cleared.bids {
    invariant every key, won in awards {
      won.rate == price_in(cleared.margins, :row(key.1))
        and won.kw.units <= watts_willing(cleared.bids[..at], key, won.rate)
    }

    invariant every zone: Zone {
      watts_awarded(awards, zone) == range_list(0, at)
        .sum(i => if zone.has(cleared.bids[i].row) { watts_at(cleared.accepted, i) } else { 0 })
    }

    if cleared.accepted[at] == 0 { continue }
    edit won = awards.get_or_insert_by((bid.meter, bid.row), () => {
      Award { kw: 0, rate: price_in(cleared.margins, :row(bid.row)) }
    })

    won.kw += cleared.accepted[at]
  }

  awards
}

fn awarded_in(awards: Awards, zone: Zone) -> Kw {
  claim result.units == watts_awarded(awards, zone)

  var total: Kw = 0
  for (_, row), won in awards {
    if zone.has(row) { total += won.kw }
  }

  total
}
