// What an auction's rounds come to together.
part of state

// What all the auction's rounds have bought in the zone of its load `at`.
pub spec fn State.watts_bought(self, id: Str, at: Int) -> Int {
  range_list(0, max_rounds).sum(i => @outcomes.row((id, i + 1))?.get(at)?.cut_kw.units else 0)
}

// What's been bought for each of the auction's loads.
fn State.cuts_of(self, id: Str, load_count: Size) -> List<Kw> {
  claim result.size == load_count and every at, kw in result { kw.units == @watts_bought(id, at) }

  rounds = List.filled_by(max_rounds, i => @outcomes.get((id, i + 1)))
  List.filled_by(load_count, at => {
    rounds.sum(outcomes => if outcomes is some(all) { all[at].cut_kw } else { 0 })
  })
}

// Each zone's outcome over every round so far, with round 1's price. It's none until that closes.
pub fn State.standing(self, id: Str) -> List<Outcome>? {
  first = try @outcomes.get((id, 1))
  loads = @loads_of(id)
  cuts = @cuts_of(id, loads.size)
  List.filled_by(loads.size, at => Outcome {
    zone: loads[at].zone,
    cut_kw: cuts[at],
    missing_kw: loads[at].excess_after(cuts[at]),
    price: first[at].price,
  })
}

// The loads that the next round has to bring within their limits: each less its earlier cuts.
pub fn State.loads_left(self, id: Str) -> List<Load> {
  // Closing and its rule both call this, so only this claim would notice a mistake in it.
  claim @loads.row(id) is some(loads) and result.size == loads.size and every at, load in loads {
    result[at].zone == load.zone
      and result[at].max_kw == load.max_kw
      and result[at].normal_kw.units == load.normal_kw.units - @watts_bought(id, at)
  }

  loads = @loads_of(id)
  cuts = @cuts_of(id, loads.size)
  List.filled_by(loads.size, at => Load { ..loads[at], normal_kw: loads[at].normal_kw - cuts[at] })
}

// What the meter has won in all the auction's rounds.
pub fn State.won_kw(self, key: MeterKey) -> Kw {
  claim result.units == watts_in(@parts_of(key))

  @awards.get(key)?.kw() else 0
}

pub spec fn State.parts_of(self, key: MeterKey) -> [Part] { @awards.row(key)?.parts else [] }
