// What an auction's rounds come to together.
part of state

// What all the auction's rounds have bought in the zone of its load `at`.
pub spec fn State.watts_bought(self, id: Str, at: Int) -> Int {
  range_list(0, max_rounds).sum(i => @outcomes.row((id, i + 1))?.get(at)?.cut_kw.units else 0)
}

// The outcomes of each round that the auction can have, or none for one that hasn't closed.
pub fn State.outcomes_of(self, id: Str) -> List<List<Outcome>?> {
  claim result.size == max_rounds
    and every i, it in result { identical(it, @outcomes.row((id, i + 1))) }

  var rounds = List<List<Outcome>?>()
  for i in 0..max_rounds { rounds.push(@outcomes.get((id, i + 1))) }

  rounds
}

fn bought_in(rounds: [List<Outcome>?], at: Int) -> Kw {
  claim result.units == range_list(0, rounds.size).sum(i => rounds[i]?.get(at)?.cut_kw.units else 0)

  var total: Kw = 0
  for round in rounds {
    if round is some(outcomes) { total += outcomes[at].cut_kw }
  }

  total
}

// Each zone's outcome over every round so far, with round 1's price. It's none until that closes.
pub fn State.standing(self, id: Str) -> List<Outcome>? {
  claim (result is none) == not @outcomes.has((id, 1))
  claim if result is some(totals) and @loads.row(id) is some(loads) {
    totals.size == loads.size and every at, load in loads {
      totals[at].zone == load.zone
        and totals[at].cut_kw.units == @watts_bought(id, at)
        and totals[at].missing_kw.units == watts_over(load, @watts_bought(id, at))
        and totals[at].price == @outcomes.row((id, 1))?.get(at)?.price
    }
  }

  first = try @outcomes.get((id, 1))
  rounds = @outcomes_of(id)
  var totals = List<Outcome>()
  for at, load in @loads_of(id) {
    cut_kw = bought_in(rounds, at)
    totals.push(Outcome {
      zone: load.zone,
      cut_kw,
      missing_kw: load.excess_after(cut_kw),
      price: first[at].price,
    })
  }

  totals
}

// The loads that the next round has to bring within their limits: each less its earlier cuts.
pub fn State.loads_left(self, id: Str) -> List<Load> {
  // Closing and its rule both call this, so only this claim would notice a mistake in it.
  claim @loads.row(id) is some(loads) and result.size == loads.size and every at, load in loads {
    result[at].zone == load.zone
      and result[at].max_kw == load.max_kw
      and result[at].normal_kw.units == load.normal_kw.units - @watts_bought(id, at)
  }

  rounds = @outcomes_of(id)
  var left = List<Load>()
  for at, load in @loads_of(id) {
    left.push(Load { ..load, normal_kw: load.normal_kw - bought_in(rounds, at) })
  }

  left
}

// What the meter has won in all the auction's rounds.
pub fn State.won_kw(self, key: MeterKey) -> Kw {
  claim result.units == watts_in(@parts_of(key))

  @awards.get(key)?.kw() else 0
}

pub spec fn State.parts_of(self, key: MeterKey) -> [Part] { @awards.row(key)?.parts else [] }
