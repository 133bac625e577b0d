// A meter's award, which has a part for each round that it won in.
import server/store
import ./units { Kw, Power, Price }

pub data Part { round: Int, kw: Power, rate: Price }

// The oldest part is first.
pub data Award { parts: List<Part> } where parts.size >= 1

pub Award is store.Row {
  version = 2
  fn upgrade(take saved: AwardV1) -> Award {
    Award { parts: [Part { round: 1, kw: saved.kw, rate: saved.rate }] }
  }
}

// An award as it was saved before there were rounds.
pub data AwardV1 { kw: Power, rate: Price }
pub AwardV1 is store.Row

pub spec fn watts_in(parts: [Part]) -> Int { parts.sum(it => it.kw.units) }

pub fn Award.kw(self) -> Kw {
  claim result.units == watts_in(@parts)

  @parts.sum(it => it.kw)
}

// The rate of every part, or none if they differ.
pub fn Award.rate(self) -> Price? {
  claim every rate: Price { (result == rate) == @parts.all(it => it.rate == rate) }

  first = @parts[0].rate
  if @parts.all(it => it.rate == first) { first } else { none }
}
