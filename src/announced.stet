// What an auction has to announce. `State.rules` proves it of every change.
part of state

// The auction has a copy of each of today's meters, and its zones' normal use adds up from them.
spec fn State.counts_every_meter(self, id: Str) -> Bool {
  @loads.row(id) is some(posted)
    and is_survey_of(posted, @meters.entries().map(((_, meter)) => meter))
    and every name: Text {
      if @meters.has(name) { @posted_meters.row((id, name)) == @meters.row(name) }
    }
}

// The change saves the decision's outcomes and adds each of its cuts to its meter's award. No
// other award changes.
spec fn saves_decision(before: State, after: State, round: RoundKey, decision: Decision) -> Bool {
  (id, number) = round
  after.outcomes.row(round) == decision.outcomes
    and (every key, won in decision.awards {
      after.awards.row((id, key.0))?.parts
        == before.parts_of((id, key.0)) + [Part { round: number, kw: won.kw, rate: won.rate }]
    })
    and every name: Text {
      after.awards.row((id, name)) == before.awards.row((id, name))
        or any key, _ in decision.awards { key.0 == name }
    }
}
