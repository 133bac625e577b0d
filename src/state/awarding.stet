// The prices and awards that closing a round saves.
part of state

fn keep_awarding_rules(before: State, after: State, edit tx: Tx) {
  at_closing = after.outcomes.all_changes(before.outcomes, ((id, number), was, _) => {
    was is none and closed_round(before, after, id) == number
  })

  kept_at_closing = tx.keeps_rule("a round's prices are set once, at its closing", at_closing)
  proved require kept_at_closing

  only_grows = after.awards.all_changes(before.awards, ((id, _), was, award) => {
    closed_round(before, after, id) is some(number) and adds_part(was, award, number)
  })

  kept_only_grows =
    tx.keeps_rule("an award keeps its parts, and gains one as a round closes", only_grows)
  proved require kept_only_grows

  // Checking this would double the time that closing takes, so it's proved and never runs.
  proved require tx.skips_proof or every id: Text {
    if closed_round(before, after, id) is some(number) {
      saves_decision(
        before,
        after,
        (id, number),
        decide(before.loads_left(id), unseal(before, id, number)),
      )
    }
  }

  within_max_price = after.awards.all_changes(before.awards, ((id, _), _, award) => {
    won = award?.parts.last() else return true
    won.rate <= (after.auctions.get(id)?.round(won.round)?.max_price else return true)
  })

  tx.guard_rule("no rate is above its round's max_price", within_max_price)

  within_normal_use = after.awards.all_changes(before.awards, (key, _, _) => {
    after.posted_meters.get(key) is some(meter) and after.won_kw(key) <= meter.normal_kw
  })

  tx.guard_rule("nobody has to cut more than their normal use", within_normal_use)

  // A rate and a cut come from an offer that an earlier change saved, so these proofs rest on
  // what `State.rules` carries along.
  if not tx.skips_proof {
    proved require if before.has_capped_offers() { within_max_price }
    proved require if before.has_fitting_offers() { within_normal_use }
  }
}

// The number of the auction's round that the change closes.
fn closed_round(before: State, after: State, id: Str) -> Int? {
  number = try before.auctions.get(id)?.open_round()
  if after.auctions.get(id)?.round(number)?.status == :closed { number } else { none }
}

// The award has the parts that it had, and then one for that round.
fn adds_part(was: Award?, award: Award?, number: Int) -> Bool {
  parts = award?.parts else return false
  parts[..parts.size - 1] == (was?.parts else []) and parts.last()?.round == number
}

// The change saves the decision's outcomes and adds each of its cuts to its meter's award. No
// other award changes.
spec fn saves_decision(before: State, after: State, round: RoundKey, decision: Decision) -> Bool {
  (id, number) = round
  after.outcomes.row(round) == decision.outcomes
    and (every key, won in decision.awards {
      after.awards.row((id, key.0))?.parts
        == before.parts_of((id, key.0)) + [Part { round: number, kw: won.kw, rate: won.rate }]
    })
    and every name: Text {
      after.awards.row((id, name)) == before.awards.row((id, name))
        or any key, _ in decision.awards { key.0 == name }
    }
}
