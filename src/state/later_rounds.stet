// Opening and ending a round after the first, and the limits that it may lower.
part of state

fn keep_later_round_rules(before: State, after: State, edit tx: Tx) {
  // Readings are paid by the award as it stands, so a clock that's set back mustn't add to it.
  before_readings = after.auctions.all_changes(before.auctions, (id, _, auction) => {
    auction?.open_round() is none or auction?.status == :open or after.readings.count_under(id) == 0
  })

  kept_before_readings = tx.keeps_rule("no round opens once there are readings", before_readings)
  proved require kept_before_readings

  only_lowered = after.loads.all_changes(before.loads, (id, was, now) => {
    is_new(before, after, id) or (gains_round(before, after, id) and lowers_limits(was, now))
  })

  kept_only_lowered =
    tx.keeps_rule("loads stay as posted, but for the limits that a new round lowers", only_lowered)
  proved require kept_only_lowered
}

// This and `ends_round` are the steps that `is_next_step` allows.
fn opens_round(was: Auction, rounds: [Round], now: Moment) -> Bool {
  new = rounds.last() else return false
  rounds[..rounds.size - 1] == was.later_rounds
    and new.status is :open
    and new.max_price is not none
    and now < new.closes_at <= was.terms.starts_at
    and new.closes_at.ms() <= time.max_millis
}

fn ends_round(was: Auction, rounds: [Round], now: Moment) -> Bool {
  open = was.later_rounds.last() else return false
  status: RoundStatus = if now > was.terms.starts_at + 60s { :missed } else { :closed }
  now >= open.closes_at
    and rounds.last() == Round { ..open, status }
    and rounds[..rounds.size - 1] == was.later_rounds[..was.later_rounds.size - 1]
}

fn gains_round(before: State, after: State, id: Str) -> Bool {
  before.auctions.get(id) is some(was)
    and after.auctions.get(id)?.latest_round() == was.latest_round() + 1
}

// No limit is raised, added or removed, and nothing else changes.
fn lowers_limits(before: List<Load>?, after: List<Load>?) -> Bool {
  (some(was), some(loads)) = (before, after) else return false
  loads.size == was.size and every i, load in loads {
    load.zone == was[i].zone
      and load.normal_kw == was[i].normal_kw
      and match (load.max_kw, was[i].max_kw) {
        (some(limit), some(most)) => limit <= most
        (none, none) => true
        else => false
      }
  }
}
