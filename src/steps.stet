// The steps that an auction, its rounds, its limits and its awards may take, for `State.rules`.
part of state

fn is_next_step(before: Auction?, after: Auction?, now: Moment, by_technician: Bool) -> Bool {
  auction = after else return false
  was = before else return by_technician and auction.status is :open
  if auction.terms != was.terms { return by_technician and only_moves_end(was, auction, now) }
  if auction.later_rounds != was.later_rounds {
    return was.status is :closed
      and auction.status is :closed
      and if was.open_round() is none {
        by_technician and opens_round(was, auction.later_rounds, now)
      } else {
        ends_round(was, auction.later_rounds, now)
      }
  }

  match auction.status {
    :open => false
    :closed => was.status is :open and was.terms.closes_at <= now <= was.terms.starts_at + 60s
    :missed => was.status is :open and now > was.terms.starts_at + 60s
    :settled => by_technician
      and was.status is :closed
      and was.open_round() is none
      and now >= was.terms.ends_at
    :canceled => by_technician and was.status is :open | :closed and now < was.terms.starts_at
  }
}

// The repair ends at another time in the future, and nothing else changes. The posted end has a
// rule of its own.
fn only_moves_end(was: Auction, auction: Auction, now: Moment) -> Bool {
  Auction { terms, status, later_rounds, extended_from: _ } = auction
  was.status is :open | :closed
    and terms.ends_at > now
    and terms.starts_at == was.terms.starts_at
    and terms == Terms { ..was.terms, ends_at: terms.ends_at }
    and status == was.status
    and later_rounds == was.later_rounds
}

fn opens_round(was: Auction, rounds: [Round], now: Moment) -> Bool {
  new = rounds.last() else return false
  rounds[..rounds.size - 1] == was.later_rounds
    and new.status is :open
    and new.max_price is not none
    and now < new.closes_at <= was.terms.starts_at
    and new.closes_at.ms() <= time.max_millis
}

fn ends_round(was: Auction, rounds: [Round], now: Moment) -> Bool {
  open = was.later_rounds.last() else return false
  status: RoundStatus = if now > was.terms.starts_at + 60s { :missed } else { :closed }
  now >= open.closes_at
    and rounds.last() == Round { ..open, status }
    and rounds[..rounds.size - 1] == was.later_rounds[..was.later_rounds.size - 1]
}

// No limit is raised, added or removed, and nothing else changes.
fn lowers_limits(before: List<Load>?, after: List<Load>?) -> Bool {
  (some(was), some(loads)) = (before, after) else return false
  loads.size == was.size and every i, load in loads {
    load.zone == was[i].zone
      and load.normal_kw == was[i].normal_kw
      and match (load.max_kw, was[i].max_kw) {
        (some(limit), some(most)) => limit <= most
        (none, none) => true
        else => false
      }
  }
}

// The award has the parts that it had, and then one for that round.
fn adds_part(was: Award?, award: Award?, number: Int) -> Bool {
  parts = award?.parts else return false
  parts[..parts.size - 1] == (was?.parts else []) and parts.last()?.round == number
}
