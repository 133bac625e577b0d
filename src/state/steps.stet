// The steps that an auction may take, from posting until it's settled, canceled or missed.
part of state

fn keep_step_rules(before: State, after: State, edit tx: Tx) {
  by_technician = tx.role >= technician_role
  moves_forward = after.auctions.all_changes(before.auctions, (_, was, auction) => {
    is_next_step(was, auction, tx.now, by_technician)
  })

  kept_moves_forward = tx.keeps_rule(
    "an auction keeps its terms, but for its end, and takes each step in its time",
    moves_forward,
  )
  proved require kept_moves_forward

  // Readings show that the cuts were made, whatever the clock says, so they have to be paid for.
  still_pays = after.auctions.all_changes(before.auctions, (id, _, auction) => {
    auction?.status != :canceled or after.readings.count_under(id) == 0
  })

  kept_still_pays = tx.keeps_rule("a repair that has readings is never canceled", still_pays)
  proved require kept_still_pays
}

fn is_next_step(before: Auction?, after: Auction?, now: Moment, by_technician: Bool) -> Bool {
  auction = after else return false
  was = before else return by_technician and auction.status is :open
  if auction.terms != was.terms { return by_technician and only_moves_end(was, auction, now) }
  if auction.later_rounds != was.later_rounds {
    return was.status is :closed
      and auction.status is :closed
      and if was.open_round() is none {
        by_technician and opens_round(was, auction.later_rounds, now)
      } else {
        ends_round(was, auction.later_rounds, now)
      }
  }

  match auction.status {
    :open => false
    :closed => was.status is :open and was.terms.closes_at <= now <= was.terms.starts_at + 60s
    :missed => was.status is :open and now > was.terms.starts_at + 60s
    :settled => by_technician
      and was.status is :closed
      and was.open_round() is none
      and now >= was.terms.ends_at
    :canceled => by_technician and was.status is :open | :closed and now < was.terms.starts_at
  }
}

// Readings and settling show that the cuts started, even if the clock has since been set back.
pub fn State.has_started(self, id: Str, auction: Auction, now: Moment) -> Bool {
  now >= auction.terms.starts_at or auction.status is :settled or @readings.count_under(id) > 0
}
