// The time that a repair may cover, whether it's posted or extended.
part of state

fn keep_schedule_rules(before: State, after: State, edit tx: Tx) {
  stays_apart = after.auctions.all_changes(before.auctions, (id, was, auction) => {
    auction is some(saved) and not (gains_time(was, saved) and after.has_overlap(id, saved.terms))
  })

  kept_stays_apart = tx.keeps_rule("no two auctions pay for the same time", stays_apart)
  proved require kept_stays_apart

  // RFC 3339 has no later years.
  has_readable_times = after.auctions.all_changes(before.auctions, (_, was, auction) => {
    auction is some(saved)
      and (not gains_time(was, saved) or saved.terms.ends_at.ms() <= time.max_millis)
  })

  kept_has_readable_times =
    tx.keeps_rule("a new or extended auction ends by the year 9999", has_readable_times)
  proved require kept_has_readable_times
}

// Whether the repair covers any time that it didn't before.
fn gains_time(before: Auction?, after: Auction) -> Bool {
  was = before else return true
  after.terms.starts_at < was.terms.starts_at or after.terms.ends_at > was.terms.ends_at
}

// Whether an auction other than `id` pays for any of the same time.
pub fn State.has_overlap(self, id: Str, terms: Terms) -> Bool {
  // Routes and their rule both call this, so only this claim would notice a mistake in it.
  claim result == any other_id: Text {
    other_id != id
      and @auctions.row(other_id) is some(other)
      and other.status is not :canceled | :missed
      and max(other.terms.starts_at, terms.starts_at) < min(other.terms.ends_at, terms.ends_at)
  }

  ending_later = @auctions.all_by(it => it.ends).after(terms.starts_at).to_list()
  ending_later.any(((other_id, other)) => other_id != id and other.terms.overlaps(terms))
}
