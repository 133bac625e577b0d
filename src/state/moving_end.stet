// Extending and shortening a repair. A later end also has to pass the rules in schedule.stet, and
// once the old end has passed, the one in meter_fit.stet.
part of state

fn keep_moving_end_rules(before: State, after: State, edit tx: Tx) {
  // A payment is worked out as its readings are entered, for the repair's length at that time.
  keeps_length = after.auctions.all_changes(before.auctions, (id, _, _) => {
    not moves_end(before, after, id) or after.readings.count_under(id) == 0
  })

  kept_length = tx.keeps_rule("no repair's end moves once there are readings", keeps_length)
  proved require kept_length

  // Tenants priced their offers for at least the posted hours.
  keeps_posted_end = after.auctions.all_changes(before.auctions, (_, was, auction) => {
    saved = auction else return false
    posted_end = was?.posted_end() else saved.terms.ends_at
    saved.posted_end() == posted_end and saved.terms.ends_at >= posted_end
  })

  kept_posted_end = tx.keeps_rule("no repair ends before its posted end", keeps_posted_end)
  proved require kept_posted_end

  // Whatever the rules on awards allow, moving the end changes no cut or rate that's been won.
  proved require tx.skips_proof or every key: MeterKey {
    if moves_end(before, after, key.0) { after.awards.row(key) == before.awards.row(key) }
  }
}

fn moves_end(before: State, after: State, id: Str) -> Bool {
  before.auctions.get(id) is some(was)
    and after.auctions.get(id)?.terms.ends_at != was.terms.ends_at
}

// This is the step that `is_next_step` allows: the repair ends at another time in the future, and
// nothing else changes.
fn only_moves_end(was: Auction, auction: Auction, now: Moment) -> Bool {
  Auction { terms, status, later_rounds, extended_from: _ } = auction
  was.status is :open | :closed
    and terms.ends_at > now
    and terms.starts_at == was.terms.starts_at
    and terms == Terms { ..was.terms, ends_at: terms.ends_at }
    and status == was.status
    and later_rounds == was.later_rounds
}
