// What a new auction has to be posted with.
part of state

fn keep_posting_rules(before: State, after: State, edit tx: Tx) {
  has_max_price = after.auctions.all_changes(before.auctions, (_, was, auction) => {
    was is not none or auction?.terms.max_price is not none
  })

  kept_has_max_price = tx.keeps_rule("a new auction has a max_price", has_max_price)
  proved require kept_has_max_price

  as_posted = after.posted_meters.all_changes(before.posted_meters, ((id, name), _, meter) => {
    is_new(before, after, id) and meter == after.meters.get(name)
  })

  kept_as_posted = tx.keeps_rule("an auction's meters stay as they were posted", as_posted)
  proved require kept_as_posted

  // Checking this would do the work of posting again, so it's proved and never runs.
  proved require tx.skips_proof or every id: Text {
    if is_new(before, after, id) { after.counts_every_meter(id) }
  }
}

fn is_new(before: State, after: State, id: Str) -> Bool {
  not before.auctions.has(id) and after.auctions.has(id)
}

// The auction has a copy of each of today's meters, and its zones' normal use adds up from them.
spec fn State.counts_every_meter(self, id: Str) -> Bool {
  @loads.row(id) is some(posted)
    and is_survey_of(posted, @meters.entries().map(((_, meter)) => meter))
    and every name: Text {
      if @meters.has(name) { @posted_meters.row((id, name)) == @meters.row(name) }
    }
}
