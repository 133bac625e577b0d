test "a technician moves the end of an open or closed auction, to a later time in the future" {
  (actor, status) = (each(technician, ann), each(Status.all))
  (at, ends) = (each(0h, 6h - 1us, 6h), each(5h - 1us, 5h + 1us, 6h))
  is_a_step = actor == technician and status is :open | :closed and ends > at
  rule: Rule = if is_a_step { :posted_end } else { :next_step }
  expect actor.after(at).may(rule, with_auction(status), state => state.set_end(ends))
    == (is_a_step and ends > 5h)
}

test "a technician moves an end back, but not into the past or to before the posted end" {
  (actor, status) = (each(technician, ann), each(Status.all))
  (at, ends) = (each(0h, 6h - 1us, 6h), each(5h - 1us, 5h, 6h))
  var before = with_auction(status)
  before.set_end(7h)
  is_a_step = actor == technician and status is :open | :closed and ends > at
  rule: Rule = if is_a_step { :posted_end } else { :next_step }
  expect actor.after(at).may(rule, before, state => state.set_end(ends))
    == (is_a_step and ends >= 5h)
}

test "the posted end is the one at posting, whatever step follows" {
  extended_from = each(none, some(Moment.epoch() + 4h), some(standard_terms.ends_at))
  posted = Auction { terms: standard_terms, status: :open, extended_from }
  canceled = Auction { ..posted, status: :canceled }
  extended = Auction { ..posted, terms: Terms { ..standard_terms, ends_at: Moment.epoch() + 6h } }
  is_kept = extended_from != Moment.epoch() + 4h
  expect technician.may(:posted_end, State {}, state => state.auctions.put("x", posted)) == is_kept
  expect technician.may(
    :posted_end,
    with_auction(:open),
    state => state.auctions.put("x", canceled),
  ) == is_kept
  expect technician.may(
    :posted_end,
    with_auction(:open),
    state => state.auctions.put("x", extended),
  ) == (extended_from == standard_terms.ends_at)
}

test "extending changes nothing else" {
  (tess, before) = (technician.after(1h), with_award(:closed))
  terms = Terms { ..standard_terms, ends_at: Moment.epoch() + 6h }
  extended = Auction { terms, status: :closed, extended_from: standard_terms.ends_at }
  saved = each(
    extended,
    Auction { ..extended, status: :canceled },
    Auction { ..extended, later_rounds: [second_round] },
    Auction { ..extended, terms: Terms { ..terms, max_price: 1 } },
    Auction { ..extended, terms: Terms { ..terms, starts_at: terms.starts_at + 1h } },
  )
  award = each(first_award(10, 2), first_award(9, 2), first_award(10, 1))
  rule: Rule = if saved == extended { :award_only_grows } else { :next_step }
  is_allowed = tess.may(rule, before, state => {
    state.auctions.put("x", saved)
    state.awards.put(key, award)
  })

  expect is_allowed == (saved == extended and award == first_award(10, 2))
}

test "no repair's end moves once there are readings" {
  var measured = with_award(:closed)
  measured.measure()
  expect not technician.after(5h).may(:end_before_readings, measured, state => state.set_end(6h))
  measured.set_end(7h)
  expect not technician.may(:end_before_readings, measured, state => state.set_end(6h))
}
