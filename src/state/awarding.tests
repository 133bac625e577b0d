import ../units { Price }

test "prices and awards are set once, at closing" {
  (status, sets_award) = (each(Status.open, Status.closed), each(true, false))
  rule: Rule = if sets_award { :award_only_grows } else { :prices_at_closing }
  is_allowed = technician.after(1h).may(rule, with_auction(status), state => {
    state.set_status(:closed)
    if sets_award {
      state.awards.put(key, first_award(1, 1))
    } else {
      state.outcomes.put(("x", 1), [])
    }
  })

  expect is_allowed == (status is :open)
}

test "no rate is above its round's max_price" {
  rate: Price = each(50, 50.01)
  is_allowed = technician.after(1h).may(:rate_within_max, with_auction(:open), state => {
    state.set_status(:closed)
    state.awards.put(key, first_award(1, rate))
  })

  expect is_allowed == (rate == 50)
}

test "a missed auction is given no award, then or later" {
  before = with_auction(each(Status.open, Status.missed))
  expect not technician.after(3h).may(:award_only_grows, before, state => {
    state.set_status(:missed)
    state.awards.put(key, first_award(1, 1))
  })
}

fn closing_breaks(make_edit: fn(edit State), status: RoundStatus = :closed) -> Rule? {
  technician.after(if status is :closed { 90m } else { 3h })
    .breaks(with_second_round(:open), state => {
      state.set_rounds([Round { ..second_round, status }])
      make_edit(edit state)
    })
}

fn award_breaks(parts: List<Part>, status: RoundStatus = :closed) -> Rule? {
  closing_breaks(state => state.awards.put(key, Award { parts }), status)
}

test "a later round adds a part, within normal use and its max_price, and changes nothing else" {
  (first, second) = (Part { round: 1, kw: 10, rate: 2 }, Part { round: 2, kw: 90, rate: 60 })
  expect award_breaks([first, second]) is none
  expect award_breaks([first, second], :missed) == :award_only_grows
  expect award_breaks([second]) == :award_only_grows
  expect award_breaks([Part { ..first, rate: 60 }, second]) == :award_only_grows
  expect award_breaks([first, Part { ..second, kw: 90.001 }]) == :cut_within_normal_use
  expect award_breaks([first, Part { ..second, rate: 60.01 }]) == :rate_within_max
  expect award_breaks([first, Part { ..second, round: 3 }]) == :award_only_grows
  expect closing_breaks(state => state.awards.remove(key)) == :award_only_grows
  expect closing_breaks(state => state.outcomes.put(("x", 2), [])) is none
  expect closing_breaks(state => state.outcomes.remove(("x", 1))) == :prices_at_closing
}
