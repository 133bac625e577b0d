import ../units { Power, Price }

fn State.add_offer(
  edit self,
  owner: Str,
  kw_and_prices: [(Power, Price)] = [(1, 1)],
  round: Int = 1,
) {
  blocks = kw_and_prices.map(((kw, price)) => Block { kw, price })
  @offers.put(("x", round, "m"), Private(owner, Offer { blocks, arrival: "1" }))
}

test "only a meter's tenant changes its offer" {
  expect ann.may(:own_offer, with_auction(:open), state => state.add_offer("ann"))
  expect not ann.may(:own_offer, with_auction(:open), state => state.add_offer("tech"))
  expect not technician.may(:own_offer, with_auction(:open), state => state.add_offer("tech"))

  var offered = with_auction(:open)
  offered.add_offer("ann")
  expect not technician.may(:own_offer, offered, state => state.offers.remove(("x", 1, "m")))
}

test "no offer changes after closing" {
  expect ann.after(1h - 1ms)
    .may(:offer_in_time, with_auction(:open), state => state.add_offer("ann"))
  expect not ann.after(1h).may(:offer_in_time, with_auction(:open), state => state.add_offer("ann"))
  expect not ann.may(:offer_in_time, with_auction(:closed), state => state.add_offer("ann"))
}

test "an offer fits its round's terms and its meter" {
  var open = with_auction(:open)
  expect ann.may(:valid_offer, open, state => state.add_offer("ann", [(60, 0), (40, 50)]))
  expect not ann.may(:valid_offer, open, state => state.add_offer("ann", [(1, 1), (1, 2), (1, 2)]))
  expect not ann.may(:valid_offer, open, state => state.add_offer("ann", [(1, 1), (1, 50.01)]))
  expect not ann.may(:valid_offer, open, state => state.add_offer("ann", [(60, 1), (40.001, 2)]))

  open.meters.put("m", Meter { ..meter, tenant: "bo" })
  expect not ann.may(:valid_offer, open, state => state.add_offer("ann"))
}

test "an offer is for the open round, within its max_price and what the meter has left" {
  (offerer, open) = (ann.after(90m - 1us), with_second_round(:open))
  expect offerer.may(:valid_offer, open, state => state.add_offer("ann", [(90, 60)], 2))
  expect not offerer.may(:valid_offer, open, state => state.add_offer("ann", [(90.001, 60)], 2))
  expect not offerer.may(:valid_offer, open, state => state.add_offer("ann", [(90, 60.01)], 2))
  expect not ann.after(90m).may(:offer_in_time, open, state => state.add_offer("ann", round: 2))
  expect not ann.may(
    :offer_in_time,
    with_second_round(:closed),
    state => state.add_offer("ann", round: 2),
  )
  for round in [1, 3] {
    expect not ann.may(:offer_in_time, open, state => state.add_offer("ann", round: round))
  }
}
