import ../units { Power, Price }

test "a new auction has a max_price" {
  max_price: Price? = each(none, some(0), some(50))
  posted = Auction { terms: Terms { ..standard_terms, max_price }, status: :open }
  expect technician.may(:has_max_price, State {}, state => state.auctions.put("x", posted))
    == (max_price is not none)
}

test "limits and normal use stay as they were posted" {
  expect not technician.may(
    :limits_only_lowered,
    with_auction(:open),
    state => state.loads.put("x", []),
  )
  expect not technician.may(
    :meters_as_posted,
    with_auction(:open),
    state => state.posted_meters.remove(key),
  )
}

test "a meter is posted as it is today, and only along with its auction" {
  var before = State {}
  before.meters.put("m", meter)
  (has_auction, normal_kw) = (each(true, false), each(100, 101))
  is_allowed = technician.may(:meters_as_posted, before, state => {
    if has_auction { state.set_status(:open) }
    state.posted_meters.put(key, Meter { ..meter, normal_kw: Power(normal_kw) })
  })

  expect is_allowed == (has_auction and normal_kw == 100)
}
