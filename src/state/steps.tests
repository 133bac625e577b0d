test "an auction takes each step in its time" {
  (from, to) = (each(Status.all), each(Status.all))
  at = each(0h, 1h, 2h, 2h + 60s, 2h + 60s + 1us, 5h)
  is_allowed =
    technician.after(at).may(:next_step, with_auction(from), state => state.set_status(to))
  expect is_allowed == match (from, to) {
    (:open, :closed) => 1h <= at <= 2h + 60s
    (:open, :missed) => at > 2h + 60s
    (:closed, :settled) => at == 5h
    (:open | :closed, :canceled) => at < 2h
    else => from == to
  }
}

test "an auction isn't edited or removed, and a tenant can't post or cancel one" {
  edited = Auction { terms: Terms { ..standard_terms, max_price: 1 }, status: :canceled }
  expect not technician.may(
    :next_step,
    with_auction(:open),
    state => state.auctions.put("x", edited),
  )
  expect not technician.may(:next_step, with_auction(:open), state => state.auctions.remove("x"))
  expect not ann.may(:next_step, State {}, state => state.set_status(:open))
  expect not ann.may(:next_step, with_auction(:open), state => state.set_status(:canceled))
}

test "a repair that has readings is never canceled" {
  var before = with_award(:closed)
  before.readings.put(("x2", "m"), [96])  // These are another auction's.
  expect technician.may(:measured_not_canceled, before, state => state.set_status(:canceled))
  before.measure()
  expect not technician.may(:measured_not_canceled, before, state => state.set_status(:canceled))
}
