test "no two auctions pay for the same time" {
  status = each(Status.all)
  second = Auction { terms: standard_terms, status: :open }
  expect technician.may(:no_overlap, with_auction(status), state => state.auctions.put("y", second))
    == (status is :canceled | :missed)
}

test "no repair is extended into another auction's time" {
  (status, ends) = (each(Status.all), each(6h, 6h + 1us, 8h))
  var before = with_auction(:closed)
  terms = Terms { ..standard_terms, starts_at: Moment.epoch() + 6h, ends_at: Moment.epoch() + 7h }
  before.auctions.put("y", Auction { terms, status })
  expect technician.may(:no_overlap, before, state => state.set_end(ends))
    == (ends == 6h or status is :canceled | :missed)
}

test "a new auction ends by the year 9999" {
  last = time.parse("9999-12-31T23:59:59.999999Z") else panic("it's a valid time")
  ends_at = last + each(0us, 1us)
  posted = Auction {
    terms: Terms { ..standard_terms, starts_at: last - 1h, ends_at },
    status: :open,
  }

  expect technician.may(:year_9999, State {}, state => state.auctions.put("x", posted))
    == (ends_at == last)
}

test "no repair is extended past the year 9999" {
  last = time.parse("9999-12-31T23:59:59.999999Z") else panic("it's a valid time")
  var before = with_auction(:open)
  terms = Terms { ..standard_terms, starts_at: last - 2h, ends_at: last - 1h }
  before.auctions.put("x", Auction { terms, status: :open })
  expect technician.may(:year_9999, before, state => state.set_end(last - Moment.epoch()))
  expect not technician.may(:year_9999, before, state => state.set_end(last - Moment.epoch() + 1us))
}
