// Pays for a cut from 100 kW to 90 kW, at 2.00 for each kilowatt-hour.
fn paid_for(readings: Readings, length: Duration = 3h) -> (Power, Power, Money) {
  payment = pay(Award { kw: 10, rate: 2 }, 100, readings, length)
  (payment.delivered_kw, payment.shortfall_kw, payment.amount)
}

test "a full cut earns its rate for the whole repair, and a deeper one earns no more" {
  expect paid_for([90]) == (10, 0, 60)
  expect paid_for([0, 50, 90]) == (10, 0, 60)
  expect paid_for([90], 90m) == (10, 0, 30)
}

test "what wasn't cut is short, and drawing more than normal owes nothing" {
  expect paid_for([96]) == (4, 6, 24)
  expect paid_for([130]) == (0, 10, 0)
}

test "a deep cut in one period doesn't make up for none in another" {
  expect paid_for([80, 100]) == (5, 5, 30)
}

test "the smallest shortfall shows, and part of a cent goes to the tenant" {
  expect paid_for([90, 90, 90.001]) == (9.999, 0.001, 60)
  expect paid_for([99.999], 1s) == (0.001, 9.999, 0.01)
}

test "the largest payments to 2,000 meters can be added up" {
  payment = pay(Award { kw: 5_000_000, rate: 10_000 }, 5_000_000, [0], longest_repair)
  expect payment.amount * 2_000 == 74_400_000_000_000_000
}
