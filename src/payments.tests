// Has a part for each of these kilowatts and rates, from round 1 on.
fn award_of(cuts: [(Power, Price)]) -> Award {
  Award {
    parts: List.filled_by(cuts.size, i => Part { round: i + 1, kw: cuts[i].0, rate: cuts[i].1 }),
  }
}

// Pays for a cut from 100 kW to 90 kW, at 2.00 for each kilowatt-hour.
fn paid_for(readings: Readings, length: Duration = 3h) -> (Power, Power, Money) {
  payment = pay(award_of([(10, 2)]), 100, readings, length)
  (payment.delivered_kw, payment.shortfall_kw, payment.amount)
}

test "a full cut earns its rate for the whole repair, and a deeper one earns no more" {
  expect paid_for([90]) == (10, 0, 60)
  expect paid_for([0, 50, 90]) == (10, 0, 60)
  expect paid_for([90], 90m) == (10, 0, 30)
}

test "what wasn't cut is short, and drawing more than normal owes nothing" {
  expect paid_for([96]) == (4, 6, 24)
  expect paid_for([130]) == (0, 10, 0)
}

test "a deep cut in one period doesn't make up for none in another" {
  expect paid_for([80, 100]) == (5, 5, 30)
}

test "the smallest shortfall shows, and part of a cent goes to the tenant" {
  expect paid_for([90, 90, 90.001]) == (9.999, 0.001, 60)
  expect paid_for([99.999], 1s) == (0.001, 9.999, 0.01)
}

test "the largest payments to 2,000 meters can be added up" {
  payment = pay(award_of([(5_000_000, 10_000)]), 5_000_000, [0], longest_repair)
  expect payment.amount * 2_000 == 74_400_000_000_000_000
}

test "a reading's credit fills the earliest part first, whichever is dearer" {
  expect pay(award_of([(30, 4), (5, 15)]), 100, [65, 68, 80, 100], 4h)
    == Payment { delivered_kw: 21.75, shortfall_kw: 13.25, amount: 425 }
  expect pay(award_of([(30, 4), (5, 15)]), 100, [95], 1h).amount == 20
  expect pay(award_of([(5, 15), (30, 4)]), 100, [95], 1h).amount == 75
}

test "each part is rounded by itself" {
  expect pay(award_of([(1, 2), (1, 2)]), 100, [98, 98, 100], 1s)
    == Payment { delivered_kw: 1.332, shortfall_kw: 0.668, amount: 0.02 }
}
