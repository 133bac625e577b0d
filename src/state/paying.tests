test "a technician measures an award, after the repair and until it's settled" {
  (actor, status, at) = (each(technician, ann), each(Status.all), each(4h, 5h))
  (has_award, sets_payment) = (each(true, false), each(true, false))
  var before = if has_award { with_award(status) } else { with_auction(status) }

  // The other row is already there, so that each table is tried by itself.
  before.measure()
  if sets_payment { before.payments.remove(key) } else { before.readings.remove(key) }
  is_allowed = actor.after(at).may(:measured_in_time, before, state => state.measure())
  expect is_allowed == (actor == technician and status is :closed and at == 5h and has_award)
}

test "a payment is what its award and readings come to" {
  (tess, awarded) = (technician.after(5h), with_award(:closed))
  expect tess.may(:paid_as_measured, awarded, state => state.measure())
  expect not tess.may(:paid_as_measured, awarded, state => state.readings.put(key, [96]))
  expect not tess.may(
    :paid_as_measured,
    awarded,
    state => state.payments.put(key, payment_at_96_kw),
  )

  var measured = copy awarded
  measured.measure()
  wrong = each(
    Payment { ..payment_at_96_kw, amount: 24.01 },
    Payment { ..payment_at_96_kw, shortfall_kw: 0 },
  )
  expect not tess.may(:paid_as_measured, measured, state => state.payments.put(key, wrong))
  expect not tess.may(:paid_as_measured, measured, state => state.readings.put(key, [90]))
  expect not tess.may(:paid_as_measured, measured, state => state.readings.remove(key))
  expect not tess.may(:paid_as_measured, measured, state => state.payments.remove(key))
}

test "a settled auction has a payment for every award" {
  tess = technician.after(5h)
  var closed = with_award(:closed)
  expect not tess.may(:all_paid, closed, state => state.set_status(:settled))

  closed.measure()
  closed.awards.put(("x2", "m"), first_award(1, 1))  // This is another auction's.
  expect tess.may(:all_paid, closed, state => state.set_status(:settled))

  closed.awards.put(("x", "n"), first_award(1, 1))
  expect not tess.may(:all_paid, closed, state => state.set_status(:settled))
}
