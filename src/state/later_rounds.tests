import ../units { Power, Price }

test "a technician opens a round of a closed auction, with a max_price and time to close" {
  (actor, status, opened) = (each(technician, ann), each(Status.all), each(RoundStatus.all))
  (closes, max_price) = (each(1h, 1h + 1us, 2h, 2h + 1us), each(none, some(Price(0))))
  round = Round { status: opened, closes_at: Moment.epoch() + closes, max_price }
  expect actor.after(1h).may(:next_step, with_auction(status), state => state.set_rounds([round]))
    == (actor == technician
      and status is :closed
      and opened is :open
      and 1h < closes <= 2h
      and max_price is not none)
}

test "a round opens only after the last has ended, and changes no other" {
  (tess, status) = (technician.after(80m), each(RoundStatus.open, RoundStatus.closed))
  (before, second) = (with_second_round(status), Round { ..second_round, status })
  expect tess.may(:next_step, before, state => state.set_rounds([second, second_round]))
    == (status is :closed)
  expect not tess.may(:next_step, before, state => state.set_rounds([]))
  expect not tess.may(:next_step, before, state => state.set_rounds([], :canceled))
  expect not tess.may(:next_step, before, state => state.set_rounds([
    Round { ..second, max_price: 1 },
    second_round,
  ]))
}

test "a limit is only lowered, and only as a round opens" {
  (before, opens, at) = (with_auction(:closed), each(true, false), each(0, 1))
  (max_kw, normal_kw) = (each(none, some(Power(69)), some(Power(71))), Kw(each(100, 99)))
  var loads = before.loads_of("x")
  loads[at] = Load { ..loads[at], max_kw, normal_kw }
  is_allowed = technician.after(1h).may(:limits_only_lowered, before, state => {
    if opens { state.set_rounds([second_round]) }
    state.loads.put("x", loads)
  })

  expect is_allowed
    == (normal_kw == 100 and if at == 0 { max_kw is none } else { opens and max_kw == 69 })
}

test "a later round closes or is missed in its time, and keeps its terms" {
  (from, to) = (each(RoundStatus.all), each(RoundStatus.all))
  (at, max_price) = (each(90m - 1us, 90m, 2h + 60s, 2h + 60s + 1us), Price(each(60, 61)))
  is_allowed = technician.after(at).may(:next_step, with_second_round(from), state => {
    state.set_rounds([Round { ..second_round, status: to, max_price }])
  })

  expect is_allowed
    == (max_price == 60 and match (from, to) {
      (:open, :closed) => 90m <= at <= 2h + 60s
      (:open, :missed) => at > 2h + 60s
      else => from == to
    })
}

test "nothing is measured or settled while a round is open, and none opens after that" {
  (tess, status) = (technician.after(5h), each(RoundStatus.open, RoundStatus.missed))
  var before = with_second_round(status)
  expect tess.may(:measured_in_time, before, state => state.measure()) == (status is :missed)

  before.measure()
  second = Round { ..second_round, status }
  expect tess.may(:next_step, before, state => state.set_rounds([second], :settled))
    == (status is :missed)
  rule: Rule = if status is :open { :next_step } else { :round_before_readings }
  expect not technician.after(1h)
    .may(rule, before, state => state.set_rounds([second, second_round]))
}
