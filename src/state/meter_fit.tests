import ../units { Power }
import ../zones { Row }

test "nobody is given a meter where another tenant has to cut" {
  (status, at) = (each(Status.closed, Status.canceled), each(1h, 5h - 1ms, 5h))
  (has_award, was_deleted, tenant) = (each(true, false), each(true, false), each("ann", "bo"))
  var before = if has_award { with_award(status) } else { with_auction(status) }
  before.meters.put("m", Meter { ..meter, normal_kw: 99 })  // so that giving it to Ann is a change
  if was_deleted { before.meters.remove("m") }
  given = Meter { ..meter, tenant }
  is_allowed =
    technician.after(at).may(:award_keeps_tenant, before, state => state.meters.put("m", given))
  expect is_allowed == (tenant == "ann" or not has_award or status is :canceled or at == 5h)
}

test "no limited zone is given load that its auction didn't count" {
  (status, at) = (each(Status.all), each(0h, 5h - 1us, 5h))
  (name, room, normal_kw) = (each("m", "new"), each("east", "west"), each(0, 100, 101))
  changed = Meter { ..meter, row: Row { room, name: each("1", "2") }, normal_kw: Power(normal_kw) }

  broken =
    technician.after(at).breaks(with_auction(status), state => state.meters.put(name, changed))
  is_in_force = status is :open | :closed | :settled and at < 5h
  counted_kw = if name == "m" { 100 } else { 0 }
  if is_in_force and room == "east" and normal_kw > counted_kw {
    expect broken == :load_is_counted
  } else if is_in_force and name == "m" and changed != meter {
    expect broken == :meter_as_counted
  } else {
    expect broken is none
  }
}

test "a counted meter keeps its posted place and normal use" {
  lowered = Meter { ..meter, normal_kw: 99.999 }
  moved = Meter { ..meter, row: Row { room: "east", name: "2" } }
  (was, saved) = (each(none, some(meter), some(lowered)), each(meter, lowered, moved))
  (is_limited, tenant) = (each(true, false), each("ann", "bo"))
  var before = with_auction(:open)
  if was is some(earlier) { before.meters.put("m", earlier) } else { before.meters.remove("m") }
  before.loads.put("x", [
    Load { zone: :building, normal_kw: 200, max_kw: none },
    Load { zone: :room(if is_limited { "east" } else { "west" }), normal_kw: 100, max_kw: 70 },
  ])
  expect technician.may(:meter_as_counted, before, state => state.meters.put("m", Meter {
    ..saved,
    tenant,
  })) == (not is_limited or saved == meter or saved == was)

  expect technician.may(:meter_as_counted, before, state => state.meters.remove("m"))
}

test "a repair that has ended is only extended if its meters still fit it" {
  (at, has_award, tenant) = (each(5h - 1us, 5h), each(true, false), each("ann", "bo"))
  (name, room, normal_kw) = (each("m", "new"), each("east", "west"), each(0, 100, 101))
  var before = if has_award { with_award(:closed) } else { with_auction(:closed) }
  before.meters.put(name, Meter {
    tenant,
    row: Row { room, name: "2" },
    normal_kw: Power(normal_kw),
  })

  keeps_tenant = tenant == "ann" or name == "new" or not has_award
  is_counted = room == "west" or normal_kw <= if name == "m" { 100 } else { 0 }
  expect technician.after(at).may(:late_extension, before, state => state.set_end(6h))
    == (at < 5h or (keeps_tenant and is_counted))
}
