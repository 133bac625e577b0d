import server/members

test "only a technician changes a meter" {
  expect technician.may(:meters_by_technician, State {}, state => state.meters.put("m", meter))
  expect not ann.may(:meters_by_technician, State {}, state => state.meters.put("m", meter))
}

test "there are at most 2,000 meters" {
  expect technician.may(
    :meter_count,
    State {},
    state => for i in 0..2_000 { state.meters.put("{i}", meter) },
  )
  expect not technician.may(
    :meter_count,
    State {},
    state => for i in 0..2_001 { state.meters.put("{i}", meter) },
  )
}

type Tenancy = holds_meter | had_meter_in_auction | is_given_meter | has_none

test "no technician is given a meter, and no tenant becomes a technician" {
  (role, tenancy) = (each(tenant_role, technician_role, admin_role), each(Tenancy.all))
  var tx = saved_state.fake_tx("chief", Moment.epoch(), admin_role)
  id = members.add_account(edit tx, "tess", members.no_password(), database).id
  members.set_role(edit tx, id, role, members.allowed_by_app(), database)
  theirs = Meter { ..meter, tenant: id }

  var before = with_auction(:open)
  if tenancy is :holds_meter { before.meters.put("t", theirs) }
  if tenancy is :had_meter_in_auction { before.posted_meters.put(("x", "t"), theirs) }
  var after = copy before
  if tenancy is :is_given_meter { after.meters.put("m", theirs) }

  expect broken_rule(before, after, edit tx) == match tenancy {
    _ if role == tenant_role => none
    :holds_meter | :had_meter_in_auction => some(Rule.tenant_not_appointed)
    :is_given_meter => some(Rule.meters_to_tenants)
    :has_none => none
  }
}
