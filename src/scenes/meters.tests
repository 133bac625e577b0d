// Giving out meters, and who sees them.
import server/scenarios { anonymous }
import ../scenes {
  Building, bad_field_of, furnish, furnish_for_ann, log_in, post_auction, put_meter, sign_up,
  with_server,
}

with scenarios

test "only a technician gives out a meter, and only to a tenant" {
  with_server(() => {
    (chief, ann) = (log_in("chief"), sign_up("ann"))
    expect put_meter(chief, "a", ann.id, "east", "1", 12.5).json_at("normal_kw") == "12.500"
    expect put_meter(ann.client, "a", ann.id, "east", "1", 99).status() == 403
    expect put_meter(anonymous(), "a", ann.id, "east", "1", 99).status() == 401
    expect bad_field_of(put_meter(chief, "a", "nobody", "east", "1", 10)) == "400 tenant"
    expect bad_field_of(put_meter(chief, "A", ann.id, "east", "1", 10)) == "400 meter"
    expect bad_field_of(put_meter(chief, "a", ann.id, "East", "1", 10)) == "400 room"
    expect bad_field_of(put_meter(chief, "a", ann.id, "east", "1", -1)) == "400 normal_kw"
  })
}

test "a meter's name has at most 40 letters, and its normal use is at most 5,000,000 kW" {
  with_server(() => {
    Building { chief, bo_id, .. } = furnish()
    name = "m".repeat(40)
    expect bad_field_of(put_meter(chief, "{name}m", bo_id, "west", "1", 1)) == "400 meter"
    expect bad_field_of(put_meter(chief, name, bo_id, "west", "1", 5_000_000.001))
      == "400 normal_kw"
    expect put_meter(chief, name, bo_id, "west", "1", 5_000_000).status() == 200
  })
}

test "a tenant sees only their own meters" {
  with_server(() => {
    (chief, ann, bo) = (log_in("chief"), sign_up("ann"), sign_up("bo"))
    expect put_meter(chief, "a", ann.id, "east", "1", 10).status() == 200
    expect chief.get("/meters").text_at("meters.0.meter") == "a"
    expect ann.client.get("/meters").text_at("meters.0.meter") == "a"
    expect bo.client.get("/meters").int_at("meters.size") == 0

    expect chief.delete("/meters/a").status() == 204
    expect chief.delete("/meters/a").status() == 404
    expect ann.client.get("/meters").int_at("meters.size") == 0
  })
}

test "the 2,001st meter is refused as one too many, even in a limited zone" {
  set_time_limit(120s)
  with_server(() => {
    Building { chief, ann_id, .. } = furnish_for_ann()
    for i in 2..=2_000 {
      expect put_meter(chief, "a{i}", ann_id, "east", "1", 1).status() == 200
    }

    expect post_auction(chief, [("building", 70)]).status() == 201
    refusal = put_meter(chief, "b1", ann_id, "east", "1", 1)
    expect refusal.status() == 409
    expect refusal.body == `{"error":"conflict","message":"There can be at most 2,000 meters."}`
    expect put_meter(chief, "a1", ann_id, "east", "1", 100).status() == 200
  })
}
