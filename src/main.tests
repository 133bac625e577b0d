// These tests run the real server on a simulated network, disk and clock.
import server/scenarios { anonymous }
import ./scenes { log_in, put_meter, sign_up }

with scenarios

fn with_server(scene: fn()) { scenarios.run(main, settings: scenes.admin_settings, scene) }

// ## Meters and technicians

test "only a technician gives out a meter, and only to a tenant" {
  with_server(() => {
    (chief, ann) = (log_in("chief"), sign_up("ann"))
    expect put_meter(chief, "a", ann.id, "east", "1", 12.5).json_at("normal_kw") == "12.500"
    expect put_meter(ann.client, "a", ann.id, "east", "1", 99).status() == 403
    expect put_meter(anonymous(), "a", ann.id, "east", "1", 99).status() == 401
    expect put_meter(chief, "a", "nobody", "east", "1", 10).text_at("field") == "tenant"
    expect put_meter(chief, "A", ann.id, "east", "1", 10).text_at("field") == "meter"
    expect put_meter(chief, "a", ann.id, "East", "1", 10).text_at("field") == "room"
    expect put_meter(chief, "a", ann.id, "east", "1", -1).text_at("field") == "normal_kw"
  })
}

test "a tenant sees only their own meters" {
  with_server(() => {
    (chief, ann, bo) = (log_in("chief"), sign_up("ann"), sign_up("bo"))
    expect put_meter(chief, "a", ann.id, "east", "1", 10).status() == 200
    expect chief.get("/meters").text_at("meters.0.meter") == "a"
    expect ann.client.get("/meters").text_at("meters.0.meter") == "a"
    expect bo.client.get("/meters").int_at("meters.size") == 0

    expect chief.delete("/meters/a").status() == 204
    expect chief.delete("/meters/a").status() == 404
    expect ann.client.get("/meters").int_at("meters.size") == 0
  })
}

test "the admin appoints technicians, and nobody is a tenant as well" {
  with_server(() => {
    (chief, ann, tess) = (log_in("chief"), sign_up("ann"), sign_up("tess"))
    expect chief.put("/technicians/{tess.id}", "").status() == 204
    expect tess.client.put("/technicians/{ann.id}", "").status() == 403
    expect put_meter(tess.client, "a", ann.id, "east", "1", 10).status() == 200

    expect put_meter(tess.client, "t", tess.id, "east", "1", 10).status() == 409
    expect chief.put("/technicians/{ann.id}", "").status() == 409

    staff = chief.get("/technicians")
    expect staff.int_at("technicians.size") == 2
    expect chief.delete("/technicians/{staff.text_at("technicians.0.id")}").status() == 403
    expect chief.delete("/technicians/{tess.id}").status() == 204
    expect put_meter(tess.client, "a", ann.id, "east", "1", 10).status() == 403
  })
}

test "a new password ends the old sessions" {
  with_server(() => {
    ann = sign_up("ann").client
    changed = ann.post("/password", `{"old_password":"ann password","new_password":"a better one"}`)
    expect ann.get("/meters").status() == 401
    expect ann.with_login(changed).get("/meters").status() == 200
  })
}
