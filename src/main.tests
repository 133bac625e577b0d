// These tests run the real server on a simulated network, disk and clock.
import server/scenarios { anonymous }
import ./scenes { log_in, put_meter, sign_up }

with scenarios

fn with_server(scene: fn()) { scenarios.run(main, settings: scenes.admin_settings, scene) }

// ## Meters and technicians

test "only a technician gives out a meter, and only to a tenant" {
  with_server(() => {
    (chief, ann) = (log_in("chief"), sign_up("ann"))
    expect put_meter(chief, "a", ann.id, "east", "1", 12.5).json_at("normal_kw") == "12.500"
    expect put_meter(ann.client, "a", ann.id, "east", "1", 99).status() == 403
    expect put_meter(anonymous(), "a", ann.id, "east", "1", 99).status() == 401
    expect put_meter(chief, "a", "nobody", "east", "1", 10).text_at("field") == "tenant"
    expect put_meter(chief, "A", ann.id, "east", "1", 10).text_at("field") == "meter"
    expect put_meter(chief, "a", ann.id, "East", "1", 10).text_at("field") == "room"
    expect put_meter(chief, "a", ann.id, "east", "1", -1).text_at("field") == "normal_kw"
  })
}
