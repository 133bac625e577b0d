// These tests find every route by themselves. Each subject's own tests are in scenes/.
import json
import server/access_test { Customer }
import server/request_search
import server/scenarios { wait }
import ./scenes {
  extend, log_in, offer, path_of, post_auction, put_meter, put_readings, shorten, sign_up,
  with_server,
}

with scenarios

// Makes a tenant with an award of two parts and readings in one auction, and an offer in another
// that's open. Two more have closed short, and one of those has a second round that's open.
fn set_up_customer(name: Str) -> Customer {
  (chief, tenant, technician) = (log_in("chief"), sign_up(name), sign_up("{name}-tech"))
  expect chief.put("/technicians/{technician.id}", "").status() == 204

  // Each customer needs a new row, since the last one's is still under a limit.
  row = "{chief.get("/meters").int_at("meters.size") + 1}"
  expect put_meter(chief, name, tenant.id, "east", row, 10).status() == 200

  ended = path_of(post_auction(chief, [("building", 5)], 2s, 5s, 6s))
  expect offer(tenant.client, ended, name, [(2, 1), (2, 2)]).status() == 200
  wait(2100ms)
  round = json.object()
    .put("closes_at", Clock.now() + 2s)
    .put("max_price", 3)
    .put("limits", [scenes.Limit { zone: "building", max_kw: 4 }])
  expect chief.post("{ended}/rounds", round.finish()).status() == 201
  expect offer(tenant.client, ended, name, [(2, 3)]).status() == 200
  wait(4s)
  expect extend(chief, ended, Clock.now() + 1s).status() == 200
  wait(1100ms)
  expect put_readings(chief, ended, name, [7]).status() == 204

  day = 24h * chief.get("/auctions").int_at("auctions.size")  // Each customer needs its own.
  posted = post_auction(chief, [("building/east/{row}", 5)], day, day + 1h, day + 90m)
  open = path_of(posted)
  expect extend(chief, open, Clock.now() + day + 110m).status() == 200
  expect shorten(chief, open, Clock.now() + day + 100m).status() == 200
  expect offer(tenant.client, open, name, [(2, 1)]).status() == 200
  expect tenant.client.delete("{open}/offers/{name}").status() == 204
  expect offer(tenant.client, open, name, [(2, 1)]).status() == 200

  short = [2h, 3h].map(starts => {
    post_auction(chief, [("building/east/{row}", 5)], 2s, day + starts, day + starts + 1h)
      .text_at("id")
  })

  wait(3s)
  later = json.object().put("closes_at", Clock.now() + day).put("max_price", 3)
  expect chief.post("/auctions/{short[0]}/rounds", later.finish()).status() == 201
  expect offer(tenant.client, "/auctions/{short[0]}", name, [(2, 1)]).status() == 200

  password = "{name}-tech password"
  passwords = json.object().put("old_password", password).put("new_password", password)
  changed = technician.client.post("/password", passwords.finish())
  staff = technician.client.with_login(changed)
  Customer {
    people: [tenant.client],
    staff: [chief, staff],
    staff_only: [
      "/technicians/*",
      "PUT DELETE /meters/:meter",
      "POST /auctions/*",
      "PUT /auctions/:id/readings/:meter",
    ],
    refused: [(staff, "/technicians/*")],
  }
}

test "each route keeps tenants apart" {
  set_time_limit(5m)

  // An auction is common to all the tenants in it, unlike their meters, offers, awards and
  // readings.
  access_test.run(with_server, set_up_customer, [
    :shared_reply("GET /auctions"),
    :shared_input("/auctions/*", "id"),
  ])
}

// This sends thousands of generated requests, and fails if one breaks a rule in state.stet, causes
// a panic or gets a 500.
test "no sequence of requests breaks a rule" (seed: request_search.Seed) {
  set_time_limit(120s)
  request_search.run(with_server, seed, set_up_customer)
}
