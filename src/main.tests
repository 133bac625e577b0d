// These tests run the real server on a simulated network, disk and clock.
import json
import runtime
import tasks
import server/access_test { Customer }
import server/request_search
import server/scenarios {
  Reply, TestClient, anonymous, kill, move_clock, set_disk_fault, start, wait,
}
import server/two_worlds
import ./old_data { with_old_data }
import ./scenes {
  Building, Stage, as_void, bad_field_of, east_misses_20, noon_auction, path_of, refusal_of,
  settle_with, stay_down_for, at, post_round, wait_until, award_lines, extend, furnish,
  furnish_for_ann, log_in, offer, open_auction, post_auction, post_on_last_day, put_meter,
  put_readings, shorten, sign_up,
}
import ./units { Kw, Money }

with scenarios

fn with_server(scene: fn()) { scenarios.run(main, settings: scenes.admin_settings, scene) }

// ## Meters and technicians

test "only a technician gives out a meter, and only to a tenant" {
  with_server(() => {
    (chief, ann) = (log_in("chief"), sign_up("ann"))
    expect put_meter(chief, "a", ann.id, "east", "1", 12.5).json_at("normal_kw") == "12.500"
    expect put_meter(ann.client, "a", ann.id, "east", "1", 99).status() == 403
    expect put_meter(anonymous(), "a", ann.id, "east", "1", 99).status() == 401
    expect bad_field_of(put_meter(chief, "a", "nobody", "east", "1", 10)) == "400 tenant"
    expect bad_field_of(put_meter(chief, "A", ann.id, "east", "1", 10)) == "400 meter"
    expect bad_field_of(put_meter(chief, "a", ann.id, "East", "1", 10)) == "400 room"
    expect bad_field_of(put_meter(chief, "a", ann.id, "east", "1", -1)) == "400 normal_kw"
  })
}

test "a meter's name has at most 40 letters, and its normal use is at most 5,000,000 kW" {
  with_server(() => {
    Building { chief, bo_id, .. } = furnish()
    name = "m".repeat(40)
    expect bad_field_of(put_meter(chief, "{name}m", bo_id, "west", "1", 1)) == "400 meter"
    expect bad_field_of(put_meter(chief, name, bo_id, "west", "1", 5_000_000.001))
      == "400 normal_kw"
    expect put_meter(chief, name, bo_id, "west", "1", 5_000_000).status() == 200
  })
}

test "a tenant sees only their own meters" {
  with_server(() => {
    (chief, ann, bo) = (log_in("chief"), sign_up("ann"), sign_up("bo"))
    expect put_meter(chief, "a", ann.id, "east", "1", 10).status() == 200
    expect chief.get("/meters").text_at("meters.0.meter") == "a"
    expect ann.client.get("/meters").text_at("meters.0.meter") == "a"
    expect bo.client.get("/meters").int_at("meters.size") == 0

    expect chief.delete("/meters/a").status() == 204
    expect chief.delete("/meters/a").status() == 404
    expect ann.client.get("/meters").int_at("meters.size") == 0
  })
}

test "the admin appoints technicians, and nobody is a tenant as well" {
  with_server(() => {
    (chief, ann, tess) = (log_in("chief"), sign_up("ann"), sign_up("tess"))
    expect chief.put("/technicians/{tess.id}", "").status() == 204
    expect tess.client.put("/technicians/{ann.id}", "").status() == 403
    expect put_meter(tess.client, "a", ann.id, "east", "1", 10).status() == 200

    expect refusal_of(put_meter(tess.client, "t", tess.id, "east", "1", 10))
      == "409 conflict_of_interest"
    expect refusal_of(chief.put("/technicians/{ann.id}", "")) == "409 conflict_of_interest"

    staff = chief.get("/technicians")
    expect staff.int_at("technicians.size") == 2
    expect chief.delete("/technicians/{staff.text_at("technicians.0.id")}").status() == 403
    expect chief.delete("/technicians/{tess.id}").status() == 204
    expect put_meter(tess.client, "a", ann.id, "east", "1", 10).status() == 403
  })
}

test "a new password ends the old sessions" {
  with_server(() => {
    ann = sign_up("ann").client
    changed = ann.post("/password", `{"old_password":"ann password","new_password":"a better one"}`)
    expect ann.get("/meters").status() == 401
    expect ann.with_login(changed).get("/meters").status() == 200
  })
}

test "logging out ends the session" {
  with_server(() => {
    ann = sign_up("ann").client
    expect ann.post("/logout", "").status() == 204
    expect ann.get("/meters").status() == 401
  })
}

// ## Posting

test "tenants see the limits, technicians see the loads too, and strangers see nothing" {
  with_server(() => {
    Building { chief, ann, .. } = furnish()
    auction = open_auction(chief)
    expect ann.get(auction).json_at("zones.1") == `{"zone":"building/east","max_kw":185.000}`
    expect chief.get(auction).json_at("zones.1")
      == `{"zone":"building/east","max_kw":185.000,"normal_kw":200.000,"needed_kw":15.000}`
    expect ann.get("/auctions").text_at("auctions.0.status") == "open"
    expect ann.get("{auction}/meters").int_at("meters.size") == 1

    stranger = sign_up("cy").client
    expect stranger.get(auction).status() == 404
    expect stranger.get("/auctions").int_at("auctions.size") == 0
  })
}

test "an auction has the terms that it was posted with" {
  with_server(() => {
    Building { chief, ann, .. } = furnish()
    terms = `"closes_at":"2030-01-01T01:00:00.000Z","starts_at":"2030-01-01T02:00:00.000Z",`
      + `"ends_at":"2030-01-01T03:00:00.000Z","max_price":7.50`
    body = `{"title":"Pump",` + terms + `,"limits":[{"zone":"building","max_kw":0}]}`
    shown = ann.get(path_of(chief.post("/auctions", body)))
    expect shown.text_at("title") == "Pump" and shown.body.contains(terms)
  })
}

test "an auction with bad times or limits is refused, and the field is named" {
  with_server(() => {
    chief = furnish().chief
    expect bad_field_of(post_auction(chief, closes: -1ms)) == "400 closes_at"
    expect bad_field_of(post_auction(chief, starts: 30m)) == "400 starts_at"
    expect bad_field_of(post_auction(chief, ends: 2h)) == "400 ends_at"
    expect bad_field_of(post_auction(chief, ends: 747h)) == "400 ends_at"
    expect bad_field_of(post_auction(chief, [])) == "400 limits"
    expect bad_field_of(post_auction(chief, [("building", 1), ("building", 2)])) == "400 limits"
    expect bad_field_of(post_auction(chief, [("east", 1)])) == "400 limits[0].zone"
    expect bad_field_of(post_auction(chief, [("building", 1), ("building/eats", 1)]))
      == "400 limits[1].zone"
    expect chief.get("/auctions").int_at("auctions.size") == 0
  })
}

test "a new auction needs a max_price, which may be 0" {
  with_server(() => {
    chief = furnish_for_ann().chief
    rest = `"title":"Pump","closes_at":"2030-01-01T01:00:00Z","starts_at":"2030-01-01T02:00:00Z",`
      + `"ends_at":"2030-01-01T03:00:00Z","limits":[{"zone":"building","max_kw":70}]}`
    for body in [`{` + rest, `{"max_price":null,` + rest] {
      expect bad_field_of(chief.post("/auctions", body)) == "400 max_price"
    }

    expect chief.post("/auctions", `{"max_price":0,` + rest).status() == 201
  })
}

test "auctions may follow one another but not overlap, and are listed newest first" {
  with_server(() => {
    (chief, now) = (furnish().chief, Clock.now())
    first = post_auction(chief, now: now).text_at("id")
    expect refusal_of(post_auction(chief, starts: 4h, ends: 6h, now: now)) == "409 overlap"
    expect refusal_of(post_auction(chief, starts: 1h, ends: 9h, now: now)) == "409 overlap"
    expect post_auction(chief, starts: 5h, ends: 6h, now: now).status() == 201
    expect post_auction(chief, starts: 1h, ends: 2h, now: now).status() == 201

    next = chief.get("/auctions?limit=2").text_at("next")
    expect chief.get("/auctions?from={next}").text_at("auctions.0.id") == first
  })
}

test "a time past the year 9999 in UTC is refused, and its field is named" {
  with_server(() => {
    chief = furnish_for_ann().chief
    far = each("23:00:00-05:00", "23:59:00-00:01", "23:59:59-23:00")
    refusals = [
      ("ends_at", post_on_last_day(chief, "00:00:00Z", "12:00:00Z", far)),
      ("starts_at", post_on_last_day(chief, "00:00:00Z", far, far)),
      ("closes_at", post_on_last_day(chief, far, "12:00:00Z", "13:00:00Z")),
      ("closes_at", post_on_last_day(chief, far, far, far)),
    ]

    for (field, refusal) in refusals { expect bad_field_of(refusal) == "400 {field}" }

    last = post_on_last_day(chief, "00:00:00Z", "12:00:00Z", "18:59:59.999999-05:00")
    expect last.text_at("ends_at") == "9999-12-31T23:59:59.999999Z"
  })
}

test "an auction thousands of years away survives a restart" {
  with_server(() => {
    chief = furnish().chief
    expect post_on_last_day(chief, "00:00:00Z", "12:00:00Z", "23:59:59Z").status() == 201
    kill()
    start([])
    expect chief.get("/auctions").text_at("auctions.0.status") == "open"
  })
}

test "when two technicians post for the same time, only one succeeds" {
  with_server(() => {
    chief = furnish().chief
    statuses = simulate(only: [], () => tasks.map_index(2, _ => post_auction(chief).status()))
    expect statuses.sorted() == [201, 409]
  })
}

test "canceling frees the time, and is refused once the cuts have started" {
  with_server(() => {
    chief = furnish().chief
    first = open_auction(chief)
    for _ in 0..2 {
      expect chief.post("{first}/cancel", "").text_at("status") == "canceled"
    }

    second = open_auction(chief)
    wait(2h)
    expect refusal_of(chief.post("{second}/cancel", "")) == "409 started"
  })
}

// ## Meters under a limit

test "a meter can't be added or moved to a limited row until the repair ends or is canceled" {
  with_server(() => {
    Building { chief, bo_id, .. } = furnish_for_ann()
    auction = path_of(post_auction(chief, [("building/east/1", 70)]))
    stage = each(Stage.canceled, Stage.closed, Stage.settled)

    // This tries it before closing, after closing and, unless it's canceled, during the repair.
    for _ in 0..if stage is :canceled { 2 } else { 3 } {
      wait(50m)
      expect refusal_of(put_meter(chief, "b1", bo_id, "east", "1", 500)) == "409 under_limit"
      expect chief.get("/meters").int_at("meters.size") == 1
    }

    expect put_meter(chief, "b1", bo_id, "east", "2", 500).status() == 200
    expect refusal_of(put_meter(chief, "b1", bo_id, "east", "1", 500)) == "409 under_limit"
    if stage is :canceled {
      expect chief.post("{auction}/cancel", "").status() == 200
    } else {
      wait(150m)
    }

    if stage is :settled { expect chief.post("{auction}/settle", "").status() == 200 }
    expect put_meter(chief, "b1", bo_id, "east", "1", 500).status() == 200
  })
}

test "a meter may draw what was counted for it, whatever room there is under the limit" {
  with_server(() => {
    Building { chief, ann_id, bo_id, .. } = furnish_for_ann()
    expect post_auction(chief, [("building/east", 500)]).status() == 201
    expect refusal_of(put_meter(chief, "a1", ann_id, "east", "1", 100.001)) == "409 under_limit"
    expect refusal_of(put_meter(chief, "a1", ann_id, "east", "1", 90)) == "409 in_auction"
    expect put_meter(chief, "a1", ann_id, "east", "1", 100).status() == 200
    expect refusal_of(put_meter(chief, "a1", ann_id, "east", "2", 100)) == "409 in_auction"
    expect chief.delete("/meters/a1").status() == 204
    expect refusal_of(put_meter(chief, "b1", bo_id, "east", "1", 1)) == "409 under_limit"
    expect put_meter(chief, "b1", bo_id, "east", "1", 0).status() == 200
    expect put_meter(chief, "a1", ann_id, "east", "1", 100).status() == 200
  })
}

test "the refusal names an auction that counted less and its zone, and has_award comes first" {
  with_server(() => {
    Building { chief, ann, ann_id, bo_id, .. } = furnish()
    expect post_auction(chief, [("building/west", 70)]).status() == 201
    expect put_meter(chief, "a1", ann_id, "east", "1", 80).status() == 200
    tuesday = post_auction(chief, [("building", 70)], 25h, 26h, 29h).text_at("id")
    refusal = put_meter(chief, "a1", ann_id, "east", "1", 90)
    expect refusal_of(refusal) == "409 under_limit"
    expect refusal.text_at("message")
      == "Auction {tuesday} limits building and counted less than that for this meter there."

    expect offer(ann, "/auctions/{tuesday}", "a1", [(40, 4)]).status() == 200
    wait(25h)
    expect refusal_of(put_meter(chief, "a1", bo_id, "east", "1", 200)) == "409 has_award"
    expect refusal_of(put_meter(chief, "a1", bo_id, "east", "1", 10)) == "409 has_award"
  })
}

test "the refusal names a zone in full, however long its names are" {
  with_server(() => {
    Building { chief, ann_id, .. } = furnish_for_ann()
    (room, row) = ("e".repeat(40), "1".repeat(40))
    expect put_meter(chief, "a1", ann_id, room, row, 100).status() == 200
    id = post_auction(chief, [("building/{room}/{row}", 70)]).text_at("id")
    message = put_meter(chief, "a1", ann_id, room, row, 101).text_at("message")
    expect message.contains(id) and message.contains("building/{room}/{row}")
  })
}

test "the 2,001st meter is refused as one too many, even in a limited zone" {
  set_time_limit(120s)
  with_server(() => {
    Building { chief, ann_id, .. } = furnish_for_ann()
    for i in 2..=2_000 {
      expect put_meter(chief, "a{i}", ann_id, "east", "1", 1).status() == 200
    }

    expect post_auction(chief, [("building", 70)]).status() == 201
    refusal = put_meter(chief, "b1", ann_id, "east", "1", 1)
    expect refusal.status() == 409
    expect refusal.body == `{"error":"conflict","message":"There can be at most 2,000 meters."}`
    expect put_meter(chief, "a1", ann_id, "east", "1", 100).status() == 200
  })
}

type Pick = Int where 0 <= it <= 2
type MeterStep = put(meter: Pick, room: Pick, row: Pick, watts: Pick) | delete(Pick) | limit(Pick)

test "a limited zone's meters never add up to more than its auction counted" (
  steps: [MeterStep; 12],
) {
  set_time_limit(120s)
  with_server(() => {
    (chief, ann) = (log_in("chief"), sign_up("ann"))
    expect put_meter(chief, "m0", ann.id, "0", "0", 0.001).status() == 200
    var counted = List<(Text, Kw)>()
    for at, step in steps {
      match step {
        :put(meter, room, row, watts) =>
          _ = put_meter(chief, "m{meter}", ann.id, "{room}", "{row}", Kw.units(watts))
        :delete(meter) => _ = chief.delete("/meters/m{meter}")
        :limit(depth) => {
          (zone, starts) = ("building" + "/0".repeat(depth), 2h * (at + 1))
          if post_auction(chief, [(zone, 0)], 1h, starts, starts + 1h).status() == 201 {
            counted.push((zone, normal_use_in(zone, chief)))
          }
        }
      }

      for (zone, kw) in counted { expect normal_use_in(zone, chief) <= kw }
    }
  })
}

fn normal_use_in(zone: Str, chief: TestClient) -> Kw {
  json.decode<meters.MeterList>(chief.get("/meters").body).meters
    .filter(it => "building/{it.room}/{it.row}/".starts_with("{zone}/"))
    .sum(it => it.normal_kw)
}

test "when a new meter races with posting, it's either counted or refused" {
  with_server(() => {
    Building { chief, bo_id, .. } = furnish_for_ann()
    poster = each(0, 1)
    replies = simulate(only: [], () => tasks.map_index(2, i => {
      if i == poster {
        post_auction(chief, [("building", 70)])
      } else {
        put_meter(chief, "b1", bo_id, "east", "1", 500)
      }
    }))

    counted = replies[poster].json_at("zones.0.normal_kw")
    expect "{replies[1 - poster].status()} {counted}" is "200 600.000" | "409 100.000"
  })
}

// ## Meters that an auction counted

test "a counted meter keeps its place and normal use until the repair ends or is canceled" {
  with_server(() => {
    site = furnish()
    (chief, auction) = (site.chief, site.east_auction(:covered))
    (is_canceled, as_posted) = (each(false, true), chief.get("/meters").body)
    for clock in ["09:30:00", "13:00:00"] {
      wait_until(clock)
      expect refusal_of(put_meter(chief, "a1", site.ann_id, "east", "1", 10), naming: auction)
        == "409 in_auction"
      expect refusal_of(put_meter(chief, "a1", site.ann_id, "west", "1", 500), naming: auction)
        == "409 in_auction"
      expect refusal_of(put_meter(chief, "a1", site.ann_id, "east", "2", 100), naming: auction)
        == "409 in_auction"
      expect refusal_of(put_meter(chief, "b1", site.bo_id, "east", "2", 99.999), naming: auction)
        == "409 in_auction"
      expect refusal_of(put_meter(chief, "a1", site.ann_id, "east", "1", 101)) == "409 under_limit"
      expect chief.get("/meters").body == as_posted
      if is_canceled { break }
    }

    if is_canceled {
      expect chief.post("{auction}/cancel", "").status() == 200
    } else {
      wait_until("16:00:00")
    }

    expect put_meter(chief, "a1", site.ann_id, "east", "1", 10).status() == 200
  })
}

test "a counted meter can be handed over, or deleted and put back, and other meters are free" {
  with_server(() => {
    site = furnish()
    (chief, cy, auction) = (site.chief, sign_up("cy"), site.east_auction(:covered))
    wait_until("09:30:00")
    expect put_meter(chief, "a1", site.ann_id, "east", "1", 100).status() == 200
    expect put_meter(chief, "b1", cy.id, "east", "2", 100).status() == 200
    expect chief.delete("/meters/b1").status() == 204
    expect refusal_of(put_meter(chief, "b1", cy.id, "east", "2", 50), naming: auction)
      == "409 in_auction"
    expect put_meter(chief, "b1", cy.id, "east", "2", 100).status() == 200

    for (row, normal_kw) in [("1", 10), ("1", 500), ("2", 500)] {
      expect put_meter(chief, "b2", site.bo_id, "west", row, Kw(normal_kw)).status() == 200
    }
  })
}

test "a meter that was lowered before a late extension can be kept, handed over or restored" {
  with_server(() => {
    site = furnish()
    (chief, auction) = (site.chief, site.east_auction(:covered))
    wait_until("16:05:00")
    expect put_meter(chief, "b1", site.bo_id, "east", "3", 10).status() == 200
    expect extend(chief, auction, at("18:00:00")).status() == 200
    expect put_meter(chief, "b1", site.ann_id, "east", "3", 10).status() == 200
    expect refusal_of(put_meter(chief, "b1", site.ann_id, "east", "3", 100), naming: auction)
      == "409 in_auction"
    expect refusal_of(put_meter(chief, "b1", site.ann_id, "east", "2", 10), naming: auction)
      == "409 in_auction"
    expect put_meter(chief, "b1", site.ann_id, "east", "2", 100).status() == 200
    expect refusal_of(put_meter(chief, "b1", site.ann_id, "east", "3", 10), naming: auction)
      == "409 in_auction"
  })
}

test "a meter that two auctions counted differently can't change until one is canceled" {
  with_server(() => {
    site = furnish()
    (chief, auction) = (site.chief, site.east_auction(:covered))
    wait_until("16:05:00")
    expect put_meter(chief, "a1", site.ann_id, "east", "1", 80).status() == 200
    next_day = post_auction(chief, [("building/east", 170)], 18h, 20h, 24h).text_at("id")
    expect extend(chief, auction, at("18:00:00")).status() == 200
    expect put_meter(chief, "a1", site.ann_id, "east", "1", 80).status() == 200
    expect refusal_of(put_meter(chief, "a1", site.ann_id, "east", "1", 100)) == "409 under_limit"
    expect refusal_of(put_meter(chief, "a1", site.ann_id, "east", "1", 50)) == "409 in_auction"

    expect chief.delete("/meters/a1").status() == 204
    expect refusal_of(put_meter(chief, "a1", site.ann_id, "east", "1", 80)) == "409 in_auction"
    expect refusal_of(put_meter(chief, "a1", site.ann_id, "east", "1", 100)) == "409 under_limit"
    expect chief.post("/auctions/{next_day}/cancel", "").status() == 200
    expect put_meter(chief, "a1", site.ann_id, "east", "1", 100).status() == 200
  })
}

test "a meter of 0 kW is counted too, unless it's added after posting" {
  with_server(() => {
    site = furnish()
    (chief, bo_id) = (site.chief, site.bo_id)
    expect put_meter(chief, "z1", bo_id, "east", "1", 0).status() == 200
    _ = site.east_auction(:covered)
    wait_until("09:30:00")
    expect refusal_of(put_meter(chief, "z1", bo_id, "east", "2", 0)) == "409 in_auction"
    expect refusal_of(put_meter(chief, "z1", bo_id, "west", "1", 0)) == "409 in_auction"
    expect refusal_of(put_meter(chief, "z1", bo_id, "east", "1", 0.001)) == "409 under_limit"
    expect put_meter(chief, "z2", bo_id, "east", "1", 0).status() == 200
    expect put_meter(chief, "z2", bo_id, "east", "2", 0).status() == 200
  })
}

test "when lowering a meter races with posting, it's either counted or refused" {
  with_server(() => {
    Building { chief, ann_id, .. } = furnish_for_ann()
    poster = each(0, 1)
    replies = simulate(only: [], () => tasks.map_index(2, i => {
      if i == poster {
        post_auction(chief, [("building", 70)])
      } else {
        put_meter(chief, "a1", ann_id, "east", "1", 10)
      }
    }))

    counted = replies[poster].json_at("zones.0.normal_kw")
    expect "{replies[1 - poster].status()} {counted}" is "200 10.000" | "409 100.000"
  })
}

// ## Offering

test "a tenant replaces and withdraws an offer until closing" {
  with_server(() => {
    Building { chief, ann, .. } = furnish()
    auction = open_auction(chief)
    expect offer(ann, auction, "a1", [(5, 1)]).status() == 200
    expect ann.delete("{auction}/offers/a1").status() == 204
    expect ann.get("{auction}/offers").int_at("offers.size") == 0
    expect offer(ann, auction, "a1", [(60, 0), (40, 50)]).status() == 200
    expect offer(ann, auction, "a1", [(2.5, 0.75)]).status() == 200

    wait(1h)
    expect refusal_of(offer(ann, auction, "a1", [(5, 1)])) == "409 not_open"
    expect refusal_of(ann.delete("{auction}/offers/a1")) == "409 not_open"
    expect ann.get("{auction}/offers").json_at("offers")
      == `[{"meter":"a1","blocks":[{"kw":2.500,"price":0.75}]}]`
  })
}

test "blocks have to rise in price, and stay within the price cap and normal use" {
  with_server(() => {
    Building { chief, ann, .. } = furnish()
    auction = open_auction(chief)
    expect refusal_of(offer(ann, auction, "a1", [(5, 2), (5, 2)])) == "400 prices_not_rising"
    expect refusal_of(offer(ann, auction, "a1", [(5, 50.01)])) == "400 over_max_price"
    expect refusal_of(offer(ann, auction, "a1", [(60, 1), (40.001, 2)])) == "400 over_normal_use"
    expect offer(ann, auction, "a1", []).status() == 400
    expect offer(ann, auction, "a1", [(0, 1)]).status() == 400
    expect offer(ann, auction, "a1", [(1, -1)]).status() == 400
    expect ann.put("{auction}/offers/a1", `{"blocks":[{"kw":1,"price":0.005}]}`).status() == 400
  })
}

test "an offer has at most ten blocks" {
  with_server(() => {
    site = furnish()
    auction = site.east_auction(:covered)
    blocks = List.filled_by(11, i => (Kw(1), Money(i + 1)))
    expect bad_field_of(offer(site.ann, auction, "a1", blocks)) == "400 blocks"
    expect offer(site.ann, auction, "a1", blocks[..10]).status() == 200
  })
}

test "after closing, a missing offer gets 404 unless its round is named, and a read's may be empty" {
  with_server(() => {
    site = furnish()
    (ann, bo, auction) = (site.ann, site.bo, site.east_auction(:covered))
    wait_until("10:05:00")
    expect bo.delete("{auction}/offers/b1").status() == 404
    expect refusal_of(bo.delete("{auction}/offers/b1?round=1")) == "409 not_open"
    expect ann.get("{auction}/offers?round=").json_at("offers")
      == `[{"meter":"a1","blocks":[{"kw":40.000,"price":4.00}]}]`
    expect ann.get("{auction}/offers?round=0").status() == 404
    expect bad_field_of(ann.get("{auction}/offers?round=x")) == "400 round"
  })
}

test "offering takes a meter that was yours at posting, and still is" {
  with_server(() => {
    Building { chief, ann, bo, bo_id, .. } = furnish()
    auction = open_auction(chief)
    for other in [bo, chief] { expect offer(other, auction, "a1", [(5, 1)]).status() == 404 }
    expect put_meter(chief, "a1", bo_id, "east", "1", 100).status() == 200
    for tenant in [ann, bo] {
      expect offer(tenant, auction, "a1", [(5, 1)]).status() == 404
    }
  })
}

// This runs in two worlds, and Ann makes her offer in only one. Then the others try every route,
// and the test fails if they're sent anything different.
test "before closing, not even a technician can tell that Ann has made an offer" {
  set_time_limit(5m)
  two_worlds.run(with_server, worlds => {
    Building { chief, ann, bo, .. } = furnish()
    auction = open_auction(chief)
    expect offer(bo, auction, "b1", [(5, 2)]).status() == 200
    _ = worlds.secretly(
      owner: ann,
      outsiders: [bo, chief, anonymous()],
      () => offer(ann, auction, "a1", [(5, 1)]),
    )

    for outsider in [bo, chief] {
      _ = put_readings(outsider, auction, "a1", [90])
      _ = post_round(outsider, auction, "10:30:00")
      _ = outsider.post("{auction}/settle", "")
      _ = extend(outsider, auction, at("14:30:00"))
      _ = shorten(outsider, auction, at("14:15:00"))
    }

    // A new id mustn't count the offers that came before it.
    expect post_auction(chief, starts: 6h, ends: 7h).status() == 201
  })
}

// ## Closing

const usual_awards: List<Text> = ["a1 10.000 9.00", "b1 5.000 2.00", "b2 15.000 1.00"]

test "closing awards the cheapest cuts that meet the nested limits, and prices each zone" {
  with_server(() => {
    site = furnish()
    auction = site.auction_with_offers()
    wait(59m)
    expect award_lines(site.chief, auction).is_empty()
    wait(1m)
    expect award_lines(site.chief, auction) == usual_awards
    expect award_lines(site.ann, auction) == ["a1 10.000 9.00"]
    expect site.ann.get("{auction}/awards").json_at("awards.0.parts")
      == `[{"round":1,"cut_kw":10.000,"rate":9.00}]`

    closed = site.ann.get(auction)
    expect closed.text_at("status") == "closed" and closed.json_at("unmet_limits") == "[]"
    expect List.filled_by(6, i => closed.json_at("zones.{i}.price"))
      == ["1.00", "2.00", "9.00", "2.00", "1.00", "1.00"]
    expect not closed.contains("cut_kw")
    expect site.chief.get(auction).json_at("zones.0.cut_kw") == "30.000"
  })
}

test "an auction's first bidding is its round 1" {
  with_server(() => {
    site = furnish()
    (ann, auction) = (site.ann, site.auction_with_offers())
    open = ann.get(auction)
    expect open.json_at("rounds")
      == `[{"round":1,"status":"open","closes_at":`
        + open.json_at("closes_at")
        + `,"max_price":50.00,"prices":null}]`
    expect ann.get("/auctions").json_at("auctions.0.open_round") == "1"
    expect not ann.get("/auctions").contains("rounds")

    wait(1h)
    closed = ann.get(auction)
    expect closed.json_at("open_round") == "null" and closed.text_at("rounds.0.status") == "closed"
    expect closed.json_at("rounds.0.prices.2") == `{"zone":"building/east/1","price":9.00}`
    expect ann.get("/auctions").json_at("auctions.0.open_round") == "null"
    expect ann.get("{auction}/offers?round=1").int_at("offers.size") == 1
    for round in [-1, 0, 2] {
      expect ann.get("{auction}/offers?round={round}").status() == 404
    }
  })
}

test "each limit that can't be met is named, with the kilowatts that are missing" {
  with_server(() => {
    Building { chief, ann, bo, .. } = furnish()
    auction = open_auction(chief)
    expect offer(ann, auction, "a1", [(7.25, 3)]).status() == 200
    expect offer(bo, auction, "b2", [(100, 1)]).status() == 200
    wait(1h)
    expect chief.get(auction).json_at("unmet_limits")
      == `[{"zone":"building/east","missing_kw":7.750},{"zone":"building/east/1","missing_kw":2.750}]`
    expect award_lines(chief, auction) == ["a1 7.250 3.00", "b2 22.750 1.00"]
  })
}

test "one watt at max_price lifts a short zone's rates to it" {
  with_server(() => {
    Building { chief, ann, .. } = furnish()
    auction = path_of(post_auction(chief, [("building/east", 150)]))
    expect offer(ann, auction, "a1", [(40, 4), (0.001, 50)]).status() == 200
    wait(1h)
    expect award_lines(ann, auction) == ["a1 40.001 50.00"]
    expect ann.get(auction).json_at("unmet_limits")
      == `[{"zone":"building/east","missing_kw":9.999}]`
  })
}

test "a tie goes to the earlier offer, which keeps its place unless it's changed" {
  with_server(() => {
    Building { chief, ann, bo, .. } = furnish()
    auction = path_of(post_auction(chief, [("building", 290)]))
    is_changed = each(false, true)
    expect offer(bo, auction, "b1", [(10, 3)]).status() == 200
    expect offer(ann, auction, "a1", [(10, 3)]).status() == 200
    expect offer(bo, auction, "b1", [(if is_changed { 11 } else { 10 }, 3)]).status() == 200
    wait(1h)
    expect award_lines(chief, auction, ["meter"]) == [if is_changed { "a1" } else { "b1" }]
  })
}

test "an offer stands if its meter is deleted and put back, and lapses if it stays deleted" {
  with_server(() => {
    site = furnish()
    auction = site.auction_with_offers()
    expect site.chief.delete("/meters/a1").status() == 204
    expect put_meter(site.chief, "a1", site.ann_id, "east", "1", 100).status() == 200
    expect site.chief.delete("/meters/b2").status() == 204
    wait(1h)
    expect award_lines(site.chief, auction, ["meter", "max_kw"]) == ["a1 90.000", "b1 80.000"]
  })
}

test "an auction ignores meters that are moved or added, and offers to other auctions" {
  with_server(() => {
    site = furnish()
    auction = path_of(post_auction(site.chief, scenes.nested_limits[..2]))
    expect offer(site.ann, auction, "a1", [(20, 9)]).status() == 200
    expect offer(site.bo, auction, "b2", [(50, 1)]).status() == 200
    expect put_meter(site.chief, "b2", site.bo_id, "east", "1", 0).status() == 200
    expect put_meter(site.chief, "a2", site.ann_id, "east", "1", 0).status() == 200
    expect offer(site.ann, auction, "a2", [(50, 0)]).status() == 404

    later = path_of(post_auction(site.chief, starts: 5h, ends: 6h))
    expect offer(site.ann, later, "a1", [(50, 0)]).status() == 200
    wait(1h)
    expect award_lines(site.chief, auction) == ["a1 15.000 9.00"]
    expect award_lines(site.chief, later) == ["a1 15.000 0.00"]
  })
}

test "a meter's next tenant neither sees nor inherits the last one's offer" {
  with_server(() => {
    site = furnish()
    auction = site.auction_with_offers()
    expect put_meter(site.chief, "a1", site.bo_id, "east", "1", 100).status() == 200
    expect site.bo.get("{auction}/offers").int_at("offers.size") == 2
    expect site.bo.delete("{auction}/offers/a1").status() == 404
    wait(1h)
    expect award_lines(site.chief, auction) == ["b1 15.000 2.00", "b2 15.000 1.00"]
  })
}

test "nobody can offer a meter that has changed hands, and its offer stands if it's handed back" {
  with_server(() => {
    site = furnish()
    (cy, auction) = (sign_up("cy"), site.east_auction(:covered))
    wait_until("09:30:00")
    expect put_meter(site.chief, "a1", cy.id, "east", "1", 100).status() == 200
    expect cy.client.get(auction).status() == 404
    for tenant in [cy.client, site.ann] {
      expect offer(tenant, auction, "a1", [(5, 1)]).status() == 404
    }

    expect put_meter(site.chief, "a1", site.ann_id, "east", "1", 100).status() == 200
    wait_until("10:00:00")
    expect award_lines(site.ann, auction) == ["a1 30.000 4.00"]
  })
}

test "a meter with an award can't go to another tenant until the repair ends" {
  with_server(() => {
    site = furnish()
    (chief, auction) = (site.chief, site.auction_with_offers())
    waited = each(1h, 2h, 299m)
    wait(waited)
    if each(false, true) { expect chief.delete("/meters/a1").status() == 204 }
    expect refusal_of(put_meter(chief, "a1", site.bo_id, "east", "1", 100)) == "409 has_award"
    expect put_meter(chief, "a1", site.ann_id, "east", "1", 100).status() == 200

    wait(5h - waited)
    expect put_meter(chief, "a1", site.bo_id, "east", "1", 100).status() == 200
    expect award_lines(site.ann, auction) == ["a1 10.000 9.00"]
  })
}

test "a meter can go to another tenant if it won nothing, or its auction was canceled" {
  with_server(() => {
    Building { chief, ann, ann_id, bo_id, .. } = furnish()
    auction = open_auction(chief)
    expect offer(ann, auction, "a1", [(10, 1)]).status() == 200
    wait(1h)
    expect put_meter(chief, "b1", ann_id, "east", "2", 100).status() == 200
    expect chief.post("{auction}/cancel", "").status() == 200
    expect put_meter(chief, "a1", bo_id, "east", "1", 100).status() == 200
  })
}

test "when a handover races with closing, either the meter changes hands or it wins" {
  with_server(() => {
    Building { chief, ann, bo_id, .. } = furnish()
    now = Clock.now()
    auction = path_of(post_auction(chief, closes: 1s, now: now))
    expect offer(ann, auction, "a1", [(10, 1)]).status() == 200
    wait(now + 1s + each(-10ms, 0ms, 10ms) - Clock.now())
    status = simulate(only: [], () => put_meter(chief, "a1", bo_id, "east", "1", 100).status())

    wait(1s)
    expect status == if award_lines(chief, auction).is_empty() { 200 } else { 409 }
  })
}

test "a canceled auction has no awards, whether or not it had closed" {
  with_server(() => {
    site = furnish()
    auction = site.auction_with_offers()
    wait(each(30m, 90m))
    expect site.chief.post("{auction}/cancel", "").status() == 200
    expect refusal_of(offer(site.ann, auction, "a1", [(5, 1)])) == "409 not_open"
    wait(1h)
    expect site.ann.get("{auction}/awards").body == `{"status":"canceled","awards":[]}`
  })
}

test "a canceled auction doesn't say that anything is cut, or that its limits are met" {
  with_server(() => {
    site = furnish()
    auction = site.auction_with_offers()
    as_posted = as_void(site.chief.get(auction), "canceled")
    wait(each(30m, 90m))
    expect site.chief.post("{auction}/cancel", "").body == as_posted
    expect site.chief.get(auction).body == as_posted
    expect not site.ann.get(auction).contains("unmet_limits")
  })
}

test "an auction whose time came while the server was down closes when it starts" {
  with_server(() => {
    site = furnish()
    auction = site.auction_with_offers()
    kill()
    wait(90m)
    start([])
    expect refusal_of(offer(site.ann, auction, "a1", [(5, 1)])) == "409 not_open"
    wait(1s)
    expect award_lines(site.chief, auction) == usual_awards
  })
}

test "an offer that races with closing counts if it was acknowledged, and only then" {
  with_server(() => {
    Building { chief, ann, bo, .. } = furnish()
    now = Clock.now()
    auction = path_of(post_auction(chief, closes: 1s, now: now))
    wait(now + 1s - each(0ms, 5ms, 10ms, 20ms) - Clock.now())
    (tenants, names) = ([ann, bo, bo], ["a1", "b1", "b2"])
    statuses = simulate(only: [], () => {
      tasks.map_index(3, i => offer(tenants[i], auction, names[i], [(1, 1)]).status())
    })

    wait(1s)
    winners = award_lines(chief, auction, ["meter"])
    for i, name in names {
      expect statuses[i] == if winners.has(name) { 200 } else { 409 }
    }
  })
}

// ## Closing late

test "an auction is missed for good if the server is down until over a minute into the repair" {
  with_server(() => {
    site = furnish()
    (chief, auction) = (site.chief, site.east_auction(:covered))
    as_posted = as_void(chief.get(auction), "missed")
    wait(59m)

    // It's first back at 12:02, or after the repair.
    for outage in [each(123m, 7h), 5h] {
      stay_down_for(outage)
      expect site.ann.get("{auction}/awards").body == `{"status":"missed","awards":[]}`
      expect chief.get(auction).body == as_posted
      refusals = [
        chief.post("{auction}/cancel", ""),
        chief.post("{auction}/settle", ""),
        put_readings(chief, auction, "a1", [70]),
      ]

      for refusal in refusals { expect refusal_of(refusal) == "409 missed" }
    }
  })
}

test "a missed auction keeps its offers sealed, and frees its zones and its time" {
  with_server(() => {
    site = furnish()
    (chief, auction) = (site.chief, site.east_auction(:covered))
    wait(59m)
    stay_down_for(123m)
    expect site.ann.get("{auction}/offers").int_at("offers.size") == 1
    for other in [chief, site.bo] { expect other.get("{auction}/offers").body == `{"offers":[]}` }
    expect sign_up("cy").client.get("{auction}/offers").status() == 404
    expect refusal_of(offer(site.ann, auction, "a1", [(40, 5)])) == "409 not_open"
    expect put_meter(chief, "b3", site.bo_id, "east", "1", 5).status() == 200
    expect put_meter(chief, "a1", site.ann_id, "east", "1", 10).status() == 200
    expect post_auction(chief, [("building/east", 70)], 13m, 28m, 238m).status() == 201
  })
}

test "an auction still closes if the server is back within a minute of the repair's start" {
  with_server(() => {
    site = furnish()
    auction = site.east_auction(:covered)
    wait(59m)
    stay_down_for(121m + 30s)
    expect site.ann.get(auction).text_at("status") == "closed"
    expect award_lines(site.ann, auction) == ["a1 30.000 4.00"]
  })
}

test "an auction that has closed stands, however long the server is then down" {
  with_server(() => {
    site = furnish()
    auction = site.east_auction(:covered)
    wait(65m)
    stay_down_for(385m)
    expect award_lines(site.ann, auction) == ["a1 30.000 4.00"]
    expect settle_with(site.chief, auction, [70]) == "480.00"
  })
}

test "the health check fails while a round is over 30 seconds late, and names no auction" {
  with_server(() => {
    site = furnish()
    (auction, hour) = if each(false, true) {
      (site.in_second_round(), 11)
    } else {
      (site.east_auction(:covered), 10)
    }

    wait_until("{(hour - 1).zero_pad(2)}:59:00")
    set_disk_fault(:full)
    wait_until("{hour}:00:28")
    expect anonymous().get("/healthz").status() == 200
    for clock in ["{hour}:00:30", "{hour}:02:00"] {
      wait_until(clock)
      expect site.chief.get(auction).int_at("open_round") == hour - 9
      health = anonymous().get("/healthz")
      expect health.status() == 503 and not health.contains(auction.trim_prefix("/auctions/"))
    }

    set_disk_fault(:ok)
    wait(2m)
    expect site.chief.get(auction).text_at("rounds.{hour - 10}.status") == "closed"
    expect anonymous().get("/healthz").status() == 200
  })
}

// ## Settling

test "readings are compared with normal use, to give each tenant their payments and shortfalls" {
  with_server(() => {
    site = furnish()
    (chief, auction) = (site.chief, site.auction_with_offers())
    wait(5h)

    // This comes too late to count.
    expect put_meter(chief, "a1", site.bo_id, "west", "9", 1).status() == 200
    expect put_readings(chief, auction, "a1", [90, 80, 96]).status() == 204
    expect put_readings(chief, auction, "b1", [95]).status() == 204
    expect put_readings(chief, auction, "b2", [104]).status() == 204
    expect chief.post("{auction}/settle", "").json_at("total_amount") == "246.00"

    expect award_lines(chief, auction, ["meter", "payment.shortfall_kw", "payment.amount"])
      == ["a1 2.000 216.00", "b1 0.000 30.00", "b2 15.000 0.00"]
    expect site.ann.get("{auction}/awards").json_at("total_amount") == "216.00"
    expect site.bo.get("{auction}/awards").json_at("total_amount") == "30.00"
    expect site.ann.get("{auction}/readings/a1").json_at("kw") == "[90.000,80.000,96.000]"
    expect site.bo.get("{auction}/readings/a1").status() == 404
    expect chief.get("{auction}/offers").int_at("offers.size") == 0
  })
}

test "readings wait for the repair to end, and can be corrected until it's settled, once" {
  with_server(() => {
    Building { chief, ann, .. } = furnish()
    auction = open_auction(chief)
    expect offer(ann, auction, "a1", [(10, 1)]).status() == 200
    expect refusal_of(put_readings(chief, auction, "a1", [90])) == "409 open"
    wait(4h)
    expect refusal_of(put_readings(chief, auction, "a1", [90])) == "409 not_ended"
    wait(1h)
    expect refusal_of(chief.post("{auction}/settle", "")) == "409 readings_missing"
    expect refusal_of(put_readings(chief, auction, "b1", [90])) == "409 no_award"
    expect put_readings(chief, auction, "a1", []).status() == 400
    expect put_readings(ann, auction, "a1", [90]).status() == 403

    expect put_readings(chief, auction, "a1", [99]).status() == 204
    expect award_lines(ann, auction, ["provisional_payment.amount"]) == ["3.00"]
    expect put_readings(chief, auction, "a1", [90]).status() == 204

    statuses =
      simulate(only: [], () => tasks.map_index(2, _ => chief.post("{auction}/settle", "").status()))
    expect statuses.sorted() == [200, 409]
    expect refusal_of(put_readings(chief, auction, "a1", [99])) == "409 settled"
    expect award_lines(ann, auction, ["payment.amount"]) == ["30.00"]
  })
}

test "a meter has at most 3,000 readings" {
  with_server(() => {
    site = furnish()
    (chief, auction) = (site.chief, site.east_auction(:covered))
    wait_until("16:05:00")
    expect bad_field_of(put_readings(chief, auction, "a1", List.filled(3_001, Kw(70)))) == "400 kw"
    expect put_readings(chief, auction, "a1", List.filled(3_000, Kw(70))).status() == 204
  })
}

test "a correction that races with settling is paid if it was acknowledged, and only then" {
  with_server(() => {
    site = furnish()
    (chief, auction) = (site.chief, site.auction_with_offers())
    site.advance(auction, :measured)
    corrector = each(0, 1)
    replies = simulate(only: [], () => tasks.map_index(2, i => {
      if i == corrector {
        put_readings(chief, auction, "a1", [96])
      } else {
        chief.post("{auction}/settle", "")
      }
    }))

    (correction, settled) = (replies[corrector], replies[1 - corrector])
    amount = settled.json_at("awards.0.payment.amount")
    expect "{correction.status()} {amount}" is "204 108.00" | "409 270.00"
    expect award_lines(site.ann, auction, ["payment.amount"]) == [amount]
  })
}

test "a repair that has readings can't be canceled, even if the clock is set back" {
  with_server(() => {
    site = furnish()
    (chief, auction) = (site.chief, site.east_auction(:covered))
    wait_until("16:05:00")
    expect put_readings(chief, auction, "a1", [70]).status() == 204
    move_clock(-5h)
    expect refusal_of(chief.post("{auction}/cancel", "")) == "409 started"
    expect award_lines(site.ann, auction, ["provisional_payment.amount"]) == ["480.00"]
    move_clock(5h)
    expect chief.post("{auction}/settle", "").json_at("total_amount") == "480.00"
  })
}

test "a former tenant can't become a technician and enter their own readings" {
  with_server(() => {
    site = furnish()
    _ = site.auction_with_offers()
    expect site.chief.delete("/meters/a1").status() == 204
    expect refusal_of(site.chief.put("/technicians/{site.ann_id}", ""))
      == "409 conflict_of_interest"
  })
}

// ## Further rounds

test "a second round buys what's missing at its own price, and each part is paid at its rate" {
  with_server(() => {
    site = furnish()
    (chief, ann, auction) = (site.chief, site.ann, site.east_auction(:short))
    wait_until("10:00:00")
    opened = post_round(chief, auction, "11:30:00")
    expect opened.status() == 201 and opened.text_at("status") == "closed"
    expect opened.int_at("open_round") == 2 and opened.json_at("unmet_limits") == east_misses_20
    expect opened.json_at("rounds.1")
      == `{"round":2,"status":"open","closes_at":"2027-03-01T11:30:00.000Z","max_price":20.00,"prices":null}`
    expect opened.json_at("max_price") == "10.00"
    expect opened.text_at("closes_at") == "2027-03-01T10:00:00.000Z"
    expect ann.get("/auctions").int_at("auctions.0.open_round") == 2
    expect award_lines(ann, auction) == ["a1 30.000 4.00"]

    expect offer(ann, auction, "a1", [(5, 12)]).status() == 200
    expect offer(site.bo, auction, "b1", [(40, 15)]).status() == 200
    wait_until("11:30:00")
    if each(false, true) { stay_down_for(1s) }

    closed = chief.get(auction)
    expect closed.json_at("open_round") == "null" and closed.json_at("unmet_limits") == "[]"
    expect closed.json_at("zones.1.cut_kw") == "50.000"
      and closed.json_at("zones.1.price") == "4.00"
    expect List.filled_by(6, i => closed.json_at("rounds.1.prices.{i}.price"))
      == ["0.00", "15.00", "15.00", "15.00", "0.00", "0.00"]
    expect closed.json_at("rounds.0") == opened.json_at("rounds.0")
    expect award_lines(chief, auction, ["meter", "cut_kw", "max_kw", "rate", "parts"]) == [
      "a1 35.000 65.000 null "
        + `[{round:1,cut_kw:30.000,rate:4.00},{round:2,cut_kw:5.000,rate:15.00}]`,
      "b1 15.000 85.000 15.00 " + `[{round:2,cut_kw:15.000,rate:15.00}]`,
    ]

    wait_until("16:00:00")
    expect put_readings(chief, auction, "a1", [65, 68, 80, 100]).status() == 204
    expect put_readings(chief, auction, "b1", [85]).status() == 204
    expect chief.post("{auction}/settle", "").json_at("total_amount") == "1325.00"
    expect award_lines(chief, auction, ["payment"]) == [
      `{delivered_kw:21.750,shortfall_kw:13.250,amount:425.00}`,
      `{delivered_kw:15.000,shortfall_kw:0.000,amount:900.00}`,
    ]
    expect refusal_of(post_round(chief, auction, "17:00:00")) == "409 settled"
  })
}

test "each round has its own offers, within its max_price and what the meter has left" {
  with_server(() => {
    site = furnish()
    (ann, auction) = (site.ann, site.in_second_round())
    expect ann.get("{auction}/offers").body == `{"offers":[]}`
    expect ann.get("{auction}/offers?round=3").status() == 404
    expect ann.delete("{auction}/offers/a1").status() == 404
    expect refusal_of(offer(ann, auction, "a1", [(70.001, 1)])) == "400 over_normal_use"
    expect refusal_of(offer(ann, auction, "a1", [(1, 20.01)])) == "400 over_max_price"
    expect offer(ann, auction, "a1", [(30, 4)]).status() == 200
    expect ann.delete("{auction}/offers/a1").status() == 204
    expect offer(ann, auction, "a1", [(70, 20)]).status() == 200
    for other in [site.bo, site.chief] {
      for round in [1, 2] {
        expect other.get("{auction}/offers?round={round}").body == `{"offers":[]}`
      }
    }

    wait(at("11:00:00") + 1ms - Clock.now())  // A wait can end up to 1 ms early.
    expect refusal_of(offer(ann, auction, "a1", [(1, 1)])) == "409 not_open"
    expect refusal_of(ann.delete("{auction}/offers/a1")) == "409 not_open"
    expect ann.get("{auction}/offers").json_at("offers.0.blocks") == `[{"kw":70.000,"price":20.00}]`
    expect ann.get("{auction}/offers?round=1").json_at("offers.0.blocks")
      == `[{"kw":30.000,"price":4.00}]`
  })
}

test "an offer or a withdrawal for one round doesn't land in another" {
  with_server(() => {
    Building { chief, ann, .. } = furnish()
    auction = noon_auction(chief, [("building/east", 120)])
    first = offer(ann, auction, "a1", [(40, 4)])
    wait_until("10:15:00")
    expect post_round(chief, auction, "11:00:00").status() == 201
    for round in [1, 3] {
      expect refusal_of(offer(ann, auction, "a1?round={round}", [(40, 4)])) == "409 not_open"
    }

    expect bad_field_of(offer(ann, auction, "a1?round=x", [(40, 4)])) == "400 round"
    second = offer(ann, auction, each("a1?round=2", "a1"), [(10, 5)])
    expect first.int_at("round") == 1 and second.int_at("round") == 2
    expect refusal_of(ann.delete("{auction}/offers/a1?round=1")) == "409 not_open"

    wait_until("11:00:00")
    expect award_lines(ann, auction, ["parts"])
      == [`[{round:1,cut_kw:40.000,rate:4.00},{round:2,cut_kw:10.000,rate:5.00}]`]
    expect ann.get(auction).json_at("unmet_limits")
      == `[{"zone":"building/east","missing_kw":30.000}]`
  })
}

const whole_numbers: List<Text> = ["1", "2", "3", "6", "0", "-1", "18446744073709551618"]
const other_rounds: List<Text> = ["", "x", "-", "1.0", "2e0", "2x", "%202", "1&round=2"]

test "in any state of the bidding, a write only ever changes the round that it names" {
  set_time_limit(120s)
  with_server(() => {
    Building { chief, ann, bo, .. } = furnish()
    auction = noon_auction(chief, [("building/east", 120)])
    (latest, has_offer, ending) =
      (each(1, 2), each(false, true), each("open", "closed", "canceled"))
    if latest == 2 {
      expect offer(ann, auction, "a1", [(40, 4)]).status() == 200
      wait_until("10:00:00")
      expect post_round(chief, auction, "11:00:00").status() == 201
    }

    if has_offer { expect offer(ann, auction, "a1", [(1, 1)]).status() == 200 }
    if ending == "closed" { wait_until("11:00:00") }
    if ending == "canceled" { expect chief.post("{auction}/cancel", "").status() == 200 }

    withdraws = each(false, true)
    for named in other_rounds + whole_numbers.reversed() {
      (target, is_whole) = ("a1?round={named}", whole_numbers.has(named))
      var expected = offers_by_round(ann, auction, latest)
      [stranger, own] = [bo, ann].map(tenant => {
        if withdraws { return tenant.delete("{auction}/offers/{target}") }
        offer(tenant, auction, target, [(10, 5)])
      }) else panic("each gets a reply")

      expect stranger.status() == if is_whole { 404 } else { 400 }
      if not is_whole {
        expect bad_field_of(own) == "400 round"
      } else if ending != "open" or named != "{latest}" {
        expect refusal_of(own) == "409 not_open"
      } else if withdraws {
        expect own.status() == if has_offer { 204 } else { 404 }
        expected[latest - 1] = "[]"
      } else {
        expect own.status() == 200 and own.int_at("round") == latest
        expected[latest - 1] = `[{"meter":"a1","blocks":[{"kw":10.000,"price":5.00}]}]`
      }

      expect offers_by_round(ann, auction, latest) == expected
    }
  })
}

test "an offer that's repeated under its idempotency key says which round it was for" {
  with_server(() => {
    site = furnish()
    (ann, auction) = (site.ann.with_header("idempotency-key", "once"), site.east_auction(:short))
    expect offer(ann, auction, "a1", [(30, 4)]).status() == 200
    wait_until("10:00:00")
    expect post_round(site.chief, auction, "11:00:00").status() == 201
    expect offer(ann, auction, "a1", [(30, 4)]).int_at("round") == 1
    expect refusal_of(offer(ann, auction, "a1?round=2", [(30, 4)])) == "409 key_reused"
    expect site.ann.get("{auction}/offers").body == `{"offers":[]}`
  })
}

fn offers_by_round(tenant: TestClient, auction: Str, latest: Int) -> List<Text> {
  List.filled_by(latest, i => tenant.get("{auction}/offers?round={i + 1}").json_at("offers"))
}

test "a later round buys only in the zones that are still short" {
  with_server(() => {
    Building { chief, ann, bo, .. } = furnish()
    auction = noon_auction(chief, [("building/east/1", 70), ("building", 260)])
    expect offer(ann, auction, "a1", [(10, 4)]).status() == 200
    expect offer(bo, auction, "b2", [(50, 6)]).status() == 200
    wait_until("10:00:00")
    expect award_lines(chief, auction) == ["a1 10.000 6.00", "b2 30.000 6.00"]
    expect post_round(chief, auction, "11:00:00").json_at("unmet_limits")
      == `[{"zone":"building/east/1","missing_kw":20.000}]`

    expect offer(ann, auction, "a1", [(25, 9)]).status() == 200
    expect offer(bo, auction, "b2", [(10, 1)]).status() == 200
    wait_until("11:00:00")
    expect award_lines(chief, auction, ["parts"]) == [
      `[{round:1,cut_kw:10.000,rate:6.00},{round:2,cut_kw:20.000,rate:9.00}]`,
      `[{round:1,cut_kw:30.000,rate:6.00}]`,
    ]

    closed = chief.get(auction)
    expect closed.json_at("zones.0.cut_kw") == "60.000" and closed.json_at("unmet_limits") == "[]"
    expect refusal_of(post_round(chief, auction, "11:30:00")) == "409 nothing_missing"
    expect bad_field_of(post_round(chief, auction, "10:30:00")) == "400 closes_at"
  })
}

test "a round may lower a limit, at once and for good, but not raise or add one" {
  with_server(() => {
    Building { chief, ann, .. } = furnish()
    (east, closes) = ("building/east", "10:30:00")
    auction = noon_auction(chief, [(east, 170)])
    expect offer(ann, auction, "a1", [(60, 4)]).status() == 200
    wait_until("10:00:00")
    before = chief.get(auction).body
    expect refusal_of(post_round(chief, auction, closes)) == "409 nothing_missing"
    expect refusal_of(post_round(chief, auction, closes, [(east, 170)])) == "409 nothing_missing"
    expect bad_field_of(post_round(chief, auction, closes, [(east, 170.001)]))
      == "400 limits[0].max_kw"
    expect bad_field_of(post_round(chief, auction, closes, [("building/west", 1)]))
      == "400 limits[0].zone"
    expect bad_field_of(post_round(chief, auction, closes, [(east, 1), ("building/north", 1)]))
      == "400 limits[1].zone"
    expect bad_field_of(post_round(chief, auction, closes, [(east, 2), (east, 1)])) == "400 limits"
    expect chief.get(auction).body == before

    misses_10 = `[{"zone":"building/east","missing_kw":10.000}]`
    opened = post_round(chief, auction, closes, [(east, 160)])
    expect opened.status() == 201 and opened.json_at("unmet_limits") == misses_10
    expect opened.json_at("zones.1")
      == `{"zone":"building/east","max_kw":160.000,"price":4.00,"missing_kw":10.000,`
        + `"normal_kw":200.000,"needed_kw":40.000,"cut_kw":30.000}`
    expect refusal_of(post_round(chief, auction, closes, [(east, 999)])) == "409 round_open"
    wait_until(closes)
    expect ann.get(auction).json_at("unmet_limits") == misses_10

    expect bad_field_of(post_round(chief, auction, "11:00:00", [(east, 165)]))
      == "400 limits[0].max_kw"
    expect post_round(chief, auction, "11:00:00").int_at("open_round") == 3
    expect offer(ann, auction, "a1", [(15, 4)]).status() == 200
    wait_until("11:00:00")
    expect award_lines(ann, auction, ["cut_kw", "rate", "parts.0.round", "parts.1.round"])
      == ["40.000 4.00 1 3"]
  })
}

test "a round that's refused as not needed lowers no limit, and its limits may be empty" {
  with_server(() => {
    chief = furnish().chief
    auction = noon_auction(chief, [("building", 400)])
    wait_until("10:00:00")
    expect refusal_of(post_round(chief, auction, "11:00:00", [("building", 300)]))
      == "409 nothing_missing"
    expect chief.get(auction).json_at("zones.0.max_kw") == "400.000"
    for limits in ["[]", "null"] {
      body = `{"closes_at":"2027-03-01T11:00:00Z","max_price":0,"limits":` + limits + "}"
      expect refusal_of(chief.post("{auction}/rounds", body)) == "409 nothing_missing"
    }
  })
}

test "opening a round is refused for the first reason that applies" {
  with_server(() => {
    site = furnish()
    (chief, auction, late) = (site.chief, site.east_auction(:short), "12:00:01")
    expect refusal_of(post_round(chief, auction, late)) == "409 open"
    wait_until("10:00:00")
    expect post_round(site.ann, auction, "11:00:00").status() == 403
    expect post_round(chief, "/auctions/none", "11:00:00").status() == 404
    expect bad_field_of(post_round(chief, auction, late)) == "400 closes_at"
    expect bad_field_of(post_round(chief, auction, "10:00:00")) == "400 closes_at"
    expect bad_field_of(chief.post("{auction}/rounds", `{"closes_at":"2027-03-01T11:00:00Z"}`))
      == "400 max_price"

    for closes in ["10:10:00", "10:20:00", "10:30:00", "10:40:00"] {
      expect post_round(chief, auction, closes).status() == 201
      expect refusal_of(post_round(chief, auction, late)) == "409 round_open"
      expect refusal_of(chief.post("{auction}/settle", "")) == "409 round_open"
      expect refusal_of(put_readings(chief, auction, "a1", [70])) == "409 round_open"
      wait_until(closes)
    }

    expect refusal_of(chief.post("{auction}/settle", "")) == "409 not_ended"
    expect refusal_of(post_round(chief, auction, late)) == "409 too_many_rounds"
    wait(at("12:00:00") + 1ms - Clock.now())
    expect refusal_of(post_round(chief, auction, late)) == "409 started"
  })
}

test "a later round alone is missed if the server is down until over a minute into the repair" {
  with_server(() => {
    site = furnish()
    (chief, auction) = (site.chief, site.in_second_round())
    expect offer(site.bo, auction, "b1", [(40, 15)]).status() == 200
    is_missed = each(true, false)
    stay_down_for(at(if is_missed { "12:02:00" } else { "12:00:30" }) - Clock.now())
    if not is_missed {
      expect award_lines(chief, auction) == ["a1 30.000 4.00", "b1 20.000 15.00"]
      return
    }

    shown = chief.get(auction)
    expect shown.text_at("rounds.1.status") == "missed"
      and shown.json_at("rounds.1.prices") == "null"
    expect shown.text_at("status") == "closed" and shown.json_at("open_round") == "null"
    expect shown.json_at("unmet_limits") == east_misses_20
    expect award_lines(chief, auction) == ["a1 30.000 4.00"]
    wait_until("16:00:00")
    expect settle_with(chief, auction, [70]) == "480.00"
  })
}

test "the rules on meter changes cover a later round's offers and awards" {
  with_server(() => {
    site = furnish()
    (chief, auction) = (site.chief, site.in_second_round())
    expect offer(site.ann, auction, "a1", [(20, 1)]).status() == 200
    expect offer(site.bo, auction, "b1", [(40, 15)]).status() == 200
    expect chief.delete("/meters/a1").status() == 204
    wait_until("11:00:00")
    expect award_lines(chief, auction) == ["a1 30.000 4.00", "b1 20.000 15.00"]
    expect refusal_of(put_meter(chief, "b1", site.ann_id, "east", "2", 100)) == "409 has_award"
    expect refusal_of(put_meter(chief, "b1", site.bo_id, "east", "2", 101)) == "409 under_limit"
  })
}

test "when two technicians open a round, only one succeeds, and only its limit applies" {
  with_server(() => {
    site = furnish()
    auction = site.east_auction(:short)
    wait_until("10:00:00")
    statuses = simulate(only: [], () => tasks.map_index(2, i => {
      post_round(site.chief, auction, "11:00:00", [("building/east", Kw(140 + i))]).status()
    }))

    limit = site.chief.get(auction).json_at("zones.1.max_kw")
    expect "{statuses[0]} {statuses[1]} {limit}" is "201 409 140.000" | "409 201 141.000"
  })
}

type SmallKw = Int where 0 <= it <= 60
data RoundPlan { lower_by: [SmallKw; 3], kw: [SmallKw; 3], prices: [Pick; 3] }

data Won is json.Json { meter: Text, zone: Text, parts: List<WonPart> }
data WonPart { round: Int, cut_kw: Kw, rate: Money }
data WonList is json.Json { awards: List<Won> }

// This adds up the awards that tenants are shown, and calls none of the server's calculations.
test "over five rounds, parts are kept, fit their offers, and explain what's missing" (
  plans: [RoundPlan; 5],
) {
  set_time_limit(120s)
  with_server(() => {
    Building { chief, ann, bo, .. } = furnish()
    (names, tenants) = (["a1", "b1", "b2"], [ann, bo, bo])
    (zones, normal) = (["building", "building/east", "building/east/1"], [300, 200, 100])
    var limits = List.filled_by(3, i => normal[i] - plans[0].lower_by[i]), earlier = List<Won>()
    auction = noon_auction(chief, List.filled_by(3, i => (zones[i], limits[i])))
    var round = 0
    for step, plan in plans {
      closes = "10:{step}0:00"
      if step > 0 {
        wanted = List.filled_by(3, i => max(limits[i] - plan.lower_by[i], 0))
        reply =
          post_round(chief, auction, closes, List.filled_by(3, i => (zones[i], Kw(wanted[i]))))
        if every i in 0..3 { Kw(normal[i] - wanted[i]) <= won_in(zones[i], earlier) } {
          expect refusal_of(reply) == "409 nothing_missing"
          continue
        }

        expect reply.status() == 201
        limits = wanted
      }

      round += 1
      for i, name in names {
        is_valid = 0 < Kw(plan.kw[i]) <= 100 - parts_of(name, earlier).sum(it => it.cut_kw)
        expect offer(tenants[i], auction, name, [(Kw(plan.kw[i]), Money(plan.prices[i]))]).status()
          == if is_valid { 200 } else { 400 }
      }

      wait_until(closes)
      won = json.decode<WonList>(chief.get("{auction}/awards").body).awards
      for i, name in names {
        parts = parts_of(name, won)
        expect parts.filter(it => it.round != round) == parts_of(name, earlier)
        expect parts.sum(it => it.cut_kw) <= 100
        for new in parts.filter(it => it.round == round) {
          expect new.cut_kw <= Kw(plan.kw[i]) and new.rate >= Money(plan.prices[i])
        }
      }

      shown = chief.get(auction)
      for i, zone in zones {
        cut_kw = won_in(zone, won)
        expect shown.json_at("zones.{i}.cut_kw") == "{cut_kw}"
        expect shown.json_at("zones.{i}.missing_kw")
          == "{max(Kw(normal[i] - limits[i]) - cut_kw, 0)}"
      }

      // Whatever the round bought is in a zone that has nothing to spare.
      for award in won.filter(it => it.parts.last()?.round == round) {
        expect any i in 0..3 {
          award.zone.starts_with(zones[i]) and won_in(zones[i], won) <= Kw(normal[i] - limits[i])
        }
      }

      earlier = won
    }
  })
}

fn parts_of(meter: Str, awards: [Won]) -> List<WonPart> {
  awards.filter(it => it.meter == meter).flat_map(it => it.parts)
}

fn won_in(zone: Str, awards: [Won]) -> Kw {
  awards.filter(it => it.zone.starts_with(zone)).flat_map(it => it.parts).sum(it => it.cut_kw)
}

// ## Extending

test "extending changes only the end, and readings and payments then cover the longer repair" {
  with_server(() => {
    site = furnish()
    (chief, ann, auction) = (site.chief, site.ann, site.east_auction(:covered))
    wait_until("15:00:00")
    before = chief.get(auction).body
    extended = extend(chief, auction, at("18:00:00"))
    expect extended.status() == 200 and extended.text_at("status") == "closed"
    expect extended.body == before.replace("T16:00:00", "T18:00:00")

    if each(false, true) { stay_down_for(1s) }
    expect ann.get(auction).text_at("ends_at") == "2027-03-01T18:00:00.000Z"
    expect ann.get("/auctions").text_at("auctions.0.ends_at") == "2027-03-01T18:00:00.000Z"
    expect award_lines(ann, auction, ["cut_kw", "max_kw", "rate"]) == ["30.000 70.000 4.00"]

    wait_until("17:00:00")
    expect refusal_of(put_readings(chief, auction, "a1", [70])) == "409 not_ended"
    expect refusal_of(chief.post("{auction}/settle", "")) == "409 not_ended"
    wait_until("18:00:00")
    expect settle_with(chief, auction, [70]) == "720.00"
  })
}

test "a tenant who stops cutting at the old end has a shortfall, and no fine" {
  with_server(() => {
    site = furnish()
    auction = site.east_auction(:covered)
    wait_until("15:00:00")
    expect extend(site.chief, auction, at("18:00:00")).status() == 200
    wait_until("18:00:00")
    expect settle_with(site.chief, auction, [70, 70, 100]) == "480.00"
    expect award_lines(site.ann, auction, ["payment"])
      == [`{delivered_kw:20.000,shortfall_kw:10.000,amount:480.00}`]
  })
}

test "an open auction keeps its offers when it's extended, and can be extended again" {
  with_server(() => {
    site = furnish()
    (chief, auction) = (site.chief, site.east_auction(:covered))
    expect extend(chief, auction, at("17:00:00")).text_at("status") == "open"
    wait_until("10:00:00")
    expect award_lines(site.ann, auction) == ["a1 30.000 4.00"]
    wait_until("16:30:00")
    expect extend(chief, auction, at("17:30:00")).status() == 200
    wait_until("17:30:00")
    expect settle_with(chief, auction, [70]) == "660.00"
  })
}

test "a repair can be extended after its old end, and is paid as one stretch" {
  with_server(() => {
    site = furnish()
    (chief, auction) = (site.chief, site.east_auction(:covered))
    wait_until("16:10:00")
    expect bad_field_of(extend(chief, auction, at("16:05:00"))) == "400 ends_at"
    expect extend(chief, auction, at("17:00:00")).status() == 200
    wait_until("16:20:00")
    expect refusal_of(put_readings(chief, auction, "a1", [70])) == "409 not_ended"
    wait_until("17:00:00")
    expect settle_with(chief, auction, [70]) == "600.00"
  })
}

test "extending leaves a later round open, and each part earns its own rate for all the hours" {
  with_server(() => {
    site = furnish()
    (chief, auction) = (site.chief, site.east_auction(:covered))
    wait_until("10:15:00")
    opened = post_round(chief, auction, "11:00:00", [("building/east", 160)])
    expect offer(site.ann, auction, "a1", [(10, 15)]).status() == 200
    wait_until("10:30:00")
    extended = extend(chief, auction, at("18:00:00"))
    expect extended.status() == 200 and extended.int_at("open_round") == 2
    expect extended.body == opened.body.replace("T16:00:00", "T18:00:00")

    wait_until("11:00:00")
    expect award_lines(site.ann, auction, ["parts"])
      == [`[{round:1,cut_kw:30.000,rate:4.00},{round:2,cut_kw:10.000,rate:15.00}]`]
    wait_until("18:00:00")
    expect settle_with(chief, auction, [60]) == "1620.00"
  })
}

test "only a technician extends a repair, to a later end within 31 days of its start" {
  with_server(() => {
    site = furnish()
    (chief, auction, latest) = (site.chief, site.east_auction(:covered), at("12:00:00") + 31 * 24h)
    wait_until("15:00:00")
    before = chief.get(auction).body
    expect extend(site.ann, auction, at("18:00:00")).status() == 403
    expect extend(chief, "/auctions/none", at("18:00:00")).status() == 404
    expect bad_field_of(chief.post("{auction}/extend", `{}`)) == "400 ends_at"
    for ends_at in [at("15:30:00"), at("16:00:00"), latest + 1s] {
      expect bad_field_of(extend(chief, auction, ends_at)) == "400 ends_at"
    }

    expect chief.get(auction).body == before
    expect extend(chief, auction, latest).text_at("ends_at") == "2027-04-01T12:00:00.000Z"
  })
}

const ends_past_9999 = `{"ends_at":"9999-12-31T19:00:00-05:00"}`

test "a repair can't be extended past the year 9999 in UTC" {
  with_server(() => {
    chief = furnish_for_ann().chief
    id = post_on_last_day(chief, "00:00:00Z", "12:00:00Z", "13:00:00Z").text_at("id")
    expect bad_field_of(chief.post("/auctions/{id}/extend", ends_past_9999)) == "400 ends_at"
    last = chief.post("/auctions/{id}/extend", `{"ends_at":"9999-12-31T18:59:59.999999-05:00"}`)
    expect last.text_at("ends_at") == "9999-12-31T23:59:59.999999Z"
  })
}

// Checks that this refusal comes first, whether or not the new end is valid.
fn expect_fixed_end(chief: TestClient, auction: Str, refusal: Str) {
  before = chief.get(auction).body
  expect refusal_of(extend(chief, auction, at("18:00:00"))) == refusal
  expect refusal_of(extend(chief, auction, at("08:00:00"))) == refusal
  expect refusal_of(chief.post("{auction}/extend", ends_past_9999)) == refusal
  expect refusal_of(shorten(chief, auction, at("16:00:00"))) == refusal
  expect chief.get(auction).body == before
}

test "a repair can't be extended or shortened once it has readings, or is settled" {
  with_server(() => {
    site = furnish()
    (chief, auction) = (site.chief, site.east_auction(:covered))
    wait_until("16:05:00")
    expect put_readings(chief, auction, "a1", [70]).status() == 204
    expect_fixed_end(chief, auction, "409 has_readings")
    expect award_lines(site.ann, auction, ["provisional_payment.amount"]) == ["480.00"]
    expect chief.post("{auction}/settle", "").status() == 200
    expect_fixed_end(chief, auction, "409 settled")
  })
}

test "a canceled or missed auction can't be extended or shortened" {
  with_server(() => {
    site = furnish()
    canceled = site.east_auction(:covered)
    expect site.chief.post("{canceled}/cancel", "").status() == 200
    expect_fixed_end(site.chief, canceled, "409 canceled")

    missed = site.east_auction(:covered)
    stay_down_for(4h)
    expect_fixed_end(site.chief, missed, "409 missed")
  })
}

// Posts an auction that closes at 16:30, for a repair from 17:00 to 19:00.
fn post_evening_auction(chief: TestClient) -> Reply {
  post_auction(chief, [("building/east", 170)], 30m, 1h, 3h, at("16:00:00"))
}

test "a repair can be extended up to the next one, or over one that's canceled, and keeps that time" {
  with_server(() => {
    site = furnish()
    (chief, auction) = (site.chief, site.east_auction(:covered))
    next = path_of(post_evening_auction(chief))
    for ends_at in [at("17:00:00") + 1us, at("20:00:00")] {
      expect refusal_of(extend(chief, auction, ends_at)) == "409 overlap"
    }

    expect bad_field_of(extend(chief, auction, at("12:00:00") + 32 * 24h)) == "400 ends_at"
    expect extend(chief, auction, at("17:00:00")).status() == 200
    expect chief.post("{next}/cancel", "").status() == 200
    expect extend(chief, auction, at("18:00:00")).status() == 200
    expect refusal_of(post_evening_auction(chief)) == "409 overlap"
  })
}

test "a repair can't be extended over a later one that's already settled" {
  with_server(() => {
    site = furnish()
    (chief, auction) = (site.chief, site.east_auction(:covered))
    next = path_of(post_evening_auction(chief))
    wait_until("19:00:00")
    expect chief.post("{next}/settle", "").status() == 200
    expect refusal_of(extend(chief, auction, at("20:00:00"))) == "409 overlap"
  })
}

test "the rules on meter changes hold until the new end" {
  with_server(() => {
    site = furnish()
    (chief, auction) = (site.chief, site.east_auction(:covered))
    wait_until(each("15:00:00", "16:10:00"))
    expect extend(chief, auction, at("18:00:00")).status() == 200
    wait_until("17:59:00")
    expect refusal_of(put_meter(chief, "a1", site.bo_id, "east", "1", 100)) == "409 has_award"
    expect refusal_of(put_meter(chief, "b1", site.bo_id, "east", "2", 101)) == "409 under_limit"
    expect refusal_of(put_meter(chief, "b1", site.bo_id, "east", "2", 99), naming: auction)
      == "409 in_auction"
    wait_until("18:00:00")
    expect put_meter(chief, "a1", site.bo_id, "east", "1", 101).status() == 200
  })
}

test "a handover after the old end stops an extension, until the meter is put back or deleted" {
  with_server(() => {
    site = furnish()
    (chief, auction) = (site.chief, site.east_auction(:covered))
    wait_until("16:05:00")
    expect put_meter(chief, "a1", site.bo_id, "east", "1", Kw(each(100, 500))).status() == 200
    refusal = extend(chief, auction, at("18:00:00"))
    expect refusal_of(refusal, naming: "Meter a1 ") == "409 has_award"
    expect bad_field_of(extend(chief, auction, at("16:01:00"))) == "400 ends_at"
    expect chief.get(auction).text_at("ends_at") == "2027-03-01T16:00:00.000Z"

    if each(false, true) {
      expect chief.delete("/meters/a1").status() == 204
    } else {
      expect put_meter(chief, "a1", site.ann_id, "east", "1", 100).status() == 200
    }

    expect extend(chief, auction, at("18:00:00")).status() == 200
  })
}

test "a meter that's lowered before a late extension is paid against its posted use" {
  with_server(() => {
    site = furnish()
    (chief, auction) = (site.chief, site.east_auction(:covered))
    wait_until("16:05:00")
    expect put_meter(chief, "a1", site.ann_id, "east", "1", 10).status() == 200
    expect extend(chief, auction, at("18:00:00")).status() == 200
    wait_until("18:00:00")
    expect settle_with(chief, auction, [10]) == "720.00"
    expect award_lines(site.ann, auction, ["payment"])
      == [`{delivered_kw:30.000,shortfall_kw:0.000,amount:720.00}`]
  })
}

test "uncounted load after the old end stops an extension, until it's gone from the limited zone" {
  with_server(() => {
    site = furnish()
    (chief, auction) = (site.chief, site.east_auction(:covered))
    wait_until("16:05:00")

    // A meter is raised, moved in or added.
    (name, normal_kw) = each(("b1", 101), ("b2", 100), ("b3", 1))
    expect put_meter(chief, name, site.bo_id, "east", "2", Kw(normal_kw)).status() == 200
    expect refusal_of(extend(chief, auction, at("18:00:00"))) == "409 under_limit"
    expect chief.get(auction).text_at("ends_at") == "2027-03-01T16:00:00.000Z"

    // It won nothing, so it may change hands too.
    expect put_meter(chief, name, site.ann_id, "west", "1", 500).status() == 200
    expect extend(chief, auction, at("18:00:00")).status() == 200
  })
}

test "an extension's refusal names the zone and the meter in full, however long their names are" {
  with_server(() => {
    Building { chief, ann_id, .. } = furnish_for_ann()
    (name, room, row) = ("m".repeat(40), "e".repeat(40), "1".repeat(40))
    expect put_meter(chief, name, ann_id, room, row, 100).status() == 200
    auction = noon_auction(chief, [("building/{room}/{row}", 70)])
    wait_until("16:00:00")
    expect put_meter(chief, name, ann_id, room, row, 101).status() == 200
    message = extend(chief, auction, at("18:00:00")).text_at("message")
    expect message.contains(name) and message.contains("building/{room}/{row}")
  })
}

// A request that races with an extension, its status if it's first, and what the loser then gets.
table Rival | status: Int | if_first: Str  | if_second: Str {
  readings  | 204         | "has_readings" | "not_ended"
  posting   | 201         | "overlap"      | "overlap"
  handover  | 200         | "has_award"    | "has_award"
  new_load  | 200         | "under_limit"  | "under_limit"
}

test "when extending races with a request that it rules out, just one succeeds" {
  set_time_limit(120s)
  with_server(() => {
    site = furnish()
    (chief, auction) = (site.chief, site.east_auction(:covered))
    wait_until("16:00:00")
    (rival, extender) = (each(Rival.all), each(0, 1))
    replies = simulate(only: [], () => tasks.map_index(2, i => {
      if i == extender { return extend(chief, auction, at("18:00:00")) }
      match rival {
        :readings => put_readings(chief, auction, "a1", [70])
        :posting => post_evening_auction(chief)
        :handover => put_meter(chief, "a1", site.bo_id, "east", "1", 100)
        :new_load => put_meter(chief, "b1", site.bo_id, "east", "2", 101)
      }
    }))

    (extended, other) = (replies[extender], replies[1 - extender])
    if chief.get(auction).text_at("ends_at") == "2027-03-01T18:00:00.000Z" {
      expect extended.status() == 200 and refusal_of(other) == "409 {rival.if_second}"
    } else {
      expect other.status() == rival.status and refusal_of(extended) == "409 {rival.if_first}"
    }
  })
}

test "when two technicians extend a repair, the later end stands" {
  with_server(() => {
    site = furnish()
    auction = site.east_auction(:covered)
    later = each(0, 1)
    statuses = simulate(only: [], () => tasks.map_index(2, i => {
      extend(site.chief, auction, at(if i == later { "18:00:00" } else { "17:00:00" })).status()
    }))

    expect statuses[later] == 200 and statuses[1 - later] is 200 | 400
    expect site.ann.get(auction).text_at("ends_at") == "2027-03-01T18:00:00.000Z"
  })
}

// ## Shortening

fn mistyped_end() -> Moment { at("12:00:00") + 30 * 24h }

// The covered auction at 15:00, just after it was extended to 30 days.
fn overlong_auction(site: Building) -> Text {
  auction = site.east_auction(:covered)
  wait_until("15:00:00")
  expect extend(site.chief, auction, mistyped_end()).status() == 200
  auction
}

test "shortening takes an extension back, and everything then goes by the new end" {
  with_server(() => {
    site = furnish()
    (chief, ann, auction) = (site.chief, site.ann, overlong_auction(site))
    before = chief.get(auction).body
    shortened = shorten(chief, auction, at("18:00:00"))
    expect shortened.status() == 200
    expect shortened.body == before.replace("03-31T12:00:00", "03-01T18:00:00")

    if each(false, true) { stay_down_for(1s) }
    expect ann.get(auction).text_at("ends_at") == "2027-03-01T18:00:00.000Z"
    expect award_lines(ann, auction) == ["a1 30.000 4.00"]
    expect post_auction(chief, [("building/west", 70)], 19h, 21h, 25h).status() == 201

    wait_until("17:00:00")
    expect refusal_of(put_readings(chief, auction, "a1", [70])) == "409 not_ended"
    expect refusal_of(put_meter(chief, "a1", site.ann_id, "east", "1", 10), naming: auction)
      == "409 in_auction"
    wait_until("18:00:00")
    expect put_meter(chief, "a1", site.bo_id, "east", "1", 101).status() == 200
    expect put_readings(chief, auction, "a1", [70]).status() == 204
    expect refusal_of(shorten(chief, auction, at("17:00:00"))) == "409 has_readings"
    expect chief.post("{auction}/settle", "").json_at("total_amount") == "720.00"
  })
}

test "only a technician shortens a repair, to an earlier end from the posted one on" {
  with_server(() => {
    site = furnish()
    (chief, auction) = (site.chief, overlong_auction(site))
    before = chief.get(auction).body
    expect shorten(site.ann, auction, at("18:00:00")).status() == 403
    expect shorten(chief, "/auctions/none", at("18:00:00")).status() == 404
    expect bad_field_of(chief.post("{auction}/shorten", `{}`)) == "400 ends_at"
    for ends_at in [at("15:59:59"), mistyped_end(), mistyped_end() + 1s] {
      expect bad_field_of(shorten(chief, auction, ends_at)) == "400 ends_at"
    }

    expect chief.get(auction).body == before
    stay_down_for(1s)
    expect shorten(chief, auction, at("16:00:00")).status() == 200
    wait_until("16:00:00")
    expect settle_with(chief, auction, [70]) == "480.00"
  })
}

test "a repair can be shortened while its first round or a later one is open" {
  with_server(() => {
    site = furnish()
    (chief, auction) = (site.chief, site.east_auction(:covered))
    wait_until("09:30:00")
    expect bad_field_of(shorten(chief, auction, at("15:00:00"))) == "400 ends_at"
    expect extend(chief, auction, at("20:00:00")).status() == 200
    expect shorten(chief, auction, at("18:00:00")).text_at("status") == "open"

    wait_until("10:15:00")
    expect post_round(chief, auction, "11:00:00", [("building/east", 160)]).status() == 201
    expect offer(site.ann, auction, "a1", [(10, 15)]).status() == 200
    expect shorten(chief, auction, at("17:00:00")).int_at("open_round") == 2
    wait_until("17:00:00")
    expect settle_with(chief, auction, [60]) == "1350.00"
  })
}

test "a repair can't be shortened into the past" {
  with_server(() => {
    site = furnish()
    auction = overlong_auction(site)
    wait_until("17:00:00")
    expect bad_field_of(shorten(site.chief, auction, at("16:30:00"))) == "400 ends_at"
  })
}

test "when two technicians shorten a repair, the earlier end stands" {
  with_server(() => {
    site = furnish()
    auction = overlong_auction(site)
    earlier = each(0, 1)
    statuses = simulate(only: [], () => tasks.map_index(2, i => {
      shorten(site.chief, auction, at(if i == earlier { "17:00:00" } else { "18:00:00" })).status()
    }))

    expect statuses[earlier] == 200 and statuses[1 - earlier] is 200 | 400
    expect site.ann.get(auction).text_at("ends_at") == "2027-03-01T17:00:00.000Z"
  })
}

type Hour = Int where 15 <= it <= 23
data EndStep { is_shorter: Bool, hour: Hour, waits_an_hour: Bool }

test "an end moves either way, to any future time from the posted end on, and sets the payment" (
  steps: [EndStep; 8],
) {
  set_time_limit(120s)
  with_server(() => {
    site = furnish()
    (chief, auction) = (site.chief, site.east_auction(:covered))
    var now = 14, end = 16
    wait_until("{now}:00:00")
    for step in steps {
      if step.waits_an_hour {
        now += 1
        wait_until("{now}:00:00")
      }

      wanted = at("{step.hour}:00:00")
      reply = if step.is_shorter {
        shorten(chief, auction, wanted)
      } else {
        extend(chief, auction, wanted)
      }

      goes_that_way = if step.is_shorter { step.hour < end } else { step.hour > end }
      if goes_that_way and step.hour > now and step.hour >= 16 {
        expect reply.status() == 200
        end = step.hour
      } else {
        expect bad_field_of(reply) == "400 ends_at"
      }

      expect site.ann.get(auction).text_at("ends_at") == "2027-03-01T{end}:00:00.000Z"
    }

    wait_until("23:00:00")
    expect settle_with(chief, auction, [70]) == "{30 * 4 * (end - 12)}.00"
  })
}

// ## Data from an earlier release

test "an auction that was saved with no max_price takes any price, closes and settles" {
  with_old_data(:open, at("10:00:00"), 3h, () => {
    (chief, ann, auction) = (log_in("chief"), log_in("ann"), "/auctions/old")
    expect not ann.get(auction).contains("max_price")
    expect offer(ann, auction, "a1", [(60, 10_000)]).status() == 200
    wait_until("10:00:00")
    expect award_lines(ann, auction) == ["a1 50.000 10000.00"]
    wait_until("13:00:00")
    expect settle_with(chief, auction, [50]) == "1500000.00"
  })
}

test "an auction that was saved with times past the year 9999 still opens, and can be canceled" {
  with_old_data(:open, at("12:00:00") + 9_000 * 365 * 24h, () => {
    chief = log_in("chief")
    expect chief.get("/auctions").text_at("auctions.0.status") == "open"
    expect chief.post("/auctions/old/cancel", "").text_at("status") == "canceled"
  })
}

test "a saved auction has one round and takes another, and canceling cancels both" {
  with_old_data(:closed, at("12:00:00"), () => {
    (chief, ann, bo, auction) = (log_in("chief"), log_in("ann"), log_in("bo"), "/auctions/old")
    saved = ann.get(auction)
    expect saved.int_at("rounds.size") == 1 and saved.text_at("rounds.0.status") == "closed"
    expect saved.json_at("rounds.0.prices.1.price") == "4.00"
    expect saved.json_at("unmet_limits") == east_misses_20
    expect award_lines(ann, auction, ["parts"]) == [`[{round:1,cut_kw:30.000,rate:4.00}]`]
    expect post_round(chief, auction, "11:00:00").int_at("open_round") == 2
    expect ann.get("{auction}/offers?round=1").json_at("offers.0.blocks.0.kw") == "30.000"
    expect offer(bo, auction, "b1", [(40, 15)]).status() == 200

    // It's canceled before the round closes, or else after.
    if each(false, true) {
      wait_until("11:00:00")
      expect award_lines(chief, auction) == ["a1 30.000 4.00", "b1 20.000 15.00"]
    }

    canceled = chief.post("{auction}/cancel", "")
    expect canceled.json_at("open_round") == "null"
    for i in 0..2 {
      expect canceled.text_at("rounds.{i}.status") == "canceled"
      expect canceled.json_at("rounds.{i}.prices") == "null"
    }

    for _ in 0..2 {
      expect refusal_of(offer(bo, auction, "b1", [(1, 1)])) == "409 not_open"
      expect refusal_of(post_round(chief, auction, "11:30:00")) == "409 canceled"
      expect award_lines(chief, auction).is_empty() and chief.get(auction).body == canceled.body
      wait(2h)
    }
  })
}

test "a saved auction can be extended, and pays for the longer repair" {
  with_old_data(:closed, at("12:00:00"), () => {
    (chief, ann, auction) = (log_in("chief"), log_in("ann"), "/auctions/old")
    wait_until("15:00:00")
    expect extend(chief, auction, at("18:00:00")).status() == 200
    stay_down_for(2h)
    expect ann.get(auction).text_at("ends_at") == "2027-03-01T18:00:00.000Z"
    expect refusal_of(put_readings(chief, auction, "a1", [70])) == "409 not_ended"
    wait_until("18:00:00")
    expect settle_with(chief, auction, [70]) == "720.00"
  })
}

test "a saved auction's end counts as posted, even if it had been extended" {
  with_old_data(:closed, at("12:00:00"), 6h, () => {
    (chief, auction) = (log_in("chief"), "/auctions/old")
    wait_until("15:00:00")
    expect bad_field_of(shorten(chief, auction, at("17:00:00"))) == "400 ends_at"
    expect extend(chief, auction, at("20:00:00")).status() == 200
    expect bad_field_of(shorten(chief, auction, at("17:00:00"))) == "400 ends_at"
    expect shorten(chief, auction, at("18:00:00")).status() == 200
  })
}

test "a round can't close past the year 9999, even if its saved auction starts later" {
  with_old_data(:closed, at("12:00:00") + 9_000 * 365 * 24h, () => {
    body = `{"closes_at":"9999-12-31T23:00:00-05:00","max_price":20}`
    expect bad_field_of(log_in("chief").post("/auctions/old/rounds", body)) == "400 closes_at"
  })
}

test "uncounted load that was saved earlier stays, but can't be saved again" {
  with_old_data(:open, at("10:00:00"), 3h, a1_kw: 500, () => {
    chief = log_in("chief")
    ann_id = chief.get("/meters").text_at("meters.0.tenant")
    expect put_meter(chief, "a2", ann_id, "west", "1", 5).status() == 200
    expect chief.get("/meters").json_at("meters.0.normal_kw") == "500.000"
    expect refusal_of(put_meter(chief, "a1", ann_id, "east", "1", 400)) == "409 under_limit"
    expect put_meter(chief, "a1", ann_id, "east", "1", 100).status() == 200
  })
}

test "uncounted load that was saved earlier only stops an extension once the repair has ended" {
  with_old_data(:open, at("10:00:00"), 3h, a1_kw: 500, () => {
    chief = log_in("chief")
    wait_until("10:00:00")  // A longer wait would jump over its minute for closing.
    expect extend(chief, "/auctions/old", at("16:00:00")).status() == 200
    wait_until("16:00:00")
    expect refusal_of(extend(chief, "/auctions/old", at("18:00:00"))) == "409 under_limit"
  })
}

// ## Secrets after closing, and secrets between neighbors

// Sends each write that names the auction, since `two_worlds` can't make up those that are refused.
fn pry(outsiders: [TestClient], auction: Str, meter: Str) {
  for outsider in outsiders {
    _ = offer(outsider, auction, meter, [(104, 1)])
    _ = outsider.delete("{auction}/offers/{meter}")
    _ = put_readings(outsider, auction, meter, [90])
    _ = post_round(outsider, auction, "10:30:00")
    _ = outsider.post("{auction}/settle", "")
    _ = extend(outsider, auction, at("18:00:00"))
    _ = shorten(outsider, auction, at("17:00:00"))
    _ = outsider.post("{auction}/cancel", "")
  }
}

// Ann's offers differ in a block that's accepted and in one that isn't. Both come to the same award
// and the same prices, which are announced.
test "an offer stays sealed after closing, even from a technician" {
  set_time_limit(5m)
  stage = each(Stage.closed, Stage.canceled, Stage.settled)
  two_worlds.run(with_server, worlds => {
    site = furnish()
    auction = site.auction_with_offers()
    _ = worlds.secretly_either(
      owner: site.ann,
      outsiders: [site.bo, site.chief, anonymous()],
      () => offer(site.ann, auction, "a1", [(3, 0.25), (7, 9)]),
      () => offer(site.ann, auction, "a1", [(6, 1.5), (30, 9), (40, 31)]),
    )

    site.advance(auction, stage)
    pry([site.bo, site.chief], auction, "a1")
  })
}

test "nobody else can tell that a losing offer was ever made" {
  set_time_limit(5m)
  two_worlds.run(with_server, worlds => {
    site = furnish()
    expect put_meter(site.chief, "a2", site.ann_id, "west", "1", 0.5).status() == 200
    auction = site.auction_with_offers()
    _ = worlds.secretly(
      owner: site.ann,
      outsiders: [site.bo, site.chief, anonymous()],
      () => offer(site.ann, auction, "a2", [(0.5, 1.01)]),
    )

    site.advance(auction, :settled)
    pry([site.bo, site.chief], auction, "a2")
  })
}

test "nobody else can tell that an offer was made in a missed auction" {
  set_time_limit(5m)
  two_worlds.run(with_server, worlds => {
    Building { chief, ann, bo, .. } = furnish()
    auction = open_auction(chief)
    _ = worlds.secretly(
      owner: ann,
      outsiders: [bo, chief, anonymous()],
      () => offer(ann, auction, "a1", [(5, 1)]),
    )

    stay_down_for(3h)
    expect bo.get(auction).text_at("status") == "missed"
    pry([bo, chief], auction, "a1")
  })
}

// Both of Ann's offers come to 5 kW more for her, at Bo's price.
test "a later round's offer is sealed, while it's open and once it has closed" {
  set_time_limit(5m)
  is_closed = each(false, true)
  two_worlds.run(with_server, worlds => {
    site = furnish()
    auction = site.in_second_round()
    expect offer(site.bo, auction, "b1", [(40, 15)]).status() == 200
    _ = worlds.secretly_either(
      owner: site.ann,
      outsiders: [site.bo, site.chief, anonymous()],
      () => offer(site.ann, auction, "a1", [(5, 12)]),
      () => offer(site.ann, auction, "a1", [(2, 1), (3, 7), (50, 19)]),
    )

    if is_closed { wait_until("11:00:00") }
    worlds.also_get(["{auction}/offers?round=1", "{auction}/offers?round=2"])
    pry([site.bo, site.chief], auction, "a1")
  })
}

// Bo shares the row. Ann's offer covers the limit in both worlds, so his award and the missing
// kilowatts are the same. README.md's limits say what those can tell him.
test "a tenant can't see a neighbor's normal use, award or payment" {
  set_time_limit(5m)
  stage = each(Stage.open, Stage.closed, Stage.settled)
  two_worlds.run(with_server, worlds => {
    site = furnish()
    _ = worlds.secretly_either(
      owner: site.ann,
      outsiders: [site.bo, anonymous()],
      () => put_meter(site.chief, "a1", site.ann_id, "east", "2", 100),
      () => put_meter(site.chief, "a1", site.ann_id, "east", "2", 107),
    )

    auction = path_of(post_auction(site.chief, [("building", 270)]))
    expect offer(site.ann, auction, "a1", [(50, 9)]).status() == 200
    for meter in ["b1", "b2"] {
      expect offer(site.bo, auction, meter, [(5, 1)]).status() == 200
    }

    site.advance(auction, stage)
    pry([site.bo], auction, "a1")
  })
}

test "a tenant can't see a neighbor's readings or shortfall" {
  set_time_limit(5m)
  is_settled = each(false, true)
  two_worlds.run(with_server, worlds => {
    site = furnish()
    auction = site.auction_with_offers()
    site.advance(auction, :measured)
    _ = worlds.secretly_either(
      owner: site.ann,
      outsiders: [site.bo, anonymous()],
      () => put_readings(site.chief, auction, "a1", [90]),
      () => put_readings(site.chief, auction, "a1", [97, 120]),
    )

    if is_settled {
      expect site.chief.post("{auction}/settle", "").status() == 200
    }

    pry([site.bo], auction, "a1")
  })
}

test "someone with no meter can't tell that there's an auction" {
  set_time_limit(5m)
  two_worlds.run(with_server, worlds => {
    (chief, stranger) = (furnish().chief, sign_up("cy").client)
    posted =
      worlds.secretly(owner: chief, outsiders: [stranger, anonymous()], () => post_auction(chief))
    pry([stranger], path_of(posted), "a1")
    worlds.also_get(["/auctions?limit=1"])
  })
}

// ## Failures and hostile callers

// This runs many times, with a crash, a power loss, a full disk or a failed sync at each write.
test "whatever fails, an acknowledged offer is kept, and closing awards it once" {
  set_time_limit(120s)
  with_server(() => {
    Building { chief, ann, bo, .. } = furnish()
    auction = path_of(post_auction(chief, closes: 3s))
    expect offer(bo, auction, "b1", [(50, 2)]).status() == 200
    reply = simulate(() => {
      sent = offer(ann, auction, "a1", [(10, 9)])
      wait(4s)
      sent
    })

    wait(2m)
    was_saved = ann.get("{auction}/offers").int_at("offers.size") == 1
    if reply.end is :status(200) { expect was_saved }
    expect award_lines(chief, auction).join(", ")
      == if was_saved { "a1 10.000 9.00, b1 20.000 2.00" } else { "b1 30.000 2.00" }
  })
}

test "whatever fails, an acknowledged correction is kept, and the payment fits the readings" {
  set_time_limit(120s)
  with_server(() => {
    site = furnish()
    (chief, auction) = (site.chief, site.auction_with_offers())
    site.advance(auction, :measured)
    (correction, settling) = simulate(() => {
      (put_readings(chief, auction, "a1", [96]), chief.post("{auction}/settle", ""))
    })

    wait(2m)
    again = chief.post("{auction}/settle", "")
    if settling.end is :status(200) { expect refusal_of(again) == "409 settled" }
    was_saved = site.ann.get("{auction}/readings/a1").json_at("kw") == "[96.000]"
    if correction.end is :status(204) { expect was_saved }
    expect award_lines(site.ann, auction, ["payment.amount"])
      == [if was_saved { "108.00" } else { "270.00" }]
  })
}

test "whatever fails, a round opens with its limits or not at all, and adds its part once" {
  set_time_limit(120s)
  with_server(() => {
    site = furnish()
    (chief, auction) = (site.chief, site.east_auction(:short))
    wait_until("10:00:00")
    (opened, offered) = simulate(() => {
      round = post_round(chief, auction, "10:00:04", [("building/east", 145)])
      sent = offer(site.ann, auction, "a1", [(40, 9)])
      wait(4s)
      (round, sent)
    })

    wait(2m)
    shown = chief.get(auction)
    has_round = shown.int_at("rounds.size") == 2
    if opened.end is :status(201) { expect has_round }
    expect shown.json_at("zones.1.max_kw") == if has_round { "145.000" } else { "150.000" }
    has_offer = has_round and site.ann.get("{auction}/offers").int_at("offers.size") == 1
    if offered.end is :status(200) { expect has_offer }
    expect award_lines(chief, auction)
      == [if has_offer { "a1 55.000 null" } else { "a1 30.000 4.00" }]
  })
}

test "whatever fails, an acknowledged extension is kept, and the payment fits the end that's shown" {
  set_time_limit(120s)
  with_server(() => {
    site = furnish()
    (chief, auction) = (site.chief, site.east_auction(:covered))
    wait_until("16:00:00")
    reply = simulate(() => extend(chief, auction, at("16:01:00")))

    wait(2m)
    was_saved = site.ann.get(auction).text_at("ends_at") == "2027-03-01T16:01:00.000Z"
    if reply.end is :status(200) { expect was_saved }
    expect settle_with(chief, auction, [70]) == if was_saved { "482.00" } else { "480.00" }
  })
}

test "whatever fails, an acknowledged shortening is kept, and the payment fits the end that's shown" {
  set_time_limit(120s)
  with_server(() => {
    site = furnish()
    (chief, auction) = (site.chief, site.east_auction(:covered))
    wait_until("15:59:00")
    expect extend(chief, auction, at("16:01:00")).status() == 200
    reply = simulate(() => shorten(chief, auction, at("16:00:00")))

    wait(2m)
    was_saved = site.ann.get(auction).text_at("ends_at") == "2027-03-01T16:00:00.000Z"
    if reply.end is :status(200) { expect was_saved }
    expect settle_with(chief, auction, [70]) == if was_saved { "480.00" } else { "482.00" }
  })
}

test "short of memory, a new auction or round gets 507 after any other refusal, and saves nothing" {
  with_server(() => {
    site = furnish()
    (chief, auction) = (site.chief, site.east_auction(:short))
    wait_until("10:00:00")
    (retrying, now) = (chief.with_header("idempotency-key", "once"), Clock.now())
    posted = post_auction(retrying, starts: 7h, ends: 8h, now: now)
    before = [chief.get("/auctions").body, chief.get(auction).body]

    runtime.simulate_memory_shortage(true)
    expect refusal_of(post_auction(chief, starts: 9h, ends: 10h)) == "507 memory"
    expect refusal_of(post_round(chief, auction, "11:00:00", [("building/east", 1)]))
      == "507 memory"
    expect refusal_of(post_auction(chief)) == "409 overlap"
    expect bad_field_of(post_round(chief, auction, "13:00:00")) == "400 closes_at"
    expect post_auction(retrying, starts: 7h, ends: 8h, now: now).body == posted.body
    expect [chief.get("/auctions").body, chief.get(auction).body] == before

    runtime.simulate_memory_shortage(false)
    expect post_round(chief, auction, "11:00:00").status() == 201
  })
}

// Makes a tenant with an award of two parts and readings in one auction, and an offer in another
// that's open. Two more have closed short, and one of those has a second round that's open.
fn set_up_customer(name: Str) -> Customer {
  (chief, tenant, technician) = (log_in("chief"), sign_up(name), sign_up("{name}-tech"))
  expect chief.put("/technicians/{technician.id}", "").status() == 204

  // Each customer needs a new row, since the last one's is still under a limit.
  row = "{chief.get("/meters").int_at("meters.size") + 1}"
  expect put_meter(chief, name, tenant.id, "east", row, 10).status() == 200

  ended = path_of(post_auction(chief, [("building", 5)], 2s, 5s, 6s))
  expect offer(tenant.client, ended, name, [(2, 1), (2, 2)]).status() == 200
  wait(2100ms)
  round = json.object()
    .put("closes_at", Clock.now() + 2s)
    .put("max_price", 3)
    .put("limits", [scenes.Limit { zone: "building", max_kw: 4 }])
  expect chief.post("{ended}/rounds", round.finish()).status() == 201
  expect offer(tenant.client, ended, name, [(2, 3)]).status() == 200
  wait(4s)
  expect extend(chief, ended, Clock.now() + 1s).status() == 200
  wait(1100ms)
  expect put_readings(chief, ended, name, [7]).status() == 204

  day = 24h * chief.get("/auctions").int_at("auctions.size")  // Each customer needs its own.
  posted = post_auction(chief, [("building/east/{row}", 5)], day, day + 1h, day + 90m)
  open = path_of(posted)
  expect extend(chief, open, Clock.now() + day + 110m).status() == 200
  expect shorten(chief, open, Clock.now() + day + 100m).status() == 200
  expect offer(tenant.client, open, name, [(2, 1)]).status() == 200
  expect tenant.client.delete("{open}/offers/{name}").status() == 204
  expect offer(tenant.client, open, name, [(2, 1)]).status() == 200

  short = [2h, 3h].map(starts => {
    post_auction(chief, [("building/east/{row}", 5)], 2s, day + starts, day + starts + 1h)
      .text_at("id")
  })

  wait(3s)
  later = json.object().put("closes_at", Clock.now() + day).put("max_price", 3)
  expect chief.post("/auctions/{short[0]}/rounds", later.finish()).status() == 201
  expect offer(tenant.client, "/auctions/{short[0]}", name, [(2, 1)]).status() == 200

  password = "{name}-tech password"
  passwords = json.object().put("old_password", password).put("new_password", password)
  changed = technician.client.post("/password", passwords.finish())
  staff = technician.client.with_login(changed)
  Customer {
    people: [tenant.client],
    staff: [chief, staff],
    staff_only: [
      "/technicians/*",
      "PUT DELETE /meters/:meter",
      "POST /auctions/*",
      "PUT /auctions/:id/readings/:meter",
    ],
    refused: [(staff, "/technicians/*")],
  }
}

test "each route keeps tenants apart" {
  set_time_limit(5m)

  // An auction is common to all the tenants in it, unlike their meters, offers, awards and
  // readings.
  access_test.run(with_server, set_up_customer, [
    :shared_reply("GET /auctions"),
    :shared_input("/auctions/*", "id"),
  ])
}

// This sends thousands of generated requests, and fails if one breaks a rule in state.stet, causes
// a panic or gets a 500.
test "no sequence of requests breaks a rule" (seed: request_search.Seed) {
  set_time_limit(120s)
  request_search.run(with_server, seed, set_up_customer)
}
