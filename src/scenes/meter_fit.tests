// Changing a meter that an auction relies on, and extending a repair after its meters changed.
import json
import tasks
import server/scenarios { TestClient, wait }
import ../meters
import ../scenes {
  Building, Stage, at, award_lines, bad_field_of, extend, furnish, furnish_for_ann, log_in,
  noon_auction, offer, open_auction, path_of, post_auction, put_meter, refusal_of, settle_with,
  sign_up, wait_until, with_server,
}
import ../units { Kw }

with scenarios

// ## Saving a meter: has_award

test "a meter with an award can't go to another tenant until the repair ends" {
  with_server(() => {
    site = furnish()
    (chief, auction) = (site.chief, site.auction_with_offers())
    waited = each(1h, 2h, 299m)
    wait(waited)
    if each(false, true) { expect chief.delete("/meters/a1").status() == 204 }
    expect refusal_of(put_meter(chief, "a1", site.bo_id, "east", "1", 100)) == "409 has_award"
    expect put_meter(chief, "a1", site.ann_id, "east", "1", 100).status() == 200

    wait(5h - waited)
    expect put_meter(chief, "a1", site.bo_id, "east", "1", 100).status() == 200
    expect award_lines(site.ann, auction) == ["a1 10.000 9.00"]
  })
}

test "a meter can go to another tenant if it won nothing, or its auction was canceled" {
  with_server(() => {
    Building { chief, ann, ann_id, bo_id, .. } = furnish()
    auction = open_auction(chief)
    expect offer(ann, auction, "a1", [(10, 1)]).status() == 200
    wait(1h)
    expect put_meter(chief, "b1", ann_id, "east", "2", 100).status() == 200
    expect chief.post("{auction}/cancel", "").status() == 200
    expect put_meter(chief, "a1", bo_id, "east", "1", 100).status() == 200
  })
}

test "when a handover races with closing, either the meter changes hands or it wins" {
  with_server(() => {
    Building { chief, ann, bo_id, .. } = furnish()
    now = Clock.now()
    auction = path_of(post_auction(chief, closes: 1s, now: now))
    expect offer(ann, auction, "a1", [(10, 1)]).status() == 200
    wait(now + 1s + each(-10ms, 0ms, 10ms) - Clock.now())
    status = simulate(only: [], () => put_meter(chief, "a1", bo_id, "east", "1", 100).status())

    wait(1s)
    expect status == if award_lines(chief, auction).is_empty() { 200 } else { 409 }
  })
}

// ## Saving a meter: under_limit

test "a meter can't be added or moved to a limited row until the repair ends or is canceled" {
  with_server(() => {
    Building { chief, bo_id, .. } = furnish_for_ann()
    auction = path_of(post_auction(chief, [("building/east/1", 70)]))
    stage = each(Stage.canceled, Stage.closed, Stage.settled)

    // This tries it before closing, after closing and, unless it's canceled, during the repair.
    for _ in 0..if stage is :canceled { 2 } else { 3 } {
      wait(50m)
      expect refusal_of(put_meter(chief, "b1", bo_id, "east", "1", 500)) == "409 under_limit"
      expect chief.get("/meters").int_at("meters.size") == 1
    }

    expect put_meter(chief, "b1", bo_id, "east", "2", 500).status() == 200
    expect refusal_of(put_meter(chief, "b1", bo_id, "east", "1", 500)) == "409 under_limit"
    if stage is :canceled {
      expect chief.post("{auction}/cancel", "").status() == 200
    } else {
      wait(150m)
    }

    if stage is :settled { expect chief.post("{auction}/settle", "").status() == 200 }
    expect put_meter(chief, "b1", bo_id, "east", "1", 500).status() == 200
  })
}

test "a meter may draw what was counted for it, whatever room there is under the limit" {
  with_server(() => {
    Building { chief, ann_id, bo_id, .. } = furnish_for_ann()
    expect post_auction(chief, [("building/east", 500)]).status() == 201
    expect refusal_of(put_meter(chief, "a1", ann_id, "east", "1", 100.001)) == "409 under_limit"
    expect refusal_of(put_meter(chief, "a1", ann_id, "east", "1", 90)) == "409 in_auction"
    expect put_meter(chief, "a1", ann_id, "east", "1", 100).status() == 200
    expect refusal_of(put_meter(chief, "a1", ann_id, "east", "2", 100)) == "409 in_auction"
    expect chief.delete("/meters/a1").status() == 204
    expect refusal_of(put_meter(chief, "b1", bo_id, "east", "1", 1)) == "409 under_limit"
    expect put_meter(chief, "b1", bo_id, "east", "1", 0).status() == 200
    expect put_meter(chief, "a1", ann_id, "east", "1", 100).status() == 200
  })
}

test "the refusal names an auction that counted less and its zone, and has_award comes first" {
  with_server(() => {
    Building { chief, ann, ann_id, bo_id, .. } = furnish()
    expect post_auction(chief, [("building/west", 70)]).status() == 201
    expect put_meter(chief, "a1", ann_id, "east", "1", 80).status() == 200
    tuesday = post_auction(chief, [("building", 70)], 25h, 26h, 29h).text_at("id")
    refusal = put_meter(chief, "a1", ann_id, "east", "1", 90)
    expect refusal_of(refusal) == "409 under_limit"
    expect refusal.text_at("message")
      == "Auction {tuesday} limits building and counted less than that for this meter there."

    expect offer(ann, "/auctions/{tuesday}", "a1", [(40, 4)]).status() == 200
    wait(25h)
    expect refusal_of(put_meter(chief, "a1", bo_id, "east", "1", 200)) == "409 has_award"
    expect refusal_of(put_meter(chief, "a1", bo_id, "east", "1", 10)) == "409 has_award"
  })
}

test "the refusal names a zone in full, however long its names are" {
  with_server(() => {
    Building { chief, ann_id, .. } = furnish_for_ann()
    (room, row) = ("e".repeat(40), "1".repeat(40))
    expect put_meter(chief, "a1", ann_id, room, row, 100).status() == 200
    id = post_auction(chief, [("building/{room}/{row}", 70)]).text_at("id")
    message = put_meter(chief, "a1", ann_id, room, row, 101).text_at("message")
    expect message.contains(id) and message.contains("building/{room}/{row}")
  })
}

type Pick = Int where 0 <= it <= 2
type MeterStep = put(meter: Pick, room: Pick, row: Pick, watts: Pick) | delete(Pick) | limit(Pick)

fn normal_use_in(zone: Str, chief: TestClient) -> Kw {
  json.decode<meters.MeterList>(chief.get("/meters").body).meters
    .filter(it => "building/{it.room}/{it.row}/".starts_with("{zone}/"))
    .sum(it => it.normal_kw)
}

test "a limited zone's meters never add up to more than its auction counted" (
  steps: [MeterStep; 12],
) {
  set_time_limit(120s)
  with_server(() => {
    (chief, ann) = (log_in("chief"), sign_up("ann"))
    expect put_meter(chief, "m0", ann.id, "0", "0", 0.001).status() == 200
    var counted = List<(Text, Kw)>()
    for at, step in steps {
      match step {
        :put(meter, room, row, watts) =>
          _ = put_meter(chief, "m{meter}", ann.id, "{room}", "{row}", Kw.units(watts))
        :delete(meter) => _ = chief.delete("/meters/m{meter}")
        :limit(depth) => {
          (zone, starts) = ("building" + "/0".repeat(depth), 2h * (at + 1))
          if post_auction(chief, [(zone, 0)], 1h, starts, starts + 1h).status() == 201 {
            counted.push((zone, normal_use_in(zone, chief)))
          }
        }
      }

      for (zone, kw) in counted { expect normal_use_in(zone, chief) <= kw }
    }
  })
}

test "when a new meter races with posting, it's either counted or refused" {
  with_server(() => {
    Building { chief, bo_id, .. } = furnish_for_ann()
    poster = each(0, 1)
    replies = simulate(only: [], () => tasks.map_index(2, i => {
      if i == poster {
        post_auction(chief, [("building", 70)])
      } else {
        put_meter(chief, "b1", bo_id, "east", "1", 500)
      }
    }))

    counted = replies[poster].json_at("zones.0.normal_kw")
    expect "{replies[1 - poster].status()} {counted}" is "200 600.000" | "409 100.000"
  })
}

// ## Saving a meter: in_auction

test "a counted meter keeps its place and normal use until the repair ends or is canceled" {
  with_server(() => {
    site = furnish()
    (chief, auction) = (site.chief, site.east_auction(:covered))
    (is_canceled, as_posted) = (each(false, true), chief.get("/meters").body)
    for clock in ["09:30:00", "13:00:00"] {
      wait_until(clock)
      expect refusal_of(put_meter(chief, "a1", site.ann_id, "east", "1", 10), naming: auction)
        == "409 in_auction"
      expect refusal_of(put_meter(chief, "a1", site.ann_id, "west", "1", 500), naming: auction)
        == "409 in_auction"
      expect refusal_of(put_meter(chief, "a1", site.ann_id, "east", "2", 100), naming: auction)
        == "409 in_auction"
      expect refusal_of(put_meter(chief, "b1", site.bo_id, "east", "2", 99.999), naming: auction)
        == "409 in_auction"
      expect refusal_of(put_meter(chief, "a1", site.ann_id, "east", "1", 101)) == "409 under_limit"
      expect chief.get("/meters").body == as_posted
      if is_canceled { break }
    }

    if is_canceled {
      expect chief.post("{auction}/cancel", "").status() == 200
    } else {
      wait_until("16:00:00")
    }

    expect put_meter(chief, "a1", site.ann_id, "east", "1", 10).status() == 200
  })
}

test "a counted meter can be handed over, or deleted and put back, and other meters are free" {
  with_server(() => {
    site = furnish()
    (chief, cy, auction) = (site.chief, sign_up("cy"), site.east_auction(:covered))
    wait_until("09:30:00")
    expect put_meter(chief, "a1", site.ann_id, "east", "1", 100).status() == 200
    expect put_meter(chief, "b1", cy.id, "east", "2", 100).status() == 200
    expect chief.delete("/meters/b1").status() == 204
    expect refusal_of(put_meter(chief, "b1", cy.id, "east", "2", 50), naming: auction)
      == "409 in_auction"
    expect put_meter(chief, "b1", cy.id, "east", "2", 100).status() == 200

    for (row, normal_kw) in [("1", 10), ("1", 500), ("2", 500)] {
      expect put_meter(chief, "b2", site.bo_id, "west", row, Kw(normal_kw)).status() == 200
    }
  })
}

test "a meter of 0 kW is counted too, unless it's added after posting" {
  with_server(() => {
    site = furnish()
    (chief, bo_id) = (site.chief, site.bo_id)
    expect put_meter(chief, "z1", bo_id, "east", "1", 0).status() == 200
    _ = site.east_auction(:covered)
    wait_until("09:30:00")
    expect refusal_of(put_meter(chief, "z1", bo_id, "east", "2", 0)) == "409 in_auction"
    expect refusal_of(put_meter(chief, "z1", bo_id, "west", "1", 0)) == "409 in_auction"
    expect refusal_of(put_meter(chief, "z1", bo_id, "east", "1", 0.001)) == "409 under_limit"
    expect put_meter(chief, "z2", bo_id, "east", "1", 0).status() == 200
    expect put_meter(chief, "z2", bo_id, "east", "2", 0).status() == 200
  })
}

test "when lowering a meter races with posting, it's either counted or refused" {
  with_server(() => {
    Building { chief, ann_id, .. } = furnish_for_ann()
    poster = each(0, 1)
    replies = simulate(only: [], () => tasks.map_index(2, i => {
      if i == poster {
        post_auction(chief, [("building", 70)])
      } else {
        put_meter(chief, "a1", ann_id, "east", "1", 10)
      }
    }))

    counted = replies[poster].json_at("zones.0.normal_kw")
    expect "{replies[1 - poster].status()} {counted}" is "200 10.000" | "409 100.000"
  })
}

// ## Saving a meter after a later round or an extension

test "the rules on meter changes cover a later round's offers and awards" {
  with_server(() => {
    site = furnish()
    (chief, auction) = (site.chief, site.in_second_round())
    expect offer(site.ann, auction, "a1", [(20, 1)]).status() == 200
    expect offer(site.bo, auction, "b1", [(40, 15)]).status() == 200
    expect chief.delete("/meters/a1").status() == 204
    wait_until("11:00:00")
    expect award_lines(chief, auction) == ["a1 30.000 4.00", "b1 20.000 15.00"]
    expect refusal_of(put_meter(chief, "b1", site.ann_id, "east", "2", 100)) == "409 has_award"
    expect refusal_of(put_meter(chief, "b1", site.bo_id, "east", "2", 101)) == "409 under_limit"
  })
}

test "the rules on meter changes hold until the new end" {
  with_server(() => {
    site = furnish()
    (chief, auction) = (site.chief, site.east_auction(:covered))
    wait_until(each("15:00:00", "16:10:00"))
    expect extend(chief, auction, at("18:00:00")).status() == 200
    wait_until("17:59:00")
    expect refusal_of(put_meter(chief, "a1", site.bo_id, "east", "1", 100)) == "409 has_award"
    expect refusal_of(put_meter(chief, "b1", site.bo_id, "east", "2", 101)) == "409 under_limit"
    expect refusal_of(put_meter(chief, "b1", site.bo_id, "east", "2", 99), naming: auction)
      == "409 in_auction"
    wait_until("18:00:00")
    expect put_meter(chief, "a1", site.bo_id, "east", "1", 101).status() == 200
  })
}

test "a meter that was lowered before a late extension can be kept, handed over or restored" {
  with_server(() => {
    site = furnish()
    (chief, auction) = (site.chief, site.east_auction(:covered))
    wait_until("16:05:00")
    expect put_meter(chief, "b1", site.bo_id, "east", "3", 10).status() == 200
    expect extend(chief, auction, at("18:00:00")).status() == 200
    expect put_meter(chief, "b1", site.ann_id, "east", "3", 10).status() == 200
    expect refusal_of(put_meter(chief, "b1", site.ann_id, "east", "3", 100), naming: auction)
      == "409 in_auction"
    expect refusal_of(put_meter(chief, "b1", site.ann_id, "east", "2", 10), naming: auction)
      == "409 in_auction"
    expect put_meter(chief, "b1", site.ann_id, "east", "2", 100).status() == 200
    expect refusal_of(put_meter(chief, "b1", site.ann_id, "east", "3", 10), naming: auction)
      == "409 in_auction"
  })
}

test "a meter that two auctions counted differently can't change until one is canceled" {
  with_server(() => {
    site = furnish()
    (chief, auction) = (site.chief, site.east_auction(:covered))
    wait_until("16:05:00")
    expect put_meter(chief, "a1", site.ann_id, "east", "1", 80).status() == 200
    next_day = post_auction(chief, [("building/east", 170)], 18h, 20h, 24h).text_at("id")
    expect extend(chief, auction, at("18:00:00")).status() == 200
    expect put_meter(chief, "a1", site.ann_id, "east", "1", 80).status() == 200
    expect refusal_of(put_meter(chief, "a1", site.ann_id, "east", "1", 100)) == "409 under_limit"
    expect refusal_of(put_meter(chief, "a1", site.ann_id, "east", "1", 50)) == "409 in_auction"

    expect chief.delete("/meters/a1").status() == 204
    expect refusal_of(put_meter(chief, "a1", site.ann_id, "east", "1", 80)) == "409 in_auction"
    expect refusal_of(put_meter(chief, "a1", site.ann_id, "east", "1", 100)) == "409 under_limit"
    expect chief.post("/auctions/{next_day}/cancel", "").status() == 200
    expect put_meter(chief, "a1", site.ann_id, "east", "1", 100).status() == 200
  })
}

// ## Extending after the old end

test "a handover after the old end stops an extension, until the meter is put back or deleted" {
  with_server(() => {
    site = furnish()
    (chief, auction) = (site.chief, site.east_auction(:covered))
    wait_until("16:05:00")
    expect put_meter(chief, "a1", site.bo_id, "east", "1", Kw(each(100, 500))).status() == 200
    refusal = extend(chief, auction, at("18:00:00"))
    expect refusal_of(refusal, naming: "Meter a1 ") == "409 has_award"
    expect bad_field_of(extend(chief, auction, at("16:01:00"))) == "400 ends_at"
    expect chief.get(auction).text_at("ends_at") == "2027-03-01T16:00:00.000Z"

    if each(false, true) {
      expect chief.delete("/meters/a1").status() == 204
    } else {
      expect put_meter(chief, "a1", site.ann_id, "east", "1", 100).status() == 200
    }

    expect extend(chief, auction, at("18:00:00")).status() == 200
  })
}

test "uncounted load after the old end stops an extension, until it's gone from the limited zone" {
  with_server(() => {
    site = furnish()
    (chief, auction) = (site.chief, site.east_auction(:covered))
    wait_until("16:05:00")

    // A meter is raised, moved in or added.
    (name, normal_kw) = each(("b1", 101), ("b2", 100), ("b3", 1))
    expect put_meter(chief, name, site.bo_id, "east", "2", Kw(normal_kw)).status() == 200
    expect refusal_of(extend(chief, auction, at("18:00:00"))) == "409 under_limit"
    expect chief.get(auction).text_at("ends_at") == "2027-03-01T16:00:00.000Z"

    // It won nothing, so it may change hands too.
    expect put_meter(chief, name, site.ann_id, "west", "1", 500).status() == 200
    expect extend(chief, auction, at("18:00:00")).status() == 200
  })
}

test "an extension's refusal names the zone and the meter in full, however long their names are" {
  with_server(() => {
    Building { chief, ann_id, .. } = furnish_for_ann()
    (name, room, row) = ("m".repeat(40), "e".repeat(40), "1".repeat(40))
    expect put_meter(chief, name, ann_id, room, row, 100).status() == 200
    auction = noon_auction(chief, [("building/{room}/{row}", 70)])
    wait_until("16:00:00")
    expect put_meter(chief, name, ann_id, room, row, 101).status() == 200
    message = extend(chief, auction, at("18:00:00")).text_at("message")
    expect message.contains(name) and message.contains("building/{room}/{row}")
  })
}

test "a meter that's lowered before a late extension is paid against its posted use" {
  with_server(() => {
    site = furnish()
    (chief, auction) = (site.chief, site.east_auction(:covered))
    wait_until("16:05:00")
    expect put_meter(chief, "a1", site.ann_id, "east", "1", 10).status() == 200
    expect extend(chief, auction, at("18:00:00")).status() == 200
    wait_until("18:00:00")
    expect settle_with(chief, auction, [10]) == "720.00"
    expect award_lines(site.ann, auction, ["payment"])
      == [`{delivered_kw:30.000,shortfall_kw:0.000,amount:720.00}`]
  })
}
