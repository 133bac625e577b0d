// Extending and shortening a repair.
import tasks
import server/scenarios { Reply, TestClient, wait }
import ../scenes {
  Building, at, award_lines, bad_field_of, extend, furnish, furnish_for_ann, offer, path_of,
  post_auction, post_on_last_day, post_round, put_meter, put_readings, refusal_of, settle_with,
  shorten, stay_down_for, wait_until, with_server,
}

with scenarios

// ## Extending

test "extending changes only the end, and readings and payments then cover the longer repair" {
  with_server(() => {
    site = furnish()
    (chief, ann, auction) = (site.chief, site.ann, site.east_auction(:covered))
    wait_until("15:00:00")
    before = chief.get(auction).body
    extended = extend(chief, auction, at("18:00:00"))
    expect extended.status() == 200 and extended.text_at("status") == "closed"
    expect extended.body == before.replace("T16:00:00", "T18:00:00")

    if each(false, true) { stay_down_for(1s) }
    expect ann.get(auction).text_at("ends_at") == "2027-03-01T18:00:00.000Z"
    expect ann.get("/auctions").text_at("auctions.0.ends_at") == "2027-03-01T18:00:00.000Z"
    expect award_lines(ann, auction, ["cut_kw", "max_kw", "rate"]) == ["30.000 70.000 4.00"]

    wait_until("17:00:00")
    expect refusal_of(put_readings(chief, auction, "a1", [70])) == "409 not_ended"
    expect refusal_of(chief.post("{auction}/settle", "")) == "409 not_ended"
    wait_until("18:00:00")
    expect settle_with(chief, auction, [70]) == "720.00"
  })
}

test "a tenant who stops cutting at the old end has a shortfall, and no fine" {
  with_server(() => {
    site = furnish()
    auction = site.east_auction(:covered)
    wait_until("15:00:00")
    expect extend(site.chief, auction, at("18:00:00")).status() == 200
    wait_until("18:00:00")
    expect settle_with(site.chief, auction, [70, 70, 100]) == "480.00"
    expect award_lines(site.ann, auction, ["payment"])
      == [`{delivered_kw:20.000,shortfall_kw:10.000,amount:480.00}`]
  })
}

test "an open auction keeps its offers when it's extended, and can be extended again" {
  with_server(() => {
    site = furnish()
    (chief, auction) = (site.chief, site.east_auction(:covered))
    expect extend(chief, auction, at("17:00:00")).text_at("status") == "open"
    wait_until("10:00:00")
    expect award_lines(site.ann, auction) == ["a1 30.000 4.00"]
    wait_until("16:30:00")
    expect extend(chief, auction, at("17:30:00")).status() == 200
    wait_until("17:30:00")
    expect settle_with(chief, auction, [70]) == "660.00"
  })
}

test "a repair can be extended after its old end, and is paid as one stretch" {
  with_server(() => {
    site = furnish()
    (chief, auction) = (site.chief, site.east_auction(:covered))
    wait_until("16:10:00")
    expect bad_field_of(extend(chief, auction, at("16:05:00"))) == "400 ends_at"
    expect extend(chief, auction, at("17:00:00")).status() == 200
    wait_until("16:20:00")
    expect refusal_of(put_readings(chief, auction, "a1", [70])) == "409 not_ended"
    wait_until("17:00:00")
    expect settle_with(chief, auction, [70]) == "600.00"
  })
}

test "extending leaves a later round open, and each part earns its own rate for all the hours" {
  with_server(() => {
    site = furnish()
    (chief, auction) = (site.chief, site.east_auction(:covered))
    wait_until("10:15:00")
    opened = post_round(chief, auction, "11:00:00", [("building/east", 160)])
    expect offer(site.ann, auction, "a1", [(10, 15)]).status() == 200
    wait_until("10:30:00")
    extended = extend(chief, auction, at("18:00:00"))
    expect extended.status() == 200 and extended.int_at("open_round") == 2
    expect extended.body == opened.body.replace("T16:00:00", "T18:00:00")

    wait_until("11:00:00")
    expect award_lines(site.ann, auction, ["parts"])
      == [`[{round:1,cut_kw:30.000,rate:4.00},{round:2,cut_kw:10.000,rate:15.00}]`]
    wait_until("18:00:00")
    expect settle_with(chief, auction, [60]) == "1620.00"
  })
}

test "only a technician extends a repair, to a later end within 31 days of its start" {
  with_server(() => {
    site = furnish()
    (chief, auction, latest) = (site.chief, site.east_auction(:covered), at("12:00:00") + 31 * 24h)
    wait_until("15:00:00")
    before = chief.get(auction).body
    expect extend(site.ann, auction, at("18:00:00")).status() == 403
    expect extend(chief, "/auctions/none", at("18:00:00")).status() == 404
    expect bad_field_of(chief.post("{auction}/extend", `{}`)) == "400 ends_at"
    for ends_at in [at("15:30:00"), at("16:00:00"), latest + 1s] {
      expect bad_field_of(extend(chief, auction, ends_at)) == "400 ends_at"
    }

    expect chief.get(auction).body == before
    expect extend(chief, auction, latest).text_at("ends_at") == "2027-04-01T12:00:00.000Z"
  })
}

const ends_past_9999 = `{"ends_at":"9999-12-31T19:00:00-05:00"}`

test "a repair can't be extended past the year 9999 in UTC" {
  with_server(() => {
    chief = furnish_for_ann().chief
    id = post_on_last_day(chief, "00:00:00Z", "12:00:00Z", "13:00:00Z").text_at("id")
    expect bad_field_of(chief.post("/auctions/{id}/extend", ends_past_9999)) == "400 ends_at"
    last = chief.post("/auctions/{id}/extend", `{"ends_at":"9999-12-31T18:59:59.999999-05:00"}`)
    expect last.text_at("ends_at") == "9999-12-31T23:59:59.999999Z"
  })
}

// Posts an auction that closes at 16:30, for a repair from 17:00 to 19:00.
fn post_evening_auction(chief: TestClient) -> Reply {
  post_auction(chief, [("building/east", 170)], 30m, 1h, 3h, at("16:00:00"))
}

test "a repair can be extended up to the next one, or over one that's canceled, and keeps that time" {
  with_server(() => {
    site = furnish()
    (chief, auction) = (site.chief, site.east_auction(:covered))
    next = path_of(post_evening_auction(chief))
    for ends_at in [at("17:00:00") + 1us, at("20:00:00")] {
      expect refusal_of(extend(chief, auction, ends_at)) == "409 overlap"
    }

    expect bad_field_of(extend(chief, auction, at("12:00:00") + 32 * 24h)) == "400 ends_at"
    expect extend(chief, auction, at("17:00:00")).status() == 200
    expect chief.post("{next}/cancel", "").status() == 200
    expect extend(chief, auction, at("18:00:00")).status() == 200
    expect refusal_of(post_evening_auction(chief)) == "409 overlap"
  })
}

test "a repair can't be extended over a later one that's already settled" {
  with_server(() => {
    site = furnish()
    (chief, auction) = (site.chief, site.east_auction(:covered))
    next = path_of(post_evening_auction(chief))
    wait_until("19:00:00")
    expect chief.post("{next}/settle", "").status() == 200
    expect refusal_of(extend(chief, auction, at("20:00:00"))) == "409 overlap"
  })
}

// A request that races with an extension, its status if it's first, and what the loser then gets.
table Rival | status: Int | if_first: Str  | if_second: Str {
  readings  | 204         | "has_readings" | "not_ended"
  posting   | 201         | "overlap"      | "overlap"
  handover  | 200         | "has_award"    | "has_award"
  new_load  | 200         | "under_limit"  | "under_limit"
}

test "when extending races with a request that it rules out, just one succeeds" {
  set_time_limit(120s)
  with_server(() => {
    site = furnish()
    (chief, auction) = (site.chief, site.east_auction(:covered))
    wait_until("16:00:00")
    (rival, extender) = (each(Rival.all), each(0, 1))
    replies = simulate(only: [], () => tasks.map_index(2, i => {
      if i == extender { return extend(chief, auction, at("18:00:00")) }
      match rival {
        :readings => put_readings(chief, auction, "a1", [70])
        :posting => post_evening_auction(chief)
        :handover => put_meter(chief, "a1", site.bo_id, "east", "1", 100)
        :new_load => put_meter(chief, "b1", site.bo_id, "east", "2", 101)
      }
    }))

    (extended, other) = (replies[extender], replies[1 - extender])
    if chief.get(auction).text_at("ends_at") == "2027-03-01T18:00:00.000Z" {
      expect extended.status() == 200 and refusal_of(other) == "409 {rival.if_second}"
    } else {
      expect other.status() == rival.status and refusal_of(extended) == "409 {rival.if_first}"
    }
  })
}

test "when two technicians extend a repair, the later end stands" {
  with_server(() => {
    site = furnish()
    auction = site.east_auction(:covered)
    later = each(0, 1)
    statuses = simulate(only: [], () => tasks.map_index(2, i => {
      extend(site.chief, auction, at(if i == later { "18:00:00" } else { "17:00:00" })).status()
    }))

    expect statuses[later] == 200 and statuses[1 - later] is 200 | 400
    expect site.ann.get(auction).text_at("ends_at") == "2027-03-01T18:00:00.000Z"
  })
}

test "whatever fails, an acknowledged extension is kept, and the payment fits the end that's shown" {
  set_time_limit(120s)
  with_server(() => {
    site = furnish()
    (chief, auction) = (site.chief, site.east_auction(:covered))
    wait_until("16:00:00")
    reply = simulate(() => extend(chief, auction, at("16:01:00")))

    wait(2m)
    was_saved = site.ann.get(auction).text_at("ends_at") == "2027-03-01T16:01:00.000Z"
    if reply.end is :status(200) { expect was_saved }
    expect settle_with(chief, auction, [70]) == if was_saved { "482.00" } else { "480.00" }
  })
}

// ## Shortening

fn mistyped_end() -> Moment { at("12:00:00") + 30 * 24h }

// The covered auction at 15:00, just after it was extended to 30 days.
fn overlong_auction(site: Building) -> Text {
  auction = site.east_auction(:covered)
  wait_until("15:00:00")
  expect extend(site.chief, auction, mistyped_end()).status() == 200
  auction
}

test "shortening takes an extension back, and everything then goes by the new end" {
  with_server(() => {
    site = furnish()
    (chief, ann, auction) = (site.chief, site.ann, overlong_auction(site))
    before = chief.get(auction).body
    shortened = shorten(chief, auction, at("18:00:00"))
    expect shortened.status() == 200
    expect shortened.body == before.replace("03-31T12:00:00", "03-01T18:00:00")

    if each(false, true) { stay_down_for(1s) }
    expect ann.get(auction).text_at("ends_at") == "2027-03-01T18:00:00.000Z"
    expect award_lines(ann, auction) == ["a1 30.000 4.00"]
    expect post_auction(chief, [("building/west", 70)], 19h, 21h, 25h).status() == 201

    wait_until("17:00:00")
    expect refusal_of(put_readings(chief, auction, "a1", [70])) == "409 not_ended"
    expect refusal_of(put_meter(chief, "a1", site.ann_id, "east", "1", 10), naming: auction)
      == "409 in_auction"
    wait_until("18:00:00")
    expect put_meter(chief, "a1", site.bo_id, "east", "1", 101).status() == 200
    expect put_readings(chief, auction, "a1", [70]).status() == 204
    expect refusal_of(shorten(chief, auction, at("17:00:00"))) == "409 has_readings"
    expect chief.post("{auction}/settle", "").json_at("total_amount") == "720.00"
  })
}

test "only a technician shortens a repair, to an earlier end from the posted one on" {
  with_server(() => {
    site = furnish()
    (chief, auction) = (site.chief, overlong_auction(site))
    before = chief.get(auction).body
    expect shorten(site.ann, auction, at("18:00:00")).status() == 403
    expect shorten(chief, "/auctions/none", at("18:00:00")).status() == 404
    expect bad_field_of(chief.post("{auction}/shorten", `{}`)) == "400 ends_at"
    for ends_at in [at("15:59:59"), mistyped_end(), mistyped_end() + 1s] {
      expect bad_field_of(shorten(chief, auction, ends_at)) == "400 ends_at"
    }

    expect chief.get(auction).body == before
    stay_down_for(1s)
    expect shorten(chief, auction, at("16:00:00")).status() == 200
    wait_until("16:00:00")
    expect settle_with(chief, auction, [70]) == "480.00"
  })
}

test "a repair can be shortened while its first round or a later one is open" {
  with_server(() => {
    site = furnish()
    (chief, auction) = (site.chief, site.east_auction(:covered))
    wait_until("09:30:00")
    expect bad_field_of(shorten(chief, auction, at("15:00:00"))) == "400 ends_at"
    expect extend(chief, auction, at("20:00:00")).status() == 200
    expect shorten(chief, auction, at("18:00:00")).text_at("status") == "open"

    wait_until("10:15:00")
    expect post_round(chief, auction, "11:00:00", [("building/east", 160)]).status() == 201
    expect offer(site.ann, auction, "a1", [(10, 15)]).status() == 200
    expect shorten(chief, auction, at("17:00:00")).int_at("open_round") == 2
    wait_until("17:00:00")
    expect settle_with(chief, auction, [60]) == "1350.00"
  })
}

test "a repair can't be shortened into the past" {
  with_server(() => {
    site = furnish()
    auction = overlong_auction(site)
    wait_until("17:00:00")
    expect bad_field_of(shorten(site.chief, auction, at("16:30:00"))) == "400 ends_at"
  })
}

test "when two technicians shorten a repair, the earlier end stands" {
  with_server(() => {
    site = furnish()
    auction = overlong_auction(site)
    earlier = each(0, 1)
    statuses = simulate(only: [], () => tasks.map_index(2, i => {
      shorten(site.chief, auction, at(if i == earlier { "17:00:00" } else { "18:00:00" })).status()
    }))

    expect statuses[earlier] == 200 and statuses[1 - earlier] is 200 | 400
    expect site.ann.get(auction).text_at("ends_at") == "2027-03-01T17:00:00.000Z"
  })
}

test "whatever fails, an acknowledged shortening is kept, and the payment fits the end that's shown" {
  set_time_limit(120s)
  with_server(() => {
    site = furnish()
    (chief, auction) = (site.chief, site.east_auction(:covered))
    wait_until("15:59:00")
    expect extend(chief, auction, at("16:01:00")).status() == 200
    reply = simulate(() => shorten(chief, auction, at("16:00:00")))

    wait(2m)
    was_saved = site.ann.get(auction).text_at("ends_at") == "2027-03-01T16:00:00.000Z"
    if reply.end is :status(200) { expect was_saved }
    expect settle_with(chief, auction, [70]) == if was_saved { "480.00" } else { "482.00" }
  })
}

// ## Either way

// Checks that this refusal comes first, whether or not the new end is valid.
fn expect_fixed_end(chief: TestClient, auction: Str, refusal: Str) {
  before = chief.get(auction).body
  expect refusal_of(extend(chief, auction, at("18:00:00"))) == refusal
  expect refusal_of(extend(chief, auction, at("08:00:00"))) == refusal
  expect refusal_of(chief.post("{auction}/extend", ends_past_9999)) == refusal
  expect refusal_of(shorten(chief, auction, at("16:00:00"))) == refusal
  expect chief.get(auction).body == before
}

test "a repair can't be extended or shortened once it has readings, or is settled" {
  with_server(() => {
    site = furnish()
    (chief, auction) = (site.chief, site.east_auction(:covered))
    wait_until("16:05:00")
    expect put_readings(chief, auction, "a1", [70]).status() == 204
    expect_fixed_end(chief, auction, "409 has_readings")
    expect award_lines(site.ann, auction, ["provisional_payment.amount"]) == ["480.00"]
    expect chief.post("{auction}/settle", "").status() == 200
    expect_fixed_end(chief, auction, "409 settled")
  })
}

test "a canceled or missed auction can't be extended or shortened" {
  with_server(() => {
    site = furnish()
    canceled = site.east_auction(:covered)
    expect site.chief.post("{canceled}/cancel", "").status() == 200
    expect_fixed_end(site.chief, canceled, "409 canceled")

    missed = site.east_auction(:covered)
    stay_down_for(4h)
    expect_fixed_end(site.chief, missed, "409 missed")
  })
}

type Hour = Int where 15 <= it <= 23
data EndStep { is_shorter: Bool, hour: Hour, waits_an_hour: Bool }

test "an end moves either way, to any future time from the posted end on, and sets the payment" (
  steps: [EndStep; 8],
) {
  set_time_limit(120s)
  with_server(() => {
    site = furnish()
    (chief, auction) = (site.chief, site.east_auction(:covered))
    var now = 14, end = 16
    wait_until("{now}:00:00")
    for step in steps {
      if step.waits_an_hour {
        now += 1
        wait_until("{now}:00:00")
      }

      wanted = at("{step.hour}:00:00")
      reply = if step.is_shorter {
        shorten(chief, auction, wanted)
      } else {
        extend(chief, auction, wanted)
      }

      goes_that_way = if step.is_shorter { step.hour < end } else { step.hour > end }
      if goes_that_way and step.hour > now and step.hour >= 16 {
        expect reply.status() == 200
        end = step.hour
      } else {
        expect bad_field_of(reply) == "400 ends_at"
      }

      expect site.ann.get(auction).text_at("ends_at") == "2027-03-01T{end}:00:00.000Z"
    }

    wait_until("23:00:00")
    expect settle_with(chief, auction, [70]) == "{30 * 4 * (end - 12)}.00"
  })
}
