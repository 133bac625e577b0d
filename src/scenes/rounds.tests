// Rounds after the first.
import json
import tasks
import server/scenarios { wait }
import ../scenes {
  Building, at, award_lines, bad_field_of, east_misses_20, furnish, noon_auction, offer, post_round,
  put_readings, refusal_of, stay_down_for, wait_until, with_server,
}
import ../units { Kw, Money }

with scenarios

test "a second round buys what's missing at its own price, and each part is paid at its rate" {
  with_server(() => {
    site = furnish()
    (chief, ann, auction) = (site.chief, site.ann, site.east_auction(:short))
    wait_until("10:00:00")
    opened = post_round(chief, auction, "11:30:00")
    expect opened.status() == 201 and opened.text_at("status") == "closed"
    expect opened.int_at("open_round") == 2 and opened.json_at("unmet_limits") == east_misses_20
    expect opened.json_at("rounds.1")
      == `{"round":2,"status":"open","closes_at":"2027-03-01T11:30:00.000Z","max_price":20.00,"prices":null}`
    expect opened.json_at("max_price") == "10.00"
    expect opened.text_at("closes_at") == "2027-03-01T10:00:00.000Z"
    expect ann.get("/auctions").int_at("auctions.0.open_round") == 2
    expect award_lines(ann, auction) == ["a1 30.000 4.00"]

    expect offer(ann, auction, "a1", [(5, 12)]).status() == 200
    expect offer(site.bo, auction, "b1", [(40, 15)]).status() == 200
    wait_until("11:30:00")
    if each(false, true) { stay_down_for(1s) }

    closed = chief.get(auction)
    expect closed.json_at("open_round") == "null" and closed.json_at("unmet_limits") == "[]"
    expect closed.json_at("zones.1.cut_kw") == "50.000"
      and closed.json_at("zones.1.price") == "4.00"
    expect List.filled_by(6, i => closed.json_at("rounds.1.prices.{i}.price"))
      == ["0.00", "15.00", "15.00", "15.00", "0.00", "0.00"]
    expect closed.json_at("rounds.0") == opened.json_at("rounds.0")
    expect award_lines(chief, auction, ["meter", "cut_kw", "max_kw", "rate", "parts"]) == [
      "a1 35.000 65.000 null "
        + `[{round:1,cut_kw:30.000,rate:4.00},{round:2,cut_kw:5.000,rate:15.00}]`,
      "b1 15.000 85.000 15.00 " + `[{round:2,cut_kw:15.000,rate:15.00}]`,
    ]

    wait_until("16:00:00")
    expect put_readings(chief, auction, "a1", [65, 68, 80, 100]).status() == 204
    expect put_readings(chief, auction, "b1", [85]).status() == 204
    expect chief.post("{auction}/settle", "").json_at("total_amount") == "1325.00"
    expect award_lines(chief, auction, ["payment"]) == [
      `{delivered_kw:21.750,shortfall_kw:13.250,amount:425.00}`,
      `{delivered_kw:15.000,shortfall_kw:0.000,amount:900.00}`,
    ]
    expect refusal_of(post_round(chief, auction, "17:00:00")) == "409 settled"
  })
}

test "a later round buys only in the zones that are still short" {
  with_server(() => {
    Building { chief, ann, bo, .. } = furnish()
    auction = noon_auction(chief, [("building/east/1", 70), ("building", 260)])
    expect offer(ann, auction, "a1", [(10, 4)]).status() == 200
    expect offer(bo, auction, "b2", [(50, 6)]).status() == 200
    wait_until("10:00:00")
    expect award_lines(chief, auction) == ["a1 10.000 6.00", "b2 30.000 6.00"]
    expect post_round(chief, auction, "11:00:00").json_at("unmet_limits")
      == `[{"zone":"building/east/1","missing_kw":20.000}]`

    expect offer(ann, auction, "a1", [(25, 9)]).status() == 200
    expect offer(bo, auction, "b2", [(10, 1)]).status() == 200
    wait_until("11:00:00")
    expect award_lines(chief, auction, ["parts"]) == [
      `[{round:1,cut_kw:10.000,rate:6.00},{round:2,cut_kw:20.000,rate:9.00}]`,
      `[{round:1,cut_kw:30.000,rate:6.00}]`,
    ]

    closed = chief.get(auction)
    expect closed.json_at("zones.0.cut_kw") == "60.000" and closed.json_at("unmet_limits") == "[]"
    expect refusal_of(post_round(chief, auction, "11:30:00")) == "409 nothing_missing"
    expect bad_field_of(post_round(chief, auction, "10:30:00")) == "400 closes_at"
  })
}

test "a round may lower a limit, at once and for good, but not raise or add one" {
  with_server(() => {
    Building { chief, ann, .. } = furnish()
    (east, closes) = ("building/east", "10:30:00")
    auction = noon_auction(chief, [(east, 170)])
    expect offer(ann, auction, "a1", [(60, 4)]).status() == 200
    wait_until("10:00:00")
    before = chief.get(auction).body
    expect refusal_of(post_round(chief, auction, closes)) == "409 nothing_missing"
    expect refusal_of(post_round(chief, auction, closes, [(east, 170)])) == "409 nothing_missing"
    expect bad_field_of(post_round(chief, auction, closes, [(east, 170.001)]))
      == "400 limits[0].max_kw"
    expect bad_field_of(post_round(chief, auction, closes, [("building/west", 1)]))
      == "400 limits[0].zone"
    expect bad_field_of(post_round(chief, auction, closes, [(east, 1), ("building/north", 1)]))
      == "400 limits[1].zone"
    expect bad_field_of(post_round(chief, auction, closes, [(east, 2), (east, 1)])) == "400 limits"
    expect chief.get(auction).body == before

    misses_10 = `[{"zone":"building/east","missing_kw":10.000}]`
    opened = post_round(chief, auction, closes, [(east, 160)])
    expect opened.status() == 201 and opened.json_at("unmet_limits") == misses_10
    expect opened.json_at("zones.1")
      == `{"zone":"building/east","max_kw":160.000,"price":4.00,"missing_kw":10.000,`
        + `"normal_kw":200.000,"needed_kw":40.000,"cut_kw":30.000}`
    expect refusal_of(post_round(chief, auction, closes, [(east, 999)])) == "409 round_open"
    wait_until(closes)
    expect ann.get(auction).json_at("unmet_limits") == misses_10

    expect bad_field_of(post_round(chief, auction, "11:00:00", [(east, 165)]))
      == "400 limits[0].max_kw"
    expect post_round(chief, auction, "11:00:00").int_at("open_round") == 3
    expect offer(ann, auction, "a1", [(15, 4)]).status() == 200
    wait_until("11:00:00")
    expect award_lines(ann, auction, ["cut_kw", "rate", "parts.0.round", "parts.1.round"])
      == ["40.000 4.00 1 3"]
  })
}

test "a round that's refused as not needed lowers no limit, and its limits may be empty" {
  with_server(() => {
    chief = furnish().chief
    auction = noon_auction(chief, [("building", 400)])
    wait_until("10:00:00")
    expect refusal_of(post_round(chief, auction, "11:00:00", [("building", 300)]))
      == "409 nothing_missing"
    expect chief.get(auction).json_at("zones.0.max_kw") == "400.000"
    for limits in ["[]", "null"] {
      body = `{"closes_at":"2027-03-01T11:00:00Z","max_price":0,"limits":` + limits + "}"
      expect refusal_of(chief.post("{auction}/rounds", body)) == "409 nothing_missing"
    }
  })
}

test "opening a round is refused for the first reason that applies" {
  with_server(() => {
    site = furnish()
    (chief, auction, late) = (site.chief, site.east_auction(:short), "12:00:01")
    expect refusal_of(post_round(chief, auction, late)) == "409 open"
    wait_until("10:00:00")
    expect post_round(site.ann, auction, "11:00:00").status() == 403
    expect post_round(chief, "/auctions/none", "11:00:00").status() == 404
    expect bad_field_of(post_round(chief, auction, late)) == "400 closes_at"
    expect bad_field_of(post_round(chief, auction, "10:00:00")) == "400 closes_at"
    expect bad_field_of(chief.post("{auction}/rounds", `{"closes_at":"2027-03-01T11:00:00Z"}`))
      == "400 max_price"

    for closes in ["10:10:00", "10:20:00", "10:30:00", "10:40:00"] {
      expect post_round(chief, auction, closes).status() == 201
      expect refusal_of(post_round(chief, auction, late)) == "409 round_open"
      expect refusal_of(chief.post("{auction}/settle", "")) == "409 round_open"
      expect refusal_of(put_readings(chief, auction, "a1", [70])) == "409 round_open"
      wait_until(closes)
    }

    expect refusal_of(chief.post("{auction}/settle", "")) == "409 not_ended"
    expect refusal_of(post_round(chief, auction, late)) == "409 too_many_rounds"
    wait(at("12:00:00") + 1ms - Clock.now())
    expect refusal_of(post_round(chief, auction, late)) == "409 started"
  })
}

test "when two technicians open a round, only one succeeds, and only its limit applies" {
  with_server(() => {
    site = furnish()
    auction = site.east_auction(:short)
    wait_until("10:00:00")
    statuses = simulate(only: [], () => tasks.map_index(2, i => {
      post_round(site.chief, auction, "11:00:00", [("building/east", Kw(140 + i))]).status()
    }))

    limit = site.chief.get(auction).json_at("zones.1.max_kw")
    expect "{statuses[0]} {statuses[1]} {limit}" is "201 409 140.000" | "409 201 141.000"
  })
}

test "whatever fails, a round opens with its limits or not at all, and adds its part once" {
  set_time_limit(120s)
  with_server(() => {
    site = furnish()
    (chief, auction) = (site.chief, site.east_auction(:short))
    wait_until("10:00:00")
    (opened, offered) = simulate(() => {
      round = post_round(chief, auction, "10:00:04", [("building/east", 145)])
      sent = offer(site.ann, auction, "a1", [(40, 9)])
      wait(4s)
      (round, sent)
    })

    wait(2m)
    shown = chief.get(auction)
    has_round = shown.int_at("rounds.size") == 2
    if opened.end is :status(201) { expect has_round }
    expect shown.json_at("zones.1.max_kw") == if has_round { "145.000" } else { "150.000" }
    has_offer = has_round and site.ann.get("{auction}/offers").int_at("offers.size") == 1
    if offered.end is :status(200) { expect has_offer }
    expect award_lines(chief, auction)
      == [if has_offer { "a1 55.000 null" } else { "a1 30.000 4.00" }]
  })
}

// ## Generated rounds

type SmallKw = Int where 0 <= it <= 60
type SmallPrice = Int where 0 <= it <= 2
data RoundPlan { lower_by: [SmallKw; 3], kw: [SmallKw; 3], prices: [SmallPrice; 3] }

data Won is json.Json { meter: Text, zone: Text, parts: List<WonPart> }
data WonPart { round: Int, cut_kw: Kw, rate: Money }
data WonList is json.Json { awards: List<Won> }

fn parts_of(meter: Str, awards: [Won]) -> List<WonPart> {
  awards.filter(it => it.meter == meter).flat_map(it => it.parts)
}

fn won_in(zone: Str, awards: [Won]) -> Kw {
  awards.filter(it => it.zone.starts_with(zone)).flat_map(it => it.parts).sum(it => it.cut_kw)
}

// This adds up the awards that tenants are shown, and calls none of the server's calculations.
test "over five rounds, parts are kept, fit their offers, and explain what's missing" (
  plans: [RoundPlan; 5],
) {
  set_time_limit(120s)
  with_server(() => {
    Building { chief, ann, bo, .. } = furnish()
    (names, tenants) = (["a1", "b1", "b2"], [ann, bo, bo])
    (zones, normal) = (["building", "building/east", "building/east/1"], [300, 200, 100])
    var limits = List.filled_by(3, i => normal[i] - plans[0].lower_by[i]), earlier = List<Won>()
    auction = noon_auction(chief, List.filled_by(3, i => (zones[i], limits[i])))
    var round = 0
    for step, plan in plans {
      closes = "10:{step}0:00"
      if step > 0 {
        wanted = List.filled_by(3, i => max(limits[i] - plan.lower_by[i], 0))
        reply =
          post_round(chief, auction, closes, List.filled_by(3, i => (zones[i], Kw(wanted[i]))))
        if every i in 0..3 { Kw(normal[i] - wanted[i]) <= won_in(zones[i], earlier) } {
          expect refusal_of(reply) == "409 nothing_missing"
          continue
        }

        expect reply.status() == 201
        limits = wanted
      }

      round += 1
      for i, name in names {
        is_valid = 0 < Kw(plan.kw[i]) <= 100 - parts_of(name, earlier).sum(it => it.cut_kw)
        expect offer(tenants[i], auction, name, [(Kw(plan.kw[i]), Money(plan.prices[i]))]).status()
          == if is_valid { 200 } else { 400 }
      }

      wait_until(closes)
      won = json.decode<WonList>(chief.get("{auction}/awards").body).awards
      for i, name in names {
        parts = parts_of(name, won)
        expect parts.filter(it => it.round != round) == parts_of(name, earlier)
        expect parts.sum(it => it.cut_kw) <= 100
        for new in parts.filter(it => it.round == round) {
          expect new.cut_kw <= Kw(plan.kw[i]) and new.rate >= Money(plan.prices[i])
        }
      }

      shown = chief.get(auction)
      for i, zone in zones {
        cut_kw = won_in(zone, won)
        expect shown.json_at("zones.{i}.cut_kw") == "{cut_kw}"
        expect shown.json_at("zones.{i}.missing_kw")
          == "{max(Kw(normal[i] - limits[i]) - cut_kw, 0)}"
      }

      // Whatever the round bought is in a zone that has nothing to spare.
      for award in won.filter(it => it.parts.last()?.round == round) {
        expect any i in 0..3 {
          award.zone.starts_with(zones[i]) and won_in(zones[i], won) <= Kw(normal[i] - limits[i])
        }
      }

      earlier = won
    }
  })
}
