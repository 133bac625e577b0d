// Closing a round, on time or late.
import tasks
import server/scenarios { anonymous, kill, set_disk_fault, start, wait }
import ../scenes {
  Building, as_void, at, award_lines, east_misses_20, furnish, offer, open_auction, path_of,
  post_auction, put_meter, put_readings, refusal_of, settle_with, sign_up, stay_down_for,
  wait_until, with_server,
}

with scenarios

const usual_awards: List<Text> = ["a1 10.000 9.00", "b1 5.000 2.00", "b2 15.000 1.00"]

test "closing awards the cheapest cuts that meet the nested limits, and prices each zone" {
  with_server(() => {
    site = furnish()
    auction = site.auction_with_offers()
    wait(59m)
    expect award_lines(site.chief, auction).is_empty()
    wait(1m)
    expect award_lines(site.chief, auction) == usual_awards
    expect award_lines(site.ann, auction) == ["a1 10.000 9.00"]
    expect site.ann.get("{auction}/awards").json_at("awards.0.parts")
      == `[{"round":1,"cut_kw":10.000,"rate":9.00}]`

    closed = site.ann.get(auction)
    expect closed.text_at("status") == "closed" and closed.json_at("unmet_limits") == "[]"
    expect List.filled_by(6, i => closed.json_at("zones.{i}.price"))
      == ["1.00", "2.00", "9.00", "2.00", "1.00", "1.00"]
    expect not closed.contains("cut_kw")
    expect site.chief.get(auction).json_at("zones.0.cut_kw") == "30.000"
  })
}

test "each limit that can't be met is named, with the kilowatts that are missing" {
  with_server(() => {
    Building { chief, ann, bo, .. } = furnish()
    auction = open_auction(chief)
    expect offer(ann, auction, "a1", [(7.25, 3)]).status() == 200
    expect offer(bo, auction, "b2", [(100, 1)]).status() == 200
    wait(1h)
    expect chief.get(auction).json_at("unmet_limits")
      == `[{"zone":"building/east","missing_kw":7.750},{"zone":"building/east/1","missing_kw":2.750}]`
    expect award_lines(chief, auction) == ["a1 7.250 3.00", "b2 22.750 1.00"]
  })
}

test "one watt at max_price lifts a short zone's rates to it" {
  with_server(() => {
    Building { chief, ann, .. } = furnish()
    auction = path_of(post_auction(chief, [("building/east", 150)]))
    expect offer(ann, auction, "a1", [(40, 4), (0.001, 50)]).status() == 200
    wait(1h)
    expect award_lines(ann, auction) == ["a1 40.001 50.00"]
    expect ann.get(auction).json_at("unmet_limits")
      == `[{"zone":"building/east","missing_kw":9.999}]`
  })
}

test "a tie goes to the earlier offer, which keeps its place unless it's changed" {
  with_server(() => {
    Building { chief, ann, bo, .. } = furnish()
    auction = path_of(post_auction(chief, [("building", 290)]))
    is_changed = each(false, true)
    expect offer(bo, auction, "b1", [(10, 3)]).status() == 200
    expect offer(ann, auction, "a1", [(10, 3)]).status() == 200
    expect offer(bo, auction, "b1", [(if is_changed { 11 } else { 10 }, 3)]).status() == 200
    wait(1h)
    expect award_lines(chief, auction, ["meter"]) == [if is_changed { "a1" } else { "b1" }]
  })
}

test "an auction ignores meters that are moved or added, and offers to other auctions" {
  with_server(() => {
    site = furnish()
    auction = path_of(post_auction(site.chief, scenes.nested_limits[..2]))
    expect offer(site.ann, auction, "a1", [(20, 9)]).status() == 200
    expect offer(site.bo, auction, "b2", [(50, 1)]).status() == 200
    expect put_meter(site.chief, "b2", site.bo_id, "east", "1", 0).status() == 200
    expect put_meter(site.chief, "a2", site.ann_id, "east", "1", 0).status() == 200
    expect offer(site.ann, auction, "a2", [(50, 0)]).status() == 404

    later = path_of(post_auction(site.chief, starts: 5h, ends: 6h))
    expect offer(site.ann, later, "a1", [(50, 0)]).status() == 200
    wait(1h)
    expect award_lines(site.chief, auction) == ["a1 15.000 9.00"]
    expect award_lines(site.chief, later) == ["a1 15.000 0.00"]
  })
}

test "an offer that races with closing counts if it was acknowledged, and only then" {
  with_server(() => {
    Building { chief, ann, bo, .. } = furnish()
    now = Clock.now()
    auction = path_of(post_auction(chief, closes: 1s, now: now))
    wait(now + 1s - each(0ms, 5ms, 10ms, 20ms) - Clock.now())
    (tenants, names) = ([ann, bo, bo], ["a1", "b1", "b2"])
    statuses = simulate(only: [], () => {
      tasks.map_index(3, i => offer(tenants[i], auction, names[i], [(1, 1)]).status())
    })

    wait(1s)
    winners = award_lines(chief, auction, ["meter"])
    for i, name in names {
      expect statuses[i] == if winners.has(name) { 200 } else { 409 }
    }
  })
}

// This runs many times, with a crash, a power loss, a full disk or a failed sync at each write.
test "whatever fails, an acknowledged offer is kept, and closing awards it once" {
  set_time_limit(120s)
  with_server(() => {
    Building { chief, ann, bo, .. } = furnish()
    auction = path_of(post_auction(chief, closes: 3s))
    expect offer(bo, auction, "b1", [(50, 2)]).status() == 200
    reply = simulate(() => {
      sent = offer(ann, auction, "a1", [(10, 9)])
      wait(4s)
      sent
    })

    wait(2m)
    was_saved = ann.get("{auction}/offers").int_at("offers.size") == 1
    if reply.end is :status(200) { expect was_saved }
    expect award_lines(chief, auction).join(", ")
      == if was_saved { "a1 10.000 9.00, b1 20.000 2.00" } else { "b1 30.000 2.00" }
  })
}

// ## Closing late

test "an auction whose time came while the server was down closes when it starts" {
  with_server(() => {
    site = furnish()
    auction = site.auction_with_offers()
    kill()
    wait(90m)
    start([])
    expect refusal_of(offer(site.ann, auction, "a1", [(5, 1)])) == "409 not_open"
    wait(1s)
    expect award_lines(site.chief, auction) == usual_awards
  })
}

test "an auction is missed for good if the server is down until over a minute into the repair" {
  with_server(() => {
    site = furnish()
    (chief, auction) = (site.chief, site.east_auction(:covered))
    as_posted = as_void(chief.get(auction), "missed")
    wait(59m)

    // It's first back at 12:02, or after the repair.
    for outage in [each(123m, 7h), 5h] {
      stay_down_for(outage)
      expect site.ann.get("{auction}/awards").body == `{"status":"missed","awards":[]}`
      expect chief.get(auction).body == as_posted
      refusals = [
        chief.post("{auction}/cancel", ""),
        chief.post("{auction}/settle", ""),
        put_readings(chief, auction, "a1", [70]),
      ]

      for refusal in refusals { expect refusal_of(refusal) == "409 missed" }
    }
  })
}

test "a missed auction keeps its offers sealed, and frees its zones and its time" {
  with_server(() => {
    site = furnish()
    (chief, auction) = (site.chief, site.east_auction(:covered))
    wait(59m)
    stay_down_for(123m)
    expect site.ann.get("{auction}/offers").int_at("offers.size") == 1
    for other in [chief, site.bo] { expect other.get("{auction}/offers").body == `{"offers":[]}` }
    expect sign_up("cy").client.get("{auction}/offers").status() == 404
    expect refusal_of(offer(site.ann, auction, "a1", [(40, 5)])) == "409 not_open"
    expect put_meter(chief, "b3", site.bo_id, "east", "1", 5).status() == 200
    expect put_meter(chief, "a1", site.ann_id, "east", "1", 10).status() == 200
    expect post_auction(chief, [("building/east", 70)], 13m, 28m, 238m).status() == 201
  })
}

test "an auction still closes if the server is back within a minute of the repair's start" {
  with_server(() => {
    site = furnish()
    auction = site.east_auction(:covered)
    wait(59m)
    stay_down_for(121m + 30s)
    expect site.ann.get(auction).text_at("status") == "closed"
    expect award_lines(site.ann, auction) == ["a1 30.000 4.00"]
  })
}

test "an auction that has closed stands, however long the server is then down" {
  with_server(() => {
    site = furnish()
    auction = site.east_auction(:covered)
    wait(65m)
    stay_down_for(385m)
    expect award_lines(site.ann, auction) == ["a1 30.000 4.00"]
    expect settle_with(site.chief, auction, [70]) == "480.00"
  })
}

test "a later round alone is missed if the server is down until over a minute into the repair" {
  with_server(() => {
    site = furnish()
    (chief, auction) = (site.chief, site.in_second_round())
    expect offer(site.bo, auction, "b1", [(40, 15)]).status() == 200
    is_missed = each(true, false)
    stay_down_for(at(if is_missed { "12:02:00" } else { "12:00:30" }) - Clock.now())
    if not is_missed {
      expect award_lines(chief, auction) == ["a1 30.000 4.00", "b1 20.000 15.00"]
      return
    }

    shown = chief.get(auction)
    expect shown.text_at("rounds.1.status") == "missed"
      and shown.json_at("rounds.1.prices") == "null"
    expect shown.text_at("status") == "closed" and shown.json_at("open_round") == "null"
    expect shown.json_at("unmet_limits") == east_misses_20
    expect award_lines(chief, auction) == ["a1 30.000 4.00"]
    wait_until("16:00:00")
    expect settle_with(chief, auction, [70]) == "480.00"
  })
}

test "the health check fails while a round is over 30 seconds late, and names no auction" {
  with_server(() => {
    site = furnish()
    (auction, hour) = if each(false, true) {
      (site.in_second_round(), 11)
    } else {
      (site.east_auction(:covered), 10)
    }

    wait_until("{(hour - 1).zero_pad(2)}:59:00")
    set_disk_fault(:full)
    wait_until("{hour}:00:28")
    expect anonymous().get("/healthz").status() == 200
    for clock in ["{hour}:00:30", "{hour}:02:00"] {
      wait_until(clock)
      expect site.chief.get(auction).int_at("open_round") == hour - 9
      health = anonymous().get("/healthz")
      expect health.status() == 503 and not health.contains(auction.trim_prefix("/auctions/"))
    }

    set_disk_fault(:ok)
    wait(2m)
    expect site.chief.get(auction).text_at("rounds.{hour - 10}.status") == "closed"
    expect anonymous().get("/healthz").status() == 200
  })
}
