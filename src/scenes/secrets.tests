// What offers, neighbors and strangers keep hidden.
import server/scenarios { TestClient, anonymous }
import server/two_worlds
import ../scenes {
  Building, Stage, at, extend, furnish, offer, open_auction, path_of, post_auction, post_round,
  put_meter, put_readings, shorten, sign_up, stay_down_for, wait_until, with_server,
}

with scenarios

// This runs in two worlds, and Ann makes her offer in only one. Then the others try every route,
// and the test fails if they're sent anything different.
test "before closing, not even a technician can tell that Ann has made an offer" {
  set_time_limit(5m)
  two_worlds.run(with_server, worlds => {
    Building { chief, ann, bo, .. } = furnish()
    auction = open_auction(chief)
    expect offer(bo, auction, "b1", [(5, 2)]).status() == 200
    _ = worlds.secretly(
      owner: ann,
      outsiders: [bo, chief, anonymous()],
      () => offer(ann, auction, "a1", [(5, 1)]),
    )

    for outsider in [bo, chief] {
      _ = put_readings(outsider, auction, "a1", [90])
      _ = post_round(outsider, auction, "10:30:00")
      _ = outsider.post("{auction}/settle", "")
      _ = extend(outsider, auction, at("14:30:00"))
      _ = shorten(outsider, auction, at("14:15:00"))
    }

    // A new id mustn't count the offers that came before it.
    expect post_auction(chief, starts: 6h, ends: 7h).status() == 201
  })
}

// Sends each write that names the auction, since `two_worlds` can't make up those that are refused.
fn pry(outsiders: [TestClient], auction: Str, meter: Str) {
  for outsider in outsiders {
    _ = offer(outsider, auction, meter, [(104, 1)])
    _ = outsider.delete("{auction}/offers/{meter}")
    _ = put_readings(outsider, auction, meter, [90])
    _ = post_round(outsider, auction, "10:30:00")
    _ = outsider.post("{auction}/settle", "")
    _ = extend(outsider, auction, at("18:00:00"))
    _ = shorten(outsider, auction, at("17:00:00"))
    _ = outsider.post("{auction}/cancel", "")
  }
}

// Ann's offers differ in a block that's accepted and in one that isn't. Both come to the same award
// and the same prices, which are announced.
test "an offer stays sealed after closing, even from a technician" {
  set_time_limit(5m)
  stage = each(Stage.closed, Stage.canceled, Stage.settled)
  two_worlds.run(with_server, worlds => {
    site = furnish()
    auction = site.auction_with_offers()
    _ = worlds.secretly_either(
      owner: site.ann,
      outsiders: [site.bo, site.chief, anonymous()],
      () => offer(site.ann, auction, "a1", [(3, 0.25), (7, 9)]),
      () => offer(site.ann, auction, "a1", [(6, 1.5), (30, 9), (40, 31)]),
    )

    site.advance(auction, stage)
    pry([site.bo, site.chief], auction, "a1")
  })
}

test "nobody else can tell that a losing offer was ever made" {
  set_time_limit(5m)
  two_worlds.run(with_server, worlds => {
    site = furnish()
    expect put_meter(site.chief, "a2", site.ann_id, "west", "1", 0.5).status() == 200
    auction = site.auction_with_offers()
    _ = worlds.secretly(
      owner: site.ann,
      outsiders: [site.bo, site.chief, anonymous()],
      () => offer(site.ann, auction, "a2", [(0.5, 1.01)]),
    )

    site.advance(auction, :settled)
    pry([site.bo, site.chief], auction, "a2")
  })
}

test "nobody else can tell that an offer was made in a missed auction" {
  set_time_limit(5m)
  two_worlds.run(with_server, worlds => {
    Building { chief, ann, bo, .. } = furnish()
    auction = open_auction(chief)
    _ = worlds.secretly(
      owner: ann,
      outsiders: [bo, chief, anonymous()],
      () => offer(ann, auction, "a1", [(5, 1)]),
    )

    stay_down_for(3h)
    expect bo.get(auction).text_at("status") == "missed"
    pry([bo, chief], auction, "a1")
  })
}

// Both of Ann's offers come to 5 kW more for her, at Bo's price.
test "a later round's offer is sealed, while it's open and once it has closed" {
  set_time_limit(5m)
  is_closed = each(false, true)
  two_worlds.run(with_server, worlds => {
    site = furnish()
    auction = site.in_second_round()
    expect offer(site.bo, auction, "b1", [(40, 15)]).status() == 200
    _ = worlds.secretly_either(
      owner: site.ann,
      outsiders: [site.bo, site.chief, anonymous()],
      () => offer(site.ann, auction, "a1", [(5, 12)]),
      () => offer(site.ann, auction, "a1", [(2, 1), (3, 7), (50, 19)]),
    )

    if is_closed { wait_until("11:00:00") }
    worlds.also_get(["{auction}/offers?round=1", "{auction}/offers?round=2"])
    pry([site.bo, site.chief], auction, "a1")
  })
}

// Bo shares the row. Ann's offer covers the limit in both worlds, so his award and the missing
// kilowatts are the same. README.md's limits say what those can tell him.
test "a tenant can't see a neighbor's normal use, award or payment" {
  set_time_limit(5m)
  stage = each(Stage.open, Stage.closed, Stage.settled)
  two_worlds.run(with_server, worlds => {
    site = furnish()
    _ = worlds.secretly_either(
      owner: site.ann,
      outsiders: [site.bo, anonymous()],
      () => put_meter(site.chief, "a1", site.ann_id, "east", "2", 100),
      () => put_meter(site.chief, "a1", site.ann_id, "east", "2", 107),
    )

    auction = path_of(post_auction(site.chief, [("building", 270)]))
    expect offer(site.ann, auction, "a1", [(50, 9)]).status() == 200
    for meter in ["b1", "b2"] {
      expect offer(site.bo, auction, meter, [(5, 1)]).status() == 200
    }

    site.advance(auction, stage)
    pry([site.bo], auction, "a1")
  })
}

test "a tenant can't see a neighbor's readings or shortfall" {
  set_time_limit(5m)
  is_settled = each(false, true)
  two_worlds.run(with_server, worlds => {
    site = furnish()
    auction = site.auction_with_offers()
    site.advance(auction, :measured)
    _ = worlds.secretly_either(
      owner: site.ann,
      outsiders: [site.bo, anonymous()],
      () => put_readings(site.chief, auction, "a1", [90]),
      () => put_readings(site.chief, auction, "a1", [97, 120]),
    )

    if is_settled {
      expect site.chief.post("{auction}/settle", "").status() == 200
    }

    pry([site.bo], auction, "a1")
  })
}

test "someone with no meter can't tell that there's an auction" {
  set_time_limit(5m)
  two_worlds.run(with_server, worlds => {
    (chief, stranger) = (furnish().chief, sign_up("cy").client)
    posted =
      worlds.secretly(owner: chief, outsiders: [stranger, anonymous()], () => post_auction(chief))
    pry([stranger], path_of(posted), "a1")
    worlds.also_get(["/auctions?limit=1"])
  })
}
