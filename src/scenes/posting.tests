// Posting an auction, and what it then shows.
import tasks
import server/scenarios { kill, start, wait }
import ../scenes {
  Building, bad_field_of, furnish, furnish_for_ann, open_auction, path_of, post_auction,
  post_on_last_day, refusal_of, sign_up, with_server,
}

with scenarios

test "tenants see the limits, technicians see the loads too, and strangers see nothing" {
  with_server(() => {
    Building { chief, ann, .. } = furnish()
    auction = open_auction(chief)
    expect ann.get(auction).json_at("zones.1") == `{"zone":"building/east","max_kw":185.000}`
    expect chief.get(auction).json_at("zones.1")
      == `{"zone":"building/east","max_kw":185.000,"normal_kw":200.000,"needed_kw":15.000}`
    expect ann.get("/auctions").text_at("auctions.0.status") == "open"
    expect ann.get("{auction}/meters").int_at("meters.size") == 1

    stranger = sign_up("cy").client
    expect stranger.get(auction).status() == 404
    expect stranger.get("/auctions").int_at("auctions.size") == 0
  })
}

test "an auction has the terms that it was posted with" {
  with_server(() => {
    Building { chief, ann, .. } = furnish()
    terms = `"closes_at":"2030-01-01T01:00:00.000Z","starts_at":"2030-01-01T02:00:00.000Z",`
      + `"ends_at":"2030-01-01T03:00:00.000Z","max_price":7.50`
    body = `{"title":"Pump",` + terms + `,"limits":[{"zone":"building","max_kw":0}]}`
    shown = ann.get(path_of(chief.post("/auctions", body)))
    expect shown.text_at("title") == "Pump" and shown.body.contains(terms)
  })
}

test "an auction's first bidding is its round 1" {
  with_server(() => {
    site = furnish()
    (ann, auction) = (site.ann, site.auction_with_offers())
    open = ann.get(auction)
    expect open.json_at("rounds")
      == `[{"round":1,"status":"open","closes_at":`
        + open.json_at("closes_at")
        + `,"max_price":50.00,"prices":null}]`
    expect ann.get("/auctions").json_at("auctions.0.open_round") == "1"
    expect not ann.get("/auctions").contains("rounds")

    wait(1h)
    closed = ann.get(auction)
    expect closed.json_at("open_round") == "null" and closed.text_at("rounds.0.status") == "closed"
    expect closed.json_at("rounds.0.prices.2") == `{"zone":"building/east/1","price":9.00}`
    expect ann.get("/auctions").json_at("auctions.0.open_round") == "null"
    expect ann.get("{auction}/offers?round=1").int_at("offers.size") == 1
    for round in [-1, 0, 2] {
      expect ann.get("{auction}/offers?round={round}").status() == 404
    }
  })
}

test "an auction with bad times or limits is refused, and the field is named" {
  with_server(() => {
    chief = furnish().chief
    expect bad_field_of(post_auction(chief, closes: -1ms)) == "400 closes_at"
    expect bad_field_of(post_auction(chief, starts: 30m)) == "400 starts_at"
    expect bad_field_of(post_auction(chief, ends: 2h)) == "400 ends_at"
    expect bad_field_of(post_auction(chief, ends: 747h)) == "400 ends_at"
    expect bad_field_of(post_auction(chief, [])) == "400 limits"
    expect bad_field_of(post_auction(chief, [("building", 1), ("building", 2)])) == "400 limits"
    expect bad_field_of(post_auction(chief, [("east", 1)])) == "400 limits[0].zone"
    expect bad_field_of(post_auction(chief, [("building", 1), ("building/eats", 1)]))
      == "400 limits[1].zone"
    expect chief.get("/auctions").int_at("auctions.size") == 0
  })
}

test "a new auction needs a max_price, which may be 0" {
  with_server(() => {
    chief = furnish_for_ann().chief
    rest = `"title":"Pump","closes_at":"2030-01-01T01:00:00Z","starts_at":"2030-01-01T02:00:00Z",`
      + `"ends_at":"2030-01-01T03:00:00Z","limits":[{"zone":"building","max_kw":70}]}`
    for body in [`{` + rest, `{"max_price":null,` + rest] {
      expect bad_field_of(chief.post("/auctions", body)) == "400 max_price"
    }

    expect chief.post("/auctions", `{"max_price":0,` + rest).status() == 201
  })
}

test "auctions may follow one another but not overlap, and are listed newest first" {
  with_server(() => {
    (chief, now) = (furnish().chief, Clock.now())
    first = post_auction(chief, now: now).text_at("id")
    expect refusal_of(post_auction(chief, starts: 4h, ends: 6h, now: now)) == "409 overlap"
    expect refusal_of(post_auction(chief, starts: 1h, ends: 9h, now: now)) == "409 overlap"
    expect post_auction(chief, starts: 5h, ends: 6h, now: now).status() == 201
    expect post_auction(chief, starts: 1h, ends: 2h, now: now).status() == 201

    next = chief.get("/auctions?limit=2").text_at("next")
    expect chief.get("/auctions?from={next}").text_at("auctions.0.id") == first
  })
}

test "a time past the year 9999 in UTC is refused, and its field is named" {
  with_server(() => {
    chief = furnish_for_ann().chief
    far = each("23:00:00-05:00", "23:59:00-00:01", "23:59:59-23:00")
    refusals = [
      ("ends_at", post_on_last_day(chief, "00:00:00Z", "12:00:00Z", far)),
      ("starts_at", post_on_last_day(chief, "00:00:00Z", far, far)),
      ("closes_at", post_on_last_day(chief, far, "12:00:00Z", "13:00:00Z")),
      ("closes_at", post_on_last_day(chief, far, far, far)),
    ]

    for (field, refusal) in refusals { expect bad_field_of(refusal) == "400 {field}" }

    last = post_on_last_day(chief, "00:00:00Z", "12:00:00Z", "18:59:59.999999-05:00")
    expect last.text_at("ends_at") == "9999-12-31T23:59:59.999999Z"
  })
}

test "an auction thousands of years away survives a restart" {
  with_server(() => {
    chief = furnish().chief
    expect post_on_last_day(chief, "00:00:00Z", "12:00:00Z", "23:59:59Z").status() == 201
    kill()
    start([])
    expect chief.get("/auctions").text_at("auctions.0.status") == "open"
  })
}

test "when two technicians post for the same time, only one succeeds" {
  with_server(() => {
    chief = furnish().chief
    statuses = simulate(only: [], () => tasks.map_index(2, _ => post_auction(chief).status()))
    expect statuses.sorted() == [201, 409]
  })
}
