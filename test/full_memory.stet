// Fills the built server's memory with auctions of 2,000 meters. Any that it takes has to close.
import json { Json }
import web
import ./served { Auction, Layout, Limit, await_closing, enter, meter_count, open_for }

data Bidding { id: Text, closes_at: Moment }
data Award { cut_kw: F64, rate: F64 }
data Statement is Json { awards: List<Award> }

// Returns none if the server is too full, and checks that `shown_at` then hasn't changed.
fn post_unless_full(chief: web.Client, path: Url, body: json.Whole, shown_at: Url) -> Auction? {
  before = chief.get_json<json.Tree>(shown_at)
  chief.post_json<Auction>(path, body) catch e {
    if e.code != "507" { fail e }
    if chief.get_json<json.Tree>(shown_at) != before { panic("a 507 saved something") }
    return none
  }
}

// Each `number` has an hour of its own for its repair.
fn post_auction(chief: web.Client, number: Int, closes_in: Duration = open_for) -> Bidding? {
  closes_at = Clock.now() + closes_in
  starts_at = closes_at + 1h * (number + 1)
  body = json.object()
    .put("title", "Chiller 2")
    .put("max_price", 50)
    .put("limits", [Limit { zone: "building", max_kw: 180_000 }])
    .put("closes_at", closes_at)
    .put("starts_at", starts_at)
    .put("ends_at", starts_at + 30m)
  posted = try post_unless_full(chief, "/auctions", body.finish(), "/auctions?limit=1")
  Bidding { id: posted.id, closes_at }
}

// Posts auctions until one is refused, or there are 361. Returns the last, and cancels the others.
fn fill(chief: web.Client) -> Bidding {
  var last = post_auction(chief, 0) else panic("an empty server took no auction")
  for number in 1..=360 {
    next = post_auction(chief, number) else {
      if number <= 150 { panic("only {number} auctions were taken") }
      break
    }

    _ = chief.post("/auctions/{last.id}/cancel", :empty)
    last = next
  }

  last
}

fn check_closes(chief: web.Client, bidding: Bidding) {
  await_closing(chief, bidding.id, bidding.closes_at, 10s)
  awards = chief.get_json<Statement>("/auctions/{bidding.id}/awards").awards
  if awards != List.filled(meter_count, Award { cut_kw: 10.0, rate: 1.0 }) {
    panic("the awards are wrong")
  }
}

fn main() {
  server = served.start("128M")
  (_, chief) = enter("/login", "chief")
  (tenant_id, tenant) = enter("/join", "ann")
  Layout.usual.put_meters(chief, tenant_id)
  last = fill(chief)
  Layout.usual.put_offers(tenant, last.id, last.closes_at, 10)
  check_closes(chief, last)
  served.stop(server)
}
