// Fills the built server's memory with auctions. Any auction or round that it takes has to close on
// time, with every offer that it can have.
import json { Json }
import web
import ./served { Auction, Layout, Limit, await_closing, enter }

data Bidding { id: Text, closes_at: Moment }
data Award { cut_kw: F64, rate: F64 }
data Statement is Json { awards: List<Award> }

// Returns none if the server is too full, and checks that `shown_at` then hasn't changed.
fn post_unless_full(chief: web.Client, path: Url, body: json.Whole, shown_at: Url) -> Auction? {
  before = chief.get_json<json.Tree>(shown_at)
  chief.post_json<Auction>(path, body) catch e {
    if e.code != "507" { fail e }
    if chief.get_json<json.Tree>(shown_at) != before { panic("a 507 saved something") }
    return none
  }
}

// Each `number` has an hour of its own for its repair.
fn Filling.post_auction(self, chief: web.Client, number: Int, closes_in: Duration) -> Bidding? {
  closes_at = Clock.now() + closes_in
  starts_at = closes_at + 1h * (number + 1)
  body = json.object()
    .put("title", "Chiller 2")
    .put("max_price", 50)
    .put("limits", [Limit { zone: "building", max_kw: 90 * @layout.meter_count }])
    .put("closes_at", closes_at)
    .put("starts_at", starts_at)
    .put("ends_at", starts_at + 30m)
  posted = try post_unless_full(chief, "/auctions", body.finish(), "/auctions?limit=1")
  Bidding { id: posted.id, closes_at }
}

fn Filling.open_round(self, chief: web.Client, id: Str) -> Bidding? {
  closes_at = Clock.now() + @open_for
  body = json.object().put("closes_at", closes_at).put("max_price", 50).finish()
  _ = try post_unless_full(chief, "/auctions/{id}/rounds", body, "/auctions/{id}")
  Bidding { id, closes_at }
}

// A way to fill a server, which has to take at least `least` auctions. `open_for` leaves a slow
// machine time for the offers, of which 2,000 usually take half a second.
table Filling | memory: Str | layout: Layout | cancels: Bool | least: Int | open_for: Duration {
  past        | "128M"      | :usual         | true          | 151        | 5s
  largest     | "96M"       | :largest       | true          | 5          | 5s
  planned     | "64M"       | :usual         | false         | 2          | 10s
  small       | "40M"       | :small         | true          | 5          | 2s
}

// Posts auctions until one is refused, and returns those that are still open.
fn Filling.fill(self, chief: web.Client) -> List<Bidding> {
  var open = List<Bidding>(), taken = 0
  while @post_auction(chief, taken + 1, @open_for) is some(next) {
    if @cancels and open.pop() is some(last) {
      _ = chief.post("/auctions/{last.id}/cancel", :empty)
    }

    open.push(next)
    taken += 1
  }

  Log.line("{self}: {taken} auctions were taken")
  if taken < @least { panic("that's too few") }
  open
}

fn check_all_close(chief: web.Client, tenant: web.Client, layout: Layout, open: [Bidding]) {
  for it in open { layout.put_offers(tenant, it.id, it.closes_at, 10) }
  for it in open {
    await_closing(chief, it.id, it.closes_at, 10s)
    awards = chief.get_json<Statement>("/auctions/{it.id}/awards").awards
    if awards != List.filled(layout.meter_count, Award { cut_kw: 10.0, rate: 1.0 }) {
      panic("the awards are wrong")
    }
  }
}

fn main() {
  for filling in Filling.all {
    server = served.start(filling.memory, filling.name)
    (_, chief) = enter("/login", "chief")
    (tenant_id, tenant) = enter("/join", "ann")
    filling.layout.put_meters(chief, tenant_id)

    // This gets no offers, so it needs a second round once the server is full.
    short = filling.post_auction(chief, 0, 1s) else panic("an empty server took no auction")
    await_closing(chief, short.id, short.closes_at)

    check_all_close(chief, tenant, filling.layout, filling.fill(chief))
    if filling.open_round(chief, short.id) is some(round) {
      check_all_close(chief, tenant, filling.layout, [round])
    }

    served.stop(server)
  }
}
