// Takes the largest allowed auction through the built server, with a kill at the end: 2,000 meters
// in rooms of their own, 1,000 limits, the longest names, and five rounds, of which the first and
// the last have 20,000 blocks. Its repair is extended once it has ended, and then shortened.
import exec
import json { Json }
import tasks
import web
import ./served { Auction, Layout, Limit, await_closing, enter, put }

const layout = Layout.largest
const limit_count = 1_000

// This leaves a slow machine time to send the offers.
const open_for = 15s

data Statement is Json { awards: List<json.RawJson>, total_amount: F64 }

fn limits(row_kw: Int) -> List<Limit> {
  rows = List.filled_by(limit_count - 1, i => {
    Limit { zone: "building/{layout.name_of(i)}/{layout.name_of(i)}", max_kw: row_kw }
  })

  rows + [Limit { zone: "building", max_kw: 0 }]
}

fn post_auction(chief: web.Client, closes_at: Moment, starts_at: Moment) -> Text {
  body = json.object()
    .put("title", "Every chiller")
    .put("max_price", 10)
    .put("limits", limits(5))
    .put("closes_at", closes_at)
    .put("starts_at", starts_at)
    .put("ends_at", starts_at + 900ms)
  chief.post_json<Auction>("/auctions", body.finish()).id
}

fn open_round(chief: web.Client, id: Str, closes_at: Moment, row_kw: Int) {
  body =
    json.object().put("closes_at", closes_at).put("max_price", 10).put("limits", limits(row_kw))
  _ = chief.post_json<Auction>("/auctions/{id}/rounds", body.finish())
}

fn main() {
  var server = served.start()
  (_, chief) = enter("/login", "chief")
  (tenant_id, tenant) = enter("/join", "ann")
  layout.put_meters(chief, tenant_id)

  closes_at = Clock.now() + open_for
  starts_at = closes_at + 2 * open_for
  id = post_auction(chief, closes_at, starts_at)
  layout.put_offers(tenant, id, closes_at, 6)
  await_closing(chief, id, closes_at)

  for row_kw in [4, 3, 2] {
    soon = Clock.now() + 1s
    open_round(chief, id, soon, row_kw)
    await_closing(chief, id, soon)
  }

  open_round(chief, id, starts_at, 1)
  layout.put_offers(tenant, id, starts_at, 4)
  await_closing(chief, id, starts_at)
  if not chief.get_json<Auction>("/auctions/{id}").unmet_limits.is_empty() {
    panic("a limit isn't met")
  }

  _ = tenant.get("/meters")
  _ = tenant.get("/auctions/{id}/meters")
  _ = tenant.get("/auctions/{id}/offers")

  // The repair has ended, so extending it has to check every meter against all the limits.
  _ = Timer.sleep(1s)
  lengths = (Clock.now() + 3s - starts_at).ms().ceil_div(900)
  ends_at = starts_at + 900ms * lengths
  _ = chief.post_json<Auction>(
    "/auctions/{id}/extend",
    json.object().put("ends_at", starts_at + 31 * 24h).finish(),
  )
  _ = chief.post_json<Auction>(
    "/auctions/{id}/shorten",
    json.object().put("ends_at", ends_at).finish(),
  )

  _ = Timer.sleep(ends_at + 100ms - Clock.now())
  readings = json.object().put("kw", List.filled(3_000, 0)).finish()
  _ = tasks.map_index(
    layout.meter_count,
    32,
    i => put(chief, "/auctions/{id}/readings/{layout.name_of(i)}", readings),
  )
  _ = chief.post("/auctions/{id}/settle", :empty)

  _ = exec.stop(server, :kill, 0s)
  server = served.start()

  // Each meter cut 100 kW for `lengths` times 0.9 s, at 10.00 for a kilowatt-hour.
  statement = tenant.get_json<Statement>("/auctions/{id}/awards")
  if statement.awards.size != layout.meter_count or statement.total_amount != 500.0 * F64(lengths) {
    panic("the payments are wrong")
  }

  // Each of these handovers has to be checked against all the limits.
  _ = post_auction(chief, Clock.now() + 1h, Clock.now() + 2h)
  layout.put_meters(chief, enter("/join", "bo").0)

  served.stop(server)
}
