// Takes the largest allowed auction through the built server, with a kill at the end: 2,000 meters
// in rooms of their own, 1,000 limits, the longest names, and five rounds, of which the first and
// the last have 20,000 blocks. Its repair is extended once it has ended, and then shortened.
// It runs in an empty folder, with the program's path in PROGRAM, and its address in URL.
import exec
import json { Json }
import settings
import tasks
import web

const meter_count = 2_000
const limit_count = 1_000
const password = "a long password"

// This leaves a slow machine time to send the offers.
const open_for = 15s

data Limit is Json { zone: Text, max_kw: Int }
data Block is Json { kw: Int, price: Int }

// Starts the server, and waits until it says that it's ready.
fn start() -> exec.Child {
  program = settings.program("PROGRAM") else panic("PROGRAM isn't set")
  options = exec.Start {
    output: :pipe,
    overrides: exec.any_environment(),
    env: [
      exec.Variable { name: "ADMIN_NAME", value: "chief" },
      exec.Variable { name: "ADMIN_PASSWORD", value: password },
    ],
  }

  :started(server) = exec.start(program, options) else panic("the server didn't start")
  if Exec.stream(server, :output)?.next() is none { panic("the server didn't start") }
  server
}

fn enter(path: Url, name: Str) -> (Text, web.Client) {
  url = settings.url("URL") else panic("URL isn't set")
  guest = web.Client { site: web.site(url) }
  login = json.object().put("name", name).put("password", password).finish()
  member = guest.post_json<Member>(path, login)
  (
    member.id,
    web.Client { site: web.site(url), auth: web.bearer_from_secret(copy member.token, url) },
  )
}

data Member is Json { id: Text, token: Text }
data Auction is Json { id: Text, open_round: Int?, unmet_limits: List<json.RawJson> = [] }
data Statement is Json { awards: List<json.RawJson>, total_amount: F64 }

fn put(client: web.Client, path: Url, body: json.Whole) {
  _ = client.request(path, web.Request { method: "PUT", body: :json(body) })
}

fn name_of(i: Int) -> Text { i.zero_pad(40) }

fn put_meters(chief: web.Client, tenant_id: Str, normal_kw: Int) {
  _ = tasks.map_index(meter_count, 32, i => {
    meter = json.object().put("tenant", tenant_id).put("room", name_of(i)).put("row", name_of(i))
    put(chief, "/meters/{name_of(i)}", meter.put("normal_kw", normal_kw).finish())
  })
}

fn limits(row_kw: Int) -> List<Limit> {
  rows = List.filled_by(limit_count - 1, i => {
    Limit { zone: "building/{name_of(i)}/{name_of(i)}", max_kw: row_kw }
  })

  rows + [Limit { zone: "building", max_kw: 0 }]
}

fn post_auction(chief: web.Client, closes_at: Moment, starts_at: Moment) -> Text {
  body = json.object()
    .put("title", "Every chiller")
    .put("max_price", 10)
    .put("limits", limits(5))
    .put("closes_at", closes_at)
    .put("starts_at", starts_at)
    .put("ends_at", starts_at + 900ms)
  chief.post_json<Auction>("/auctions", body.finish()).id
}

fn open_round(chief: web.Client, id: Str, closes_at: Moment, row_kw: Int) {
  body =
    json.object().put("closes_at", closes_at).put("max_price", 10).put("limits", limits(row_kw))
  _ = chief.post_json<Auction>("/auctions/{id}/rounds", body.finish())
}

fn put_offers(tenant: web.Client, id: Str, closes_at: Moment, block_kw: Int) {
  blocks = List.filled_by(10, i => Block { kw: block_kw, price: i + 1 })
  _ = tasks.map_index(meter_count, 32, i => {
    put(tenant, "/auctions/{id}/offers/{name_of(i)}", json.object().put("blocks", blocks).finish())
  })

  Log.line("the offers were in with {closes_at - Clock.now()} to spare")
}

fn await_closing(chief: web.Client, id: Str, closes_at: Moment) {
  _ = Timer.sleep(closes_at - Clock.now())
  while chief.get_json<Auction>("/auctions/{id}").open_round is not none {
    if Clock.now() > closes_at + 20s { panic("the round didn't close") }
    _ = Timer.sleep(100ms)
  }

  Log.line("closing took {Clock.now() - closes_at}")
}

fn main() {
  var server = start()
  (_, chief) = enter("/login", "chief")
  (tenant_id, tenant) = enter("/join", "ann")
  put_meters(chief, tenant_id, 100)

  closes_at = Clock.now() + open_for
  starts_at = closes_at + 2 * open_for
  id = post_auction(chief, closes_at, starts_at)
  put_offers(tenant, id, closes_at, 6)
  await_closing(chief, id, closes_at)

  for row_kw in [4, 3, 2] {
    soon = Clock.now() + 1s
    open_round(chief, id, soon, row_kw)
    await_closing(chief, id, soon)
  }

  open_round(chief, id, starts_at, 1)
  put_offers(tenant, id, starts_at, 4)
  await_closing(chief, id, starts_at)
  if not chief.get_json<Auction>("/auctions/{id}").unmet_limits.is_empty() {
    panic("a limit isn't met")
  }

  _ = tenant.get("/meters")
  _ = tenant.get("/auctions/{id}/meters")
  _ = tenant.get("/auctions/{id}/offers")

  // The repair has ended, so extending it has to check every meter against all the limits.
  _ = Timer.sleep(1s)
  lengths = (Clock.now() + 3s - starts_at).ms().ceil_div(900)
  ends_at = starts_at + 900ms * lengths
  _ = chief.post_json<Auction>(
    "/auctions/{id}/extend",
    json.object().put("ends_at", starts_at + 31 * 24h).finish(),
  )
  _ = chief.post_json<Auction>(
    "/auctions/{id}/shorten",
    json.object().put("ends_at", ends_at).finish(),
  )

  _ = Timer.sleep(ends_at + 100ms - Clock.now())
  readings = json.object().put("kw", List.filled(3_000, 0)).finish()
  _ = tasks.map_index(
    meter_count,
    32,
    i => put(chief, "/auctions/{id}/readings/{name_of(i)}", readings),
  )
  _ = chief.post("/auctions/{id}/settle", :empty)

  _ = exec.stop(server, :kill, 0s)
  server = start()

  // Each meter cut 100 kW for `lengths` times 0.9 s, at 10.00 for a kilowatt-hour.
  statement = tenant.get_json<Statement>("/auctions/{id}/awards")
  if statement.awards.size != meter_count or statement.total_amount != 500.0 * F64(lengths) {
    panic("the payments are wrong")
  }

  // Each of these handovers has to be checked against all the limits.
  _ = post_auction(chief, Clock.now() + 1h, Clock.now() + 2h)
  put_meters(chief, enter("/join", "bo").0, 100)

  if exec.stop(server, :term, 10s) is not :exited(0) { panic("the server didn't stop cleanly") }
}
