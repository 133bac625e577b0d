// Helpers for the tests in scenes/ and main.tests, which run the real server on a simulated
// network, disk and clock. A helper that only one subject needs is in that subject's file.
import json
import time
import server/scenarios { Reply, TestClient, anonymous, as_user, kill, start, wait }
import ./main
import ./units { Kw, Money }

// ## The server and its clock

pub const admin_settings: List<Text> = ["ADMIN_NAME=chief", "ADMIN_PASSWORD=chief password"]

pub fn with_server(scene: fn()) { scenarios.run(main.main, settings: admin_settings, scene) }

// A time on the day that a scene starts, which is just after "09:00:00".
pub fn at(clock: Str) -> Moment {
  time.parse("2027-03-01T{clock}Z") else panic("that's a time")
}

// The last second lets the server close what came due.
pub fn wait_until(clock: Str) { wait(at(clock) + 1s - Clock.now()) }

// The last second lets the server close what came due.
pub fn stay_down_for(outage: Duration) {
  kill()
  wait(outage)
  start([])
  wait(1s)
}

// ## Requests

pub data Person { id: Text, client: TestClient }

pub fn sign_up(name: Str) -> Person { enter("/join", name) }

pub fn log_in(name: Str) -> TestClient { enter("/login", name).client }

fn enter(path: Str, name: Str) -> Person {
  reply = anonymous().post(path, "name={name}&password={name}+password", :form)
  Person { id: reply.text_at("id"), client: as_user(name).with_login(reply) }
}

pub fn put_meter(
  by: TestClient,
  name: Str,
  tenant: Str,
  room: Str,
  row: Str,
  normal_kw: Kw,
) -> Reply {
  body = json.object().put("tenant", tenant).put("room", room).put("row", row)
  by.put("/meters/{name}", body.put("normal_kw", normal_kw).finish())
}

pub data Limit is json.Json { zone: Text, max_kw: Kw }

// These need 10 kW from east/1, 15 from the east room and 30 from the building.
pub const nested_limits: List<(Text, Int)> = [
  ("building/east/1", 90),
  ("building/east", 185),
  ("building", 270),
]

// The times are counted from now.
pub fn post_auction(
  by: TestClient,
  limits: [(Text, Int)] = nested_limits,
  closes: Duration = 1h,
  starts: Duration = 2h,
  ends: Duration = 5h,
  now: Moment? = none,
  max_price: Money = 50,
) -> Reply {
  from = now else Clock.now()
  body = json.object()
    .put("title", "Chiller 2")
    .put("max_price", max_price)
    .put("closes_at", from + closes)
    .put("starts_at", from + starts)
    .put("ends_at", from + ends)
    .put("limits", limits.map(((zone, max_kw)) => Limit { zone, max_kw: Kw(max_kw) }))
  by.post("/auctions", body.finish())
}

// Each time is on the last day of the year 9999, at its own offset from UTC.
pub fn post_on_last_day(by: TestClient, closes: Str, starts: Str, ends: Str) -> Reply {
  body = json.object()
    .put("title", "Later")
    .put("closes_at", "9999-12-31T{closes}")
    .put("starts_at", "9999-12-31T{starts}")
    .put("ends_at", "9999-12-31T{ends}")
    .put("max_price", 50)
    .put("limits", [Limit { zone: "building", max_kw: 0 }])
  by.post("/auctions", body.finish())
}

pub fn post_round(by: TestClient, auction: Str, closes: Str, limits: [(Text, Kw)] = []) -> Reply {
  var body = json.object().put("closes_at", at(closes)).put("max_price", 20)
  if not limits.is_empty() {
    body = body.put("limits", limits.map(((zone, max_kw)) => Limit { zone, max_kw }))
  }

  by.post("{auction}/rounds", body.finish())
}

pub fn extend(by: TestClient, auction: Str, ends_at: Moment) -> Reply {
  by.post("{auction}/extend", json.object().put("ends_at", ends_at).finish())
}

pub fn shorten(by: TestClient, auction: Str, ends_at: Moment) -> Reply {
  by.post("{auction}/shorten", json.object().put("ends_at", ends_at).finish())
}

data Block is json.Json { kw: Kw, price: Money }

pub fn offer(by: TestClient, auction: Str, meter: Str, blocks: [(Kw, Money)]) -> Reply {
  body = json.object().put("blocks", blocks.map(((kw, price)) => Block { kw, price }))
  by.put("{auction}/offers/{meter}", body.finish())
}

pub fn put_readings(by: TestClient, auction: Str, meter: Str, kw: List<Kw>) -> Reply {
  by.put("{auction}/readings/{meter}", json.object().put("kw", kw).finish())
}

// Enters a1's readings and settles. Returns the total that's paid.
pub fn settle_with(chief: TestClient, auction: Str, kw: List<Kw>) -> Text {
  expect put_readings(chief, auction, "a1", kw).status() == 204
  chief.post("{auction}/settle", "").json_at("total_amount")
}

// ## Replies

// The path of the auction that was just posted.
pub fn path_of(posted: Reply) -> Text { "/auctions/{posted.text_at("id")}" }

// The status and the error's code, as in "409 overlap". The message has to contain `naming`, which
// may be an auction's path.
pub fn refusal_of(reply: Reply, naming: Str = "") -> Text {
  expect reply.text_at("message").contains(naming.trim_prefix("/auctions/"))
  "{reply.status()} {reply.text_at("error")}"
}

// The status and the field that's blamed, as in "400 ends_at".
pub fn bad_field_of(reply: Reply) -> Text { "{reply.status()} {reply.text_at("field")}" }

// How an open auction should look once it's canceled or missed.
pub fn as_void(open: Reply, status: Str) -> Text {
  open.body.replace(`"open"`, json.quote(status)).replace(`"open_round":1`, `"open_round":null`)
}

// Returns a line for each award that the client can see, with those of its fields.
pub fn award_lines(
  by: TestClient,
  auction: Str,
  fields: [Text] = ["meter", "cut_kw", "rate"],
) -> List<Text> {
  reply = by.get("{auction}/awards")
  List.filled_by(reply.int_at("awards.size"), i => {
    fields.map(field => reply.json_at("awards.{i}.{field}").replace(`"`, "")).join(" ")
  })
}

// ## Buildings

pub data Building { chief: TestClient, ann: TestClient, bo: TestClient, ann_id: Text, bo_id: Text }

// Ann has a1 in east/1, which normally draws 100 kW. Bo has only signed up.
pub fn furnish_for_ann() -> Building {
  (chief, ann, bo) = (log_in("chief"), sign_up("ann"), sign_up("bo"))
  expect put_meter(chief, "a1", ann.id, "east", "1", 100).status() == 200
  Building { chief, ann: ann.client, bo: bo.client, ann_id: ann.id, bo_id: bo.id }
}

// Each meter normally draws 100 kW. Ann has a1 in east/1, and Bo has b1 in east/2 and b2 in west/1.
pub fn furnish() -> Building {
  site = furnish_for_ann()
  expect put_meter(site.chief, "b1", site.bo_id, "east", "2", 100).status() == 200
  expect put_meter(site.chief, "b2", site.bo_id, "west", "1", 100).status() == 200
  site
}

// ## An auction with nested limits, in which every meter wins

// Returns the new auction's path. It closes in an hour, and its cuts last from hour 2 to hour 5.
pub fn open_auction(by: TestClient) -> Text { path_of(post_auction(by)) }

// At closing, a1 gets 10 kW at 9.00, b1 gets 5 kW at 2.00, and b2 gets 15 kW at 1.00.
pub fn Building.auction_with_offers(self) -> Text {
  auction = open_auction(@chief)
  expect offer(@ann, auction, "a1", [(4, 0.5), (20, 9)]).status() == 200
  expect offer(@bo, auction, "b1", [(50, 2)]).status() == 200
  expect offer(@bo, auction, "b2", [(50, 1)]).status() == 200
  auction
}

pub type Stage = open | closed | canceled | measured | settled

// Takes an open auction to that stage. Each of `furnish`'s meters has to win an award.
pub fn Building.advance(self, auction: Str, stage: Stage) {
  if stage is :open { return }
  wait(1h)
  expect award_lines(@chief, auction, ["meter"]) == ["a1", "b1", "b2"]
  if stage is :canceled { expect @chief.post("{auction}/cancel", "").status() == 200 }
  wait(1h)  // The cuts start, so nobody can cancel it now.
  if stage is :closed | :canceled { return }

  wait(3h)
  for meter in ["a1", "b1", "b2"] {
    expect put_readings(@chief, auction, meter, [80]).status() == 204
  }

  if stage is :settled { expect @chief.post("{auction}/settle", "").status() == 200 }
}

// ## An auction for a repair at noon

// Round 1 closes at 10:00 with a max_price of 10, and the repair runs from 12:00 to 16:00.
pub fn noon_auction(chief: TestClient, limits: [(Text, Int)]) -> Text {
  path_of(post_auction(chief, limits, 1h, 3h, 7h, at("09:00:00"), 10))
}

// The east room's limit and Ann's offer. Either way, she wins 30 kW at 4.00.
pub table East | max_kw: Int | offered_kw: Kw {
  covered      | 170         | 40
  short        | 150         | 30
}

// A noon auction that limits the east room, where only Ann has made an offer.
pub fn Building.east_auction(self, east: East) -> Text {
  auction = noon_auction(@chief, [("building/east", east.max_kw)])
  expect offer(@ann, auction, "a1", [(east.offered_kw, 4)]).status() == 200
  auction
}

// The short auction's `unmet_limits` after round 1.
pub const east_misses_20 = `[{"zone":"building/east","missing_kw":20.000}]`

// The short auction just after 10:00, with a second round that closes at 11:00.
pub fn Building.in_second_round(self) -> Text {
  auction = @east_auction(:short)
  wait_until("10:00:00")
  expect post_round(@chief, auction, "11:00:00").status() == 201
  auction
}
