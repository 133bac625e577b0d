// What the scripts share. Each runs in an empty folder, with the built program's path in PROGRAM,
// and its address in URL.
import exec
import json { Json }
import settings
import tasks
import web

const password = "a long password"

pub data Limit is Json { zone: Text, max_kw: Int }
pub data Auction is Json { id: Text, open_round: Int?, unmet_limits: List<json.RawJson> = [] }
data Block is Json { kw: Int, price: Int }
data Member is Json { id: Text, token: Text }

// Starts a server, and waits until it says that it's ready.
pub fn start(memory: Str = "2G", data: Str = "data") -> exec.Child {
  program = settings.program("PROGRAM") else panic("PROGRAM isn't set")
  options = exec.Start {
    output: :pipe,
    overrides: exec.any_environment(),
    env: [
      exec.Variable { name: "ADMIN_NAME", value: "chief" },
      exec.Variable { name: "ADMIN_PASSWORD", value: password },
      exec.Variable { name: "DATA", value: data },
      exec.Variable { name: "STET_MEMORY", value: memory },
    ],
  }

  :started(server) = exec.start(program, options) else panic("the server didn't start")
  if Exec.stream(server, :output)?.next() is none { panic("the server didn't start") }
  server
}

pub fn stop(server: exec.Child) {
  if exec.stop(server, :term, 10s) is not :exited(0) { panic("the server didn't stop cleanly") }
}

// Signs up or logs in. Returns the member's id, and their client.
pub fn enter(path: Url, name: Str) -> (Text, web.Client) {
  url = settings.url("URL") else panic("URL isn't set")
  guest = web.Client { site: web.site(url) }
  login = json.object().put("name", name).put("password", password).finish()
  member = guest.post_json<Member>(path, login)
  (
    member.id,
    web.Client { site: web.site(url), auth: web.bearer_from_secret(copy member.token, url) },
  )
}

pub fn put(client: web.Client, path: Url, body: json.Whole) {
  _ = client.request(path, web.Request { method: "PUT", body: :json(body) })
}

// A usual building has 20 rooms of 10 rows, and short names. The largest has a room for each meter,
// and the longest names.
pub table Layout | meter_count: Int {
  small          | 200
  usual          | 2_000
  largest        | 2_000
}

pub fn Layout.name_of(self, i: Int) -> Text {
  i.zero_pad(if self is :largest { 40 } else { 1 })
}

// Each meter normally draws 100 kW.
pub fn Layout.put_meters(self, chief: web.Client, tenant_id: Str) {
  _ = tasks.map_index(@meter_count, 32, i => {
    (room, row) = if self is :largest { (i, i) } else { (i / 100, i / 10 % 10) }
    meter = json.object()
      .put("tenant", tenant_id)
      .put("room", @name_of(room))
      .put("row", @name_of(row))
      .put("normal_kw", 100)
    put(chief, "/meters/{@name_of(i)}", meter.finish())
  })
}

// Each meter offers ten blocks, at prices 1 to 10.
pub fn Layout.put_offers(self, tenant: web.Client, id: Str, closes_at: Moment, block_kw: Int) {
  blocks = List.filled_by(10, i => Block { kw: block_kw, price: i + 1 })
  _ = tasks.map_index(@meter_count, 32, i => {
    put(tenant, "/auctions/{id}/offers/{@name_of(i)}", json.object().put("blocks", blocks).finish())
  })

  Log.line("the offers were in with {closes_at - Clock.now()} to spare")
}

pub fn await_closing(chief: web.Client, id: Str, closes_at: Moment, limit: Duration = 20s) {
  _ = Timer.sleep(closes_at - Clock.now())
  while chief.get_json<Auction>("/auctions/{id}").open_round is not none {
    if Clock.now() > closes_at + limit { panic("the round didn't close") }
    _ = Timer.sleep(100ms)
  }

  Log.line("closing took {Clock.now() - closes_at}")
}
