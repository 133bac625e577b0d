// The routes for the building's meters. A room or a row exists as long as a meter is in it.
import error
import json { Json }
import server/http { Request, Response, SignedIn, Staff }
import server/verbs { Verbs }
import ./access
import ./loads { Meter }
import ./state { State, database, max_meters }
import ./units { Power }
import ./zones { Name, Row }

pub fn add_routes(edit router: http.Router<Text>) {
  router.read("GET /meters", list)
  router.write("PUT /meters/:meter", put)
  router.write("DELETE /meters/:meter", delete)
}

pub data MeterView is Json { meter: Text, tenant: Text, room: Name, row: Name, normal_kw: Power }

fn view(name: Str, meter: Meter) -> MeterView {
  Meter { tenant, row, normal_kw } = meter
  MeterView { meter: name, tenant, room: row.room, row: row.name, normal_kw }
}

pub data MeterList is Json { meters: List<MeterView> }

pub fn list_of(meters: [(Text, Meter)]) -> MeterList {
  MeterList { meters: meters.map(((name, meter)) => view(name, meter)) }
}

fn list(caller: SignedIn<Text>, request: Request) -> MeterList {
  database.read(request, state => list_of(access.meters(state, access.viewer_for(caller))))
}

data NewMeter is Json { tenant: Text, room: Name, row: Name, normal_kw: Power }

fn put(caller: Staff<Text>, request: Request, meter: Str, new: NewMeter) -> Response {
  name = error.check_field(
    "meter",
    Name.of(meter),
    "must be 1 to 40 lower-case letters, digits, hyphens or underscores",
  )
  database.write(request, caller, (state, tx) => {
    access.check_may_hold_meter(tx, new.tenant)
    if state.saving_gets_has_award(name, new.tenant, tx.now) {
      fail error.conflict(
        "Another tenant has to cut power at this meter until a repair ends.",
        code: "has_award",
      )
    }

    if not state.meters.has(name) and state.meters.size() >= max_meters {
      fail error.conflict("There can be at most 2,000 meters.")
    }

    row = Row { room: new.room, name: new.row }
    saved = Meter { tenant: new.tenant, row, normal_kw: new.normal_kw }
    check_fits_auctions(state, name, saved, tx.now)
    state.meters.put(name, saved)
    http.json_of(200, view(name, saved))
  })
}

fn check_fits_auctions(state: State, name: Str, meter: Meter, now: Moment) {
  // These texts are safe to log, since the server made the id, and a zone has only Names in it.
  if state.saving_gets_under_limit(name, meter, now) is some((id, zone)) {
    message =
      error.any_text("Auction {id} limits {zone} and counted less than that for this meter there.")
    fail error.conflict(message, code: "under_limit")
  }

  if meter.draws_like(state.meters.get(name)) { return }
  if state.saving_gets_in_auction(name, meter, now) is some(id) {
    message = error.any_text("Auction {id} counted this meter with another room, row or normal_kw.")
    fail error.conflict(message, code: "in_auction")
  }
}

fn delete(caller: Staff<Text>, request: Request, meter: Str) -> Response {
  database.write(request, caller, (state, _) => {
    if not state.meters.has(meter) { fail error.not_found() }
    state.meters.remove(meter)
    http.empty(204)
  })
}
