// The routes for what follows closing: awards, readings and payments.
import json { Json }
import server/http { Request, SignedIn }
import server/verbs { Verbs }
import ./access { Viewer }
import ./state { State, Status, database }
import ./units { Kw, Power, Price }
import ./zones { Zone }

pub fn add_routes(edit router: http.Router<Text>) {
  router.read("GET /auctions/:id/awards", list_awards)
}

// `max_kw` is the most that the meter may draw during the repair.
data AwardView { meter: Text, tenant: Text, zone: Zone, cut_kw: Power, max_kw: Kw, rate: Price }

data Statement is Json { status: Status, awards: List<AwardView> }

fn statement(state: State, viewer: Viewer, id: Str) -> Statement {
  status = access.auction(state, viewer, id).status
  if status is :canceled { return Statement { status, awards: [] } }
  awards = access.posted_meters(state, viewer, id).filter_map(((name, meter)) => {
    award = try state.awards.get((id, name))
    AwardView {
      meter: name,
      tenant: meter.tenant,
      zone: :row(meter.row),
      cut_kw: award.kw,
      max_kw: meter.normal_kw - award.kw,
      rate: award.rate,
    }
  })

  Statement { status, awards }
}

fn list_awards(caller: SignedIn<Text>, request: Request, id: Str) -> Statement {
  database.read(request, state => statement(state, access.viewer_for(caller), id))
}
