// The route that opens a further round of a closed auction, to buy what's still missing.
import error
import json { Json }
import server/http { Created, Request, Response, Staff }
import server/verbs { Verbs }
import ./access
import ./auctions
import ./checks { Limit, bad_field }
import ./loads { Load }
import ./memory
import ./state { Auction, State, database }
import ./terms { Round, Terms, max_rounds }
import ./units { Price }

pub fn add_routes(edit router: http.Router<Text>) {
  router.write("POST /auctions/:id/rounds", open)
}

// `closes_at` isn't a `checks.Time`, since the 409s in `check_takes_round` have to come first.
data NewRound is Json { closes_at: Moment, max_price: Price, limits: List<Limit>? }

fn NewRound.round(self, terms: Terms, now: Moment) -> Round {
  if @closes_at <= now { fail bad_field("closes_at", "must be in the future") }
  if @closes_at > terms.starts_at { fail bad_field("closes_at", "can't be after starts_at") }

  // An auction that an earlier release saved may start later than that.
  checks.check_year("closes_at", @closes_at)
  Round { status: :open, closes_at: @closes_at, max_price: @max_price }
}

// Returns the loads with these limits in place of their own.
fn lowered(loads: [Load], limits: [Limit]) -> List<Load> {
  // Each zone has the limit that was sent for it, and the rest keep theirs.
  claim if succeeds {
    result.size == loads.size and every i, load in loads {
      (every limit in limits {
        if limit.zone == load.zone { result[i].max_kw == limit.max_kw }
      }) and (result[i] == load or limits.any(limit => limit.zone == load.zone))
    }
  }

  // None is raised or added.
  claim if succeeds {
    every i, load in loads {
      result[i] == Load { ..load, max_kw: result[i].max_kw }
        and if result[i] != load {
          load.max_kw is some(most) and result[i].max_kw is some(limit) and limit <= most
        }
    }
  }

  wanted = checks.limits_by_zone(limits)
  current = Map.of(loads, load => (load.zone, load.max_kw))
  if current.size < loads.size { panic("a zone has just one load") }
  for at, limit in limits {
    some(some(most)) = current.get(limit.zone)
      else fail bad_field("limits[{at}].zone", "has no limit in this auction")
    if limit.max_kw > most {
      fail bad_field("limits[{at}].max_kw", "can't raise the zone's limit")
    }
  }

  loads.map(load => Load { ..load, max_kw: wanted.get(load.zone) else load.max_kw })
}

fn open(caller: Staff<Text>, request: Request, id: Str, new: NewRound) -> Response {
  spare = memory.spare_bytes()
  database.write(request, caller, (state, tx) => {
    viewer = access.writer_for(tx)
    auction = access.auction(state, viewer, id)
    check_takes_round(state, id, auction, tx.now)
    round = new.round(auction.terms, tx.now)
    state.loads.put(id, lowered(state.loads_of(id), new.limits else []))
    if state.loads_left(id).all(load => load.excess_after(0) == 0) {
      fail error.conflict("Every limit is already met.", code: "nothing_missing")
    }

    memory.check_room_for_round(state, state.posted_meters.count_under(id), spare)
    state.auctions.put(id, Auction { ..auction, later_rounds: auction.later_rounds + [round] })
    Created(auctions.view(state, viewer, id)).respond()
  })
}

fn check_takes_round(state: State, id: Str, auction: Auction, now: Moment) {
  checks.check_is_closed(auction)
  if state.has_started(id, auction, now) {
    fail error.conflict("The cuts have started.", code: "started")
  }

  checks.check_no_round_is_open(auction)
  if auction.latest_round() >= max_rounds {
    fail error.conflict("An auction can have at most five rounds.", code: "too_many_rounds")
  }
}
