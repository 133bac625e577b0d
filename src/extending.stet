// The routes that move a repair's end: later when it overruns, and back if that was too far.
import error
import json { Json }
import time
import server/http { Request, Response, Staff }
import server/verbs { Verbs }
import ./access
import ./auctions
import ./checks { bad_field }
import ./state { Auction, State, database }
import ./terms { Terms, longest_repair }

pub fn add_routes(edit router: http.Router<Text>) {
  router.write("POST /auctions/:id/extend", extend)
  router.write("POST /auctions/:id/shorten", shorten)
}

// `ends_at` isn't a `checks.Time`, since the 409s in `check_end_can_move` have to come first.
data NewEnd is Json { ends_at: Moment }

fn NewEnd.extended(self, terms: Terms, now: Moment) -> Terms {
  // Every valid end is taken, and no other.
  claim succeeds
    == (max(now, terms.ends_at) < @ends_at
      and @ends_at - terms.starts_at <= 31 * 24h
      and @ends_at.ms() <= time.max_millis)
  claim if succeeds { result.ends_at == @ends_at }

  if @ends_at <= now { fail bad_field("ends_at", "must be in the future") }
  if @ends_at <= terms.ends_at {
    fail bad_field("ends_at", "must be later than the present end")
  }

  if @ends_at - terms.starts_at > longest_repair {
    fail bad_field("ends_at", "can't be more than 31 days after starts_at")
  }

  checks.check_year("ends_at", @ends_at)
  Terms { ..terms, ends_at: @ends_at }
}

fn extend(caller: Staff<Text>, request: Request, id: Str, new: NewEnd) -> Response {
  database.write(request, caller, (state, tx) => {
    viewer = access.writer_for(tx)
    auction = access.auction(state, viewer, id)
    check_end_can_move(state, id, auction)
    terms = new.extended(auction.terms, tx.now)
    checks.check_time_is_free(state, id, terms)
    if tx.now >= auction.terms.ends_at { check_meters_still_fit(state, id) }
    state.auctions.put(id, Auction { ..auction, terms, extended_from: auction.posted_end() })
    http.json_of(200, auctions.view(state, viewer, id))
  })
}

fn NewEnd.shortened(self, auction: Auction, now: Moment) -> Terms {
  // Every valid end is taken, and no other.
  claim succeeds == (now < @ends_at and auction.posted_end() <= @ends_at < auction.terms.ends_at)
  claim if succeeds { result.ends_at == @ends_at }

  if @ends_at <= now { fail bad_field("ends_at", "must be in the future") }
  if @ends_at >= auction.terms.ends_at {
    fail bad_field("ends_at", "must be earlier than the present end")
  }

  if @ends_at < auction.posted_end() {
    fail bad_field("ends_at", "can't be earlier than the posted end")
  }

  Terms { ..auction.terms, ends_at: @ends_at }
}

fn shorten(caller: Staff<Text>, request: Request, id: Str, new: NewEnd) -> Response {
  database.write(request, caller, (state, tx) => {
    viewer = access.writer_for(tx)
    auction = access.auction(state, viewer, id)
    check_end_can_move(state, id, auction)
    state.auctions.put(id, Auction { ..auction, terms: new.shortened(auction, tx.now) })
    http.json_of(200, auctions.view(state, viewer, id))
  })
}

fn check_end_can_move(state: State, id: Str, auction: Auction) {
  if auction.status is not :open | :closed { fail checks.wrong_status(auction) }
  if state.readings.count_under(id) > 0 {
    fail error.conflict("A meter already has readings for this repair.", code: "has_readings")
  }
}

// Meters were free to change once the repair had ended.
fn check_meters_still_fit(state: State, id: Str) {
  // These texts are safe to log, since the server made the id, and meters and zones have Names.
  if state.late_extension_gets_has_award(id) is some(name) {
    message = error.any_text("Meter {name} has an award, and has since gone to another tenant.")
    fail error.conflict(message, code: "has_award")
  }

  if state.late_extension_gets_under_limit(id) is some((name, zone)) {
    message = error.any_text("Auction {id} limits {zone}, where meter {name} has uncounted load.")
    fail error.conflict(message, code: "under_limit")
  }
}
