// The checks that several routes share. Each fails with its refusal, and a route calls them in the
// order that README.md gives. Checks of who is asking are in access.stet.
import error
import time
import ./state { Auction, State }
import ./terms { Terms }
import ./units { Power }
import ./zones { Zone }

// ## A request's fields, which get 400

pub fn bad_field(name: Str, problem: error.Sentence) -> error.Error {
  error.with_field(error.bad_request(problem), name)
}

// A later time couldn't be sent back as RFC 3339. A field of this type is refused as its body is
// read, which is before any 404 or 409 of the route's.
pub type Time = Moment where it.ms() <= time.max_millis, "can't be past the year 9999 in UTC"

// This is for a route that gives its 409s before the 400 for a bad time. Its field has to be a
// plain Moment, since a `Time` would change the order of its refusals.
pub fn check_year(field: Str, moment: Moment) {
  claim succeeds == (moment.ms() <= time.max_millis)

  if Time.of(moment) is none { fail bad_field(field, "can't be past the year 9999 in UTC") }
}

pub data Limit { zone: Zone, max_kw: Power }

pub fn limits_by_zone(limits: [Limit]) -> Map<Zone, Power> {
  found = Map.of(limits, limit => (limit.zone, limit.max_kw))
  if found.size < limits.size { fail bad_field("limits", "can't name a zone twice") }
  found
}

// ## An auction's state, which gets 409

pub fn wrong_status(auction: Auction) -> error.Error {
  error.conflict("This auction is {auction.status}.", code: "{auction.status}")
}

pub fn check_is_closed(auction: Auction) {
  if auction.status is not :closed { fail wrong_status(auction) }
}

pub fn check_no_round_is_open(auction: Auction) {
  if auction.open_round() is not none {
    fail error.conflict("A round of this auction is still open.", code: "round_open")
  }
}

pub fn check_time_is_free(state: State, id: Str, terms: Terms) {
  if state.has_overlap(id, terms) {
    fail error.conflict("Another auction covers some of that time.", code: "overlap")
  }
}
