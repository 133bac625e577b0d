// Helpers for the tests in state/, which break each rule in `State.rules` on purpose. The routes
// never do, so nothing else would notice if a rule were weakened or removed.
import ./units { Power, Price }
import ./zones { Row }

// ## Trying a change

// Who makes a change, and how long after the epoch.
data Actor { id: Text, role: Int = tenant_role, at: Duration = 0s }

const ann = Actor { id: "ann" }
const technician = Actor { id: "tech", role: technician_role }

fn Actor.after(self, at: Duration) -> Actor { Actor { ..self, at } }

// The rules, in the order that they run.
table Rule              | logged_as: Str {
  meters_by_technician  | "only a technician changes a meter"
  meters_to_tenants     | "no technician is given a meter"
  tenant_not_appointed  | "no tenant becomes a technician"
  meter_count           | "there are at most 2,000 meters"
  award_keeps_tenant    | "nobody is given a meter where another tenant has to cut"
  load_is_counted       | "no limited zone is given load that its auction didn't count"
  meter_as_counted      | "a counted meter keeps its posted place and normal use"
  late_extension        | "a repair that has ended is only extended if its meters still fit it"
  next_step             | "an auction keeps its terms, but for its end, and takes each step in its time"
  measured_not_canceled | "a repair that has readings is never canceled"
  round_before_readings | "no round opens once there are readings"
  limits_only_lowered   | "loads stay as posted, but for the limits that a new round lowers"
  end_before_readings   | "no repair's end moves once there are readings"
  posted_end            | "no repair ends before its posted end"
  no_overlap            | "no two auctions pay for the same time"
  year_9999             | "a new or extended auction ends by the year 9999"
  has_max_price         | "a new auction has a max_price"
  meters_as_posted      | "an auction's meters stay as they were posted"
  own_offer             | "only a meter's tenant changes its offer"
  offer_in_time         | "no offer changes after closing"
  valid_offer           | "an offer fits its round's terms and its meter"
  prices_at_closing     | "a round's prices are set once, at its closing"
  award_only_grows      | "an award keeps its parts, and gains one as a round closes"
  rate_within_max       | "no rate is above its round's max_price"
  cut_within_normal_use | "nobody has to cut more than their normal use"
  measured_in_time      | "a technician measures an award, after the repair and until it's settled"
  paid_as_measured      | "a payment is what its award and readings come to"
  all_paid              | "a settled auction has a payment for every award"
}

// The first rule that refuses the change, if any does.
fn broken_rule(before: State, after: State, edit tx: Tx) -> Rule? {
  saved_state.run_rules(before, after, edit tx)
  logged = "{(try tx.broken_rule).text()}"
  Rule.all.first_where(rule => rule.logged_as == logged) else panic("Rule lists every rule")
}

fn Actor.breaks(self, before: State, make_edit: fn(edit State)) -> Rule? {
  var after = copy before, tx = saved_state.fake_tx(@id, Moment.epoch() + @at, @role)
  make_edit(edit after)
  broken_rule(before, after, edit tx)
}

// Whether the change passes every rule. If it doesn't, `rule` has to be the one that refuses it, or
// a test could pass on another rule's refusal.
fn Actor.may(self, rule: Rule, before: State, make_edit: fn(edit State)) -> Bool {
  broken = @breaks(before, make_edit) else return true
  expect broken == rule
  false
}

// ## States to start from

const meter = Meter { tenant: "ann", row: Row { room: "east", name: "1" }, normal_kw: 100 }

const standard_terms = Terms {
  title: "Chiller 2",
  closes_at: Moment.epoch() + 1h,
  starts_at: Moment.epoch() + 2h,
  ends_at: Moment.epoch() + 5h,
  max_price: 50,
}

const key: MeterKey = ("x", "m")

fn State.set_status(edit self, status: Status) {
  @auctions.put("x", Auction { terms: standard_terms, status })
}

// Returns a State with the auction "x", which limits the east room, where Ann has the meter "m".
fn with_auction(status: Status) -> State {
  var state = State {}
  state.set_status(status)
  state.meters.put("m", meter)
  state.posted_meters.put(key, meter)
  state.loads.put("x", [
    Load { zone: :building, normal_kw: 100, max_kw: none },
    Load { zone: :room("east"), normal_kw: 100, max_kw: 70 },
  ])
  state
}

fn first_award(kw: Power, rate: Price) -> Award { Award { parts: [Part { round: 1, kw, rate }] } }

// Ann has to cut 10 kW for three hours, at 2.00.
fn with_award(status: Status) -> State {
  var state = with_auction(status)
  state.awards.put(key, first_award(10, 2))
  state
}

const payment_at_96_kw = Payment { delivered_kw: 4, shortfall_kw: 6, amount: 24 }

fn State.measure(edit self) {
  @readings.put(key, [96])
  @payments.put(key, payment_at_96_kw)
}

const second_round = Round { status: :open, closes_at: Moment.epoch() + 90m, max_price: 60 }

fn State.set_rounds(edit self, later_rounds: List<Round>, status: Status = :closed) {
  @auctions.put("x", Auction { terms: standard_terms, status, later_rounds })
}

fn with_second_round(status: RoundStatus) -> State {
  var state = with_award(:closed)
  state.outcomes.put(("x", 1), [])
  state.set_rounds([Round { ..second_round, status }])
  state
}

// Keeps the posted end, unless the new end is before it.
fn State.set_end(edit self, ends: Duration) {
  auction = @auctions.get("x") else panic("there's an auction")
  terms = Terms { ..auction.terms, ends_at: Moment.epoch() + ends }
  extended_from = min(auction.posted_end(), terms.ends_at)
  @auctions.put("x", Auction { ..auction, terms, extended_from })
}
