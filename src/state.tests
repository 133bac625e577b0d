// These tests break each rule in `State.rules` on purpose. The routes never do, so nothing else
// would notice if a rule were weakened or removed.
import server/members
import ./terms { Block }
import ./units { Power, Price }
import ./zones { Row }

const meter = Meter { tenant: "ann", row: Row { room: "east", name: "1" }, normal_kw: 100 }

// Who makes a change, and how long after the epoch.
data Actor { id: Text, role: Int = tenant_role, at: Duration = 0s }

const ann = Actor { id: "ann" }
const technician = Actor { id: "tech", role: technician_role }

// The rules, in the order that they run.
table Rule              | logged_as: Str {
  meters_by_technician  | "only a technician changes a meter"
  meters_to_tenants     | "no technician is given a meter"
  tenant_not_appointed  | "no tenant becomes a technician"
  meter_count           | "there are at most 2,000 meters"
  award_keeps_tenant    | "nobody is given a meter where another tenant has to cut"
  load_is_counted       | "no limited zone is given load that its auction didn't count"
  meter_as_counted      | "a counted meter keeps its posted place and normal use"
  late_extension        | "a repair that has ended is only extended if its meters still fit it"
  next_step             | "an auction keeps its terms, but for its end, and takes each step in its time"
  measured_not_canceled | "a repair that has readings is never canceled"
  round_before_readings | "no round opens once there are readings"
  limits_only_lowered   | "loads stay as posted, but for the limits that a new round lowers"
  end_before_readings   | "no repair's end moves once there are readings"
  posted_end            | "no repair ends before its posted end"
  no_overlap            | "no two auctions pay for the same time"
  year_9999             | "a new or extended auction ends by the year 9999"
  has_max_price         | "a new auction has a max_price"
  meters_as_posted      | "an auction's meters stay as they were posted"
  own_offer             | "only a meter's tenant changes its offer"
  offer_in_time         | "no offer changes after closing"
  valid_offer           | "an offer fits its round's terms and its meter"
  prices_at_closing     | "a round's prices are set once, at its closing"
  award_only_grows      | "an award keeps its parts, and gains one as a round closes"
  rate_within_max       | "no rate is above its round's max_price"
  cut_within_normal_use | "nobody has to cut more than their normal use"
  measured_in_time      | "a technician measures an award, after the repair and until it's settled"
  paid_as_measured      | "a payment is what its award and readings come to"
  all_paid              | "a settled auction has a payment for every award"
}

// The first rule that refuses the change, if any does.
fn broken_rule(before: State, after: State, edit tx: Tx) -> Rule? {
  saved_state.run_rules(before, after, edit tx)
  logged = "{(try tx.broken_rule).text()}"
  Rule.all.first_where(rule => rule.logged_as == logged) else panic("Rule lists every rule")
}

fn Actor.breaks(self, before: State, make_edit: fn(edit State)) -> Rule? {
  var after = copy before, tx = saved_state.fake_tx(@id, Moment.epoch() + @at, @role)
  make_edit(edit after)
  broken_rule(before, after, edit tx)
}

// Whether the change passes every rule. If it doesn't, `rule` has to be the one that refuses it, or
// a test could pass on another rule's refusal.
fn Actor.may(self, rule: Rule, before: State, make_edit: fn(edit State)) -> Bool {
  broken = @breaks(before, make_edit) else return true
  expect broken == rule
  false
}

test "only a technician changes a meter" {
  expect technician.may(:meters_by_technician, State {}, state => state.meters.put("m", meter))
  expect not ann.may(:meters_by_technician, State {}, state => state.meters.put("m", meter))
}

test "there are at most 2,000 meters" {
  expect technician.may(
    :meter_count,
    State {},
    state => for i in 0..2_000 { state.meters.put("{i}", meter) },
  )
  expect not technician.may(
    :meter_count,
    State {},
    state => for i in 0..2_001 { state.meters.put("{i}", meter) },
  )
}

const standard_terms = Terms {
  title: "Chiller 2",
  closes_at: Moment.epoch() + 1h,
  starts_at: Moment.epoch() + 2h,
  ends_at: Moment.epoch() + 5h,
  max_price: 50,
}

const key: MeterKey = ("x", "m")

fn State.set_status(edit self, status: Status) {
  @auctions.put("x", Auction { terms: standard_terms, status })
}

// Returns a State with the auction "x", which limits the east room, where Ann has the meter "m".
fn with_auction(status: Status) -> State {
  var state = State {}
  state.set_status(status)
  state.meters.put("m", meter)
  state.posted_meters.put(key, meter)
  state.loads.put("x", [
    Load { zone: :building, normal_kw: 100, max_kw: none },
    Load { zone: :room("east"), normal_kw: 100, max_kw: 70 },
  ])
  state
}

fn Actor.after(self, at: Duration) -> Actor { Actor { ..self, at } }

type Tenancy = holds_meter | had_meter_in_auction | is_given_meter | has_none

test "no technician is given a meter, and no tenant becomes a technician" {
  (role, tenancy) = (each(tenant_role, technician_role, admin_role), each(Tenancy.all))
  var tx = saved_state.fake_tx("chief", Moment.epoch(), admin_role)
  id = members.add_account(edit tx, "tess", members.no_password(), database).id
  members.set_role(edit tx, id, role, members.allowed_by_app(), database)
  theirs = Meter { ..meter, tenant: id }

  var before = with_auction(:open)
  if tenancy is :holds_meter { before.meters.put("t", theirs) }
  if tenancy is :had_meter_in_auction { before.posted_meters.put(("x", "t"), theirs) }
  var after = copy before
  if tenancy is :is_given_meter { after.meters.put("m", theirs) }

  expect broken_rule(before, after, edit tx) == match tenancy {
    _ if role == tenant_role => none
    :holds_meter | :had_meter_in_auction => some(Rule.tenant_not_appointed)
    :is_given_meter => some(Rule.meters_to_tenants)
    :has_none => none
  }
}

test "an auction takes each step in its time" {
  (from, to) = (each(Status.all), each(Status.all))
  at = each(0h, 1h, 2h, 2h + 60s, 2h + 60s + 1us, 5h)
  is_allowed =
    technician.after(at).may(:next_step, with_auction(from), state => state.set_status(to))
  expect is_allowed == match (from, to) {
    (:open, :closed) => 1h <= at <= 2h + 60s
    (:open, :missed) => at > 2h + 60s
    (:closed, :settled) => at == 5h
    (:open | :closed, :canceled) => at < 2h
    else => from == to
  }
}

test "an auction isn't edited or removed, and a tenant can't post or cancel one" {
  edited = Auction { terms: Terms { ..standard_terms, max_price: 1 }, status: :canceled }
  expect not technician.may(
    :next_step,
    with_auction(:open),
    state => state.auctions.put("x", edited),
  )
  expect not technician.may(:next_step, with_auction(:open), state => state.auctions.remove("x"))
  expect not ann.may(:next_step, State {}, state => state.set_status(:open))
  expect not ann.may(:next_step, with_auction(:open), state => state.set_status(:canceled))
}

test "no two auctions pay for the same time" {
  status = each(Status.all)
  second = Auction { terms: standard_terms, status: :open }
  expect technician.may(:no_overlap, with_auction(status), state => state.auctions.put("y", second))
    == (status is :canceled | :missed)
}

test "limits and normal use stay as they were posted" {
  expect not technician.may(
    :limits_only_lowered,
    with_auction(:open),
    state => state.loads.put("x", []),
  )
  expect not technician.may(
    :meters_as_posted,
    with_auction(:open),
    state => state.posted_meters.remove(key),
  )
}

test "a meter is posted as it is today, and only along with its auction" {
  var before = State {}
  before.meters.put("m", meter)
  (has_auction, normal_kw) = (each(true, false), each(100, 101))
  is_allowed = technician.may(:meters_as_posted, before, state => {
    if has_auction { state.set_status(:open) }
    state.posted_meters.put(key, Meter { ..meter, normal_kw: Power(normal_kw) })
  })

  expect is_allowed == (has_auction and normal_kw == 100)
}

test "no limited zone is given load that its auction didn't count" {
  (status, at) = (each(Status.all), each(0h, 5h - 1us, 5h))
  (name, room, normal_kw) = (each("m", "new"), each("east", "west"), each(0, 100, 101))
  changed = Meter { ..meter, row: Row { room, name: each("1", "2") }, normal_kw: Power(normal_kw) }
  broken =
    technician.after(at).breaks(with_auction(status), state => state.meters.put(name, changed))
  is_in_force = status is :open | :closed | :settled and at < 5h
  counted_kw = if name == "m" { 100 } else { 0 }
  if is_in_force and room == "east" and normal_kw > counted_kw {
    expect broken == :load_is_counted
  } else if is_in_force and name == "m" and changed != meter {
    expect broken == :meter_as_counted
  } else {
    expect broken is none
  }
}

test "a counted meter keeps its posted place and normal use" {
  lowered = Meter { ..meter, normal_kw: 99.999 }
  moved = Meter { ..meter, row: Row { room: "east", name: "2" } }
  (was, saved) = (each(none, some(meter), some(lowered)), each(meter, lowered, moved))
  (is_limited, tenant) = (each(true, false), each("ann", "bo"))
  var before = with_auction(:open)
  if was is some(earlier) { before.meters.put("m", earlier) } else { before.meters.remove("m") }
  before.loads.put("x", [
    Load { zone: :building, normal_kw: 200, max_kw: none },
    Load { zone: :room(if is_limited { "east" } else { "west" }), normal_kw: 100, max_kw: 70 },
  ])
  expect technician.may(:meter_as_counted, before, state => state.meters.put("m", Meter {
    ..saved,
    tenant,
  })) == (not is_limited or saved == meter or saved == was)

  expect technician.may(:meter_as_counted, before, state => state.meters.remove("m"))
}

fn State.add_offer(
  edit self,
  owner: Str,
  kw_and_prices: [(Power, Price)] = [(1, 1)],
  round: Int = 1,
) {
  blocks = kw_and_prices.map(((kw, price)) => Block { kw, price })
  @offers.put(("x", round, "m"), Private(owner, Offer { blocks, arrival: "1" }))
}

test "only a meter's tenant changes its offer" {
  expect ann.may(:own_offer, with_auction(:open), state => state.add_offer("ann"))
  expect not ann.may(:own_offer, with_auction(:open), state => state.add_offer("tech"))
  expect not technician.may(:own_offer, with_auction(:open), state => state.add_offer("tech"))

  var offered = with_auction(:open)
  offered.add_offer("ann")
  expect not technician.may(:own_offer, offered, state => state.offers.remove(("x", 1, "m")))
}

test "no offer changes after closing" {
  expect ann.after(1h - 1ms)
    .may(:offer_in_time, with_auction(:open), state => state.add_offer("ann"))
  expect not ann.after(1h).may(:offer_in_time, with_auction(:open), state => state.add_offer("ann"))
  expect not ann.may(:offer_in_time, with_auction(:closed), state => state.add_offer("ann"))
}

test "an offer fits its round's terms and its meter" {
  var open = with_auction(:open)
  expect ann.may(:valid_offer, open, state => state.add_offer("ann", [(60, 0), (40, 50)]))
  expect not ann.may(:valid_offer, open, state => state.add_offer("ann", [(1, 1), (1, 2), (1, 2)]))
  expect not ann.may(:valid_offer, open, state => state.add_offer("ann", [(1, 1), (1, 50.01)]))
  expect not ann.may(:valid_offer, open, state => state.add_offer("ann", [(60, 1), (40.001, 2)]))

  open.meters.put("m", Meter { ..meter, tenant: "bo" })
  expect not ann.may(:valid_offer, open, state => state.add_offer("ann"))
}

fn first_award(kw: Power, rate: Price) -> Award { Award { parts: [Part { round: 1, kw, rate }] } }

test "prices and awards are set once, at closing" {
  (status, sets_award) = (each(Status.open, Status.closed), each(true, false))
  rule: Rule = if sets_award { :award_only_grows } else { :prices_at_closing }
  is_allowed = technician.after(1h).may(rule, with_auction(status), state => {
    state.set_status(:closed)
    if sets_award {
      state.awards.put(key, first_award(1, 1))
    } else {
      state.outcomes.put(("x", 1), [])
    }
  })

  expect is_allowed == (status is :open)
}

test "a new auction has a max_price" {
  max_price: Price? = each(none, some(0), some(50))
  posted = Auction { terms: Terms { ..standard_terms, max_price }, status: :open }
  expect technician.may(:has_max_price, State {}, state => state.auctions.put("x", posted))
    == (max_price is not none)
}

test "a new auction ends by the year 9999" {
  last = time.parse("9999-12-31T23:59:59.999999Z") else panic("it's a valid time")
  ends_at = last + each(0us, 1us)
  posted = Auction {
    terms: Terms { ..standard_terms, starts_at: last - 1h, ends_at },
    status: :open,
  }

  expect technician.may(:year_9999, State {}, state => state.auctions.put("x", posted))
    == (ends_at == last)
}

test "no rate is above its round's max_price" {
  rate: Price = each(50, 50.01)
  is_allowed = technician.after(1h).may(:rate_within_max, with_auction(:open), state => {
    state.set_status(:closed)
    state.awards.put(key, first_award(1, rate))
  })

  expect is_allowed == (rate == 50)
}

test "a missed auction is given no award, then or later" {
  before = with_auction(each(Status.open, Status.missed))
  expect not technician.after(3h).may(:award_only_grows, before, state => {
    state.set_status(:missed)
    state.awards.put(key, first_award(1, 1))
  })
}

// Ann has to cut 10 kW for three hours, at 2.00.
fn with_award(status: Status) -> State {
  var state = with_auction(status)
  state.awards.put(key, first_award(10, 2))
  state
}

test "nobody is given a meter where another tenant has to cut" {
  (status, at) = (each(Status.closed, Status.canceled), each(1h, 5h - 1ms, 5h))
  (has_award, was_deleted, tenant) = (each(true, false), each(true, false), each("ann", "bo"))
  var before = if has_award { with_award(status) } else { with_auction(status) }
  before.meters.put("m", Meter { ..meter, normal_kw: 99 })  // so that giving it to Ann is a change
  if was_deleted { before.meters.remove("m") }
  given = Meter { ..meter, tenant }
  is_allowed =
    technician.after(at).may(:award_keeps_tenant, before, state => state.meters.put("m", given))
  expect is_allowed == (tenant == "ann" or not has_award or status is :canceled or at == 5h)
}

const payment_at_96_kw = Payment { delivered_kw: 4, shortfall_kw: 6, amount: 24 }

fn State.measure(edit self) {
  @readings.put(key, [96])
  @payments.put(key, payment_at_96_kw)
}

test "a technician measures an award, after the repair and until it's settled" {
  (actor, status, at) = (each(technician, ann), each(Status.all), each(4h, 5h))
  (has_award, sets_payment) = (each(true, false), each(true, false))
  var before = if has_award { with_award(status) } else { with_auction(status) }

  // The other row is already there, so that each table is tried by itself.
  before.measure()
  if sets_payment { before.payments.remove(key) } else { before.readings.remove(key) }
  is_allowed = actor.after(at).may(:measured_in_time, before, state => state.measure())
  expect is_allowed == (actor == technician and status is :closed and at == 5h and has_award)
}

test "a payment is what its award and readings come to" {
  (tess, awarded) = (technician.after(5h), with_award(:closed))
  expect tess.may(:paid_as_measured, awarded, state => state.measure())
  expect not tess.may(:paid_as_measured, awarded, state => state.readings.put(key, [96]))
  expect not tess.may(
    :paid_as_measured,
    awarded,
    state => state.payments.put(key, payment_at_96_kw),
  )

  var measured = copy awarded
  measured.measure()
  wrong = each(
    Payment { ..payment_at_96_kw, amount: 24.01 },
    Payment { ..payment_at_96_kw, shortfall_kw: 0 },
  )
  expect not tess.may(:paid_as_measured, measured, state => state.payments.put(key, wrong))
  expect not tess.may(:paid_as_measured, measured, state => state.readings.put(key, [90]))
  expect not tess.may(:paid_as_measured, measured, state => state.readings.remove(key))
  expect not tess.may(:paid_as_measured, measured, state => state.payments.remove(key))
}

test "a repair that has readings is never canceled" {
  var before = with_award(:closed)
  before.readings.put(("x2", "m"), [96])  // These are another auction's.
  expect technician.may(:measured_not_canceled, before, state => state.set_status(:canceled))
  before.measure()
  expect not technician.may(:measured_not_canceled, before, state => state.set_status(:canceled))
}

test "a settled auction has a payment for every award" {
  tess = technician.after(5h)
  var closed = with_award(:closed)
  expect not tess.may(:all_paid, closed, state => state.set_status(:settled))

  closed.measure()
  closed.awards.put(("x2", "m"), first_award(1, 1))  // This is another auction's.
  expect tess.may(:all_paid, closed, state => state.set_status(:settled))

  closed.awards.put(("x", "n"), first_award(1, 1))
  expect not tess.may(:all_paid, closed, state => state.set_status(:settled))
}

// ## Later rounds

const second_round = Round { status: :open, closes_at: Moment.epoch() + 90m, max_price: 60 }

fn State.set_rounds(edit self, later_rounds: List<Round>, status: Status = :closed) {
  @auctions.put("x", Auction { terms: standard_terms, status, later_rounds })
}

fn with_second_round(status: RoundStatus) -> State {
  var state = with_award(:closed)
  state.outcomes.put(("x", 1), [])
  state.set_rounds([Round { ..second_round, status }])
  state
}

test "a technician opens a round of a closed auction, with a max_price and time to close" {
  (actor, status, opened) = (each(technician, ann), each(Status.all), each(RoundStatus.all))
  (closes, max_price) = (each(1h, 1h + 1us, 2h, 2h + 1us), each(none, some(Price(0))))
  round = Round { status: opened, closes_at: Moment.epoch() + closes, max_price }
  expect actor.after(1h).may(:next_step, with_auction(status), state => state.set_rounds([round]))
    == (actor == technician
      and status is :closed
      and opened is :open
      and 1h < closes <= 2h
      and max_price is not none)
}

test "a round opens only after the last has ended, and changes no other" {
  (tess, status) = (technician.after(80m), each(RoundStatus.open, RoundStatus.closed))
  (before, second) = (with_second_round(status), Round { ..second_round, status })
  expect tess.may(:next_step, before, state => state.set_rounds([second, second_round]))
    == (status is :closed)
  expect not tess.may(:next_step, before, state => state.set_rounds([]))
  expect not tess.may(:next_step, before, state => state.set_rounds([], :canceled))
  expect not tess.may(:next_step, before, state => state.set_rounds([
    Round { ..second, max_price: 1 },
    second_round,
  ]))
}

test "a limit is only lowered, and only as a round opens" {
  (before, opens, at) = (with_auction(:closed), each(true, false), each(0, 1))
  (max_kw, normal_kw) = (each(none, some(Power(69)), some(Power(71))), Kw(each(100, 99)))
  var loads = before.loads_of("x")
  loads[at] = Load { ..loads[at], max_kw, normal_kw }
  is_allowed = technician.after(1h).may(:limits_only_lowered, before, state => {
    if opens { state.set_rounds([second_round]) }
    state.loads.put("x", loads)
  })

  expect is_allowed
    == (normal_kw == 100 and if at == 0 { max_kw is none } else { opens and max_kw == 69 })
}

test "a later round closes or is missed in its time, and keeps its terms" {
  (from, to) = (each(RoundStatus.all), each(RoundStatus.all))
  (at, max_price) = (each(90m - 1us, 90m, 2h + 60s, 2h + 60s + 1us), Price(each(60, 61)))
  is_allowed = technician.after(at).may(:next_step, with_second_round(from), state => {
    state.set_rounds([Round { ..second_round, status: to, max_price }])
  })

  expect is_allowed
    == (max_price == 60 and match (from, to) {
      (:open, :closed) => 90m <= at <= 2h + 60s
      (:open, :missed) => at > 2h + 60s
      else => from == to
    })
}

test "an offer is for the open round, within its max_price and what the meter has left" {
  (offerer, open) = (ann.after(90m - 1us), with_second_round(:open))
  expect offerer.may(:valid_offer, open, state => state.add_offer("ann", [(90, 60)], 2))
  expect not offerer.may(:valid_offer, open, state => state.add_offer("ann", [(90.001, 60)], 2))
  expect not offerer.may(:valid_offer, open, state => state.add_offer("ann", [(90, 60.01)], 2))
  expect not ann.after(90m).may(:offer_in_time, open, state => state.add_offer("ann", round: 2))
  expect not ann.may(
    :offer_in_time,
    with_second_round(:closed),
    state => state.add_offer("ann", round: 2),
  )
  for round in [1, 3] {
    expect not ann.may(:offer_in_time, open, state => state.add_offer("ann", round: round))
  }
}

fn closing_breaks(make_edit: fn(edit State), status: RoundStatus = :closed) -> Rule? {
  technician.after(if status is :closed { 90m } else { 3h })
    .breaks(with_second_round(:open), state => {
      state.set_rounds([Round { ..second_round, status }])
      make_edit(edit state)
    })
}

fn award_breaks(parts: List<Part>, status: RoundStatus = :closed) -> Rule? {
  closing_breaks(state => state.awards.put(key, Award { parts }), status)
}

test "a later round adds a part, within normal use and its max_price, and changes nothing else" {
  (first, second) = (Part { round: 1, kw: 10, rate: 2 }, Part { round: 2, kw: 90, rate: 60 })
  expect award_breaks([first, second]) is none
  expect award_breaks([first, second], :missed) == :award_only_grows
  expect award_breaks([second]) == :award_only_grows
  expect award_breaks([Part { ..first, rate: 60 }, second]) == :award_only_grows
  expect award_breaks([first, Part { ..second, kw: 90.001 }]) == :cut_within_normal_use
  expect award_breaks([first, Part { ..second, rate: 60.01 }]) == :rate_within_max
  expect award_breaks([first, Part { ..second, round: 3 }]) == :award_only_grows
  expect closing_breaks(state => state.awards.remove(key)) == :award_only_grows
  expect closing_breaks(state => state.outcomes.put(("x", 2), [])) is none
  expect closing_breaks(state => state.outcomes.remove(("x", 1))) == :prices_at_closing
}

test "nothing is measured or settled while a round is open, and none opens after that" {
  (tess, status) = (technician.after(5h), each(RoundStatus.open, RoundStatus.missed))
  var before = with_second_round(status)
  expect tess.may(:measured_in_time, before, state => state.measure()) == (status is :missed)

  before.measure()
  second = Round { ..second_round, status }
  expect tess.may(:next_step, before, state => state.set_rounds([second], :settled))
    == (status is :missed)
  rule: Rule = if status is :open { :next_step } else { :round_before_readings }
  expect not technician.after(1h)
    .may(rule, before, state => state.set_rounds([second, second_round]))
}

// ## Extending and shortening

// Keeps the posted end, unless the new end is before it.
fn State.set_end(edit self, ends: Duration) {
  auction = @auctions.get("x") else panic("there's an auction")
  terms = Terms { ..auction.terms, ends_at: Moment.epoch() + ends }
  extended_from = min(auction.posted_end(), terms.ends_at)
  @auctions.put("x", Auction { ..auction, terms, extended_from })
}

test "a technician moves the end of an open or closed auction, to a later time in the future" {
  (actor, status) = (each(technician, ann), each(Status.all))
  (at, ends) = (each(0h, 6h - 1us, 6h), each(5h - 1us, 5h + 1us, 6h))
  is_a_step = actor == technician and status is :open | :closed and ends > at
  rule: Rule = if is_a_step { :posted_end } else { :next_step }
  expect actor.after(at).may(rule, with_auction(status), state => state.set_end(ends))
    == (is_a_step and ends > 5h)
}

test "a technician moves an end back, but not into the past or to before the posted end" {
  (actor, status) = (each(technician, ann), each(Status.all))
  (at, ends) = (each(0h, 6h - 1us, 6h), each(5h - 1us, 5h, 6h))
  var before = with_auction(status)
  before.set_end(7h)
  is_a_step = actor == technician and status is :open | :closed and ends > at
  rule: Rule = if is_a_step { :posted_end } else { :next_step }
  expect actor.after(at).may(rule, before, state => state.set_end(ends))
    == (is_a_step and ends >= 5h)
}

test "the posted end is the one at posting, whatever step follows" {
  extended_from = each(none, some(Moment.epoch() + 4h), some(standard_terms.ends_at))
  posted = Auction { terms: standard_terms, status: :open, extended_from }
  canceled = Auction { ..posted, status: :canceled }
  extended = Auction { ..posted, terms: Terms { ..standard_terms, ends_at: Moment.epoch() + 6h } }
  is_kept = extended_from != Moment.epoch() + 4h
  expect technician.may(:posted_end, State {}, state => state.auctions.put("x", posted)) == is_kept
  expect technician.may(
    :posted_end,
    with_auction(:open),
    state => state.auctions.put("x", canceled),
  ) == is_kept
  expect technician.may(
    :posted_end,
    with_auction(:open),
    state => state.auctions.put("x", extended),
  ) == (extended_from == standard_terms.ends_at)
}

test "extending changes nothing else" {
  (tess, before) = (technician.after(1h), with_award(:closed))
  terms = Terms { ..standard_terms, ends_at: Moment.epoch() + 6h }
  extended = Auction { terms, status: :closed, extended_from: standard_terms.ends_at }
  saved = each(
    extended,
    Auction { ..extended, status: :canceled },
    Auction { ..extended, later_rounds: [second_round] },
    Auction { ..extended, terms: Terms { ..terms, max_price: 1 } },
    Auction { ..extended, terms: Terms { ..terms, starts_at: terms.starts_at + 1h } },
  )
  award = each(first_award(10, 2), first_award(9, 2), first_award(10, 1))
  rule: Rule = if saved == extended { :award_only_grows } else { :next_step }
  is_allowed = tess.may(rule, before, state => {
    state.auctions.put("x", saved)
    state.awards.put(key, award)
  })

  expect is_allowed == (saved == extended and award == first_award(10, 2))
}

test "no repair's end moves once there are readings" {
  var measured = with_award(:closed)
  measured.measure()
  expect not technician.after(5h).may(:end_before_readings, measured, state => state.set_end(6h))
  measured.set_end(7h)
  expect not technician.may(:end_before_readings, measured, state => state.set_end(6h))
}

test "no repair is extended into another auction's time" {
  (status, ends) = (each(Status.all), each(6h, 6h + 1us, 8h))
  var before = with_auction(:closed)
  terms = Terms { ..standard_terms, starts_at: Moment.epoch() + 6h, ends_at: Moment.epoch() + 7h }
  before.auctions.put("y", Auction { terms, status })
  expect technician.may(:no_overlap, before, state => state.set_end(ends))
    == (ends == 6h or status is :canceled | :missed)
}

test "no repair is extended past the year 9999" {
  last = time.parse("9999-12-31T23:59:59.999999Z") else panic("it's a valid time")
  var before = with_auction(:open)
  terms = Terms { ..standard_terms, starts_at: last - 2h, ends_at: last - 1h }
  before.auctions.put("x", Auction { terms, status: :open })
  expect technician.may(:year_9999, before, state => state.set_end(last - Moment.epoch()))
  expect not technician.may(:year_9999, before, state => state.set_end(last - Moment.epoch() + 1us))
}

test "a repair that has ended is only extended if its meters still fit it" {
  (at, has_award, tenant) = (each(5h - 1us, 5h), each(true, false), each("ann", "bo"))
  (name, room, normal_kw) = (each("m", "new"), each("east", "west"), each(0, 100, 101))
  var before = if has_award { with_award(:closed) } else { with_auction(:closed) }
  before.meters.put(name, Meter {
    tenant,
    row: Row { room, name: "2" },
    normal_kw: Power(normal_kw),
  })

  keeps_tenant = tenant == "ann" or name == "new" or not has_award
  is_counted = room == "west" or normal_kw <= if name == "m" { 100 } else { 0 }
  expect technician.after(at).may(:late_extension, before, state => state.set_end(6h))
    == (at < 5h or (keeps_tenant and is_counted))
}
