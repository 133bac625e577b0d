// These tests break each rule in `State.rules` on purpose. The routes never do, so nothing else
// would notice if a rule were weakened or removed.
import server/members
import ./terms { Block }
import ./units { Power, Price }
import ./zones { Row }

const meter = Meter { tenant: "ann", row: Row { room: "east", name: "1" }, normal_kw: 100 }

// Who makes a change, and how long after the epoch.
data Actor { id: Text, role: Int = tenant_role, at: Duration = 0s }

const ann = Actor { id: "ann" }
const technician = Actor { id: "tech", role: technician_role }

fn Actor.may(self, before: State, make_edit: fn(edit State)) -> Bool {
  var after = copy before, tx = saved_state.fake_tx(@id, Moment.epoch() + @at, @role)
  make_edit(edit after)
  saved_state.run_rules(before, after, edit tx)
  tx.broken_rule is none
}

test "only a technician changes a meter" {
  expect technician.may(State {}, state => state.meters.put("m", meter))
  expect not ann.may(State {}, state => state.meters.put("m", meter))
}

test "there are at most 2,000 meters" {
  expect technician.may(State {}, state => for i in 0..2_000 { state.meters.put("{i}", meter) })
  expect not technician.may(State {}, state => for i in 0..2_001 { state.meters.put("{i}", meter) })
}

const standard_terms = Terms {
  title: "Chiller 2",
  closes_at: Moment.epoch() + 1h,
  starts_at: Moment.epoch() + 2h,
  ends_at: Moment.epoch() + 5h,
  max_price: 50,
}

const key: MeterKey = ("x", "m")

fn State.set_status(edit self, status: Status) {
  @auctions.put("x", Auction { terms: standard_terms, status })
}

// Returns a State with the auction "x", which limits the east room, where Ann has the meter "m".
fn with_auction(status: Status) -> State {
  var state = State {}
  state.set_status(status)
  state.meters.put("m", meter)
  state.posted_meters.put(key, meter)
  state.loads.put("x", [
    Load { zone: :building, normal_kw: 100, max_kw: none },
    Load { zone: :room("east"), normal_kw: 100, max_kw: 70 },
  ])
  state
}

fn Actor.after(self, at: Duration) -> Actor { Actor { ..self, at } }

type Tenancy = holds_meter | had_meter_in_auction | is_given_meter | has_none

test "no technician is given a meter, and no tenant becomes a technician" {
  (role, tenancy) = (each(tenant_role, technician_role, admin_role), each(Tenancy.all))
  var tx = saved_state.fake_tx("chief", Moment.epoch(), admin_role)
  id = members.add_account(edit tx, "tess", members.no_password(), database).id
  members.set_role(edit tx, id, role, members.allowed_by_app(), database)
  theirs = Meter { ..meter, tenant: id }

  var before = with_auction(:open)
  if tenancy is :holds_meter { before.meters.put("t", theirs) }
  if tenancy is :had_meter_in_auction { before.posted_meters.put(("x", "t"), theirs) }
  var after = copy before
  if tenancy is :is_given_meter { after.meters.put("m", theirs) }

  saved_state.run_rules(before, after, edit tx)
  expect (tx.broken_rule.map(rule => "{rule.text()}") else "none") == match tenancy {
    _ if role == tenant_role => "none"
    :holds_meter | :had_meter_in_auction => "no tenant becomes a technician"
    :is_given_meter => "no technician is given a meter"
    :has_none => "none"
  }
}

test "an auction takes each step in its time" {
  (from, to) = (each(Status.all), each(Status.all))
  at = each(0h, 1h, 2h, 2h + 60s, 2h + 60s + 1us, 5h)
  is_allowed = technician.after(at).may(with_auction(from), state => state.set_status(to))
  expect is_allowed == match (from, to) {
    (:open, :closed) => 1h <= at <= 2h + 60s
    (:open, :missed) => at > 2h + 60s
    (:closed, :settled) => at == 5h
    (:open | :closed, :canceled) => at < 2h
    else => from == to
  }
}

test "an auction isn't edited or removed, and a tenant can't post or cancel one" {
  edited = Auction { terms: Terms { ..standard_terms, max_price: 1 }, status: :canceled }
  expect not technician.may(with_auction(:open), state => state.auctions.put("x", edited))
  expect not technician.may(with_auction(:open), state => state.auctions.remove("x"))
  expect not ann.may(State {}, state => state.set_status(:open))
  expect not ann.may(with_auction(:open), state => state.set_status(:canceled))
}

test "no two auctions pay for the same time" {
  status = each(Status.all)
  second = Auction { terms: standard_terms, status: :open }
  expect technician.may(with_auction(status), state => state.auctions.put("y", second))
    == (status is :canceled | :missed)
}

test "limits and normal use stay as they were posted" {
  expect not technician.may(with_auction(:open), state => state.loads.put("x", []))
  expect not technician.may(with_auction(:open), state => state.posted_meters.remove(key))
}

test "a meter is posted as it is today, and only along with its auction" {
  var before = State {}
  before.meters.put("m", meter)
  (has_auction, normal_kw) = (each(true, false), each(100, 101))
  is_allowed = technician.may(before, state => {
    if has_auction { state.set_status(:open) }
    state.posted_meters.put(key, Meter { ..meter, normal_kw: Power(normal_kw) })
  })

  expect is_allowed == (has_auction and normal_kw == 100)
}

test "no limited zone is given load that its auction didn't count" {
  (status, at) = (each(Status.all), each(0h, 5h - 1us, 5h))
  (name, room, normal_kw) = (each("m", "new"), each("east", "west"), each(0, 100, 101))
  changed = Meter { ..meter, row: Row { room, name: each("1", "2") }, normal_kw: Power(normal_kw) }
  is_allowed =
    technician.after(at).may(with_auction(status), state => state.meters.put(name, changed))
  is_in_force = status is :open | :closed | :settled and at < 5h
  fits = if name == "m" { changed == meter } else { room == "west" or normal_kw == 0 }
  expect is_allowed == (not is_in_force or fits)
}

test "a counted meter keeps its posted place and normal use" {
  lowered = Meter { ..meter, normal_kw: 99.999 }
  moved = Meter { ..meter, row: Row { room: "east", name: "2" } }
  (was, saved) = (each(none, some(meter), some(lowered)), each(meter, lowered, moved))
  (is_limited, tenant) = (each(true, false), each("ann", "bo"))
  var before = with_auction(:open)
  if was is some(earlier) { before.meters.put("m", earlier) } else { before.meters.remove("m") }
  before.loads.put("x", [
    Load { zone: :building, normal_kw: 200, max_kw: none },
    Load { zone: :room(if is_limited { "east" } else { "west" }), normal_kw: 100, max_kw: 70 },
  ])
  expect technician.may(before, state => state.meters.put("m", Meter { ..saved, tenant }))
    == (not is_limited or saved == meter or saved == was)
  expect technician.may(before, state => state.meters.remove("m"))
}

fn State.add_offer(
  edit self,
  owner: Str,
  kw_and_prices: [(Power, Price)] = [(1, 1)],
  round: Int = 1,
) {
  blocks = kw_and_prices.map(((kw, price)) => Block { kw, price })
  @offers.put(("x", round, "m"), Private(owner, Offer { blocks, arrival: "1" }))
}

test "only a meter's tenant changes its offer" {
  expect ann.may(with_auction(:open), state => state.add_offer("ann"))
  expect not ann.may(with_auction(:open), state => state.add_offer("tech"))
  expect not technician.may(with_auction(:open), state => state.add_offer("tech"))

  var offered = with_auction(:open)
  offered.add_offer("ann")
  expect not technician.may(offered, state => state.offers.remove(("x", 1, "m")))
}

test "no offer changes after closing" {
  expect ann.after(1h - 1ms).may(with_auction(:open), state => state.add_offer("ann"))
  expect not ann.after(1h).may(with_auction(:open), state => state.add_offer("ann"))
  expect not ann.may(with_auction(:closed), state => state.add_offer("ann"))
}

test "an offer fits its round's terms and its meter" {
  var open = with_auction(:open)
  expect ann.may(open, state => state.add_offer("ann", [(60, 0), (40, 50)]))
  expect not ann.may(open, state => state.add_offer("ann", [(1, 1), (1, 2), (1, 2)]))
  expect not ann.may(open, state => state.add_offer("ann", [(1, 1), (1, 50.01)]))
  expect not ann.may(open, state => state.add_offer("ann", [(60, 1), (40.001, 2)]))

  open.meters.put("m", Meter { ..meter, tenant: "bo" })
  expect not ann.may(open, state => state.add_offer("ann"))
}

fn first_award(kw: Power, rate: Price) -> Award { Award { parts: [Part { round: 1, kw, rate }] } }

test "prices and awards are set once, at closing" {
  (status, sets_award) = (each(Status.open, Status.closed), each(true, false))
  is_allowed = technician.after(1h).may(with_auction(status), state => {
    state.set_status(:closed)
    if sets_award {
      state.awards.put(key, first_award(1, 1))
    } else {
      state.outcomes.put(("x", 1), [])
    }
  })

  expect is_allowed == (status is :open)
}

test "a new auction has a max_price" {
  max_price: Price? = each(none, some(0), some(50))
  posted = Auction { terms: Terms { ..standard_terms, max_price }, status: :open }
  expect technician.may(State {}, state => state.auctions.put("x", posted))
    == (max_price is not none)
}

test "a new auction ends by the year 9999" {
  last = time.parse("9999-12-31T23:59:59.999999Z") else panic("it's a valid time")
  ends_at = last + each(0us, 1us)
  posted = Auction {
    terms: Terms { ..standard_terms, starts_at: last - 1h, ends_at },
    status: :open,
  }

  expect technician.may(State {}, state => state.auctions.put("x", posted)) == (ends_at == last)
}

test "no rate is above its round's max_price" {
  rate: Price = each(50, 50.01)
  is_allowed = technician.after(1h).may(with_auction(:open), state => {
    state.set_status(:closed)
    state.awards.put(key, first_award(1, rate))
  })

  expect is_allowed == (rate == 50)
}

test "a missed auction is given no award, then or later" {
  before = with_auction(each(Status.open, Status.missed))
  expect not technician.after(3h).may(before, state => {
    state.set_status(:missed)
    state.awards.put(key, first_award(1, 1))
  })
}

// Ann has to cut 10 kW for three hours, at 2.00.
fn with_award(status: Status) -> State {
  var state = with_auction(status)
  state.awards.put(key, first_award(10, 2))
  state
}

test "nobody is given a meter where another tenant has to cut" {
  (status, at) = (each(Status.closed, Status.canceled), each(1h, 5h - 1ms, 5h))
  (has_award, was_deleted, tenant) = (each(true, false), each(true, false), each("ann", "bo"))
  var before = if has_award { with_award(status) } else { with_auction(status) }
  before.meters.put("m", Meter { ..meter, normal_kw: 99 })  // so that giving it to Ann is a change
  if was_deleted { before.meters.remove("m") }
  given = Meter { ..meter, tenant }
  is_allowed = technician.after(at).may(before, state => state.meters.put("m", given))
  expect is_allowed == (tenant == "ann" or not has_award or status is :canceled or at == 5h)
}

const payment_at_96_kw = Payment { delivered_kw: 4, shortfall_kw: 6, amount: 24 }

fn State.measure(edit self) {
  @readings.put(key, [96])
  @payments.put(key, payment_at_96_kw)
}

test "a technician measures an award, after the repair and until it's settled" {
  (actor, status, at) = (each(technician, ann), each(Status.all), each(4h, 5h))
  (has_award, sets_payment) = (each(true, false), each(true, false))
  var before = if has_award { with_award(status) } else { with_auction(status) }

  // The other row is already there, so that each table is tried by itself.
  before.measure()
  if sets_payment { before.payments.remove(key) } else { before.readings.remove(key) }
  is_allowed = actor.after(at).may(before, state => state.measure())
  expect is_allowed == (actor == technician and status is :closed and at == 5h and has_award)
}

test "a payment is what its award and readings come to" {
  (tess, awarded) = (technician.after(5h), with_award(:closed))
  expect tess.may(awarded, state => state.measure())
  expect not tess.may(awarded, state => state.readings.put(key, [96]))
  expect not tess.may(awarded, state => state.payments.put(key, payment_at_96_kw))

  var measured = copy awarded
  measured.measure()
  wrong = each(
    Payment { ..payment_at_96_kw, amount: 24.01 },
    Payment { ..payment_at_96_kw, shortfall_kw: 0 },
  )
  expect not tess.may(measured, state => state.payments.put(key, wrong))
  expect not tess.may(measured, state => state.readings.put(key, [90]))
  expect not tess.may(measured, state => state.readings.remove(key))
  expect not tess.may(measured, state => state.payments.remove(key))
}

test "a repair that has readings is never canceled" {
  var before = with_award(:closed)
  before.readings.put(("x2", "m"), [96])  // These are another auction's.
  expect technician.may(before, state => state.set_status(:canceled))
  before.measure()
  expect not technician.may(before, state => state.set_status(:canceled))
}

test "a settled auction has a payment for every award" {
  tess = technician.after(5h)
  var closed = with_award(:closed)
  expect not tess.may(closed, state => state.set_status(:settled))

  closed.measure()
  closed.awards.put(("x2", "m"), first_award(1, 1))  // This is another auction's.
  expect tess.may(closed, state => state.set_status(:settled))

  closed.awards.put(("x", "n"), first_award(1, 1))
  expect not tess.may(closed, state => state.set_status(:settled))
}

// ## Later rounds

const second_round = Round { status: :open, closes_at: Moment.epoch() + 90m, max_price: 60 }

fn State.set_rounds(edit self, later_rounds: List<Round>, status: Status = :closed) {
  @auctions.put("x", Auction { terms: standard_terms, status, later_rounds })
}

fn with_second_round(status: RoundStatus) -> State {
  var state = with_award(:closed)
  state.outcomes.put(("x", 1), [])
  state.set_rounds([Round { ..second_round, status }])
  state
}

test "a technician opens a round of a closed auction, with a max_price and time to close" {
  (actor, status, opened) = (each(technician, ann), each(Status.all), each(RoundStatus.all))
  (closes, max_price) = (each(1h, 1h + 1us, 2h, 2h + 1us), each(none, some(Price(0))))
  round = Round { status: opened, closes_at: Moment.epoch() + closes, max_price }
  expect actor.after(1h).may(with_auction(status), state => state.set_rounds([round]))
    == (actor == technician
      and status is :closed
      and opened is :open
      and 1h < closes <= 2h
      and max_price is not none)
}

test "a round opens only after the last has ended, and changes no other" {
  (tess, status) = (technician.after(80m), each(RoundStatus.open, RoundStatus.closed))
  (before, second) = (with_second_round(status), Round { ..second_round, status })
  expect tess.may(before, state => state.set_rounds([second, second_round])) == (status is :closed)
  expect not tess.may(before, state => state.set_rounds([]))
  expect not tess.may(before, state => state.set_rounds([], :canceled))
  expect not tess.may(before, state => state.set_rounds([
    Round { ..second, max_price: 1 },
    second_round,
  ]))
}

test "a limit is only lowered, and only as a round opens" {
  (before, opens, at) = (with_auction(:closed), each(true, false), each(0, 1))
  (max_kw, normal_kw) = (each(none, some(Power(69)), some(Power(71))), Kw(each(100, 99)))
  var loads = before.loads_of("x")
  loads[at] = Load { ..loads[at], max_kw, normal_kw }
  is_allowed = technician.after(1h).may(before, state => {
    if opens { state.set_rounds([second_round]) }
    state.loads.put("x", loads)
  })

  expect is_allowed
    == (normal_kw == 100 and if at == 0 { max_kw is none } else { opens and max_kw == 69 })
}

test "a later round closes or is missed in its time, and keeps its terms" {
  (from, to) = (each(RoundStatus.all), each(RoundStatus.all))
  (at, max_price) = (each(90m - 1us, 90m, 2h + 60s, 2h + 60s + 1us), Price(each(60, 61)))
  is_allowed = technician.after(at).may(with_second_round(from), state => {
    state.set_rounds([Round { ..second_round, status: to, max_price }])
  })

  expect is_allowed
    == (max_price == 60 and match (from, to) {
      (:open, :closed) => 90m <= at <= 2h + 60s
      (:open, :missed) => at > 2h + 60s
      else => from == to
    })
}

test "an offer is for the open round, within its max_price and what the meter has left" {
  (offerer, open) = (ann.after(90m - 1us), with_second_round(:open))
  expect offerer.may(open, state => state.add_offer("ann", [(90, 60)], 2))
  expect not offerer.may(open, state => state.add_offer("ann", [(90.001, 60)], 2))
  expect not offerer.may(open, state => state.add_offer("ann", [(90, 60.01)], 2))
  expect not ann.after(90m).may(open, state => state.add_offer("ann", round: 2))
  expect not ann.may(with_second_round(:closed), state => state.add_offer("ann", round: 2))
  for round in [1, 3] {
    expect not ann.may(open, state => state.add_offer("ann", round: round))
  }
}

fn may_close_with(make_edit: fn(edit State), status: RoundStatus = :closed) -> Bool {
  technician.after(if status is :closed { 90m } else { 3h })
    .may(with_second_round(:open), state => {
      state.set_rounds([Round { ..second_round, status }])
      make_edit(edit state)
    })
}

fn may_award(parts: List<Part>, status: RoundStatus = :closed) -> Bool {
  may_close_with(state => state.awards.put(key, Award { parts }), status)
}

test "a later round adds a part, within normal use and its max_price, and changes nothing else" {
  (first, second) = (Part { round: 1, kw: 10, rate: 2 }, Part { round: 2, kw: 90, rate: 60 })
  expect may_award([first, second])
  expect not may_award([first, second], :missed)
  expect not may_award([second])
  expect not may_award([Part { ..first, rate: 60 }, second])
  expect not may_award([first, Part { ..second, kw: 90.001 }])
  expect not may_award([first, Part { ..second, rate: 60.01 }])
  expect not may_award([first, Part { ..second, round: 3 }])
  expect not may_close_with(state => state.awards.remove(key))
  expect may_close_with(state => state.outcomes.put(("x", 2), []))
  expect not may_close_with(state => state.outcomes.remove(("x", 1)))
}

test "nothing is measured or settled while a round is open, and none opens after that" {
  (tess, status) = (technician.after(5h), each(RoundStatus.open, RoundStatus.missed))
  var before = with_second_round(status)
  expect tess.may(before, state => state.measure()) == (status is :missed)

  before.measure()
  second = Round { ..second_round, status }
  expect tess.may(before, state => state.set_rounds([second], :settled)) == (status is :missed)
  expect not technician.after(1h).may(before, state => state.set_rounds([second, second_round]))
}

// ## Extending and shortening

// Keeps the posted end, unless the new end is before it.
fn State.set_end(edit self, ends: Duration) {
  auction = @auctions.get("x") else panic("there's an auction")
  terms = Terms { ..auction.terms, ends_at: Moment.epoch() + ends }
  extended_from = min(auction.posted_end(), terms.ends_at)
  @auctions.put("x", Auction { ..auction, terms, extended_from })
}

test "a technician moves the end of an open or closed auction, to a later time in the future" {
  (actor, status) = (each(technician, ann), each(Status.all))
  (at, ends) = (each(0h, 6h - 1us, 6h), each(5h - 1us, 5h + 1us, 6h))
  expect actor.after(at).may(with_auction(status), state => state.set_end(ends))
    == (actor == technician and status is :open | :closed and ends > 5h and ends > at)
}

test "a technician moves an end back, but not into the past or to before the posted end" {
  (actor, status) = (each(technician, ann), each(Status.all))
  (at, ends) = (each(0h, 6h - 1us, 6h), each(5h - 1us, 5h, 6h))
  var before = with_auction(status)
  before.set_end(7h)
  expect actor.after(at).may(before, state => state.set_end(ends))
    == (actor == technician and status is :open | :closed and ends >= 5h and ends > at)
}

test "the posted end is the one at posting, whatever step follows" {
  extended_from = each(none, some(Moment.epoch() + 4h), some(standard_terms.ends_at))
  posted = Auction { terms: standard_terms, status: :open, extended_from }
  canceled = Auction { ..posted, status: :canceled }
  extended = Auction { ..posted, terms: Terms { ..standard_terms, ends_at: Moment.epoch() + 6h } }
  is_kept = extended_from != Moment.epoch() + 4h
  expect technician.may(State {}, state => state.auctions.put("x", posted)) == is_kept
  expect technician.may(with_auction(:open), state => state.auctions.put("x", canceled)) == is_kept
  expect technician.may(with_auction(:open), state => state.auctions.put("x", extended))
    == (extended_from == standard_terms.ends_at)
}

test "extending changes nothing else" {
  (tess, before) = (technician.after(1h), with_award(:closed))
  terms = Terms { ..standard_terms, ends_at: Moment.epoch() + 6h }
  extended = Auction { terms, status: :closed, extended_from: standard_terms.ends_at }
  saved = each(
    extended,
    Auction { ..extended, status: :canceled },
    Auction { ..extended, later_rounds: [second_round] },
    Auction { ..extended, terms: Terms { ..terms, max_price: 1 } },
    Auction { ..extended, terms: Terms { ..terms, starts_at: terms.starts_at + 1h } },
  )
  award = each(first_award(10, 2), first_award(9, 2), first_award(10, 1))
  is_allowed = tess.may(before, state => {
    state.auctions.put("x", saved)
    state.awards.put(key, award)
  })

  expect is_allowed == (saved == extended and award == first_award(10, 2))
}

test "no repair's end moves once there are readings" {
  var measured = with_award(:closed)
  measured.measure()
  expect not technician.after(5h).may(measured, state => state.set_end(6h))
  measured.set_end(7h)
  expect not technician.may(measured, state => state.set_end(6h))
}

test "no repair is extended into another auction's time" {
  (status, ends) = (each(Status.all), each(6h, 6h + 1us, 8h))
  var before = with_auction(:closed)
  terms = Terms { ..standard_terms, starts_at: Moment.epoch() + 6h, ends_at: Moment.epoch() + 7h }
  before.auctions.put("y", Auction { terms, status })
  expect technician.may(before, state => state.set_end(ends))
    == (ends == 6h or status is :canceled | :missed)
}

test "no repair is extended past the year 9999" {
  last = time.parse("9999-12-31T23:59:59.999999Z") else panic("it's a valid time")
  var before = with_auction(:open)
  terms = Terms { ..standard_terms, starts_at: last - 2h, ends_at: last - 1h }
  before.auctions.put("x", Auction { terms, status: :open })
  expect technician.may(before, state => state.set_end(last - Moment.epoch()))
  expect not technician.may(before, state => state.set_end(last - Moment.epoch() + 1us))
}

test "a repair that has ended is only extended if its meters still fit it" {
  (at, has_award, tenant) = (each(5h - 1us, 5h), each(true, false), each("ann", "bo"))
  (name, room, normal_kw) = (each("m", "new"), each("east", "west"), each(0, 100, 101))
  var before = if has_award { with_award(:closed) } else { with_auction(:closed) }
  before.meters.put(name, Meter {
    tenant,
    row: Row { room, name: "2" },
    normal_kw: Power(normal_kw),
  })

  keeps_tenant = tenant == "ann" or name == "new" or not has_award
  is_counted = room == "west" or normal_kw <= if name == "m" { 100 } else { 0 }
  expect technician.after(at).may(before, state => state.set_end(6h))
    == (at < 5h or (keeps_tenant and is_counted))
}
