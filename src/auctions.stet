// The routes that post, show and cancel auctions. There's one auction for each repair.
import error
import json { Json }
import server/http { Created, Reply, Request, Response, SignedIn, Staff }
import server/verbs { Verbs }
import ./access { Viewer }
import ./awards { Outcome, watts_over }
import ./checks { Limit, Time, bad_field }
import ./loads { Load }
import ./memory
import ./meters { MeterList }
import ./state { Auction, State, Status, database }
import ./terms { RoundStatus, Terms, Title, longest_repair }
import ./units { Kw, Power, Price }
import ./zones { Zone }

pub fn add_routes(edit router: http.Router<Text>) {
  router.write("POST /auctions", post)
  router.read("GET /auctions", list)
  router.read("GET /auctions/:id", show)
  router.read("GET /auctions/:id/meters", list_meters)
  router.write("POST /auctions/:id/cancel", cancel)
}

// ## Showing

pub data AuctionView is Json {
  id: Text,
  title: Text,
  status: Status,
  closes_at: Moment,
  starts_at: Moment,
  ends_at: Moment,
  max_price: Price?,
  open_round: Int??,  // null if there's none

  // A list of auctions leaves these out.
  unmet_limits: List<UnmetLimit>? = none,
  zones: List<ZoneView>? = none,
  rounds: List<RoundView>? = none,
}

pub data ZoneView {
  zone: Zone,
  max_kw: Power?,
  price: Price?,
  missing_kw: Kw?,
  normal_kw: Kw? = none,
  needed_kw: Kw? = none,
  cut_kw: Kw? = none,
}

pub data UnmetLimit { zone: Zone, missing_kw: Kw }

pub data RoundView {
  round: Int,
  status: RoundStatus,
  closes_at: Moment,
  max_price: Price?,
  prices: List<ZonePrice>??,  // null unless it's closed
}

pub data ZonePrice { zone: Zone, price: Price }

fn summary(id: Str, auction: Auction) -> AuctionView {
  Terms { title, closes_at, starts_at, ends_at, max_price } = auction.terms
  AuctionView {
    id,
    title,
    status: auction.status,
    closes_at,
    starts_at,
    ends_at,
    max_price,
    open_round: some(auction.open_round()),
  }
}

spec fn shows_prices(round: RoundView, saved: List<Outcome>?) -> Bool {
  outcomes = saved else return round.prices is some(none)
  round.prices is some(some(prices))
    and prices.size == outcomes.size
    and every i, it in outcomes { prices[i].zone == it.zone and prices[i].price == it.price }
}

pub fn view(state: State, viewer: Viewer, id: Str) -> AuctionView {
  spec is_void = state.auctions.row(id)?.status is some(:canceled | :missed)

  // Before closing, or once it's void, nobody has to cut, so nothing says that a limit is met.
  claim if succeeds and (is_void or not state.outcomes.has((id, 1))) {
    result.unmet_limits is none and result.zones is some(shown) and every zone in shown {
      zone.cut_kw is none and zone.missing_kw is none and zone.price is none
    }
  }

  // Every limit that all the rounds' cuts miss is named, with its missing kilowatts, and no other
  // is.
  claim if succeeds
      and not is_void
      and state.outcomes.has((id, 1))
      and state.loads.row(id) is some(loads) {
    result.unmet_limits is some(unmet)
      and (every i, load in loads {
        if watts_over(load, state.watts_bought(id, i)) > 0 {
          unmet.any(
            it => it.zone == load.zone
              and it.missing_kw.units == watts_over(load, state.watts_bought(id, i))
          )
        }
      })
      and unmet.size
        == range_list(0, loads.size).count(i => watts_over(loads[i], state.watts_bought(id, i)) > 0)
  }

  // Each zone is shown with its latest limit, round 1's price, and what's still missing.
  claim if succeeds
      and not is_void
      and state.outcomes.row((id, 1)) is some(first)
      and state.loads.row(id) is some(loads) {
    result.zones is some(shown) and every i, load in loads {
      shown.get(i) is some(zone)
        and zone.zone == load.zone
        and zone.max_kw == load.max_kw
        and zone.price == first.get(i)?.price
        and zone.missing_kw?.units == watts_over(load, state.watts_bought(id, i))
    }
  }

  // Every round is shown, oldest first, with the prices that were saved for it, unless it's void.
  claim if succeeds {
    result.rounds is some(shown)
      and shown.size == state.auctions.row(id)?.latest_round()
      and every i, round in shown {
        round.round == i + 1
          and shows_prices(round, if is_void { none } else { state.outcomes.row((id, i + 1)) })
      }
  }

  auction = access.auction(state, viewer, id)
  outcomes = if auction.status.is_void() { none } else { state.standing(id) }
  var zones = List<ZoneView>()
  for at, load in state.loads_of(id) {
    zones.push(zone_view(viewer, load, outcomes.map(all => all[at])))
  }

  saved = state.outcomes_of(id)
  var rounds = List<RoundView>()
  for i in 0..auction.latest_round() { rounds.push(round_view(auction, i + 1, saved[i])) }

  AuctionView {
    ..summary(id, auction),
    unmet_limits: outcomes.map(all => unmet_limits(all)),
    zones,
    rounds,
  }
}

fn round_view(auction: Auction, number: Int, saved: List<Outcome>?) -> RoundView {
  round = auction.round(number) else panic("each round up to the latest is there")
  outcomes = if auction.status.is_void() { none } else { saved }
  RoundView {
    round: number,
    status: round.status,
    closes_at: round.closes_at,
    max_price: round.max_price,
    prices: some(outcomes.map(all => all.map(it => ZonePrice { zone: it.zone, price: it.price }))),
  }
}

fn zone_view(viewer: Viewer, load: Load, outcome: Outcome?) -> ZoneView {
  shown = ZoneView {
    zone: load.zone,
    max_kw: load.max_kw,
    price: outcome?.price,
    missing_kw: outcome?.missing_kw,
  }

  if not viewer.sees_totals() { return shown }
  ZoneView {
    ..shown,
    normal_kw: load.normal_kw,
    needed_kw: load.excess_after(0),
    cut_kw: outcome?.cut_kw,
  }
}

fn unmet_limits(outcomes: [Outcome]) -> List<UnmetLimit> {
  outcomes
    .filter(it => it.missing_kw > 0)
    .map(it => UnmetLimit { zone: it.zone, missing_kw: it.missing_kw })
}

fn show(caller: SignedIn<Text>, request: Request, id: Str) -> AuctionView {
  database.read(request, state => view(state, access.viewer_for(caller), id))
}

type PageSize = Int where 1 <= it <= 200
data PageWanted is http.Query { from: Text = "", limit: PageSize = 50 }
data AuctionList is Json { auctions: List<AuctionView>, next: Text? }

fn list(caller: SignedIn<Text>, request: Request, wanted: PageWanted) -> AuctionList {
  database.read(request, state => {
    viewer = access.viewer_for(caller)
    page = state.auctions.all().reversed().page(wanted.from, wanted.limit, (id, auction) => {
      if viewer.sees_auction(state, id) { some(summary(id, auction)) } else { none }
    })

    AuctionList { auctions: page.items, next: page.next }
  })
}

fn list_meters(caller: SignedIn<Text>, request: Request, id: Str) -> MeterList {
  database.read(request, state => {
    meters.list_of(access.posted_meters(state, access.viewer_for(caller), id))
  })
}

// ## Posting and canceling

type Limits = List<Limit> where 1 <= it.size <= 1_000, "must have 1 to 1,000 limits"

data NewAuction is Json {
  title: Title,
  closes_at: Time,
  starts_at: Time,
  ends_at: Time,
  max_price: Price,
  limits: Limits,
}

fn NewAuction.terms(self, now: Moment) -> Terms {
  NewAuction { title, closes_at, starts_at, ends_at, max_price, .. } = self
  if closes_at <= now { fail bad_field("closes_at", "must be in the future") }
  if starts_at < closes_at { fail bad_field("starts_at", "can't be before closes_at") }
  if ends_at <= starts_at or ends_at - starts_at > longest_repair {
    fail bad_field("ends_at", "must be after starts_at, by at most 31 days")
  }

  Terms { title, closes_at, starts_at, ends_at, max_price }
}

fn NewAuction.loads(self, state: State) -> List<Load> {
  // Each zone has the limit that was sent for it, and no other zone has one.
  claim if succeeds {
    every limit in @limits {
      result.any(load => load.zone == limit.zone and load.max_kw == limit.max_kw)
    }
  }

  claim if succeeds {
    every load in result {
      if load.max_kw is some(max_kw) { @limits.has(Limit { zone: load.zone, max_kw }) }
    }
  }

  limits = checks.limits_by_zone(@limits)
  loads.survey(state.meters.all().values(), limits) catch unknown {
    at = @limits.find_where(limit => limit.zone == unknown.zone) else panic("it's from a limit")
    fail bad_field("limits[{at}].zone", "has no meter")
  }
}

fn post(caller: Staff<Text>, request: Request, new: NewAuction) -> Response {
  spare = memory.spare_bytes()
  database.write(request, caller, (state, tx) => {
    id = tx.new_id()
    terms = new.terms(tx.now)
    checks.check_time_is_free(state, id, terms)
    state.loads.insert(id, new.loads(state))
    memory.check_room_for_round(state, state.meters.size(), spare)
    state.auctions.insert(id, Auction { terms, status: :open })
    for (name, meter) in state.meters.all().to_list() {
      state.posted_meters.insert((id, name), meter)
    }

    Created(view(state, access.writer_for(tx), id)).respond()
  })
}

fn cancel(caller: Staff<Text>, request: Request, id: Str) -> Response {
  database.write(request, caller, (state, tx) => {
    viewer = access.writer_for(tx)
    auction = access.auction(state, viewer, id)
    if auction.status is :missed { fail checks.wrong_status(auction) }
    if auction.status is not :canceled and state.has_started(id, auction, tx.now) {
      fail error.conflict("The cuts have started, so they have to be paid for.", code: "started")
    }

    state.auctions.put(id, Auction { ..auction, status: :canceled })
    http.json_of(200, view(state, viewer, id))
  })
}
