// The stored data, and the rules that every change to it has to pass.
part announced, standing, steps

import time
import server/private_rows { Private }
import server/saved_state { Tx }
import server/store
import ./access
import ./awards { Decision, Outcome, decide, watts_over }
import ./closing
import ./loads { Load, Meter, is_survey_of }
import ./parts { Award, Part, watts_in }
import ./payments { Payment, Readings, cents_earned, pay }
import ./terms { Block, Blocks, Round, RoundStatus, Terms, max_rounds }
import ./units { Kw }
import ./zones { Zone }

// A higher role includes the lower ones.
pub const tenant_role = 0
pub const technician_role = 1
pub const admin_role = 2

// This bounds the work of closing an auction, which other writers have to wait for.
pub const max_meters = 2_000

pub data MeterIndexes { tenant: store.Index<Text> }

pub MeterIndexes is store.Indexes<Text, Meter> {
  fn add_keys(edit self, _name: Text, meter: Meter) { @tenant.add(meter.tenant) }
}

pub type Status = open | closed | settled | canceled | missed

// A void auction shows no results, pays nothing and leaves its time free.
pub fn Status.is_void(self) -> Bool { self is :canceled | :missed }

table Status.of_first_round(self) -> RoundStatus {
  :open               => :open
  :closed or :settled => :closed
  :canceled           => :canceled
  :missed             => :missed
}

// Round 1 goes by `terms` and `status`. Only an auction that has closed gets `later_rounds`.
pub data Auction {
  terms: Terms,
  status: Status,
  later_rounds: List<Round> = [],
  extended_from: Moment? = none,  // the posted end, from the first time that the end is moved
}
  where later_rounds.size < max_rounds,
    later_rounds.is_empty() or status is not :open | :missed,
    if extended_from is some(posted) { terms.starts_at < posted <= terms.ends_at }

// An earlier release didn't keep this, so the end that it saved counts as posted.
pub fn Auction.posted_end(self) -> Moment { @extended_from else @terms.ends_at }

// Rounds are numbered from 1.
pub fn Auction.latest_round(self) -> Int { @later_rounds.size + 1 }

pub fn Auction.round(self, number: Int) -> Round? {
  // Routes and rules both call this, so only these claims would notice a mistake in it.
  claim (result is not none) == (1 <= number <= @later_rounds.size + 1)
  claim if number == 1 {
    result?.closes_at == @terms.closes_at and result?.max_price == @terms.max_price
  }

  claim every i, saved in @later_rounds {
    if number == i + 2 {
      result
        == Round { ..saved, status: if @status is :canceled { :canceled } else { saved.status } }
    }
  }

  if not 1 <= number <= @latest_round() { return none }
  if number == 1 {
    return Round {
      status: @status.of_first_round(),
      closes_at: @terms.closes_at,
      max_price: @terms.max_price,
    }
  }

  later = @later_rounds[number - 2]
  if @status is :canceled { Round { ..later, status: :canceled } } else { later }
}

pub fn Auction.open_round(self) -> Int? {
  // Routes and rules both call this, so only this claim would notice a mistake in it.
  claim result == match @status {
    :open => some(1)
    :closed if @later_rounds.last()?.status == :open => some(@later_rounds.size + 1)
    else => none
  }

  is_open = @status is :open | :closed and @round(@latest_round())?.status == :open
  if is_open { @latest_round() } else { none }
}

// Ends the open round, as closed or missed.
pub fn Auction.end_round(edit self, is_missed: Bool) {
  require @open_round() is not none

  if @status is :open {
    @status = if is_missed { :missed } else { :closed }
  } else {
    @later_rounds[@later_rounds.size - 1].status = if is_missed { :missed } else { :closed }
  }
}

pub data AuctionIndexes { closes: store.Due, ends: store.Index<Moment> }

pub AuctionIndexes is store.Indexes<Text, Auction> {
  fn add_keys(edit self, _id: Text, auction: Auction) {
    if auction.open_round() is some(number) { @closes.add(auction.round(number)?.closes_at) }
    if not auction.status.is_void() { @ends.add(auction.terms.ends_at) }
  }
}

// An auction's id and a meter's name.
pub type MeterKey = (Text, Text)

// An auction's id and a round's number.
pub type RoundKey = (Text, Int)

// An auction's id, a round's number and a meter's name.
pub type OfferKey = (Text, Int, Text)

pub data PostedIndexes { tenant_and_auction: store.Index<(Text, Text)> }

pub PostedIndexes is store.Indexes<MeterKey, Meter> {
  fn add_keys(edit self, key: MeterKey, meter: Meter) {
    @tenant_and_auction.add((meter.tenant, key.0))
  }
}

// `arrival` sorts offers by when they were last changed, which breaks ties.
pub data Offer { blocks: Blocks, arrival: Text }

pub type State {
  pub meters: store.Table<Text, Meter, store.InMemory, MeterIndexes> = store.Table(),  // by name
  pub auctions: store.Table<Text, Auction, store.InMemory, AuctionIndexes> = store.Table(),
  pub loads: store.Table<Text, List<Load>> = store.Table(),  // by auction, with the latest limits

  // Each meter as it was when the auction was posted, so that an edit can't change what a tenant
  // agreed to.
  pub posted_meters: store.Table<MeterKey, Meter, store.InMemory, PostedIndexes> = store.Table(),
  pub offers: store.Table<OfferKey, Private<Offer>> = store.Table(),
  pub awards: store.Table<MeterKey, Award> = store.Table(),
  pub outcomes: store.Table<RoundKey, List<Outcome>> = store.Table(),  // one for each load
  pub readings: store.Table<MeterKey, Readings> = store.Table(),
  pub payments: store.Table<MeterKey, Payment> = store.Table(),  // provisional until it's settled
}

pub State is store.Tables {
  offers as store.key_version(2, by: first_round_offer)
  outcomes as store.key_version(2, by: first_round)
}

// What was saved before there were rounds belongs to round 1.
fn first_round(id: Text) -> RoundKey? { (id, 1) }
fn first_round_offer(key: MeterKey) -> OfferKey? { (key.0, 1, key.1) }

pub const database = saved_state.Database<State>.new()

pub fn State.loads_of(self, id: Str) -> List<Load> {
  @loads.get(id) else panic("an auction is posted with its loads")
}

// Readings and settling show that the cuts started, even if the clock has since been set back.
pub fn State.has_started(self, id: Str, auction: Auction, now: Moment) -> Bool {
  now >= auction.terms.starts_at or auction.status is :settled or @readings.count_under(id) > 0
}

// The auction's awards that have no payment yet.
pub fn State.unmeasured_awards(self, id: Str) -> List<MeterKey> {
  // Settling and its rule both call this, so only these claims would notice a mistake in it.
  claim every key in result { key.0 == id and @awards.has(key) and not @payments.has(key) }
  claim every name: Text {
    if @awards.has((id, name)) { @payments.has((id, name)) or result.has((id, name)) }
  }

  @awards.all().under(id).keys().filter(key => not @payments.has(key))
}

// Whether the member holds a meter, or had one in any auction.
pub fn State.has_tenant(self, member_id: Str) -> Bool {
  // Appointing and its rule both call this, so only these claims would notice a mistake in it.
  claim every name: Text {
    if @meters.row(name)?.tenant == member_id { result }
  }

  claim every key: MeterKey {
    if @posted_meters.row(key)?.tenant == member_id { result }
  }

  posted = @posted_meters.all_by(it => it.tenant_and_auction).under(member_id).limit(1)
  @meters.count_by(it => it.tenant, member_id) > 0 or not posted.to_list().is_empty()
}

// Whether an auction other than `id` pays for any of the same time.
pub fn State.has_overlap(self, id: Str, terms: Terms) -> Bool {
  // Routes and their rule both call this, so only this claim would notice a mistake in it.
  claim result == any other_id: Text {
    other_id != id
      and @auctions.row(other_id) is some(other)
      and other.status is not :canceled | :missed
      and max(other.terms.starts_at, terms.starts_at) < min(other.terms.ends_at, terms.ends_at)
  }

  ending_later = @auctions.all_by(it => it.ends).after(terms.starts_at).to_list()
  ending_later.any(((other_id, other)) => other_id != id and other.terms.overlaps(terms))
}

// Whether someone other than `tenant` has an award at this meter, for a repair that hasn't ended.
pub fn State.is_awarded_to_other(self, name: Str, tenant: Str, now: Moment) -> Bool {
  // Saving a meter and its rule both call this, so only this claim would notice a mistake in it.
  claim result == any id: Text {
    @auctions.row(id) is some(auction)
      and auction.status is not :canceled | :missed
      and now < auction.terms.ends_at
      and @awards.has((id, name))
      and @posted_meters.row((id, name))?.tenant != tenant
  }

  unfinished = @auctions.all_by(it => it.ends).after(now).to_list()
  unfinished.any(((id, _)) => {
    @awards.has((id, name)) and @posted_meters.get((id, name))?.tenant != tenant
  })
}

// Finds a meter that has another tenant than the one who has its award in this auction.
pub fn State.handed_over_meter(self, id: Str) -> Text? {
  // Extending and its rule both call this, so only these claims would notice a mistake in it.
  claim if result is some(name) { @is_handed_over(id, name) }
  claim if result is none {
    every name: Text { not @is_handed_over(id, name) }
  }

  meters = @meters.all().to_list()
  meters.first_where(((name, meter)) => {
    @awards.has((id, name)) and @posted_meters.get((id, name))?.tenant != meter.tenant
  })?.0
}

spec fn State.is_handed_over(self, id: Str, name: Str) -> Bool {
  @awards.has((id, name))
    and @meters.row(name) is some(meter)
    and @posted_meters.row((id, name))?.tenant != meter.tenant
}

// The auction's limit on `zone` is in force, and the meter draws more there than it was counted
// for.
spec fn State.undercounts(
  self,
  id: Text,
  zone: Zone,
  name: Str,
  meter: Meter,
  now: Moment,
) -> Bool {
  @auctions.row(id) is some(auction)
    and auction.status is not :canceled | :missed
    and now < auction.terms.ends_at
    and @exceeds_count(id, zone, name, meter)
}

spec fn State.exceeds_count(self, id: Str, zone: Zone, name: Str, meter: Meter) -> Bool {
  @loads.row(id) is some(loads)
    and loads.any(load => load.zone == zone and load.max_kw is not none)
    and zone.has(meter.row)
    and meter.normal_kw > 0
    and if @posted_meters.row((id, name)) is some(posted) and zone.has(posted.row) {
      meter.normal_kw > posted.normal_kw
    }
}

// Finds a limit that this meter would put uncounted load under, as its auction's id and its zone.
pub fn State.undercounted_limit(self, name: Str, meter: Meter, now: Moment) -> (Text, Zone)? {
  // Saving a meter and its rule both call this, so only these claims would notice a mistake in it.
  claim if result is some((id, zone)) { @undercounts(id, zone, name, meter, now) }
  claim if result is none {
    every id: Text {
      every zone: Zone { not @undercounts(id, zone, name, meter, now) }
    }
  }

  unfinished = @auctions.all_by(it => it.ends).after(now).keys()
  for done, id in unfinished {
    invariant every i in 0..done {
      every zone: Zone { not @undercounts(unfinished[i], zone, name, meter, now) }
    }

    posted = @posted_meters.get((id, name))
    found = @loads.read(id, loads => meter.grown_under_limit(posted, loads))
      else panic("an auction is posted with its loads")
    if found is some(zone) { return (id, zone) }
  }

  none
}

// Finds a meter that has uncounted load under one of this auction's limits, and that limit's zone.
pub fn State.undercounted_meter(self, id: Str) -> (Text, Zone)? {
  // Extending and its rule both call this, so only these claims would notice a mistake in it.
  claim if result is some((name, zone)) {
    @meters.row(name) is some(meter) and @exceeds_count(id, zone, name, meter)
  }

  claim if result is none {
    every name: Text {
      every zone: Zone {
        if @meters.row(name) is some(meter) { not @exceeds_count(id, zone, name, meter) }
      }
    }
  }

  (meters, loads) = (@meters.all().to_list(), @loads_of(id))
  for done, (name, meter) in meters {
    invariant every i in 0..done {
      every zone: Zone { not @exceeds_count(id, zone, meters[i].0, meters[i].1) }
    }

    posted = @posted_meters.get((id, name))
    if meter.grown_under_limit(posted, loads) is some(zone) { return (name, zone) }
  }

  none
}

// The auction's limits are in force, and it counted the meter under one of them, in another place
// or with another normal use.
spec fn State.miscounts(self, id: Text, name: Str, meter: Meter, now: Moment) -> Bool {
  @auctions.row(id) is some(auction)
    and auction.status is not :canceled | :missed
    and now < auction.terms.ends_at
    and @posted_meters.row((id, name)) is some(posted)
    and (posted.row != meter.row or posted.normal_kw != meter.normal_kw)
    and @loads.row(id) is some(loads)
    and loads.any(load => load.max_kw is not none and load.zone.has(posted.row))
}

// Finds an auction that relies on other figures for this meter.
pub fn State.miscounting_auction(self, name: Str, meter: Meter, now: Moment) -> Text? {
  // Saving a meter and its rule both call this, so only these claims would notice a mistake in it.
  claim if result is some(id) { @miscounts(id, name, meter, now) }
  claim if result is none {
    every id: Text { not @miscounts(id, name, meter, now) }
  }

  unfinished = @auctions.all_by(it => it.ends).after(now).keys()
  for done, id in unfinished {
    invariant every i in 0..done { not @miscounts(unfinished[i], name, meter, now) }

    posted = @posted_meters.get((id, name)) else continue
    if meter.draws_like(posted) { continue }
    is_counted = @loads.read(id, loads => posted.is_under_limit(loads))
      else panic("an auction is posted with its loads")
    if is_counted { return id }
  }

  none
}

pub State is saved_state.Stored {
  keeps_members = true

  // This runs after every change, whichever route or job made it. If a rule is broken, nothing is
  // saved. Each `proved require` also has the prover show that no route or job can break its rule.
  fn rules(before: State, after: State, edit tx: Tx) {
    // A new table won't compile until it's listed here.
    State { meters, auctions, loads, posted_meters, offers, awards, outcomes, readings, payments } =
      after
    by_technician = tx.role >= technician_role

    staff_only = meters.all_changes(before.meters, (_, _, _) => by_technician)
    kept_staff_only = tx.keeps_rule("only a technician changes a meter", staff_only)
    proved require kept_staff_only

    to_tenants = meters.all_changes(before.meters, (_, _, meter) => {
      holder = tx.members.get(meter?.tenant else return true) else return true
      holder.role < technician_role
    })

    kept_to_tenants = tx.keeps_rule("no technician is given a meter", to_tenants)
    proved require kept_to_tenants

    // A new tenant wouldn't know to cut, and the old one would be shown their use and paid by it.
    stays_with_award = meters.all_changes(before.meters, (name, _, meter) => {
      not after.is_awarded_to_other(name, meter?.tenant else return true, tx.now)
    })

    kept_stays_with_award =
      tx.keeps_rule("nobody is given a meter where another tenant has to cut", stays_with_award)
    proved require kept_stays_with_award

    // An auction only buys cuts for the load that it counted, so any more could overload a zone.
    all_counted = meters.all_changes(before.meters, (name, _, meter) => {
      after.undercounted_limit(name, meter else return true, tx.now) is none
    })

    kept_all_counted =
      tx.keeps_rule("no limited zone is given load that its auction didn't count", all_counted)
    proved require kept_all_counted

    // Cuts are awarded and paid by the posted figures, so those have to stay true.
    stays_as_counted = meters.all_changes(before.meters, (name, was, meter) => {
      saved = meter else return true
      saved.draws_like(was) or after.miscounting_auction(name, saved, tx.now) is none
    })

    kept_stays_as_counted =
      tx.keeps_rule("a counted meter keeps its posted place and normal use", stays_as_counted)
    proved require kept_stays_as_counted

    // This one is only checked, since a proof can't tell which roles a change has set.
    appointed = tx.members.new_roles().filter(new => new.role >= technician_role)
    tx.guard_rule(
      "no tenant becomes a technician",
      not appointed.any(new => after.has_tenant(new.id)),
    )

    tx.guard_rule("there are at most 2,000 meters", meters.size() <= max_meters)

    moves_forward = auctions.all_changes(before.auctions, (_, was, auction) => {
      is_next_step(was, auction, tx.now, by_technician)
    })

    kept_moves_forward = tx.keeps_rule(
      "an auction keeps its terms, but for its end, and takes each step in its time",
      moves_forward,
    )
    proved require kept_moves_forward

    // Readings are paid by the award as it stands, so a clock that's set back mustn't add to it.
    before_readings = auctions.all_changes(before.auctions, (id, _, auction) => {
      auction?.open_round() is none or auction?.status == :open or readings.count_under(id) == 0
    })

    kept_before_readings = tx.keeps_rule("no round opens once there are readings", before_readings)
    proved require kept_before_readings

    // Readings show that the cuts were made, whatever the clock says, so they have to be paid for.
    still_pays = auctions.all_changes(before.auctions, (id, _, auction) => {
      auction?.status != :canceled or readings.count_under(id) == 0
    })

    kept_still_pays = tx.keeps_rule("a repair that has readings is never canceled", still_pays)
    proved require kept_still_pays

    // A payment is worked out as its readings are entered, for the repair's length at that time.
    keeps_length = auctions.all_changes(before.auctions, (id, _, _) => {
      not moves_end(before, after, id) or readings.count_under(id) == 0
    })

    kept_length = tx.keeps_rule("no repair's end moves once there are readings", keeps_length)
    proved require kept_length

    // Tenants priced their offers for at least the posted hours.
    keeps_posted_end = auctions.all_changes(before.auctions, (_, was, auction) => {
      saved = auction else return false
      posted_end = was?.posted_end() else saved.terms.ends_at
      saved.posted_end() == posted_end and saved.terms.ends_at >= posted_end
    })

    kept_posted_end = tx.keeps_rule("no repair ends before its posted end", keeps_posted_end)
    proved require kept_posted_end

    // The rules on meters lapse when a repair ends, so what they'd have refused may have happened.
    meters_still_fit = auctions.all_changes(before.auctions, (id, was, _) => {
      has_ended = was is some(earlier) and tx.now >= earlier.terms.ends_at
      not (has_ended and moves_end(before, after, id))
        or (after.handed_over_meter(id) is none and after.undercounted_meter(id) is none)
    })

    kept_meters_still_fit = tx.keeps_rule(
      "a repair that has ended is only extended if its meters still fit it",
      meters_still_fit,
    )
    proved require kept_meters_still_fit

    stays_apart = auctions.all_changes(before.auctions, (id, was, auction) => {
      auction is some(saved) and not (gains_time(was, saved) and after.has_overlap(id, saved.terms))
    })

    kept_stays_apart = tx.keeps_rule("no two auctions pay for the same time", stays_apart)
    proved require kept_stays_apart

    has_max_price = auctions.all_changes(before.auctions, (_, was, auction) => {
      was is not none or auction?.terms.max_price is not none
    })

    kept_has_max_price = tx.keeps_rule("a new auction has a max_price", has_max_price)
    proved require kept_has_max_price

    // RFC 3339 has no later years.
    has_readable_times = auctions.all_changes(before.auctions, (_, was, auction) => {
      auction is some(saved)
        and (not gains_time(was, saved) or saved.terms.ends_at.ms() <= time.max_millis)
    })

    kept_has_readable_times =
      tx.keeps_rule("a new or extended auction ends by the year 9999", has_readable_times)
    proved require kept_has_readable_times

    as_posted = posted_meters.all_changes(before.posted_meters, ((id, name), _, meter) => {
      is_new(before, after, id) and meter == meters.get(name)
    })

    kept_as_posted = tx.keeps_rule("an auction's meters stay as they were posted", as_posted)
    proved require kept_as_posted

    only_lowered = loads.all_changes(before.loads, (id, was, now) => {
      is_new(before, after, id) or (gains_round(before, after, id) and lowers_limits(was, now))
    })

    kept_only_lowered = tx.keeps_rule(
      "loads stay as posted, but for the limits that a new round lowers",
      only_lowered,
    )
    proved require kept_only_lowered

    // Checking this would do the work of posting again, so it's proved and never runs.
    proved require tx.skips_proof or every id: Text {
      if is_new(before, after, id) { after.counts_every_meter(id) }
    }

    own_offers = offers.all_changes(before.offers, ((id, _, name), _, offer) => {
      posted_meters.get((id, name))?.tenant == tx.user_id
        and (offer is none or offer?.owner == tx.user_id)
    })

    kept_own_offers = tx.keeps_rule("only a meter's tenant changes its offer", own_offers)
    proved require kept_own_offers

    in_time = offers.all_changes(before.offers, ((id, number, _), _, _) => {
      auctions.get(id) is some(auction)
        and auction.open_round() == number
        and auction.round(number) is some(round)
        and tx.now < round.closes_at
    })

    kept_in_time = tx.keeps_rule("no offer changes after closing", in_time)
    proved require kept_in_time

    valid_offers = offers.all_changes(before.offers, (key, _, offer) => {
      offer is none or after.has_valid_offer(access.writer_for(tx), key)
    })

    kept_valid_offers = tx.keeps_rule("an offer fits its round's terms and its meter", valid_offers)
    proved require kept_valid_offers

    at_closing = outcomes.all_changes(before.outcomes, ((id, number), was, _) => {
      was is none and closed_round(before, after, id) == number
    })

    kept_at_closing = tx.keeps_rule("a round's prices are set once, at its closing", at_closing)
    proved require kept_at_closing

    only_grows = awards.all_changes(before.awards, ((id, _), was, award) => {
      closed_round(before, after, id) is some(number) and adds_part(was, award, number)
    })

    kept_only_grows =
      tx.keeps_rule("an award keeps its parts, and gains one as a round closes", only_grows)
    proved require kept_only_grows

    // Whatever those rules allow, moving the end changes no cut or rate that's been won.
    proved require tx.skips_proof or every key: MeterKey {
      if moves_end(before, after, key.0) { awards.row(key) == before.awards.row(key) }
    }

    // Checking this would double the time that closing takes, so it's proved and never runs.
    proved require tx.skips_proof or every id: Text {
      if closed_round(before, after, id) is some(number) {
        saves_decision(
          before,
          after,
          (id, number),
          decide(before.loads_left(id), closing.unseal(before, id, number)),
        )
      }
    }

    within_max_price = awards.all_changes(before.awards, ((id, _), _, award) => {
      won = award?.parts.last() else return true
      won.rate <= (auctions.get(id)?.round(won.round)?.max_price else return true)
    })

    tx.guard_rule("no rate is above its round's max_price", within_max_price)

    within_normal_use = awards.all_changes(before.awards, (key, _, _) => {
      posted_meters.get(key) is some(meter) and after.won_kw(key) <= meter.normal_kw
    })

    tx.guard_rule("nobody has to cut more than their normal use", within_normal_use)

    // A rate and a cut come from an offer that an earlier change saved, so the proofs have to carry
    // along what was checked then.
    if not tx.skips_proof {
      proved require if before.has_capped_offers() { after.has_capped_offers() }
      proved require if before.has_capped_offers() { within_max_price }
      proved require if before.has_capped_offers() and before.has_fitting_offers() {
        after.has_fitting_offers()
      }

      proved require if before.has_fitting_offers() { within_normal_use }
    }

    until_settled = readings.all_changes(
      before.readings,
      (key, _, _) => by_technician and before.takes_readings(key, tx.now),
    )
      and payments.all_changes(
        before.payments,
        (key, _, _) => by_technician and before.takes_readings(key, tx.now),
      )
    kept_until_settled = tx.keeps_rule(
      "a technician measures an award, after the repair and until it's settled",
      until_settled,
    )
    proved require kept_until_settled

    as_measured = readings.all_changes(before.readings, (key, _, _) => after.pays_as_measured(key))
      and payments.all_changes(before.payments, (key, _, _) => after.pays_as_measured(key))
    kept_as_measured =
      tx.keeps_rule("a payment is what its award and readings come to", as_measured)
    proved require kept_as_measured

    // That only looks at the payments that change, and nothing may outdate or void the rest.
    proved require tx.skips_proof or every key: MeterKey {
      if before.has_current_payment(key) { after.has_current_payment(key) }
    }

    pays_everyone = auctions.all_changes(before.auctions, (id, _, auction) => {
      auction?.status != :settled or after.unmeasured_awards(id).is_empty()
    })

    kept_pays_everyone =
      tx.keeps_rule("a settled auction has a payment for every award", pays_everyone)
    proved require kept_pays_everyone
  }
}

fn State.has_valid_offer(self, tenant: access.Viewer, key: OfferKey) -> Bool {
  (id, number, name) = key
  offer = access.own_offer(self, tenant, key) else return false
  round = @auctions.get(id)?.round(number) else return false
  meter = @posted_meters.get((id, name)) else return false
  @meters.get(name)?.tenant == meter.tenant
    and round.refusal(offer.blocks, meter.normal_kw - @won_kw((id, name))) is none
}

// Every saved offer is for a saved round, and asks no more than its max_price.
pub spec fn State.has_capped_offers(self) -> Bool {
  every key: OfferKey {
    if @offers.row(key) is some(sealed) {
      @auctions.row(key.0)?.round(key.1) is some(round)
        and if round.max_price is some(most)
            and sealed.read(private_rows.read_as(sealed.owner)) is some(offer) {
              every block in offer.blocks { block.price <= most }
            }
    }
  }
}

pub spec fn State.blocks_of(self, key: OfferKey) -> [Block] {
  sealed = @offers.row(key) else return []
  sealed.read(private_rows.read_as(sealed.owner))?.blocks else []
}

pub spec fn State.watts_on_offer(self, key: OfferKey) -> Int {
  @blocks_of(key).sum(block => block.kw.units)
}

// Every offer in an open round could be accepted in full, on top of what its meter has won.
spec fn State.has_fitting_offers(self) -> Bool {
  every key: OfferKey {
    if @offers.has(key) and @auctions.row(key.0)?.open_round() == key.1 {
      @posted_meters.row((key.0, key.2)) is some(meter)
        and @watts_on_offer(key) + watts_in(@parts_of((key.0, key.2))) <= meter.normal_kw.units
    }
  }
}

pub proof fn starts_with_valid_offers() {
  claim State {}.has_capped_offers() and State {}.has_fitting_offers()
}

fn is_new(before: State, after: State, id: Str) -> Bool {
  not before.auctions.has(id) and after.auctions.has(id)
}

fn gains_round(before: State, after: State, id: Str) -> Bool {
  before.auctions.get(id) is some(was)
    and after.auctions.get(id)?.latest_round() == was.latest_round() + 1
}

// Whether the repair covers any time that it didn't before.
fn gains_time(before: Auction?, after: Auction) -> Bool {
  was = before else return true
  after.terms.starts_at < was.terms.starts_at or after.terms.ends_at > was.terms.ends_at
}

fn moves_end(before: State, after: State, id: Str) -> Bool {
  before.auctions.get(id) is some(was)
    and after.auctions.get(id)?.terms.ends_at != was.terms.ends_at
}

// The number of the auction's round that the change closes.
fn closed_round(before: State, after: State, id: Str) -> Int? {
  number = try before.auctions.get(id)?.open_round()
  if after.auctions.get(id)?.round(number)?.status == :closed { number } else { none }
}

fn State.takes_readings(self, key: MeterKey, now: Moment) -> Bool {
  auction = @auctions.get(key.0) else return false
  @awards.has(key)
    and auction.status is :closed
    and auction.open_round() is none
    and now >= auction.terms.ends_at
}

// There's no payment without readings, and readings always come with their payment.
fn State.pays_as_measured(self, key: MeterKey) -> Bool {
  readings = @readings.get(key) else return not @payments.has(key)
  award = @awards.get(key) else return false
  meter = @posted_meters.get(key) else return false
  terms = @auctions.get(key.0)?.terms else return false
  @payments.get(key) == pay(award, meter.normal_kw, readings, terms.ends_at - terms.starts_at)
}

// Any payment is for the award and the repair's length as they now stand. No round can add to it,
// and its auction still pays.
spec fn State.has_current_payment(self, key: MeterKey) -> Bool {
  payment = @payments.row(key) else return true
  @auctions.row(key.0) is some(auction)
    and auction.status is :closed | :settled
    and auction.open_round() is none
    and @awards.row(key) is some(award)
    and @posted_meters.row(key) is some(meter)
    and @readings.row(key) is some(readings)
    and payment.amount.units == cents_earned(
      award,
      meter.normal_kw,
      readings,
      auction.terms.ends_at - auction.terms.starts_at,
    )
}

pub proof fn starts_with_current_payments(key: MeterKey) { claim State {}.has_current_payment(key) }
