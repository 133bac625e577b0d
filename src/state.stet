// The stored data, and the rules that every change to it has to pass. Each subject's rules are in a
// part of their own, along with their helpers and the searches that routes share with them.
part state/auction, state/awarding, state/later_rounds, state/meter_fit, state/moving_end
part state/offering, state/paying, state/posting, state/schedule, state/standing, state/steps
part state/tenancy

import time
import server/private_rows { Private }
import server/saved_state { Tx }
import server/store
import ./access
import ./awards { Decision, Outcome, decide, watts_over }
import ./loads { Load, Meter, is_survey_of }
import ./parts { Award, Part, watts_in }
import ./payments { Payment, Readings, cents_earned, pay }
import ./terms { Block, Blocks, Round, RoundStatus, Terms, max_rounds }
import ./units { Kw }
import ./unsealing { unseal }
import ./zones { Zone }

// A higher role includes the lower ones.
pub const tenant_role = 0
pub const technician_role = 1
pub const admin_role = 2

pub data MeterIndexes { tenant: store.Index<Text> }

pub MeterIndexes is store.Indexes<Text, Meter> {
  fn add_keys(edit self, _name: Text, meter: Meter) { @tenant.add(meter.tenant) }
}

pub data AuctionIndexes { closes: store.Due, ends: store.Index<Moment> }

pub AuctionIndexes is store.Indexes<Text, Auction> {
  fn add_keys(edit self, _id: Text, auction: Auction) {
    if auction.open_round() is some(number) { @closes.add(auction.round(number)?.closes_at) }
    if not auction.status.is_void() { @ends.add(auction.terms.ends_at) }
  }
}

// An auction's id and a meter's name.
pub type MeterKey = (Text, Text)

// An auction's id and a round's number.
pub type RoundKey = (Text, Int)

// An auction's id, a round's number and a meter's name.
pub type OfferKey = (Text, Int, Text)

pub data PostedIndexes { tenant_and_auction: store.Index<(Text, Text)> }

pub PostedIndexes is store.Indexes<MeterKey, Meter> {
  fn add_keys(edit self, key: MeterKey, meter: Meter) {
    @tenant_and_auction.add((meter.tenant, key.0))
  }
}

// `arrival` sorts offers by when they were last changed, which breaks ties.
pub data Offer { blocks: Blocks, arrival: Text }

pub type State {
  pub meters: store.Table<Text, Meter, store.InMemory, MeterIndexes> = store.Table(),  // by name
  pub auctions: store.Table<Text, Auction, store.InMemory, AuctionIndexes> = store.Table(),
  pub loads: store.Table<Text, List<Load>> = store.Table(),  // by auction, with the latest limits

  // Each meter as it was when the auction was posted, so that an edit can't change what a tenant
  // agreed to.
  pub posted_meters: store.Table<MeterKey, Meter, store.InMemory, PostedIndexes> = store.Table(),
  pub offers: store.Table<OfferKey, Private<Offer>> = store.Table(),
  pub awards: store.Table<MeterKey, Award> = store.Table(),
  pub outcomes: store.Table<RoundKey, List<Outcome>> = store.Table(),  // one for each load
  pub readings: store.Table<MeterKey, Readings> = store.Table(),
  pub payments: store.Table<MeterKey, Payment> = store.Table(),  // provisional until it's settled
}

pub State is store.Tables {
  offers as store.key_version(2, by: first_round_offer)
  outcomes as store.key_version(2, by: first_round)
}

// What was saved before there were rounds belongs to round 1.
fn first_round(id: Text) -> RoundKey? { (id, 1) }
fn first_round_offer(key: MeterKey) -> OfferKey? { (key.0, 1, key.1) }

pub const database = saved_state.Database<State>.new()

pub fn State.loads_of(self, id: Str) -> List<Load> {
  @loads.get(id) else panic("an auction is posted with its loads")
}

pub State is saved_state.Stored {
  keeps_members = true

  // This runs after every change, whichever route or job made it. If a rule is broken, nothing is
  // saved. Each `proved require` also has the prover show that no route or job can break its rule.
  fn rules(before: State, after: State, edit tx: Tx) {
    // A new table won't compile until it's listed here, as a reminder to give it rules.
    State {
      meters: _,
      auctions: _,
      loads: _,
      posted_meters: _,
      offers: _,
      awards: _,
      outcomes: _,
      readings: _,
      payments: _,
    } = after

    keep_tenancy_rules(before, after, edit tx)
    keep_meter_fit_rules(before, after, edit tx)
    keep_late_extension_rule(before, after, edit tx)
    keep_step_rules(before, after, edit tx)
    keep_later_round_rules(before, after, edit tx)
    keep_moving_end_rules(before, after, edit tx)
    keep_schedule_rules(before, after, edit tx)
    keep_posting_rules(before, after, edit tx)
    keep_offering_rules(before, after, edit tx)
    keep_awarding_rules(before, after, edit tx)
    keep_paying_rules(before, after, edit tx)

    // The rules on awards need what was checked of an offer when it was saved, so the proofs carry
    // that along through every later change. These lines have to stay here: the functions above
    // only pass their proofs on to the routes if this one has a `proved require` of its own.
    if not tx.skips_proof {
      proved require if before.has_capped_offers() { after.has_capped_offers() }
      proved require if before.has_capped_offers() and before.has_fitting_offers() {
        after.has_fitting_offers()
      }
    }
  }
}
