// The stored data, and the rules that every change to it has to pass.
import server/saved_state { Tx }
import server/store
import ./loads { Meter }

// A higher role includes the lower ones.
pub const tenant_role = 0
pub const technician_role = 1
pub const admin_role = 2

pub data MeterIndexes { tenant: store.Index<Text> }

pub MeterIndexes is store.Indexes<Text, Meter> {
  fn add_keys(edit self, _name: Text, meter: Meter) { @tenant.add(meter.tenant) }
}

pub type State {
  pub meters: store.Table<Text, Meter, store.InMemory, MeterIndexes> = store.Table(),  // by name
}

pub State is store.Tables

pub const database = saved_state.Database<State>.new()

pub State is saved_state.Stored {
  keeps_members = true

  // This runs after every change, whichever route or job made it. If a rule is broken, nothing is
  // saved.
  fn rules(before: State, after: State, edit tx: Tx) {
    State { meters } = after  // A new table won't compile until it's listed here.
    by_technician = tx.role >= technician_role

    tx.guard_rule(
      "only a technician changes a meter",
      meters.all_changes(before.meters, (_, _, _) => by_technician),
    )

    // This bounds the work of closing an auction, which other writers have to wait for.
    tx.guard_rule(
      "there are at most 2,000 meters",
      meters.size() <= 2_000,
      message: "There can be at most 2,000 meters.",
    )
  }
}
