// These tests break each rule in `State.rules` on purpose. The routes never do, so nothing else
// would notice if a rule were weakened or removed.
import ./zones { Row }

const meter = Meter { tenant: "ann", row: Row { room: "east", name: "1" }, normal_kw: 100 }

// Who makes a change, and how long after the epoch.
data Actor { id: Text, role: Int = tenant_role, at: Duration = 0s }

const ann = Actor { id: "ann" }
const technician = Actor { id: "tech", role: technician_role }

fn Actor.may(self, before: State, make_edit: fn(edit State)) -> Bool {
  var after = copy before, tx = saved_state.fake_tx(@id, Moment.epoch() + @at, @role)
  make_edit(edit after)
  saved_state.run_rules(before, after, edit tx)
  tx.broken_rule is none
}

test "only a technician changes a meter" {
  expect technician.may(State {}, state => state.meters.put("m", meter))
  expect not ann.may(State {}, state => state.meters.put("m", meter))
}

test "there are at most 2,000 meters" {
  expect technician.may(State {}, state => for i in 0..2_000 { state.meters.put("{i}", meter) })
  expect not technician.may(State {}, state => for i in 0..2_001 { state.meters.put("{i}", meter) })
}
