const rows: List<Row> = [
  Row { room: "east", name: "1" },
  Row { room: "east", name: "2" },
  Row { room: "west", name: "1" },
]

const zone_names: List<Text> = [
  "building", "building/east", "building/east/1", "building/east/2", "building/west",
  "building/west/1",
]

fn zone_at(at: Int) -> Zone { Zone.read(zone_names[at]) else panic("that's a zone") }

test "one cut that meets three limits is awarded once" {
  loads = [0, 1, 2].map(at => Load { zone: zone_at(at), normal_kw: 100, max_kw: 90 })
  bids = [
    Bid { meter: "a", row: rows[0], kw: 4, price: 1 },
    Bid { meter: "a", row: rows[0], kw: 50, price: 3 },
  ]
  decision = decide(loads, bids)
  expect decision.awards.values() == [Cut { kw: 10, rate: 3 }]
  expect decision.outcomes.all(it => it.cut_kw == 10 and it.missing_kw == 0)
  expect decision.outcomes.map(it => it.price) == [0, 0, 3]  // Only the row had to buy.
}

test "with no offers, all of the excess is missing" {
  decision = decide([Load { zone: :building, normal_kw: 100, max_kw: 87.655 }], [])
  expect decision.outcomes == [Outcome { zone: :building, cut_kw: 0, missing_kw: 12.345, price: 0 }]
}

// ## A search of every plan, which calls none of the code that it checks

type UpTo2 = Int where 0 <= it <= 2
type UpTo5 = Int where 0 <= it <= 5
data SmallBid { row: UpTo2, kw: UpTo2, price: UpTo5 }

fn kw_in(zone: Int, bids: [SmallBid], plan: [Int]) -> Int {
  var total = 0
  for i, bid in bids {
    path = "building/{rows[bid.row].room}/{rows[bid.row].name}"
    if path.starts_with(zone_names[zone]) { total += plan[i] }
  }

  total
}

// Its cost, and then its kilowatts.
fn rank(bids: [SmallBid], plan: [Int]) -> (Int, Int) {
  (List.filled_by(bids.size, i => bids[i].price * plan[i]).sum(), plan.sum())
}

fn all_plans(bids: [SmallBid]) -> List<List<Int>> {
  var plans: List<List<Int>> = [[]]
  for bid in bids {
    plans = plans.flat_map(plan => List.filled_by(bid.kw + 1, kw => plan + [kw]))
  }

  plans
}

test "the awards are as good as the best of every plan" (bids: [SmallBid; 5], needs: [UpTo5; 6]) {
  decision = decide(
    List.filled_by(6, i => Load { zone: zone_at(i), normal_kw: Kw(50 + needs[i]), max_kw: 50 }),
    List.filled_by(5, i => {
      Bid { meter: "{i}", row: rows[bids[i].row], kw: Kw(bids[i].kw), price: Price(bids[i].price) }
    }),
  )

  var chosen = List.filled(5, 0)
  for i, bid in bids {
    won = decision.awards.get(("{i}", rows[bid.row])) else continue
    expect won.rate >= Price(bid.price)
    chosen[i] = won.kw.to_int(:down)
  }

  everything = bids.map(bid => Int(bid.kw))
  reachable = List.filled_by(6, zone => min(needs[zone], kw_in(zone, bids, everything)))
  for zone, outcome in decision.outcomes {
    expect outcome.missing_kw == Kw(needs[zone] - reachable[zone])
  }

  good = all_plans(bids)
    .filter(plan => every zone in 0..6 { kw_in(zone, bids, plan) >= reachable[zone] })
  expect good.has(chosen)
  expect good.map(plan => rank(bids, plan)).min() == rank(bids, chosen)
}
