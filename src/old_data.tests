// Lets a scene start from rows that an earlier release could save, and that today's rules refuse.
import server/members
import server/private_rows { Private }
import server/rules
import server/saved_state
import server/scenarios { main_host, start }
import server/store
import ./awards { Outcome }
import ./loads { Load, Meter, survey }
import ./main
import ./parts { AwardV1 }
import ./scenes { at }
import ./state { MeterKey, Offer, Status }
import ./terms { Block, Terms }
import ./units { Power }
import ./zones { Row, Zone }

data Auction { terms: Terms, status: Status }

// Some of the tables of `State` as they were before there were rounds, without its rules.
data Rows {
  meters: store.Table<Text, Meter> = store.Table(),
  auctions: store.Table<Text, Auction> = store.Table(),
  loads: store.Table<Text, List<Load>> = store.Table(),
  posted_meters: store.Table<MeterKey, Meter> = store.Table(),
  offers: store.Table<MeterKey, Private<Offer>> = store.Table(),
  awards: store.Table<MeterKey, AwardV1> = store.Table(),
  outcomes: store.Table<Text, List<Outcome>> = store.Table(),
}

Rows is store.Tables

Rows is saved_state.Stored {
  keeps_members = true
  fn rules(_before: Rows, _after: Rows, edit _tx: saved_state.Tx) {}
}

const database = saved_state.Database<Rows>.new()

// Runs the scene on a server that has the auction "old", which limits the east room to 150 kW. It
// counted 100 kW each for Ann's a1 and Bo's b1 there, and a1's normal use is now `a1_kw`.
//
// If it's open, it has no max_price, and closes as its cuts start. If it's closed, Ann won her
// 30 kW at 4, so 20 are missing.
pub fn with_old_data(
  status: Status,
  starts_at: Moment,
  length: Duration = 4h,
  a1_kw: Power = 100,
  scene: fn(),
) {
  terms = Terms {
    title: "Pump",
    closes_at: if status is :open { starts_at } else { at("08:00:00") },
    starts_at,
    ends_at: starts_at + length,
    max_price: if status is :open { none } else { 10 },
  }

  scenarios.run(main.main, autostart: false, settings: scenes.admin_settings, () => {
    save(Auction { terms, status }, a1_kw)
    start([])
    scene()
  })
}

fn save(auction: Auction, a1_kw: Power) {
  main_host().run_function(() => with saved_state.Store = database.open_in("data") {
    passwords = ["ann", "bo"].map(name => members.hash_password("{name} password", database))
    database.change(rules.no_caller(), (rows, tx) => {
      ann = members.add_account(edit tx, "ann", passwords[0], database).id
      bo = members.add_account(edit tx, "bo", passwords[1], database).id
      a1 = Meter { tenant: ann, row: Row { room: "east", name: "1" }, normal_kw: 100 }
      b1 = Meter { tenant: bo, row: Row { room: "east", name: "2" }, normal_kw: 100 }
      rows.meters.insert("a1", Meter { ..a1, normal_kw: a1_kw })
      rows.meters.insert("b1", b1)
      rows.posted_meters.insert(("old", "a1"), a1)
      rows.posted_meters.insert(("old", "b1"), b1)
      rows.auctions.insert("old", auction)
      rows.loads.insert("old", survey([a1, b1], Map<Zone, Power>.of_pairs([(:room("east"), 150)])))
      if auction.status is :open { return }

      offer = Offer { blocks: [Block { kw: 30, price: 4 }], arrival: tx.new_id() }
      rows.offers.insert(("old", "a1"), Private(ann, offer))
      rows.awards.insert(("old", "a1"), AwardV1 { kw: 30, rate: 4 })
      rows.outcomes.insert("old", [
        Outcome { zone: :building, cut_kw: 30, missing_kw: 0, price: 0 },
        Outcome { zone: :room("east"), cut_kw: 30, missing_kw: 20, price: 4 },
        Outcome { zone: :row(a1.row), cut_kw: 30, missing_kw: 0, price: 4 },
        Outcome { zone: :row(b1.row), cut_kw: 0, missing_kw: 0, price: 4 },
      ])
    })

    database.close()
  })
}
