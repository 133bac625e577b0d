// Lets a scene start from rows that an earlier release could save, and that today's rules refuse.
import server/members
import server/private_rows { Private }
import server/rules
import server/saved_state
import server/scenarios { main_host }
import server/store
import ./awards { Outcome }
import ./loads { Load, Meter, survey }
import ./parts { AwardV1 }
import ./state { MeterKey, Offer, Status }
import ./terms { Block, Terms }
import ./units { Power }
import ./zones { Row, Zone }

data Auction { terms: Terms, status: Status }

// Some of the tables of `State` as they were before there were rounds, without its rules.
data Rows {
  meters: store.Table<Text, Meter> = store.Table(),
  auctions: store.Table<Text, Auction> = store.Table(),
  loads: store.Table<Text, List<Load>> = store.Table(),
  posted_meters: store.Table<MeterKey, Meter> = store.Table(),
  offers: store.Table<MeterKey, Private<Offer>> = store.Table(),
  awards: store.Table<MeterKey, AwardV1> = store.Table(),
  outcomes: store.Table<Text, List<Outcome>> = store.Table(),
}

Rows is store.Tables

Rows is saved_state.Stored {
  keeps_members = true
  fn rules(_before: Rows, _after: Rows, edit _tx: saved_state.Tx) {}
}

const database = saved_state.Database<Rows>.new()

// Saves the open auction "old", which limits the east room to 70 kW. It counted 100 kW for Ann's
// meter a1 there, whose normal use is now `normal_kw`.
pub fn save(terms: Terms, normal_kw: Power) {
  main_host().run_function(() => with saved_state.Store = database.open_in("data") {
    password = members.hash_password("ann password", database)
    database.change(rules.no_caller(), (rows, tx) => {
      tenant = members.add_account(edit tx, "ann", password, database).id
      posted = Meter { tenant, row: Row { room: "east", name: "1" }, normal_kw: 100 }
      rows.auctions.insert("old", Auction { terms, status: :open })
      rows.loads.insert("old", survey([posted], Map<Zone, Power>.of_pairs([(:room("east"), 70)])))
      rows.posted_meters.insert(("old", "a1"), posted)
      rows.meters.insert("a1", Meter { ..posted, normal_kw })
    })

    database.close()
  })
}

// Saves the closed auction "old", which limits the east room to 150 kW. Ann's a1 and Bo's b1 each
// draw 100 kW there. Ann won her 30 kW at 4, so 20 are missing.
pub fn save_short(terms: Terms) {
  main_host().run_function(() => with saved_state.Store = database.open_in("data") {
    passwords = ["ann", "bo"].map(name => members.hash_password("{name} password", database))
    database.change(rules.no_caller(), (rows, tx) => {
      ann = members.add_account(edit tx, "ann", passwords[0], database).id
      bo = members.add_account(edit tx, "bo", passwords[1], database).id
      a1 = Meter { tenant: ann, row: Row { room: "east", name: "1" }, normal_kw: 100 }
      b1 = Meter { tenant: bo, row: Row { room: "east", name: "2" }, normal_kw: 100 }
      for (name, meter) in [("a1", a1), ("b1", b1)] {
        rows.meters.insert(name, meter)
        rows.posted_meters.insert(("old", name), meter)
      }

      rows.auctions.insert("old", Auction { terms, status: :closed })
      rows.loads.insert("old", survey([a1, b1], Map<Zone, Power>.of_pairs([(:room("east"), 150)])))
      offer = Offer { blocks: [Block { kw: 30, price: 4 }], arrival: tx.new_id() }
      rows.offers.insert(("old", "a1"), Private(ann, offer))
      rows.awards.insert(("old", "a1"), AwardV1 { kw: 30, rate: 4 })
      rows.outcomes.insert("old", [
        Outcome { zone: :building, cut_kw: 30, missing_kw: 0, price: 0 },
        Outcome { zone: :room("east"), cut_kw: 30, missing_kw: 20, price: 4 },
        Outcome { zone: :row(a1.row), cut_kw: 30, missing_kw: 0, price: 4 },
        Outcome { zone: :row(b1.row), cut_kw: 0, missing_kw: 0, price: 4 },
      ])
    })

    database.close()
  })
}
