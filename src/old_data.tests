// Lets a scene start from rows that an earlier release could save, and that today's rules refuse.
import server/members
import server/rules
import server/saved_state
import server/scenarios { main_host }
import server/store
import ./loads { Load, Meter, survey }
import ./state { Auction, MeterKey }
import ./terms { Terms }
import ./units { Power }
import ./zones { Row, Zone }

// Some of the tables of `State`, without its rules.
data Rows {
  meters: store.Table<Text, Meter> = store.Table(),
  auctions: store.Table<Text, Auction> = store.Table(),
  loads: store.Table<Text, List<Load>> = store.Table(),
  posted_meters: store.Table<MeterKey, Meter> = store.Table(),
}

Rows is store.Tables

Rows is saved_state.Stored {
  keeps_members = true
  fn rules(_before: Rows, _after: Rows, edit _tx: saved_state.Tx) {}
}

const database = saved_state.Database<Rows>.new()

// Saves the open auction "old", which limits the east room to 70 kW. It counted 100 kW for Ann's
// meter a1 there, whose normal use is now `normal_kw`.
pub fn save(terms: Terms, normal_kw: Power) {
  main_host().run_function(() => with saved_state.Store = database.open_in("data") {
    password = members.hash_password("ann password", database)
    database.change(rules.no_caller(), (rows, tx) => {
      tenant = members.add_account(edit tx, "ann", password, database).id
      posted = Meter { tenant, row: Row { room: "east", name: "1" }, normal_kw: 100 }
      rows.auctions.insert("old", Auction { terms, status: :open })
      rows.loads.insert("old", survey([posted], Map<Zone, Power>.of_pairs([(:room("east"), 70)])))
      rows.posted_meters.insert(("old", "a1"), posted)
      rows.meters.insert("a1", Meter { ..posted, normal_kw })
    })

    database.close()
  })
}
