// Starting from rows that an earlier release could save, some of which today's rules refuse.
import server/members
import server/private_rows { Private }
import server/rules
import server/saved_state
import server/scenarios { main_host, start, wait }
import server/store
import ../awards { Outcome }
import ../loads { Load, Meter, survey }
import ../main
import ../parts { AwardV1 }
import ../scenes {
  at, award_lines, bad_field_of, east_misses_20, extend, log_in, offer, post_round, put_meter,
  put_readings, refusal_of, settle_with, shorten, stay_down_for, wait_until,
}
import ../state { MeterKey, Offer, Status }
import ../terms { Block, Terms }
import ../units { Power }
import ../zones { Row, Zone }

with scenarios

data Auction { terms: Terms, status: Status }

// Some of the tables of `State` as they were before there were rounds, without its rules.
data Rows {
  meters: store.Table<Text, Meter> = store.Table(),
  auctions: store.Table<Text, Auction> = store.Table(),
  loads: store.Table<Text, List<Load>> = store.Table(),
  posted_meters: store.Table<MeterKey, Meter> = store.Table(),
  offers: store.Table<MeterKey, Private<Offer>> = store.Table(),
  awards: store.Table<MeterKey, AwardV1> = store.Table(),
  outcomes: store.Table<Text, List<Outcome>> = store.Table(),
}

Rows is store.Tables

Rows is saved_state.Stored {
  keeps_members = true
  fn rules(_before: Rows, _after: Rows, edit _tx: saved_state.Tx) {}
}

const database = saved_state.Database<Rows>.new()

// Runs the scene on a server that has the auction "old", which limits the east room to 150 kW. It
// counted 100 kW each for Ann's a1 and Bo's b1 there, and a1's normal use is now `a1_kw`.
//
// If it's open, it has no max_price, and closes as its cuts start. If it's closed, Ann won her
// 30 kW at 4, so 20 are missing.
fn with_old_data(
  status: Status,
  starts_at: Moment,
  length: Duration = 4h,
  a1_kw: Power = 100,
  scene: fn(),
) {
  terms = Terms {
    title: "Pump",
    closes_at: if status is :open { starts_at } else { at("08:00:00") },
    starts_at,
    ends_at: starts_at + length,
    max_price: if status is :open { none } else { 10 },
  }

  scenarios.run(main.main, autostart: false, settings: scenes.admin_settings, () => {
    save(Auction { terms, status }, a1_kw)
    start([])
    scene()
  })
}

fn save(auction: Auction, a1_kw: Power) {
  main_host().run_function(() => with saved_state.Store = database.open_in("data") {
    passwords = ["ann", "bo"].map(name => members.hash_password("{name} password", database))
    database.change(rules.no_caller(), (rows, tx) => {
      ann = members.add_account(edit tx, "ann", passwords[0], database).id
      bo = members.add_account(edit tx, "bo", passwords[1], database).id
      a1 = Meter { tenant: ann, row: Row { room: "east", name: "1" }, normal_kw: 100 }
      b1 = Meter { tenant: bo, row: Row { room: "east", name: "2" }, normal_kw: 100 }
      rows.meters.insert("a1", Meter { ..a1, normal_kw: a1_kw })
      rows.meters.insert("b1", b1)
      rows.posted_meters.insert(("old", "a1"), a1)
      rows.posted_meters.insert(("old", "b1"), b1)
      rows.auctions.insert("old", auction)
      rows.loads.insert("old", survey([a1, b1], Map<Zone, Power>.of_pairs([(:room("east"), 150)])))
      if auction.status is :open { return }

      made = Offer { blocks: [Block { kw: 30, price: 4 }], arrival: tx.new_id() }
      rows.offers.insert(("old", "a1"), Private(ann, made))
      rows.awards.insert(("old", "a1"), AwardV1 { kw: 30, rate: 4 })
      rows.outcomes.insert("old", [
        Outcome { zone: :building, cut_kw: 30, missing_kw: 0, price: 0 },
        Outcome { zone: :room("east"), cut_kw: 30, missing_kw: 20, price: 4 },
        Outcome { zone: :row(a1.row), cut_kw: 30, missing_kw: 0, price: 4 },
        Outcome { zone: :row(b1.row), cut_kw: 0, missing_kw: 0, price: 4 },
      ])
    })

    database.close()
  })
}

test "an auction that was saved with no max_price takes any price, closes and settles" {
  with_old_data(:open, at("10:00:00"), 3h, () => {
    (chief, ann, auction) = (log_in("chief"), log_in("ann"), "/auctions/old")
    expect not ann.get(auction).contains("max_price")
    expect offer(ann, auction, "a1", [(60, 10_000)]).status() == 200
    wait_until("10:00:00")
    expect award_lines(ann, auction) == ["a1 50.000 10000.00"]
    wait_until("13:00:00")
    expect settle_with(chief, auction, [50]) == "1500000.00"
  })
}

test "an auction that was saved with times past the year 9999 still opens, and can be canceled" {
  with_old_data(:open, at("12:00:00") + 9_000 * 365 * 24h, () => {
    chief = log_in("chief")
    expect chief.get("/auctions").text_at("auctions.0.status") == "open"
    expect chief.post("/auctions/old/cancel", "").text_at("status") == "canceled"
  })
}

test "a saved auction has one round and takes another, and canceling cancels both" {
  with_old_data(:closed, at("12:00:00"), () => {
    (chief, ann, bo, auction) = (log_in("chief"), log_in("ann"), log_in("bo"), "/auctions/old")
    saved = ann.get(auction)
    expect saved.int_at("rounds.size") == 1 and saved.text_at("rounds.0.status") == "closed"
    expect saved.json_at("rounds.0.prices.1.price") == "4.00"
    expect saved.json_at("unmet_limits") == east_misses_20
    expect award_lines(ann, auction, ["parts"]) == [`[{round:1,cut_kw:30.000,rate:4.00}]`]
    expect post_round(chief, auction, "11:00:00").int_at("open_round") == 2
    expect ann.get("{auction}/offers?round=1").json_at("offers.0.blocks.0.kw") == "30.000"
    expect offer(bo, auction, "b1", [(40, 15)]).status() == 200

    // It's canceled before the round closes, or else after.
    if each(false, true) {
      wait_until("11:00:00")
      expect award_lines(chief, auction) == ["a1 30.000 4.00", "b1 20.000 15.00"]
    }

    canceled = chief.post("{auction}/cancel", "")
    expect canceled.json_at("open_round") == "null"
    for i in 0..2 {
      expect canceled.text_at("rounds.{i}.status") == "canceled"
      expect canceled.json_at("rounds.{i}.prices") == "null"
    }

    for _ in 0..2 {
      expect refusal_of(offer(bo, auction, "b1", [(1, 1)])) == "409 not_open"
      expect refusal_of(post_round(chief, auction, "11:30:00")) == "409 canceled"
      expect award_lines(chief, auction).is_empty() and chief.get(auction).body == canceled.body
      wait(2h)
    }
  })
}

test "a saved auction can be extended, and pays for the longer repair" {
  with_old_data(:closed, at("12:00:00"), () => {
    (chief, ann, auction) = (log_in("chief"), log_in("ann"), "/auctions/old")
    wait_until("15:00:00")
    expect extend(chief, auction, at("18:00:00")).status() == 200
    stay_down_for(2h)
    expect ann.get(auction).text_at("ends_at") == "2027-03-01T18:00:00.000Z"
    expect refusal_of(put_readings(chief, auction, "a1", [70])) == "409 not_ended"
    wait_until("18:00:00")
    expect settle_with(chief, auction, [70]) == "720.00"
  })
}

test "a saved auction's end counts as posted, even if it had been extended" {
  with_old_data(:closed, at("12:00:00"), 6h, () => {
    (chief, auction) = (log_in("chief"), "/auctions/old")
    wait_until("15:00:00")
    expect bad_field_of(shorten(chief, auction, at("17:00:00"))) == "400 ends_at"
    expect extend(chief, auction, at("20:00:00")).status() == 200
    expect bad_field_of(shorten(chief, auction, at("17:00:00"))) == "400 ends_at"
    expect shorten(chief, auction, at("18:00:00")).status() == 200
  })
}

test "a round can't close past the year 9999, even if its saved auction starts later" {
  with_old_data(:closed, at("12:00:00") + 9_000 * 365 * 24h, () => {
    body = `{"closes_at":"9999-12-31T23:00:00-05:00","max_price":20}`
    expect bad_field_of(log_in("chief").post("/auctions/old/rounds", body)) == "400 closes_at"
  })
}

test "uncounted load that was saved earlier stays, but can't be saved again" {
  with_old_data(:open, at("10:00:00"), 3h, a1_kw: 500, () => {
    chief = log_in("chief")
    ann_id = chief.get("/meters").text_at("meters.0.tenant")
    expect put_meter(chief, "a2", ann_id, "west", "1", 5).status() == 200
    expect chief.get("/meters").json_at("meters.0.normal_kw") == "500.000"
    expect refusal_of(put_meter(chief, "a1", ann_id, "east", "1", 400)) == "409 under_limit"
    expect put_meter(chief, "a1", ann_id, "east", "1", 100).status() == 200
  })
}

test "uncounted load that was saved earlier only stops an extension once the repair has ended" {
  with_old_data(:open, at("10:00:00"), 3h, a1_kw: 500, () => {
    chief = log_in("chief")
    wait_until("10:00:00")  // A longer wait would jump over its minute for closing.
    expect extend(chief, "/auctions/old", at("16:00:00")).status() == 200
    wait_until("16:00:00")
    expect refusal_of(extend(chief, "/auctions/old", at("18:00:00"))) == "409 under_limit"
  })
}
