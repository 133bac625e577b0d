// Readings, payments and settling.
import tasks
import server/scenarios { wait }
import ../scenes {
  Building, award_lines, bad_field_of, furnish, offer, open_auction, put_meter, put_readings,
  refusal_of, wait_until, with_server,
}
import ../units { Kw }

with scenarios

test "readings are compared with normal use, to give each tenant their payments and shortfalls" {
  with_server(() => {
    site = furnish()
    (chief, auction) = (site.chief, site.auction_with_offers())
    wait(5h)

    // This comes too late to count.
    expect put_meter(chief, "a1", site.bo_id, "west", "9", 1).status() == 200
    expect put_readings(chief, auction, "a1", [90, 80, 96]).status() == 204
    expect put_readings(chief, auction, "b1", [95]).status() == 204
    expect put_readings(chief, auction, "b2", [104]).status() == 204
    expect chief.post("{auction}/settle", "").json_at("total_amount") == "246.00"

    expect award_lines(chief, auction, ["meter", "payment.shortfall_kw", "payment.amount"])
      == ["a1 2.000 216.00", "b1 0.000 30.00", "b2 15.000 0.00"]
    expect site.ann.get("{auction}/awards").json_at("total_amount") == "216.00"
    expect site.bo.get("{auction}/awards").json_at("total_amount") == "30.00"
    expect site.ann.get("{auction}/readings/a1").json_at("kw") == "[90.000,80.000,96.000]"
    expect site.bo.get("{auction}/readings/a1").status() == 404
    expect chief.get("{auction}/offers").int_at("offers.size") == 0
  })
}

test "readings wait for the repair to end, and can be corrected until it's settled, once" {
  with_server(() => {
    Building { chief, ann, .. } = furnish()
    auction = open_auction(chief)
    expect offer(ann, auction, "a1", [(10, 1)]).status() == 200
    expect refusal_of(put_readings(chief, auction, "a1", [90])) == "409 open"
    wait(4h)
    expect refusal_of(put_readings(chief, auction, "a1", [90])) == "409 not_ended"
    wait(1h)
    expect refusal_of(chief.post("{auction}/settle", "")) == "409 readings_missing"
    expect refusal_of(put_readings(chief, auction, "b1", [90])) == "409 no_award"
    expect put_readings(chief, auction, "a1", []).status() == 400
    expect put_readings(ann, auction, "a1", [90]).status() == 403

    expect put_readings(chief, auction, "a1", [99]).status() == 204
    expect award_lines(ann, auction, ["provisional_payment.amount"]) == ["3.00"]
    expect put_readings(chief, auction, "a1", [90]).status() == 204

    statuses =
      simulate(only: [], () => tasks.map_index(2, _ => chief.post("{auction}/settle", "").status()))
    expect statuses.sorted() == [200, 409]
    expect refusal_of(put_readings(chief, auction, "a1", [99])) == "409 settled"
    expect award_lines(ann, auction, ["payment.amount"]) == ["30.00"]
  })
}

test "a meter has at most 3,000 readings" {
  with_server(() => {
    site = furnish()
    (chief, auction) = (site.chief, site.east_auction(:covered))
    wait_until("16:05:00")
    expect bad_field_of(put_readings(chief, auction, "a1", List.filled(3_001, Kw(70)))) == "400 kw"
    expect put_readings(chief, auction, "a1", List.filled(3_000, Kw(70))).status() == 204
  })
}

test "a correction that races with settling is paid if it was acknowledged, and only then" {
  with_server(() => {
    site = furnish()
    (chief, auction) = (site.chief, site.auction_with_offers())
    site.advance(auction, :measured)
    corrector = each(0, 1)
    replies = simulate(only: [], () => tasks.map_index(2, i => {
      if i == corrector {
        put_readings(chief, auction, "a1", [96])
      } else {
        chief.post("{auction}/settle", "")
      }
    }))

    (correction, settled) = (replies[corrector], replies[1 - corrector])
    amount = settled.json_at("awards.0.payment.amount")
    expect "{correction.status()} {amount}" is "204 108.00" | "409 270.00"
    expect award_lines(site.ann, auction, ["payment.amount"]) == [amount]
  })
}

test "whatever fails, an acknowledged correction is kept, and the payment fits the readings" {
  set_time_limit(120s)
  with_server(() => {
    site = furnish()
    (chief, auction) = (site.chief, site.auction_with_offers())
    site.advance(auction, :measured)
    (correction, settling) = simulate(() => {
      (put_readings(chief, auction, "a1", [96]), chief.post("{auction}/settle", ""))
    })

    wait(2m)
    again = chief.post("{auction}/settle", "")
    if settling.end is :status(200) { expect refusal_of(again) == "409 settled" }
    was_saved = site.ann.get("{auction}/readings/a1").json_at("kw") == "[96.000]"
    if correction.end is :status(204) { expect was_saved }
    expect award_lines(site.ann, auction, ["payment.amount"])
      == [if was_saved { "108.00" } else { "270.00" }]
  })
}
