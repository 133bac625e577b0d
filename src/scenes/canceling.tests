// Canceling an auction.
import server/scenarios { move_clock, wait }
import ../scenes {
  as_void, award_lines, furnish, offer, open_auction, put_readings, refusal_of, wait_until,
  with_server,
}

with scenarios

test "canceling frees the time, and is refused once the cuts have started" {
  with_server(() => {
    chief = furnish().chief
    first = open_auction(chief)
    for _ in 0..2 {
      expect chief.post("{first}/cancel", "").text_at("status") == "canceled"
    }

    second = open_auction(chief)
    wait(2h)
    expect refusal_of(chief.post("{second}/cancel", "")) == "409 started"
  })
}

test "a canceled auction has no awards, whether or not it had closed" {
  with_server(() => {
    site = furnish()
    auction = site.auction_with_offers()
    wait(each(30m, 90m))
    expect site.chief.post("{auction}/cancel", "").status() == 200
    expect refusal_of(offer(site.ann, auction, "a1", [(5, 1)])) == "409 not_open"
    wait(1h)
    expect site.ann.get("{auction}/awards").body == `{"status":"canceled","awards":[]}`
  })
}

test "a canceled auction doesn't say that anything is cut, or that its limits are met" {
  with_server(() => {
    site = furnish()
    auction = site.auction_with_offers()
    as_posted = as_void(site.chief.get(auction), "canceled")
    wait(each(30m, 90m))
    expect site.chief.post("{auction}/cancel", "").body == as_posted
    expect site.chief.get(auction).body == as_posted
    expect not site.ann.get(auction).contains("unmet_limits")
  })
}

test "a repair that has readings can't be canceled, even if the clock is set back" {
  with_server(() => {
    site = furnish()
    (chief, auction) = (site.chief, site.east_auction(:covered))
    wait_until("16:05:00")
    expect put_readings(chief, auction, "a1", [70]).status() == 204
    move_clock(-5h)
    expect refusal_of(chief.post("{auction}/cancel", "")) == "409 started"
    expect award_lines(site.ann, auction, ["provisional_payment.amount"]) == ["480.00"]
    move_clock(5h)
    expect chief.post("{auction}/settle", "").json_at("total_amount") == "480.00"
  })
}
