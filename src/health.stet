// The health check, which fails while closing is held up for any reason.
import server/http
import ./state { State, database }

// How long after `closes_at` a round may stay open before the service counts as unhealthy.
const healthy_delay = 30s

pub fn add_routes(edit router: http.Router<Text>) {
  router.health("/healthz", () => is_on_time(database.state(), Clock.now()))
}

fn is_on_time(state: State, now: Moment) -> Bool {
  claim result == every id: Text {
    if state.auctions.row(id) is some(auction)
        and auction.open_round() is some(number)
        and auction.round(number) is some(round) {
      now - round.closes_at <= 30s
    }
  }

  late = state.auctions.all_by(it => it.closes.index).before(now - healthy_delay).keys()
  prove late.is_empty() or state.auctions.row(late[0])?.open_round() is not none
  late.is_empty()
}
