const rows: List<Row> = [
  Row { room: "east", name: "1" },
  Row { room: "east", name: "2" },
  Row { room: "west", name: "1" },
]

const all_zones: List<Zone> = [
  :building,
  :room("east"),
  :room("west"),
  :row(rows[0]),
  :row(rows[1]),
  :row(rows[2]),
]

fn bid_in(row: Int, kw: Power, price: Price) -> Bid {
  Bid { meter: "m{row}", row: rows[row], kw, price }
}

fn Clearing.prices(self) -> List<Price> { all_zones.map(zone => price_in(@margins, zone)) }

test "a row's dear cut counts toward its room and the building, and only raises its own price" {
  needs = [
    Need { zone: :building, kw: 30 },
    Need { zone: :room("east"), kw: 15 },
    Need { zone: :row(rows[0]), kw: 10 },
  ]
  cleared = clear(needs, [bid_in(2, 50, 1), bid_in(1, 50, 2), bid_in(0, 50, 9)])
  expect cleared.accepted == [15, 5, 10]
  expect cleared.prices() == [1, 2, 1, 9, 2, 1]
}

test "a cheap row is paid the building's price" {
  needs = [Need { zone: :row(rows[0]), kw: 5 }, Need { zone: :building, kw: 10.001 }]
  cleared = clear(needs, [bid_in(0, 10, 1), bid_in(2, 10, 4)])
  expect cleared.accepted == [10, 0.001]
  expect cleared.prices() == [4, 4, 4, 4, 4, 4]
}

test "a need that ends exactly with a block doesn't reach the next price" {
  cleared = clear([Need { zone: :building, kw: 10 }], [bid_in(0, 10, 1), bid_in(2, 10, 4)])
  expect cleared.accepted == [10, 0] and price_in(cleared.margins, :building) == 1
}

test "a tie goes to the earlier bid" {
  cleared = clear([Need { zone: :building, kw: 12 }], [bid_in(2, 10, 3), bid_in(0, 10, 3)])
  expect cleared.bids[0].row == rows[2] and cleared.accepted == [10, 2]
}

test "a short row isn't helped by offers elsewhere" {
  cleared = clear([Need { zone: :row(rows[0]), kw: 30 }], [bid_in(2, 50, 1), bid_in(0, 10, 2)])
  expect cleared.accepted == [0, 10]
}

test "nothing is bought without a need, even if it's free" {
  expect clear([Need { zone: :building, kw: 0 }], [bid_in(0, 10, 0)]).accepted == [0]
  expect clear([], [bid_in(0, 10, 0)]).accepted == [0]
}
