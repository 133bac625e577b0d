const meters: List<Meter> = [
  Meter { tenant: "bo", row: Row { room: "west", name: "1" }, normal_kw: 7 },
  Meter { tenant: "ann", row: Row { room: "east", name: "1" }, normal_kw: 100 },
  Meter { tenant: "bo", row: Row { room: "east", name: "1" }, normal_kw: 20.5 },
]

test "a meter counts toward its row, its room and the building" {
  loads = survey(meters, Map<Zone, Power>.of_pairs([(:room("east"), 90)]))
  expect loads.map(load => "{load.zone} {load.normal_kw} {load.excess_after(0)}") == [
    "building 127.500 0.000",
    "building/east 120.500 30.500",
    "building/east/1 120.500 0.000",
    "building/west 7.000 0.000",
    "building/west/1 7.000 0.000",
  ]
}

test "a limit on a zone with no meter is refused" {
  expect survey(meters, Map<Zone, Power>.of_pairs([(:room("eats"), 90)])) fails UnknownZone {
    zone: :room("eats"),
  }
}
