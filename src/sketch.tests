import ./samples { Sample, room_of }

test "a map shows the view, the unseen floor, the spot and the other post" {
  room = room_of([
    (0, 0),
    (1200, 0),
    (1200, 300),
    (1000, 300),
    (1000, 100),
    (200, 100),
    (200, 300),
    (0, 300),
  ])
  expect sketch(Plan(room), 0).lines() == [
    "  +-----------+                                              +-----------+",
    "  |###########|                                              |           |",
    "  |#######X###|                                              |           |",
    "  |###########|                                              |           |",
    "  |###########|                                              |           |",
    "  |###########|                                              |           |",
    "  |...........+----------------------------------------------+...........|",
    "  |......................................................................|",
    "  |......................................................................|",
    "  +-----------@----------------------------------------------o-----------+",
  ]
}

test "a room that's far longer than it's wide is one line or one column" {
  expect sketch(Plan(room_of([(0, 0), (10_000_000, 0), (0, 1)])), 0).lines().size == 1
  expect sketch(Plan(room_of([(0, 0), (1, 0), (0, 10_000_000)])), 0).lines().size == max_rows
}

test "every map fits a terminal, and shows its post" (sample: Sample) {
  plan = Plan(sample.room())
  for number in 0..plan.posts.size {
    map = sketch(plan, number)
    expect map.count("@") == 1
    expect map.lines().size <= 24 and map.lines().all(line => line.size < 80)
  }
}
