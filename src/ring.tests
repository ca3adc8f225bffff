import ./plane { point }
import ./samples { Layout, box_of, hall }

test "the ring goes out to a pillar, round it and back" {
  expect ring_around(hall([box_of(280, 180, 320, 220)])).map(p => "{p}").join(" ")
    == "(0, 0) (600, 0) (600, 400) (320, 220) (320, 180) (280, 180) (280, 220) (320, 220) "
      + "(600, 400) (0, 400)"
}

test "a cut doesn't pass through another pillar's corner" {
  // The first pillar's upper right corner is nearest to (0, 0), by way of the second one's.
  ring =
    ring_around(hall([samples.outline_of([(40, 40), (10, 40), (10, 30)]), box_of(20, 10, 30, 20)]))
  expect ring.count(corner => corner == point(0, 0)) == 1
}

test "the ring has every wall, and goes both ways along a cut for each pillar" (layout: Layout) {
  room = layout.room()
  (ring, walls) = (ring_around(room), room.walls())
  expect ring.size == walls.size + 2 * room.pillars.size

  sides = List.filled_by(ring.size, i => Segment { from: ring[i], to: ring[(i + 1) % ring.size] })
  expect walls.all(wall => sides.has(wall))
  for cut in sides.filter(side => not walls.has(side)) {
    expect sides.has(Segment { from: cut.to, to: cut.from })
  }
}
