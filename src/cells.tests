import ./plane { point }

const half_square = triangle([point(0, 0), point(6, 0), point(0, 6)])

test "a cut through two edges adds a vertex" {
  cell = half_square.clip(left_of(point(3, 0), point(3, 1))) else panic("some is left")
  expect cell.outline().map(p => (p.x, p.y)) == [(3.0, 0.0), (3.0, 3.0), (0.0, 6.0), (0.0, 0.0)]
  expect cell.area() == 13.5
}

test "touching a cell at an edge or a vertex leaves all of it or none" {
  line = each(left_of(point(0, 0), point(1, 0)), left_of(point(6, 0), point(6, 1)))
  expect half_square.clip(line) == half_square
  expect half_square.clip(line.flipped()) is none
}

test "a sliver that's too thin for floats is kept" {
  far = max_coordinate
  floor = triangle([point(-far, -far), point(far, -far), point(far, far)])

  // These two lines leave one point, and are under a trillionth of a centimeter apart after 1 cm.
  start = point(-far + 1, -far)
  upper = left_of(start, point(far, far - 2))
  lower = left_of(start, point(far - 1, far - 3))
  first_centimeter = left_of(point(-far + 2, 0), point(-far + 2, 1))
  expect floor.intersect([first_centimeter, lower, upper.flipped()]) is not none
  expect floor.intersect([first_centimeter, upper, lower.flipped()]) is none
}

type Small = Int where 0 <= it <= 6

data Line { x: Small, y: Small, to_x: Small, to_y: Small } where x != to_x or y != to_y

fn is_inside(region: [HalfPlane], x: Int, y: Int, w: Int) -> Bool {
  region.all(h => h.a * x + h.b * y + h.c * w > 0)
}

test "subtracting leaves each point outside the regions in exactly one cell" (
  outlines: List<(Line, Line)>,
) {
  regions =
    outlines.map(((f, g)) => [f, g].map(l => left_of(point(l.x, l.y), point(l.to_x, l.to_y))))
  var cells: List<Cell> = [half_square]
  for region in regions { cells = subtract(cells, region) }

  expect cells.all(cell => cell.area() > 1e-9)
  for x in 1..6000 by 500 {
    // These offsets keep the points off every line through two whole points.
    for y in 17..6000 by 500 {
      is_left = is_inside(half_square.edges, x, y, 1000)
        and not regions.any(region => is_inside(region, x, y, 1000))
      expect cells.count(cell => is_inside(cell.edges, x, y, 1000)) == Int(is_left)
    }
  }
}

test "a spot prints exactly" {
  expect "{Spot { x: -7, y: 0, w: 1 }}" == "(-7, 0)"
  expect "{Spot { x: -7, y: 1205, w: 100 }}" == "(-0.07, 12.05)"
  expect "{Spot { x: -7, y: 2, w: 110 }}" == "(-7/110, 2/110)"
}

test "cells that share just a vertex aren't apart" {
  expect not half_square.is_apart_from(triangle([point(3, 3), point(9, 3), point(3, 9)]))
  expect not half_square.is_apart_from(triangle([point(6, 0), point(9, 0), point(9, 9)]))
  expect half_square.is_apart_from(triangle([point(4, 3), point(9, 3), point(3, 9)]))
}
