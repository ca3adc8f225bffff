import ./plane { Segment, point }
import ./samples { Layout, box_of, comb, ell, hall }
import ./tiling { Tiling }

test "the triangles have the room's area, and no side crosses a wall" (layout: Layout) {
  mesh = Mesh(layout.room())
  expect mesh.triangles.size == mesh.corners.size + 2 * mesh.room.pillars.size - 2

  var double_area = 0
  for triangle in 0..mesh.triangles.size {
    [a, b, c] = mesh.points(triangle)
    expect orientation(a, b, c) > 0
    double_area += orientation(a, b, c)
    for wall in mesh.room.walls() {
      if not [a, c].has(wall.from) and not [a, c].has(wall.to) {
        expect not wall.touches(Segment { from: c, to: a })
      }
    }
  }

  expect F64(double_area) == 2.0 * mesh.room.area()
}

test "a side has a neighbor unless it's a wall" (layout: Layout) {
  mesh = Mesh(layout.room())
  walls = mesh.room.walls()
  for at, triangle in mesh.triangles {
    points = mesh.points(at)
    for side in 0..3 {
      is_wall = walls.has(Segment { from: points[side], to: points[(side + 1) % 3] })
      expect (triangle.neighbors[side] is none) == is_wall
      if triangle.neighbors[side] is some(next) { expect mesh.triangles[next].neighbors.has(at) }
    }
  }
}

test "each triangle has all three colors, and the rarest has at most a third" (layout: Layout) {
  mesh = Mesh(layout.room())
  for triangle in mesh.triangles {
    expect Set.of(triangle.corners.flat_map(corner => mesh.colors[corner])).size == 3
  }

  ring_size = mesh.corners.size + 2 * mesh.room.pillars.size
  expect mesh.colors.all(colors => colors.size >= 1)
    and mesh.colors.sum(each => each.size) <= ring_size
  expect mesh.corners_colored(mesh.rarest_color()).size <= ring_size / 3
}

test "a comb starts with a post for each tooth" {
  mesh = Mesh(comb(5))
  expect mesh.corners_colored(mesh.rarest_color()).size == 5
}

test "an L starts with one corner that sees both arms" {
  mesh = Mesh(ell())
  expect mesh.corners_colored(mesh.rarest_color()) == [point(200, 200)]
}

test "a grid of pillars, whose corners all line up, is cut up too" {
  room = hall(List.filled_by(15, i => {
    (x, y) = (100 + i % 5 * 100, 100 + i / 5 * 100)
    box_of(x - 25, y - 25, x + 25, y + 25)
  }))

  expect Tiling(Mesh(room)).triangles.size == 4 + 15 * 6 - 2
}
