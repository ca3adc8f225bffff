import ./plane { Segment, point }
import ./samples { Sample, comb, ell }

test "the triangles have the room's area, and no side crosses a wall" (sample: Sample) {
  mesh = Mesh(sample.room())
  expect mesh.triangles.size == mesh.corners.size - 2

  var double_area = 0
  for triangle in 0..mesh.triangles.size {
    [a, b, c] = mesh.points(triangle)
    expect orientation(a, b, c) > 0
    double_area += orientation(a, b, c)
    for wall in mesh.room.walls() {
      if not [a, c].has(wall.from) and not [a, c].has(wall.to) {
        expect not wall.touches(Segment { from: c, to: a })
      }
    }
  }

  expect F64(double_area) == 2.0 * mesh.room.area()
}

test "a side has a neighbor unless it's a wall" (sample: Sample) {
  mesh = Mesh(sample.room())
  for at, triangle in mesh.triangles {
    for side in 0..3 {
      is_wall = triangle.corners[(side + 1) % 3] == (triangle.corners[side] + 1) % mesh.colors.size
      expect (triangle.neighbors[side] is none) == is_wall
      if triangle.neighbors[side] is some(next) { expect mesh.triangles[next].neighbors.has(at) }
    }
  }
}

test "each triangle has all three colors, and the rarest has at most a third" (sample: Sample) {
  mesh = Mesh(sample.room())
  for triangle in mesh.triangles {
    expect Set.of(triangle.corners.map(corner => mesh.colors[corner])).size == 3
  }

  expect mesh.corners_colored(mesh.rarest_color()).size <= mesh.corners.size / 3
}

test "a comb starts with a post for each tooth" {
  mesh = Mesh(comb(5))
  expect mesh.corners_colored(mesh.rarest_color()).size == 5
}

test "an L starts with one corner that sees both arms" {
  mesh = Mesh(ell())
  expect mesh.corners_colored(mesh.rarest_color()) == [point(200, 200)]
}
