import ./samples { ell }

test "triangles that leave out some floor are refused" {
  mesh = Mesh(ell())
  triangles = List.filled_by(4, i => mesh.points(i))
  expect tiles_floor(mesh.room.walls(), triangles)
  expect not tiles_floor(mesh.room.walls(), triangles[1..])
  expect not tiles_floor(mesh.room.walls(), triangles[1..] + triangles[1..2])
}

test "triangles that overlap, or that are inside out, are refused" {
  mesh = Mesh(ell())
  triangles = List.filled_by(4, i => mesh.points(i))
  [a, b, c] = triangles[0]
  expect not tiles_floor(mesh.room.walls(), triangles + [[a, b, c]])
  expect not tiles_floor(mesh.room.walls(), triangles + [[a, b, c], [c, b, a]])
}
