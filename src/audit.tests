import ./crowd { Crowd }
import ./mesh { Color }
import ./model
import ./plane { point }
import ./room { Room }
import ./samples { Sample, ell, pinwheel, room_of }

fn passes(room: Room, eyes: [Point]) -> Bool {
  mesh = Mesh(room)
  sees_whole_floor(mesh, Crowd(mesh, eyes).views.values())
}

test "an L needs a post that sees into both arms" {
  expect passes(ell(), [point(200, 200)]) and passes(ell(), [point(600, 0), point(0, 500)])
  expect not passes(ell(), [point(201, 200)]) and not passes(ell(), [])
}

test "seeing every wall isn't enough" {
  room = pinwheel()
  tips = [point(0, 180), point(1104, 10), point(696, 1060)]
  for wall in room.walls() {
    for part in 0..=100 {
      x = wall.from.x * part + wall.to.x * (100 - part)
      y = wall.from.y * part + wall.to.y * (100 - part)
      expect tips.any(tip => model.sees(room, tip, model.Probe { x, y, w: 100 }))
    }
  }

  expect not passes(room, tips)
}

test "a sliver that's a nanometer wide isn't overlooked" {
  // From `post`, the inner corner at (0, 0) hides a wedge along the wall that leads up to it. The
  // wedge is 0.7 nanometers across at its widest.
  far = plane.max_coordinate
  post = point(far - 1, far - 2)
  room = room_of([(-far, -far + 1), (0, 0), (1, -far), (far, far - 2), (-far, far)])
  expect not passes(room, [post])

  in_line = room_of([(-far + 1, -far + 2), (0, 0), (1, -far), (far, far - 2), (-far, far)])
  expect passes(in_line, [post])
}

test "a view that goes through a wall is refused" {
  mesh = Mesh(ell())
  honest = sight.view_from(mesh, point(200, 200)) else panic("a corner is inside")
  expect not sees_whole_floor(mesh, [View { ..honest, eye: point(600, 0) }])

  everything = cells.triangle([point(600, 0), point(0, 5000), point(-5000, -5000)])
  expect not sees_whole_floor(mesh, [View { ..honest, eye: point(600, 0), fan: [everything] }])
}

test "the corners of each color pass, and fail without a post that has a duty" (sample: Sample) {
  mesh = Mesh(sample.room())
  for color in Color.all {
    posts = mesh.corners_colored(color)
    expect passes(mesh.room, posts)
    has_duty = not Crowd(mesh, posts).duty(mesh, posts[0]).is_empty()
    expect passes(mesh.room, posts[1..]) == not has_duty
  }
}

test "a lone spot has to be on the floor, and out of the others' sight" {
  walls = ell().walls()
  expect is_unseen(walls, [point(0, 500)], Spot { x: 335, y: 1, w: 1 })
  expect not is_unseen(walls, [point(0, 500)], Spot { x: 332, y: 1, w: 1 })
  expect not is_unseen(walls, [point(0, 500)], Spot { x: 300, y: 50, w: 1 })  // It grazes a corner.
  expect not is_unseen(walls, [point(0, 500)], Spot { x: 500, y: 300, w: 1 })
  expect not is_unseen(walls, [point(0, 500), point(0, 0)], Spot { x: 335, y: 1, w: 1 })
}

test "one may stand on the floor or on any wall, and nowhere else" {
  walls = ell().walls()
  expect can_stand_at(walls, each(point(1, 1), point(600, 100), point(100, 500), point(600, 200)))
  expect not can_stand_at(walls, each(point(201, 201), point(601, 0), point(0, -1), point(-1, 200)))
}

test "one may stand at just the whole points that the model has in the room" (sample: Sample) {
  room = sample.room()
  for near in model.probes(room) {
    p = point(Int(near.x / near.w), Int(near.y / near.w))
    expect can_stand_at(room.walls(), p) == model.is_in_room(room, model.probe_at(p))
  }
}
