import ./crowd { Crowd }
import ./mesh { Color, Mesh }
import ./model
import ./plane { point }
import ./room { Room }
import ./samples { Layout, box_of, ell, hall, pinwheel, room_of }

fn passes(room: Room, eyes: [Point]) -> Bool {
  mesh = Mesh(room)
  (floor, views) = (Tiling(mesh), Crowd(mesh, eyes).views.values())
  are_true_views(floor, views) and sees_whole_floor(floor, views)
}

test "an L needs a post that sees into both arms" {
  expect passes(ell(), [point(200, 200)]) and passes(ell(), [point(600, 0), point(0, 500)])
  expect not passes(ell(), [point(201, 200)]) and not passes(ell(), [])
}

test "seeing every wall isn't enough" {
  room = pinwheel()
  tips = [point(0, 180), point(1104, 10), point(696, 1060)]
  for wall in room.walls() {
    for part in 0..=100 {
      x = wall.from.x * part + wall.to.x * (100 - part)
      y = wall.from.y * part + wall.to.y * (100 - part)
      expect tips.any(tip => model.sees(room, tip, model.Probe { x, y, w: 100 }))
    }
  }

  expect not passes(room, tips)
}

test "a sliver that's a nanometer wide isn't overlooked" {
  // From `post`, the inner corner at (0, 0) hides a wedge along the wall that leads up to it. The
  // wedge is 0.7 nanometers across at its widest.
  far = plane.max_coordinate
  post = point(far - 1, far - 2)
  room = room_of([(-far, -far + 1), (0, 0), (1, -far), (far, far - 2), (-far, far)])
  expect not passes(room, [post])

  in_line = room_of([(-far + 1, -far + 2), (0, 0), (1, -far), (far, far - 2), (-far, far)])
  expect passes(in_line, [post])
}

test "a view that goes through a wall is refused" {
  mesh = Mesh(ell())
  honest = sight.view_from(mesh, point(200, 200)) else panic("a corner is inside")
  expect not are_true_views(Tiling(mesh), [View { ..honest, eye: point(600, 0) }])

  everything = cells.triangle([point(600, 0), point(0, 5000), point(-5000, -5000)])
  expect not are_true_views(Tiling(mesh), [
    View { ..honest, eye: point(600, 0), fan: [everything], walls: [0] },
  ])
}

test "a view that goes through a pillar, or is from inside one, is refused" {
  floor = Tiling(Mesh(hall([box_of(280, 180, 281, 181), box_of(400, 100, 500, 200)])))
  eye = each(point(0, 0), point(400, 150), point(450, 150))
  blind = sight.view_from(Mesh(hall([box_of(280, 180, 281, 181)])), eye) else panic("it's inside")
  expect not is_true_view(floor, blind)
}

test "a view that looks outward from its own wall is refused" {
  mesh = Mesh(ell())
  var view = sight.view_from(mesh, point(300, 200)) else panic("a wall is inside")
  view.fan.push(cells.triangle([point(200, 500), point(300, 200), point(400, 500)]))
  view.walls.push(3)
  expect not is_true_view(Tiling(mesh), view)

  // This one does end at a wall, but from behind.
  view.fan[view.fan.size - 1] = cells.triangle([point(300, 200), point(200, 500), point(200, 300)])
  expect not is_true_view(Tiling(mesh), view)
}

test "a view from outside the room is refused, even if it's empty" {
  outside = View { eye: point(300, 300), glimpses: [], fan: [], walls: [], corners: [] }
  expect not is_true_view(Tiling(Mesh(ell())), outside)
}

test "a view that lacks a sliver is refused, however thin" {
  // The short wall is seen nearly edge on, through a wedge that's under a nanometer wide.
  far = plane.max_coordinate
  mesh = Mesh(room_of([(0, 0), (far, 0), (far - 1, far - 2), (far, far - 1), (0, far)]))
  var view = sight.view_from(mesh, point(0, 0)) else panic("a corner is inside")
  expect is_true_view(Tiling(mesh), view)

  sliver = view.walls.find(2) else panic("the short wall is in sight")
  _ = view.fan.remove(sliver)
  _ = view.walls.remove(sliver)
  expect not is_true_view(Tiling(mesh), view)
}

test "each view passes, and none with a part left out or cut short" (layout: Layout, choice: u16) {
  mesh = Mesh(layout.room())
  (floor, targets) = (Tiling(mesh), model.probes(mesh.room))
  target = targets[Int(choice) % targets.size]
  for eye in mesh.corners + [target.whole_point()] {
    view = sight.view_from(mesh, eye) else continue
    expect is_true_view(floor, view)
    for i, sector in view.fan {
      var lacking = copy view
      _ = lacking.fan.remove(i)
      _ = lacking.walls.remove(i)
      expect not is_true_view(floor, lacking)

      var short = copy view
      short.fan[i].edges[1] = HalfPlane { ..sector.edges[1], c: sector.edges[1].c - 1 }
      expect not is_true_view(floor, short)
    }
  }
}

test "the corners of each color pass, and fail without a post that has a duty" (layout: Layout) {
  mesh = Mesh(layout.room())
  for color in Color.all {
    posts = mesh.corners_colored(color)
    expect passes(mesh.room, posts)
    has_duty = not Crowd(mesh, posts).duty(mesh, posts[0]).is_empty()
    expect passes(mesh.room, posts[1..]) == not has_duty
  }
}

fn are_duties(mesh: Mesh, views: [View], duties: [List<Cell>]) -> Bool {
  floor = Tiling(mesh)
  are_true_views(floor, views) and are_true_duties(floor, views, duties)
}

fn duties_in(mesh: Mesh, crowd: Crowd) -> List<List<Cell>> {
  crowd.views.keys().map(eye => crowd.duty(mesh, eye).map(patch => patch.cell))
}

test "a duty can't reach outside the room, or take in a sliver that another post sees" {
  mesh = Mesh(ell())
  crowd = Crowd(mesh, [point(600, 0), point(0, 500)])
  var duties = duties_in(mesh, crowd)
  expect are_duties(mesh, crowd.views.values(), duties)

  outside = [point(600, 0), point(601, 0), point(600, 1)]
  in_sight = [point(333, 0), point(334, 0), point(334, 1)]
  duties[0].push(cells.triangle(each(outside, in_sight)))
  expect not are_duties(mesh, crowd.views.values(), duties)
}

test "the duties pass, and fail with a piece left out or given to another" (layout: Layout) {
  mesh = Mesh(layout.room())
  for color in Color.all {
    crowd = Crowd(mesh, mesh.corners_colored(color))
    (views, duties) = (crowd.views.values(), duties_in(mesh, crowd))
    expect are_duties(mesh, views, duties)
    for post, duty in duties {
      if duty.is_empty() { continue }
      piece = Int(layout.sample.seed) % duty.size
      var lacking = copy duties
      _ = lacking[post].remove(piece)
      expect not are_duties(mesh, views, lacking)

      var padded = copy duties
      padded[(post + 1) % duties.size].push(duty[piece])
      expect are_duties(mesh, views, padded) == (duties.size == 1)
    }
  }
}

test "a lone spot has to be on the floor, and out of the others' sight" {
  walls = ell().walls()
  expect is_unseen(walls, [point(0, 500)], Spot { x: 335, y: 1, w: 1 })
  expect not is_unseen(walls, [point(0, 500)], Spot { x: 332, y: 1, w: 1 })
  expect not is_unseen(walls, [point(0, 500)], Spot { x: 300, y: 50, w: 1 })  // It grazes a corner.
  expect not is_unseen(walls, [point(0, 500)], Spot { x: 500, y: 300, w: 1 })
  expect not is_unseen(walls, [point(0, 500), point(0, 0)], Spot { x: 335, y: 1, w: 1 })
}

test "one may stand on the floor or on any wall, and nowhere else" {
  walls = ell().walls()
  expect can_stand_at(walls, each(point(1, 1), point(600, 100), point(100, 500), point(600, 200)))
  expect not can_stand_at(walls, each(point(201, 201), point(601, 0), point(0, -1), point(-1, 200)))
}

test "one may stand at just the whole points that the model has in the room" (layout: Layout) {
  set_time_limit(120s)
  room = layout.room()
  walls = room.walls()
  for near in model.probes(room) {
    p = near.whole_point()
    expect can_stand_at(walls, p) == model.is_in_room(room, model.probe_at(p))
  }
}

test "a floor that takes in a pillar is refused" {
  pillar = box_of(280, 180, 281, 181)
  expect has_no_floor(Tiling(Mesh(hall([pillar]))), pillar)
  expect not has_no_floor(Tiling(Mesh(hall([]))), pillar)
}

test "one may stand against a pillar, but not inside it" {
  room = hall([box_of(10, 10, 20, 20), box_of(280, 180, 320, 220)])
  (eye, is_allowed) = each(
    (point(280, 200), true),
    (point(320, 220), true),
    (point(279, 200), true),
    (point(281, 200), false),
  )
  view = View { eye, glimpses: [], fan: [], walls: [], corners: [] }
  expect are_all_out_of_pillars(room, [view]) == is_allowed
  expect are_all_in_room(room.walls(), [view]) == is_allowed
}
