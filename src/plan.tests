import ./bound { Packing }
import ./model { Probe, probe_at, probes }
import ./plane { point }
import ./samples { BayHall, Degrees, Layout, Shop, box_of, comb, hall, hall_with_bays, room_of }

fn Plan.has_desk_post(self) -> Bool { @desk_status() is :with_post(_) }

test "by the model, posts are in the room, see all of it, and are each needed" (layout: Layout) {
  room = layout.room()
  plan = Plan(room)
  expect plan.posts.size <= (room.corners().size + 2 * room.pillars.size) / 3
  expect plan.desk_status() == :absent and not plan.posts.any(post => post.is_at_desk)
  check_by_model(room, plan)
}

test "by the model, a plan with a desk is sound, and marks just a post at the desk" (shop: Shop) {
  room = shop.room()
  plan = Plan(room)
  expect plan.posts.all(post => post.is_at_desk == (post.view.eye == room.desk))
  check_by_model(room, plan)
}

test "a desk adds no post but its own, or else leaves the very same posts" (shop: Shop) {
  (plan, plain) = (Plan(shop.room()), Plan(shop.layout.room()))
  if plan.has_desk_post() {
    expect plan.posts.count(post => not post.is_at_desk) <= plain.posts.size
  } else {
    expect plan.posts == plain.posts
  }
}

test "a desk at any post of the plan without it has its post, and adds none" (layout: Layout) {
  check_desk_at_each_post(layout.room())
}

test "a desk at any post of a hall with bays has its post, and adds none" (turn: Degrees) {
  check_desk_at_each_post(hall_with_bays(6, turn))
}

fn check_desk_at_each_post(room: Room) {
  plain = Plan(room)
  for post in plain.posts {
    plan = Plan(room.with_desk(post.view.eye))
    expect plan.has_desk_post() and plan.posts.size <= plain.posts.size
    expect plan.is_minimum() or not plain.is_minimum()
  }
}

test "a desk takes the place of a post whose floor it sees" {
  plan = Plan(comb(3).with_desk(point(351, 400)))
  expect plan.posts.map(post => post.is_at_desk) == [false, true, false]
  expect plan.posts[1].view.eye == point(351, 400) and plan.is_minimum()
}

test "a post just short of seeing everything is found, so that the desk is needed" {
  room = room_of([(-1000, -1000), (104, 270), (1000, -1000), (-19, 585), (817, 995), (0, 1000)])
  plan = Plan(room.with_desk(point(1000, -1000)))
  expect plan.has_desk_post() and plan.posts.size == 2
}

test "a desk gets no post if it would take two others to keep it from being spare" {
  // The desk sees into neither tip, and whoever sees into both sees the whole room.
  room = room_of([(-1200, -1200), (-400, -700), (1200, -1200), (900, -1000), (0, 1200)])
  expect Plan(room).posts.size == 1
  plan = Plan(room.with_desk(point(600, -300)))
  expect not plan.has_desk_post() and plan.posts == Plan(room).posts and plan.is_minimum()
  check_by_model(room, plan)
}

test "several posts make way at once for a desk that each of them makes spare" {
  plan = Plan(comb(6).with_desk(point(800, 50)))
  expect plan.has_desk_post() and plan.posts.size == 7
}

fn check_by_model(room: Room, plan: Plan) {
  eyes = plan.posts.map(post => post.view.eye)
  expect eyes.all(eye => model.is_in_room(room, probe_at(eye)))
  for target in probes(room) {
    expect eyes.any(eye => model.sees(room, eye, target)) == model.is_in_room(room, target)
  }

  for post in plan.posts {
    spot = Probe { x: post.lone_spot.x, y: post.lone_spot.y, w: post.lone_spot.w }
    expect eyes.filter(eye => model.sees(room, eye, spot)) == [post.view.eye]
    expect model.is_inside(post.duty, spot)
  }
}

test "a plan starts from a third of the corners, and no step adds a post" (layout: Layout) {
  plan = Plan(layout.room())
  expect plan.first_posts == plan.mesh.corners_colored(plan.mesh.rarest_color())
  expect plan.posts.size <= plan.count_after_drops <= plan.first_posts.size

  first = Crowd(plan.mesh, plan.first_posts)
  has_spare = plan.first_posts.any(post => first.duty(plan.mesh, post).is_empty())
  expect (plan.count_after_drops < plan.first_posts.size) == has_spare
}

test "by the model, no post, spot or marker is inside a pillar" (layout: Layout) {
  room = layout.room()
  plan = Plan(room)
  for pillar in room.pillars {
    for eye in plan.posts.map(post => post.view.eye) + plan.markers.map(marker => marker.eye) {
      is_against = pillar.walls().any(side => side.has(eye))
      expect is_against or not model.encloses(pillar.corners, probe_at(eye))
    }

    for post in plan.posts {
      Spot { x, y, w } = post.lone_spot
      expect not model.encloses(pillar.corners, Probe { x, y, w })
    }
  }
}

// Posts along the far wall do that: one in front of each end bay, and others every 4 m.
test "whichever way a hall faces, each post but one looks after two bays" (bay_hall: BayHall) {
  expect Plan(bay_hall.room()).posts.size <= bay_hall.bays / 2 + 1
}

test "12 bays get no more than 7 posts, and 20 no more than 11" {
  (bays, enough) = each((12, 7), (20, 11))
  turn = each(0, 90, 180, 270)
  expect Plan(hall_with_bays(bays, turn)).posts.size <= enough
}

test "even the smallest pillar takes a second post" {
  plan = Plan(hall([box_of(300, 200, 301, 201)]))
  expect plan.posts.size == 2
}

test "markers are swapped if the first choice falls short of the count" {
  plan = Plan(room_of([(0, 0), (70, 0), (28, 14), (35, 35), (49, 21), (63, 70)]))
  expect Packing(plan.mesh).count() == 1
  expect plan.markers.size == 2 and plan.is_minimum()
}

test "posts and markers are listed from left to right" (layout: Layout) {
  plan = Plan(layout.room())
  expect plan.posts.map(post => post.view.eye.x).is_sorted()
  expect plan.markers.map(marker => marker.eye.x).is_sorted()
}

// The claims are about a cell's edges, but it's drawn and measured by its vertices.
test "the vertices of each cell in a plan go once round exactly that cell" (layout: Layout) {
  plan = Plan(layout.room())
  cells = plan.posts.flat_map(post => post.view.fan + post.duty)
    + plan.markers.flat_map(marker => marker.fan)
  for cell in cells {
    vertices = cell.vertices()
    expect vertices.size == cell.edges.size and vertices.size >= 3
    for i, vertex in vertices {
      for j, edge in cell.edges {
        is_its_own = j == i or j == (i + 1) % vertices.size
        expect edge.side_of(vertex) == if is_its_own { 0 } else { 1 }
      }
    }
  }
}

test "no floor counts twice toward the area of a view or a duty" (layout: Layout) {
  for post in Plan(layout.room()).posts {
    for pieces in [post.view.fan, post.duty] {
      for i, piece in pieces { expect pieces[..i].all(other => piece.is_clear_of(other)) }
    }
  }
}
