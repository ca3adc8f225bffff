import ./model { Probe, probe_at, probes }
import ./samples { Sample }

test "by the model, posts are in the room, see all of it, and are each needed" (sample: Sample) {
  room = sample.room()
  plan = Plan(room)
  eyes = plan.posts.map(post => post.view.eye)
  expect eyes.size <= room.corners.size / 3
  expect eyes.all(eye => model.is_in_room(room, probe_at(eye)))
  for target in probes(room) {
    expect eyes.any(eye => model.sees(room, eye, target)) == model.is_in_room(room, target)
  }

  for post in plan.posts {
    spot = Probe { x: post.lone_spot.x, y: post.lone_spot.y, w: post.lone_spot.w }
    expect eyes.filter(eye => model.sees(room, eye, spot)) == [post.view.eye]
    expect model.is_inside(post.duty, spot)
  }
}

// The claims are about a cell's edges, but it's drawn and measured by its vertices.
test "the vertices of each cell in a plan go once round exactly that cell" (sample: Sample) {
  plan = Plan(sample.room())
  cells = plan.posts.flat_map(post => post.view.fan + post.duty)
    + plan.markers.flat_map(marker => marker.fan)
  for cell in cells {
    vertices = cell.vertices()
    expect vertices.size == cell.edges.size and vertices.size >= 3
    for i, vertex in vertices {
      for j, edge in cell.edges {
        is_its_own = j == i or j == (i + 1) % vertices.size
        expect edge.side_of(vertex) == if is_its_own { 0 } else { 1 }
      }
    }
  }
}

test "no floor counts twice toward the area of a view or a duty" (sample: Sample) {
  for post in Plan(sample.room()).posts {
    for pieces in [post.view.fan, post.duty] {
      for i, piece in pieces { expect pieces[..i].all(other => piece.is_clear_of(other)) }
    }
  }
}
