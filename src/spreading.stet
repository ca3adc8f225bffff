// Spreads posts out along a room, once exchanging them gets no further.
part of exchange

// Posts that share a row of bays or pillars may each have a little slack, which random exchanges
// seldom bring together. This sweeps it along the room in each direction, until it adds up to a
// spare post. Returns whether that saved any and left no desk spare. If not, no post moves.
pub fn Exchanger.spread_out(edit self, mesh: Mesh, edit posts: Crowd) -> Bool {
  @add_to_bench(mesh, far_points(mesh))

  var spread = copy posts
  for (across, up) in [(1, 0), (0, 1), (-1, 0), (0, -1)] {
    @finish(mesh, edit spread)
    row = spread.movable(mesh).sorted_by(post => post.x * across + post.y * up)
    for i in 1..row.size { @slide(mesh, edit spread, row[i - 1], toward: row[i]) }
  }

  if spread.views.size >= posts.views.size or spread.is_desk_spare(mesh) { return false }
  posts = spread
  true
}

// Moves a post in a straight line, about as far as it can go and still see all of its duty.
fn Exchanger.slide(edit self, mesh: Mesh, edit posts: Crowd, post: Point, toward: Point) {
  duty = posts.duty(mesh, post)
  if duty.is_empty() { return posts.remove(post) }

  var reached = post, near = rough(post), too_far = rough(toward)
  while max((too_far.x - near.x).abs(), (too_far.y - near.y).abs()) > 1.0 {
    middle = Rough { x: (near.x + too_far.x) / 2.0, y: (near.y + too_far.y) / 2.0 }
    match middle.points_around().first_where(eye => is_seen_from(mesh, eye, duty)) {
      some(eye) => (reached, near) = (eye, middle)
      none => too_far = middle
    }
  }

  @add_to_bench(mesh, [reached])
  @move(edit posts, post, reached)
}

fn is_seen_from(mesh: Mesh, eye: Point, duty: [Patch]) -> Bool {
  var alone = Crowd(mesh, [])
  alone.add(sight.view_from(mesh, eye) else return false)
  duty.all(patch => alone.sees_all(eye, patch))
}
