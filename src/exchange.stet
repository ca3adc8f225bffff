// Exchanges posts for other points, in search of fewer. The whole floor stays seen at every step.
// A post at the desk is never moved or dropped.
import random
import ./cells { Rough, Spot, rough, total_area }
import ./crowd { Crowd, Patch }
import ./evidence
import ./mesh { Mesh }
import ./plane { Point }
import ./sight
import ./vantage { far_points, shadow_points, vantage_points }

pub type Exchanger {
  bench: Crowd,  // everywhere that a post may go
  rng: random.Rng,
  relieves: Map<Point, Point> = Map(),  // for a point, the post whose duty it saw when last asked
}

pub fn Exchanger.new(mesh: Mesh, posts: Crowd) -> Exchanger {
  var bench = copy posts
  for view in take sight.shortlist(mesh, vantage_points(mesh), prefer: :widest) { bench.add(view) }
  Exchanger { bench, rng: random.new(0) }
}

// Gives each post a turn. Most exchanges save nothing at once, but they shift the other posts'
// duties, until one point can take over two of them.
pub fn Exchanger.run_round(edit self, mesh: Mesh, edit posts: Crowd) {
  var order = posts.movable(mesh)
  @rng.shuffle(edit order)
  for post in order {
    if posts.views.has(post) { @relieve(mesh, edit posts, post) }
  }
}

// Leaves each post but the desk's with a wide view, and none of those spare.
pub fn Exchanger.finish(self, mesh: Mesh, edit posts: Crowd) {
  if posts.views.size == 1 { return }  // It sees everything already.
  for post in posts.movable(mesh) { @widen_view(mesh, edit posts, post) }
  posts.drop_spares(mesh)
}

// Posts that share a row of bays or pillars may each have a little slack, which random exchanges
// seldom bring together. This sweeps it along the room in each direction, until it adds up to a
// spare post. Returns whether that saved any and left no desk spare. If not, no post moves.
pub fn Exchanger.spread_out(edit self, mesh: Mesh, edit posts: Crowd) -> Bool {
  @add_to_bench(mesh, far_points(mesh))

  var spread = copy posts
  for (across, up) in [(1, 0), (0, 1), (-1, 0), (0, -1)] {
    @finish(mesh, edit spread)
    row = spread.movable(mesh).sorted_by(post => post.x * across + post.y * up)
    for i in 1..row.size { @slide(mesh, edit spread, row[i - 1], toward: row[i]) }
  }

  if spread.views.size >= posts.views.size or spread.is_desk_spare(mesh) { return false }
  posts = spread
  true
}

// Moves a post in a straight line, about as far as it can go and still see all of its duty.
fn Exchanger.slide(edit self, mesh: Mesh, edit posts: Crowd, post: Point, toward: Point) {
  duty = posts.duty(mesh, post)
  if duty.is_empty() { return posts.remove(post) }

  var reached = post, near = rough(post), too_far = rough(toward)
  while max((too_far.x - near.x).abs(), (too_far.y - near.y).abs()) > 1.0 {
    middle = Rough { x: (near.x + too_far.x) / 2.0, y: (near.y + too_far.y) / 2.0 }
    match middle.points_around().first_where(eye => is_seen_from(mesh, eye, duty)) {
      some(eye) => (reached, near) = (eye, middle)
      none => too_far = middle
    }
  }

  @add_to_bench(mesh, [reached])
  @move(edit posts, post, reached)
}

fn is_seen_from(mesh: Mesh, eye: Point, duty: [Patch]) -> Bool {
  var alone = Crowd(mesh, [])
  alone.add(sight.view_from(mesh, eye) else return false)
  duty.all(patch => alone.sees_all(eye, patch))
}

fn Exchanger.add_to_bench(edit self, mesh: Mesh, eyes: [Point]) {
  for view in take sight.shortlist(mesh, eyes, prefer: :widest) { @bench.add(view) }
}

// Gives the desk some floor of its own, however many posts that takes: the floor right beside it,
// or else around another spot in its view. If none of those works, the posts stay as they are.
pub fn Exchanger.make_way(edit self, mesh: Mesh, edit posts: Crowd, desk: Point) {
  @add_to_bench(mesh, shadow_points(mesh, posts.view(desk)))

  middles =
    posts.view(desk).glimpses.filter_map(glimpse => evidence.middle_spot(glimpse.floor(mesh)))
  spots: List<Spot> = [Spot { x: desk.x, y: desk.y, w: 1 }] + middles
  for spot in spots {
    if @hide_from(mesh, copy posts, spot) is some(hidden) {
      posts = hidden
      return posts.drop_spares(mesh)
    }
  }
}

// Exchanges each movable post that sees the spot for some that don't, if there are such points.
fn Exchanger.hide_from(self, mesh: Mesh, take posts: Crowd, spot: Spot) -> Crowd? {
  hidden = Set.of(@bench.views.keys().filter(eye => not @bench.view(eye).takes_in(spot)))
  for post in posts.movable(mesh).filter(post => not hidden.has(post)) {
    while posts.duty(mesh, post).max_by(patch => patch.cell.area()) is some(patch) {
      // If nobody sees the whole patch, several may see it between them.
      choices = @bench.all_who_see([patch]) + @bench.all_who_glimpse(patch.triangle)
      helper = try choices.first_where(eye => hidden.has(eye) and not posts.views.has(eye))
      posts.add(@bench.view(helper))
    }

    posts.remove(post)
  }

  posts
}

// Moves a post to a point that sees all of its duty. It prefers one that may see another post's
// duty too, and drops that post if so.
fn Exchanger.relieve(edit self, mesh: Mesh, edit posts: Crowd, post: Point) {
  duty = posts.duty(mesh, post)
  if duty.is_empty() { return posts.remove(post) }

  stand_ins = @stand_ins(mesh, posts, post, duty)
  doubles = stand_ins.filter(eye => {
    @relieves.get(eye) is some(other) and other != post and posts.views.has(other)
  })

  choices = if doubles.is_empty() { stand_ins } else { doubles }
  chosen = @rng.choice(choices) else panic("a post sees its own duty")
  @move(edit posts, post, chosen)
  if @relieves.get(chosen) is some(other) and other != chosen and posts.views.has(other) {
    if posts.duty(mesh, other).is_empty() { posts.remove(other) }
  }

  for eye in stand_ins { @relieves[eye] = chosen }
}

// Moves a post to where it sees the most floor, so that less goes unseen during others' breaks.
fn Exchanger.widen_view(self, mesh: Mesh, edit posts: Crowd, post: Point) {
  duty = posts.duty(mesh, post)
  if duty.is_empty() { return posts.remove(post) }

  widest = @stand_ins(mesh, posts, post, duty).max_by(eye => total_area(@bench.view(eye).fan))
  @move(edit posts, post, widest else panic("a post sees its own duty"))
}

// Returns the points that see all of a post's duty. If some of them would leave the desk a duty of
// its own, it returns only those, so a desk that's needed stays needed.
fn Exchanger.stand_ins(self, mesh: Mesh, posts: Crowd, post: Point, duty: [Patch]) -> List<Point> {
  able = @bench.all_who_see(duty)
  desk = mesh.room.desk else return able
  var usurpers = Set.of(able)
  for glimpse in posts.view(desk).glimpses {
    if usurpers.is_empty() { break }

    // This only saves time, since no part of a glimpse can rule out a point that sees all of it.
    whole = Patch { triangle: glimpse.triangle, cell: glimpse.floor(mesh) }
    if usurpers.all(eye => @bench.sees_all(eye, whole)) { continue }
    for patch in posts.unseen_without([desk, post], mesh, glimpse) {
      usurpers.retain(eye => @bench.sees_all(eye, patch))
    }
  }

  if usurpers.size == able.size { able } else { able.filter(eye => not usurpers.has(eye)) }
}

fn Exchanger.move(self, edit posts: Crowd, from: Point, to: Point) {
  posts.remove(from)
  posts.add(@bench.view(to))
}
