// Exchanges posts for other points, in search of fewer. The whole floor stays seen at every step.
part spreading, desk_duty

import random
import ./cells { Rough, Spot, rough, spot_at, total_area }
import ./crowd { Crowd, Patch }
import ./evidence
import ./mesh { Mesh }
import ./plane { Point }
import ./sight
import ./vantage { far_points, shadow_points, vantage_points }

pub type Exchanger {
  bench: Crowd,  // everywhere that a post may go
  rng: random.Rng,
  relieves: Map<Point, Point> = Map(),  // for a point, the post whose duty it saw when last asked
}

pub fn Exchanger.new(mesh: Mesh, posts: Crowd) -> Exchanger {
  var bench = copy posts
  for view in take sight.shortlist(mesh, vantage_points(mesh), prefer: :widest) { bench.add(view) }
  Exchanger { bench, rng: random.new(0) }
}

// Gives each post a turn. Most exchanges save nothing at once, but they shift the other posts'
// duties, until one point can take over two of them.
pub fn Exchanger.run_round(edit self, mesh: Mesh, edit posts: Crowd) {
  var order = posts.movable(mesh)
  @rng.shuffle(edit order)
  for post in order {
    if posts.views.has(post) { @relieve(mesh, edit posts, post) }
  }
}

// Leaves each movable post with a wide view, and none of those spare.
pub fn Exchanger.finish(self, mesh: Mesh, edit posts: Crowd) {
  if posts.views.size == 1 { return }  // It sees everything already.
  for post in posts.movable(mesh) { @widen_view(mesh, edit posts, post) }
  posts.drop_spares(mesh)
}

// Moves a post to a point that sees all of its duty. It prefers one that may see another post's
// duty too, and drops that post if so.
fn Exchanger.relieve(edit self, mesh: Mesh, edit posts: Crowd, post: Point) {
  duty = posts.duty(mesh, post)
  if duty.is_empty() { return posts.remove(post) }

  stand_ins = @stand_ins(mesh, posts, post, duty)
  doubles = stand_ins.filter(eye => {
    @relieves.get(eye) is some(other) and other != post and posts.views.has(other)
  })

  choices = if doubles.is_empty() { stand_ins } else { doubles }
  chosen = @rng.choice(choices) else panic("a post sees its own duty")
  @move(edit posts, post, chosen)
  if @relieves.get(chosen) is some(other) and other != chosen and posts.views.has(other) {
    if posts.duty(mesh, other).is_empty() { posts.remove(other) }
  }

  for eye in stand_ins { @relieves[eye] = chosen }
}

// Moves a post to where it sees the most floor, so that less goes unseen during others' breaks.
fn Exchanger.widen_view(self, mesh: Mesh, edit posts: Crowd, post: Point) {
  duty = posts.duty(mesh, post)
  if duty.is_empty() { return posts.remove(post) }

  widest = @stand_ins(mesh, posts, post, duty).max_by(eye => total_area(@bench.view(eye).fan))
  @move(edit posts, post, widest else panic("a post sees its own duty"))
}

// Returns the points that a post may move to, which each see all of its duty.
fn Exchanger.stand_ins(self, mesh: Mesh, posts: Crowd, post: Point, duty: [Patch]) -> List<Point> {
  @leave_desk_a_duty(mesh, posts, post, @bench.all_who_see(duty))
}

fn Exchanger.add_to_bench(edit self, mesh: Mesh, eyes: [Point]) {
  for view in take sight.shortlist(mesh, eyes, prefer: :widest) { @bench.add(view) }
}

fn Exchanger.move(self, edit posts: Crowd, from: Point, to: Point) {
  posts.remove(from)
  posts.add(@bench.view(to))
}
