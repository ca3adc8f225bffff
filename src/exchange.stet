// Exchanges posts for other points, in search of fewer. The whole floor stays seen at every step.
import random
import ./cells { total_area }
import ./crowd { Crowd }
import ./mesh { Mesh }
import ./plane { Point }
import ./vantage { vantage_points }

// The search gives up after this many rounds that save no post.
const patience = 60

// Most exchanges save nothing at once, but they shift the other posts' duties, until one point can
// take over two of them.
pub fn exchange_posts(mesh: Mesh, edit posts: Crowd, lower_bound: Int) {
  if posts.views.size == 1 { return }

  var search = Search { bench: Crowd(mesh, vantage_points(mesh)), rng: random.new(0) }
  var idle_rounds = 0
  while posts.views.size > lower_bound and idle_rounds < patience {
    before = posts.views.size
    var order = posts.views.keys()
    search.rng.shuffle(edit order)
    for post in order {
      if posts.views.has(post) { search.relieve(mesh, edit posts, post) }
    }

    idle_rounds = if posts.views.size < before { 0 } else { idle_rounds + 1 }
  }

  for post in posts.views.keys() { search.widen_view(mesh, edit posts, post) }
  posts.drop_spares(mesh)
}

type Search {
  bench: Crowd,  // everywhere that a post may go
  rng: random.Rng,
  relieves: Map<Point, Point> = Map(),  // for a point, the post whose duty it saw when last asked
}

// Moves a post to a point that sees all of its duty. It prefers one that may see another post's
// duty too, and drops that post if so.
fn Search.relieve(edit self, mesh: Mesh, edit posts: Crowd, post: Point) {
  duty = posts.duty(mesh, post)
  if duty.is_empty() { return posts.remove(post) }

  stand_ins = @bench.all_who_see(duty)
  doubles = stand_ins.filter(eye => {
    @relieves.get(eye) is some(other) and other != post and posts.views.has(other)
  })

  choices = if doubles.is_empty() { stand_ins } else { doubles }
  chosen = @rng.choice(choices) else panic("a post sees its own duty")
  @move(edit posts, post, chosen)
  if @relieves.get(chosen) is some(other) and other != chosen and posts.views.has(other) {
    if posts.duty(mesh, other).is_empty() { posts.remove(other) }
  }

  for eye in stand_ins { @relieves[eye] = chosen }
}

// Moves a post to where it sees the most floor, so that less goes unseen during others' breaks.
fn Search.widen_view(self, mesh: Mesh, edit posts: Crowd, post: Point) {
  duty = posts.duty(mesh, post)
  if duty.is_empty() { return posts.remove(post) }

  widest = @bench.all_who_see(duty).max_by(eye => total_area(@bench.view(eye).fan))
  @move(edit posts, post, widest else panic("a post sees its own duty"))
}

fn Search.move(self, edit posts: Crowd, from: Point, to: Point) {
  posts.remove(from)
  posts.add(@bench.view(to))
}
