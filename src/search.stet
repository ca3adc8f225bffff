// Searches for few posts and many markers. A plan has whatever it finds audited.
import ./bound { Packing }
import ./crowd { Crowd }
import ./exchange { Exchanger }
import ./mesh { Mesh }
import ./plane { Point }
import ./sight { View }

// The search gives up after this many rounds that neither save a post nor add a marker.
const patience = 60

pub data Proposal { posts: Crowd, markers: List<View>, count_after_drops: Int }

pub fn Proposal.count(self) -> Int { @posts.views.size }

// A desk only gets a post if that isn't spare, and takes no more other posts than having no desk.
pub fn propose(mesh: Mesh) -> Proposal {
  claim if mesh.room.desk is none { result.count() == search_afresh(mesh).count() }
  claim if mesh.room.desk is not none and result.count() != result.markers.size {
    result.count() <= search_afresh(Mesh(mesh.room.without_desk())).count() + 1
  }

  var found = search_afresh(mesh)
  if mesh.room.desk is none { return found }

  // No plan has fewer posts than there are markers, so this one needs no comparing.
  if not found.posts.is_desk_spare(mesh) and found.count() == found.markers.size { return found }

  // A desk sends the search on another course, so the plan without it may be a better start.
  plain = search_afresh(Mesh(mesh.room.without_desk()))
  joined = staff(mesh, plain.posts.views.keys())
  if found.posts.is_desk_spare(mesh) or joined.views.size < found.count() {
    found.posts = search(mesh, joined).posts
  }

  if found.posts.is_desk_spare(mesh) or found.count() > plain.count() + 1 { return plain }
  if plain.markers.size > found.markers.size { found.markers = plain.markers }
  found
}

pub fn search_afresh(mesh: Mesh) -> Proposal { search(mesh, staff(mesh, first_posts(mesh))) }

pub fn first_posts(mesh: Mesh) -> List<Point> { mesh.corners_colored(mesh.rarest_color()) }

// Puts a post at any desk, and at those of the points that are then still needed.
fn staff(mesh: Mesh, points: [Point]) -> Crowd {
  var posts = Crowd(mesh, points)
  if mesh.room.desk is some(desk) {
    posts.add(sight.view_from(mesh, desk) else panic("the desk is in the room"))
  }

  posts.drop_spares(mesh)
  posts
}

// Improves on posts that see the whole floor. Only a desk's may end up spare.
fn search(mesh: Mesh, take posts: Crowd) -> Proposal {
  count_after_drops = posts.views.size
  var exchanger = Exchanger(mesh, posts), packing = Packing(mesh)
  close_gap(mesh, edit posts, edit exchanger, edit packing)
  if mesh.room.desk is some(desk) and posts.is_desk_spare(mesh) {
    exchanger.make_way(mesh, edit posts, desk)
    close_gap(mesh, edit posts, edit exchanger, edit packing)
  }

  while posts.views.size > packing.count() and exchanger.spread_out(mesh, edit posts) {
    close_gap(mesh, edit posts, edit exchanger, edit packing)
  }

  Proposal { posts, markers: packing.markers(), count_after_drops }
}

// Looks for fewer posts and for more markers in turn, until their numbers meet or neither search
// gets any further.
fn close_gap(mesh: Mesh, edit posts: Crowd, edit exchanger: Exchanger, edit packing: Packing) {
  var idle_rounds = 0
  while posts.views.size > packing.count() and idle_rounds < patience {
    gap = posts.views.size - packing.count()
    exchanger.run_round(mesh, edit posts)
    if posts.views.size - packing.count() == gap { packing.run_round() }
    idle_rounds = if posts.views.size - packing.count() < gap { 0 } else { idle_rounds + 1 }
  }

  exchanger.finish(mesh, edit posts)
}
