// Searches for few posts and many markers. A plan has whatever it finds audited.
//
// This is the search for a room without a desk. desk_search.stet has what a desk adds to it.
part desk_search

import ./bound { Packing }
import ./crowd { Crowd }
import ./exchange { Exchanger }
import ./mesh { Mesh }
import ./plane { Point }
import ./sight { View }

// The search gives up after this many rounds that neither save a post nor add a marker.
const patience = 60

pub data Proposal { posts: Crowd, markers: List<View>, count_after_drops: Int }

pub fn Proposal.count(self) -> Int { @posts.views.size }

pub fn first_posts(mesh: Mesh) -> List<Point> { mesh.corners_colored(mesh.rarest_color()) }

pub fn search_without_desk(mesh: Mesh) -> Proposal {
  var search = Search(mesh, needed_posts(mesh, first_posts(mesh)))
  search.close_gap(mesh)
  search.spread_out(mesh)
  search.into_proposal()
}

// Puts a post at each point, and then drops the movable ones that are spare.
fn needed_posts(mesh: Mesh, points: [Point]) -> Crowd {
  var posts = Crowd(mesh, points)
  posts.drop_spares(mesh)
  posts
}

// A search that's under way. Its posts always see the whole floor.
type Search { posts: Crowd, count_after_drops: Int, exchanger: Exchanger, packing: Packing }

// The spare posts have to have been dropped.
fn Search.new(mesh: Mesh, take posts: Crowd) -> Search {
  (count_after_drops, exchanger) = (posts.views.size, Exchanger(mesh, posts))
  Search { posts, count_after_drops, exchanger, packing: Packing(mesh) }
}

// Returns how many more posts than markers there are.
fn Search.gap(self) -> Int { @posts.views.size - @packing.count() }

// Looks for fewer posts and for more markers in turn, until their numbers meet or neither gets any
// further.
fn Search.close_gap(edit self, mesh: Mesh) {
  var idle_rounds = 0
  while @gap() > 0 and idle_rounds < patience {
    gap_before = @gap()
    @exchanger.run_round(mesh, edit @posts)
    if @gap() == gap_before { @packing.run_round() }
    idle_rounds = if @gap() < gap_before { 0 } else { idle_rounds + 1 }
  }

  @exchanger.finish(mesh, edit @posts)
}

// Spreads the posts out, and goes on from there, for as long as that saves any.
fn Search.spread_out(edit self, mesh: Mesh) {
  while @gap() > 0 and @exchanger.spread_out(mesh, edit @posts) { @close_gap(mesh) }
}

fn Search.into_proposal(take self) -> Proposal {
  markers = @packing.markers()
  Proposal { posts: take @posts, markers, count_after_drops: @count_after_drops }
}
