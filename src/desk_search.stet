// What a desk adds to the search.
//
// Its post stays put (Crowd.movable), and the others are placed so that it isn't spare
// (desk_duty.stet), for which they get more points to choose from (vantage_points).
part of search

// Runs up to three searches, and puts the proposal together from them:
// - `direct` starts from the first posts and the desk.
// - `plain` is for the room without its desk.
// - A third may start from `restart`, which is plain's posts and the desk. A desk sends a search on
//   another course, so that can be a better start.
//
// The desk only gets a post if that isn't spare, and takes no more other posts than plain has.
// Otherwise the proposal is all plain's.
pub fn search_with_desk(mesh: Mesh, desk: Point) -> Proposal {
  claim if result.count() != result.markers.size {
    result.count() <= search_without_desk(Mesh(mesh.room.without_desk())).count() + 1
  }

  direct = search_around_desk(mesh, desk, needed_posts(mesh, first_posts(mesh) + [desk]))

  // No plan has fewer posts than there are markers, so this one needs no comparing.
  if not direct.posts.is_desk_spare(mesh) and direct.count() == direct.markers.size {
    return direct
  }

  plain = search_without_desk(Mesh(mesh.room.without_desk()))
  restart = needed_posts(mesh, plain.posts.views.keys() + [desk])
  posts = if direct.posts.is_desk_spare(mesh) or restart.views.size < direct.count() {
    search_around_desk(mesh, desk, restart).posts
  } else {
    direct.posts
  }

  if posts.is_desk_spare(mesh) or posts.views.size > plain.count() + 1 { return plain }
  Proposal {
    posts,
    // Markers are a lower bound for any posts, with a desk or without.
    markers: if plain.markers.size > direct.markers.size { plain.markers } else { direct.markers },
    // The report's steps begin at the first posts and the desk, wherever the final posts came from.
    count_after_drops: direct.count_after_drops,
  }
}

// Takes the steps of search_without_desk from these posts, of which one is the desk's, and has the
// others make way if that one is spare. It may still end up spare.
fn search_around_desk(mesh: Mesh, desk: Point, take posts: Crowd) -> Proposal {
  var search = Search(mesh, posts)
  search.close_gap(mesh)
  if search.posts.is_desk_spare(mesh) {
    search.exchanger.make_way(mesh, edit search.posts, desk)
    search.close_gap(mesh)
  }

  search.spread_out(mesh)
  search.into_proposal()
}
