// Keeps a desk's post from being spare, by where the other posts go.
part of exchange

// Narrows the points that are able to stand in for a post. If some of them would leave a desk a
// duty of its own, it returns only those, so a desk that's needed stays needed.
fn Exchanger.leave_desk_a_duty(
  self,
  mesh: Mesh,
  posts: Crowd,
  post: Point,
  take able: List<Point>,
) -> List<Point> {
  desk = mesh.room.desk else return able
  var usurpers = Set.of(able)
  for glimpse in posts.view(desk).glimpses {
    if usurpers.is_empty() { break }

    // This only saves time, since no part of a glimpse can rule out a point that sees all of it.
    whole = Patch { triangle: glimpse.triangle, cell: glimpse.floor(mesh) }
    if usurpers.all(eye => @bench.sees_all(eye, whole)) { continue }
    for patch in posts.unseen_without([desk, post], mesh, glimpse) {
      usurpers.retain(eye => @bench.sees_all(eye, patch))
    }
  }

  if usurpers.size == able.size { able } else { able.filter(eye => not usurpers.has(eye)) }
}

// Gives the desk some floor of its own, however many posts that takes: the floor right beside it,
// or else around another spot in its view. If none of those works, the posts stay as they are.
pub fn Exchanger.make_way(edit self, mesh: Mesh, edit posts: Crowd, desk: Point) {
  @add_to_bench(mesh, shadow_points(mesh, posts.view(desk)))

  middles =
    posts.view(desk).glimpses.filter_map(glimpse => evidence.middle_spot(glimpse.floor(mesh)))
  spots: List<Spot> = [spot_at(desk)] + middles
  for spot in spots {
    if @hide_from(mesh, copy posts, spot) is some(hidden) {
      posts = hidden
      return posts.drop_spares(mesh)
    }
  }
}

// Exchanges each movable post that sees the spot for some that don't, if there are such points.
fn Exchanger.hide_from(self, mesh: Mesh, take posts: Crowd, spot: Spot) -> Crowd? {
  hidden = Set.of(@bench.views.keys().filter(eye => not @bench.view(eye).takes_in(spot)))
  for post in posts.movable(mesh).filter(post => not hidden.has(post)) {
    while posts.duty(mesh, post).max_by(patch => patch.cell.area()) is some(patch) {
      // If nobody sees the whole patch, several may see it between them.
      choices = @bench.all_who_see([patch]) + @bench.all_who_glimpse(patch.triangle)
      helper = try choices.first_where(eye => hidden.has(eye) and not posts.views.has(eye))
      posts.add(@bench.view(helper))
    }

    posts.remove(post)
  }

  posts
}
