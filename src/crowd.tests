import ./model { probes }
import ./plane { point }
import ./samples { Layout, comb, ell }

test "each end of an L has the far part of its own arm as its duty" {
  mesh = Mesh(ell())
  crowd = Crowd(mesh, [point(600, 0), point(0, 500)])
  area = cells.total_area(crowd.duty(mesh, point(0, 500)).map(patch => patch.cell))
  expect (area - 50_000.0).abs() < 1e-6
}

test "dropping spares from every corner of a comb leaves one post for each tooth" {
  mesh = Mesh(comb(4))
  var crowd = Crowd(mesh, mesh.corners)
  crowd.drop_spares(mesh)
  expect crowd.views.size == 4
}

test "all who see a post's duty could each stand in for it, and nobody else could" (
  layout: Layout,
) {
  mesh = Mesh(layout.room())
  everyone = Crowd(mesh, mesh.corners)
  var posts = copy everyone
  posts.drop_spares(mesh)
  post = posts.views.keys()[0]
  stand_ins = everyone.all_who_see(posts.duty(mesh, post))
  for eye in mesh.corners.filter(corner => corner != post) {
    var joined = copy posts
    joined.add(everyone.view(eye))
    expect stand_ins.has(eye) == joined.duty(mesh, post).is_empty()
  }
}

test "after dropping spares, all is seen, and a duty is what just that post sees" (layout: Layout) {
  mesh = Mesh(layout.room())
  var crowd = Crowd(mesh, mesh.corners)
  crowd.drop_spares(mesh)

  posts = crowd.views.keys()
  duties = posts.map(post => crowd.duty(mesh, post).map(patch => patch.cell))
  expect duties.all(duty => not duty.is_empty())
  for target in probes(mesh.room) {
    watchers = posts.filter(post => model.sees(mesh.room, post, target))
    expect watchers.is_empty() == not model.is_in_room(mesh.room, target)
    for i, post in posts {
      if watchers == [post] { expect model.touches(duties[i], target) }
      if model.is_inside(duties[i], target) { expect watchers == [post] }
    }
  }
}
