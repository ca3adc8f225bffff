import ./audit
import ./layout { parse }
import ./plane { point }
import ./samples { Layout, Shop, ell, hall_with_bays, room_of }
import ./tiling { Tiling }

fn exchange_posts(mesh: Mesh, edit posts: Crowd) {
  var exchanger = Exchanger(mesh, posts)
  for _ in 0..20 { exchanger.run_round(mesh, edit posts) }
  exchanger.finish(mesh, edit posts)
}

test "two posts, of which neither is spare, are exchanged for one" {
  mesh = Mesh(ell())
  var posts = Crowd(mesh, [point(600, 0), point(0, 500)])
  exchange_posts(mesh, edit posts)
  expect posts.views.size == 1
}

test "a post leaves the corners if that saves someone" {
  // No corner of this star sees into all five arms, but its middle does.
  mesh = Mesh(room_of([
    (1000, 0),
    (81, 59),
    (309, 951),
    (-31, 95),
    (-809, 588),
    (-100, 0),
    (-809, -588),
    (-31, -95),
    (309, -951),
    (81, -59),
  ]))
  var posts = Crowd(mesh, mesh.corners)
  posts.drop_spares(mesh)
  expect posts.views.size == 2
  exchange_posts(mesh, edit posts)
  expect posts.views.size == 1
}

test "exchanges keep the floor seen, add no post and leave none spare" (layout: Layout) {
  mesh = Mesh(layout.room())
  var posts = Crowd(mesh, mesh.corners)
  posts.drop_spares(mesh)
  before = posts.views.size
  exchange_posts(mesh, edit posts)
  expect posts.views.size <= before
  expect audit.are_true_views(Tiling(mesh), posts.views.values())
  expect audit.sees_whole_floor(Tiling(mesh), posts.views.values())
  expect posts.views.all((post, _) => not posts.duty(mesh, post).is_empty())
}

// Spreading out

test "spreading out keeps the floor seen, and either saves a post or moves none" (layout: Layout) {
  mesh = Mesh(layout.room())
  var posts = Crowd(mesh, mesh.corners)
  posts.drop_spares(mesh)
  before = posts.views.keys()
  var exchanger = Exchanger(mesh, posts)
  if exchanger.spread_out(mesh, edit posts) {
    expect posts.views.size < before.size
  } else {
    expect posts.views.keys() == before
  }

  expect audit.are_true_views(Tiling(mesh), posts.views.values())
  expect audit.sees_whole_floor(Tiling(mesh), posts.views.values())
}

test "posts spread out around a desk, which stays where it is and is still needed" {
  desk = each(point(50, 0), point(1050, 0), point(2300, 1300))
  mesh = Mesh(hall_with_bays(12).with_desk(desk))
  var posts = Crowd(mesh, mesh.corners + [desk])
  posts.drop_spares(mesh)
  var exchanger = Exchanger(mesh, posts)
  expect exchanger.spread_out(mesh, edit posts)
  expect posts.views.has(desk) and not posts.is_spare(mesh, desk)
}

// The desk's duty

test "a post that sees everything moves to where it leaves the desk some floor" {
  desk = point(600, 0)
  mesh = Mesh(ell().with_desk(desk))
  var posts = Crowd(mesh, [desk, point(0, 0)])
  expect posts.is_spare(mesh, desk)
  exchange_posts(mesh, edit posts)
  expect posts.views.size == 2 and not posts.is_spare(mesh, desk)
}

test "a desk's own floor needn't be right beside it" {
  desk = point(1, 1)
  mesh = Mesh(
    parse("-1 -1\n0 -4\n0 -2\n4 -2\n3 5\npillar\n3 3\n2 2\n2 3\npillar\n3 0\n2 0\n2 1\ndesk 1 1")
  )
  var posts = Crowd(mesh, mesh.corners_colored(mesh.rarest_color()) + [desk])
  posts.drop_spares(mesh)
  exchange_posts(mesh, edit posts)
  expect posts.is_spare(mesh, desk)

  var exchanger = Exchanger(mesh, posts)
  before = copy posts
  exchanger.make_way(mesh, edit posts, desk)
  expect exchanger.hide_from(mesh, before, Spot { x: 1, y: 1, w: 1 }) is none
  expect not posts.is_spare(mesh, desk)
  expect audit.sees_whole_floor(Tiling(mesh), posts.views.values())
}

test "exchanges never make a desk spare that was needed" (shop: Shop) {
  mesh = Mesh(shop.room())
  desk = mesh.room.desk else panic("a shop has a desk")
  var posts = Crowd(mesh, mesh.corners + [desk])
  posts.drop_spares(mesh)
  was_spare = posts.is_spare(mesh, desk)
  exchange_posts(mesh, edit posts)
  expect was_spare or not posts.is_spare(mesh, desk)
}
