// Makes a plan for a room, and has it audited.
import ./audit { is_duty_of, is_floor_between, is_out_of_pillars, is_view_from, sides_block_sight }
import ./cells { Cell, Spot, any_holds }
import ./crowd { Crowd }
import ./evidence
import ./meaning {
  Place, is_floor, is_in_room, is_inside, is_off_lines, outline_walls, place_of, sees, watch_floor,
}
import ./mesh { Mesh }
import ./outline { Outline }
import ./plane { Point }
import ./proofs/lower_bound { each_marker_takes_a_person }
import ./room { Room, walls_in }
import ./search { Proposal, search_with_desk, search_without_desk }
import ./sight { View }
import ./tiling { Tiling }

pub data Post {
  view: View,
  duty: List<Cell>,  // the floor that goes unseen during this post's break
  lone_spot: Spot,   // a point of that floor
  is_at_desk: Bool,
}

pub type Plan {
  pub readonly mesh: Mesh,
  pub readonly first_posts: List<Point>,  // the corners of the rarest color
  pub readonly count_after_drops: Int,
  pub readonly posts: List<Post>,    // from left to right
  pub readonly markers: List<View>,  // the views from points that each need a post of their own
}
  // In these claims, the floor is just what's inside the outline and inside no pillar.
  claim is_floor_between(@mesh.room)
  // Every point of the floor is seen from some post.
  claim every p: Place {
    if is_floor(walls_in(@mesh.room), p) {
      any post in @posts { sees(walls_in(@mesh.room), place_of(post.view.eye), p) }
    }
  }
  // Each post's lone spot is on the floor, and is seen from that post and from no other.
  claim every i in 0..@posts.size {
    is_floor(walls_in(@mesh.room), @posts[i].lone_spot.place()) and every j in 0..@posts.size {
      sees(walls_in(@mesh.room), place_of(@posts[j].view.eye), @posts[i].lone_spot.place())
        == (j == i)
    }
  }
  // A post is said to be at the desk just if it's exactly where the layout puts one.
  claim every post in @posts { post.is_at_desk == (@mesh.room.desk == post.view.eye) }
  // Every post and every marker is in the room.
  claim every post in @posts { is_in_room(walls_in(@mesh.room), place_of(post.view.eye)) }
  claim every marker in @markers { is_in_room(walls_in(@mesh.room), place_of(marker.eye)) }
  // None of them is inside a pillar.
  claim every post in @posts { is_out_of_pillars(@mesh.room, post.view.eye) }
  claim every marker in @markers { is_out_of_pillars(@mesh.room, marker.eye) }
  // A view is all of the floor that's seen from its post or its marker, and no more.
  claim every post in @posts {
    is_view_from(walls_in(@mesh.room), post.view.eye, post.view.fan)
  }
  claim every marker in @markers { is_view_from(walls_in(@mesh.room), marker.eye, marker.fan) }
  // A post's duty is all of the floor that no other post sees, and no more.
  claim every i in 0..@posts.size {
    is_duty_of(walls_in(@mesh.room), @posts.map(post => post.view), i, @posts[i].duty)
  }
  // Wherever people stand, it takes as many as there are markers to see the whole floor.
  claim every people: [Place] {
    if watch_floor(walls_in(@mesh.room), people) { people.size >= @markers.size }
  }
  // No point is in two markers' views.
  claim every p: Place {
    every i in 0..@markers.size {
      every j in 0..i { not (@markers[i].has(p) and @markers[j].has(p)) }
    }
  }

pub fn Plan.new(take room: Room) -> Plan {
  claim result.mesh.room == old room

  // These two lead to a_desk_adds_at_most_one_post.
  claim if old room.desk is none {
    search_without_desk(Mesh(old room)) returns _
      and result.posts.size == search_without_desk(Mesh(old room)).count()
  }

  claim if old room.desk is not none and not result.is_minimum() {
    result.posts.size <= search_without_desk(Mesh((old room).without_desk())).count() + 1
  }

  mesh = Mesh(room)
  first_posts = search.first_posts(mesh)
  Proposal { posts: crowd, markers, count_after_drops } = match mesh.room.desk {
    some(desk) => search_with_desk(mesh, desk)
    none => search_without_desk(mesh)
  }

  posts = list_posts(mesh, crowd)
  views = posts.map(post => post.view)
  floor = Tiling(mesh)
  if not audit.are_pillars_solid(floor, mesh.room) { panic("a pillar counts as floor") }
  if not audit.are_all_in_room(floor.walls, views) { panic("a post is outside the room") }
  if not audit.are_all_out_of_pillars(mesh.room, views) { panic("a post is inside a pillar") }
  if not audit.are_true_views(floor, views) { panic("a post's view is wrong") }
  if not audit.sees_whole_floor(floor, views) { panic("the posts leave some floor unseen") }
  if not audit.needs_everyone(floor.walls, views, posts.map(post => post.lone_spot)) {
    panic("a post is spare")
  }

  if not audit.are_true_duties(floor, views, posts.map(post => post.duty)) {
    panic("the floor that goes unseen in a break is wrong")
  }

  if not audit.are_all_in_room(floor.walls, markers) { panic("a marker is outside the room") }
  if not audit.are_all_out_of_pillars(mesh.room, markers) { panic("a marker is inside a pillar") }
  if not audit.are_true_views(floor, markers) { panic("a marker's view is wrong") }
  if not audit.are_all_apart(markers) { panic("one point sees two markers") }
  if markers.size > posts.size { panic("the lower bound is above the count") }

  proof each_marker_takes_a_person(floor, markers)
  Plan { mesh, first_posts, count_after_drops, posts, markers }
}

pub fn Plan.is_minimum(self) -> Bool { @markers.size == @posts.size }

pub type DeskStatus = absent | with_post(Point) | without_post

pub fn Plan.desk_status(self) -> DeskStatus {
  desk = @mesh.room.desk else return :absent
  if @posts.any(post => post.is_at_desk) { :with_post(desk) } else { :without_post }
}

// No count that's called the minimum can be beaten, and no lower bound is above the true minimum.
pub proof fn lower_bound_holds(plan: Plan, people: [Place]) {
  require watch_floor(walls_in(plan.mesh.room), people)
  claim people.size >= plan.markers.size
  claim if plan.is_minimum() { people.size >= plan.posts.size }
}

// Nobody is credited with floor that's inside a pillar, or that any of its sides hides.
pub proof fn nobody_sees_through_a_pillar(plan: Plan, post: Post, pillar: Outline, p: Place) {
  require plan.posts.has(post), plan.mesh.room.pillars.has(pillar)
  require is_off_lines(p), any_holds(post.view.fan, p)
  claim not is_inside(pillar.corners, p)
  claim sees(outline_walls(pillar.corners), place_of(post.view.eye), p)

  sides_block_sight(plan.mesh.room, pillar, place_of(post.view.eye), p)
}

// The posts watch the floor in the very sense in which fewer people can't.
pub proof fn posts_watch_floor(plan: Plan) {
  claim watch_floor(walls_in(plan.mesh.room), plan.posts.map(post => place_of(post.view.eye)))
}

// Adding a desk to a layout never adds more than its own post.
pub proof fn a_desk_adds_at_most_one_post(plain: Room, shop: Room) {
  require plain.desk is none, shop.outline == plain.outline, shop.pillars == plain.pillars
  require Plan(plain) returns _, Plan(shop) returns _
  claim Plan(shop).posts.size <= Plan(plain).posts.size + 1

  // A plan that's the minimum can't have more posts than any other.
  posts_watch_floor(Plan(plain))
  lower_bound_holds(Plan(shop), Plan(plain).posts.map(post => place_of(post.view.eye)))
}

fn list_posts(mesh: Mesh, crowd: Crowd) -> List<Post> {
  claim result.size == crowd.views.size
  claim every post in result { post.is_at_desk == (mesh.room.desk == post.view.eye) }

  walls = mesh.room.walls()
  views = crowd.views.values().sorted_by(view => (view.eye.x, view.eye.y))
  eyes = views.map(view => view.eye)
  views.map(view => {
    duty = crowd.duty(mesh, view.eye).map(patch => patch.cell)
    lone_spot = evidence.lone_spot(walls, eyes.filter(eye => eye != view.eye), duty)
    Post { view, duty, lone_spot, is_at_desk: view.eye == mesh.room.desk }
  })
}
