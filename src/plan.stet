// Makes a plan for a room, and has it audited.
import ./audit
import ./bound
import ./cells { Cell, Spot }
import ./crowd { Crowd }
import ./evidence
import ./exchange { exchange_posts }
import ./mesh { Mesh }
import ./plane { Point }
import ./room { Room }
import ./sight { View }

pub data Post {
  view: View,
  duty: List<Cell>,  // the floor that goes unseen during this post's break
  lone_spot: Spot,   // a point of that floor
}

pub type Plan {
  pub readonly mesh: Mesh,
  pub readonly first_posts: List<Point>,  // the corners of the rarest color
  pub readonly count_after_drops: Int,
  pub readonly posts: List<Post>,    // from left to right
  pub readonly markers: List<View>,  // the views from points that each need a post of their own
}

pub fn Plan.new(take room: Room) -> Plan {
  mesh = Mesh(room)
  first_posts = mesh.corners_colored(mesh.rarest_color())
  var crowd = Crowd(mesh, first_posts)
  crowd.drop_spares(mesh)
  count_after_drops = crowd.views.size
  markers = bound.find_markers(mesh, goal: count_after_drops)
  exchange_posts(mesh, edit crowd, lower_bound: markers.size)

  posts = list_posts(mesh, crowd)
  views = posts.map(post => post.view)
  if not audit.sees_whole_floor(mesh, views) { panic("the posts leave some floor unseen") }
  if not audit.needs_everyone(mesh.room.walls(), views, posts.map(post => post.lone_spot)) {
    panic("a post is spare")
  }

  if not audit.are_all_apart(markers) { panic("one point sees two markers") }
  if markers.size > posts.size { panic("the lower bound is above the count") }

  Plan { mesh, first_posts, count_after_drops, posts, markers }
}

pub fn Plan.is_minimum(self) -> Bool { @markers.size == @posts.size }

fn list_posts(mesh: Mesh, crowd: Crowd) -> List<Post> {
  walls = mesh.room.walls()
  views = crowd.views.values().sorted_by(view => (view.eye.x, view.eye.y))
  eyes = views.map(view => view.eye)
  views.map(view => {
    duty = crowd.duty(mesh, view.eye).map(patch => patch.cell)
    lone_spot = evidence.lone_spot(walls, eyes.filter(eye => eye != view.eye), duty)
    Post { view, duty, lone_spot }
  })
}
