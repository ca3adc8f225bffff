// The plan in words.
import ./cells { total_area }
import ./plan { Plan, Post }
import ./room { Room }
import ./sketch { legend, sketch }

pub fn report(plan: Plan, has_maps: Bool) -> Text {
  var text = """
    {room_text(plan.mesh.room)}
    Cutting it into triangles and three-coloring the corners gave {posts_text(plan.first_posts.size)}.
    {desk_step(plan)}Dropping spare posts left {plan.count_after_drops}, and exchanging posts left {plan.posts.size}.

    """
  if plan.desk_status() is :without_post {
    text.add("""
      The desk gets no post, since every plan that was found either left it spare or took more other posts.

      """)
  }

  if has_maps { text.add("\n{legend(plan.mesh.room)}\n") }
  for i, post in plan.posts {
    text.add("""

      Post {i + 1} is at {place_text(post)}, and sees {area_text(total_area(post.view.fan))}.
        During its break {area_text(total_area(post.duty))} goes unseen, including the spot {post.lone_spot}.

      """)
    if has_maps { text.add("\n" + sketch(plan, i)) }
  }

  text + "\n" + markers_text(plan) + "\n" + verdict(plan) + "\n"
}

// Returns just the report's first and last lines.
pub fn brief_report(plan: Plan) -> Text { "{room_text(plan.mesh.room)}\n{verdict(plan)}\n" }

fn room_text(room: Room) -> Text {
  pillars = match room.pillars.size {
    0 => ""
    1 => ", 1 pillar"
    count => ", {count} pillars"
  }

  "The room has {room.outline.corners.size} corners{pillars} and {area_text(room.area())} of floor."
}

// Returns a whole line, or nothing if the plan was made without a desk.
fn desk_step(plan: Plan) -> Text {
  :with_post(desk) = plan.desk_status() else return ""
  if plan.first_posts.has(desk) { return "That already includes the desk.\n" }
  "Adding the desk made {plan.first_posts.size + 1}.\n"
}

pub fn place_text(post: Post) -> Text {
  if post.is_at_desk { "the desk, {post.view.eye}" } else { "{post.view.eye}" }
}

fn markers_text(plan: Plan) -> Text {
  count = plan.markers.size
  if count == 1 { return "Lower bound: 1, since any room needs a post.\n" }

  var text = "Lower bound: {count}, since nobody can see two of these markers from anywhere:\n"
  for i, marker in plan.markers { text.add("  Marker {i + 1} is at {marker.eye}.\n") }
  text
}

pub fn verdict(plan: Plan) -> Text {
  counting = match plan.desk_status() {
    :absent => ""
    :with_post(_) => ", counting the desk"
    :without_post => ", not counting the desk"
  }

  posts = posts_text(plan.posts.size) + counting
  if plan.is_minimum() {
    return "The whole floor is seen from {posts}, and that is the minimum."
  }

  "The whole floor is seen from {posts}, with none to spare. Another plan might need fewer, but not fewer than {plan.markers.size}."
}

pub fn posts_text(count: Int) -> Text {
  if count == 1 { "1 post" } else { "{count} posts" }
}

// A sliver never reads as 0.
pub fn area_text(square_cm: F64) -> Text {
  if square_cm >= 1000.0 { return "{(square_cm / 10_000.0).to_fixed(2)} m²" }
  if square_cm >= 1.0 { "{square_cm.to_fixed(0)} cm²" } else { "less than 1 cm²" }
}

expect [0.0, 0.99, 1.0, 999.0, 1000.0, 180_000.0].map(area => area_text(area))
  == ["less than 1 cm²", "less than 1 cm²", "1 cm²", "999 cm²", "0.10 m²", "18.00 m²"]
