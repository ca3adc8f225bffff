// The plan in words.
import ./cells { total_area }
import ./plan { Plan }

pub fn report(plan: Plan) -> Text {
  room = plan.mesh.room
  var text = """
    The room has {room.corners.size} corners and {area_text(room.area())} of floor.
    Three-coloring its {plan.mesh.triangles.size.with_noun("triangle", "triangles")} gave {posts_text(plan.first_posts.size)}.
    Dropping spare posts left {plan.posts.size}.

    """
  for i, post in plan.posts {
    text.add("""

      Post {i + 1} is at {post.view.eye}, and sees {area_text(total_area(post.view.fan))}.
        During its break {area_text(total_area(post.duty))} goes unseen, including the spot {post.lone_spot}.

      """)
  }

  text
}

pub fn posts_text(count: Int) -> Text { count.with_noun("post", "posts") }

// A sliver never reads as 0.
pub fn area_text(square_cm: F64) -> Text {
  if square_cm >= 1000.0 { return "{(square_cm / 10_000.0).to_fixed(2)} m²" }
  if square_cm >= 1.0 { "{square_cm.to_fixed(0)} cm²" } else { "less than 1 cm²" }
}

expect [0.0, 0.99, 1.0, 999.0, 1000.0, 180_000.0].map(area => area_text(area))
  == ["less than 1 cm²", "less than 1 cm²", "1 cm²", "999 cm²", "0.10 m²", "18.00 m²"]
