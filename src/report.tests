import ./drawing { drawing }
import ./layout { parse }
import ./plane { point }
import ./samples { Layout, Shop, arcade, comb, ell, pinwheel, tee_text }

test "a count that matches the lower bound is called the minimum" {
  expect verdict(Plan(comb(3))) == "The whole floor is seen from 3 posts, and that is the minimum."
}

test "a count above the lower bound isn't" {
  // This room does need two posts, but any two of its points can be seen from one place.
  expect verdict(Plan(pinwheel()))
    == "The whole floor is seen from 2 posts, with none to spare. "
      + "Another plan might need fewer, but not fewer than 1."
}

test "the pictures don't speak of a minimum either, unless the report does" {
  expect drawing(Plan(comb(3))).contains("minimum")
  expect not drawing(Plan(pinwheel())).contains("minimum")
}

test "a report only speaks of a minimum if it has a marker for each post" (layout: Layout) {
  text = report(Plan(layout.room()), has_maps: false)
  expect text.contains("minimum") == (text.count("Post ") == max(text.count("Marker "), 1))
}

test "a lower bound that's well below the count is given as it is" {
  plan = Plan(arcade(14))
  expect 1 < plan.markers.size < plan.posts.size - 1
  for text in [report(plan, has_maps: false), drawing(plan)] {
    expect text.contains("Lower bound: {plan.markers.size}")
    expect text.contains("seen from {plan.posts.size} posts, with none to spare.")
    expect text.contains("but not fewer than {plan.markers.size}.")
  }
}

test "a report gives the count after each step" (layout: Layout) {
  plan = Plan(layout.room())
  lines = report(plan, has_maps: false).lines()
  expect lines[1].ends_with(" gave {posts_text(plan.first_posts.size)}.")
  expect lines[2].contains("spare posts left {plan.count_after_drops}, ")
  expect lines[2].ends_with("exchanging posts left {plan.posts.size}.")
}

test "a report gives each post its own figures and map, and lists the markers" (layout: Layout) {
  plan = Plan(layout.room())
  text = report(plan, has_maps: true)
  expect text.contains("\n{legend(plan.mesh.room)}\n")
  sections = text.split_text("\nPost ").list()[1..]
  expect sections.size == plan.posts.size
  for i, post in plan.posts {
    (seen, unseen) = (area_text(total_area(post.view.fan)), area_text(total_area(post.duty)))
    expect sections[i].starts_with(
      "{i + 1} is at ({post.view.eye.x}, {post.view.eye.y}), and sees {seen}.\n"
        + "  During its break {unseen} goes unseen, including the spot {post.lone_spot}.\n\n"
        + sketch(plan, i)
    )
  }

  expect text.contains("\nLower bound: {plan.markers.size}, ")
  for i, marker in plan.markers {
    line = "  Marker {i + 1} is at ({marker.eye.x}, {marker.eye.y}).\n"
    expect text.contains(line) == (plan.markers.size > 1)
  }
}

test "a brief report is the full one's first and last lines" (layout: Layout) {
  plan = Plan(layout.room())
  lines = report(plan, has_maps: true).lines()
  expect brief_report(plan) == "{lines[0]}\n{lines[lines.size - 1]}\n"
}

test "the desk is added after three-coloring, unless that chose its corner" {
  expect report(Plan(ell().with_desk(point(137, 61))), has_maps: false).lines()[1..4] == [
    "Cutting it into triangles and three-coloring the corners gave 1 post.",
    "Adding the desk made 2.",
    "Dropping spare posts left 1, and exchanging posts left 1.",
  ]
  expect report(Plan(ell().with_desk(point(200, 200))), has_maps: false).lines()[2]
    == "That already includes the desk."
}

test "a post that's said to be at the desk is there, and is counted" (shop: Shop) {
  room = shop.room()
  desk = room.desk else panic("a shop has a desk")
  plan = Plan(room)
  text = report(plan, has_maps: true)
  for i, post in plan.posts {
    name = if post.view.eye == desk { "the desk, " } else { "" }
    expect text.contains(
      "\nPost {i + 1} is at {name}({post.view.eye.x}, {post.view.eye.y}), and sees "
    )
  }

  has_post = plan.posts.any(post => post.view.eye == desk)
  counting = if has_post { "counting" } else { "not counting" }
  expect text.contains("from {posts_text(plan.posts.size)}, {counting} the desk, ")
  expect text.contains("The desk gets no post") == not has_post
  expect text.contains("minimum") == (plan.posts.size == plan.markers.size)
  expect text.lines()[..2] == report(Plan(shop.layout.room()), has_maps: false).lines()[..2]
}

test "if the search can't make the desk needed, it gets no post, and the report says so" {
  // This room has so few whole centimeters that there's hardly anywhere else to stand.
  plan = Plan(
    parse(
      "3 -2\n-2 3\n-5 -5\n5 -5\n1 5\n0 5\n"
        + "pillar\n-1 -3\n-2 -3\n-2 -2\npillar\n-2 1\n-2 2\n-3 0\ndesk -1 -1"
    )
  )
  text = report(plan, has_maps: false)
  expect text.lines()[3] == no_post_line
  expect text.count("\nPost ") == 2 and not text.contains("is at the desk")
  expect verdict(plan).contains(" 2 posts, not counting the desk, ")
  expect drawing(plan).contains(verdict(plan)) and drawing(plan).count("desk") == 1
}

const no_post_line = "The desk gets no post, since every plan that was found "
  + "either left it spare or took more other posts."

test "if the desk gets no post, the rest of the report is that of the layout without it" {
  room = parse(tee_text)
  text = report(Plan(room.with_desk(point(-60, 111))), has_maps: true)
  expect text.lines()[3] == no_post_line
  expect text.replace("{no_post_line}\n", "").replace(", not counting the desk", "")
    == report(Plan(room), has_maps: true)
}

test "nothing speaks of a desk if there's none" (layout: Layout) {
  plan = Plan(layout.room())
  expect not report(plan, has_maps: true).contains("desk") and not drawing(plan).contains("desk")
}
