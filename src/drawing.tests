import ./model
import ./plane { point }
import ./samples { Layout, comb, ell }

// Returns the polygons of each path that has this fill.
fn shapes(svg: Str, fill: Str) -> List<List<List<Rough>>> {
  svg.split_text("<path d='").filter_map(element => {
    (outlines, rest) = element.cut('\'')
    if not (try rest).starts_with(" fill='{fill}'") { return none }
    outlines.split('M').list()[1..].map(outline => outline.trim_suffix("Z").words().map(pair => {
      [x, y] = pair.split(',').filter_map(number => number.to_float()) else panic("not a point")
      Rough { x, y }
    }))
  })
}

// Coordinates are rounded to a hundredth of a pixel, so nothing is known this close to an edge.
const rounding = 0.02

// Returns none if the pixel is on an edge.
fn is_painted(polygons: [List<Rough>], p: Rough) -> Bool? {
  var crossings = 0
  for polygon in polygons {
    for i, a in polygon {
      b = polygon[(i + 1) % polygon.size]
      if model.distance_to_segment(p, a, b) < rounding { return none }
      if (a.y > p.y) != (b.y > p.y) and p.x < a.x + (p.y - a.y) * (b.x - a.x) / (b.y - a.y) {
        crossings += 1
      }
    }
  }

  crossings % 2 == 1
}

test "the room is drawn to scale, with y going up" {
  expect drawing(Plan(ell())).contains(
    "id='room' d='M0.00,350.00 420.00,350.00 420.00,210.00 140.00,210.00 140.00,0.00 0.00,0.00Z'"
  )
}

test "there's a panel for each post" {
  svg = drawing(Plan(comb(4)))
  expect svg.starts_with("<svg ") and svg.ends_with("</svg>\n")
  for number in 1..=4 { expect svg.count(">Post {number} at ") == 1 }
}

test "by the model, yellow is a post's view, and red is what nobody else sees" (layout: Layout) {
  room = layout.room()
  plan = Plan(room)
  (svg, frame) = (drawing(plan), Frame(room))
  (views, duties) = (shapes(svg, seen_color), shapes(svg, unseen_color))
  expect views.size == plan.posts.size and duties.size == plan.posts.size

  for target in model.probes(room) {
    pixel = pixel_of(frame, target)
    watchers = plan.posts.map(post => post.view.eye).filter(eye => model.sees(room, eye, target))
    for i, post in plan.posts {
      eye = post.view.eye
      if is_painted(views[i], pixel) is some(is_yellow) { expect is_yellow == watchers.has(eye) }
      if is_painted(duties[i], pixel) is some(is_red) { expect is_red == (watchers == [eye]) }
    }
  }
}

fn pixel_of(frame: Frame, target: model.Probe) -> Rough {
  (x, y) = (F64(target.x) / F64(target.w), F64(target.y) / F64(target.w))
  Rough { x: (x - frame.left) * frame.scale, y: (frame.top - y) * frame.scale }
}

test "by the model, each tint is the view of its post or its marker" (layout: Layout) {
  room = layout.room()
  (plan, frame) = (Plan(room), Frame(room))
  panels = [
    (all_posts_panel(plan, frame), plan.posts.map(post => post.view.eye)),
    (markers_panel(plan, frame), plan.markers.map(marker => marker.eye)),
  ]

  for (panel, eyes) in panels {
    svg = (copy panel.floor).into_text()
    expect svg.count("<path ") == eyes.size
    for i, eye in eyes {
      tint = shapes(svg, view_colors[i % view_colors.size])[i / view_colors.size]
      for target in model.probes(room) {
        if is_painted(tint, pixel_of(frame, target)) is some(is_tinted) {
          expect is_tinted == model.sees(room, eye, target)
        }
      }
    }
  }
}

test "by the model, every picture has just the pillars in solid color, over its floor" (
  layout: Layout,
) {
  room = layout.room()
  (plan, frame) = (Plan(room), Frame(room))
  pictures =
    drawing(plan).split_text("<use href='#room' fill='#eceef0'/>").map(each => "{each}")[1..]
  expect pictures.size == plan.posts.size + 3
  for picture in pictures {
    last_area = picture.split_text("<path d='").last() else panic("a split has a part")
    solids = shapes("<path d='{last_area}", pillar_color)
    expect solids.size == min(room.pillars.size, 1)
    for solid in solids {
      expect solid.size == room.pillars.size and not last_area.contains("opacity")
      for target in model.probes(room) {
        if is_painted(solid, pixel_of(frame, target)) is some(is_solid) {
          expect is_solid == room.pillars.any(pillar => model.encloses(pillar.corners, target))
        }
      }
    }
  }
}

test "each corner is drawn with each of its colors" (layout: Layout) {
  plan = Plan(layout.room())
  frame = Frame(plan.mesh.room)
  dots = first_posts_panel(plan, frame).people.into_text()
  for i, corner in plan.mesh.corners {
    for color in plan.mesh.colors[i] {
      expect [7.0, 3.5, 1.75].any(
        radius => dots.contains(frame.dot(corner, radius, paint(color)).into_text())
      )
    }
  }
}

test "a post's badge and its spot's ring are drawn where they are" {
  plan = Plan(ell())
  people = break_panel(plan, Frame(ell()), 0).people.into_text()
  expect "{plan.posts[0].view.eye} {plan.posts[0].lone_spot}" == "(200, 200) (267, 67)"
  expect people.contains("<circle cx='140.00' cy='210.00' r='9'")
  expect people.contains("<circle cx='186.90' cy='303.10' r='5'")
}

test "each post's panel has its own place, area, badge and spot" (layout: Layout) {
  plan = Plan(layout.room())
  frame = Frame(plan.mesh.room)
  everyone = all_posts_panel(plan, frame).people.into_text()
  for i, post in plan.posts {
    Panel { title, caption, people, .. } = break_panel(plan, frame, i)
    (own, badge) = ((copy people).into_text(), frame.badge(post.view.eye, i + 1).into_text())
    expect title == "Post {i + 1} at {post.view.eye}"
    expect caption.ends_with("({area_text(total_area(post.duty))}).")
    expect own.contains(badge) and everyone.contains(badge)

    // The ring comes last, so that nothing covers it.
    expect own.ends_with(frame.ring(post.lone_spot.rough()).into_text())
  }
}

test "the first posts have the large dots, and the markers have the rings" (layout: Layout) {
  plan = Plan(layout.room())
  frame = Frame(plan.mesh.room)
  dots = first_posts_panel(plan, frame).people.into_text()
  color = paint(plan.mesh.rarest_color())
  expect dots.count("r='7'") == plan.first_posts.size
  for post in plan.first_posts {
    expect dots.contains(frame.dot(post, 7.0, color).into_text())
  }

  expect dots.ends_with(frame.pillars(plan.mesh.room).into_text())

  rings = plan.markers.map(marker => frame.ring(rough(marker.eye)).into_text())
  expect markers_panel(plan, frame).people.into_text() == rings.join("")
}

test "the panels are in rows of three, on a sheet that holds them all" {
  svg = drawing(Plan(comb(4)))
  places = svg.split_text("\n<g transform='translate(").map(rest => rest.cut(')').0)
  expect places[1..].filter(place => place != "0 {caption_height}")
    == ["24 72", "492 72", "960 72", "24 416", "492 416", "960 416", "24 760"]
  expect svg.contains("viewBox='0 0 1404 1104'")
}

test "the desk's picture names it, and no other post's does" {
  plan = Plan(comb(3).with_desk(point(351, 400)))
  panels = [0, 1, 2].map(i => break_panel(plan, Frame(plan.mesh.room), i))
  expect panels[1].title == "Post 2 at the desk, (351, 400)"
  expect panels[1].caption.starts_with("Yellow and red: the desk's view. ")
  expect panels.map(panel => (panel.title + panel.caption).contains("desk")) == [false, true, false]
  expect drawing(plan).contains("seen from 3 posts, counting the desk, and that is the minimum.")
}
