// The plan as a sheet of pictures, in SVG.
import markup
import ./cells { Cell, Rough, rough, total_area }
import ./mesh { Color }
import ./plan { Plan }
import ./plane { Point }
import ./report { area_text, place_text, posts_text }
import ./room { Room }

// These are in pixels.
const columns = 3
const map_size = 420.0  // the room's longer side
const margin = 24
const caption_height = 44
const heading_height = 72

const seen_color = "#f7d56b"
const unseen_color = "#c8352e"
const pillar_color = "#5b4636"
const ink = "#25303b"
const view_colors: List<Text> = ["#e69f00", "#56b4e9", "#009e73", "#cc79a7", "#0072b2", "#d55e00"]

table paint(color: Color) -> Str {
  :red   => "#d1495b"
  :green => "#2a9d6f"
  :blue  => "#2f6fd0"
}

data Panel { title: Text, caption: Text, floor: Html, people: Html }

pub fn drawing(plan: Plan) -> Text {
  frame = Frame(plan.mesh.room)
  var panels: List<Panel> = [
    first_posts_panel(plan, frame),
    all_posts_panel(plan, frame),
    markers_panel(plan, frame),
  ]
  for i in 0..plan.posts.size { panels.push(break_panel(plan, frame, i)) }

  step_x = Int(map_size) + 2 * margin
  step_y = frame.height + caption_height + 2 * margin
  pillars = frame.pillars(plan.mesh.room)
  var placed = List<Html>()
  for i, panel in panels {
    (x, y) = (margin + i % columns * step_x, heading_height + i / columns * step_y)
    placed.push(panel.html(x, y, pillars))
  }

  (width, height) = (columns * step_x, heading_height + panels.size.ceil_div(columns) * step_y)
  walls = frame.path(plan.mesh.room.outline.corners.map(corner => rough(corner)))
  others = plan.posts.map(post => frame.dot(post.view.eye, 3.5, ink))
  sheet: Html = """
    <svg xmlns='http://www.w3.org/2000/svg' width='{width}' height='{height}' viewBox='0 0 {width} {height}' font-family='sans-serif' stroke-linejoin='round'>
    <defs><path id='room' d='{walls}'/><g id='posts'>{others}</g></defs>
    <rect width='{width}' height='{height}' fill='white'/>
    <text x='{margin}' y='40' font-size='18' fill='{ink}'>{report.verdict(plan)}</text>
    {placed}</svg>

    """
  sheet.into_text()
}

// The pillars go over the floor, so that no outline of a colored area can spill into them.
fn Panel.html(self, x: Int, y: Int, pillars: Html) -> Html {
  """
    <g transform='translate({x} {y})'>
    <text y='0' font-size='15' font-weight='bold' fill='{ink}'>{@title}</text>
    <text y='19' font-size='12' fill='{ink}'>{@caption}</text>
    <g transform='translate(0 {caption_height})'>
    <use href='#room' fill='#eceef0'/>{@floor}{pillars}
    <use href='#room' fill='none' stroke='{ink}' stroke-width='1.5'/>{@people}
    </g></g>

    """
}

fn first_posts_panel(plan: Plan, frame: Frame) -> Panel {
  mesh = plan.mesh
  triangles = frame.paths(List.filled_by(mesh.triangles.size, i => mesh.floor(i)))
  rarest = mesh.rarest_color()
  var dots = List<Html>()
  for i, corner in mesh.corners {
    // A corner with several colors gets each as a smaller dot on top of the last.
    var radius = if mesh.colors[i].has(rarest) { 7.0 } else { 3.5 }
    for color in mesh.colors[i].sorted_by(each => each != rarest) {
      dots.push(frame.dot(corner, radius, paint(color)))
      radius /= 2.0
    }
  }

  Panel {
    title: "To start: {posts_text(plan.first_posts.size)}",
    caption: "Each triangle has a {rarest.name} corner, from which all of it is seen.",
    floor: "<path d='{triangles}' fill='none' stroke='#9aa3ad' stroke-width='0.7'/>",
    people: "{dots}{frame.pillars(mesh.room)}",  // The dots would hide a small pillar.
  }
}

fn all_posts_panel(plan: Plan, frame: Frame) -> Panel {
  var views = List<Html>(), people = List<Html>()
  for i, post in plan.posts {
    views.push(frame.tint(post.view.fan, i))
    people.push(frame.badge(post.view.eye, i + 1))
  }

  Panel {
    title: "The plan: {posts_text(plan.posts.size)}",
    caption: "Together their views cover the floor.",
    floor: Html.join(views),
    people: Html.join(people),
  }
}

fn markers_panel(plan: Plan, frame: Frame) -> Panel {
  var views = List<Html>()
  for i, marker in plan.markers { views.push(frame.tint(marker.fan, i)) }

  Panel {
    title: "Lower bound: {posts_text(plan.markers.size)}",
    caption: "Each ring is seen only from its own tinted area.",
    floor: Html.join(views),
    people: Html.join(plan.markers.map(marker => frame.ring(rough(marker.eye)))),
  }
}

// The unseen floor has an outline and a ring, so that even a sliver of it shows.
fn break_panel(plan: Plan, frame: Frame, i: Int) -> Panel {
  post = plan.posts[i]
  whose = if post.is_at_desk { "the desk's" } else { "its" }
  Panel {
    title: "Post {i + 1} at {place_text(post)}",
    caption: "Yellow and red: {whose} view. Red: unseen on a break ({area_text(total_area(post.duty))}).",
    floor: """
      <path d='{frame.paths(post.view.fan)}' fill='{seen_color}'/>
      <path d='{frame.paths(post.duty)}' fill='{unseen_color}' stroke='{unseen_color}' stroke-width='0.8'/>
      """,
    people: """
      <use href='#posts'/>{frame.badge(post.view.eye, i + 1)}{frame.ring(post.lone_spot.rough())}
      """,
  }
}

// Turns centimeters, with y going up, into a panel's pixels, with y going down.
data Frame { left: F64, top: F64, scale: F64, height: Int }

fn Frame.new(room: Room) -> Frame {
  (low, high) = room.outline.bounds()
  scale = map_size / F64(max(high.x - low.x, high.y - low.y))
  height = (F64(high.y - low.y) * scale).ceil().to_int() else panic("it's at most the map's size")
  Frame { left: F64(low.x), top: F64(high.y), scale, height }
}

fn Frame.pixels(self, p: Rough) -> (Text, Text) {
  (((p.x - @left) * @scale).to_fixed(2), ((@top - p.y) * @scale).to_fixed(2))
}

fn Frame.path(self, outline: [Rough]) -> Text {
  points = outline.map(p => {
    (x, y) = @pixels(p)
    "{x},{y}"
  })

  "M" + points.join(" ") + "Z"
}

// Cells that share one path show no seams between them.
fn Frame.paths(self, floor: [Cell]) -> Text { floor.map(cell => @path(cell.outline())).join("") }

// Each has an outline, so that even the smallest shows.
fn Frame.pillars(self, room: Room) -> Html {
  if room.pillars.is_empty() { return "" }
  outlines = room.pillars.map(pillar => @path(pillar.corners.map(corner => rough(corner)))).join("")
  "<path d='{outlines}' fill='{pillar_color}' stroke='{ink}' stroke-width='1.5'/>"
}

fn Frame.tint(self, floor: [Cell], number: Int) -> Html {
  color = view_colors[number % view_colors.size]
  "<path d='{@paths(floor)}' fill='{color}' fill-opacity='0.45'/>"
}

fn Frame.dot(self, p: Point, radius: F64, color: Str) -> Html {
  (x, y) = @pixels(rough(p))
  "<circle cx='{x}' cy='{y}' r='{radius}' fill='{color}'/>"
}

fn Frame.ring(self, p: Rough) -> Html {
  (x, y) = @pixels(p)
  """
    <circle cx='{x}' cy='{y}' r='5' fill='none' stroke='white' stroke-width='3.5'/>
    <circle cx='{x}' cy='{y}' r='5' fill='none' stroke='{ink}' stroke-width='1.5'/>
    """
}

fn Frame.badge(self, p: Point, number: Int) -> Html {
  (x, y) = @pixels(rough(p))
  """
    {@dot(p, 9.0, ink)}
    <text x='{x}' y='{y}' dy='4' font-size='11' text-anchor='middle' fill='white'>{number}</text>
    """
}
