// A room, and how its outline is read.
import ./meaning { outline_walls }
import ./plane { Coordinate, Point, Segment, max_coordinate, orientation }

// An outline that never touches itself. It runs counterclockwise, so the floor is on the left of
// every wall.
pub type Room { pub readonly corners: List<Point> }

pub type BadOutline =
  | not_a_corner(line: Int)
  | too_far(line: Int)
  | too_few_corners
  | repeated_corner(Point)
  | walls_meet(Segment, Segment)

pub BadOutline is Shown {
  fn text(self) -> Text {
    match self {
      :not_a_corner(line) => "line {line}: expected x and y in whole centimeters, such as 250 400"
      :too_far(line) => "line {line}: a corner can't be beyond {max_coordinate.with_commas()} cm"
      :too_few_corners => "a room needs at least 3 corners"
      :repeated_corner(corner) => "the corner {corner} is listed twice"
      :walls_meet(a, b) =>
        "the wall from {a.from} to {a.to} runs into the wall from {b.from} to {b.to}"
    }
  }
}

// Reads one corner from each line, as in `250 400` or `250, 400`. A `#` starts a comment.
pub fn parse(text: Str) -> Room {
  var corners = List<Point>()
  for index, line in text.trim_prefix("\u{feff}").lines() {
    (content, _) = line.cut('#')
    if not content.is_blank() { corners.push(parse_corner(content, index + 1)) }
  }

  Room.new(corners)
}

fn parse_corner(content: Str, line: Int) -> Point {
  fields = if content.has(',') { content.split(',').list() } else { content.words().list() }
  [x, y] = fields else fail BadOutline.not_a_corner(line)
  Point { x: parse_coordinate(x.trim(), line), y: parse_coordinate(y.trim(), line) }
}

fn parse_coordinate(field: Str, line: Int) -> Coordinate {
  digits = field.strip_prefix("-") else field.trim_prefix("+")
  if digits.is_empty() or not digits.bytes.all(byte => byte.is_digit()) {
    fail BadOutline.not_a_corner(line)
  }

  number = field.to_int() else fail BadOutline.too_far(line)
  Coordinate.of(number) else fail BadOutline.too_far(line)
}

// The outline may run either way round, and may repeat its first corner at the end.
pub fn Room.new(outline: [Point]) -> Room {
  var corners = copy outline
  if corners.size > 1 and corners.first() == corners.last() { _ = corners.pop() }
  if corners.size < 3 { fail BadOutline.too_few_corners }

  var listed = Set<Point>()
  for corner in corners {
    if not listed.add(corner) { fail BadOutline.repeated_corner(corner) }
  }

  refuse_meeting_walls(walls_of(corners))
  if signed_double_area(corners) < 0 { corners[1..].reverse() }
  Room { corners }
}

fn refuse_meeting_walls(walls: [Segment]) {
  for i, wall in walls {
    for other in walls[i + 1..] {
      meet = if wall.to == other.from {
        folds_back(wall, other)
      } else if other.to == wall.from {
        folds_back(other, wall)
      } else {
        wall.touches(other)
      }

      if meet { fail BadOutline.walls_meet(wall, other) }
    }
  }
}

// Whether a wall and the next one share more than the corner between them.
fn folds_back(wall: Segment, next: Segment) -> Bool { wall.has(next.to) or next.has(wall.from) }

fn walls_of(corners: [Point]) -> List<Segment> {
  List.filled_by(corners.size, i => Segment {
    from: corners[i],
    to: corners[(i + 1) % corners.size],
  })
}

fn signed_double_area(corners: [Point]) -> i128 {
  var total: i128 = 0
  for wall in walls_of(corners) { total += orientation(corners[0], wall.from, wall.to) }
  total
}

pub fn Room.walls(self) -> List<Segment> {
  claim result == outline_walls(@corners)

  walls_of(@corners)
}

// Returns the floor's area in square centimeters.
pub fn Room.area(self) -> F64 { F64(Int(signed_double_area(@corners))) / 2.0 }

// Returns the lower left and upper right corners of the smallest box around the room.
pub fn Room.bounds(self) -> (Point, Point) {
  var low = @corners[0], high = @corners[0]
  for corner in @corners {
    low = Point { x: min(low.x, corner.x), y: min(low.y, corner.y) }
    high = Point { x: max(high.x, corner.x), y: max(high.y, corner.y) }
  }

  (low, high)
}
