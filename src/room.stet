// A room, and how its outline is read.
part proofs/room

import ./meaning { Place, is_room, keep_apart, lies_on, outline_walls }
import ./plane { Coordinate, Point, Segment, max_coordinate, orientation }

// An outline that never touches itself. It runs counterclockwise, so the floor is on the left of
// every wall.
pub type Room { pub readonly corners: List<Point> }
  claim is_room(@corners)

pub type BadOutline =
  | not_a_corner(line: Int)
  | too_far(line: Int)
  | too_few_corners
  | repeated_corner(Point)
  | walls_meet(Segment, Segment)

pub BadOutline is Shown {
  fn text(self) -> Text {
    match self {
      :not_a_corner(line) => "line {line}: expected x and y in whole centimeters, such as 250 400"
      :too_far(line) => "line {line}: a corner can't be beyond {max_coordinate.with_commas()} cm"
      :too_few_corners => "a room needs at least 3 corners"
      :repeated_corner(corner) => "the corner {corner} is listed twice"
      :walls_meet(a, b) =>
        "the wall from {a.from} to {a.to} runs into the wall from {b.from} to {b.to}"
    }
  }
}

// Reads one corner from each line, as in `250 400` or `250, 400`. A `#` starts a comment.
pub fn parse(text: Str) -> Room {
  var corners = List<Point>()
  for index, line in text.trim_prefix("\u{feff}").lines() {
    (content, _) = line.cut('#')
    if not content.is_blank() { corners.push(parse_corner(content, index + 1)) }
  }

  Room.new(corners)
}

fn parse_corner(content: Str, line: Int) -> Point {
  fields = if content.has(',') { content.split(',').list() } else { content.words().list() }
  [x, y] = fields else fail BadOutline.not_a_corner(line)
  Point { x: parse_coordinate(x.trim(), line), y: parse_coordinate(y.trim(), line) }
}

fn parse_coordinate(field: Str, line: Int) -> Coordinate {
  digits = field.strip_prefix("-") else field.trim_prefix("+")
  if digits.is_empty() or not digits.bytes.all(byte => byte.is_digit()) {
    fail BadOutline.not_a_corner(line)
  }

  number = field.to_int() else fail BadOutline.too_far(line)
  Coordinate.of(number) else fail BadOutline.too_far(line)
}

// The outline may run either way round, and may repeat its first corner at the end.
pub fn Room.new(outline: [Point]) -> Room {
  // Every room is accepted, and nothing else is.
  claim succeeds == is_room(listed_corners(outline))
  claim if succeeds {
    result.corners == listed_corners(outline)
      or result.corners == turned_round(listed_corners(outline))
  }

  var corners = copy outline
  if corners.size > 1 and corners.first() == corners.last() { _ = corners.pop() }
  if corners.size < 3 { fail BadOutline.too_few_corners }

  refuse_repeated_corners(corners)
  refuse_meeting_walls(walls_of(corners))
  proof turning_keeps_a_room(corners)
  if signed_double_area(corners) < 0 { corners[1..].reverse() }
  Room { corners }
}

pub spec fn listed_corners(outline: [Point]) -> [Point] {
  is_closed = outline.size > 1 and outline[0] == outline[outline.size - 1]
  if is_closed { outline[..outline.size - 1] } else { outline }
}

pub spec fn turned_round(corners: [Point]) -> [Point] {
  if corners.is_empty() { corners } else { corners[..1] + corners[1..].reversed() }
}

fn refuse_repeated_corners(corners: [Point]) {
  claim succeeds == every i in 0..corners.size {
    every j in 0..i { corners[i] != corners[j] }
  }

  var listed = Set<Point>()
  for corner in corners {
    if not listed.add(corner) { fail BadOutline.repeated_corner(corner) }
  }
}

fn refuse_meeting_walls(walls: [Segment]) {
  proved require every wall in walls { wall.from != wall.to }
  proved require every a in walls {
    every b in walls { a.from != b.to or a.to != b.from }
  }

  claim succeeds == every i in 0..walls.size {
    every j in i + 1..walls.size { keep_apart(walls[i], walls[j]) }
  }

  for i, wall in walls {
    for other in walls[i + 1..] {
      if meet(wall, other) { fail BadOutline.walls_meet(wall, other) }
    }
  }
}

fn meet(a: Segment, b: Segment) -> Bool {
  proved require a.from != a.to, b.from != b.to, a.from != b.to or a.to != b.from
  claim result == not keep_apart(a, b)

  if a.to == b.from { return a.is_folded_back_by(b) }
  if b.to == a.from { return b.is_folded_back_by(a) }
  a.touches(b)
}

fn walls_of(corners: [Point]) -> List<Segment> {
  claim result == outline_walls(corners)

  List.filled_by(corners.size, i => Segment {
    from: corners[i],
    to: corners[(i + 1) % corners.size],
  })
}

fn signed_double_area(corners: [Point]) -> i128 {
  var total: i128 = 0
  for wall in walls_of(corners) { total += orientation(corners[0], wall.from, wall.to) }
  total
}

pub fn Room.walls(self) -> List<Segment> {
  claim result == outline_walls(@corners)

  walls_of(@corners)
}

// Returns the floor's area in square centimeters.
pub fn Room.area(self) -> F64 { F64(Int(signed_double_area(@corners))) / 2.0 }

// Returns the lower left and upper right corners of the smallest box around the room.
pub fn Room.bounds(self) -> (Point, Point) {
  var low = @corners[0], high = @corners[0]
  for corner in @corners {
    low = Point { x: min(low.x, corner.x), y: min(low.y, corner.y) }
    high = Point { x: max(high.x, corner.x), y: max(high.y, corner.y) }
  }

  (low, high)
}
