// A closed line of walls.
part proofs/outline

import ./cells { Spot, left_of, spot_at }
import ./meaning {
  Place, backward, is_against, is_floor, is_inside, is_outline, keep_apart, lies_on, never_touch,
  outline_walls, pillar_walls, place_of,
}
import ./plane { Point, Segment, orientation }

// It never touches itself. It runs counterclockwise, so its inside is on the left of every wall.
pub type Outline { pub readonly corners: List<Point> }
  claim is_outline(@corners)

pub type BadOutline = too_few_corners | repeated_corner(Point) | walls_meet(Segment, Segment)

// `shape` says what the outline is of, as in "a room".
pub fn BadOutline.message(self, shape: Str) -> Text {
  match self {
    :too_few_corners => "{shape} needs at least 3 corners"
    :repeated_corner(corner) => "the corner {corner} is listed twice"
    :walls_meet(a, b) =>
      "the wall from {a.from} to {a.to} runs into the wall from {b.from} to {b.to}"
  }
}

// The list may run either way round, and may repeat its first corner at the end.
pub fn Outline.new(listed: [Point]) -> Outline {
  // Every outline is accepted, and nothing else is.
  claim succeeds == is_outline(listed_corners(listed))
  claim if succeeds {
    result.corners == listed_corners(listed)
      or result.corners == turned_round(listed_corners(listed))
  }

  var corners = copy listed
  if corners.size > 1 and corners.first() == corners.last() { _ = corners.pop() }
  if corners.size < 3 { fail BadOutline.too_few_corners }

  refuse_repeated_corners(corners)
  refuse_meeting_walls(walls_of(corners))
  proof turning_keeps_an_outline(corners)
  if signed_double_area(corners) < 0 { corners[1..].reverse() }
  Outline { corners }
}

pub spec fn listed_corners(listed: [Point]) -> [Point] {
  is_closed = listed.size > 1 and listed[0] == listed[listed.size - 1]
  if is_closed { listed[..listed.size - 1] } else { listed }
}

pub spec fn turned_round(corners: [Point]) -> [Point] {
  if corners.is_empty() { corners } else { corners[..1] + corners[1..].reversed() }
}

fn refuse_repeated_corners(corners: [Point]) {
  claim succeeds == every i in 0..corners.size {
    every j in 0..i { corners[i] != corners[j] }
  }

  var listed = Set<Point>()
  for corner in corners {
    if not listed.add(corner) { fail BadOutline.repeated_corner(corner) }
  }
}

fn refuse_meeting_walls(walls: [Segment]) {
  proved require every wall in walls { wall.from != wall.to }
  proved require every a in walls {
    every b in walls { a.from != b.to or a.to != b.from }
  }

  claim succeeds == every i in 0..walls.size {
    every j in i + 1..walls.size { keep_apart(walls[i], walls[j]) }
  }

  for i, wall in walls {
    for other in walls[i + 1..] {
      if meet(wall, other) { fail BadOutline.walls_meet(wall, other) }
    }
  }
}

fn meet(a: Segment, b: Segment) -> Bool {
  proved require a.from != a.to, b.from != b.to, a.from != b.to or a.to != b.from
  claim result == not keep_apart(a, b)

  if a.to == b.from { return a.is_folded_back_by(b) }
  if b.to == a.from { return b.is_folded_back_by(a) }
  a.touches(b)
}

fn walls_of(corners: [Point]) -> List<Segment> {
  claim result == outline_walls(corners)

  List.filled_by(corners.size, i => Segment {
    from: corners[i],
    to: corners[(i + 1) % corners.size],
  })
}

fn signed_double_area(corners: [Point]) -> i128 {
  var total: i128 = 0
  for wall in walls_of(corners) { total += orientation(corners[0], wall.from, wall.to) }
  total
}

pub fn Outline.walls(self) -> List<Segment> {
  claim result == outline_walls(@corners)

  walls_of(@corners)
}

// Returns the walls clockwise, with the outside on their left.
pub fn Outline.outward_walls(self) -> List<Segment> {
  claim result == pillar_walls(@corners)

  @walls().reversed().map(wall => Segment { from: wall.to, to: wall.from })
}

// Returns a wall of the other outline that shares a point with this one, if there is one.
pub fn Outline.touched_wall(self, other: Outline) -> Segment? {
  claim (result is none) == never_touch(@corners, other.corners)

  others = other.walls()
  for wall in @walls() {
    if others.first_where(each => wall.touches(each)) is some(touched) { return touched }
  }

  none
}

pub fn Outline.encloses(self, p: Point) -> Bool {
  claim result == is_inside(@corners, place_of(p))

  is_on_floor(@walls(), spot_at(p))
}

pub fn Outline.runs_through(self, p: Point) -> Bool {
  claim result == is_against(@corners, place_of(p))

  @walls().any(wall => wall.has(p))
}

// Counts the walls that cross a ray going right from the spot: 1 for upward, and -1 for downward.
pub fn is_on_floor(walls: [Segment], spot: Spot) -> Bool {
  claim result == is_floor(walls, spot.place())

  var turns = 0
  for wall in walls {
    facing = left_of(wall.from, wall.to).side_of(spot)
    (starts_above, ends_above) = (spot.w * wall.from.y > spot.y, spot.w * wall.to.y > spot.y)
    if ends_above and not starts_above and facing > 0 { turns += 1 }
    if starts_above and not ends_above and facing < 0 { turns -= 1 }
  }

  turns != 0
}

// Returns the area inside it, in square centimeters.
pub fn Outline.area(self) -> F64 { F64(Int(signed_double_area(@corners))) / 2.0 }

// Returns the lower left and upper right corners of the smallest box around it.
pub fn Outline.bounds(self) -> (Point, Point) {
  var low = @corners[0], high = @corners[0]
  for corner in @corners {
    low = Point { x: min(low.x, corner.x), y: min(low.y, corner.y) }
    high = Point { x: max(high.x, corner.x), y: max(high.y, corner.y) }
  }

  (low, high)
}
