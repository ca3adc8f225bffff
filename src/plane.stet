// Exact geometry in the plane. Nothing here rounds.
part proofs/plane

import ./meaning { Place, are_opposite, is_at, is_between, lies_on, place_of, side }

// This is 100 km. It keeps every product of coordinates well inside an i128.
pub const max_coordinate = 10_000_000

pub type Coordinate = Int where -max_coordinate <= it <= max_coordinate

// A point in whole centimeters. The y axis points up.
pub data Point { x: Coordinate, y: Coordinate }

pub Point is Shown {
  fn text(self) -> Text { "({@x}, {@y})" }
}

pub fn point(x: Coordinate, y: Coordinate) -> Point { Point { x, y } }

pub data Segment { from: Point, to: Point }

// Returns twice the area of the triangle. It's positive if `c` is left of the line from `a` to `b`.
pub fn orientation(a: Point, b: Point, c: Point) -> Int {
  (b.x - a.x) * (c.y - a.y) - (b.y - a.y) * (c.x - a.x)
}

pub fn Segment.has(self, p: Point) -> Bool {
  claim result == lies_on(self, place_of(p))

  min(@from.x, @to.x) <= p.x <= max(@from.x, @to.x)
    and min(@from.y, @to.y) <= p.y <= max(@from.y, @to.y)
    and orientation(@from, @to, p) == 0
}

// Whether the other segment's ends are strictly on opposite sides of this one's line.
fn Segment.splits(self, other: Segment) -> Bool {
  claim result == straddles(other, self)

  orientation(@from, @to, other.from).sign() * orientation(@from, @to, other.to).sign() < 0
}

// Whether the two share any point, even an end.
pub fn Segment.touches(self, other: Segment) -> Bool {
  claim result == any p: Place { lies_on(self, p) and lies_on(other, p) }

  proof touching_is_sharing(self, other)
  (@splits(other) and other.splits(self))
    or @has(other.from)
    or @has(other.to)
    or other.has(@from)
    or other.has(@to)
}

// Whether the next segment shares more with this one than the corner between them.
pub fn Segment.is_folded_back_by(self, next: Segment) -> Bool {
  proved require @to == next.from, @from != @to, next.from != next.to
  claim result == any p: Place { lies_on(self, p) and lies_on(next, p) and not is_at(p, @to) }

  proof folding_is_sharing(self, next)
  @has(next.to) or next.has(@from)
}
