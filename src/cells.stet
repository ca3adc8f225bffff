// Convex pieces of floor, and exact ways to cut them.
//
// A cell is stored as its edges and not its vertices. Every edge lies on a line through two whole
// points, so the numbers never grow, however often a cell is cut.
part proofs/cells

import ./meaning { Place }
import ./plane { Point, max_coordinate }

type Slope = Int where -2 * max_coordinate <= it <= 2 * max_coordinate

type Offset = Int
  where -2 * max_coordinate * max_coordinate <= it <= 2 * max_coordinate * max_coordinate

// The side of a line where `a * x + b * y + c` is positive.
pub data HalfPlane { a: Slope, b: Slope, c: Offset } where a != 0 or b != 0

pub spec fn level(h: HalfPlane, p: Place) -> Int { h.a * p.x + h.b * p.y + h.c * p.w }

// A place on the line goes to whichever side a nudge to the right, or else upward, would take it.
// So every place is in exactly one of a half-plane and its flip, and a cell with no area holds
// none.
pub spec fn holds(h: HalfPlane, p: Place) -> Bool {
  p.w > 0 and (level(h, p) > 0 or (level(h, p) == 0 and (h.a > 0 or (h.a == 0 and h.b > 0))))
}

pub spec fn all_hold(region: [HalfPlane], p: Place) -> Bool {
  p.w > 0 and every h in region { holds(h, p) }
}

pub spec fn any_holds(cells: [Cell], p: Place) -> Bool {
  any cell in cells { all_hold(cell.edges, p) }
}

// Whether the place is in the cell, or anywhere on its edge.
pub spec fn Cell.touches(self, p: Place) -> Bool {
  p.w > 0 and every h in @edges { level(h, p) >= 0 }
}

pub fn left_of(from: Point, to: Point) -> HalfPlane {
  require from != to

  HalfPlane { a: from.y - to.y, b: to.x - from.x, c: from.x * to.y - from.y * to.x }
}

pub fn HalfPlane.flipped(self) -> HalfPlane { HalfPlane { a: -@a, b: -@b, c: -@c } }

// This is positive inside the half-plane, and 0 on its line.
pub fn HalfPlane.height(self, p: Point) -> Int { @a * p.x + @b * p.y + @c }

// This is positive if `g` is turned counterclockwise from `f`.
fn turn(f: HalfPlane, g: HalfPlane) -> Int { f.a * g.b - f.b * g.a }

// Returns the height in `h` of the point where the lines of `f` and `g` meet, times `turn(f, g)`.
fn depth(f: HalfPlane, g: HalfPlane, h: HalfPlane) -> i128 {
  i128(f.c) * turn(g, h) + i128(g.c) * turn(h, f) + i128(h.c) * turn(f, g)
}

// Whether no part of the angle between `f` and `g` is higher in `h` than its vertex.
fn peaks_at(f: HalfPlane, g: HalfPlane, h: HalfPlane) -> Bool {
  turn(f, g) > 0 and turn(g, h) >= 0 and turn(h, f) >= 0
}

// A convex polygon with some area. Its edges go counterclockwise, and vertex `i` ends edge `i`.
pub data Cell { edges: List<HalfPlane> }

pub fn triangle(points: [Point; 3]) -> Cell {
  [a, b, c] = points
  Cell { edges: [left_of(a, b), left_of(b, c), left_of(c, a)] }
}

fn Cell.next_edge(self, i: Int) -> HalfPlane {
  @edges[if i + 1 == @edges.size { 0 } else { i + 1 }]
}

// Whether the cell has no area inside `h`. It may touch the line.
pub fn Cell.misses(self, h: HalfPlane) -> Bool {
  claim every p: Place {
    if result and all_hold(@edges, p) { not holds(h, p) }
  }

  for i, edge in @edges {
    next = @next_edge(i)
    if peaks_at(edge, next, h) and depth(edge, next, h) <= 0 {
      prove every p: Place { not (holds(edge, p) and holds(next, p) and holds(h, p)) } by {
        no_place_in_all(edge, next, h, p)
      }

      return true
    }
  }

  false
}

// Whether the cell is outside `h`, and doesn't even touch its line.
fn Cell.avoids(self, h: HalfPlane) -> Bool {
  claim every p: Place {
    if result and @touches(p) { level(h, p) < 0 }
  }

  for i, edge in @edges {
    next = @next_edge(i)
    if peaks_at(edge, next, h) and depth(edge, next, h) < 0 {
      prove every p: Place {
        if @touches(p) { level(h, p) < 0 }
      } by {
        no_place_on_all(edge, next, h, p)
      }

      return true
    }
  }

  false
}

// Whether the two have no point in common, even on their edges.
pub fn Cell.is_apart_from(self, other: Cell) -> Bool {
  claim every p: Place {
    if result { not (@touches(p) and other.touches(p)) }
  }

  other.edges.any(edge => @avoids(edge)) or @edges.any(edge => other.avoids(edge))
}

// Whether the two have no area in common. They may touch.
pub fn Cell.is_clear_of(self, other: Cell) -> Bool {
  claim every p: Place {
    if result { not (all_hold(@edges, p) and all_hold(other.edges, p)) }
  }

  other.edges.any(edge => @misses(edge)) or @edges.any(edge => other.misses(edge))
}

pub fn Cell.is_within(self, region: [HalfPlane]) -> Bool {
  claim every p: Place {
    if result and all_hold(@edges, p) { all_hold(region, p) }
  }

  region.all(h => @misses(h.flipped()))
}

// Returns the part of the cell that's inside `h`, if that has any area.
pub fn Cell.clip(self, h: HalfPlane) -> Cell? {
  claim every p: Place {
    if all_hold(@edges, p) and holds(h, p) { result is some(part) and all_hold(part.edges, p) }
  }

  if @misses(h) { return none }
  if @misses(h.flipped()) { return self }

  var edges = List<HalfPlane>()
  var starts_inside = depth(@edges[@edges.size - 1], @edges[0], h) > 0
  for i, edge in @edges {
    ends_inside = depth(edge, @next_edge(i), h) > 0
    if starts_inside or ends_inside { edges.push(edge) }
    if starts_inside and not ends_inside { edges.push(h) }
    starts_inside = ends_inside
  }

  Cell { edges }
}

// Returns the part of the cell that's inside all of the half-planes, if that has any area.
pub fn Cell.intersect(self, region: [HalfPlane]) -> Cell? {
  var common = self
  for h in region { common = try common.clip(h) }
  common
}

// Returns what's left of the cells without the region that's inside all of the half-planes.
pub fn subtract(take cells: List<Cell>, region: [HalfPlane]) -> List<Cell> {
  // Nothing outside the region is lost.
  claim every p: Place {
    if any_holds(old cells, p) and not all_hold(region, p) { any_holds(result, p) }
  }

  var left = List<Cell>()
  for cell in take cells {
    if region.any(h => cell.misses(h)) { left.push(cell) } else { left.append(cell.carve(region)) }
  }

  left
}

fn Cell.carve(self, region: [HalfPlane]) -> List<Cell> {
  claim every p: Place {
    if all_hold(@edges, p) and not all_hold(region, p) { any_holds(result, p) }
  }

  var pieces = List<Cell>(), rest = self
  for at, h in region {
    invariant every p: Place {
      if all_hold(@edges, p) {
        any_holds(pieces, p) or (all_hold(rest.edges, p) and all_hold(region[..at], p))
      }
    }

    if rest.clip(h.flipped()) is some(piece) { pieces.push(piece) }
    rest = rest.clip(h) else return pieces
  }

  pieces
}

// The point (x / w, y / w), which needn't be on a whole centimeter.
pub data Spot { x: i128, y: i128, w: i128 } where w > 0

pub fn spot_at(p: Point) -> Spot { Spot { x: p.x, y: p.y, w: 1 } }

pub spec fn Spot.place(self) -> Place { Place { x: @x, y: @y, w: @w } }

// A spot prints exactly: as decimals if `w` is a power of ten, and otherwise as fractions.
pub Spot is Shown {
  fn text(self) -> Text { "({fraction_text(@x, @w)}, {fraction_text(@y, @w)})" }
}

fn fraction_text(numerator: i128, denominator: i128) -> Text {
  if denominator == 1 { return "{numerator}" }
  if "{denominator}".trim_chars("0") != "1" { return "{numerator}/{denominator}" }

  sign = if numerator < 0 { "-" } else { "" }
  decimals = "{numerator.abs() % denominator}".pad_start("{denominator}".size - 1, '0')
  "{sign}{numerator.abs() / denominator}.{decimals}"
}

// Returns 1 if the spot is inside the half-plane, 0 if it's on the line, and -1 if it's outside.
pub fn HalfPlane.side_of(self, spot: Spot) -> Int {
  claim (result > 0) == (level(self, spot.place()) > 0)
  claim (result < 0) == (level(self, spot.place()) < 0)

  Int((spot.x * @a + spot.y * @b + spot.w * @c).sign())
}

// Whether the spot is in the cell, and not on its edge.
pub fn Cell.surrounds(self, spot: Spot) -> Bool { @edges.all(edge => edge.side_of(spot) > 0) }

pub fn Cell.vertices(self) -> List<Spot> {
  List.filled_by(@edges.size, i => {
    (f, g) = (@edges[i], @next_edge(i))
    Spot {
      x: i128(f.b) * g.c - i128(g.b) * f.c,
      y: i128(g.a) * f.c - i128(f.a) * g.c,
      w: turn(f, g),
    }
  })
}

// A point in floats. These are for drawing, measuring and guessing, and never decide what's seen.
pub data Rough { x: F64, y: F64 }

pub fn rough(p: Point) -> Rough { Rough { x: F64(p.x), y: F64(p.y) } }

pub fn Spot.rough(self) -> Rough { Rough { x: F64(@x) / F64(@w), y: F64(@y) / F64(@w) } }

// Returns the whole points at the corners of the square centimeter that holds this one.
pub fn Rough.points_around(self) -> List<Point> {
  var points = List<Point>()
  for x in [@x.floor(), @x.ceil()] {
    for y in [@y.floor(), @y.ceil()] {
      // Rounding can put a point that's at the limit just beyond it.
      whole_x = x.to_int(-max_coordinate, max_coordinate) else continue
      whole_y = y.to_int(-max_coordinate, max_coordinate) else continue
      _ = points.push_unique(Point { x: whole_x, y: whole_y })
    }
  }

  points
}

// Returns whole points of the cell that are next to its middle or its vertices.
pub fn Cell.whole_points(self) -> List<Point> {
  ([@middle()] + @outline()).filter_map(near => {
    near.points_around().first_where(p => @edges.all(edge => edge.height(p) >= 0))
  })
}

pub fn Cell.outline(self) -> List<Rough> { @vertices().map(vertex => vertex.rough()) }

// Returns roughly the average of the vertices.
pub fn Cell.middle(self) -> Rough {
  var x = 0.0, y = 0.0
  for vertex in @outline() { (x, y) = (x + vertex.x, y + vertex.y) }
  Rough { x: x / F64(@edges.size), y: y / F64(@edges.size) }
}

// Returns roughly the area in square centimeters.
pub fn Cell.area(self) -> F64 {
  outline = @outline()
  var double_area = 0.0
  for i in 2..outline.size {
    (a, b, c) = (outline[0], outline[i - 1], outline[i])
    double_area += (b.x - a.x) * (c.y - a.y) - (b.y - a.y) * (c.x - a.x)
  }

  double_area / 2.0
}

pub fn total_area(cells: [Cell]) -> F64 {
  var total = 0.0
  for cell in cells { total += cell.area() }
  total
}
