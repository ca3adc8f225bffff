part of tiling

spec fn triangle_winding(points: [Point; 3], p: Place) -> Int {
  crossing(points[0], points[1], p)
    + crossing(points[1], points[2], p)
    + crossing(points[2], points[0], p)
}

// This is 1 if the line from the eye to `p` crosses the segment to its left, and -1 to its right.
spec fn entry(from: Point, to: Point, eye: Place, p: Place) -> Int {
  signed_entry(side(from, to, eye), side(from, to, p), bearing(eye, from, p), bearing(eye, to, p))
}

spec fn signed_entry(eye_side: Int, p_side: Int, from_bearing: Int, to_bearing: Int) -> Int {
  if not (are_opposite(eye_side, p_side) and are_opposite(from_bearing, to_bearing)) { return 0 }
  if p_side > 0 { 1 } else { -1 }
}

spec fn entries(walls: [Segment], eye: Place, p: Place) -> Int {
  walls.sum(wall => entry(wall.from, wall.to, eye, p))
}

spec fn triangle_entries(points: [Point; 3], eye: Place, p: Place) -> Int {
  entry(points[0], points[1], eye, p)
    + entry(points[1], points[2], eye, p)
    + entry(points[2], points[0], eye, p)
}

proof fn winding_counts_triangles(walls: [Segment], triangles: [[Point; 3]], p: Place) {
  require tiles(walls, triangles), p.w > 0
  claim winding(walls, p) == triangles.count(points => triangle_holds(points, p))

  prove every points in triangles {
    triangle_winding(points, p) == Int(triangle_holds(points, p))
  } by {
    winds_inside(points, p)
  }
}

proof fn entries_add_up(triangles: [[Point; 3]], eye: Place, p: Place) {
  require every points in triangles {
    triangle_entries(points, eye, p)
      == Int(triangle_holds(points, p)) - Int(starts_in(points, eye, p))
  }

  claim triangles.sum(points => triangle_entries(points, eye, p))
    == triangles.count(points => triangle_holds(points, p))
      - triangles.count(points => starts_in(points, eye, p))
}

// A triangle winds once around the places that it holds, and not at all around any other.
proof fn winds_inside(points: [Point; 3], p: Place) {
  require is_counterclockwise(points), p.w > 0
  claim triangle_winding(points, p) == Int(triangle_holds(points, p))

  spec (a, b, c) = (points[0], points[1], points[2])

  // How far the place is inside each side gives its barycentric coordinates.
  spec (at_a, at_b, at_c) = (side(b, c, p), side(c, a, p), side(a, b, p))
  spec (up_a, up_b, up_c) = (a.y * p.w - p.y, b.y * p.w - p.y, c.y * p.w - p.y)
  prove at_a + at_b + at_c == side(a, b, place_of(c)) * p.w
  prove at_a * up_a + at_b * up_b + at_c * up_c == 0  // They average the corners to the place.

  // The rest is a matter of signs, on each side alike.
  by_heights(a, b, c, p)
  by_heights(b, c, a, p)
  by_heights(c, a, b, p)
  winds_inside_by_signs(at_a, at_b, at_c, up_a, up_b, up_c)
}

// The next two are `crossing` and `is_left`, given only how far above the place each corner is.
spec fn signed_crossing(inside: Int, from: Int, to: Int) -> Int {
  if from <= 0 < to and inside > 0 { 1 } else if to <= 0 < from and inside < 0 { -1 } else { 0 }
}

spec fn is_inside(inside: Int, from: Int, to: Int, third: Int) -> Bool {
  inside > 0 or (inside == 0 and (from > to or (from == to and third > to)))
}

proof fn by_heights(a: Point, b: Point, c: Point, p: Place) {
  require side(a, b, place_of(c)) > 0, p.w > 0

  spec (up_a, up_b, up_c) = (a.y * p.w - p.y, b.y * p.w - p.y, c.y * p.w - p.y)
  claim crossing(a, b, p) == signed_crossing(side(a, b, p), up_a, up_b)
  claim is_left(a, b, p) == is_inside(side(a, b, p), up_a, up_b, up_c)
  claim up_a != up_b or up_a != up_c

  prove if a.y == b.y { c.y != b.y and (b.x > a.x) == (c.y > b.y) }
}

proof fn winds_inside_by_signs(at_a: Int, at_b: Int, at_c: Int, up_a: Int, up_b: Int, up_c: Int) {
  require at_a + at_b + at_c > 0, at_a * up_a + at_b * up_b + at_c * up_c == 0
  require up_a != up_b or up_a != up_c
  claim signed_crossing(at_c, up_a, up_b)
      + signed_crossing(at_a, up_b, up_c)
      + signed_crossing(at_b, up_c, up_a)
    == Int(
      is_inside(at_c, up_a, up_b, up_c)
        and is_inside(at_a, up_b, up_c, up_a)
        and is_inside(at_b, up_c, up_a, up_b)
    )
}

// A line enters a triangle as often as it leaves it, unless just one of its ends is inside.
proof fn enters_once(points: [Point; 3], eye: Place, p: Place) {
  require is_counterclockwise(points), eye.w > 0, is_off_lines(p), misses_corners(eye, p)
  claim triangle_entries(points, eye, p)
    == Int(triangle_holds(points, p)) - Int(starts_in(points, eye, p))

  spec (a, b, c) = (points[0], points[1], points[2])
  spec area = side(a, b, place_of(c))
  spec (eye_a, eye_b, eye_c) = (side(b, c, eye), side(c, a, eye), side(a, b, eye))
  spec (p_a, p_b, p_c) = (side(b, c, p), side(c, a, p), side(a, b, p))
  spec (to_a, to_b, to_c) = (bearing(eye, a, p), bearing(eye, b, p), bearing(eye, c, p))
  prove a != b and b != c and c != a
  prove eye_a + eye_b + eye_c == area * eye.w and p_a + p_b + p_c == area * p.w
  prove to_a * area == eye_c * p_b - eye_b * p_c
  prove to_b * area == eye_a * p_c - eye_c * p_a
  prove to_c * area == eye_b * p_a - eye_a * p_b
  prove eye_a * to_a + eye_b * to_b + eye_c * to_c == 0
  prove p_a * to_a + p_b * to_b + p_c * to_c == 0

  // An eye at a corner is on both sides that meet there.
  prove if is_at(eye, a) { eye_b == 0 and eye_c == 0 }
  prove if is_at(eye, b) { eye_c == 0 and eye_a == 0 }
  prove if is_at(eye, c) { eye_a == 0 and eye_b == 0 }
  enters_once_by_signs(area, eye_a, eye_b, eye_c, p_a, p_b, p_c, to_a, to_b, to_c)
}

spec fn starts_positive(from: Int, to: Int) -> Bool { from > 0 or (from == 0 and to > 0) }

// These are the two ends' barycentric coordinates, and the corners' bearings.
proof fn enters_once_by_signs(
  area: Int,
  eye_a: Int,
  eye_b: Int,
  eye_c: Int,
  p_a: Int,
  p_b: Int,
  p_c: Int,
  to_a: Int,
  to_b: Int,
  to_c: Int,
) {
  require area > 0, eye_a + eye_b + eye_c > 0, p_a + p_b + p_c > 0, p_a != 0, p_b != 0, p_c != 0
  require to_a * area == eye_c * p_b - eye_b * p_c, to_a != 0 or (eye_b == 0 and eye_c == 0)
  require to_b * area == eye_a * p_c - eye_c * p_a, to_b != 0 or (eye_c == 0 and eye_a == 0)
  require to_c * area == eye_b * p_a - eye_a * p_b, to_c != 0 or (eye_a == 0 and eye_b == 0)
  require eye_a * to_a + eye_b * to_b + eye_c * to_c == 0
  require p_a * to_a + p_b * to_b + p_c * to_c == 0
  claim signed_entry(eye_c, p_c, to_a, to_b)
      + signed_entry(eye_a, p_a, to_b, to_c)
      + signed_entry(eye_b, p_b, to_c, to_a)
    == Int(p_a > 0 and p_b > 0 and p_c > 0) - Int(
      starts_positive(eye_a, p_a) and starts_positive(eye_b, p_b) and starts_positive(eye_c, p_c)
    )
}
