part of audit

spec fn is_in_a_fan(views: [View], p: Place) -> Bool {
  any view in views { any_holds(view.fan, p) }
}

spec fn triangle_winding(points: [Point; 3], p: Place) -> Int {
  crossing(points[0], points[1], p)
    + crossing(points[1], points[2], p)
    + crossing(points[2], points[0], p)
}

spec fn triangle_holds(points: [Point; 3], p: Place) -> Bool {
  is_left(points[0], points[1], p)
    and is_left(points[1], points[2], p)
    and is_left(points[2], points[0], p)
}

// This breaks ties as `cells.holds` does.
spec fn is_left(a: Point, b: Point, p: Place) -> Bool {
  side(a, b, p) > 0 or (side(a, b, p) == 0 and (a.y > b.y or (a.y == b.y and b.x > a.x)))
}

proof fn level_is_side(a: Point, b: Point, p: Place) {
  claim if a != b { level(left_of(a, b), p) == side(a, b, p) }
  claim if a != b { holds(left_of(a, b), p) == (p.w > 0 and is_left(a, b, p)) }
}

// A triangle only winds around the places that it holds.
proof fn winds_inside(points: [Point; 3], p: Place) {
  require orientation(points[0], points[1], points[2]) > 0, p.w > 0
  claim if triangle_winding(points, p) != 0 { triangle_holds(points, p) }

  spec (a, b, c) = (points[0], points[1], points[2])
  if a.y * p.w <= p.y < b.y * p.w {
    winds_inside_upward(a, b, c, p)
  } else if b.y * p.w <= p.y < c.y * p.w {
    winds_inside_upward(b, c, a, p)
  } else if c.y * p.w <= p.y < a.y * p.w {
    winds_inside_upward(c, a, b, p)
  }
}

// This is the case where the side from `a` to `b` goes up past the place.
proof fn winds_inside_upward(a: Point, b: Point, c: Point, p: Place) {
  require orientation(a, b, c) > 0, p.w > 0, a.y * p.w <= p.y < b.y * p.w
  claim if crossing(a, b, p) + crossing(b, c, p) + crossing(c, a, p) != 0 {
    is_left(a, b, p) and is_left(b, c, p) and is_left(c, a, p)
  }

  // How far the place is inside each side gives its barycentric coordinates.
  spec (at_a, at_b, at_c) = (side(b, c, p), side(c, a, p), side(a, b, p))
  spec (up_a, up_b, up_c) = (a.y * p.w - p.y, b.y * p.w - p.y, c.y * p.w - p.y)
  prove at_a + at_b + at_c == orientation(a, b, c) * p.w
  prove at_a * up_a + at_b * up_b + at_c * up_c == 0
}

// If a wall blocked the line, the point where they cross would be on both sides of `edge` at once.
proof fn beyond_edge(edge: HalfPlane, wall: Segment, eye: Point, p: Place) {
  require edge.height(wall.from) <= 0, edge.height(wall.to) <= 0, edge.height(eye) >= 0
  require holds(edge, p)
  claim not blocks(wall, place_of(eye), p)

  if blocks(wall, place_of(eye), p) {
    spec (u, v) = (wall.from, wall.to)
    spec (eye_side, p_side) = (side(u, v, place_of(eye)), side(u, v, p))
    spec (u_side, v_side) = (side(eye, u, p), side(eye, v, p))
    all_on_line(
      eye_side,
      p_side,
      u_side,
      v_side,
      p.w,
      level(edge, p),
      edge.height(eye),
      edge.height(u),
      edge.height(v),
    )

    // So the edge's line would pass through the eye and both ends of the wall, which aren't in
    // line.
    prove edge.a * eye_side
      == (v.y - u.y) * (edge.height(u) - edge.height(eye))
        + (eye.y - u.y) * (edge.height(v) - edge.height(u))

    // The same goes for the edge's other coefficient.
    prove edge.b * eye_side
      == (v.x - u.x) * (edge.height(eye) - edge.height(u))
        - (eye.x - u.x) * (edge.height(v) - edge.height(u))
    prove eye_side != 0
    zero_factor(edge.a, eye_side)
    zero_factor(edge.b, eye_side)
  }
}

proof fn all_on_line(
  eye_side: Int,
  p_side: Int,
  u_side: Int,
  v_side: Int,
  w: Int,
  at_p: Int,
  at_eye: Int,
  at_u: Int,
  at_v: Int,
) {
  require are_opposite(eye_side, p_side), are_opposite(u_side, v_side), w > 0
  require u_side - v_side == eye_side * w - p_side
  require at_p >= 0, at_eye >= 0, at_u <= 0, at_v <= 0
  require eye_side * at_p - p_side * at_eye == u_side * at_v - v_side * at_u
  claim at_eye == 0 and at_u == 0 and at_v == 0
}

proof fn zero_factor(a: Int, b: Int) {
  require a * b == 0, b != 0
  claim a == 0
}
