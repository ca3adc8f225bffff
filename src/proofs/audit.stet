part of audit

spec fn is_in_a_fan(views: [View], p: Place) -> Bool {
  any view in views { any_holds(view.fan, p) }
}

proof fn level_is_side(a: Point, b: Point, p: Place) {
  claim if a != b { level(left_of(a, b), p) == side(a, b, p) }
  claim if a != b { holds(left_of(a, b), p) == (p.w > 0 and is_left(a, b, p)) }
}

// If a wall blocked the line, the point where they cross would be on both sides of `edge` at once.
proof fn beyond_edge(edge: HalfPlane, wall: Segment, eye: Point, p: Place) {
  require edge.height(wall.from) <= 0, edge.height(wall.to) <= 0, edge.height(eye) >= 0
  require holds(edge, p)
  claim not blocks(wall, place_of(eye), p)

  if blocks(wall, place_of(eye), p) {
    spec (u, v) = (wall.from, wall.to)
    spec (eye_side, p_side) = (side(u, v, place_of(eye)), side(u, v, p))
    spec (u_side, v_side) = (side(eye, u, p), side(eye, v, p))
    all_on_line(
      eye_side,
      p_side,
      u_side,
      v_side,
      p.w,
      level(edge, p),
      edge.height(eye),
      edge.height(u),
      edge.height(v),
    )

    // So the edge's line would pass through the eye and both ends of the wall, which aren't in
    // line.
    prove edge.a * eye_side
      == (v.y - u.y) * (edge.height(u) - edge.height(eye))
        + (eye.y - u.y) * (edge.height(v) - edge.height(u))

    // The same goes for the edge's other coefficient.
    prove edge.b * eye_side
      == (v.x - u.x) * (edge.height(eye) - edge.height(u))
        - (eye.x - u.x) * (edge.height(v) - edge.height(u))
    prove eye_side != 0
    zero_factor(edge.a, eye_side)
    zero_factor(edge.b, eye_side)
  }
}

proof fn all_on_line(
  eye_side: Int,
  p_side: Int,
  u_side: Int,
  v_side: Int,
  w: Int,
  at_p: Int,
  at_eye: Int,
  at_u: Int,
  at_v: Int,
) {
  require are_opposite(eye_side, p_side), are_opposite(u_side, v_side), w > 0
  require u_side - v_side == eye_side * w - p_side
  require at_p >= 0, at_eye >= 0, at_u <= 0, at_v <= 0
  require eye_side * at_p - p_side * at_eye == u_side * at_v - v_side * at_u
  claim at_eye == 0 and at_u == 0 and at_v == 0
}

proof fn zero_factor(a: Int, b: Int) {
  require a * b == 0, b != 0
  claim a == 0
}
