part of audit

spec fn is_in_a_fan(views: [View], p: Place) -> Bool {
  any view in views { any_holds(view.fan, p) }
}

spec fn is_watched(views: [View], watchers: [Int], p: Place) -> Bool {
  any i in watchers { 0 <= i < views.size and any_holds(views[i].fan, p) }
}

proof fn level_is_side(a: Point, b: Point, p: Place) {
  claim if a != b { level(left_of(a, b), p) == side(a, b, p) }
  claim if a != b { holds(left_of(a, b), p) == (p.w > 0 and is_left(a, b, p)) }
}

// If a wall blocked the line, the point where they cross would be on both sides of `edge` at once.
proof fn beyond_edge(edge: HalfPlane, wall: Segment, eye: Point, p: Place) {
  require edge.height(wall.from) <= 0, edge.height(wall.to) <= 0, edge.height(eye) >= 0
  require holds(edge, p)
  claim not blocks(wall, place_of(eye), p)

  if blocks(wall, place_of(eye), p) {
    spec (u, v) = (wall.from, wall.to)
    spec (eye_side, p_side) = (side(u, v, place_of(eye)), side(u, v, p))
    spec (u_side, v_side) = (side(eye, u, p), side(eye, v, p))
    all_on_line(
      eye_side,
      p_side,
      u_side,
      v_side,
      p.w,
      level(edge, p),
      edge.height(eye),
      edge.height(u),
      edge.height(v),
    )

    // So the edge's line would pass through the eye and both ends of the wall, which aren't in
    // line.
    prove edge.a * eye_side
      == (v.y - u.y) * (edge.height(u) - edge.height(eye))
        + (eye.y - u.y) * (edge.height(v) - edge.height(u))

    // The same goes for the edge's other coefficient.
    prove edge.b * eye_side
      == (v.x - u.x) * (edge.height(eye) - edge.height(u))
        - (eye.x - u.x) * (edge.height(v) - edge.height(u))
    prove eye_side != 0
    zero_factor(edge.a, eye_side)
    zero_factor(edge.b, eye_side)
  }
}

proof fn all_on_line(
  eye_side: Int,
  p_side: Int,
  u_side: Int,
  v_side: Int,
  w: Int,
  at_p: Int,
  at_eye: Int,
  at_u: Int,
  at_v: Int,
) {
  require are_opposite(eye_side, p_side), are_opposite(u_side, v_side), w > 0
  require u_side - v_side == eye_side * w - p_side
  require at_p >= 0, at_eye >= 0, at_u <= 0, at_v <= 0
  require eye_side * at_p - p_side * at_eye == u_side * at_v - v_side * at_u
  claim at_eye == 0 and at_u == 0 and at_v == 0
}

proof fn zero_factor(a: Int, b: Int) {
  require a * b == 0, b != 0
  claim a == 0
}

spec fn first_step(eye: Point, p: Place) -> Place { near(place_of(eye), p, point_size) }

proof fn ends_at_wall(wall: Segment, eye: Point, sector: Cell, p: Place) {
  require wall.from != wall.to, eye != wall.from, eye != wall.to, is_off_lines(p)

  spec (front, step) = (left_of(wall.from, wall.to), first_step(eye, p))

  require front.height(eye) > 0,
    every edge in sector.edges { edge == front or edge.height(eye) == 0 }
  require all_hold(sector.edges, step)
  require holds(left_of(eye, wall.from), step), holds(left_of(wall.to, eye), step)

  claim all_hold(sector.edges, p) or blocks(wall, place_of(eye), p)

  // The place is on the same side as the first step of every line through the eye.
  near_sides(place_of(eye), p, point_size)
  prove every edge in sector.edges { edge == front or holds(edge, p) } by {
    near_level(edge, place_of(eye), p, point_size)
  }

  level_is_side(eye, wall.from, step)
  prove side(eye, wall.from, p) > 0 and side(wall.to, eye, p) > 0
}

spec fn starts_at_home(homes: [[Point; 3]], eye: Point, fan: [Cell]) -> Bool {
  every p: Place {
    if is_off_lines(p) and any_holds(fan, p) {
      any home in homes { starts_in(home, place_of(eye), p) }
    }
  }
}

spec fn goes_on_to_walls(walls: [Segment], eye: Point, fan: [Cell]) -> Bool {
  every p: Place {
    if is_off_lines(p) and any_holds(fan, first_step(eye, p)) {
      any_holds(fan, p) or not sees(walls, place_of(eye), p)
    }
  }
}

proof fn fan_is_view(floor: Tiling, homes: [[Point; 3]], eye: Point, fan: [Cell]) {
  require homes == floor.triangles.filter(points => triangle_has(points, eye))
  require every home in homes {
    every p: Place {
      if p.w > 0 and triangle_holds(home, p) { any_holds(fan, p) }
    }
  }

  require every p: Place {
    if any_holds(fan, p) { sees(floor.walls, place_of(eye), p) }
  }

  require starts_at_home(homes, eye, fan), goes_on_to_walls(floor.walls, eye, fan)
  claim is_view_from(floor.walls, eye, fan)

  prove every p: Place {
    if is_off_lines(p) and sees(floor.walls, place_of(eye), p) {
      any_holds(fan, p) == is_floor(floor.walls, p)
    }
  } by {
    sight_starts_at_home(floor, eye, p)
  }
}

proof fn sight_starts_at_home(floor: Tiling, eye: Point, p: Place) {
  spec from = place_of(eye)

  require is_off_lines(p), sees(floor.walls, from, p)

  claim is_floor(floor.walls, p) == any points in floor.triangles { starts_in(points, from, p) }
  claim every points in floor.triangles {
    if starts_in(points, from, p) {
      triangle_has(points, eye) and triangle_holds(points, first_step(eye, p))
    }
  }

  sight_stays_on_floor(floor.walls, floor.triangles, from, p)
  near_sides(from, p, point_size)
}

spec fn is_in_triangles(floor: Tiling, region: [Cell]) -> Bool {
  opaque
  every p: Place {
    if any_holds(region, p) {
      any points in floor.triangles { triangle_holds(points, p) }
    }
  }
}

spec fn share_nothing(a: [Cell], b: [Cell]) -> Bool {
  opaque
  every p: Place { not (any_holds(a, p) and any_holds(b, p)) }
}

spec fn is_in_another_fan(views: [View], post: Int, p: Place) -> Bool {
  any other in 0..views.size { other != post and any_holds(views[other].fan, p) }
}

spec fn is_relieved(points: [Point; 3], views: [View], post: Int, duty: [Cell]) -> Bool {
  opaque
  every p: Place {
    if p.w > 0 and triangle_holds(points, p) {
      any_holds(duty, p) or is_in_another_fan(views, post, p)
    }
  }
}

spec fn are_unshared(views: [View], duties: [List<Cell>]) -> Bool {
  every other in 0..views.size {
    every post in 0..duties.size {
      other == post or share_nothing(duties[post], views[other].fan)
    }
  }
}

spec fn are_all_relieved(floor: Tiling, views: [View], duties: [List<Cell>]) -> Bool {
  duties.size == views.size and every points in floor.triangles {
    every post in 0..views.size { is_relieved(points, views, post, duties[post]) }
  }
}

proof fn duties_are_lone_floor(floor: Tiling, views: [View], duties: [List<Cell>]) {
  require are_unshared(views, duties), are_all_relieved(floor, views, duties)
  require every i in 0..views.size { is_in_triangles(floor, duties[i]) }
  require every view in views { is_true(floor, view) }
  claim every i in 0..views.size { is_duty_of(floor.walls, views, i, duties[i]) } by {
    duty_is_lone_floor(floor, views, duties, i)
  }
}

proof fn duty_is_lone_floor(floor: Tiling, views: [View], duties: [List<Cell>], post: Int) {
  require 0 <= post < views.size, duties.size == views.size, is_in_triangles(floor, duties[post])
  require every view in views { is_view_from(floor.walls, view.eye, view.fan) }
  require every other in 0..views.size {
    other == post or share_nothing(duties[post], views[other].fan)
  }

  require every points in floor.triangles { is_relieved(points, views, post, duties[post]) }
  claim is_duty_of(floor.walls, views, post, duties[post])

  prove every p: Place {
    if is_off_lines(p) {
      any_holds(duties[post], p) == is_lone(floor.walls, views, post, p)
    }
  } by {
    floor_is_triangles(floor.walls, floor.triangles, p)
    prove any_holds(duties[post], p)
      == (is_floor(floor.walls, p) and not is_in_another_fan(views, post, p))
  }
}

proof fn pillars_add_no_winding(pillars: [Outline], p: Place) {
  require p.w > 0, not is_in_a_pillar(pillars, p)
  claim winding(pillars.flat_map(each => pillar_walls(each.corners)), p) == 0

  if pillars.last() is some(last) {
    pillars_add_no_winding(pillars[..pillars.size - 1], p)
    winding_is_undone(last.corners, p)
  }
}

proof fn winding_is_undone(corners: [Point], p: Place) {
  claim winding(pillar_walls(corners), p) == -winding(outline_walls(corners), p)

  backward_walls_unwind(outline_walls(corners).reversed(), p)
}

proof fn backward_walls_unwind(walls: [Segment], p: Place) {
  claim winding(walls.map(wall => backward(wall)), p) == -winding(walls, p)

  if walls.last() is some(last) {
    backward_walls_unwind(walls[..walls.size - 1], p)

    // A wall that's turned round crosses the ray the other way.
    prove crossing(last.to, last.from, p) == -crossing(last.from, last.to, p)
  }
}

// Each of a pillar's sides is among the room's walls, and blocks the same lines either way round.
pub proof fn sides_block_sight(room: Room, pillar: Outline, eye: Place, p: Place) {
  require room.pillars.has(pillar), sees(walls_in(room), eye, p)
  claim sees(outline_walls(pillar.corners), eye, p)

  prove every wall in outline_walls(pillar.corners) { not blocks(wall, eye, p) } by {
    prove pillar_walls(pillar.corners).has(backward(wall))
    prove walls_in(room).has(backward(wall))
    blocks_either_way(wall, eye, p)
  }
}

proof fn blocks_either_way(wall: Segment, eye: Place, p: Place) {
  claim blocks(backward(wall), eye, p) == blocks(wall, eye, p)
}
