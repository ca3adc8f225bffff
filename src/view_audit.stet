// Checks that a view is all of the floor that's seen from its eye, and nothing else.
part of audit

// Whether the cells are just the floor that's in sight of the eye, apart from lines with no area.
pub spec fn is_view_from(walls: [Segment], eye: Point, fan: [Cell]) -> Bool {
  every p: Place {
    if is_off_lines(p) {
      any_holds(fan, p) == (is_floor(walls, p) and sees(walls, place_of(eye), p))
    }
  }
}

// What the later checks know of a view that has passed. Its eye is in the room, and on the lines
// that `is_view_from` leaves out, it still holds nothing that's hidden.
pub spec fn is_true(floor: Tiling, view: View) -> Bool {
  is_view_from(floor.walls, view.eye, view.fan)
    and (any points in floor.triangles { triangle_has(points, view.eye) })
    and every p: Place {
      if any_holds(view.fan, p) { sees(floor.walls, place_of(view.eye), p) }
    }
}

pub fn are_true_views(floor: Tiling, views: [View]) -> Bool {
  claim if result {
    every view in views { is_true(floor, view) }
  }

  views.all(view => is_true_view(floor, view))
}

// A line of sight starts in one of the triangles that hold the eye, which are its homes. So the fan
// has to fill those, point nowhere else, and go on in each direction just as far as the first wall.
fn is_true_view(floor: Tiling, view: View) -> Bool {
  claim if result { is_true(floor, view) }

  View { eye, fan, .. } = view
  homes = floor.triangles.filter(points => triangle_has(points, eye))
  if homes.is_empty() or not homes.all(home => fills(fan, home)) { return false }
  if not is_seen_floor(floor.walls, homes, eye, fan) { return false }
  if not reaches_walls(floor.walls, view) { return false }

  proof fan_is_view(floor, homes, eye, fan)
  true
}

fn is_seen_floor(walls: [Segment], homes: [[Point; 3]], eye: Point, fan: [Cell]) -> Bool {
  claim every p: Place {
    if result and any_holds(fan, p) { sees(walls, place_of(eye), p) }
  }

  claim if result { starts_at_home(homes, eye, fan) }

  fan.all(sector => homes.any(home => points_into(home, eye, sector)))
    and fan.all(sector => is_in_plain_sight(walls, eye, sector))
}

fn reaches_walls(walls: [Segment], view: View) -> Bool {
  claim if result { goes_on_to_walls(walls, view.eye, view.fan) }

  view.walls.size == view.fan.size
    and every i in 0..view.fan.size { reaches(walls[view.walls[i]], view.eye, view.fan[i]) }
}

fn fills(fan: [Cell], points: [Point; 3]) -> Bool {
  claim every p: Place {
    if result and p.w > 0 and triangle_holds(points, p) { any_holds(fan, p) }
  }

  without_cells([tile(points)], fan).is_empty()
}

// Whether every line from the eye into the sector starts in the triangle.
fn points_into(points: [Point; 3], eye: Point, sector: Cell) -> Bool {
  claim every p: Place {
    if result and is_off_lines(p) and all_hold(sector.edges, p) {
      starts_in(points, place_of(eye), p)
    }
  }

  [a, b, c] = points
  points_left(a, b, eye, sector)
    and points_left(b, c, eye, sector)
    and points_left(c, a, eye, sector)
}

fn points_left(a: Point, b: Point, eye: Point, sector: Cell) -> Bool {
  claim every p: Place {
    if result and is_off_lines(p) and all_hold(sector.edges, p) {
      starts_left(a, b, place_of(eye), p)
    }
  }

  inside = left_of(a, b)
  inside.height(eye) > 0 or (inside.height(eye) == 0 and sector.is_within([inside]))
}

// Whether the wall closes off the sector's far end, and its other edges are lines of sight.
fn reaches(wall: Segment, eye: Point, sector: Cell) -> Bool {
  claim every p: Place {
    if result and is_off_lines(p) and all_hold(sector.edges, first_step(eye, p)) {
      all_hold(sector.edges, p) or blocks(wall, place_of(eye), p)
    }
  }

  front = left_of(wall.from, wall.to)
  if front.height(eye) <= 0 { return false }
  if not sector.edges.all(edge => edge == front or edge.height(eye) == 0) { return false }
  if not sector.is_within([left_of(eye, wall.from), left_of(wall.to, eye)]) { return false }

  prove every p: Place {
    if is_off_lines(p) and all_hold(sector.edges, first_step(eye, p)) {
      all_hold(sector.edges, p) or blocks(wall, place_of(eye), p)
    }
  } by {
    ends_at_wall(wall, eye, sector, p)
  }

  true
}

// Whether the eye is in the sector or on its edge, and no wall comes between it and the rest.
fn is_in_plain_sight(walls: [Segment], eye: Point, sector: Cell) -> Bool {
  claim every p: Place {
    if result and all_hold(sector.edges, p) { sees(walls, place_of(eye), p) }
  }

  sector.edges.all(edge => edge.height(eye) >= 0)
    and walls.all(wall => stays_clear(wall, eye, sector))
}

// Either one of the sector's edges or the wall's own line has to separate the two.
fn stays_clear(wall: Segment, eye: Point, sector: Cell) -> Bool {
  proved require every edge in sector.edges { edge.height(eye) >= 0 }
  claim every p: Place {
    if result and all_hold(sector.edges, p) { not blocks(wall, place_of(eye), p) }
  }

  for edge in sector.edges {
    if edge.height(wall.from) <= 0 and edge.height(wall.to) <= 0 {
      prove every p: Place {
        if holds(edge, p) { not blocks(wall, place_of(eye), p) }
      } by {
        beyond_edge(edge, wall, eye, p)
      }

      return true
    }
  }

  front = left_of(wall.from, wall.to)
  (front.height(eye) >= 0 and sector.misses(front.flipped()))
    or (front.height(eye) <= 0 and sector.misses(front))
}
