// Checks that some triangles are exactly the floor, and says what follows from that about sight.
part proofs/tiling

import ./meaning {
  Place, are_opposite, bearing, blocks, crossing, is_at, is_floor, is_off_lines, outline_walls,
  place_of, sees, side, winding,
}
import ./mesh { Mesh, triangles_inside }
import ./outline { Outline }
import ./plane { Point, Segment, orientation }
import ./room { walls_in }

// A room's walls, and triangles that have been checked against them.
pub type Tiling { pub readonly walls: List<Segment>, pub readonly triangles: List<[Point; 3]> }
  claim tiles(@walls, @triangles)

pub fn Tiling.new(mesh: Mesh) -> Tiling {
  claim result.walls == walls_in(mesh.room)

  walls = mesh.room.walls()
  triangles = List.filled_by(mesh.triangles.size, i => mesh.points(i))
  if not tiles_floor(walls, triangles) { panic("the triangles aren't the floor") }
  Tiling { walls, triangles }
}

// Takes what's inside one outline, such as a pillar, as if it were a floor.
pub fn Tiling.inside(outline: Outline) -> Tiling {
  claim result.walls == outline_walls(outline.corners)

  (walls, triangles) = (outline.walls(), triangles_inside(outline))
  if not tiles_floor(walls, triangles) { panic("the triangles aren't the outline's inside") }
  Tiling { walls, triangles }
}

// Whether the triangles' sides add up to the walls, once sides that face each other have canceled.
fn tiles_floor(walls: [Segment], triangles: [[Point; 3]]) -> Bool {
  claim if result { tiles(walls, triangles) }

  var border = copy walls
  for at, points in triangles {
    invariant every p: Place {
      winding(walls, p)
        == winding(border, p) + triangles[..at].sum(done => triangle_winding(done, p))
    }

    invariant every eye: Place {
      every p: Place {
        entries(walls, eye, p)
          == entries(border, eye, p) + triangles[..at].sum(done => triangle_entries(done, eye, p))
      }
    }

    [a, b, c] = points
    if orientation(a, b, c) <= 0 { return false }
    take_side(edit border, a, b)
    take_side(edit border, b, c)
    take_side(edit border, c, a)
  }

  border.is_empty()
}

fn take_side(edit border: List<Segment>, from: Point, to: Point) {
  claim every p: Place {
    winding(border, p) == winding(old border, p) - crossing(from, to, p)
  }

  claim every eye: Place {
    every p: Place {
      entries(border, eye, p) == entries(old border, eye, p) - entry(from, to, eye, p)
    }
  }

  if border.find(Segment { from, to }) is some(at) {
    _ = border.remove(at)
  } else {
    border.push(Segment { from: to, to: from })
  }
}

// Any ray, and any line of sight, crosses the walls as often as it crosses the triangles' sides, if
// crossings in opposite directions cancel.
pub spec fn tiles(walls: [Segment], triangles: [[Point; 3]]) -> Bool {
  opaque
  (every points in triangles { is_counterclockwise(points) })
    and (every p: Place {
      winding(walls, p) == triangles.sum(points => triangle_winding(points, p))
    })
    and every eye: Place {
      every p: Place {
        entries(walls, eye, p) == triangles.sum(points => triangle_entries(points, eye, p))
      }
    }
}

pub spec fn is_counterclockwise(points: [Point; 3]) -> Bool {
  side(points[0], points[1], place_of(points[2])) > 0
}

pub spec fn triangle_holds(points: [Point; 3], p: Place) -> Bool {
  is_left(points[0], points[1], p)
    and is_left(points[1], points[2], p)
    and is_left(points[2], points[0], p)
}

// This breaks ties as `cells.holds` does.
pub spec fn is_left(a: Point, b: Point, p: Place) -> Bool {
  side(a, b, p) > 0 or (side(a, b, p) == 0 and (a.y > b.y or (a.y == b.y and b.x > a.x)))
}

// Whether the first step from the eye toward `p` is inside the triangle.
pub spec fn starts_in(points: [Point; 3], eye: Place, p: Place) -> Bool {
  starts_left(points[0], points[1], eye, p)
    and starts_left(points[1], points[2], eye, p)
    and starts_left(points[2], points[0], eye, p)
}

pub spec fn starts_left(a: Point, b: Point, eye: Place, p: Place) -> Bool {
  side(a, b, eye) > 0 or (side(a, b, eye) == 0 and side(a, b, p) > 0)
}

// Whether the line from the eye through `p` misses every whole point, other than the eye itself.
pub spec fn misses_corners(eye: Place, p: Place) -> Bool {
  every corner: Point { is_at(eye, corner) or bearing(eye, corner, p) != 0 }
}

pub proof fn floor_is_triangles(walls: [Segment], triangles: [[Point; 3]], p: Place) {
  require tiles(walls, triangles), p.w > 0
  claim every points in triangles { is_counterclockwise(points) }
  claim is_floor(walls, p) == any points in triangles { triangle_holds(points, p) }

  winding_counts_triangles(walls, triangles, p)
}

// A line that no wall blocks ends on the floor just if it starts on the floor.
pub proof fn sight_stays_on_floor(walls: [Segment], triangles: [[Point; 3]], eye: Place, p: Place) {
  require tiles(walls, triangles),
    eye.w > 0,
    is_off_lines(p),
    misses_corners(eye, p),
    sees(walls, eye, p)
  claim is_floor(walls, p) == any points in triangles { starts_in(points, eye, p) }

  winding_counts_triangles(walls, triangles, p)
  prove every points in triangles {
    triangle_entries(points, eye, p)
      == Int(triangle_holds(points, p)) - Int(starts_in(points, eye, p))
  } by {
    enters_once(points, eye, p)
  }

  sum_bounds(walls, wall => entry(wall.from, wall.to, eye, p), 0, 0)
  entries_add_up(triangles, eye, p)
}
