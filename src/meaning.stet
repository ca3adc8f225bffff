// What the claims mean by floor and sight. This calls none of the program's geometry.
import ./plane { Point, Segment }

// The point (x / w, y / w). These numbers have no limit, so even the thinnest sliver has places.
pub spec data Place { x: Int, y: Int, w: Int }

pub spec fn place_of(p: Point) -> Place { Place { x: p.x, y: p.y, w: 1 } }

pub spec fn outline_walls(corners: [Point]) -> [Segment] {
  range_list(0, corners.size)
    .map(i => Segment { from: corners[i], to: corners[(i + 1) % corners.size] })
}

// This is positive if `p` is left of the line from `a` to `b`, and negative if it's right of it.
pub spec fn side(a: Point, b: Point, p: Place) -> Int {
  (b.x - a.x) * (p.y - a.y * p.w) - (b.y - a.y) * (p.x - a.x * p.w)
}

// This is 1 if the wall goes up across a ray going right from `p`, and -1 if it goes down across
// it.
pub spec fn crossing(from: Point, to: Point, p: Place) -> Int {
  if from.y * p.w <= p.y < to.y * p.w and side(from, to, p) > 0 { return 1 }
  if to.y * p.w <= p.y < from.y * p.w and side(from, to, p) < 0 { return -1 }
  0
}

pub spec fn winding(walls: [Segment], p: Place) -> Int {
  walls.sum(wall => crossing(wall.from, wall.to, p))
}

// The floor is what the walls wind around. A place that's exactly on a wall may count or not.
pub spec fn is_floor(walls: [Segment], p: Place) -> Bool { p.w > 0 and winding(walls, p) != 0 }

pub spec fn is_between(a: Int, middle: Int, b: Int) -> Bool { a <= middle <= b or b <= middle <= a }

// A wall's two ends are part of it.
pub spec fn lies_on(wall: Segment, p: Place) -> Bool {
  p.w > 0
    and side(wall.from, wall.to, p) == 0
    and is_between(wall.from.x * p.w, p.x, wall.to.x * p.w)
    and is_between(wall.from.y * p.w, p.y, wall.to.y * p.w)
}

pub spec fn is_at(p: Place, corner: Point) -> Bool {
  p.x == corner.x * p.w and p.y == corner.y * p.w
}

// Whether two walls share no place, other than a corner where one ends and the other starts.
pub spec fn keep_apart(a: Segment, b: Segment) -> Bool {
  every p: Place {
    if lies_on(a, p) and lies_on(b, p) {
      (a.to == b.from and is_at(p, a.to)) or (b.to == a.from and is_at(p, b.to))
    }
  }
}

// An outline has three corners or more, and never crosses or touches itself.
pub spec fn is_outline(corners: [Point]) -> Bool {
  corners.size >= 3 and every i in 0..corners.size {
    every j in 0..corners.size {
      i == j
        or (corners[i] != corners[j]
          and keep_apart(outline_walls(corners)[i], outline_walls(corners)[j]))
    }
  }
}

// Whether the place is inside this one outline. A place that's exactly on it may count or not.
pub spec fn is_inside(corners: [Point], p: Place) -> Bool { is_floor(outline_walls(corners), p) }

pub spec fn is_against(corners: [Point], p: Place) -> Bool {
  any wall in outline_walls(corners) { lies_on(wall, p) }
}

// Whether two outlines share no place at all.
pub spec fn never_touch(a: [Point], b: [Point]) -> Bool {
  every wall in outline_walls(a) {
    every other in outline_walls(b) {
      every p: Place { not (lies_on(wall, p) and lies_on(other, p)) }
    }
  }
}

pub spec fn stands_in(pillar: [Point], room: [Point]) -> Bool {
  never_touch(pillar, room) and every corner in pillar { is_inside(room, place_of(corner)) }
}

pub spec fn stand_apart(a: [Point], b: [Point]) -> Bool {
  never_touch(a, b)
    and (every corner in a { not is_inside(b, place_of(corner)) })
    and every corner in b { not is_inside(a, place_of(corner)) }
}

pub spec fn backward(wall: Segment) -> Segment { Segment { from: wall.to, to: wall.from } }

// A pillar's sides run against its outline, so they undo the room's winding inside it.
pub spec fn pillar_walls(corners: [Point]) -> [Segment] {
  outline_walls(corners).reversed().map(wall => backward(wall))
}

// One may stand on the floor, or right against a wall.
pub spec fn is_in_room(walls: [Segment], p: Place) -> Bool {
  is_floor(walls, p) or any wall in walls { lies_on(wall, p) }
}

pub spec fn are_opposite(a: Int, b: Int) -> Bool { a < 0 < b or b < 0 < a }

// This is `side` for a line that starts at any place, and not just at a whole centimeter.
pub spec fn bearing(eye: Place, corner: Point, p: Place) -> Int {
  (corner.x * eye.w - eye.x) * p.y
    - (corner.y * eye.w - eye.y) * p.x
    + (eye.x * corner.y - eye.y * corner.x) * p.w
}

// Whether the place is on no line through two Points. That leaves out every wall and every edge of
// a shadow, where sight is a matter of definition. It relies on a Point's coordinates having a
// limit, since any place is in line with some two whole points.
pub spec fn is_off_lines(p: Place) -> Bool {
  p.w > 0 and every a: Point {
    every b: Point { a == b or side(a, b, p) != 0 }
  }
}

// Whether the wall cuts right across the line from the eye to `p`. A line that leaves the room
// exactly through a corner isn't cut, but lines right beside it are, so that can't hide any floor.
pub spec fn blocks(wall: Segment, eye: Place, p: Place) -> Bool {
  are_opposite(side(wall.from, wall.to, eye), side(wall.from, wall.to, p))
    and are_opposite(bearing(eye, wall.from, p), bearing(eye, wall.to, p))
}

pub spec fn sees(walls: [Segment], eye: Place, p: Place) -> Bool {
  every wall in walls { not blocks(wall, eye, p) }
}

// Whether these people see the whole floor between them. They may stand anywhere at all.
pub spec fn watch_floor(walls: [Segment], people: [Place]) -> Bool {
  opaque
  every p: Place {
    if is_floor(walls, p) {
      any person in people { person.w > 0 and sees(walls, person, p) }
    }
  }
}
