// A slow and plain account of sight, which shares no geometry with the program.
import ./cells { Cell, Rough }
import ./plane { Point }
import ./room { Room }

// The point (x / w, y / w).
pub data Probe { x: i128, y: i128, w: i128 }

pub fn probe_at(p: Point) -> Probe { Probe { x: p.x, y: p.y, w: 1 } }

// Drops the fractions of a centimeter.
pub fn Probe.whole_point(self) -> Point { Point { x: Int(@x / @w), y: Int(@y / @w) } }

// Whether the line from the eye to the target, moved a hair to one side, stays inside the room.
pub fn sees(room: Room, eye: Point, target: Probe) -> Bool {
  is_open(room, eye, target, 1) or is_open(room, eye, target, -1)
}

fn sides(corners: [Point]) -> List<(Point, Point)> {
  List.filled_by(corners.size, i => (corners[i], corners[(i + 1) % corners.size]))
}

// A pillar's sides are walls.
fn all_sides(room: Room) -> List<(Point, Point)> {
  sides(room.outline.corners) + room.pillars.flat_map(pillar => sides(pillar.corners))
}

fn is_open(room: Room, eye: Point, target: Probe, side: i128) -> Bool {
  (dx, dy) = (target.x - target.w * eye.x, target.y - target.w * eye.y)
  if dx == 0 and dy == 0 { return true }

  var walls_ahead = 0
  for (a, b) in all_sides(room) {
    a_is_aside = side * (dx * (a.y - eye.y) - dy * (a.x - eye.x)) > 0
    b_is_aside = side * (dx * (b.y - eye.y) - dy * (b.x - eye.x)) > 0
    if a_is_aside == b_is_aside { continue }

    // The line meets the wall at eye + (reach / step) * (target - eye).
    reach = target.w * ((a.x - eye.x) * (b.y - a.y) - (a.y - eye.y) * (b.x - a.x))
    step = dx * (b.y - a.y) - dy * (b.x - a.x)
    if reach * step.sign() >= step.abs() {
      walls_ahead += 1
    } else if reach * step.sign() > 0 {
      return false
    }
  }

  walls_ahead % 2 == 1
}

pub fn is_in_room(room: Room, target: Probe) -> Bool {
  all_sides(room).any(((corner, _)) => {
    (target.x != target.w * corner.x or target.y != target.w * corner.y)
      and sees(room, corner, target)
  })
}

// The corners, the middle of each wall, and a grid over the room.
pub fn probes(room: Room) -> List<Probe> {
  var all = room.corners().map(corner => probe_at(corner))
  for wall in room.walls() {
    all.push(Probe { x: wall.from.x + wall.to.x, y: wall.from.y + wall.to.y, w: 2 })
  }

  xs = room.outline.corners.map(corner => corner.x).sorted()
  ys = room.outline.corners.map(corner => corner.y).sorted()
  for i in 0..=16 {
    for j in 0..=16 {
      x = xs[0] * (16 - i) + xs[xs.size - 1] * i
      y = ys[0] * (16 - j) + ys[ys.size - 1] * j
      all.push(Probe { x, y, w: 16 })
    }
  }

  all
}

// Whether the target is in one of the cells, or on the edge of one.
pub fn touches(cells: [Cell], target: Probe) -> Bool {
  cells.any(cell => cell.edges.all(h => target.x * h.a + target.y * h.b + target.w * h.c >= 0))
}

// Whether the target is in one of the cells, and not on its edge.
pub fn is_inside(cells: [Cell], target: Probe) -> Bool {
  cells.any(cell => cell.edges.all(h => target.x * h.a + target.y * h.b + target.w * h.c > 0))
}

// Returns how far `p` is from the nearest point between `a` and `b`.
pub fn distance_to_segment(p: Rough, a: Rough, b: Rough) -> F64 {
  (dx, dy) = (b.x - a.x, b.y - a.y)
  along = if a == b { 0.0 } else { ((p.x - a.x) * dx + (p.y - a.y) * dy) / (dx * dx + dy * dy) }
  (a.x + along.clamp(0.0, 1.0) * dx - p.x).hypot(a.y + along.clamp(0.0, 1.0) * dy - p.y)
}

// Whether each wall shares one point with the wall before it and the wall after it, and none with
// any other.
pub fn is_simple(corners: [Point]) -> Bool {
  count = corners.size
  if count < 3 or (any i in 0..count { corners[i] == corners[(i + 1) % count] }) { return false }
  every i in 0..count {
    every j in 0..i {
      shared = shared_points(corners[i], corners[(i + 1) % count], corners[j], corners[j + 1])
      shared == if i - j == 1 or i - j == count - 1 { :one } else { :nothing }
    }
  }
}

// Whether each pillar is in the room and in no other pillar, and touches nothing.
pub fn is_layout(outline: [Point], pillars: [List<Point>]) -> Bool {
  every i in 0..pillars.size {
    is_clear(pillars[i], outline)
      and encloses(outline, probe_at(pillars[i][0]))
      and every j in 0..pillars.size {
        i == j
          or (is_clear(pillars[i], pillars[j])
            and not encloses(pillars[j], probe_at(pillars[i][0])))
      }
  }
}

fn is_clear(one: [Point], other: [Point]) -> Bool {
  sides(one).all(((a, b)) => sides(other).all(((c, d)) => shared_points(a, b, c, d) == :nothing))
}

// Whether an odd number of sides are above the target. If it's on one, it may count or not.
pub fn encloses(corners: [Point], target: Probe) -> Bool {
  above = sides(corners).count(((a, b)) => {
    (left, right) = if a.x < b.x { (a, b) } else { (b, a) }
    (across, up) = (target.x - target.w * left.x, target.y - target.w * left.y)
    across >= 0
      and target.x < target.w * right.x
      and up * (right.x - left.x) < across * (right.y - left.y)
  })

  above % 2 == 1
}

type Shared = nothing | one | many

// Solves a + s * (b - a) = c + t * (d - c), for s and t from 0 to 1.
fn shared_points(a: Point, b: Point, c: Point, d: Point) -> Shared {
  (ux, uy, vx, vy) = (b.x - a.x, b.y - a.y, d.x - c.x, d.y - c.y)
  (gap_x, gap_y) = (c.x - a.x, c.y - a.y)
  (s, t, whole) = (gap_x * vy - gap_y * vx, gap_x * uy - gap_y * ux, ux * vy - uy * vx)
  if whole != 0 {
    is_within = [s, t].all(part => 0 <= part * whole.sign() <= whole.abs())
    return if is_within { :one } else { :nothing }
  }

  if t != 0 { return :nothing }

  // They're on one line, so measure along it from `a`.
  (at_c, at_d) = (gap_x * ux + gap_y * uy, (gap_x + vx) * ux + (gap_y + vy) * uy)
  overlap = min(max(at_c, at_d), ux * ux + uy * uy) - max(min(at_c, at_d), 0)
  if overlap < 0 { :nothing } else if overlap == 0 { :one } else { :many }
}
