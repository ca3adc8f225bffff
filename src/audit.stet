// The final check of a plan. It goes back to the walls, and takes neither the triangles nor the
// views on trust.
part view_audit, duty_audit, pillar_audit, proofs/audit

import ./cells {
  Cell, HalfPlane, Spot, all_hold, any_holds, holds, left_of, level, spot_at, subtract,
}
import ./meaning {
  Place, are_opposite, backward, bearing, blocks, crossing, is_floor, is_in_room, is_inside,
  is_off_lines, lies_on, outline_walls, pillar_walls, place_of, sees, side, winding,
}
import ./mesh { triangle_has }
import ./nearness { near, near_level, near_sides, point_size }
import ./outline { Outline, is_on_floor }
import ./plane { Point, Segment }
import ./room { Room, walls_in }
import ./sight { View }
import ./tiling {
  Tiling, floor_is_triangles, is_left, sight_stays_on_floor, starts_in, starts_left, triangle_holds,
}

pub fn sees_whole_floor(floor: Tiling, views: [View]) -> Bool {
  proved require every view in views { is_true(floor, view) }
  claim every p: Place {
    if result and is_floor(floor.walls, p) {
      any view in views { sees(floor.walls, place_of(view.eye), p) }
    }
  }

  watchers = list_watchers(floor, views)
  for i, points in floor.triangles {
    invariant every p: Place {
      if p.w > 0 and (any done in floor.triangles[..i] { triangle_holds(done, p) }) {
        is_in_a_fan(views, p)
      }
    }

    if find_cover([tile(points)], views, watchers[i]) is none { return false }
  }

  prove every p: Place {
    if is_floor(floor.walls, p) { is_in_a_fan(views, p) }
  } by {
    floor_is_triangles(floor.walls, floor.triangles, p)
  }

  true
}

fn tile(points: [Point; 3]) -> Cell {
  claim every p: Place {
    all_hold(result.edges, p) == (p.w > 0 and triangle_holds(points, p))
  }

  cells.triangle(points)
}

// Returns the views that reach each triangle, starting with those that take in most of it. This
// only serves to find a cover sooner.
fn list_watchers(floor: Tiling, views: [View]) -> List<List<Int>> {
  var shares = List.filled(floor.triangles.size, List<(F64, Int)>())
  for i, view in views {
    for glimpse in view.glimpses {
      seen = tile(floor.triangles[glimpse.triangle]).intersect(glimpse.wedge) else continue
      shares[glimpse.triangle].push((seen.area(), i))
    }
  }

  shares.map(each => each.sorted_by(((area, _)) => -area).map(((_, i)) => i))
}

// Returns as many of the watchers as it took to see all of the cells, or none if they don't.
fn find_cover(region: [Cell], views: [View], watchers: [Int]) -> List<Int>? {
  claim if result is some(cover) {
    every p: Place {
      if any_holds(region, p) { is_watched(views, cover, p) }
    }
  }

  claim if result is some(cover) {
    every i in cover { watchers.has(i) }
  }

  var unseen = copy region, cover = List<Int>()
  for i in watchers {
    invariant every p: Place {
      if any_holds(region, p) { any_holds(unseen, p) or is_watched(views, cover, p) }
    }

    if unseen.is_empty() { break }
    unseen = without_cells(unseen, views[i].fan)
    cover.push(i)
  }

  if unseen.is_empty() { cover } else { none }
}

fn without_cells(take region: List<Cell>, cuts: [Cell]) -> List<Cell> {
  claim every p: Place {
    if any_holds(old region, p) { any_holds(result, p) or any_holds(cuts, p) }
  }

  for cut in cuts {
    if region.is_empty() { break }

    // Nearly every cut misses, and testing for that first saves building a list.
    if region.all(cell => cut.edges.any(edge => cell.misses(edge))) { continue }
    region = subtract(region, cut.edges)
  }

  region
}

// Whether the place is on the floor, and no post sees it other than `post`.
pub spec fn is_lone(walls: [Segment], views: [View], post: Int, p: Place) -> Bool {
  is_floor(walls, p) and every other in 0..views.size {
    other == post or not sees(walls, place_of(views[other].eye), p)
  }
}

// Whether each post has a spot on the floor that none of the others sees.
pub fn needs_everyone(walls: [Segment], views: [View], spots: [Spot]) -> Bool {
  claim if result {
    spots.size == views.size
      and every i in 0..spots.size { is_lone(walls, views, i, spots[i].place()) }
  }

  if spots.size != views.size { return false }
  for i, spot in spots {
    var others = views.map(view => view.eye)
    _ = others.remove(i)
    if not is_unseen(walls, others, spot) { return false }
  }

  true
}

// Whether the spot is on the floor, and a wall cuts right across each eye's line to it.
pub fn is_unseen(walls: [Segment], eyes: [Point], spot: Spot) -> Bool {
  claim if result {
    is_floor(walls, spot.place())
      and every eye in eyes { not sees(walls, place_of(eye), spot.place()) }
  }

  if not is_on_floor(walls, spot) { return false }

  // A few walls near the spot hide it from nearly everyone, so those that worked are tried first.
  var screens = List<Segment>()
  for at, eye in eyes {
    invariant every screen in screens { walls.has(screen) }
    invariant every done in eyes[..at] { not sees(walls, place_of(done), spot.place()) }

    if screens.any(wall => hides(wall, eye, spot)) { continue }
    screens.push(walls.first_where(wall => hides(wall, eye, spot)) else return false)
  }

  true
}

fn hides(wall: Segment, eye: Point, spot: Spot) -> Bool {
  claim if result { blocks(wall, place_of(eye), spot.place()) }

  if eye == wall.from or eye == wall.to { return false }
  front = left_of(wall.from, wall.to)
  front.side_of(spot) * front.height(eye).sign() < 0
    and left_of(eye, wall.from).side_of(spot) * left_of(eye, wall.to).side_of(spot) < 0
}

// Whether each view's eye is on the floor or on a wall.
pub fn are_all_in_room(walls: [Segment], views: [View]) -> Bool {
  claim result == every view in views { is_in_room(walls, place_of(view.eye)) }

  views.all(view => can_stand_at(walls, view.eye))
}

fn can_stand_at(walls: [Segment], p: Point) -> Bool {
  claim result == is_in_room(walls, place_of(p))

  is_on_floor(walls, spot_at(p)) or walls.any(wall => wall.has(p))
}

// Whether no two of the views have a point in common.
pub fn are_all_apart(views: [View]) -> Bool {
  claim every p: Place {
    if result {
      every i in 0..views.size {
        every j in 0..i { not (views[i].has(p) and views[j].has(p)) }
      }
    }
  }

  every i in 0..views.size {
    every j in 0..i { are_apart(views[i], views[j]) }
  }
}

pub fn are_apart(a: View, b: View) -> Bool {
  claim every p: Place {
    if result { not (a.has(p) and b.has(p)) }
  }

  a.fan.all(sector => b.fan.all(other => sector.is_apart_from(other)))
}
