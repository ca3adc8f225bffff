// Lists the points that a post may be exchanged for. Any list would be safe, since each exchange is
// checked exactly, but a good one leads to fewer posts.
import random
import ./cells { Cell, HalfPlane, left_of, subtract }
import ./mesh { Mesh }
import ./plane { Point, orientation }
import ./sight { Glimpse, View }

const tries_per_triangle = 4

// The part of a triangle from which one sees a corner, and faces one of the walls that meet there.
type Outlook = [HalfPlane; 3]

// Returns the room's corners, and points in each triangle where many outlooks overlap.
pub fn vantage_points(mesh: Mesh) -> List<Point> {
  var points = Set.of(mesh.corners), rng = random.new(0)
  var outlooks = list_outlooks(mesh)
  for triangle in 0..outlooks.size {
    for _ in 0..tries_per_triangle {
      rng.shuffle(edit outlooks[triangle])
      floor = mesh.floor(triangle)
      points.extend(overlap(floor, outlooks[triangle]).whole_points())

      // The best points may leave a desk nothing of its own, so add some that miss one outlook.
      if mesh.room.desk is not none and outlooks[triangle].first() is some(missed) {
        for rest in subtract([floor], missed) {
          points.extend(overlap(rest, outlooks[triangle]).whole_points())
        }
      }
    }
  }

  points.keys()
}

// Returns points around where each wall's line, carried on across the floor, meets another wall.
// They're as far back as one can stand from a bay, and so see deepest into the bays beside it.
pub fn far_points(mesh: Mesh) -> List<Point> {
  var points = Set<Point>()
  for (wall, next) in mesh.room.bends() {
    if orientation(wall.from, wall.to, next.to) >= 0 { continue }
    view = sight.view_from(mesh, wall.to) else panic("a corner is in the room")
    for front in [left_of(wall.from, wall.to), left_of(next.from, next.to)] {
      vertices = view.fan.filter_map(sector => sector.clip(front)).flat_map(part => part.vertices())
      for end in vertices.filter(vertex => front.side_of(vertex) == 0) {
        points.extend(end.rough().points_around().filter(p => front.height(p) >= 0))
      }
    }
  }

  points.keys()
}

// Returns points in each piece of floor that the view leaves out, or on its edge.
pub fn shadow_points(mesh: Mesh, view: View) -> List<Point> {
  var shadows: List<List<Cell>> = List.filled_by(mesh.triangles.size, i => [mesh.floor(i)])
  for Glimpse { triangle, wedge } in view.glimpses {
    edit pieces = shadows[triangle]
    pieces = subtract(pieces, wedge)
  }

  Set.of(shadows.flat_map(pieces => pieces.flat_map(piece => piece.whole_points()))).keys()
}

// Narrows the floor to each outlook in turn, skipping those that would leave none of it.
fn overlap(take floor: Cell, outlooks: [Outlook]) -> Cell {
  for outlook in outlooks {
    if floor.intersect(outlook) is some(smaller) { floor = smaller }
  }

  floor
}

// Returns a list for each triangle, without the outlooks that hold all of it.
fn list_outlooks(mesh: Mesh) -> List<List<Outlook>> {
  floors = List.filled_by(mesh.triangles.size, i => mesh.floor(i))
  var outlooks = List.filled(floors.size, List<Outlook>())
  for (wall, next) in mesh.room.bends() {
    view = sight.view_from(mesh, wall.to) else panic("a corner is in the room")
    for facing in [wall, next] {
      for glimpse in view.glimpses {
        outlook = [left_of(facing.from, facing.to), glimpse.wedge[0], glimpse.wedge[1]]
        if not floors[glimpse.triangle].is_within(outlook) {
          outlooks[glimpse.triangle].push(outlook)
        }
      }
    }
  }

  outlooks
}
