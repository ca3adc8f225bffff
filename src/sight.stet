// What a person sees from one point.
import ./cells { Cell, HalfPlane, Spot, left_of }
import ./meaning { Place }
import ./mesh { Mesh, triangle_has }
import ./plane { Point, orientation }

// The part of one triangle that's inside both half-planes. It has some area.
pub data Glimpse { triangle: Int, wedge: [HalfPlane; 2] }

// A view lists the same floor in two ways: by the room's triangles, and as a fan around the eye.
pub data View {
  eye: Point,
  glimpses: List<Glimpse>,  // a triangle has several if pillars hide strips of it
  fan: List<Cell>,          // triangles that reach from the eye to a wall
  walls: List<Int>,         // for each of those, the wall that it reaches
  corners: List<Int>,       // the room's corners that are in sight
}

pub spec fn View.has(self, p: Place) -> Bool {
  any sector in @fan { sector.touches(p) }
}

// Whether the spot is in the view, or on its edge.
pub fn View.takes_in(self, spot: Spot) -> Bool {
  @fan.any(sector => sector.edges.all(edge => edge.side_of(spot) >= 0))
}

// The lines of sight between two corners, as they leave a triangle by one of its sides.
data Beam { triangle: Int, side: Int, right: Point, left: Point }

// Follows beams from triangle to triangle until they reach walls. Beams that pass on either side of
// a pillar may reach the same triangle, but its shadow keeps them apart. Returns none if the eye is
// outside the room or inside a pillar.
pub fn view_from(mesh: Mesh, eye: Point) -> View? {
  var view = View { eye, glimpses: [], fan: [], walls: [], corners: [] }, beams = List<Beam>()
  for triangle in 0..mesh.triangles.size {
    if triangle_has(mesh.points(triangle), eye) { view.start_in(mesh, triangle, edit beams) }
  }

  if beams.is_empty() { return none }
  while beams.pop() is some(beam) { view.follow(mesh, beam, edit beams) }
  view
}

fn View.start_in(edit self, mesh: Mesh, triangle: Int, edit beams: List<Beam>) {
  points = mesh.points(triangle)

  // All of this triangle is in sight, and any two of its sides make a wedge that holds it.
  wedge = [left_of(points[0], points[1]), left_of(points[1], points[2])]
  @glimpses.push(Glimpse { triangle, wedge })
  for side in 0..3 {
    _ = @corners.push_unique(mesh.triangles[triangle].corners[side])
    (right, left) = (points[side], points[(side + 1) % 3])
    if orientation(right, left, @eye) > 0 { beams.push(Beam { triangle, side, right, left }) }
  }
}

fn View.follow(edit self, mesh: Mesh, beam: Beam, edit beams: List<Beam>) {
  wedge = [left_of(@eye, beam.right), left_of(beam.left, @eye)]
  triangle = mesh.triangles[beam.triangle].neighbors[beam.side] else {
    points = mesh.points(beam.triangle)
    wall = left_of(points[beam.side], points[(beam.side + 1) % 3])
    @fan.push(Cell { edges: [wedge[0], wall, wedge[1]] })
    @walls.push(mesh.triangles[beam.triangle].corners[beam.side])
    return
  }

  @glimpses.push(Glimpse { triangle, wedge })

  // The corner that faces the way in splits the beam between the other two sides.
  entry = mesh.triangles[triangle].neighbors.find(beam.triangle) else panic("links go both ways")
  (right_side, left_side) = ((entry + 1) % 3, (entry + 2) % 3)
  corner = mesh.triangles[triangle].corners[left_side]
  apex = mesh.corners[corner]
  (past_right, before_left) = (wedge[0].height(apex), wedge[1].height(apex))
  if past_right >= 0 and before_left >= 0 { @corners.push(corner) }
  if past_right > 0 {
    left = if before_left > 0 { apex } else { beam.left }
    beams.push(Beam { triangle, side: right_side, right: beam.right, left })
  }

  if before_left > 0 {
    right = if past_right > 0 { apex } else { beam.right }
    beams.push(Beam { triangle, side: left_side, right, left: beam.left })
  }
}

pub fn Glimpse.floor(self, mesh: Mesh) -> Cell {
  mesh.floor(@triangle).intersect(@wedge) else panic("a glimpse has some area")
}

// A view is sweeping if it takes in more stretches of wall than this.
const sweeping_walls = 200
const max_sweeping_views = 500

pub type Preference = widest | narrowest

// Returns the views from the points that are in the room, for a search to choose among. In a hall
// with thousands of corners nearly every view is sweeping, and they wouldn't all fit in memory, so
// only the most promising of those are kept.
pub fn shortlist(mesh: Mesh, eyes: [Point], prefer: Preference) -> List<View> {
  var views = List<View>(), sweeping = List<(F64, Point)>()
  for eye in eyes {
    view = view_from(mesh, eye) else continue
    if view.fan.size > sweeping_walls {
      sweeping.push((cells.total_area(view.fan), eye))
    } else {
      views.push(view)
    }
  }

  sweeping.sort_by(((area, _)) => if prefer is :widest { -area } else { area })
  for (_, eye) in sweeping.first_items(max_sweeping_views) {
    views.push(view_from(mesh, eye) else panic("it had a view a moment ago"))
  }

  views
}
