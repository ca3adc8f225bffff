// Cuts a room into triangles, and three-colors its corners.
import ./cells { Cell }
import ./outline { Outline }
import ./plane { Point, orientation }
import ./ring { ring_around }
import ./room { Room }

// Side `i` runs from corner `i` to the next one, counterclockwise.
pub data Triangle {
  corners: [Int; 3],     // positions in the room's corners
  neighbors: [Int?; 3],  // the triangle beyond each side, or none at a wall
}

pub type Color = red | green | blue

pub type Mesh {
  pub readonly room: Room,
  pub readonly corners: List<Point>,  // the outline's, and then the pillars'
  pub readonly triangles: List<Triangle>,
  pub readonly colors: List<List<Color>>,  // each corner's, which is one unless a cut ends there
}

pub fn Mesh.new(take room: Room) -> Mesh {
  (corners, ring) = (room.corners(), ring_around(room))
  positions = Map.of_pairs(List.filled_by(corners.size, i => (corners[i], i)))
  in_room = ring.map(corner => positions.get(corner) else panic("the ring only has corners"))
  ears = clip_ears(ring)

  var colors = List.filled(corners.size, List<Color>())
  for at, color in color_corners(ears, ring.size) { _ = colors[in_room[at]].push_unique(color) }

  // By the room's corners, the triangles on the two sides of a cut are neighbors like any others.
  triangles = link_neighbors(ears.map(ear => [in_room[ear[0]], in_room[ear[1]], in_room[ear[2]]]))
  Mesh { room, corners, triangles, colors }
}

pub fn Mesh.points(self, triangle: Int) -> [Point; 3] {
  [a, b, c] = @triangles[triangle].corners
  [@corners[a], @corners[b], @corners[c]]
}

pub fn Mesh.floor(self, triangle: Int) -> Cell { cells.triangle(@points(triangle)) }

pub fn Mesh.corners_colored(self, color: Color) -> List<Point> {
  var corners = List<Point>()
  for i, corner in @corners {
    if @colors[i].has(color) { corners.push(corner) }
  }

  corners
}

// Every triangle has a corner of each color, so the corners of any one color see the whole floor.
pub fn Mesh.rarest_color(self) -> Color {
  Color.all.min_by(color => @colors.count(each => each.has(color))) else panic("there are colors")
}

// Cuts up what's inside one outline, such as a pillar.
pub fn triangles_inside(outline: Outline) -> List<[Point; 3]> {
  corners = outline.corners
  clip_ears(corners).map(ear => [corners[ear[0]], corners[ear[1]], corners[ear[2]]])
}

// An ear is a corner and its two neighbors, where the cut between those stays inside the room.
// Returns the ears in the order that they were cut off, each with its tip in the middle. Taking the
// shortest cut first keeps the triangles compact, so that a view passes through few of them.
fn clip_ears(corners: [Point]) -> List<[Int; 3]> {
  var ring = List.filled_by(corners.size, i => i), ears = List<[Int; 3]>()
  var cuts = List.filled_by(ring.size, at => squared_cut(corners, ring, at))
  while ring.size > 2 {
    at = cuts.find_min_by(cut => (cut is none, cut else 0)) else panic("the ring has corners")
    if cuts[at] is none { panic("every simple polygon has an ear") }

    ears.push(around(ring, at))
    _ = ring.remove(at)
    _ = cuts.remove(at)
    for neighbor in [(at - 1).floor_mod(ring.size), at % ring.size] {
      cuts[neighbor] = squared_cut(corners, ring, neighbor)
    }
  }

  ears
}

fn around(ring: [Int], at: Int) -> [Int; 3] {
  [ring[(at - 1).floor_mod(ring.size)], ring[at], ring[(at + 1) % ring.size]]
}

// Returns the square of the length of the cut that would remove this corner, if it's an ear's tip.
fn squared_cut(corners: [Point], ring: [Int], at: Int) -> Int? {
  ear = around(ring, at)
  (a, b, c) = (corners[ear[0]], corners[ear[1]], corners[ear[2]])
  if orientation(a, b, c) <= 0 { return none }

  // This compares points and not positions, since the end of a cut is in the ring twice.
  if ring.any(
    other => triangle_has([a, b, c], corners[other]) and not [a, b, c].has(corners[other])
  ) {
    return none
  }

  (c.x - a.x).pow(2) + (c.y - a.y).pow(2)
}

// Whether the point is inside a counterclockwise triangle, or on its edge.
pub fn triangle_has(points: [Point; 3], p: Point) -> Bool {
  [a, b, c] = points
  orientation(c, a, p) >= 0 and orientation(a, b, p) >= 0 and orientation(b, c, p) >= 0
}

fn link_neighbors(ears: [[Int; 3]]) -> List<Triangle> {
  var owners = Map<(Int, Int), Int>()
  for triangle, ear in ears {
    for side in 0..3 { owners[(ear[side], ear[(side + 1) % 3])] = triangle }
  }

  ears.map(ear => {
    [a, b, c] = ear
    Triangle {
      corners: ear,
      neighbors: [owners.get((b, a)), owners.get((c, b)), owners.get((a, c))],
    }
  })
}

// Puts the ears back, last first. Each tip takes the color that its two neighbors don't have.
fn color_corners(ears: [[Int; 3]], corner_count: Size) -> List<Color> {
  var colors = List.filled(corner_count, Color.red)
  last = ears.last() else panic("a room has a triangle")
  colors[last[2]] = :blue
  for _, ear in reverse ears {
    taken = [colors[ear[0]], colors[ear[2]]]
    colors[ear[1]] = Color.all.first_where(color => not taken.has(color))
      else panic("two corners can't take three colors")
  }

  colors
}
