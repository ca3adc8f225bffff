// Rooms for the tests.
import random
import ./outline { Outline }
import ./plane { Point, max_coordinate, point }
import ./room { Room }

pub fn outline_of(corners: [(Int, Int)]) -> Outline {
  Outline(corners.map(((x, y)) => point(x, y))) catch e { panic("{e.message("a sample")}") }
}

pub fn room_of(corners: [(Int, Int)]) -> Room { Room(outline_of(corners)) }

pub fn ell() -> Room {
  room_of([(0, 0), (600, 0), (600, 200), (200, 200), (200, 500), (0, 500)])
}

// Chvátal's comb, which needs a post for each tooth.
pub fn comb(teeth: Int) -> Room {
  var corners: List<(Int, Int)> = [(0, 0), (teeth * 300 - 200, 0)]
  for tooth in reverse 0..teeth {
    if tooth < teeth - 1 { corners.push((tooth * 300 + 100, 50)) }
    corners.push((tooth * 300 + 50, 600))
    if tooth > 0 { corners.push((tooth * 300, 50)) }
  }

  room_of(corners)
}

// From the three tips one sees every wall, but not the middle of the floor.
pub fn pinwheel() -> Room {
  room_of([(0, 180), (800, 300), (1104, 10), (600, 650), (696, 1060), (400, 300)])
}

// A hall with a row of bays on each side. A long one has far fewer markers than posts.
pub fn arcade(bays: Int) -> Room {
  var south = List<(Int, Int)>()
  for x in 0..bays * 400 by 400 {
    south.extend([(x, 0), (x, -300), (x + 300, -300), (x + 300, 0)])
  }

  room_of(south + south.reversed().map(((x, y)) => (x, 2000 - y)))
}

pub type Shape =
  | cramped  // on a tiny grid, so that many corners line up
  | jagged
  | vast    // out to the limits of the coordinates
  | square  // all right angles, with many walls in line
  | wide    // so long and thin that its map is one line
  | tall    // or one column

pub type CornerCount = Int where 3 <= it <= 24

// A recipe for a random room.
pub data Sample { shape: Shape, corners: CornerCount, seed: u32 }

pub fn Sample.room(self) -> Room { Room(@outline()) }

pub fn Sample.outline(self) -> Outline {
  var rng = random.new(@seed)
  match @shape {
    :cramped => dented_room(edit rng, 4, @corners)
    :jagged => dented_room(edit rng, 1000, @corners)
    :vast => dented_room(edit rng, max_coordinate, @corners)
    :square => tiled_room(edit rng, @corners)
    :wide => stretched(dented_room(edit rng, 10, @corners), 1000, 1)
    :tall => stretched(dented_room(edit rng, 10, @corners), 1, 1000)
  }
}

fn stretched(gallery: Outline, across: Int, up: Int) -> Outline {
  outline_of(gallery.corners.map(p => (p.x * across, p.y * up)))
}

// Starts with a triangle, and pulls walls out to random points wherever that leaves a room.
fn dented_room(edit rng: random.Rng, reach: Int, corner_count: Int) -> Outline {
  var gallery = outline_of([(-reach, -reach), (reach, -reach), (0, reach)])
  for _ in 0..corner_count * 5 {
    if gallery.corners.size == corner_count { break }
    var corners = copy gallery.corners
    corner = point(rng.below(2 * reach + 1) - reach, rng.below(2 * reach + 1) - reach)
    corners.insert(rng.below(corners.size), corner)
    gallery = Outline(corners) catch _ { continue }
  }

  gallery
}

// Starts with one tile, and adds a tile behind a random wall wherever that leaves a room.
fn tiled_room(edit rng: random.Rng, tile_count: Int) -> Outline {
  var gallery = outline_of([(0, 0), (10, 0), (10, 10), (0, 10)])
  for _ in 1..tile_count {
    at = rng.below(gallery.corners.size)
    wall = gallery.walls()[at]
    (dx, dy) = (wall.to.y - wall.from.y, wall.from.x - wall.to.x)
    tile = [wall.from, wall.to].map(p => point(p.x + dx, p.y + dy))
    corners: List<Point> = gallery.corners[..at + 1] + tile + gallery.corners[at + 1..]
    gallery = Outline(corners) catch _ { continue }
  }

  gallery
}
