// Rooms for the tests.
import random
import ./outline { Outline }
import ./plane { Point, max_coordinate, point }
import ./room { Room }

pub fn outline_of(corners: [(Int, Int)]) -> Outline {
  Outline(corners.map(((x, y)) => point(x, y))) catch e { panic("{e.message("a sample")}") }
}

pub fn room_of(corners: [(Int, Int)], pillars: [Outline] = []) -> Room {
  Room(outline_of(corners), pillars) catch e { panic("pillar {e.pillar} doesn't fit") }
}

pub fn box_of(x: Int, y: Int, to_x: Int, to_y: Int) -> Outline {
  outline_of([(x, y), (to_x, y), (to_x, to_y), (x, to_y)])
}

// A plain hall, 6 m by 4 m.
pub fn hall(pillars: [Outline]) -> Room {
  room_of([(0, 0), (600, 0), (600, 400), (0, 400)], pillars)
}

pub const hall_text = "0 0\n600 0\n600 400\n0 400\n"

// An uneven T, which one post sees all of. A desk at (-60, 111) would cost extra volunteers.
pub const tee_text = "-432 -358\n1323 -358\n1323 0\n381 0\n381 1034\n0 1034\n0 179\n-432 179\n"

pub fn ell() -> Room {
  room_of([(0, 0), (600, 0), (600, 200), (200, 200), (200, 500), (0, 500)])
}

// Chvátal's comb, which needs a post for each tooth.
pub fn comb(teeth: Int) -> Room {
  var corners: List<(Int, Int)> = [(0, 0), (teeth * 300 - 200, 0)]
  for tooth in reverse 0..teeth {
    if tooth < teeth - 1 { corners.push((tooth * 300 + 100, 50)) }
    corners.push((tooth * 300 + 50, 600))
    if tooth > 0 { corners.push((tooth * 300, 50)) }
  }

  room_of(corners)
}

// From the three tips one sees every wall, but not the middle of the floor.
pub fn pinwheel() -> Room {
  room_of([(0, 180), (800, 300), (1104, 10), (600, 650), (696, 1060), (400, 300)])
}

// A hall with a row of bays on each side. A long one has far fewer markers than posts.
pub fn arcade(bays: Int) -> Room {
  var south = List<(Int, Int)>()
  for x in 0..bays * 400 by 400 {
    south.extend([(x, 0), (x, -300), (x + 300, -300), (x + 300, 0)])
  }

  room_of(south + south.reversed().map(((x, y)) => (x, 2000 - y)))
}

pub type BayCount = Int where 2 <= it <= 20
pub type Degrees = Int where 0 <= it < 360

// A recipe for a hall that's 10 m deep, with bays along one side and one at each end of it. They're
// 1 m wide, 3 m deep and 1 m apart.
pub data BayHall { bays: BayCount, turn: Degrees, is_mirrored: Bool, first_corner: u8 }

pub fn BayHall.room(self) -> Room {
  var corners: List<(Int, Int)> = [(0, 0), (@bays * 200 - 100, 0)]
  for bay in reverse 0..@bays {
    if bay < @bays - 1 { corners.push((bay * 200 + 100, 1000)) }
    corners.extend([(bay * 200 + 100, 1300), (bay * 200, 1300)])
    if bay > 0 { corners.push((bay * 200, 1000)) }
  }

  (sine, cosine) = (F64(@turn).to_radians().sin(), F64(@turn).to_radians().cos())
  first = Int(@first_corner) % corners.size
  room_of((corners[first..] + corners[..first]).map(corner => {
    (x, y) = (F64(if @is_mirrored { -corner.0 } else { corner.0 }), F64(corner.1))
    (whole(x * cosine - y * sine), whole(x * sine + y * cosine))
  }))
}

pub fn hall_with_bays(bays: BayCount, turn: Degrees = 0) -> Room {
  BayHall { bays, turn, is_mirrored: false, first_corner: 0 }.room()
}

fn whole(cm: F64) -> Int {
  cm.round().to_int() else panic("a sample is within the limits")
}

pub type Shape =
  | cramped  // on a tiny grid, so that many corners line up
  | jagged
  | vast    // out to the limits of the coordinates
  | square  // all right angles, with many walls in line
  | wide    // so long and thin that its map is one line
  | tall    // or one column

pub type CornerCount = Int where 3 <= it <= 24

// A recipe for a random room.
pub data Sample { shape: Shape, corners: CornerCount, seed: u32 }

pub fn Sample.room(self) -> Room { room_of(@outline().corners.map(p => (p.x, p.y))) }

pub fn Sample.outline(self) -> Outline {
  var rng = random.new(@seed)
  match @shape {
    :cramped => dented_room(edit rng, 4, @corners)
    :jagged => dented_room(edit rng, 1000, @corners)
    :vast => dented_room(edit rng, max_coordinate, @corners)
    :square => tiled_room(edit rng, @corners)
    :wide => stretched(dented_room(edit rng, 10, @corners), 1000, 1)
    :tall => stretched(dented_room(edit rng, 10, @corners), 1, 1000)
  }
}

fn stretched(gallery: Outline, across: Int, up: Int) -> Outline {
  outline_of(gallery.corners.map(p => (p.x * across, p.y * up)))
}

// Starts with a triangle, and pulls walls out to random points wherever that leaves a room.
fn dented_room(edit rng: random.Rng, reach: Int, corner_count: Int) -> Outline {
  var gallery = outline_of([(-reach, -reach), (reach, -reach), (0, reach)])
  for _ in 0..corner_count * 5 {
    if gallery.corners.size == corner_count { break }
    var corners = copy gallery.corners
    corner = point(rng.below(2 * reach + 1) - reach, rng.below(2 * reach + 1) - reach)
    corners.insert(rng.below(corners.size), corner)
    gallery = Outline(corners) catch _ { continue }
  }

  gallery
}

// Starts with one tile, and adds a tile behind a random wall wherever that leaves a room.
fn tiled_room(edit rng: random.Rng, tile_count: Int) -> Outline {
  var gallery = outline_of([(0, 0), (10, 0), (10, 10), (0, 10)])
  for _ in 1..tile_count {
    at = rng.below(gallery.corners.size)
    wall = gallery.walls()[at]
    (dx, dy) = (wall.to.y - wall.from.y, wall.from.x - wall.to.x)
    tile = [wall.from, wall.to].map(p => point(p.x + dx, p.y + dy))
    corners: List<Point> = gallery.corners[..at + 1] + tile + gallery.corners[at + 1..]
    gallery = Outline(corners) catch _ { continue }
  }

  gallery
}

pub type PillarCount = Int where 0 <= it <= 5

// A recipe for a random room with up to this many pillars.
pub data Layout { sample: Sample, pillars: PillarCount }

pub fn Layout.room(self) -> Room {
  var room = @sample.room(), rng = random.new(@sample.seed)
  if @pillars == 0 { return room }

  // A tiny grid needs more points to have space for pillars, and many of those still line up.
  if @sample.shape is :cramped {
    room = room_of(room.outline.corners.map(p => (p.x * 3, p.y * 3)))
  }

  for _ in 0..@pillars * 100 {
    if room.pillars.size == @pillars { break }
    pillar = Outline(random_pillar(edit rng, room.outline)) catch _ { continue }
    room = Room(room.outline, room.pillars + [pillar]) catch _ { continue }
  }

  room
}

// Returns the corners of a box or of an odd shape, of any size, somewhere about the room.
pub fn random_pillar(edit rng: random.Rng, room: Outline) -> List<Point> {
  (low, high) = room.bounds()
  shrink = rng.choice([1, 2, 4, 8, 100]) else panic("there are sizes")
  (width, depth) = ((high.x - low.x).ceil_div(shrink), (high.y - low.y).ceil_div(shrink))
  x = low.x + rng.below(high.x - low.x - width + 1)
  y = low.y + rng.below(high.y - low.y - depth + 1)
  var corners = List<Point>()
  for _ in 0..3 + rng.below(5) {
    corners.push(point(x + rng.below(width + 1), y + rng.below(depth + 1)))
  }

  if rng.below(4) > 0 { return corners }
  (a, b) = (corners[0], corners[1])
  [a, point(b.x, a.y), b, point(a.x, b.y)]
}

pub type Seat = in_corner | by_wall | anywhere

// A recipe for a random room with a desk.
pub data Shop { layout: Layout, seat: Seat }

pub fn Shop.room(self) -> Room {
  room = @layout.room()
  (low, high) = room.outline.bounds()
  var rng = random.new(@layout.sample.seed)
  loop {
    wall = rng.choice(room.walls()) else panic("a room has walls")
    desk = match @seat {
      :in_corner => wall.from
      :by_wall => point(
        (wall.from.x + wall.to.x + rng.below(2)).floor_div(2),
        (wall.from.y + wall.to.y + rng.below(2)).floor_div(2),
      )
      :anywhere =>
        point(low.x + rng.below(high.x - low.x + 1), low.y + rng.below(high.y - low.y + 1))
    }

    return room.with_desk(desk) catch _ { continue }
  }
}
