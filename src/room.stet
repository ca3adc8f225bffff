// A room, and how its outline is read.
import ./meaning { outline_walls, pillar_walls, stand_apart, stands_in }
import ./outline { BadOutline, Outline }
import ./plane { Coordinate, Point, Segment, max_coordinate }

// The floor is what's inside the outline and outside all of the pillars.
pub type Room { pub readonly outline: Outline, pub readonly pillars: List<Outline> }
  claim is_layout(@outline, @pillars)

pub spec fn is_layout(outline: Outline, pillars: [Outline]) -> Bool {
  every i in 0..pillars.size {
    stands_in(pillars[i].corners, outline.corners)
      and every j in 0..i { stand_apart(pillars[i].corners, pillars[j].corners) }
  }
}

// Why a pillar can't stand where it does. Another pillar is given by its position in the list.
pub type Misfit =
  | touches_wall(side: Segment, wall: Segment)
  | outside_room
  | around_room
  | touches_pillar(other: Int)
  | inside_pillar(other: Int)
  | around_pillar(other: Int)

pub data BadPillar { pillar: Int, misfit: Misfit }

pub fn Room.new(take outline: Outline, take pillars: List<Outline> = []) -> Room {
  // Every layout is accepted, and nothing else is.
  claim succeeds == is_layout(old outline, old pillars)
  claim if succeeds {
    result.outline == old outline and result.pillars == old pillars
  }

  for i, pillar in pillars {
    if misfit_in(outline, pillar) is some(misfit) { fail BadPillar { pillar: i, misfit } }
    for j in 0..i {
      if misfit_beside(pillars, j, pillar) is some(misfit) { fail BadPillar { pillar: i, misfit } }
    }
  }

  Room { outline, pillars }
}

fn misfit_in(outline: Outline, pillar: Outline) -> Misfit? {
  claim (result is none) == stands_in(pillar.corners, outline.corners)

  if pillar.contact_with(outline) is some((side, wall)) { return :touches_wall(side, wall) }
  if pillar.corners.all(corner => outline.encloses(corner)) { return none }
  if pillar.encloses(outline.corners[0]) { :around_room } else { :outside_room }
}

fn misfit_beside(pillars: [Outline], other: Int, pillar: Outline) -> Misfit? {
  require 0 <= other < pillars.size
  claim (result is none) == stand_apart(pillar.corners, pillars[other].corners)

  if pillar.contact_with(pillars[other]) is not none { return :touches_pillar(other) }
  if pillar.corners.any(corner => pillars[other].encloses(corner)) { return :inside_pillar(other) }
  if pillars[other].corners.any(corner => pillar.encloses(corner)) { return :around_pillar(other) }
  none
}

pub spec fn walls_in(room: Room) -> [Segment] {
  outline_walls(room.outline.corners) + room.pillars.flat_map(each => pillar_walls(each.corners))
}

// Returns the outline's walls, and then each pillar's sides. The floor is on the left of them all.
pub fn Room.walls(self) -> List<Segment> {
  claim result == walls_in(self)

  @outline.walls() + @pillars.flat_map(pillar => pillar.outward_walls())
}

// Returns each wall with the one that starts where it ends.
pub fn Room.bends(self) -> List<(Segment, Segment)> {
  walls = @walls()
  by_start = Map.of(walls, wall => (wall.from, wall))
  walls.map(wall => (wall, by_start.get(wall.to) else panic("every outline is closed")))
}

// Returns the corner at which each wall starts.
pub fn Room.corners(self) -> List<Point> { @walls().map(wall => wall.from) }

// Returns the floor's area in square centimeters.
pub fn Room.area(self) -> F64 {
  var area = @outline.area()
  for pillar in @pillars { area -= pillar.area() }
  area
}

pub type BadLayout = not_a_corner(line: Int) | too_far(line: Int) | bad_room(BadOutline)

pub BadLayout is Shown {
  fn text(self) -> Text {
    match self {
      :not_a_corner(line) => "line {line}: expected x and y in whole centimeters, such as 250 400"
      :too_far(line) => "line {line}: a corner can't be beyond {max_coordinate.with_commas()} cm"
      :bad_room(fault) => fault.message("a room")
    }
  }
}

// Reads one corner from each line, as in `250 400` or `250, 400`. A `#` starts a comment.
pub fn parse(text: Str) -> Room {
  var corners = List<Point>()
  for index, line in text.trim_prefix("\u{feff}").lines() {
    (content, _) = line.cut('#')
    if not content.is_blank() { corners.push(parse_corner(content, index + 1)) }
  }

  outline = Outline(corners) catch e { fail BadLayout.bad_room(e) }
  Room { outline, pillars: [] }
}

fn parse_corner(content: Str, line: Int) -> Point {
  fields = if content.has(',') { content.split(',').list() } else { content.words().list() }
  [x, y] = fields else fail BadLayout.not_a_corner(line)
  Point { x: parse_coordinate(x.trim(), line), y: parse_coordinate(y.trim(), line) }
}

fn parse_coordinate(field: Str, line: Int) -> Coordinate {
  digits = field.strip_prefix("-") else field.trim_prefix("+")
  if digits.is_empty() or not digits.bytes.all(byte => byte.is_digit()) {
    fail BadLayout.not_a_corner(line)
  }

  number = field.to_int() else fail BadLayout.too_far(line)
  Coordinate.of(number) else fail BadLayout.too_far(line)
}
