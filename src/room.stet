// A room, and how its outline is read.
import ./meaning { outline_walls }
import ./outline { BadOutline, Outline }
import ./plane { Coordinate, Point, Segment, max_coordinate }

pub type Room { pub readonly outline: Outline }

pub fn Room.new(take outline: Outline) -> Room { Room { outline } }

pub spec fn walls_in(room: Room) -> [Segment] { outline_walls(room.outline.corners) }

// The floor is on the left of every wall.
pub fn Room.walls(self) -> List<Segment> {
  claim result == walls_in(self)

  @outline.walls()
}

// Returns the corner at which each wall starts.
pub fn Room.corners(self) -> List<Point> { @walls().map(wall => wall.from) }

// Returns the floor's area in square centimeters.
pub fn Room.area(self) -> F64 { @outline.area() }

pub type BadLayout = not_a_corner(line: Int) | too_far(line: Int) | bad_room(BadOutline)

pub BadLayout is Shown {
  fn text(self) -> Text {
    match self {
      :not_a_corner(line) => "line {line}: expected x and y in whole centimeters, such as 250 400"
      :too_far(line) => "line {line}: a corner can't be beyond {max_coordinate.with_commas()} cm"
      :bad_room(fault) => fault.message("a room")
    }
  }
}

// Reads one corner from each line, as in `250 400` or `250, 400`. A `#` starts a comment.
pub fn parse(text: Str) -> Room {
  var corners = List<Point>()
  for index, line in text.trim_prefix("\u{feff}").lines() {
    (content, _) = line.cut('#')
    if not content.is_blank() { corners.push(parse_corner(content, index + 1)) }
  }

  Room(Outline(corners) catch e { fail BadLayout.bad_room(e) })
}

fn parse_corner(content: Str, line: Int) -> Point {
  fields = if content.has(',') { content.split(',').list() } else { content.words().list() }
  [x, y] = fields else fail BadLayout.not_a_corner(line)
  Point { x: parse_coordinate(x.trim(), line), y: parse_coordinate(y.trim(), line) }
}

fn parse_coordinate(field: Str, line: Int) -> Coordinate {
  digits = field.strip_prefix("-") else field.trim_prefix("+")
  if digits.is_empty() or not digits.bytes.all(byte => byte.is_digit()) {
    fail BadLayout.not_a_corner(line)
  }

  number = field.to_int() else fail BadLayout.too_far(line)
  Coordinate.of(number) else fail BadLayout.too_far(line)
}
