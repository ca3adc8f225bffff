// Reads a layout's text into a room, or says which line is at fault and why.
import ./outline { BadOutline, Outline }
import ./plane { Coordinate, Point, max_coordinate, point }
import ./room { BadPillar, Misfit, Room }

// A kind of line that has coordinates, and how a refusal speaks of it.
pub table LineKind | subject: Str | expected: Str {
  corner           | "a corner"   | "x and y in whole centimeters, such as 250 400"
  box              | "a corner"   | "two opposite corners in whole centimeters, such as box 280 180 320 220"
  desk             | "the desk"   | "the desk's x and y in whole centimeters, such as desk 250 400"
}

pub type BadLayout =
  | malformed(line: Int, kind: LineKind)
  | too_far(line: Int, kind: LineKind)
  | more_after_pillar(line: Int)
  | corner_after_box(line: Int)
  | bad_room(BadOutline)
  | bad_pillar(line: Int, fault: BadOutline)
  | flat_box(line: Int)
  | misplaced(BadPillar, starts: List<Int>)  // with the line that starts each pillar
  | more_after_desk(line: Int, desk_line: Int)
  | desk_outside_room(line: Int)
  | desk_inside_pillar(line: Int, pillar_line: Int)

pub BadLayout is Shown {
  fn text(self) -> Text {
    match self {
      :malformed(line, kind) => "line {line}: expected {kind.expected}"
      :too_far(line, kind) =>
        "line {line}: {kind.subject} can't be beyond {max_coordinate.with_commas()} cm"
      :more_after_pillar(line) => "line {line}: a pillar's corners go on the lines below it"
      :corner_after_box(line) =>
        "line {line}: a box is complete, so only pillar, box or desk can follow it"
      :bad_room(fault) => fault.message("a room")
      :bad_pillar(line, fault) => "line {line}: {fault.message("a pillar")}"
      :flat_box(line) => "line {line}: a box needs both width and depth"
      :misplaced(bad, starts) =>
        "line {starts[bad.pillar]}: this pillar {misfit_text(bad.misfit, starts)}"
      :more_after_desk(line, desk_line) =>
        "line {line}: no corner, pillar or second desk can follow the desk at line {desk_line}"
      :desk_outside_room(line) => "line {line}: the desk is outside the room"
      :desk_inside_pillar(line, pillar_line) =>
        "line {line}: the desk is inside the pillar at line {pillar_line}"
    }
  }
}

fn misfit_text(misfit: Misfit, starts: [Int]) -> Text {
  advice = "so draw the two as one shape"
  match misfit {
    :touches_wall(wall) => "touches or crosses the wall from {wall.from} to {wall.to}, {advice}"
    :outside_room => "is outside the room"
    :around_room => "is around the room, whose corners have to come first"
    :touches_pillar(other) => "touches or crosses the one at line {starts[other]}, {advice}"
    :inside_pillar(other) => "is inside the one at line {starts[other]}"
    :around_pillar(other) => "is around the one at line {starts[other]}"
  }
}

// A pillar as it's written, with the line that starts it.
data Draft { line: Int, is_box: Bool, corners: List<Point> }

// Reads the room's corners, one from each line as in `250 400` or `250, 400`, and then its pillars.
// Each of those is a line `pillar` and its corners, or a line `box X1 Y1 X2 Y2`. The last line may
// be `desk X Y`.
pub fn parse(text: Str) -> Room {
  (room_lines, pillar_lines, desk_lines) = split_layout(text)
  (corners, drafts) = (parse_corners(room_lines), parse_pillars(pillar_lines))
  written_desk = parse_desk(desk_lines)
  outline = Outline(corners) catch e { fail BadLayout.bad_room(e) }
  pillars = drafts.map(draft => draft.outline())
  starts = drafts.map(draft => draft.line)
  room = Room(outline, pillars) catch e { fail BadLayout.misplaced(e, starts) }
  (desk, line) = written_desk else return room
  room.with_desk(desk) catch e {
    fail match e {
      :outside_room => BadLayout.desk_outside_room(line)
      :inside_pillar(pillar) => BadLayout.desk_inside_pillar(line, starts[pillar])
    }
  }
}

data Line { number: Int, content: Str }

// Returns the room's lines, the pillars', and those from the desk on. A `#` starts a comment.
fn split_layout(text: Str) -> (List<Line>, List<Line>, List<Line>) {
  var lines = List<Line>()
  for index, line in text.trim_prefix("\u{feff}").lines() {
    (content, _) = line.cut('#')
    if not content.is_blank() { lines.push(Line { number: index + 1, content }) }
  }

  desk = lines.find_where(line => line.content.words().first() is some("desk"))
  desk_lines = lines.split_off(desk else lines.size)
  first_pillar = lines.find_where(line => line.content.words().first() is some("pillar" | "box"))
  pillar_lines = lines.split_off(first_pillar else lines.size)
  (lines, pillar_lines, desk_lines)
}

fn parse_corners(lines: [Line]) -> List<Point> {
  lines.map(line => parse_corner(line.content, line.number))
}

// The first line has to start a pillar.
fn parse_pillars(lines: [Line]) -> List<Draft> {
  var drafts = List<Draft>()
  for Line { number, content } in lines {
    words = content.words().list()
    match words {
      ["pillar"] => drafts.push(Draft { line: number, is_box: false, corners: [] })
      ["pillar", ..] => fail BadLayout.more_after_pillar(number)
      ["box", ..] =>
        drafts.push(Draft { line: number, is_box: true, corners: parse_box(words[1..], number) })
      else => {
        edit draft = drafts[drafts.size - 1]
        if draft.is_box { fail BadLayout.corner_after_box(number) }
        draft.corners.push(parse_corner(content, number))
      }
    }
  }

  drafts
}

fn Draft.outline(self) -> Outline {
  Outline(@corners) catch e {
    fail if @is_box { BadLayout.flat_box(@line) } else { BadLayout.bad_pillar(@line, e) }
  }
}

fn parse_box(fields: [Str], line: Int) -> List<Point> {
  numbers = fields.map(field => parse_coordinate(field, line, :box))
  [x, y, to_x, to_y] = numbers else fail BadLayout.malformed(line, :box)
  [point(x, y), point(to_x, y), point(to_x, to_y), point(x, to_y)]
}

// Returns the desk and its line's number. If there are lines, the first has to start with `desk`.
fn parse_desk(lines: [Line]) -> (Point, Int)? {
  Line { number, content } = try lines.first()
  numbers = content.words().list()[1..].map(field => parse_coordinate(field, number, :desk))
  [x, y] = numbers else fail BadLayout.malformed(number, :desk)
  if lines.get(1) is some(next) { fail BadLayout.more_after_desk(next.number, number) }
  (point(x, y), number)
}

fn parse_corner(content: Str, line: Int) -> Point {
  fields = if content.has(',') { content.split(',').list() } else { content.words().list() }
  [x, y] = fields else fail BadLayout.malformed(line, :corner)
  point(parse_coordinate(x.trim(), line, :corner), parse_coordinate(y.trim(), line, :corner))
}

fn parse_coordinate(field: Str, line: Int, kind: LineKind) -> Coordinate {
  digits = field.strip_prefix("-") else field.trim_prefix("+")
  if digits.is_empty() or not digits.bytes.all(byte => byte.is_digit()) {
    fail BadLayout.malformed(line, kind)
  }

  number = field.to_int() else fail BadLayout.too_far(line, kind)
  Coordinate.of(number) else fail BadLayout.too_far(line, kind)
}
