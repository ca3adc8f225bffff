// Rough maps for the terminal. Each character shows what's at its middle.
import ./cells { Cell, Rough, rough }
import ./mesh { triangles_inside }
import ./outline { Outline }
import ./plan { Plan }
import ./plane { Segment }
import ./room { Room }

const max_columns = 72
const max_rows = 24

const symbols = """
  In the maps, @ is the post and o is another. It sees . and #, and # goes unseen during its break.
  X is the spot that's named, which shows even if the unseen floor is too thin to draw.
  """

pub fn legend(room: Room) -> Text {
  if room.pillars.is_empty() { return symbols }
  "{symbols}\n% is a pillar or a display wall, which shows even if it's too small to draw."
}

// Returns one post's map, as indented lines.
pub fn sketch(plan: Plan, number: Int) -> Text {
  post = plan.posts[number]
  var canvas = Canvas(plan.mesh.room)
  for sector in post.view.fan { canvas.fill(sector, '.') }
  for cell in post.duty { canvas.fill(cell, '#') }
  insides = plan.mesh.room.pillars.map(pillar => canvas.characters_inside(pillar))
  for inside in insides { canvas.write(inside, '%') }
  for wall in plan.mesh.room.walls() { canvas.trace_wall(wall) }
  for corner in plan.mesh.corners { canvas.mark(rough(corner), '+') }
  for other in plan.posts { canvas.mark(rough(other.view.eye), 'o') }
  canvas.mark(rough(post.view.eye), '@')
  canvas.mark_spot(post.lone_spot.rough())
  for i, pillar in plan.mesh.room.pillars {
    if not insides[i].any(((column, row)) => canvas.rows[row][column] == '%') {
      canvas.mark_pillar(pillar)
    }
  }

  canvas.rows.map(row => "  {row.utf8_lossy()}".trim_end() + "\n").join("")
}

// A character is about twice as tall as it's wide.
type Canvas { left: F64, top: F64, column_width: F64, rows: List<List<u8>> }

fn Canvas.new(room: Room) -> Canvas {
  (low, high) = room.outline.bounds()
  (width, height) = (F64(high.x - low.x), F64(high.y - low.y))
  column_width = max(width / F64(max_columns - 1), height / F64(max_rows - 1) / 2.0)
  var canvas = Canvas { left: F64(low.x), top: F64(high.y), column_width, rows: [] }
  (last_column, last_row) = canvas.locate(Rough { x: F64(high.x), y: F64(low.y) })
  canvas.rows = List.filled(last_row + 1, List.filled(last_column + 1, u8(' ')))
  canvas
}

// Returns the column and the row of the nearest character.
fn Canvas.locate(self, p: Rough) -> (Int, Int) {
  column = ((p.x - @left) / @column_width).round().to_int() else panic("a room has some width")
  row = ((@top - p.y) / @column_width / 2.0).round().to_int() else panic("a room has some width")
  (column, row)
}

// A rough point on the edge of the room may round to just outside it, so it's clamped.
fn Canvas.mark(edit self, p: Rough, symbol: u8) {
  (column, row) = @locate(p)
  edit line = @rows[row.clamp(0, @rows.size - 1)]
  line[column.clamp(0, line.size - 1)] = symbol
}

// Puts an X on the nearest character that isn't the post's, so that both always show.
fn Canvas.mark_spot(edit self, spot: Rough) {
  var free = List<(Int, Int)>()
  for row, line in @rows {
    for column, symbol in line {
      if symbol != '@' { free.push((column, row)) }
    }
  }

  (column, row) = @nearest(free, spot) else panic("a map has more than one character")
  @rows[row][column] = 'X'
}

// Puts a % on the sides of a pillar that shows none, as near its middle as posts and the spot
// allow.
fn Canvas.mark_pillar(edit self, pillar: Outline) {
  sides = pillar.outward_walls().flat_map(side => @characters_along(side))
  free = sides.filter(((column, row)) => @rows[row][column] is not '@' | 'o' | 'X')
  (low, high) = pillar.bounds()
  middle = Rough { x: F64(low.x + high.x) / 2.0, y: F64(low.y + high.y) / 2.0 }
  if @nearest(free, middle) is some((column, row)) { @rows[row][column] = '%' }
}

fn Canvas.nearest(self, characters: [(Int, Int)], p: Rough) -> (Int, Int)? {
  characters.min_by(((x, y)) => (@middle(x, y).x - p.x).hypot(@middle(x, y).y - p.y))
}

fn Canvas.middle(self, column: Int, row: Int) -> Rough {
  Rough { x: @left + F64(column) * @column_width, y: @top - F64(row) * 2.0 * @column_width }
}

fn Canvas.write(edit self, characters: [(Int, Int)], symbol: u8) {
  for (column, row) in characters { @rows[row][column] = symbol }
}

fn Canvas.fill(edit self, cell: Cell, symbol: u8) { @write(@characters_in(cell), symbol) }

fn Canvas.characters_in(self, cell: Cell) -> List<(Int, Int)> {
  var characters = List<(Int, Int)>()
  for row in 0..@rows.size {
    for column in 0..@rows[row].size {
      Rough { x, y } = @middle(column, row)
      if cell.edges.all(h => F64(h.a) * x + F64(h.b) * y + F64(h.c) >= 0.0) {
        characters.push((column, row))
      }
    }
  }

  characters
}

fn Canvas.characters_inside(self, pillar: Outline) -> List<(Int, Int)> {
  triangles_inside(pillar).flat_map(points => @characters_in(cells.triangle(points)))
}

fn Canvas.trace_wall(edit self, wall: Segment) {
  (from, to) = (@locate(rough(wall.from)), @locate(rough(wall.to)))
  @write(@characters_along(wall)[1..], wall_symbol(to.0 - from.0, to.1 - from.1))
}

// Returns the character at the wall's start, and those between there and its end.
fn Canvas.characters_along(self, wall: Segment) -> List<(Int, Int)> {
  (from_column, from_row) = @locate(rough(wall.from))
  (to_column, to_row) = @locate(rough(wall.to))
  (across, down) = (to_column - from_column, to_row - from_row)
  steps = max(across.abs(), down.abs())
  var characters: List<(Int, Int)> = [(from_column, from_row)]
  for step in 1..steps {
    column = from_column + (2 * across * step + steps).floor_div(2 * steps)
    row = from_row + (2 * down * step + steps).floor_div(2 * steps)
    characters.push((column, row))
  }

  characters
}

fn wall_symbol(across: Int, down: Int) -> u8 {
  if across.abs() > 2 * down.abs() { return '-' }
  if down.abs() > 2 * across.abs() { return '|' }
  if across * down > 0 { '\\' } else { '/' }
}
