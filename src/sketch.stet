// Rough maps for the terminal. Each character shows what's at its middle.
import ./cells { Cell, Rough, rough }
import ./plan { Plan }
import ./plane { Segment }
import ./room { Room }

const max_columns = 72
const max_rows = 24

pub const legend = """
  In the maps, @ is the post and o is another. It sees . and #, and # goes unseen during its break.
  X is the spot that's named, which shows even if the unseen floor is too thin to draw.
  """

// Returns one post's map, as indented lines.
pub fn sketch(plan: Plan, number: Int) -> Text {
  post = plan.posts[number]
  var canvas = Canvas(plan.mesh.room)
  for sector in post.view.fan { canvas.fill(sector, '.') }
  for cell in post.duty { canvas.fill(cell, '#') }
  for wall in plan.mesh.room.walls() { canvas.trace_wall(wall) }
  for corner in plan.mesh.corners { canvas.mark(rough(corner), '+') }
  for other in plan.posts { canvas.mark(rough(other.view.eye), 'o') }
  canvas.mark(rough(post.view.eye), '@')
  canvas.mark_spot(post.lone_spot.rough())
  canvas.rows.map(row => "  {row.utf8_lossy()}".trim_end() + "\n").join("")
}

// A character is about twice as tall as it's wide.
type Canvas { left: F64, top: F64, column_width: F64, rows: List<List<u8>> }

fn Canvas.new(room: Room) -> Canvas {
  (low, high) = room.outline.bounds()
  (width, height) = (F64(high.x - low.x), F64(high.y - low.y))
  column_width = max(width / F64(max_columns - 1), height / F64(max_rows - 1) / 2.0)
  var canvas = Canvas { left: F64(low.x), top: F64(high.y), column_width, rows: [] }
  (last_column, last_row) = canvas.locate(Rough { x: F64(high.x), y: F64(low.y) })
  canvas.rows = List.filled(last_row + 1, List.filled(last_column + 1, u8(' ')))
  canvas
}

// Returns the column and the row of the nearest character.
fn Canvas.locate(self, p: Rough) -> (Int, Int) {
  column = ((p.x - @left) / @column_width).round().to_int() else panic("a room has some width")
  row = ((@top - p.y) / @column_width / 2.0).round().to_int() else panic("a room has some width")
  (column, row)
}

// A rough point on the edge of the room may round to just outside it, so it's clamped.
fn Canvas.mark(edit self, p: Rough, symbol: u8) {
  (column, row) = @locate(p)
  edit line = @rows[row.clamp(0, @rows.size - 1)]
  line[column.clamp(0, line.size - 1)] = symbol
}

// Puts an X on the nearest character that isn't the post's, so that both always show.
fn Canvas.mark_spot(edit self, spot: Rough) {
  var free = List<(Int, Int)>()
  for row, line in @rows {
    for column, symbol in line {
      if symbol != '@' { free.push((column, row)) }
    }
  }

  nearest = free.min_by(((x, y)) => (@middle(x, y).x - spot.x).hypot(@middle(x, y).y - spot.y))
  (column, row) = nearest else panic("a map has more than one character")
  @rows[row][column] = 'X'
}

fn Canvas.middle(self, column: Int, row: Int) -> Rough {
  Rough { x: @left + F64(column) * @column_width, y: @top - F64(row) * 2.0 * @column_width }
}

fn Canvas.fill(edit self, cell: Cell, symbol: u8) {
  for row in 0..@rows.size {
    for column in 0..@rows[row].size {
      Rough { x, y } = @middle(column, row)
      if cell.edges.all(h => F64(h.a) * x + F64(h.b) * y + F64(h.c) >= 0.0) {
        @rows[row][column] = symbol
      }
    }
  }
}

fn Canvas.trace_wall(edit self, wall: Segment) {
  (from_column, from_row) = @locate(rough(wall.from))
  (to_column, to_row) = @locate(rough(wall.to))
  (across, down) = (to_column - from_column, to_row - from_row)
  steps = max(across.abs(), down.abs())
  for step in 1..steps {
    column = from_column + (2 * across * step + steps).floor_div(2 * steps)
    row = from_row + (2 * down * step + steps).floor_div(2 * steps)
    @rows[row][column] = wall_symbol(across, down)
  }
}

fn wall_symbol(across: Int, down: Int) -> u8 {
  if across.abs() > 2 * down.abs() { return '-' }
  if down.abs() > 2 * across.abs() { return '|' }
  if across * down > 0 { '\\' } else { '/' }
}
