import ./model { Probe }
import ./plane { Point }
import ./samples { Layout, box_of, hall, outline_of, room_of }

test "a map shows the view, the unseen floor, the spot and the other post" {
  room = room_of([
    (0, 0),
    (1200, 0),
    (1200, 300),
    (1000, 300),
    (1000, 100),
    (200, 100),
    (200, 300),
    (0, 300),
  ])
  expect sketch(Plan(room), 0).lines() == [
    "  +-----------+                                              +-----------+",
    "  |###########|                                              |           |",
    "  |#######X###|                                              |           |",
    "  |###########|                                              |           |",
    "  |###########|                                              |           |",
    "  |###########|                                              |           |",
    "  |...........+----------------------------------------------+...........|",
    "  |......................................................................|",
    "  |......................................................................|",
    "  +-----------@----------------------------------------------o-----------+",
  ]
}

test "a map fills a pillar, and marks one that's too thin or too small to fill" {
  room = room_of(
    [(0, 0), (1420, 0), (1420, 320), (0, 320)],
    [box_of(200, 80, 400, 240), box_of(600, 158, 1000, 162), box_of(1200, 200, 1201, 201)],
  )
  expect sketch(Plan(room), 0).lines() == [
    "  +----------------------------------------------------------------------+",
    "  |..........                                                            |",
    "  |#########+---------o                                                  |",
    "  |#########|%%%%%%%%%|                                       %..........|",
    "  |##X######|%%%%%%%%%|         +---------%---------+....................|",
    "  |#########|%%%%%%%%%|    ..............................................|",
    "  |#########+---------+..................................................o",
    "  |......................................................................|",
    "  +---------@------------------------------------------------------------+",
  ]
}

test "the legend explains % just if there are pillars" {
  expect legend(hall([box_of(1, 1, 2, 2)])).contains("\n% is a pillar")
  expect not legend(hall([])).contains("%")
}

test "a spot that's right beside its post still shows" {
  plan = Plan(room_of([(500, 600), (600, 700), (0, 0), (1500, 0), (250, 150), (1200, 1500)]))
  expect "{plan.posts[1].view.eye} {plan.posts[1].lone_spot}" == "(600, 700) (600, 719)"
  expect sketch(plan, 1).count("X") == 1
}

test "a room that's far longer than it's wide is one line or one column" {
  expect sketch(Plan(room_of([(0, 0), (10_000_000, 0), (0, 1)])), 0).lines().size == 1
  expect sketch(Plan(room_of([(0, 0), (1, 0), (0, 10_000_000)])), 0).lines().size == max_rows
}

test "every map fits a terminal, and shows its post and its spot" (layout: Layout) {
  plan = Plan(layout.room())
  for number in 0..plan.posts.size {
    map = sketch(plan, number)
    expect map.count("@") == 1 and map.count("X") == 1
    expect map.lines().size <= 24 and map.lines().all(line => line.size < 80)
  }
}

// Where a map's characters are in the room. A column is `size / parts` centimeters wide.
data Grid { left: Int, top: Int, size: Int, parts: Int }

fn Grid.new(room: Room) -> Grid {
  xs = room.outline.corners.map(corner => corner.x).sorted()
  ys = room.outline.corners.map(corner => corner.y).sorted()
  (left, top) = (xs[0], ys[ys.size - 1])
  (width, height) = (xs[xs.size - 1] - left, top - ys[0])
  (size, parts) = if width * 46 >= height * 71 { (width, 71) } else { (height, 46) }
  Grid { left, top, size, parts }
}

// Returns the middle of a character, moved by some millionths of a column.
fn Grid.probe(self, column: Int, row: Int, right: Int = 0, up: Int = 0) -> Probe {
  x = (@left * @parts + column * @size) * 1_000_000 + right * @size
  y = (@top * @parts - 2 * row * @size) * 1_000_000 + up * @size
  Probe { x, y, w: @parts * 1_000_000 }
}

// Returns the column and the row of a point, with their fractions.
fn Grid.position(self, p: Rough) -> Rough {
  scale = F64(@parts) / F64(@size)
  Rough { x: (p.x - F64(@left)) * scale, y: (F64(@top) - p.y) * scale / 2.0 }
}

fn Grid.is_nearest(self, column: Int, row: Int, p: Rough) -> Bool {
  Rough { x, y } = @position(p)
  max((x - F64(column)).abs(), (y - F64(row)).abs()) < 0.500001
}

// A wall is traced between its rounded ends, so it may be off by a character.
fn Grid.is_beside(self, column: Int, row: Int, wall: Segment) -> Bool {
  (from, to) = (@position(rough(wall.from)), @position(rough(wall.to)))
  model.distance_to_segment(Rough { x: F64(column), y: F64(row) }, from, to) < 1.5
}

fn Grid.is_on(self, column: Int, row: Int, pillar: Outline) -> Bool {
  model.encloses(pillar.corners, @probe(column, row))
    or pillar.walls().any(side => @is_beside(column, row, side))
}

fn floor_symbol(room: Room, eyes: [Point], eye: Point, target: Probe) -> u8 {
  if room.pillars.any(pillar => model.encloses(pillar.corners, target)) { return '%' }
  if not model.sees(room, eye, target) { return ' ' }
  if eyes.any(other => other != eye and model.sees(room, other, target)) { '.' } else { '#' }
}

test "by the model, each character of a map shows what's there" (layout: Layout) {
  room = layout.room()
  (plan, grid) = (Plan(room), Grid(room))
  eyes = plan.posts.map(post => post.view.eye)
  for number, post in plan.posts {
    eye = post.view.eye
    map = sketch(plan, number)
    lines = map.lines()
    for row in 0..max_rows {
      for column in 0..max_columns {
        symbol = lines.get(row)?.get(column + 2) else ' '
        match symbol {
          '@' => expect grid.is_nearest(column, row, rough(eye))

          // The spot gives way to the post, but only by one character.
          'X' => expect [(0, 0), (1, 0), (-1, 0), (0, 1), (0, -1)].any(((right, down)) => {
            grid.is_nearest(column + right, row + down, post.lone_spot.rough())
              and lines.get(row + down)?.get(column + right + 2) is some('X' | '@')
          })
          'o' => expect eyes.any(
            other => other != eye and grid.is_nearest(column, row, rough(other))
          )
          '+' => expect room.corners().any(corner => grid.is_nearest(column, row, rough(corner)))
          '-' | '|' | '/' | '\\' =>
            expect room.walls().any(wall => grid.is_beside(column, row, wall))
          '%' => expect room.pillars.any(pillar => grid.is_on(column, row, pillar))

          // A middle that's exactly on the edge of a shadow may show either side of it.
          else => expect [(0, 0), (1, 1), (1, -1), (-1, 1), (-1, -1)].any(((right, up)) => {
            symbol == floor_symbol(room, eyes, eye, grid.probe(column, row, right, up))
          })
        }
      }
    }
  }
}

test "every pillar shows a %, unless posts and the spot cover it" (layout: Layout) {
  room = layout.room()
  (plan, grid) = (Plan(room), Grid(room))
  for number in 0..plan.posts.size {
    var shown = List<(Int, Int)>(), covered = List<(Int, Int)>()
    for row, line in sketch(plan, number).lines() {
      for at, symbol in line.bytes {
        if symbol == '%' { shown.push((at - 2, row)) }
        if symbol is '@' | 'o' | 'X' { covered.push((at - 2, row)) }
      }
    }

    for pillar in room.pillars {
      expect shown.any(((column, row)) => grid.is_on(column, row, pillar))
        or pillar.corners.all(corner => {
          covered.any(((column, row)) => grid.is_nearest(column, row, rough(corner)))
        })
    }
  }
}
