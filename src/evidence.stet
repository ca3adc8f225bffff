// Finds a spot that shows why a post is needed.
import ./audit
import ./cells { Cell, Spot }
import ./plane { Point, Segment }

// Returns a spot in the duty that's behind a wall for each of the other posts. It's a round number
// near the middle of a large piece if there is one, and otherwise an exact fraction.
pub fn lone_spot(walls: [Segment], others: [Point], duty: [Cell]) -> Spot {
  largest_first = duty.sorted_by(cell => -cell.area())
  for decimals in 0..=6 {
    for cell in largest_first {
      spot = rounded_middle(cell, 10.pow(decimals))
      if cell.surrounds(spot) and audit.is_unseen(walls, others, spot) { return spot }
    }
  }

  // A spot inside the duty only fails the audit if it's exactly in line with a post and a corner.
  // The spots below lie on a conic, which meets each such line twice at most.
  [a, b, c, ..] = largest_first[0].vertices() else panic("a cell has three vertices")
  var weight = 1
  loop {
    spot = Spot {
      x: a.x + (b.x + c.x * weight) * weight,
      y: a.y + (b.y + c.y * weight) * weight,
      w: a.w + (b.w + c.w * weight) * weight,
    }

    if audit.is_unseen(walls, others, spot) { return spot }
    if weight > 2 * others.size * walls.size { panic("a post's duty is in another's sight") }
    weight += 1
  }
}

// Returns a spot near the cell's middle, or none if it's too thin to hold that.
pub fn middle_spot(cell: Cell) -> Spot? {
  spot = rounded_middle(cell, 1_000_000)
  if cell.surrounds(spot) { spot } else { none }
}

fn rounded_middle(cell: Cell, steps_per_centimeter: Int) -> Spot {
  middle = cell.middle()
  scale = F64(steps_per_centimeter)
  x = (middle.x * scale).round().to_int() else panic("the cell is in the room")
  y = (middle.y * scale).round().to_int() else panic("the cell is in the room")
  Spot { x, y, w: steps_per_centimeter }
}
