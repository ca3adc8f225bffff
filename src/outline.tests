import ./model
import ./plane { point }
import ./samples { Sample }

type Small = Int where 0 <= it <= 4

// Expects the outline to be refused if the model says that it isn't a room, and otherwise to be
// kept as it is or turned round, with the floor on its left.
fn expect_agreement(outline: [Point]) {
  is_closed = outline.size > 1 and outline[0] == outline[outline.size - 1]
  corners = if is_closed { outline[..outline.size - 1] } else { outline }
  kept = Outline(outline) catch _ {
    expect not model.is_simple(corners)
    return
  }

  expect model.is_simple(corners)
  expect kept.corners == corners or kept.corners == corners[..1] + corners[1..].reversed()
  expect kept.area() > 0.0
}

test "any outline is refused, or else has some floor on its left" (outline: List<(Small, Small)>) {
  expect_agreement(outline.map(((x, y)) => point(x, y)))
}

test "every outline of up to 5 corners on a 3 by 3 grid is judged as the model judges it" {
  for count in 0..=5 {
    for digits in 0..9.pow(count) {
      squares = List.filled_by(count, i => digits / 9.pow(i) % 9)
      expect_agreement(squares.map(square => point(square % 3, square / 3)))
    }
  }
}

// An outline that's drawn at random is nearly always far from being a room, and these are close.
test "a room with one corner moved is judged as the model judges it" (sample: Sample, choice: u8) {
  var corners = sample.outline().corners
  moved = Int(choice) % corners.size
  for target in model.probes(sample.room()) {
    corners[moved] = target.whole_point()
    expect_agreement(corners)
    expect_agreement(corners.reversed())
  }
}
