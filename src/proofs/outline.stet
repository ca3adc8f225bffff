part of outline

proof fn backward_keeps_apart(a: Segment, b: Segment) {
  require keep_apart(a, b)
  claim keep_apart(backward(a), backward(b))
}

proof fn turning_keeps_an_outline(corners: [Point]) {
  require is_outline(corners)
  claim is_outline(turned_round(corners))

  spec (turned, last) = (turned_round(corners), corners.size - 1)
  spec (walls, turned_walls) = (outline_walls(corners), outline_walls(turned))
  prove every i in 0..corners.size { turned_walls[i] == backward(walls[last - i]) }
  prove every i in 0..corners.size {
    every j in 0..corners.size {
      if i != j { keep_apart(turned_walls[i], turned_walls[j]) }
    }
  } by {
    backward_keeps_apart(walls[last - i], walls[last - j])
  }
}
