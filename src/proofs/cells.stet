part of cells

// The three normals, weighted by the turns between the others, add up to nothing. So the weighted
// heights add up to the same number everywhere, and if that isn't positive, one height isn't.
proof fn no_place_in_all(f: HalfPlane, g: HalfPlane, h: HalfPlane, p: Place) {
  require peaks_at(f, g, h) and depth(f, g, h) <= 0
  claim not (holds(f, p) and holds(g, p) and holds(h, p))

  if holds(f, p) and holds(g, p) and holds(h, p) {
    spec (i, j, k) = (turn(g, h), turn(h, f), turn(f, g))

    // This is the identity that `depth` rests on.
    prove i * level(f, p) + j * level(g, p) + k * level(h, p) == depth(f, g, h) * p.w
    weighted_sum(i, j, k, level(f, p), level(g, p), level(h, p))
  }
}

// If that number is negative, one height is.
proof fn no_place_on_all(f: HalfPlane, g: HalfPlane, h: HalfPlane, p: Place) {
  require peaks_at(f, g, h) and depth(f, g, h) < 0
  claim if p.w > 0 and level(f, p) >= 0 and level(g, p) >= 0 { level(h, p) < 0 }

  if p.w > 0 and level(f, p) >= 0 and level(g, p) >= 0 and level(h, p) >= 0 {
    spec (i, j, k) = (turn(g, h), turn(h, f), turn(f, g))
    prove i * level(f, p) + j * level(g, p) + k * level(h, p) == depth(f, g, h) * p.w
  }
}

proof fn weighted_sum(i: Int, j: Int, k: Int, u: Int, v: Int, w: Int) {
  require i >= 0, j >= 0, k > 0, u >= 0, v >= 0, w >= 0
  claim i * u + j * v + k * w >= 0
  claim if i * u + j * v + k * w == 0 { w == 0 and (i == 0 or u == 0) and (j == 0 or v == 0) }
}
