// For proofs: a place that's so near to another that no line which matters comes between them.
import ./cells { HalfPlane, all_hold, holds, level }
import ./meaning { Place, bearing, is_off_lines, side }
import ./plane { Point, max_coordinate }

pub spec fn size_of(p: Place) -> Int { p.x.abs() + p.y.abs() + p.w.abs() }

// No whole point has a larger size than this.
pub const point_size = 2 * max_coordinate + 1

// A tiny step from `p` toward `q`. The lines that it doesn't cross are those through a whole point
// and any place whose size is at most `span`.
pub spec fn near(p: Place, q: Place, span: Int) -> Place {
  opaque

  claim if p.w > 0 and q.w >= 0 and span >= 0 { result.w > 0 }

  weight = max_coordinate * span * size_of(q) + 1
  Place { x: weight * p.x + q.x, y: weight * p.y + q.y, w: weight * p.w + q.w }
}

pub spec fn rightward() -> Place { Place { x: 1, y: 0, w: 0 } }
pub spec fn upward() -> Place { Place { x: 0, y: 1, w: 0 } }

// Whether the value has the sign of `first`, or of `second` if that's 0.
pub spec fn follows(value: Int, first: Int, second: Int) -> Bool {
  lead = if first != 0 { first } else { second }
  (value > 0) == (lead > 0) and (value < 0) == (lead < 0)
}

// The claims about views and duties leave out the places on some lines. But a cell that holds any
// place holds one that's off them all, however thin it is.
pub proof fn no_sliver_is_left_out(region: [HalfPlane], p: Place) {
  require all_hold(region, p)
  claim any q: Place { is_off_lines(q) and all_hold(region, q) }

  // This is the nudge by which `holds` breaks ties: a little to the right, and far less upward.
  spec aside = near(p, rightward(), point_size)
  spec nudged = near(aside, upward(), point_size)

  // No line runs both rightward and upward, so one step or the other leaves it.
  near_sides(p, rightward(), point_size)
  near_sides(aside, upward(), point_size)
  prove is_off_lines(nudged)

  // Neither step crosses an edge of the cell.
  prove every h in region { holds(h, nudged) } by {
    near_level(h, p, rightward(), point_size)
    near_level(h, aside, upward(), point_size)
  }
}

pub proof fn near_level(h: HalfPlane, p: Place, q: Place, span: Int) {
  require span >= point_size
  claim follows(level(h, near(p, q, span)), level(h, p), level(h, q))

  near_line(h.a, h.b, h.c, p, q, span)
}

pub proof fn near_sides(p: Place, q: Place, span: Int) {
  require span >= point_size
  claim every a: Point {
    every b: Point {
      follows(side(a, b, near(p, q, span)), side(a, b, p), side(a, b, q))
    }
  } by {
    near_side(a, b, p, q, span)
  }
}

pub proof fn near_bearings(eye: Place, p: Place, q: Place, span: Int) {
  require span >= size_of(eye)
  claim every corner: Point {
    follows(
      bearing(eye, corner, near(p, q, span)),
      bearing(eye, corner, p),
      bearing(eye, corner, q),
    )
  } by {
    near_bearing(eye, corner, p, q, span)
  }
}

proof fn near_bearing(eye: Place, corner: Point, p: Place, q: Place, span: Int) {
  require span >= size_of(eye)
  claim follows(
    bearing(eye, corner, near(p, q, span)),
    bearing(eye, corner, p),
    bearing(eye, corner, q),
  )

  // These bound the line's three coefficients.
  product_bound(corner.x, eye.w, max_coordinate)
  product_bound(corner.y, eye.w, max_coordinate)
  product_bound(corner.x, eye.y, max_coordinate)
  product_bound(corner.y, eye.x, max_coordinate)
  near_line(
    eye.y - corner.y * eye.w,
    corner.x * eye.w - eye.x,
    eye.x * corner.y - eye.y * corner.x,
    p,
    q,
    span,
  )
}

proof fn near_side(a: Point, b: Point, p: Place, q: Place, span: Int) {
  require span >= point_size
  claim follows(side(a, b, near(p, q, span)), side(a, b, p), side(a, b, q))

  near_line(a.y - b.y, b.x - a.x, a.x * b.y - a.y * b.x, p, q, span)
}

spec fn value_at(a: Int, b: Int, c: Int, p: Place) -> Int { a * p.x + b * p.y + c * p.w }

proof fn near_line(a: Int, b: Int, c: Int, p: Place, q: Place, span: Int) {
  spec limit = max_coordinate * span

  require a.abs() <= limit, b.abs() <= limit, c.abs() <= limit

  claim follows(value_at(a, b, c, near(p, q, span)), value_at(a, b, c, p), value_at(a, b, c, q))

  spec weight = limit * size_of(q) + 1
  prove value_at(a, b, c, near(p, q, span))
      == weight * value_at(a, b, c, p) + value_at(a, b, c, q) by {
    unfold near(p, q, span)
  }

  product_bound(a, q.x, limit)
  product_bound(b, q.y, limit)
  product_bound(c, q.w, limit)
}

proof fn product_bound(a: Int, b: Int, limit: Int) {
  require a.abs() <= limit
  claim (a * b).abs() <= limit * b.abs()
}
