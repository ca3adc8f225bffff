part of plane

spec fn straddles(s: Segment, line: Segment) -> Bool {
  are_opposite(side(line.from, line.to, place_of(s.from)), side(line.from, line.to, place_of(s.to)))
}

spec fn has_an_end_on(s: Segment, other: Segment) -> Bool {
  lies_on(other, place_of(s.from)) or lies_on(other, place_of(s.to))
}

proof fn touching_is_sharing(a: Segment, b: Segment) {
  claim ((straddles(a, b) and straddles(b, a)) or has_an_end_on(a, b) or has_an_end_on(b, a))
    == any p: Place { lies_on(a, p) and lies_on(b, p) }

  prove every p: Place {
    if lies_on(a, p) and lies_on(b, p) {
      (straddles(a, b) and straddles(b, a)) or has_an_end_on(a, b) or has_an_end_on(b, a)
    }
  } by {
    sharing_is_touching(a, b, p)
  }

  if straddles(a, b) and straddles(b, a) { crossing_is_shared(a, b) }
}

// The average of a segment's ends, with these weights.
spec fn blend(s: Segment, at_from: Int, at_to: Int) -> Place {
  Place {
    x: at_from * s.from.x + at_to * s.to.x,
    y: at_from * s.from.y + at_to * s.to.y,
    w: at_from + at_to,
  }
}

proof fn blend_lies_on(s: Segment, at_from: Int, at_to: Int) {
  require at_from > 0, at_to > 0
  claim lies_on(s, blend(s, at_from, at_to))
}

proof fn crossing_is_shared(a: Segment, b: Segment) {
  require straddles(a, b), straddles(b, a)
  claim any p: Place { lies_on(a, p) and lies_on(b, p) }

  spec (a_from, a_to) = (side(b.from, b.to, place_of(a.from)), side(b.from, b.to, place_of(a.to)))
  spec (b_from, b_to) = (side(a.from, a.to, place_of(b.from)), side(a.from, a.to, place_of(b.to)))
  prove a_to - a_from == b_from - b_to
  if a_to > 0 {
    blend_lies_on(a, a_to, -a_from)
    blend_lies_on(b, -b_to, b_from)
  } else {
    blend_lies_on(a, -a_to, a_from)
    blend_lies_on(b, b_to, -b_from)
  }
}

proof fn sharing_is_touching(a: Segment, b: Segment, p: Place) {
  require lies_on(a, p), lies_on(b, p)
  claim (straddles(a, b) and straddles(b, a)) or has_an_end_on(a, b) or has_an_end_on(b, a)

  // The place is an end of one of them, or they cross there, or they overlap along one line.
  meets_line(a, b, p)
  meets_line(b, a, p)
  same_place(a, b.from, p)
  same_place(a, b.to, p)
  same_place(b, a.from, p)
  same_place(b, a.to, p)
  if is_along(a, b) and is_along(b, a) and not is_at(p, a.from) { overlap_has_an_end(a, b, p) }
}

spec fn is_along(s: Segment, line: Segment) -> Bool {
  side(line.from, line.to, place_of(s.from)) == 0 and side(line.from, line.to, place_of(s.to)) == 0
}

// A segment meets a line at one of its ends, or else it crosses the line or lies along it.
proof fn meets_line(s: Segment, line: Segment, p: Place) {
  require lies_on(s, p), side(line.from, line.to, p) == 0
  claim is_at(p, s.from) or is_at(p, s.to) or straddles(s, line) or is_along(s, line)

  spec (at_from, at_to) =
    (side(line.from, line.to, place_of(s.from)), side(line.from, line.to, place_of(s.to)))
  spec (x_gone, x_left) = (p.x - s.from.x * p.w, s.to.x * p.w - p.x)
  spec (y_gone, y_left) = (p.y - s.from.y * p.w, s.to.y * p.w - p.y)

  // On each axis, the place divides the segment in the ratio of its ends' distances from the line.
  prove x_left * at_from + x_gone * at_to
    == (s.to.x - s.from.x) * side(line.from, line.to, p)
      - (line.to.x - line.from.x) * side(s.from, s.to, p)
  prove y_left * at_from + y_gone * at_to
    == (s.to.y - s.from.y) * side(line.from, line.to, p)
      - (line.to.y - line.from.y) * side(s.from, s.to, p)
  balances(x_gone, x_left, y_gone, y_left, at_from, at_to)
}

proof fn balances(x_gone: Int, x_left: Int, y_gone: Int, y_left: Int, at_from: Int, at_to: Int) {
  require not are_opposite(x_gone, x_left), not are_opposite(y_gone, y_left)
  require x_left * at_from + x_gone * at_to == 0, y_left * at_from + y_gone * at_to == 0
  require x_gone * y_left == y_gone * x_left
  claim (x_gone == 0 and y_gone == 0)
    or (x_left == 0 and y_left == 0)
    or are_opposite(at_from, at_to)
    or (at_from == 0 and at_to == 0)
}

proof fn same_place(s: Segment, corner: Point, p: Place) {
  require lies_on(s, p)
  claim if is_at(p, corner) { lies_on(s, place_of(corner)) }

  if is_at(p, corner) {
    prove side(s.from, s.to, p) == p.w * side(s.from, s.to, place_of(corner))
  }
}

// On a segment's line, either coordinate that changes along it tells whether a point is on it.
proof fn one_axis_tells(s: Segment, p: Point) {
  require side(s.from, s.to, place_of(p)) == 0
  claim if s.from.x != s.to.x and is_between(s.from.x, p.x, s.to.x) { lies_on(s, place_of(p)) }
  claim if s.from.y != s.to.y and is_between(s.from.y, p.y, s.to.y) { lies_on(s, place_of(p)) }

  in_proportion(p.x - s.from.x, s.to.x - p.x, p.y - s.from.y, s.to.y - p.y)
}

proof fn in_proportion(a: Int, b: Int, c: Int, d: Int) {
  require a * d == b * c
  claim if a + b != 0 and not are_opposite(a, b) { not are_opposite(c, d) }
}

proof fn ranges_overlap(a: Int, b: Int, c: Int, d: Int, at: Int, w: Int) {
  require w > 0, is_between(a * w, at, b * w), is_between(c * w, at, d * w)
  claim is_between(a, c, b) or is_between(a, d, b) or (c != d and is_between(c, a, d))
}

proof fn overlap_has_an_end(a: Segment, b: Segment, p: Place) {
  require lies_on(a, p), lies_on(b, p), is_along(a, b), is_along(b, a), not is_at(p, a.from)
  claim has_an_end_on(a, b) or has_an_end_on(b, a)

  one_axis_tells(a, b.from)
  one_axis_tells(a, b.to)
  one_axis_tells(b, a.from)

  // Compare them on an axis along which they have some length.
  if a.from.x != a.to.x {
    ranges_overlap(a.from.x, a.to.x, b.from.x, b.to.x, p.x, p.w)
  } else {
    ranges_overlap(a.from.y, a.to.y, b.from.y, b.to.y, p.y, p.w)
  }
}

proof fn folding_is_sharing(a: Segment, next: Segment) {
  require a.to == next.from, a.from != a.to, next.from != next.to
  claim (lies_on(a, place_of(next.to)) or lies_on(next, place_of(a.from)))
    == any p: Place { lies_on(a, p) and lies_on(next, p) and not is_at(p, a.to) }

  prove every p: Place {
    if lies_on(a, p) and lies_on(next, p) and not is_at(p, a.to) {
      lies_on(a, place_of(next.to)) or lies_on(next, place_of(a.from))
    }
  } by {
    sharing_is_folding(a, next, p)
  }
}

proof fn sharing_is_folding(a: Segment, next: Segment, p: Place) {
  require a.to == next.from, lies_on(a, p), lies_on(next, p), not is_at(p, a.to)
  claim lies_on(a, place_of(next.to)) or lies_on(next, place_of(a.from))

  meets_line(a, next, p)
  meets_line(next, a, p)
  if is_along(a, next) and is_along(next, a) {
    one_axis_tells(a, next.to)
    one_axis_tells(next, a.from)
  }
}
