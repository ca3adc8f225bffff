// Why markers give a lower bound.
//
// Sight along a line that grazes a corner isn't always the same both ways, and a marker is often on
// a wall. So the argument takes a place on the floor that's right beside the marker, and in line
// with no corner from where anyone stands. Whoever sees that place is in the marker's view.
import ../audit { is_true, is_view_from }
import ../cells { all_hold, any_holds, level }
import ../meaning {
  Place, are_opposite, bearing, blocks, is_floor, is_off_lines, place_of, sees, side, watch_floor,
}
import ../mesh { triangle_has }
import ../nearness {
  follows, near, near_bearings, near_level, near_sides, point_size, rightward, size_of, upward,
}
import ../plane { Point, Segment }
import ../sight { View }
import ../tiling {
  Tiling, floor_is_triangles, is_counterclockwise, misses_corners, sight_stays_on_floor, starts_in,
  triangle_holds,
}

pub proof fn each_marker_takes_a_person(floor: Tiling, markers: [View]) {
  require are_disjoint(markers), every marker in markers { is_true(floor, marker) }
  claim every people: [Place] {
    if watch_floor(floor.walls, people) { people.size >= markers.size }
  } by {
    prove every marker in markers {
      any person in people { marker.has(person) }
    } by {
      marker_is_watched(floor, marker, people)
    }

    each_view_takes_a_person(markers, people)
  }
}

pub spec fn are_disjoint(views: [View]) -> Bool {
  every p: Place {
    every i in 0..views.size {
      every j in 0..i { not (views[i].has(p) and views[j].has(p)) }
    }
  }
}

proof fn each_view_takes_a_person(markers: [View], people: [Place]) {
  require are_disjoint(markers)
  require every marker in markers {
    any person in people { marker.has(person) }
  }

  claim people.size >= markers.size

  pigeonhole_in_range(
    range_list(0, markers.size),
    i => first_in_view(markers, i, people),
    0,
    people.size,
  )
}

spec fn first_in_view(markers: [View], i: Int, people: [Place]) -> Int {
  marker = markers.get(i) else return -1
  people.find_where(person => marker.has(person)) else -1
}

proof fn marker_is_watched(floor: Tiling, marker: View, people: [Place]) {
  require is_true(floor, marker), watch_floor(floor.walls, people)
  claim any person in people { marker.has(person) }

  spec span = span_of(people)
  if floor.triangles.first_where(points => triangle_has(points, marker.eye)) is some(home) {
    spec inner = loose_place(home, span)
    spec beside = near(place_of(marker.eye), inner, span)
    floor_is_triangles(floor.walls, floor.triangles, beside)
    loose_place_is_inside(home, span)

    // The triangle has the marker, so a step from there toward its middle is on the floor.
    step_stays_inside(home, marker.eye, inner, span)
    prove is_floor(floor.walls, beside)
    prove every person in people {
      if person.w > 0 and sees(floor.walls, person, beside) { marker.has(person) }
    } by {
      loose_place_misses_corners(home, person, span)
      watcher_is_in_view(floor, marker, person, inner, span)
    }
  }
}

proof fn step_stays_inside(points: [Point; 3], from: Point, toward: Place, span: Int) {
  require span >= point_size, triangle_has(points, from), is_well_inside(points, toward)
  claim triangle_holds(points, near(place_of(from), toward, span))

  // The step takes the side that `from` is on, or else the one that `toward` is.
  near_sides(place_of(from), toward, span)
}

spec fn is_well_inside(points: [Point; 3], p: Place) -> Bool {
  side(points[0], points[1], p) > 0
    and side(points[1], points[2], p) > 0
    and side(points[2], points[0], p) > 0
}

spec fn span_of(people: [Place]) -> Int {
  claim result >= point_size and every person in people { result >= size_of(person) }

  last = people.last() else return point_size
  max(span_of(people[..people.size - 1]), size_of(last))
}

spec fn middle(points: [Point; 3]) -> Place {
  Place {
    x: points[0].x + points[1].x + points[2].x,
    y: points[0].y + points[1].y + points[2].y,
    w: 3,
  }
}

// The middle of a triangle, moved a little to the right and far less upward, to be off every line.
spec fn loose_place(points: [Point; 3], span: Int) -> Place {
  near(near(middle(points), rightward(), span), upward(), span)
}

proof fn loose_place_is_inside(points: [Point; 3], span: Int) {
  require is_counterclockwise(points), span >= point_size

  spec p = loose_place(points, span)
  claim is_off_lines(p) and is_well_inside(points, p)

  spec (a, b, c) = (points[0], points[1], points[2])
  spec area = side(a, b, place_of(c))
  prove side(a, b, middle(points)) == area
    and side(b, c, middle(points)) == area
    and side(c, a, middle(points)) == area
  near_sides(middle(points), rightward(), span)
  near_sides(near(middle(points), rightward(), span), upward(), span)
}

proof fn loose_place_misses_corners(points: [Point; 3], eye: Place, span: Int) {
  require span >= size_of(eye)
  claim misses_corners(eye, loose_place(points, span))

  near_bearings(eye, middle(points), rightward(), span)
  near_bearings(eye, near(middle(points), rightward(), span), upward(), span)
}

// The person's first step toward the marker is floor that the marker sees. So it's in the marker's
// view, and the person is at least on the edge of that.
proof fn watcher_is_in_view(floor: Tiling, marker: View, person: Place, inner: Place, span: Int) {
  spec beside = near(place_of(marker.eye), inner, span)

  require is_view_from(floor.walls, marker.eye, marker.fan), person.w > 0
  require span >= point_size,
    span >= size_of(person),
    is_off_lines(inner),
    misses_corners(person, inner)
  require is_floor(floor.walls, beside), sees(floor.walls, person, beside)

  claim marker.has(person)

  spec step = near(person, beside, span)

  // Both places are still off every line.
  stays_loose(person, place_of(marker.eye), inner, span)
  stays_loose(person, person, beside, span)
  step_is_floor(floor, person, beside, span)
  prove every wall in floor.walls { not blocks(wall, place_of(marker.eye), step) } by {
    blocks_both_ways(wall, marker.eye, person, inner, span)
  }

  prove every sector in marker.fan {
    if all_hold(sector.edges, step) { sector.touches(person) }
  } by {
    prove every edge in sector.edges { level(edge, person) >= 0 } by {
      near_level(edge, person, beside, span)
    }
  }
}

proof fn stays_loose(eye: Place, p: Place, q: Place, span: Int) {
  require span >= point_size, span >= size_of(eye), p.w > 0, is_off_lines(q), misses_corners(eye, q)
  claim is_off_lines(near(p, q, span)) and misses_corners(eye, near(p, q, span))

  near_sides(p, q, span)
  near_bearings(eye, p, q, span)
}

proof fn step_is_floor(floor: Tiling, eye: Place, p: Place, span: Int) {
  require span >= point_size,
    span >= size_of(eye),
    eye.w > 0,
    is_off_lines(p),
    misses_corners(eye, p)
  require is_floor(floor.walls, p), sees(floor.walls, eye, p)
  claim is_floor(floor.walls, near(eye, p, span))

  near_sides(eye, p, span)
  sight_stays_on_floor(floor.walls, floor.triangles, eye, p)
  floor_is_triangles(floor.walls, floor.triangles, near(eye, p, span))
  prove every points in floor.triangles {
    if starts_in(points, eye, p) { triangle_holds(points, near(eye, p, span)) }
  }
}

proof fn blocks_both_ways(wall: Segment, marker: Point, person: Place, inner: Place, span: Int) {
  require span >= point_size, span >= size_of(person)

  spec beside = near(place_of(marker), inner, span)
  spec step = near(person, beside, span)
  claim if blocks(wall, place_of(marker), step) { blocks(wall, person, beside) }

  if blocks(wall, place_of(marker), step) {
    near_sides(place_of(marker), inner, span)
    near_sides(person, beside, span)
    bearings_are_opposite(wall.from, wall.to, marker, person, inner, span)
    bearings_are_opposite(wall.to, wall.from, marker, person, inner, span)
  }
}

// From the two sides of a wall, its end is passed on opposite hands.
proof fn bearings_are_opposite(
  end: Point,
  other_end: Point,
  marker: Point,
  person: Place,
  inner: Place,
  span: Int,
) {
  spec eye = place_of(marker)
  spec beside = near(eye, inner, span)
  spec step = near(person, beside, span)

  require span >= point_size, span >= size_of(person)
  require are_opposite(side(end, other_end, eye), side(end, other_end, person))

  claim follows(bearing(person, end, beside), -bearing(eye, end, step), 0)

  near_bearings(eye, person, beside, span)
  near_bearings(person, eye, inner, span)
  in_balance(end, other_end, eye, person, beside)
}

proof fn in_balance(end: Point, other_end: Point, a: Place, b: Place, p: Place) {
  require are_opposite(side(end, other_end, a), side(end, other_end, b))
  claim if bearing(a, end, b) == 0 { follows(bearing(b, end, p), -bearing(a, end, p), 0) }

  prove side(end, other_end, a) * bearing(b, end, p) + side(end, other_end, p) * bearing(a, end, b)
    == side(end, other_end, b) * bearing(a, end, p)
}
