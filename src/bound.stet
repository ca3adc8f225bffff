// Looks for a lower bound on the number of posts.
//
// Sight goes both ways, so whoever sees a point stands in that point's view. If the views from some
// points never meet, each of those points needs a post of its own, wherever posts may stand. Such
// points are called markers.
import bitset { BitSet }
import random
import ./audit
import ./cells { Rough, left_of, total_area }
import ./mesh { Mesh }
import ./plane { Point, Segment, orientation }
import ./room { Room }
import ./sight { View }

// A choice of markers whose views don't meet. Views that meet are rivals, and each is its own
// rival.
pub type Packing {
  views: List<View>,
  chosen: BitSet = BitSet(),
  chosen_rivals: List<Int>,     // for each view, how many of its rivals are chosen
  known_rivals: List<BitSet?>,  // these are worked out when a view is first chosen
  by_corner: List<BitSet>,
  by_triangle: List<BitSet>,
  rng: random.Rng,
}

// Starts by taking every view that fits, the smallest first.
pub fn Packing.new(mesh: Mesh) -> Packing {
  eyes = Set.of(nooks(mesh.room)).keys()
  views = sight.shortlist(mesh, eyes, prefer: :narrowest).sorted_by(view => total_area(view.fan))
  var by_corner = List.filled(mesh.corners.size, BitSet())
  var by_triangle = List.filled(mesh.triangles.size, BitSet())
  for i, view in views {
    for corner in view.corners { by_corner[corner].add(i) }
    for glimpse in view.glimpses { by_triangle[glimpse.triangle].add(i) }
  }

  chosen_rivals = List.filled(views.size, 0)
  known_rivals: List<BitSet?> = List.filled(views.size, none)
  rng = random.new(0)
  var packing = Packing { views, chosen_rivals, known_rivals, by_corner, by_triangle, rng }
  for i in 0..packing.views.size { packing.add_if_free(i) }
  packing
}

pub fn Packing.count(self) -> Int { @chosen.count() }

// Returns the markers' views, from left to right.
pub fn Packing.markers(self) -> List<View> {
  @chosen.list().map(i => @views[i]).sorted_by(view => (view.eye.x, view.eye.y))
}

// Gives each view a chance to be swapped in. The count never goes down.
pub fn Packing.run_round(edit self) {
  var order = List.filled_by(@views.size, i => i)
  @rng.shuffle(edit order)
  for i in order { @swap_in(i) }
}

fn Packing.rivals(edit self, i: Int) -> BitSet {
  if @known_rivals[i] is some(known) { return known }

  // Two views can only meet at a corner that both see, or in a triangle that both see into.
  var rivals = BitSet(), nearby = BitSet()
  for corner in @views[i].corners { rivals.add_all(@by_corner[corner]) }
  for glimpse in @views[i].glimpses { nearby.add_all(@by_triangle[glimpse.triangle]) }
  nearby.remove_all(rivals)
  for other in nearby.iter() {
    meets = match @known_rivals[other] {
      some(theirs) => theirs.has(i)
      none => not audit.are_apart(@views[i], @views[other])
    }

    if meets { rivals.add(other) }
  }

  @known_rivals[i] = rivals
  rivals
}

fn Packing.add_if_free(edit self, i: Int) {
  if @chosen_rivals[i] > 0 { return }
  @chosen.add(i)
  rivals = @rivals(i)
  for rival in rivals.iter() { @chosen_rivals[rival] += 1 }
}

// If just one chosen view is in this one's way, swaps the two, and fills any room that this frees.
fn Packing.swap_in(edit self, i: Int) {
  if @chosen.has(i) or @chosen_rivals[i] != 1 { return }
  var in_the_way = @rivals(i)
  in_the_way.retain_all(@chosen)
  leaving = in_the_way.first_from(0) else panic("one rival is chosen")

  @chosen.remove(leaving)
  freed = @rivals(leaving)
  for rival in freed.iter() { @chosen_rivals[rival] -= 1 }
  @add_if_free(i)
  for rival in freed.iter() { @add_if_free(rival) }
}

// Returns points that tend to see little: the corners that point outward, and points along walls.
fn nooks(room: Room) -> List<Point> {
  var points = List<Point>()
  for (wall, next) in room.bends() {
    if orientation(wall.from, wall.to, next.to) > 0 { points.push(wall.to) }
    for sixteenths in [1, 4, 8, 12, 15] { points.push(point_along(wall, sixteenths)) }
  }

  points
}

// Returns a whole point that's on the wall or just in front of it.
fn point_along(wall: Segment, sixteenths: Int) -> Point {
  x = F64(wall.from.x * (16 - sixteenths) + wall.to.x * sixteenths) / 16.0
  y = F64(wall.from.y * (16 - sixteenths) + wall.to.y * sixteenths) / 16.0
  front = left_of(wall.from, wall.to)
  Rough { x, y }.points_around().filter(p => front.height(p) >= 0).min_by(p => front.height(p))
    else panic("a square around a point of the wall has a corner in front of it")
}
