// Joins a room's walls and its pillars into one ring, which can be cut up like a room with none.
//
// The ring reaches each pillar along a cut, goes round it, and comes back along the same cut. So it
// has both ends of each cut once more, which makes two more corners for each pillar.
import ./plane { Point, Segment, orientation }
import ./room { Room }

// Returns the ring's corners, with the floor on their left.
pub fn ring_around(room: Room) -> List<Point> {
  var ring = copy room.outline.corners, barriers = room.walls()

  // Working from the right, each pillar's rightmost corner has a clear way to a corner of the ring.
  pillars = room.pillars.map(pillar => from_rightmost(pillar.corners.reversed()))
  for pillar in pillars.sorted_by(corners => (-corners[0].x, -corners[0].y)) {
    at = nearest_in_reach(ring, barriers, pillar[0])
    barriers.push(Segment { from: ring[at], to: pillar[0] })
    ring = ring[..at + 1] + pillar + pillar[..1] + ring[at..]
  }

  ring
}

fn from_rightmost(corners: [Point]) -> List<Point> {
  first = corners.find_max_by(corner => (corner.x, corner.y)) else panic("a pillar has corners")
  corners[first..] + corners[..first]
}

// Returns the position in the ring of the nearest corner from which a cut can reach `end`.
fn nearest_in_reach(ring: [Point], barriers: [Segment], end: Point) -> Int {
  List
      .filled_by(ring.size, at => at)
      .sorted_by(at => (ring[at].x - end.x).pow(2) + (ring[at].y - end.y).pow(2))
      .first_where(
        at => faces(ring, at, end) and is_clear(Segment { from: ring[at], to: end }, barriers)
      )
    else panic("a pillar can be joined to something on its right")
}

// Whether the way to `p` starts between the ring's two sides here. A corner that's in the ring
// twice faces a different way each time.
fn faces(ring: [Point], at: Int, p: Point) -> Bool {
  (before, corner, after) =
    (ring[(at - 1).floor_mod(ring.size)], ring[at], ring[(at + 1) % ring.size])
  (faces_in, faces_out) = (orientation(before, corner, p) > 0, orientation(corner, after, p) > 0)
  if orientation(before, corner, after) > 0 {
    faces_in and faces_out
  } else {
    faces_in or faces_out
  }
}

// Whether the cut touches the barriers only at its own two ends.
fn is_clear(cut: Segment, barriers: [Segment]) -> Bool {
  ends = [cut.from, cut.to]
  barriers.all(barrier => {
    if ends.has(barrier.from) { return not cut.has(barrier.to) }
    if ends.has(barrier.to) { not cut.has(barrier.from) } else { not cut.touches(barrier) }
  })
}
