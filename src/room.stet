// A room with its pillars and its desk, and where those may stand.
import ./meaning {
  is_against, is_inside, outline_walls, pillar_walls, place_of, stand_apart, stands_in,
}
import ./outline { Outline }
import ./plane { Point, Segment }

// The floor is what's inside the outline and outside all of the pillars.
pub type Room {
  pub readonly outline: Outline,
  pub readonly pillars: List<Outline>,
  pub readonly desk: Point? = none,  // it takes up no floor, and blocks no sight
}
  claim is_layout(@outline, @pillars)
  claim if @desk is some(desk) { is_desk_site(@outline, @pillars, desk) }

pub spec fn is_layout(outline: Outline, pillars: [Outline]) -> Bool {
  every i in 0..pillars.size {
    stands_in(pillars[i].corners, outline.corners)
      and every j in 0..i { stand_apart(pillars[i].corners, pillars[j].corners) }
  }
}

// A desk may be on the floor, or right against a wall or a pillar.
pub spec fn is_desk_site(outline: Outline, pillars: [Outline], desk: Point) -> Bool {
  p = place_of(desk)
  (is_inside(outline.corners, p) or is_against(outline.corners, p)) and every pillar in pillars {
    not is_inside(pillar.corners, p) or is_against(pillar.corners, p)
  }
}

// Why a pillar can't stand where it does. Another pillar is given by its position in the list.
pub type Misfit =
  | touches_wall(Segment)
  | outside_room
  | around_room
  | touches_pillar(other: Int)
  | inside_pillar(other: Int)
  | around_pillar(other: Int)

pub data BadPillar { pillar: Int, misfit: Misfit }

pub fn Room.new(take outline: Outline, take pillars: List<Outline> = []) -> Room {
  // Every layout is accepted, and nothing else is.
  claim succeeds == is_layout(old outline, old pillars)
  claim if succeeds {
    result.outline == old outline and result.pillars == old pillars and result.desk is none
  }

  for i, pillar in pillars {
    if misfit_in(outline, pillar) is some(misfit) { fail BadPillar { pillar: i, misfit } }
    for j in 0..i {
      if misfit_beside(pillars, j, pillar) is some(misfit) { fail BadPillar { pillar: i, misfit } }
    }
  }

  Room { outline, pillars }
}

fn misfit_in(outline: Outline, pillar: Outline) -> Misfit? {
  claim (result is none) == stands_in(pillar.corners, outline.corners)

  if pillar.touched_wall(outline) is some(wall) { return :touches_wall(wall) }
  if pillar.corners.all(corner => outline.encloses(corner)) { return none }
  if pillar.encloses(outline.corners[0]) { :around_room } else { :outside_room }
}

fn misfit_beside(pillars: [Outline], other: Int, pillar: Outline) -> Misfit? {
  require 0 <= other < pillars.size
  claim (result is none) == stand_apart(pillar.corners, pillars[other].corners)

  if pillar.touched_wall(pillars[other]) is not none { return :touches_pillar(other) }
  if pillar.corners.any(corner => pillars[other].encloses(corner)) { return :inside_pillar(other) }
  if pillars[other].corners.any(corner => pillar.encloses(corner)) { return :around_pillar(other) }
  none
}

// A pillar is given by its position in the list.
pub type BadDesk = outside_room | inside_pillar(Int)

pub fn Room.with_desk(self, desk: Point) -> Room {
  // Every place for a desk is accepted, and no other is.
  claim succeeds == is_desk_site(@outline, @pillars, desk)
  claim if succeeds {
    result.outline == @outline and result.pillars == @pillars and result.desk == desk
  }

  if not @outline.encloses(desk) and not @outline.runs_through(desk) { fail BadDesk.outside_room }
  for i, pillar in @pillars {
    if pillar.encloses(desk) and not pillar.runs_through(desk) { fail BadDesk.inside_pillar(i) }
  }

  Room { ..self, desk }
}

pub fn Room.without_desk(self) -> Room { Room { ..self, desk: none } }

pub spec fn walls_in(room: Room) -> [Segment] {
  outline_walls(room.outline.corners) + room.pillars.flat_map(each => pillar_walls(each.corners))
}

// Returns the outline's walls, and then each pillar's sides. The floor is on the left of them all.
pub fn Room.walls(self) -> List<Segment> {
  claim result == walls_in(self)

  @outline.walls() + @pillars.flat_map(pillar => pillar.outward_walls())
}

// Returns each wall with the one that starts where it ends.
pub fn Room.bends(self) -> List<(Segment, Segment)> {
  walls = @walls()
  by_start = Map.of(walls, wall => (wall.from, wall))
  walls.map(wall => (wall, by_start.get(wall.to) else panic("every outline is closed")))
}

// Returns the corner at which each wall starts.
pub fn Room.corners(self) -> List<Point> { @walls().map(wall => wall.from) }

// Returns the floor's area in square centimeters.
pub fn Room.area(self) -> F64 {
  var area = @outline.area()
  for pillar in @pillars { area -= pillar.area() }
  area
}
