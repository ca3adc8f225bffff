// Checks that no floor and no person is inside a pillar.
part of audit

// Whether what the walls wind around is just what's inside the outline and inside no pillar.
pub spec fn is_floor_between(room: Room) -> Bool {
  every p: Place {
    is_floor(walls_in(room), p)
      == (is_inside(room.outline.corners, p) and not is_in_a_pillar(room.pillars, p))
  }
}

pub spec fn is_in_a_pillar(pillars: [Outline], p: Place) -> Bool {
  any pillar in pillars { is_inside(pillar.corners, p) }
}

// Whether the point is outside each pillar, or else right against it.
pub spec fn is_out_of_pillars(room: Room, p: Point) -> Bool {
  every pillar in room.pillars {
    not is_inside(pillar.corners, place_of(p))
      or any wall in outline_walls(pillar.corners) { lies_on(wall, place_of(p)) }
  }
}

pub fn are_pillars_solid(floor: Tiling, room: Room) -> Bool {
  proved require floor.walls == walls_in(room)
  claim if result { is_floor_between(room) }

  if not room.pillars.all(pillar => has_no_floor(floor, pillar)) { return false }

  prove every p: Place {
    if p.w > 0 and not is_in_a_pillar(room.pillars, p) {
      is_floor(walls_in(room), p) == is_inside(room.outline.corners, p)
    }
  } by {
    pillars_add_no_winding(room.pillars, p)
  }

  true
}

fn has_no_floor(floor: Tiling, pillar: Outline) -> Bool {
  claim every p: Place {
    if result and is_inside(pillar.corners, p) { not is_floor(floor.walls, p) }
  }

  are_clear(list_tiles(Tiling.inside(pillar)), list_tiles(floor))
}

fn list_tiles(tiling: Tiling) -> List<Cell> {
  claim every p: Place {
    if is_floor(tiling.walls, p) { any_holds(result, p) }
  } by {
    floor_is_triangles(tiling.walls, tiling.triangles, p)
  }

  tiling.triangles.map(points => tile(points))
}

pub fn are_all_out_of_pillars(room: Room, views: [View]) -> Bool {
  claim result == every view in views { is_out_of_pillars(room, view.eye) }

  views.all(view => room.pillars.all(pillar => {
    not pillar.encloses(view.eye) or pillar.runs_through(view.eye)
  }))
}
