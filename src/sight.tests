import ./cells { total_area }
import ./model { probe_at, probes }
import ./plane { point }
import ./samples { Layout, box_of, ell, hall, room_of }

test "the inner corner of an L sees all of it, and the end of an arm doesn't" {
  mesh = Mesh(ell())
  expect view_from(mesh, point(200, 200)).map(view => total_area(view.fan)) == 180_000.0
  expect view_from(mesh, point(600, 0)).map(view => total_area(view.fan)) == 130_000.0
}

test "there's no view from outside" { expect view_from(Mesh(ell()), point(201, 201)) is none }

test "sight doesn't squeeze between corners on opposite sides" {
  zigzag = room_of([(0, 0), (4, 0), (4, 2), (9, 2), (9, 4), (3, 4), (3, 2), (0, 2)])
  view = view_from(Mesh(zigzag), point(0, 2)) else panic("a corner is inside")
  expect view.corners.map(i => zigzag.corners()[i]).has(point(3, 2))
  expect not view.corners.map(i => zigzag.corners()[i]).has(point(9, 2))
}

test "a pillar casts a shadow, and there's no view from inside it" {
  mesh = Mesh(hall([box_of(200, 100, 400, 300)]))
  expect view_from(mesh, point(200, 200)).map(view => total_area(view.fan)) == 80_000.0
  expect view_from(mesh, point(0, 200)).map(view => total_area(view.fan)) == 100_000.0
  expect view_from(mesh, point(201, 200)) is none
}

test "sight doesn't squeeze between pillars either" {
  mesh = Mesh(hall([box_of(100, 200, 200, 300), box_of(300, 100, 400, 200)]))
  view = view_from(mesh, point(0, 200)) else panic("a wall is inside")
  expect model.touches(view.fan, probe_at(point(300, 200)))
  expect not model.touches(view.fan, probe_at(point(500, 200)))
}

test "a view has exactly the points that the model sees" (layout: Layout, choice: u16) {
  mesh = Mesh(layout.room())
  targets = probes(mesh.room)
  near = targets[Int(choice) % targets.size]
  eye = near.whole_point()
  view = view_from(mesh, eye) else {
    expect not model.is_in_room(mesh.room, probe_at(eye))
    return
  }

  patches = view.glimpses.map(glimpse => glimpse.floor(mesh))
  for target in targets {
    is_seen = model.sees(mesh.room, eye, target)
    expect model.touches(view.fan, target) == is_seen
    expect model.touches(patches, target) == is_seen
  }

  for i, corner in mesh.corners {
    expect view.corners.has(i) == model.sees(mesh.room, eye, probe_at(corner))
  }

  // Only a pillar can split the view of a triangle, and the pieces then have a gap between them.
  for i, glimpse in view.glimpses {
    for j in 0..i {
      if view.glimpses[j].triangle != glimpse.triangle { continue }
      expect not mesh.room.pillars.is_empty() and patches[i].is_apart_from(patches[j])
    }
  }
}

test "a shortlist keeps every small view, and the sweeping ones that are preferred" {
  // A round hall, with a bent closet in its flat wall. Further from the closet, one sees less of
  // it.
  bowl = List.filled_by(221, i => ((i - 110) * 100, (i - 110) * (i - 110)))
  mesh =
    Mesh(room_of(bowl + [(100, 12_100), (100, 12_600), (-900, 12_600), (0, 12_500), (0, 12_100)]))
  eyes = [point(-900, 12_600), point(0, -1)] + List.filled_by(600, i => point(50 + i, 12_000))

  widest = shortlist(mesh, eyes, prefer: :widest).map(view => view.eye)
  expect widest.size == 501 and widest.has(point(-900, 12_600))
  expect widest.has(point(60, 12_000)) and not widest.has(point(649, 12_000))
  narrowest = shortlist(mesh, eyes, prefer: :narrowest).map(view => view.eye)
  expect narrowest.has(point(649, 12_000)) and not narrowest.has(point(60, 12_000))
}
