import random
import ./model
import ./plane { point }
import ./samples { Layout, box_of, ell, hall, outline_of, random_pillar }

fn misfit(outline: Outline, pillars: [Outline]) -> Misfit? {
  _ = Room(outline, pillars) catch e { return e.misfit }
  none
}

test "a pillar isn't floor, and its sides are walls" {
  room = hall([box_of(280, 180, 320, 220)])
  expect room.area() == 238_400.0
  expect room.corners()[4..] == [point(280, 180), point(280, 220), point(320, 220), point(320, 180)]
  expect room.bends().map(((_, next)) => room.walls().find(next) else -1)
    == [1, 2, 3, 0, 5, 6, 7, 4]
}

test "a pillar has to be inside the room, and clear of its walls" {
  outline = ell().outline
  expect misfit(outline, [box_of(1, 1, 599, 199)]) is none
  expect misfit(outline, [box_of(300, 300, 340, 340)]) == :outside_room
  expect misfit(outline, [box_of(-1, -1, 601, 501)]) == :around_room
  expect misfit(outline, [box_of(100, 100, 200, 200)]) is some(:touches_wall(_))

  // All of this one's corners are on the floor.
  across = outline_of([(100, 100), (500, 100), (100, 400)])
  expect misfit(outline, [across]) is some(:touches_wall(_))
}

test "a pillar may stand in another's hollow, but not in it, around it or against it" {
  outline = hall([]).outline
  u = outline_of([(1, 1), (60, 1), (60, 60), (40, 60), (40, 20), (20, 20), (20, 60), (1, 60)])
  expect misfit(outline, [u, box_of(21, 21, 39, 59)]) is none
  expect misfit(outline, [box_of(21, 21, 39, 59), u]) is none
  expect misfit(outline, [u, box_of(5, 5, 10, 10)]) == :inside_pillar(0)
  expect misfit(outline, [box_of(5, 5, 10, 10), u]) == :around_pillar(0)
  expect misfit(outline, [u, box_of(60, 60, 70, 70)]) == :touches_pillar(0)
}

test "one more pillar, first or last, is judged as the model judges it" (layout: Layout) {
  room = layout.room()
  var rng = random.new(Int(layout.sample.seed) + 1)
  for _ in 0..100 {
    pillar = Outline(random_pillar(edit rng, room.outline)) catch _ { continue }
    for pillars in [room.pillars + [pillar], [pillar] + room.pillars] {
      is_kept = model.is_layout(room.outline.corners, pillars.map(each => each.corners))
      expect (misfit(room.outline, pillars) is none) == is_kept
    }
  }
}

fn desk_fault(room: Room, desk: Point) -> BadDesk? {
  _ = room.with_desk(desk) catch e { return e }
  none
}

test "a desk may be against any wall or pillar, but not a centimeter beyond" {
  room = hall([box_of(1, 1, 9, 9), box_of(280, 180, 320, 220)])
  (right, up) = each((1, 0), (1, 1), (0, 1), (-1, 1), (-1, 0), (-1, -1), (0, -1), (1, -1))
  expect desk_fault(room, point(300 + 19 * right, 200 + 19 * up)) == :inside_pillar(1)
  expect desk_fault(room, point(300 + 20 * right, 200 + 20 * up)) is none
  expect desk_fault(room, point(300 + 300 * right, 200 + 200 * up)) is none
  expect desk_fault(room, point(300 + 301 * right, 200 + 201 * up)) == :outside_room
}

test "a desk is accepted just where the model says that it's in the room" (layout: Layout) {
  room = layout.room()
  for probe in model.probes(room) {
    desk = probe.whole_point()
    expect (desk_fault(room, desk) is none) == model.is_in_room(room, model.probe_at(desk))
  }
}
