import ./model { probes }
import ./plane { point }
import ./samples { Layout, comb, ell, room_of }

fn find_markers(mesh: Mesh) -> List<View> {
  var packing = Packing(mesh)
  for _ in 0..10 { packing.run_round() }
  packing.markers()
}

test "a comb has a marker in each tooth" { expect find_markers(Mesh(comb(6))).size == 6 }

test "a room that one post can watch has one marker" { expect find_markers(Mesh(ell())).size == 1 }

test "views that touch in a single point aren't both markers" {
  // One wall of each tooth points at (50, 0), which is the only point that sees into both.
  room = room_of([
    (0, 0),
    (100, 0),
    (100, 10),
    (70, 10),
    (90, 40),
    (60, 10),
    (40, 10),
    (10, 40),
    (30, 10),
    (0, 10),
  ])
  expect probes(room)
    .all(target => model.sees(room, point(50, 0), target) == model.is_in_room(room, target))
  expect find_markers(Mesh(room)).size == 1
}

test "by the model, no point of the room sees two markers" (layout: Layout) {
  room = layout.room()
  markers = find_markers(Mesh(room)).map(view => view.eye)
  expect markers.size >= 1
  expect markers.all(marker => model.is_in_room(room, model.probe_at(marker)))
  for target in probes(room) {
    expect markers.count(eye => model.sees(room, eye, target)) <= 1
  }
}
