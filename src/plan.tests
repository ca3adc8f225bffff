import ./model { Probe, probe_at, probes }
import ./samples { Sample }

test "by the model, posts are in the room, see all of it, and are each needed" (sample: Sample) {
  room = sample.room()
  plan = Plan(room)
  eyes = plan.posts.map(post => post.view.eye)
  expect eyes.size <= room.corners.size / 3
  expect eyes.all(eye => model.is_in_room(room, probe_at(eye)))
  for target in probes(room) {
    expect eyes.any(eye => model.sees(room, eye, target)) == model.is_in_room(room, target)
  }

  for post in plan.posts {
    spot = Probe { x: post.lone_spot.x, y: post.lone_spot.y, w: post.lone_spot.w }
    expect eyes.filter(eye => model.sees(room, eye, spot)) == [post.view.eye]
    expect model.is_inside(post.duty, spot)
  }
}
