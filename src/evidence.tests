import ./cells { left_of }
import ./plane { max_coordinate, point }
import ./samples { ell, room_of }

test "a roomy duty gives whole centimeters, and a tight one decimals" {
  roomy = cells.triangle([point(300, 0), point(600, 0), point(600, 150)])
  expect "{lone_spot(ell().walls(), [point(0, 500)], [roomy])}" == "(500, 50)"
  tight = cells.triangle([point(599, 0), point(600, 0), point(600, 1)])
  expect "{lone_spot(ell().walls(), [point(0, 500)], [tight])}" == "(599.7, 0.3)"
}

test "a sliver that's too thin for decimals gives a fraction" {
  far = max_coordinate
  room = room_of([(-far, -far + 1), (0, 0), (1, -far), (far, far - 2), (-far, far)])
  post = point(far - 1, far - 2)
  floor = cells.triangle([point(-far, -far + 1), point(0, 0), point(-far, far)])
  sliver = floor.clip(left_of(post, point(0, 0))) else panic("the corner hides a sliver")

  spot = lone_spot(room.walls(), [post], [sliver])
  expect sliver.surrounds(spot) and "{spot}".contains("/")
}
