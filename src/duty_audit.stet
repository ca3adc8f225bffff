// Checks that a post's duty is all of the floor that nobody else sees, and nothing more.
part of audit

// Whether the cells are just the floor that goes unseen without this post, apart from lines with no
// area.
pub spec fn is_duty_of(walls: [Segment], views: [View], post: Int, duty: [Cell]) -> Bool {
  every p: Place {
    if is_off_lines(p) { any_holds(duty, p) == is_lone(walls, views, post, p) }
  }
}

pub fn are_true_duties(floor: Tiling, views: [View], duties: [List<Cell>]) -> Bool {
  proved require every view in views { is_true(floor, view) }
  claim if result {
    duties.size == views.size
      and every i in 0..views.size { is_duty_of(floor.walls, views, i, duties[i]) }
  }

  if duties.size != views.size { return false }
  if not every i in 0..views.size { is_all_floor(floor, views[i], duties[i]) } { return false }
  if not are_out_of_sight(views, duties) or not leave_nothing_out(floor, views, duties) {
    return false
  }

  proof duties_are_lone_floor(floor, views, duties)
  true
}

// The view only serves to say which triangles to try.
fn is_all_floor(floor: Tiling, view: View, duty: [Cell]) -> Bool {
  claim if result { is_in_triangles(floor, duty) }

  tiles = view.glimpses.map(glimpse => tile(floor.triangles[glimpse.triangle]))
  duty.all(cell => tiles.any(each => cell.is_within(each.edges)))
}

// Whether no post's duty has any area in common with another post's view.
fn are_out_of_sight(views: [View], duties: [List<Cell>]) -> Bool {
  claim if result { are_unshared(views, duties) }

  every other in 0..views.size {
    every post in 0..duties.size { other == post or are_clear(duties[post], views[other].fan) }
  }
}

fn are_clear(a: [Cell], b: [Cell]) -> Bool {
  claim if result { share_nothing(a, b) }

  a.all(cell => b.all(other => cell.is_clear_of(other)))
}

fn leave_nothing_out(floor: Tiling, views: [View], duties: [List<Cell>]) -> Bool {
  proved require duties.size == views.size
  claim if result { are_all_relieved(floor, views, duties) }

  watchers = list_watchers(floor, views)
  every i in 0..floor.triangles.size {
    is_accounted_for(floor.triangles[i], views, duties, watchers[i])
  }
}

// Whether, during any one post's break, all of the triangle is in that post's duty or in another's
// view. Only the posts that it takes to see the triangle at all have to be tried.
fn is_accounted_for(
  points: [Point; 3],
  views: [View],
  duties: [List<Cell>],
  watchers: [Int],
) -> Bool {
  proved require duties.size == views.size
  claim if result {
    every post in 0..views.size { is_relieved(points, views, post, duties[post]) }
  }

  cover = find_cover([tile(points)], views, watchers) else return false
  for at, post in cover {
    invariant every done in cover[..at] {
      0 <= done < views.size and is_relieved(points, views, done, duties[done])
    }

    rest = without_cells([tile(points)], duties[post])
    if find_cover(rest, views, watchers.filter(other => other != post)) is none { return false }
  }

  true
}
