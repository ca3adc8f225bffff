// A set of people in a room, filed by the triangles that each one sees into.
import ./cells { Cell, HalfPlane, subtract }
import ./mesh { Mesh }
import ./plane { Point }
import ./sight { Glimpse, View }

pub type Crowd {
  pub readonly views: Map<Point, View>,
  watchers: List<Map<Point, List<[HalfPlane; 2]>>>,  // for each triangle, each watcher's wedges
}

// A piece of floor inside one triangle.
pub data Patch { triangle: Int, cell: Cell }

// The points have to be in the room.
pub fn Crowd.new(mesh: Mesh, eyes: [Point]) -> Crowd {
  var crowd = Crowd { views: Map(), watchers: List.filled(mesh.triangles.size, Map()) }
  for eye in eyes {
    crowd.add(sight.view_from(mesh, eye) else panic("{eye} is outside the room"))
  }

  crowd
}

pub fn Crowd.add(edit self, take view: View) {
  eye = view.eye
  if @views.has(eye) { return }
  for glimpse in view.glimpses {
    @watchers[glimpse.triangle].get_or_insert(eye, []).push(glimpse.wedge)
  }

  @views[eye] = view
}

pub fn Crowd.remove(edit self, eye: Point) {
  view = @views.swap_remove(eye) else panic("nobody stands at {eye}")
  for glimpse in view.glimpses { _ = @watchers[glimpse.triangle].swap_remove(eye) }
}

pub fn Crowd.view(self, eye: Point) -> read View {
  @views.get(eye) else panic("nobody stands at {eye}")
}

pub fn Crowd.all_who_glimpse(self, triangle: Int) -> List<Point> { @watchers[triangle].keys() }

// Returns the people who each see all of the patches, of which there has to be at least one.
pub fn Crowd.all_who_see(self, patches: [Patch]) -> List<Point> {
  var eyes = @all_who_glimpse(patches[0].triangle)
  for patch in patches { eyes.retain(eye => @sees_all(eye, patch)) }
  eyes
}

// There's a shadow between any two of a person's wedges, so a patch has to be within just one.
pub fn Crowd.sees_all(self, eye: Point, patch: Patch) -> Bool {
  @watchers[patch.triangle].get(eye) is some(wedges)
    and wedges.any(wedge => patch.cell.is_within(wedge))
}

// A person's duty is the floor that nobody else sees.
pub fn Crowd.duty(self, mesh: Mesh, eye: Point) -> List<Patch> {
  @view(eye).glimpses.flat_map(glimpse => @unseen_without([eye], mesh, glimpse))
}

// Returns the part of a glimpse that goes unseen while these people are away.
pub fn Crowd.unseen_without(self, away: [Point], mesh: Mesh, glimpse: Glimpse) -> List<Patch> {
  var unseen: List<Cell> = [glimpse.floor(mesh)], patches = List<Patch>()
  for watcher, wedges in @watchers[glimpse.triangle] {
    if away.has(watcher) { continue }
    for wedge in wedges { unseen = subtract(unseen, wedge) }
    if unseen.is_empty() { break }
  }

  for cell in take unseen { patches.push(Patch { triangle: glimpse.triangle, cell }) }
  patches
}

pub fn Crowd.is_spare(self, mesh: Mesh, eye: Point) -> Bool { @duty(mesh, eye).is_empty() }

// Whether there's a desk, and others see all that's seen from it. Someone has to be at any desk.
pub fn Crowd.is_desk_spare(self, mesh: Mesh) -> Bool {
  mesh.room.desk is some(desk) and @is_spare(mesh, desk)
}

// Returns the people who may be moved or dropped, which is everyone but whoever is at the desk.
pub fn Crowd.movable(self, mesh: Mesh) -> List<Point> {
  @views.keys().filter(eye => eye != mesh.room.desk)
}

// Drops people who have no duty, starting with those who see least. Dropping someone can only add
// to the others' duties, so one pass leaves nobody spare who is movable.
pub fn Crowd.drop_spares(edit self, mesh: Mesh) {
  areas = @movable(mesh).map(eye => (cells.total_area(@view(eye).fan), eye))
  for (_, eye) in areas.sorted_by(each => each.0) {
    if @is_spare(mesh, eye) { @remove(eye) }
  }
}
