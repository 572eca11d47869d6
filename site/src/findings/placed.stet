// Where each thing is drawn, and where else it could be.
import ../rules/length { to_microns }
import ../rules/support { Standing }
import ../rules/scene { Scene }
import ../rules/thing { Point, Pose, Thing, middle_of, toward }
import ../solver/estimate { Estimates }
import ../solver/construction { same_place }
import ../solver/survey { Survey }

pub data Whereabouts {
  points: List<Point>,
  ghosts: List<List<Point>> = [],   // Its other possible positions.
  regions: List<List<Point>> = [],  // Polygons round where its points could be, in any position.
  margin: Size = 0,                 // How far out the drawn position could be, in microns.
}

// Whether one of its other positions is nearer to `place` than the drawn one is.
pub fn Whereabouts.is_nearer_a_ghost(self, place: Point) -> Bool {
  drawn = (middle_of(@points) - place).length()
  @ghosts.any(ghost => (middle_of(ghost) - place).length() < drawn)
}

// Going to this one, again and again, visits every position. They're taken in order along a slant,
// since a street's are so often level with each other.
pub fn Whereabouts.next_ghost(self) -> List<Point>? {
  ghosts = @ghosts.sorted_by(along_a_slant)
  ghosts.first_where(it => along_a_slant(it) > along_a_slant(@points)) else try ghosts.first()
}

fn along_a_slant(points: [Point]) -> F64 { middle_of(points).dot(toward(1.0)) }

// The same positions, with the one that's nearest to `points` drawn there.
pub fn Whereabouts.drawn_at(self, points: [Point]) -> Whereabouts {
  claim result.ghosts.size == @ghosts.size

  var at = Whereabouts { ..copy self, points: copy points }
  if @ghosts.is_empty() {
    own = @regions.chunks(points.size)
      .map(regions => Position { points: at.points, regions: copy regions })
    at.margin = to_microns(own.map(it => it.farthest_from(points)).max() else 0.0)
  } else if @is_nearer_a_ghost(middle_of(points)) {
    gaps = @ghosts.map(ghost => (middle_of(ghost) - middle_of(points)).length())
    nearest = gaps.find_where(gap => gaps.all(other => gap <= other)) else panic("it has a ghost")
    at.ghosts[nearest] = @points
  }

  at
}

// `unflipped` is where its points would be drawn if nothing had ever been flipped.
pub data Placed {
  key id: Int,
  thing: Thing,
  standing: Standing,
  at: Whereabouts,
  unflipped: List<Point>,
  is_low: Bool,  // Whether it's marked as too low, with no height in use to outrank that.
}

pub fn Placed.can_block(self) -> Bool {
  claim result == (@thing.kind is :van | :car | :building | :hedge and not @is_low)

  @thing.kind.role == :obstacle and not @is_low
}

// A flip can carry a loose thing along with it, which mustn't get into the sketch. This takes a
// change to the thing as it's drawn, and makes that change where it would be with no flips.
pub fn Placed.without_flips(self, pose: Pose) -> Pose {
  (drawn, own) = (Pose.around(@at.points), Pose.around(@unflipped))
  Pose(
    pose.center() + (own.center() - drawn.center()),
    pose.heading + (own.heading - drawn.heading),
    pose.length + (own.length - drawn.length),
    pose.width + (own.width - drawn.width),
  )
}

// One position that fits the measurements, in the drawing's frame.
data Position { points: List<Point>, regions: List<List<Point>> }

fn Position.farthest_from(self, points: [Point]) -> F64 {
  var farthest = 0.0
  for at, region in @regions {
    for edge in region { farthest = max(farthest, (edge - points[at]).length()) }
  }

  farthest
}

// A thing can be in a group that flips without going anywhere itself.
fn Position.is_at(self, points: [Point]) -> Bool {
  margin = max(@farthest_from(@points), same_place)
  for at, point in @points {
    if (point - points[at]).length() > margin { return false }
  }

  true
}

fn positions(survey: Survey, points: [Int]) -> List<Position> {
  (built, frame) = (survey.drawing.construction, survey.drawing.frame)
  if not points.all(point => built.order.has(point)) { return [] }
  ways = built.arrangements(points) else panic("a thing's corners are all in one group")
  ways.map(way => Position {
    points: points.map(point => frame.apply(way[point].at)),
    regions: points.map(point => way[point].region().map(edge => frame.apply(edge))),
  })
}

pub fn Whereabouts.of(survey: Survey, id: Int) -> Whereabouts {
  points = survey.network.points_of(id)
  var found = Whereabouts { points: points.map(point => survey.drawing.layout[point]) }
  for rank, position in positions(survey, points).sorted_by(it => it.farthest_from(found.points)) {
    found.regions.extend(position.regions)
    if rank == 0 or position.is_at(found.points) {
      found.margin = max(found.margin, to_microns(position.farthest_from(found.points)))
    } else if not found.ghosts.any(ghost => position.is_at(ghost)) {
      found.ghosts.push(position.points)
    }
  }

  found
}

// Every other pair of places that two single points could have together.
pub fn other_lines(survey: Survey, from: Placed, to: Placed) -> List<(Point, Point)> {
  points = [from.id, to.id].map(id => survey.network.points_of(id)[0])
  var lines: List<(Point, Point)> = [(from.at.points[0], to.at.points[0])]
  for way in survey.drawing.construction.arrangements(points) else [] {
    line = (from.at.place_in(survey, way, points[0]), to.at.place_in(survey, way, points[1]))
    if not lines.has(line) { lines.push(line) }
  }

  copy lines[1..]
}

// Whichever of a single point's places it has when things are arranged this way.
fn Whereabouts.place_in(self, survey: Survey, way: Estimates, point: Int) -> Point {
  at = survey.drawing.frame.apply(way.get(point)?.at else return @points[0])
  places = @points + @ghosts.map(ghost => ghost[0])
  places.min_by(place => (place - at).length()) else panic("a thing is drawn somewhere")
}

// The poses that put a mirrored thing in whichever of its positions is nearest to `place`, along
// with all that flips with it.
pub fn poses_near(scene: Scene, id: Int, place: Point) -> List<(Int, Pose)> {
  survey = Survey.of(scene)
  ways = survey.drawing.construction.arrangements(survey.network.points_of(id)) else []
  way = ways.min_by(it => ((pose_in(survey, it, id)?.center() else place) - place).length())
    else return []
  scene.things.keys().filter_map(other => {
    is_settled =
      survey.network.points_of(other).all(it => survey.drawing.construction.settled.has(it))
    if is_settled { none } else { (other, try pose_in(survey, way, other)) }
  })
}

fn pose_in(survey: Survey, way: Estimates, id: Int) -> Pose? {
  points = survey.network.points_of(id)
  if not points.all(point => way.has(point)) { return none }
  Pose.around(points.map(point => survey.drawing.frame.apply(way[point].at)))
}
