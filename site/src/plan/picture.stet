// The findings as shapes and words in pixels. The screen and the exhibit both draw one of these.
import ../findings/findings { Findings, Fit }
import ../findings/placed { Placed, Whereabouts }
import ../rules/scene { Mark }
import ../rules/sight { Verdict }
import ../rules/thing { Point }
import ./camera { Camera, to_screen }
import ./labeling { labels_for }
import ./labels { Label }

pub data Tape { key number: Int, from: Point, to: Point, fit: Fit, is_lit: Bool, distance: Text }

// `doubles` are the same line between the other places that its ends could have.
pub data Ray {
  key number: Int,
  from: Point,
  to: Point,
  verdict: Verdict,
  doubles: List<(Point, Point)>,
}

pub data Picture { figures: List<Placed>, tapes: List<Tape>, rays: List<Ray>, labels: List<Label> }

// The measurements in `lit` stand out. On paper, a tape has just its number.
pub fn Picture.of(
  found: Findings,
  camera: Camera,
  size: Point,
  lit: [Int],
  is_paper: Bool,
) -> Picture {
  figures = found.things.map(placed => Placed { ..placed, at: on_screen(placed.at, camera) })
  tapes = found.rows.map(row => Tape {
    number: row.measurement.number,
    from: pixel_of(found, camera, row.measurement.reading.from),
    to: pixel_of(found, camera, row.measurement.reading.to),
    fit: row.fit,
    is_lit: lit.has(row.measurement.number),
    distance: row.measurement.reading.distance.text,
  })

  rays = List.filled_by(found.sightings.size, at => ray_for(at + 1, found, camera))
  Picture { figures, tapes, rays, labels: labels_for(found, figures, tapes, rays, size, is_paper) }
}

// The jury's copy, without the tapes, their labels or the room for error. An approximate figure
// keeps its mark, since nothing else on that copy says that it's only sketched.
pub fn Picture.plain(self) -> Picture {
  claim result.figures.size == @figures.size and every at, it in result.figures {
    it.standing == @figures[at].standing
      and identical(it.at.points, @figures[at].at.points)
      and identical(it.at.ghosts, @figures[at].at.ghosts)
  }

  claim identical(result.rays, @rays)
  claim every label in @labels {
    if label.style is :approximate | :mirrored {
      any kept in result.labels { identical(kept, label) }
    }
  }

  Picture {
    figures: @figures.map(it => Placed { ..it, at: Whereabouts { ..it.at, regions: [] } }),
    tapes: [],
    rays: @rays,
    labels: @labels.filter(label => label.style is not :tape | :conflict),
  }
}

fn ray_for(number: Int, found: Findings, camera: Camera) -> Ray {
  sighting = found.sightings[number - 1]
  Ray {
    number,
    from: pixel_of(found, camera, Mark { thing: sighting.line.eye }),
    to: pixel_of(found, camera, Mark { thing: sighting.line.target }),
    verdict: sighting.verdict,
    doubles: sighting.doubles.map(((from, to)) => (to_screen(camera, from), to_screen(camera, to))),
  }
}

fn pixel_of(found: Findings, camera: Camera, mark: Mark) -> Point {
  to_screen(camera, found.point_at(mark) else panic("a scene names only its own points"))
}

fn on_screen(at: Whereabouts, camera: Camera) -> Whereabouts {
  Whereabouts {
    points: at.points.map(point => to_screen(camera, point)),
    ghosts: at.ghosts.map(ghost => ghost.map(point => to_screen(camera, point))),
    regions: at.regions.map(region => region.map(point => to_screen(camera, point))),
    margin: at.margin,
  }
}
