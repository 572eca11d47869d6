// The findings as shapes and words in pixels. The screen and the exhibit both draw one of these.
import ../findings/findings { Findings, Fit }
import ../findings/placed { Placed, Whereabouts }
import ../rules/names
import ../rules/scene { Mark }
import ../rules/sight { Verdict }
import ../rules/thing { Point, middle_of }
import ./camera { Bounds, Camera, to_screen }
import ./footprint { Footprint, symbol_radius }
import ./labels { Label, Lettering, Style, Surroundings }

pub data Tape { key number: Int, from: Point, to: Point, fit: Fit, is_lit: Bool, distance: Text }

// `doubles` are the same line between the other places that its ends could have.
pub data Ray {
  key number: Int,
  from: Point,
  to: Point,
  verdict: Verdict,
  doubles: List<(Point, Point)>,
}

pub data Picture { figures: List<Placed>, tapes: List<Tape>, rays: List<Ray>, labels: List<Label> }

// With more tapes than this, writing every distance on the plan would bury it.
const few_tapes = 10

// The measurements in `lit` stand out. On paper, a tape has just its number.
pub fn Picture.of(
  found: Findings,
  camera: Camera,
  size: Point,
  lit: [Int],
  is_paper: Bool,
) -> Picture {
  figures = found.things.map(placed => Placed { ..placed, at: on_screen(placed.at, camera) })
  tapes = found.rows.map(row => Tape {
    number: row.measurement.number,
    from: pixel_of(found, camera, row.measurement.reading.from),
    to: pixel_of(found, camera, row.measurement.reading.to),
    fit: row.fit,
    is_lit: lit.has(row.measurement.number),
    distance: row.measurement.reading.distance.text,
  })

  rays = List.filled_by(found.sightings.size, at => ray_for(at + 1, found, camera))

  // A verdict may have to take a name's place, and then the name finds another.
  verdicts = verdict_labels(found, figures, rays, size)
  var lettering = Lettering(size)
  for label in verdicts { lettering.reserve(label) }
  label_figures(edit lettering, found, figures, rays)
  for label in verdicts { lettering.put(label) }
  label_tapes(edit lettering, tapes, is_paper)
  Picture { figures, tapes, rays, labels: lettering.labels }
}

// The jury's copy, without the tapes, their labels or the room for error. An approximate figure
// keeps its mark, since nothing else on that copy says that it's only sketched.
pub fn Picture.plain(self) -> Picture {
  claim result.figures.size == @figures.size and every at, it in result.figures {
    it.standing == @figures[at].standing
      and identical(it.at.points, @figures[at].at.points)
      and identical(it.at.ghosts, @figures[at].at.ghosts)
  }

  claim identical(result.rays, @rays)
  claim every label in @labels {
    if label.style is :approximate | :mirrored {
      any kept in result.labels { identical(kept, label) }
    }
  }

  Picture {
    figures: @figures.map(it => Placed { ..it, at: Whereabouts { ..it.at, regions: [] } }),
    tapes: [],
    rays: @rays,
    labels: @labels.filter(label => label.style is not :tape | :conflict),
  }
}

// A verdict may lie on a street or a building, but a jury has to see who looked, and past what.
fn verdict_labels(found: Findings, figures: [Placed], rays: [Ray], size: Point) -> List<Label> {
  var lettering = Lettering(size)
  label_figures(edit lettering, found, figures, rays)
  count = lettering.labels.size

  shown = figures.filter(it => it.thing.kind is :van | :car | :hedge | :witness | :spot)
  landmarks = figures.filter(it => it.thing.kind.role == :landmark)
  var around = Surroundings {
    shapes: footprints(shown),
    landmarks: footprints(landmarks),
    lines: [],
  }

  for ray in rays {
    around.lines = rays.filter(it => it.number != ray.number).map(it => (it.from, it.to))
    text = "V{ray.number} {ray.verdict.label}"
    lettering.add_verdict(text, style_of(ray.verdict), ray.from, ray.to, around)
  }

  copy lettering.labels[count..]
}

fn footprints(figures: [Placed]) -> List<Footprint> {
  figures.flat_map(it => it.at.ghosts + [it.at.points]).map(points => Footprint.of(points))
}

fn label_figures(edit lettering: Lettering, found: Findings, figures: [Placed], rays: [Ray]) {
  // A target's name keeps off the lines that arrive at it.
  for ray in rays {
    lettering.avoid(ray.to + (ray.from - ray.to).normalize_or_zero() * 20.0, 6.0)
  }

  for figure in figures {
    is_taped = found.rows.any(row => row.measurement.reading.touches(figure.id))
    label_points(edit lettering, figure, is_taped: is_taped)
  }

  for figure in figures.sorted_by(it => it.thing.kind == :street) {
    label_figure(edit lettering, figure)
  }
}

// A label would hide most of a tape that's shorter than this, such as the end of a van.
const shortest_labeled = 50.0

fn label_tapes(edit lettering: Lettering, tapes: [Tape], is_paper: Bool) {
  for tape in tapes.sorted_by(it => it.fit != :conflict) {
    style: Style = if tape.fit == :conflict { :conflict } else { :tape }
    has_room =
      (tape.to - tape.from).length() >= shortest_labeled and (is_paper or tapes.size <= few_tapes)
    if not (has_room or tape.is_lit or tape.fit == :conflict) { continue }
    text = if is_paper { "M{tape.number}" } else { "M{tape.number} · {tape.distance}" }
    lettering.add_along(text, style, tape.from, tape.to)
  }
}

fn ray_for(number: Int, found: Findings, camera: Camera) -> Ray {
  sighting = found.sightings[number - 1]
  Ray {
    number,
    from: pixel_of(found, camera, Mark { thing: sighting.line.eye }),
    to: pixel_of(found, camera, Mark { thing: sighting.line.target }),
    verdict: sighting.verdict,
    doubles: sighting.doubles.map(((from, to)) => (to_screen(camera, from), to_screen(camera, to))),
  }
}

fn pixel_of(found: Findings, camera: Camera, mark: Mark) -> Point {
  to_screen(camera, found.point_at(mark) else panic("a scene names only its own points"))
}

fn on_screen(at: Whereabouts, camera: Camera) -> Whereabouts {
  Whereabouts {
    points: at.points.map(point => to_screen(camera, point)),
    ghosts: at.ghosts.map(ghost => ghost.map(point => to_screen(camera, point))),
    regions: at.regions.map(region => region.map(point => to_screen(camera, point))),
    margin: at.margin,
  }
}

table style_of(verdict: Verdict) -> Style {
  :clear     => :clear
  :blocked   => :blocked
  :uncertain => :uncertain
}

// A street's corners mean nothing unless a tape was held to them.
fn label_points(edit lettering: Lettering, figure: Placed, is_taped: Bool = false) {
  (points, kind) = (figure.at.points, figure.thing.kind)
  if not kind.has_corners() {
    for point in points + figure.at.ghosts.flat_map(it => it) {
      lettering.avoid(point, symbol_radius)
    }
  } else if is_taped or kind != :street {
    for corner, point in points {
      outward = (point - points[(corner + 1) % 4]).normalize_or_zero()
        + (point - points[(corner + 3) % 4]).normalize_or_zero()
      lettering.add(names.of_corner(corner), :corner, [point + outward * 7.0])
    }
  }
}

fn label_figure(edit lettering: Lettering, figure: Placed) {
  (name, is_street) = (figure.thing.name, figure.thing.kind == :street)
  (text, style) = match figure.standing {
    :fixed => (name, Style.thing)
    :mirrored => ("{name} (here?)", Style.mirrored)
    :approximate => ("{name} (approx.)", Style.approximate)
  }

  if is_street {
    lettering.add(text, style, along_middle(figure.at.points))
  } else {
    label_shape(edit lettering, text, style, figure.at.points)
  }

  for ghost in figure.at.ghosts {
    label_shape(edit lettering, "{name} (or here?)", :mirrored, ghost)
  }
}

// A name goes inside its shape if there's room.
fn label_shape(edit lettering: Lettering, text: Str, style: Style, points: [Point]) {
  bounds = Bounds.around(points) else return
  if bounds.size().x > F64(text.char_count()) * style.letter + 30.0 {
    // Someone may be sitting in the middle.
    aside = (points[1] - points[0]) * 0.28
    lettering.add(text, style, [0.0, -1.0, 1.0].map(side => middle_of(points) + aside * side))
  } else {
    lettering.add_beside(text, style, bounds)
  }
}

// Places down the middle of a street, starting near its ends, where less happens.
fn along_middle(corners: [Point]) -> List<Point> {
  (length, width) = (corners[1] - corners[0], corners[2] - corners[1])
  axis = if length.length() > width.length() { length } else { width }
  [-0.4, 0.4, -0.3, 0.3, 0.0].map(share => middle_of(corners) + axis * share)
}
