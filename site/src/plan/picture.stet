// The findings as shapes and words in pixels. The screen and the exhibit both draw one of these.
import ../findings/findings { Findings, Fit }
import ../findings/placed { Placed, Whereabouts }
import ../rules/names
import ../rules/scene { Mark }
import ../rules/sight { Verdict }
import ../rules/thing { Point, middle_of }
import ./camera { Bounds, Camera, to_screen }
import ./labels { Label, Lettering, Style }

pub data Tape { key number: Int, from: Point, to: Point, fit: Fit, is_lit: Bool, distance: Text }
pub data Ray { key number: Int, from: Point, to: Point, verdict: Verdict }
pub data Picture { figures: List<Placed>, tapes: List<Tape>, rays: List<Ray>, labels: List<Label> }

// With more tapes than this, writing every distance on the plan would bury it.
const few_tapes = 10

// The measurements in `lit` stand out. On paper, every tape has just its number.
pub fn Picture.of(
  found: Findings,
  camera: Camera,
  size: Point,
  lit: [Int],
  is_paper: Bool,
) -> Picture {
  figures = found.things.map(placed => Placed { ..placed, at: on_screen(placed.at, camera) })
  tapes = found.rows.map(row => Tape {
    number: row.measurement.number,
    from: pixel_of(found, camera, row.measurement.reading.from),
    to: pixel_of(found, camera, row.measurement.reading.to),
    fit: row.fit,
    is_lit: lit.has(row.measurement.number),
    distance: row.measurement.reading.distance.text,
  })

  rays = List.filled_by(found.sightings.size, at => Ray {
    number: at + 1,
    from: pixel_of(found, camera, Mark { thing: found.sightings[at].line.eye }),
    to: pixel_of(found, camera, Mark { thing: found.sightings[at].line.target }),
    verdict: found.sightings[at].verdict,
  })

  var lettering = Lettering(size)
  for ray in rays {
    lettering.avoid(ray.to + (ray.from - ray.to).normalize_or_zero() * 20.0, 6.0)
  }

  taped = found.rows.flat_map(row => [
    row.measurement.reading.from.thing,
    row.measurement.reading.to.thing,
  ])
  for figure in figures {
    label_points(edit lettering, figure, is_taped: taped.has(figure.id))
  }

  for figure in figures.sorted_by(it => it.thing.kind == :street) {
    label_figure(edit lettering, figure)
  }

  for ray in rays {
    lettering.add_along(
      "V{ray.number} {ray.verdict.label}",
      style_of(ray.verdict),
      ray.from,
      ray.from.mix(ray.to, 0.7),
    )
  }

  for tape in tapes.sorted_by(it => it.fit != :conflict) {
    style: Style = if tape.fit == :conflict { :conflict } else { :tape }
    if is_paper {
      lettering.add_along("M{tape.number}", style, tape.from, tape.to)
    } else if tape.is_lit or tape.fit == :conflict or tapes.size <= few_tapes {
      lettering.add_along("M{tape.number} · {tape.distance}", style, tape.from, tape.to)
    }
  }

  Picture { figures, tapes, rays, labels: lettering.labels }
}

fn pixel_of(found: Findings, camera: Camera, mark: Mark) -> Point {
  to_screen(camera, found.point_at(mark) else panic("a scene names only its own points"))
}

fn on_screen(at: Whereabouts, camera: Camera) -> Whereabouts {
  Whereabouts {
    points: at.points.map(point => to_screen(camera, point)),
    ghosts: at.ghosts.map(ghost => ghost.map(point => to_screen(camera, point))),
    regions: at.regions.map(region => region.map(point => to_screen(camera, point))),
    margin: at.margin,
  }
}

table style_of(verdict: Verdict) -> Style {
  :clear     => :clear
  :blocked   => :blocked
  :uncertain => :uncertain
}

// A street's corners mean nothing unless a tape was held to them.
fn label_points(edit lettering: Lettering, figure: Placed, is_taped: Bool = false) {
  (points, kind) = (figure.at.points, figure.thing.kind)
  if not kind.has_corners() {
    for point in points + figure.at.ghosts.flat_map(it => it) { lettering.avoid(point, 9.0) }
  } else if is_taped or kind != :street {
    for corner, point in points {
      outward = (point - points[(corner + 1) % 4]).normalize_or_zero()
        + (point - points[(corner + 3) % 4]).normalize_or_zero()
      lettering.add(names.of_corner(corner), :corner, [point + outward * 7.0])
    }
  }
}

fn label_figure(edit lettering: Lettering, figure: Placed) {
  (name, is_street) = (figure.thing.name, figure.thing.kind == :street)
  (text, style) = match figure.standing {
    :fixed => (name, Style.thing)
    :mirrored => ("{name} (here?)", Style.mirrored)
    :approximate => ("{name} (approx.)", Style.approximate)
  }

  if is_street {
    lettering.add(text, style, along_middle(figure.at.points))
  } else {
    label_shape(edit lettering, text, style, figure.at.points)
  }

  for ghost in figure.at.ghosts {
    label_shape(edit lettering, "{name} (or here?)", :mirrored, ghost)
  }
}

// A name goes inside its shape if there's room.
fn label_shape(edit lettering: Lettering, text: Str, style: Style, points: [Point]) {
  bounds = Bounds.around(points) else return
  if bounds.size().x > F64(text.char_count()) * style.letter + 30.0 {
    lettering.add(text, style, [middle_of(points)])
  } else {
    lettering.add_beside(text, style, bounds)
  }
}

// Places down the middle of a street, starting near its ends, where less happens.
fn along_middle(corners: [Point]) -> List<Point> {
  (length, width) = (corners[1] - corners[0], corners[2] - corners[1])
  axis = if length.length() > width.length() { length } else { width }
  [-0.4, 0.4, -0.3, 0.3, 0.0].map(share => middle_of(corners) + axis * share)
}
