// What's written on a picture, and the places that each label could go. Everything here is in
// pixels.
import ../findings/findings { Findings }
import ../findings/placed { Placed }
import ../rules/names
import ../rules/thing { Point, middle_of }
import ./camera { Bounds }
import ./footprint { symbol_radius }
import ./labels { Label, Lettering, Style }
import ./picture { Ray, Tape }
import ./verdicts { verdict_labels }

// A verdict keeps off the names if it can, but it may have to take one's place. Tapes come last.
pub fn labels_for(
  found: Findings,
  figures: [Placed],
  tapes: [Tape],
  rays: [Ray],
  size: Point,
  is_paper: Bool,
) -> List<Label> {
  var lettering = Lettering(size)
  label_figures(edit lettering, found, figures, rays)
  lettering.impose(verdict_labels(rays, figures, lettering.labels(), size))
  label_tapes(edit lettering, tapes, is_paper)
  lettering.labels()
}

fn label_figures(edit lettering: Lettering, found: Findings, figures: [Placed], rays: [Ray]) {
  // A target's name keeps off the lines that arrive at it.
  for ray in rays {
    lettering.avoid(ray.to + (ray.from - ray.to).normalize_or_zero() * 20.0, 6.0)
  }

  for figure in figures {
    is_taped = found.rows.any(row => row.measurement.reading.touches(figure.id))
    label_points(edit lettering, figure, is_taped: is_taped)
  }

  for figure in figures.sorted_by(it => it.thing.kind == :street) {
    label_figure(edit lettering, figure)
  }
}

// A street's corners mean nothing unless a tape was held to them.
fn label_points(edit lettering: Lettering, figure: Placed, is_taped: Bool = false) {
  (points, kind) = (figure.at.points, figure.thing.kind)
  if not kind.has_corners() {
    for point in points + figure.at.ghosts.flat_map(it => it) {
      lettering.avoid(point, symbol_radius)
    }
  } else if is_taped or kind != :street {
    for corner, point in points {
      outward = (point - points[(corner + 1) % 4]).normalize_or_zero()
        + (point - points[(corner + 3) % 4]).normalize_or_zero()
      lettering.add(names.of_corner(corner), :corner, [point + outward * 7.0])
    }
  }
}

fn label_figure(edit lettering: Lettering, figure: Placed) {
  (name, is_street) = (figure.thing.name, figure.thing.kind == :street)
  (text, style) = match figure.standing {
    :fixed => (name, Style.thing)
    :mirrored => ("{name} (here?)", Style.mirrored)
    :approximate => ("{name} (approx.)", Style.approximate)
  }

  if is_street {
    lettering.add(text, style, along_middle(figure.at.points))
  } else {
    label_shape(edit lettering, text, style, figure.at.points)
  }

  for ghost in figure.at.ghosts {
    label_shape(edit lettering, "{name} (or here?)", :mirrored, ghost)
  }
}

// A name goes inside its shape if there's room.
fn label_shape(edit lettering: Lettering, text: Str, style: Style, points: [Point]) {
  bounds = Bounds.around(points) else return
  if bounds.size().x > F64(text.char_count()) * style.letter + 30.0 {
    // Someone may be sitting in the middle.
    aside = (points[1] - points[0]) * 0.28
    lettering.add(text, style, [0.0, -1.0, 1.0].map(side => middle_of(points) + aside * side))
  } else {
    lettering.add_beside(text, style, bounds)
  }
}

// Places down the middle of a street, starting near its ends, where less happens.
fn along_middle(corners: [Point]) -> List<Point> {
  (length, width) = (corners[1] - corners[0], corners[2] - corners[1])
  axis = if length.length() > width.length() { length } else { width }
  [-0.4, 0.4, -0.3, 0.3, 0.0].map(share => middle_of(corners) + axis * share)
}

// With more tapes than this, writing every distance on the plan would bury it.
const few_tapes = 10

// A label would hide most of a tape that's shorter than this, such as the end of a van.
const shortest_labeled = 50.0

fn label_tapes(edit lettering: Lettering, tapes: [Tape], is_paper: Bool) {
  for tape in tapes.sorted_by(it => it.fit != :conflict) {
    style: Style = if tape.fit == :conflict { :conflict } else { :tape }
    has_room =
      (tape.to - tape.from).length() >= shortest_labeled and (is_paper or tapes.size <= few_tapes)
    if not (has_room or tape.is_lit or tape.fit == :conflict) { continue }
    text = if is_paper { "M{tape.number}" } else { "M{tape.number} · {tape.distance}" }
    lettering.add_along(text, style, tape.from, tape.to)
  }
}
