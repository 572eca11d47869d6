// What's painted over what, so that nothing on a plan is hidden. Everything here is in pixels.
import ../findings/placed { Placed }
import ../rules/thing { Point }
import ./footprint { Footprint, symbol_radius }
import ./grip { area_of, covers }

// The rectangles that aren't streets, largest first, so that each lies on what it stands in.
pub fn solids(figures: [Placed]) -> List<Placed> {
  figures.filter(it => it.thing.kind.role == :obstacle).sorted_by(it => -area_of(it.at.points))
}

pub fn symbols(figures: [Placed]) -> List<Placed> {
  figures.filter(it => not it.thing.kind.has_corners())
}

// One position of a figure.
pub data Trace { figure: Placed, points: List<Point>, is_double: Bool }

// The positions that something may be painted over. Their outlines are drawn again, on top.
pub fn traces(figures: [Placed]) -> List<Trace> {
  streets = figures.filter(it => it.thing.kind == :street)
  painted = streets + solids(figures) + symbols(figures)
  var found = List<Trace>()
  for at, figure in painted {
    is_covered = if at < streets.size {
      is_buried(figure, figures)
    } else {
      painted[at + 1..].any(other => could_hide(other.at.points, figure.at.points))
    }

    if is_covered {
      found.push(Trace { figure, points: figure.at.points, is_double: false })
    }

    for ghost in figure.at.ghosts {
      if painted[max(at, streets.size)..].any(other => could_hide(other.at.points, ghost)) {
        found.push(Trace { figure, points: ghost, is_double: true })
      }
    }
  }

  found
}

// Streets are meant to join where they cross, so one is traced only if its curb is covered all
// round.
fn is_buried(street: Placed, figures: [Placed]) -> Bool {
  corners = street.at.points
  middles = List.filled_by(4, at => corners[at].mix(corners[(at + 1) % 4], 0.5))
  others = figures.filter(it => it.id != street.id and it.thing.kind.has_corners())
  (corners + middles).all(point => others.any(it => covers(it.at.points, point, symbol_radius)))
}

// A symbol can't hide a rectangle that's much larger than itself.
fn could_hide(upper: [Point], lower: [Point]) -> Bool {
  (over, under) = (Footprint.of(upper).bounds, Footprint.of(lower).bounds)
  over.overlap(under) > 0.0
    and (upper.size > 1 or under.size().max_abs_component() < 4.0 * symbol_radius)
}
