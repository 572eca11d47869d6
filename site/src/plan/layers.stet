// What's painted over what, so that nothing on a plan is hidden. Everything here is in pixels.
import ../findings/placed { Placed }
import ../rules/thing { Point }
import ./footprint { Footprint, symbol_radius }
import ./shape { area_of, covers }

// They're painted in this order. `lines` are the tapes, the room for error and the lines of sight,
// which hide nothing.
pub type Layer = streets | obstacles | lines | symbols

// A layer's figures, in the order that they're painted. Obstacles go largest first, so that each
// lies on what it stands in.
pub fn Layer.among(self, figures: [Placed]) -> List<Placed> {
  match self {
    :streets => figures.filter(it => it.thing.kind == :street)
    :obstacles =>
      figures.filter(it => it.thing.kind.role == :obstacle).sorted_by(it => -area_of(it.at.points))
    :lines => []
    :symbols => figures.filter(it => not it.thing.kind.has_corners())
  }
}

// One position of a figure.
pub data Trace { figure: Placed, points: List<Point>, is_double: Bool }

// The positions that something may be painted over. Their outlines are drawn again, on top.
pub fn traces(figures: [Placed]) -> List<Trace> {
  painted = Layer.all.flat_map(layer => layer.among(figures))
  var found = List<Trace>()
  for at, figure in painted {
    is_covered = if figure.thing.kind == :street {
      is_buried(figure, figures)
    } else {
      is_under_any(figure.at.points, painted[at + 1..])
    }

    if is_covered {
      found.push(Trace { figure, points: figure.at.points, is_double: false })
    }

    // A figure is painted over its own other positions.
    for ghost in figure.at.ghosts {
      if is_under_any(ghost, painted[at..]) {
        found.push(Trace { figure, points: ghost, is_double: true })
      }
    }
  }

  found
}

// Streets don't count, since even their own other positions are painted after all their pavement.
fn is_under_any(points: [Point], later: [Placed]) -> Bool {
  later.any(it => it.thing.kind != :street and could_hide(it.at.points, points))
}

// Streets are meant to join where they cross, so one is traced only if its curb is covered all
// round.
fn is_buried(street: Placed, figures: [Placed]) -> Bool {
  corners = street.at.points
  middles = List.filled_by(4, at => corners[at].mix(corners[(at + 1) % 4], 0.5))
  others = figures.filter(it => it.id != street.id and it.thing.kind.has_corners())
  (corners + middles).all(point => others.any(it => covers(it.at.points, point, symbol_radius)))
}

// A symbol can't hide a rectangle that's much larger than itself.
fn could_hide(upper: [Point], lower: [Point]) -> Bool {
  (over, under) = (Footprint.of(upper).bounds, Footprint.of(lower).bounds)
  over.overlap(under) > 0.0
    and (upper.size > 1 or under.size().max_abs_component() < 4.0 * symbol_radius)
}
