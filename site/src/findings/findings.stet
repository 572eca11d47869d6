// All that the page works out from a scene. The plan, the panels and the exhibit only show this.
import ../rules/length { to_microns }
import ../rules/scene { Confirmation, Mark, Measurement, Reading, Scene }
import ../rules/support { Standing, is_chain, is_covered, standing_of }
import ../rules/thing { Kind, Point }
import ../solver/survey { Conflict, Survey }
import ./placed { Placed, Whereabouts }
import ./sighting { Sighting, are_judged_alike, rests_on_tapes, stand_alike, verdict_of }

pub table Fit | label: Str {
  fits        | "Fits"
  conflict    | "Conflict"
  set_aside   | "Set aside"
}

// A measurement beside the distance in the drawing, which is in microns.
pub data Row { measurement: Measurement, drawn: Size, fit: Fit }

pub data Findings {
  rows: List<Row>,
  things: List<Placed>,
  sightings: List<Sighting>,
  conflicts: List<Conflict>,
  located: List<Mark>,  // In order, so the first two are the baseline.
  is_oriented: Bool,  // Whether the sketch or a confirmation says which way round the scene is.
  confirmed: Confirmation?,  // The scene's confirmation, while it counts.
}

pub fn Findings.of(scene: Scene) -> Findings {
  // The table has each measurement just once, in order, and exactly as it was entered.
  claim result.rows.map(row => row.measurement) == scene.measurements

  // A row's drawn distance is between the places where the plan has its own two ends.
  claim every row in result.rows {
    row.drawn == drawn_distance(result.things, row.measurement.reading)
  }

  claim every row in result.rows { row.fit == fit_of(row.measurement, result.conflicts) }

  // The conflicts name just the solver's suspects, and are fair to each of them.
  claim has_no_scapegoat(result.conflicts, result.rows)
  claim if Survey.of(scene) returns solved {
    every number: Int {
      result.conflicts.any(it => it.suspects.has(number))
        == solved.conflicts.any(it => it.suspects.has(number))
    }
  }

  // Every thing is approximate unless a chain of trusted measurements reaches all its points.
  claim result.things.map(placed => placed.id) == scene.things.keys()
  claim every placed in result.things { identical(placed.thing, scene.things[placed.id]) }
  claim every placed in result.things {
    if placed.standing != :approximate {
      is_chain(trusted(scene.measurements, result.conflicts), result.located)
        and is_covered(placed.id, scene.things[placed.id].kind, result.located)
    }
  }

  // A standing comes from the survey, which has no flips, whatever is drawn.
  claim if Survey.of(scene) returns solved {
    result.located == chain_of(solved, scene.measurements) and every placed in result.things {
      placed.standing == standing_in(solved, placed.id, placed.thing.kind, result.located)
    }
  }

  // Where it's drawn comes from the scene without its heights, or who is in what.
  claim if Survey.of(scene) returns solved
      and solved.flipped_layout(scene.placement_only()) returns layout {
    every placed in result.things { identical(placed.at, drawn_in(solved, placed.id, layout)) }
  }

  // Nothing is called fixed if another position was found for it.
  claim every placed in result.things { placed.standing != :fixed or placed.at.ghosts.is_empty() }

  // No confirmation counts but the investigator's own, and only while its three points are located.
  claim if result.confirmed is some(it) {
    scene.confirmed == it
      and result.is_oriented
      and it.marks().all(mark => result.located.has(mark))
  }

  // A height in use outranks the mark of too low.
  claim every placed in result.things {
    placed.is_low == (placed.thing.is_low and scene.height_of(placed.id) is none)
  }

  // Each line of sight has one finding, which weighs every tall obstacle in the scene.
  claim result.sightings.map(sighting => sighting.line) == scene.sightlines
  claim if Survey.of(scene) returns solved {
    every sighting in result.sightings {
      sighting.verdict == verdict_of(scene, solved, sighting.line, result.things)
    }
  }

  claim every sighting in result.sightings {
    rests_on_tapes(sighting.verdict, scene, sighting.line, result.things)
  }

  claim every sighting in result.sightings { sighting.is_blocked_only_from_outside(scene) }

  survey = Survey.of(scene)
  located = chain_of(survey, scene.measurements)
  shown = survey.flipped_layout(scene.placement_only())
  things = scene.things.keys().map(id => place(scene, id, survey, located, shown))
  rows = scene.measurements.map(measurement => Row {
    measurement,
    drawn: drawn_distance(things, measurement.reading),
    fit: fit_of(measurement, survey.conflicts),
  })

  conflicts = fairly_grouped(survey.conflicts, rows)

  // How the suspects are grouped doesn't change which measurements are trusted.
  proof filter_same(
    scene.measurements,
    entry => fit_of(entry, conflicts) == :fits,
    entry => fit_of(entry, survey.conflicts) == :fits,
  )

  sightings = scene.sightlines.map(line => Sighting.of(scene, survey, line, things))
  built = survey.drawing.construction
  is_oriented = built.turn is not none
  counts = is_oriented
    and built.is_confirmed
    and scene.confirmed?.marks().all(mark => located.has(mark)) == true
  Findings {
    rows,
    things,
    sightings,
    conflicts,
    located,
    is_oriented,
    confirmed: if counts { scene.confirmed } else { none },
  }
}

// Scenes that differ only in their flips have the same standings and the same verdicts.
pub proof fn a_flip_is_no_evidence(first: Scene, second: Scene) {
  require identical(first.evidence_only(), second.evidence_only())
  claim if Findings.of(first) returns a and Findings.of(second) returns b {
    a.things.map(it => it.standing) == b.things.map(it => it.standing)
      and a.sightings.map(it => it.verdict) == b.sightings.map(it => it.verdict)
  }

  if Findings.of(first) returns a
      and Findings.of(second) returns b
      and Survey.of(first) returns solved {
    prove stand_alike(a.things, b.things)
    prove every at, line in first.sightlines {
      a.sightings[at].verdict == b.sightings[at].verdict
    } by {
      are_judged_alike(first, second, solved, line, a.things, b.things, a.things.size)
    }
  }
}

// Scenes that differ only in their heights, or in who is in what, have everything in the same place
// and with the same standing.
pub proof fn a_height_moves_nothing(first: Scene, second: Scene) {
  require identical(first.placement_only(), second.placement_only())
  claim if Findings.of(first) returns a and Findings.of(second) returns b {
    a.things.size == b.things.size and every at, it in a.things {
      it.standing == b.things[at].standing and identical(it.at, b.things[at].at)
    }
  }
}

// Choosing a copy changes no position, standing or verdict, nor any measurement's row.
pub proof fn a_copy_changes_no_finding(first: Scene, second: Scene) {
  require identical(first.in_full(), second.in_full())
  claim if Findings.of(first) returns a and Findings.of(second) returns b {
    identical(a.things, b.things)
      and a.sightings.map(it => it.verdict) == b.sightings.map(it => it.verdict)
      and a.rows == b.rows
  }
}

// The points that the solver located, unless the rules refuse its chain.
fn chain_of(survey: Survey, measurements: [Measurement]) -> List<Mark> {
  proposed = survey.drawing.construction.order.map(point => survey.network.marks[point])
  if is_chain(trusted(measurements, survey.conflicts), proposed) { proposed } else { [] }
}

spec fn standing_in(survey: Survey, id: Int, kind: Kind, located: [Mark]) -> Standing {
  standing_of(id, kind, located, Whereabouts.of(survey, id).ghosts.size + 1)
}

spec fn drawn_in(survey: Survey, id: Int, layout: [Point]) -> Whereabouts {
  Whereabouts.of(survey, id).drawn_at(survey.network.points_of(id).map(point => layout[point]))
}

// The measurements that are neither set aside nor in conflict.
fn trusted(measurements: [Measurement], conflicts: [Conflict]) -> List<Measurement> {
  claim every tape in result { measurements.has(tape) and fit_of(tape, conflicts) == :fits }

  measurements.filter(entry => fit_of(entry, conflicts) == :fits)
}

fn fit_of(measurement: Measurement, conflicts: [Conflict]) -> Fit {
  spec is_suspect = any conflict in conflicts { conflict.suspects.has(measurement.number) }
  claim (result == :set_aside) == measurement.is_set_aside
  claim (result == :fits) == (not measurement.is_set_aside and not is_suspect)

  if measurement.is_set_aside { return :set_aside }
  if conflicts.any(conflict => conflict.suspects.has(measurement.number)) {
    :conflict
  } else {
    :fits
  }
}

// A tape that looked like a lone culprit to the solver can end up drawn within its error, once
// other suspects are left out too or something is flipped. Then all are named together.
fn fairly_grouped(conflicts: [Conflict], rows: [Row]) -> List<Conflict> {
  // They have the same suspects as those that were found.
  claim every number: Int {
    result.any(it => it.suspects.has(number)) == conflicts.any(it => it.suspects.has(number))
  }

  claim has_no_scapegoat(result, rows)

  is_unfair = rows.any(row => {
    row.difference().abs() <= row.measurement.reading.error.microns
      and conflicts.any(conflict => conflict.suspects == [row.measurement.number])
  })

  if not is_unfair { return copy conflicts }
  [Conflict { suspects: conflicts.flat_map(conflict => conflict.suspects).sorted() }]
}

// Of several conflicts, none singles out a tape that's drawn within its error.
spec fn has_no_scapegoat(conflicts: [Conflict], rows: [Row]) -> Bool {
  every conflict in conflicts {
    every row in rows {
      if conflicts.size > 1 and conflict.suspects == [row.measurement.number] {
        (row.drawn - row.measurement.reading.distance.microns).abs()
          > row.measurement.reading.error.microns
      }
    }
  }
}

fn drawn_distance(things: [Placed], reading: Reading) -> Size {
  claim point_in(things, reading.from) is some(from)
    and point_in(things, reading.to) is some(to)
    and result == to_microns((to - from).length())

  from = point_in(things, reading.from) else panic("a scene names only its own points")
  to = point_in(things, reading.to) else panic("a scene names only its own points")
  to_microns((to - from).length())
}

fn point_in(things: [Placed], mark: Mark) -> Point? {
  claim if result is some(point) {
    any placed in things {
      placed.id == mark.thing and identical(placed.at.points.get(mark.corner), some(point))
    }
  }

  things[try things.find_where(placed => placed.id == mark.thing)].at.points.get(mark.corner)
}

fn place(scene: Scene, id: Int, survey: Survey, located: [Mark], shown: [Point]) -> Placed {
  (thing, at) = (scene.things[id], Whereabouts.of(survey, id))
  Placed {
    id,
    thing,
    standing: standing_of(id, thing.kind, located, at.ghosts.size + 1),
    at: at.drawn_at(survey.network.points_of(id).map(point => shown[point])),
    unflipped: at.points,
    is_low: thing.is_low and scene.height_of(id) is none,
  }
}

// How much longer the drawn distance is than the measured one, in microns.
pub fn Row.difference(self) -> Int { Int(@drawn) - @measurement.reading.distance.microns }

pub fn Findings.placed(self, id: Int) -> Placed? { @things.first_where(placed => placed.id == id) }

pub fn Findings.point_at(self, mark: Mark) -> Point? { point_in(@things, mark) }

// Which way round the whole drawing is.
pub fn Findings.is_clockwise(self) -> Bool {
  [a, b, c, ..] = @located.filter_map(mark => @point_at(mark)) else return true
  (b - a).cross(c - a) > 0.0
}

// What would confirm the way round that's drawn. There's none unless the first triangle's own third
// point is mirrored, with nothing to say which way round the scene is.
pub fn Findings.unconfirmed(self) -> Confirmation? {
  [from, to, point, ..] = @located[..] else return none
  if @is_oriented or @placed(point.thing)?.standing != :mirrored { return none }
  Confirmation { from, to, point, is_clockwise: @is_clockwise() }
}
