// Works a scene out from its measurements, leaving out any that conflict.
import ../rules/scene { Scene }
import ../rules/thing { Point }
import ./adjust { agrees }
import ./drawing { Drawing, draw }
import ./network { Network }
import ./suspects { suspects_in }
import ./tie { Tie }

// No drawing was found that fits all the measurements. Any with these numbers may be the cause.
pub data Conflict { suspects: List<Int> }

// `network` has only the ties that are trusted, and the drawing agrees with them all. `hints` are
// the rest.
pub data Survey { network: Network, hints: List<Tie>, drawing: Drawing, conflicts: List<Conflict> }

// The solver sees only what's both evidence and placement. That's how it's proved that no flip,
// height, mark of who is in what or choice of copy affects a survey.
pub fn Survey.of(scene: Scene) -> Survey {
  solve(Network.of(scene.evidence_only().placement_only()))
}

// Nothing says which suspect is guilty, so none of them is relied on.
fn solve(whole: Network) -> Survey {
  var network = copy whole, conflicts = List<Conflict>()
  loop {
    hints = whole.ties.filter(tie => not network.ties.has(tie))
    drawing = draw(network, hints)

    // The search can miss a drawing that fits, and come upon it once its one suspect is left out.
    if hints.size == 1 and agrees(whole.ties, drawing.layout) {
      return Survey { network: whole, hints: [], drawing, conflicts: [] }
    }

    // Pairs are slow to try, so that's done only while no tape has been left out.
    groups = suspects_in(network, drawing, may_try_pairs: conflicts.is_empty())
    if groups.is_empty() { return Survey { network, hints, drawing, conflicts } }
    for suspects in groups {
      network = network.without(suspects)
      conflicts.push(Conflict { suspects })
    }
  }
}

// The layout to show, which has the mirrored things where the scene's flips sent them.
pub fn Survey.flipped_layout(self, scene: Scene) -> List<Point> {
  var picks = Map<Int, Point>()
  for point, mark in @network.marks {
    pose = scene.flips.get(mark.thing) else continue
    picks[point] = scene.things[mark.thing].kind.marks_at(pose)[mark.corner]
  }

  @drawing.flipped(@network, @hints, picks)
}
