// Works a scene out from its measurements, leaving out any that conflict.
import ../rules/scene { Scene }
import ../rules/thing { Point }
import ./adjust { agrees, misfit, pulled_together, reconciled }
import ./construction { Construction }
import ./drawing { Drawing, draw }
import ./network { Network }
import ./tie { Tie }

// No drawing was found that fits all the measurements. Any with these numbers may be the cause.
pub data Conflict { suspects: List<Int> }

// `network` has only the ties that are trusted, and the drawing agrees with them all. `hints` are
// the rest.
pub data Survey { network: Network, hints: List<Tie>, drawing: Drawing, conflicts: List<Conflict> }

// Nothing says which suspect is guilty, so none of them is relied on.
pub fn Survey.of(scene: Scene) -> Survey {
  whole = Network.of(scene)
  var network = copy whole, conflicts = List<Conflict>()
  loop {
    hints = whole.ties.filter(tie => not network.ties.has(tie))
    drawing = draw(network, hints)
    suspects = suspects_in(network, drawing)
    if suspects.is_empty() { return Survey { network, hints, drawing, conflicts } }
    network = network.without(suspects)
    conflicts.push(Conflict { suspects })
  }
}

// The layout to show, which has the mirrored things where the scene's flips sent them.
pub fn Survey.flipped_layout(self, scene: Scene) -> List<Point> {
  var picks = Map<Int, Point>()
  for point, mark in @network.marks {
    pose = scene.flips.get(mark.thing) else continue
    picks[point] = scene.things[mark.thing].kind.marks_at(pose)[mark.corner]
  }

  @drawing.flipped(@network, @hints, picks)
}

// How well the rest agree when one measurement is left out.
data Trial { number: Int, is_resolved: Bool, misfit: F64 }

const max_redrawn = 4

fn suspects_in(network: Network, drawing: Drawing) -> List<Int> {
  layout = drawing.layout
  if agrees(network.ties, layout) { return [] }

  // A bad tape may have pulled located points right over, and left the strain on honest tapes.
  var starts: List<List<Point>> = [layout]
  if drawing.construction.order.any(
    point => (layout[point] - drawing.draft[point]).length() > 0.5
  ) {
    starts.push(drawing.draft)
  }

  strained = network.ties.filter(tie => starts.any(start => tie.strain(start).abs() > 0.001))
  trials =
    strained.filter_map(tie => try_without(network, try tie.number(), starts, drawing.construction))

  // A bad tape can also hold a point on its mirrored side, so the likeliest get a whole new
  // drawing.
  likeliest = trials.filter(trial => not trial.is_resolved).sorted_by(trial => trial.misfit)
  redrawn = likeliest[..min(likeliest.size, max_redrawn)]
  resolved =
    trials.filter(it => it.is_resolved or (redrawn.has(it) and draws_without(network, it.number)))
  if not resolved.is_empty() { return resolved.map(trial => trial.number) }

  // More than one is wrong. Take those that help the most, and leave the rest to the next round.
  least =
    trials.map(trial => trial.misfit).min() else return network.ties.filter_map(tie => tie.number())
  gain = max(misfit(network.ties, layout) - least, 0.0)
  trials.filter(trial => trial.misfit <= least + gain * 0.1).map(trial => trial.number)
}

// A bad tape may have dragged the layout somewhere that it can't get back from, so the sketch is
// tried as a start too. That may be the mirror image of what's confirmed, which doesn't count.
fn try_without(network: Network, number: Int, starts: [List<Point>], built: Construction) -> Trial {
  ties = network.without([number]).ties
  all = starts.map(start => reconciled(ties, start)) + [pulled_together(ties, network.sketch)]
  results = all.filter(layout => not built.defies_confirmation(layout))
  Trial {
    number,
    is_resolved: results.any(it => agrees(ties, it)),
    misfit: results.map(it => misfit(ties, it)).min() else F64.infinity(),
  }
}

fn draws_without(network: Network, number: Int) -> Bool {
  rest = network.without([number])
  agrees(rest.ties, draw(rest, []).layout)
}
