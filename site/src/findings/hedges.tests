// Hedges and walls that are far longer than they're wide.
import random
import vectors { vec2 }
import ../rules/scene { Scene }
import ../rules/thing { Pose, Thing }
import ../testing/conclusions { said }
import ../testing/mistakes { mistakes_in }
import ../testing/scenes {
  add_box, add_point, give_height, look, parked, posts, tape, tape_from_posts,
}
import ../testing/streets { hedged_street_from }
import ./advice
import ./findings { Findings }

fn hedge_in(scene: Scene) -> Text {
  found = Findings.of(scene)
  hedge = found.things.last() else panic("the scene is empty")
  "{hedge.standing.label}: {advice.explanation(scene, found, hedge)}"
}

test "a narrow hedge is fixed by two corners and its width, and leaves a view clear" {
  (width, is_taped_all_round) = (each(0.5, 0.2, 0.1), each(false, true))
  var scene = parked()
  add_box(
    edit scene,
    "Hedge",
    :hedge,
    vec2(8.0, -6.0 - width / 2.0),
    vec2(16.0, -6.0 + width / 2.0),
  )
  if is_taped_all_round {
    tape_from_posts(edit scene, "Hedge (C)", vec2(16.0, -6.0 + width / 2.0), decimals: 2)
    tape_from_posts(edit scene, "Hedge (D)", vec2(8.0, -6.0 + width / 2.0), decimals: 2)
    tape(edit scene, [("Hedge (A)", "Hedge (B)", 8.0), ("Hedge (C)", "Hedge (D)", 8.0)])
    tape(edit scene, [("Hedge (D)", "Hedge (A)", width)])
  }

  expect hedge_in(scene).starts_with("Fixed: Within")
  expect said(scene) == said(parked())
}

// Ann's view of Hand, with a hedge 0.2 m wide in place of Car. M16 is its width.
fn across_the_view() -> Scene {
  var scene = posts()
  add_point(edit scene, "Ann", :witness, 12.0, 12.0)
  add_point(edit scene, "Hand", :spot, 12.0, 2.0)
  add_box(edit scene, "Hedge", :hedge, vec2(8.0, 6.9), vec2(16.0, 7.1))
  look(edit scene, "Ann", "Hand")
  scene
}

test "a narrow hedge blocks a view, unless its width is set aside" {
  var scene = across_the_view()
  expect said(scene) == ["Blocked: Blocked by Hedge, however the errors fall."]
  scene.set_aside(16, true)
  expect hedge_in(scene)
    == "Approximate: It needs two corners that are each measured to two located points, and its width."
  expect said(scene) == ["Uncertain: It can't be decided without more measurements of Hedge."]
}

test "a narrow hedge that's taped from two posts is mirrored, until a third settles it" {
  var scene = posts()
  add_point(edit scene, "Ann", :witness, 12.0, 12.0)
  add_point(edit scene, "Hand", :spot, 12.0, 2.0)
  look(edit scene, "Ann", "Hand")
  scene.place(Thing { name: "Hedge", kind: :hedge, pose: Pose(vec2(12.0, 7.0), 0.0, 8.0, 0.2) })
  tape_from_posts(edit scene, "Hedge (A)", vec2(8.0, 6.9), posts: "PQ", decimals: 2)
  tape_from_posts(edit scene, "Hedge (B)", vec2(16.0, 6.9), posts: "PQ", decimals: 2)
  tape(edit scene, [("Hedge (A)", "Hedge (B)", 8.0), ("Hedge (B)", "Hedge (C)", 0.2)])
  expect hedge_in(scene).starts_with("Mirrored: Its measurements fit 2 positions")
  expect said(scene)
    == ["Uncertain: It may be blocked by Hedge, depending on which mirrored position is right."]

  tape(edit scene, [("R", "Hedge (A)", 9.94)])
  expect hedge_in(scene).starts_with("Fixed")
  expect said(scene) == ["Blocked: Blocked by Hedge, however the errors fall."]
}

test "a narrow hedge with a height is seen over, or not" {
  (top, verdict) = each((1.0, "Clear"), (1.45, "Clear"), (2.0, "Blocked"))
  var scene = across_the_view()
  for (name, height) in [("Ann", 1.8), ("Hand", 1.3), ("Hedge", top)] {
    give_height(edit scene, name, height)
  }

  expect said(scene)[0].starts_with(verdict)
}

test "a hedge whose width is too rough isn't said to lack it" {
  var scene = across_the_view()
  scene.set_aside(16, true)
  tape(edit scene, [("Hedge (B)", "Hedge (C)", 0.2)], error: 1.0)
  expect hedge_in(scene)
    == "Approximate: Its measurements are too nearly in line, or too loose, to pin it down."
}

// What the page gets wrong about a made-up street with two hedges, or fails to find.
fn hedge_mistakes(seed: Int) -> List<Text> {
  var rng = random.new(seed)
  street = hedged_street_from(edit rng)
  found = Findings.of(street.scene)
  var wrong = mistakes_in(street.truth, street, found)
  if not found.conflicts.is_empty() { wrong.push("a false conflict") }
  for placed in found.things.filter(it => it.thing.kind == :hedge) {
    // The far end of a hedge that's 40 m long can be out by 0.28 m just for not being square.
    if placed.standing != :fixed or placed.at.margin > 700_000 {
      wrong.push("a hedge that's {placed.standing.label}")
    }
  }

  wrong
}

test "a hedge of any length, down to 0.1 m wide, is fixed with a room for error that holds" {
  set_time_limit(5m)
  expect hedge_mistakes(each(0..200)) == []
}
