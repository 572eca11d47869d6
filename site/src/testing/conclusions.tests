// Reads back what's concluded from a scene, without the page.
import ../findings/findings { Findings }
import ../findings/sighting { Reason }
import ../findings/wording
import ../rules/scene { Scene }
import ../rules/sight { Verdict }
import ../rules/support { Standing }

// Each view's verdict and reason.
pub fn said(scene: Scene) -> List<Text> {
  found = Findings.of(scene)
  found.sightings.map(it => "{it.verdict.label}: {wording.reason(scene, found, it)}")
}

pub const undrawn = "Uncertain: It's left in doubt, since Store's inside isn't drawn."

// Each thing's standing and how many other positions it has, and each view's verdict and reason.
// None of that depends on where anything is drawn.
pub data Conclusions { things: List<(Standing, Int)>, views: List<(Verdict, Reason)> }

pub fn conclusions(scene: Scene) -> Conclusions {
  found = Findings.of(scene)
  Conclusions {
    things: found.things.map(it => (it.standing, Int(it.at.ghosts.size))),
    views: found.sightings.map(it => (it.verdict, it.reason)),
  }
}

// Just the standings, in the order that the things were placed, and then the verdicts.
pub fn summary(scene: Scene) -> Text {
  Conclusions { things, views } = conclusions(scene)
  (things.map(it => "{it.0.label}") + views.map(it => "{it.0.label}")).join(" ")
}
