// Reads back what's concluded from a scene, without the page.
import ../findings/findings { Findings }
import ../findings/wording
import ../rules/scene { Scene }

// Each view's verdict and reason.
pub fn said(scene: Scene) -> List<Text> {
  found = Findings.of(scene)
  found.sightings.map(it => "{it.verdict.label}: {wording.reason(scene, found, it)}")
}

pub const undrawn = "Uncertain: It's left in doubt, since Store's inside isn't drawn."
