// A scene whose sketch doesn't say which way round it is.
import test_tabs { BrowserTab, css }
import vectors { vec2 }
import ../rules/scene { Scene }
import ../rules/thing { Thing }
import ./desk { pixel_of }
import ./scenes { look, sketched, tape }

// The van really hides the door from Ann, with R 9 m below the line from P to Q. But the sketch has
// everything near that line, and in the scene's mirror image the view is clear.
pub fn unclear_curb() -> Scene {
  var scene = sketched([
    ("P", :lamppost, 0.0, 0.0), ("Q", :lamppost, 24.0, 0.0), ("R", :hydrant, 12.0, 1.0),
    ("Ann", :witness, 3.0, 2.0), ("Door", :spot, 21.0, 2.0), ("Van", :van, 12.0, 3.0),
  ])
  tape(edit scene, [
    ("P", "Q", 24.0), ("P", "R", 15.0), ("Q", "R", 15.0), ("Van (B)", "Van (C)", 2.0),
  ])
  for (name, to_p, to_q, to_r) in [
    ("Van (A)", 9.49, 15.3, 6.71), ("Van (B)", 15.3, 9.49, 6.71),
    ("Ann", 5.0, 21.38, 10.3), ("Door", 21.38, 5.0, 10.3),
  ] {
    tape(edit scene, [("P", name, to_p), ("Q", name, to_q), ("R", name, to_r)])
  }

  look(edit scene, "Ann", "Door")
  scene
}

// A sign that's really 16 m below the line, and 7 m from R.
pub fn with_a_sign(take scene: Scene, sketched_y: F64) -> Scene {
  scene.place(Thing("S", :sign, vec2(12.0, sketched_y)))
  tape(edit scene, [("P", "S", 20.0), ("Q", "S", 20.0), ("R", "S", 7.0)])
  scene
}

// R is the point that's off the line from P to Q.
pub const r_id = 3

// The standings of P, Q, R, Ann, Door, Van and whatever was added, and then the view's verdict.
pub fn summary_on(tab: BrowserTab) -> Text {
  tab.click("Views")
  verdict = tab.texts(css(".view .tag"))
  tab.click("Objects")
  (tab.texts(css(".objects .tag")) + verdict).join(" ")
}

pub const unsettled = "Fixed Fixed Mirrored Mirrored Mirrored Mirrored Uncertain"

// How far below the line from P to Q something is drawn, in whole meters.
pub fn depth_of(tab: BrowserTab, id: Int) -> F64 {
  line = pixel_of(tab, 2) - pixel_of(tab, 1)
  expect line.x > line.y.abs()
  (line.cross(pixel_of(tab, id) - pixel_of(tab, 1)) * 24.0 / line.length_squared()).round()
}
