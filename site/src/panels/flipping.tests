import test_tabs { BrowserTab, css }
import ../desk { click_at, drag, open_scene, pixel_of }
import ../scenes { unclear_curb }

with test_tabs

const r = 3

// The standings of P, Q, R, Ann, Door, Van and whatever was added, and then the view's verdict.
fn findings(tab: BrowserTab) -> Text {
  tab.click("Views")
  verdict = tab.texts(css(".view .tag"))
  tab.click("Objects")
  (tab.texts(css(".objects .tag")) + verdict).join(" ")
}

const unsettled = "Fixed Fixed Mirrored Mirrored Mirrored Mirrored Uncertain"

// How far below the line from P to Q something is drawn, in whole meters.
fn depth_of(tab: BrowserTab, id: Int) -> F64 {
  line = pixel_of(tab, 2) - pixel_of(tab, 1)
  expect line.x > line.y.abs()
  (line.cross(pixel_of(tab, id) - pixel_of(tab, 1)) * 24.0 / line.length_squared()).round()
}

fn flip(tab: BrowserTab, name: Str) {
  for control in ["Objects", "Select {name}", "Flip"] { tab.click(control) }
}

test "a flip draws the scene the other way round, and settles nothing" {
  set_time_limit(3m)
  tab = open_scene(unclear_curb())
  expect findings(tab) == unsettled and depth_of(tab, r) == 9.0
  means = each("Flip R", "Flip Ann", "click", "drag")
  for depth in [-9.0, 9.0] {
    match means {
      "Flip R" => flip(tab, "R")
      "Flip Ann" => flip(tab, "Ann")
      "click" => click_at(tab, pixel_of(tab, r, part: "double"))
      else => drag(tab, pixel_of(tab, r), pixel_of(tab, r, part: "double"))
    }

    expect findings(tab) == unsettled and depth_of(tab, r) == depth
    tab.reload()
    expect findings(tab) == unsettled and depth_of(tab, r) == depth
  }
}
