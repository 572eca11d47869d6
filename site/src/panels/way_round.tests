import test_tabs { BrowserTab, css }
import ../testing/curb { depth_of, r_id, summary_on, unclear_curb, unsettled, with_a_sign }
import ../testing/desk { drag, flip, open_file, open_scene, pixel_of, save_and_start_afresh, saved }
import ../testing/scenes { three_posts }

with test_tabs

const offer = "Confirm that R is on this side of the line from P to Q"
const blocked = "Fixed Fixed Fixed Fixed Fixed Fixed Blocked"

const by_confirmation =
  "the investigator confirmed which side R is on, relative to the line from P to Q."

const by_sketch = "the investigator's sketch decides which side of that line S is on."

// How the exhibit says that the scene was told from its mirror image.
fn basis(tab: BrowserTab) -> List<Text> {
  tab.click("Exhibit")
  notes = tab.texts(css(".notes li"))
  tab.click("Sketch")
  notes.filter_map(note => {
    Text(try note.strip_prefix("Distances can't tell a whole scene from its mirror image, so "))
  })
}

fn confirmed_curb() -> BrowserTab {
  tab = open_scene(unclear_curb())
  for control in ["Objects", offer] { tab.click(control) }
  tab
}

fn reason(tab: BrowserTab) -> Text {
  tab.click("Views")
  tab.texts(css(".view p"))[0]
}

test "confirming the way round that's drawn settles the scene, and is saved with it" {
  set_time_limit(3m)
  tab = confirmed_curb()
  expect summary_on(tab) == blocked and basis(tab) == [by_confirmation]
  expect reason(tab) == "Blocked by Van, however the errors fall."
  tab.reload()
  expect summary_on(tab) == blocked and basis(tab) == [by_confirmation]

  file = save_and_start_afresh(tab)
  open_file(tab, file.name, file.body)
  expect summary_on(tab) == blocked and basis(tab) == [by_confirmation]
}

test "a confirmation can be undone, or withdrawn later" {
  set_time_limit(3m)
  tab = confirmed_curb()
  expect not tab.is_visible(offer)
  if each(true, false) {
    tab.click("Undo")
  } else {
    tab.reload()
    for control in ["Objects", "Withdraw the confirmation"] { tab.click(control) }
  }

  expect summary_on(tab) == unsettled and tab.is_visible(offer) and basis(tab) == []
}

test "after a flip, it's the other side that's confirmed" {
  set_time_limit(3m)
  tab = open_scene(unclear_curb())
  flip(tab, "R")
  tab.click(offer)
  expect summary_on(tab) == "Fixed Fixed Fixed Fixed Fixed Fixed Clear"
    and depth_of(tab, r_id) == -9.0
  words = reason(tab)
  gap = words.strip_prefix("Nothing is in the way, however the errors fall. The line is ") else ""
  expect (gap.cut(' ').0.to_float() else 0.0).is_near(1.0, 0.01)
}

test "nothing that's sketched or dragged later turns it over, until it's withdrawn" {
  set_time_limit(3m)
  scene = with_a_sign(saved(confirmed_curb()), -16.0)
  tab = open_scene(scene)
  drag(tab, pixel_of(tab, r_id), pixel_of(tab, 1).mix(pixel_of(tab, r_id), 0.1))
  expect tab.is_visible("R is held in place by its measurements.") and saved(tab) == scene
  expect summary_on(tab) == "Fixed {blocked}" and depth_of(tab, 7) == 16.0
  expect basis(tab) == [by_confirmation]

  tab.click("Withdraw the confirmation")
  expect summary_on(tab) == "Fixed Fixed Fixed Fixed Fixed Fixed Fixed Clear"
  expect depth_of(tab, 7) == -16.0 and basis(tab) == [by_sketch]
}

test "the exhibit mentions no confirmation whose point is deleted, or isn't located" {
  set_time_limit(3m)
  var scene = saved(confirmed_curb())
  is_deleted = each(true, false)
  if is_deleted { scene.remove_thing(r_id) }
  for entry in scene.measurements.filter(it => it.reading.touches(r_id)) {
    scene.set_aside(entry.number, true)
  }

  tab = open_scene(scene)
  expect summary_on(tab).ends_with("Mirrored Mirrored Mirrored Uncertain") and basis(tab) == []
  expect tab.is_visible("Withdraw the confirmation") == not is_deleted
  expect tab.has_text(css(".way-round"), "doesn't count until") == not is_deleted
}

test "there's nothing to confirm in a plain sketch" {
  tab = open_scene(three_posts([]))
  tab.click("Objects")
  expect tab.count(css(".way-round")) == 0
}
