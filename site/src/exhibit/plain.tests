// The jury's copy of the exhibit.
import json
import test_tabs { BrowserTab, css, open_tab }
import vectors { vec2 }
import ../rules/scene { Scene }
import ../rules/thing { Kind }
import ../state/example { example }
import ../testing/desk {
  cells, enter_height, exhibit_of, is_near, open_file, pixel_of, save_and_start_afresh, saved,
}
import ../testing/scenes { id_of, parked, tape, three_posts, with_mirrored }

with test_tabs

const notice = "Plain copy: tapes and room for error aren't drawn."

const whole_legend: List<Text> = [
  "Measurement",
  "In conflict",
  "Room for error",
  "Could be mirrored",
  "Approximate position",
]

fn plain_copy_of(scene: Scene) -> BrowserTab {
  tab = exhibit_of(scene)
  tab.click("Plain copy")
  tab
}

fn on_plan(tab: BrowserTab, selector: Str) -> Int { tab.count(css("figure > svg {selector}")) }

fn labels(tab: BrowserTab) -> List<Text> { tab.texts(css("figure .words text")) }

fn legend(tab: BrowserTab) -> List<Text> { tab.texts(css(".legend li")) }

fn headings(tab: BrowserTab) -> List<Text> { tab.texts(css(".paper h2")) }

// All the words that the two copies share, apart from those on the plan.
fn record(tab: BrowserTab) -> List<Text> {
  ["Lines of sight", "Measurements", "Heights"].flat_map(table => cells(tab, table, "td"))
    + tab.texts(css(".dispute, .notes li, figcaption p:last-child, .scale-bar text"))
}

test "a plain copy has the same things in the same places, without tapes or room for error" {
  tab = exhibit_of(parked())
  expect not tab.is_checked("Plain copy") and not tab.is_visible(notice)
  expect on_plan(tab, ".tape") == 16 and on_plan(tab, ".region") == 6 and labels(tab).has("M1")
  expect legend(tab) == whole_legend
  expect headings(tab) == ["Lines of sight", "Measurements", "Heights", "Positions"]
  (places, words) = ([1, 2, 3, 4, 5, 6].map(id => pixel_of(tab, id)), record(tab))
  ray = tab.attribute(css(".ray"), "d")

  tab.click("Plain copy")
  expect on_plan(tab, ".tape") == 0 and on_plan(tab, ".region") == 0
  expect labels(tab) == ["A", "B", "C", "D", "P", "Q", "R", "Ann", "Hand", "Car", "V1 Clear"]
  expect [1, 2, 3, 4, 5, 6].map(id => pixel_of(tab, id)) == places
  expect tab.attribute(css(".ray"), "d") == ray and record(tab) == words

  // The 24 m from P to Q would just fit at 1:150, but the frame still allows for their error.
  expect tab.texts(css("figcaption p")) == [notice, "Scale 1:200 when printed at full size."]
  expect tab.count(css(".legend")) == 0
  expect headings(tab) == ["Lines of sight", "Measurements", "Heights"]
  expect cells(tab, "Measurements", "td:first-child") == List.filled_by(16, at => "M{at + 1}")
  expect cells(tab, "Heights", "td:first-child") == ["H1", "H2", "H3"]
}

test "a plain copy follows a new height, and reads as the full one does" {
  tab = plain_copy_of(parked())
  tab.click("Sketch")
  enter_height(tab, "Hand", "0.90")
  tab.click("Exhibit")
  expect tab.is_visible(notice) and labels(tab).has("V1 Blocked")
  expect cells(tab, "Lines of sight", "td")[2] == "Blocked by Car, however the errors fall."
  expect cells(tab, "Heights", "td:last-child") == ["In use", "In use", "Set aside", "In use"]
  words = record(tab)
  tab.click("Plain copy")
  expect not tab.is_visible(notice) and record(tab) == words
}

test "a plain copy has a mirrored witness in both her places, and explains that alone" {
  var scene = parked()
  scene.set_aside(6, true)
  (tab, ann) = (plain_copy_of(scene), id_of(scene, "Ann"))
  (origin, meter) = (pixel_of(tab, 1), (pixel_of(tab, 2) - pixel_of(tab, 1)).length() / 24.0)
  expect is_near(pixel_of(tab, ann), origin + vec2(12.0, 12.0) * meter)
  expect is_near(pixel_of(tab, ann, part: "double"), origin + vec2(12.0, -12.0) * meter)
  expect labels(tab).filter(it => it.starts_with("Ann")) == ["Ann (here?)", "Ann (or here?)"]
  expect on_plan(tab, ".ray.faint") == 1 and on_plan(tab, ":is(.tape, .region)") == 0
  expect legend(tab) == ["Could be mirrored"]
  expect cells(tab, "Measurements", "td:last-child")[5] == "Set aside"
}

test "every kind of mirrored object keeps its positions, labels and corner letters" {
  tab = exhibit_of(with_mirrored(each(Kind.all)))
  doubles = on_plan(tab, ".standing-mirrored .double")
  names = tab.texts(css("figure .words:not(.style-tape) text"))
  tab.click("Plain copy")
  expect on_plan(tab, ".standing-mirrored .double") == doubles and doubles > 0
  expect labels(tab) == names and legend(tab) == ["Could be mirrored"]
}

test "every kind of approximate object is still marked as that on a plain copy" {
  kind = each(Kind.all)
  var scene = three_posts([("It", kind, 4.0, 20.0)])
  tape(edit scene, [("P", if kind.has_corners() { "It (A)" } else { "It" }, 20.0)])
  tab = plain_copy_of(scene)
  expect labels(tab).has("It (approx.)") and legend(tab) == ["Approximate position"]
  expect on_plan(tab, ":is(.figure, .curb).standing-approximate") == 1
}

test "a conflict is still reported on a plain copy, though its tape isn't drawn" {
  tab = exhibit_of(example())
  expect labels(tab).has("M9") and on_plan(tab, ".fit-conflict") == 1
  words = record(tab)
  tab.click("Plain copy")
  expect not labels(tab).has("M9") and on_plan(tab, ".tape") == 0
  expect record(tab) == words and tab.count(css(".dispute")) == 1
  expect legend(tab) == ["Could be mirrored", "Approximate position"]
}

test "an empty scene has a plain copy too" {
  tab = plain_copy_of(Scene())
  expect tab.is_visible(notice) and tab.count(css(".legend")) == 0
}

fn is_plain(tab: BrowserTab) -> Bool {
  tab.click("Exhibit")
  expect tab.is_visible(notice) == tab.is_checked("Plain copy")
  tab.is_checked("Plain copy")
}

test "the choice can be undone and redone, and outlasts a reload" {
  tab = plain_copy_of(parked())
  each(tab.click("Undo"), tab.press_in("Plain copy", "ctrl+z"))
  expect not is_plain(tab) and saved(tab) == parked()
  tab.click("Redo")
  expect is_plain(tab)
  tab.reload()
  expect is_plain(tab)
}

test "the choice goes into a file, and is off in a new scene and in an older file" {
  tab = plain_copy_of(parked())
  file = save_and_start_afresh(tab)
  expect not is_plain(tab)
  open_file(tab, file.name, file.body)
  expect is_plain(tab)

  older = json.encode(parked()).replace(`,"is_plain_copy":false`, "")
  expect not older.contains("plain")
  open_file(tab, "older.json", older.bytes)
  tab.click("Replace")
  expect not is_plain(tab) and saved(tab) == parked()
}

test "the sketch keeps its tapes, and either screen prints the plain copy at its scale" {
  tab = plain_copy_of(parked())
  tab.click("Sketch")
  expect tab.count(css("#plan .tape")) == 16 and tab.count(css("#plan .region")) == 6
  expect legend(tab) == whole_legend and not tab.is_visible(notice)

  for control in each(["Sketch", "Views"], ["Exhibit", "Print"]) { tab.click(control) }
  tab.set_printing(true)
  expect tab.texts(css("figcaption p")) == [notice, "Scale 1:200 when printed at full size."]
  expect on_plan(tab, ":is(.tape, .region)") == 0 and not tab.is_visible("Print")
  expect headings(tab) == ["Lines of sight", "Measurements", "Heights"]

  // P to Q is drawn at 24.002 m, which is then 120.01 mm, and a millimeter is 3.7795 pixels.
  expect (pixel_of(tab, 2) - pixel_of(tab, 1)).length().is_near(453.58, 0.05)
  expect tab.bounding_box(css("figure > svg")).width.is_near(680.31, 0.05)
  expect not tab.overflows_horizontally(css(".paper"))
}

test "a second tab follows the choice" {
  first = exhibit_of(parked())
  second = open_tab("/")
  first.click("Plain copy")
  expect is_plain(second)
  second.click("Plain copy")
  expect not is_plain(first)
}
