import test_tabs { BrowserTab, css }
import ../testing/desk {
  enter_height, finding, notes, open_file, open_scene, save_and_start_afresh, saved, select,
}
import ../testing/scenes { give_height, parked, three_posts }

with test_tabs

const set_aside = "Set aside, but keep on record"

fn act_on(tab: BrowserTab, number: Str, action: Str) {
  for control in ["Measurements", "Actions for {number}", action] { tab.click(control) }
}

// The exhibit's table of heights.
fn printed(tab: BrowserTab) -> List<Text> {
  tab.click("Exhibit")
  cells = tab.texts(css("table[aria-label='Heights'] tbody td"))
  tab.click("Sketch")
  cells.chunks(5).map(row => row.join("|"))
}

const ann_and_car: List<Text> = ["H1|Ann|1.8 m|± 0.02 m|In use", "H2|Car|1.4 m|± 0.02 m|In use"]

const with_h3: List<Text> =
  ann_and_car + ["H3|Hand|1.3 m|± 0.02 m|In use", `H4|Hand|2' 11"|± 1 in|Set aside`]

const with_h4: List<Text> =
  ann_and_car + ["H3|Hand|1.3 m|± 0.02 m|Set aside", `H4|Hand|2' 11"|± 1 in|In use`]

fn hand_measured_twice() -> BrowserTab {
  tab = open_scene(parked())
  enter_height(tab, "Hand", `2' 11"`, error: "1 in")
  tab
}

test "each height is printed once, as it was entered, and an object has one in use" {
  tab = hand_measured_twice()
  expect tab.texts(css(".details td:first-child")) == ["H4", "H3"]
  expect printed(tab) == with_h4 and finding(tab)[0] == "Blocked"
  act_on(tab, "H3", "Use it again")
  expect printed(tab) == with_h3
  expect finding(tab) == [
    "Clear",
    "Nothing is in the way, however the errors fall. It passes over Car, with a least clearance of 0.100 m, give or take 5 cm.",
  ]
}

test "heights outlast a reload, and go into a file" {
  tab = hand_measured_twice()
  act_on(tab, "H3", "Use it again")
  tab.reload()
  expect printed(tab) == with_h3 and finding(tab)[0] == "Clear"

  file = save_and_start_afresh(tab)
  expect printed(tab) == []
  open_file(tab, file.name, file.body)
  expect printed(tab) == with_h3 and finding(tab)[0] == "Clear"
}

test "what isn't a height is refused with a reason, and changes nothing" {
  (height, error, reason) = each(
    ("-1", "2", "Write the height like"),
    ("tall", "2", "Write the height like"),
    ("", "2", "Write the height like"),
    ("1", "0", "Write the likely error like"),
  )
  tab = open_scene(parked())
  enter_height(tab, "Hand", height, error: error)
  expect tab.has_text(css("form [role=alert]"), reason)
  expect saved(tab) == parked() and tab.is_disabled("Undo")
}

test "deleting an object deletes its heights, and Undo brings them back" {
  tab = hand_measured_twice()
  tab.click("Delete object")
  expect tab.is_visible("Its 3 measurements and 2 heights will be deleted too.")
  tab.click("Delete")
  expect printed(tab) == ann_and_car
  tab.click("Undo")
  expect printed(tab) == with_h4
}

test "a height can be 0, set aside or deleted, and the exhibit has no table without any" {
  tab = open_scene(three_posts([]))
  enter_height(tab, "P", "0", error: "3")
  act_on(tab, "H1", set_aside)
  expect printed(tab) == ["H1|P|0 m|± 3 cm|Set aside"]
  act_on(tab, "H1", "Delete")
  tab.click("Exhibit")
  expect tab.texts(css(".paper h2")) == ["Measurements", "Positions"]
}

test "a street can't be given a height" {
  tab = open_scene(three_posts([("Elm", :street, 0.0, 20.0)]))
  select(tab, "Elm")
  expect tab.is_visible("Delete object") and not tab.is_visible("Add height")
}

test "the notes and the plan treat a car as too low only while it has no height in use" {
  tab = open_scene(parked())
  select(tab, "Car")
  tab.click("Tall enough to block a view")
  expect tab.is_visible("That's ignored while it has a height in use.")
  expect not notes(tab).contains("too low to block") and tab.count(css("#plan .low")) == 0
  expect notes(tab).contains("Counted as obstacles: Car.")
  act_on(tab, "H2", set_aside)
  expect notes(tab).contains("too low to block a view: Car.") and tab.count(css("#plan .low")) == 1
}

test "the notes state level ground and solid obstacles while any height is in use" {
  tab = open_scene(parked())
  for number in ["H1", "H2", "H3"] {
    expect notes(tab)
      .contains("The ground is taken to be level, and each obstacle to be solid up to its top.")
    expect not notes(tab).contains("without heights")
    act_on(tab, number, set_aside)
  }

  expect notes(tab).contains("Views are judged in plan, without heights.")
    and not notes(tab).contains("level")
}

test "the greatest heights are judged, and fit a phone and the printout" {
  tab = open_scene(parked())
  for (name, height) in [("Ann", "10000.{"0".repeat(150)}"), ("Car", "3800")] {
    enter_height(tab, name, height)
  }

  expect finding(tab)[0] == "Clear"
  tab.resize(390, 800)
  select(tab, "Car")
  expect not tab.overflows_horizontally(css("html"))
    and not tab.overflows_horizontally(css(".details .tapes"))
  tab.resize(715, 900)
  tab.set_printing(true)
  expect tab.bounding_boxes(css(".paper table")).map(box => box.width.round())
    == [680.0, 680.0, 680.0, 680.0]
}

test "a long table of heights is printed whole" {
  var scene = parked()
  for _ in 0..147 { give_height(edit scene, "Ann", 1.8) }
  expect printed(open_scene(scene)).map(row => Text(row.cut('|').0))
    == List.filled_by(150, at => "H{at + 1}")
}
