// Helpers that work the page as a person would.
import json
import test_tabs { BrowserTab, TestFile, css, open_blank_tab }
import vectors { vec2 }
import ../rules/scene { Scene }
import ../rules/thing { Point }

pub fn open_scene(scene: Scene) -> BrowserTab {
  tab = open_blank_tab()
  tab.store(:local, "scene", json.encode(scene))
  tab.visit("/")
  tab
}

pub fn saved(tab: BrowserTab) -> Scene {
  json.try_decode<Scene>(tab.stored(:local, "scene") else "") else panic("nothing is saved")
}

// Where the middle of a thing is drawn, in pixels. `part` is "drawn", or "double" for its mirror.
pub fn pixel_of(tab: BrowserTab, id: Int, part: Str = "drawn") -> Point {
  transform = tab.attribute(css("[data-thing='{id}'] .{part} > g"), "transform") else ""
  numbers =
    transform.replace("(", " ").replace(")", " ").words().list().filter_map(it => it.to_float())
  vec2(numbers[0], numbers[1])
}

pub fn point_to(tab: BrowserTab, pixel: Point) { tab.point_at(css("#plan"), pixel.x, pixel.y) }

pub fn click_at(tab: BrowserTab, pixel: Point) {
  point_to(tab, pixel)
  tab.pointer_down()
  tab.pointer_up()
}

pub fn start_drag(tab: BrowserTab, from: Point, to: Point) {
  point_to(tab, from)
  tab.pointer_down()
  point_to(tab, to)
}

pub fn drag(tab: BrowserTab, from: Point, to: Point) {
  start_drag(tab, from, to)
  tab.pointer_up()
}

pub fn is_near(a: Point, b: Point) -> Bool { (a - b).length() < 1.5 }

pub fn enter_tape(tab: BrowserTab, from: Str, to: Str, distance: Str) {
  tab.type("From", from)
  tab.type("To", to)
  tab.type("Distance", distance)
  tab.click("Add measurement")
}

pub fn exhibit_of(scene: Scene) -> BrowserTab {
  tab = open_scene(scene)
  tab.click("Exhibit")
  tab
}

pub fn cells(tab: BrowserTab, table: Str, selector: Str) -> List<Text> {
  tab.texts(css("table[aria-label='{table}'] tbody {selector}"))
}

pub fn select(tab: BrowserTab, name: Str) {
  for control in ["Objects", "Select {name}"] { tab.click(control) }
}

pub fn enter_height(tab: BrowserTab, name: Str, height: Str, error: Str = "0.02 m") {
  select(tab, name)
  tab.type("Height", height)
  tab.type("Likely error (±)", error)
  tab.click("Add height")
}

// The first view's verdict and reason, which the panel and the exhibit have to agree on.
pub fn finding(tab: BrowserTab) -> List<Text> {
  tab.click("Exhibit")
  in_exhibit = tab.texts(css("table[aria-label='Lines of sight'] tbody td"))
  for control in ["Sketch", "Views"] { tab.click(control) }
  in_panel = tab.texts(css(".view :is(.tag, p)"))
  expect in_panel[..2] == in_exhibit[1..3]
  copy in_panel[..2]
}

pub fn notes(tab: BrowserTab) -> Text {
  tab.click("Exhibit")
  all = tab.texts(css(".notes li")).join(" ")
  tab.click("Sketch")
  all
}

pub fn flip(tab: BrowserTab, name: Str) {
  select(tab, name)
  tab.click("Flip")
}

pub fn open_file(tab: BrowserTab, name: Str, body: [u8]) {
  tab.add_file(name, "application/json", body)
  tab.type(css("input[type=file]"), name)
}

// Returns the file that the scene was saved to.
pub fn save_and_start_afresh(tab: BrowserTab) -> TestFile {
  for control in ["Scene", "Save to a file", "Scene", "New scene", "Replace"] { tab.click(control) }
  tab.downloads()[0]
}

// A thing's standing, and the reason for it.
pub fn standing_of(tab: BrowserTab, name: Str) -> Text {
  select(tab, name)
  tab.texts(css(".details p"))[0]
}

pub fn test_view(tab: BrowserTab, eye: Str, target: Str) {
  tab.type("Seen by", eye)
  tab.type("Looking at", target)
  tab.click("Test this view")
}
