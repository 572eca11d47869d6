// Helpers that work the page as a person would.
import json
import test_tabs { BrowserTab, css, open_blank_tab }
import vectors { vec2 }
import ./rules/scene { Scene }
import ./rules/thing { Point }

pub fn open_scene(scene: Scene) -> BrowserTab {
  tab = open_blank_tab()
  tab.store(:local, "scene", json.encode(scene))
  tab.visit("/")
  tab
}

pub fn saved(tab: BrowserTab) -> Scene {
  json.try_decode<Scene>(tab.stored(:local, "scene") else "") else panic("nothing is saved")
}

// Where the middle of a thing is drawn, in pixels. `part` is "drawn", or "double" for its mirror.
pub fn pixel_of(tab: BrowserTab, id: Int, part: Str = "drawn") -> Point {
  transform = tab.attribute(css("[data-thing='{id}'] .{part} > g"), "transform") else ""
  numbers =
    transform.replace("(", " ").replace(")", " ").words().list().filter_map(it => it.to_float())
  vec2(numbers[0], numbers[1])
}

pub fn point_to(tab: BrowserTab, pixel: Point) { tab.point_at(css("#plan"), pixel.x, pixel.y) }

pub fn click_at(tab: BrowserTab, pixel: Point) {
  point_to(tab, pixel)
  tab.pointer_down()
  tab.pointer_up()
}

pub fn start_drag(tab: BrowserTab, from: Point, to: Point) {
  point_to(tab, from)
  tab.pointer_down()
  point_to(tab, to)
}

pub fn drag(tab: BrowserTab, from: Point, to: Point) {
  start_drag(tab, from, to)
  tab.pointer_up()
}

pub fn is_near(a: Point, b: Point) -> Bool { (a - b).length() < 1.5 }

pub fn enter_tape(tab: BrowserTab, from: Str, to: Str, distance: Str) {
  tab.type("From", from)
  tab.type("To", to)
  tab.type("Distance", distance)
  tab.click("Add measurement")
}
