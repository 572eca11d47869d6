// Helpers that build scenes for tests. All their numbers are in meters.
import vectors { vec2 }
import ../rules/length { Elevation, Length }
import ../rules/names
import ../rules/scene { Mark, Reading, Scene, Sightline }
import ../rules/thing { Kind, Point, Pose, Thing }

pub fn sketched(things: [(Str, Kind, F64, F64)]) -> Scene {
  var scene = Scene()
  scene.units = :meters
  for (name, kind, x, y) in things { scene.place(Thing(name, kind, vec2(x, y))) }
  scene
}

// Finds a mark by a name such as "Ann" or "Van (B)".
pub fn mark_named(scene: Scene, name: Str) -> Mark {
  scene.marks().first_where(mark => names.of_mark(scene, mark) == name) else panic("no such mark")
}

pub fn meters(amount: F64) -> Length {
  Length.read("{amount.round_to(4).without_exponent()} m") else panic("not a length")
}

pub fn tape(edit scene: Scene, tapes: [(Str, Str, F64)], error: F64 = 0.02) {
  for (from, to, distance) in tapes {
    reading = Reading {
      from: mark_named(scene, from),
      to: mark_named(scene, to),
      distance: meters(distance),
      error: meters(error),
    }

    scene.measure(reading) catch _ { panic("the tape was refused") }
  }
}

pub fn id_of(scene: Scene, name: Str) -> Int {
  scene.things.keys().first_where(id => scene.things[id].name == name) else panic("no such thing")
}

pub fn give_height(edit scene: Scene, name: Str, height: F64, error: F64 = 0.02) {
  elevation = Elevation.read("{height.round_to(4).without_exponent()} m") else panic("not a height")
  scene.add_height(id_of(scene, name), elevation, meters(error))
}

pub fn look(edit scene: Scene, eye: Str, target: Str) {
  line = Sightline { eye: mark_named(scene, eye).thing, target: mark_named(scene, target).thing }
  scene.add_sightline(line) catch _ { panic("the line of sight was refused") }
}

// Three taped lampposts, P at (0, 0), Q at (8, 0) and R at (0, 6), and these things untaped.
pub fn three_posts(others: [(Str, Kind, F64, F64)]) -> Scene {
  var scene =
    sketched([("P", :lamppost, 0.0, 0.0), ("Q", :lamppost, 8.0, 0.0), ("R", :lamppost, 0.0, 6.0)])
  for (name, kind, x, y) in others { scene.place(Thing(name, kind, vec2(x, y))) }
  tape(edit scene, [("P", "Q", 8.0), ("P", "R", 6.0), ("Q", "R", 10.0)])
  scene
}

// Tapes a point from the lampposts that are named, which are sketched where they really are. The
// distances are rounded to this many `decimals` of a meter.
pub fn tape_from_posts(
  edit scene: Scene,
  name: Str,
  at: Point,
  posts: Str = "PQR",
  error: F64 = 0.02,
  decimals: Size = 4,
) {
  for post in posts.chars.map(letter => "{letter}") {
    distance = (at - scene.things[id_of(scene, post)].pose.center()).length()
    tape(edit scene, [(post, name, distance.round_to(decimals))], error: error)
  }
}

// Adds a point to Parked, whose tapes are all to the nearest centimeter.
pub fn add_point(edit scene: Scene, name: Str, kind: Kind, x: F64, y: F64, error: F64 = 0.02) {
  scene.place(Thing(name, kind, vec2(x, y)))
  tape_from_posts(edit scene, name, vec2(x, y), error: error, decimals: 2)
}

// Adds a rectangle to Parked, by its corners A and C.
pub fn add_box(edit scene: Scene, name: Str, kind: Kind, a: Point, c: Point) {
  scene.place(Thing { name, kind, pose: Pose((a + c) / 2.0, 0.0, c.x - a.x, c.y - a.y) })
  tape_from_posts(edit scene, "{name} (A)", a, decimals: 2)
  tape_from_posts(edit scene, "{name} (B)", vec2(c.x, a.y), decimals: 2)
  tape(edit scene, [("{name} (B)", "{name} (C)", c.y - a.y)])
}

// Parked's three lampposts, taped by M1 to M3.
pub fn posts() -> Scene {
  var scene =
    sketched([("P", :lamppost, 0.0, 0.0), ("Q", :lamppost, 24.0, 0.0), ("R", :lamppost, 4.0, 16.0)])
  tape(edit scene, [("P", "Q", 24.0), ("P", "R", 16.49), ("Q", "R", 25.61)])
  scene
}

// Ann looks at Hand, 10 m away, across the stretch from 4 to 6 m where Car is. She's taped by M4 to
// M6. The heights are H1 Ann 1.80, H2 Car 1.40 and H3 Hand 1.30.
pub fn parked(ann_error: F64 = 0.02) -> Scene {
  var scene = posts()
  add_point(edit scene, "Ann", :witness, 12.0, 12.0, error: ann_error)
  add_point(edit scene, "Hand", :spot, 12.0, 2.0)
  add_box(edit scene, "Car", :car, vec2(10.0, 6.0), vec2(14.0, 8.0))
  look(edit scene, "Ann", "Hand")
  for (name, height) in [("Ann", 1.8), ("Car", 1.4), ("Hand", 1.3)] {
    give_height(edit scene, name, height)
  }

  scene
}

// The same objects, tapes and views, with the wrong distances entered for these numbers.
pub fn mistyped(scene: Scene, slips: [(Int, F64)]) -> Scene {
  var other = Scene()
  other.units = scene.units
  for _, thing in scene.things { other.place(thing) }
  for entry in scene.measurements {
    wrong = slips.first_where(slip => slip.0 == entry.number).map(slip => meters(slip.1))
    reading = Reading { ..entry.reading, distance: wrong else entry.reading.distance }
    other.measure(reading) catch _ { panic("the tape was refused") }
  }

  for line in scene.sightlines {
    other.add_sightline(line) catch _ { panic("it was refused") }
  }

  other
}

pub fn put_in(edit scene: Scene, name: Str, obstacle: Str) {
  scene.set_inside(id_of(scene, name), id_of(scene, obstacle))
}

// V2 is Clerk's view of Till, and V3 is Ann's. Clerk is taped by M24 to M26.
pub fn store(till_x: F64 = 14.0, kind: Kind = :building) -> Scene {
  var scene = parked()
  add_box(edit scene, "Store", kind, vec2(7.0, -8.0), vec2(17.0, -2.0))
  add_point(edit scene, "Clerk", :witness, 9.0, -5.0)
  add_point(edit scene, "Till", :spot, till_x, -5.0)
  for eye in ["Clerk", "Ann"] { look(edit scene, eye, "Till") }
  scene
}

// It's taped to P and Q alone, so it fits on either side of them.
pub fn with_mirrored(kind: Kind) -> Scene {
  var scene = three_posts([("It", kind, 12.0, 7.0)])
  first = if kind.has_corners() { "It (A)" } else { "It" }
  tape(edit scene, [("P", first, 5.0), ("Q", first, 5.0)])
  if kind.has_corners() {
    tape(edit scene, [("P", "It (B)", 20.224), ("Q", "It (B)", 12.369), ("It (A)", "It (B)", 16.0)])
    tape(edit scene, [("It (B)", "It (C)", 9.0)])
  }

  scene
}
