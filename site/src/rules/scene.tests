import vectors { vec2 }
import ../testing/scenes { give_height, sketched }
import ./names

fn reading(from: Mark, to: Mark, distance: Str) -> Reading {
  error = Length.read("1 in") else panic("not a length")
  Reading { from, to, distance: Length.read(distance) else panic("not a length"), error }
}

const post = Mark { thing: 1 }
const witness = Mark { thing: 2 }
const van_c = Mark { thing: 3, corner: 2 }

fn corner() -> Scene {
  var scene = Scene()
  for kind in [Kind.lamppost, :witness, :van] {
    scene.place(Thing(names.unused(scene, kind), kind, vec2(0.0, 0.0)))
  }

  scene.measure(reading(post, witness, `12'6"`))
  scene.measure(reading(post, van_c, "7.50 m"))
  scene.add_sightline(Sightline { eye: 2, target: 1 })
  scene
}

test "a tape needs two different points that exist" {
  var scene = corner()
  expect scene.measure(reading(post, post, "1 m")) fails :same_point
  expect scene.measure(reading(post, Mark { thing: 9 }, "1 m")) fails :no_such_point
  expect scene.measure(reading(post, Mark { thing: 2, corner: 1 }, "1 m")) fails :no_such_point
}

test "a deleted measurement's number isn't used again" {
  var scene = corner()
  scene.remove_measurement(2)
  scene.measure(reading(witness, van_c, "3 m"))
  expect scene.measurements.map(entry => entry.number) == [1, 3]
}

test "removing a thing takes only its own measurements and lines of sight" {
  var scene = corner()
  scene.remove_thing(2)
  expect scene.measurements.map(entry => names.of_ends(scene, entry.reading))
    == ["Lamppost 1 to Van 1 (C)"]
  expect scene.sightlines.is_empty()
}

test "a line of sight joins two points, once" {
  var scene = corner()
  expect scene.add_sightline(Sightline { eye: 2, target: 1 }) fails :already_there
  expect scene.add_sightline(Sightline { eye: 2, target: 2 }) fails :same_point
  expect scene.add_sightline(Sightline { eye: 2, target: 3 }) fails :no_such_point
}

test "a saved scene reads back word for word" {
  expect json.try_decode<Scene>(json.encode(corner())) == corner()
}

test "a file from before there were flips, confirmations or heights opens with none" {
  old_file = `{"caption":{"title":"","matter":"","investigator":""},"units":"meters","things":[[1,{"name":"P","kind":"lamppost","pose":{"x":0,"y":0,"heading":0,"length":0.1,"width":0.1},"is_low":false}]],"measurements":[],"sightlines":[],"next_id":2,"next_number":1}`
  scene = json.try_decode<Scene>(old_file) else panic("it wasn't read")
  expect scene.things.size == 1 and scene.confirmed is none and scene.flips.is_empty()
  expect scene.heights.is_empty() and scene.inside.is_empty() and not scene.is_plain_copy
}

test "a file keeps a flip and a confirmation, which has to name three different points that exist" {
  var scene = corner()
  scene.flip(2, Pose(vec2(1.0, 2.0), 0.0, 0.0, 0.0))
  scene.confirm(Confirmation { from: post, to: van_c, point: witness, is_clockwise: true })
  saved = json.encode(scene)
  expect json.try_decode<Scene>(saved) == scene
  bad = saved.replace(`"point":{"thing":2`, each(`"point":{"thing":1`, `"point":{"thing":9`))
  expect json.try_decode<Scene>(bad) is none
}

test "a file that breaks the rules isn't read" {
  (good, bad) = each((`"number":2`, `"number":1`), (`"thing":3`, `"thing":7`), ("7.50 m", "far"))
  saved = json.encode(corner())
  expect saved.contains(good)
  expect json.try_decode<Scene>(saved.replace(good, bad)) is none
}

test "nor is a file that has what the page refuses by hand" {
  line = `{"eye":2,"target":1}`
  (good, bad) = each(
    (line, `{"eye":2,"target":2}`),
    (line, `{"eye":3,"target":1}`),
    (line, `{"eye":2,"target":3}`),
    (line, "{line},{line}"),
    ("Van 1", "Witness 1"),
    ("Van 1", "WITNESS 1"),
    ("Van 1", "Witness 1 "),
    ("Van 1", ""),
    ("Van 1", "V".repeat(41)),
    (`"number":1`, `"number":0`),
  )

  saved = json.encode(corner())
  expect saved.contains(good)
  expect json.try_decode<Scene>(saved.replace(good, bad)) is none
}

test "a thing takes any name that fits and is free, and keeps it in a file" {
  var scene = corner()
  expect scene.rename(3, "witness 1") fails :taken
  expect scene.rename(3, each("", " ", "é".repeat(41))) fails :unfit
  for name in ["VAN 1", "é".repeat(40)] {
    scene.rename(3, name)
    expect json.try_decode<Scene>(json.encode(scene))?.things[3].name == name
  }
}

test "a point can't be named like a van's corner" {
  var scene = corner()
  expect scene.rename(2, "Van 1 (C)") fails :taken
}

// Each is another way to spell one of the others, or one of the corners of a thing with that name.
const lookalikes: List<Text> = [
  "Van 2",
  "van  2",
  "Van\u{a0}2",
  "Van 2 (A)",
  "VAN 2 (d)",
  "Café",
  "Cafe\u{301}",
]

fn as_read(name: Str) -> Text {
  name.replace("\u{a0}", " ").replace("  ", " ").replace("e\u{301}", "é").lower_ascii()
}

test "however things are named and added, no two points read alike" {
  var scene = corner()
  for id in [each(1, 3), 2] {
    _ = scene.rename(id, each(lookalikes)) catch :taken {}
  }

  scene.place(Thing(names.unused(scene, :van), :van, vec2(0.0, 0.0)))
  printed = scene.marks().map(mark => as_read(names.of_mark(scene, mark)))
  expect Set.of(printed).size == printed.size
  expect Set.of(scene.things.values().map(thing => as_read(thing.name))).size == scene.things.size
}

test "a new thing gets a name that's free" {
  expect names.unused(corner(), :van) == "Van 2"
  expect names.listed(["M1", "M2", "M5"]) == "M1, M2 and M5"
}

// The witness has H1 and then H3, and the van has H2.
fn with_heights() -> Scene {
  var scene = corner()
  for (name, height) in [("Witness 1", 1.8), ("Van 1", 2.0), ("Witness 1", 0.0)] {
    give_height(edit scene, name, height)
  }

  scene
}

fn in_use(scene: Scene) -> List<Int> {
  scene.heights.filter(height => not height.is_set_aside).map(height => height.number)
}

test "entering a height, or using one again, sets aside only that thing's last one" {
  var scene = with_heights()
  expect in_use(scene) == [2, 3]
  scene.set_height_aside(1, false)
  expect in_use(scene) == [1, 2] and scene.height_of(2)?.elevation.text == "1.8 m"
  scene.set_height_aside(1, true)
  expect in_use(scene) == [2] and scene.height_of(2) is none
}

test "a thing's heights go with it, and their numbers aren't used again" {
  var scene = with_heights()
  scene.remove_thing(2)
  give_height(edit scene, "Lamppost 1", 3.0)
  expect scene.heights.map(height => height.number) == [2, 4]
  scene.remove_height(2)
  expect scene.heights.map(height => height.number) == [4]
}

test "a file keeps its heights, and can't hold one that the page would refuse" {
  saved = json.encode(with_heights())
  expect json.try_decode<Scene>(saved) == with_heights()
  (good, bad) = each(
    (`"is_set_aside":true`, `"is_set_aside":false`),
    (`"number":3,"thing":2`, `"number":2,"thing":2`),
    (`"number":3,"thing":2`, `"number":3,"thing":9`),
    (`"next_height":4`, `"next_height":3`),
    (`"kind":"van"`, `"kind":"street"`),
    ("1.8 m", "-1.8 m"),
  )

  expect saved.contains(good)
  expect json.try_decode<Scene>(saved.replace(good, bad)) is none
}

test "only a witness or a spot can be in anything, and only in a car, a van or a building" {
  (kind, other) = (each(Kind.all), each(Kind.all))
  scene = sketched([("It", kind, 0.0, 0.0), ("Other", other, 0.0, 0.0)])
  expect scene.can_be_in(1, 2) == (kind is :witness | :spot and other is :car | :van | :building)
}

test "a file keeps who is in what, until either is deleted" {
  var scene = corner()
  scene.set_inside(2, 3)
  saved = json.encode(scene)
  expect json.try_decode<Scene>(saved) == scene
  expect json.try_decode<Scene>(saved.replace("[[2,3]]", each("[[1,3]]", "[[2,1]]", "[[2,9]]")))
    is none
  scene.remove_thing(each(2, 3))
  expect scene.inside.is_empty()
}
