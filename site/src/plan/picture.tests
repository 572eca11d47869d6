import vectors { vec2 }
import ../rules/scene { Scene }
import ../state/example { example }
import ../testing/scenes { add_point, look, parked, tape, three_posts }
import ./labels { Style }

fn words(style: Style, lit: [Int] = [], is_paper: Bool = false) -> List<Text> {
  camera = Camera { x: 400.0, y: 250.0, scale: 20.0 }
  picture = Picture.of(Findings.of(example()), camera, vec2(800.0, 600.0), lit, is_paper)
  picture.labels.filter(label => label.style == style).map(label => label.text)
}

test "whatever isn't fixed says so in its label" {
  expect words(:approximate)
    == ["Sedan (approx.)", "Alder Street (approx.)", "Fifth Avenue (approx.)"]
  expect words(:mirrored) == ["Cyclist (here?)", "Cyclist (or here?)"]
}

test "each view has its verdict" {
  expect words(:uncertain) + words(:blocked) + words(:clear)
    == ["V1 Uncertain", "V2 Blocked", "V3 Clear"]
}

test "a busy screen labels only the tapes that matter, and paper all that have room" {
  expect words(:conflict) == [`M9 · 47' 1"`]
  expect words(:tape, lit: [10]) == [`M10 · 20' 0"`]
  expect words(:tape, is_paper: true).size == 27 and not words(:tape, is_paper: true).has("M11")
}

// Ann and Bo are each taped to P and Q, and then maybe to each other or to R.
fn with_a_mirrored_pair(more: [(Str, Str, F64)]) -> Scene {
  var scene = three_posts([("Ann", :witness, 4.0, 3.0), ("Bo", :witness, 8.0, 6.0)])
  tape(edit scene, [("P", "Ann", 5.0), ("Q", "Ann", 5.0), ("P", "Bo", 10.0), ("Q", "Bo", 6.0)])
  tape(edit scene, more)
  look(edit scene, "Ann", "Bo")
  scene
}

// The first view's faint lines, in whole meters.
fn doubles_in(scene: Scene) -> List<(Point, Point)> {
  camera = Camera { x: 0.0, y: 0.0, scale: 1.0 }
  picture = Picture.of(Findings.of(scene), camera, vec2(800.0, 600.0), [], true)
  picture.rays[0].doubles.map(
    ((from, to)) => (from.map(it => it.round()), to.map(it => it.round()))
  )
}

test "a view whose ends flip together is drawn between their other places" {
  expect doubles_in(with_a_mirrored_pair([("Ann", "Bo", 5.0)]))
    == [(vec2(4.0, -3.0), vec2(8.0, -6.0))]
}

test "a view is drawn in every way that the tapes allow, and in no other" {
  (is_paired, is_ann_held, is_bo_held) = (each(false, true), each(false, true), each(false, true))
  var more = List<(Str, Str, F64)>()
  if is_paired { more.push(("Ann", "Bo", 5.0)) }
  if is_ann_held { more.push(("R", "Ann", 5.0)) }
  if is_bo_held { more.push(("R", "Bo", 8.0)) }

  allowed = [(-3.0, 6.0), (3.0, -6.0), (-3.0, -6.0)].filter(((ann, bo)) => {
    not (is_paired and ann * bo < 0.0 or is_ann_held and ann < 0.0 or is_bo_held and bo < 0.0)
  })

  drawn = doubles_in(with_a_mirrored_pair(more)).map(((from, to)) => (from.y, to.y))
  expect drawn.size == allowed.size and allowed.all(line => drawn.has(line))
}

test "a car's name keeps off a witness who's sitting in it" {
  var scene = parked()
  add_point(edit scene, "Bo", :witness, 12.5, 7.0)
  picture = Picture.of(
    Findings.of(scene),
    Camera { x: 50.0, y: 50.0, scale: 20.0 },
    vec2(800.0, 600.0),
    [],
    true,
  )
  name = picture.labels.first_where(label => label.text == "Car") else panic("it has no label")
  expect name.bounds().high.x < picture.figures[6].at.points[0].x - 9.0
}
