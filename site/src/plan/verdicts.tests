// Where a verdict's label goes.
import random { Rng }
import test_tabs { css }
import vectors { vec2 }
import ../findings/findings { Findings }
import ../rules/thing { Kind, Point, Pose, Thing, angle_of }
import ../testing/desk { exhibit_of, pixel_of }
import ../testing/scenes { id_of, look, parked, posts, sketched, tape }
import ../testing/streets { spread }
import ./camera { Camera }
import ./picture { Picture }

test "at 1:300, a verdict's label is on its line, and off the car and both ends" with test_tabs {
  set_time_limit(3m)
  var scene = parked()
  scene.place(Thing { name: "Elm", kind: :street, pose: Pose(vec2(12.0, 8.0), 0.0, 44.0, 9.0) })
  verdict = each("V1 Clear", "V1 Blocked")
  if verdict == "V1 Blocked" {
    for number in 1..=3 { scene.remove_height(number) }
  }

  tab = exhibit_of(scene)
  for _ in ["full", "plain"] {
    expect tab.is_visible(verdict) and tab.is_visible("Scale 1:300 when printed at full size.")
    label = tab.bounding_box(css(":is(.style-clear, .style-blocked) rect"))
    for name in ["Car", "Ann", "Hand"] {
      expect not label.overlaps(tab.bounding_box(css("[data-thing='{id_of(scene, name)}'] .drawn")))
    }

    (ann, hand) = (pixel_of(tab, id_of(scene, "Ann")), pixel_of(tab, id_of(scene, "Hand")))
    plan = tab.bounding_box(css("figure > svg"))
    expect label.x < plan.x + ann.x < label.x + label.width
    expect hand.y < label.y - plan.y < ann.y
    tab.click("Plain copy")
  }
}

const frame: Point = vec2(680.0, 530.0)

// Three views among things of every kind, at any angle and scale, and often partly out of the
// frame. A spot and a car are mirrored.
fn crowded_picture(edit rng: Rng) -> Picture {
  var scene = posts()
  for name in ["Ann", "Bo", "Cy"] {
    scene.place(Thing(name, :witness, vec2(12.0 + spread(edit rng, 12.0), spread(edit rng, 12.0))))
  }

  scene.place(Thing("Door", :spot, vec2(12.0, 5.0)))
  scene.place(Thing("Car", :car, vec2(12.0, 6.0)))
  tape(edit scene, [("P", "Door", 13.0), ("Q", "Door", 13.0), ("Car (B)", "Car (C)", 2.0)])
  tape(edit scene, [("P", "Car (A)", 10.3), ("Q", "Car (A)", 15.81), ("Car (A)", "Car (B)", 6.0)])
  tape(edit scene, [("P", "Car (B)", 15.81), ("Q", "Car (B)", 10.3)])
  for at in 0..rng.below(14) {
    kind = Kind.all[rng.below(Kind.all.size)]
    center = vec2(12.0 + spread(edit rng, 12.0), spread(edit rng, 12.0))
    width = if kind == :hedge { 0.1 } else { kind.width }
    scene.place(Thing {
      name: "It {at}",
      kind,
      pose: Pose(center, spread(edit rng, 3.0), kind.length, width),
    })
  }

  for (eye, target) in [("Ann", "Door"), ("Bo", "Door"), ("Cy", "Ann")] {
    look(edit scene, eye, target)
  }

  scale = 4.0 + 40.0 * rng.float().powi(2)
  camera = Camera {
    x: 340.0 - 12.0 * scale + spread(edit rng, 300.0),
    y: 265.0 + spread(edit rng, 250.0),
    scale,
  }

  Picture.of(Findings.of(scene), camera, frame, [], true)
}

// Two convex shapes are apart if a side of one has all of the other outside it.
fn are_apart(first: [Point], second: [Point]) -> Bool {
  [(first, second), (second, first)].any(((own, other)) => {
    [0, 1, 2, 3].any(at => other.all(it => (own[(at + 1) % 4] - own[at]).cross(it - own[at]) < 0.0))
  })
}

fn box_at(center: Point, size: Point) -> List<Point> { Pose(center, 0.0, size.x, size.y).corners() }

// Whether a label here is in the frame, and off every vehicle, hedge, witness and spot.
fn is_in_the_clear(picture: Picture, center: Point, size: Point) -> Bool {
  box = box_at(center, size)
  figures = picture.figures.filter(it => it.thing.kind is :van | :car | :hedge | :witness | :spot)
  box.all(it => 0.0 <= it.x <= frame.x and 0.0 <= it.y <= frame.y)
    and figures.flat_map(it => it.at.ghosts + [it.at.points]).all(points => {
      are_apart(box, if points.size == 1 { box_at(points[0], vec2(18.0, 18.0)) } else { points })
    })
}

test "wherever there's room by its line, a verdict's label is in the frame and covers nothing" {
  set_time_limit(3m)
  var rng = random.new(each(0..150))
  picture = crowded_picture(edit rng)
  for ray in picture.rays {
    label = picture.labels.first_where(it => it.text.starts_with("V{ray.number} "))
      else panic("it has no label")
    (size, line) = (
      label.bounds().size(),
      Pose(
        ray.from.mix(ray.to, 0.5),
        angle_of(ray.to - ray.from),
        (ray.to - ray.from).length(),
        0.1,
      ),
    )

    // It's never farther from its line than it's high.
    expect not are_apart(box_at(label.at, size + 2.0 * size.y), line.corners())
    if is_in_the_clear(picture, label.at, size) { continue }

    // Then no place that touches the line has 5 pixels to spare all round.
    for _ in 0..500 {
      aside = (ray.to - ray.from).normalize_or_zero().perpendicular() * spread(edit rng, size.x)
      place = ray.from.mix(ray.to, rng.float()) + aside
      expect are_apart(box_at(place, size), line.corners())
        or not is_in_the_clear(picture, place, size + 10.0)
    }
  }
}

test "with no room, a verdict's label stays in the frame, and covers as little as it can" {
  // The view runs along the frame's top edge, 20 pixels inside a van that reaches far below it.
  var scene = sketched([("Ann", :witness, 300.0, 20.0), ("Door", :spot, 400.0, 20.0)])
  scene.place(Thing { name: "Van", kind: :van, pose: Pose(vec2(350.0, 110.0), 0.0, 500.0, 200.0) })
  look(edit scene, "Ann", "Door")
  picture = Picture.of(Findings.of(scene), Camera { x: 0.0, y: 0.0, scale: 1.0 }, frame, [], true)
  label = picture.labels.first_where(it => it.style == :uncertain) else panic("it has no label")
  expect 0.0 <= label.bounds().low.y <= 5.0 and 300.0 < label.at.x < 400.0
}

test "a verdict's label keeps off another view's line, if its own has room" {
  // Bo's line crosses Ann's just where her label would otherwise go.
  var scene = sketched([
    ("Ann", :witness, 100.0, 200.0), ("Door", :spot, 500.0, 200.0),
    ("Bo", :witness, 240.0, 400.0), ("Gate", :spot, 240.0, 100.0),
  ])
  look(edit scene, "Ann", "Door")
  look(edit scene, "Bo", "Gate")
  picture = Picture.of(Findings.of(scene), Camera { x: 0.0, y: 0.0, scale: 1.0 }, frame, [], true)
  label = picture.labels.first_where(it => it.text == "V1 Clear") else panic("it has no label")
  expect label.at.y == 200.0 and not (label.bounds().low.x < 240.0 < label.bounds().high.x)
}
