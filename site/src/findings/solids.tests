// Holds the views in made-up streets, with heights and seats, against a plain model of the rules.
// The model shares nothing with the page, and is given every layout that's found to fit the tapes.
import random { Rng }
import ../rules/scene { Scene, Sightline }
import ../rules/thing { Point }
import ../testing/conclusions { said }
import ../testing/mistakes { layouts_of }
import ../testing/scenes { give_height }
import ../testing/streets {
  Setting, Street, car_id, passenger_id, spot_id, spread, street_from, van_id, witness_id,
}
import ./findings { Findings }
import ./sighting { Sighting }

fn points_of(scene: Scene, layout: [Point], id: Int) -> List<Point> {
  marks = scene.marks()
  marks.filter(mark => mark.thing == id).filter_map(mark => layout.get(try marks.find(mark)))
}

// The shares of the view between which this obstacle could block it, if there are any.
fn stretch_in(scene: Scene, layout: [Point], line: Sightline, id: Int) -> (F64, F64)? {
  (from, to) = (points_of(scene, layout, line.eye)[0], points_of(scene, layout, line.target)[0])
  spared = 3.0 / (to - from).length()
  var first = if scene.inside.get(line.eye) == id { spared } else { 0.0 }
  var last = if scene.inside.get(line.target) == id { 1.0 - spared } else { 1.0 }

  // Each side cuts off the part of the view that's outside it.
  corners = points_of(scene, layout, id)
  for at, corner in corners {
    inward = corners[(at + 2) % 4] - corner
    side = corners[(at + 1) % 4] - corner
    normal = side.perpendicular() * side.cross(inward)
    (depth, rate) = (normal.dot(from - corner), normal.dot(to - from))
    if rate > 0.0 { first = max(first, -depth / rate) } else { last = min(last, -depth / rate) }
  }

  if first <= last { (first, last) } else { none }
}

// `lean` is 1 for the most that it could be, and -1 for the least.
fn height(scene: Scene, id: Int, lean: F64) -> F64? {
  entry = try scene.heights.first_where(it => it.thing == id and not it.is_set_aside)
  F64(entry.elevation.microns) / 1e6 + lean * entry.error.meters()
}

// The least by which the line is above any obstacle that it crosses. `lean` is 1 if all the
// heights' errors are in its favor, and -1 if they're against it.
fn clearance(
  scene: Scene,
  layout: [Point],
  line: Sightline,
  lean: F64,
  among: [Int] = [van_id, car_id],
) -> F64 {
  var least = F64.infinity()
  for id in among {
    (first, last) = stretch_in(scene, layout, line, id) else continue
    top = height(scene, id, -lean) else return -F64.infinity()
    (some(eye), some(target)) = (
      height(scene, line.eye, lean),
      height(scene, line.target, lean),
    ) else {
      least = min(least, lean * F64.infinity())
      continue
    }

    for share in [first, last] { least = min(least, eye + (target - eye) * share - top) }
  }

  least
}

// The van's top is aimed near one of the lines, where a wrong verdict is likeliest.
fn street_with_heights(edit rng: Rng, setting: Setting) -> Street {
  var street = street_from(edit rng, setting)
  street.add_passenger(edit rng)
  edit scene = street.scene
  for (eye, target) in [(passenger_id, witness_id), (spot_id, passenger_id)] {
    scene.add_sightline(Sightline { eye, target }) catch _ { panic("refused") }
  }

  for id in [passenger_id, spot_id] {
    if rng.chance(0.5) { scene.set_inside(id, van_id) }
  }

  for id in [witness_id, spot_id, passenger_id, car_id] {
    if rng.chance(0.9) {
      give_height(edit scene, copy scene.things[id].name, rng.float() * 4.0)
    }
  }

  name: Text = scene.things[van_id].name
  give_height(edit scene, name, 0.0)
  gap = clearance(scene, street.truth, scene.sightlines[rng.below(3)], 0.0)
  top = if gap.is_finite() { gap + spread(edit rng, 0.3) } else { 2.0 }
  give_height(edit scene, name, max(top, 0.0), error: 0.005)
  if rng.chance(0.1) { scene.set_height_aside(scene.next_height - 1, true) }
  street
}

fn is_right(sighting: Sighting, scene: Scene, layout: [Point], has_mirror: Bool) -> Bool {
  (worst, best) =
    (clearance(scene, layout, sighting.line, -1.0), clearance(scene, layout, sighting.line, 1.0))
  if sighting.verdict == :blocked {
    // The van can't be to blame if both ends are marked as in it.
    is_shared =
      [sighting.line.eye, sighting.line.target].all(end => scene.inside.get(end) == van_id)
    culprits: List<Int> = if is_shared { [car_id] } else { [van_id, car_id] }
    return clearance(scene, layout, sighting.line, 1.0, among: culprits) <= 0.0
  }

  if sighting.reason is :undrawn_inside(_, _) and not has_mirror {
    return clearance(scene, layout, sighting.line, 1.0, among: [van_id]) <= 0.0
  }

  if sighting.verdict == :clear and worst <= 0.0 { return false }

  // An obstacle that isn't located has no part in the clearance that's stated. The real one can be
  // larger if the line may pass beside, or in a mirrored position that isn't the closest.
  if sighting.remarks.any(it => it is :lower_than_ends(_)) { return true }
  match sighting.remarks.first() {
    some(:passes_over(_, maybe, stated)) => F64(stated.low) <= (worst * 1e6).round()
      and ((best * 1e6).round() <= F64(stated.high) or has_mirror or not maybe.is_empty())
    else => sighting.verdict == :uncertain or worst == F64.infinity()
  }
}

// The views that the page gets wrong in some layout.
fn wrong_views(setting: Setting, seed: Int) -> List<Sightline> {
  var rng = random.new(seed)
  street = street_with_heights(edit rng, setting)
  found = Findings.of(street.scene)
  has_mirror = found.things.any(it => it.standing == :mirrored)
  layouts = layouts_of(edit rng, street, found)
  found.sightings
    .filter(it => not layouts.all(layout => is_right(it, street.scene, layout, has_mirror)))
    .map(it => it.line)
}

fn verdicts(setting: Setting, seed: Int) -> List<Text> {
  var rng = random.new(seed)
  Findings.of(street_with_heights(edit rng, setting).scene).sightings.map(it => {
    if it.remarks.first() is some(:passes_over(_, _, _)) { "over" } else { Text(it.verdict.name) }
  })
}

test "a verdict and its clearance are true in every layout, however the heights' errors fall" {
  set_time_limit(5m)
  expect wrong_views(each(Setting.all), each(0..150)) == []
}

test "many of those views are decided, even though they skim the van" {
  set_time_limit(3m)
  all = List.filled_by(40, seed => verdicts(:corner, seed)).flat_map(it => it)
  expect ["over", "clear", "blocked"].all(verdict => all.count(it => it == verdict) >= 15)
}

test "a view has the same verdict from either end" {
  set_time_limit(3m)
  var rng = random.new(each(0..20))
  var scene = street_with_heights(edit rng, each(Setting.all)).scene
  for line in copy scene.sightlines {
    scene.add_sightline(Sightline { eye: line.target, target: line.eye }) catch _ {
      panic("refused")
    }
  }

  all = Findings.of(scene).sightings.map(it => it.verdict)
  expect all[..3] == all[3..]
}

test "a view is described in the same words on either copy" {
  set_time_limit(3m)
  var rng = random.new(each(0..20))
  var scene = street_with_heights(edit rng, each(Setting.all)).scene
  full = said(scene)
  scene.choose_copy(true)
  expect said(scene) == full
}
