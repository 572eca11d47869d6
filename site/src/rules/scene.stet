// All that the investigator has entered. Any file may set a scene's caption and its units, which
// are no evidence. Only this one can change the rest, and its claims say what each change keeps.
import json { Json }
import unicode
import ./length { Elevation, Length, Units }
import ./thing { Kind, Pose, Thing, is_name, shelter_of }

pub type Corner = Int where 0 <= it <= 3

// A point that a tape can be held to. A thing that has no corners has only corner 0.
pub data Mark { thing: Int, corner: Corner = 0 }

pub data Reading { from: Mark, to: Mark, distance: Length, error: Length }

// One that's set aside stays in the record, but nothing is worked out from it.
pub data Measurement { key number: Int, reading: Reading, is_set_aside: Bool = false }

// The height of an obstacle's top, of a witness's eye, or else of the point that's looked at.
pub data Height {
  key number: Int,
  thing: Int,
  elevation: Elevation,
  error: Length,
  is_set_aside: Bool = false,
}

// A line of sight to test, from one thing to another.
pub data Sightline { eye: Int, target: Int }

// The investigator's word for which side of the line from `from` to `to` a third point is on. It's
// clockwise if the three go round that way, in that order.
pub data Confirmation { from: Mark, to: Mark, point: Mark, is_clockwise: Bool }

pub data Caption { title: Text = "", matter: Text = "", investigator: Text = "" }

pub type Refusal = no_such_point | same_point | already_there

pub type NameRefusal = unfit | taken

// A file is tested against these claims as it's read, so it can't hold what the page would refuse.
pub type Scene {
  pub caption: Caption = Caption {},
  pub units: Units = :feet,
  pub readonly things: Map<Int, Thing>,
  pub readonly measurements: List<Measurement>,
  pub readonly sightlines: List<Sightline> = [],
  pub readonly next_id: Int = 1,
  pub readonly next_number: Int = 1,
  pub readonly confirmed: Confirmation? = none,

  // The positions that mirrored things were sent to. These say what to draw, and are no evidence.
  pub readonly flips: Map<Int, Pose> = Map(),

  pub readonly heights: List<Height> = [],
  pub readonly next_height: Int = 1,

  // The obstacle that each witness or spot is marked as in.
  pub readonly inside: Map<Int, Int> = Map(),

  // Whether the exhibit is the jury's copy. This too says what to draw, and is no evidence.
  pub readonly is_plain_copy: Bool = false,
}
  // No two measurements share a number, and a deleted one's number isn't given out again.
  // allow(slow-guard): A scene has tens of measurements, each taken by hand.
  claim every later in 0..@measurements.size {
    every earlier in 0..later { @measurements[earlier].number < @measurements[later].number }
  }
  claim every entry in @measurements { 1 <= entry.number < @next_number }
  claim @next_number >= 1
  claim every id, _ in @things { id < @next_id }
  claim every entry in @measurements { can_join(@things, entry.reading.from, entry.reading.to) }

  // Two things with one name would make the exhibit's table ambiguous.
  // allow(slow-guard): A scene has tens of things, each placed by hand.
  claim every id, thing in @things {
    every other_id, other in @things { id == other_id or not is_same_name(thing.name, other.name) }
  }
  claim every _, thing in @things { is_name(thing.name) }

  // A line of sight joins two different points, and is listed once.
  claim every line in @sightlines { can_look(@things, line) }
  // allow(slow-guard): A scene has a few lines of sight.
  claim every later in 0..@sightlines.size {
    every earlier in 0..later { @sightlines[earlier] != @sightlines[later] }
  }

  // A confirmation names three different points that exist. Only the investigator gives one, and
  // it stays until it's withdrawn or one of its points is deleted.
  claim if @confirmed is some(it) { can_confirm(@things, it) }
  claim every method except [confirm, withdraw, remove_thing] { @confirmed == old @confirmed }

  // No change alters a measurement, even a change that's added later.
  claim every method {
    @next_number >= old @next_number and every entry in @measurements {
      entry.number >= old @next_number or has_reading(old @measurements, entry)
    }
  }

  // Heights are numbered as measurements are, and a thing has at most one in use.
  // allow(slow-guard): A scene has tens of heights, each taken by hand.
  claim every later in 0..@heights.size {
    every earlier in 0..later {
      @heights[earlier].number < @heights[later].number
        and not (@heights[earlier].is_used_for(@heights[later].thing)
          and not @heights[later].is_set_aside)
    }
  }
  claim every height in @heights {
    1 <= height.number < @next_height and can_have_height(@things, height.thing)
  }
  claim @next_height >= 1

  // No change alters a height either, and only deleting it or its thing removes one.
  claim every method {
    @next_height >= old @next_height and every height in @heights {
      height.number >= old @next_height or has_entry(old @heights, height)
    }
  }
  claim every method except [add_height, set_height_aside, remove_height, remove_thing] {
    @heights == old @heights
  }

  // Only a witness or a spot is in anything, and only in a car, a van or a building that exists.
  claim every id, obstacle in @inside { can_be_in(@things, id, obstacle) }
  claim every method except [set_inside, remove_thing] { @inside == old @inside }

  claim every method except [choose_copy] { @is_plain_copy == old @is_plain_copy }

pub Scene is Json { is_saved = true }

pub fn Scene.new() -> Scene { Scene { things: Map(), measurements: [] } }

spec fn has_reading(measurements: [Measurement], entry: Measurement) -> Bool {
  any other in measurements {
    other.number == entry.number and other.reading == entry.reading
  }
}

spec fn has_entry(heights: [Height], height: Height) -> Bool {
  any other in heights {
    Height { ..other, is_set_aside: height.is_set_aside } == height
  }
}

fn can_have_height(things: Map<Int, Thing>, id: Int) -> Bool {
  things.get(id) is some(thing) and thing.kind != :street
}

fn can_be_in(things: Map<Int, Thing>, id: Int, obstacle: Int) -> Bool {
  things.get(id) is some(thing)
    and thing.kind.role == :person
    and things.get(obstacle) is some(other)
    and shelter_of(other.kind) is not none
}

fn has_mark(things: Map<Int, Thing>, mark: Mark) -> Bool {
  things.get(mark.thing) is some(thing) and mark.corner < thing.kind.mark_count()
}

fn can_join(things: Map<Int, Thing>, from: Mark, to: Mark) -> Bool {
  from != to and has_mark(things, from) and has_mark(things, to)
}

fn can_confirm(things: Map<Int, Thing>, it: Confirmation) -> Bool {
  can_join(things, it.from, it.to)
    and can_join(things, it.from, it.point)
    and can_join(things, it.to, it.point)
}

fn has_point(things: Map<Int, Thing>, id: Int) -> Bool {
  things.get(id) is some(thing) and not thing.kind.has_corners()
}

fn can_look(things: Map<Int, Thing>, line: Sightline) -> Bool {
  line.eye != line.target and has_point(things, line.eye) and has_point(things, line.target)
}

fn is_same_name(a: Str, b: Str) -> Bool { unicode.lower(a) == unicode.lower(b) }

pub fn Scene.has_name(self, name: Str) -> Bool {
  @things.any((_, thing) => is_same_name(thing.name, name))
}

// What the exhibit calls a thing and its corners, without the differences that print doesn't show.
fn labels_of(name: Str, kind: Kind) -> List<Text> {
  plain = unicode.name_key(name).replace("\u{a0}", " ").words().list().join(" ")
  corners: List<Text> = if kind.has_corners() { ["a", "b", "c", "d"] } else { [] }
  corners.map(letter => "{plain} ({letter})") + [plain]
}

// Whether a reader could take a thing with this name, or one of its corners, for another. Saved
// scenes may already have such a pair, so this isn't one of Scene's claims.
pub fn Scene.has_lookalike(self, id: Int, name: Str, kind: Kind) -> Bool {
  own = labels_of(name, kind)
  @things.any(
    (other, thing) => other != id and labels_of(thing.name, thing.kind).any(it => own.has(it))
  )
}

pub fn Reading.touches(self, id: Int) -> Bool { @from.thing == id or @to.thing == id }

pub fn Height.is_used_for(self, id: Int) -> Bool { @thing == id and not @is_set_aside }

pub fn Sightline.ends_at(self, id: Int) -> Bool { @eye == id or @target == id }

pub fn Confirmation.marks(self) -> List<Mark> { [@from, @to, @point] }

fn Confirmation.names(self, id: Int) -> Bool {
  @from.thing == id or @to.thing == id or @point.thing == id
}

pub fn Reading.joins(self, a: Mark, b: Mark) -> Bool {
  (@from == a and @to == b) or (@from == b and @to == a)
}

pub fn Scene.place(edit self, take thing: Thing) -> ignorable Int {
  require is_name(thing.name) and not @has_name(thing.name)
  claim @measurements == old @measurements
  claim not (old @things).has(result)

  @things[@next_id] = thing
  @next_id += 1
  @next_id - 1
}

pub fn Scene.move(edit self, id: Int, pose: Pose) {
  claim @measurements == old @measurements

  if edit @things.get(id) is some(thing) { thing.pose = pose }
  @flips.retain((other, _) => other != id)
}

pub fn Scene.flip(edit self, id: Int, pose: Pose) {
  claim identical(@evidence_only(), old @evidence_only())

  @flips[id] = pose
}

// All that standings and verdicts may be worked out from. It leaves out the two choices of what to
// draw, which are the flips and the copy.
pub fn Scene.evidence_only(self) -> Scene {
  Scene { ..copy self, flips: Map(), is_plain_copy: false }
}

// All that drawn positions may be worked out from. It leaves out the heights, who is in what and
// the choice of copy.
pub fn Scene.placement_only(self) -> Scene {
  Scene { ..copy self, heights: [], next_height: 1, inside: Map(), is_plain_copy: false }
}

pub fn Scene.choose_copy(edit self, is_plain: Bool) {
  claim identical(self, Scene { ..old self, is_plain_copy: is_plain })

  @is_plain_copy = is_plain
}

// The same scene with the full copy chosen.
pub spec fn Scene.in_full(self) -> Scene { Scene { ..self, is_plain_copy: false } }

pub fn Scene.rename(edit self, id: Int, name: Str) {
  claim @measurements == old @measurements

  if not is_name(name) { fail NameRefusal.unfit }
  if @things.any((other, thing) => other != id and is_same_name(thing.name, name)) {
    fail NameRefusal.taken
  }

  if @things.get(id)?.kind is some(kind) and @has_lookalike(id, name, kind) {
    fail NameRefusal.taken
  }

  if edit @things.get(id) is some(thing) { thing.name = name }
}

pub fn Scene.set_low(edit self, id: Int, is_low: Bool) {
  claim @measurements == old @measurements

  if edit @things.get(id) is some(thing) { thing.is_low = is_low }
}

// The thing's own measurements, heights and lines of sight go with it, and so does a confirmation
// that names it. Nobody is left in it.
pub fn Scene.remove_thing(edit self, id: Int) {
  claim @measurements == (old @measurements).filter(entry => not entry.reading.touches(id))
  claim @heights == (old @heights).filter(height => height.thing != id)
  claim every other, obstacle in old @inside {
    @inside.has(other) == (other != id and obstacle != id)
  }

  claim @confirmed == if (old @confirmed)?.names(id) == true { none } else { old @confirmed }

  if @confirmed?.names(id) == true { @confirmed = none }
  @measurements.retain(entry => not entry.reading.touches(id))
  @heights.retain(height => height.thing != id)
  @inside.retain((other, obstacle) => other != id and obstacle != id)
  @sightlines.retain(line => not line.ends_at(id))
  @things.retain((other, _) => other != id)
  @flips.retain((other, _) => other != id)
}

pub fn Scene.measure(edit self, reading: Reading) {
  claim succeeds == can_join(old @things, reading.from, reading.to)
  claim if fails { @measurements == old @measurements }
  claim if succeeds {
    @measurements == old @measurements + [Measurement { number: old @next_number, reading }]
  }

  if reading.from == reading.to { fail Refusal.same_point }
  if not can_join(@things, reading.from, reading.to) { fail Refusal.no_such_point }
  @measurements.push(Measurement { number: @next_number, reading })
  @next_number += 1
}

pub fn Scene.set_aside(edit self, number: Int, is_set_aside: Bool) {
  claim @measurements.size == old @measurements.size
  claim every at, before in old @measurements {
    @measurements[at]
      == if before.number == number { Measurement { ..before, is_set_aside } } else { before }
  }

  at = @measurements.find_where(entry => entry.number == number) else return
  @measurements[at].is_set_aside = is_set_aside
}

pub fn Scene.remove_measurement(edit self, number: Int) {
  claim @measurements == (old @measurements).filter(entry => entry.number != number)

  @measurements.retain(entry => entry.number != number)
}

pub fn Scene.can_have_height(self, id: Int) -> Bool { can_have_height(@things, id) }

// The thing's height that's in use.
pub fn Scene.height_of(self, id: Int) -> Height? {
  claim every height in @heights { height.is_used_for(id) == (result == height) }
  claim if result is some(height) { @heights.has(height) }

  @heights.first_where(height => height.is_used_for(id))
}

fn Height.set_aside_for(self, id: Int) -> Height {
  Height { ..copy self, is_set_aside: @is_set_aside or @thing == id }
}

// The new height takes the place of any that the thing had in use.
pub fn Scene.add_height(edit self, id: Int, elevation: Elevation, error: Length) {
  require @can_have_height(id)
  claim identical(@placement_only(), old @placement_only())
  claim @heights.size == old @heights.size + 1
  claim @heights.last() == Height { number: old @next_height, thing: id, elevation, error }
  claim every at, before in old @heights {
    @heights[at]
      == if before.thing == id { Height { ..before, is_set_aside: true } } else { before }
  }

  @heights = @heights.map(height => height.set_aside_for(id))
  @heights.push(Height { number: @next_height, thing: id, elevation, error })
  @next_height += 1
}

// One that's used again takes the place of any that its thing had in use.
pub fn Scene.set_height_aside(edit self, number: Int, is_set_aside: Bool) {
  claim identical(@placement_only(), old @placement_only())
  claim @heights.size == old @heights.size
  claim every at, before in old @heights {
    gives_way = not is_set_aside
      and any other in old @heights { other.number == number and other.thing == before.thing }
    @heights[at] == Height {
      ..before,
      is_set_aside: if before.number == number {
        is_set_aside
      } else {
        before.is_set_aside or gives_way
      },
    }
  }

  at = @heights.find_where(height => height.number == number) else return
  id = @heights[at].thing
  if not is_set_aside { @heights = @heights.map(height => height.set_aside_for(id)) }
  @heights[at].is_set_aside = is_set_aside
}

pub fn Scene.remove_height(edit self, number: Int) {
  claim identical(@placement_only(), old @placement_only())
  claim @heights == (old @heights).filter(height => height.number != number)

  @heights.retain(height => height.number != number)
}

pub fn Scene.can_be_in(self, id: Int, obstacle: Int) -> Bool { can_be_in(@things, id, obstacle) }

pub fn Scene.set_inside(edit self, id: Int, obstacle: Int?) {
  require obstacle is none or (obstacle is some(it) and @can_be_in(id, it))
  claim identical(@placement_only(), old @placement_only())
  claim every other: Int {
    @inside.get(other) == if other == id { obstacle } else { (old @inside).get(other) }
  }

  match obstacle {
    some(it) => @inside[id] = it
    none => @inside.retain((other, _) => other != id)
  }
}

pub fn Scene.add_sightline(edit self, line: Sightline) {
  claim @measurements == old @measurements
  claim succeeds == (can_look(old @things, line) and not (old @sightlines).has(line))
  claim @sightlines == if succeeds { old @sightlines + [line] } else { old @sightlines }

  if line.eye == line.target { fail Refusal.same_point }
  if not @is_point(line.eye) or not @is_point(line.target) { fail Refusal.no_such_point }
  if @sightlines.has(line) { fail Refusal.already_there }
  @sightlines.push(line)
}

pub fn Scene.remove_sightline(edit self, line: Sightline) {
  claim @measurements == old @measurements

  @sightlines.retain(other => other != line)
}

pub fn Scene.confirm(edit self, confirmation: Confirmation) {
  require can_confirm(@things, confirmation)
  claim identical(self, Scene { ..old self, confirmed: confirmation })

  @confirmed = confirmation
}

pub fn Scene.withdraw(edit self) {
  claim identical(self, Scene { ..old self, confirmed: none })

  @confirmed = none
}

pub fn Scene.is_point(self, id: Int) -> Bool { has_point(@things, id) }

pub fn Scene.marks(self) -> List<Mark> {
  var marks = List<Mark>()
  for id, thing in @things {
    for corner in 0..thing.kind.mark_count() { marks.push(Mark { thing: id, corner }) }
  }

  marks
}
