// A view and one obstacle, as they'd be seen from the side. Heights are in microns.
import ./scene { Scene, Sightline }
import ./span { Span }
import ./thing { shelter_of }

// A height is none if none is in use. If this end is marked as in the obstacle, that can't block
// the first `shelter` millimeters from it.
pub data End { height: Span? = none, shelter: Size? = none }
pub data Profile { eye: End = End {}, target: End = End {}, top: Span? = none }

pub fn Profile.of(scene: Scene, line: Sightline, obstacle: Int) -> Profile {
  claim is_measured_as(scene, line.eye, result.eye.height)
    and is_measured_as(scene, line.target, result.target.height)
    and is_measured_as(scene, obstacle, result.top)

  Profile {
    eye: End.of(scene, line.eye, obstacle),
    target: End.of(scene, line.target, obstacle),
    top: span_of(scene, obstacle),
  }
}

// The span is the thing's height in use, give or take its error. There's none if none is in use.
spec fn is_measured_as(scene: Scene, id: Int, span: Span?) -> Bool {
  if span is some(it) {
    any height in scene.heights {
      height.thing == id
        and not height.is_set_aside
        and it.low == height.elevation.microns - height.error.microns
        and it.high == height.elevation.microns + height.error.microns
    }
  } else {
    every height in scene.heights { height.thing != id or height.is_set_aside }
  }
}

fn End.of(scene: Scene, id: Int, obstacle: Int) -> End {
  claim is_measured_as(scene, id, result.height)
  claim if scene.inside.get(id) == obstacle {
    result.shelter == if scene.things[obstacle].kind == :building { 1000 } else { 3000 }
  } else {
    result.shelter is none
  }

  meters = if scene.inside.get(id) == obstacle {
    shelter_of(scene.things[obstacle].kind)
  } else {
    none
  }

  End { height: span_of(scene, id), shelter: meters.map(it => it * 1000) }
}

fn span_of(scene: Scene, id: Int) -> Span? {
  height = try scene.height_of(id)
  (microns, error) = (Int(height.elevation.microns), Int(height.error.microns))
  Span { low: microns - error, high: microns + error }
}

// The same view from its other end.
pub fn Profile.reversed(self) -> Profile { Profile { eye: @target, target: @eye, top: @top } }

pub fn Profile.has_shelter(self) -> Bool { @eye.shelter is not none or @target.shelter is not none }

pub fn Profile.has_both_ends_in(self) -> Bool {
  @eye.shelter is not none and @target.shelter is not none
}

// Whether the obstacle is judged in plan alone, by whether the line crosses its outline.
pub fn Profile.is_plain(self) -> Bool { @top is none and not @has_shelter() }

// Such an obstacle can't block the view, wherever any of them is.
pub fn Profile.is_under_both_ends(self) -> Bool {
  @top is some(top)
    and @eye.height is some(eye)
    and @target.height is some(target)
    and top.high < min(eye.low, target.low)
}

// The real heights, for proofs. An end whose height is missing still has one, which could be
// anything.
pub data Levels { eye: Int, target: Int, top: Int?, eye_shelter: Size?, target_shelter: Size? }

pub spec fn Profile.allows(self, levels: Levels) -> Bool {
  (if @eye.height is some(span) { span.has(levels.eye) })
    and (if @target.height is some(span) { span.has(levels.target) })
    and (if @top is some(span) {
      levels.top is some(top) and span.has(top)
    } else {
      levels.top is none
    })
    and @eye.shelter == levels.eye_shelter
    and @target.shelter == levels.target_shelter
}
