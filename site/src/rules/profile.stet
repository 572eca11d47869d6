// A view and one obstacle, as they'd be seen from the side. Heights are in microns.
import ./scene { Scene, Sightline }
import ./span { Span }

// A height is none if none is in use.
pub data End { height: Span? = none }
pub data Profile { eye: End = End {}, target: End = End {}, top: Span? = none }

pub fn Profile.of(scene: Scene, line: Sightline, obstacle: Int) -> Profile {
  Profile {
    eye: End { height: span_of(scene, line.eye) },
    target: End { height: span_of(scene, line.target) },
    top: span_of(scene, obstacle),
  }
}

fn span_of(scene: Scene, id: Int) -> Span? {
  height = try scene.height_of(id)
  (microns, error) = (Int(height.elevation.microns), Int(height.error.microns))
  Span { low: microns - error, high: microns + error }
}

// The same view from its other end.
pub fn Profile.reversed(self) -> Profile { Profile { eye: @target, target: @eye, top: @top } }

// Whether the obstacle is judged in plan alone, by whether the line crosses its outline.
pub fn Profile.is_plain(self) -> Bool { @top is none }

// Such an obstacle can't block the view, wherever any of them is.
pub fn Profile.is_under_both_ends(self) -> Bool {
  @top is some(top)
    and @eye.height is some(eye)
    and @target.height is some(target)
    and top.high < min(eye.low, target.low)
}
