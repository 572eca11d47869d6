// The part of the plan that's on the screen.
import vectors { vec2 }
import extra/gestures { Motion }
import ../plan/camera { Camera, extent, fitted, max_scale, min_scale, to_screen }
import ../rules/thing { Point }
import ./document

pub var size: Point = vec2(900.0, 640.0)

// Until the person moves it or starts drawing, the camera shows the whole scene.
var chosen: Camera? = none

pub live camera = @chosen else fitted(extent(document.found), @size)

pub fn resize(to: Point) { @size = to }

pub fn show_all() { @chosen = none }

pub fn hold_still() { @chosen = @camera }

pub fn follow(motion: Motion) {
  var next = copy @camera
  next.follow(motion, min_scale: min_scale, max_scale: max_scale)
  @chosen = next
}

pub fn zoom(factor: F64) {
  follow(Motion { x: @size.x / 2.0, y: @size.y / 2.0, scale: factor })
}

// A tape can pull things a long way from where they were sketched.
pub fn keep_in_view(points: [Point]) {
  pixels = points.map(point => to_screen(@camera, point))
  if not pixels.all(pixel => 0.0 < pixel.x < @size.x and 0.0 < pixel.y < @size.y) { show_all() }
}
