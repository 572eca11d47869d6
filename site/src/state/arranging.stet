// Placing, moving and deleting things.
import widgets/dialog
import widgets/toasts
import ../findings/findings { Findings }
import ../findings/placed { poses_near }
import ../rules/names
import ../rules/thing { Kind, Point, Pose, Thing }
import ./document
import ./session
import ./viewport

pub fn place(kind: Kind, at: Point) {
  viewport.hold_still()
  id = document.scene.next_id
  document.change(scene => { scene.place(Thing(names.unused(scene, kind), kind, at)) })
  session.use_tool(:select)
  session.select(id)
}

// A thing goes as far as its measurements let it.
pub fn move(id: Int, pose: Pose) {
  viewport.hold_still()
  placed = document.found.placed(id) else return
  standing = placed.standing

  // A mirrored thing is only sent to another position, which mustn't be written into the sketch.
  if standing == :mirrored and placed.at.is_nearer_a_ghost(pose.center()) {
    document.change(scene => {
      for (other, flipped) in poses_near(scene, id, pose.center()) { scene.flip(other, flipped) }
    })
  } else if standing == :approximate or (standing == :fixed and turns_drawing_over(id, pose)) {
    document.change(scene => scene.move(id, pose))
  } else {
    toasts.show("{names.of_thing(document.scene, id)} is held in place by its measurements.")
  }
}

// Like `move`, for a pose that was worked out from the drawn one, and wasn't put there by hand.
pub fn adjust(id: Int, pose: Pose) {
  placed = document.found.placed(id) else return
  move(id, if placed.standing == :mirrored { pose } else { placed.without_flips(pose) })
}

// That's how a scene that was sketched the wrong way round is put right. If other landmarks still
// show the old way, it becomes mirrored. A confirmation outranks all that.
fn turns_drawing_over(id: Int, pose: Pose) -> Bool {
  if document.found.confirmed is not none { return false }
  var moved = document.scene.evidence_only()
  before = if document.scene.flips.is_empty() { document.found } else { Findings.of(moved) }
  moved.move(id, pose)
  after = Findings.of(moved)
  after.is_clockwise() != before.is_clockwise() or after.is_oriented != before.is_oriented
}

pub fn nudge_selected(by: Point, degrees: F64 = 0.0) {
  placed = copy (session.selected else return)
  pose = Pose.around(placed.at.points)
  adjust(
    placed.id,
    Pose(pose.center() + by, pose.heading + degrees.to_radians(), pose.length, pose.width),
  )
}

// Adds `by.x` to a rectangle's length, and `by.y` to its width.
pub fn resize_selected(by: Point) {
  placed = copy (session.selected else return)
  if not placed.thing.kind.has_corners() { return }
  pose = Pose.around(placed.at.points)
  adjust(placed.id, Pose(pose.center(), pose.heading, pose.length + by.x, pose.width + by.y))
}

pub action delete(id: Int) {
  skip if running

  tapes = document.scene.measurements.count(entry => entry.reading.touches(id))
  heights = document.scene.heights.count(height => height.thing == id)
  var lost = List<Text>()
  if tapes > 0 { lost.push(tapes.with_noun("measurement", "measurements")) }
  if heights > 0 { lost.push(heights.with_noun("height", "heights")) }

  question = "Delete {names.of_thing(document.scene, id)}?"
  detail = "Its {names.listed(lost)} will be deleted too."
  if not lost.is_empty()
      and not await dialog.confirm(
        question,
        detail: detail,
        accept: "Delete",
        is_destructive: true,
      ) {
    return
  }

  document.change(scene => scene.remove_thing(id))
}
