// What the pointer and the keys do on the plan.
import vectors { vec2 }
import extra/gestures
import ../rules/thing { Point, Pose }
import ../state/arranging
import ../state/document
import ../state/session
import ../state/looking
import ../state/taping
import ../state/typing
import ../state/viewport
import ./camera { to_ground }
import ./grip { Grip, ghost_at, grip_at, mark_at, thing_at }

var pointers = gestures.Pointers.new()
var held: Grip? = none

// Where the thing that's held would go if it were dropped. The scene doesn't change until it is.
pub var dragged: (Int, Pose)? = none

pub var hovered: Point? = none

pub live reach = 16.0 / viewport.camera.scale

fn under(event: PointerEvent) -> Point { to_ground(viewport.camera, vec2(event.x, event.y)) }

pub fn press(event: PointerEvent) {
  if event.button != 0 { return }
  typing.finish()
  @pointers.press(event)

  // A second finger turns a drag into a pinch.
  let_go()
  if @pointers.count() == 1 and session.tool == :select {
    @held = grip_at(document.found.things, session.selected, under(event), @reach)
  }
}

pub fn move(event: PointerEvent) {
  @hovered = if event.touch { none } else { under(event) }
  motion = @pointers.move(event) else return
  match @held {
    some(grip) => @dragged = (grip.id, grip.dragged_to(under(event)))
    none => viewport.follow(motion)
  }
}

pub fn lift(event: PointerEvent) {
  (dropped, is_carried) = (copy @dragged, @held?.handle == :body)
  let_go()
  if @pointers.lift(event) {
    tap(under(event))
  } else if dropped is some((id, pose)) {
    if is_carried { arranging.move(id, pose) } else { arranging.adjust(id, pose) }
    session.select(id)
  }
}

pub fn leave() { @hovered = none }

pub fn cancel() {
  @pointers = gestures.Pointers.new()
  let_go()
}

fn let_go() { (@held, @dragged) = (none, none) }

fn tap(point: Point) {
  match copy session.tool {
    :select => select_at(point)
    :tape => taping.pick(mark_at(document.found.things, point, @reach * 1.5) else return)
    :sight => {
      points = document.found.things.filter(placed => not placed.thing.kind.has_corners())
      looking.pick(mark_at(points, point, @reach * 1.5)?.thing else return)
    }
    :place(kind) => arranging.place(kind, point)
  }
}

fn select_at(point: Point) {
  if ghost_at(document.found.things, point, @reach) is some((id, pose)) {
    arranging.move(id, pose)
    session.select(id)
  } else {
    session.select(thing_at(document.found.things, point, @reach)?.id)
  }
}

table direction_of(key: Str) -> Point? {
  "ArrowLeft"  => vec2(-1.0, 0.0)
  "ArrowRight" => vec2(1.0, 0.0)
  "ArrowUp"    => vec2(0.0, -1.0)
  "ArrowDown"  => vec2(0.0, 1.0)
  else         => none
}

pub fn press_key(event: KeyEvent) {
  is_free = session.selected?.standing == :approximate
  if event.key == "Enter" and session.tool is :place(_) {
    tap(to_ground(viewport.camera, viewport.size / 2.0))
  } else if is_free and direction_of(event.key) is some(direction) {
    step = direction * @reach
    if event.shift { arranging.resize_selected(step) } else { arranging.nudge_selected(step) }
  } else if event.key == "0" {
    viewport.show_all()
  } else {
    viewport.follow(gestures.key(event, viewport.size.x, viewport.size.y) else return)
  }

  event.prevent_default()
}
