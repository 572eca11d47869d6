// What's under the pointer, and what dragging it does. Positions are in meters, and so is `reach`,
// which is how near the pointer has to be.
import ../findings/placed { Placed }
import ../rules/scene { Corner, Mark }
import ../rules/thing { Point, Pose, angle_of, middle_of, toward }
import ./shape { area_of, covers }

pub type Handle = body | corner(Corner) | turn

// `pose` is how the thing was drawn when it was taken hold of at `start`.
pub data Grip { id: Int, handle: Handle, pose: Pose, start: Point }

pub fn Grip.dragged_to(self, point: Point) -> Pose {
  (center, ahead) = (@pose.center(), toward(@pose.heading))
  match @handle {
    :body => Pose(center + point - @start, @pose.heading, @pose.length, @pose.width)
    :turn => Pose(center, snapped(angle_of(point - center)), @pose.length, @pose.width)
    :corner(corner) => {
      opposite = @pose.corners()[(corner + 2) % 4]
      diagonal = point - opposite
      Pose(
        opposite.mix(point, 0.5),
        @pose.heading,
        diagonal.dot(ahead).abs(),
        diagonal.cross(ahead).abs(),
      )
    }
  }
}

// Most things on a street are square to it, so an angle that's nearly so is made so.
fn snapped(angle: F64) -> F64 {
  square = ((angle.to_degrees() / 90.0).round() * 90.0).to_radians()
  if (angle - square).abs() < 0.06 { square } else { angle }
}

// Only a rectangle that the tapes leave free can be turned or resized.
pub fn handles(placed: Placed, reach: F64) -> List<(Handle, Point)> {
  if placed.standing != :approximate or not placed.thing.kind.has_corners() { return [] }
  pose = Pose.around(placed.at.points)
  knob = pose.center() + toward(pose.heading) * (pose.length / 2.0 + reach * 1.6)
  List.filled_by(4, at => (Handle.corner(at), placed.at.points[at])) + [(Handle.turn, knob)]
}

// A small thing is picked before a large one that it stands on.
pub fn thing_at(things: [Placed], point: Point, reach: F64) -> Placed? {
  things.filter(placed => covers(placed.at.points, point, reach)).min_by(placed => {
    (area_of(placed.at.points), (middle_of(placed.at.points) - point).length())
  })
}

// A thing's other position counts only if it lies on open ground, or on some larger thing.
pub fn ghost_at(things: [Placed], point: Point, reach: F64) -> (Int, Pose)? {
  hit = thing_at(things, point, reach)
  for placed in things {
    ghost = placed.at.ghosts.first_where(it => covers(it, point, reach)) else continue
    if hit is some(it) and (it.id == placed.id or area_of(it.at.points) <= area_of(ghost)) {
      continue
    }

    return (placed.id, Pose.around(ghost))
  }

  none
}

pub fn mark_at(things: [Placed], point: Point, reach: F64) -> Mark? {
  var nearest: Mark? = none, least = reach
  for placed in things {
    for corner, place in placed.at.points {
      distance = (place - point).length()
      if distance <= least {
        (nearest, least) = (Mark { thing: placed.id, corner }, distance)
      }
    }
  }

  nearest
}

// A street has to be selected before it's dragged, or there'd be nowhere to take hold of the plan.
pub fn grip_at(things: [Placed], selected: Placed?, point: Point, reach: F64) -> Grip? {
  if selected is some(chosen) {
    for (handle, place) in handles(chosen, reach) {
      if (place - point).length() <= reach * 0.7 { return take_hold(chosen, handle, point) }
    }
  }

  placed = try thing_at(things, point, reach)
  if placed.thing.kind == :street and selected?.id != placed.id { return none }
  take_hold(placed, :body, point)
}

fn take_hold(placed: Placed, handle: Handle, start: Point) -> Grip {
  Grip { id: placed.id, handle, pose: Pose.around(placed.at.points), start }
}
