// What's drawn over the plan while it's being worked on. None of it is in the exhibit.
import ../findings/placed { Placed }
import ../rules/thing { Point }
import ../state/document
import ../state/session
import ../state/viewport
import ./camera { to_screen }
import ./grip { handles }
import ./plan { Shape, outline }
import ./pointer

fn pixels(points: [Point]) -> List<Point> { points.map(point => to_screen(viewport.camera, point)) }

pub view Overlay() {
  if session.tool == :select and session.selected is some(placed) { <Selection placed={placed}/> }
  if pointer.dragged is some((id, pose)) and document.scene.things.get(id) is some(thing) {
    <g class="dragged"><Shape kind={thing.kind} points={pixels(thing.kind.marks_at(pose))}/></g>
  }
}

view Selection(placed: Placed) {
  for at, shape in [placed.at.points] + placed.at.ghosts key at {
    <path class="halo" class.round={shape.size == 1} d={outline(pixels(shape))}/>
  }
  for at, (handle, place) in handles(placed, pointer.reach) key at {
    pixel = to_screen(viewport.camera, place)
    <rect
      class="handle"
      x={pixel.x - 5.0}
      y={pixel.y - 5.0}
      width="10"
      height="10"
      rx={if handle == :turn { 5 } else { 1 }}
    />
  }
}
