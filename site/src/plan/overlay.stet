// What's drawn over the plan while it's being worked on. None of it is in the exhibit.
import ../findings/placed { Placed }
import ../rules/thing { Point }
import ../state/document
import ../state/session
import ../rules/scene { Mark }
import ../state/looking
import ../state/taping
import ../state/viewport
import ./camera { to_screen }
import ./grip { handles }
import ./plan { Shape, outline, segment }
import ./pointer

fn pixels(points: [Point]) -> List<Point> { points.map(point => to_screen(viewport.camera, point)) }

pub view Overlay() {
  if session.tool == :select and session.selected is some(placed) { <Selection placed={placed}/> }
  if session.tool == :tape { <Targets marks={document.scene.marks()}/> }
  if session.tool == :sight {
    <Targets marks={document.scene.marks().filter(mark => document.scene.is_point(mark.thing))}/>
    <Draft from={looking.eye.map(id => Mark { thing: id })} to={none}/>
  }
  <Draft from={taping.from} to={taping.to}/>
  if pointer.dragged is some((id, pose)) and document.scene.things.get(id) is some(thing) {
    <g class="dragged"><Shape kind={thing.kind} points={pixels(thing.kind.marks_at(pose))}/></g>
  }
}

view Selection(placed: Placed) {
  for at, shape in [placed.at.points] + placed.at.ghosts key at {
    <path class="halo" class.round={shape.size == 1} d={outline(pixels(shape))}/>
  }
  for at, (handle, place) in handles(placed, pointer.reach) key at {
    pixel = to_screen(viewport.camera, place)
    <rect
      class="handle"
      x={pixel.x - 5.0}
      y={pixel.y - 5.0}
      width="10"
      height="10"
      rx={if handle == :turn { 5 } else { 1 }}
    />
  }
}

fn places(marks: [Mark?]) -> List<Point> {
  marks.filter_map(mark => document.found.point_at(try mark))
}

view Targets(marks: [Mark]) {
  for at, pixel in pixels(marks.filter_map(mark => document.found.point_at(mark))) key at {
    <circle class="target" cx={pixel.x} cy={pixel.y} r="11"/>
  }
}

// A line that's being drawn, which follows the pointer until it has both ends.
view Draft(from: Mark?, to: Mark?) {
  live ends = pixels(places([from, to]))

  for at, pixel in @ends key at {
    <circle class="target picked" cx={pixel.x} cy={pixel.y} r="11"/>
  }
  if @ends.size == 2 {
    <path class="draft" d={segment(@ends[0], @ends[1])}/>
  } else if @ends.size == 1 and session.tool != :select and pointer.hovered is some(point) {
    <path class="draft" d={segment(@ends[0], to_screen(viewport.camera, point))}/>
  }
}
