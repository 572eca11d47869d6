// What the person is in the middle of. None of it is saved.
import ../rules/thing { Kind }
import ./document
import ./looking
import ./taping
import ./typing

pub type Tool = select | tape | sight | place(Kind)

pub table Panel | label: Str {
  objects       | "Objects"
  measurements  | "Measurements"
  views         | "Views"
}

type Focus = nothing | thing(Int) | measurement(Int)

pub var tool = Tool.select
pub var panel = Panel.views
pub var shows_exhibit = false
var focus = Focus.nothing

pub live selected = if @focus is :thing(id) { document.found.placed(id) } else { none }

// The numbers of the measurements that stand out on the plan.
pub live lit: List<Int> = match @focus {
  :nothing => []
  :thing(id) =>
    document.scene.measurements.filter(it => it.reading.touches(id)).map(it => it.number)
  :measurement(number) => [number]
}

pub fn use_tool(next: Tool) {
  @tool = next
  taping.set_ends(none, none)
  looking.set_ends(none, none)
  if next == :sight { open(:views) }
  if next == :tape { open(:measurements) }
}

pub fn open(next: Panel) {
  typing.finish()
  @panel = next
  Window.scroll("sidebar", 0, 0)
}

pub fn select(id: Int?) {
  typing.finish()
  @focus = if id is some(it) { :thing(it) } else { :nothing }
  if id is not none { open(:objects) }
}

pub fn show_measurement(number: Int) { @focus = :measurement(number) }

pub fn start_over() {
  use_tool(:select)
  select(none)
}

pub fn show_exhibit(is_shown: Bool) {
  start_over()
  @shows_exhibit = is_shown
}
