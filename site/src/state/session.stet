// What the person is in the middle of. None of it is saved.
import ../rules/thing { Kind }
import ./document

pub type Tool = select | place(Kind)

pub var tool = Tool.select
var selected_id: Int? = none

pub live selected = if @selected_id is some(id) { document.found.placed(id) } else { none }

// The numbers of the measurements that stand out on the plan.
pub live lit = document.scene.measurements
  .filter(entry => @selected_id is some(id) and entry.reading.touches(id))
  .map(entry => entry.number)

pub fn use_tool(next: Tool) { @tool = next }

pub fn select(id: Int?) { @selected_id = id }

pub fn start_over() {
  use_tool(:select)
  select(none)
}
