// The scene that's open, which is saved in the browser at each change.
import storage
import extra/undo
import ../findings/findings { Findings }
import ../rules/scene { Scene }
import ./example { example }
import ./typing

var history = undo.History<Scene>.new(max_steps: 200)

// Undo would erase another tab's work, so the history ends when that tab saves.
live store = storage.slot("scene", example(), on.outside_change: @history.clear())

pub live scene = @store.value
pub live found = Findings.of(@scene)
pub live is_unreadable = @store.is_unreadable
pub live can_undo = @history.can_undo()
pub live can_redo = @history.can_redo()

// Makes a change as one step that can be undone.
pub fn change<E>(make_change: fn(edit Scene) fails E) fails E {
  typing.finish()
  var next = copy @scene
  @history.change(edit next, make_change)
  @store.set(next)
}

pub fn step_back() {
  typing.finish()
  var next = copy @scene
  if @history.undo(edit next) { @store.set(next) }
}

pub fn step_forward() {
  typing.finish()
  var next = copy @scene
  if @history.redo(edit next) { @store.set(next) }
}
