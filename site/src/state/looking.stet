// The line of sight that's being entered.
import widgets/toasts
import ../rules/scene { Refusal, Sightline }
import ./document

pub var eye: Int? = none
pub var target: Int? = none

pub fn set_ends(first: Int?, second: Int?) { (@eye, @target) = (first, second) }

// Takes a click on the plan as one end of the line.
pub fn pick(id: Int) {
  if @eye is none {
    @eye = id
  } else if @eye != id {
    @target = id
    record()
  }
}

table explain(refusal: Refusal) -> Str {
  :no_such_point => "Choose who was looking, and at what."
  :same_point    => "A line of sight needs two different points."
  :already_there => "That view is already being tested."
}

pub fn record() {
  add() catch refusal {
    toasts.show(explain(refusal), kind: :warning)
    if refusal != :already_there { return }
  }

  set_ends(none, none)
}

fn add() {
  line = Sightline {
    eye: @eye else fail Refusal.no_such_point,
    target: @target else fail Refusal.no_such_point,
  }

  document.change(scene => scene.add_sightline(line))
}
