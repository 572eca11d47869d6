// The measurement that's being entered.
import ../rules/length { Length }
import ../rules/scene { Mark, Reading }
import ./document
import ./length_draft { Problem }
import ./session
import ./viewport

pub var from: Mark? = none
pub var to: Mark? = none

pub fn set_ends(first: Mark?, second: Mark?) { (@from, @to) = (first, second) }

// Takes a click on the plan as one end of the tape.
pub fn pick(mark: Mark) {
  if @from is none or @to is not none {
    set_ends(mark, none)
  } else if @from != mark {
    begin(@from else return, mark)
  }
}

pub fn begin(first: Mark, second: Mark) {
  set_ends(first, second)
  session.open(:measurements)
  Window.focus("distance")
}

pub fn record(distance: Length?, error: Length?) {
  reading = Reading {
    from: @from else fail Problem.no_ends,
    to: @to else fail Problem.no_ends,
    distance: distance else fail Problem.bad_distance,
    error: error else fail Problem.bad_error,
  }

  document.change(scene => scene.measure(reading)) catch refusal {
    fail if refusal == :same_point { Problem.same_point } else { Problem.no_ends }
  }

  set_ends(none, none)
  session.show_measurement(document.scene.next_number - 1)
  viewport.keep_in_view(
    [reading.from, reading.to].filter_map(mark => document.found.point_at(mark))
  )
}
