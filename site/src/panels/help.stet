// What the page is for, and how to use it.
import icons { Icon }
import widgets/dialog
import widgets/shortcuts
import ../rules/thing { building_shelter, vehicle_shelter }
import ../state/commands
import ../state/document
import ../state/example { example }
import ./scene_menu { start_afresh }

// This shows for as long as the example is open.
pub view Welcome() {
  if document.is_unreadable {
    <p class="alert warning" role="alert">
      "The scene that was saved in this browser couldn't be read."
    </p>
  }
  if document.scene.caption == example().caption {
    <section class="welcome">
      <h2>"Who could really see the doorway?"</h2>
      <p>
        "This made-up corner is drawn from an investigator's tape measurements. Click anything to see what holds it in place."
      </p>
      <button class="primary small" on.click={start_afresh()}>"Start your own scene"</button>
    </section>
  }
}

pub view Help() {
  var is_open = false

  <button
    class="ghost icon"
    aria-label="How it works"
    data-tip="How it works"
    on.click={@is_open = true}
  >
    <Icon name={icons.circle_question_mark}/>
  </button>
  if @is_open {
    <dialog.Dialog class="help" aria-label="How to sketch a scene" on.close={@is_open = false}>
      <h2 tabindex="-1" autofocus>"How to sketch a scene"</h2>
      <ol>
        <li>
          <strong>"Place things roughly."</strong>
          " Begin with three landmarks that aren't in a line."
        </li>
        <li>
          <strong>"Measure that triangle,"</strong>
          " and give each distance the most that it could be out by."
        </li>
        <li>
          <strong>"Measure each other point from two located ones."</strong>
          " That leaves two mirrored positions. A third tape picks one, and checks the others."
        </li>
        <li>
          <strong>"For a van or a building,"</strong>
          " locate two corners that way, and measure along a side to a third."
        </li>
        <li>
          <strong>"Test the views, and print the exhibit."</strong>
          " A view is called clear or blocked only if it's so however the errors fall."
        </li>
      </ol>
      <p>
        <strong>"Heights."</strong>
        " To see whether a view passes over an obstacle, select it and add the height of its top. Then add the heights of the witness's eye and of the point that was looked at. The ground is taken to be level. An obstacle with no height is endlessly tall, unless you mark it as too low."
      </p>
      <p>
        <strong>"Seats, windows and doorways."</strong>
        " Select a witness or a spot to mark it as in a car, van or building. A vehicle then can't block the nearest {vehicle_shelter} m of its views, nor a building the nearest {building_shelter} m. It never blocks a view whose ends are both marked as in it, but may leave that in doubt. You still have to measure where each end is."
      </p>
      <p>
        <strong>"For a jury."</strong>
        " Tick Plain copy in the exhibit to leave out the plan's tapes and room for error, and the table of Positions. Whatever is mirrored or approximate is still marked."
      </p>
      <p>
        "The arrow keys move an approximate object that's selected. With Shift, they resize it."
      </p>
      <shortcuts.Sheet commands={commands.all}/>
      <button on.click={@is_open = false}>"Close"</button>
    </dialog.Dialog>
  }
}
