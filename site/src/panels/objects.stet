// The things in the scene, and how well each is located.
import ../findings/advice
import ../findings/placed { Placed }
import ../rules/names
import ../rules/thing { Pose, longest_name }
import ../state/arranging
import ../state/document
import ../state/session
import ../state/taping
import ../state/viewport
import ./heights { HeightForm, Heights }
import ./text_field { TextField }
import ./way_round { WayRound }

pub view Objects() {
  if session.selected is some(placed) { <Details key={placed.id} placed={placed}/> }
  <WayRound/>
  if document.found.things.is_empty() {
    <p class="empty">
      "Nothing is placed yet. Pick an object from the toolbar, and click on the plan."
    </p>
  }
  <ul class="objects">
    for placed in document.found.things {
      <li>
        <button
          class="plain"
          aria-label="Select {placed.thing.name}"
          on.click={
            session.select(placed.id)
            Window.focus("plan")
          }
        >
          <strong>{placed.thing.name}</strong>
          <span class="tag is-{placed.standing.name}">{placed.standing.label}</span>
          <small>{advice.explanation(document.scene, document.found, placed)}</small>
        </button>
      </li>
    }
  </ul>
}

view Details(placed: Placed) {
  <section class="card details" aria-label="Selected object">
    <TextField
      label="Name"
      field={:name(placed.id)}
      text={placed.thing.name}
      maxlength={longest_name}
      autocomplete="off"
    />
    <p>
      <span class="tag is-{placed.standing.name}">{placed.standing.label}</span>
      " {advice.explanation(document.scene, document.found, placed)}"
    </p>
    if placed.thing.kind.role == :obstacle {
      <label>
        <input
          type="checkbox"
          checked={not placed.thing.is_low}
          on.change={document.change(scene => scene.set_low(placed.id, not checked))}
        />
        "Tall enough to block a view"
      </label>
      if document.scene.height_of(placed.id) is not none {
        <small class="muted">"That's ignored while it has a height in use."</small>
      }
    }
    if placed.thing.kind.role == :person { <InsideField id={placed.id}/> }
    <div class="row">
      if advice.next_tape(document.found, placed) is some((from, to)) {
        <button class="small" on.click={taping.begin(from, to)}>
          "Measure {names.of_mark(document.scene, from)} to {names.of_mark(document.scene, to)}"
        </button>
      }
      if placed.standing == :mirrored {
        <button class="small" on.click={flip(placed)}>"Flip"</button>
      }
      <button class="small ghost danger" on.click={arranging.delete(placed.id)}>
        "Delete object"
      </button>
    </div>
    if document.scene.can_have_height(placed.id) {
      <HeightForm id={placed.id} kind={placed.thing.kind}/>
      <Heights of={placed.id}/>
    }
  </section>
}

view InsideField(id: Int) {
  live choices = document.scene.things.keys().filter(other => document.scene.can_be_in(id, other))
  live chosen = if document.scene.inside.get(id) is some(obstacle) { "{obstacle}" } else { "" }

  <label>
    "In a car, van or building"
    <select
      value={@chosen}
      on.change={document.change(scene => scene.set_inside(id, value.to_int()))}
    >
      <option value="">"Not in one"</option>
      for choice in @choices {
        <option value="{choice}">{names.of_thing(document.scene, choice)}</option>
      }
    </select>
  </label>
}

fn flip(placed: Placed) {
  ghost = placed.at.next_ghost() else return
  arranging.move(placed.id, Pose.around(ghost))
  viewport.keep_in_view(ghost)
}
