// The lines of sight, and the verdict on each.
import icons { Icon }
import ../findings/sighting { Sighting }
import ../findings/wording
import ../rules/names
import ../state/document
import ../state/looking

pub view Views() {
  if document.found.sightings.is_empty() {
    <p class="empty">"Place a witness and the spot that they looked at, and test the view here."</p>
  }
  for at, sighting in document.found.sightings key at {
    <View number={at + 1} sighting={sighting}/>
  }
  <form class="pairs" aria-label="New line of sight" on.submit={looking.record()}>
    <PointField label="Seen by" id={looking.eye} on.pick={looking.set_ends(value, looking.target)}/>
    <PointField
      label="Looking at"
      id={looking.target}
      on.pick={looking.set_ends(looking.eye, value)}
    />
    <button>"Test this view"</button>
  </form>
}

view View(number: Int, sighting: Sighting) {
  <article class="view">
    <span class="tag is-{sighting.verdict.name}">{sighting.verdict.label}</span>
    <h2>"V{number} · {names.of_sightline(document.scene, sighting.line)}"</h2>
    <button
      class="ghost icon small"
      aria-label="Remove V{number}"
      data-tip="Remove"
      on.click={document.change(scene => scene.remove_sightline(sighting.line))}
    >
      <Icon name={icons.x}/>
    </button>
    <p>{wording.reason(document.scene, document.found, sighting)}</p>
  </article>
}

view PointField(label: Str, id: Int?, on.pick: Int?) {
  live chosen = if id is some(it) and document.scene.is_point(it) { "{it}" } else { "" }

  <label>
    {label}
    <select value={@chosen} on.change={on.pick(value.to_int())}>
      <option value="">"Choose…"</option>
      for choice in document.scene.things.keys() if document.scene.is_point(choice) {
        <option value="{choice}">{names.of_thing(document.scene, choice)}</option>
      }
    </select>
  </label>
}
