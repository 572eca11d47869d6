// Starting, opening and saving a scene, and choosing its units.
import icons { Icon }
import json
import uploads
import widgets/dialog
import widgets/menus
import widgets/toasts
import ../rules/length { Units }
import ../rules/scene { Scene }
import ../state/document
import ../state/example { example }
import ../state/session
import ../state/typing
import ../state/viewport

pub view SceneMenu() {
  <menus.Menu class="ghost">
    view label() { "Scene" <Icon name={icons.chevron_down}/> }
    <menus.MenuItem on.click={start_afresh()}>"New scene"</menus.MenuItem>
    <menus.MenuItem on.click={switch_to(example())}>"Load the example"</menus.MenuItem>
    <menus.MenuItem on.click={download()}>"Save to a file"</menus.MenuItem>
    <hr/>
    for units in Units.all {
      <menus.RadioItem
        checked={document.scene.units == units}
        on.click={document.change(scene => scene.units = units)}
      >
        {units.label}
      </menus.RadioItem>
    }
  </menus.Menu>
  <uploads.FileButton
    class="ghost icon"
    aria-label="Open a file"
    data-tip="Open a file"
    accept=".json"
    multiple={false}
    on.files={for file in value { open_file(file) }}
  >
    <Icon name={icons.folder_open}/>
  </uploads.FileButton>
}

pub fn start_afresh() {
  var blank = Scene()
  blank.units = document.scene.units
  switch_to(blank)
}

action switch_to(next: Scene) {
  skip if running

  has_work = not document.scene.things.is_empty() and document.scene != example()
  detail = "This browser keeps one scene at a time. Save this one to a file first if you need it."
  if has_work
      and not await dialog.confirm("Replace this scene?", detail: detail, accept: "Replace") {
    return
  }

  document.change(scene => scene = copy next)
  session.start_over()
  session.open(if next.sightlines.is_empty() { :objects } else { :views })
  viewport.show_all()
  if next.things.is_empty() { session.show_exhibit(false) }
}

fn download() {
  typing.finish()
  title = document.scene.caption.title.trim()
  name = if title.is_empty() { "scene" } else { title }
  Files.download(Files.from_bytes("{name}.json", "application/json", json.encode(document.scene)))
}

action open_file(file: File) {
  skip if running

  text = (await Files.read_text(file)) else ""
  match json.try_decode<Scene>(text) {
    some(scene) => switch_to(scene)
    none => toasts.show("That file isn't a scene that this page can read.", kind: :error)
  }
}
