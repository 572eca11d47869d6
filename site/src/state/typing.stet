// The words that are being typed into the scene. They aren't saved at each key, since that would be
// a step of Undo and a whole new drawing each time. A browser doesn't say that a field was left if
// it's removed or printed with the focus in it, so they're kept here, and whatever could take the
// field away or use the scene calls `finish` first.
import widgets/toasts
import ../rules/thing { longest_name }
import ./document

pub type Field = name(thing: Int) | title | matter | investigator

pub data Draft { field: Field, text: Text }

pub var draft: Draft? = none

pub fn enter(field: Field, text: Str) {
  if @draft?.field != field { finish() }
  @draft = Draft { field, text }
}

pub fn finish() {
  Draft { field, text } = @draft.take() else return
  match field {
    :name(id) => rename(id, text.trim())
    :title => document.change(scene => scene.caption.title = copy text)
    :matter => document.change(scene => scene.caption.matter = copy text)
    :investigator => document.change(scene => scene.caption.investigator = copy text)
  }
}

fn rename(id: Int, name: Str) {
  document.change(scene => scene.rename(id, name)) catch refusal {
    warning = match refusal {
      :unfit => "An object needs a name, of up to {longest_name} letters."
      :taken => "Another object is already called {name}."
    }

    toasts.show(warning, kind: :warning)
  }
}

task finish_on_leaving_the_page {
  loop {
    await Window.wait_for(["pagehide", "visibilitychange"])
    finish()
  }
}
