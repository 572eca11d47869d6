import icons { Icon }
import widgets/dialog
import widgets/toasts
import widgets/tooltips
import ./panels/help { Help }
import ./panels/scene_menu { SceneMenu }
import ./panels/sidebar { Sidebar }
import ./panels/toolbox { Toolbox }
import ./plan/board { Board }
import ./state/commands
import ./state/document
import ./state/session
import ./exhibit/exhibit { Exhibit }

view Page() {
  <div class="app" on.keydown={commands.press(event)}>
    <header class="bar">
      <h1><Icon name={icons.drafting_compass}/>"Scene Sketch"</h1>
      <SceneMenu/>
      <History/>
      <Help/>
      <div class="segmented" role="group" aria-label="Screen">
        <button aria-pressed={not session.shows_exhibit} on.click={session.show_exhibit(false)}>
          "Sketch"
        </button>
        <button aria-pressed={session.shows_exhibit} on.click={session.show_exhibit(true)}>
          "Exhibit"
        </button>
      </div>
    </header>
    if session.shows_exhibit {
      <Exhibit/>
    } else {
      <main class="desk"><Toolbox/><Board/><Sidebar/></main>
    }
    <dialog.ConfirmDialog/>
    <toasts.ToastList/>
    <tooltips.Tooltips/>
  </div>
}

view History() {
  <button
    class="ghost icon"
    aria-label="Undo"
    data-tip="Undo"
    disabled={not document.can_undo}
    on.click={commands.run(:undo)}
  >
    <Icon name={icons.undo_2}/>
  </button>
  <button
    class="ghost icon"
    aria-label="Redo"
    data-tip="Redo"
    disabled={not document.can_redo}
    on.click={commands.run(:redo)}
  >
    <Icon name={icons.redo_2}/>
  </button>
}

// The browser's own Print command prints the exhibit too, whichever screen is showing.
task print_the_exhibit {
  loop {
    await Window.wait_for(["beforeprint"])
    session.show_exhibit(true)
  }
}
