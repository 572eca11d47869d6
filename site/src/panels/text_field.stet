// A field for some words in the scene. It isn't saved at each key, since that would be a step of
// Undo and a whole new drawing each time.
pub view TextField(label: Str, text: Str, on.commit: Text, ...input) {
  var draft: Text? = none

  // A browser reports no change if the page is left or printed while the field has the focus.
  task keep_the_draft {
    loop {
      await Window.wait_for(["pagehide", "visibilitychange", "beforeprint"])
      if @draft.take() is some(typed) {
        await on.commit(typed) catch error { fail error }
      }
    }
  }

  <label>
    {label}
    <input
      value={@draft else text}
      on.input={@draft = value}
      on.change={if @draft.take() is some(typed) { on.commit(typed) }}
      ...
    />
  </label>
}
