// A field for some words in the scene. `text` is what the scene has now.
import ../state/typing { Field }

pub view TextField(label: Str, field: Field, text: Str, ...input) {
  <label>
    {label}
    <input
      value={if typing.draft is some(draft) and draft.field == field { draft.text } else { text }}
      on.input={typing.enter(field, value)}
      on.change={typing.finish()}
      ...
    />
  </label>
}
