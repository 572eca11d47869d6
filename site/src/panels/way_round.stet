// Confirming which way round the scene is, and taking that back.
import ../findings/wording
import ../rules/names
import ../rules/scene { Confirmation }
import ../state/document

pub view WayRound() {
  live offer = document.found.unconfirmed()

  if @offer is not none or document.scene.confirmed is not none {
    <section class="card way-round" aria-label="Which way round">
      if document.scene.confirmed is some(confirmation) { <Confirmed confirmation={confirmation}/> }
      if @offer is some(confirmation) { <Offer confirmation={confirmation}/> }
    </section>
  }
}

view Offer(confirmation: Confirmation) {
  live point = names.of_mark(document.scene, confirmation.point)

  <p>
    "Distances can't tell a scene from its mirror image. If you know that {@point} is drawn on its true side, you can confirm it, and the exhibit will say that you did. If it's on the other side, flip it first."
  </p>
  <div class="row">
    <button class="small" on.click={document.change(scene => scene.confirm(confirmation))}>
      "Confirm that {@point} is on this side of the line from {names.of_line(document.scene, confirmation)}"
    </button>
  </div>
}

view Confirmed(confirmation: Confirmation) {
  <p>
    "You confirmed {wording.side_confirmed(document.scene, confirmation)}."
    if document.found.confirmed is none {
      " That doesn't count until measurements locate all three."
    }
  </p>
  <div class="row">
    <button class="small" on.click={document.change(scene => scene.withdraw())}>
      "Withdraw the confirmation"
    </button>
  </div>
}
