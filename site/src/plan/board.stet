// The plan on the screen.
import page
import vectors { vec2 }
import extra/gestures
import extra/zoomable/buttons
import ../state/document
import ../state/looking
import ../state/session
import ../state/taping
import ../state/viewport
import ./camera { RoundLength, max_scale, min_scale }
import ./overlay { Overlay }
import ./picture { Picture }
import ./plan { Legend, Plan, ScaleBar }
import ./pointer

live hint: Text = match session.tool {
  :place(kind) => "Click roughly where the {kind.name} is."
  :tape if taping.from is none => "Click the point where the tape started."
  :tape if taping.to is none => "Now click the point where it ended."
  :tape => "Type the distance, and press Enter."
  :sight if looking.eye is none => "Click the witness."
  :sight => "Now click the spot that they were looking at."
  :select => match session.selected {
    some(placed) if placed.standing == :mirrored => "Click its other position to draw it there."
    some(placed) if placed.standing == :approximate and placed.thing.kind.has_corners() => {
      "Drag it to move it, a corner to resize it, or the round knob to turn it."
    }
    none if document.scene.things.is_empty() =>
      "Start by placing two or three landmarks, such as lampposts."
    else => ""
  }
}

pub view Board() {
  live bar = RoundLength.of(viewport.camera.scale, document.scene.units)
  live picture = Picture.of(document.found, viewport.camera, viewport.size, session.lit, false)

  task measure {
    await page.watch_rect("#plan", rect => {
      if rect is some(box) and box.width > 0.0 { viewport.resize(vec2(box.width, box.height)) }
    })
  }

  <section class="board">
    <div class="surface">
      <svg
        id="plan"
        role="application"
        aria-label="Plan"
        tabindex="0"
        class.aiming={session.tool != :select}
        on.pointerdown={pointer.press(event)}
        on.pointermove={pointer.move(event)}
        on.pointerup={pointer.lift(event)}
        on.pointercancel={pointer.cancel()}
        on.pointerleave={pointer.leave()}
        on.keydown={pointer.press_key(event)}
        on.wheel.prevent={viewport.follow(gestures.wheel(event, always_zooms: true))}
      >
        <Grid step={@bar.pixels / 2.0}/>
        <Plan picture={@picture}/>
        <Overlay/>
        <ScaleBar length={@bar} height={viewport.size.y}/>
      </svg>
      <p class="hint" role="status">{@hint}</p>
      <buttons.Buttons
        can_zoom_in={viewport.camera.scale < max_scale}
        can_zoom_out={viewport.camera.scale > min_scale}
        on.zoom={if value == 0.0 { viewport.show_all() } else { viewport.zoom(value) }}
      />
    </div>
    <footer><Legend/></footer>
  </section>
}

view Grid(step: F64) {
  <pattern
    id="grid"
    patternUnits="userSpaceOnUse"
    x={viewport.camera.x}
    y={viewport.camera.y}
    width={step}
    height={step}
  >
    <path class="grid-line" d="M {step} 0 H 0 V {step}"/>
  </pattern>
  <rect width="100%" height="100%" fill="url(#grid)"/>
}
