// The plan on the screen, which can be panned and zoomed.
import page
import vectors { vec2 }
import extra/gestures
import extra/zoomable/buttons
import ../state/document
import ../state/viewport
import ./camera { Rule, max_scale, min_scale }
import ./picture { Picture }
import ./plan { Legend, Plan, ScaleBar }

pub view Board() {
  var pointers = gestures.Pointers.new()
  live rule = Rule.of(viewport.camera.scale, document.scene.units)
  live picture = Picture.of(document.found, viewport.camera, viewport.size, [], false)

  task measure {
    await page.watch_rect("#plan", rect => {
      if rect is some(box) and box.width > 0.0 { viewport.resize(vec2(box.width, box.height)) }
    })
  }

  <section class="board">
    <div class="surface">
      <svg
        id="plan"
        role="application"
        aria-label="Plan"
        tabindex="0"
        on.pointerdown={@pointers.press(event)}
        on.pointermove={if @pointers.move(event) is some(motion) { viewport.follow(motion) }}
        on.pointerup={@pointers.lift(event)}
        on.pointercancel={@pointers.cancel(event)}
        on.wheel.prevent={viewport.follow(gestures.wheel(event, always_zooms: true))}
      >
        <Grid step={@rule.pixels / 2.0}/>
        <Plan picture={@picture}/>
        <ScaleBar rule={@rule} height={viewport.size.y}/>
      </svg>
      <buttons.Buttons
        can_zoom_in={viewport.camera.scale < max_scale}
        can_zoom_out={viewport.camera.scale > min_scale}
        on.zoom={if value == 0.0 { viewport.show_all() } else { viewport.zoom(value) }}
      />
    </div>
    <footer><Legend/></footer>
  </section>
}

view Grid(step: F64) {
  <pattern
    id="grid"
    patternUnits="userSpaceOnUse"
    x={viewport.camera.x}
    y={viewport.camera.y}
    width={step}
    height={step}
  >
    <path class="grid-line" d="M {step} 0 H 0 V {step}"/>
  </pattern>
  <rect width="100%" height="100%" fill="url(#grid)"/>
}
