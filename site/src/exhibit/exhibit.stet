// The sheet that's printed.
import icons { Icon }
import ../findings/wording
import ../panels/text_field { TextField }
import ../plan/camera { RoundLength, extent }
import ../plan/picture { Picture }
import ../plan/plan { Legend, Plan, ScaleBar }
import ../state/document
import ./notes { notes }
import ./paper
import ./tables { HeightTable, MeasurementTable, PositionTable, ViewTable }

live caption = document.scene.caption
live is_plain_copy = document.scene.is_plain_copy

pub view Exhibit() {
  <main class="exhibit">
    <Controls/>
    <article class="paper light">
      <header>
        <hgroup>
          <p>{@caption.matter}</p>
          <h1>
            if @caption.title.is_blank() { "Scene diagram" } else { {@caption.title} }
          </h1>
        </hgroup>
        <div class="sticker">"Exhibit"</div>
      </header>
      <Diagram/>
      <ViewTable/>
      <MeasurementTable/>
      for at, conflict in document.found.conflicts key at {
        <p class="dispute">
          <strong>"{wording.conflict_title(conflict)}."</strong>
          " {wording.conflict_detail(document.scene, document.found, conflict)}"
        </p>
      }
      <HeightTable/>
      if not @is_plain_copy { <PositionTable/> }
      <ol class="notes">
        for note in notes(document.scene, document.found) { <li>{note}</li> }
      </ol>
      <footer><span>"Measured by {@caption.investigator}"</span><span>"Date"</span></footer>
    </article>
  </main>
}

view Controls() {
  <aside class="controls">
    <TextField label="Title" field={:title} text={@caption.title}/>
    <TextField label="Case" field={:matter} text={@caption.matter}/>
    <TextField label="Measured by" field={:investigator} text={@caption.investigator}/>
    <label>
      <input
        type="checkbox"
        checked={@is_plain_copy}
        on.change={document.change(it => it.choose_copy(checked))}
      />
      "Plain copy"
    </label>
    <button class="primary" on.click={Window.print()}><Icon name={icons.printer}/>"Print"</button>
    <small class="muted">"Print at 100% on Letter or A4, so that the scale is true."</small>
  </aside>
}

view Diagram() {
  live units = document.scene.units
  live bounds = extent(document.found)
  live ratio = paper.ratio_for(@bounds, @units)
  live lens = paper.camera_for(@bounds, @ratio)
  live picture = Picture.of(document.found, @lens, paper.pixels, [], true)

  <figure>
    <svg
      role="img"
      aria-label="Scaled plan"
      viewBox="0 0 {paper.pixels.x} {paper.pixels.y}"
      width={paper.pixels.x}
      height={paper.pixels.y}
    >
      <Plan picture={if @is_plain_copy { @picture.plain() } else { @picture }}/>
      <ScaleBar length={RoundLength.of(@lens.scale, @units)} height={paper.pixels.y}/>
    </svg>
    <figcaption>
      <Legend is_plain={@is_plain_copy} figures={@picture.figures}/>
      if @is_plain_copy { <p>"Plain copy: tapes and room for error aren't drawn."</p> }
      <p>"Scale {paper.scale_text(@ratio, @units)} when printed at full size."</p>
    </figcaption>
  </figure>
}
