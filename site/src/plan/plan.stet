// Draws a picture, inside an <svg> whose units are pixels.
import ../findings/placed { Placed }
import ../rules/support { Standing }
import ../rules/thing { Kind, Point, Pose }
import ./camera { RoundLength }
import ./labels { Label }
import ./layers { Layer, traces }
import ./picture { Picture }

pub view Plan(picture: Picture) {
  for layer in Layer.all {
    match layer {
      :streets => <Streets streets={layer.among(picture.figures)}/>
      :lines => <Lines picture={picture}/>
      :obstacles | :symbols => {
        for figure in layer.among(picture.figures) { <Figure figure={figure}/> }
      }
    }
  }
  for at, it in traces(picture.figures) key at {
    <g
      class="trace standing-{it.figure.standing.name}"
      class.dotted={it.is_double}
      data-thing={it.figure.id}
    >
      <Shape kind={it.figure.thing.kind} points={it.points}/>
    </g>
  }
  for at, label in picture.labels key at { <Words label={label}/> }
}

view Streets(streets: [Placed]) {
  // The streets are filled after all their curbs are drawn, so that they join where they cross.
  for street in streets {
    <path
      class="curb standing-{street.standing.name}"
      data-thing={street.id}
      d={outline(street.at.points)}
    />
  }
  for street in streets {
    <path class="pavement" data-thing={street.id} d={outline(street.at.points)}/>
  }
  for street in streets {
    <g class="standing-{street.standing.name}" data-thing={street.id}><Doubles figure={street}/></g>
  }
}

view Lines(picture: Picture) {
  for tape in picture.tapes {
    <path class="tape fit-{tape.fit.name}" class.lit={tape.is_lit} d={segment(tape.from, tape.to)}/>
  }
  for figure in picture.figures
      if figure.standing != :approximate and not figure.at.regions.is_empty() {
    <path class="region" d={figure.at.regions.map(region => outline(region)).join(" ")}/>
  }
  for ray in picture.rays {
    <path class="ray verdict-{ray.verdict.name}" d={segment(ray.from, ray.to)}/>
    for at, (from, to) in ray.doubles key at {
      <path class="ray faint verdict-{ray.verdict.name}" d={segment(from, to)}/>
    }
  }
}

fn coordinates(point: Point) -> Text { "{point.x.to_fixed(2)} {point.y.to_fixed(2)}" }

pub fn outline(points: [Point]) -> Text { "M {points.map(coordinates).join(" L ")} Z" }

pub fn segment(from: Point, to: Point) -> Text { "M {coordinates(from)} L {coordinates(to)}" }

view Figure(figure: Placed) {
  <g
    class="figure standing-{figure.standing.name}"
    class.low={figure.is_low}
    data-thing={figure.id}
  >
    <Doubles figure={figure}/>
    <g class="drawn"><Shape kind={figure.thing.kind} points={figure.at.points}/></g>
  </g>
}

view Doubles(figure: Placed) {
  for at, ghost in figure.at.ghosts key at {
    <g class="double"><Shape kind={figure.thing.kind} points={ghost}/></g>
  }
}

pub view Shape(kind: Kind, points: [Point]) {
  live pose = Pose.around(points)

  <g transform="translate({coordinates(@pose.center())}) rotate({@pose.heading.to_degrees()})">
    <Symbol kind={kind} length={@pose.length} width={@pose.width}/>
  </g>
}

// A thing as seen from above, centered on the origin. A vehicle faces right.
pub view Symbol(kind: Kind, length: F64, width: F64) {
  if kind.has_corners() {
    <rect
      class="body kind-{kind.name}"
      x={-length / 2.0}
      y={-width / 2.0}
      width={length}
      height={width}
      rx={if kind is :van | :car { 2 } else { 0 }}
    />
  }
  match kind {
    :lamppost => {
      <path class="strokes" d="M -9 0 H 9 M 0 -9 V 9 M -6.4 -6.4 L 6.4 6.4 M -6.4 6.4 L 6.4 -6.4"/>
      <circle class="body kind-lamppost" r="4.5"/>
    }
    :hydrant => {
      <rect class="body kind-hydrant" x="-8" y="-2" width="16" height="4"/>
      <circle class="body kind-hydrant" r="5"/>
    }
    :sign => <path class="body kind-sign" d="M 0 -7.5 L 7.5 0 L 0 7.5 L -7.5 0 Z"/>
    :witness => {
      <ellipse class="body kind-witness" rx="9" ry="4.5"/>
      <circle class="head" r="3.6"/>
    }
    :spot => <path class="strokes cross" d="M -5.5 -5.5 L 5.5 5.5 M -5.5 5.5 L 5.5 -5.5"/>
    :van => <Glass from={length * 0.25} to={length * 0.36} width={width}/>
    :car => {
      <Glass from={length * 0.09} to={length * 0.24} width={width}/>
      <Glass from={length * -0.23} to={length * -0.35} width={width}/>
    }
    :building | :hedge | :street => {}
  }
}

view Glass(from: F64, to: F64, width: F64) {
  <path
    class="glass"
    d="M {from} {width * -0.32} L {to} {width * -0.41} V {width * 0.41} L {from} {width * 0.32} Z"
  />
}

view Words(label: Label) {
  live bounds = label.bounds()

  <g class="words style-{label.style.name}">
    if label.style is :tape | :conflict | :clear | :blocked | :uncertain {
      <rect
        x={@bounds.low.x}
        y={@bounds.low.y}
        width={@bounds.size().x}
        height={@bounds.size().y}
        rx="10"
      />
    }
    <text x={label.at.x} y={label.at.y}>{label.text}</text>
  </g>
}

// It sits in the bottom left corner of a plan that's `height` high.
pub view ScaleBar(length: RoundLength, height: F64) {
  <g class="scale-bar" transform="translate(18 {height - 20.0})">
    <rect class="hollow" width={length.pixels} height="5"/>
    <rect width={length.pixels / 2.0} height="5"/>
    <text y="-9">"0"</text>
    <text x={length.pixels} y="-9">{length.text}</text>
  </g>
}

// A plain plan's legend has only what's among its `figures`.
pub view Legend(is_plain: Bool = false, figures: [Placed] = []) {
  live standings = [Standing.mirrored, :approximate].filter(
    standing => not is_plain or figures.any(it => it.standing == standing)
  )

  if not @standings.is_empty() {
    <ul class="legend" aria-label="Legend">
      if not is_plain {
        <li>
          <svg viewBox="0 0 24 12"><path class="tape sample" d="M 0 6 H 24"/></svg>"Measurement"
        </li>
        <li>
          <svg viewBox="0 0 24 12"><path class="tape fit-conflict" d="M 0 6 H 24"/></svg>
          "In conflict"
        </li>
        <li>
          <svg viewBox="0 0 24 12"><path class="region" d="M 1 6 L 9 1 L 23 6 L 15 11 Z"/></svg>
          "Room for error"
        </li>
      }
      for standing in @standings {
        <li>
          <svg viewBox="0 0 24 12" class="standing-{standing.name}">
            <path class="body" d="M 2 1 H 22 V 11 H 2 Z"/>
          </svg>
          if standing == :mirrored { "Could be mirrored" } else { "Approximate position" }
        </li>
      }
    </ul>
  }
}
