import vectors { vec2 }
import ../state/example { example }

fn words(style: Style, lit: [Int] = [], is_paper: Bool = false) -> List<Text> {
  camera = Camera { x: 400.0, y: 250.0, scale: 20.0 }
  picture = Picture.of(Findings.of(example()), camera, vec2(800.0, 600.0), lit, is_paper)
  picture.labels.filter(label => label.style == style).map(label => label.text)
}

test "whatever isn't fixed says so in its label" {
  expect words(:approximate)
    == ["Sedan (approx.)", "Alder Street (approx.)", "Fifth Avenue (approx.)"]
  expect words(:mirrored) == ["Cyclist (here?)", "Cyclist (or here?)"]
}

test "each view has its verdict" {
  expect words(:uncertain) + words(:blocked) + words(:clear)
    == ["V1 Uncertain", "V2 Blocked", "V3 Clear"]
}

test "a busy screen labels only the tapes that matter, and paper all that have room" {
  expect words(:conflict) == [`M9 · 47' 1"`]
  expect words(:tape, lit: [10]) == [`M10 · 20' 0"`]
  expect words(:tape, is_paper: true).size == 27 and not words(:tape, is_paper: true).has("M11")
}
