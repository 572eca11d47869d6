fn microns_in(text: Str) -> Int? { Length.typed(text, "ft")?.microns }

test "feet and inches are read however they're written" {
  text = each(`24' 6"`, `24'6`, `24'-6"`, "24 ft 6 in", "24.5", "24 1/2", "24’ 6”", "294 Inches")
  expect microns_in(text) == 7_467_600
}

test "fractions of an inch and metric lengths are exact" {
  expect microns_in(`1' 0 1/8"`) == 307_975
  expect microns_in("1/2''") == 12_700
  expect microns_in(each("7.48 m", "748cm", "7480 mm")) == 7_480_000
  expect microns_in(".5 m") == 500_000
}

test "anything that could be misread is refused" {
  text = each("", "m", "ten", "24 6", "-3", "0", "1e3", "7,5 m", "1/0", `61/2"`, "3 m 4 in", "5' x")
  expect microns_in(text) is none
  expect microns_in("10001 m") is none
}

test "a length keeps its words, and a bare number gains its unit" {
  expect Length.typed(` 24'6" `, "m")?.text == `24'6"`
  expect Length.typed("7.50", "m")?.text == "7.50 m"
  expect Length.read("7.50") is none
}

test "any whole feet and inches are read exactly" (feet: u8, inches: u8) {
  expect microns_in("{Int(feet) + 1}' {inches}\"") == ((Int(feet) + 1) * 12 + inches) * 25_400
}

test "no text makes the reader panic" (text: Text) { _ = Length.typed(text, "m") }

test "lengths are written to the nearest eighth or millimeter" {
  expect Units.feet.write(7_480_300) == `24' 6½"`
  expect Units.feet.write(304_700) == `1' 0"`
  expect Units.feet.write(6_000) == `¼"`
  expect Units.meters.write(7_049_600) == "7.050 m"
  expect Units.feet.write_difference(-50_800) == `−2"`
  expect Units.feet.write_difference(-100) == `0"`
  expect Units.meters.write_difference(12_000) == "+0.012 m"
}

test "a margin is rounded up" {
  expect Units.feet.write_margin(25_401) == `2"`
  expect Units.meters.write_margin(30_001) == "4 cm"
}

test "a height is typed like a distance, but may be 0" {
  (entry, text, microns) =
    each((`2' 11"`, `2' 11"`, 889_000), (" 1.80", "1.80 m", 1_800_000), ("0", "0 m", 0))
  height = Elevation.typed(entry, "m") else panic("it was refused")
  expect height.text == text and height.microns == microns
  expect Elevation.typed(each("-1", "-0", "tall", "", " ", ".", ". m", "10001"), "m") is none
}

test "a stray period is refused as it's typed" {
  text = each(`24' ."`, "24 ft.6 in")
  expect Length.typed(text, each("ft", "in")) is none and Elevation.typed(text, "ft") is none
}

test "but not one that ends the word for feet, or starts a number" {
  expect microns_in("24 ft 6 in") == 7_467_600
  expect microns_in("24 ft.") == 7_315_200
  expect microns_in("24 ft .6 in") == 7_330_440
}

test "wherever a period is typed, it's part of a number or ends the length, or else it's refused" {
  feet = each("24'", "24 ft", "24 Feet", "24’", "24 1/2 ft", "ft")
  inches = each("", " ", "6", `6"`, " 6 in", `-6"`, `-"`, ` "`, "in", ` 6 1/2"`)
  text: Text = each("{feet}{inches}", "7 m", " m", "12", "6 in")
  letters = text.chars.map(letter => "{letter}")
  for at in 0..=letters.size {
    (before, after) = (letters[..at].join(""), letters[at..].join(""))
    entry = "{before}.{after}"
    if Length.typed(entry, "ft") is none and Elevation.typed(entry, "ft") is none { continue }

    follows_a_digit = before.bytes.last()?.is_digit() == true
    starts_a_number = after.bytes.first()?.is_digit() == true
      and (before.is_empty() or before.ends_with(" ") or before.ends_with("-"))
    ends_the_feet = before == feet and after.is_blank()
    expect follows_a_digit or starts_a_number or ends_the_feet
  }
}
