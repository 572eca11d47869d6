import random
import test_tabs { css, open_tab }
import vectors { vec2 }
import ../findings/findings { Findings }
import ../rules/length { Length }
import ../rules/scene { Caption, Mark, Reading, Scene }
import ../rules/thing { Kind, Pose }
import ../testing/desk { cells, exhibit_of, open_scene, pixel_of }
import ../testing/scenes { meters, tape, three_posts, with_mirrored }
import ../testing/streets { hasty_street_from }

with test_tabs

test "each measurement is beside its drawn distance, even one that's in conflict or set aside" {
  var scene = three_posts([])
  tape(edit scene, [("Q", "P", 8.02), ("P", "Q", 7.5), ("R", "P", 6.25)])
  scene.set_aside(6, true)
  expect cells(exhibit_of(scene), "Measurements", "td").chunks(8).map(row => row.join("|")) == [
    "M1|P|Q|8 m|± 0.02 m|8.010 m|+0.010 m|Fits",
    "M2|P|R|6 m|± 0.02 m|6.000 m|0.000 m|Fits",
    "M3|Q|R|10 m|± 0.02 m|10.000 m|0.000 m|Fits",
    "M4|Q|P|8.02 m|± 0.02 m|8.010 m|−0.010 m|Fits",
    "M5|P|Q|7.5 m|± 0.02 m|8.010 m|+0.510 m|Conflict",
    "M6|R|P|6.25 m|± 0.02 m|6.000 m|−0.250 m|Set aside",
  ]
}

test "a tape to a corner is printed with that corner's letter, and its own drawn distance" {
  // The van covers x from 1 to 7 and y from 3 to 5.
  var scene = three_posts([("Van", :van, 4.0, 4.0)])
  tape(edit scene, [("P", "Van (A)", 3.1623), ("Q", "Van (A)", 7.6158), ("R", "Van (A)", 3.1623)])
  tape(edit scene, [
    ("P", "Van (B)", 7.6158), ("Q", "Van (B)", 3.1623), ("Van (B)", "Van (C)", 2.0),
  ])
  tape(edit scene, [("Van (A)", "Van (B)", 6.0), ("Van (C)", "P", 9.0), ("P", "Van (D)", 5.0)])
  for number in [11, 12] { scene.set_aside(number, true) }
  scene.remove_measurement(6)
  expect cells(exhibit_of(scene), "Measurements", "td").chunks(8).map(row => row.join("|"))[8..]
    == [
      "M10|Van (A)|Van (B)|6 m|± 0.02 m|6.000 m|0.000 m|Fits",
      "M11|Van (C)|P|9 m|± 0.02 m|8.602 m|−0.398 m|Set aside",
      "M12|P|Van (D)|5 m|± 0.02 m|5.099 m|+0.099 m|Set aside",
    ]
}

// These are among the few streets whose drawing the search fails to find.
test "of honest tapes, the panel and the exhibit say only that no drawing was found" {
  set_time_limit(5m)
  var rng = random.new(each(113, 176))
  tab = open_scene(hasty_street_from(edit rng, :curb).scene)
  titles = tab.texts(css(".conflict h2"))
  expect titles.all(title => title.starts_with("No drawing was found that fits M"))
  tab.click("Exhibit")
  expect tab.texts(css(".dispute strong")) == titles.map(title => "{title}.")
}

test "a long table is printed whole" {
  var scene = three_posts([])
  for _ in 0..147 { tape(edit scene, [("P", "Q", 8.0)]) }
  tab = exhibit_of(scene)
  expect tab.is_visible("Print")
  tab.set_printing(true)
  expect cells(tab, "Measurements", "td:first-child") == List.filled_by(150, at => "M{at + 1}")
  expect not tab.is_visible("Print")
}

test "the plan is printed at the scale that it states" {
  tab = exhibit_of(three_posts([("Ann", :witness, 15.0, 1.0)]))
  tab.set_printing(true)
  expect tab.is_visible("Scale 1:100 when printed at full size.")

  // 8 m is then 80 mm, and a millimeter is 3.7795 pixels.
  expect (pixel_of(tab, 2) - pixel_of(tab, 1)).length().is_near(302.36, 0.05)
  expect tab.bounding_box(css("figure > svg")).width.is_near(680.31, 0.05)
}

test "no table is wider than the plan, which would make a browser shrink the whole printout" {
  tab = open_tab("/")
  tab.click("Exhibit")
  tab.resize(each(715, 1280), 900)
  tab.set_printing(true)
  expect tab.bounding_boxes(css(".paper table")).map(box => box.width.round())
    == [680.0, 680.0, 680.0]
  expect not tab.overflows_horizontally(css(".paper"))
}

test "nor is any text, however long its words are" {
  var scene = three_posts([("W".repeat(40), :car, 4.0, 3.0)])
  for distance in ["8.{"0".repeat(150)} m", "9.{"0".repeat(150)} m"] {
    length = Length.read(distance) else panic("not a length")
    (from, to) = (Mark { thing: 1 }, Mark { thing: 2 })
    scene.measure(Reading { from, to, distance: length, error: meters(0.02) })
  }

  word = "W".repeat(150)
  scene.caption = Caption { title: word, matter: word, investigator: word }
  tab = exhibit_of(scene)
  tab.resize(715, 900)
  tab.set_printing(true)
  expect not tab.overflows_horizontally(css(".paper"))
}

test "the example's exhibit gives every finding, and what they take for granted" {
  tab = open_tab("/")
  tab.click("Exhibit")
  expect tab.is_visible("Scale 1 inch = 20 feet (1:240) when printed at full size.")
  expect cells(tab, "Lines of sight", "strong") == ["Uncertain", "Blocked", "Clear"]
  expect cells(tab, "Positions", "strong")[7..]
    == ["Fixed", "Mirrored", "Approximate", "Approximate", "Approximate"]
  expect tab.is_visible("Sedan (approx.)") and tab.is_visible("Cyclist (or here?)")
  expect tab.texts(css(".dispute strong")) == ["No drawing was found that fits M9 with the others."]
  expect tab.has_text(css(".dispute"), `East lamp to Van (D) was entered as 47' 1"`)
  expect tab.has_text(
    css(".notes"),
    "obstacles: Van and Store. Taken as too low to block a view: Sedan.",
  )
}

test "every kind of object with one tape is marked as approximate, on the plan and in the table" {
  kind = each(Kind.all)
  var scene = three_posts([("It", kind, 4.0, 20.0)])
  tape(edit scene, [("P", if kind.has_corners() { "It (A)" } else { "It" }, 20.0)])
  tab = open_scene(scene)
  for screen in ["Sketch", "Exhibit"] {
    tab.click(screen)
    expect tab.is_visible("It (approx.)")
    expect tab.count(css(":is(.figure, .curb).standing-approximate")) == 1
    expect tab.count(css(".figure.standing-fixed")) == 3
  }

  expect cells(tab, "Positions", "strong") == ["Fixed", "Fixed", "Fixed", "Approximate"]
}

test "every kind of object that's mirrored is drawn in both its positions, on both screens" {
  scene = with_mirrored(each(Kind.all))
  (tab, others) = (open_scene(scene), Findings.of(scene).things[3].at.ghosts.size)
  for screen in ["Sketch", "Exhibit"] {
    tab.click(screen)
    expect tab.is_visible("It (here?)") and tab.is_visible("It (or here?)")
    expect tab.count(css("[data-thing='4'].standing-mirrored .double > g")) == others
  }
}

test "the exhibit says when it takes the sketch's word for which way round the scene is" {
  (y, is_plain) = each((6.0, true), (0.5, false))
  var scene = three_posts([])
  scene.move(3, Pose(vec2(0.0, y), 0.0, 0.0, 0.0))
  tab = exhibit_of(scene)
  expect tab.has_text(css(".notes"), "the investigator's sketch decides which side") == is_plain
  expect cells(tab, "Positions", "strong").has("Mirrored") == not is_plain
}

test "an empty scene has an exhibit, whose caption can be filled in" {
  tab = exhibit_of(Scene())
  tab.type("Title", "Elm and Third")
  tab.type("Measured by", "J. Cole")
  tab.click("Print")
  expect tab.texts(css(".paper h1")) == ["Elm and Third"] and tab.is_visible("Measured by J. Cole")
}
