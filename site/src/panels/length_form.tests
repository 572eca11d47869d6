// What the forms for a distance and a height have in common, and what each keeps to itself.
import test_tabs { BrowserTab, css }
import ../testing/desk { enter_height, enter_tape, open_scene, select }
import ../testing/scenes { parked }

with test_tabs

const error = "Likely error (±)"

// What the form reads its fields as, and any refusal.
fn replies(tab: BrowserTab) -> List<Text> { tab.texts(css("form :is(small, [role=alert])")) }

test "a half-typed distance outlasts its form, and a half-typed height is for one object" {
  tab = open_scene(parked())
  tab.click("Measurements")
  tab.type("Distance", "7.5")
  tab.type(error, "5")
  expect replies(tab) == ["Read as 7.500 m ± 0.050 m"]

  select(tab, "Ann")
  expect tab.value(error) == "2 cm"
  tab.type("Height", "1.7")
  tab.type(error, "3")
  expect replies(tab) == ["Read as 1.700 m ± 0.030 m"]
  select(tab, "Hand")
  expect tab.value("Height") == "" and tab.value(error) == "2 cm"

  tab.click("Measurements")
  expect tab.value("Distance") == "7.5" and tab.value(error) == "5" and tab.is_disabled("Undo")
}

test "a stray period is refused in the words for its own field, and isn't read as anything" {
  tab = open_scene(parked())
  tab.click("Measurements")
  enter_tape(tab, "P", "Q", "24 ft.6 in")
  expect replies(tab) == [`Write the distance like 24' 6", 24.5 ft or 7.47 m.`]
  tab.type(error, `1' ."`)
  enter_tape(tab, "P", "Q", "24")
  expect replies(tab)
    == ["Write the likely error like 1 in or 2 cm. It can't be less than a millimeter."]
  enter_height(tab, "Ann", "5 ft.6 in")
  expect replies(tab)
    == [`Write the height like 5' 6", 5.5 ft or 1.68 m. It can be 0, but no less.`]
  expect tab.is_disabled("Undo")
}

test "a refusal goes at the next key or with its form, and adding clears all but the error" {
  tab = open_scene(parked())
  tab.click("Measurements")
  enter_tape(tab, "P", "Q", "far")
  each(tab.type("Distance", "farther"), tab.type("To", "R"), select(tab, "Ann"))
  tab.click("Measurements")
  expect replies(tab) == []

  tab.type(error, "5")
  enter_tape(tab, "P", "Q", "24")
  expect tab.value("Distance") == "" and tab.value(error) == "5"
  enter_height(tab, "Ann", "1.7", error: "3")
  expect tab.value("Height") == "" and tab.value(error) == "3"
}
