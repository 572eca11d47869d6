// The solver isn't proved, so these tests check what the page finds about made-up streets. It has
// to be right about the true layout, and about every other that's found to fit the same tapes.
import random
import ../testing/conclusions { conclusions }
import ../testing/mistakes { layouts_of, mistakes_in }
import ../testing/streets { Setting, hasty_street_from, spot_point, street_from, witness_point }
import ./findings { Findings }

// What the page gets wrong about a street whose tapes are all honest.
fn mistakes(setting: Setting, seed: Int) -> List<Text> {
  var rng = random.new(seed)
  street = street_from(edit rng, setting)
  found = Findings.of(street.scene)
  var wrong = List<Text>()
  if not found.conflicts.is_empty() { wrong.push("a false conflict") }
  for row in found.rows.filter(it => it.fit == :fits) {
    if row.difference().abs() > row.measurement.reading.error.microns + 100 {
      wrong.push("a distance")
    }
  }

  for number, layout in layouts_of(edit rng, street, found) {
    here = mistakes_in(layout, street, found)
    if not here.is_empty() { return wrong + here.map(what => "{what} in layout {number}") }
  }

  wrong
}

// What the page gets wrong about the true layout of a street that was taped honestly but in haste.
fn hasty_mistakes(setting: Setting, seed: Int) -> List<Text> {
  var rng = random.new(seed)
  street = hasty_street_from(edit rng, setting)
  found = Findings.of(street.scene)
  var wrong = mistakes_in(street.truth, street, found)
  if not found.conflicts.is_empty() { wrong.push("a false conflict") }
  wrong
}

fn layout_count(setting: Setting, seed: Int) -> Int {
  var rng = random.new(seed)
  street = street_from(edit rng, setting)
  layouts_of(edit rng, street, Findings.of(street.scene)).size
}

// Whether a bad tape is among the suspects, if it makes any.
fn blames_the_bad_tape(setting: Setting, seed: Int) -> Bool {
  var rng = random.new(seed)
  var street = street_from(edit rng, setting)
  ends = rng.sample([0, 1, 2, 3, 4, 5, 8, 9, witness_point, spot_point], 2)
  blunder = 0.3 + rng.float() * 5.0
  street.measure(edit rng, ends[0], ends[1], blunder: blunder)
  conflicts = Findings.of(street.scene).conflicts
  conflicts.is_empty() or conflicts.any(it => it.suspects.has(street.scene.measurements.size))
}

// Whether all that's concluded is the same once the suspects have been deleted.
fn ignores_suspects(setting: Setting, seed: Int) -> Bool {
  var rng = random.new(seed)
  var street = street_from(edit rng, setting)
  street.measure(edit rng, rng.below(4), witness_point, blunder: 0.5)
  street.scene.set_aside(10 + rng.below(10), true)
  before = conclusions(street.scene)
  for row in Findings.of(street.scene).rows.filter(it => it.fit != :fits) {
    street.scene.remove_measurement(row.measurement.number)
  }

  conclusions(street.scene) == before
}

fn verdict_for(setting: Setting, seed: Int) -> Text {
  var rng = random.new(seed)
  Findings.of(street_from(edit rng, setting).scene).sightings[0].verdict.name
}

test "honest tapes never give a conflict, a wrong verdict or a place that misses a layout" {
  set_time_limit(3m)
  expect mistakes(each(Setting.all), each(0..200)) == []
}

test "nor do tapes in any pattern, however rough they are" {
  set_time_limit(5m)
  expect hasty_mistakes(each(Setting.all), each(0..110)) == []
}

test "a curb isn't fixed the wrong way round, nor a lamppost held off a line that it could be on" {
  expect mistakes(:curb, each(25, 138, 322, 55, 531, 857, 7393)) == []
}

test "a place that the search slides away from is still in the room for error" {
  (setting, seed) =
    each((Setting.corner, 1120), (:corner, 1793), (:curb, 2068), (:both_curbs, 1041))
  expect hasty_mistakes(setting, seed) == []
}

test "so is one that careful tapes leave, on which a verdict would be wrong" {
  expect mistakes(:curb, 7591) == []
}

test "most streets are held against many layouts" {
  (setting, least) = each((Setting.corner, 12), (:curb, 8), (:both_curbs, 8))
  counts = List.filled_by(20, seed => layout_count(setting, seed))
  expect counts.count(count => count >= 20) >= least
}

test "a loose witness who starts on the wrong side isn't taken for a conflict" {
  expect mistakes(:corner, 1972) == []
}

test "nor are points that are nearly in line, which are slow to settle or start across it" {
  expect mistakes(:curb, each(229, 288, 306, 344, 606, 795, 949, 1041, 2354, 3858, 5991)) == []
}

// These are among the few whose drawing the search still fails to find.
test "after a false conflict, all that's still said about a street is true" {
  wrong = mistakes(:both_curbs, each(3858, 3869)) + hasty_mistakes(:curb, each(113, 176))
  expect wrong.all(mistake => mistake == "a false conflict")
}

test "a bad tape is among the suspects" {
  set_time_limit(3m)
  expect blames_the_bad_tape(each(Setting.all), each(0..40))
}

test "no standing or verdict relies on a tape that's in conflict or set aside" {
  set_time_limit(3m)
  expect ignores_suspects(each(Setting.all), each(0..10))
}

test "many views are decided, even though they graze the van" {
  set_time_limit(3m)
  (setting, count, blocked, clear) = each((Setting.corner, 60, 15, 3), (:both_curbs, 200, 15, 5))
  verdicts = List.filled_by(count, seed => verdict_for(setting, seed))
  expect verdicts.count(verdict => verdict == "blocked") >= blocked
  expect verdicts.count(verdict => verdict == "clear") >= clear
}
