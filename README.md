# Scene Sketch

A web page that draws a street scene from an investigator's tape measurements. It shows which
positions are in doubt and which distances conflict, says whether a witness's view was clear, blocked
or uncertain, and prints a scaled exhibit. It has no server, and a scene stays in the browser unless
you save it to a file.

It's written in Stet, whose pages are experimental. It has been tried only in Chromium, and hasn't
been validated for use in court.

    stet run --watch    # serves it at http://127.0.0.1:8080
    stet prove
    stet test           # the page's tests need Chromium

## Using it

The first visit opens a made-up case. For your own:

1. **Place** the objects roughly, beginning with three landmarks that aren't in a line.
2. **Measure** by clicking two points and typing the distance and its likely error. `24' 6 1/2"`,
   `24.5 ft` and `7.47 m` all work. Tape the first triangle, and then each other point from two or
   three located ones. A van or a building needs two corners and its width. Select an object to see
   what it lacks.
3. Draw a **sight line** from a witness to a spot.
4. Open the **exhibit**, and print it at 100%.

A measurement can't be edited. Set a wrong one aside, which keeps it in the exhibit, or delete it.

## Its rules

**Entered measurements are never altered.** It's proved that no change to a scene alters a
measurement's ends, distance or error, and that one goes only when it or its object is deleted
(`rules/scene`). A length keeps the words that were typed, and a bare number gains its unit. Reading
those words as a number, saving, loading and Undo are only tested.

**Each appears exactly once in the exhibit's table, beside its drawn distance.** It's proved that no
two measurements share a number, and that the table's data has one row for each, in order and in the
words that were entered (`findings/findings`, `findings/wording`). The drawn distances, the printed
scale, and that the page shows every row are only tested.

**An object without enough measurements is always marked as approximate.** It's proved that an object
is found to be approximate unless a chain of trusted measurements reaches all its points from a taped
triangle, and that such a chain ties it to other objects by at least two different measurements
(`rules/support`). The solver proposes the chain, and the rule is checked on every call. These are only
tested: that the solver finds a chain, that it refuses tapes which are too nearly in line, that it
finds the mirrored positions and the conflicts, and that the page shows the mark.

**A view that depends on the measuring error is reported as uncertain.** It's proved that a verdict of
clear or blocked is true wherever the obstacles' corners lie, to the millimeter, within the ranges that
it's given, and that an obstacle with no range stops a view from being clear (`rules/sight`). Working
those ranges out from the tapes is floating-point code, and is only tested. So is the fact that views
get decided at all. The main test makes up streets whose truth it knows, with tapes that are off by
nearly their whole error and views that graze a van (`findings/truth.tests`).

## What it takes for granted

- A likely error is a limit, and all the errors may fall the worst way at once. The margins are
  cautious, so a view can be called uncertain when a sharper analysis would decide it.
- Views are in plan. Only vans, cars, buildings and hedges block one, and each can be marked as too
  low. A line is blocked if it crosses an outline, so that includes looking out from inside.
- No view is clear while an obstacle is approximate, however far off it was sketched.
- Measurements conflict if no drawing is found that fits them all within their errors. Those that
  could be the culprit are all named, and none is relied on. That's a search: in trials with badly
  distorted sketches, about one scene in a few thousand got a false conflict or the wrong suspect. A
  bad tape that no other one checks can't be noticed.
- Points are located one at a time. Some arrangements are rigid only as a whole, such as a van with
  one tape to each of three corners, and those stay approximate.
- No distance can tell a whole scene from its mirror image. The sketch decides that if the first
  triangle's third point is a landmark or is taped to three objects, and the exhibit says so. A badly
  distorted sketch can get that wrong.
- A scene has tens of measurements. With a hundred, a change takes about 0.15 s, or 2 s while some
  conflict.

## The code

| In site/src | |
|-|-|
| `rules/` | The scene, lengths, and the proved rules |
| `solver/` | Least squares, mirrored positions, margins and conflicts |
| `findings/` | What's concluded from a scene, and the words for it |
| `state/` | The saved scene, and what the person is in the middle of |
| `plan/`, `panels/`, `exhibit/` | What's drawn |

It uses Stet's look, icons, data_table, gestures, undo, zoom buttons, file button, dialog, toasts,
tabs, menus, tooltips and shortcuts. These parts were left:

- **zoomable's frame,** which is for a picture with edges. The plan has none, and its labels keep
  their size, so it uses gestures, as that guide advises.
- **panes,** which fill their parent. The panel's width is set by its table, and on a phone the page
  becomes one scrolling column.
- **combobox.** Points are mostly picked on the plan, and a plain select serves for the short list.
