# Scene Sketch

A web page that draws a street scene from an investigator's tape measurements. It shows which
positions are in doubt and which distances conflict, says whether a witness's view was clear, blocked
or uncertain, and prints a scaled exhibit. It has no server, and a scene stays in the browser unless
you save it to a file.

It's written in Stet, whose pages are experimental. It has been tried only in Chromium, and hasn't
been validated for use in court.

    stet run --watch    # serves it at http://127.0.0.1:8080
    stet prove
    stet test --scripts # the page's tests need Chromium

## Using it

The first visit opens a made-up case. For your own:

1. **Place** the objects roughly, beginning with three landmarks that aren't in a line.
2. **Measure** by clicking two points and typing the distance and its likely error. `24' 6 1/2"`,
   `24.5 ft` and `7.47 m` all work. Tape the first triangle, and then each other point from two or
   three located ones. A van or a building needs two corners and its width. Select an object to see
   what it lacks.
3. Draw a **sight line** from a witness to a spot.
4. Open the **exhibit**, and print it at 100%.

From the keyboard, Enter places an object, the arrows move it, Shift and the arrows resize it, and R
turns it. Flip takes a mirrored object through each of its positions.

A measurement can't be edited. Set a wrong one aside, which keeps it in the exhibit, or delete it.

## Its rules

The proofs are about the scene and what's concluded from it. They stop at the solver, which is
floating-point code, and at what the page draws. A proof says nothing about a call that panics.

**Entered measurements are never altered.** It's proved that none of a scene's methods, even one
that's added later, alters a measurement's ends, distance or error, and that today's remove one only
when it or its object is deleted (`rules/scene`). It's also proved that a length keeps the words that
were typed, with at most a unit added (`rules/length`). Reading those words as a number, saving,
loading and Undo are only tested.

**Each appears exactly once in the exhibit's table, beside its drawn distance.** It's proved that no
two measurements share a number, and that the table's data has one row for each, in order. A row has
its measurement's own two ends, its distance and error in the words that were entered, and the
distance between the places that were found for those ends. Its status is Set aside if it was, or else
Conflict if it's named as a suspect, or else Fits (`findings/findings`, `findings/wording`). These are
only tested: that a row which Fits is drawn within its error, how a length is rounded and written, the
printed scale, and that the page draws those places and shows every row.

**An object without enough measurements is always marked as approximate.** It's proved that an object
is found to be approximate unless a chain of measurements, none set aside or in conflict, reaches all
its points from a taped triangle, and that such a chain ties it to other objects by at least two
different measurements (`rules/support`). The solver proposes the chain, and the rule is checked on
every call. It's also proved that nothing is Fixed if another position was found for it. These are
only tested: that the solver finds a chain, that it refuses tapes which are too nearly in line, that it
finds the mirrored positions, the margins and the conflicts, and that the page shows the mark.

**A view that depends on the measuring error is reported as uncertain.** It's proved that every line
of sight gets one finding, which weighs every tall obstacle and nothing else. No view is clear while a
tall obstacle is approximate, and none is blocked by one that is. If there's a tall obstacle and either
end is approximate, the view is uncertain (`findings/findings`, `findings/sighting`). It's also proved
that a verdict of clear or blocked is true wherever the obstacles' corners lie, to the millimeter,
within the ranges that the solver gives (`rules/sight`), and that a mirror is given as the reason for
doubt only if an obstacle blocks the view in one position and not in another.

Working those ranges out from the right tapes and points is only tested. So is the fact that views get
decided at all. The main test makes up streets, round a corner and along a curb, with tapes that are
off by nearly their whole error and views that graze a van. It holds each verdict, position and margin
against the true layout, and against the others that a separate search finds to fit the same tapes,
mirrored ones too (`findings/truth.tests`). That search samples them, and for some streets finds none.
Another test makes up hasty streets, which are taped in no pattern, with errors from 1 cm to 3 m. It
holds the findings against the true layout alone.

**A file can't hold a repeated name, or a tape or a view that the page would refuse.** No two objects have one
name, ignoring case. A name has 1 to 40 characters, with no space at either end. A tape joins two
different points that exist. A line of sight joins two different objects that aren't rectangles, and is
listed once. That's proved of every change, and is checked as a file or the browser's saved scene is
read. One that breaks it isn't opened. That a new object gets a free name is checked on every call.

The page also refuses a name that would print like another object's or like a corner's, such as
"Van (A)". That's only tested, and a file that already has one still opens.

**The browser's own Print command prints the exhibit,** from either screen. That's only tested, in the
page and by printing a PDF (`test/print.py`).

## What it takes for granted

- A likely error is a limit, and all the errors may fall the worst way at once. The margins are
  cautious, so a view can be called uncertain when a sharper analysis would decide it.
- Views are in plan. Only vans, cars, buildings and hedges block one, and each can be marked as too
  low. A line is blocked if it crosses an outline, so that includes looking out from inside.
- No view is clear while an obstacle is approximate, however far off it was sketched.
- Measurements conflict if no drawing is found that fits them all within their errors. Those that
  could be the culprit are all named, and none is relied on. That's a search, and is worst where the
  landmarks are nearly in line. In trials, about 1 honest street in 10,000 got a false conflict, or 1
  in 600 if it was taped in haste. Along a curb, 2 bad tapes in 2,000 weren't among the suspects. A bad
  tape that no other one checks can't be noticed.
- Finding an object's positions is a search too. Of 9,000 hasty streets, 4 had a point outside the
  room for error that was drawn for it. None had a wrong verdict.
- Points are located one at a time. Some arrangements are rigid only as a whole, such as a van with
  one tape to each of three corners, and those stay approximate.
- No distance can tell a whole scene from its mirror image. The sketch decides that, and the exhibit
  says so, only if it's plain:
  - The first triangle's third point is a landmark or is taped to three objects. A landmark is
    preferred.
  - Three located objects make a triangle that's 4 m wide, both on the ground and in the sketch at its
    own scale. In a scene under 24 m long, a sixth of its length will do.
  - No other such triangle says the opposite. Landmarks have the first say.

  Otherwise what depends on the choice is Mirrored, and views are judged both ways round, until a
  landmark off the line or a tape to a van's third corner settles it. A sketch that plainly has things
  on the wrong side is believed, and flipping a wide scene counts as sketching it that way. Views aren't
  judged in the mirror image of a plain sketch. The sketch is where things were put by hand, so a
  landmark that's added after the tapes have stretched the drawing can make it unclear again.
- A scene has tens of measurements. With a hundred, a change takes about 0.2 s, or 2 s while some
  conflict, and several times that with six separate mistakes. It's about 60% more work if the sketch
  isn't plain.

## The code

| In site/src | |
|-|-|
| `rules/` | The scene, lengths, and the proved rules |
| `solver/` | Least squares, which way round a scene is, mirrored positions, margins and conflicts |
| `findings/` | What's concluded from a scene, and the words for it |
| `state/` | The saved scene, and what the person is in the middle of |
| `plan/`, `panels/`, `exhibit/` | What's drawn |

It uses Stet's look, icons, data_table, gestures, undo, zoom buttons, file button, dialog, toasts,
tabs, menus, tooltips and shortcuts. These parts were left:

- **zoomable's frame,** which is for a picture with edges. The plan has none, and its labels keep
  their size, so it uses gestures, as that guide advises.
- **panes,** which fill their parent. The panel's width is set by its table, and on a phone the page
  becomes one scrolling column.
- **combobox.** Points are mostly picked on the plan, and a plain select serves for the short list.
