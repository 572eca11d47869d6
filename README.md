# Scene Sketch

A web page that draws a street scene from an investigator's tape measurements. It shows which
positions are in doubt and which distances conflict, says whether a witness's view was clear, blocked
or uncertain, and prints a scaled exhibit. It has no server, and a scene stays in the browser unless
you save it to a file.

It's written in Stet, whose pages are experimental. It has been tried only in Chromium, and hasn't
been validated for use in court.

    stet run --watch    # serves it at http://127.0.0.1:8080
    stet prove
    stet test --scripts # the page's tests need Chromium

## An open question

Should the plain copy mark an approximate object? Its ticket has every object that isn't mirrored in a
solid outline, with its name alone. But SPEC.md says that an object without enough measurements is
always marked as approximate, and the plain copy has no table of Positions to say so. So such an object
keeps its dashed outline and its "(approx.)" there, and the legend explains them. Otherwise a jury
would take a guess for a measured position.

## Using it

The first visit opens a made-up case. For your own:

1. **Place** the objects roughly, beginning with three landmarks that aren't in a line.
2. **Measure** by clicking two points and typing the distance and its likely error. `24' 6 1/2"`,
   `24.5 ft` and `7.47 m` all work. Tape the first triangle, and then each other point from two or
   three located ones. A van or a building needs two corners and its width. Select an object to see
   what it lacks.
3. Draw a **sight line** from a witness to a spot.
4. Open the **exhibit**, and print it at 100%.

From the keyboard, Enter places an object, the arrows move it, Shift and the arrows resize it, and R
turns it.

Flip takes a mirrored object through each of its positions, as does clicking or dragging it to one.
That only chooses which is drawn. If the sketch doesn't settle which way round the scene is, the
Objects panel offers to **confirm** the way that's drawn, and afterward to withdraw that.

Select any object but a street to give it a **height**: an obstacle's top, a witness's eye, or else the
point that's looked at. It's typed like a distance, and may be 0. Heights are numbered H1, H2 and so
on, and an object has at most one in use, so entering another or using one again sets the last aside.
A witness or a spot can also be marked as **in** one car, van or building.

Tick **Plain copy** in the exhibit's controls for a jury's copy. Its plan has no tapes, M numbers or
room for error, and a line under it says so. Its legend lists only what that plan shows, and it has no
table of Positions. All the rest is as in the full copy, and the Sketch screen doesn't change. The
choice is saved with the scene and can be undone. It's off in a new scene or an older file.

A measurement or a height can't be edited. Set a wrong one aside, which keeps it in the exhibit, or
delete it.

**A saved file is the record.** The browser keeps the scene too, but one that's killed can lose the
last minute's work.

## Its rules

The proofs are about the scene and what's concluded from it. They stop at the solver, which is
floating-point code, and at what the page draws. A proof says nothing about a call that panics.

**Entered measurements are never altered.** It's proved that none of a scene's methods, even one
that's added later, alters a measurement's ends, distance or error, and that today's remove one only
when it or its object is deleted (`rules/scene`). It's also proved that a length keeps the words that
were typed, with at most a unit added (`rules/length`). Reading those words as a number, saving,
loading and Undo are only tested.

**Each appears exactly once in the exhibit's table, beside its drawn distance.** It's proved that no
two measurements share a number, and that the table's data has one row for each, in order. A row has
its measurement's own two ends, its distance and error in the words that were entered, and the
distance between the places that were found for those ends. Its status is Set aside if it was, or else
Conflict if it's named as a suspect, or else Fits (`findings/findings`, `findings/wording`). These are
only tested: that a row which Fits is drawn within its error, how a length is rounded and written, the
printed scale, and that the page draws those places and shows every row.

**Entered heights are never altered, and each appears exactly once in the exhibit.** It's proved that
none of a scene's methods alters a height's object, value or error, that today's remove one only when
it or its object is deleted, that no two share a number, and that an object has at most one in use
(`rules/scene`). It's also proved that a height keeps its words (`rules/length`), and that the table's
data has one row for each, with its object, those words and whether it's set aside
(`findings/wording`). Reading the words as a number, saving, Undo and showing every row are only tested.

**Heights, and marks of who is in what, never move an object or change its standing.** It's proved that
changing them changes nothing else in a scene, and that two scenes which differ only in them have the
same positions, margins and standings (`rules/scene`, `findings/findings`). That verdicts without them
are as they were is only tested.

**An object without enough measurements is always marked as approximate.** It's proved that an object
is found to be approximate unless a chain of measurements, none set aside or in conflict, reaches all
its points from a taped triangle, and that such a chain ties it to other objects by at least two
different measurements (`rules/support`). The solver proposes the chain, and the rule is checked on
every call. It's also proved that nothing is Fixed if another position was found for it. These are
only tested: that the solver finds a chain, that it refuses tapes which are too nearly in line, that it
finds the mirrored positions, the margins and the conflicts, and that the page shows the mark, on the
plain copy too.

**A view that depends on the measuring error is reported as uncertain.** An obstacle is tall, for one
view, unless its top is surely below both ends, or it's marked as too low and has no height in use. It's
proved that one whose top is that low can't block the view from anywhere (`rules/passage`), and that
every line of sight gets one finding, which weighs every tall obstacle and nothing else. No view is
clear while a tall obstacle is approximate, and none is blocked by one that is. If there's a tall
obstacle and either end is approximate, the view is uncertain (`findings/findings`,
`findings/sighting`).

It's also proved that a verdict of clear or blocked is true wherever the obstacles' corners lie, to the
millimeter, within the ranges that the solver gives, and whatever the heights are within their errors,
with the 3 m or 1 m left out for an end that's in the obstacle (`rules/sight`, `rules/passage`,
`rules/profile`). That takes the two ends to be at least a millimeter apart in plan. An obstacle with a
height never blocks a view while an end has none, and a line clears each obstacle by at least the low
end of the range that's worked out for it. A mirror is given as the reason for doubt only if an
obstacle blocks the view in one position and not in another.

These are only tested: working the corners' ranges out from the right tapes and points, pairing each
height and mark with its own end of those ranges, the clearance that's printed, the rest of what's said
about a view, and the fact that views get decided at all. One test holds views over a van and out of it
against a plain model, in every layout that's found to fit the tapes (`findings/solids.tests`).

**No view is Blocked by an obstacle that both its ends are marked as in.** It's proved that a Blocked
view names at least one obstacle that blocks it, and never such a one, and that an undrawn inside is
given as the reason only for an obstacle that both ends are marked as in (`findings/findings`,
`findings/sighting`). It's also proved that this doubt arises only in a position where the obstacle, if
solid, would block the view (`rules/sight`). The reason's words, and that other views are judged as
they were, are only tested (`findings/indoors.tests`).

**Choosing a copy changes no position, standing or verdict.** It's proved that choosing one changes
nothing else in a scene, that none of a scene's other methods changes the choice, and that two scenes
which differ only in it have the same positions, margins, standings and verdicts (`rules/scene`,
`findings/findings`).

**Both copies have the same tables of lines of sight, measurements and heights, word for word.** That's
proved of the data for the measurements and the heights (`findings/wording`). It's also proved that
making a plan plain keeps its objects' positions and standings, its lines of sight, and each label that
says approximate or mirrored (`plan/picture`). These are only tested: the words about a view, the
notes, what the page draws and leaves out, the legend, and saving and undoing the choice
(`exhibit/plain.tests`).

**Unless an object is approximate, every place that fits its measurements is in its room for error,**
given the way round that's sketched or confirmed. That's only tested, against the plan as it's drawn.
The main test makes up streets, round a corner and along a curb, with tapes that are off by nearly
their whole error and views that graze a van. It holds each verdict, position and margin against the
true layout, and against the others that a separate search finds to fit the same tapes, mirrored ones
too (`findings/truth.tests`). That search samples them, and for some streets finds none. Another test
makes up hasty streets, which are taped in no pattern, with errors from 1 cm to 3 m. It holds the
findings against the true layout alone. A third walks round the circles of witnesses whose distances
are paced (`findings/paced.tests`).

**Unless it's confirmed, a flip never changes a standing or a verdict, then or later.** It's proved
that a flip changes nothing in a scene but its list of flips, and that two scenes which differ only in
that list have the same standings and verdicts (`rules/scene`, `findings/findings`). It's only tested
that the page's controls make a flip and nothing else, that later changes don't depend on one, and
that it's drawn.

**The exhibit says that the investigator confirmed the way round exactly while that counts.** It's
proved that a confirmation names three different points, and stays until it's withdrawn or replaced,
or one of them is deleted (`rules/scene`). No other counts, and it counts only while all three are
located, which is checked on every call (`findings/findings`). The exhibit's note on the way round
begins with the investigator's word if one counts, and otherwise is about the sketch or is left out
(`exhibit/notes`). It's only tested that it does count whenever they're located, that the scene is
then drawn and judged that way round, and that the page prints the note.

**A file can't hold a repeated name, or an entry that the page would refuse.** No two objects have one
name, ignoring case. A name has 1 to 40 characters, with no space at either end. A tape joins two
different points that exist. A line of sight joins two different objects that aren't rectangles, and is
listed once. A height belongs to an object that isn't a street, and only a witness or a spot is in
anything, which is a car, a van or a building. That's proved of every change, and is checked as a file
or the browser's saved scene is read. One that breaks it isn't opened. That a new object gets a free
name is checked on every call.

The page also refuses a name that would print like another object's or like a corner's, such as
"Van (A)". That's only tested, and a file that already has one still opens.

**The browser's own Print command prints the chosen copy of the exhibit,** from either screen. That's
only tested, in the page and by printing a PDF (`test/print.py`).

## What it takes for granted

- A likely error is a limit, and all the errors may fall the worst way at once. The margins are
  cautious, so a view can be called uncertain when a sharper analysis would decide it.
- Only vans, cars, buildings and hedges block a view. One with no height in use is endlessly tall,
  unless it's marked as too low. It blocks a line that crosses its outline, so that includes looking
  out from inside.
- The ground is level. An obstacle with a height is solid up to it, and blocks a line that's at or
  below its top anywhere within its outline. A height outranks the mark of too low, which is kept. If
  either end has no height, that obstacle leaves the view in doubt unless the line surely misses it.
- An obstacle that an end is marked as in can't block the 3 m of the view nearest that end, for a
  vehicle, or the 1 m, for a building, measured in plan. It's solid for the rest. The mark locates
  nothing, and isn't checked against where the end is. If the rest surely misses it, the view needs no
  heights.
- An obstacle that both ends are marked as in never blocks their view. Where it otherwise would, even
  in just one mirrored position, it leaves the view in doubt, and the reason says that its inside isn't
  drawn, before any other doubt. Another obstacle can still block that view. With only one end marked,
  or with a height and no marks, it's solid as usual.
- A clearance is the least over all the located obstacles that the line may cross, in the closest of
  any mirrored positions. One that's approximate is named, but has no part in that figure. A height's
  error counts both ways, even at 0.
- No view is clear while an obstacle is approximate, however far off it was sketched, unless its top
  is surely below both ends.
- Measurements conflict if no drawing is found that fits them all within their errors. Those that
  could be the culprit are all named, and none is relied on. That's a search, so the page says only
  that no drawing was found (that a conflict's title begins so is proved). It's worst where the
  landmarks are nearly in line. In trials, about 1 honest street in 10,000 got a false conflict, or 1
  in 600 if it was taped in haste. Along a curb, 2 bad tapes in 2,000 weren't among the suspects. A
  bad tape that no other one checks can't be noticed. Confirming a scene redoes the search, which
  gave a false conflict in 5 of 754 hasty streets, and in none of 1,350 careful ones.
- As each point is located, all the ground that it could be on is bounded, and has to be accounted for
  by the positions that were found. Where the arithmetic can't show that, the ground is searched, and
  the point stays approximate if another place turns up. That search could miss one. It missed none in
  trials of 36,000 careful streets, 45,000 hasty ones and 100,000 paced witnesses.
- A flip does nothing if no drawing is found to go with it, as when an approximate object's tapes rule
  that position out. Placing or dragging an approximate object sketches it where it's dropped, even if
  the plan is flipped at the time.
- Points are located one at a time. Some arrangements are rigid only as a whole, such as a van with
  one tape to each of three corners, and those stay approximate.
- No distance can tell a whole scene from its mirror image. A confirmation decides that, and outranks
  the sketch. It rules out only the other side for its one point, so anything that's mirrored for its
  own reasons stays so, even a plainly sketched landmark. A tape that fits only the other way round is
  in conflict. While its three points aren't located, it's kept but doesn't count. If they can be
  located only from their own triangle, the survey starts there.
- Without a confirmation the sketch decides, and the exhibit says so, only if it's plain:
  - The first triangle's third point is a landmark or is taped to three objects. A landmark is
    preferred.
  - Three located objects make a triangle that's 4 m wide, both on the ground and in the sketch at its
    own scale. In a scene under 24 m long, a sixth of its length will do.
  - No other such triangle says the opposite. Landmarks have the first say.

  Otherwise what depends on the choice is Mirrored, and views are judged both ways round, until a
  confirmation, a landmark off the line or a tape to a van's third corner settles it. A sketch that
  plainly has things on the wrong side is believed. Views aren't judged in the mirror image of a plain
  sketch, or of a confirmed scene. The sketch is where things were put by hand, so a landmark that's
  added after the tapes have stretched the drawing can make it unclear again.
- A scene has tens of measurements. With a hundred, a change takes about 0.2 s, or 2 s while some
  conflict, and several times that with six separate mistakes. It's about twice the work if the sketch
  isn't plain, and up to three or four times if a third of the distances are paced.

## The code

| In site/src | |
|-|-|
| `rules/` | The scene, lengths, and the proved rules |
| `solver/` | Least squares, which way round a scene is, mirrored positions, margins and conflicts |
| `findings/` | What's concluded from a scene, and the words for it |
| `state/` | The saved scene, and what the person is in the middle of |
| `plan/`, `panels/`, `exhibit/` | What's drawn |

It uses Stet's look, icons, data_table, gestures, undo, zoom buttons, file button, dialog, toasts,
tabs, menus, tooltips and shortcuts. These parts were left:

- **zoomable's frame,** which is for a picture with edges. The plan has none, and its labels keep
  their size, so it uses gestures, as that guide advises.
- **panes,** which fill their parent. The panel's width is set by its table, and on a phone the page
  becomes one scrolling column.
- **combobox.** Points are mostly picked on the plan, and a plain select serves for the short list.
