# Scene Sketch

Scene Sketch is a web page for an investigator who comes back from a street corner with tape
measurements, and needs to know what a witness could have seen. It draws the scene from those
distances, and shows which positions are in doubt and which distances conflict. It says whether each
view was clear, blocked or uncertain, and prints a scaled exhibit. It has no server, so a scene stays
in the browser unless you save it to a file.

It's written in Stet, whose pages are experimental. It has been tried only in Chromium, and hasn't
been validated for use in court.

    stet run --watch     # This serves the page at http://127.0.0.1:8080.
    stet prove           # This proves the claims.
    stet test --scripts  # This runs the tests, some of which need Chromium.

## An example

Could a witness see someone's hand over a parked car?

1. The first visit opens a made-up case. Press **Start your own scene**, and then choose **Meters** in
   the **Scene** menu. On a later visit, start with **New scene** there, and press **Replace** if asked.
2. Place six objects, each by pressing its button and clicking on the plan. Put a **Lamppost** at the
   top left, a second at the top right and a third at the bottom left. Then put a **Spot**, a **Car**
   and a **Witness** down the middle, from top to bottom. The page names them, and marks them all as
   Approximate.
3. Press **Measure**. For each distance below, choose **From** and **To**, type the **Distance** and
   press **Add measurement**. Leave the likely error at 2 cm, and go along each row in turn.

   | To | From Lamppost 1 | From Lamppost 2 | From Lamppost 3 |
   |-|-|-|-|
   | Lamppost 2 | 24 | | |
   | Lamppost 3 | 16.49 | 25.61 | |
   | Witness 1 | 16.97 | 16.97 | 8.94 |
   | Spot 1 | 12.17 | 12.17 | 16.12 |
   | Car 1 (A) | 11.66 | 15.23 | 11.66 |
   | Car 1 (B) | 15.23 | 11.66 | 14.14 |

   After her second distance, the plan also shows "Witness 1 (or here?)", since two tapes fit two
   mirrored places. Her third settles that.
4. Add the car's width, which is 2, from Car 1 (B) to Car 1 (C). The **Objects** panel now lists all
   six as Fixed.
5. Press **Sight line**. Choose Witness 1 for **Seen by** and Spot 1 for **Looking at**, and press
   **Test this view**. A car with no height is taken as endlessly tall, so the view is Blocked:

   > Blocked by Car 1, however the errors fall.
6. In the **Objects** panel, select each of these, type its **Height** and press **Add height**.
   Witness 1 is 1.80, Car 1 is 1.40 and Spot 1 is 1.30.
7. Press **Exhibit** and then **Print**, and print at 100% so that the scale is true. The sheet has the
   plan, all 16 measurements listed as Fits, and the three heights. It gives the view as Clear:

   > Nothing is in the way, however the errors fall. It passes over Car 1, with a least clearance of
   > 0.100 m, give or take 5 cm.

## Using it

Your own scene goes the same way. Begin with three landmarks that aren't in a line, and tape that
triangle. Then tape each other point from two or three located ones. A van or a building needs two
corners and its width. So does a hedge or a wall, down to 0.1 m wide, if those corners are on a long
side. Select an object to see what it lacks.

Each object has a *standing*. It's Fixed if its tapes give it one position, Mirrored if they fit
several, and otherwise Approximate. It's *located* unless it's Approximate. Each view has a *verdict*,
which is Clear, Blocked or Uncertain.

- **Lengths** can be written as `24' 6 1/2"`, `24.5 ft` or `7.47 m`. A period has to be part of a
  number, or end the length as in `24 ft.`. So `24' ."`, `24 ft.6 in` and `24'.6"` are refused, and
  `24 ft .6 in` isn't. A distance or a height counts only once it's added, and then it can't be edited.
  Set a wrong one aside, which keeps it in the exhibit, or delete it.
- **A height** is that of an obstacle's top, a witness's eye, or else the point that's looked at. It
  may be 0, and a street can't have one. Heights are numbered H1, H2 and so on. An object has at most
  one in use, so entering another or using one again sets the last aside. A witness or a spot can also
  be marked as **in** one car, van or building.
- **Flip** takes a mirrored object through each of its positions, as does clicking or dragging it to
  one. If the sketch doesn't settle which way round the scene is, the Objects panel offers to
  **confirm** the way that's drawn, and afterward to withdraw that.
- **Plain copy** makes the exhibit a jury's copy. Its plan has no tapes, M numbers or room for error,
  and a line under it says so. Its legend lists only what that plan shows, and it has no table of
  Positions. The rest is as in the full copy, so an approximate object keeps its dashed outline, its
  "(approx.)" and its line in the legend. The choice affects only the exhibit, is saved with the scene
  and can be undone. It's off in a new scene or an older file.
- **The keyboard** can do the placing. Enter places an object, the arrows move it, Shift and the arrows
  resize it, and R turns it.
- **A saved file is the record.** The browser keeps the scene too, but one that's killed can lose the
  last minute's work.

## What's proved, and what's only tested

The proofs are about the scene and what's concluded from it, and say nothing about a call that panics.
**Three things are only tested, for every rule below.** The first is the solver, which finds the
positions, mirrored positions, margins and conflicts. The second is what the page draws and prints. The
third is reading typed words as a number, saving, loading and Undo. The names in parentheses are files
in site/src.

### The record

**Entered measurements and heights are never altered, and each appears exactly once in the exhibit.**

- It's proved that no edit alters a measurement's ends, distance or error, or a height's object, value
  or error, even a kind of edit that's added later. Today's edits remove one only when it or its object
  is deleted. No two measurements share a number, nor do two heights, and an object has at most one
  height in use (`rules/scene`). Each keeps the words that were typed, with at most a unit added
  (`rules/length`).
- It's proved that the tables are given one row for each, in order and in those words, and the same
  rows on both copies. A height's row has its object, and says whether it's set aside. A measurement's
  has its own two ends, and the distance between the places found for them. Its status is Set aside if
  it was, or else Conflict if the solver suspects it, or else Fits (`findings/findings`,
  `findings/wording`).
- It's only tested that a row which Fits is drawn within its error, and how a drawn distance is rounded
  and written.

**A file can't hold a repeated name, or an entry that the page would refuse.** A file that already has
a stray period or a lookalike name is the exception, and opens as it is.

- It's proved of every edit, and checked as a file or the browser's saved scene is read, that no two
  objects have one name, ignoring case. A name has 1 to 40 characters, with no space at either end. A
  tape joins two different points that exist. A line of sight joins two different objects that aren't
  rectangles, and is listed once. No street has a height, and only a witness or a spot is in anything,
  which has to be a car, a van or a building. That a new object gets a free name is checked on every
  call.
- It's only tested that the page refuses a lookalike, which is a name that would print like another
  object's or like a corner's, such as "Van (A)".

**What's typed into a name or the exhibit's caption is kept, however the field is left.** A name that's
blank or taken is refused with a warning. **The browser's own Print command prints the chosen copy,**
with those words, from either screen. These are only tested, with a mouse, a finger and the keys, and
by printing a PDF (`panels/typing.tests`, and `test/print.py` at the project's top).

### Positions

**An object without enough measurements is always marked as approximate.**

- It's proved that an object is Approximate unless a chain of measurements, none set aside or in
  conflict, reaches all its points from a taped triangle. The solver proposes the chain, which is
  checked on every call. Such a chain ties the object to others by at least two measurements
  (`rules/support`). No Fixed object is listed with a second position (`findings/findings`).
- Refusing tapes that are too nearly in line is only tested, and so is telling two positions apart. If
  one is within the other's margin, they count as one position with a wider margin.

**Unless an object is approximate, every place that fits its measurements is in its room for error,**
given the way round that's sketched or confirmed. This is only tested, on made-up streets whose tapes
are off by nearly their whole error. Each verdict, position and margin is compared with the true layout,
and with any others that a separate search finds to fit (`findings/truth.tests`). Just the true layout
is used for *hasty* streets, which are taped in no pattern with errors from 1 cm to 3 m. Other tests try
paced distances and narrow hedges (`findings/paced.tests`, `findings/hedges.tests`).

**No finding relies on a tape that's found to account for a conflict, alone or as one of a pair.**
Measurements conflict if no drawing is found that fits them all within their errors. If the rest fit
without one tape, every such tape is a *suspect*. If it takes two, every tape of every such pair is. A
tape that's drawn within its error is never named alone.

- It's proved that the conflicts which are shown name just the solver's suspects, and that no chain uses
  one. Where there are several conflicts, none is of one tape that's drawn within its error
  (`findings/findings`). A search can miss a drawing, so every conflict's title is proved to begin "No
  drawing was found" (`findings/wording`).
- Finding the suspects is only tested, against a model that tries every pair. It's also only tested that
  positions and verdicts owe nothing to them, and that the lone suspect of a single conflict is drawn
  outside its error (`findings/wrong_tapes_at_random.tests`, `findings/truth.tests`).

**The exhibit says that the investigator confirmed the way round exactly while that counts.**

- It's proved that a confirmation names three different points, and stays until it's withdrawn or
  replaced, or one of them is deleted (`rules/scene`). Only the investigator's own counts, and only
  while all three are located, which is checked on every call (`findings/findings`). The note on the way
  round credits the investigator if one counts, and otherwise credits the sketch or is left out
  (`exhibit/notes`).
- It's only tested that one does count whenever all three are located, and that the scene is then
  judged that way round.

**Only the tapes, the sketch and a confirmation decide a standing.** Heights and marks of who is in what
move nothing. A flip only chooses which position is drawn, and changes no verdict, then or later,
unless it's confirmed. The choice of copy changes no position or verdict.

- It's proved that each of those edits changes nothing else in a scene, and that no other edit changes
  the choice of copy (`rules/scene`). None changes a standing, only a flip can change a position or a
  margin, and neither a flip nor the copy changes a verdict (`findings/findings`). The plain plan is
  given the same positions, standings and lines of sight, and every label that says approximate or
  mirrored (`plan/picture`).
- It's only tested that the page's controls make a flip and nothing else, and that later edits don't
  depend on one. So is that both copies have the same words about a view and the same notes, and what
  each legend lists (`panels/flipping.tests`, `exhibit/plain.tests`).

### Views

**A view that depends on the measuring error is reported as uncertain.** A view is judged against its
*tall* obstacles. That's all the vans, cars, buildings and hedges, except one whose top is surely below
both ends, and one that's marked as too low and has no height in use. What counts as blocking is under
"What it takes for granted".

- It's proved, of the obstacles that were picked as tall, that every line of sight gets one verdict,
  which weighs them all. It isn't Clear while one is Approximate, however far off that was sketched, and
  an Approximate one never blocks it. If there are any, and either end is Approximate, it's Uncertain
  (`findings/findings`, `findings/sighting`).
- It's proved that Clear or Blocked holds wherever their corners lie within the ranges that the solver
  gives, to the millimeter, and whatever the heights are within their errors. The two ends must be at
  least a millimeter apart in plan (`rules/sight`, `rules/passage`).
- It's proved that an obstacle whose top is surely below both ends can't block the view from anywhere,
  and that one with a height never blocks it while an end has none. A line that's said to pass over one
  clears it by at least the low end of its clearance (`rules/passage`). A mirror is blamed for a doubt
  only if an obstacle blocks the view in one position and not in another (`findings/sighting`).
- Picking out the tall obstacles is only tested, as are working out their corners' ranges and giving
  each height and mark to the right obstacle and end. So are the printed clearance, the rest of what's
  said about a view, and that any view gets decided at all. One test compares views over a van and out
  of it with a simple model (`findings/solids.tests`).

**No view is Blocked by an obstacle that both its ends are marked as in.** Where it otherwise would be,
even in just one mirrored position, the view is left in doubt. The reason then says that the obstacle's
inside isn't drawn, before any other doubt. Another obstacle can still block that view.

- It's proved that a Blocked view names at least one obstacle that blocks it, and never one that both
  ends are marked as in. The undrawn inside is given as the reason only for such an obstacle
  (`findings/findings`, `findings/sighting`), and only where it would block the view if it were solid
  (`rules/sight`). The reason's words are only tested (`findings/indoors.tests`).

**A Clear view's give or take is less than the distance that it's printed with, and is never
understated.** It has more digits where it needs them, as in "0.049 m, give or take 4.8 cm".

- It's proved that the rounding keeps a margin less than its distance if it is less, and never makes it
  smaller (`findings/rounding`).
- It's only tested that a Clear view's margin is less to begin with, and how the two are written out.

### The plan

**No object or mirrored position is hidden under another,** whatever order they were placed in. Larger
ones are painted first, and an outline that may still be covered is drawn again on top. Streets join
where they cross, unless that would cover one all round. Outlines that coincide show as one. This is
only tested, on the Sketch screen and both copies (`plan/layers.tests`).

**Wherever there's room on or beside its line, a verdict's label is inside the frame, and off every
vehicle, hedge, witness and spot,** in all their positions. It may lie on a street or a building. Beside
means to either side, within about its own height. If there's no such room, it still stays by its line,
as far inside the frame as it can, and covers as little of them as it can. It's never left out or made
smaller. This is only tested, against a plain search for room (`plan/verdicts.tests`).

## What it takes for granted

- A likely error is a limit, and all the errors may fall the worst way at once. A height's error counts
  both ways, even at 0. The margins are cautious, so a view can be called uncertain when a sharper
  analysis would decide it.
- An obstacle with no height in use is endlessly tall, unless it's marked as too low. It blocks a line
  that crosses its outline, so that includes looking out from inside.
- The ground is level. An obstacle with a height is solid up to it, and blocks a line that's at or
  below its top anywhere within its outline. A height outranks the mark of too low, which is kept. If
  either end has no height, that obstacle leaves the view in doubt unless the line surely misses it.
- An obstacle that an end is marked as in can't block the 3 m of the view nearest that end, for a
  vehicle, or the 1 m, for a building, measured in plan. It's solid for the rest. If the rest surely
  misses it, the view needs no heights.
- A clearance is the least over all the located obstacles that the line may cross, in the closest of
  any mirrored positions. One that's approximate is named, but has no part in that number.
- Placing or dragging an approximate object sketches it where it's dropped, even if the plan is flipped
  at the time.
- No distance can tell a whole scene from its mirror image. A confirmation decides that, and outranks
  the sketch. It rules out only the other side for its one point, so anything that's mirrored for its
  own reasons stays so, even a plainly sketched landmark. A tape that fits only the other way round is
  in conflict. If its three points can be located only from their own triangle, the survey starts there.
- Without a confirmation the sketch decides, and the exhibit says so, only if all of these hold:
  - The first triangle's third point is a landmark or is taped to three objects. A landmark is
    preferred.
  - Three located objects make a triangle that's 4 m wide, both on the ground and in the sketch at its
    own scale. In a scene under 24 m long, a sixth of its length will do.
  - No other such triangle says the opposite. Landmarks have the first say.

  Otherwise what depends on the choice is Mirrored, and views are judged both ways round, until a
  confirmation, a landmark off the line or a tape to a van's third corner settles it. Once the way round
  is decided, views aren't judged in its mirror image. The sketch is where things were put by hand, so
  a landmark that's added after the tapes have stretched the drawing can make it unclear again.

## Its limits

The counts here come from trials on made-up scenes whose true layout was known.

### Wrong tapes

- **Two wrong tapes can look like one.** If the rest fit without some one tape, pairs aren't tried. So
  if two of a spot's three tapes are each 5 m short, the page can blame the honest third. It then
  trusts the other two unchecked, and a verdict can be wrong.
- **Three or more can mislead it.** If no pair accounts for them, the page drops whichever tapes help
  most, and looks again one tape at a time. It can blame honest tapes, list wrong ones as Fits and give
  a wrong verdict. Measure the suspects again before you rely on such a scene.
- **The search can miss a suspect.** It tries the likeliest pairs first, and stops once 150 haven't
  helped. Where it took two tapes, it left out a suspect that a search of every pair found in 10 of
  2,096 scenes that were taped from three lampposts, 22 of 367 streets round a corner, and 28 of 275
  along a curb. In 2 of those 2,738, that tape was really wrong. With a single wrong tape along a curb,
  it missed 2 in 2,000.
- **A wrong tape that no other one checks can't be noticed.** If a van's width is typed as `2 ft` for
  `2 m`, it's listed as Fits, and can turn a Blocked view into a Clear one.
- **Honest tapes can be called a conflict,** most often where the landmarks are nearly in line. That
  happened in about 1 street in 10,000, or 1 in 600 hasty ones. It was 1 in 190 in scenes that were
  made to be hard, with errors near their limits and rectangles sketched askew. Confirming a scene
  redoes the search, which gave a false conflict in 5 of 754 hasty streets, and in none of 1,350
  careful ones.

### Positions and views

- Points are located one at a time. Some arrangements are rigid only as a whole, such as a van with
  one tape to each of three corners, and those stay approximate.
- Where the arithmetic can't rule out another place for a point, the ground is searched, and the point
  stays approximate if one turns up. That search could miss one. It missed none in 36,000 careful
  streets, 45,000 hasty ones and 100,000 paced witnesses.
- A narrow hedge can stay approximate if its width's error is some 40% of that width or more, or if its
  corners are too loose to say which way it runs. Its far end has a wide room for error, since corners
  that are 0.2° out of square move it by 7 mm for each meter of length.
- A sketch that plainly has things on the wrong side is believed. One landmark that's sketched across
  the line of the other two can turn the scene over. That puts a van's width on its other side, which
  can change a verdict.
- A mark of who is in what locates nothing, and is believed with no warning even where the tapes rule it
  out. A witness who stands just behind a car, but is marked as in it, can be said to see through it.
- Two ends that are located inside one building don't count as marked. If they and the building have
  heights, or just one end is marked, the building can block their view.
- If a different van blocks a view from each of a witness's mirrored positions, the view is Uncertain
  and the mirror is blamed, though it's blocked either way.
- A mirrored position that only an approximate object's tapes rule out is still shown. Whenever no
  drawing is found to go with a flip, as happens there, Flip does nothing and gives no message.

### The plan

- A building's name goes in its middle, so it can lie on a hedge that stands there, and look like the
  hedge's name.
- A verdict's label looks for room only alongside its line. On a 5 m view through such a hedge, it can
  clip the hedge's corner, though there's room just past the end of the line.
- The exhibit's frame can cut off a street's long name, along with its "(approx.)".
- The plain copy draws a loosely located object like any other, and doesn't give its margin. A witness
  who could be 5 m from where she's drawn looks as sure as a lamppost.

### Speed

A scene usually has tens of measurements. With a hundred, a change takes about 0.2 s, or 2 s with one
wrong tape, and about twice that with two. One in the wrong unit can take 6 s, six wrong ones over 20 s,
and thirty some minutes. Ticking Plain copy counts as a change. It's about twice the work if the sketch
doesn't decide the way round, and up to three or four times if a third of the distances are paced.

## The code

| In site/src | What it has |
|-|-|
| `rules/` | The scene, lengths, and the proved rules |
| `solver/` | Least squares, which way round a scene is, mirrored positions, margins and conflicts |
| `findings/` | What's concluded from a scene, and the words for it |
| `state/` | The saved scene, and what the person is in the middle of |
| `plan/`, `panels/`, `exhibit/` | What's drawn |
| `testing/` | Every helper that more than one file of tests uses |
| `readme.tests` | The example above, run on the page |

It uses Stet's look, icons, data_table, gestures, undo, zoom buttons, file button, dialog, toasts,
tabs, menus, tooltips and shortcuts. It leaves out zoomable's frame, which is for a picture with edges.
The plan has none, and its labels keep their size, so it uses gestures, as that guide advises. It leaves
out panes, which fill their parent, since the panel's width is set by its table and a phone gets one
scrolling column. It needs no combobox, since points are mostly picked on the plan.
