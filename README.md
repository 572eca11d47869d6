# Scene Sketch

A web page that draws a street scene from an investigator's tape measurements. It shows which
positions are in doubt and which distances conflict, says whether a witness's view was clear, blocked
or uncertain, and prints a scaled exhibit. It has no server, and a scene stays in the browser unless
you save it to a file.

It's written in Stet, whose pages are experimental. It has been tried only in Chromium, and hasn't
been validated for use in court.

    stet run --watch    # serves it at http://127.0.0.1:8080
    stet prove
    stet test --scripts # the page's tests need Chromium

## Using it

The first visit opens a made-up case. For your own:

1. **Place** the objects roughly, beginning with three landmarks that aren't in a line.
2. **Measure** by clicking two points and typing the distance and its likely error. `24' 6 1/2"`,
   `24.5 ft` and `7.47 m` all work. Tape the first triangle, and then each other point from two or
   three located ones. A van or a building needs two corners and its width. So does a hedge or a wall,
   down to 0.1 m wide, if those corners are on a long side. Select an object to see what it lacks.
3. Draw a **sight line** from a witness to a spot.
4. Open the **exhibit**, and print it at 100%.

From the keyboard, Enter places an object, the arrows move it, Shift and the arrows resize it, and R
turns it.

Flip takes a mirrored object through each of its positions, as does clicking or dragging it to one.
That only chooses which is drawn. If the sketch doesn't settle which way round the scene is, the
Objects panel offers to **confirm** the way that's drawn, and afterward to withdraw that.

Select any object but a street to give it a **height**: an obstacle's top, a witness's eye, or else the
point that's looked at. It's typed like a distance, and may be 0. Heights are numbered H1, H2 and so
on, and an object has at most one in use, so entering another or using one again sets the last aside.
A witness or a spot can also be marked as **in** one car, van or building.

Tick **Plain copy** in the exhibit's controls for a jury's copy. Its plan has no tapes, M numbers or
room for error, and a line under it says so. Its legend lists only what that plan shows, and it has no
table of Positions. All the rest is as in the full copy, so an approximate object keeps its dashed
outline, its "(approx.)" and its line in the legend. The Sketch screen doesn't change. The choice is
saved with the scene and can be undone. It's off in a new scene or an older file.

A period has to be part of a number, or end the length as in `24 ft.`. So `24' ."`, `24 ft.6 in` and
`24'.6"` are refused, and `24 ft .6 in` isn't. A saved scene that already has one opens as it was.

A measurement or a height can't be edited. Set a wrong one aside, which keeps it in the exhibit, or
delete it.

**A saved file is the record.** The browser keeps the scene too, but one that's killed can lose the
last minute's work.

## Its rules

The proofs are about the scene and what's concluded from it. They say nothing about a call that panics.
Three things are **only tested, for every rule below:**

- **The solver,** which finds the positions, mirrored positions, margins and conflicts.
- **What the page draws and prints.**
- **Reading typed words as a number, saving, loading and Undo.**

An object's *standing* is Fixed, Mirrored or Approximate, and it's *located* unless it's Approximate. A
view's *verdict* is Clear, Blocked or Uncertain.

**Entered measurements are never altered.**

- Proved: no edit to a scene alters a measurement's ends, distance or error, even a kind of edit that's
  added later. Today's edits remove one only when it or its object is deleted (`rules/scene`). A length
  keeps the words that were typed, with at most a unit added (`rules/length`).

**Each appears exactly once in the exhibit's table, beside its drawn distance.**

- Proved: no two measurements share a number, and the table is given one row for each, in order. A row
  has its own two ends, the distance and error as they were entered, and the distance between the places
  found for those ends. Its status is Set aside if it was, or else Conflict if the solver suspects it,
  or else Fits (`findings/findings`, `findings/wording`).
- Only tested: that a row which Fits is drawn within its error, and how a drawn distance is rounded and
  written.

**No finding relies on a tape that's found to account for a conflict, alone or as one of a pair.** If
the rest fit without one tape, every such tape is a suspect. If it takes two, every tape of every such
pair is. A tape that's drawn within its error is never named alone.

- Proved: no chain that locates an object uses a suspect (`findings/findings`). Where several
  conflicts are shown, none is of one tape that's drawn within its error, and showing them loses no
  suspect.
- Only tested: finding the suspects, against a model that tries every pair, and that positions and
  verdicts owe nothing to them. So is a lone suspect's drawn distance when there's just one conflict
  (`findings/wrong_tapes_at_random.tests`, `findings/truth.tests`). What the search can miss is under "Its limits".

**Entered heights are never altered, and each appears exactly once in the exhibit.**

- Proved: no edit alters a height's object, value or error, and one is removed only when it or its
  object is deleted. No two share a number, and an object has at most one in use (`rules/scene`). The
  table is given one row for each, with its object, the words that were entered and whether it's set
  aside (`rules/length`, `findings/wording`).

**Heights, and marks of who is in what, never move an object or change its standing.**

- Proved: changing them changes nothing else in a scene, and no position, margin or standing
  (`rules/scene`, `findings/findings`).
- Only tested: that a scene with none of them has the verdicts that it had before heights were added to
  the page.

**An object without enough measurements is always marked as approximate.**

- Proved: an object is Approximate unless a chain of measurements, none set aside or in conflict,
  reaches all its points from a taped triangle. The solver proposes the chain, which is checked on every
  call. Such a chain ties the object to others by at least two measurements (`rules/support`). No Fixed
  object is listed with a second position (`findings/findings`).
- Only tested: refusing tapes that are too nearly in line, and telling two positions apart. If one is
  within the other's margin, they count as one position with a wider margin.

**A view that depends on the measuring error is reported as uncertain.** A view is judged against its
*tall* obstacles. That's all of them, except one whose top is surely below both ends, and one that's
marked as too low and has no height in use.

- Proved, of the obstacles that were picked as tall: every line of sight gets one verdict, which weighs
  them all. It isn't Clear while one is Approximate, and an Approximate one never blocks it. If there
  are any, and either end is Approximate, it's Uncertain (`findings/findings`, `findings/sighting`).
- Proved: Clear or Blocked holds wherever their corners lie within the ranges that the solver gives, to
  the millimeter, and whatever the heights are within their errors (`rules/sight`, `rules/passage`).
  The two ends must be at least a millimeter apart in plan. What counts as blocking is under "What it
  takes for granted". In particular, a mark of who is in what is believed, wherever the tapes put them.
- Proved: an obstacle whose top is surely below both ends can't block the view from anywhere. One with
  a height never blocks it while an end has none. A line that's said to pass over one clears it by at
  least the low end of its clearance (`rules/passage`). A mirror is blamed for a doubt only if an
  obstacle blocks the view in one position and not in another (`findings/sighting`).
- Only tested: picking out the tall obstacles, working out their corners' ranges, and giving each
  height and mark to the right obstacle and end. So are the printed clearance, the rest of what's said
  about a view, and that any view gets decided at all. One test compares views over a van and out of it
  with a simple model, in every layout that's found to fit the tapes (`findings/solids.tests`).

**A Clear view's give or take is less than the distance that it's printed with, and is never
understated.** It has finer figures where it needs them, such as "0.049 m, give or take 4.8 cm".

- Proved: the figures that are chosen keep a margin less than its distance if it is less, and never
  make it smaller (`findings/rounding`).
- Only tested: that a Clear view's margin is less to begin with, and writing the figures out.

**No view is Blocked by an obstacle that both its ends are marked as in.**

- Proved: a Blocked view names at least one obstacle that blocks it, and never one that both ends are
  marked as in. "Its inside isn't drawn" is given as the reason only for such an obstacle
  (`findings/findings`, `findings/sighting`), and only where it would block the view if it were solid
  (`rules/sight`).
- Only tested: the reason's words, and that this rule changes no other view (`findings/indoors.tests`).

**Choosing a copy changes no position, standing or verdict.**

- Proved: choosing one changes nothing else in a scene, and no position, margin, standing or verdict.
  No other edit changes the choice (`rules/scene`, `findings/findings`).

**Both copies have the same tables of lines of sight, measurements and heights, word for word.**

- Proved: the tables of measurements and heights are given the same rows (`findings/wording`). The
  plain plan is given the same positions, standings and lines of sight, and every label that says
  approximate or mirrored (`plan/picture`).
- Only tested: the words about a view, the notes and the legend (`exhibit/plain.tests`).

**Unless an object is approximate, every place that fits its measurements is in its room for error,**
given the way round that's sketched or confirmed.

- Only tested, against the plan as it's drawn. The main test makes up streets, round a corner and along
  a curb, with tapes that are off by nearly their whole error and views that graze a van. It compares
  each verdict, position and margin with the true layout, and with others that a separate search finds
  to fit the same tapes, mirrored ones too (`findings/truth.tests`). That search samples them, and for
  some streets finds none. Another test makes up hasty streets, taped in no pattern with errors from
  1 cm to 3 m, and compares with the true layout alone. A third tries places all round the circles of
  witnesses whose distances were paced (`findings/paced.tests`). A fourth makes up hedges from 1 to
  40 m long and 0.1 to 1 m wide, as far out of square as is allowed (`findings/hedges.tests`).

**Unless it's confirmed, a flip never changes a standing or a verdict, then or later.**

- Proved: a flip changes only the scene's list of flips, and no standing or verdict depends on that
  list (`rules/scene`, `findings/findings`).
- Only tested: that the page's controls make a flip and nothing else, and that later edits don't depend
  on one.

**The exhibit says that the investigator confirmed the way round exactly while that counts.**

- Proved: a confirmation names three different points. It stays until it's withdrawn or replaced, or one
  of them is deleted (`rules/scene`). Only the investigator's own counts, and only while all three are
  located, which is checked on every call (`findings/findings`). The note on the way round credits the
  investigator if a confirmation counts, and otherwise credits the sketch or is left out
  (`exhibit/notes`).
- Only tested: that it does count whenever all three are located, and that the scene is then judged
  that way round.

**A file can't hold a repeated name, or an entry that the page would refuse,** apart from a stray
period.

- Proved of every edit, and checked as a file or the browser's saved scene is read: no two objects have
  one name, ignoring case. A name has 1 to 40 characters, with no space at either end. A tape joins two
  different points that exist. A line of sight joins two different objects that aren't rectangles, and
  is listed once. A street has no height. Only a witness or a spot is in anything, and only in a car, a
  van or a building. A file that breaks any of this isn't opened. That a new object gets a free name is
  checked on every call.
- Only tested: that the page refuses a name which would print like another object's or like a corner's,
  such as "Van (A)". A file that already has one still opens.

**The browser's own Print command prints the chosen copy of the exhibit,** from either screen.

- Only tested, in the page and by printing a PDF (`test/print.py`).

**What's typed into a name or the exhibit's caption is kept and printed, however the field is left.** A
name that's blank or taken is refused with a warning. A distance or a height counts only once it's added.

- Only tested, with a mouse, a finger and the keys, and by printing a PDF (`panels/typing.tests`,
  `test/print.py`).

**No object or mirrored position is hidden under another,** whatever order they were placed in. Larger
ones are painted first, and an outline that may still be covered is drawn again on top. Streets join
where they cross, unless that would cover one all round. Outlines that coincide show as one.

- Only tested, on the Sketch screen and both copies (`plan/layers.tests`).

**Wherever there's room on or beside its line, a verdict's label is inside the frame, and off every
vehicle, hedge, witness and spot,** in all their positions. It may lie on a street or a building. Beside
means within about its own height. If there's no such room, it still stays by its line, as far inside
the frame as it can, and covers as little of them as it can. It's never left out or made smaller.

- Only tested, against a plain search for room (`plan/verdicts.tests`).

## What it takes for granted

- A likely error is a limit, and all the errors may fall the worst way at once. The margins are
  cautious, so a view can be called uncertain when a sharper analysis would decide it.
- Only vans, cars, buildings and hedges block a view. One with no height in use is endlessly tall,
  unless it's marked as too low. It blocks a line that crosses its outline, so that includes looking
  out from inside.
- The ground is level. An obstacle with a height is solid up to it, and blocks a line that's at or
  below its top anywhere within its outline. A height outranks the mark of too low, which is kept. If
  either end has no height, that obstacle leaves the view in doubt unless the line surely misses it.
- An obstacle that an end is marked as in can't block the 3 m of the view nearest that end, for a
  vehicle, or the 1 m, for a building, measured in plan. It's solid for the rest. The mark locates
  nothing, and isn't checked against where the end is. If the rest surely misses it, the view needs no
  heights.
- An obstacle that both ends are marked as in never blocks their view. Where it otherwise would, even
  in just one mirrored position, it leaves the view in doubt, and the reason says that its inside isn't
  drawn, before any other doubt. Another obstacle can still block that view. With only one end marked,
  or with a height and no marks, it's solid as usual.
- A clearance is the least over all the located obstacles that the line may cross, in the closest of
  any mirrored positions. One that's approximate is named, but has no part in that figure. A height's
  error counts both ways, even at 0.
- No view is clear while an obstacle is approximate, however far off it was sketched, unless its top
  is surely below both ends.
- Measurements conflict if no drawing is found that fits them all within their errors. That's a
  search, so the page says only that no drawing was found (that a conflict's title begins so is
  proved).
- As each point is located, all the ground that it could be on is bounded, and has to be accounted for
  by the positions that were found. Where the arithmetic can't show that, the ground is searched, and
  the point stays approximate if another place turns up. That search could miss one. It missed none in
  trials of 36,000 careful streets, 45,000 hasty ones and 100,000 paced witnesses.
- A flip does nothing if no drawing is found to go with it, as when an approximate object's tapes rule
  that position out. Placing or dragging an approximate object sketches it where it's dropped, even if
  the plan is flipped at the time.
- Points are located one at a time. Some arrangements are rigid only as a whole, such as a van with
  one tape to each of three corners, and those stay approximate.
- No distance can tell a whole scene from its mirror image. A confirmation decides that, and outranks
  the sketch. It rules out only the other side for its one point, so anything that's mirrored for its
  own reasons stays so, even a plainly sketched landmark. A tape that fits only the other way round is
  in conflict. While its three points aren't located, it's kept but doesn't count. If they can be
  located only from their own triangle, the survey starts there.
- Without a confirmation the sketch decides, and the exhibit says so, only if it's plain:
  - The first triangle's third point is a landmark or is taped to three objects. A landmark is
    preferred.
  - Three located objects make a triangle that's 4 m wide, both on the ground and in the sketch at its
    own scale. In a scene under 24 m long, a sixth of its length will do.
  - No other such triangle says the opposite. Landmarks have the first say.

  Otherwise what depends on the choice is Mirrored, and views are judged both ways round, until a
  confirmation, a landmark off the line or a tape to a van's third corner settles it. A sketch that
  plainly has things on the wrong side is believed. Views aren't judged in the mirror image of a plain
  sketch, or of a confirmed scene. The sketch is where things were put by hand, so a landmark that's
  added after the tapes have stretched the drawing can make it unclear again.

## Its limits

REVIEWS.md has a case for most of these.

**Wrong tapes**

- **Two slips can look like one.** If the rest fit without some one tape, pairs aren't tried. So two
  wrong tapes to a point can put the blame on its third, honest one. What a suspect alone checked is
  then trusted unchecked, and a verdict can be wrong.
- **With three or more,** and no pair that accounts for them, the page drops whichever tapes help most,
  and looks again one tape at a time. It can blame honest tapes, list wrong ones as Fits and give a
  wrong verdict. Measure the suspects again before you rely on such a scene.
- **The search can miss a pair.** It tries the likeliest first, and stops once 150 haven't helped. In
  trials of scenes that took two tapes, it left out a suspect that a search of every pair found in 10
  of 2,096 that were taped from three posts, 22 of 367 streets round a corner, and 28 of 275 along a
  curb. In 2 of those 2,738, the tape that it left out was really wrong.
- It can miss a single one too. Along a curb, 2 bad tapes in 2,000 weren't among the suspects.
- A bad tape that no other one checks, such as a van's width, can't be noticed. It's listed as Fits, and
  can decide a view.
- Honest tapes can be called a conflict, most often where the landmarks are nearly in line. In trials,
  that was about 1 street in 10,000, or 1 in 600 if it was taped in haste, and 1 in 190 of a review's
  hardest scenes. Confirming a scene redoes the search, which gave a false conflict in 5 of 754 hasty
  streets, and in none of 1,350 careful ones.

**Positions and views**

- A narrow hedge can stay approximate if its width's error is some 40% of that width or more, or if its
  corners are too loose to say which way it runs. Its far end has a wide room for error, since corners
  that are 0.2° out of square move it by 7 mm for each meter of length.
- A mark of who is in what is believed even where the tapes rule it out, with no warning.
- Two ends that are located inside one building don't count as marked. With heights, or with one end
  marked, it blocks their view.
- One landmark that's sketched on the wrong side can turn the scene over, and change a verdict.
- A view that's blocked from each mirrored position by a different obstacle is Uncertain, and the
  mirror is blamed.
- A mirrored position that only an approximate object's tapes rule out is still shown, and Flip then
  does nothing, with no message.

**The plan**

- The exhibit's frame can cut off a street's long name.
- The plain copy draws a loosely located object like any other, and doesn't give its margin.

**Speed**

- A scene has tens of measurements. With a hundred, a change takes about 0.2 s, or 2 s with one wrong
  tape, and about twice that with two. One in the wrong unit can take 6 s, six mistakes over 20 s, and
  thirty some minutes. Ticking Plain copy counts as a change. It's about twice the work if the sketch
  isn't plain, and up to three or four times if a third of the distances are paced.

## The code

| In site/src | |
|-|-|
| `rules/` | The scene, lengths, and the proved rules |
| `solver/` | Least squares, which way round a scene is, mirrored positions, margins and conflicts |
| `findings/` | What's concluded from a scene, and the words for it |
| `state/` | The saved scene, and what the person is in the middle of |
| `plan/`, `panels/`, `exhibit/` | What's drawn |

It uses Stet's look, icons, data_table, gestures, undo, zoom buttons, file button, dialog, toasts,
tabs, menus, tooltips and shortcuts. These parts were left:

- **zoomable's frame,** which is for a picture with edges. The plan has none, and its labels keep
  their size, so it uses gestures, as that guide advises.
- **panes,** which fill their parent. The panel's width is set by its table, and on a phone the page
  becomes one scrolling column.
- **combobox.** Points are mostly picked on the plan, and a plain select serves for the short list.
