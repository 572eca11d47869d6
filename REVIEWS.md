# Reviews

## 2027-01-09, at a12892d

Three bugs, all in what the plan draws. I found no wrong verdict from honest tapes and a sketch that's
the right way round, no altered or missing measurement, and no lost work.

Lengths are in meters, y grows down the screen, and every error is 0.02. Parked is the scene in
TICKET.md, and P, Q and R are its lampposts. Points are taped from all three unless it says otherwise.

### What I tried

All of it was on the built page, in Chromium.

- About 3,100 made-up scenes with honest tapes, against their true layouts. 2,238 of them were hard:
  errors near their limits, diagonals, rectangles sketched askew, heights, seats and grazing views.
  In those I also checked margins, each row that Fits, and that a view has one verdict both ways.
- 261 scenes with one bad tape. Wherever there was a conflict, it named that tape, and no verdict was
  wrong.
- Saving, replacing and reopening a scene twice; Undo of a deletion and of a replacement; two tabs;
  Enter twice; shortcuts inside a select; odd lengths; and printing the plain copy from the Sketch.
- Files that are cut short, empty or break one of the scene's rules. All were refused.
- Scenes of up to 195 tapes, whose exhibit had every row.

### Bugs

**1. A building hides any van, car or hedge that was placed before it and lies within its outline.**
That's so on the Sketch screen and on both copies.

- *A mirrored position goes missing.* Start with P, Q and R, the witness Ann at (2, 6), the spot Door
  at (22, 6), and her view of it. Place a van at (12, 6), and **then** a building with A at (4, -12),
  B at (20, -12) and C at (20, -2), taped as usual. Tape Van (A) 10.30 from P and 15.81 from Q,
  Van (B) 15.81 from P and 10.30 from Q, A to B 6, and B to C 2.
  - Right: the van in both positions, around (12, 6) and (12, -4). SPEC.md says that the page shows
    both, and the view is Uncertain "depending on which mirrored position is right".
  - Seen: one van. "Van 1 (or here?)" sits on the building's front wall, with no shape to go with it.
    With the building first in the scene, both are drawn.
- *What blocks a view goes missing.* Take the ticket's case 7, but place Shelf before Store, and tick
  Plain copy.
  - Right: Shelf "in its ordinary solid outline", since a jury has to see "what was in the way".
  - Seen: the table says "Blocked by Shelf", and the plan has Shelf's name and corner letters but no
    Shelf. The blocked line crosses an empty floor, and the name that's on it is "Store".

**2. A verdict's label can cover the obstacle that it's about.** To Parked add an untaped street, 40 by
9 and centered at (12, 8), so that the scale is 1:300. Tick Plain copy.

- Right: a jury can see Car, and where the line crosses it. There's free room on both sides.
- Seen: the solid "V1 Clear" label lies on top of Car, and leaves a sliver of it. With no heights,
  "V1 Blocked" covers 79% of it.

**3. A street's label can be cut off by the exhibit's frame.** To Parked add an untaped street named
"Martin Luther King Jr. Boulevard", running down the page from (28.5, -3) to (28.5, 19), and 6 wide.

- Right: the whole label, with its "(approx.)".
- Seen: it ends at "(appro". The dashed outline is still there.

### For the owner to decide

README.md names the first six of these gaps. Each could still mislead someone.

1. **A mark of "in" is believed even when the tapes rule it out.** In Parked with no heights, add Bo at
   (12, 8.9). He's Fixed to within 9 cm, and 0.9 behind Car. Mark him as in Car, and his view of Hand,
   through the whole car, goes from Blocked to Clear: "Nothing is in the way, however the errors fall.
   Bo was taken to be in Car." Should it warn, or be Uncertain?
2. **A clerk can still be "Blocked by Store" from someone in the same store.** In the ticket's case 6,
   mark only Clerk: it's Blocked. With no marks it's Clear, but give the three heights of that case and
   it's Blocked, so a 4 m store blocks what an endlessly tall one didn't. Nothing suggests the missing
   mark. Should two ends that are located inside count as marked?
3. **One unchecked tape can decide a view, and it's listed as "Fits".** Ann at (2, 7) looks at Door at
   (22, 7), through a van with A at (9, 6) and C at (15, 8). Enter its width as `2 ft` for `2 m`, and
   Blocked becomes Clear, with no conflict. Taping a van as the help advises always leaves its width
   unchecked. A general note warns of this. Should the table mark such tapes?
4. **So can one misplaced landmark.** In that scene, with the right width, sketch R at (4, -16). The
   van's width goes to its other side, and Blocked becomes Clear, with the van and R Fixed.
5. **Honest tapes can be called a conflict.** That happened in 12 of the 2,238 hard scenes, or 1 in 190,
   where README.md has 1 in 600 for hasty ones. One named all 25 of its tapes. It didn't happen in the
   874 scenes that were taped much as the help advises.
6. **Many mistakes make every change slow,** even ticking Plain copy. With about 100 tapes, that took 4
   to 6 s with one in the wrong unit, and 14 to 19 s with six. With 31, the scene took over two minutes
   to open on a busy machine.
7. **The plain copy draws a loosely placed witness as exact,** as its ticket asks. Give Ann's three
   tapes an error of 2.5. The full copy says "Within 524 cm of where it's drawn". The plain one has a
   solid figure named "Ann", and leaves that sentence out.
8. **`24 ft.6 in` is read as 24 feet and 0.6 of an inch,** while `24 ft. 6 in.` is refused. The form's
   "Read as" shows it. Should the first be refused too?

## 2027-01-09, a second look, at c95f12f

Three more bugs: two wrong tapes can give a wrong verdict, a narrow hedge can't be located, and a typed
name can be lost. The code is the same as in the review above, whose bugs are still open. Its
conventions hold here too. An honest tape is the true distance, to the centimeter.

### What I tried

I looked where that review didn't, on the built page in Chromium.

- 2,442 scenes with **two** wrong tapes, each out by 0.3 to 10 m (bug 1).
- Obstacles from 5 cm to 2.5 m wide, taped in five ways, and by following the page's advice (bug 2).
- Renaming by mouse and by touch, and just before printing (bug 3).
- About 800 flips in 140 scenes. None changed a view's verdict or reason, or drew a row that Fits
  outside its error. And 209 scenes that were flipped to their true side if need be, confirmed and
  withdrawn. None had a wrong verdict or a false conflict.
- 4,200 random clicks, drags, keys and extreme lengths, with no panic.
- The printed pages themselves, from dark mode and just after a warning. The example had every row once.
- Repeated and very short tapes, a witness 150 m away, and a full browser store, which gives a warning.

### Bugs

**1. With two wrong tapes, honest ones can be blamed while both wrong ones "Fit", and a clear view can
be printed as Blocked.**

- *A wrong verdict.* Start with P, Q and R, taped P to Q, P to R and Q to R. Add Van, with A at (7, 8),
  B at (13, 8) and C at (13, 10), and tape A, B, B to C and A to B. Add the witness Ann at (13, 11), and
  tape her from Van (B) as well. Add the spot Door at (17, 2), and her view of it. Of those 18 tapes,
  enter P to R (M2) as 14.49 for 16.49, and P to Ann (M12) as 16.03 for 17.03.
  - Right: M2 and M12 are among the suspects, and the view is Clear or Uncertain. README.md says that
    those "that could be the culprit are all named, and none is relied on". Other tapes check both: with
    either slip alone, the page names just that tape. With both set aside, the other 16 fit, and the view
    is Clear by 0.41 m.
  - Seen: "Blocked by Van, however the errors fall." Three honest tapes, M6, M15 and M1, are each named
    as a lone culprit. M2 and M12 are listed as Fits, and every object is Fixed. Press the three "Set
    aside" buttons that it offers, and the exhibit has no conflict and still says Blocked.
- *An exhibit that contradicts itself.* In Parked, drop the first digit of two tapes, so that Q to Ann is
  6.97 and P to Car (A) is 1.66.
  - Right: Q to R, which is honest and is drawn within its error, isn't singled out.
  - Seen: its status is Conflict, with "No drawing was found that fits M3 with the others. Q to R was
    entered as 25.61 m, but is drawn at 25.609 m to fit the rest."

An honest tape was named as a lone culprit in 249 of the 2,442 scenes, and 12 had a wrong verdict. In
nine of those 12 both slips were on one point, which is the first question below.

**2. A narrow hedge stays Approximate though it's fully measured, and then no view in the scene is
Clear.** To Parked add a hedge 8 by 0.5, with A at (8, -6.25), B at (16, -6.25) and C at (16, -5.75).
Tape it as the help says: A, B, and B to C.

- Right: it's Fixed, and V1 stays Clear, since the hedge is nearly 8 m beyond Hand. README.md says that
  such an object "needs two corners and its width". At 0.8 wide, it's Fixed to within 16 cm.
- Seen: it's Approximate, with "It needs two corners that are each measured to two located points, and
  its width", all of which it has. V1 is Uncertain: "It can't be decided without more measurements of
  Hedge." Put it across the view, in place of Car, and that's Uncertain too, where it should be Blocked.

An 8 by 0.5 hedge stayed Approximate in all of 20 random positions, and a 15 by 0.8 one in 10 of 20.
Taping every corner and side locates those two. But a garden wall of 8 by 0.2 stays Approximate even
then, with 16 tapes. Following the page's suggestions until it has no more doesn't locate it either.

**3. A name that's just been typed can be thrown away without a word.** In Parked, select Ann and type
"Ms. Diaz" in Name, without pressing Enter. Then, on a touch screen (emulated), tap another object or the
open ground. Or, with any pointer, use the browser's own Print (tried as a PDF).

- Right: she's renamed, as she is after the same click with a mouse, or a tap on a tab or a tool. A title
  that's typed just before Print is kept too.
- Seen: she's still "Ann", in the scene and in the exhibit.

### For the owner to decide

README.md touches on each of these gaps.

1. **Once a suspect is dropped, what it alone checked is trusted unchecked.** In Parked with no heights,
   enter P to Hand as 7.17 and R to Hand as 11.12, each 5 short. The page blames the honest Q to Hand,
   and Blocked becomes Clear. One wrong tape would explain that too. Should a view be firm when it rests
   on a point whose only check has failed?
2. **A mirror is blamed for a view that's blocked either way.** Put 6 by 2 vans around (8, 3) and
   (8, -3), and Door at (12, 0). Tape Ann at (4, 6) from P and Q only. A van blocks her view from each of
   her two positions. It's Uncertain: "It may be blocked by Van 1 and Van 2, depending on which mirrored
   position is right." That tells a reader that it might have been clear. Should it be Blocked?
3. **A position that the tapes rule out is still shown, and Flip silently does nothing.** Tape Ann at
   (12, 12) from P and Q, and a spot at (8, 14) from R and Ann, 4.47 each. So she's within 9 m of R. Yet
   the exhibit says "Its measurements fit 2 positions", and the other is 29 m from R. Should the page
   drop that one, or at least say why Flip did nothing?
