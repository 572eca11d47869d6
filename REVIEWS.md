# Reviews

## 2027-01-09, at a12892d

Three bugs, all in what the plan draws. I found no wrong verdict from honest tapes and a sketch that's
the right way round, no altered or missing measurement, and no lost work.

Lengths are in meters, y grows down the screen, and every error is 0.02. Parked is the scene in
TICKET.md, and P, Q and R are its lampposts. Points are taped from all three unless it says otherwise.

### What I tried

All of it was on the built page, in Chromium.

- About 3,100 made-up scenes with honest tapes, against their true layouts. 2,238 of them were hard:
  errors near their limits, diagonals, rectangles sketched askew, heights, seats and grazing views.
  In those I also checked margins, each row that Fits, and that a view has one verdict both ways.
- 261 scenes with one bad tape. Wherever there was a conflict, it named that tape, and no verdict was
  wrong.
- Saving, replacing and reopening a scene twice; Undo of a deletion and of a replacement; two tabs;
  Enter twice; shortcuts inside a select; odd lengths; and printing the plain copy from the Sketch.
- Files that are cut short, empty or break one of the scene's rules. All were refused.
- Scenes of up to 195 tapes, whose exhibit had every row.

### Bugs

**1. A building hides any van, car or hedge that was placed before it and lies within its outline.**
That's so on the Sketch screen and on both copies.

- *A mirrored position goes missing.* Start with P, Q and R, the witness Ann at (2, 6), the spot Door
  at (22, 6), and her view of it. Place a van at (12, 6), and **then** a building with A at (4, -12),
  B at (20, -12) and C at (20, -2), taped as usual. Tape Van (A) 10.30 from P and 15.81 from Q,
  Van (B) 15.81 from P and 10.30 from Q, A to B 6, and B to C 2.
  - Right: the van in both positions, around (12, 6) and (12, -4). SPEC.md says that the page shows
    both, and the view is Uncertain "depending on which mirrored position is right".
  - Seen: one van. "Van 1 (or here?)" sits on the building's front wall, with no shape to go with it.
    With the building first in the scene, both are drawn.
- *What blocks a view goes missing.* Take the ticket's case 7, but place Shelf before Store, and tick
  Plain copy.
  - Right: Shelf "in its ordinary solid outline", since a jury has to see "what was in the way".
  - Seen: the table says "Blocked by Shelf", and the plan has Shelf's name and corner letters but no
    Shelf. The blocked line crosses an empty floor, and the name that's on it is "Store".

**2. A verdict's label can cover the obstacle that it's about.** To Parked add an untaped street, 40 by
9 and centered at (12, 8), so that the scale is 1:300. Tick Plain copy.

- Right: a jury can see Car, and where the line crosses it. There's free room on both sides.
- Seen: the solid "V1 Clear" label lies on top of Car, and leaves a sliver of it. With no heights,
  "V1 Blocked" covers 79% of it.

**3. A street's label can be cut off by the exhibit's frame.** To Parked add an untaped street named
"Martin Luther King Jr. Boulevard", running down the page from (28.5, -3) to (28.5, 19), and 6 wide.

- Right: the whole label, with its "(approx.)".
- Seen: it ends at "(appro". The dashed outline is still there.

### For the owner to decide

README.md names the first six of these gaps. Each could still mislead someone.

1. **A mark of "in" is believed even when the tapes rule it out.** In Parked with no heights, add Bo at
   (12, 8.9). He's Fixed to within 9 cm, and 0.9 behind Car. Mark him as in Car, and his view of Hand,
   through the whole car, goes from Blocked to Clear: "Nothing is in the way, however the errors fall.
   Bo was taken to be in Car." Should it warn, or be Uncertain?
2. **A clerk can still be "Blocked by Store" from someone in the same store.** In the ticket's case 6,
   mark only Clerk: it's Blocked. With no marks it's Clear, but give the three heights of that case and
   it's Blocked, so a 4 m store blocks what an endlessly tall one didn't. Nothing suggests the missing
   mark. Should two ends that are located inside count as marked?
3. **One unchecked tape can decide a view, and it's listed as "Fits".** Ann at (2, 7) looks at Door at
   (22, 7), through a van with A at (9, 6) and C at (15, 8). Enter its width as `2 ft` for `2 m`, and
   Blocked becomes Clear, with no conflict. Taping a van as the help advises always leaves its width
   unchecked. A general note warns of this. Should the table mark such tapes?
4. **So can one misplaced landmark.** In that scene, with the right width, sketch R at (4, -16). The
   van's width goes to its other side, and Blocked becomes Clear, with the van and R Fixed.
5. **Honest tapes can be called a conflict.** That happened in 12 of the 2,238 hard scenes, or 1 in 190,
   where README.md has 1 in 600 for hasty ones. One named all 25 of its tapes. It didn't happen in the
   874 scenes that were taped much as the help advises.
6. **Many mistakes make every change slow,** even ticking Plain copy. With about 100 tapes, that took 4
   to 6 s with one in the wrong unit, and 14 to 19 s with six. With 31, the scene took over two minutes
   to open on a busy machine.
7. **The plain copy draws a loosely placed witness as exact,** as its ticket asks. Give Ann's three
   tapes an error of 2.5. The full copy says "Within 524 cm of where it's drawn". The plain one has a
   solid figure named "Ann", and leaves that sentence out.
8. **`24 ft.6 in` is read as 24 feet and 0.6 of an inch,** while `24 ft. 6 in.` is refused. The form's
   "Read as" shows it. Should the first be refused too?
