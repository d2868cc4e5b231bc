# Reviews

## 2027-01-08, after slides and glides (8bfd779)

I read the code and its claims, and tried the page in Chromium: quick slides followed by Catch, Cool, "Clear" or a lost GPU; slides among a full catch's spares; one film and one drawing changed from two tabs, and reloaded; a stroke that ends over the panel; two lasers in one place; 24 frames and 40 drawings with a mouse, a touch screen and a phone; and a session of random steps. On the world alone, I ran 300 random mixes of slides, marks, films, speeds and stages. No drawing, frame or atom was lost, no frame was left unfilled, and nothing panicked.

### Bugs

**1. If Catch interrupts a picture's glides, Cool then frees its atoms without asking, or counts too few.** Catch has to come before the last glide begins, so this takes a quick hand.

- Input: set the tuning to 16 to the red, catch for 8 seconds, and go to Arrange. Mark the middle trap and the one below it. When they're filled, let the spares go, and wait 20 seconds. At 1×, press "Slide right" ten times, a tenth of a second apart. Press Catch 0.3 seconds after the last, and Cool a second later.
- Right answer: the page asks, and gives 2 atoms, as it does if Cool is pressed in place of Catch. README.md says that Catch "shields the picture's atoms wherever they've got to", and that choosing Cool never frees an atom of your own picture before you've answered.
- What it did: it went to Cool with no question, and "Trapped" fell to 0.
- With the rocket: finish it and let the spares go. Press "Slide left" three times and "Slide up" once within a tenth of a second, as in the ticket's case 3. Press Catch 0.3 seconds later, and Cool after another half second. The question said "55 atoms of your picture would be let go." All 84 would have gone.

**2. On a touch screen at 1200 by 720, the strip and the ringed atom's lines aren't in view.** With a mouse, the strip is.

- Input: open the page at that size with a touch screen (`tab.add_touch_screen()`), as on a tablet. Look at Cool, and then at Arrange with 0, 2 and 24 frames.
- Right answer: README.md says that both can be seen at that size without scrolling, and makes no exception for touch.
- What it did: the footer begins 664 pixels down. The ringed atom's lines run from 671 to 739, so none of them shows. The strip begins at 628, and ends at 688 with two frames and 779 with 24, so even its first row is cut off. On an empty strip, "Try a sample" is hidden. While the spares wait for the largest frame, the whole strip is hidden.

### For the owner to decide

README.md allows each of these.

- **Should a picture glide whole when spares are packed between it and the edge?** Those lines stay put, and after a full catch that's the usual case. Stop the tour after its catch, with 226 trapped, finish the rocket, keep the spares, and slide it right three times. In the third glide, 23 of its 84 atoms, including all of its base, show at their new places at once while the rest are between columns. Over 20 random half-full grids, some of the cat stayed behind in 17 on its first slide down, and in all 20 on its second. The picture always ends up right, but the ticket says that its atoms glide together.
- **Should Catch shield an unfinished picture that has just been slid?** It shields only the atoms that are in the picture's new place. With 103 of the butterfly's 113 in place and no spares, the advice says to catch again. Press "Slide down" at 1×, and Catch a second later. Only 57 are shielded, and in a run of the world, 45 of the other 46 were knocked out within 15 seconds. Cool's question gives 57 too.
- **Should Cool ask about a picture that's been cleared?** Slide a finished rocket, and press "Clear" and then Cool before the glide is over. The page asks, and a moment later the question reads "0 atoms of your picture would be let go."

## 2027-01-08, a second look at the same code (247f057)

I looked where the first review didn't, and didn't try its findings again. The code hasn't changed, so they're still open.

On the world alone, I ran 60 rounds of the tour, and started it from swarms left by 28 settings of the beams. It finished every picture of those rounds, and always caught enough from the leftovers that it didn't replace. I also tried ten tunings, 21 placings of the lasers, an aim at the edge, cooling an overheated swarm, filling all 441 traps, and solid shapes.

In Chromium I tried five more window sizes, Cool's advice at 1200 by 720, double presses where the panel shifts, a pinch, two mouse buttons at once, full storage, and a hidden tab or a second one during play. With 200 drawings, a stroke takes 0.1 seconds for each trap, and with 1,000 it takes 0.4, in the development build. Nothing panicked.

### Bug

**With the lasers on one side, the advice says that atoms are being caught when none is.**

- Input: set the tuning to 16 to the red. Drag lasers 4, 5 and 6 along the rail to 150, 90 and 30 degrees, which puts each near or between the others. All six stay lit. After 40 seconds the advice says "The atoms are cold enough to catch. Go on to step 2." Press Catch at one minute, and wait two more.
- Right answer: it's fair that such beams push the cloud off the traps. But the advice shouldn't say that atoms are falling in, and should point to the lasers, as it does when one is off. The ticket "A slip of the hand…" called it a fault when a spoiled catch kept this same advice and nothing showed why. Catch's view doesn't show the lasers.
- What it did: "Trapped" was 0 after 10, 30, 60 and 120 seconds, at 45 to 49 µK, and each time the advice said "Slow atoms are falling into the traps." Moving just lasers 5 and 6, to 150 and 30 degrees, gave 1 atom after two minutes, with the same advice.

### For the owner to decide

- **Should a stroke change a saved drawing that she didn't pick?** It does if a frame or a slide has made the picture match that drawing, which is the gap that README.md names in the sketchbook's proof. The panel does show the drawing as chosen by then. There's no undo.
  - Draw six traps in a row, and press "Add frame". Reload, press "Frame 1", rub out three, and press "Replace". The saved drawing has lost those three too, so the original is nowhere.
  - With a saved row of three traps, press "Clear", draw the same row one lower, press "Slide up", and rub out a trap. It's the older drawing that loses the trap, and no third one is saved.
- **Should a solid shape take minutes to cross the grid diagonally?** Draw a 5 by 5 square in the top left corner, let the spares go, and add it as a frame. Slide it to the bottom right, and add that. Going from either frame to the other takes 95 seconds at 1×. In runs of the world, 1.4 of the five tweezers were at work on average, where five would need about 24 seconds, and a 10 by 10 square took four minutes. The gallery's pictures take 20 seconds at most, and 9× helps.
- **Should a pinch draw?** At 390 by 800 the traps are 16 pixels apart, so she may well try to zoom. Spreading two fingers on the grid didn't zoom, but added seven traps to her drawing and saved it.
