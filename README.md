# Catching Atoms Midair

Three thousand hot atoms fly about a vacuum chamber. Slow them with light, catch them in a grid of traps, and have them carried into a picture. The experiment runs by itself until you touch it. Switch that on again and it starts from the top, with a fresh swarm if you've left this one too hot to cool in time.

1. **Cool.** Slide the tuning of six lasers, over a chart of the atoms' speeds. Red light shrinks the swarm into a bright cloud, and blue light blows it apart. Drag in the chamber to aim the beams, twist them to make a whirlpool, slide a laser along its rail, or tap it to switch it off. One atom wears a ring, and each barb on its trail is a flash that it absorbed.
2. **Catch.** Slow atoms fall into 441 traps. When a second one arrives, both fly out, so about half of the traps stay empty. From the moment that Catch begins, no press, drag or key on the picture aims the beams, or slides or switches a laser. A touch still ends "Run by itself", and the tuning can still be changed. If any laser is off, the advice points to a button, "Light every laser", which switches them all on where they stand.
3. **Arrange.** Draw on the grid, or pick a picture, and five tweezers of light fill it from the spare atoms. If there aren't enough, go back and catch more. What you've arranged is shielded meanwhile. Each drawing of yours is saved in the browser as you make it, and stays in the panel until you rub it out or press "Forget this one". The browser is taken to be your own, so the page sets no limit on drawings, and "Start over" leaves them.

The lasers are lopsided if six equal pushes, each from a laser toward the middle, add up to more than one and a half pushes. The advice then says so, in Cool and in Catch. The warnings about unlit lasers, blue light, resonance and twist come first, and so does "Go on to step 3." Other placings can still catch slowly, and the advice doesn't point to those.

A stroke changes a saved drawing only if you picked it under "Your drawings", or have just been drawing it. Once a frame, a slide or anything else has set the picture, even to the same one, the next stroke begins a new drawing. So it does after "Forget this one", and after another tab has saved, changed or forgotten a drawing that looks just like yours.

A pinch doesn't draw, or zoom. In Arrange, once a second finger is on the picture, nothing more is drawn until every finger is lifted. If the first finger had changed just one trap, that's taken back, in the picture and in the saved drawings, unless a key or a button has changed the picture since. A longer stroke is kept as far as it got. A pinch still ends the tour, and may stop a play.

Going back to Cool lets every trapped atom go. So if any trap of the picture holds one, the page asks first, and says how many atoms of the picture would go. The stage stays as it is until you say "Let them go", and "Stay" or Escape changes nothing. The experiment goes on meanwhile, and the count keeps up with it. An atom that a tweezer is carrying outside the picture doesn't count, but the atoms of a picture that's gliding do, wherever they've got to, and so do those whose glides Catch has cut short. It doesn't ask while "Run by itself" is on, since that picture isn't yours. Nor does "Start over", or switching on "Run by itself".

Where the panel stands beside the picture, "Run by itself" and "Start over" are always in view, and never hide a control that has the focus. At 1200 by 720, with a mouse or a touch screen, the four slide buttons, the film's strip, "Play" and the speed can be seen without scrolling, and so can the ringed atom's two lines in Cool.

Keys can do all that the pointer can. With the focus on the picture, the arrows aim the beams in Cool and move over the grid in Arrange, and Space marks a trap. The panel has a switch and a slider for each laser.

It needs a browser that has WebGPU.

    stet run      # serves it at http://127.0.0.1:8080
    stet prove    # proves the claims
    stet test     # runs the tests, some of which open the page in Chromium

## Films

Arrange has a strip of up to 24 frames, which the tweezers perform with the same atoms. It wraps into rows, so the current frame is never scrolled out of it. Using any of its controls ends "Run by itself", and a button that can't act is disabled.

- "Add frame" puts a copy of the picture after the selected frame, or last if none is selected, and selects it. A frame can't be blank, but may repeat another.
- Pressing a frame selects it and makes it the picture. It stays selected while you draw or pick another picture.
- "Replace" copies the picture into the selected frame, and "Earlier" and "Later" move that frame one place. "Remove" takes it out and selects the next, or else the one before. These four leave the picture alone, and so does "Try a sample", which an empty strip offers.
- The film is saved in the browser, and outlasts a reload, "Start over" and the tour. Only its own buttons change its frames. If you change it in another tab, this one stops playing and selects no frame.

**"Play"** needs two frames. It makes each the picture in turn, from the first, round and round. Once a frame is filled and the tweezers are at rest, it's held for half a second. The strip selects the current frame, and the advice says "Frame 2 of 5". Playing saves no drawing.

- If fewer atoms are trapped than the largest frame needs, it doesn't start. That frame, or the earliest of several, is selected and becomes the picture, so that the next catch shields its atoms. The advice says how many more the film needs, until the picture, the film or the stage changes.
- "Stop" leaves the current frame as the picture, and the tweezers finish it. Anything else of yours that changes the picture, the film or the stage stops the play first. So do "Start over", "Run by itself", and picking the picture or the frame that's already showing. Moving the cursor, changing the speed and forgetting a drawing don't.
- During play, "Let the spares go" can be pressed whenever more atoms are trapped than the largest frame needs. It says that it's waiting, until a frame of that size is filled and the tweezers are at rest. Then it frees every spare, and the film plays on. Stopping first cancels it.
- During play, choosing Cool always asks, and the question counts every trapped atom. The film plays on behind it, and after "Stay".

**The tweezers' speed** is 1×, 3× or 9×, for films and still pictures alike. A visit begins at 1×, "Start over" leaves it, and you may change it in the middle of a hop. The flying atoms, the half second and the tour keep their pace. From the same traps, a picture that's left alone ends with the same traps full at every speed.

## Slides

"Slide left", "Slide right", "Slide up" and "Slide down" each move the whole picture by one trap. A button is disabled if the picture is blank, or if any of it would leave the grid.

- A slide never changes the picture's shape, and the opposite slide gives the picture back.
- It stops a playing film and ends "Run by itself". The selected frame stays selected.
- It changes no frame and no saved drawing, and saves nothing. A stroke on the slid picture saves it as a new drawing.

**A finished picture glides.** If every trap of the picture holds an atom, they all set off together as the tweezers' next hop is due, and take one hop's time at the chosen speed. A spare that was still being carried is left in the trap that it has reached. A picture that wasn't finished is filled by the tweezers, where it now stands.

- Every press moves the picture at once. If presses come faster than glides, the atoms follow with one glide for each. They make those glides even if you draw or pick another picture meanwhile, and the tweezers go on from there.
- Spares in the way are pushed along, and no other spare moves. A line of atoms that's packed right up to the grid's edge has nowhere to go, and stays. It already fills its part of the slid picture, so that's whole after one glide all the same.
- A playing film glides when a frame is the one before it slid by one trap. That includes going from the last frame to the first, and from the picture to the first frame as you press "Play". A frame is held for its half second once the glide is over. Picking a frame, a drawing or a picture is always left to the tweezers.
- Catch ends the glides, and shields the picture's atoms wherever they've got to. Just those atoms count as the picture's throughout that catch. Back in Arrange, it's an unfinished picture like any other.

## The rules

The rules in bold are proved for the experiment itself. The panel and the drawing around it are only tested: that each button, key and touch does its own job, when a button is offered or disabled, the numbers in the advice and in Cool's question, and what appears on the screen.

### Light and atoms

- **Each absorbed flash changes an atom's momentum by exactly one unit, along the beam.** In each step, a flying atom absorbs at most one flash, from a beam that it's in. It gives off a flash in the next step, which kicks it by one unit too. Otherwise only a wall or a trap changes its momentum.
- **Atoms are pushed only by lasers that are lit,** and never during Arrange. The beams stop and start pushing at once, though they take half a second to fade out of sight and back.
- **An atom bounces only at a wall, and a bounce never changes its speed.**
- **A trap keeps at most one atom, and no atom is lost or made.** An atom is caught only if it's slow and inside a trap, and one that falls into a full trap empties it. The flying and trapped atoms always add up to the same total, though the tour may swap an overheated swarm for a fresh one of the same size.

### Catching, and going back to Cool

- **A catch never knocks out an atom that you've arranged.** This is proved for the atoms that are in the picture's traps, in a tweezer, gliding or about to glide when Catch begins. They're shielded until it ends. Any other trap may fill and empty again, even a hole in the picture, but only when a slow atom is inside it.
- **Choosing Cool never frees an atom of your own picture before you've answered.** This is proved for the atoms that are in the picture's traps, gliding or about to glide, for those whose glides this catch has cut short, and for every atom of a playing film. If there are no such atoms, or "Run by itself" is on, Cool goes at once. Asking and staying change nothing. The only other ways back to Cool are "Let them go", the tour and "Start over".
- **When Catch cuts a picture's glides short, just those atoms count as the picture's** until that catch ends.
- **Letting the spares go frees every spare, and no atom of the picture.** Returning to Cool empties every trap, and no other change of stage touches an atom.
- **During Catch, nothing that you do on the picture changes the aim or any laser.**
- **"Light every laser" lights them all where they stand.** It leaves the aim, the tuning, the stage and every atom as they were.

Atoms that an unfinished picture has left behind are spares until the tweezers fetch them, so these rules don't guard them. That happens if you slide it, or come back to Arrange after Catch has cut its glides short.

### The tweezers

- **A planned move never passes through an occupied trap.** It starts at an atom, and goes one trap at a time, along rows and columns, through traps that are empty by then.
- **That holds with up to five moves under way at once,** however the picture, the frame, the speed or the stage changes. No hop is ever blocked, and no two tweezers touch the same trap. A carried atom stays a spacing away from every other full trap, give or take 1%. Only a tweezer or a glide moves an atom from trap to trap during Arrange.
- **A plan fills the whole picture, or else uses every trapped atom.** Planning always ends, and no part of the picture that was filled is empty at the plan's end.
- **The tweezers finish.** If you leave the picture alone during Arrange, even after slides, they work until it's filled or every trapped atom is in it.
- **Speed only hurries the tweezers.** Each hop ends just as it would at 1×. That a whole picture then takes a third or a ninth of the time, and ends with the same traps full, is only tested.

### Slides and glides

- **A slide never changes the picture's shape.** Every dot goes one trap the same way, and the opposite slide gives the picture back. A slide is allowed just when the picture isn't blank and all of it stays on the grid. It ends the tour, and the selected frame stays selected.
- **A finished picture glides whole,** in that all of the slid picture is filled after each glide. Every atom of it moves, unless its line is packed to the grid's edge, which is common until you let the spares go. A spare moves only if it's pushed.
- **Each slide of a finished picture gets its own glide,** in order, and each takes one hop's time. So does a playing film's frame that's the one before slid by one trap. Changing the stage, or letting the spares go, cancels any glides that are left.
- **A gliding atom meets no other.** It stays a spacing away from every other trapped atom, give or take 1%. No tweezer moves meanwhile.

### Films and drawings

- **A playing film shows its frames in order, and skips none.** It starts at the first, and its current frame is always the picture. It goes on just when that frame has been filled and still for half a second. The play ends if you pick, mark or slide a picture, change the stage, edit the film in this tab, or press "Stop" or "Run by itself".
- **A playing film never runs short of atoms.** It starts just when enough are trapped for every frame. Otherwise the earliest of its largest frames becomes the picture. The spares go only once you've asked and a largest frame is filled, and then they all go.
- **The five buttons that edit the film do what "Films" says,** to the frames and the selection. No frame is blank, and there are at most 24.
- **Only the film's own buttons change its frames.** Nothing else saves anything, except a stroke, a pinch that takes one back, and "Forget this one". So a slide changes no frame and no saved drawing. That those three leave the film alone is only tested.
- **A stroke replaces only the drawing that's open,** which is the one that you picked or are drawing. It leaves the others in order, even one that looks the same. A frame, a slide, a ready-made picture, "Clear" and "Play" all leave none open, and so does the tour when it changes the picture. It's only tested that just a stroke or picking a drawing opens one, that it's still the right one after another tab's changes, and that each stroke is saved.
- **Forgetting a drawing removes none that differs from it.**
- **Nothing is drawn during a pinch in Arrange, and taking a stroke back leaves the drawings just as they were,** with the same one open. Counting the fingers as they come and go, choosing when to take a stroke back, and restoring the picture are only tested.

### What isn't proved

The proofs don't cover the shaders, the panel, or most of session.stet, which passes on your input, keeps a film moving, and makes a new swarm for "Start over". Apart from the tweezers' work, they don't rule out a panic. They'd also hold if no atom ever absorbed a flash or fell into a trap.

These are only tested too.

- How likely an atom is to absorb a flash, and so that red light cools, blue light heats, and the cloud follows the aim. The shares under "What's simplified" are tested too.
- The advice calls the lasers lopsided just when the rule above says to.
- There are 324 directions for light, and they balance.
- Atoms stay inside the chamber and don't jump at a wall, a hot swarm is too fast to catch, and about half of the traps fill.
- Five tweezers do work together when they can, and a hole is filled from the nearest spare.
- While the picture stays the same, a catch shields at least as many atoms as have been in place, even if it interrupts the tweezers.
- The tour finishes its picture from whatever the visitor has left.
- Keys reach every trap and laser, and a touch that's interrupted does nothing more.
- The footer stays in view beside the picture, in every stage and with 40 drawings, and hides no control that has the focus. The question fits a phone.
- The strip and the advice follow the film, playing saves no drawing, and the film outlasts a reload, "Start over" and the tour. The sample plays after one catch, by keys alone.
- The tour and the flying atoms keep their pace at 9×.
- Quick clicks, taps and keys each slide the picture. A finished picture is whole within half a second of one slide, and a film of slid frames changes at least once a second. A stroke on a slid drawing saves a second one.
- With 24 frames and 40 drawings, the slide buttons, the strip, "Play" and the speed are in view at 1200 by 720, and can all be reached on a phone. At 1200 by 720, Cool shows the ringed atom's lines. That size is tested with a mouse and with a touch screen, where the buttons keep their size for a finger.
- The beams are drawn dark once they've faded for Arrange.
- The controls, the tour and the page's figures work, a stroke marks the traps under it, and the beams, atoms, traps and tweezers appear where the world has them.

The page has only been seen on a GPU that's drawn in software, so its frame rate on a real one hasn't been measured.

## What's simplified

SPEC.md has only the atoms that fly toward a beam absorb it, but here the rule is that it's true of most flashes, and not all. Absorption falls off smoothly as light goes out of tune, so some flashes go to an atom that isn't flying toward the beam, and speed it up. In a hot swarm that's 10 to 15% of the flashes at a tuning of 36 to the red, 20 to 30% at 12, and nearly half close to resonance. In a cold cloud it's about 40% at 12.

A magnetic field, centered where the beams are aimed, gathers the slow atoms. Momentum is kept in whole numbers, and light travels only in directions for which one unit comes out exact. Temperatures are those of sodium with the same momenta, but sizes, times and colors are chosen for the eye. A trap simply stops the atom that it catches, and gives it a random push when it lets go.

## The code

It's in site/src. The atoms move on the CPU, where their rules can be proved, and the GPU draws them.

- rules/ has atoms, beams, traps, plans, slides and glides, with their claims.
- lab/ runs the experiment. Start at world.stet, whose claims tie the rules together. film.stet edits a film, and playback.stet keeps its place. sketchbook.stet keeps the drawings, and fingers.stet tells a pinch from a stroke. Each spec/ folder has promises, such as the tweezers', and each proofs/ folder has lemmas.
- draw/ has the shaders. Start at scene.stet.
- panel/ has the words and controls, which reach the world through session.stet.

The panel uses Stet's look, its tabs, its icons and its dialog. The question is an AlertDialog and not `confirm`, whose words couldn't follow the count. It leaves out extra/sortable for the strip, since only the film's buttons may change its frames; extra/zoomable, since a drag on the picture already aims or draws; extra/panes, since the panel has nothing to gain from resizing; and toasts and tooltips, since advice should stay in view, on a phone too. It leaves out shortcuts, since the only keys are the arrows and Space, which work on the picture while it has the focus.
