# Catching Atoms Midair

This page shows how a laboratory slows atoms with light, catches them in tiny traps and carries them into a picture. You run the experiment yourself, on three thousand hot atoms in a vacuum chamber.

## Running it

You need Stet, and a browser that has WebGPU. Run this command in the project's folder, and then open http://127.0.0.1:8080.

    stet run

## A first visit

The experiment runs by itself until you touch it. To make a picture of your own, follow the advice, which is the gold sentence under the temperature.

1. Switch off "Run by itself", and press "Start over".
2. Move the "Tuning" slider until it reads "16 to the red". The swarm shrinks into a bright cloud. Wait until the advice says "The atoms are cold enough to catch. Go on to step 2."
3. Press "2 · Catch". Atoms fall into a grid of traps. Wait until the advice says "That's about as full as the grid gets. Go on to step 3."
4. Press "3 · Arrange", and pick the cat, which is the second of the six small pictures. Tweezers of light fill it in. Wait until the advice says "Your picture is made of 103 atoms."
5. Press "Let the spares go". Only the cat is left, and each of its dots is one atom.

The waits add up to about 20 seconds. You can then draw on the grid, or pick another picture.

## What's proved, and what's only tested

A proved rule holds for every input. A tested rule has only been tried on examples. Each subject under "The rules" lists the two kinds apart.

- **The experiment is proved:** what a flash, a wall or a trap does to an atom, how the tweezers and the glides move, which atoms are kept safe, how a film plays, and which drawing a stroke replaces.
- **The page around it is only tested:** that each button, key and touch does its own job, when a button is offered or disabled, the advice and the other words and numbers, the layout, saving in the browser, and that everything is drawn where the experiment has it.
- **Whatever depends on chance is only tested,** such as that red light cools and that the traps fill. The proofs would also hold if no atom ever absorbed a flash or fell into a trap.

Apart from the tweezers' work, the proofs don't rule out a panic. The page has only been seen on a GPU that's drawn in software, so its frame rate on a real one hasn't been measured.

    stet prove    # proves the claims
    stet test     # runs the tests, some of which open the page in Chromium

## The rules

### Light and atoms

Proved:

- Each absorbed flash changes an atom's momentum by exactly one unit, along the beam. In each step, a flying atom absorbs at most one flash, from a beam that it's in. It gives off a flash in the next step, which kicks it by one unit too. Otherwise only a wall or a trap changes its momentum.
- Atoms are pushed only by lasers that are lit, and never during Arrange. The beams stop and start pushing at once.
- An atom bounces only at a wall, and a bounce never changes its speed.
- No atom is lost or made. The flying and trapped atoms always add up to the same total.

Only tested:

- Red light cools the swarm, blue light heats it, and twisted beams spin it into a whirlpool. The cloud follows the aim. The shares under "What's simplified" are tested too.
- In Cool, a drag in the chamber aims the six beams. A drag on a laser moves it along its rail, and a tap switches it off or on. The tuning's slider stands under a chart of the atoms' speeds.
- One atom wears a ring, and each barb on its trail is a flash that it absorbed.
- The beams take half a second to fade out of sight for Arrange, and to come back.
- Atoms stay inside the chamber, and don't jump at a wall. There are 324 directions for light, and they balance.

### Catching

Proved:

- Each of the 441 traps keeps at most one atom. An atom is caught only if it's slow and inside a trap, and one that falls into a full trap empties it.
- From the moment that Catch begins, nothing that you do on the picture changes the aim or any laser.
- "Light every laser" lights them all where they stand. It leaves the aim, the tuning, the stage and every atom as they were.

Only tested:

- A hot swarm is too fast to catch, and a cold cloud fills about half of the traps.
- Catch puts the aim back in the middle and the twist back to 0. You can still change the tuning.
- "Light every laser" is offered in Catch if any laser is off.

### Your atoms

Your atoms are those in the picture's traps. After a slide, they're those that are gliding or about to, wherever they've got to. Every other trapped atom is a spare. That includes one that a tweezer is carrying outside the picture, and any that an unfinished picture has left behind.

Proved:

- A catch never knocks out one of your atoms, so you can go back for more. It shields them until it ends, along with any atom that's in the picture's traps, in a tweezer or being pushed by a glide as it begins. Any other trap may fill and empty again, even a hole in the picture, but only when a slow atom is inside it.
- If Catch cuts a picture's glides short, just the atoms of those glides are yours until that catch ends. Back in Arrange, it's an unfinished picture like any other.
- "Let the spares go" frees every atom outside the picture's traps, and none inside them.
- Going back to Cool empties every trap, and no other change of stage touches an atom.
- So Cool asks first if you have any atoms, or a film is playing. Otherwise it goes at once, as it does from the tour's picture, which isn't yours. Asking and staying change nothing. The only ways back to Cool that never ask are "Let them go", the tour and "Start over".

Only tested:

- The question counts your atoms, or every trapped atom while a film plays. The experiment goes on behind it, and the count keeps up. Escape is the same as "Stay".
- While the picture stays the same, a catch shields at least as many atoms as have been in place, even if it interrupts the tweezers.

### The tweezers

Proved:

- A planned move never passes through an occupied trap. It starts at an atom, and hops one trap at a time, along rows and columns, through traps that are empty by then.
- That holds with up to five moves under way at once, however the picture, the frame, the speed or the stage changes. No hop is ever blocked, and no two tweezers touch the same trap. A carried atom stays a spacing away from every other full trap, give or take 1%.
- Only a tweezer or a glide moves an atom from trap to trap during Arrange.
- If you leave the picture alone during Arrange, even after slides, the tweezers work until it's filled or every trapped atom is in it. Planning always ends, and no part of the picture that was filled is empty at a plan's end.
- Speed only hurries the tweezers. Each hop ends just as it would at 1×.

Only tested:

- Five tweezers do work together when they can, and a hole is filled from the nearest spare.
- The speed is 1×, 3× or 9×, for films and still pictures alike. A visit begins at 1×, "Start over" leaves it, and you may change it in the middle of a hop.
- At 3× or 9×, a picture that's left alone takes a third or a ninth of the time, and ends with the same traps full. The flying atoms, a frame's half second and the tour keep their pace.

### Slides and glides

"Slide left", "Slide right", "Slide up" and "Slide down" move the picture at once. A glide is how its atoms follow.

Proved:

- A slide moves every dot one trap the same way, and the opposite slide gives the picture back. It's allowed just when the picture isn't blank and all of it stays on the grid. The selected frame stays selected.
- If every trap of the picture holds an atom, they set off together as the tweezers' next hop is due, and take one hop's time. A picture that wasn't finished is left to the tweezers, where it now stands.
- Each slide of a finished picture gets its own glide, in order, even if you draw or pick another picture meanwhile. Changing the stage, or letting the spares go, cancels any glides that are left.
- All of the slid picture is filled after each glide. Spares in the way are pushed along, and no other spare moves. A line of atoms that's packed to the grid's edge stays, since it already fills its part of the slid picture. That's common until you let the spares go.
- A gliding atom stays a spacing away from every other trapped atom, give or take 1%. No tweezer moves meanwhile.

Only tested:

- A slide's button is disabled if it isn't allowed. Quick clicks, taps and keys each slide the picture, and a finished picture is whole within half a second of one slide.
- A spare that was still being carried when a glide began is left in the trap that it has reached.

### Drawings

Proved:

- A stroke replaces only the open drawing, which is the one that you picked under "Your drawings" or are drawing. It leaves the others in order, even one that looks the same. If none is open, it begins a new one. A picture that's blank or ready-made is never saved as a drawing.
- A frame, a slide, a ready-made picture, "Clear", "Play", "Start over" and the tour all leave none open, even if the picture stays the same.
- "Forget this one" removes no drawing that differs from the picture.
- Nothing saves anything except a stroke, a pinch that takes one back, "Forget this one" and the film's own buttons.

Only tested:

- A stroke marks the traps under it, or rubs them out if it starts on the picture.
- Each drawing is saved in the browser as you make it. It stays in the panel until you rub it out or forget it, even after "Start over". The browser is taken to be your own, so there's no limit on drawings.
- Only a stroke or picking a drawing opens one. It stays open through another tab's changes, unless that tab saves, changes or forgets a drawing that looks just like it. "Forget this one" leaves none open.

### Editing a film

Arrange has a strip of frames, which the tweezers perform with the same atoms.

Proved:

- There are at most 24 frames. A frame can't be blank, but may repeat another.
- "Add frame" puts a copy of the picture after the selected frame, or last if none is selected, and selects it.
- "Replace" copies the picture into the selected frame, and "Earlier" and "Later" move that frame one place. "Remove" takes it out and selects the next, or else the one before.

Only tested:

- Only those five buttons and "Try a sample", which an empty strip offers, change the frames. They leave the picture alone, and one that can't act is disabled.
- Pressing a frame selects it and makes it the picture. It stays selected while you draw or pick another picture.
- The film is saved in the browser, and outlasts a reload, "Start over" and the tour. If you change it in another tab, this one stops playing and selects no frame.

### Playing a film

Proved:

- "Play" makes each frame the picture in turn, from the first, round and round, and skips none. It goes on just when a frame has been filled and still for half a second.
- It starts just when enough atoms are trapped for every frame, and never runs short. Otherwise the earliest of its largest frames becomes the picture, so that the next catch shields its atoms.
- A frame glides in if it's the one before slid by one trap. That includes going from the last frame to the first, and from a finished picture to the first frame as you press "Play". Picking a frame, a drawing or a picture is always left to the tweezers.
- The play ends if you pick, mark or slide a picture, even picking the one that's showing. It also ends if you change the stage, edit the film in this tab, or press "Stop", "Start over" or "Run by itself". "Stop" leaves the current frame as the picture, for the tweezers to finish.
- During play, "Let the spares go" waits until a largest frame is filled and the tweezers are at rest. Then every spare goes, and the film plays on.

Only tested:

- "Play" needs two frames. The strip selects the current frame, and the advice says "Frame 2 of 5". A film of slid frames changes at least once a second.
- If the film is short of atoms, its largest frame is selected. The advice says how many more it needs, until the picture, the film or the stage changes.
- Moving the cursor, changing the speed and forgetting a drawing don't stop the play.
- During play, "Let the spares go" can be pressed whenever more atoms are trapped than the largest frame needs. It says that it's waiting, and stopping first cancels it.
- The sample plays after one catch.

### The tour

"Run by itself" switches the tour on and off. With or without it, "Start over" goes back to Cool with a fresh hot swarm.

Proved:

- The tour keeps the same number of atoms, even when it swaps the swarm for a fresh one.

Only tested:

- It starts from the top each time, and finishes its picture from whatever you've left. It takes a fresh swarm if you've left this one too hot to cool in time.
- You end it by changing a laser, the stage, the picture or the speed, or by using any of the film's controls. A press, a pinch, an arrow key or Space on the picture ends it too, even during Catch.

### The advice

Only tested:

- In Cool and in Catch, it warns first of unlit lasers, then of blue light or resonance, then of twist, and then of lopsided lasers. In Catch, the first warning points to "Light every laser", and "Go on to step 3." comes before the last.
- The lasers are lopsided if six equal pushes, each from a laser toward the middle, add up to more than one and a half pushes. Other placings can still catch slowly, and the advice doesn't point to those.

### Keys and fingers

Proved:

- Nothing is drawn during a pinch in Arrange. Taking a stroke back leaves the drawings just as they were, with the same one open.

Only tested:

- A pinch lasts from when a second finger is on the picture until every finger is lifted, and doesn't zoom.
- If its first finger had changed just one trap, that's taken back, in the picture and in the saved drawings, unless a key or a button has changed the picture since. A play that the finger stopped stays stopped. A longer stroke is kept as far as it got.
- A touch that's interrupted does nothing more.
- Keys can do all that the pointer can. With the focus on the picture, the arrows aim the beams in Cool and move over the grid in Arrange, and Space marks a trap. The panel has a switch and a slider for each laser.

### The layout

Only tested:

- Where the panel stands beside the picture, "Run by itself" and "Start over" are always in view, and never hide a control that has the focus.
- At 1200 by 720, with a mouse or a touch screen, the four slide buttons, the film's strip, "Play" and the speed can be seen without scrolling, and so can the ringed atom's two lines in Cool. On a touch screen, the buttons keep their size for a finger.
- The strip wraps into rows, so the current frame is never scrolled out of it.
- On a phone, every frame and button can be reached, and Cool's question fits.

## What's simplified

SPEC.md has only the atoms that fly toward a beam absorb it, but here the rule is that it's true of most flashes, and not all. Absorption falls off smoothly as light goes out of tune, so some flashes go to an atom that isn't flying toward the beam, and speed it up. In a hot swarm that's 10 to 15% of the flashes at a tuning of 36 to the red, 20 to 30% at 12, and nearly half close to resonance. In a cold cloud it's about 40% at 12.

A magnetic field, centered where the beams are aimed, gathers the slow atoms. Momentum is kept in whole numbers, and light travels only in directions for which one unit comes out exact. Temperatures are those of sodium with the same momenta, but sizes, times and colors are chosen for the eye. A trap simply stops the atom that it catches, and gives it a random push when it lets go.

## The code

It's in site/src. The atoms move on the CPU, where their rules can be proved, and the GPU draws them.

- rules/ has atoms, beams, traps, plans, slides and glides, with their claims.
- lab/ runs the experiment. Start at world.stet, whose claims tie the rules together, and whose parts are in world/. world/her_atoms.stet says which atoms are the visitor's. Each spec/ folder has promises, such as the tweezers', and each proofs/ folder has lemmas.
- session.stet holds the page's world, and its parts in session/ pass on the visitor's input. drawings.stet holds the saved drawings, and knows which is open.
- draw/ has the shaders. Start at scene.stet.
- panel/ has the words and controls, which reach the world through the session.
- The tests that open the page are at the top, in a file for each subject. Their helpers are in visiting.tests and looking.tests, and those for patterns and loaded traps are in lab/loading.tests.

The panel uses Stet's look, its tabs, its icons and its dialog. The question is an AlertDialog and not `confirm`, whose words couldn't follow the count. It leaves out extra/sortable for the strip, since only the film's buttons may change its frames; extra/zoomable, since a drag on the picture already aims or draws; extra/panes, since the panel has nothing to gain from resizing; and toasts and tooltips, since advice should stay in view, on a phone too. It leaves out shortcuts, since the only keys are the arrows and Space, which work on the picture while it has the focus.
