# Catching Atoms Midair

Three thousand hot atoms fly about a vacuum chamber. Slow them with light, catch them in a grid of traps, and have them carried into a picture. The experiment runs by itself until you touch it.

1. **Cool.** Slide the tuning of six lasers, over a chart of the atoms' speeds. Red light shrinks the swarm into a bright cloud, and blue light blows it apart. Drag in the chamber to aim the beams, twist them to make a whirlpool, slide a laser along its rail, or tap it to switch it off. One atom wears a ring, and each barb on its trail is a flash that it absorbed.
2. **Catch.** Slow atoms fall into 441 traps. When a second one arrives, both fly out, so about half of the traps stay empty.
3. **Arrange.** Draw on the grid, or pick a picture, and five tweezers of light fill it from the spare atoms. If there aren't enough, go back and catch more. What you've arranged is shielded meanwhile.

It needs a browser that has WebGPU.

    stet run      # serves it at http://127.0.0.1:8080
    stet prove    # proves the claims
    stet test     # runs the tests, some of which open the page in Chromium

## The rules

These are proved.

- **Each absorbed flash changes an atom's momentum by exactly one unit, along the beam.** When the beams shine on an atom, it gets one flash from one of them, or nothing. The flash that it gives off kicks it back by one unit too. Momentum is kept in whole numbers, and light travels in the 324 directions for which one unit comes out exact.
- **A bounce off a wall never changes an atom's speed.**
- **A trap keeps at most one atom, and no atom is lost or made.** An atom that falls into a full trap empties it, and the flying and trapped atoms always add up to the same total.
- **A planned move never passes through an occupied trap.** It starts at an atom, and goes from neighbor to neighbor through traps that are empty once the earlier moves have been made.
- **A plan fills the whole picture, or else uses every trapped atom.** Planning always ends, and no part of the picture that was filled ends up empty.
- **A carried atom can only hop into an empty trap next door.**

These are only tested.

- The tweezers make up to five of a plan's moves at once. They never meet, and they finish the picture even if it changes under them. Each hop is also checked as it's made, and a blocked one would be a panic.
- Which atoms absorb a flash, and so that red light cools, blue light heats, and the cloud follows the aim.
- Atoms stay inside the chamber, hot ones aren't caught, and about half of the traps fill.
- The grid's geometry, which says which traps are neighbors, and on which the proofs about moves rely.
- The controls, the tour and the page's figures work, and the beams, atoms, traps and tweezers are drawn where the world has them.

The page has only been seen on a GPU that's drawn in software, so its frame rate on a real one hasn't been measured.

## What's simplified

SPEC.md has only the atoms that fly toward a beam absorb it, but here that's true of most flashes, and not all. Absorption falls off smoothly as light goes out of tune, so some flashes go to an atom that isn't flying toward the beam, and speed it up. In a hot swarm that's 10 to 15% of the flashes at a tuning of 36 to the red, 20 to 30% at 12, and nearly half close to resonance. In a cold cloud it's about 40% at 12.

A magnetic field, centered where the beams are aimed, gathers the slow atoms. Temperatures are those of sodium with the same momenta, but sizes, times and colors are chosen for the eye. A trap simply stops the atom that it catches, and gives it a random push when it lets go.

## The code

It's in site/src. The atoms move on the CPU, where their rules can be proved, and the GPU draws them.

- rules/ has atoms, traps and plans, with their claims.
- lab/ runs the experiment. Start at world.stet.
- draw/ has the shaders. Start at scene.stet.
- panel/ has the words and controls, which reach the world through session.stet.

The panel uses Stet's look and its tabs. It leaves out extra/zoomable, since a drag on the picture already aims or draws; extra/panes, since the panel has nothing to gain from resizing; and toasts and tooltips, since advice should stay in view, on a phone too. There are too few commands to need shortcuts, and nothing needs a dialog.
