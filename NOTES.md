# Notes

## Open questions
- **Does a click frighten moths?** The spec says both that calls frighten them and that a click lets
  you sneak up. Here a click shows a moth from farther away than it frightens one, so it only costs
  you the moth if you click when you're almost on it.
- **Is there a last cave?** The spec names none, so the caves go on until the bat starves. They
  tighten by less each time, toward tunnels that the bat's wings just fit through.

## Rules that must always hold
1. **Sound stops at rock.** A ring never shows me, or frightens, anything that rock hides from the
   place where I called.
2. **A moth stays put until a ring reaches it.** And one that my cry does reach flees.
3. **Echoes don't lie.** A glimmer shows what was in that place when the ring passed. It never
   follows a moth, and it soon fades.
4. **Every cave can be finished.** There's a route to the exit that's wide enough to fly, with
   enough moths along it that I won't starve.
5. **Nothing gets into the rock.** I can't fly or eat through a wall, and no moth hides inside one.
6. **I see only by my calls.** Until I escape or starve, the cave is black but for me, my rings and
   their echoes.
