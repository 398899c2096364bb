# Notes

## Open questions
- Is rule 1 broken when a ring lights rock that it passes beside, but that's in shadow itself? A ring
  lights any rock that's next to air that it can reach. So about 1 in 20 of the wall cells that a
  first cry shows have no part in a straight line from the bat, such as the side of a pillar. It
  never shows air, a moth or the exit that way. Lighting only the faces in view would be exact, but
  leave more gaps in the walls, so it stays for now.
- Must each cave be tighter than the one before, or only on average, as now? Each is dug at random.
  At 80 by 24, the next cave has at least as much room about 1 time in 25 for caves 3 and 4, 1 in 5
  for caves 5 to 9, and 1 in 3 for caves 10 and 11.
- Should Q ask twice between caves too? It's next to W and A. After an escape, or before the first
  move in a new cave, one stray press quits, and the run is lost. That stays for now.
- Do crumbs count as "me" in rule 6? When the bat eats, four specks fly up to 3 cells diagonally from
  the spot, for under half a second. They're drawn over rock and air alike, so they give nothing
  away, and they stay for now.

## Rules that must always hold
1. **Sound stops at rock.** A ring never shows me, or frightens, anything that rock hides from the
   place where I called.
2. **A moth stays put until a ring reaches it.** And one that my cry does reach flees.
3. **Echoes don't lie.** A glimmer shows what was in that place when the ring passed. It stays
   there, never follows a moth, and soon fades.
4. **Every cave can be finished.** There's a route to the exit that's wide enough to fly, with
   enough moths along it that I won't starve.
5. **Nothing gets into the rock.** I can't fly or eat through a wall, and no moth hides inside one.
6. **I see only by my calls.** Until I escape or starve, the cave is black but for me, my rings and
   their echoes.
7. **A moth that I frighten gets away from the spot, if there's anywhere to go.** It settles at least
   4 cells, in a straight line, from where a ring last frightened it, and nearer only if it can fly
   to no such place. A cell is one column wide and half a row tall.

## Other rules
- A cave is dug to fit the terminal as it is when the cave begins, but is at least 48 columns by 20
  rows. If the terminal is or becomes smaller than the cave, the view scrolls with the bat.
- A cave that can't be finished is never played, and another is dug in its place. If ten in a row
  fail, the bat gets a bare hall of the smallest size.
- There's no last cave. The caves go on until the bat starves, and tighten by less each time, toward
  tunnels that the bat's wings just fit through.
- The bat doesn't get hungry in a new cave until its first move or call. Hovering then tires it as
  much as flying does.
- The bat holds at most 40 seconds of energy. It takes what it has left into the next cave, and
  begins each with at least 25.
- Reaching the exit on the tick when the energy runs out is an escape.
- A crash stops the bat. Bumping the rock again before it has moved costs nothing.
- The bat needs a moment's breath between two calls of one kind. It won't make a cry that would take
  the last of its energy.
- Sound goes only in straight lines. It doesn't bounce or bend around corners.
- A click frightens only a moth that's very near, within 4 cells. It shows one from farther away.
- A frightened moth flies a cell at a time, only where a bat has room, and settles within three
  seconds of its last fright. Moths don't notice a silent bat.
- A moth flies away from the call until it's cornered. If it's then too near the spot, it turns back
  or aside, by the way out that ends farthest from the call. It may pass the bat, and be eaten.
- A flying moth holds still for the moment that any ring takes to pass it and get clear, so it leaves
  one glimmer.
- A moth's echo goes early if the moth is eaten there, or a later ring finds the place empty.
- Each character shows two cells, one above the other. A moth's glimmer takes up both, and with few
  colors, so do the bat, the exit and a ring's dots. The bat's body can cover an echo, but its wings
  and crumbs never do. Two cells that have to share a color get the brighter one.
- After an escape or starvation, the whole cave is shown. Starving starts over from cave 1, with new
  caves, and nothing is saved.
