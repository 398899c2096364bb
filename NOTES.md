# Notes

## Rules that must always hold
1. **Sound stops at rock.** A ring may light rock that's right beside air which it reaches, even
   where that rock is in shadow itself. It never shows air, a moth or the exit that rock hides from
   the place where I called, and never frightens a hidden moth.
2. **A moth stays put until a ring reaches it.** And one that my cry does reach flees.
3. **Echoes don't lie.** A glimmer shows what was in that place when the ring passed. It stays
   there, never follows a moth, and soon fades.
4. **Every cave can be finished.** There's a route to the exit that's wide enough to fly, with
   enough moths along it that I won't starve.
5. **Nothing gets into the rock.** I can't fly or eat through a wall, and no moth hides inside one.
6. **I see only by my calls.** Until I escape or starve, the cave is black but for me, my rings and
   their echoes. The crumbs of a moth that I've just eaten count as me.
7. **A moth that I frighten gets away from the spot, if there's anywhere to go.** It settles at least
   4 cells, in a straight line, from where a ring last frightened it, and nearer only if it can fly
   to no such place. A cell is one column wide and half a row tall.
8. **A stray key can't end a run.** While a run is under way, no keys quit the game but Ctrl-C, or Y
   in answer to the question whether to quit. A run is under way from my first move or call in cave
   1 until the bat starves. That includes pauses, the cave that's shown after an escape, and the
   wait at the start of each later cave.
9. **Asking costs me nothing.** While the question shows, nothing moves, fades or gets hungry, and
   when I go on, the cave, the bat, the moths and the echoes are just as I left them.

## Other rules
- While a run is under way, Q or Esc shows "Quit? Press Y to quit, or P to go on." in place of any
  other notice, over the picture as it was. Y then quits with status 0. At other times Y does nothing.
- P or Enter takes that question away and does nothing else: a flight goes on, even one that was
  paused, and a bat that was waiting still waits. Every other key but Ctrl-C does nothing while it
  shows, not even Ctrl-Z.
- A cave is dug to fit the terminal as it is when the cave begins, but is at least 48 columns by 20
  rows. If the terminal is or becomes smaller than the cave, the view scrolls with the bat.
- A cave that can't be finished is never played, and another is dug in its place. If ten in a row
  fail, the bat gets a bare hall of the smallest size.
- There's no last cave. The caves go on until the bat starves, and tighten by less each time, toward
  tunnels that the bat's wings just fit through. They get tighter on average, so one may be roomier
  than the one before.
- The bat doesn't get hungry in a new cave until its first move or call. Hovering then tires it as
  much as flying does.
- The bat holds at most 40 seconds of energy. It takes what it has left into the next cave, and
  begins each with at least 25.
- Reaching the exit on the tick when the energy runs out is an escape.
- A crash stops the bat. Bumping the rock again before it has moved costs nothing.
- The bat needs a moment's breath between two calls of one kind. It won't make a cry that would take
  the last of its energy.
- Sound goes only in straight lines. It doesn't bounce or bend around corners.
- A click frightens only a moth that's very near, within 4 cells. It shows one from farther away.
- A frightened moth flies a cell at a time, only where a bat has room, and settles within three
  seconds of its last fright. Moths don't notice a silent bat.
- A moth flies away from the call until it's cornered. If it's then too near the spot, it turns back
  or aside, by the way out that ends farthest from the call. It may pass the bat, and be eaten.
- A flying moth holds still for the moment that any ring takes to pass it and get clear, so it leaves
  one glimmer.
- A moth's echo goes early if the moth is eaten there, or a later ring finds the place empty.
- Each character shows two cells, one above the other. A moth's glimmer takes up both, and with few
  colors, so do the bat, the exit and a ring's dots. The bat's body can cover an echo, but its wings
  and crumbs never do. Two cells that have to share a color get the brighter one.
- After an escape or starvation, the whole cave is shown. Starving starts over from cave 1, with new
  caves, and nothing is saved.
