# Notes

## Rules that must always hold
1. **Sound stops at rock.** A ring may light rock that's right beside air which it reaches, even
   where that rock is in shadow itself. It never shows air, a moth, an owl or the exit that rock
   hides from the place where I called, and never frightens a hidden moth, or wakes or dazes a
   hidden owl.
2. **A moth stays put until a ring reaches it.** And one that my cry does reach flees.
3. **Echoes don't lie.** A glimmer shows what was in that place when the ring passed. It stays
   there, never follows a moth or an owl, and soon fades.
4. **Every cave can be finished.** There's a route to the exit that's wide enough to fly, with
   enough moths along it that I won't starve.
5. **Nothing gets into the rock.** I can't fly or eat through a wall, no moth or owl gets inside
   one, and no owl strikes through one.
6. **I see only by my calls.** Until the flight is over, the cave is black but for me, my rings and
   their echoes. The crumbs of a moth that I've just eaten count as me.
7. **A moth that I frighten gets away from the spot, if there's anywhere to go.** It settles at least
   4 cells, in a straight line, from where a ring last frightened it, and nearer only if it can fly
   to no such place. A cell is one column wide and half a row tall.
8. **A stray key can't end a run.** While a run is under way, no keys quit the game but Ctrl-C, or Y
   in answer to the question whether to quit. A run is under way from my first move or call in cave
   1 until the bat starves or an owl gets it. That includes pauses, the cave that's shown after an
   escape, and the wait at the start of each later cave.
9. **Asking costs me nothing.** While the question shows, nothing moves, fades or gets hungry, and
   when I go on, the cave, the bat, the moths, the owls and the echoes are just as I left them.
10. **An owl knows only what it has heard.** It moves only toward the place of a click whose ring
    reached it, so it never harms a bat that hasn't clicked in that cave.
11. **Going on to the next cave never costs me energy,** however long I wait first.
12. **A seed gives the same rock, exits, moths and owls in every run, however I play,** on a terminal
    that stays the same size. They're the ones that its first run has always had.
13. **A flight never runs on for more than a second after I press P, Q or Esc,** even if the screen
    is stuck. README.md gives the one kind of stall that the game can't notice.
14. **From 40 columns up, no notice loses a word,** if the screen has the rows for it above the status
    line. Three rows in all are enough.
15. **A hunting owl's echo never looks like a harmless one's,** on any terminal.

## Other rules
- While a run is under way, Q or Esc shows "Quit? Press Y to quit, or P to go on." in place of any
  other notice, over the picture as it was. Y then quits with status 0. At other times Y does nothing.
- P or Enter takes that question away and does nothing else: a flight goes on, even one that was
  paused, and a bat that was waiting still waits. Every other key but Ctrl-C does nothing while it
  shows, not even Ctrl-Z.
- A cave is dug to fit the terminal as it is when the cave begins, but is at least 48 columns by 20
  rows. If the terminal is or becomes smaller than the cave, the view scrolls with the bat.
- A cave that can't be finished is never played, and another is dug in its place. If ten in a row
  fail, the bat gets a bare hall of the smallest size.
- There's no last cave. The caves go on until the run ends, and tighten by less each time, toward
  tunnels that the bat's wings just fit through, where they may stop. They get tighter on average, so
  one may be roomier than the one before.
- A cave that's short enough to need no moth may have none.
- The bat doesn't get hungry in a new cave until its first move or call. Hovering then tires it as
  much as flying does.
- A bat that would starve on the route, in silence at half speed, gets the least that's enough, with
  no allowance for cries.
- The energy that carries over isn't rounded to seconds, and counts a moth that's eaten on the tick
  of the escape. Starting over begins with 25 seconds again.
- Reaching the exit on the tick when the energy runs out is an escape.
- A crash stops the bat. Bumping the rock again before it has moved costs nothing.
- The bat needs a moment's breath between two calls of one kind. It won't make a cry that would take
  the last of its energy.
- Sound goes only in straight lines. It doesn't bounce or bend around corners.
- A click frightens only a moth that's very near, within 4 cells. It shows one from farther away.
- A frightened moth flies a cell at a time, only where a bat has room, and settles within three
  seconds of its last fright. Moths don't notice a silent bat.
- A moth flies away from the call until it's cornered. If it's then too near the spot, it turns back
  or aside, by the way out that ends farthest from the call. It may pass the bat, and be eaten.
- A flying moth holds still for the moment that any ring takes to pass it and get clear, so it leaves
  one glimmer.
- Each owl begins asleep in a cell of its own, where a bat has room to fly, at least 16 cells from
  the start and 7 from the exit. One is within 6 cells of a shortest way out, with no rock between.
  That's a way with room for the bat's wings, even if squeezing through a gap would be shorter.
  There are fewer owls than the cave is due only if there's no room. A seed's owls don't change its
  caves' rock, exits or moths.
- A later click that reaches a hunting owl turns it to the newer place, and neither restarts nor
  shortens its wait. A flying owl holds still for a passing ring, as a moth does.
- A daze lasts for 4 seconds from when a cry's ring last reached the owl, or from its strike. A dazed
  owl ignores clicks and forgets its hunt, and then sleeps.
- Each owl strikes for itself, once its wait is over, from within 3 cells. The bat flashes red and
  keeps flying. Otherwise an owl is harmless. Owls don't block sound, and ignore moths and each other.
- On one tick, a cry beats a click or a strike, and reaching the exit beats a strike. A moth that's
  eaten on the tick of a strike feeds the bat first.
- An owl's echo lasts as long as a moth's, but is red or gray from the start, with no white flash.
  In 256 colors or 16, a hunting owl's fades only as far as the darkest red, and then goes.
- The echo of a moth or an owl goes early if a later ring finds the place empty, and a moth's goes if
  the moth is eaten there.
- Each character shows two cells, one above the other. The glimmer of a moth or an owl takes up both,
  and with few colors, so do the bat, the exit and a ring's dots. An owl's covers a moth's, and a
  hunting owl's covers any other. The bat's body can cover an echo, but its wings and crumbs never
  do. Otherwise, two cells that have to share a color get the brighter one.
- From 40 columns up, the status line keeps the energy in seconds, the cave, the exit arrow and any
  "Owl!". To make room, the gauge shrinks, and then the count of moths goes. The key hints at its end
  may be cut off.
- After a flight, the whole cave is shown, with its owls on top of anything else. After starving or
  an owl's last strike, the game starts over from cave 1, and nothing is saved.
- A notice keeps to the top or bottom edge, whichever is farther from the bat. One that's too long, or
  a line of the title, is broken between words. The title drops its bat if there's no room, and on a
  screen that's still too short, it loses its top and keeps its prompt.
- A cave that opens with 8 seconds or less says "Cave 2. You're starving. Press C to click, as a cry
  scatters the moths.", with its own number, in place of its usual advice, even that about owls.
