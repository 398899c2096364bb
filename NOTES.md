# Notes

## Rules that must always hold
1. **Sound stops at rock.** A ring may light rock that's right beside air which it reaches, even
   where that rock is in shadow itself. It never shows air, a moth, an owl or the exit that rock
   hides from the place where I called, and never frightens a hidden moth, or wakes or dazes a
   hidden owl.
2. **A moth stays put until a ring reaches it, and one that I frighten gets away.** Any that my cry
   reaches flees. It settles at least 4 cells, in a straight line, from where a ring last frightened
   it, and nearer only if it can fly to no such place.
3. **Echoes don't lie.** A glimmer shows what was in that place when the ring passed. It stays
   there, never follows a moth or an owl, and soon fades. A hunting owl's never looks like a harmless
   one's, on any terminal.
4. **Every cave can be finished.** There's a route to the exit that's wide enough to fly, with
   enough moths along it that I won't starve.
5. **Nothing gets into the rock.** I can't fly or eat through a wall, no moth or owl gets inside
   one, and no owl strikes through one.
6. **I see only by my calls.** Until the flight is over, the cave is black but for me, my rings and
   their echoes. The crumbs of a moth that I've just eaten count as me.
7. **A stray key can't end a run, and asking costs me nothing.** During a run, no keys quit the game
   but Ctrl-C, or Y in answer to the question whether to quit. While that shows, nothing moves, fades
   or gets hungry, and when I go on, everything is just as I left it.
8. **An owl knows only what it has heard.** It moves only toward the place of a click whose ring
   reached it, so it never harms a bat that hasn't clicked in that cave.
9. **Going on to the next cave never costs me energy,** however long I wait first.
10. **A seed gives the same rock, exits, moths and owls in every run, however I play,** on a terminal
    that stays the same size. They're the ones that its first run has always had.
11. **A flight never runs on for more than a second after I press P, Q or Esc,** even if the screen
    is stuck. README.md gives the one kind of stall that the game can't notice.
12. **From 40 columns up, no notice loses a word,** if the screen has 3 rows or more.

## Other rules
### Keys
- The question is "Quit? Press Y to quit, or P to go on.", in place of any other notice, over the
  picture as it was. Y then quits with status 0, and at other times does nothing. P or Enter only
  takes it away: a flight goes on, even one that was paused, and a bat that was waiting still waits.
  Every other key but Ctrl-C does nothing while it shows, not even Ctrl-Z.
- A cave begins at the first move or call. Until then the bat doesn't get hungry, and P does nothing.
- Starting over begins at cave 1, and nothing is saved.
- A bad `--seed` is refused with status 2, before the game takes over the screen.

### Caves
- A cave is dug to fit the terminal as it is when the cave begins, but is at least 48 columns by 20
  rows. If the terminal is or becomes smaller than the cave, the view scrolls with the bat.
- If ten caves in a row fail the check, the bat gets a bare hall of the smallest size.
- Caves tighten by less each time, toward tunnels that the bat's wings just fit through, where they
  may stop. One may be roomier than the one before, and one that's short enough to need no moth may
  have none.

### The bat
- Hovering tires it as much as flying does.
- A crash stops it. Bumping the rock again before it has moved costs nothing.
- It needs a moment's breath between two calls of one kind. It won't make a cry that would take the
  last of its energy.
- On one tick, a moth feeds the bat before an owl strikes it or it escapes. A cry beats a click or a
  strike, and reaching the exit beats a strike or starving.

### Moths and owls
- A click frightens a moth within 4 cells. Moths don't notice a silent bat.
- A frightened moth flies a cell at a time, only where a bat has room, and away from the call until
  it's cornered. If it's then too near the spot, it turns back or aside, by the way out that ends
  farthest from the call. It may pass the bat, and be eaten.
- A flying moth or owl holds still for the moment that any ring takes to pass it and get clear.
- Each owl begins asleep in a cell of its own, where a bat has room to fly. The guard is within 6
  cells of a shortest way out that has room for the bat's wings, with no rock between. There are fewer
  owls than the cave is due only if there's no room.
- A later click that reaches a hunting owl turns it to the newer place, and neither restarts nor
  shortens its wait.
- A daze counts from when a cry's ring last reached the owl. A dazed owl ignores clicks, and then
  sleeps.
- Each owl strikes for itself. The bat flashes red and keeps flying. Owls don't block sound, and ignore
  moths and each other.

### The screen
- An owl's echo lasts as long as a moth's, but is red or gray from the start, with no white flash.
  In 256 colors or 16, a hunting owl's fades only as far as the darkest red, and then goes.
- Each character shows two cells, one above the other. The glimmer of a moth or an owl takes up both,
  and with few colors, so do the bat, the exit and a ring's dots. An owl's covers a moth's, and a
  hunting owl's covers any other. The bat's body can cover an echo, but its wings and crumbs never
  do. Otherwise, two cells that have to share a color get the brighter one.
- After a flight, the whole cave is shown, with its owls on top of anything else.
- From 40 columns up, the status line keeps the energy in seconds, the cave, the exit arrow and any
  "Owl!". To make room, the gauge shrinks, and then the count of moths goes. The key hints at its end
  may be cut off.
- A notice keeps to the top or bottom edge, whichever is farther from the bat. Long lines are broken
  between words. The title drops its bat if there's no room, and on a screen that's still too short,
  it loses its top and keeps its prompt.
- A starving bat's notice is "Cave 2. You're starving. Press C to click, as a cry scatters the
  moths.", with the cave's own number. It takes the place of the usual advice, even that about owls.
