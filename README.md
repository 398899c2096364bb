# Bat in a Black Cave

A real-time game for the terminal. The cave is black, and you see it only by the rings of your own
calls. Eat moths to keep flying, keep off the rock, and find the green exit to the next, tighter
cave.

    stet build
    tmp/main             # new caves in every run
    tmp/main --seed 11   # the same caves in every run, on a terminal of the same size

| Key | What it does |
|-|-|
| Arrows, or W A S D | Fly that way until you steer again. Steer backward to hover. |
| Space | Cry. It shows a whole chamber, scatters the moths that it reaches, and dazes the owls. |
| C or K | Click. It shows what's near, and only frightens a moth that you're almost on, but it draws owls. |
| Enter | Begin, go on to the next cave, or start over. |
| P | Pause. |
| Q or Esc | Quit. During a run, it stops time and asks first: Y quits, and P or Enter goes on. |
| Ctrl-C | Quit at once, anywhere. |

A run lasts from your first move or call in cave 1 until the bat starves or an owl gets it, pauses
and the waits between caves included. At any other time, one Q or Esc quits.

Energy is shown in seconds of flight. A moth gives 9, a cry costs 1, a crash costs 4, and clicks are
free. The arrow on the status line points straight at the exit, whatever rock is in between. A
glimmer shows where a moth was when your ring passed, which after a cry isn't where it is.

You begin cave 1 with 25 seconds, and can hold 40. **Energy carries over:** you begin each later cave
with exactly what you had at the last exit. The one exception keeps every cave possible. If you'd
starve on the new cave's planned route, flying silently at half speed, you begin with just enough
not to, which is usually 6 or 7 seconds. That leaves nothing for a cry, so a cave that opens with 8
seconds or less tells you to click. A top-up can also be a little over 8 seconds. That bat gets the
usual advice, to cry, though it has nothing to spare either.

## Owls
Cave 2 has an owl, and every second cave adds another, up to four. A ring shows one as `Ö`, which is
red if it's hunting, and otherwise gray. With no color, a hunting one is in reverse video. While any
is hunting, the status line says "Owl!".
- **A click** that reaches a sleeping owl sets it hunting. It waits 0.8 seconds, flies straight to
  where you clicked at twice your speed, and falls asleep there. So click, and then move.
- **A strike** costs 8 seconds of energy, and ends the run if that leaves none. It comes when a
  hunting owl's wait is over, and it's within 3 cells of you with no rock between.
- **A cry** that reaches an owl dazes it for 4 seconds, and it forgets its hunt. So does its own
  strike. An owl that's asleep or dazed is harmless, even if you fly through it.

## The terminal
It needs a Unicode terminal, and looks best in full color at 80 by 24 or more. From 40 columns
up, a notice or a line of the title that's too long goes on in the next row. At 40, a notice needs a
screen of 3 rows, and the whole title one of 21.

While the terminal takes no output, time stands still, and your keys are still obeyed. But the game
can't notice a stall in which something on the way, such as ssh, goes on taking its output and stores
it up. The bat then flies on unseen until that's full. P, Q or Esc stops it as soon as the key gets
through, which on a link that's dead both ways may be too late.

## What's proved
The game moves in ticks, 30 to a second. These rules hold for every move, call and tick that doesn't
panic. It's only tested that none panics, that each key does what the table above says, and that the
ticks keep time with the clock.
- **Rings.** A call that the bat has the breath and energy for starts one ring, where the bat is.
  The ring keeps that origin, grows by a cell each tick, and lasts to its full reach and no farther.
  It's too thick for a moth or an owl to cross between two ticks.
- **Sound stops at rock.** A ring reaches a cell of air only if the straight line from the call
  doesn't so much as graze rock, and strikes rock only beside air that has such a line. So it
  can light a cell of wall that's just inside a shadow.
- **Moths.** A resting moth stays put until a ring reaches it loudly enough, and then takes fright.
  That a cry is always loud enough, and a click only from close by, is only tested. A fleeing moth
  moves at most a cell in a tick, to where a bat has room, and holds still while a ring passes. No
  new moth appears. One is eaten whenever it's under the bat's wings with no rock in between, and
  none vanishes otherwise.
- **A frightened moth gets away.** It doesn't settle less than 4 cells from where a ring last
  frightened it, unless no route with room to fly leads it that far. That it does fly off and settle,
  within three seconds, is only tested.
- **An owl knows only what it has heard.** It begins asleep, and only a click whose ring reaches it
  sets it hunting or turns it. It moves only once its 0.8 seconds of waiting are over, and only
  toward the place of that click. Until you click in a cave, no owl there moves or harms you. That it
  does fly, in a straight line and at twice your speed, is only tested.
- **Cries and strikes.** A cry that reaches an owl dazes it for 4 seconds, whatever clicks come with
  it or after. An owl strikes when, and only when, it's hunting, its wait is over, and you're within
  3 cells with no rock between, and not at the exit. Each strike takes 8 seconds of energy, or all
  that's left, and dazes that owl.
- **Owls begin at a distance.** The places that are chosen for them have room for a bat, and are at
  least 16 cells from the start and 7 from the exit. It's only tested that the owls are then put in
  those places, that there's the right number, and that one guards the way out.
- **Echoes are truthful.** Each cell that a ring is touching shows what's in it at that tick, and
  whether an owl there is hunting. An owl hides a moth in its own cell. Any other cell keeps the echo
  that it had, until that has lasted its lifetime, or it's a moth's and a moth is eaten there. A ring
  finds each moth or owl in one cell at most, so it never shows one as two.
- **Nothing gets into the rock.** The bat, the moths and the owls are always in air, and never skip a
  cell.
- **Every cave can be finished.** Each cave that's played has a planned route to the exit that never
  brushes rock. A bat that follows it in silence escapes, at full speed or half, however hungry it
  arrived. But you aren't shown that route, and the proof doesn't allow for finding it, or for cries,
  crashes, scattered moths or woken owls. If you arrive very hungry, one cry can be too many.
- **Energy carries over.** Going on to the next cave never costs energy, and nor does waiting at the
  exit or at the start. A run always starts with 25 seconds. A later cave starts with exactly what
  you had, or with the game's estimate of what its planned route needs at half speed, whichever is
  more. That the estimate isn't too generous is only tested: in a few caves, a bat that arrives with
  13 seconds gets no top-up.
- **You see only by your calls.** Until the flight is over, the picture lights no cell but those of
  echoes and rings, and those within a cell of the bat or 3 of a moth that it has just eaten. It only
  shows a moth or an owl where there's an echo of one. This proof stops before the picture is put on
  the screen, and says nothing of colors, or that anything is drawn at all.
- **A stray key can't end a run.** A run begins at the first move or call, and lasts until the bat
  starves or an owl gets it. During one, asking to quit brings up the question, and only a yes to
  that quits. At any other time, asking to quit does so at once. Ctrl-C is outside this proof.
- **Asking costs nothing.** The question stays until you answer it. Asking, going on, and any keys
  and ticks in between change nothing in the game, except that going on ends a pause.

## What's checked as it runs
The digging isn't proved. Each cave is dug along with a route, and is checked before it's played. If
it fails, another is dug. The check is proved to pass just the caves whose route is roomy and has
enough moths, so a fault in the digging can't give you one that's impossible.

## What's only tested
- That the first cave to be dug passes the check, that the spare moths off the route can be reached
  too, and that caves get tighter on average.
- The numbers and shapes that the proofs take from the code: how far calls carry, how long echoes
  last, the exit's size, the bat's speed and breath, and how much moths, cries and crashes feed or
  tire it.
- That the screen shows the bat and each ring and echo in its place, and as the right thing. Tests
  look at every character on every tick of flights that scroll, eat and crash, in full color and in
  few colors. They also look for every wall once a flight is over.
- That a seed gives the caves that it did before there were owls, and the same owls however you play,
  whatever energy you leave each cave with. That it gives them again whenever you start over, and that
  with no seed you get new ones.
- That a hunting owl's echo never looks like a harmless one's, in full color, 256, 16 or none, that
  "Owl!" shows while one hunts, and that the status line fits 40 columns.
- That P, Q or Esc stops a flight within a second of reaching the game, however the screen stalls
  or lags.
- That from 40 columns up, no notice or line of the title loses a word.
- That a starving bat is told to click, and that in cave 2 of 100 seeds, one that clicks once and
  then flies the planned route gets out.
- The keys, the words on the screen, pausing, and that the count of moths carries over.
- That the question shows in place of any other notice, over the picture as it was.
