# Bat in a Black Cave

A real-time game for the terminal. The cave is black, and you see it only by the rings of your own
calls. Eat moths to keep flying, keep off the rock, and find the green exit to the next, tighter
cave.

    stet build
    tmp/main             # new caves each time
    tmp/main --seed 11   # the same caves each time, on a terminal of the same size

| Key | What it does |
|-|-|
| Arrows, or W A S D | Fly that way until you steer again. Steer backward to hover. |
| Space | Cry. It shows a whole chamber, and scatters the moths that it reaches. |
| C or K | Click. It shows what's near, and only frightens a moth that you're almost on. |
| Enter | Begin, go on to the next cave, or start over. |
| P | Pause. |
| Q or Esc | Quit. In mid-flight, the first press only pauses. |

Energy is shown in seconds of flight. A moth gives 9, a cry costs 1, a crash costs 4, and clicks are
free. The arrow on the status line points straight at the exit, whatever rock is in between. A
glimmer shows where a moth was when your ring passed, which after a cry isn't where it is.

It needs a Unicode terminal, and looks best in full color at 80 by 24 or more.

## What's proved
These are about the game's state, for every tick of a flight that doesn't panic:
- Sound stops at rock. A ring reaches a cell of air only if the straight line from the call doesn't
  so much as graze rock, and strikes rock only beside air that has such a line.
- A resting moth stays put until a ring reaches it loudly enough, or it's eaten from close by with
  no rock in between.
- A frightened moth doesn't settle less than 4 cells from where a ring last frightened it, unless no
  route with room to fly leads it that far.
- Echoes are truthful. Each cell that a ring is touching shows what's in it at that tick. Every
  other echo is an earlier one, in the same place and a tick nearer to its end.
- Neither the bat nor a moth is ever in the rock.

## What's checked as it runs
Each cave is dug along with a route to its exit. Before the cave is played, a check confirms that
the route never brushes rock, and passes enough moths for a silent bat that flies it at half speed.
The moths that you scatter, and the energy that you spend on cries and crashes, are your own affair.

## What's only tested
That the digging always passes that check, that the real bat survives the route, and that all moths
start within reach. That caves get tighter on average. How fast rings spread, that a frightened moth
does settle within three seconds, and that its glimmer doesn't go early. The bat's steering and
hunger. The keys, and all of the drawing, including that the screen shows no more than the rings and
echoes.
