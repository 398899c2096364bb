# Bat in a Black Cave

This is a real-time game for the terminal. You fly a bat through a black cave, which you see only by
the rings of your own calls. You eat moths to keep flying, keep off the rock, and look for the green
exit to the next, tighter cave. There's no last cave, so you go on until the bat starves or an owl
gets it.

## Building it, and a first flight
The game is written in Stet. Run these commands in this folder, on a terminal of 80 columns by 24
rows:

    stet build
    tmp/main --seed 3

1. The title appears. Press Enter. The screen is now black but for the bat, near the bottom left, the
   status line, and the words "Cave 1. Press Space to cry out, and an arrow to fly."
2. Press Space. A ring spreads from the bat and lights what it touches. A second and a half later,
   you see the screen below. The bat, beating its wings, is the three blocks in the middle of the
   lower chamber. Each `ж` is where the ring found a moth.
3. Press an arrow to fly, or press Q and then Y to quit.

```
                  ▄▄▄▄▄▀▀




               ▄
               ▀ ж   ▀
                     ▀
                    ▀▄
                     ▀▄
                      ▀
         ▄▄▄▄▀        ▀
       ▄▀             ▀▄
 ▄▀▀▀▀▀                 ▀▀▄
▀                         ▀                     ▀
▀                         ▀▀▀▀         ▄▄
 ▀          ▄▄▄                        ▀▀
  ▀▄
    ▀▄
     ▀               ▀▄▄▄▀▀▀
     ▀               ▄▀             ▄       ж  ▄▄
      ▀▄▄▄▄▄▄▄▄▄▄▄▄▄▀                  ▀▀  ▄▄▄▄▀
 energy 23s ━━━━━━━─────  cave 1  ж 0  exit →  Space cry  C click  P pause
```

With `--seed`, every run has the same caves, on a terminal of the same size. Without it, every run
has new ones.

## How to play
| Key | What it does |
|-|-|
| Arrows, or W A S D | The bat flies that way until you steer again. Steer backward to hover. |
| Space | The bat cries. That shows a whole chamber, scatters the moths that it reaches, and dazes the owls. |
| C or K | The bat clicks. That shows what's near, and only frightens a moth that you're almost on, but it draws owls. |
| Enter | It begins the game, goes on to the next cave, or starts over. |
| P | It pauses a flight, until you press P or Enter. |
| Q or Esc | It quits. During a run, it stops time and asks first: Y quits, and P or Enter goes on. |
| Ctrl-Z | It suspends the game, and time stands still until you type `fg`. |
| Ctrl-C | It quits at once, anywhere. |

A run lasts from your first move or call in cave 1 until the bat starves or an owl gets it, pauses
and the waits between caves included. At any other time, one Q or Esc quits.

### Finding your way
Sound goes in straight lines and stops at rock, so a moth behind a pillar neither shows nor stirs.
What a ring touches leaves an echo, which glimmers and soon fades. An echo shows where a moth was when
your ring passed, which after a cry isn't where it is. The arrow on the status line points straight at
the exit, whatever rock is in between.

### Energy
Energy is shown in seconds of flight, and its gauge turns from yellow to red at 8. A moth gives 9, a
cry costs 1, a crash costs 4, and clicks are free. You begin cave 1 with 25 seconds, and can hold 40.

You begin each later cave with exactly what you had at the last exit. The one exception keeps every
cave possible. Each cave has a planned route to its exit. If you'd starve on that, flying silently at
half speed, you're topped up with just enough not to, which is usually 6 or 7 seconds. That leaves
nothing for a cry, so a cave that opens with 8 seconds or less tells you to click.

### Owls
Cave 2 has an owl, and every second cave adds another, up to four. A ring shows one as `Ö`, which is
red if it's hunting, and otherwise gray. With no color, a hunting one is in reverse video. While any
is hunting, the status line says "Owl!".
- **A click** that reaches a sleeping owl sets it hunting. It waits 0.8 seconds, flies straight to
  where you clicked at twice your speed, and falls asleep there. So click, and then move.
- **A strike** costs 8 seconds of energy, and ends the run if that leaves none. It comes when a
  hunting owl's wait is over, and it's within 3 cells of you with no rock between. A cell is one
  column wide and half a row tall.
- **A cry** that reaches an owl dazes it for 4 seconds, and it forgets its hunt. So does its own
  strike. An owl that's asleep or dazed is harmless, even if you fly through it.

## Limits
- The game needs a Unicode terminal, and looks best in full color at 80 by 24 or more. From 40 columns
  up, a notice or a line of the title that's too long goes on in the next row. At 40, a notice needs
  a screen of 3 rows, and the whole title one of 21.
- While the terminal takes no output, time stands still, and your keys are still obeyed. But the game
  can't notice a stall in which something on the way, such as ssh, goes on taking its output and
  stores it up. The bat then flies on unseen until that's full. P, Q or Esc stops it as soon as the
  key gets through, which on a link that's dead both ways may be too late.
- You aren't shown the planned route, and neither the top-up nor the proof that a cave can be
  finished allows for finding it, or for cries, crashes, scattered moths or woken owls. If you arrive
  very hungry, one cry can be too many.
- A top-up can be a little over 8 seconds. That bat gets the usual advice, though it has nothing to
  spare either.
- A ring lights any rock beside air that it reaches, so it can light a cell of wall that's just inside
  a shadow.

## What's proved
`stet prove` shows that these rules hold for every move, call and tick that doesn't panic. There are
30 ticks to a second.
- **Sound stops at rock.** A call that the bat can make starts one ring, which grows by a cell each
  tick to its full reach. No moth or owl slips through it, and it reaches no air that rock hides.
- **A moth stays put** until a ring reaches it loudly enough. It then takes fright, and settles at
  least 4 cells from its last fright, unless it's shut in. No moth appears, and one goes only by being
  eaten, whenever it's under the bat's wings with no rock between.
- **An owl knows only what it has heard.** Until you click, none moves or harms you. It moves only
  after its wait, and only toward a click that reached it. It strikes and is dazed as described above,
  but spares a bat at the exit. The places chosen for owls are at least 16 cells from the start and 7
  from the exit.
- **Echoes are truthful.** Each shows what was in its cell as a ring passed, though an owl hides a moth
  there. It stays until it fades, another ring passes, or its moth is eaten there. A ring never shows
  one moth or owl as two.
- **Nothing gets into the rock,** or skips a cell.
- **Every cave can be finished** by a bat that follows the planned route in silence, at full speed or
  half, however hungry it arrived.
- **Energy carries over.** A run starts with 25 seconds, and waiting between caves costs none. A later
  cave starts with what you had, or the game's estimate of what its route needs, whichever is more.
- **You see only by your calls.** In flight, the picture has nothing but the bat, its rings, their
  echoes and the crumbs of a meal. This proof stops before the picture is put on the screen, and says
  nothing of colors, or that anything is drawn at all.
- **A stray key can't end a run.** Only a yes to the question quits one, and asking changes nothing in
  the game, except that going on ends a pause. Ctrl-C is outside this proof.

The digging isn't proved. Each cave is checked before it's played, and if it fails, another is dug.
The check is proved to pass just the caves whose route is roomy and has enough moths.

## What's only tested
`stet test --scripts` tests the rest.
- Nothing panics, each key does what the table says, and the ticks keep time with the clock. P, Q or
  Esc stops a flight within a second of reaching the game, however the screen stalls or lags.
- The numbers that the proofs take from the code are right: how far calls carry and frighten, how long
  echoes last, the exit's size, the bat's speed and breath, and what moths, cries and crashes are worth.
- A frightened moth does fly off, and settles within three seconds. An owl does fly, straight and at
  twice your speed. The right number of owls are put in the chosen places, and one guards the way out.
- The first cave to be dug passes the check, its spare moths can be reached, and caves get tighter on
  average. A seed always gives the same caves, and without one they're new.
- The top-up isn't too generous, in a few caves. In cave 2 of 100 seeds, a starving bat that clicks
  once and then flies the planned route gets out.
- The screen shows the right things in the right places, with the right words and count of moths. A
  hunting owl never looks harmless, and from 40 columns up, no notice or line of the title loses a word.
