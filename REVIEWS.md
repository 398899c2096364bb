# Reviews

## 2027-01-07, at 65642b4: no bug found

### What I tried
- **The built program, in tmux.** Full color, 16 colors and NO_COLOR. Sizes from 1 by 1 to 300 by 90,
  and resizing during a run. Nearly every byte as a key in mid-run, and Alt-Y, a pasted "qy" and a
  terminal's replies at the question: none quit. Ctrl-Z and `fg` cost no energy. 25 seconds of energy
  lasted 25.0 to 25.1 by the clock, even with a key held down. Bad seeds and no terminal are refused.
- **95,400 dug caves,** from 1 to 12 deep, at six sizes. Each had all its owls, and every moth could
  be reached. No top-up was over 10 seconds. The pilot got out of all 6,600 that it flew, arriving
  with no energy and flying at half speed.
- **1,500 noisy flights** of 729,000 ticks in all, among owls, with clicks and cries up to as fast as
  breath allows. Nothing panicked, and no moth was seen to fly for over 2 seconds after a fright.

### For the owner to decide
README.md or NOTES.md names each of these, so they aren't counted as bugs.
1. **There's still a small free refill,** though the ticket says that there's none. With `--seed 3` at
   80 by 24, leave cave 1 with anything from 0 to 7 seconds, and cave 2 opens with just over 7, shown
   as "8s". So a bat that's that hungry still loses nothing by a late crash, and gains nothing by
   hurrying. This is the open question in NOTES.md.
2. **That refill only covers a silent bat that already knows the way,** while the game says to press
   Space. I left cave 1 with 1 second in seeds 0 to 99, cried once at the start of cave 2, and flew its
   planned route without chasing the moths that fled. The bat starved in 98 caves at half speed, and
   in 43 at full speed. In silence at half speed it escaped from all 100, as it did with 25 seconds, a
   cry and full speed. With `--seed 11`, cave 2 opens with 1.6 seconds, and one cry takes 1 of them.
3. **After starting over, a seed's caves depend on how you played,** though rule 12 says "however I
   play". With `--seed 3` at 80 by 24, cave 1's exit is at cell (76, 37). Starve there and press Enter,
   and the new cave 1 has other rock, and its exit at (75, 32). Starve in cave 2 instead, and it's a
   third cave, with its exit at (76, 33). To try a seed's caves again, you have to quit.

### Also noticed
The smallest caves can have no moth at all: with `--seed 1348` at 48 by 21, cave 12 has none. It's
short, and can be finished, but it's about 1 in 36,000 there, and the generated test "a level of any
size has a far exit, and moths that can all be reached" would fail if it drew such a cave.

## 2027-01-07, at e260656: no bug found
This looked where the review above didn't. Its three matters for the owner still stand.

### What I tried
- **Whole runs of the built program.** A bot that read the screen and pressed keys flew caves 1 to 8
  three times: in silence, clicking, and crying. The energy shown and the count of moths carried over
  at each exit, each cave opened black but for the bat, and memory stayed at 3 MB.
- **The screen against my own lines of sight.** In 30 seeds, a first cry lit just the walls and moths
  that it should. They stayed in place when I paused and enlarged the terminal by odd and even amounts.
- **Odd terminals.** The codes sent for 256 colors, TERM unset or `dumb`, a size of 0 by 0, Esc in
  mid-flight, arrow keys that arrive in two pieces, a hangup, SIGSTOP, and Ctrl-Z with no shell to go
  back to. With both calls held down, the clock kept time at up to 640 by 180.
- **80,000 caves, down to cave 40,** at eight sizes, with very wide and very tall ones. None was the
  bare hall. Each had all its owls and its guard, every moth could be reached, and no top-up was over
  9 seconds.
- **1,500 flights that chased a moth or an owl,** clicking as fast as breath allows, to pin it with
  rings. No moth fled for over 2.1 seconds after a fright, and no flying owl was held for over 5 ticks.

### For the owner to decide
1. **The bat flies on while the screen is stuck,** as it can be over ssh. With `--seed 3`, I cried and
   then took none of the program's output for 8 seconds. Energy fell from 24 seconds to 16, unseen. A
   link that's only slow slows the game instead: with both calls held down at 80 by 24, it sends about
   280 KB a second in full color, and at 1 Mbit/s it ran at under half speed.
2. **Caves stop getting tighter at about cave 16.** At 80 by 24, over 500 seeds, the cells with room
   to fly average 1,556 in cave 1, 863 in cave 8, 709 in cave 16 and 697 in cave 40. Owls stop being
   added at cave 8. NOTES.md allows both.

### Also noticed
- In 256 colors, a hunting owl's echo turns orange-brown for 0.3 seconds as it fades, and dark gray
  for its last 0.2. The tests of its color only cover full color and 16 colors.
- On a narrow terminal, words are cut off and not wrapped. At 48 columns the title says "scatter the
  mot", and at 40 the last notice is "Too hungry to fly. Press Enter to start".
- The ticket's first case has two spaces in "energy  14s". The status line has always had one there.
