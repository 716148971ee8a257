# Missing Twists in the Braid

Makes picture puzzles for introducing permutations. Kite lines swap places with their neighbors on
the way down the page, and clouds hide some of the levels. Given how many swaps are hidden, the
solver draws them in so that every line reaches its owner. There's exactly one way.

    stet build -o tmp/braid
    tmp/braid --out tmp/sheets
    tmp/braid --lines 7 --levels 9 --clouds 3 --seed 42 --out tmp/sheets

Each run saves two SVG pages, such as `braid-7-9-3-42-puzzle.svg` and `braid-7-9-3-42-key.svg`. The
key shows each line in its kite's color, rings the hidden swaps, and spells out the row after each
level. Both fit A4 or Letter paper.

| Option | | Default |
|-|-|-|
| `--lines N` | kites, from 3 to 8 | 5 |
| `--levels N` | levels, from 2 to 16 | 6 |
| `--clouds N` | levels to hide, from 1 up to all of them | 2 |
| `--seed N` | repeats a puzzle | random |
| `-o`, `--out FOLDER` | where to save | the current folder |

The code at the foot of each page is its lines, levels, clouds and seed, so it can be made again.
One cloud is a warm-up, and three or more take real thought. A level stays visible if hiding it would
allow a second answer, so a puzzle may get fewer clouds than you asked for, and the command then says
so. Expect two at most with three lines, and about five with more.

## What's proved
For every puzzle that the command makes, before it's drawn:
- The key has the stated number of hidden swaps, agrees with the visible levels, and gives the final
  order.
- No other placement of that many swaps does, even one that leaves a cloud empty. This rests on a
  proof that the search from both ends misses no second answer.
- A swap exchanges two neighbors, and a line is in at most one swap per level.

## What's only tested
- That a level is never refused a cloud needlessly. The search is compared with a slow solver.
- That the pictures show the puzzle and its key. The tests read them back, and a script solves the
  built program's sheets from the SVG alone, up to the largest size.
- That the puzzle sheet gives nothing away. The code that draws it is also never given the key.
- That braids are well tangled and get their clouds, and the command's options, files and messages.
