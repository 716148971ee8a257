# Missing Twists in the Braid

Makes picture puzzles for introducing permutations. Kite lines swap places with their neighbors on
the way down the page, and clouds hide some of the levels. Given how many swaps are hidden, the
solver draws them in so that every line reaches its owner. There's exactly one way.

    stet build -o tmp/braid
    tmp/braid --out tmp/sheets
    tmp/braid --lines 7 --levels 9 --clouds 3 --seed 42 --out tmp/sheets

Each run saves two SVG pages, such as `braid-7-9-3-42-puzzle.svg` and `braid-7-9-3-42-key.svg`. The
key shows each line in its kite's color, rings the hidden swaps, and spells out the row after each
level. Both fit A4 or Letter paper.

| Option | | Default |
|-|-|-|
| `--lines N` | kites, from 3 to 8 | 5 |
| `--levels N` | levels, from 2 to 16 | 6 |
| `--clouds N` | levels to hide, from 1 up to all of them | 2 |
| `--seed N` | repeats a puzzle | random |
| `-o`, `--out FOLDER` | where to save | the current folder |

The code at the foot of each page is its lines, levels, clouds and seed, so it can be made again.
One cloud is a warm-up, and three or more take real thought. A level stays visible if hiding it would
allow a second answer, so a puzzle may get fewer clouds than you asked for, and the command then says
so. Expect two at most with three lines, and about five with more. Four lines can take more still, but
from about five clouds up, nearly all of them hide the same pair of swaps.

Give each sheet of a set its own seed, or leave the seed out. Sheets that differ only in `--clouds`
often have the same braid, so the easier one shows what the harder one hides.

## What's proved
For every puzzle that the command makes, before it's drawn:
- The key has the stated number of hidden swaps, agrees with the visible levels, and gives the final
  order.
- No other placement of that many swaps does, even one that leaves a cloud empty.
- A swap exchanges two neighbors among the puzzle's lines, and a line is in at most one swap per level.
- The search from both ends reports a second answer exactly when there is one. So a level that's tried
  is hidden unless that would allow a second answer, and no other level changes.
- The puzzle has the lines and levels that were asked for, at least one cloud, and no more clouds than
  were asked for.
- If it has fewer, hiding any other level as well would allow a second answer. Another braid, or
  another choice of this one's levels, might still take more.
- Clouds touch only if every level that could still be hidden is beside a cloud too. Another choice of
  levels might have kept them apart.
- Every level has a swap, every line is in one, and at most one line ends below its own kite.

The proofs start from the four numbers of the code, and stop at the puzzle and its key in memory. They
don't cover reading the options, drawing or saving. Nor do they say that a run ends, or never panics.

## What's only tested
- That the pictures show the puzzle and its key. The tests read them back, and a script solves the
  built program's sheets from the SVG alone, up to the largest size.
- On sheets of every size: that each line has two loose ends in every cloud, the key's clouds are
  where the puzzle's are, the line that moves right passes over the other, and the code is at the foot.
- That a picture viewer shows which line passes over, and keeps the key's yellow inside its rings. A
  script paints every size with librsvg, and is skipped where there's no librsvg.
- That the whole drawing lies inside a page that fits A4 and Letter with margins of 10 mm. A script
  measures every size in Chromium, with that machine's fonts, and is skipped where there's no Chromium.
- That the puzzle sheet gives nothing away. The code that draws it is also never given the key.
- That a printed code goes on making the same puzzle. src/printed_codes.txt pins 44 codes' braids.
- That a tangled braid is found for every size, that up to 300 are tried, and that the best is kept.
- That no kill, power cut or failing disk leaves a puzzle without its key, or half a sheet, and that
  two runs can share a folder. These are simulated.
- The command's options, files, messages and exit codes, and saving through a link to a folder.
- That the proofs mean by a swap and an answer what the spec does (`has_swap` and `solves`). The
  search is compared with a slow solver that was written from the spec's words.

## What's checked at run time
- The options' ranges, and that there are no more clouds than levels.
- Any index or sum that the compiler couldn't prove safe. A bug there stops the command.
