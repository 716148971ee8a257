# Missing Twists in the Braid

Makes picture puzzles for introducing permutations. Kite lines swap places with their neighbors on
the way down the page, and clouds hide some of the levels. Given how many swaps are hidden, the
solver draws them in so that every line reaches its owner. There's exactly one way.

    stet build -o tmp/braid
    tmp/braid --out tmp/sheets
    tmp/braid --lines 7 --levels 9 --clouds 3 --seed 42 --out tmp/sheets

A puzzle is two SVG pages, such as `braid-7-9-3-42-puzzle.svg` and `braid-7-9-3-42-key.svg`. The
key shows each line in its kite's color, rings the hidden swaps, and spells out the row after each
level. Both fit A4 or Letter paper with margins of 10 mm, where the heading and the code are at least
8 point. Wider margins may shrink them.

| Option | | Default |
|-|-|-|
| `--lines N` | kites, from 3 to 8 | 5 |
| `--levels N` | levels, from 2 to 16 | 6 |
| `--clouds N` | levels to hide, from 1 up to all of them | 2 |
| `--hide 2,4` | which levels to hide, in place of `--clouds` | chosen for you |
| `--seed N` | repeats a puzzle or a set | random |
| `--pupils N` | makes a set of 1 to 40 sheets | a single puzzle |
| `--swaps N` | swaps that each sheet of a set hides, from clouds to clouds × (lines ÷ 2, rounded down) | the total that fills a set first |
| `-o`, `--out FOLDER` | where to save | the current folder |

An option that's given twice is refused, even with the same value, or as both `-o` and `--out`.

The code at the foot of each page is its lines, levels, clouds and seed, so it can be made again.
**That remakes the key too,** so a pupil who has the command can get the answer from their own sheet.

One cloud is a warm-up, and three or more take real thought. A level stays visible if hiding it would
allow a second answer, so a puzzle may get fewer clouds than you asked for, and the command then says
so. Expect two at most with three lines, and about five with more. Four lines can take more still, but
from about five clouds up, nearly all of them hide the same pair of swaps.

## Choosing where the clouds go

    $ tmp/braid --hide 4,2 --seed 7 --out tmp/sheets
    Puzzle 5-6-h2.4-7 hides 3 swaps behind 2 clouds.
    tmp/sheets/braid-5-6-h2.4-7-puzzle.svg
    tmp/sheets/braid-5-6-h2.4-7-key.svg

Levels are numbered from 1 at the top, as on the sheet. List each once, in any order, with no spaces.
`--hide 1,6` teaches working from both ends, and `--hide 3,4` asks for two clouds that touch.

**To remake a sheet,** give `--hide` the levels after the `h` in its code, with commas for the dots.
This makes `7-12-h9.10.12-1`:

    tmp/braid --lines 7 --levels 12 --hide 9,10,12 --seed 1

**Even a listed level stays visible if hiding it would allow a second answer.** The levels are tried
from the top, and the command names any that stayed visible. The code still lists them all. Try another
seed, or add `--pupils 1` to search for a sheet that has them all. At the default size, both clouds fit
on about 7 seeds in 10 with `--hide 1,6`, and about 4 in 10 with `--hide 3,4`.

With `--pupils`, every sheet has all the listed levels hidden. Puzzles that are short of clouds are
skipped, however many there are.

The braid is the one that `--clouds 1` makes, so sheets that differ only in `--hide` always share it.

## A set for a whole class

    $ tmp/braid --pupils 3 --seed 3 --out tmp/sheets
    Set 5-6-2-3-3-3 has 3 sheets, each hiding 3 swaps behind 2 clouds.
    1. 5-6-2-5 level 1: AB DE; level 6: BD
    2. 5-6-2-6 level 3: ED; level 5: CB DE
    3. 5-6-2-9 level 2: AD CE; level 5: DC
    tmp/sheets/braid-set-5-6-2-3-3-3-puzzles.html
    tmp/sheets/braid-set-5-6-2-3-3-3-keys.html

Every pupil gets a different braid, with the same number of clouds and of hidden swaps.

**To print,** open each file in a browser and print it upright on A4 or Letter, the puzzles on one side
of the paper. Each sheet has its own page, with its number and a line for a name. Hand them out in
order, since two in a row never need the same drawing, but two that are further apart may.

**To mark,** use the list at the front of the keys, which has the rows above. A row gives a sheet's
number, its code and its clouds from the top. `level 2: AD CE` means that on level 2, line A crosses
line D on its right, and further right, C crosses E.

**To remake a lost sheet,** print its page again, or take its code from the list. This makes sheet 3 and
its key as SVG, without the number and the line for a name:

    tmp/braid --lines 5 --levels 6 --clouds 2 --seed 9

The set's name is its lines, levels, clouds, seed, swaps and pupils, and those remake all of it.

A set is chosen from the puzzles of `--seed` and the seeds after it. The command gives up after 2000
seeds, or after the largest seed. Without `--hide`, it also gives up at the twentieth puzzle that's short
of clouds. It then saves nothing, and suggests what to change. **That advice is no promise of a set,**
since the command hasn't tried it. Most sets take under a second. With seven or eight lines and five or
more clouds, one can take a minute or more.

## When puzzles repeat
**Only the sheets within one set are sure to have different braids.** Any other two may be the same
puzzle, however far apart their seeds are. With `--pupils 30`, sheet 28 of `--seed 0` is sheet 25 of
`--seed 52000`.

**Sets from nearby seeds share most of their sheets.** With `--pupils 30`, seeds 1 and 2 share 29 of 30.

**Sheets with one seed can show each other's answers,** whether they differ in `--clouds`, `--hide` or
`--levels`. For example, `--seed 4 --levels 8` shows the whole answer of `--seed 4`.

So give each lesson its own seed, far from the others, or leave the seed out. That makes repeats rarer,
but doesn't rule them out.

## What's proved
For every puzzle that the command makes, before it's drawn:
- The key has the stated number of hidden swaps, agrees with the visible levels, and brings every line
  to its owner.
- No other placement of that many swaps does, even one that leaves a cloud empty.
- A swap exchanges two neighboring lines, and a line is in at most one swap per level.
- Every level has a swap, every line is in one, and at most one line ends below its own kite.
- The puzzle has the lines and levels that were asked for, at least one cloud, and no more clouds than
  were asked for.
- It has fewer clouds only if adding one would allow a second answer. With `--hide`, that means adding
  one on a listed level.
- Without `--hide`, clouds touch only if every level that could still be hidden is beside a cloud too.
- With `--hide`, no cloud is on a level that wasn't listed, the braid is the one that `--clouds 1`
  makes, and the order of the listed numbers makes no difference.

The clouds needn't be on the best levels. Another choice might fit more of them, or keep them apart.
With `--seed 1`, for example, `--hide 2,4,6` gets one cloud, though `--hide 4,6` gets two.

For every set that it makes:
- It has exactly the sheets, lines, levels and clouds that were asked for. With `--hide`, every sheet
  hides all the listed levels.
- Every sheet hides the same number of swaps, which is `--swaps` if that was given.
- No two sheets share a braid.
- No two in a row are solved by the same drawing, though their answers may have the same letters.
- Each sheet is the single puzzle that its lines, levels, clouds and seed make, so the rules for a puzzle
  hold for it too.

With `--hide`, the search for a set gives up only once it has made the puzzles of 2000 seeds, or of all
up to the largest. That it keeps every one that fits is only tested.

The proofs cover choosing the puzzles and their keys. The steps before that are only tested: reading the
options, and counting the clouds that they ask for. So are the steps after it: drawing the sheets,
writing their codes and the marking list, and saving. It isn't proved that a set is found, or that the
command always finishes without crashing.

## What's only tested
- That the pictures show the puzzle and its key. The tests read them back, and a script solves the
  built program's sheets from the SVG alone, up to the largest size.
- On sheets of every size: that each line has two loose ends in every cloud, the key's clouds are
  where the puzzle's are, the line that moves right passes over the other, and the code is at the foot.
- That a picture viewer shows which line passes over, and keeps the key's yellow inside its rings. A
  script paints every size with librsvg, and is skipped where there's no librsvg.
- That the whole drawing lies inside a page that fits A4 and Letter with margins of 10 mm, and that
  nothing overlaps the heading or the code. A script measures every size in Chromium, with that machine's
  fonts, and is skipped where there's no Chromium.
- That the heading and the code are at least 8 point. That's worked out from the SVG for every size, and
  read back from Chromium's print of three sets and of the sheets with the longest code.
- That the puzzle sheet gives nothing away. The code that draws it is also never given the key.
- Which puzzles join a set, which total is chosen, and when the search gives up. It's compared with a
  slow chooser, and tried on both sides of each limit.
- That a set's pages hold the very pictures that their codes make alone, and that nothing else in the
  puzzles' file depends on the answers.
- That each row of the marking list gives its sheet's answer. A script solves whole sets from the SVG.
- That a set prints one sheet to a page on A4 and Letter, with nothing cut off, and its list in at least
  10 point. A script prints four sets in Chromium, and is skipped where there's none. No other
  browser is tried.
- That a printed code remakes its sheet, and a name its set, in later versions too.
  src/printed_codes.txt pins 50 codes' braids, and a test pins the seeds of seven sets.
- That listed levels are tried from the top, which decides the ones that stay visible. It's compared
  with the slow solver.
- That a tangled braid is found for every size, that up to 300 are tried, and that the best is kept.
- That no kill, power cut or failing disk leaves a puzzle without its key, or half a sheet, and that
  two runs can share a folder. These are simulated.
- The command's options, files, messages and exit codes, and saving through a link to a folder.
- That the proofs mean by a swap and an answer what the spec does (`has_swap` and `solves`). The
  search is compared with a slow solver that was written from the spec's words.

## What's checked at run time
- The options' ranges, that there are no more clouds than levels, and that `--swaps` has `--pupils`.
- That no option is given twice.
- That `--hide` lists only levels that the puzzle has, once each, and comes without `--clouds`.
- Any index or sum that the compiler couldn't prove safe. A bug there stops the command.
