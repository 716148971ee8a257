# Missing Twists in the Braid

This command makes picture puzzles for a teacher who is introducing permutations. To build it and make
a puzzle, run these from the project's folder:

    stet build -o tmp/braid
    tmp/braid --seed 3 --out tmp/sheets

The second command prints:

    Puzzle 5-6-2-3 hides 2 swaps behind 2 clouds.
    tmp/sheets/braid-5-6-2-3-puzzle.svg
    tmp/sheets/braid-5-6-2-3-key.svg

Open the two files in a browser to see or print them. On the puzzle, kite lines swap places with their
neighbors on the way down the page, and clouds hide some of the levels. The pupil is told how many swaps
are hidden, and draws them in so that every line reaches its owner. There's exactly one way. The key
shows each line in its kite's color, rings the hidden swaps, and spells out the row after each level.

Both pages fit A4 or Letter paper with margins of 10 mm, where the heading and the code are at least
8 point. Wider margins may shrink them.

## Options

| Option | Meaning | Default |
|-|-|-|
| `--lines N` | kites, from 3 to 8 | 5 |
| `--levels N` | levels, from 2 to 16 | 6 |
| `--clouds N` | levels to hide, from 1 up to all of them | 2 |
| `--hide 2,4` | which levels to hide, in place of `--clouds` | chosen for you |
| `--seed N` | repeats a puzzle or a set, from 0 to 2^56 | random |
| `--pupils N` | makes a set of 1 to 40 sheets | a single puzzle |
| `--swaps N` | swaps that each sheet of a set hides, from clouds to clouds × (lines ÷ 2, rounded down) | the total that fills a set first |
| `-o`, `--out FOLDER` | where to save | the current folder |

An option that's given twice is refused, even with the same value, or as both `-o` and `--out`.

The code at the foot of each page gives its lines, levels, clouds and seed, as in `5-6-2-3`, so the
puzzle can be made again. **That remakes the key too,** so a pupil who has the command can get the
answer from their own sheet.

One cloud is a warm-up, and three or more take real thought. A level stays visible if hiding it would
allow a second answer, so a puzzle may get fewer clouds than you asked for, and the command then says
so. Expect two at most with three lines, and about five with more. Four lines can take more still, but
from about five clouds up, nearly all of them hide the same pair of swaps, even across a set.

## Choosing where the clouds go

    $ tmp/braid --hide 4,2 --seed 7 --out tmp/sheets
    Puzzle 5-6-h2.4-7 hides 3 swaps behind 2 clouds.
    tmp/sheets/braid-5-6-h2.4-7-puzzle.svg
    tmp/sheets/braid-5-6-h2.4-7-key.svg

Levels are numbered from 1 at the top, as on the sheet. List each once, in any order, with no spaces.
`--hide 1,6` teaches working from both ends, and `--hide 3,4` asks for two clouds that touch.

**To remake a sheet,** give `--hide` the levels after the `h` in its code, with commas for the dots.
This makes `7-12-h9.10.12-1`:

    tmp/braid --lines 7 --levels 12 --hide 9,10,12 --seed 1

**Even a listed level stays visible if hiding it would allow a second answer.** The levels are tried
from the top, and no other braid is tried. The command saves the puzzle anyway, and names the levels that
stayed visible. The code still lists them all. Try another seed, or add `--pupils 1` to search for a
sheet that has them all. At the default size, both clouds fit on about 7 seeds in 10 with `--hide 1,6`,
and about 4 in 10 with `--hide 3,4`.

With `--pupils`, every sheet has all the listed levels hidden. Puzzles that are short of clouds are
skipped, however many there are.

The braid is the one that `--clouds 1` makes, so sheets that differ only in `--hide` always share it.

## A set for a whole class

    $ tmp/braid --pupils 3 --seed 3 --out tmp/sheets
    Set 5-6-2-3-3-3 has 3 sheets, each hiding 3 swaps behind 2 clouds.
    1. 5-6-2-5 level 1: AB DE; level 6: BD
    2. 5-6-2-6 level 3: ED; level 5: CB DE
    3. 5-6-2-9 level 2: AD CE; level 5: DC
    tmp/sheets/braid-set-5-6-2-3-3-3-puzzles.html
    tmp/sheets/braid-set-5-6-2-3-3-3-keys.html

Every pupil gets a different braid, with the same number of clouds and of hidden swaps.

**To print,** open each file in a browser and print it upright on A4 or Letter, the puzzles on one side
of the paper. Each sheet has its own page, with its number and a line for a name. Hand them out in
order, since two in a row never need the same drawing, but two that are further apart may.

**To mark,** use the list at the front of the keys, which has the rows above. A row gives a sheet's
number, its code and its clouds from the top. `level 2: AD CE` means that on level 2, line A crosses
line D on its right, and further right, C crosses E.

**To remake a lost sheet,** print its page again, or take its code from the list. This makes sheet 3 and
its key as SVG, without the number and the line for a name:

    tmp/braid --lines 5 --levels 6 --clouds 2 --seed 9

The set's name is its lines, levels, clouds, seed, swaps and pupils, and those remake all of it.

A set is chosen from the puzzles of `--seed` and the seeds after it. The command gives up after 2000
seeds, or after the largest seed. Without `--hide`, it also gives up at the twentieth puzzle that's short
of clouds. It then saves nothing, and suggests what to change. **That advice is no promise of a set,**
since the command hasn't tried it. Most sets take under a second. With seven or eight lines and five or
more clouds, one can take a minute or more.

## When puzzles repeat
**Only the sheets within one set are sure to have different braids.** Any other two may be the same
puzzle, however far apart their seeds are. With `--pupils 30`, sheet 28 of `--seed 0` is sheet 25 of
`--seed 52000`.

**Sets from nearby seeds share most of their sheets.** With `--pupils 30`, seeds 1 and 2 share 29 of 30.

**Sheets with one seed can show each other's answers,** whether they differ in `--clouds`, `--hide` or
`--levels`. For example, `--seed 4 --levels 8` shows the whole answer of `--seed 4`.

So give each lesson its own seed, far from the others, or leave the seed out. That makes repeats rarer,
but doesn't rule them out.

## What's proved
The compiler proves these rules for every puzzle that the command makes, before it's drawn:
- The key has the stated number of hidden swaps, agrees with the visible levels, and brings every line
  to its owner.
- No other placement of that many swaps does, even one that leaves a cloud empty.
- A swap exchanges two neighboring lines, and a line is in at most one swap per level.
- Every level has a swap, every line is in one, and at most one line ends below its own kite.
- The puzzle has the lines and levels that were asked for, at least one cloud, and no more clouds than
  were asked for.
- It has fewer clouds only if adding one would allow a second answer. With `--hide`, that means adding
  one on a listed level.
- Without `--hide`, clouds touch only if every level that could still be hidden is beside a cloud too.
- With `--hide`, no cloud is on a level that wasn't listed, the braid is the one that `--clouds 1`
  makes, and the order of the listed numbers makes no difference.

The clouds needn't be on the best levels. Another choice might fit more of them, or keep them apart.
With `--seed 1`, for example, `--hide 2,4,6` gets one cloud, though `--hide 4,6` gets two.

It also proves these for every set:
- The set has exactly the sheets, lines, levels and clouds that were asked for. With `--hide`, every
  sheet hides all the listed levels.
- Every sheet hides the same number of swaps, which is `--swaps` if that was given.
- No two sheets share a braid.
- No two in a row are solved by the same drawing, though their answers may have the same letters.
- Each sheet is the single puzzle that its lines, levels, clouds and seed make, so the rules for a puzzle
  hold for it too.

With `--hide`, the search for a set gives up only once it has made the puzzles of 2000 seeds, or of all
up to the largest. That it keeps every one that fits is only tested.

The proofs cover choosing the puzzles and their keys. The steps before that are only tested: reading the
options, and counting the clouds that they ask for. So are the steps after it: drawing the sheets,
writing their codes and the marking list, and saving. It isn't proved that a set is found, or that the
command always finishes without crashing.

## What's only tested
**The rules.** The proofs rely on definitions of a swap and an answer (`has_swap` and `solves`). To check
that those mean what the spec does, the search is compared with a slow solver that was written from the
spec's words.

**The choices.** Tests check that every size has a tangled braid, how many braids are tried, and which is
kept. The slow solver checks which listed levels stay visible. A slow chooser checks which puzzles join a
set, which total is chosen and when the search gives up, and each limit is tried on both sides.

**The pictures.** Tests read the SVG back, to check that it shows the puzzle and its key. At every size,
they check the loose ends in each cloud, which line passes over, that the key's clouds are where the
puzzle's are, and that the code is at the foot. One script solves the built program's sheets from the SVG
alone, up to the largest size. Another paints every size with librsvg, to check that a picture viewer
shows the crossings and keeps the key's yellow inside its rings.

**The answers.** Tests check that neither a puzzle sheet nor a set's file of puzzles gives anything away,
and the code that draws them is never given a key. They also check that a set's pages hold the very
pictures that their codes make alone. A script solves whole sets, to check each row of the marking list.

**Printing.** A script measures every size in Chromium, to check that the drawing fits A4 and Letter, and
that nothing overlaps the heading or even the longest code. Another prints four sets, to check that each
sheet has its own page, nothing is cut off, and the marking list is at least 10 point. The size of the
heading and the code is worked out for every size of puzzle, and read back from some of those prints.
The scripts use their own machine's fonts, and try no other browser.

**Codes.** Tests check that a code remakes its sheet, and a name its set. To keep that true in later
versions, they pin the braids of 50 codes and the seeds of seven sets.

**The command.** Tests run it on a simulated machine, to check its options, files, messages and exit
codes, and how it treats links. They check that no kill, power cut or failing disk leaves half a file, or
a puzzle without its key, and that two runs can share a folder.

## What's checked at run time
The command refuses an option that's out of range or given twice, more clouds than levels, and `--swaps`
without `--pupils`. It refuses a `--hide` that repeats a level, lists one that the puzzle doesn't have, or
comes with `--clouds`. It also checks any index or sum that the compiler couldn't prove safe, so a bug
there stops the command.

## Working on the code
Run `stet prove` for the proofs, and `stet test --scripts` for the tests and the scripts in test/. A
script that needs Chromium or librsvg is skipped where that isn't installed. NOTES.md has the rules that a
change has to keep.

Start reading at src/main.stet. Each module's tests are beside it.
- `options` turns the command line into a recipe, and `recipes` gives that its code.
- `maker` makes the recipe's puzzle. It has `tangling` invent a braid, and `hiding` place the clouds.
  **Changing a random draw in any of these three would break printed codes.**
- `braid` and `puzzle` define swaps and answers. `checked` allows a cloud only if `search` finds no second
  answer.
- `class_set` chooses a set's puzzles, and `marking` spells out their answers.
- `sheets` and `art` draw the pictures, `booklets` gathers a set's, and `saving` writes the two files.
- `advice` words the message for a puzzle or a set that falls short.
