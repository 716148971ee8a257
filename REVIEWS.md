# Reviews

## 2027-01-08, at 280fb09: no bug found

### What was tried
- 540 puzzles with `--hide`, at all 90 sizes, solved from the SVG by a new solver. Each had just the key's
  answer, the right clouds and message, the braid of `--clouds 1`, and the same files in either order.
- 120 requests for sets, with and without `--hide` and `--swaps`, some at the largest seed, against a new
  chooser. The sheets, keys and rows of 69 agreed, as did "only K of N" for the 51 that gave up.
- 200 runs without `--hide`, which matched the build before it byte for byte.
- Odd and wrong lists, clashing options, links, a file cut short, and eight runs saving one set at once.
- Sheets in Chromium, from the smallest to the longest code, and four `--hide` sets on A4 and Letter.
- Eleven large sets. The slowest took 49 s (`--lines 8 --levels 16 --clouds 5 --swaps 5 --pupils 30 --seed 0`).

### For the owner to decide
None of these breaks a rule, but each could hurt a teacher. The worst is first.
1. **The two lessons that `--hide` is for can seldom be made for a class.** `--hide 3,4 --pupils 30 --seed 0`
   stops at "only 6 of 30". Of 100 starting seeds, none completed that set, 19 did with `1,6`, and 57 with
   `2,4`. Should `--hide` still give up at the twentieth short puzzle? NOTES.md asks this too.
2. **A single sheet often lacks a listed cloud.** `--hide 3,4 --seed 0` saves a puzzle with one cloud, says
   so, and exits 0. Of 1000 seeds, 566 did that, and 259 with `1,6`. Should it refuse? NOTES.md asks this too.
3. **Listing another level can give fewer clouds.** With `--seed 1`, `--hide 4,6` gets both, but
   `--hide 2,4,6` gets only level 2, and says "only 1 of the 3 clouds fit". That list lost a cloud this way
   on 8 of 100 seeds. Should as many as possible be hidden? That would change what printed codes make.
4. **A second `--hide` silently replaces the first.** `--hide 2 --hide 4 --seed 1` makes `5-6-h4-1`. A second
   `--seed` does the same, but here the teacher may mean both levels. Should it be refused?
5. **A set with one listed level has few answers.** `--hide 3 --pupils 30 --seed 0` has four drawings among
   its 30 sheets, and one of them solves ten. Sheets 2 and 3 both have the row `level 3: CD`, at different
   places, so a neighbor can't copy the drawing but can pass on the letters. Is that enough?
6. **Nearby seeds give two classes the same work.** With `--pupils 30`, `--seed 1` and `--seed 2` share 29
   sheets. README.md says only that they "may share braids". Is that warning enough?

## 2027-01-08, second review, at 083ac39: no bug found

### What was tried
This looked where the review above didn't.
- All 810 choices of `--lines`, `--levels` and `--clouds`, with one seed each. A new solver counted the
  answers from the SVG. Each had just one, and the key's lines, rings and letters agreed with it.
- 126 requests for a set of 30, of which 93 were made, and each of those was remade from its name. So were
  1500 puzzles with random seeds, from their codes.
- 400 runs of a set of 40, each sent KILL, TERM, INT or HUP at a random moment. None left half a file under
  its own name, or puzzles without keys. 82 left a hidden file, which the next run removed.
- About 40 odd forms of `--out`, a deleted current folder, a pipe or a folder with a sheet's name, a limit on
  file size, and closed output. Also oddly written numbers, and ones that overflow.
- Keys in gray, and a puzzle with every level hidden. In Chromium, printing single SVG sheets, and a set of 40
  with the browser's headers on, on A4, A5, Legal and landscape A4. The page counts were right.
- Sixteen sets with four or more clouds and a chosen `--swaps`. The slowest gave up after 45 s
  (`--lines 8 --levels 16 --clouds 6 --swaps 6 --pupils 1 --seed 0`).

### For the owner to decide
None of these breaks a rule either. They follow on from the six above, and the worst is first.

7. **Sets with distant seeds share braids too.** README.md warns only of seeds "less than 2000 apart". With
   `--pupils 30`, sheet 28 of `--seed 0` and sheet 25 of `--seed 52000` are the same puzzle, with the same
   answer. Among 200 such sets, all at least 2000 apart, one pair in eight shared a braid. Giving single
   sheets their own seeds doesn't prevent it either: 3 of 50 batches of 30 random ones repeated a braid.
   Should README.md say so?
8. **One lesson's sheet can show the next one's whole answer.** With `--seed 7`, `--hide 1,6` and `--hide 3,4`
   each show all that the other hides. README.md warns of that, but not that changing `--levels` can do the
   same, as with `--seed 4` and `--seed 4 --levels 8`. The longer sheet showed the shorter one's whole answer
   on 54 of 200 seeds. Should the warning cover that too?
9. **The advice for a set that's short of clouds can miss the cure.** `--hide 2,4 --pupils 10 --swaps 4 --seed 0`
   says "try fewer --pupils, or fewer or other levels in --hide". It failed from 67 of 100 starting seeds, and
   leaving out `--swaps` cured them all. `--lines 7 --levels 12 --hide 9,10,12 --pupils 1 --seed 24000` gives the
   same advice, though there can't be fewer pupils, and seed 24038 works. Should it suggest those changes?
10. **The code is very small on a long braid.** With `--lines 8 --levels 16 --hide 1,6 --seed 2`, it's 5.6 point,
    and the pupil's instructions are 6.9. If a copier loses the dot, `h1.6` reads as `h16`, which makes another
    puzzle and key. Should that text have a least size, as the marking list does?
11. **A set with four lines and many clouds is mostly one answer.** In
    `--lines 4 --levels 16 --clouds 7 --pupils 30 --seed 0`, 180 of the 210 clouds hide the same pair of swaps.
    This was accepted before there were sets, and README.md warns of it. Is that enough for a class?
