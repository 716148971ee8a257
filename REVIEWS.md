# Reviews

## 2027-01-08, at 280fb09: no bug found

### What was tried
- 540 puzzles with `--hide`, at all 90 sizes, solved from the SVG by a new solver. Each had just the key's
  answer, the right clouds and message, the braid of `--clouds 1`, and the same files in either order.
- 120 requests for sets, with and without `--hide` and `--swaps`, some at the largest seed, against a new
  chooser. The sheets, keys and rows of 69 agreed, as did "only K of N" for the 51 that gave up.
- 200 runs without `--hide`, which matched the build before it byte for byte.
- Odd and wrong lists, clashing options, links, a file cut short, and eight runs saving one set at once.
- Sheets in Chromium, from the smallest to the longest code, and four `--hide` sets on A4 and Letter.
- Eleven large sets. The slowest took 49 s (`--lines 8 --levels 16 --clouds 5 --swaps 5 --pupils 30 --seed 0`).

### For the owner to decide
None of these breaks a rule, but each could hurt a teacher. The worst is first.
1. **The two lessons that `--hide` is for can seldom be made for a class.** `--hide 3,4 --pupils 30 --seed 0`
   stops at "only 6 of 30". Of 100 starting seeds, none completed that set, 19 did with `1,6`, and 57 with
   `2,4`. Should `--hide` still give up at the twentieth short puzzle? NOTES.md asks this too.
2. **A single sheet often lacks a listed cloud.** `--hide 3,4 --seed 0` saves a puzzle with one cloud, says
   so, and exits 0. Of 1000 seeds, 566 did that, and 259 with `1,6`. Should it refuse? NOTES.md asks this too.
3. **Listing another level can give fewer clouds.** With `--seed 1`, `--hide 4,6` gets both, but
   `--hide 2,4,6` gets only level 2, and says "only 1 of the 3 clouds fit". That list lost a cloud this way
   on 8 of 100 seeds. Should as many as possible be hidden? That would change what printed codes make.
4. **A second `--hide` silently replaces the first.** `--hide 2 --hide 4 --seed 1` makes `5-6-h4-1`. A second
   `--seed` does the same, but here the teacher may mean both levels. Should it be refused?
5. **A set with one listed level has few answers.** `--hide 3 --pupils 30 --seed 0` has four drawings among
   its 30 sheets, and one of them solves ten. Sheets 2 and 3 both have the row `level 3: CD`, at different
   places, so a neighbor can't copy the drawing but can pass on the letters. Is that enough?
6. **Nearby seeds give two classes the same work.** With `--pupils 30`, `--seed 1` and `--seed 2` share 29
   sheets. README.md says only that they "may share braids". Is that warning enough?
