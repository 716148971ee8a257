# Notes

## Rules that must always hold
1. Exactly one placement of the stated number of swaps brings every line to its owner, and it's the key's.
2. A line takes part in at most one swap per level, and only with its neighbor.
3. A level stays visible if hiding it would allow a second answer.
4. Neither a puzzle sheet nor a set's file of puzzles gives away anything that's behind a cloud, not
   even in its source. The one exception is the printed code, which remakes the key.
5. The pictures show the very puzzle that was checked. Its key, and its row in a set, give its one answer.
6. A code alone remakes its puzzle, and a set's name its set, with the same braids and clouds. That holds
   in later versions, for a sheet of a set, and whatever order the levels were typed in.
7. A set has exactly the sheets and clouds that were asked for, and one total of hidden swaps.
8. No two sheets of a set share a braid, and no two in a row are solved by the same drawing.
9. With `--hide`, no cloud is on a level that wasn't listed, and every sheet of a set hides all that were.
10. No option that was typed is silently dropped for a later one.

## Other rules
These are the ones that neither SPEC.md nor README.md gives.

### Puzzles
- Up to 300 braids are tried for the number in `--clouds`, and the first that takes the most is kept.
- With `--hide`, a listed level stays visible if hiding it as well as the clouds above it would allow a
  second answer.
- A listed level is read like any other option's number, so `02` and `+2` are 2, and a space is refused.

### Sheets
- The solver isn't told that no cloud is empty.
- The line that moves right always passes over the other. Over and under don't matter to an answer.
- Only the code and the heading have a least size on a sheet.
- A set's files print with no blank page. The marking list takes as many pages as it needs.

### Sets
- Seeds are tried upward by one. A puzzle joins the set unless it's short of clouds, hides another
  total, has the braid of a sheet in the set, or hides swaps at just the levels and places of the
  sheet before it.
- A puzzle that's short of clouds counts toward the limit of twenty, whatever total it hides.
- A search that gives up makes no folder and prints no summary. Its error says "only K of N", where K is
  the longest set of any total, or with `--swaps`, the set of that total.
- After the largest seed, the only advice is a lower `--seed`. At the other two limits, it begins with
  leaving out `--swaps`, if that was given. After twenty short puzzles, it then suggests fewer `--clouds`.
- After 2000 seeds, it suggests fewer `--pupils` unless K is 0, fewer or other levels in any `--hide`
  (just other, if one is listed), more `--lines` below 8, and more `--levels` below 16.

### Files and exit codes
- A missing output folder is made. The same options and seed replace the same two files.
- The output folder may be a link. A link that has either file's name is refused, and not followed.
- The key, or a set's keys, are saved first, so a failure never leaves a new puzzle without its key.
- The exit code is 0 even if a single puzzle has fewer clouds, 1 if a file can't be saved or a set
  can't be completed, and 2 for a wrong option. If only the printed summary is lost, both files are
  saved, and it's 101, or 141 for a closed pipe.
