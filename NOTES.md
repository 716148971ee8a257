# Notes

## Open questions
- Should the smaller labels on a long braid have a least size too? Only the code and the heading do. At
  16 levels, the key's letters print at 6.1 point, the levels' numbers at 6.9, and the owners' names at 7.4.

## Rules that must always hold
1. The key is right: its swaps add up to the stated number, and bring every line to its owner.
2. No other placement of that many swaps does, so a pupil who finds an answer has found the key's.
3. A line takes part in at most one swap per level, and only with its neighbor.
4. A level stays visible if hiding it would allow a second answer.
5. Neither a puzzle sheet nor a set's file of puzzles gives away anything that's behind a cloud, not
   even in its source. The code stays on the pupil's sheet, though it remakes the key.
6. The pictures show the very puzzle that was checked.
7. A printed code, or a set's name, always makes the same braids with the same clouds, in later
   versions too.
8. A set has exactly the sheets and clouds that were asked for, and one total of hidden swaps. With
   `--hide`, every sheet has all the listed levels hidden.
9. No two sheets of a set share a braid, and no two in a row are solved by the same drawing.
10. In a set, a sheet's key and its row both give its one answer, and its code alone remakes it.
11. With `--hide`, no cloud is on a level that wasn't listed.
12. A code alone remakes its puzzle, whatever order the levels were typed in.
13. No option that was typed is silently dropped for a later one.

## Other rules
- There are 3 to 8 lines and 2 to 16 levels, so that a puzzle fits one page, with colors that can be
  told apart and clouds that are large enough to draw in.
- Every level has a swap, every line is in one, and at most one line ends below its own kite.
- The code and every line of the heading print at 8 point or more, on puzzles and keys, alone or in a set,
  on A4 or Letter with margins of 10 mm. Nothing overlaps them or is cut off, even with the longest code.
- No cloud is empty. The solver isn't told that, so a rival answer counts even if it leaves one empty.
- Up to 300 braids are tried for the number in `--clouds`, and the best one is kept. So a single
  puzzle may get fewer clouds, and the command then says so.
- Without `--hide`, levels that aren't beside a cloud are tried first, so clouds touch only when those
  run out.
- The line that moves right always passes over the other. Over and under don't matter to an answer.
- A missing output folder is made. The same options and seed replace the same two files.
- The output folder may be a link. A link that has either file's name is refused, and not followed.
- The key, or a set's keys, are saved first, so a failure never leaves a new puzzle without its key.
- The exit code is 0 even if a single puzzle has fewer clouds, 1 if a file can't be saved or a set
  can't be completed, and 2 for a wrong option. If only the printed summary is lost, both files are
  saved, and it's 101, or 141 for a closed pipe.

### Listed levels
- `--hide` tries its levels from the top down. One stays visible if hiding it as well as the clouds
  above it would allow a second answer. No other braid is tried.
- A single puzzle is then still saved. The command names the levels that stayed visible, and the code
  still has all that were listed. For a set, such a puzzle is short of clouds.
- A level is read like any other option's number, so `02` and `+2` are 2, and a space is refused.

### Sets
- Seeds are tried upward by one. A puzzle joins the set unless it's short of clouds, hides another
  total, has the braid of a sheet in the set, or hides swaps at just the levels and places of the
  sheet before it.
- Neighbors may have the same letters in their answers, and a set with four lines may mostly hide the
  same swaps.
- Without `--swaps`, the total is the one whose set is complete at the lowest seed.
- The search gives up after 2000 seeds, or after seed 2^56. Without `--hide`, it also gives up at the
  twentieth puzzle that's short of clouds, whatever those hide. It then saves nothing, makes no folder
  and prints no summary.
- The error then says "only K of N", and what to change. K is the longest set of any total, or with
  `--swaps`, the set of that total.
- After the largest seed, the only advice is a lower `--seed`. At the other two limits, it begins with
  leaving out `--swaps`, if that was given. After twenty short puzzles, it then suggests fewer `--clouds`.
- After 2000 seeds, it suggests fewer `--pupils` unless K is 0, fewer or other levels in any `--hide`
  (just other, if one is listed), more `--lines` below 8, and more `--levels` below 16.
- Both files print one sheet to a page on A4 or Letter, with no blank page and nothing cut off. The
  marking list is at least 10 point, and takes as many pages as it needs.
