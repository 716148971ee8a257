# Notes

## Open questions
- The spec doesn't say how many levels to hide. Here the teacher asks for a number of clouds. If no
  braid that's tried can take that many, the puzzle has fewer, and the command says so.
- The spec doesn't say whether a cloud may be empty. Here every cloud hides at least one swap, but
  the solver isn't told that, so the answer has to be the only one even among those with empty clouds.
- The spec gives no sizes. Here there are 3 to 8 lines and 2 to 16 levels, so that a puzzle fits one
  page, with colors that can be told apart and clouds that are large enough to draw in.
- The code at the foot of the puzzle sheet is all that's needed to make the key again, so a pupil who
  has the command can get the answer. Here that doesn't count against rule 5. Should it?
- Sheets that differ only in `--clouds` often share a braid, so 5-6-1-3 shows a level that 5-6-2-3
  hides. Here README.md warns of that. Should they get different braids? That would break rule 7,
  unless new codes were marked as new.
- With four lines and five or more clouds, nearly every cloud hides the same two swaps, and the total
  all but says so. Here that's allowed. Should such puzzles be passed over? That too meets rule 7.

## Rules that must always hold
1. The key is right: its swaps add up to the stated number, and bring every line to its owner.
2. No other placement of that many swaps does, so a pupil who finds an answer has found the key's.
3. A line takes part in at most one swap per level, and only with its neighbor.
4. A level stays visible if hiding it would allow a second answer.
5. The puzzle sheet gives away nothing that's behind a cloud, not even in its SVG source.
6. The pictures show the very puzzle that was checked.
7. A printed code always makes the same braid with the same clouds, in later versions too.

## Other rules
- Every level has a swap, every line is in one, and at most one line ends below its own kite.
- Up to 300 braids are tried for the clouds that were asked for, and the best one is kept.
- Levels that aren't beside a cloud are tried first, so clouds touch only when those run out.
- The line that moves right always passes over the other. Over and under don't matter to an answer.
- A missing output folder is made. The same options and seed replace the same two files.
- The output folder may be a link. A link that has a sheet's own name is refused, and not followed.
- The key is saved first, so a failure never leaves a new puzzle without its key.
- The exit code is 0 even with fewer clouds, 1 if a sheet can't be saved, and 2 for a wrong option.
  If only the printed summary is lost, both sheets are saved, and it's 101, or 141 for a closed pipe.
