# Notes

## Open questions
- The spec doesn't say how many levels to hide. Here the teacher asks for a number of clouds. If no
  braid that's tried can take that many, the puzzle has fewer, and the command says so.
- The spec doesn't say whether a cloud may be empty. Here every cloud hides at least one swap, but
  the solver isn't told that, so the answer has to be the only one even among those with empty clouds.

## Rules that must always hold
1. The key is right: its swaps add up to the stated number, and bring every line to its owner.
2. No other placement of that many swaps does, so a pupil who finds an answer has found the key's.
3. A line takes part in at most one swap per level, and only with its neighbor.
4. A level stays visible if hiding it would allow a second answer.
5. The puzzle sheet gives away nothing that's behind a cloud, not even in its SVG source.
6. The pictures show the very puzzle that was checked.
