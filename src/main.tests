// These tests run the real main on a simulated machine, and check what a good run prints and draws.
// The tests of options, saving, advice and recipes use the helpers here to run it too.
import server/scenarios { CommandResult, read_file, run_command }
import ./reading { cloudy_levels, printed_labels }
import ./samples { recipe_for }
import ./sheets

// The simulated machine's current folder is /here.
pub fn with_tool(scene: fn()) { scenarios.run(main, autostart: false, scene) }

pub fn read_saved(name: Str) -> Text { read_file(name) else panic("{name} wasn't saved") }

// Expects a run to print just this, and to save just the two files that it names last.
pub fn expect_success(arguments: Str, printed: Str, stderr: Str = "") {
  expect run_command(arguments) == CommandResult { stdout: "{printed}\n", stderr }
  files = everything_here().filter(entry => entry.stat.kind is not :folder)
  expect files.map(file => file.name)
    == printed.lines().last_items(2).map(path => "{path.trim_prefix("./")}").sorted()
}

// Expects a run to say just this, and to make no file or folder.
pub fn expect_failure(arguments: Str, exit_code: Int, message: Str) {
  before = everything_here().map(entry => entry.name)
  expect run_command(arguments) == CommandResult { exit_code, stderr: "braid: {message}\n" }
  expect everything_here().map(entry => entry.name) == before
}

fn everything_here() -> List<io.WalkEntry> { io.walk("/here", enter: _ => true) }

test "prints a puzzle's code, what it hides and its two paths" with scenarios {
  (arguments, printed) = each(
    (
      "--seed 3",
      """
        Puzzle 5-6-2-3 hides 2 swaps behind 2 clouds.
        ./braid-5-6-2-3-puzzle.svg
        ./braid-5-6-2-3-key.svg
        """,
    ),
    (
      "--hide 4,2 --seed 7",
      """
        Puzzle 5-6-h2.4-7 hides 3 swaps behind 2 clouds.
        ./braid-5-6-h2.4-7-puzzle.svg
        ./braid-5-6-h2.4-7-key.svg
        """,
    ),
    (
      "--lines 7 --levels 12 --hide 12,9,10 --seed 1 -o lesson",
      """
        Puzzle 7-12-h9.10.12-1 hides 7 swaps behind 3 clouds.
        lesson/braid-7-12-h9.10.12-1-puzzle.svg
        lesson/braid-7-12-h9.10.12-1-key.svg
        """,
    ),
    (
      "--lines 8 --levels 16 --hide +16,01 --seed 72057594037927936 --out term/week",
      """
        Puzzle 8-16-h1.16-72057594037927936 hides 3 swaps behind 2 clouds.
        term/week/braid-8-16-h1.16-72057594037927936-puzzle.svg
        term/week/braid-8-16-h1.16-72057594037927936-key.svg
        """,
    ),
  )
  with_tool(() => expect_success(arguments, printed))
}

test "the two files hold the puzzle that the options ask for, and its key" with scenarios {
  with_tool(() => {
    expect run_command("--seed 3").exit_code == 0
    made = maker.make(recipe_for(5, 6, 2, 3))
    expect read_saved("braid-5-6-2-3-puzzle.svg") == sheets.puzzle_svg(made.puzzle, "5-6-2-3")
    expect read_saved("braid-5-6-2-3-key.svg") == sheets.key_svg(made, "5-6-2-3")
  })
}

test "both sheets have clouds on just the listed levels, and the code" with scenarios {
  sheet = each("puzzle", "key")
  with_tool(() => {
    expect run_command("--hide 4,2 --seed 7").exit_code == 0
    svg = read_saved("braid-5-6-h2.4-7-{sheet}.svg")
    expect cloudy_levels(svg) == [2, 4] and svg.contains(">Puzzle 5-6-h2.4-7<")
  })
}

test "on a long braid, the code and the instructions are at least 8 point" with scenarios {
  opening = each("Puzzle 8-16-h1.6-2", "Draw what", "In a swap")
  with_tool(() => {
    expect run_command("--lines 8 --levels 16 --hide 1,6 --seed 2").exit_code == 0
    labels = printed_labels(read_saved("braid-8-16-h1.6-2-puzzle.svg"))
    (_, points) =
      labels.first_where(((words, _)) => words.starts_with(opening)) else panic("it isn't there")
    expect points >= 8.0
  })
}

test "prints a set's name, its rows and its two paths" with scenarios {
  (arguments, printed) = each(
    (
      "--pupils 3 --seed 3",
      """
        Set 5-6-2-3-3-3 has 3 sheets, each hiding 3 swaps behind 2 clouds.
        1. 5-6-2-5 level 1: AB DE; level 6: BD
        2. 5-6-2-6 level 3: ED; level 5: CB DE
        3. 5-6-2-9 level 2: AD CE; level 5: DC
        ./braid-set-5-6-2-3-3-3-puzzles.html
        ./braid-set-5-6-2-3-3-3-keys.html
        """,
    ),
    (
      "--pupils 1 --swaps 4 --seed 3 -o class",
      """
        Set 5-6-2-3-4-1 has 1 sheet, each hiding 4 swaps behind 2 clouds.
        1. 5-6-2-7 level 2: AD CE; level 5: DE BA
        class/braid-set-5-6-2-3-4-1-puzzles.html
        class/braid-set-5-6-2-3-4-1-keys.html
        """,
    ),
    (
      "--lines 3 --levels 3 --clouds 1 --seed 0 --pupils 5",
      """
        Set 3-3-1-0-1-5 has 5 sheets, each hiding 1 swap behind 1 cloud.
        1. 3-3-1-0 level 2: AC
        2. 3-3-1-2 level 1: AB
        3. 3-3-1-9 level 2: AC
        4. 3-3-1-10 level 2: AC
        5. 3-3-1-11 level 1: AB
        ./braid-set-3-3-1-0-1-5-puzzles.html
        ./braid-set-3-3-1-0-1-5-keys.html
        """,
    ),
    (
      "--lines 5 --levels 6 --clouds 5 --seed 0 --pupils 2",
      """
        Set 5-6-5-0-10-2 has 2 sheets, each hiding 10 swaps behind 5 clouds.
        1. 5-6-5-4 level 1: BC DE; level 2: AC BE; level 3: CA BD; level 5: AE DB; level 6: EA CB
        2. 5-6-5-5 level 1: BC DE; level 2: AC BE; level 3: AE BD; level 4: CE AD; level 6: ED AB
        ./braid-set-5-6-5-0-10-2-puzzles.html
        ./braid-set-5-6-5-0-10-2-keys.html
        """,
    ),
    (
      "--hide 6,1 --seed 24 --pupils 3",
      """
        Set 5-6-h1.6-24-2-3 has 3 sheets, each hiding 2 swaps behind 2 clouds.
        1. 5-6-h1.6-26 level 1: BC; level 6: CA
        2. 5-6-h1.6-27 level 1: CD; level 6: DE
        3. 5-6-h1.6-28 level 1: BC; level 6: BD
        ./braid-set-5-6-h1.6-24-2-3-puzzles.html
        ./braid-set-5-6-h1.6-24-2-3-keys.html
        """,
    ),
    (
      "--hide 3 --seed 14 --pupils 3 --swaps 2",
      """
        Set 5-6-h3-14-2-3 has 3 sheets, each hiding 2 swaps behind 1 cloud.
        1. 5-6-h3-14 level 3: AC ED
        2. 5-6-h3-16 level 3: AB ED
        3. 5-6-h3-30 level 3: BC DE
        ./braid-set-5-6-h3-14-2-3-puzzles.html
        ./braid-set-5-6-h3-14-2-3-keys.html
        """,
    ),
    // These pass over so many puzzles that are short of clouds that only --hide carries on.
    (
      "--hide 3,4 --pupils 30 --seed 0",
      """
        Set 5-6-h3.4-0-3-30 has 30 sheets, each hiding 3 swaps behind 2 clouds.
        1. 5-6-h3.4-7 level 3: BD AE; level 4: BE
        2. 5-6-h3.4-8 level 3: AE; level 4: BE AC
        3. 5-6-h3.4-40 level 3: BC AD; level 4: BD
        4. 5-6-h3.4-61 level 3: AE; level 4: CE AB
        5. 5-6-h3.4-63 level 3: AC ED; level 4: AD
        6. 5-6-h3.4-68 level 3: AC; level 4: BC AE
        7. 5-6-h3.4-81 level 3: AE; level 4: DE AC
        8. 5-6-h3.4-86 level 3: BA EC; level 4: BC
        9. 5-6-h3.4-101 level 3: AE; level 4: CE AD
        10. 5-6-h3.4-103 level 3: AD; level 4: CD AB
        11. 5-6-h3.4-104 level 3: BC ED; level 4: BD
        12. 5-6-h3.4-105 level 3: AE; level 4: DE AC
        13. 5-6-h3.4-106 level 3: BE CD; level 4: BD
        14. 5-6-h3.4-110 level 3: AD; level 4: BD AC
        15. 5-6-h3.4-113 level 3: BE; level 4: AE BD
        16. 5-6-h3.4-114 level 3: BA DE; level 4: BE
        17. 5-6-h3.4-123 level 3: AD BE; level 4: AE
        18. 5-6-h3.4-134 level 3: AB DE; level 4: AE
        19. 5-6-h3.4-138 level 3: AC; level 4: BC AD
        20. 5-6-h3.4-146 level 3: AE; level 4: CE AD
        21. 5-6-h3.4-151 level 3: AD; level 4: BD AC
        22. 5-6-h3.4-152 level 3: CE; level 4: AE CD
        23. 5-6-h3.4-167 level 3: AE; level 4: BE AC
        24. 5-6-h3.4-171 level 3: AD BE; level 4: AE
        25. 5-6-h3.4-176 level 3: AE; level 4: BE AC
        26. 5-6-h3.4-186 level 3: CE BD; level 4: CD
        27. 5-6-h3.4-199 level 3: BC; level 4: DC BE
        28. 5-6-h3.4-201 level 3: AC BE; level 4: AE
        29. 5-6-h3.4-202 level 3: AE CD; level 4: AD
        30. 5-6-h3.4-204 level 3: BD AE; level 4: BE
        ./braid-set-5-6-h3.4-0-3-30-puzzles.html
        ./braid-set-5-6-h3.4-0-3-30-keys.html
        """,
    ),
    (
      "--lines 7 --levels 12 --hide 9,10,12 --pupils 1 --seed 24000",
      """
        Set 7-12-h9.10.12-24000-5-1 has 1 sheet, each hiding 5 swaps behind 3 clouds.
        1. 7-12-h9.10.12-24038 level 9: DF GE; level 10: AF DE; level 12: CE
        ./braid-set-7-12-h9.10.12-24000-5-1-puzzles.html
        ./braid-set-7-12-h9.10.12-24000-5-1-keys.html
        """,
    ),
    (
      "--hide 2,4 --pupils 10 --swaps 4 --seed 0",
      """
        Set 5-6-h2.4-0-4-10 has 10 sheets, each hiding 4 swaps behind 2 clouds.
        1. 5-6-h2.4-4 level 2: AC BD; level 4: CD AE
        2. 5-6-h2.4-10 level 2: AC DE; level 4: CB AE
        3. 5-6-h2.4-11 level 2: AB CE; level 4: BA DC
        4. 5-6-h2.4-24 level 2: AC ED; level 4: BA DE
        5. 5-6-h2.4-27 level 2: AB CE; level 4: BD AE
        6. 5-6-h2.4-37 level 2: BA DE; level 4: AC ED
        7. 5-6-h2.4-61 level 2: AC BE; level 4: CE AB
        8. 5-6-h2.4-62 level 2: BD CE; level 4: AE BC
        9. 5-6-h2.4-73 level 2: AB CE; level 4: BE DC
        10. 5-6-h2.4-81 level 2: AD CE; level 4: DE AC
        ./braid-set-5-6-h2.4-0-4-10-puzzles.html
        ./braid-set-5-6-h2.4-0-4-10-keys.html
        """,
    ),
  )
  with_tool(() => expect_success(arguments, printed))
}
