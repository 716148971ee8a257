// braid [--lines N] [--levels N] [--clouds N] [--seed N] [--pupils N [--swaps N]] [--out FOLDER]
import cli
import io
import ./booklets
import ./braid { LineCount }
import ./class_set { ClassSet, Incomplete, PupilCount }
import ./maker { CloudCount, LevelCount, Recipe }
import ./marking
import ./sheets

// Makes a puzzle of kite lines with some crossings hidden by clouds, and saves it and its key as
// SVG. With --pupils, makes a set for a whole class, and saves its puzzles and keys as HTML.
data Options {
  lines: LineCount = 5,    // how many kites
  levels: LevelCount = 6,  // how many levels of swaps
  clouds: CloudCount = 2,  // how many levels to hide, if the answer stays unique
  seed: Size?,             // repeats a puzzle (random if left out)
  pupils: PupilCount?,     // makes a set with this many sheets, from --seed upward
  swaps: Int?,             // how many swaps each sheet of a set hides (chosen if left out)
  out: cli.File?,          // where to save (the current folder if left out)
}
  where clouds <= levels, "--clouds is more than --levels",
    swaps is none or pupils is not none, "--swaps needs --pupils",
    swaps is not some(total) or clouds <= total <= clouds * (lines / 2),
    "--swaps must be from clouds to clouds x (lines / 2, rounded down)"

Options is cli.Cli { out as "-o --out FOLDER" }

// Short enough to copy from a printed sheet.
const random_seeds = 1_000_000

fn run(options: Options) {
  Options { lines, levels, clouds, .. } = options
  seed = options.seed else Random.below(random_seeds)
  recipe = Recipe { lines, levels, clouds: :anywhere(clouds), seed }
  folder: Path = if options.out is some(named) { named.path() } else { "." }
  if options.pupils is some(pupils) {
    save_set(class_set.choose(recipe, pupils, options.swaps), folder)
  } else {
    save_puzzle(recipe, folder)
  }
}

fn save_puzzle(recipe: Recipe, folder: Path) {
  made = maker.make(recipe)

  // The names hold the whole recipe, so one puzzle's sheets never replace another's.
  code = recipe.code()
  key_file: Path = "{folder}/braid-{code}-key.svg"
  puzzle_file: Path = "{folder}/braid-{code}-puzzle.svg"

  // The key goes first, so that a failure never leaves a puzzle without one.
  io.make_folders(folder)
  io.save(key_file, sheets.key_svg(made, code))
  io.save(puzzle_file, sheets.puzzle_svg(made.puzzle, code))

  hidden = made.puzzle.cloud_count()
  swaps = made.puzzle.hidden_swaps.with_noun("swap", "swaps")
  Console.print("Puzzle {code} hides {swaps} behind {hidden.with_noun("cloud", "clouds")}.")
  Console.print("{puzzle_file}")
  Console.print("{key_file}")
  if hidden < recipe.clouds.count() {
    io.print_error(
      "braid: only {hidden} of the {recipe.clouds.count()} clouds fit, since hiding any other level would allow a second answer"
    )
  }
}

fn save_set(set: ClassSet, folder: Path) {
  name = set.name()
  keys_file: Path = "{folder}/braid-set-{name}-keys.html"
  puzzles_file: Path = "{folder}/braid-set-{name}-puzzles.html"

  // As with a single puzzle, the keys go first.
  io.make_folders(folder)
  io.save(keys_file, booklets.keys_html(set))
  io.save(puzzles_file, booklets.puzzles_html(set))

  count = set.sheets.size.with_noun("sheet", "sheets")
  swaps = set.swaps.with_noun("swap", "swaps")
  clouds = set.start.clouds.count().with_noun("cloud", "clouds")
  Console.print("Set {name} has {count}, each hiding {swaps} behind {clouds}.")
  for row in marking.rows(set) { Console.print(row) }
  Console.print("{puzzles_file}")
  Console.print("{keys_file}")
}

// Says how far the search for a set got, and what to change.
fn explain(incomplete: Incomplete, options: Options) -> LogLine {
  advice: LogLine = match incomplete.limit {
    :seeds_tried if options.swaps is not none => "in {class_set.max_seeds} seeds; try leaving out --swaps, or else fewer --pupils or more --lines or --levels"
    :seeds_tried =>
      "in {class_set.max_seeds} seeds; try fewer --pupils, or more --lines or --levels"
    :short_of_clouds =>
      "before {class_set.max_short} puzzles fell short of clouds; try fewer --clouds"
    :last_seed => "up to the largest seed; try a lower --seed"
  }

  "the set reached only {incomplete.longest} of {incomplete.pupils} {advice}"
}

fn main() -> u8 {
  options = cli.read<Options>("braid") catch e { return cli.report(e) }
  run(options) catch e {
    return match e {
      Incomplete(incomplete) => io.report(1, "braid: {explain(incomplete, options)}")
      io.Error(reason) => io.report(1, "braid: {reason}")
    }
  }

  0
}
