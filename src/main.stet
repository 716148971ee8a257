// braid [--lines N] [--levels N] [--clouds N] [--seed N] [--out FOLDER]
import cli
import io
import ./braid { LineCount }
import ./maker { CloudCount, LevelCount, Recipe }
import ./sheets

// Makes a puzzle of kite lines with some crossings hidden by clouds, and saves it and its key as
// SVG.
data Options {
  lines: LineCount = 5,    // how many kites
  levels: LevelCount = 6,  // how many levels of swaps
  clouds: CloudCount = 2,  // how many levels to hide, if the answer stays unique
  seed: Size?,             // repeats a puzzle (random if left out)
  out: cli.File?,          // where to save (the current folder if left out)
} where clouds <= levels, "--clouds is more than --levels"

Options is cli.Cli { out as "-o --out FOLDER" }

// Short enough to copy from a printed sheet.
const random_seeds = 1_000_000

fn run(options: Options) {
  Options { lines, levels, clouds, .. } = options
  seed = options.seed else Random.below(random_seeds)
  recipe = Recipe { lines, levels, clouds, seed }
  made = maker.make(recipe)

  // The names hold the whole recipe, so one puzzle's sheets never replace another's.
  code = recipe.code()
  folder: Path = if options.out is some(named) { named.path() } else { "." }
  key_file: Path = "{folder}/braid-{code}-key.svg"
  puzzle_file: Path = "{folder}/braid-{code}-puzzle.svg"

  // The key goes first, so that a failure never leaves a puzzle without one.
  io.make_folders(folder)
  io.save(key_file, sheets.key_svg(made, code))
  io.save(puzzle_file, sheets.puzzle_svg(made.puzzle, code))

  hidden = made.puzzle.cloud_count()
  swaps = made.puzzle.hidden_swaps.with_noun("swap", "swaps")
  Console.print("Puzzle {code} hides {swaps} behind {hidden.with_noun("cloud", "clouds")}.")
  Console.print("{puzzle_file}")
  Console.print("{key_file}")
  if hidden < clouds {
    io.print_error(
      "braid: only {hidden} of the {clouds} clouds fit, since hiding any other level would allow a second answer"
    )
  }
}

fn main() -> u8 {
  options = cli.read<Options>("braid") catch e { return cli.report(e) }
  run(options) catch e { return io.report(1, "braid: {e}") }
  0
}
