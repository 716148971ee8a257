// braid [--lines N] [--levels N] [--clouds N | --hide LEVELS] [--seed N]
//       [--pupils N [--swaps N]] [--out FOLDER]
import cli
import io
import system
import ./booklets
import ./braid { LineCount }
import ./class_set { ClassSet, Incomplete, PupilCount }
import ./level_list { LevelList }
import ./maker { CloudCount, Clouds, LevelCount, Recipe }
import ./marking
import ./puzzle { Puzzle }
import ./sheets

// Makes a puzzle of kite lines with some crossings hidden by clouds, and saves it and its key as
// SVG. With --pupils, makes a set for a whole class, and saves its puzzles and keys as HTML.
data Options {
  lines: LineCount = 5,    // how many kites
  levels: LevelCount = 6,  // how many levels of swaps
  clouds: CloudCount?,     // how many levels to hide, if the answer stays unique (2 by default)
  hide: LevelList?,        // which levels to hide, such as 2,4, in place of --clouds
  seed: Size?,             // repeats a puzzle (random if left out)
  pupils: PupilCount?,     // makes a set with this many sheets, from --seed upward
  swaps: Int?,             // how many swaps each sheet of a set hides (chosen if left out)
  out: cli.File?,          // where to save (the current folder if left out)
}
  where hide is none or clouds is none, "--hide can't be given with --clouds",
    hide is not some(listed) or listed.numbers.all(number => number <= levels),
    "--hide lists a level that's more than --levels",
    clouds is not some(count) or count <= levels, "--clouds is more than --levels",
    swaps is none or pupils is not none, "--swaps needs --pupils",
    swaps is not some(total) or can_hold(asked_for(clouds, hide), total, lines),
    "--swaps must be from clouds to clouds x (lines / 2, rounded down)"

Options is cli.Cli { hide as "--hide LEVELS", out as "-o --out FOLDER" }

fn asked_for(count: CloudCount?, hide: LevelList?) -> Clouds {
  if hide is some(listed) { :on(listed) } else { :anywhere(count else 2) }
}

fn can_hold(clouds: Clouds, swaps: Int, lines: LineCount) -> Bool {
  clouds.count() <= swaps <= clouds.count() * (lines / 2)
}

// Short enough to copy from a printed sheet.
const random_seeds = 1_000_000

fn run(options: Options) {
  Options { lines, levels, clouds, hide, .. } = options
  seed = options.seed else Random.below(random_seeds)
  recipe = Recipe { lines, levels, clouds: asked_for(clouds, hide), seed }
  folder: Path = if options.out is some(named) { named.path() } else { "." }
  if options.pupils is some(pupils) {
    save_set(class_set.choose(recipe, pupils, options.swaps), folder)
  } else {
    save_puzzle(recipe, folder)
  }
}

fn save_puzzle(recipe: Recipe, folder: Path) {
  made = maker.make(recipe)

  // The names hold the whole recipe, so one puzzle's sheets never replace another's.
  code = recipe.code()
  key_file: Path = "{folder}/braid-{code}-key.svg"
  puzzle_file: Path = "{folder}/braid-{code}-puzzle.svg"

  // The key goes first, so that a failure never leaves a puzzle without one.
  io.make_folders(folder)
  io.save(key_file, sheets.key_svg(made, code))
  io.save(puzzle_file, sheets.puzzle_svg(made.puzzle, code))

  hidden = made.puzzle.cloud_count()
  swaps = made.puzzle.hidden_swaps.with_noun("swap", "swaps")
  Console.print("Puzzle {code} hides {swaps} behind {hidden.with_noun("cloud", "clouds")}.")
  Console.print("{puzzle_file}")
  Console.print("{key_file}")
  if hidden < recipe.clouds.count() {
    reason = why_short(made.puzzle, recipe.clouds)
    io.print_error("braid: only {hidden} of the {recipe.clouds.count()} clouds fit, since {reason}")
  }
}

fn why_short(puzzle: Puzzle, clouds: Clouds) -> Text {
  visible: Text = match clouds {
    :anywhere(_) => "any other level"
    :on(listed) => {
      left = listed.numbers.filter(number => puzzle.levels[number - 1] is not :cloud)
      "level {left.map(number => "{number}").join(" or ")} as well"
    }
  }

  "hiding {visible} would allow a second answer"
}

fn save_set(set: ClassSet, folder: Path) {
  name = set.name()
  keys_file: Path = "{folder}/braid-set-{name}-keys.html"
  puzzles_file: Path = "{folder}/braid-set-{name}-puzzles.html"

  // As with a single puzzle, the keys go first.
  io.make_folders(folder)
  io.save(keys_file, booklets.keys_html(set))
  io.save(puzzles_file, booklets.puzzles_html(set))

  count = set.sheets.size.with_noun("sheet", "sheets")
  swaps = set.swaps.with_noun("swap", "swaps")
  clouds = set.start.clouds.count().with_noun("cloud", "clouds")
  Console.print("Set {name} has {count}, each hiding {swaps} behind {clouds}.")
  for row in marking.rows(set) { Console.print(row) }
  Console.print("{puzzles_file}")
  Console.print("{keys_file}")
}

// Says how far the search for a set got, and what to change.
fn explain(incomplete: Incomplete, options: Options) -> LogLine {
  ending = match incomplete.limit {
    :seeds_tried => {
      advice = advise(easier_sets(incomplete, options), options)
      "in {class_set.max_seeds} seeds; {advice}"
    }
    :short_of_clouds => {
      advice = advise(["fewer --clouds"], options)
      "before {class_set.max_short} puzzles fell short of clouds; {advice}"
    }
    :last_seed => "up to the largest seed; try a lower --seed"
  }

  system.unquoted_line("the set reached only {incomplete.longest} of {incomplete.pupils} {ending}")
}

// Leaving out --swaps comes first, since that keeps the lesson as it was asked for.
fn advise(changes: [Text], options: Options) -> Text {
  if options.swaps is none { return "try {changes.join(", or ")}" }
  if changes.is_empty() { return "try leaving out --swaps" }
  "try leaving out --swaps, or else {changes.join(", or ")}"
}

// The changes that might help a set that ran out of seeds, apart from those that can't be made.
// Without --hide or --swaps, such a set has at least one sheet, so there's always some advice.
fn easier_sets(incomplete: Incomplete, options: Options) -> List<Text> {
  var changes = List<Text>(), can_grow = List<Text>()
  if incomplete.longest > 0 { changes.push("fewer --pupils") }
  if options.hide is some(listed) {
    which = if listed.numbers.size > 1 { "fewer or other" } else { "other" }
    changes.push("{which} levels in --hide")
  }

  if options.lines < braid.max_lines { can_grow.push("--lines") }
  if options.levels < maker.max_levels { can_grow.push("--levels") }
  if not can_grow.is_empty() { changes.push("more {can_grow.join(" or ")}") }
  changes
}

fn main() -> u8 {
  options = cli.read<Options>("braid", reject_repeats: true) catch e { return cli.report(e) }
  run(options) catch e {
    return match e {
      Incomplete(incomplete) => io.report(1, "braid: {explain(incomplete, options)}")
      io.Error(reason) => io.report(1, "braid: {reason}")
    }
  }

  0
}
