// Makes a puzzle or a set, saves it with its key, and says what it made.
import cli
import io
import system
import ./booklets
import ./braid
import ./class_set { ClassSet, Incomplete }
import ./maker { Clouds, Recipe }
import ./marking
import ./options { Options }
import ./puzzle { Puzzle }
import ./sheets

fn run(options: Options) {
  (recipe, folder) = (options.choose_recipe(), options.folder())
  if options.pupils is some(pupils) {
    save_set(class_set.choose(recipe, pupils, options.swaps), folder)
  } else {
    save_puzzle(recipe, folder)
  }
}

fn save_puzzle(recipe: Recipe, folder: Path) {
  made = maker.make(recipe)

  // The names hold the whole recipe, so one puzzle's sheets never replace another's.
  code = recipe.code()
  key_file: Path = "{folder}/braid-{code}-key.svg"
  puzzle_file: Path = "{folder}/braid-{code}-puzzle.svg"

  // The key goes first, so that a failure never leaves a puzzle without one.
  io.make_folders(folder)
  io.save(key_file, sheets.key_svg(made, code))
  io.save(puzzle_file, sheets.puzzle_svg(made.puzzle, code))

  hidden = made.puzzle.cloud_count()
  swaps = made.puzzle.hidden_swaps.with_noun("swap", "swaps")
  Console.print("Puzzle {code} hides {swaps} behind {hidden.with_noun("cloud", "clouds")}.")
  Console.print("{puzzle_file}")
  Console.print("{key_file}")
  if hidden < recipe.clouds.count() {
    reason = why_short(made.puzzle, recipe.clouds)
    io.print_error("braid: only {hidden} of the {recipe.clouds.count()} clouds fit, since {reason}")
  }
}

fn why_short(puzzle: Puzzle, clouds: Clouds) -> Text {
  visible: Text = match clouds {
    :anywhere(_) => "any other level"
    :on(listed) => {
      left = listed.numbers.filter(number => puzzle.levels[number - 1] is not :cloud)
      "level {left.map(number => "{number}").join(" or ")} as well"
    }
  }

  "hiding {visible} would allow a second answer"
}

fn save_set(set: ClassSet, folder: Path) {
  name = set.name()
  keys_file: Path = "{folder}/braid-set-{name}-keys.html"
  puzzles_file: Path = "{folder}/braid-set-{name}-puzzles.html"

  // As with a single puzzle, the keys go first.
  io.make_folders(folder)
  io.save(keys_file, booklets.keys_html(set))
  io.save(puzzles_file, booklets.puzzles_html(set))

  count = set.sheets.size.with_noun("sheet", "sheets")
  swaps = set.swaps.with_noun("swap", "swaps")
  clouds = set.start.clouds.count().with_noun("cloud", "clouds")
  Console.print("Set {name} has {count}, each hiding {swaps} behind {clouds}.")
  for row in marking.rows(set) { Console.print(row) }
  Console.print("{puzzles_file}")
  Console.print("{keys_file}")
}

// Says how far the search for a set got, and what to change.
fn explain(incomplete: Incomplete, options: Options) -> LogLine {
  ending = match incomplete.limit {
    :seeds_tried => {
      advice = advise(easier_sets(incomplete, options), options)
      "in {class_set.max_seeds} seeds; {advice}"
    }
    :short_of_clouds => {
      advice = advise(["fewer --clouds"], options)
      "before {class_set.max_short} puzzles fell short of clouds; {advice}"
    }
    :last_seed => "up to the largest seed; try a lower --seed"
  }

  system.unquoted_line("the set reached only {incomplete.longest} of {incomplete.pupils} {ending}")
}

// Leaving out --swaps comes first, since that keeps the lesson as it was asked for.
fn advise(changes: [Text], options: Options) -> Text {
  if options.swaps is none { return "try {changes.join(", or ")}" }
  if changes.is_empty() { return "try leaving out --swaps" }
  "try leaving out --swaps, or else {changes.join(", or ")}"
}

// The changes that might help a set that ran out of seeds, apart from those that can't be made.
// Without --hide or --swaps, such a set has at least one sheet, so there's always some advice.
fn easier_sets(incomplete: Incomplete, options: Options) -> List<Text> {
  var changes = List<Text>(), can_grow = List<Text>()
  if incomplete.longest > 0 { changes.push("fewer --pupils") }
  if options.hide is some(listed) {
    which = if listed.numbers.size > 1 { "fewer or other" } else { "other" }
    changes.push("{which} levels in --hide")
  }

  if options.lines < braid.max_lines { can_grow.push("--lines") }
  if options.levels < maker.max_levels { can_grow.push("--levels") }
  if not can_grow.is_empty() { changes.push("more {can_grow.join(" or ")}") }
  changes
}

fn main() -> u8 {
  options = cli.read<Options>("braid", reject_repeats: true) catch e { return cli.report(e) }
  run(options) catch e {
    return match e {
      Incomplete(incomplete) => io.report(1, "braid: {explain(incomplete, options)}")
      io.Error(reason) => io.report(1, "braid: {reason}")
    }
  }

  0
}
