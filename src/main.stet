// Makes a puzzle or a set, saves it with its key, and says what it made.
import cli
import io
import system
import ./braid
import ./checked { Checked }
import ./class_set { ClassSet, Incomplete }
import ./maker { Clouds, Recipe }
import ./marking
import ./options { Options }
import ./puzzle { Puzzle }
import ./saving { FilePair }

fn run(options: Options) {
  (recipe, folder) = (options.choose_recipe(), options.folder())
  if options.pupils is some(pupils) {
    deliver_set(class_set.choose(recipe, pupils, options.swaps), folder)
  } else {
    deliver_puzzle(maker.make(recipe), recipe, folder)
  }
}

fn deliver_puzzle(made: Checked, recipe: Recipe, folder: Path) {
  (code, hidden) = (recipe.code(), made.puzzle.cloud_count())
  summary = "Puzzle {code} hides {swaps_behind_clouds(made.puzzle.hidden_swaps, hidden)}."
  save_and_print(FilePair.for_puzzle(made, code, folder), [summary])
  if hidden < recipe.clouds.count() {
    reason = why_short(made.puzzle, recipe.clouds)
    io.print_error("braid: only {hidden} of the {recipe.clouds.count()} clouds fit, since {reason}")
  }
}

fn why_short(puzzle: Puzzle, clouds: Clouds) -> Text {
  visible: Text = match clouds {
    :anywhere(_) => "any other level"
    :on(listed) => {
      left = listed.numbers.filter(number => puzzle.levels[number - 1] is not :cloud)
      "level {left.map(number => "{number}").join(" or ")} as well"
    }
  }

  "hiding {visible} would allow a second answer"
}

fn deliver_set(set: ClassSet, folder: Path) {
  count = set.sheets.size.with_noun("sheet", "sheets")
  hidden = swaps_behind_clouds(set.swaps, set.start.clouds.count())
  var summary: List<Text> = ["Set {set.name()} has {count}, each hiding {hidden}."]
  summary += marking.rows(set)
  save_and_print(FilePair.for_set(set, folder), summary)
}

fn swaps_behind_clouds(swaps: Int, clouds: Int) -> Text {
  "{swaps.with_noun("swap", "swaps")} behind {clouds.with_noun("cloud", "clouds")}"
}

// Nothing is printed unless both files were saved.
fn save_and_print(files: FilePair, summary: [Text]) {
  files.save()
  for line in summary { Console.print(line) }
  Console.print("{files.puzzle.path}")
  Console.print("{files.key.path}")
}

// Says how far the search for a set got, and what to change.
fn explain(incomplete: Incomplete, options: Options) -> LogLine {
  ending = match incomplete.limit {
    :seeds_tried => {
      advice = advise(easier_sets(incomplete, options), options)
      "in {class_set.max_seeds} seeds; {advice}"
    }
    :short_of_clouds => {
      advice = advise(["fewer --clouds"], options)
      "before {class_set.max_short} puzzles fell short of clouds; {advice}"
    }
    :last_seed => "up to the largest seed; try a lower --seed"
  }

  system.unquoted_line("the set reached only {incomplete.longest} of {incomplete.pupils} {ending}")
}

// Leaving out --swaps comes first, since that keeps the lesson as it was asked for.
fn advise(changes: [Text], options: Options) -> Text {
  if options.swaps is none { return "try {changes.join(", or ")}" }
  if changes.is_empty() { return "try leaving out --swaps" }
  "try leaving out --swaps, or else {changes.join(", or ")}"
}

// The changes that might help a set that ran out of seeds, apart from those that can't be made.
// Without --hide or --swaps, such a set has at least one sheet, so there's always some advice.
fn easier_sets(incomplete: Incomplete, options: Options) -> List<Text> {
  var changes = List<Text>(), can_grow = List<Text>()
  if incomplete.longest > 0 { changes.push("fewer --pupils") }
  if options.hide is some(listed) {
    which = if listed.numbers.size > 1 { "fewer or other" } else { "other" }
    changes.push("{which} levels in --hide")
  }

  if options.lines < braid.max_lines { can_grow.push("--lines") }
  if options.levels < maker.max_levels { can_grow.push("--levels") }
  if not can_grow.is_empty() { changes.push("more {can_grow.join(" or ")}") }
  changes
}

fn main() -> u8 {
  options = cli.read<Options>("braid", reject_repeats: true) catch e { return cli.report(e) }
  run(options) catch e {
    return match e {
      Incomplete(incomplete) => io.report(1, "braid: {explain(incomplete, options)}")
      io.Error(reason) => io.report(1, "braid: {reason}")
    }
  }

  0
}
