// Makes a puzzle or a set, saves it with its key, and says what it made.
import cli
import io
import ./advice
import ./checked { Checked }
import ./class_set { ClassSet, Incomplete }
import ./maker
import ./marking
import ./options { Options }
import ./recipes { Recipe }
import ./saving { FilePair }

fn main() -> u8 {
  options = cli.read<Options>("braid", reject_repeats: true) catch e { return cli.report(e) }
  recipe = options.choose_recipe()
  run(recipe, options) catch e {
    return match e {
      Incomplete(incomplete) =>
        io.report(1, "braid: {advice.incomplete_set_error(incomplete, recipe, options.swaps)}")
      io.Error(reason) => io.report(1, "braid: {reason}")
    }
  }

  0
}

fn run(recipe: Recipe, options: Options) {
  if options.pupils is some(pupils) {
    deliver_set(class_set.choose(recipe, pupils, options.swaps), options.folder())
  } else {
    deliver_puzzle(maker.make(recipe), recipe, options.folder())
  }
}

fn deliver_puzzle(made: Checked, recipe: Recipe, folder: Path) {
  code = recipe.code()
  hidden = swaps_behind_clouds(made.puzzle.hidden_swaps, made.puzzle.cloud_count())
  save_and_print(FilePair.for_puzzle(made, code, folder), ["Puzzle {code} hides {hidden}."])
  if advice.missing_clouds_warning(made.puzzle, recipe.clouds) is some(warning) {
    io.print_error("braid: {warning}")
  }
}

fn deliver_set(set: ClassSet, folder: Path) {
  count = set.sheets.size.with_noun("sheet", "sheets")
  hidden = swaps_behind_clouds(set.swaps, set.start.clouds.count())
  var summary: List<Text> = ["Set {set.name()} has {count}, each hiding {hidden}."]
  summary += marking.rows(set)
  save_and_print(FilePair.for_set(set, folder), summary)
}

fn swaps_behind_clouds(swaps: Int, clouds: Int) -> Text {
  "{swaps.with_noun("swap", "swaps")} behind {clouds.with_noun("cloud", "clouds")}"
}

// Nothing is printed unless both files were saved.
fn save_and_print(files: FilePair, summary: [Text]) {
  files.save()
  for line in summary { Console.print(line) }
  Console.print("{files.puzzle.path}")
  Console.print("{files.key.path}")
}
