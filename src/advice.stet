// Words what the teacher is told when a puzzle or a set falls short of what was asked for.
import system
import ./braid
import ./class_set { Incomplete }
import ./level_list
import ./puzzle { Puzzle }
import ./recipes { Clouds, Recipe }

// Says why a puzzle has fewer clouds than were asked for. Returns none if it has them all.
pub fn missing_clouds_warning(puzzle: Puzzle, asked: Clouds) -> Text? {
  hidden = puzzle.cloud_count()
  if hidden >= asked.count() { return none }
  visible: Text = match asked {
    :anywhere(_) => "any other level"
    :on(listed) => {
      left = listed.indexes.filter(at => puzzle.levels[at] is not :cloud)
      "level {level_list.join_numbers(left, " or ")} as well"
    }
  }

  reason = "hiding {visible} would allow a second answer"
  "only {hidden} of the {asked.count()} clouds fit, since {reason}"
}

// Says how far the search for a set got, and what to change. `start` and `swaps` are what the
// search was given.
pub fn incomplete_set_error(incomplete: Incomplete, start: Recipe, swaps: Int?) -> LogLine {
  ending = match incomplete.limit {
    :seeds_tried => {
      advice = join_suggestions(changes_when_seeds_run_out(incomplete, start), swaps)
      "in {class_set.max_seeds} seeds; {advice}"
    }
    :short_of_clouds => {
      advice = join_suggestions(["fewer --clouds"], swaps)
      "before {class_set.max_short} puzzles fell short of clouds; {advice}"
    }
    :last_seed => "up to the largest seed; try a lower --seed"
  }

  system.unquoted_line("the set reached only {incomplete.longest} of {incomplete.pupils} {ending}")
}

// The changes that might help, apart from those that can't be made. Without --hide or --swaps, a
// set that ran out of seeds has at least one sheet, so there's always something to suggest.
fn changes_when_seeds_run_out(incomplete: Incomplete, start: Recipe) -> List<Text> {
  var changes = List<Text>(), can_grow = List<Text>()
  if incomplete.longest > 0 { changes.push("fewer --pupils") }
  if start.clouds is :on(_) {
    which = if start.clouds.count() > 1 { "fewer or other" } else { "other" }
    changes.push("{which} levels in --hide")
  }

  if start.lines < braid.max_lines { can_grow.push("--lines") }
  if start.levels < recipes.max_levels { can_grow.push("--levels") }
  if not can_grow.is_empty() { changes.push("more {can_grow.join(" or ")}") }
  changes
}

// Leaving out --swaps comes first, since that keeps the lesson as it was asked for.
fn join_suggestions(changes: [Text], swaps: Int?) -> Text {
  if swaps is none { return "try {changes.join(", or ")}" }
  if changes.is_empty() { return "try leaving out --swaps" }
  "try leaving out --swaps, or else {changes.join(", or ")}"
}
