// Spells out a set's answers, so that the teacher can mark without turning to each key.
import ./art { Owner }
import ./braid { Order, Swaps }
import ./checked { Checked }
import ./class_set { ClassSet }

// A row for each sheet, such as "1. 5-6-2-7 level 2: AD CE; level 5: DE BA".
pub fn rows(set: ClassSet) -> List<Text> {
  var listed = List<Text>()
  for at, sheet in set.sheets {
    listed.push("{at + 1}. {sheet.recipe.code()} {answer(sheet.made)}")
  }

  listed
}

fn answer(made: Checked) -> Text {
  var clouds = List<Text>(), order = braid.first_order
  for at, swaps in made.key {
    if made.puzzle.levels[at] is :cloud {
      clouds.push("level {at + 1}: {letter_pairs(order, swaps)}")
    }

    order = braid.swapped(order, swaps)
  }

  clouds.join("; ")
}

// A level's swaps from left to right, each as its two lines' letters as they stand just above it.
fn letter_pairs(above: Order, swaps: Swaps) -> Text {
  var pairs = List<Text>()
  for gap in 0..braid.max_lines - 1 {
    if not braid.has_swap(swaps, gap) { continue }
    pairs.push(Owner.all[above[gap]].letter() + Owner.all[above[gap + 1]].letter())
  }

  pairs.join(" ")
}
