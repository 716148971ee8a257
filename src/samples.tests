// Recipes for the tests. The arguments come in the order of a printed code, such as 5-6-2-3.
import ./braid { LineCount }
import ./level_list { LevelList }
import ./recipes { CloudCount, LevelCount, Recipe }

// The slow solver and the slow chooser take too long with more clouds than this.
pub type FewClouds = Int where 1 <= it <= 3

// What --clouds asks for.
pub fn recipe_for(lines: LineCount, levels: LevelCount, clouds: CloudCount, seed: Int) -> Recipe {
  Recipe { lines, levels, clouds: :anywhere(clouds), seed }
}

// What --hide asks for, with the levels numbered from 1.
pub fn recipe_hiding(lines: LineCount, levels: LevelCount, numbers: [Int], seed: Int) -> Recipe {
  listed = LevelList.from_numbers(numbers) else panic("{numbers} isn't a list of levels")
  Recipe { lines, levels, clouds: :on(listed), seed }
}
