// The levels that the teacher wants hidden.
//
// A level's number counts from 1, as on a sheet. Its index counts from 0, as in the rest of the
// program. This module turns numbers into indexes as they're read, and back as they're written.

// The indexes are kept in rising order, so that neither a puzzle nor its code can depend on the
// order that the levels were typed in.
pub type LevelList { pub readonly indexes: List<Int> }
  claim @indexes.size >= 1 and every at in @indexes { at >= 0 }
  claim every position, at in @indexes {
    every earlier in 0..position { @indexes[earlier] < at }
  }

spec fn LevelList.numbers(self) -> [Int] { @indexes.map(at => at + 1) }

// Returns none if there's no level, if one is below 1, or if one comes twice.
pub fn LevelList.from_numbers(typed: [Int]) -> LevelList? {
  claim (result is not none)
    == (typed.size >= 1
      and typed.all(number => number >= 1)
      and typed.all_distinct(number => number))
  claim if result is some(listed) { is_permutation(listed.numbers(), typed) }

  numbers = typed.sorted()
  if (try numbers.first()) < 1 { return none }
  for at in 1..numbers.size {
    if numbers[at - 1] == numbers[at] { return none }
  }

  LevelList { indexes: numbers.map(number => number - 1) }
}

pub proof fn order_is_ignored(typed: [Int], retyped: [Int]) {
  require is_permutation(typed, retyped)
  claim LevelList.from_numbers(typed) == LevelList.from_numbers(retyped)

  // The same numbers have only one rising order, and one list has a repeat only if the other does.
  permutation_distinct(typed, retyped, number => number)
  if LevelList.from_numbers(typed) is some(one) and LevelList.from_numbers(retyped) is some(other) {
    permutation_sorted(one.numbers(), other.numbers(), (a, b) => a < b)
  }
}

// Writes the numbers of the levels that have these indexes.
pub fn join_numbers(indexes: [Int], separator: Str) -> Text {
  indexes.map(at => "{at + 1}").join(separator)
}

pub LevelList is Shown {
  fn text(self) -> Text { join_numbers(@indexes, ",") }
}

pub LevelList is FromText {
  misfit = "must list levels from 1 to --levels, once each, with commas between them"

  fn read(text: Str) -> LevelList? {
    var typed = List<Int>()
    for item in text.split(',') { typed.push(try item.to_int()) }
    LevelList.from_numbers(typed)
  }
}
