import ./braid { LineCount }
import ./model
import ./puzzle { hide }

fn is_ambiguous(lines: LineCount, key: [Swaps], clouds: [Int]) -> Bool {
  has_second_answer(hide(lines, key, clouds), key)
}

test "a single cloud has one answer" { expect not is_ambiguous(4, [0b101, 0b010], [0]) }

test "two swaps that share a line can only come in one order" {
  expect not is_ambiguous(3, [0b01, 0b10], [0, 1])
}

test "two swaps that share no line could be in either cloud" {
  expect is_ambiguous(4, [0b001, 0b100], [0, 1])
}

test "three lines can be reversed from the left or from the right" {
  expect is_ambiguous(3, [0b01, 0b10, 0b01], [0, 1, 2])
}

test "an answer that leaves a cloud empty counts too" {
  // Both swaps could be in the first cloud, and that is the only other answer.
  key: List<Swaps> = [0b0001, 0b0010, 0b1000]
  expect is_ambiguous(5, key, [0, 2])
  expect model.count_answers(hide(5, key, [0, 2])) == 2
}

test "a placement with another number of swaps isn't an answer" {
  // Two empty clouds would give the same final order.
  key: List<Swaps> = [0b01, 0b01, 0b01]
  expect not is_ambiguous(3, key, [0, 2])
}

test "agrees with the slow solver on every puzzle of four lines and four levels" {
  choices = braid.all_swaps(4)
  var unique = 0, ambiguous = 0
  for number in 0..choices.size.pow(4) {
    key = List.filled_by(4, at => choices[number / choices.size.pow(at) % choices.size])
    for mask in 0..16 {
      puzzle = hide(4, key, [0, 1, 2, 3].filter(at => (mask >> at) % 2 == 1))
      answers = model.count_answers(puzzle)
      expect answers >= 1
      expect has_second_answer(puzzle, key) == (answers > 1)
      if answers == 1 { unique += 1 } else { ambiguous += 1 }
    }
  }

  expect unique > 1000 and ambiguous > 1000
}

test "agrees with the slow solver on wider and longer puzzles" (
  lines: LineCount,
  picks: [u8; 7],
  clouds: [u8; 3],
) {
  choices = braid.all_swaps(lines)
  key = picks.map(pick => choices[pick % choices.size])
  puzzle = hide(lines, key, clouds.map(at => at % key.size))
  expect has_second_answer(puzzle, key) == (model.count_answers(puzzle) > 1)
}
