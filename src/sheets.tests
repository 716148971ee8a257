import ./braid { LineCount }
import ./maker { LevelCount, Recipe, make }
import ./puzzle { hide }
import ./reading { letter, numbers, pieces, read_sheet }

const letters = "ABCDEFGH"

test "the puzzle sheet shows the puzzle that was checked" (
  lines: LineCount,
  levels: LevelCount,
  seed: Int,
) {
  puzzle = make(Recipe { lines, levels, clouds: 2, seed }).puzzle
  svg = puzzle_svg(puzzle, "code")
  sheet = read_sheet(svg)

  expect svg.contains(" exactly {puzzle.hidden_swaps} swap")
  expect sheet.kites.map(kite => kite.letter).join("") == letters[..lines]
  expect sheet.kites.map(kite => kite.x).is_sorted() and sheet.owners.size == lines
  for place, owner in sheet.owners {
    kite = sheet.kites[puzzle.final_order[place]]
    expect sheet.place_at(owner.x) == place and owner.letter == kite.letter
    expect owner.color == kite.color
  }

  expect sheet.rules.size == levels + 1
  for at, level in puzzle.levels {
    expect sheet.clouds.any(y => sheet.level_at(y) == at) == (level is :cloud)
    match level {
      :visible(swaps) => expect sheet.swaps_on(at) == Int(swaps)
      :cloud => expect sheet.swaps_on(at) is none
    }
  }
}

test "the puzzle sheet's lines are one color, and go straight into a cloud" {
  sheet = read_sheet(puzzle_svg(hide(4, [0b101, 0b010, 0b001], [0, 2]), "code"))
  expect sheet.strands.all(strand => strand.color == ink)

  slanted = sheet.strands.filter(strand => strand.from.0 != strand.to.0)
  expect slanted.map(strand => sheet.level_at(strand.from.1)) == [1, 1]
}

test "the total is worded for one cloud or several" {
  expect puzzle_svg(hide(3, [0b01, 0b10], [0]), "").contains("The cloud hides exactly 1 swap.")
  expect puzzle_svg(hide(3, [0b01, 0b10], [0, 1]), "").contains("the clouds hide exactly 2 swaps.")
}

test "on the key, each kite's color and letter can be followed down to its owner" (
  lines: LineCount,
  levels: LevelCount,
  seed: Int,
) {
  svg = key_svg(make(Recipe { lines, levels, clouds: 2, seed }), "code")
  sheet = read_sheet(svg)
  beads = pieces(svg, `<g class="bead"`)
    .map(bead => ((numbers(bead, "cx")[0], numbers(bead, "cy")[0]), letter(bead)))
  expect Set.of(sheet.kites.map(kite => kite.color)).size == lines

  for kite in sheet.kites {
    var end = (kite.x, sheet.rules[0])
    for _ in 0..levels {
      [strand] = sheet.strands.filter(one => one.from == end) else panic("the line breaks at {end}")
      expect strand.color == kite.color
      end = strand.to
      expect beads.has((end, kite.letter))
    }

    expect sheet.owners.any(owner => owner.x == end.0 and owner.letter == kite.letter)
  }
}

test "the key draws the answer, and rings just the swaps that were hidden" (
  lines: LineCount,
  levels: LevelCount,
  seed: Int,
) {
  made = make(Recipe { lines, levels, clouds: 2, seed })
  svg = key_svg(made, "code")
  sheet = read_sheet(svg)

  var ringed = List.filled(levels, 0)
  for ring in pieces(svg, `<circle class="highlight"`) {
    gap = sheet.kites.count(kite => kite.x < numbers(ring, "cx")[0]) - 1
    ringed[sheet.level_at(numbers(ring, "cy")[0])] += 1 << gap
  }

  expect svg.contains(" {made.puzzle.hidden_swaps} hidden swap")
  for at, swaps in made.key {
    expect sheet.swaps_on(at) == Int(swaps)
    expect ringed[at] == if made.puzzle.levels[at] is :cloud { Int(swaps) } else { 0 }
  }
}
