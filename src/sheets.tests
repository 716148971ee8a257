import ./braid { LineCount }
import ./maker { make }
import ./puzzle { hide }
import ./reading { Strand, attribute, letter, numbers, pieces, printed_labels, read_picture }
import ./recipes { LevelCount }
import ./samples { recipe_for }

const letters = "ABCDEFGH"

test "the puzzle sheet shows the puzzle that was checked" (
  lines: LineCount,
  levels: LevelCount,
  seed: Int,
) {
  puzzle = make(recipe_for(lines, levels, 2, seed)).puzzle
  svg = puzzle_svg(puzzle, "code")
  picture = read_picture(svg)

  expect svg.contains(" exactly {puzzle.hidden_swaps} swap")
  expect picture.kites.map(kite => kite.letter).join("") == letters[..lines]
  expect picture.kites.map(kite => kite.x).is_sorted() and picture.owners.size == lines
  for place, owner in picture.owners {
    kite = picture.kites[puzzle.final_order[place]]
    expect picture.place_at(owner.x) == place and owner.letter == kite.letter
    expect owner.color == kite.color
  }

  expect picture.rules.size == levels + 1 and picture.clouds.size == puzzle.cloud_count()
  for at, level in puzzle.levels {
    expect (picture.cloud_on(at) is not none) == (level is :cloud)
    match level {
      :visible(swaps) => expect picture.swaps_on(at) == Int(swaps)
      :cloud => expect picture.swaps_on(at) is none
    }
  }
}

test "the puzzle sheet's lines are one color, and go straight into a cloud" {
  picture = read_picture(puzzle_svg(hide(4, [0b101, 0b010, 0b001], [0, 2]), "code"))
  expect picture.strands.all(strand => strand.color == ink)

  slanted = picture.strands.filter(strand => strand.from.0 != strand.to.0)
  expect slanted.map(strand => picture.level_at(strand.from.1)) == [1, 1]
}

test "the total is worded for one cloud or several" {
  expect puzzle_svg(hide(3, [0b01, 0b10], [0]), "").contains("The cloud hides exactly 1 swap.")
  expect puzzle_svg(hide(3, [0b01, 0b10], [0, 1]), "").contains("the clouds hide exactly 2 swaps.")
}

test "on the key, each kite's color and letter can be followed down to its owner" (
  lines: LineCount,
  levels: LevelCount,
  seed: Int,
) {
  svg = key_svg(make(recipe_for(lines, levels, 2, seed)), "code")
  picture = read_picture(svg)
  beads = pieces(svg, `<g class="bead"`)
    .map(bead => ((numbers(bead, "cx")[0], numbers(bead, "cy")[0]), letter(bead)))
  expect Set.of(picture.kites.map(kite => kite.color)).size == lines

  for kite in picture.kites {
    var end = (kite.x, picture.rules[0])
    for _ in 0..levels {
      [strand] =
        picture.strands.filter(one => one.from == end) else panic("the line breaks at {end}")
      expect strand.color == kite.color
      end = strand.to
      expect beads.has((end, kite.letter))
    }

    expect picture.owners.any(owner => owner.x == end.0 and owner.letter == kite.letter)
  }
}

test "the key draws the answer, and rings just the swaps that were hidden" (
  lines: LineCount,
  levels: LevelCount,
  seed: Int,
) {
  made = make(recipe_for(lines, levels, 2, seed))
  svg = key_svg(made, "code")
  picture = read_picture(svg)

  var ringed = List.filled(levels, 0)
  for ring in pieces(svg, `<circle class="highlight"`) {
    gap = picture.kites.count(kite => kite.x < numbers(ring, "cx")[0]) - 1
    ringed[picture.level_at(numbers(ring, "cy")[0])] += 1 << gap
  }

  expect svg.contains(" {made.puzzle.hidden_swaps} hidden swap")
  for at, swaps in made.key {
    expect picture.swaps_on(at) == Int(swaps)
    expect ringed[at] == if made.puzzle.levels[at] is :cloud { Int(swaps) } else { 0 }
  }
}

// Runs the test once for each size, with one to three clouds.
fn each_size() -> Checked {
  (lines, levels) = (each(3..=8), each(2..=16))
  make(recipe_for(lines, levels, min(levels, 1 + (lines + levels) % 3), seed: levels))
}

test "each line has two loose ends in every cloud, with room to draw between them" {
  puzzle = each_size().puzzle
  svg = puzzle_svg(puzzle, "code")
  picture = read_picture(svg)

  // A cloud would cover anything that was drawn before it.
  over_clouds = pieces(svg, `<path class="cloud"`).last() else panic("there's no cloud")
  strands = read_picture(over_clouds).strands
  dots = pieces(over_clouds, "<circle").map(dot => (numbers(dot, "cx")[0], numbers(dot, "cy")[0]))
  expect dots.size == 2 * puzzle.lines * puzzle.cloud_count()

  for at, level in puzzle.levels {
    if level is not :cloud { continue }
    cloud = picture.cloud_on(at) else panic("level {at} has no cloud")
    ends = strands.filter(one => picture.level_at(one.from.1) == at).sorted_by(one => one.from)
    expect ends.size == 2 * puzzle.lines and ends.all(one => one.color == ink)
    for place, kite in picture.kites {
      (upper, lower) = (ends[2 * place], ends[2 * place + 1])
      expect upper.from == (kite.x, picture.rules[at])
        and lower.to == (kite.x, picture.rules[at + 1])
      for (x, y) in [upper.to, lower.from] {
        expect x == kite.x and dots.has((x, y))
        expect cloud.left < x < cloud.right and cloud.top < y < cloud.bottom
      }

      expect lower.from.1 - upper.to.1 > (picture.rules[at + 1] - picture.rules[at]) / 2
    }
  }
}

test "the key's clouds, levels, kites and owners are just where the puzzle's are" {
  made = each_size()
  (puzzle, key) =
    (read_picture(puzzle_svg(made.puzzle, "code")), read_picture(key_svg(made, "code")))
  expect key.clouds.size == made.puzzle.cloud_count() and key.clouds == puzzle.clouds
  expect key.rules == puzzle.rules and key.kites == puzzle.kites and key.owners == puzzle.owners
}

test "on the key, no cloud covers a line or a ring" {
  svg = key_svg(make(recipe_for(5, 7, 3, 0)), "code")
  drawn_later = svg.cut_text(each(`class="strand"`, `class="highlight"`)).1
  expect drawn_later is some(rest) and not rest.contains(`class="cloud"`)
}

test "on both sheets, the line that moves right passes over the other" {
  made = each_size()
  swaps = made.key.sum(level => braid.swap_count(level))
  expect count_right_over_left(key_svg(made, "code")) == swaps
  expect count_right_over_left(puzzle_svg(made.puzzle, "code")) == swaps - made.puzzle.hidden_swaps
}

// Counts the crossings where the line that moves left is drawn first, then cut by a wider stroke in
// the color behind it, and then the other line is drawn along that cut.
fn count_right_over_left(svg: Str) -> Int {
  picture = read_picture(svg)
  paths = pieces(svg, "<path")
  ends = paths.map(path => match numbers(path, "d") {
    [x, y, _, _, _, _, end_x, end_y] => some(((x, y), (end_x, end_y)))
    else => none
  })

  picture.strands.filter(one => one.to.0 > one.from.0).count(right => {
    under = ends.find(((right.to.0, right.from.1), (right.from.0, right.to.1))) else return false
    cut = paths.find_where(path => is_cut_for(right, path)) else return false
    over = ends.find((right.from, right.to)) else return false
    is_ringed = picture.cloud_on(picture.level_at(right.from.1)) is not none
    under < cut < over
      and attribute(paths[cut], "stroke") == (if is_ringed { art.highlighter } else { art.sky })
      and numbers(paths[cut], "stroke-width")[0] > numbers(paths[over], "stroke-width")[0]
  })
}

// Whether a path is a straight stroke that runs down to the right through the middle of a strand.
fn is_cut_for(strand: Strand, path: Str) -> Bool {
  [x, y, end_x, end_y] = numbers(path, "d") else return false
  middle = ((strand.from.0 + strand.to.0) / 2, (strand.from.1 + strand.to.1) / 2)
  x < end_x and y < end_y and ((x + end_x) / 2, (y + end_y) / 2) == middle
}

test "the code is at the foot of both sheets" {
  made = each_size()
  for svg in [puzzle_svg(made.puzzle, "7-9-3-42"), key_svg(made, "7-9-3-42")] {
    labels = pieces(svg, "<text")
    [code] = labels.filter(one => one.contains(">Puzzle 7-9-3-42</text>"))
      else panic("the code isn't there once")
    expect attribute(code, "fill") == ink

    // An owner's name is the lowest thing in the picture, and is placed from where their line ends.
    owner = pieces(svg, `<g class="owner"`)[0]
    names_y = numbers(owner, "transform")[1] + numbers(pieces(owner, "<text")[1], "y")[0]
    (y, size) = (numbers(code, "y")[0], numbers(code, "font-size")[0])
    expect names_y < y - size and y < numbers(svg, "viewBox")[3]
  }
}

test "at every size, the heading's lines and the code print at 8 point or more" {
  made = each_size()
  for svg in [puzzle_svg(made.puzzle, "code"), key_svg(made, "code")] {
    // The heading is all that's written before the sky is drawn.
    heading = printed_labels(svg.cut_text("fill=\"{art.sky}\"").0)
    code = printed_labels(svg).filter(((words, _)) => words == "Puzzle code")
    expect heading.size == 4 and code.size == 1
    for (_, points) in heading + code { expect points >= 8.0 }
  }
}

// Each case has the least width and height of a cloud on paper, in millimeters.
test "a cloud is printed large enough to draw in" {
  (lines, levels, width, height) = each(
    (3, 2, 67.0, 28.5),
    (5, 6, 114.4, 16.1),
    (6, 10, 108.9, 9.5),
    (7, 13, 95.2, 8.1),
    (3, 16, 41.0, 7.0),
    (8, 16, 84.1, 7.0),
  )
  svg = puzzle_svg(make(recipe_for(lines, levels, 1, 0)).puzzle, "code")
  cloud = read_picture(svg).clouds[0]
  expect F64(cloud.right - cloud.left) * reading.mm_per_unit(svg) >= width
  expect F64(cloud.bottom - cloud.top) * reading.mm_per_unit(svg) >= height
}
