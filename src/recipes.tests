// A code has to remake its puzzle, and a set's name its set, in every later version too.
import server/scenarios { CommandResult, run_command, write_file }
import ./main { read_saved, with_tool }
import ./reading { Picture, cloudy_levels, read_picture }
import ./samples { recipe_hiding }

test "a code has the listed levels in rising order" {
  expect recipe_hiding(7, 12, [12, 9, 10], 1).code() == "7-12-h9.10.12-1"
  expect recipe_hiding(5, 6, [3], 14).code() == "5-6-h3-14"
}

fn options_for(code: Str) -> Text {
  [lines, levels, clouds, seed] = code.split('-').list() else panic("a code has four parts")
  hidden = if clouds.strip_prefix("h") is some(listed) {
    "--hide {listed.replace(".", ",")}"
  } else {
    "--clouds {clouds}"
  }

  "--lines {lines} --levels {levels} {hidden} --seed {seed}"
}

test "a puzzle with a random seed can be made again from its code" with scenarios {
  with_tool(() => {
    first = run_command("--lines 4 --levels 5 --clouds 1")
    code = first.stdout.words().list()[1]
    expect code.starts_with("4-5-1-")

    seed = code.trim_prefix("4-5-1-")
    expect run_command("--lines 4 --levels 5 --clouds 1 --seed {seed} -o new/folder").exit_code == 0
    for sheet in ["puzzle", "key"] {
      name = "braid-{code}-{sheet}.svg"
      expect read_saved(name) == read_saved("new/folder/{name}")
    }
  })
}

test "a set with a random seed can be made again from its name, which replaces its files"
    with scenarios {
  with_tool(() => {
    first = run_command("--pupils 4")
    name = first.stdout.words().list()[1]
    ["5", "6", "2", seed, swaps, "4"] = name.split('-').list() else panic("{name} isn't this set's")
    files = ["puzzles", "keys"].map(kind => "braid-set-{name}-{kind}.html")
    saved = files.map(file => read_saved(file))
    for file in files { write_file(file, "earlier") }

    expect run_command("--seed {seed} --swaps {swaps} --pupils 4") == first
    expect files.map(file => read_saved(file)) == saved
  })
}

test "a lost sheet and its key can be made again from its code" with scenarios {
  with_tool(() => {
    expect run_command("--pupils 3 --seed 3").exit_code == 0
    expect run_command("--seed 9") == CommandResult {
      stdout: "Puzzle 5-6-2-9 hides 3 swaps behind 2 clouds.\n./braid-5-6-2-9-puzzle.svg\n./braid-5-6-2-9-key.svg\n",
    }

    for sheet in ["puzzle", "key"] {
      svg = read_saved("braid-5-6-2-9-{sheet}.svg")
      expect read_saved("braid-set-5-6-2-3-3-3-{sheet}s.html").contains(svg)
    }
  })
}

test "a class gets the listed levels hidden, and each row's code remakes its sheet" with scenarios {
  with_tool(() => {
    printed = run_command("--hide 6,1 --seed 24 --pupils 3").stdout
    for row in printed.lines()[1..4] {
      code = row.words().list()[1]
      expect run_command(options_for(code)).exit_code == 0
      for sheet in ["puzzle", "key"] {
        svg = read_saved("braid-{code}-{sheet}.svg")
        expect cloudy_levels(svg) == [1, 6]
        expect read_saved("braid-set-5-6-h1.6-24-2-3-{sheet}s.html").contains(svg)
      }
    }
  })
}

// Each line has a code, and the braid that it has always made. Teachers may hold such codes on
// paper, so if one of these changes, mend the program and not the file.
const printed_codes: Str = embed "printed_codes.txt"

// For each level, the gaps that have a swap, in parentheses if they're behind a cloud.
fn describe_braid(key: Picture) -> Text {
  List
    .filled_by(key.rules.size - 1, at => {
      swaps = key.swaps_on(at) else panic("the key leaves out level {at}")
      gaps =
        List.filled_by(key.kites.size, gap => if (swaps >> gap) % 2 == 1 { "{gap}" } else { "" })
      if key.cloud_on(at) is not none { "({gaps.join("")})" } else { gaps.join("") }
    })
    .join(" ")
}

test "a code that was printed earlier still makes the same puzzle" with scenarios {
  (code, expected) = each(printed_codes.lines()).cut(' ')
  with_tool(() => {
    expect run_command(options_for(code)).exit_code == 0
    key = read_saved("braid-{code}-key.svg")
    expect describe_braid(read_picture(key)) == expected

    // The code has the clouds that were asked for, even if fewer fit.
    puzzle = read_saved("braid-{code}-puzzle.svg")
    expect key.contains(">Puzzle {code}<") and puzzle.contains(">Puzzle {code}<")
  })
}

// Teachers may hold these sets on paper too, so if a seed changes, mend the program and not the
// list.
test "a set's name that was printed earlier still makes the same sheets" with scenarios {
  (code, swaps, seeds) = each(
    ("5-6-2-0", 2, "0 1 2 3 4 10 13 14 15 16 19 20 23 24 26 27 29 32 33 35 39 40 44 45 46 47 54"),
    ("5-6-5-0", 9, "3 16 58 79 96 110 145 161"),
    ("4-7-6-55", 11, "58 76"),
    ("5-6-h3-0", 1, "0 1 5 6 8 11 15 19 20 21 22 23"),
    ("5-6-h1.6-0", 3, "5 7 10 15 20 21 22 24 25 30"),
    ("5-6-h3.4-0", 2, "1 12 19 21 26 28"),
    ("7-12-h9.10.12-1", 7, "1 3"),
  )
  pupils = seeds.words().count()
  with_tool(() => {
    printed = run_command("{options_for(code)} --swaps {swaps} --pupils {pupils}").stdout
    expect printed.starts_with("Set {code}-{swaps}-{pupils} has ")
    expect printed.lines()[1..pupils + 1].map(row => "{row.words().list()[1]}")
      == seeds.words().map(seed => "{code.cut_last('-').0}-{seed}")
  })
}
