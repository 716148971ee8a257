import file_details
import system
import server/scenarios { CommandResult, read_file, run_command, write_file }
import ./main { expect_failure, read_saved, with_tool }
import ./maker
import ./samples { recipe_for }

// The options for a run, and the names of the two files that it saves.
data Job { options: Text, puzzle: Text, key: Text }

fn puzzle_job(options: Str, code: Str) -> Job {
  Job { options, puzzle: "braid-{code}-puzzle.svg", key: "braid-{code}-key.svg" }
}

fn set_job(options: Str, name: Str) -> Job {
  Job { options, puzzle: "braid-set-{name}-puzzles.html", key: "braid-set-{name}-keys.html" }
}

// Runs the test for a puzzle, for one with listed levels, and for a set.
fn each_job() -> Job {
  each(
    puzzle_job("--seed 3", "5-6-2-3"),
    puzzle_job("--hide 2,4 --seed 7", "5-6-h2.4-7"),
    set_job("--pupils 3 --seed 3", "5-6-2-3-3-3"),
  )
}

test "a run replaces its own two sheets, and no others" with scenarios {
  sheet = each("puzzle", "key")
  (own, other) = ("braid-5-6-2-3-{sheet}.svg", "braid-5-6-2-4-{sheet}.svg")
  with_tool(() => {
    write_file(own, "earlier")
    write_file(other, "earlier")
    expect run_command("--seed 3").exit_code == 0
    svg = read_saved(own)
    expect svg.starts_with("<svg") and svg.contains("Puzzle 5-6-2-3<")
    expect read_file(other) == "earlier"
  })
}

test "a run saves just its two files, even through a link to a folder elsewhere" with scenarios {
  job = each_job()
  with_tool(() => {
    write_file("/usb/class/notes.txt", "")
    file_details.make_symlink("/usb/class", "sheets")
    result = run_command("{job.options} -o sheets")
    expect result.exit_code == 0 and result.stderr == ""
    expect io.list_names("/usb/class") == [job.key, job.puzzle, "notes.txt"]
  })
}

test "both files are saved wherever --out leads, however it gets there" with scenarios {
  job = each_job()
  folder = each("/here/class", "/usb/class")
  link = each("/here/link", "/here/school/link", "/other/link")
  named = each(folder, link)
  start = if named.starts_with("/here/") { each("/here/", "", "./") } else { each("/", "../") }
  spelled = start + named.trim_prefix("/here").trim_prefix("/")
  below = each("", "/", "/new/folder")
  with_tool(() => {
    for place in [folder, "/here/school", "/other"] { write_file("{place}/notes.txt", "") }
    file_details.make_symlink(system.any_path(folder), system.any_path(link))
    result = run_command("{job.options} -o {spelled}{below}")
    expect result.exit_code == 0 and result.stderr == ""
    for name in [job.puzzle, job.key] {
      expect read_file("{folder}{below.trim_suffix("/")}/{name}") is not none
    }
  })
}

test "a link that has either file's name is refused, and not followed" with scenarios {
  job = each_job()
  name = each(job.puzzle, job.key)
  (out, folder) = each(("", "/here"), (" -o sheets", "/here/sheets"))
  target = each("/here/marks.txt", "/here/sheets/marks.txt", "/usb/marks.txt")
  with_tool(() => {
    write_file(target, "marks")
    write_file("{folder}/notes.txt", "")
    file_details.make_symlink(system.any_path(target), system.any_path("{folder}/{name}"))
    result = run_command(job.options + out)
    expect result.exit_code == 1 and result.stdout == ""
    expect read_file(target) == "marks"
  })
}

test "reports a folder that it can't save in" with scenarios {
  arguments = each("-o taken", "--pupils 3 --seed 3 -o taken")
  with_tool(() => {
    write_file("taken", "")
    expect_failure(arguments, exit_code: 1, "\"taken\": it isn't a folder")
  })
}

test "if the key can't be saved, neither is the puzzle" with scenarios {
  job = each_job()
  with_tool(() => {
    write_file("{job.key}/in-the-way", "")
    expect_failure(job.options, exit_code: 1, "\"./{job.key}\": it's a folder")
  })
}

test "reports a puzzle that can't be saved after its key was" with scenarios {
  job = each_job()
  with_tool(() => {
    write_file("{job.puzzle}/in-the-way", "")
    expect run_command(job.options)
      == CommandResult { exit_code: 1, stderr: "braid: \"./{job.puzzle}\": it's a folder\n" }
    expect read_file(job.key) is not none
  })
}

// Runs the test for the smallest puzzle and for a set of two such, which are quick to simulate.
// Returns the job, and what its puzzle's file and its key's should hold.
fn each_small_job() -> (Job, Text, Text) {
  (options, code) = ("--lines 3 --levels 2 --clouds 1 --seed 0", "3-2-1-0")
  recipe = recipe_for(3, 2, 1, 0)
  (made, set) = (maker.make(recipe), class_set.choose(recipe, 2, none))
  each(
    (puzzle_job(options, code), sheets.puzzle_svg(made.puzzle, code), sheets.key_svg(made, code)),
    (
      set_job("{options} --pupils 2", "{code}-1-2"),
      booklets.puzzles_html(set),
      booklets.keys_html(set),
    ),
  )
}

test "no kill, power cut or failing disk leaves a puzzle without its key, or half a file"
    with scenarios {
  (job, whole_puzzle, whole_key) = each_small_job()
  with_tool(() => {
    result = simulate(() => run_command("{job.options} -o sheets"))

    // The second look sees only what has reached the disk.
    for is_after_power_cut in [false, true] {
      if is_after_power_cut { scenarios.power_loss() }
      (puzzle, key) = (read_file("sheets/{job.puzzle}"), read_file("sheets/{job.key}"))
      expect key is none or key == whole_key
      expect puzzle is none or puzzle == whole_puzzle
      expect puzzle is none or key is not none
      expect result.exit_code != 0 or puzzle is not none
    }
  })
}

test "two runs can save in the same new folder at once" with scenarios {
  options = each("-o sheets", "--pupils 2 -o sheets")
  other_seed = each(3, 4)
  with_tool(() => scenarios.check_concurrent("--seed 3 {options}", "--seed {other_seed} {options}"))
}
