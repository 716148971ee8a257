// The command line, and what it asks for.
//
// braid [--lines N] [--levels N] [--clouds N | --hide LEVELS] [--seed N]
//       [--pupils N [--swaps N]] [--out FOLDER]
import cli
import ./braid { LineCount }
import ./class_set { PupilCount }
import ./level_list { LevelList }
import ./recipes { CloudCount, Clouds, LevelCount, Recipe }

// Short enough to copy from a printed sheet.
const random_seeds = 1_000_000

// Makes a puzzle of kite lines with some crossings hidden by clouds, and saves it and its key as
// SVG. With --pupils, makes a set for a whole class, and saves its puzzles and keys as HTML.
pub data Options {
  lines: LineCount = 5,    // how many kites
  levels: LevelCount = 6,  // how many levels of swaps
  clouds: CloudCount?,     // how many levels to hide, if the answer stays unique (2 by default)
  hide: LevelList?,        // which levels to hide, such as 2,4, in place of --clouds
  seed: Size?,             // repeats a puzzle (random if left out)
  pupils: PupilCount?,     // makes a set with this many sheets, from --seed upward
  swaps: Int?,             // how many swaps each sheet of a set hides (chosen if left out)
  out: cli.File?,          // where to save (the current folder if left out)
}
  where hide is none or clouds is none, "--hide can't be given with --clouds",
    hide is not some(listed) or listed.indexes.all(at => at < levels),
    "--hide lists a level that's more than --levels",
    clouds is not some(count) or count <= levels, "--clouds is more than --levels",
    swaps is none or pupils is not none, "--swaps needs --pupils",
    swaps is not some(total) or can_hold(asked_for(clouds, hide), total, lines),
    "--swaps must be from clouds to clouds x (lines / 2, rounded down)"

pub Options is cli.Cli { hide as "--hide LEVELS", out as "-o --out FOLDER" }

fn asked_for(count: CloudCount?, hide: LevelList?) -> Clouds {
  if hide is some(listed) { :on(listed) } else { :anywhere(count else 2) }
}

fn can_hold(clouds: Clouds, swaps: Int, lines: LineCount) -> Bool {
  clouds.count() <= swaps <= clouds.count() * (lines / 2)
}

// Without --seed, each call draws a new one.
pub fn Options.choose_recipe(self) -> Recipe {
  seed = @seed else Random.below(random_seeds)
  Recipe { lines: @lines, levels: @levels, clouds: asked_for(@clouds, @hide), seed }
}

pub fn Options.folder(self) -> Path {
  if @out is some(named) { named.path() } else { "." }
}
