// The two files that a run saves: their names, what they hold, and the order they're saved in.
import io
import ./booklets
import ./checked { Checked }
import ./class_set { ClassSet }
import ./sheets

pub data OutputFile { path: Path, contents: Text }

// A puzzle and its key, or a set's puzzles and their keys. The names hold the whole code or the
// set's whole name, so one pair never replaces a different one.
pub type FilePair { folder: Path, pub readonly puzzle: OutputFile, pub readonly key: OutputFile }

pub fn FilePair.for_puzzle(made: Checked, code: Str, folder: Path) -> FilePair {
  FilePair {
    folder,
    puzzle: OutputFile {
      path: "{folder}/braid-{code}-puzzle.svg",
      contents: sheets.puzzle_svg(made.puzzle, code),
    },
    key: OutputFile { path: "{folder}/braid-{code}-key.svg", contents: sheets.key_svg(made, code) },
  }
}

pub fn FilePair.for_set(set: ClassSet, folder: Path) -> FilePair {
  FilePair {
    folder,
    puzzle: OutputFile {
      path: "{folder}/braid-set-{set.name()}-puzzles.html",
      contents: booklets.puzzles_html(set),
    },
    key: OutputFile {
      path: "{folder}/braid-set-{set.name()}-keys.html",
      contents: booklets.keys_html(set),
    },
  }
}

// The key goes first, so that a failure never leaves a puzzle without one.
pub fn FilePair.save(self) {
  io.make_folders(@folder)
  io.save(@key.path, @key.contents)
  io.save(@puzzle.path, @puzzle.contents)
}
