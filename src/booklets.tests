import ./reading { pieces }
import ./samples { recipe_for }
import ./maker

fn three_sheets(seed: Int) -> ClassSet { class_set.choose(recipe_for(5, 6, 2, seed), 3, 3) }

test "each page has its number, and just the picture that its code makes alone" (seed: u32) {
  set = three_sheets(seed)
  puzzles = pieces(puzzles_html(set), `<section class="sheet">`)
  keys = pieces(keys_html(set), `<section class="sheet">`)
  expect puzzles.size == 3 and keys.size == 3
  for at in 0..3 {
    code = pieces(puzzles[at], ">Puzzle ")[0].cut('<').0
    own_seed = code.trim_prefix("5-6-2-").to_int() else panic("{code} isn't of this size")
    made = maker.make(recipe_for(5, 6, 2, own_seed))
    expect pictures(puzzles[at]) == [sheets.puzzle_svg(made.puzzle, code)]
    expect pictures(keys[at]) == [sheets.key_svg(made, code)]
    expect puzzles[at].contains(">Sheet {at + 1}<") and keys[at].contains(">Sheet {at + 1}<")
    expect puzzles[at].contains(">Name:<") and not keys[at].contains("Name:")
  }
}

fn pictures(html: Str) -> List<Text> {
  pieces(html, "<svg").map(piece => "<svg{piece.cut_text("</svg>").0}</svg>\n")
}

test "the keys begin with the set's name and a row for each sheet" {
  opening = keys_html(three_sheets(3)).cut_text(`<section class="sheet">`).0
  expect opening.contains("<h1>Marking list for set 5-6-2-3-3-3</h1>")
  expect pieces(opening, `<p class="row">`).map(piece => "{piece.cut('<').0}") == [
    "1. 5-6-2-5 level 1: AB DE; level 6: BD",
    "2. 5-6-2-6 level 3: ED; level 5: CB DE",
    "3. 5-6-2-9 level 2: AD CE; level 5: DC",
  ]
}

test "around its pictures and its name, the puzzles' file is the same whatever the answers are" (
  seed: u32,
) {
  expect frame(three_sheets(seed)) == frame(three_sheets(3))
}

fn frame(set: ClassSet) -> Text {
  var html = puzzles_html(set)
  for picture in pictures(html) { html = html.replace(picture, "") }
  html.replace(set.name(), "")
}
