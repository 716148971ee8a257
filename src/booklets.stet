// Gathers a set's sheets into two HTML files, which a browser prints one sheet to a page.
import markup
import ./class_set { ClassSet }
import ./marking
import ./puzzle { Puzzle }
import ./sheets

const style: Html = embed "booklet_style.html"

pub fn puzzles_html(set: ClassSet) -> Text {
  handouts(set.name(), set.sheets.map(sheet => (sheet.made.puzzle, sheet.recipe.code())))
}

// This isn't given the keys, so it can't give them away.
fn handouts(name: Str, puzzles: [(Puzzle, Text)]) -> Text {
  name_line: Html = "<span class=\"name\">Name:</span>"
  var pages = List<Html>()
  for at, (puzzle, code) in puzzles {
    pages.push(page(at + 1, name_line, sheets.draw_puzzle(puzzle, code)))
  }

  document("Puzzles for set {name}", pages)
}

pub fn keys_html(set: ClassSet) -> Text {
  var pages: List<Html> = [marking_list(set)]
  for at, sheet in set.sheets {
    pages.push(page(at + 1, "", sheets.draw_key(sheet.made, sheet.recipe.code())))
  }

  document("Keys for set {set.name()}", pages)
}

fn marking_list(set: ClassSet) -> Html {
  var rows = List<Html>()
  for row in marking.rows(set) { rows.push("<p class=\"row\">{row}</p>\n") }

  """
    <section>
    <h1>Marking list for set {set.name()}</h1>
    {rows}
    </section>
    """
}

fn page(number: Int, beside_number: Html, picture: Html) -> Html {
  """
    <section class="sheet">
    <header><b>Sheet {number}</b> {beside_number}</header>
    {picture}
    </section>
    """
}

fn document(title: Str, pages: [Html]) -> Text {
  html: Html = """
    <!doctype html>
    <html lang="en">
    <head>
    <meta charset="utf-8">
    <title>{title}</title>
    {style}
    </head>
    <body>
    {pages}
    </body>
    </html>
    """
  html.into_text() + "\n"
}
