// Lays a puzzle out on a page, as SVG.
import markup
import ./art { Owner, Point, ink }
import ./braid { Order, Swaps }
import ./checked { Checked }
import ./puzzle { Puzzle }

// The page's size on paper, which fits both A4 and Letter with margins of 10 mm. The drawing is
// scaled to fit it.
const page_width_mm = 190
const page_height_mm = 250

// A copier can lose the dots of a code in smaller print than this.
const min_points = 8

// All other lengths are in the drawing's own units. Its height depends on the braid.
const drawing_width = 760
const center = drawing_width / 2
const sky_top = 150    // The heading is above this.
const braid_top = 280  // The kites are between the sky's top and this.
const corner_radius = 18

// The code has a strip of its own below the grass, and its baseline is just above the foot.
const code_strip_height = 28
const code_margin = 8
const code_font_size = 13

// The length of line between the braid and a kite or an owner, which keeps them clear of clouds.
const tether = 26

// Where the lines and levels of one puzzle go.
data Grid { lines: Int, levels: Int, column_width: Int, level_height: Int }

fn Grid.new(puzzle: Puzzle) -> Grid {
  levels = puzzle.levels.size
  Grid {
    lines: puzzle.lines,
    levels,
    column_width: min(560 / puzzle.lines, 104),
    // A long braid makes a taller drawing, which is then scaled to the paper.
    level_height: (560 / levels).clamp(72, 140),
  }
}

// A place, once the lines have crossed `depth` levels.
fn Grid.point(self, place: Int, depth: Int) -> Point {
  x = center + (2 * place - @lines + 1) * @column_width / 2
  Point { x, y: braid_top + depth * @level_height }
}

fn below(point: Point, distance: Int) -> Point { Point { x: point.x, y: point.y + distance } }

// Each sheet as a file of its own.
pub fn puzzle_svg(puzzle: Puzzle, code: Str) -> Text { draw_puzzle(puzzle, code).xml() + "\n" }
pub fn key_svg(checked: Checked, code: Str) -> Text { draw_key(checked, code).xml() + "\n" }

// Draws the solver's sheet. It isn't given the key, and its lines are all one color, since colors
// would show where each one comes out of a cloud.
pub fn draw_puzzle(puzzle: Puzzle, code: Str) -> Html {
  grid = Grid(puzzle)
  var parts = clouds(puzzle, grid)
  for at, level in puzzle.levels {
    parts.push(match level {
      :visible(swaps) => strands(grid, at, swaps, art.sky, 3, _ => ink)
      :cloud => loose_ends(grid, at)
    })
  }

  swaps = puzzle.hidden_swaps.with_noun("swap", "swaps")
  subject = if puzzle.cloud_count() == 1 { "The cloud hides" } else { "Together, the clouds hide" }
  heading = Heading {
    title: "Missing Twists in the Braid",
    lead: "{subject} exactly {swaps}.",
    details: [
      "Draw what's hidden, so that every kite's line reaches the owner with the same letter.",
      "In a swap, two neighboring lines cross. A line can be in only one swap on each level.",
    ],
  }

  page(puzzle, heading, code, parts)
}

// Draws the teacher's sheet, where each line has its kite's color all the way down.
pub fn draw_key(checked: Checked, code: Str) -> Html {
  puzzle = checked.puzzle
  grid = Grid(puzzle)
  var parts = clouds(puzzle, grid), letters = List<Html>(), order = braid.first_order
  for at, swaps in checked.key {
    is_hidden = puzzle.levels[at] is :cloud
    if is_hidden { parts.push(highlights(grid, at, swaps)) }
    background = if is_hidden { art.highlighter } else { art.sky }
    parts.push(strands(grid, at, swaps, background, 4, place => Owner.all[order[place]].color))
    order = braid.swapped(order, swaps)
    letters.push(row_of_letters(grid, at + 1, order))
  }

  swaps = puzzle.hidden_swaps.with_noun("hidden swap", "hidden swaps")
  heading = Heading {
    title: "Missing Twists in the Braid: Key",
    lead: "Look for {swaps}, ringed in yellow.",
    details: [
      "No other placement of that many swaps brings every line to its owner.",
      "The letters below each level show how the row has been rearranged so far.",
    ],
  }

  page(puzzle, heading, code, parts + letters)
}

fn highlights(grid: Grid, at: Int, swaps: Swaps) -> Html {
  var drawn: Html = ""
  for gap in 0..grid.lines - 1 {
    if not braid.has_swap(swaps, gap) { continue }
    (from, to) = (grid.point(gap, at), grid.point(gap + 1, at + 1))
    drawn.add(art.highlight(Point { x: (from.x + to.x) / 2, y: (from.y + to.y) / 2 }))
  }

  drawn
}

// These also let the key be read without its colors.
fn row_of_letters(grid: Grid, depth: Int, order: Order) -> Html {
  Html.join(
    List.filled_by(grid.lines, place => art.bead(grid.point(place, depth), Owner.all[order[place]]))
  )
}

// Draws every line across one level. A line that moves right always passes over the other.
fn strands(
  grid: Grid,
  at: Int,
  swaps: Swaps,
  background: Str,
  width: Int,
  color_at: fn(Int) -> Text,
) -> Html {
  var drawn: Html = ""
  for place in reverse 0..grid.lines {
    next = braid.next_place(place, swaps)
    (from, to) = (grid.point(place, at), grid.point(next, at + 1))
    if next > place { drawn.add(art.clearing(from, to, background)) }
    drawn.add(art.strand(from, to, color_at(place), width))
  }

  drawn
}

// Ends each line in a dot just inside a cloud, for a pencil to join up.
fn loose_ends(grid: Grid, at: Int) -> Html {
  reach = grid.level_height / 5
  var drawn: Html = ""
  for place in 0..grid.lines {
    (top, bottom) = (grid.point(place, at), grid.point(place, at + 1))
    (entry, exit) = (below(top, reach), below(bottom, -reach))
    drawn.add("{art.strand(top, entry, ink, 3)}{art.dot(entry, 4, ink)}")
    drawn.add("{art.strand(exit, bottom, ink, 3)}{art.dot(exit, 4, ink)}")
  }

  drawn
}

fn clouds(puzzle: Puzzle, grid: Grid) -> List<Html> {
  var drawn = List<Html>()
  for at, level in puzzle.levels {
    if level is not :cloud { continue }
    (first, last) = (grid.point(0, at), grid.point(grid.lines - 1, at))
    corner = Point { x: first.x - 30, y: first.y + 13 }
    drawn.push(art.cloud(corner, last.x - first.x + 60, grid.level_height - 26, shape: at))
  }

  drawn
}

data Heading { title: Text, lead: Text, details: List<Text> }

// Puts a braid between its kites and owners, with the heading above them and the code below.
fn page(puzzle: Puzzle, heading: Heading, code: Str, braid_parts: [Html]) -> Html {
  grid = Grid(puzzle)
  ground = grid.point(0, grid.levels).y + tether + art.child_height
  height = ground + art.grass_depth + code_strip_height
  code_size = legible(code_font_size, height)
  """
    <svg xmlns="http://www.w3.org/2000/svg" width="{page_width_mm}mm" height="{page_height_mm}mm" viewBox="0 0 {drawing_width} {height}" font-family="Helvetica, Arial, sans-serif" text-anchor="middle" stroke-linecap="round" stroke-linejoin="round">
    <title>{heading.title}</title>
    <rect width="{drawing_width}" height="{height}" fill="{art.white}"/>
    {heading_text(heading, height)}
    <rect y="{sky_top}" width="{drawing_width}" height="{ground - sky_top}" rx="{corner_radius}" fill="{art.sky}"/>
    {art.grass(ground, drawing_width, corner_radius)}
    {level_marks(grid)}
    {kites_and_owners(puzzle, grid)}
    {braid_parts}
    <text x="{center}" y="{height - code_margin}" font-size="{code_size}" fill="{ink}">Puzzle {code}</text>
    </svg>
    """
}

// Raises a font size as far as it needs, to be printed large enough in a drawing of this height.
fn legible(size: Int, height: Int) -> Int {
  // There are 720 points in 254 mm.
  max(size, (min_points * 254 * height).ceil_div(720 * page_height_mm))
}

fn heading_text(heading: Heading, height: Int) -> Html {
  var drawn = art.label(Point { x: center, y: 42 }, 32, ink, heading.title)
  drawn.add(art.label(Point { x: center, y: 79 }, 22, "#b3261e", heading.lead))
  for row, words in heading.details {
    drawn.add("""
      <text x="{center}" y="{108 + row * 22}" font-size="{legible(16, height)}" fill="{ink}">{words}</text>
      """)
  }

  drawn
}

// Numbers the levels, and rules a faint line between them.
fn level_marks(grid: Grid) -> Html {
  var drawn: Html = ""
  for depth in 0..=grid.levels {
    y = grid.point(0, depth).y
    drawn.add("""
      <path class="rule" d="M16 {y}H{drawing_width - 16}" stroke="#a9c6de" stroke-dasharray="2 7"/>
      """)
    if depth == 0 { continue }
    middle = Point { x: 36, y: y - grid.level_height / 2 }
    drawn.add(art.dot(middle, 15, "#56799a"))
    drawn.add(art.label(below(middle, 6), 16, art.white, "{depth}"))
  }

  drawn
}

fn kites_and_owners(puzzle: Puzzle, grid: Grid) -> Html {
  var drawn: Html = ""
  for place in 0..grid.lines {
    (top, bottom) = (grid.point(place, 0), grid.point(place, grid.levels))
    drawn.add(art.kite(below(top, -tether), tether, Owner.all[place]))
    drawn.add(art.child(below(bottom, tether), tether, Owner.all[puzzle.final_order[place]]))
  }

  drawn
}
