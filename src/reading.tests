// Reads a picture back as a pupil would, from where things are drawn and what's written on them.

// A piece of line, from the top down.
pub data Strand { from: (Int, Int), to: (Int, Int), color: Text }

// A kite or an owner.
pub data Figure { x: Int, letter: Text, color: Text }

// The box that a cloud's puffs bulge out of.
pub data Cloud { left: Int, top: Int, right: Int, bottom: Int }

pub data Picture {
  kites: List<Figure>,
  owners: List<Figure>,
  strands: List<Strand>,
  rules: List<Int>,  // the heights of the dotted lines above and below the levels
  clouds: List<Cloud>,
}

pub fn read_picture(svg: Str) -> Picture {
  Picture {
    kites: pieces(svg, `<g class="kite"`).map(piece => figure(piece)),
    owners: pieces(svg, `<g class="owner"`).map(piece => figure(piece)),
    strands: pieces(svg, `<path class="strand"`).map(piece => strand(piece)),
    rules: pieces(svg, `<path class="rule"`).map(piece => numbers(piece, "d")[1]),
    clouds: pieces(svg, `<path class="cloud"`).map(piece => cloud(piece)),
  }
}

// The level at this height, counting from 0.
pub fn Picture.level_at(self, y: Int) -> Int { @rules.count(rule => rule <= y) - 1 }

// The cloud that lies between the top and the bottom of a level.
pub fn Picture.cloud_on(self, at: Int) -> Cloud? {
  @clouds.first_where(one => @rules[at] < one.top and one.bottom < @rules[at + 1])
}

pub fn Picture.place_at(self, x: Int) -> Int {
  @kites.find_where(kite => kite.x == x) else panic("no kite is above {x}")
}

// The swaps that are drawn on a level, or none if its lines don't all cross it.
pub fn Picture.swaps_on(self, at: Int) -> Int? {
  across = @strands.filter(one => one.from.1 == @rules[at] and one.to.1 == @rules[at + 1])
  moves = across.map(one => (@place_at(one.from.0), @place_at(one.to.0)))
  if moves.map(move => move.0).sorted() != List.filled_by(@kites.size, place => place) {
    return none
  }

  if not moves.all(((from, to)) => (from - to).abs() <= 1 and moves.has((to, from))) { return none }
  moves.sum(((from, to)) => if to > from { 1 << from } else { 0 })
}

// The levels that have a cloud in a picture, numbered from 1 at the top.
pub fn cloudy_levels(svg: Str) -> List<Int> {
  picture = read_picture(svg)
  picture.clouds.map(cloud => picture.level_at(cloud.top) + 1)
}

// The text that follows each use of a marker.
pub fn pieces(svg: Str, marker: Str) -> List<Text> {
  copy svg.split_text(marker).map(piece => "{piece}")[1..]
}

// The whole numbers in the first attribute with this name.
pub fn numbers(piece: Str, name: Str) -> List<Int> {
  attribute(piece, name).split_in(ascii_set(" ()MLCHaZ")).filter_map(word => word.to_int())
}

// Each label's words, and the size in points at which they're printed.
pub fn printed_labels(svg: Str) -> List<(Text, F64)> {
  pieces(svg, "<text").map(label => {
    words = label.cut_text("</text>").0.cut('>').1 else panic("a label has no words")
    ("{words}", F64(numbers(label, "font-size")[0]) * mm_per_unit(svg) * 72.0 / 25.4)
  })
}

// The whole drawing is scaled to fit its page.
pub fn mm_per_unit(svg: Str) -> F64 {
  [_, _, width, height] = numbers(svg, "viewBox") else panic("a viewBox has four numbers")
  min(page_mm(svg, "width") / F64(width), page_mm(svg, "height") / F64(height))
}

fn page_mm(svg: Str, side: Str) -> F64 {
  attribute(svg, side).strip_suffix("mm")?.to_float() else panic("the {side} isn't in millimeters")
}

// The letter on the first label.
pub fn letter(piece: Str) -> Text { piece.cut_text("</text>").0.last_bytes(1) }

pub fn attribute(piece: Str, name: Str) -> Text { pieces(piece, " {name}=\"")[0].cut('"').0 }

fn figure(piece: Str) -> Figure {
  Figure {
    x: numbers(piece, "transform")[0],
    letter: letter(piece),
    color: attribute(piece, "stroke"),
  }
}

fn cloud(piece: Str) -> Cloud {
  outline = numbers(piece, "d")
  var x = outline[0], y = outline[1]
  var box = Cloud { left: x, top: y, right: x, bottom: y }
  for arc in outline[2..].chunks(7) {
    (x, y) = (x + arc[5], y + arc[6])
    box = Cloud {
      left: min(box.left, x),
      top: min(box.top, y),
      right: max(box.right, x),
      bottom: max(box.bottom, y),
    }
  }

  box
}

fn strand(piece: Str) -> Strand {
  [x, y, _, _, _, _, end_x, end_y] = numbers(piece, "d") else panic("a strand is one curve")
  Strand { from: (x, y), to: (end_x, end_y), color: attribute(piece, "stroke") }
}
