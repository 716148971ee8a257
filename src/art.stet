// The things on a sheet: kites, owners, clouds and lines. Nothing here knows the puzzle's rules.
import markup

pub const ink = "#26364a"
pub const sky = "#e4f2fc"
pub const highlighter = "#fff0a0"
pub const white = "#ffffff"

pub data Point { x: Int, y: Int }

// There's an owner for each line, in the order of the kites. Every color can carry a white letter.
pub table Owner | title: Str | color: Str | skin: Str | hair: Str {
  ada           | "Ada"      | "#d62f39"  | "#f3c9a5" | "#7a3b16"
  ben           | "Ben"      | "#1668c7"  | "#9c6644" | "#1f1a17"
  cleo          | "Cleo"     | "#e07b00"  | "#d9a066" | "#2e2118"
  dev           | "Dev"      | "#1d8a4a"  | "#b97f55" | "#1f1a17"
  eva           | "Eva"      | "#8a3fc2"  | "#fadcc3" | "#d9a521"
  finn          | "Finn"     | "#0b9bab"  | "#f7d3b8" | "#c2521c"
  gita          | "Gita"     | "#e0529c"  | "#8a5a3a" | "#1f1a17"
  hugo          | "Hugo"     | "#6e5226"  | "#e8b98f" | "#54402c"
}

pub fn Owner.letter(self) -> Str { @title[..1] }

pub fn label(at: Point, size: Int, color: Str, words: Str) -> Html {
  """
    <text x="{at.x}" y="{at.y}" font-size="{size}" font-weight="bold" fill="{color}">{words}</text>
    """
}

// The kite flies above the point where its line is tied, with a bit of that line hanging down.
pub fn kite(at: Point, tether: Int, owner: Owner) -> Html {
  tilt = -4 - Int(owner) % 3 * 3  // They all lean with the wind, or neighbors would touch.
  """
    <g class="kite" transform="translate({at.x} {at.y})">
    <path d="M0 0v{tether}" stroke="{owner.color}" stroke-width="4"/>
    <g transform="rotate({tilt})" stroke="{ink}" stroke-linejoin="round">
    <path d="M0 0Q12 8 20 -4T36 -14" fill="none"/>
    <path d="M9 -3l7 11l-8 0l8 -11zM22 -17l11 8l-8 3l5 -13z" fill="{owner.color}" stroke="none"/>
    <path d="M0 0L-29 -52L0 -82L29 -52Z" fill="{owner.color}" stroke-width="2"/>
    <path d="M0 -1V-52H28ZM0 -81V-52H-28Z" fill="{white}" fill-opacity="0.3" stroke="none"/>
    <circle cy="-50" r="14" fill="{white}" stroke="none"/>
    </g>
    {label(Point { x: tilt * 5 / 6, y: -43 }, 20, ink, owner.letter())}
    </g>
    """
}

// How far below the end of their line an owner's feet are.
pub const child_height = 104

// The owner stands below the point where their line ends, and holds its handle overhead.
pub fn child(at: Point, tether: Int, owner: Owner) -> Html {
  bunches: Html = if Int(owner) % 2 == 0 {
    """
      <path d="M-14 36v10M14 36v10" stroke="{owner.hair}" stroke-width="8"/>
      """
  } else {
    ""
  }

  """
    <g class="owner" transform="translate({at.x} {at.y})">
    <path d="M0 0v{-tether}" stroke="{owner.color}" stroke-width="4"/>
    <path d="M-11 54Q-35 32 -15 4M11 54Q35 32 15 4" fill="none" stroke="{owner.skin}" stroke-width="6"/>
    <path d="M-19 2H19" stroke="{ink}" stroke-width="5"/>
    <path d="M-7 80V101h-4M7 80V101h4" fill="none" stroke="{ink}" stroke-width="7"/>
    {bunches}
    <rect x="-16" y="47" width="32" height="36" rx="9" fill="{owner.color}"/>
    <circle cy="34" r="14" fill="{owner.skin}"/>
    <path d="M-15 34A15 15 0 0 1 15 34Q4 30 -3 25Q-8 31 -15 34Z" fill="{owner.hair}"/>
    <path d="M-5 35v1M5 35v1M-4 41Q0 45 4 41" fill="none" stroke="{ink}" stroke-width="2"/>
    {label(Point { x: 0, y: 73 }, 20, white, owner.letter())}
    {label(Point { x: 0, y: 126 }, 17, ink, owner.title)}
    </g>
    """
}

// How far the grass reaches below the ground, which leaves room on it for the owners' names.
pub const grass_depth = 44

// A strip of grass for the owners to stand on, with rounded corners at its foot. Its top edge
// starts above the ground, and climbs to the right in two waves.
pub fn grass(ground: Int, width: Int, radius: Int) -> Html {
  (left_top, climb) = (ground - 20, 8)
  right_top = left_top - 2 * climb
  waves = "q{width / 4} -26 {width / 2} {-climb}t{width / 2} {-climb}"
  right = "v{ground + grass_depth - radius - right_top}q0 {radius} {-radius} {radius}"
  foot = "h{2 * radius - width}q{-radius} 0 {-radius} {-radius}"
  """
    <path d="M0 {left_top}{waves}{right}{foot}z" fill="#c4e6ad"/>
    """
}

// A long cloud whose puffs bulge a little way out of this box. `shape` varies the puffs.
pub fn cloud(top_left: Point, width: Int, height: Int, shape: Int) -> Html {
  end = "a{height * 2 / 5} {height / 2} 0 0 1 0"
  (top, bottom) = (puffs(width, shape), puffs(-width, shape + 2))
  outline = "M{top_left.x} {top_left.y}{top}{end} {height}{bottom}{end} {-height}Z"
  """
    <path class="cloud" d="{outline}" fill="{white}" stroke="#8aa9c4" stroke-width="2"/>
    """
}

// One edge of a cloud, as arcs of uneven sizes. A negative length runs to the left.
fn puffs(length: Int, shape: Int) -> Text {
  count = length.abs() / 52
  var path = "", reached = 0
  for puff in 1..=count {
    wobble = if puff == count { 0 } else { (puff * (puff + shape) + shape) % 5 * 5 - 10 }
    step = length * puff / count + wobble - reached
    path.add("a{step.abs() * 11 / 20} {step.abs() * 7 / 20} 0 0 1 {step} 0")
    reached += step
  }

  path
}

// A piece of line, which is vertical at both ends so that the pieces join smoothly.
pub fn strand(from: Point, to: Point, color: Str, width: Int) -> Html {
  """
    <path class="strand" d="{curve(from, to)}" fill="none" stroke="{color}" stroke-width="{width}"/>
    """
}

// Clears a path for the middle of a strand, so that it's seen to pass over the other one in a
// crossing. There a strand is nearly straight, and half as steep as it is from end to end.
pub fn clearing(from: Point, to: Point, background: Str) -> Html {
  (x, y) = ((from.x + to.x) / 2, (from.y + to.y) / 2)
  (across, down) = ((to.x - from.x) / 7, (to.y - from.y) / 14)
  """
    <path d="M{x - across} {y - down} L{x + across} {y + down}" stroke="{background}" stroke-width="14" stroke-linecap="butt"/>
    """
}

fn curve(from: Point, to: Point) -> Text {
  middle = (from.y + to.y) / 2
  "M{from.x} {from.y} C{from.x} {middle} {to.x} {middle} {to.x} {to.y}"
}

pub fn dot(at: Point, radius: Int, color: Str) -> Html {
  """
    <circle cx="{at.x}" cy="{at.y}" r="{radius}" fill="{color}"/>
    """
}

// A ring that goes behind a crossing.
pub fn highlight(at: Point) -> Html {
  """
    <circle class="highlight" cx="{at.x}" cy="{at.y}" r="22" fill="{highlighter}" stroke="#e0b000" stroke-width="2"/>
    """
}

// An owner's letter, threaded on their line.
pub fn bead(at: Point, owner: Owner) -> Html {
  letter = label(Point { x: at.x, y: at.y + 5 }, 14, white, owner.letter())
  """
    <g class="bead">{dot(at, 11, owner.color)}{letter}</g>
    """
}
