// What a puzzle is made from, and the code that stands for it on paper.
import ./braid { LineCount }
import ./level_list { LevelList }

// With more levels than this, a cloud would be printed too small to draw in.
pub const max_levels = 16

pub type LevelCount = Int where 2 <= it <= max_levels
pub type CloudCount = Int where 1 <= it <= max_levels

// The clouds that were asked for: so many wherever they fit, or one on each listed level.
pub type Clouds = anywhere(CloudCount) | on(LevelList)

pub fn Clouds.count(self) -> Int {
  match self {
    :anywhere(count) => count
    :on(listed) => listed.indexes.size
  }
}

// Whether a cloud may go on this level.
pub spec fn Clouds.may_cover(self, at: Int) -> Bool {
  self is not :on(listed) or listed.indexes.has(at)
}

fn Clouds.code(self) -> Text {
  match self {
    :anywhere(count) => "{count}"
    :on(listed) => "h{level_list.join_numbers(listed.indexes, ".")}"
  }
}

// The same recipe always makes the same puzzle.
pub data Recipe { lines: LineCount, levels: LevelCount, clouds: Clouds, seed: Int }
  where clouds is not :on(listed) or every at in listed.indexes { at < levels }

// What's printed on a sheet, so that it can be made again.
pub fn Recipe.code(self) -> Text { "{@lines}-{@levels}-{@clouds.code()}-{@seed}" }
