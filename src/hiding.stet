// Puts clouds on a braid, either wherever they fit or on the levels that the teacher listed.
//
// Careful: a printed code depends on the order that levels are tried in, and on the shuffle's
// random draws. Changing either would break codes that teachers hold.
import random { Rng }
import ./braid { LineCount, Swaps }
import ./checked { Checked, first_cloud_always_fits, keeps_clouds, must_stay_visible }
import ./level_list { LevelList }
import ./recipes { CloudCount }

pub spec fn is_cloud(made: Checked, at: Int) -> Bool {
  0 <= at < made.puzzle.levels.size and made.puzzle.levels[at] is :cloud
}

// Whether this level is visible, though it could be hidden without allowing a second answer.
pub spec fn could_hide(made: Checked, at: Int) -> Bool {
  made.puzzle.levels.get(at) is some(:visible(_))
    and not must_stay_visible(made.puzzle, made.key, at)
}

spec fn has_touching_clouds(made: Checked) -> Bool {
  any at in 0..made.key.size { is_cloud(made, at) and is_cloud(made, at + 1) }
}

// Whether clouds touch only if each other level that could be hidden is beside a cloud too.
pub spec fn spreads_clouds(made: Checked) -> Bool {
  not has_touching_clouds(made) or every at in 0..made.key.size {
    if could_hide(made, at) { is_cloud(made, at - 1) or is_cloud(made, at + 1) }
  }
}

pub spec fn hides_all(made: Checked, listed: LevelList) -> Bool {
  every at in listed.indexes { is_cloud(made, at) }
}

// Tries each level once, in a random order, until there are enough clouds. More clouds never take
// an answer away, so a level that had to stay visible needn't be tried again.
pub fn hide_anywhere(lines: LineCount, key: [Swaps], clouds: CloudCount, edit rng: Rng) -> Checked {
  require key.size >= 1, every swaps in key { braid.fits(swaps, lines) }
  claim result.key == key and result.puzzle.lines == lines
  claim 1 <= result.puzzle.cloud_count() <= clouds
  claim result.puzzle.cloud_count() == clouds
    or every at in 0..key.size { not could_hide(result, at) }
  claim spreads_clouds(result)

  var checked = Checked.new(lines, key)
  var untried = List.filled_by(key.size, at => at)
  rng.shuffle(edit untried)
  while not untried.is_empty() and checked.puzzle.cloud_count() < clouds {
    invariant every at in 0..key.size { untried.has(at) or not could_hide(checked, at) }
    invariant if has_touching_clouds(checked) {
      every at in untried { is_cloud(checked, at - 1) or is_cloud(checked, at + 1) }
    }

    // Clouds that are spread out leave the solver some crossings to follow between them.
    next = untried.find_where(at => not is_beside_cloud(checked, at)) else 0
    spec before = checked
    checked.try_to_hide(untried.remove(next))

    // No cloud was taken away, so a level that had to stay visible still has to.
    prove keeps_clouds(before.puzzle, checked.puzzle)
    prove every at in 0..key.size { could_hide(before, at) or not could_hide(checked, at) }
  }

  proof first_cloud_always_fits(checked, 0)

  // With no cloud at all, level 0 could still be hidden, so the loop wouldn't have ended.
  prove checked.puzzle.cloud_count() >= 1 or could_hide(checked, 0)
  checked
}

fn is_beside_cloud(checked: Checked, at: Int) -> Bool {
  [at - 1, at + 1].any(beside => checked.puzzle.levels.get(beside) is some(:cloud))
}

// Tries the levels from the top down. Even a listed one stays visible if hiding it would allow a
// second answer.
pub fn hide_listed(lines: LineCount, key: [Swaps], listed: LevelList) -> Checked {
  require every swaps in key { braid.fits(swaps, lines) }
  require every at in listed.indexes { at < key.size }
  claim result.key == key and result.puzzle.lines == lines
  claim 1 <= result.puzzle.cloud_count() <= listed.indexes.size
  claim hides_all(result, listed) == (result.puzzle.cloud_count() == listed.indexes.size)
  claim every at in 0..key.size { listed.indexes.has(at) or not is_cloud(result, at) }
  claim every at in listed.indexes { not could_hide(result, at) }

  var checked = Checked.new(lines, key)
  for tried, next in listed.indexes {
    invariant min(tried, 1) <= checked.puzzle.cloud_count() <= tried
    invariant (checked.puzzle.cloud_count() == tried)
      == every done in listed.indexes[..tried] { is_cloud(checked, done) }
    invariant every at in 0..key.size {
      listed.indexes[..tried].has(at) or not is_cloud(checked, at)
    }

    // More clouds never take an answer away, so one pass is enough.
    invariant every done in listed.indexes[..tried] { not could_hide(checked, done) }

    spec before = checked
    checked.try_to_hide(next)
    proof first_cloud_always_fits(before, next)
    prove keeps_clouds(before.puzzle, checked.puzzle)
    prove every at in 0..key.size { could_hide(before, at) or not could_hide(checked, at) }
  }

  checked
}
