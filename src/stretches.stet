// Finds the stretches of one state of the document that are mostly lost.
//
// Each lost letter scores 1 and each other letter -1. A stretch is the best-scoring range that
// never falls by `max_fall` along the way. So it reaches across a common phrase in a lost page,
// but not across a sentence that survives, and a paragraph that was merely polished has none.
import ./prose
import ./rope { Cell, Rope }

pub const max_fall = 40

// Smaller subtrees are quicker to count again than to look up.
const min_cached_size = 128

pub type Fate =
  | lost
  | kept   // It's in the document now.
  | shown  // It's in a passage that has been found already.

pub data Stretch { from: Size, to: Size, score: Int }

type Direction = forward | backward

// The running score over `size` characters: where it ends, its highest point and where that's
// first reached, its lowest point, and its deepest fall from any point to a later one.
data Tally {
  size: Size = 0,
  total: Int = 0,
  high: Int = 0,
  high_at: Size = 0,
  low: Int = 0,
  fall: Int = 0,
}

fn Tally.of_one(score: Int) -> Tally {
  Tally {
    size: 1,
    total: score,
    high: max(score, 0),
    high_at: Int(score > 0),
    low: min(score, 0),
    fall: max(-score, 0),
  }
}

fn Tally.then(self, next: Tally) -> Tally {
  is_higher = @total + next.high > @high
  Tally {
    size: @size + next.size,
    total: @total + next.total,
    high: if is_higher { @total + next.high } else { @high },
    high_at: if is_higher { @size + next.high_at } else { @high_at },
    low: min(@low, @total + next.low),
    fall: max(max(@fall, next.fall), @high - (@total + next.low)),
  }
}

// Adds `next`, unless the score would then have fallen too far.
fn Tally.try_add(edit self, next: Tally) -> Bool {
  longer = @then(next)
  if longer.fall >= max_fall { return false }
  self = longer
  true
}

// What became of every letter that was ever written. A letter shares its fate with its moved
// copies.
pub type Fates {
  origins: List<Size>,
  by_origin: List<Fate>,
  // Without this, each edit of a long draft that's all lost would count the whole draft again.
  cache: Map<(u64, Direction), Tally>,
}

// Everything starts out lost.
pub fn Fates.new(take origins: List<Size>) -> Fates {
  Fates { by_origin: List.filled(origins.size, Fate.lost), origins, cache: Map() }
}

pub fn Fates.origin(self, cell: Cell) -> Size { @origins[cell.id] }

// Returns none for a space or a punctuation mark.
pub fn Fates.of(self, cell: Cell) -> Fate? {
  if prose.is_letter(cell.char) { @by_origin[@origin(cell)] } else { none }
}

// Gives a lost letter another fate. Returns false if the cell isn't a lost letter.
pub fn Fates.settle(edit self, cell: Cell, fate: Fate) -> Bool {
  if @of(cell) != :lost { return false }
  @by_origin[@origin(cell)] = fate
  if not @cache.is_empty() { @cache = Map() }
  true
}

fn Fates.tally_cell(self, cells: [Cell], step: Size, direction: Direction) -> Tally {
  cell = cells[if direction is :forward { step } else { cells.size - 1 - step }]
  Tally.of_one(match @of(cell) {
    none => 0
    some(:lost) => 1
    some(:kept | :shown) => -1
  })
}

fn Fates.tally_whole(edit self, part: Rope, direction: Direction) -> Tally {
  is_cached = part.size >= min_cached_size
  if is_cached and @cache.get((part.fingerprint, direction)) is some(known) { return known }

  var tally = Tally {}
  match part.shape {
    :leaf(cells) => for step in 0..cells.size {
      tally = tally.then(@tally_cell(cells, step, direction))
    }
    :branch(left, right) => {
      on_left = @tally_whole(left.value, direction)
      on_right = @tally_whole(right.value, direction)
      tally = if direction is :forward { on_left.then(on_right) } else { on_right.then(on_left) }
    }
  }

  if is_cached { @cache[(part.fingerprint, direction)] = tally }
  tally
}

// Adds all but the first `skip` characters of `part` to the tally. Returns false if it had to stop.
fn Fates.walk(edit self, part: Rope, skip: Size, direction: Direction, edit tally: Tally) -> Bool {
  if skip >= part.size { return true }

  // Stride no further than we've come, so that a short stretch never pays for a large subtree.
  if skip == 0 and part.size <= tally.size and tally.try_add(@tally_whole(part, direction)) {
    return true
  }

  match part.shape {
    :leaf(cells) => {
      for step in skip..cells.size {
        if not tally.try_add(@tally_cell(cells, step, direction)) { return false }
      }

      true
    }
    :branch(left, right) => {
      near = if direction is :forward { left } else { right }
      far = if direction is :forward { right } else { left }
      @walk(near.value, skip, direction, edit tally)
        and @walk(far.value, max(skip - near.size, 0), direction, edit tally)
    }
  }
}

fn Fates.tally_from(edit self, document: Rope, at: Size, direction: Direction) -> Tally {
  var tally = Tally {}
  _ = @walk(
    document,
    if direction is :forward { at } else { document.size - at },
    direction,
    edit tally,
  )
  tally
}

// Finds the best end from `at` on, the best start for that end, and then the best end for that
// start, which may be before `at`. The score may be 0.
pub fn Fates.stretch_at(edit self, document: Rope, at: Size) -> Stretch {
  end = at + @tally_from(document, at, :forward).high_at
  from = end - @tally_from(document, end, :backward).high_at
  best = @tally_from(document, from, :forward)
  Stretch { from, to: from + best.high_at, score: best.high }
}
