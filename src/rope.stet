// A document as a balanced tree. An edit makes a new rope that shares nearly all of the old one,
// so every state of a long history can be kept at once.
import splitmix

const max_leaf_size = 32

// A character of the document. Its id stays with it while the text around it changes.
pub data Cell { char: Char, id: Size }

pub type Rope {
  pub readonly size: Size,
  height: Size,
  // A hash of the ids, by which callers can cache what they work out about a shared subtree.
  pub readonly fingerprint: u64,
  pub readonly shape: Shape,
}
  claim @size == shape_cells(@shape).size

pub type Shape = leaf(List<Cell>) | branch(Frozen<Rope>, Frozen<Rope>)

spec fn shape_cells(shape: Shape) -> [Cell] {
  match shape {
    :leaf(cells) => cells
    :branch(left, right) => shape_cells(left.shape) + shape_cells(right.shape)
  }
}

pub spec fn Rope.cells(self) -> [Cell] { shape_cells(@shape) }

fn combine(first: u64, second: u64) -> u64 { splitmix.mix(first +% splitmix.increment) +% second }

fn leaf(take cells: List<Cell>) -> Frozen<Rope> {
  claim result.cells() == old cells

  var fingerprint: u64 = 0
  for cell in cells { fingerprint = combine(fingerprint, u64(cell.id)) }
  Frozen.of(Rope { size: cells.size, height: 0, fingerprint, shape: :leaf(cells) })
}

fn branch(left: Frozen<Rope>, right: Frozen<Rope>) -> Frozen<Rope> {
  claim result.cells() == left.cells() + right.cells()

  Frozen.of(Rope {
    size: left.size + right.size,
    height: max(left.height, right.height) + 1,
    fingerprint: combine(left.fingerprint, right.fingerprint),
    shape: :branch(left, right),
  })
}

// Joins two ropes whose heights differ by at most two, with the rotations of an AVL tree.
fn balanced(left: Frozen<Rope>, right: Frozen<Rope>) -> Frozen<Rope> {
  claim result.cells() == left.cells() + right.cells()

  if left.height > right.height + 1 and left.shape is :branch(outer, inner) {
    if inner.height > outer.height and inner.shape is :branch(first, second) {
      return branch(branch(outer, first), branch(second, right))
    }

    return branch(outer, branch(inner, right))
  }

  if right.height > left.height + 1 and right.shape is :branch(inner, outer) {
    if inner.height > outer.height and inner.shape is :branch(first, second) {
      return branch(branch(left, first), branch(second, outer))
    }

    return branch(branch(left, inner), outer)
  }

  branch(left, right)
}

fn join(left: Frozen<Rope>, right: Frozen<Rope>) -> Frozen<Rope> {
  claim result.cells() == left.cells() + right.cells()

  if left.size == 0 { return right }
  if right.size == 0 { return left }
  if left.height > right.height + 1 and left.shape is :branch(outer, inner) {
    return balanced(outer, join(inner, right))
  }

  if right.height > left.height + 1 and right.shape is :branch(inner, outer) {
    return balanced(join(left, inner), outer)
  }

  branch(left, right)
}

pub fn of(cells: [Cell]) -> Frozen<Rope> {
  claim result.cells() == cells

  if cells.size <= max_leaf_size { return leaf(cells) }
  middle = cells.size / 2
  branch(of(cells[..middle]), of(cells[middle..]))
}

// Returns this rope with `inserted` in place of the cells in from..to.
pub fn Rope.spliced(self, from: Size, to: Size, inserted: [Cell]) -> Frozen<Rope> {
  require from <= to <= @size
  claim result.cells() == @cells()[..from] + inserted + @cells()[to..]

  if from == 0 and to == @size { return of(inserted) }
  match @shape {
    :leaf(cells) => of(cells[..from] + inserted + cells[to..])
    :branch(left, right) if to <= left.size => join(left.spliced(from, to, inserted), right)
    :branch(left, right) if from >= left.size =>
      join(left, right.spliced(from - left.size, to - left.size, inserted))
    :branch(left, right) =>
      join(left.spliced(from, left.size, inserted), right.spliced(0, to - left.size, []))
  }
}

fn Rope.copy_into(self, from: Size, to: Size, edit out: List<Cell>) {
  require from <= to <= @size
  claim out == old out + @cells()[from..to]

  match @shape {
    :leaf(cells) => out.extend(cells[from..to])
    :branch(left, right) => {
      if from < left.size { left.copy_into(from, min(to, left.size), edit out) }
      if to > left.size {
        right.copy_into(max(from - left.size, 0), to - left.size, edit out)
      }
    }
  }
}

pub fn Rope.slice(self, from: Size, to: Size) -> List<Cell> {
  require from <= to <= @size
  claim result == @cells()[from..to]

  var cells = List<Cell>()
  @copy_into(from, to, edit cells)
  cells
}
