// Rebuilds the document as each edit left it, on every branch, and decides which states to trust.
import ./prose
import ./rope { Cell, Rope }
import ./undo_file { Change, Edit }

// The document after an edit, or none if it can't be known. This is the definition that the claims
// use: an edit needs a known state that it fits, and only a full copy needs nothing.
pub spec fn state(edits: [Edit], index: Int) -> [Char]? {
  decreases index

  if index < 0 or index >= edits.size { return none }
  parent = edits[index].parent
  state_after(if parent < index { state(edits, parent) } else { none }, edits[index].change)
}

spec fn state_after(before: [Char]?, change: Change) -> [Char]? {
  match change {
    :full_copy(text) => text
    :insertion(at, text) => if before is some(chars) and at <= chars.size {
      chars[..at] + text + chars[at..]
    } else {
      none
    }
    :deletion(at, text) => {
      end = at + text.size
      if before is some(chars) and end <= chars.size and chars[at..end] == text {
        chars[..at] + chars[end..]
      } else {
        none
      }
    }
    :garbled(_) | :missing(_) => none
  }
}

// How a version differs from its parent's: at `at`, so many characters went and so many came.
pub data Splice { at: Size = 0, removed: Size = 0, inserted: Size = 0 }

pub data Version {
  // If the version isn't trusted, this is the document of its nearest ancestor that is.
  document: Frozen<Rope>,
  is_trusted: Bool,
  splice: Splice = Splice {},
  // Ids are given out in order, and this is the first that's free after this version.
  next_id: Size,
}

pub spec fn Version.state(self) -> [Char]? {
  if @is_trusted { @document.cells().map(cell => cell.char) } else { none }
}

pub type History { pub readonly edits: List<Edit>, pub readonly versions: List<Version> }
  // A version is trusted exactly when its state can be known, and then it is that state.
  claim @versions.size == @edits.size
  claim every index, version in @versions { version.state() == state(@edits, index) }

pub fn chars_of(cells: [Cell]) -> List<Char> { cells.map(cell => cell.char) }

fn spliced(document: Rope, from: Size, to: Size, text: [Char], next_id: Size) -> Version {
  require from <= to <= document.size
  spec before = document.cells().map(cell => cell.char)
  claim result.state() == before[..from] + text + before[to..]

  cells = List.filled_by(text.size, i => Cell { char: text[i], id: next_id + i })
  Version {
    document: document.spliced(from, to, cells),
    is_trusted: true,
    splice: Splice { at: from, removed: to - from, inserted: text.size },
    next_id: next_id + text.size,
  }
}

// Replaces only the sentences from the first difference to the last, so that the rest of the text
// keeps its ids. Two sentences that merely begin or end alike mustn't share any.
fn copied(document: Rope, text: [Char], next_id: Size) -> Version {
  claim result.state() == text

  before = chars_of(document.slice(0, document.size))
  if before == text { return spliced(document, 0, 0, [], next_id) }

  head = if before.common_prefix(text).find_last_where(prose.is_boundary) is some(at) {
    at + 1
  } else {
    0
  }

  suffix = before[head..].common_suffix(text[head..])
  tail = if suffix.find_where(prose.is_boundary) is some(at) { suffix.size - at } else { 0 }
  spliced(document, head, before.size - tail, text[head..text.size - tail], next_id)
}

fn holds_at(document: Rope, at: Size, text: [Char]) -> Bool {
  at + text.size <= document.size and chars_of(document.slice(at, at + text.size)) == text
}

fn Version.after(self, change: Change, next_id: Size) -> Version {
  claim result.state() == state_after(@state(), change)

  document = @document.value
  match change {
    :full_copy(text) => copied(document, text, next_id)
    :insertion(at, text) if @is_trusted and at <= document.size =>
      spliced(document, at, at, text, next_id)
    :deletion(at, text) if @is_trusted and holds_at(document, at, text) =>
      spliced(document, at, at + text.size, [], next_id)
    else => Version { document: @document, is_trusted: false, next_id }
  }
}

pub fn rebuild(take edits: List<Edit>) -> History {
  claim result.edits == old edits

  nothing = Version { document: rope.of([]), is_trusted: false, next_id: 0 }
  var versions = List<Version>(), next_id: Size = 0
  for each_edit in edits {
    parent = versions.get(each_edit.parent) else nothing
    version = parent.after(each_edit.change, next_id)
    next_id = version.next_id
    versions.push(version)
  }

  History { edits, versions }
}

pub fn History.id_count(self) -> Size { @versions[@versions.size - 1].next_id }

pub fn History.inserted_cells(self, index: Size) -> List<Cell> {
  splice = @versions[index].splice
  @versions[index].document.slice(splice.at, splice.at + splice.inserted)
}

pub fn History.removed_cells(self, index: Size) -> List<Cell> {
  splice = @versions[index].splice
  @versions[@edits[index].parent].document.slice(splice.at, splice.at + splice.removed)
}

// When a trusted edit was made. The empty document at the start has no time.
pub fn History.time(self, index: Size) -> Moment {
  @edits[index].time else panic("a trusted edit has a time")
}

// When the character with this id was put in.
pub fn History.time_written(self, id: Size) -> Moment {
  @time(@versions.partition_point(version => version.next_id <= id))
}
