// Follows text that was moved. The file has only a deletion and an insertion, in either order, so
// this joins the ids of the letters that went to the ids of those that came.
import graph
import ./history { History, chars_of }
import ./prose { phrase_letters }
import ./rope { Cell }

// A few words only count as moved if they were the latest cut, or if the two edits are this close.
// Otherwise every "the" would be a move.
const max_edits_apart = 8

// The last time that a sentence, or a part of one, was inserted or deleted.
data Sighting { edit_index: Size, ids: List<Size> }

type Tracker {
  sightings: Map<Text, Sighting> = Map(),
  latest_cut: Size? = none,
  same_letters: graph.UnionFind = graph.UnionFind.new(),
}

// One keystroke is typing, and not a move.
fn is_keystroke(cells: [Cell]) -> Bool { cells.count(cell => prose.is_letter(cell.char)) < 2 }

fn Tracker.is_move(self, earlier: Sighting, edit_index: Size) -> Bool {
  earlier.ids.size >= phrase_letters
    or @latest_cut == earlier.edit_index
    or edit_index - earlier.edit_index <= max_edits_apart
}

fn Tracker.see(edit self, edit_index: Size, cells: [Cell]) {
  for letters in prose.sentences(chars_of(cells)) {
    spelling = prose.spelling(letters)
    ids = letters.map(letter => cells[letter.at].id)
    if @sightings.get(spelling) is some(earlier) and @is_move(earlier, edit_index) {
      for at, id in ids { _ = @same_letters.union(earlier.ids[at], id) }
    }

    @sightings[spelling] = Sighting { edit_index, ids }
  }
}

// For each id, returns the id that the character had when it was first written.
pub fn origins(history: History) -> List<Size> {
  var tracker = Tracker {}
  for index in 0..history.edits.size {
    removed = history.removed_cells(index)
    if not is_keystroke(removed) {
      tracker.see(index, removed)
      tracker.latest_cut = index
    }

    inserted = history.inserted_cells(index)
    if not is_keystroke(inserted) { tracker.see(index, inserted) }
  }

  tracker.same_letters.labels(history.id_count())
}
