// Follows text that was moved. The file has only a deletion and an insertion, in either order, so
// this joins the ids of the letters that went to the ids of those that came.
import graph
import ./history { History, chars_of }
import ./phrases
import ./prose { phrase_letters }
import ./rope { Cell }

// A few words only count as moved if they were the latest cut, or if the two edits are this close.
// Otherwise every "the" would be a move.
const max_edits_apart = 8

// The last time that a sentence, or a part of one, was inserted or deleted.
data Sighting { edit_index: Size, is_cut: Bool, ids: List<Size> }

type Tracker {
  sightings: Map<Text, Sighting> = Map(),
  latest_cut: Size? = none,
  same_letters: graph.UnionFind = graph.UnionFind.new(),
}

// One keystroke is typing, and not a move.
fn is_keystroke(cells: [Cell]) -> Bool { cells.count(cell => prose.is_letter(cell.char)) < 2 }

fn Tracker.is_move(self, earlier: Sighting, later: Sighting) -> Bool {
  apart = later.edit_index - earlier.edit_index
  if earlier.ids.size >= phrase_letters or apart == 0 { return true }

  // Typing a word twice doesn't move it.
  (earlier.is_cut or later.is_cut)
    and (apart <= max_edits_apart or @latest_cut == earlier.edit_index)
}

fn Tracker.see(edit self, edit_index: Size, cells: [Cell], is_cut: Bool) {
  for letters in prose.sentences(chars_of(cells)) {
    spelling = prose.spelling(letters)
    sighting = Sighting { edit_index, is_cut, ids: letters.map(letter => cells[letter.at].id) }
    if @sightings.get(spelling) is some(earlier) and @is_move(earlier, sighting) {
      for at, id in sighting.ids { _ = @same_letters.union(earlier.ids[at], id) }
    }

    @sightings[spelling] = sighting
  }
}

// A full copy can stand for many edits, as it does after damage, so its sentences may have been
// polished as well as moved.
fn Tracker.see_replacement(edit self, removed: [Cell], inserted: [Cell]) {
  phrases.match_letters(chars_of(removed), chars_of(inserted), (went, came) => {
    _ = @same_letters.union(removed[went].id, inserted[came].id)
  })
}

// For each id, returns the id that the character had when it was first written.
pub fn origins(history: History) -> List<Size> {
  var tracker = Tracker {}
  for index in 0..history.edits.size {
    removed = history.removed_cells(index)
    if not is_keystroke(removed) {
      tracker.see(index, removed, is_cut: true)
      tracker.latest_cut = index
    }

    inserted = history.inserted_cells(index)
    if not is_keystroke(inserted) { tracker.see(index, inserted, is_cut: false) }
    if not removed.is_empty() and not inserted.is_empty() {
      tracker.see_replacement(removed, inserted)
    }
  }

  tracker.same_letters.labels(history.id_count())
}
