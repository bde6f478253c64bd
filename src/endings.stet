// Follows a passage forward through the history, to see how long it stayed whole and what ended it.
import ./history { History }
import ./prose

pub type Cause =
  | deleted    // One edit took all of it.
  | cut_down   // An edit took or changed a part of it.
  | undone     // Its branch was abandoned.
  | damage     // Its branch can't be read any further.
  | elsewhere  // The history ends with it, so it went by some means that wasn't recorded.

// The last version that has the passage whole, and where it is there.
pub data Ending { version: Size, from: Size, to: Size, cause: Cause, time: Moment }

// For each edit, the one that came next: towards the current edit if it leads there, and otherwise
// its newest child.
pub type Timeline { history: read History, current: Size, next: List<Size?> }

pub fn Timeline.new(history: History, current: Size) -> Timeline {
  var next = List<Size?>.filled(history.edits.size, none)
  for index in 1..history.edits.size { next[history.edits[index].parent] = index }

  var index = current
  next[current] = none
  while index > 0 {
    parent = history.edits[index].parent
    next[parent] = index
    index = parent
  }

  Timeline { history, current, next }
}

fn touches_letters(history: History, index: Size) -> Bool {
  (history.removed_cells(index) + history.inserted_cells(index)).any(
    cell => prose.is_letter(cell.char)
  )
}

// The range start..end of that version has to begin and end with a letter.
pub fn Timeline.follow(self, first: Size, start: Size, end: Size) -> Ending {
  var version = first, from = start, to = end
  while @next[version] is some(next) and @history.versions[next].is_trusted {
    splice = @history.versions[next].splice
    growth = splice.inserted - splice.removed
    if splice.at + splice.removed <= from {
      (from, to) = (from + growth, to + growth)
    } else if splice.at < to {
      if touches_letters(@history, next) {
        is_whole = splice.at <= from and to <= splice.at + splice.removed
        cause = if is_whole { Cause.deleted } else { :cut_down }
        return Ending { version, from, to, cause, time: @history.time(next) }
      }

      to += growth
    }

    version = next
  }

  cause = if @next[version] is not none {
    Cause.damage
  } else if version == @current {
    :elsewhere
  } else {
    :undone
  }

  Ending { version, from, to, cause, time: @history.time(version) }
}
