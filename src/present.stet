// Works out what the document says now, which is what makes other text lost.
import ./history { History, chars_of }
import ./phrases { Phrases }

pub data Present {
  // The edit that the document stands at, and its nearest ancestor that's trusted, or itself.
  current: Size,
  latest: Size,
  // None if damage hides it.
  text: Text?,
  phrases: Phrases,
}

// `stated` is the current edit as the header has it. Without one, the newest is the best guess.
pub fn of(history: History, stated: Size?) -> Present {
  current = stated else (history.edits.size - 1)
  var latest = current
  while not history.versions[latest].is_trusted { latest = history.edits[latest].parent }

  document = history.versions[latest].document
  chars = chars_of(document.slice(0, document.size))
  text: Text? = if stated == latest { Text.from_chars(chars) } else { none }
  Present { current, latest, text, phrases: phrases.of(chars) }
}
