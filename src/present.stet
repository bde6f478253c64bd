// Works out what the document says now, which is what makes other text lost.
//
// If damage hides that, this starts from the last trusted state, and takes the edits after it as
// hints of what came and went. Hints only decide what counts as lost. Nothing is quoted from them.
import ./history { History, chars_of }
import ./phrases { Phrases }
import ./rope { Rope }
import ./undo_file { Digest, Head, digest }

pub data Present {
  // The edit that the document stands at, and its nearest ancestor that's trusted, or itself.
  current: Size,
  latest: Size,
  // None if damage hides it.
  text: Text?,
  phrases: Phrases,
}

// The text of every deletion that can be read. A garbled paste still has its cut's digest.
fn cuts(history: History) -> Map<Digest, List<Char>> {
  var by_digest = Map<Digest, List<Char>>()
  for each_edit in history.edits {
    if each_edit.change is :deletion(_, text) { by_digest[digest(Text.from_chars(text))] = text }
  }

  by_digest
}

// Reads what a garbled deletion took from the document, if its digest bears that out.
fn deleted_text(document: Rope, head: Head) -> List<Char>? {
  if head.at > document.size { return none }
  onward =
    Text.from_chars(chars_of(document.slice(head.at, min(head.at + head.text.size, document.size))))
  text = onward.first_bytes(head.text.size)
  if digest(text) == head.text { text.char_list() } else { none }
}

// `untrusted` has the edits that follow the last trusted state, in order.
fn apply_hints(edit known: Phrases, history: History, untrusted: [Size]) {
  if untrusted.is_empty() { return }
  cut_texts = cuts(history)
  for index in untrusted {
    parent = history.versions[history.edits[index].parent]
    match history.edits[index].change {
      :insertion(_, text) => known.add(text)
      // After a trusted state, the only untrusted deletion is one of text that wasn't there.
      :deletion(_, text) => if not parent.is_trusted { known.remove(text) }
      :garbled(head) => match head.kind {
        :insertion => if cut_texts.get(head.text) is some(text) { known.add(text) }
        :deletion => if deleted_text(parent.document.value, head) is some(text) {
          known.remove(text)
        }
        :full_copy => {}
      }
      :full_copy(_) | :missing(_) => {}
    }
  }
}

// `stated` is the current edit as the header has it. Without one, the newest is the best guess.
// If the user gave us the document itself, that settles what it says.
pub fn of(history: History, stated: Size?, given: Text? = none) -> Present {
  current = stated else (history.edits.size - 1)
  var latest = current, untrusted = List<Size>()
  while not history.versions[latest].is_trusted {
    untrusted.push(latest)
    latest = history.edits[latest].parent
  }

  if given is some(text) {
    return Present { current, latest, text, phrases: phrases.of(text.char_list()) }
  }

  document = history.versions[latest].document
  chars = chars_of(document.slice(0, document.size))
  var known = phrases.of(chars)
  apply_hints(edit known, history, untrusted.reversed())
  text: Text? = if stated == latest { Text.from_chars(chars) } else { none }
  Present { current, latest, text, phrases: known }
}
