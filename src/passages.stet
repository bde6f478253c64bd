// Turns what the search finds into passages, each a quotation from one state with its dates.
import unicode
import ./edges
import ./endings { Cause, Timeline }
import ./history { History, chars_of, state }
import ./present { Present }
import ./prose
import ./rope { Cell }
import ./search { Find, MinLetters }
import ./stretches { Fates }

const context_chars = 100

// The text beside a passage. If it's cut off, the document went on beyond it.
pub data Context { text: Text, is_cut_off: Bool }

pub data Quotation { version: Size, from: Size, text: List<Char> }

pub data Passage {
  quotation: Quotation,
  first_seen: Moment,
  cause: Cause,
  ended: Moment,
  before: Context,
  after: Context,
  // Short runs of words inside the passage that aren't lost.
  survivors: List<Text>,
}

// Whether the passage has each of these words, in any case, even as part of a longer word.
pub fn Passage.mentions(self, words: Str) -> Bool {
  text = unicode.fold_full(Text.from_chars(@quotation.text))
  unicode.words(words).all(word => text.contains(unicode.fold_full(word)))
}

pub spec fn is_word_for_word(history: History, quotation: Quotation) -> Bool {
  end = quotation.from + quotation.text.size
  state(history.edits, quotation.version) is some(chars)
    and end <= chars.size
    and chars[quotation.from..end] == quotation.text
}

fn quote(history: History, version: Size, from: Size, to: Size) -> Quotation {
  require history.versions[version].is_trusted
  claim is_word_for_word(history, result)

  Quotation { version, from, text: chars_of(history.versions[version].document.slice(from, to)) }
}

fn text_of(cells: [Cell]) -> Text { Text.from_chars(chars_of(cells)) }

// Returns each run of two or more whole words that are in the document now.
fn survivors(cells: [Cell], fates: Fates) -> List<Text> {
  words = cells
    .split_where(cell => cell.char.is_space())
    .filter(word => word.any(cell => prose.is_letter(cell.char)))
  runs = words.split_where(word => word.any(cell => fates.of(cell) is some(:shown | :lost)))
  runs.filter(run => run.size >= 2).map(run => run.map(word => text_of(word)).join(" "))
}

fn describe(history: History, timeline: Timeline, fates: Fates, find: Find) -> Passage {
  claim is_word_for_word(history, result.quotation)

  document = history.versions[find.version].document.value
  (start, end) = edges.letters_of(document, find.stretch, fates)
  (from, to) = edges.widen(document, start, end)
  cells = document.slice(start, end)
  origins = cells.filter(cell => fates.of(cell) == :shown).map(cell => fates.origin(cell))

  // The surroundings are the last that it had, as those are the likeliest to be there still.
  ending = timeline.follow(find.version, start, end)
  around = history.versions[ending.version].document.value
  (last_from, last_to) = edges.widen(around, ending.from, ending.to)
  (near, far) = (max(last_from - context_chars, 0), min(last_to + context_chars, around.size))
  Passage {
    quotation: quote(history, find.version, from, to),
    first_seen: history.time_written(origins.min() else panic("a find has letters that were lost")),
    cause: ending.cause,
    ended: ending.time,
    before: Context { text: text_of(around.slice(near, last_from)), is_cut_off: near > 0 },
    after: Context { text: text_of(around.slice(last_to, far)), is_cut_off: far < around.size },
    survivors: survivors(document.slice(from, to), fates),
  }
}

// Returns the lost passages, fullest first.
pub fn recover(history: History, present: Present, min_letters: MinLetters) -> List<Passage> {
  claim every passage in result { is_word_for_word(history, passage.quotation) }
  claim if present.text is some(text) {
    every passage in result { not text.contains(Text.from_chars(passage.quotation.text)) }
  }

  findings = search.run(history, present.latest, present.phrases, min_letters)
  timeline = Timeline(history, present.current)
  var passages = List<Passage>()
  for find in findings.finds {
    passage = describe(history, timeline, findings.fates, find)

    // The search can't recognize less than a phrase, so a very short find may still be there.
    if present.text is some(text) and text.contains(Text.from_chars(passage.quotation.text)) {
      continue
    }

    passages.push(passage)
  }

  passages
}
