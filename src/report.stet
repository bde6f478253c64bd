// Words the report, for a reader who has never heard of edits or branches.
import time
import unicode
import ./endings { Cause }
import ./history { History }
import ./passages { Context, Passage }
import ./present { Present }

pub data Damage {
  damaged_edits: Int,
  // Intact edits that come after a damaged one, with no full copy between.
  untrusted_edits: Int,
  stray_bytes: Int,
  has_bad_header: Bool,
}

pub fn Damage.of(history: History, stray_bytes: Size, has_bad_header: Bool) -> Damage {
  var damage = Damage { damaged_edits: 0, untrusted_edits: 0, stray_bytes, has_bad_header }
  for index, each_edit in history.edits {
    if history.versions[index].is_trusted { continue }
    match each_edit.change {
      :missing(count) => damage.damaged_edits += count
      :insertion(_, _) | :deletion(_, _) if not history.versions[each_edit.parent].is_trusted =>
        damage.untrusted_edits += 1
      else => damage.damaged_edits += 1
    }
  }

  damage
}

pub fn Damage.is_any(self) -> Bool { @damaged_edits > 0 or @stray_bytes > 0 or @has_bad_header }

// The file's times are on the writer's own clock, so they need no time zone.
fn when(moment: Moment) -> Text {
  date = time.date(moment)
  clock = time.time_of_day(moment)
  "{date.day} {time.month_names[date.month - 1]} {date.year} at {clock.hour.zero_pad(2)}:{clock.minute.zero_pad(2)}"
}

// Leaves text as it is, apart from characters that would give orders to a terminal.
fn printable(text: [Char]) -> Text {
  var out = ""
  for at, char in text {
    is_layout = char is '\n' | '\t' or (char == '\r' and text.get(at + 1) == '\n')
    out.push_char(
      if Int(char) < 0xa0 and char.is_unsafe_to_print() and not is_layout {
        '\u{fffd}'
      } else {
        char
      }
    )
  }

  out
}

fn on_one_line(words: [Str]) -> Text { printable(words.join(" ").char_list()) }

// Where the text is cut off, so is its outermost word, unless that's all there is.
fn before_line(context: Context) -> Text {
  words = unicode.words(context.text)
  if context.is_cut_off { return "...{on_one_line(words[Int(words.size > 1)..])}" }
  if words.is_empty() { "(the start of the document)" } else { on_one_line(words) }
}

fn after_line(context: Context) -> Text {
  words = unicode.words(context.text)
  if context.is_cut_off {
    return "{on_one_line(words[..words.size - Int(words.size > 1)])}..."
  }

  if words.is_empty() { "(the end of the document)" } else { on_one_line(words) }
}

fn ending_line(cause: Cause, moment: Moment) -> Text {
  match cause {
    :deleted => "Deleted on {when(moment)}."
    :cut_down => "Cut down or rewritten, starting on {when(moment)}."
    :undone => "Left behind by Undo, in work that stopped on {when(moment)}."
    :damage => "Last seen on {when(moment)}, just before damage to the undo file."
    :elsewhere => "Still there when the undo file ends, on {when(moment)}."
  }
}

fn add_damage(edit out: Text, damage: Damage) {
  if not damage.is_any() { return }
  out.add("The undo file is damaged.\n")
  if damage.has_bad_header { out.add("- Its header is unreadable or out of date.\n") }
  if damage.damaged_edits > 0 {
    out.add("- {damage.damaged_edits.with_noun("edit is", "edits are")} damaged or missing.\n")
  }

  if damage.untrusted_edits > 0 {
    out.add(
      "- {damage.untrusted_edits.with_noun("edit", "edits")} after the damage can't be trusted.\n"
    )
  }

  if damage.stray_bytes > 0 {
    out.add("- {damage.stray_bytes.with_noun("byte was", "bytes were")} skipped.\n")
  }

  out.add("\n")
}

fn add_doubt(edit out: Text, history: History, present: Present) {
  if present.text is not none { return }
  out.add("The damage hides what your document says now, so a passage may only have been moved.\n")
  if present.latest > 0 {
    out.add("This report goes by the document as it was on {when(history.time(present.latest))}.\n")
  }

  out.add("To be sure, save your document as plain text, and name it after --document.\n\n")
}

fn add_passage(edit out: Text, heading: Str, passage: Passage) {
  text = printable(passage.quotation.text)
  out.add("\n=== {heading} ({unicode.words(text).size.with_noun("word", "words")}) ===\n")
  out.add(
    "First seen on {when(passage.first_seen)}.\n{ending_line(passage.cause, passage.ended)}\n"
  )
  out.add("It followed:    {before_line(passage.before)}\n")
  out.add("It came before: {after_line(passage.after)}\n")
  for words in passage.survivors {
    out.add("Not lost, as it's still in your document: {printable(words.char_list())}\n")
  }

  out.add("\n{text}\n")
}

pub fn write(
  history: History,
  present: Present,
  damage: Damage,
  found: [Passage],
  about: Str,
) -> Text {
  var out = ""
  add_damage(edit out, damage)
  add_doubt(edit out, history, present)
  label = if present.text is none { "possibly lost" } else { "lost" }
  subject = if about.is_blank() { "" } else { " about \"{on_one_line(unicode.words(about))}\"" }
  if found.is_empty() {
    out.add("Found no {label} passages{subject}.\n")
  } else {
    out.add("Found {found.size.with_noun("{label} passage", "{label} passages")}{subject}.\n")
  }

  for index, passage in found {
    add_passage(edit out, "Passage {index + 1}, {label}", passage)
  }

  out
}

expect printable("a\tb\r\nc\rd\u{1b}[2J\u{200f}".char_list())
  == "a\tb\r\nc\u{fffd}d\u{fffd}[2J\u{200f}"
