// What counts as a letter, a line and a sentence. Text is compared by its letters alone, so that a
// change of case, spacing or punctuation doesn't make it different text.
import unicode

// A run of this many letters, about five words, is taken to be too long to recur by chance.
pub const phrase_letters = 24

// A letter in lower case, and its position in the text that it came from.
pub data Letter { char: Char, at: Size }

// Digits count as letters.
pub fn is_letter(char: Char) -> Bool { unicode.is_letter(char) or unicode.is_digit(char) }

pub fn is_full_stop(char: Char) -> Bool { char is '.' | '!' | '?' | '…' | '。' | '！' | '？' }

// Where a sentence or a line ends.
pub fn is_boundary(char: Char) -> Bool { char == '\n' or is_full_stop(char) }

// One line break doesn't end a sentence, since paragraphs may be wrapped. A blank line does.
fn ends_sentence(text: [Char], at: Size) -> Bool {
  if text[at] != '\n' { return is_full_stop(text[at]) }
  text[..at].last_where(char => char == '\n' or not char.is_space()) == '\n'
}

fn split_letters(text: [Char], is_end: fn(Size) -> Bool) -> List<List<Letter>> {
  var parts = List<List<Letter>>(), part = List<Letter>()
  for at, char in text {
    if is_letter(char) {
      part.push(Letter { char: unicode.lower_char(char), at })
    } else if not part.is_empty() and is_end(at) {
      parts.push(replace(edit part, []))
    }
  }

  if not part.is_empty() { parts.push(part) }
  parts
}

// The letters of each sentence that has any.
pub fn sentences(text: [Char]) -> List<List<Letter>> {
  split_letters(text, at => ends_sentence(text, at))
}

// The letters of each line that has any.
pub fn lines(text: [Char]) -> List<List<Letter>> { split_letters(text, at => text[at] == '\n') }

pub fn spelling(letters: [Letter]) -> Text { Text.from_chars(letters.map(letter => letter.char)) }

expect sentences("It was 1952. We\nleft!\n\nÉcole\r\n\r\n* * *".char_list())
    .map(each => spelling(each))
  == ["itwas1952", "weleft", "école"]

expect lines("Tea. Jam\n\nsoap".char_list()).map(each => spelling(each)) == ["teajam", "soap"]
