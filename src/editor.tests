// A pretend editor that writes undo files for the tests. It follows FORMAT.md, keeps every state
// as a plain list, and shares no code with the program.
import crc

// Edit n is made n days after noon on 1 January 2020.
const start_seconds = 1_577_880_000

pub data Editor {
  states: List<List<Char>> = [[]],  // The document after each edit, by its number.
  parents: List<Int> = [0],
  records: List<List<u8>> = [[]],
  current: Int = 0,
}

pub fn record(kind: u8, number: Int, parent: Int, at: Int, text: [u8]) -> List<u8> {
  var bytes: List<u8> = [0xff, kind]
  seconds = start_seconds + number % 10_000 * 86_400
  for field in [number, parent, seconds, at, text.size] { bytes.put_le32(u32(field)) }
  bytes.put_le32(crc.crc32(0, text))
  bytes.put_le32(crc.crc32(0, bytes))
  bytes.extend(text)
  bytes
}

pub fn header(edit_count: Int, current: Int) -> List<u8> {
  var bytes = copy "QUILUNDO".bytes
  bytes.put_le32(u32(edit_count))
  bytes.put_le32(u32(current))
  bytes.put_le32(crc.crc32(0, bytes))
  bytes
}

fn Editor.add(edit self, kind: u8, at: Int, text: [Char], take state: List<Char>) {
  number = @records.size
  @records.push(record(kind, number, @current, at, Text.from_chars(text)))
  @states.push(state)
  @parents.push(@current)
  @current = number
}

pub fn Editor.size(self) -> Int { @states[@current].size }

pub fn Editor.text(self) -> Text { Text.from_chars(@states[@current]) }

pub fn Editor.insert(edit self, at: Int, text: Str) {
  chars = text.char_list()
  state = @states[@current]
  @add('I', at, chars, state[..at] + chars + state[at..])
}

pub fn Editor.append(edit self, text: Str) { @insert(@size(), text) }

// Returns the text that it deleted.
pub fn Editor.cut(edit self, from: Int, to: Int) -> Text {
  state = copy @states[@current]
  @add('D', from, state[from..to], state[..from] + state[to..])
  Text.from_chars(state[from..to])
}

// Inserts the text a keystroke at a time.
pub fn Editor.type_out(edit self, at: Int, text: Str) {
  for offset, char in text.char_list() { @insert(at + offset, "{char}") }
}

// Deletes from..to with the backspace key.
pub fn Editor.rub_out(edit self, from: Int, to: Int) {
  for at in reverse from..to { _ = @cut(at, at + 1) }
}

pub fn Editor.position(self, text: Str) -> Int {
  (before, some(_)) = @text().cut_text(text) else panic("the document has no {text}")
  before.char_count()
}

pub fn Editor.delete(edit self, text: Str) {
  at = @position(text)
  _ = @cut(at, at + text.char_count())
}

pub fn Editor.full_copy(edit self, text: Str) { @add('C', 0, text.char_list(), text.char_list()) }

pub fn Editor.go_to(edit self, number: Int) { @current = number }

// Spoils the last byte of the current edit's record, which is in its text if it has any.
pub fn Editor.garble(edit self) {
  edit bytes = @records[@current]
  if edit bytes.last() is some(byte) { byte +%= 1 }
}

// Drops the current edit's record from the file.
pub fn Editor.lose(edit self) { @records[@current].clear() }

pub fn Editor.file(self) -> List<u8> { header(@records.size - 1, @current) + @records.flatten() }
