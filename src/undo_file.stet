// Reads the undo file that FORMAT.md describes, and carries on past any damage.
import crc

const magic = "QUILUNDO"
const header_size = 20
const marker: u8 = 0xff
const head_size = 30  // A record's head is all of it but the text.

pub type Change =
  | insertion(at: Size, text: List<Char>)
  | deletion(at: Size, text: List<Char>)
  | full_copy(text: List<Char>)
  | garbled(Head)         // The record's head is intact, but its text isn't.
  | missing(count: Size)  // This stands for a run of edits of which nothing can be read.

pub data Edit {
  number: Size,
  // An index into the list of edits. For missing edits it's a guess: the edit before them.
  parent: Size,
  time: Moment?,
  change: Change,
}

pub data UndoFile {
  // The first is the empty document, and each of the others comes after its parent.
  edits: List<Edit>,
  // The index of the edit that the document stands at, or none if the header is damaged.
  current: Size?,
  // How many bytes belong to no record.
  stray_bytes: Size,
}

pub data NotAnUndoFile {}

data Header { edit_count: Size, current: Size }

pub type Kind = insertion | deletion | full_copy

pub data Digest { size: Size, checksum: u32 }

pub data Head { kind: Kind, number: Size, parent: Size, time: Moment, at: Size, text: Digest }

table kind_of(code: u8) -> Kind? {
  'I'  => :insertion
  'D'  => :deletion
  'C'  => :full_copy
  else => none
}

// Returns the first `size` bytes, if they end with the checksum of the others.
fn checked(bytes: [u8], size: Size) -> [u8]? {
  block = try bytes.slice(0, size)
  if block.le32(size - 4) == crc.crc32(0, block[..size - 4]) { block } else { none }
}

fn read_header(bytes: [u8]) -> Header? {
  block = try checked(bytes, header_size)
  header = Header { edit_count: try block.le32(8), current: try block.le32(12) }
  if block.starts_with(magic) and header.current <= header.edit_count { header } else { none }
}

fn read_head(bytes: [u8]) -> Head? {
  if bytes.first() != marker { return none }
  block = try checked(bytes, head_size)
  head = Head {
    kind: try kind_of(block[1]),
    number: try block.le32(2),
    parent: try block.le32(6),
    time: Moment.from_seconds(try block.le32(10)),
    at: try block.le32(14),
    text: Digest { size: try block.le32(18), checksum: try block.le32(22) },
  }

  if head.parent < head.number { head } else { none }
}

// Two texts with the same digest are the same, short of a one-in-four-billion chance.
pub fn digest(text: [u8]) -> Digest { Digest { size: text.size, checksum: crc.crc32(0, text) } }

fn read_change(head: Head, body: [u8]) -> Change {
  if digest(body) != head.text { return :garbled(head) }
  text = body.utf8() else return :garbled(head)
  match head.kind {
    :insertion => :insertion(head.at, text.char_list())
    :deletion => :deletion(head.at, text.char_list())
    :full_copy => :full_copy(text.char_list())
  }
}

// Returns the index of the edit with this number, or of the run of missing edits that has it.
fn index_of(edits: [Edit], number: Size) -> Size {
  edits.partition_point(each => each.number < number)
}

fn last_number(edits: [Edit]) -> Size { edits[edits.size - 1].number }

// Accounts for the edits up to `number` that weren't found. They take one entry however many they
// are, so that a wild number can't use up the memory.
fn add_missing(edit edits: List<Edit>, number: Size) {
  count = number - last_number(edits)
  if count > 0 {
    edits.push(Edit { number, parent: edits.size - 1, time: none, change: :missing(count) })
  }
}

pub fn parse(bytes: [u8]) -> UndoFile {
  header = read_header(bytes)
  var edits: List<Edit> = [Edit { number: 0, parent: 0, time: none, change: :full_copy([]) }]
  var rest = if header is none { bytes } else { bytes[header_size..] }, stray_bytes = 0
  while not rest.is_empty() {
    if read_head(rest) is some(head) and head.number > last_number(edits) {
      // Stop at the next marker, since damage may have taken bytes out of the text.
      following = rest[head_size..].first_items(head.text.size)
      body = following[..following.find_or_end(marker)]
      add_missing(edit edits, head.number - 1)
      parent = index_of(edits, head.parent)
      edits.push(Edit {
        number: head.number,
        parent,
        time: head.time,
        change: read_change(head, body),
      })

      rest = rest[head_size + body.size..]
    } else {
      stray_bytes += 1
      rest = rest[1..]
    }
  }

  if edits.size == 1 and not bytes.starts_with(magic) { fail NotAnUndoFile {} }

  // A header that counts too few edits is out of date, so its current edit is too.
  if header is some(known) and known.edit_count >= last_number(edits) {
    add_missing(edit edits, known.edit_count)
    return UndoFile { current: index_of(edits, known.current), edits, stray_bytes }
  }

  UndoFile { edits, current: none, stray_bytes }
}
