import ./editor { Editor, header, record }

fn sample() -> Editor {
  var editor = Editor {}
  editor.append("café shop")
  editor.delete("shop")
  editor.go_to(1)
  editor.full_copy("café shop")
  editor.insert(4, "!")
  editor.go_to(3)
  editor
}

fn changes(file: UndoFile) -> List<Change> { file.edits[1..].map(each => each.change) }

fn head_of(bytes: [u8]) -> Head { read_head(bytes) else panic("the record is intact") }

test "reads each kind of edit, with its parent and its time" {
  file = parse(sample().file())
  expect changes(file) == [
    :insertion(0, "café shop".char_list()),
    :deletion(5, "shop".char_list()),
    :full_copy("café shop".char_list()),
    :insertion(4, ['!']),
  ]
  expect file.edits.map(each => each.parent) == [0, 0, 1, 1, 3]
  expect file.edits[1].time == Moment.from_seconds(1_577_966_400)
  expect file.current == 3 and file.stray_bytes == 0
}

test "a changed or dropped byte costs only the record that it's in" {
  editor = sample()
  number = each(1..=4)
  var damaged = copy editor
  edit bytes = damaged.records[number]
  at = each(0..bytes.size)
  match each(0, 1, 2) {
    0 => bytes[at] ^= 1
    1 => bytes[at] = if bytes[at] == 0xff { 0 } else { 0xff }
    else => _ = bytes.remove(at)
  }

  var expected = changes(parse(editor.file()))
  expected[number - 1] = if at < 30 {
    :missing(1)
  } else {
    :garbled(head_of(editor.records[number]))
  }

  expect changes(parse(damaged.file())) == expected
}

test "a file that's cut short anywhere keeps its whole records, and ends in damage" {
  editor = sample()
  bytes = editor.file()
  size = each(20..bytes.size)
  whole = [1, 2, 3, 4].count(n => 20 + editor.records[..n + 1].flatten().size <= size)
  found = changes(parse(bytes[..size]))
  expect found[..whole] == changes(parse(bytes))[..whole]
  expect found.size > whole and found[whole..].all(change => change is :garbled(_) | :missing(_))
}

test "a damaged header hides only which edit is current" {
  var bytes = sample().file()
  bytes[each(0..20)] ^= 1
  file = parse(bytes)
  expect file.current is none and changes(file) == changes(parse(sample().file()))
}

test "a header that counts too few edits isn't believed" {
  expect parse(header(0, 0) + record('I', 1, 0, 0, "a")).current is none
}

test "a long run of missing edits takes one entry" {
  last = 4_000_000_000
  file = parse(header(last, 7) + record('I', 1, 0, 0, "a") + record('I', last, 9, 0, "b"))
  expect changes(file) == [:insertion(0, ['a']), :missing(last - 2), :insertion(0, ['b'])]
  expect file.edits[3].parent == 2 and file.current == 2
}

test "a repeated record, an unknown kind and an edit that's its own parent are skipped" {
  first = record('I', 1, 0, 0, "a")
  bad = each(first, record('X', 2, 1, 0, "a"), record('I', 2, 2, 0, "a"))
  file = parse(header(1, 1) + first + bad)
  expect changes(file) == [:insertion(0, ['a'])] and file.stray_bytes == 31
}

test "text that isn't UTF-8 is garbled, even with a good checksum" {
  bytes = record('I', 1, 0, 0, [0xc3])
  expect changes(parse(header(1, 1) + bytes)) == [:garbled(head_of(bytes))]
}

expect parse("") fails NotAnUndoFile {}
expect parse("Chapter one. I was born above a shop.") fails NotAnUndoFile {}
expect parse(header(0, 0)).current == 0
