import ./editor { Editor }
import ./undo_file

// Draws the current document with each letter as the last digit of the edit that first wrote it.
fn writers(editor: Editor) -> Text {
  rebuilt = history.rebuild(undo_file.parse(editor.file()).edits)
  found = origins(rebuilt)
  document = rebuilt.versions[editor.current].document
  var drawn = ""
  for cell in document.slice(0, document.size) {
    writer = rebuilt.versions.partition_point(version => version.next_id <= found[cell.id])
    if prose.is_letter(cell.char) { drawn.add_int(writer % 10) } else { drawn.push_char(cell.char) }
  }

  drawn
}

fn editor_with(first: Str, second: Str) -> Editor {
  var editor = Editor {}
  editor.append(first)
  editor.append(second)
  editor
}

test "follows a cut and a paste, whatever the case and the spacing" {
  var editor = editor_with("tea, ", "jam")
  editor.delete("tea, ")
  editor.append(" Tea")
  expect writers(editor) == "222 111"
}

test "follows a paste that comes before its cut" {
  var editor = editor_with("tea ", "jam ")
  editor.append("tea")
  editor.delete("tea ")
  expect writers(editor) == "222 111"
}

test "follows one sentence out of several, and a move inside a full copy" {
  var editor = editor_with("Tea. Soap. ", "Jam. ")
  editor.delete("Tea. Soap. ")
  editor.append("Soap.")
  expect writers(editor) == "222. 1111."
  editor.full_copy("Soap. Jam.")
  expect writers(editor) == "1111. 222."
}

test "follows the unchanged phrases of a sentence that a full copy moved and polished" {
  var editor = editor_with("We sold paraffin by the gallon then. ", "Jam.")
  editor.full_copy("Jam. We sold paraffin, by the gallon once.")
  expect writers(editor) == "222. 11 1111 11111111, 11 111 111111 3333."
}

test "much later, only a long stretch or the latest cut counts as moved" {
  long = "We sold paraffin by the gallon."
  var editor = editor_with("Tea. Jam. ", long)
  for text in [long, "Tea. ", "Jam. "] { editor.delete(text) }
  for _ in 0..8 { editor.append(" ") }
  editor.append("Tea. Jam. {long}")
  expect writers(editor).trim() == "444. 111. 22 2222 22222222 22 222 222222."
}

test "a letter that's typed again hasn't moved" {
  var editor = editor_with("a", "b")
  editor.delete("a")
  editor.append("a")
  expect writers(editor) == "24"
}

test "a word that's typed twice hasn't moved" {
  expect writers(editor_with("jam ", "Jam")) == "111 222"
}
