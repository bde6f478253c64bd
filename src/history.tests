import ./editor { Editor, header, record }

fn history_of(bytes: [u8]) -> History { rebuild(undo_file.parse(bytes).edits) }

fn History.text(self, index: Size) -> Text? {
  version = @versions[index]
  if not version.is_trusted { return none }
  Text.from_chars(chars_of(version.document.slice(0, version.document.size)))
}

type Action = insert(u8, Text) | delete(u8, u8) | copy_as_is | copy_other(Text) | undo(u8)

test "every trusted state is the editor's, and only damage takes trust away" (
  steps: List<(Action, Bool)>,
) {
  var editor = Editor {}, is_trusted: List<Bool> = [true]
  for (action, is_damaged) in steps {
    follows_trust = is_trusted[editor.current] or action is :copy_as_is | :copy_other(_)
    match action {
      :insert(at, text) => editor.insert(Int(at) % (editor.size() + 1), text)
      :delete(at, count) => {
        from = Int(at) % (editor.size() + 1)
        _ = editor.cut(from, min(from + count, editor.size()))
      }
      :copy_as_is => editor.full_copy(editor.text())
      :copy_other(text) => editor.full_copy(text)
      :undo(number) => {
        editor.go_to(Int(number) % editor.states.size)
        continue
      }
    }

    if is_damaged { editor.garble() }
    is_trusted.push(follows_trust and not is_damaged)
  }

  history = history_of(editor.file())
  var found = List<Int>()
  for index, each_edit in history.edits {
    if history.text(index) is some(text) {
      expect text == Text.from_chars(editor.states[each_edit.number])
      found.push(each_edit.number)
    }
  }

  expect found.size == is_trusted.count(each => each) and found.all(number => is_trusted[number])
}

test "damage spoils its own branch, up to an intact full copy" {
  var editor = Editor {}
  editor.append("a")
  editor.append("b")
  editor.garble()
  editor.append("c")
  editor.full_copy("abc")
  editor.garble()
  editor.full_copy("abc")
  editor.append("d")
  editor.go_to(1)
  editor.append("e")
  history = history_of(editor.file())
  expect List.filled_by(8, index => history.text(index) else "?")
    == ["", "a", "?", "?", "?", "abc", "abcd", "ae"]
}

test "an edit with good checksums is damaged if it doesn't fit" {
  misfit = each(record('I', 2, 1, 3, "x"), record('D', 2, 1, 0, "b"), record('D', 2, 1, 1, "bc"))
  history =
    history_of(header(3, 3) + record('I', 1, 0, 0, "ab") + misfit + record('I', 3, 2, 0, "x"))
  expect history.versions.map(version => version.is_trusted) == [true, true, false, false]
}

test "a full copy changes only the sentences that differ" {
  var editor = Editor {}
  editor.append("One.A two.Three.")
  editor.full_copy("One.A 2o.Three.")
  editor.full_copy(editor.text())
  history = history_of(editor.file())
  expect history.versions[2].splice == Splice { at: 4, removed: 5, inserted: 4 }
  expect chars_of(history.removed_cells(2)) == "A two".char_list()
  expect history.inserted_cells(2).map(cell => cell.id) == [16, 17, 18, 19]
  expect history.versions[3].splice == Splice {}
}
