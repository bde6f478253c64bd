import random
import ./editor { Editor }
import ./samples { born, school, shop, till, wedding }
import ./undo_file

fn recovered(editor: Editor, min_letters: MinLetters = 80) -> List<Passage> {
  file = undo_file.parse(editor.file())
  rebuilt = history.rebuild(file.edits)
  recover(rebuilt, present.of(rebuilt, file.current), min_letters)
}

fn Passage.text(self) -> Text { Text.from_chars(@quotation.text) }

fn texts(editor: Editor) -> List<Text> { recovered(editor).map(passage => passage.text()) }

fn only(editor: Editor) -> Passage {
  [passage] = recovered(editor) else panic("expected one passage in {texts(editor)}")
  passage
}

fn time_of_edit(number: Int) -> Moment { Moment.from_seconds(1_577_880_000 + number * 86_400) }

fn editor_with(parts: [Str]) -> Editor {
  var editor = Editor {}
  for part in parts { editor.append(part) }
  editor
}

test "a page that was moved and later deleted has its first date and its last surroundings" {
  var editor = editor_with([born, shop, school])
  editor.delete(shop)
  editor.append(shop)
  editor.append(wedding)
  editor.insert(0, "Memoir\n")
  editor.delete(shop)
  passage = only(editor)
  expect passage.text() == shop.trim() and passage.survivors == []
  expect passage.first_seen == time_of_edit(2)
  expect passage.cause == :deleted and passage.ended == time_of_edit(8)
  expect passage.before == Context { text: (born + school).last_bytes(100), is_cut_off: true }
  expect passage.after == Context { text: " {wedding}", is_cut_off: false }
}

test "a page on a branch that was undone is found, even if that branch is the newest" {
  var editor = editor_with([born, school])
  editor.go_to(1)
  editor.append(shop)
  editor.insert(0, "Memoir\n")
  editor.go_to(2)
  passage = only(editor)
  expect passage.text() == shop.trim()
  expect passage.cause == :undone and passage.ended == time_of_edit(4)
}

test "a deletion that was undone loses nothing" {
  var editor = editor_with([born, shop])
  editor.delete(shop)
  editor.go_to(2)
  expect texts(editor) == []
}

test "a page that was whittled away comes back once, whole" {
  var editor = editor_with([born, shop, till])
  editor.delete(", if I had been good and my hands were clean")
  editor.insert(0, school)
  editor.rub_out(editor.position(shop), editor.size())
  passage = only(editor)
  expect passage.text() == (shop + till).trim()
  expect passage.cause == :cut_down and passage.ended == time_of_edit(4)
}

test "a change of punctuation doesn't end a passage" {
  var editor = editor_with([born, till, school])
  at = editor.position(", if")
  _ = editor.cut(at, at + 1)
  _ = editor.cut(born.size, editor.position(school))
  passage = only(editor)
  expect passage.text() == till.trim() and passage.after.text == " {school}"
  expect passage.cause == :deleted and passage.ended == time_of_edit(5)
}

test "the part of a cut that was pasted back is left out" {
  var editor = editor_with([born, shop + school + till])
  editor.delete(shop + school + till)
  editor.insert(0, school)
  expect texts(editor) == [shop.trim(), till.trim()]
}

test "a few surviving words don't break up a page, and are pointed out" {
  var editor = editor_with([born, "{shop}We were happy. {till}"])
  _ = editor.cut(born.size, editor.size())
  editor.insert(0, "We were happy. ")
  passage = only(editor)
  expect passage.text() == "{shop}We were happy. {till.trim()}"
  expect passage.survivors == ["We were happy."]
}

test "a word that was changed in the next sentence isn't part of a passage" {
  var editor = editor_with([born, shop, school])
  editor.delete("Lane")
  editor.insert(editor.position(". My"), "Road")
  editor.delete("At five")
  editor.delete(shop)
  passage = only(editor)
  expect passage.text() == shop.trim()
  expect passage.cause == :deleted and passage.ended == time_of_edit(7)
}

test "a common phrase near either end doesn't clip a page" {
  common = "on the last Saturday of the month"
  page = "Once, {common}, I helped. {shop}He locked up {common} at ten."
  var editor = editor_with([born, "We danced {common} too. "])
  start = editor.size()
  if each(true, false) { editor.append(page) } else { editor.type_out(start, page) }
  if each(true, false) { editor.delete(page) } else { editor.rub_out(start, editor.size()) }
  passage = only(editor)
  expect passage.text() == page and passage.survivors == ["{common},", common]
}

test "a passage has whole words and its own quotation marks" {
  var editor = editor_with([born, "“{shop.trim()}” ", school])
  _ = editor.cut(editor.position("y father"), editor.position("ong.”"))
  expect only(editor).text() == "“{shop.trim()}”"
}

test "text without spaces isn't widened into the text beside it" {
  kept = "我出生在一个小镇上那里有一条很长很长的河从我家门前静静地流过"
  var editor = editor_with([kept, "父亲的店里总有煤油和肥皂的味道", kept])
  editor.delete("父亲的店里总有煤油和肥皂的味道")
  expect recovered(editor, 10).map(each => each.text()) == ["父亲的店里总有煤油和肥皂的味道"]
}

test "a few words that are still there aren't a passage, however low the threshold" {
  var editor = editor_with([born, "convent school ", school])
  editor.delete("convent school ")
  expect recovered(editor, 1) == []
}

test "text from between damage and the next full copy is never quoted" {
  var editor = editor_with([born, shop, school])
  editor.garble()
  editor.append(till)
  editor.delete(till)
  editor.delete(shop)
  editor.full_copy(editor.text())
  passage = only(editor)
  expect passage.text() == shop.trim()
  expect passage.cause == :damage and passage.ended == time_of_edit(2)
}

test "a page that's on both sides of damage is shown once, or not at all if it was only moved" {
  var editor = editor_with([born, shop, school])
  editor.delete(shop)
  editor.append(shop)
  editor.lose()
  editor.full_copy(editor.text())
  expect texts(editor) == []
  editor.delete(shop)
  passage = only(editor)
  expect passage.first_seen == time_of_edit(2) and passage.cause == :deleted
}

test "a cut isn't reported if its paste is garbled, or comes after damage" {
  var editor = editor_with([born, shop, till, school])
  editor.delete(shop)
  editor.delete(till)
  if each(true, false) {
    editor.append(shop)
    editor.garble()
  } else {
    editor.append(wedding)
    editor.lose()
    editor.append(shop)
  }

  expect texts(editor) == [till.trim()]
}

test "a page is found if its deletion is garbled, or comes after damage" {
  var editor = editor_with(["Mémoire. ", born, "{shop}Café. ", school])
  is_garbled = each(true, false)
  if not is_garbled {
    editor.insert(0, wedding)
    editor.lose()
  }

  editor.delete("{shop}Café. ")
  if is_garbled { editor.garble() }
  passage = only(editor)
  expect passage.text() == "{shop}Café." and passage.cause == :damage
}

test "a page that's moved after damage isn't reported, whichever edit comes first" {
  var editor = editor_with([born, shop, school, wedding])
  editor.lose()
  is_paste_first = each(true, false)
  if is_paste_first { editor.append(shop) }
  editor.delete(shop)
  if not is_paste_first { editor.append(shop) }
  expect texts(editor) == []
}

test "damage on an abandoned branch hides nothing on the others" {
  var editor = editor_with([born, shop])
  editor.delete(shop)
  editor.append(shop)
  editor.garble()
  editor.go_to(3)
  expect texts(editor) == [shop.trim()]
}

// The states that a careful reader of this editor's file could rebuild, if these edits are spoiled.
fn knowable_states(editor: Editor, spoiled: [Int]) -> List<Text> {
  var is_known: List<Bool> = [true], known = List<Text>()
  for number in 1..editor.states.size {
    is_copy = editor.records[number][1] == 'C'
    is_known.push(not spoiled.has(number) and (is_copy or is_known[editor.parents[number]]))
    if is_known[number] { known.push(Text.from_chars(editor.states[number])) }
  }

  known
}

test "whatever is edited and damaged, each passage stood in a state that can be trusted" (
  seed: u32,
) {
  var rng = random.new(seed), editor = Editor {}, clipboard = ""
  pieces = [born, school, shop, till, wedding, "\n\n", "“Oui, café!” ", "no"]
  for _ in 0..rng.below(30) {
    at = rng.between(0, editor.size())
    match rng.below(8) {
      0 | 1 | 2 => editor.insert(at, pieces[rng.below(pieces.size)])
      3 | 4 => clipboard = editor.cut(at, rng.between(at, editor.size()))
      5 => editor.insert(at, clipboard)
      6 => editor.full_copy(editor.text())
      else => editor.go_to(rng.below(editor.states.size))
    }
  }

  var damaged = copy editor, spoiled = List<Int>()
  for number in 1..editor.records.size {
    if rng.below(12) > 0 { continue }
    edit bytes = damaged.records[number]
    bytes[rng.below(bytes.size)] ^= u8(rng.between(1, 255))
    spoiled.push(number)
  }

  states = knowable_states(editor, spoiled)
  for passage in recovered(damaged, [1, 20, 80][rng.below(3)]) {
    expect states.any(text => text.contains(passage.text()))
    if spoiled.is_empty() { expect not editor.text().contains(passage.text()) }
  }
}
