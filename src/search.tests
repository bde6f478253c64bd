import random
import ./editor { Editor }
import ./undo_file

// Returns each stretch's text, without any spaces or full stops at its ends.
fn found_in(editor: Editor, min_letters: MinLetters) -> List<Text> {
  rebuilt = history.rebuild(undo_file.parse(editor.file()).edits)
  findings = run(rebuilt, editor.current, phrases.of(editor.states[editor.current]), min_letters)
  findings.finds.map(find => {
    text = Text.from_chars(editor.states[find.version][find.stretch.from..find.stretch.to])
    copy text.trim_chars(ascii_set(". "))
  })
}

// Makes a sentence like no other, of 40 to 99 letters.
fn new_sentence(edit rng: random.Rng) -> Text {
  var sentence = ""
  for at in 0..rng.between(40, 99) {
    if at > 0 and at % 5 == 0 { sentence.push(' ') }
    sentence.push_char(Char(u8('a' + rng.below(26))))
  }

  sentence
}

fn written(sentences: [Text]) -> Text { sentences.map(sentence => "{sentence}. ").join("") }

fn letter_count(sentences: [Text]) -> Int { sentences.sum(each => each.size - each.count(" ")) }

// The longest runs of sentences that aren't accounted for, in every state.
fn lost_runs(states: [List<Text>], accounted: Set<Text>) -> List<List<Text>> {
  states.flat_map(state => state.split_where(each => accounted.has(each)).map(run => copy run))
}

type Action = write | type_out | delete | rub_out | move | drag | retype | full_copy | undo

fn type_sentences(
  edit editor: Editor,
  edit states: Map<Int, List<Text>>,
  state: [Text],
  place: Size,
  added: [Text],
) {
  for count, sentence in added {
    editor.type_out(written(state[..place] + added[..count]).size, written([sentence]))
    states[editor.current] = state[..place] + added[..count + 1] + state[place..]
  }
}

// Takes one step in the editor, and in the model, which has the sentences of each state by its
// edit's number. The model doesn't have the states that end partway through a sentence.
fn act(
  edit editor: Editor,
  edit states: Map<Int, List<Text>>,
  action: Action,
  edit rng: random.Rng,
) {
  state = copy states.get(editor.current) else panic("the editor is partway through a sentence")
  first = rng.between(0, state.size)
  last = min(first + rng.between(1, 3), state.size)
  (from, to) = (written(state[..first]).size, written(state[..last]).size)
  (chosen, others) = (state[first..last], state[..first] + state[last..])
  match action {
    :write => {
      added = List.filled_by(rng.between(1, 4), _ => new_sentence(edit rng))
      editor.insert(from, written(added))
      states[editor.current] = state[..first] + added + state[first..]
    }
    :type_out => type_sentences(edit editor, edit states, state, first, [new_sentence(edit rng)])
    :rub_out => for end in reverse first..last {
      editor.rub_out(written(state[..end]).size, written(state[..end + 1]).size)
      states[editor.current] = state[..end] + state[last..]
    }
    :delete | :move | :retype => {
      text = editor.cut(from, to)
      states[editor.current] = others
      place = rng.between(0, others.size)
      if action is :retype {
        type_sentences(edit editor, edit states, others, place, chosen)
      }

      if action is :move {
        editor.insert(written(others[..place]).size, text)
        states[editor.current] = others[..place] + chosen + others[place..]
      }
    }
    :drag => {
      editor.append(written(chosen))
      states[editor.current] = state + chosen
      _ = editor.cut(from, to)
      states[editor.current] = others + chosen
    }
    :full_copy => {
      editor.full_copy(written(others + chosen))
      states[editor.current] = others + chosen
    }
    :undo => editor.go_to(rng.choice(states.keys()) else panic("there's always the empty state"))
  }
}

test "each find is the fullest run of lost sentences that's left, and none is left over" (
  seed: u32,
) {
  var rng = random.new(seed), editor = Editor {}, states = Map<Int, List<Text>>()
  states[0] = []
  act(edit editor, edit states, :write, edit rng)
  for _ in 0..rng.below(16) {
    act(edit editor, edit states, Action.all[rng.below(Action.all.size)], edit rng)
  }

  var accounted = Set.of(states.get(editor.current) else [])
  for text in found_in(editor, 80) {
    sentences = text.split_text(". ").map(each => copy each)
    runs = lost_runs(states.values(), accounted)
    expect runs.has(sentences) and letter_count(sentences) >= 80
    expect runs.all(run => letter_count(run) <= letter_count(sentences))
    accounted.extend(sentences)
  }

  expect lost_runs(states.values(), accounted).all(run => letter_count(run) < 80)
}

test "however finely the text is cut up and moved, nothing is lost" (seed: u32) {
  var rng = random.new(seed), editor = Editor {}
  editor.append(written(List.filled_by(4, _ => new_sentence(edit rng))))
  for _ in 0..60 {
    from = rng.below(editor.size())
    text = editor.cut(from, min(from + rng.between(1, 30), editor.size()))
    editor.insert(rng.between(0, editor.size()), text)
  }

  expect found_in(editor, 10) == []
}

test "a page that was moved and then polished all over isn't lost" {
  var rng = random.new(1), editor = Editor {}
  page = written(List.filled_by(8, _ => new_sentence(edit rng)))
  editor.append("{page}The end. ")
  editor.append(editor.cut(0, page.size))
  for at in 10..page.size by 18 {
    _ = editor.cut(at, at + 5)
    editor.insert(at, "12345")
  }

  expect found_in(editor, 20) == []
}

test "two slight pieces count once an edit has brought them together" {
  var editor = Editor {}
  kept = "Mother did the accounts on Sundays, at the kitchen table. "
  editor.append("We sold paraffin. {kept}We sold soft soap. ")
  editor.delete(kept)
  editor.full_copy(kept)
  expect found_in(editor, 28) == ["We sold paraffin. We sold soft soap"]
  expect found_in(editor, 29) == []
}

test "sentences that were backspaced away keep the full stop between them" {
  var editor = Editor {}
  editor.append("We sold paraffin. We sold soft soap.")
  editor.rub_out(0, "We sold paraffin. ".size)
  _ = editor.cut(0, editor.size())
  expect found_in(editor, 10) == ["We sold paraffin. We sold soft soap"]
}

test "a full copy that reorders sentences doesn't mix up their common letters" {
  var editor = Editor {}
  editor.append("The shop sold jam. The van took ham.")
  editor.full_copy("The van took ham. The shop sold jam.")
  editor.delete("The van took ham. ")
  expect found_in(editor, 5) == ["The van took ham"]
}
