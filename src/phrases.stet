// Recognizes text by its wording, where no edit says that it's the same text: it may have been
// typed again, or have come back in a full copy after damage.
//
// A phrase is any run of `phrase_letters` letters inside one sentence, or the whole of a shorter
// sentence or line.
import ./prose { Letter, phrase_letters }

// How many times each phrase occurs, by its hash.
pub type Phrases { counts: Map<u64, Int> }

const multiplier: u64 = 0x9e37_79b9_7f4a_7c15

// What the first letter of a long phrase is multiplied by, once the hash has rolled past it.
const departing_weight: u64 = {
  var weight: u64 = 1
  for _ in 0..phrase_letters { weight *%= multiplier }
  weight
}

fn visit_phrases(letters: [Letter], visit: fn(u64, [Letter])) {
  var hash: u64 = 0
  for at, letter in letters {
    hash = hash *% multiplier +% u64(Int(letter.char))
    if at >= phrase_letters {
      hash -%= departing_weight *% u64(Int(letters[at - phrase_letters].char))
    }

    end = at + 1
    if end >= phrase_letters or end == letters.size {
      visit(hash, letters[..end].last_items(phrase_letters))
    }
  }
}

fn each_phrase(text: [Char], visit: fn(u64, [Letter])) {
  for sentence in prose.sentences(text) { visit_phrases(sentence, visit) }
  for line in prose.lines(text) {
    if line.size < phrase_letters { visit_phrases(line, visit) }
  }
}

pub fn of(text: [Char]) -> Phrases {
  var phrases = Phrases { counts: Map() }
  phrases.add(text)
  phrases
}

pub fn Phrases.add(edit self, text: [Char]) {
  each_phrase(text, (hash, _) => @counts.increment(hash))
}

// Takes away one occurrence of each of the text's phrases, where there's one to take.
pub fn Phrases.remove(edit self, text: [Char]) {
  each_phrase(text, (hash, _) => {
    count = @counts.get(hash) else return
    if count > 1 { @counts[hash] = count - 1 } else { _ = @counts.swap_remove(hash) }
  })
}

// Says for each character of the text whether it's a letter in one of these phrases.
pub fn Phrases.recognize(self, text: [Char]) -> List<Bool> {
  var is_known = List.filled(text.size, false)
  each_phrase(text, (hash, letters) => {
    if @counts.has(hash) {
      for letter in letters { is_known[letter.at] = true }
    }
  })

  is_known
}

// Calls `pair` with the two positions of each letter in a long phrase that both texts have.
pub fn match_letters(first: [Char], second: [Char], pair: fn(Size, Size)) {
  var starts = Map<u64, Size>()
  each_phrase(first, (hash, letters) => {
    if letters.size == phrase_letters { starts[hash] = letters[0].at }
  })

  each_phrase(second, (hash, letters) => {
    var at = starts.get(hash) else return
    for letter in letters {
      // Only a clash of hashes could leave `first` short of letters.
      at += first[at..].find_where(prose.is_letter) else return
      pair(at, letter.at)
      at += 1
    }
  })
}
