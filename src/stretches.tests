import random

// A picture has an x for each lost letter, a k for each kept one, and spaces.
fn set_up(picture: Str) -> (Frozen<Rope>, Fates) {
  cells = List.filled_by(picture.size, id => Cell { char: Char(picture[id]), id })
  var fates = Fates.new(cells.map(cell => cell.id))
  for cell in cells {
    if cell.char == 'k' { _ = fates.settle(cell, :kept) }
  }

  (rope.of(cells), fates)
}

fn stretch_in(picture: Str, at: Size) -> Stretch {
  (document, start) = set_up(picture)
  var fates = copy start
  fates.stretch_at(document.value, at)
}

// Returns how far the best score is along the picture, and that score, a letter at a time.
fn plain_reach(picture: [u8]) -> (Int, Int) {
  var score = 0, best = 0, best_at = 0
  for at, letter in picture {
    score += Int(letter == 'x') - Int(letter == 'k')
    if score <= best - 40 { break }
    if score > best { (best, best_at) = (score, at + 1) }
  }

  (best_at, best)
}

test "a stretch reaches across 39 surviving letters, but not 40" {
  page = "x".repeat(100)
  expect stretch_in(page + "k".repeat(39) + page, 0) == Stretch { from: 0, to: 239, score: 161 }
  expect stretch_in(page + "k".repeat(40) + page, 0) == Stretch { from: 0, to: 100, score: 100 }
}

test "a stretch leaves out a stray word, and polished text has only single words" {
  expect stretch_in("xx kkkk xxxxxx kkk x", 0) == Stretch { from: 8, to: 14, score: 6 }
  expect stretch_in("xx kkkk xxxxxx kkk x", 19) == Stretch { from: 8, to: 14, score: 6 }
  expect stretch_in("xxxx kkkk kkkk kkkk ".repeat(50), 500).score == 4
}

test "strides and the cache give the same answers as counting every letter" (seed: u32) {
  var rng = random.new(seed), picture = ""
  for _ in 0..60 {
    picture += "x".repeat(rng.below(90)) + " ".repeat(rng.below(3)) + "k".repeat(rng.below(42))
  }

  (document, start) = set_up(picture)
  var fates = copy start, model = copy picture.bytes
  for _ in 0..12 {
    at = rng.below(model.size)
    end = at + plain_reach(model[at..]).0
    from = end - plain_reach(model[..end].reversed()).0
    (size, score) = plain_reach(model[from..])
    expect fates.stretch_at(document.value, at) == Stretch { from, to: from + size, score }
    if rng.below(3) == 0 and fates.settle(document.slice(at, at + 1)[0], :shown) { model[at] = 'k' }
  }
}
