// Decides just where a passage begins and ends, since the best score often falls mid-sentence.
import ./history { chars_of }
import ./prose { is_boundary, is_full_stop, is_letter, phrase_letters }
import ./rope { Cell, Rope }
import ./stretches { Fates, Stretch, max_fall }

// How many characters to look at beyond each end.
const reach = 100

// The cells just outside a range, nearest first.
fn cells_before(document: Rope, at: Size) -> List<Cell> {
  document.slice(max(at - reach, 0), at).reversed()
}

fn cells_after(document: Rope, at: Size) -> List<Cell> {
  document.slice(at, min(at + reach, document.size))
}

// Returns how far to move one end of a stretch outward, or inward if it's negative. `inward` runs
// from that end into the stretch, and `outward` runs away from it.
fn adjustment(inward: [Char], outward: [Cell], fates: Fates) -> Int {
  boundary = outward.find_where(cell => is_boundary(cell.char))
  rest = outward[..boundary else outward.size]
  last = rest.find_last_where(cell => is_letter(cell.char)) else return 0

  // The sentence goes on. If its far end is lost too, only a common phrase came between.
  is_in_sight = boundary is not none or outward.size < reach
  surviving = rest.count(cell => fates.of(cell) is some(:kept | :shown))
  if is_in_sight and fates.of(rest[last]) == :lost and surviving < max_fall { return last + 1 }

  // Otherwise a scrap of it, such as a word that was changed later, is no part of the passage.
  stop = inward.find_where(is_full_stop) else return 0
  if inward[..stop].count(is_letter) >= phrase_letters { return 0 }
  -(stop + (inward[stop..].find_where(is_letter) else panic("a stretch ends with a letter")))
}

// Returns the range from a passage's first letter to its last.
pub fn letters_of(document: Rope, stretch: Stretch, fates: Fates) -> (Size, Size) {
  chars = chars_of(document.slice(stretch.from, stretch.to))
  size = 1 + (chars.find_last_where(is_letter) else panic("a stretch has letters"))
  (from, to) = (stretch.from, stretch.from + size)

  // Each adjustment costs less than `max_fall`, and the passage has to stay mostly lost.
  if stretch.score < 2 * max_fall { return (from, to) }
  (
    from - adjustment(chars[..size], cells_before(document, from), fates),
    to + adjustment(chars[..size].reversed(), cells_after(document, to), fates),
  )
}

// Counts the cells up to the first that `is_end` accepts.
fn distance(cells: [Cell], is_end: fn(Char) -> Bool) -> Size {
  cells.find_where(cell => is_end(cell.char)) else cells.size
}

// Widens a range of letters to whole words, with their quotation marks and full stops. A "word"
// that runs on for a phrase or more is left cut, since some languages have no spaces.
pub fn widen(document: Rope, from: Size, to: Size) -> (Size, Size) {
  lead = distance(cells_before(document, from), char => char.is_space() or is_full_stop(char))
  after = cells_after(document, to)
  letters = distance(after, char => not is_letter(char))
  marks = distance(after[letters..], char => char.is_space() or is_letter(char))
  (
    if lead < phrase_letters { from - lead } else { from },
    if letters < phrase_letters { to + letters + marks } else { to },
  )
}
