// Searches every trusted state for lost stretches, and takes the fullest first. Once a stretch is
// taken its letters no longer count as lost, so its slighter versions drop out, while anything
// substantial that only they have is still found.
import ./history { History, chars_of }
import ./moves
import ./phrases { Phrases }
import ./prose { phrase_letters }
import ./rope { Rope }
import ./stretches { Fate, Fates, Stretch }

pub type MinLetters = Int where it >= 1, "must be at least 1"

// This much text around a stretch is enough to see the phrases that cross its ends.
const margin = 4 * phrase_letters

pub data Find { version: Size, stretch: Stretch }

pub data Findings { finds: List<Find>, fates: Fates }

// A stretch that was found by looking at from..to. Its score may have gone down since, but not up.
data Lead { find: Find, from: Size, to: Size }

// Of two equally full versions, the later has the later corrections and surroundings.
fn is_better(a: Lead, b: Lead) -> Bool {
  (a.find.stretch.score, a.find.version, b.from) > (b.find.stretch.score, b.find.version, a.from)
}

type Search { history: read History, min_letters: MinLetters, fates: Fates }

// Returns the substantial stretches that touch from..to, which may be empty.
fn Search.leads(edit self, version: Size, from: Size, to: Size) -> List<Lead> {
  document = @history.versions[version].document.value
  cells = document.slice(from, to)
  var leads = List<Lead>(), at = from
  loop {
    stretch = @fates.stretch_at(document, at)
    next = min(max(stretch.to, at + 1), to)
    if stretch.score >= @min_letters {
      leads.push(Lead { find: Find { version, stretch }, from: at, to: next })
    }

    ahead = cells[next - from..].find_where(cell => @fates.of(cell) == :lost) else return leads
    at = next + ahead
  }
}

// Settles the lost letters of from..to that are in a known phrase, and says if there were any.
fn Search.recognize(
  edit self,
  document: Rope,
  from: Size,
  to: Size,
  known: Phrases,
  fate: Fate,
) -> Bool {
  start = max(from - margin, 0)
  cells = document.slice(start, min(to + margin, document.size))
  is_known = known.recognize(chars_of(cells))
  var has_settled = false
  for at in from - start..to - start {
    if is_known[at] and @fates.settle(cells[at], fate) { has_settled = true }
  }

  has_settled
}

// Whether an edit may have made this stretch fuller. A deletion can only do that by taking letters
// out of the middle. Any other would win a tie as the later version, and a page that was
// backspaced away would come back without its last words or its full stop.
fn may_have_grown(history: History, find: Find) -> Bool {
  splice = history.versions[find.version].splice
  if splice.inserted > 0 { return true }
  find.stretch.from < splice.at < find.stretch.to
    and history.removed_cells(find.version).any(cell => prose.is_letter(cell.char))
}

// `present` has the phrases of the document as it is now, and `latest` is the nearest version to
// it.
pub fn run(history: History, latest: Size, present: Phrases, min_letters: MinLetters) -> Findings {
  var search = Search { history, min_letters, fates: Fates.new(moves.origins(history)) }
  latest_document = history.versions[latest].document.value
  _ = search.recognize(latest_document, 0, latest_document.size, present, :kept)

  // Every stretch of every state was put in its shape by some edit, so only look where edits were.
  var queue = Heap<Lead>()
  for index, version in history.versions {
    splice = version.splice
    if splice.removed + splice.inserted == 0 { continue }
    for lead in search.leads(index, splice.at, splice.at + splice.inserted) {
      if may_have_grown(history, lead.find) { queue.push(lead, is_better) }
    }
  }

  var finds = List<Find>(), shown = phrases.of([])
  while queue.pop(is_better) is some(lead) {
    updated = search.leads(lead.find.version, lead.from, lead.to)
    for each_lead in updated { queue.push(each_lead, is_better) }
    if updated != [lead] { continue }

    // The lead is the best there is, unless some of its words turn out not to be lost.
    document = history.versions[lead.find.version].document.value
    Stretch { from, to, .. } = lead.find.stretch
    if search.recognize(document, from, to, present, :kept)
        or search.recognize(document, from, to, shown, :shown) {
      continue
    }

    cells = document.slice(from, to)
    for cell in cells { _ = search.fates.settle(cell, :shown) }
    shown.add(chars_of(cells))
    finds.push(lead.find)
  }

  Findings { finds, fates: search.fates }
}
