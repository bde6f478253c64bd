# Notes

## Open questions
- The spec gives no layout for the undo file, so FORMAT.md invents one. Is there a real one to match?
- When damage hides the latest state of the document, nobody can tell for sure whether a cut was
  pasted back. Passages are then called "possibly lost", never "lost". Is that the right trade?
- The spec doesn't say what "substantial" is. We take 80 letters, which is about 20 words.

## Rules that must always hold
1. Every passage that I'm shown stood word for word in one actual state of my document.
2. Text that I only moved is never reported as lost.
3. After a damaged edit, that branch is trusted again only from an intact full copy.
4. A substantial passage that I deleted, or left on a branch that I undid, is shown once, in its
   fullest version.
5. Damage never hides what can still be read, and I'm always told about it.
6. My files are never changed.

## Other rules that a user would notice
- "Lost" means missing from the edit that the header names, which needn't be the newest. If the
  header is damaged, the newest is assumed.
- Text is compared by its letters and digits, so case, spacing and punctuation don't matter.
- A sentence of 24 letters or more counts as moved whenever it's inserted again. Shorter text does
  if it was the latest cut, or if its cut and paste are within 8 edits. One letter never does.
- Any 24 letters in a row within a sentence, or a whole shorter sentence or line, aren't lost if
  they're anywhere in the document now, however they got there.
- A passage's size, for `--min-letters` and for the order of the report, is its lost letters less
  the others in it. So a paragraph that was only polished isn't reported, but a rewritten one is.
- 40 surviving letters in a row split a passage. Fewer stay in it, so that the page reads whole,
  and each run of two or more surviving words is named above it as not lost.
- A few words of a neighboring sentence that were changed are left off a passage's ends.
- Of equally full versions, the later is shown. If another version has a substantial part that the
  fullest lacks, that part is a passage of its own.
- The surroundings and the date of loss are from the last state in which that version was whole.
- Edits between damage and the present are hints: what they paste back isn't reported, and what they
  delete is. Nothing is ever quoted from them, so text that only they have isn't recovered.
- Passages keep their own line breaks. Other control characters are printed as U+FFFD.
