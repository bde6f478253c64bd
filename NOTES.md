# Notes

## Open questions
- The spec gives no layout for the undo file, so FORMAT.md invents one. Is there a real one to match?
- When damage hides the latest state of the document, nobody can tell for sure whether a cut was
  pasted back. Passages are then called "possibly lost", never "lost". Is that the right trade?
- The spec doesn't say what "substantial" is. We take 80 letters, which is about 20 words.

## Rules that must always hold
1. Every passage that I'm shown stood word for word in one actual state of my document.
2. Text that I only moved is never reported as lost.
3. After a damaged edit, that branch is trusted again only from an intact full copy.
4. A substantial passage that I deleted, or left on a branch that I undid, is shown once, in its
   fullest version.
5. Damage never hides what can still be read, and I'm always told about it.
6. My files are never changed.
