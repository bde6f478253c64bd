# Lost Passage Finder

A command that searches a writing program's undo file (FORMAT.md) for passages that were deleted,
or left on a branch that was undone. So far it only reads the file.
