# Lost Passage Finder

Searches a writing program's undo file for passages that were deleted, or left behind by Undo. It
prints the fullest version of each, with its dates and its former surroundings, even if the file is
damaged. Text that was only moved isn't reported. FORMAT.md describes the file.

## Running it

Build it with `stet release -o out/lost-passages`, and try the sample, whose end is cut off:

    out/lost-passages examples/memoir.undo
    out/lost-passages examples/memoir.undo --document examples/memoir.txt --about shop

The second prints:

```text
The undo file is damaged.
- 1 edit is damaged or missing.

Found 1 lost passage about "shop".

=== Passage 1, lost (47 words) ===
First seen on 3 March 2025 at 09:10.
Deleted on 14 June 2025 at 21:10.
It followed:    MILL LANE I was born in the spring of 1948, in the back bedroom at Mill Lane.
It came before: At five I was sent to the convent school, which I hated from the first day. Tom and I were...

My father's shop smelled of paraffin and soft soap. He weighed out nails by the
handful and was never an ounce wrong. On Fridays he lifted me up to ring the
brass bell on the till, and I believed that this was what made the money come.
```

| Option | |
|-|-|
| `--about WORDS` | Show only the passages that have all of these words |
| `--document FILE` | Compare with the document as it is now, in UTF-8 text. Without this, if damage hides its latest state, passages are only "possibly lost" |
| `--min-letters N` | How much has to be lost. The default is 80 letters, about 20 words |

It exits with 0 if the undo file is intact, 1 if it's damaged (the report is still printed), 2 for
a wrong option or a file that it can't use, and 3 if the report couldn't be written.

A 100,000-word memoir with 170,000 edits takes about a second and 350 MB. With an edit for every
keystroke, 800,000 in all, it takes about 3 seconds and 1.3 GB.

## What's proved, and what's tested

Proved, for any list of edits:
- Each state is rebuilt exactly as its edits say. It's trusted if, and only if, it's an intact full
  copy, or an intact edit that fits a trusted state. So only a full copy brings a branch back.
- Each recovered passage is one unbroken, word-for-word piece of one such state. That the search
  picked a trusted state is checked on every call.

Checked on every call: when the document's present text is known, no passage is in it word for word.

Only tested:
- Reading the file and noticing damage, by changing, dropping or cutting at each byte of a sample.
- That moved text isn't reported, that lost passages are found, and that each comes once in its
  fullest version. These are compared with a plain model on random histories, and with the known
  answer for a 100,000-word memoir.
- The guess at the present text after damage, the dates, the surroundings and the printing.

The program is allowed only to read the files that you name, and the runtime enforces that.
