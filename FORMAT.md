# The undo file

The editor writes its whole history each time it saves: a header, and then a record for each edit,
oldest first. Numbers are unsigned and little-endian. Checksums are CRC-32, as in zlib.

## The header

| Bytes | Field |
|-:|-|
| 8 | `QUILUNDO` |
| 4 | How many edits there are |
| 4 | The number of the edit that the document now stands at |
| 4 | The checksum of the 16 bytes above |

## A record

| Bytes | Field |
|-:|-|
| 1 | The marker, `FF` |
| 1 | The kind: `I` for an insertion, `D` for a deletion or `C` for a full copy |
| 4 | The edit's number, counting from 1 |
| 4 | The number of its parent, which is lower. 0 is the empty document |
| 4 | The time, in seconds since the start of 1970 on the writer's own clock |
| 4 | The position, in Unicode code points from the start of the document. 0 for a full copy |
| 4 | The size of the text, in bytes |
| 4 | The checksum of the text |
| 4 | The checksum of the 26 bytes above |
| any | The text, in UTF-8: what was inserted, what was deleted, or the whole document |

An edit applies to the document as its parent left it. Undoing writes no record: the next edit just
names an earlier parent, and so starts a branch. A move is a deletion and an insertion of the same
text. A full copy usually repeats its parent's state, but it needn't, as when the document was
changed in another program.

## Damage

An edit is damaged if its record is missing, fails a checksum or isn't UTF-8, if its position is
outside the document, or if it deletes text that isn't there. UTF-8 never has the byte `FF`, so a
reader finds its place again by looking for a marker that starts a good checksum. A record whose
number isn't higher than the last one's is skipped.
