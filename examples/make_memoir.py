"""Writes the sample files, memoir.undo and memoir.txt, in the working folder."""
import calendar
import pathlib
import sys

sys.dont_write_bytecode = True
sys.path.insert(0, str(pathlib.Path(__file__).resolve().parent.parent / "test"))
from undo_writer import Editor

BORN = b"I was born in the spring of 1948, in the back bedroom at Mill Lane.\n\n"
SHOP = (
    b"My father's shop smelled of paraffin and soft soap. He weighed out nails by the\n"
    b"handful and was never an ounce wrong."
)
BELL = (
    b" On Fridays he lifted me up to ring the\n"
    b"brass bell on the till, and I believed that this was what made the money come."
)
SCHOOL = b"At five I was sent to the convent school, which I hated from the first day.\n\n"
WEDDING = b"Tom and I were married on the wettest Saturday that anyone could remember.\n\n"
FLOOD = (
    b"The river came into the kitchen in the winter of 1963. Mother carried the clock\n"
    b"upstairs first, and only then went back for my brother.\n\n"
)

editor = Editor(seconds=0)


def sit_down(month, day, hour):
    editor.seconds = calendar.timegm((2025, month, day, hour, 10, 0))


sit_down(3, 3, 9)
for text in [BORN, SHOP + b"\n\n", WEDDING, SCHOOL]:
    editor.append(text)

# She adds to the page about the shop, and moves the wedding to where it belongs.
sit_down(3, 9, 15)
editor.insert(len(BORN + SHOP), BELL)
editor.append(editor.delete(WEDDING))
editor.full_copy()

# She writes about the flood, and presses Undo once too often.
sit_down(4, 21, 11)
before = editor.mark()
editor.insert(editor.text.index(WEDDING), FLOOD)
editor.undo_to(before)
editor.insert(0, b"MILL LANE\n\n")

# The page about the shop goes by accident.
sit_down(6, 14, 21)
editor.delete(SHOP + BELL + b"\n\n")

# The last save is cut short.
sit_down(9, 2, 10)
editor.append(b"We had forty-one years, and I would not give back one of them.\n")
pathlib.Path("memoir.undo").write_bytes(editor.file()[:-25])
pathlib.Path("memoir.txt").write_bytes(editor.text)
