#!/usr/bin/env python3
"""Runs the built program on the history of a 100,000-word memoir, and checks its whole answer."""
import itertools
import os
import random
import re
import subprocess
import sys
import time

sys.dont_write_bytecode = True
from undo_writer import Editor

BURST = 8  # Characters that are typed in one edit.
rng = random.Random(1948)
WORDS = ["".join(rng.choices("abcdefghijklmnopqrstuvwxyz", k=rng.randint(2, 7))) for _ in range(8000)]
WEIGHTS = list(itertools.accumulate(1 / rank for rank in range(5, 5 + len(WORDS))))


def words(count):
    return " ".join(rng.choices(WORDS, cum_weights=WEIGHTS, k=count))


def paragraph():
    sentences = [words(rng.randint(10, 24)).capitalize() + "." for _ in range(rng.randint(4, 8))]
    return (" ".join(sentences) + "\n\n").encode()


def type_out(editor, at, text):
    """Types in bursts, with slips that are rubbed out at once."""
    for offset in range(0, len(text), BURST):
        if offset + 40 < len(text) and rng.random() < BURST / 40:
            editor.insert(at + offset, b"q")
            editor.cut(at + offset, at + offset + 1)
        editor.insert(at + offset, text[offset:offset + BURST])


def some_paragraph(editor):
    """Returns the range of a paragraph that has another on each side."""
    start = editor.text.index(b"\n\n", rng.randrange(len(editor.text) - 4000)) + 2
    return start, editor.text.index(b"\n\n", start) + 2


def write_memoir():
    """Returns the editor, and the pages that were lost along the way."""
    editor, lost = Editor(seconds=1_600_000_000), []
    for number in range(1000):
        type_out(editor, len(editor.text), paragraph())
        if number < 20:
            continue
        for _ in range(5):  # Change a word somewhere.
            start, end = some_paragraph(editor)
            at = editor.text.index(b" ", rng.randrange(start, end - 40)) + 1
            editor.cut(at, at + re.match(rb"\w*", editor.text[at:at + 9]).end())
            editor.insert(at, words(1).encode())
        moved = editor.cut(*some_paragraph(editor))
        editor.insert(some_paragraph(editor)[0], moved)
        if number % 5 == 0:
            before, page, at = editor.mark(), paragraph(), some_paragraph(editor)[0]
            lost.append(page.decode().strip())
            type_out(editor, at, page)
            if number % 15 == 0:
                editor.undo_to(before)
            elif number % 15 == 5:
                editor.delete(page)
            else:
                for end in range(at + len(page), at, -1):
                    editor.cut(end - 1, end)
        if number % 50 == 0:
            editor.full_copy()
    return editor, lost


def recover(name, contents, exit_code):
    with open(name, "wb") as file:
        file.write(contents)
    start = time.monotonic()
    run = subprocess.run([os.environ["PROGRAM"], name], capture_output=True, text=True, timeout=120)
    print(f"{name}: {len(contents) >> 20} MB in {time.monotonic() - start:.1f} s")
    assert run.returncode == exit_code, (run.returncode, run.stderr)
    return [part.split("\n\n", 1)[1].strip() for part in run.stdout.split("\n=== Passage ")[1:]]


editor, lost = write_memoir()
print(f"{len(editor.text.split())} words, {len(editor.records)} edits, {len(lost)} lost pages")
assert sorted(recover("intact.undo", editor.file(), 0)) == sorted(lost)
assert sorted(recover("torn.undo", editor.file()[:-100], 1)) == sorted(lost)

# Damage costs the pages that were written between it and the next full copy, and invents none.
scratched = bytearray(editor.file())
for _ in range(3):
    scratched[rng.randrange(len(scratched) // 8)] ^= 1
found = recover("scratched.undo", scratched, 1)
assert len(found) >= len(lost) - 30 and all(any(text in page for page in lost) for text in found)

# The worst case for the search: every edit is inside one huge lost passage.
draft = editor.cut(0, len(editor.text)).decode()
found = recover("wiped.undo", editor.file(), 0)
assert found[0] == draft.strip() and len(found) == 1 + len(lost)
