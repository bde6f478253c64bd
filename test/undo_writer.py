"""Writes undo files as FORMAT.md describes them. The text has to be ASCII."""
import struct
import zlib


def with_checksum(block):
    return block + struct.pack("<I", zlib.crc32(block))


class Editor:
    def __init__(self, seconds):
        self.seconds = seconds
        self.text = bytearray()
        self.records = []
        self.current = 0

    def record(self, kind, at, text):
        number = len(self.records) + 1
        fields = (number, self.current, self.seconds, at, len(text), zlib.crc32(text))
        self.records.append(with_checksum(b"\xff" + kind + struct.pack("<6I", *fields)) + text)
        self.current = number
        self.seconds += 20

    def insert(self, at, text):
        self.text[at:at] = text
        self.record(b"I", at, text)

    def append(self, text):
        self.insert(len(self.text), text)

    def cut(self, start, end):
        text = bytes(self.text[start:end])
        del self.text[start:end]
        self.record(b"D", start, text)
        return text

    def delete(self, text):
        at = self.text.index(text)
        return self.cut(at, at + len(text))

    def full_copy(self):
        self.record(b"C", 0, bytes(self.text))

    def mark(self):
        return self.current, bytes(self.text)

    def undo_to(self, mark):
        self.current, self.text = mark[0], bytearray(mark[1])

    def file(self):
        header = b"QUILUNDO" + struct.pack("<2I", len(self.records), self.current)
        return with_checksum(header) + b"".join(self.records)
