"""Reads packed files and updates from README.md's description alone, as a handheld would.

It shares nothing with the program that it checks, and isn't a script itself.
"""

ROUTE_MARK = b"PSR\x01"
UPDATE_MARK = b"PSU\x01"
CHECKSUM_SIZE = 4


class Reader:
    def __init__(self, data):
        self.data, self.at = data, 0

    def remaining(self):
        return len(self.data) - self.at

    def take(self, size):
        assert size <= self.remaining()
        self.at += size
        return self.data[self.at - size : self.at]

    def varint(self):
        byte = self.take(1)[0]
        return byte if byte < 128 else byte - 128 + 128 * self.varint()

    def change(self):
        number = self.varint()
        return -(number + 1) // 2 if number % 2 else number // 2


def body_of(file, mark):
    """Returns what's between the size and the checksum, which is left to the envelope's tests."""
    reader = Reader(file)
    assert reader.take(len(mark)) == mark
    body = reader.take(reader.varint())
    assert reader.remaining() == CHECKSUM_SIZE
    return body


def route_of(body):
    """Returns the precision, and each stop's label, latitude and longitude, counted in steps."""
    reader, stops, north, east = Reader(body[1:]), [], 0, 0
    while reader.remaining():
        label = reader.take(reader.varint()).decode()
        north += reader.change()
        east += reader.change()
        stops.append((label, north, east))
    return body[0], stops
