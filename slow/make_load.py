"""Makes the load that the program is tuned on: a grainy photo of a shiny jar, and 40 labels.

    python3 slow/make_load.py tmp/load
    time tmp/labelwrap tmp/load/photo.png tmp/load/bottle.txt tmp/load/labels tmp/load/out

With --gray-grain, a pixel has the same grain in all three channels.
"""
import math
import random
import struct
import sys
import zlib
from functools import cache
from multiprocessing import Pool
from pathlib import Path

PHOTO_WIDTH, PHOTO_HEIGHT = 4000, 6000
JAR_TOP, JAR_BOTTOM, TOP_RADIUS, BOTTOM_RADIUS = 1200, 5200, 1500, 1300
LABEL_WIDTH, LABEL_HEIGHT = 6000, 2000


def paeth(row, above, step):
    """Filters a whole row at once, with each of its bytes in 16 bits of one huge number."""

    def spread(data):
        wide = bytearray(2 * len(row))
        wide[::2] = data[: len(row)]
        return int.from_bytes(wide, "little")

    def at_most(x, y):
        return (((y | ones << 15) - x) >> 15 & ones) * 0xFFFF

    def gap(x, y):
        swapped = (x ^ y) & at_most(x, y)
        return (x ^ swapped) - (y ^ swapped)

    ones = spread(b"\1" * len(row))
    left, up, corner = spread(bytes(step) + row), spread(above), spread(bytes(step) + above)
    to_left, to_up, to_corner = gap(up, corner), gap(left, corner), gap(left + up, 2 * corner)
    other = corner ^ (up ^ corner) & at_most(to_up, to_corner)
    guess = other ^ (left ^ other) & at_most(to_left, to_up) & at_most(to_left, to_corner)
    return (spread(row) + (ones << 8) - guess).to_bytes(2 * len(row), "little")[::2]


def save_png(path, rows, step):
    def chunk(kind, body):
        return struct.pack(">I", len(body)) + kind + body + struct.pack(">I", zlib.crc32(kind + body))

    lines = [
        b"\2" + bytes(len(row)) if row == above else b"\4" + paeth(row, above, step)
        for row, above in zip(rows, [bytes(len(rows[0]))] + rows)
    ]
    packed = zlib.compress(b"".join(lines))
    header = struct.pack(">IIBBBBB", len(rows[0]) // step, len(rows), 8, {3: 2, 4: 6}[step], 0, 0, 0)
    pieces = [chunk(b"IDAT", packed[at : at + 65536]) for at in range(0, len(packed), 65536)]
    path.write_bytes(b"\x89PNG\r\n\x1a\n" + chunk(b"IHDR", header) + b"".join(pieces) + chunk(b"IEND", b""))


@cache
def smooth_row(radius):
    """Amber glass with a softbox's reflection and a glint, on a pale backdrop."""
    row = bytearray()
    for x in range(PHOTO_WIDTH):
        across = (x + 0.5 - PHOTO_WIDTH / 2) / max(radius, 0.1)
        if abs(across) >= 1:
            row += bytes(level - x // 200 for level in (226, 222, 216))
            continue
        shade = 0.35 + 0.65 * max(math.cos(math.asin(across) + 0.3), 0)
        shine = 0.7 * math.exp(-(((across + 0.45) / 0.1) ** 4)) + 0.4 * math.exp(-(((across - 0.6) / 0.03) ** 2))
        row += bytes(min(round(255 * (body * shade + shine) ** (1 / 2.2)), 246) for body in (0.42, 0.2, 0.06))
    return int.from_bytes(row, "little")


def make_photo(folder, has_gray_grain):
    rng, size, rows = random.Random(1), 3 * PHOTO_WIDTH, []
    levels = bytes(sorted(min(max(round(rng.gauss(8, 2.5)), 0), 16) for _ in range(256)))
    middle = int.from_bytes(b"\x08" * size, "little")
    for y in range(PHOTO_HEIGHT):
        down = (y - JAR_TOP) / (JAR_BOTTOM - JAR_TOP)
        radius = round(TOP_RADIUS + (BOTTOM_RADIUS - TOP_RADIUS) * down) if 0 <= down < 1 else 0
        grain = bytearray(rng.randbytes(size).translate(levels))
        if has_gray_grain:
            grain[1::3] = grain[2::3] = grain[::3]
        rows.append((smooth_row(radius) + int.from_bytes(grain, "little") - middle).to_bytes(size, "little"))
    save_png(folder / "photo.png", rows, 3)
    radii = f"radius {JAR_TOP} {TOP_RADIUS}\nradius {JAR_BOTTOM} {BOTTOM_RADIUS}"
    (folder / "bottle.txt").write_text(f"axis {PHOTO_WIDTH / 2}\n{radii}\nlabel 1900 4500\n")


@cache
def letter(number, size):
    """Returns the rows of a made-up letter, a bowl and two strokes, as how much ink is in each pixel."""
    rng = random.Random(number)
    stem, slant, bowl = rng.choice([0.1, 0.3, 0.5]), rng.uniform(-0.3, 0.3), rng.uniform(0.3, 0.7)

    def ink(x, y):
        away = abs(math.hypot(x - 0.3, y - bowl) - 0.2)
        if 0.05 < y < 0.95:
            away = min(away, abs(x - stem), abs(x - 0.3 - slant * (y - 0.5)) if number % 2 else 1)
        return round(255 * min(max((0.04 - away) * size + 0.5, 0), 1))

    return [bytes(ink(x / size, y / size) for x in range(size * 2 // 3)) for y in range(size)]


def make_label(folder, number):
    rng = random.Random(number)
    ground, ink = [rng.randrange(190, 250) for _ in range(3)], [rng.randrange(10, 90) for _ in range(3)]
    inked = [bytearray(LABEL_WIDTH) for _ in range(LABEL_HEIGHT)]
    middle = rng.randrange(2000, 2400)
    lines = [(middle, 300, 260, 10), (middle, 750, 150, 18), (middle, 1050, 150, 14), (middle, 1550, 90, 20)]
    lines += [(4900, top, 60, 40) for top in range(400, 1600, 110)]
    for center, top, size, count in lines:
        letters = [letter(rng.randrange(26), size) for _ in range(count)]
        for y in range(size):
            line = b"".join(rows[y] for rows in letters)
            left = center - len(line) // 2
            inked[top + y][left : left + len(line)] = line

    mixes = [bytes(round(g + (i - g) * share / 255) for share in range(256)) for g, i in zip(ground, ink)]
    rows = [bytearray(b"\xff" * 4 * LABEL_WIDTH) for _ in inked]
    for row, shares in zip(rows, inked):
        for k, mix in enumerate(mixes):
            row[k::4] = shares.translate(mix)
    save_png(folder / f"labels/{number:02}.png", rows, 4)
    marks = f"{middle - 870} 300 1740 260 Brand\n{middle - 900} 750 1800 450 Name\n"
    (folder / f"labels/{number:02}.txt").write_text(marks)


if __name__ == "__main__":
    folder = Path(sys.argv[1])
    (folder / "labels").mkdir(parents=True)
    with Pool() as pool:
        photo = pool.apply_async(make_photo, (folder, "--gray-grain" in sys.argv))
        pool.starmap(make_label, [(folder, number) for number in range(40)])
        photo.get()
