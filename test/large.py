#!/usr/bin/env python3
"""Runs the built program on a large batch and on the most extreme shapes that it allows.

The pictures are written and read here with Python's zlib, so none of the program's code checks itself.
"""
import math
import os
import random
import struct
import subprocess
import time
import zlib
from pathlib import Path

MAX_SIDE = 65_535
GRAY = bytes([180, 180, 180])
TEAL = bytes([20, 140, 130])
BARE_ROW = GRAY * MAX_SIDE
WIDEST_BOTTLE = "axis 32767.5\nradius 0 32767.5\nradius 3 32767.5\nlabel 1 2"
WIDEST_TILTED_SIDE = "axis 32767.5\nradius 0 32767.5\nradius 9 32767.5\ntilt 0.01\n"
rng = random.Random(1)


def chunk(kind, body):
    return struct.pack(">I", len(body)) + kind + body + struct.pack(">I", zlib.crc32(kind + body))


def png(rows, step=3):
    header = struct.pack(">IIBBBBB", len(rows[0]) // step, len(rows), 8, {3: 2, 4: 6}[step], 0, 0, 0)
    packed = zlib.compress(b"".join(b"\0" + row for row in rows), 1)
    chunks = chunk(b"IHDR", header) + chunk(b"IDAT", packed) + chunk(b"IEND", b"")
    return b"\x89PNG\r\n\x1a\n" + chunks


def filtered_lines(path, step):
    data, at, packed = path.read_bytes(), 8, []
    width, height = struct.unpack_from(">II", data, 16)
    while at < len(data):
        end = at + 12 + struct.unpack_from(">I", data, at)[0]
        kind, body = data[at + 4 : at + 8], data[at + 8 : end - 4]
        assert data[at:end] == chunk(kind, body)
        if kind == b"IDAT":
            packed.append(body)
        at = end
    lines, size = zlib.decompress(b"".join(packed)), 1 + step * width
    assert len(lines) == height * size
    return [lines[y * size : (y + 1) * size] for y in range(height)]


def unfilter(line, above):
    assert line[0] <= 4
    row, above = bytearray(3) + line[1:], bytes(3) + above
    for i in range(3, len(row)):
        left, up, corner = row[i - 3], above[i], above[i - 3]
        if line[0] == 4:
            guess = min((left, up, corner), key=lambda near: abs(left + up - corner - near))
        else:
            guess = (0, left, up, (left + up) // 2)[line[0]]
        row[i] = (row[i] + guess) & 255
    return bytes(row[3:])


def unfilter_up(line, above):
    """Adds all of the bytes at once, as one huge number in which none carries into the next."""
    assert line[0] == 2
    a, b, highs = (int.from_bytes(data, "little") for data in (line[1:], above, b"\x80" * len(above)))
    return (((a & ~highs) + (b & ~highs)) ^ ((a ^ b) & highs)).to_bytes(len(above), "little")


def wrap(name, photo, bottle, artwork, marks, count=1, step=3, options=()):
    """Returns the filtered lines of the last picture. The artwork is rows, or a whole file."""
    folder = Path(name)
    (folder / "labels").mkdir(parents=True)
    (folder / "photo.png").write_bytes(png(photo, step))
    (folder / "bottle.txt").write_text(bottle)
    artwork_file = artwork if isinstance(artwork, bytes) else png(artwork, step)
    for number in range(count):
        (folder / f"labels/{number}.png").write_bytes(artwork_file)
        (folder / f"labels/{number}.txt").write_text(marks)

    start = time.monotonic()
    command = [os.environ["PROGRAM"], "photo.png", "bottle.txt", "labels", "out", "--limit", "0", *options]
    subprocess.run(command, cwd=folder, check=True, stdout=subprocess.DEVNULL)
    print(f"{name}: {time.monotonic() - start:.2f} s")

    assert len({path.read_bytes() for path in (folder / "out").iterdir()}) == 1
    assert len(list((folder / "out").iterdir())) == count
    return filtered_lines(folder / f"out/{count - 1}.png", step)


def grain(pixels, level):
    return rng.randbytes(3 * pixels).translate(bytes(level + byte % 4 for byte in range(256)))


def large_batch():
    photo = [grain(4000, 180) for _ in range(6000)]
    bottle = "axis 2000\nradius 2000 1500\nradius 5000 1200\nlabel 2200 4800"
    artwork = [(rng.randbytes(3) * 40 + TEAL * 60) * 90 for _ in range(260) for _ in range(10)]
    lines = wrap("batch", photo, bottle, artwork, "100 100 2000 300 Name", count=12)

    # Unfiltering it all would take Python minutes, so beside the label this samples rows that need no
    # others, and the ones just below them.
    sampled = [y for y, line in enumerate(lines) if line[0] == 1]
    assert len(sampled) > 100
    for y in sampled:
        assert unfilter(lines[y], photo[y - 1]) == photo[y] and unfilter(lines[y + 1], photo[y]) == photo[y + 1]

    row = photo[2199]
    for y in range(2200, 4800):
        row = unfilter_up(lines[y], row)
        assert row[: 3 * 500] == photo[y][: 3 * 500] and row[3 * 3500 :] == photo[y][3 * 3500 :]
        assert row != photo[y]


def tilted_batch():
    """The camera looks down as far as it may, on a cylinder."""
    photo = [grain(4000, 180) for _ in range(6000)]
    bottle = "axis 2000\nradius 2000 1500\nradius 5000 1500\nlabel 2200 4800\ntilt 45"
    artwork = [(rng.randbytes(3) * 40 + TEAL * 60) * 90 for _ in range(260) for _ in range(10)]
    lines = wrap("tilted", photo, bottle, artwork, "100 100 2000 300 Name", count=12)

    def half_width(dip):
        """How far to each side of the axis a ring has dipped by at least this much."""
        return math.sqrt(max(1500**2 - 2 * max(dip, 0) ** 2, 0))

    row = photo[2199]
    for y in range(2200, 4800 + 1061):
        row = unfilter_up(lines[y], row)
        outer, lid = math.ceil(half_width(y - 4800)), math.floor(half_width(y + 1 - 2200))
        for left, right in (0, 2000 - outer), (2000 - lid, 2000 + lid), (2000 + outer, 4000):
            assert row[3 * left : 3 * right] == photo[y][3 * left : 3 * right]

        # In its first rows, the top ring's two ends are under a hundredth of a pixel wide.
        assert row != photo[y] or y < 2204


def short_label():
    """Reads back every pixel of a picture that's made from a dozen batches, on all cores."""
    photo = [grain(1200, 60 + y // 8) for y in range(1100)]
    radii = [300 + rng.randrange(250) for _ in range(9)]
    bottle = "axis 600.3\nlabel 150 950\n" + "".join(f"radius {150 + 100 * i} {r}\n" for i, r in enumerate(radii))
    lines = wrap("short", photo, bottle, [bytes([255, 0, 0]) * 60] * 100, "")

    # The label has its true proportions where the bottle is widest, which gives the angle to its ends.
    side = sum(math.hypot(100, lower - upper) for upper, lower in zip(radii, radii[1:]))
    reach = math.sin(30 / 100 * side / max(radii))
    row = bytes(3 * 1200)
    for y, line in enumerate(lines):
        row = unfilter(line, row)
        if not 150 <= y < 950:
            assert row == photo[y]
            continue
        i, down = divmod(y - 150, 100)
        half = reach * (radii[i] + (radii[i + 1] - radii[i]) * (down + 0.5) / 100)

        # Rounding the girth up to whole columns may move an end by a pixel or so.
        left, right = round(600.3 - half), round(600.3 + half)
        assert row[: 3 * (left - 3)] == photo[y][: 3 * (left - 3)]
        assert row[3 * (right + 3) :] == photo[y][3 * (right + 3) :]
        assert all(row[3 * x] > 100 > row[3 * x + 1] for x in range(left + 3, right - 3))


def greatest_bleed():
    """The largest artwork is black, with one white pixel in its middle, which is all that's left."""
    packer, black = zlib.compressobj(1), bytes(1 + 8192)
    middle = black[:4096] + b"\1" + black[4097:]
    packed = b"".join(packer.compress(middle if y == 32767 else black) for y in range(MAX_SIDE)) + packer.flush()
    header = struct.pack(">IIBBBBB", MAX_SIDE, MAX_SIDE, 1, 0, 0, 0, 0)
    whole = b"\x89PNG\r\n\x1a\n" + chunk(b"IHDR", header) + chunk(b"IDAT", packed) + chunk(b"IEND", b"")
    photo = [GRAY * 40] * 40
    for tilt in 0, 30:
        bottle = f"axis 20\nradius 10 15\nradius 20 15\nlabel 10 20\ntilt {tilt}"
        cut = wrap(f"bleed-{tilt}", photo, bottle, whole, "32767 32767 1 1 Dot", options=["--bleed", "32767"])
        assert cut == wrap(f"cropped-{tilt}", photo, bottle, [b"\xff" * 3], "0 0 1 1 Dot")


def extreme(name, photo_size, bottle, artwork_size):
    """Wraps flat teal around an evenly lit bottle, and returns the rows."""
    photo = [GRAY * photo_size[0]] * photo_size[1]
    artwork = [TEAL * artwork_size[0]] * artwork_size[1]
    rows = [bytes(3 * photo_size[0])]
    for line in wrap(name, photo, bottle, artwork, ""):
        rows.append(unfilter(line, rows[-1]))
    return rows[1:]


def widest():
    """The rows above and below a label on the widest bottle stay as they were."""
    assert extreme("widest", (MAX_SIDE, 3), WIDEST_BOTTLE, (MAX_SIDE, 1))[::2] == [BARE_ROW, BARE_ROW]


def finest():
    """With 100 columns of artwork in each pixel, 65,535 of them are 655.35 pixels wide."""
    row = extreme("finest", (MAX_SIDE, 3), WIDEST_BOTTLE, (MAX_SIDE, 100))[1]
    edge = bytes([166, 174, 173])  # 17% teal
    assert row == GRAY * 32439 + edge + TEAL * 655 + edge + GRAY * 32439


def thinnest():
    """This has the greatest girth. The artwork covers too little of any pixel to show."""
    assert extreme("thinnest", (MAX_SIDE, 3), WIDEST_BOTTLE, (2, MAX_SIDE)) == [BARE_ROW] * 3


def broadest_highlight():
    """It's on the widest bottle. The black label is 655 pixels wide."""
    glare = bytes([20] * 3) * 16384 + bytes([150] * 3) * 32767 + bytes([20] * 3) * 16384
    lines = wrap("glare", [glare] * 3, WIDEST_BOTTLE, [bytes(3) * MAX_SIDE] * 100, "")
    row = unfilter(lines[1], unfilter(lines[0], bytes(len(glare))))
    assert row[3 * 32440 : 3 * 33095] == bytes([148] * 3) * 655


def busy_front():
    """This front has too many runs to be kept waiting. Its stripes are far finer than the photo's pixels."""
    stripes = (bytes(3) + b"\xff" * 3) * 1500
    lines = wrap("busy", [GRAY * 4] * 2, "axis 2\nradius 0 1\nradius 2 1\nlabel 0 2", [stripes] * 800, "", count=6)
    row = unfilter(lines[0], bytes(12))
    assert row[:3] == row[9:] == GRAY and all(187 <= level <= 188 for level in row[3:9])


def widest_cut_out():
    """It's measured 1,000 pixels too wide, and is under black ink of opacity 128."""
    backdrop, hole = bytes([255, 0, 0, 0]) * 1000, bytes([0, 255, 0, 0]) * 1535
    glass, inked = bytes([90, 90, 90, 64]) * 31_000, bytes([39, 39, 39, 160]) * 31_000
    cut_out = backdrop + glass + hole + glass + backdrop
    bottle = "axis 32767.5\nradius 0 32767.5\nradius 9 32767.5\nlabel 1 9"
    lines = wrap("cut-out", [cut_out] * 9, bottle, [bytes([0, 0, 0, 128]) * MAX_SIDE], "", step=4)
    row = cut_out
    for line in lines[1:]:
        row = unfilter_up(line, row)
        assert row.startswith(backdrop + inked) and row.endswith(inked + backdrop)
        assert row[4 * 32_000 + 3 : 4 * 33_535 : 4] == bytes([128]) * 1535


def highest():
    """The label is as high as a photo may be, with the lowest artwork and the highest."""
    bottle = f"axis 2\nradius 0 1\nradius {MAX_SIDE} 1\nlabel 0 {MAX_SIDE}"
    for artwork_size in [(1, 1), (7, MAX_SIDE)]:
        rows = extreme(f"highest-{artwork_size[1]}", (4, MAX_SIDE), bottle, artwork_size)
        assert rows == [GRAY + TEAL * 2 + GRAY] * MAX_SIDE


def widest_tilted():
    """The widest bottle's rings dip by 5.7 pixels."""
    rows = extreme("widest-tilted", (MAX_SIDE, 15), WIDEST_TILTED_SIDE + "label 1 9", (MAX_SIDE, 1))
    assert [row[3 * 32767 : 3 * 32768] == TEAL for row in rows] == [7 <= y < 14 for y in range(15)]
    assert rows[0] == BARE_ROW and rows[8] == TEAL * MAX_SIDE


def thinnest_tilted():
    """Its girth is the greatest, as in `thinnest`."""
    bottle = WIDEST_TILTED_SIDE + "label 1 2"
    assert extreme("thinnest-tilted", (MAX_SIDE, 8), bottle, (2, MAX_SIDE)) == [BARE_ROW] * 8


def highest_tilted():
    """This is the highest label, with a radius at every row, seen from below."""
    radii = "".join(f"radius {y} 1\n" for y in range(MAX_SIDE + 1))
    rows = extreme("highest-tilted", (4, MAX_SIDE), f"axis 2\n{radii}label 1 {MAX_SIDE}\ntilt -45", (7, MAX_SIDE))
    assert rows[1:-1] == [GRAY + TEAL * 2 + GRAY] * (MAX_SIDE - 2)


large_batch()
tilted_batch()
short_label()
greatest_bleed()
widest()
finest()
thinnest()
broadest_highlight()
busy_front()
widest_cut_out()
highest()
widest_tilted()
thinnest_tilted()
highest_tilted()
