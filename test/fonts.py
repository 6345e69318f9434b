#!/usr/bin/env python3
"""Opens the built page in Chromium, on made-up devices that each have one font.

Page tests fake the check for a Japanese font, so only this runs the real one.
"""
import os
import pathlib
import re
import shutil
import struct
import subprocess
import sys
import tempfile

EM = 1000


def outline(points):
    """One TrueType glyph: a filled polygon."""
    xs, ys = zip(*points)
    steps = [now - before for axis in (xs, ys) for before, now in zip((0,) + axis, axis)]
    header = struct.pack(">5h2H", 1, min(xs), min(ys), max(xs), max(ys), len(points) - 1, 0)
    return padded(header + b"\1" * len(points) + struct.pack(f">{len(steps)}h", *steps))


def padded(table):
    return table + bytes(-len(table) % 4)


def font(has_japanese, box_width):
    """A TrueType font that draws a triangle for each character it has, and a box for any other."""
    box = outline([(0, 0), (0, 800), (box_width, 800), (box_width, 0)])
    triangle = outline([(0, 0), (EM // 2, 800), (EM, 0)])
    ranges = [(0x20, 0x7E)] + ([(0x3000, 0x9FFF)] if has_japanese else [])
    codes = [code for first, last in ranges for code in range(first, last + 1)]
    name = "Made Up".encode("utf-16-be")
    tables = {
        b"cmap": struct.pack(">4HI2H3I", 0, 1, 3, 10, 12, 12, 0, 16 + 12 * len(codes), 0, len(codes))
        + b"".join(struct.pack(">3I", code, code, 1) for code in codes),
        b"glyf": box + triangle,
        b"head": struct.pack(">I8xI2H16x4h6xh2x", 0x10000, 0x5F0F3CF5, 3, EM, 0, 0, EM, 800, 1),
        b"hhea": struct.pack(">I3hH22xH", 0x10000, 880, -120, 0, EM, 2),
        b"hmtx": struct.pack(">4H", box_width, 0, EM, 0),
        b"loca": struct.pack(">3I", 0, len(box), len(box + triangle)),
        b"maxp": struct.pack(">I3H4xH16x", 0x10000, 2, 4, 1, 1),
        b"name": struct.pack(">9H", 0, 1, 18, 3, 1, 0x409, 1, len(name), 0) + name,
    }
    directory, body = struct.pack(">I4H", 0x10000, len(tables), 128, 3, 0), b""
    for tag, table in tables.items():
        directory += struct.pack(">4s3I", tag, 0, 12 + 16 * len(tables) + len(body), len(table))
        body += padded(table)
    return directory + body


def source_at_start(only_font):
    with tempfile.TemporaryDirectory(ignore_cleanup_errors=True) as folder:
        device = pathlib.Path(folder)
        (device / "fonts").mkdir()
        (device / "fonts/only.ttf").write_bytes(only_font)
        (device / "fonts.conf").write_text(
            f"<fontconfig><dir>{device}/fonts</dir><cachedir>{device}/cache</cachedir></fontconfig>"
        )

        page = subprocess.run(
            ["node", pathlib.Path(__file__).parent / "shared/source_at_start.mjs"],
            env={**os.environ, "FONTCONFIG_FILE": str(device / "fonts.conf")},
            capture_output=True, encoding="utf-8", timeout=60, check=True,
        ).stdout
    return re.findall(r"From (\w+)", page)


chromium = os.environ.get("CHROME_PATH") or shutil.which("chromium")
if not chromium or sys.platform != "linux":
    pathlib.Path(os.environ["SKIP_FILE"]).write_text("It needs Chromium on Linux.")
    sys.exit()

for has_japanese, source in [(False, "English"), (True, "Japanese")]:
    for box_width in [EM // 2, EM * 3 // 4, EM]:
        found = source_at_start(font(has_japanese, box_width))
        assert found == [source], f"{has_japanese=} {box_width=}: started from {found}"
