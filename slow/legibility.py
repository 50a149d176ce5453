#!/usr/bin/env python3
"""Photographs the page, and checks that every word stands out from what's behind it.

A page test can read the canvas's colors, but not what the styles lay over them, so this reads
screenshots. To try other cases, pass them as in `slow/legibility.py 700x640,900x300 0,210,1500`.
"""
import re
import struct
import subprocess
import sys
import zlib

WINDOWS = "700x640,640x380,380x420,360x600,390x760,400x240"

# The iris is brightest by lamplight, the rock in the sea of grass, and the paint in the long winter.
SECONDS_IN_THE_DARK = "0,540,1320"

# WCAG asks for this contrast between text and its background.
LEAST_CONTRAST = 4.5

# A line is judged in patches of about this many pixels across, so that one lost word is noticed.
PATCH_WIDTH = 40


def photograph(windows, moments):
    """Returns each screenshot's name, with the box around each of its lines."""
    steps = [
        "tab = open_blank_tab(); tab.add_gpu(); tab.resize(200, 200); tab.set_frame_rate(4)",
        'tab.visit("/?valley=4294967295"); wait(500ms); var found = ""',
    ]

    def visit_windows(moment):
        for window in windows:
            name = f"words-{window}-{moment}"
            steps.extend([
                f'tab.resize({window.replace("x", ", ")}); tab.hover("Return to Goats and smoke")',
                f'wait(250ms); tab.screenshot("{name}")',
                f'found += "<{name}" + word_boxes(tab)'
                '.flat_map(box => [box.x, box.y, box.x + box.width, box.y + box.height])'
                '.map(edge => " {edge.to_fixed(0)}").join("") + ">"',
            ])

    for earlier, seconds in zip([0] + moments, moments):
        if seconds > 0:
            button = "Go deeper" if earlier > 0 else "Put out the lamp"
            steps.append(f'tab.click("{button}"); linger(tab, {seconds - earlier}s)')
            steps.append('tab.click("Stay here")')
        visit_windows(f"{seconds}s")

    steps.append('tab.visit("/?years=36000"); wait(500ms); linger(tab, 29500ms)')
    visit_windows("on-the-way")

    printed = subprocess.run(
        ["stet", "eval", "site/src/layout.tests", "--for", "20m", "-v"],
        input="; ".join(steps + ["found\n"]), stdout=subprocess.PIPE, text=True,
    ).stdout
    pictures = dict(re.findall(r"<(words-\S+)([ \d]+)>", printed))
    assert len(pictures) == len(windows) * (len(moments) + 1), printed
    for name, edges in pictures.items():
        edges = [int(edge) for edge in edges.split()]
        yield name, [edges[at:at + 4] for at in range(0, len(edges), 4)]


def read_png(path):
    """Returns the rows of an 8-bit picture, and how many bytes each pixel has."""
    with open(path, "rb") as file:
        data = file.read()
    width, _, depth, color_type = struct.unpack(">IIBB", data[16:26])
    channels = {(8, 2): 3, (8, 6): 4}[depth, color_type]
    packed, at = b"", 8
    while at < len(data):
        size, kind = struct.unpack(">I4s", data[at:at + 8])
        if kind == b"IDAT":
            packed += data[at + 8:at + 8 + size]
        at += size + 12

    lines, stride = zlib.decompress(packed), width * channels
    rows = [bytes(stride)]
    for at in range(0, len(lines), stride + 1):
        row, above = bytearray(lines[at + 1:at + 1 + stride]), rows[-1]
        for k, up in enumerate(above):
            left, corner = (row[k - channels], above[k - channels]) if k >= channels else (0, 0)
            row[k] = (row[k] + predict(lines[at], left, up, corner)) % 256
        rows.append(row)
    return rows[1:], channels


def predict(png_filter, left, up, corner):
    if png_filter == 4:
        return min(left, up, corner, key=lambda byte: abs(left + up - corner - byte))
    return (0, left, up, (left + up) // 2)[png_filter]


def luminance(color):
    red, green, blue = (
        byte / 255 / 12.92 if byte <= 10 else ((byte / 255 + 0.055) / 1.055) ** 2.4 for byte in color
    )
    return 0.2126 * red + 0.7152 * green + 0.0722 * blue


def contrast(picture, box):
    """Letters are the palest of a box's pixels, and cover less than two fifths of any patch."""
    (rows, channels), (left, top, right, bottom) = picture, box

    def level(start, end, share):
        levels = sorted(
            luminance(row[x * channels:x * channels + 3])
            for row in rows[top:bottom] for x in range(start, end)
        )
        return levels[int(len(levels) * share)]

    starts = [*range(left, right - PATCH_WIDTH, PATCH_WIDTH), right - PATCH_WIDTH]
    background = max(level(start, start + PATCH_WIDTH, 0.6) for start in starts)
    return (level(left, right, 0.995) + 0.05) / (background + 0.05)


def main(windows=WINDOWS, moments=SECONDS_IN_THE_DARK):
    is_legible = True
    for name, boxes in photograph(windows.split(","), [int(m) for m in moments.split(",")]):
        picture = read_png(f"tmp/screenshots/{name}.png")
        worst, box = min((contrast(picture, box), box) for box in boxes)
        verdict = "ok" if worst >= LEAST_CONTRAST else f"HARD TO READ at {box}"
        print(f"{name}: the least contrast is {worst:.1f}, {verdict}")
        is_legible &= worst >= LEAST_CONTRAST
    return 0 if is_legible else 1


if __name__ == "__main__":
    sys.exit(main(*sys.argv[1:]))
