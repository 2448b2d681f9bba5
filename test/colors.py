#!/usr/bin/env python3
"""In each outing's light, she has to stand out in a picture, both in the sky and in the water.

A page test can't read an SVG's colors, so this has Stet take screenshots, and looks at their pixels.
"""
import re
import struct
import subprocess
import zlib

OUTINGS = ["First light", "Balloons", "After the rain", "The festival", "Lanterns"]


def brightness_rows(path):
    """Reads a PNG with 8 bits to a channel, and gives each pixel's brightness from 0 to 255."""
    with open(path, "rb") as file:
        png = file.read()
    width, height, depth, kind = struct.unpack(">IIBB", png[16:26])
    assert depth == 8, f"{path} has {depth} bits to a channel"
    channels = {2: 3, 6: 4}[kind]

    packed, at = b"", 8
    while at < len(png):
        size, name = struct.unpack(">I4s", png[at : at + 8])
        if name == b"IDAT":
            packed += png[at + 8 : at + 8 + size]
        at += size + 12

    unpacked, stride = zlib.decompress(packed), width * channels
    rows, above = [], bytes(channels + stride)
    for start in range(0, height * (stride + 1), stride + 1):
        row = bytearray(channels) + unpacked[start + 1 : start + 1 + stride]
        for i in range(channels, len(row)):
            guess = predicted(unpacked[start], row[i - channels], above[i], above[i - channels])
            row[i] = (row[i] + guess) % 256
        rows.append([sum(row[i : i + 3]) / 3 for i in range(channels, len(row), channels)])
        above = row
    return rows


def predicted(png_filter, left, up, corner):
    if png_filter == 4:
        return min(left, up, corner, key=lambda near: abs(left + up - corner - near))
    return (0, left, up, (left + up) // 2)[png_filter]


def photograph(outing):
    """Gives a screenshot, and the box round each drawing of her in Pip's viewfinder."""
    # Half a second after she takes off, Pip has her in both views, and no prop is in the way.
    steps = [
        'tab = open_tab("/"); tab.resize(900, 700); tab.set_frame_rate(10)',
        f'tab.click("{outing}"); tab.click("Take off"); wait(500ms); tab.screenshot("colors")',
        'tab.bounding_boxes(css(".pip .picture .bird, .pip .picture .mirrored-bird"))',
    ]
    printed = subprocess.run(
        ["stet", "eval", "site/src/app.stet"],
        input="; ".join(steps), text=True, stdout=subprocess.PIPE, check=True,
    ).stdout
    boxes = re.findall(r"x: ([\d.]+), y: ([\d.]+), width: ([\d.]+), height: ([\d.]+)", printed)
    assert len(boxes) == 2, printed
    return brightness_rows("tmp/screenshots/colors.png"), boxes


for outing in OUTINGS:
    rows, boxes = photograph(outing)
    for view, box in zip(["water", "sky"], boxes):
        x, y, width, height = (round(float(number)) for number in box)
        pixels = sorted(pixel for row in rows[y : y + height] for pixel in row[x : x + width])

        # She fills about a third of her box, and her feathers are darker than anything behind her.
        feathers, behind = pixels[len(pixels) // 10], pixels[len(pixels) * 7 // 10]
        print(f"{outing}, in the {view}: {feathers:.0f} against {behind:.0f}")
        assert behind - feathers >= 60, "she doesn't stand out"
