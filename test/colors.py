#!/usr/bin/env python3
"""In each outing's light, she has to stand out in a picture, both in the sky and in the water.
So do the guides' patches on the stage, unless they're faded.

A page test can't read an SVG's colors, so this has Stet take screenshots, and looks at their pixels.
"""
import re
import struct
import subprocess
import zlib

OUTINGS = ["First light", "Balloons", "After the rain", "The festival", "Lanterns"]


def pixel_rows(path):
    """Reads a PNG with 8 bits to a channel, and gives each pixel's red, green and blue."""
    with open(path, "rb") as file:
        png = file.read()
    width, height, depth, kind = struct.unpack(">IIBB", png[16:26])
    assert depth == 8, f"{path} has {depth} bits to a channel"
    channels = {2: 3, 6: 4}[kind]

    packed, at = b"", 8
    while at < len(png):
        size, name = struct.unpack(">I4s", png[at : at + 8])
        if name == b"IDAT":
            packed += png[at + 8 : at + 8 + size]
        at += size + 12

    unpacked, stride = zlib.decompress(packed), width * channels
    rows, above = [], bytes(channels + stride)
    for start in range(0, height * (stride + 1), stride + 1):
        row = bytearray(channels) + unpacked[start + 1 : start + 1 + stride]
        for i in range(channels, len(row)):
            guess = predicted(unpacked[start], row[i - channels], above[i], above[i - channels])
            row[i] = (row[i] + guess) % 256
        rows.append([row[i : i + 3] for i in range(channels, len(row), channels)])
        above = row
    return rows


def predicted(png_filter, left, up, corner):
    if png_filter == 4:
        return min(left, up, corner, key=lambda near: abs(left + up - corner - near))
    return (0, left, up, (left + up) // 2)[png_filter]


def boxes_after(outing, steps, selector):
    """Chooses an outing and takes the steps, and gives the box round each match of the selector."""
    steps = [
        'tab = open_tab("/"); tab.resize(900, 700); tab.set_frame_rate(10)',
        f'tab.click("{outing}"); {steps}; tab.bounding_boxes(css("{selector}"))',
    ]
    printed = subprocess.run(
        ["stet", "eval", "site/src/app.stet"],
        input="; ".join(steps), text=True, stdout=subprocess.PIPE, check=True,
    ).stdout
    boxes = re.findall(r"x: ([\d.]+), y: ([\d.]+), width: ([\d.]+), height: ([\d.]+)", printed)
    return [[round(float(number)) for number in box] for box in boxes]


def inside(rows, box):
    x, y, width, height = box
    return [pixel for row in rows[y : y + height] for pixel in row[x : x + width]]


def photograph(outing):
    """Gives a screenshot, and the box round each drawing of her in Pip's viewfinder."""
    # Half a second after she takes off, Pip has her in both views, and no prop is in the way.
    steps = 'tab.click("Take off"); wait(500ms); tab.screenshot("colors")'
    boxes = boxes_after(outing, steps, ".pip .picture .bird, .pip .picture .mirrored-bird")
    assert len(boxes) == 2, boxes
    return pixel_rows("tmp/screenshots/colors.png"), boxes


def strengths(outing, steps, selector):
    """How much the guides change the colors in each match's box, of which a patch fills a part."""
    steps += '; tab.screenshot("guided"); tab.click("Guides"); tab.screenshot("bare"); tab.click("Guides")'
    boxes = boxes_after(outing, steps, selector)
    guided, bare = (pixel_rows(f"tmp/screenshots/{name}.png") for name in ["guided", "bare"])
    found = []
    for box in boxes:
        pairs = zip(inside(guided, box), inside(bare, box))
        changes = sorted(max(abs(a - b) for a, b in zip(*pair)) for pair in pairs)
        found.append(changes[len(changes) * 3 // 4])
    return found


for outing in OUTINGS:
    rows, boxes = photograph(outing)
    for view, box in zip(["water", "sky"], boxes):
        pixels = sorted(sum(pixel) / 3 for pixel in inside(rows, box))

        # She fills about a third of her box, and her feathers are darker than anything behind her.
        feathers, behind = pixels[len(pixels) // 10], pixels[len(pixels) * 7 // 10]
        print(f"{outing}, in the {view}: {feathers:.0f} against {behind:.0f}")
        assert behind - feathers >= 60, "she doesn't stand out"

# These are the light that a player sees first, and the two with the strongest colors.
for outing in ["First light", "The festival", "Lanterns"]:
    patches = strengths(outing, "wait(100ms)", ".spots:not(.shared)")
    print(f"{outing}, the first screen's patches: {patches}")
    assert len(patches) == 4 and min(patches) >= 40, "a patch is hard to see"

kenji, shared = strengths("The festival", 'tab.click("Take off"); wait(7s)', ".spots.kenji.faded, .shared.next")
print(f"Odile and Kenji's patch: {shared}, against {kenji} for his alone")
assert shared >= 80 and shared >= 2 * kenji, "the place that serves both doesn't stand out"
