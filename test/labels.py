#!/usr/bin/env python3
"""With every tool, each mill's count stands out from what's behind it.

A page test can only read the canvas's own pixels, so this has stet take pictures of the whole page.
"""
import re, struct, subprocess, sys, zlib

TOOLS = {"1": "Look", "2": "Build a mill", "3": "Draw roads", "4": "Cut roads"}
LEAST_CONTRAST = 4.5  # WCAG asks this of small text.


def take_pictures():
    """Saves a picture with each tool in hand, and returns where the mills' counts are."""
    steps = [
        'tab = open_blank_tab()', 'tab.add_gpu()', 'tab.resize(1280, 800)', 'tab.set_frame_rate(5)',
        'tab.set_gpu_drawing(false)', 'tab.visit("/")', 'tab.click("Settle at once")', 'wait(2s)',
        'tab.set_gpu_drawing(true)', 'wait(200ms)',
        *(f'tab.press("{key}"); tab.screenshot("labels-{key}")' for key in TOOLS),
        'tab.bounding_boxes(css(".label b"))',
    ]
    command = ["stet", "eval", "site/src/app.stet", "-v", "--for", "8m", "; ".join(steps)]
    printed = subprocess.run(command, stdout=subprocess.PIPE, text=True, check=True).stdout
    boxes = re.findall(r"x: ([\d.]+), y: ([\d.]+), width: ([\d.]+), height: ([\d.]+)", printed)
    assert len(boxes) == 6, printed
    return [[round(float(number)) for number in box] for box in boxes]


def read_png(path):
    """Returns rows of pixels, each of which begins with its red, green and blue."""
    data, at, packed = open(path, "rb").read(), 8, b""
    width, height, depth, kind = struct.unpack(">IIBB", data[16:26])
    assert depth == 8
    while at < len(data):
        size, name = struct.unpack(">I4s", data[at:at + 8])
        if name == b"IDAT":
            packed += data[at + 8:at + 8 + size]
        at += size + 12

    step = {2: 3, 6: 4}[kind]
    raw, stride = zlib.decompress(packed), 1 + width * step
    rows, above = [], bytearray(step + width * step)
    for start in range(0, height * stride, stride):
        method, row = raw[start], bytearray(step) + raw[start + 1:start + stride]
        for k in range(step, len(row)):
            left, up, corner = row[k - step], above[k], above[k - step]
            if method == 4:
                guess = min(left, up, corner, key=lambda near: abs(left + up - corner - near))
            else:
                guess = (0, left, up, (left + up) // 2)[method]
            row[k] = (row[k] + guess) % 256
        rows.append([row[k:k + step] for k in range(step, len(row), step)])
        above = row
    return rows


def luminance(pixel):
    parts = [byte / 255 for byte in pixel[:3]]
    red, green, blue = [v / 12.92 if v <= 0.04045 else ((v + 0.055) / 1.055) ** 2.4 for v in parts]
    return 0.2126 * red + 0.7152 * green + 0.0722 * blue


def contrast(rows, x, y, width, height):
    """Most of a box is background, and its brightest pixels are the digits."""
    seen = sorted(luminance(pixel) for row in rows[y:y + height] for pixel in row[x:x + width])
    return (seen[len(seen) * 97 // 100] + 0.05) / (seen[len(seen) // 2] + 0.05)


boxes, is_readable = take_pictures(), True
for key, tool in TOOLS.items():
    rows = read_png(f"tmp/screenshots/labels-{key}.png")
    faintest = min(contrast(rows, *box) for box in boxes)
    print(f"{tool}: the faintest count has a contrast of {faintest:.1f}")
    is_readable &= faintest >= LEAST_CONTRAST

sys.exit(0 if is_readable else 1)
