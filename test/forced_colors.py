#!/usr/bin/env python3
# A page test can't force colors or read the screen's pixels, so this drives Chromium by itself.
import signal, sys

sys.dont_write_bytecode = True
from chromium import open_tab

# Counts the colors in a PNG, with the commonest first.
COUNT_COLORS = """async png => {
  const picture = await createImageBitmap(new Blob([Uint8Array.from(atob(png), c => c.charCodeAt())]))
  const canvas = new OffscreenCanvas(picture.width, picture.height).getContext("2d")
  canvas.drawImage(picture, 0, 0)
  const bytes = canvas.getImageData(0, 0, picture.width, picture.height).data, counts = new Map()
  for (let at = 0; at < bytes.length; at += 4) {
    const color = bytes[at] << 16 | bytes[at + 1] << 8 | bytes[at + 2]
    counts.set(color, (counts.get(color) ?? 0) + 1)
  }
  return [...counts].sort((a, b) => b[1] - a[1]).map(([color]) => color)
}"""

# The box of each piece of text in the matching elements.
FIND_TEXTS = """selector => [...document.querySelectorAll(selector)].flatMap(element => {
  const walk = document.createTreeWalker(element, NodeFilter.SHOW_TEXT), texts = []
  while (walk.nextNode()) {
    const range = new Range(), words = walk.currentNode.data.trim()
    range.selectNode(walk.currentNode)
    if (words) texts.push([words, range.getBoundingClientRect().toJSON()])
  }
  return texts
})"""

FIND_FILLS = """selector => [...document.querySelectorAll(selector)].map(picture => [
  picture.getBoundingClientRect().toJSON(),
  [...picture.querySelectorAll("[fill]")].map(shape => shape.getAttribute("fill")),
])"""


def colors_in(tab, box):
    clip = {side: box[side] for side in ["x", "y", "width", "height"]}
    png = tab.send("Page.captureScreenshot", clip={**clip, "scale": 1})["data"]
    return tab.run(COUNT_COLORS, png)


def contrast(one, other):
    def light(color):
        parts = [(color >> shift & 255) / 255 for shift in [16, 8, 0]]
        red, green, blue = [p / 12.92 if p <= 0.04045 else ((p + 0.055) / 1.055) ** 2.4 for p in parts]
        return 0.2126 * red + 0.7152 * green + 0.0722 * blue + 0.05

    return max(light(one), light(other)) / min(light(one), light(other))


# Each text's ground is the commonest color in its box, and its ink is the furthest from that.
def read_texts(tab, selector):
    for words, box in tab.run(FIND_TEXTS, selector):
        colors = colors_in(tab, box)
        yield words, colors[0], max(contrast(color, colors[0]) for color in colors)


PICKED = ":is([aria-pressed=true], [aria-selected=true])"
faults = set()


# Whatever is picked has to be readable, and to stand out from the buttons beside it, with the mouse
# on it or not. `expected` is all of its text, so that a new kind of picked button is noticed.
def expect_picked(tab, theme, within, expected):
    selector = f"{within} {PICKED}"
    texts = tab.run(FIND_TEXTS, selector)
    assert [words for words, _ in texts] == expected, texts
    for box in [tab.wait_for("h1")] + [box for _, box in texts]:
        tab.mouse("mouseMoved", box)
        tab.run("() => document.getAnimations().forEach(animation => animation.finish())")
        _, plain, _ = next(read_texts(tab, f"{within} button:not({PICKED})"))
        for words, ground, ratio in read_texts(tab, selector):
            if ratio < 4.5:
                faults.add(f'{theme}: "{words}" has a contrast of {ratio:.1f}')
            if contrast(ground, plain) < 3:
                faults.add(f'{theme}: "{words}" doesn\'t look picked')


def expect_glazes(tab, theme, selector):
    pictures = tab.run(FIND_FILLS, selector)
    assert pictures, selector
    for box, fills in pictures:
        if not {int(fill[1:], 16) for fill in fills} <= set(colors_in(tab, box)):
            faults.add(f"{theme}: {selector} has lost a glaze")


def try_theme(tab, site, theme):
    media = {"forced-colors": "active", "prefers-color-scheme": theme, "prefers-reduced-motion": "reduce"}
    tab.send("Emulation.setEmulatedMedia", features=[{"name": k, "value": v} for k, v in media.items()])
    tab.send("Emulation.setDeviceMetricsOverride", width=1280, height=1000, deviceScaleFactor=2, mobile=False)
    tab.send("Page.navigate", url=site)

    board = tab.wait_for("#board")
    expect_glazes(tab, theme, ".wall")
    for down in [0.5, 0.25]:
        tab.click(board, down=down)
    tab.press("Quarter turn")
    tab.click(board)
    tab.wait_for(".attempts button", "Quarter turn +10")
    tab.press("What's left?")
    expect_picked(tab, theme, ".panel", ["Quarter turn", "Quarter turn", "+10", "What's left?"])

    tab.press("Glazes")
    expect_picked(tab, theme, "dialog", ["ivory", "ivory"])
    expect_glazes(tab, theme, ".tile")
    tab.press("Close")

    tab.press("I've found them all")
    tab.press("All")
    tab.press("Level mirror")
    expect_picked(tab, theme, ".panel", ["All", "Level mirror"])

    tab.press("Notebook")
    tab.press("Sample book")
    expect_picked(tab, theme, "dialog", ["Sample book"])
    expect_glazes(tab, theme, "svg.swatch")
    tab.press("Close")

    for label in ["Next pattern", "I've found them all", "Finish", "Test it on the twin"]:
        tab.press(label)
    expect_picked(tab, theme, ".trick", ["Test it on the twin"])


signal.alarm(300)
for theme in ["light", "dark"]:
    with open_tab() as (tab, site):
        try_theme(tab, site, theme)
sys.exit("\n".join(sorted(faults)) or None)
