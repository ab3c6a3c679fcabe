#!/usr/bin/env python3
"""Measures what Chromium paints in a light and in a dark high-contrast theme."""
import os
import sys

sys.dont_write_bytecode = True
from support import chromium

# Takes two pictures of the window, and gives the contrast in each box between its pixels and what
# they've covered. If the pictures are the same, the box's top left corner stands for that. Enough
# pixels have to reach it to run a quarter of the box's length, so a bright speck doesn't count.
CONTRASTS = """async (shown, hidden, boxes) => {
  const linear = c => (c /= 255) <= 0.04045 ? c / 12.92 : ((c + 0.055) / 1.055) ** 2.4
  const reader = async png => {
    const picture = await createImageBitmap(new Blob([Uint8Array.from(atob(png), c => c.charCodeAt())]))
    const pen = new OffscreenCanvas(picture.width, picture.height).getContext("2d")
    pen.drawImage(picture, 0, 0)
    return box => {
      const { data } = pen.getImageData(...box)
      return Float32Array.from({ length: data.length / 4 }, (_, at) =>
        0.05 + [0.2126, 0.7152, 0.0722].reduce((sum, share, part) => sum + share * linear(data[4 * at + part]), 0))
    }
  }

  const [over, under] = [await reader(shown), await reader(hidden)]
  return boxes.map(box => {
    const [front, back] = [over(box), under(box)]
    const ground = at => shown == hidden ? back[0] : back[at]
    const contrasts = front.map((light, at) => Math.max(light / ground(at), ground(at) / light))
    return contrasts.sort().at(-Math.ceil(Math.max(box[2], box[3]) / 4))
  })
}"""

MARKS = """selector => [...document.querySelectorAll(selector)].map(mark => {
  const box = mark.getBoundingClientRect()
  return [box.x - 2, box.y - 2, box.width + 4, box.height + 4]
})"""

WORDS = """selector => {
  const found = [], texts = document.createTreeWalker(document.querySelector(selector), NodeFilter.SHOW_TEXT)
  for (let text; text = texts.nextNode();) {
    const holder = text.parentElement, range = new Range()
    if (!/\\w/.test(text.data) || holder.closest(".sr-only, :disabled") || !holder.checkVisibility()) continue
    range.selectNode(text)
    const box = range.getClientRects()[0]
    found.push([text.data, [box.x, box.y, box.width, box.height]])
  }

  return found
}"""

SET_VISIBILITY = """(selector, visibility) =>
  document.querySelectorAll(selector).forEach(mark => mark.style.visibility = visibility)"""


def picture(tab):
    return tab.call("Page.captureScreenshot", optimizeForSpeed=True)["data"]


def faint_marks(tab, selector, least):
    """The drawn marks that don't stand out from whatever is behind them."""
    boxes = tab.run(MARKS, selector)
    assert boxes, f"nothing matches {selector}"
    shown = picture(tab)
    tab.run(SET_VISIBILITY, selector, "hidden")
    hidden = picture(tab)
    tab.run(SET_VISIBILITY, selector, "")
    worst = min(tab.run(CONTRASTS, shown, hidden, boxes))
    return [f"{selector} has {worst:.2f} to 1"] if worst < least else []


def faint_words(tab, selector):
    """The pieces of text in this element that don't stand out from the ground that they're on."""
    words = tab.run(WORDS, selector)
    assert words, f"{selector} has no words"
    shown = picture(tab)
    contrasts = tab.run(CONTRASTS, shown, shown, [box for _, box in words])
    return [f"{text!r} has {it:.2f} to 1" for (text, _), it in zip(words, contrasts) if it < 4.5]


def faint_writing(tab, selector):
    """All of an element's writing, whether it's text or chalked."""
    return faint_words(tab, selector) + faint_marks(tab, f"{selector} .strokes", 4.5)


def faults_of_an_evening(tab):
    tab.open_after([])
    for mark in [".earshot", ".whisper-line", ".stave-line", ".clef", ".tie", ".head", ".token"]:
        yield from faint_marks(tab, mark, 3)
    yield from faint_writing(tab, ".hall")

    # Barnaby is let go on the prompter's advice, and has his scene.
    tab.click(".ask")
    tab.click(".answer button")
    tab.click("[data-singer=pip] .singer")
    tab.click("[aria-label='Let go']")
    yield from faint_writing(tab, ".hall")
    yield from faint_marks(tab, ".clear svg", 3)
    tab.click("#baton")
    yield from faint_writing(tab, ".hall")

    tab.open_after([{}] * 4)
    yield from faint_writing(tab, ".hall")
    tab.open_after([{}] * 5)
    yield from faint_writing(tab, ".hall")
    for booklet in [1, 2]:
        tab.click(f".tools button:nth-child({booklet})")
        yield from faint_writing(tab, "dialog")
        tab.click("dialog .close")
    tab.click("#baton")
    yield from faint_words(tab, "dialog")


def main():
    if chromium.program is None:
        with open(os.environ["SKIP_FILE"], "w") as skip_file:
            skip_file.write("Chromium isn't on the PATH.")
        return

    faults = []
    with chromium.open_tab(os.environ["SITE"]) as tab:
        # At this size, the whole of the programme is in the window.
        tab.call(
            "Emulation.setDeviceMetricsOverride", width=1000, height=2400, deviceScaleFactor=1, mobile=False
        )
        for scheme in ["light", "dark"]:
            media = {"forced-colors": "active", "prefers-color-scheme": scheme, "prefers-reduced-motion": "reduce"}
            tab.call("Emulation.setEmulatedMedia", features=[{"name": k, "value": v} for k, v in media.items()])
            faults += [f"In a {scheme} theme, {fault}." for fault in faults_of_an_evening(tab)]

    sys.exit("\n".join(dict.fromkeys(faults)) or 0)


main()
