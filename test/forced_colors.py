#!/usr/bin/env -S python3 -B
"""What has to be plain to see in forced colors, which a page test can't turn on."""
import json

from chromium import SHORT_SNAKE, Window, open_browser

SIGNS = ".ink:has(.line:not([points=''])), .worn, .ancestry :is(path, text)"
NAMES = ".tile-title, .stop b, .word b, .standings [scope=row], .comparison [role=tab]"

# For each box, the highest contrast between a pixel of one picture and the same pixel of the other.
COMPARE = """async (pictures, boxes) => {
  const [shown, hidden] = await Promise.all(pictures.map(async picture => {
    const image = await createImageBitmap(new Blob([Uint8Array.from(atob(picture), c => c.charCodeAt(0))]));
    const canvas = new OffscreenCanvas(image.width, image.height).getContext('2d');
    canvas.drawImage(image, 0, 0);
    return canvas;
  }));
  const linear = c => c <= 10 ? c / 255 / 12.92 : ((c / 255 + 0.055) / 1.055) ** 2.4;
  const light = (p, i) => 0.2126 * linear(p[i]) + 0.7152 * linear(p[i + 1]) + 0.0722 * linear(p[i + 2]) + 0.05;
  return boxes.map(box => {
    const [a, b] = [shown, hidden].map(it => it.getImageData(box.x - 1, box.y - 1, box.width + 2, box.height + 2).data);
    let highest = 1;
    for (let i = 0; i < a.length; i += 4) {
      highest = Math.max(highest, light(a, i) / light(b, i), light(b, i) / light(a, i));
    }
    return highest;
  });
}"""


def faint_parts(window, selector, least):
    """Compares pictures with and without each match, so it goes by what's really behind it."""
    matches = f"[...document.querySelectorAll({json.dumps(selector)})]"
    window.evaluate("scrollTo(0, 0)")
    boxes = window.evaluate(f"{matches}.map(it => it.getBoundingClientRect().toJSON())")
    assert boxes, f"nothing matches {selector}"
    pictures = [window.call("Page.captureScreenshot")["data"]]
    window.evaluate(f"{matches}.forEach(it => it.style.opacity = 0)")
    pictures.append(window.call("Page.captureScreenshot")["data"])
    window.evaluate(f"{matches}.forEach(it => it.style.opacity = '')")
    contrasts = window.evaluate(f"({COMPARE})({json.dumps(pictures)}, {json.dumps(boxes)})")
    faint = [round(it, 1) for it in contrasts if it < least]
    if faint:
        yield f"{faint} in {selector}"


def check(window):
    window.start_afresh("")
    yield from faint_parts(window, f"{SIGNS}, .guide", 3)

    window.start_afresh(SHORT_SNAKE)
    window.send("Rome")
    assert len(window.texts(".word .ink")) == 8
    yield from faint_parts(window, SIGNS, 3)
    yield from faint_parts(window, ".original", 3)
    yield from faint_parts(window, ".gauge div", 3)
    yield from faint_parts(window, NAMES, 4.5)

    window.send("Workshop")
    yield from faint_parts(window, SIGNS, 3)

    window.visit(f"?signs={SHORT_SNAKE}")
    yield from faint_parts(window, "dialog .ink", 3)


with open_browser() as browser:
    faults = []
    for scheme in ["dark", "light"]:
        window = Window(browser, {"forced-colors": "active", "prefers-color-scheme": scheme})

        # It's tall enough for the whole page to be in each picture.
        window.resize(1280, 2400)
        faults += [f"{scheme}: {fault}" for fault in check(window)]
        window.close()
    assert not faults, "too little contrast\n" + "\n".join(faults)
