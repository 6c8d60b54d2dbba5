#!/usr/bin/env python3
"""Has Chromium draw the built page, its printout and its saved files.

A page test can't see colors, so a style could hide the words without failing one. Here a part of a
picture counts as showing if hiding it plainly changes the pixels.
"""
import sys

sys.dont_write_bytecode = True
from chromium import OUTLINE_ONLY, drive

LEAST_PIXELS = 200

COUNT_CHANGES = """async (...pictures) => {
  const [before, after] = await Promise.all(pictures.map(async png => {
    const bytes = Uint8Array.from(atob(png), character => character.charCodeAt(0))
    const image = await createImageBitmap(new Blob([bytes]))
    const canvas = new OffscreenCanvas(image.width, image.height).getContext("2d")
    canvas.drawImage(image, 0, 0)
    return canvas.getImageData(0, 0, image.width, image.height).data
  }))
  let count = 0
  for (let green = 1; green < before.length; green += 4) {
    if (Math.abs(before[green] - after[green]) > 40) count++
  }
  return count
}"""


def expect_to_show(browser, name, selector):
    browser.wait_for(selector)
    pictures = []
    for visibility in ["hidden", ""]:
        browser.run("(s, v) => document.querySelector(s).style.visibility = v",
                    selector, visibility)
        pictures.append(browser.call("Page.captureScreenshot")["data"])
    pixels = browser.run(COUNT_CHANGES, *pictures)
    print(f"{name}: {pixels} pixels")
    assert pixels >= LEAST_PIXELS, f"{name} can't be seen"


def look(browser, folder):
    browser.open_page()
    for place, group in [("the apple", ".uncut"), ("the table", ".landed")]:
        expect_to_show(browser, f"The peel on {place}", f"{group} .paper")
        expect_to_show(browser, f"The words on {place}", f"{group} .holes")

    files = {kind: folder / kind / "one-long-peel-ornament.svg" for kind in ["colored", "outline"]}
    for kind, file in files.items():
        if kind == "outline":
            browser.click_labeled(OUTLINE_ONLY)
            browser.wait_for(".lines-only")
        browser.save(file)
        browser.call("Emulation.setEmulatedMedia", media="print")
        expect_to_show(browser, f"The peel in the {kind} printout", ".keepsake .paper")
        expect_to_show(browser, f"The words in the {kind} printout", ".keepsake .holes")
        browser.call("Emulation.setEmulatedMedia", media="")

    for kind, file in files.items():
        browser.visit(file.as_uri())
        expect_to_show(browser, f"The peel in the {kind} file", "path:first-of-type")
        expect_to_show(browser, f"The words in the {kind} file", "path:last-of-type")


drive(look)
