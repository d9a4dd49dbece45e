#!/usr/bin/env python3
"""Restarts Chromium's graphics process, which wipes every canvas. A page test can't do that."""
import os
import sys
import time

sys.dont_write_bytecode = True
from chromium import Chromium, serve

# Canvases are lost only if the GPU draws them, so this gives Chromium one that's made of software.
GPU_FLAGS = ["--use-angle=swiftshader", "--ignore-gpu-blocklist", "--enable-unsafe-swiftshader"]

# Every screen that has a canvas, with its address and the buttons that lead to it.
SCREENS = {
    "First Shade at dawn": ("/", []),
    "a paused day in My Skyline": ("/", ["[aria-label='My Skyline']", "#go", "#go"]),
    "the planner": ("/#plan=wild-arch-75", []),
    "How to play": ("/", ["[aria-label='How to play']"]),
}

# The new process rounds colors a little differently, out of 255. A missing tree is off by over 200.
ROUNDING = 16

PROBES = """
window.restored = 0
document.addEventListener("contextrestored", () => restored++, true)

// Each canvas is read from a copy, since reading it directly would take it off the GPU.
window.pixels = async () => {
  await new Promise(drawn => requestAnimationFrame(() => requestAnimationFrame(drawn)))
  return [...document.querySelectorAll("canvas")].map(canvas => {
    const pen = new OffscreenCanvas(canvas.width, canvas.height).getContext("2d")
    pen.drawImage(canvas, 0, 0)
    return pen.getImageData(0, 0, canvas.width, canvas.height).data
  })
}

// The most that any color on any canvas has changed since the last call.
window.change = async () => {
  const [before, now] = [window.last, window.last = await pixels()]
  return Math.max(...now.map((colors, canvas) => colors.reduce(
    (most, color, at) => Math.max(most, Math.abs(color - (before?.[canvas][at] ?? 0))), 0)))
}
"""


def comes_back(address, buttons):
    """Whether every canvas looks as it did, a second after they're all restored."""
    with Chromium(*GPU_FLAGS, "--force-prefers-reduced-motion") as browser:
        tab = browser.open(address)
        tab.wait_for("document.querySelector('#go')")
        for button in buttons:
            tab.run(f"document.querySelector(`{button}`).click()")
        tab.run(PROBES)
        tab.wait_for("await change() == 0", pause=1)
        browser.call("Browser.crashGpuProcess")
        tab.wait_for("restored >= document.querySelectorAll('canvas').length")
        time.sleep(1)
        return tab.run("change()") <= ROUNDING


site = serve(os.environ["SITE"])
lost = [name for name, (path, buttons) in SCREENS.items() if not comes_back(site + path, buttons)]
if lost:
    sys.exit(f"These didn't come back whole: {', '.join(lost)}")
