#!/usr/bin/env python3
"""Restarts Chromium's graphics process, which wipes every canvas. A page test can't do that."""
import os
import sys
import time

sys.dont_write_bytecode = True
from chromium import Chromium, serve

# Canvases are lost only if the GPU draws them, so this gives Chromium one that's made of software.
GPU_FLAGS = ["--use-angle=swiftshader", "--ignore-gpu-blocklist", "--enable-unsafe-swiftshader"]

# Every screen that has a canvas, with its address and the buttons that lead to it.
SCREENS = {
    "First Shade at dawn": ("/", []),
    "a paused day in My Skyline": ("/", ["[aria-label='My Skyline']", "#go", "#go"]),
    "the planner": ("/#plan=wild-arch-75", []),
    "How to play": ("/", ["[aria-label='How to play']"]),
}

COUNT_RESTORED = """
window.restored = 0
document.addEventListener("contextrestored", () => restored++, true)
"""


def picture(tab):
    tab.run("new Promise(drawn => requestAnimationFrame(() => requestAnimationFrame(drawn)))")
    return tab.call("Page.captureScreenshot")["data"]


def still_picture(tab):
    last = None
    for _ in range(30):
        time.sleep(1)
        last, previous = picture(tab), last
        if last == previous:
            return last
    sys.exit("the page never stood still")


def comes_back(address, buttons):
    """Whether the window looks just as it did, a second after its canvases are restored."""
    with Chromium(*GPU_FLAGS, "--force-prefers-reduced-motion", "--window-size=900,1100") as browser:
        tab = browser.open(address)
        tab.wait_for("document.querySelector('#go')")
        for button in buttons:
            tab.run(f"document.querySelector(`{button}`).click()")
        before = still_picture(tab)
        tab.run(COUNT_RESTORED)
        browser.call("Browser.crashGpuProcess")
        tab.wait_for("restored >= document.querySelectorAll('canvas').length")
        time.sleep(1)
        return picture(tab) == before


site = serve(os.environ["SITE"])
lost = [name for name, (path, buttons) in SCREENS.items() if not comes_back(site + path, buttons)]
if lost:
    sys.exit(f"These didn't come back whole: {', '.join(lost)}")
