#!/usr/bin/env -S python3 -B
"""Restarts the browser's graphics, as a driver's reset would, which wipes every canvas."""

import time

from chromium import Browser, Screen, ready_game, until

# These have a GPU, which is run in software, draw the canvases.
GPU = ["--enable-gpu", "--use-angle=swiftshader", "--enable-unsafe-swiftshader",
       "--ignore-gpu-blocklist", "--enable-gpu-rasterization"]


def samples(screen, box):
    left, top, width, height = box
    return [screen.at(left + width * (x + 0.5) / 16, top + height * (y + 0.5) / 16)
            for x in range(16) for y in range(16)]


def are_alike(one, other):
    """Edges may be smoothed differently after a restart."""
    far = sum(max(abs(a - b) for a, b in zip(*pair)) > 12 for pair in zip(one, other))
    return far < 0.15 * len(one)


def pictures(tab):
    screen = Screen(tab)
    return [samples(screen, box) for box in tab.boxes("canvas")]


def open_after(browser, *buttons):
    tab = browser.open(ready_game())
    tab.resize(1280, 800)
    tab.call("Emulation.setEmulatedMedia",
             features=[{"name": "prefers-reduced-motion", "value": "reduce"}])
    for button in buttons:
        tab.click(button)
    time.sleep(1)
    return tab


def restart_graphics(tab):
    tab.run("addEventListener('contextlost', () => window.wasWiped = true, { capture: true })")
    tab.browser.call("Browser.crashGpuProcess")


def pictures_come_back(tab):
    before = pictures(tab)
    restart_graphics(tab)
    until(lambda: tab.run("window.wasWiped"), "the canvases are wiped")
    until(lambda: all(map(are_alike, pictures(tab), before)), "every picture comes back")


def saved_picture(tab):
    file = tab.browser.downloads / "mica-sailboat.png"
    tab.click("Save the picture")
    until(file.exists, "the picture is saved")
    saved = Screen(tab, file.read_bytes())
    file.unlink()
    return samples(saved, [0, 0, saved.width, saved.width])


with Browser(*GPU) as browser:
    tab = open_after(browser, "Lift the veil")
    sailboat = saved_picture(tab)
    assert len(set(sailboat)) > 20, "the picture is blank to begin with"
    pictures_come_back(tab)
    assert are_alike(saved_picture(tab), sailboat)
