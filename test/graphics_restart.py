#!/usr/bin/env -S python3 -B
"""Restarts the browser's graphics, as a driver's reset would, which wipes every canvas."""

import time

from chromium import Browser, Screen, are_alike, ready_game, until

# These have a GPU, which is run in software, draw the canvases.
GPU = ["--enable-gpu", "--use-angle=swiftshader", "--enable-unsafe-swiftshader",
       "--ignore-gpu-blocklist", "--enable-gpu-rasterization", "--disable-gpu-process-crash-limit"]

REFUSAL = "The picture couldn't be saved."


def pictures(tab):
    screen = Screen(tab)
    return [screen.samples(box) for box in tab.boxes("canvas")]


def open_unveiled(browser):
    tab = browser.open(ready_game())
    tab.resize(1280, 800)
    tab.call("Emulation.setEmulatedMedia",
             features=[{"name": "prefers-reduced-motion", "value": "reduce"}])
    tab.click("Lift the veil")
    time.sleep(1)
    return tab


def restart_graphics(tab):
    tab.run("""window.wasWiped = false
        addEventListener("contextlost", () => wasWiped = true, { capture: true })""")
    tab.browser.call("Browser.crashGpuProcess")


def pictures_come_back(tab):
    time.sleep(1)
    before = pictures(tab)
    restart_graphics(tab)
    until(lambda: tab.run("window.wasWiped"), "the canvases are wiped")
    until(lambda: all(map(are_alike, pictures(tab), before)), "every picture comes back")


def saved_picture(tab):
    """Gives none if the page says instead that it couldn't save."""
    tab.click("Save the picture")
    until(lambda: tab.has_download() or REFUSAL in tab.texts("body")[0], "there's an answer")
    if not tab.has_download():
        return None
    name, picture = tab.take_download()
    assert name == "mica-sailboat.png"
    return picture


with Browser(*GPU) as browser:
    tab = open_unveiled(browser)
    sailboat = saved_picture(tab)
    assert len(set(sailboat)) > 20, "the picture is blank to begin with"
    pictures_come_back(tab)
    assert are_alike(saved_picture(tab), sailboat)

    # The other screens, whatever canvases they have, and in a tab that has been through it before.
    tab.click("Window 2")
    for bottom in [0, 30]:
        tab.set("Bottom filter", bottom)
        tab.click("Take a snapshot")
    pictures_come_back(tab)
    tab.click("Make a window")
    pictures_come_back(tab)

    # A press may also come before the canvases are back.
    for delay in [0, 0.3]:
        tab.reload().click("Window 1")
        time.sleep(1)
        restart_graphics(tab)
        time.sleep(delay)
        saved = saved_picture(tab)
        assert saved is None or are_alike(saved, sailboat), f"a bad file, after {delay} s"

    # Or the browser may fail to draw, or to make the file, and not throw.
    for fault in ["CanvasRenderingContext2D.prototype.fill = () => {}",
                  "HTMLCanvasElement.prototype.toBlob = answer => answer(null)"]:
        tab.reload().run(fault)
        saved = saved_picture(tab)
        assert saved is None or are_alike(saved, sailboat), fault
