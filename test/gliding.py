#!/usr/bin/env -S python3 -B
"""A touch that stops a gliding page doesn't set the slider that it lands on. In a page test, the
page never glides."""

import time

from chromium import Browser, ready_game, until

SLIDER = '[aria-label="Grain of A"]'


def touch(tab, kind, *points, **options):
    tab.call("Input.dispatchTouchEvent", type=kind,
             touchPoints=[{"x": x, "y": y} for x, y in points], **options)


def tap(tab):
    touch(tab, "touchStart", (200, 300))
    touch(tab, "touchEnd")
    time.sleep(0.5)


def flick_and_tap(tab):
    """Says whether the page was still gliding at the tap, which on a busy machine it may not be."""
    tab.set("Grain of A", 90)
    tab.each(SLIDER, "it.scrollIntoView()")
    time.sleep(0.5)
    start = time.time()
    touch(tab, "touchStart", (160, 450), timestamp=start)
    for step in range(1, 7):
        touch(tab, "touchMove", (160, 450 - 30 * step), timestamp=start + 0.016 * step)
    touch(tab, "touchEnd", timestamp=start + 0.1)
    time.sleep(0.1)
    tap(tab)
    return tab.run("wasGliding")


with Browser() as browser:
    tab = browser.open(ready_game())
    tab.resize(360, 500, mobile=True)
    tab.call("Emulation.setTouchEmulationEnabled", enabled=True)
    tab.reload()

    # The slider is made tall, so that it's under the finger wherever the page has got to.
    tab.each(SLIDER, """(it.style.height = "3000px", it.addEventListener("touchstart",
        event => window.wasGliding = !event.cancelable, { passive: false }))""")
    until(lambda: flick_and_tap(tab), "a tap stops a glide")
    assert tab.texts(".flake small")[0] == "3 sheets90°", tab.texts(".flake small")
    tap(tab)
    assert tab.texts(".flake small")[0] != "3 sheets90°", "a tap on a still page did nothing"
