#!/usr/bin/env -S python3 -B
"""Reads back the screen's pixels with forced colors, in a dark theme and in a light one."""

import collections
import functools

from chromium import BOX, Browser, Screen, ready_game


@functools.cache
def contrast(one, other):
    """The ratio that WCAG defines, from 1 to 21."""
    def luminance(color):
        linear = [c / 12.92 if c <= 0.04045 else ((c + 0.055) / 1.055) ** 2.4
                  for c in (byte / 255 for byte in color)]
        return 0.2126 * linear[0] + 0.7152 * linear[1] + 0.0722 * linear[2]

    dark, light = sorted([luminance(one), luminance(other)])
    return (light + 0.05) / (dark + 0.05)


def stars_seen(tab, selector):
    """How many stars in each row are filled in at the middle."""
    screen = Screen(tab)
    paper = screen.at(1, 1)
    return [sum(contrast(screen.at(left + width * (star + 0.5) / 3, top + height / 2), paper) > 3
                for star in range(3))
            for left, top, width, height in tab.boxes(selector)]


def unreadable(tab, selector):
    """The texts in those elements that have too little contrast with what's behind them."""
    screen = Screen(tab)
    texts = tab.each(f"{selector}, {selector} *", f"""[...it.childNodes]
        .filter(node => node.nodeType == Node.TEXT_NODE && node.data.trim() && it.checkVisibility())
        .map(node => {{
            const range = new Range()
            range.selectNode(node)
            return [node.data, {BOX}(range.getClientRects()[0])]
        }})""")
    assert any(texts), f"{selector} has no text"
    faint = []
    for text, box in sum(texts, []):
        colors = collections.Counter(screen.within(box))
        paper = colors.most_common(1)[0][0]
        ink = sum(count for color, count in colors.items() if contrast(color, paper) >= 4.5)
        if ink < 0.01 * colors.total():
            faint.append(text)
    return faint


def unmarked(tab):
    """The chosen things that would look much the same if they weren't."""
    chosen = '[aria-pressed="true"], .chosen, .lift.primary'
    names = tab.each(chosen, "it.ariaLabel ?? it.textContent")
    areas = [[left - 3, top - 3, width + 6, height + 6]
             for left, top, width, height in tab.boxes(chosen)]
    marked = Screen(tab)
    tab.run(f"""window.chosen = [...document.querySelectorAll('{chosen}')]
        .map(it => [it, it.className, it.ariaPressed])
        for (const [it] of chosen) {{
            it.classList.remove("chosen", "primary")
            it.ariaPressed &&= "false"
        }}""")
    plain = Screen(tab)
    tab.run("for (const [it, ...was] of chosen) [it.className, it.ariaPressed] = was")
    changes = [[contrast(*pair) >= 3 for pair in zip(marked.within(area), plain.within(area))]
               for area in areas]
    return [name for name, changed in zip(names, changes) if sum(changed) < 0.1 * len(changed)]


def untrue_swatches(tab):
    screen = Screen(tab)
    colors = tab.each(".swatch", "it.style.backgroundColor")
    return [color for color, (left, top, width, height) in zip(colors, tab.boxes(".swatch"))
            if color != f"rgb{screen.at(left + width / 2, top + height / 2)}"]


def open_in(browser, theme):
    tab = browser.open(ready_game())
    tab.resize(1280, 900, scale=2)
    features = {"forced-colors": "active", "prefers-color-scheme": theme,
                "prefers-reduced-motion": "reduce"}
    tab.call("Emulation.setEmulatedMedia",
             features=[{"name": name, "value": value} for name, value in features.items()])
    return tab.reload()


def try_grain(tab, grain):
    tab.set("Grain of A", grain)
    tab.click("Lift the veil")


def count_stars_and_read_the_chosen_flake(tab):
    assert stars_seen(tab, ".stars") == [0] * 6 + [3], stars_seen(tab, ".stars")
    try_grain(tab, 15)
    try_grain(tab, 30)
    assert stars_seen(tab, ".stars") == [0] * 6 + [1]
    assert unreadable(tab, '.flake[aria-pressed="true"]') == []
    try_grain(tab, 90)
    assert stars_seen(tab, ".stars") == [1] + [0] * 5 + [1]


def look_at_every_screen(tab):
    def faults():
        return unreadable(tab, "body") + unmarked(tab) + untrue_swatches(tab)

    found = {"a stack that's ready": faults()}
    try_grain(tab, 15)
    found["a miss"] = faults()
    try_grain(tab, 90)
    found["an unveiled window"] = faults()
    tab.click("Make a window")
    found["the studio"] = faults()
    tab.click("Hide it for a friend")
    tab.click("Hide it")
    found["hiding"] = unreadable(tab, "dialog")
    tab.set("Title", "a")
    tab.click("Hide it")
    tab.each("[role=switch]", "it.click()")
    tab.click("Take a snapshot")
    found["a made window"] = faults()
    tab.click("How it works")
    found["the placard"] = unreadable(tab, "dialog")
    assert not any(found.values()), found


with Browser() as browser:
    for theme in ["dark", "light"]:
        count_stars_and_read_the_chosen_flake(open_in(browser, theme))
        look_at_every_screen(open_in(browser, theme))
