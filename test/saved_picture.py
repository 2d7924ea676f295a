#!/usr/bin/env -S python3 -B
"""A saved picture and its name are those of the window at the press, however long the browser
takes to make the file."""

from chromium import Browser, ready_game


def press(tab, *buttons):
    for button in buttons:
        tab.click(button)


def win_made_window(tab, title):
    press(tab, "Make a window", "Hide it for a friend")
    tab.set("Title", title)
    tab.click("Hide it")
    tab.each(".flake:nth-child(2)", "it.click()")
    tab.click("3 sheets")
    tab.set("Grain of B", 45)
    tab.click("Lift the veil")


def save_slowly(tab, meanwhile):
    """The browser takes the picture at once, but hands over the file only after `meanwhile`."""
    tab.run("""window.toBlob ??= HTMLCanvasElement.prototype.toBlob
        HTMLCanvasElement.prototype.toBlob = function (answer, type) {
            const released = new Promise(release => window.release = release)
            toBlob.call(this, file => released.then(() => answer(file)), type)
        }""")
    tab.click("Save the picture")
    meanwhile()
    tab.run("release()")
    return tab.take_download()


def spin_save_and_go_on(tab, number):
    tab.click("Spin the filters")
    name, _ = save_slowly(tab, lambda: tab.click(f"Go on to window {number}"))
    return name


with Browser() as browser:
    tab = browser.open(ready_game())
    win_made_window(tab, "a")
    name = spin_save_and_go_on(tab, 1)
    assert name == "mica-window-7.png", name
    tab.click("Lift the veil")
    name = spin_save_and_go_on(tab, 2)
    assert name == "mica-sailboat.png", name
