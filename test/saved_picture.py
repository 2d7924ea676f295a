#!/usr/bin/env -S python3 -B
"""A saved picture and its name are those of the window at the press, however long the browser
takes to make the file."""

from chromium import Browser, ready_game, until


def press(tab, *buttons):
    for button in buttons:
        tab.click(button)


def win_made_window(tab, title):
    press(tab, "Make a window", "Hide it for a friend")
    tab.set("Title", title)
    tab.click("Hide it")
    tab.each(".flake:nth-child(2)", "it.click()")
    tab.click("3 sheets")
    tab.set("Grain of B", 45)
    tab.click("Lift the veil")


def save_slowly(tab, meanwhile):
    """The browser takes the picture at once, but hands over the file only after `meanwhile`."""
    tab.run("""window.toBlob ??= HTMLCanvasElement.prototype.toBlob
        HTMLCanvasElement.prototype.toBlob = function (answer, type) {
            const released = new Promise(release => window.release = release)
            toBlob.call(this, file => released.then(() => answer(file)), type)
        }""")
    tab.click("Save the picture")
    meanwhile()
    tab.run("release()")
    return tab.take_download()


def spin_save_and_go_on(tab, number):
    tab.click("Spin the filters")
    name, _ = save_slowly(tab, lambda: tab.click(f"Go on to window {number}"))
    return name


def remove_in_another_tab(tab, number):
    count = len(tab.texts(".gallery button"))
    other = tab.browser.start_tab().loaded()
    press(other, f"Window {number}", "Remove this window", "Remove it")
    until(lambda: len(tab.texts(".gallery button")) < count, "the tab hears of the removal")
    other.close()


def nothing_meanwhile_changes_the_file(tab):
    """With reduced motion, the filters are at once where they're put."""
    tab.call("Emulation.setEmulatedMedia",
             features=[{"name": "prefers-reduced-motion", "value": "reduce"}])
    for title in "bcd":
        win_made_window(tab, title)

    for what, window, meanwhile in [
        ("turning a filter", 1, lambda: tab.set("Top filter", 45)),
        ("an unveiled window", 1, lambda: tab.click("Window 7")),
        ("a veiled window", 7, lambda: tab.click("Window 4")),
        ("the studio", 7, lambda: tab.click("Make a window")),
        ("another tab's removal of an earlier one", 9, lambda: remove_in_another_tab(tab, 8)),
        ("another tab's removal of it", 9, lambda: remove_in_another_tab(tab, 9)),
        ("removing it", 8, lambda: press(tab, "Remove this window", "Remove it")),
        ("starting over", 1, lambda: press(tab, "Start over", "Deal a new stack")),
    ]:
        tab.call("Page.bringToFront")
        press(tab, "Window 2", f"Window {window}")
        tab.run("(async () => { for (const _ of Array(4)) await new Promise(requestAnimationFrame) })()")
        undisturbed = save_slowly(tab, lambda: None)
        saved = save_slowly(tab, meanwhile)
        assert saved == undisturbed, f"{undisturbed[0]} became {saved[0]}, after {what}"


with Browser() as browser:
    tab = browser.open(ready_game())
    win_made_window(tab, "a")
    name = spin_save_and_go_on(tab, 1)
    assert name == "mica-window-7.png", name
    tab.click("Lift the veil")
    name = spin_save_and_go_on(tab, 2)
    assert name == "mica-sailboat.png", name
    nothing_meanwhile_changes_the_file(tab)
