#!/usr/bin/env -S python3 -B
"""Real tabs that save at the same time. site/src/visit.tests tries more kinds of race, but it
carries the writes from tab to tab itself."""

import time

from chromium import Browser, ready_game, until

# The studio's first draft, hidden as "a" and as "b".
A = "/#gi5C2XCiAizhl_AYLQQYLQOD7SRsLbmVBEFhogUxQx-H5p6LrfiyAMBsCcDZ4jgYAADAbAnA2eIYGQDHze4jZ"
B = "/#gi5C2XCiAizhl_AYLQQYLQOD7SRsLbmVBEFiogUxQx-H5p6LrfiyAMBsCcDZ4jgYAADAbAnA2eIYGQCc2l82Z"
FULL = "The gallery is full. Remove a window first."


def window_count(tab):
    return len(tab.texts(".gallery button"))


def open_window(tab):
    return tab.each('.gallery [aria-pressed="true"]', "it.ariaLabel")[0]


def win_while_a_link_loads(browser, delay):
    player = browser.open(ready_game())
    friend = browser.start_tab(A, background=True)
    time.sleep(delay)
    player.click("Lift the veil")
    friend.loaded()
    until(lambda: window_count(player) == 7, f"the link is added, {delay} s before a win")
    stars = player.reload().each(".gallery .stars", "it.ariaLabel")
    assert stars == ["3 of 3 stars"] + ["0 of 3 stars"] * 6, f"{stars}, with the win at {delay} s"
    for tab in (player, friend):
        tab.close()


def open_two_links(browser, links, made=0, script_delay=0, gap=0):
    """Gives each tab's window and messages, once all tabs agree on the gallery."""
    first = browser.open()
    for number in range(made):
        first.click("Make a window")
        first.click("Hide it for a friend")
        first.set("Title", f"No. {number}")
        first.click("Hide it")

    browser.server.script_delay = script_delay
    tabs = []
    for link in links:
        tabs.append(browser.start_tab(link, background=True))
        time.sleep(gap)
    for tab in tabs:
        tab.loaded()
    browser.server.script_delay = 0

    wanted = min(12, 6 + made + len(set(links)))
    until(lambda: all(window_count(tab) == wanted for tab in [first, *tabs]), f"there are {wanted}")
    if made:
        until(lambda: any(tab.texts("[role=alert]") for tab in tabs), "a link is refused")
    seen = sorted((open_window(tab), tab.texts("[role=alert]")) for tab in tabs)
    assert window_count(first.reload()) == wanted
    for tab in (first, *tabs):
        tab.close()
    return seen


with Browser() as browser:
    for milliseconds in range(0, 501, 100):
        win_while_a_link_loads(browser, milliseconds / 1000)

    own_windows = [("Window 7", []), ("Window 8", [])]
    assert open_two_links(browser, [A, B]) == own_windows
    assert open_two_links(browser, [A, B], script_delay=1.5, gap=1) == own_windows
    assert open_two_links(browser, [A, A]) == [("Window 7", [])] * 2
    assert open_two_links(browser, [A, B], made=5) == [("Window 1", [FULL]), ("Window 12", [])]
