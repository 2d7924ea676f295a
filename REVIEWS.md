# Reviews

## 2027-01-08, of b24a17e

I drove the site from `stet build` in headless Chromium, with real tabs, and found one bug.

### Bug: a link that opens in a new tab can erase a win, or another link's window, without a word

To get two links, hide the first draft as "a" and then as "b", and copy each link. Do the rest in a
fresh browser.

**A win is lost.** Build window 1's answer. Open link "a" in a background tab, and press "Lift the
veil" in the first tab while that loads.

- Right: window 1 keeps its three stars, and there are seven windows. README.md says that opening a
  window leaves every other's game and stars as they were, and the studio's ticket says it must.
- Seen: the gallery showed three stars, and had none after a reload. There was no message. This
  happened in 6 of 6 tries with the press 150 to 200 ms after the tab was opened, in 3 of 6 at 100
  and 250 ms, and in none of 12 outside that. A snapshot that's taken then is handed back too. Once
  the win stayed, and the link's window was lost instead.

**A window is lost.** Open links "a" and "b" in two new tabs, one just after the other.

- Right: the gallery has windows 7 and 8, and each tab is at its own. README.md says that opening a
  link "adds the window and goes there".
- Seen: the gallery has only one of them. The other's tab shows window 1, with no message, and the
  link has gone from its address. With background tabs, this happened in 18 of 18 tries up to 100 ms
  apart, and in none of 6 at 300 ms. With the page's script taking 1.5 s to arrive, as on a first
  visit over a slow line, it happened in 12 of 12 with the tabs half a second or a second apart.

### For the owner to decide

I saw each of these. Some look deliberate, and the first five are under "Limits" in README.md.

1. **The studio can give away a veiled window.** Win a made window, copy it to the studio, and start
   it over for the next player. "Make a window" then shows them every sheet and grain.
2. **A slip in a title can't be mended straight away.** That's the ticket's first example, but "Copy
   to the studio" is disabled until its maker has won the window.
3. **Snapshots and stars can be had for nothing.** Removing a window and opening its link gives them
   all back. The save shows the hidden stacks, and any base64 decoder shows a link's title.
4. **Enlarged text breaks a phone's screen,** by more than README.md says. At 360 px with text at
   150%, window 6's letter I covers the head. The page is also 433 px wide, the two captions run
   together, and "Test flake in" lies over "Turn together".
5. **Going back to an earlier miss counts as another try,** though it costs no star by then.
6. **A snapshot can be spent on the very same picture.** In window 1, filters at 0°/90° and then at
   90°/0° give identical snapshots, and cost two. Only window 4's welcome warns of it.
7. **"Hide it" takes the draft as it is at the press.** If another tab hides the draft while you're
   typing a title, you hide the first draft's two discs under that title, with no warning.
8. **One bad value in a save loses every game.** With 40 sheets in one made window's flake, all
   windows start afresh. The page does say so.
9. **A title can be invisible.** A lone zero-width space (U+200B) is accepted.

README.md says that a tab from before the studio drops the made windows and the draft when it saves.
In my one try, with a build of e3fe0e3, both stayed. The old tab said that it couldn't save instead.

### Tried, with no bug found

- Sixteen odd titles, through hiding, a link and a reload: emoji, markup, control characters,
  half of a surrogate pair, 3,000 accents, and 30 and 31 characters.
- Links with a query, over an open question, over a damaged save in a hidden tab, and Back and
  Forward after a removal. Storage that's full, blocked or cleared.
- Declining "Replace your draft?" when it's asked a second time. About 1,000 random presses, wins
  and links in two tabs, one at a time.
- Double clicks and taps where "Lift the veil" or "Take a snapshot" comes up under the pointer, a
  held Enter, and a drag that ends off the stage.
- Every outline at every turn, over the stage, and the panes of 400 random drafts against the flakes
  at each point of a grid.
- A full gallery of seven-flake windows where all seven meet, and a draft of nine piled discs. No
  press that I timed took over 0.2 s, and that gallery needed no sideways scrolling from 360 px up.
