# Reviews

The five bugs below have since been fixed. What was left for the owner to decide is under "Limits" in
README.md.

## 2027-01-08, of b24a17e

I drove the site from `stet build` in headless Chromium, with real tabs, and found one bug.

### Bug: a link that opens in a new tab can erase a win, or another link's window, without a word

To get two links, hide the first draft as "a" and then as "b", and copy each link. Do the rest in a
fresh browser.

**A win is lost.** Build window 1's answer. Open link "a" in a background tab, and press "Lift the
veil" in the first tab while that loads.

- Right: window 1 keeps its three stars, and there are seven windows. README.md says that opening a
  window leaves every other's game and stars as they were, and the studio's ticket says it must.
- Seen: the gallery showed three stars, and had none after a reload. There was no message. This
  happened in 6 of 6 tries with the press 150 to 200 ms after the tab was opened, in 3 of 6 at 100
  and 250 ms, and in none of 12 outside that. A snapshot that's taken then is handed back too. Once
  the win stayed, and the link's window was lost instead.

**A window is lost.** Open links "a" and "b" in two new tabs, one just after the other.

- Right: the gallery has windows 7 and 8, and each tab is at its own. README.md says that opening a
  link "adds the window and goes there".
- Seen: the gallery has only one of them. The other's tab shows window 1, with no message, and the
  link has gone from its address. With background tabs, this happened in 18 of 18 tries up to 100 ms
  apart, and in none of 6 at 300 ms. With the page's script taking 1.5 s to arrive, as on a first
  visit over a slow line, it happened in 12 of 12 with the tabs half a second or a second apart.

### For the owner to decide

I saw each of these. Some look deliberate, and the first five are under "Limits" in README.md.

1. **The studio can give away a veiled window.** Win a made window, copy it to the studio, and start
   it over for the next player. "Make a window" then shows them every sheet and grain.
2. **A slip in a title can't be mended straight away.** That's the ticket's first example, but "Copy
   to the studio" is disabled until its maker has won the window.
3. **Snapshots and stars can be had for nothing.** Removing a window and opening its link gives them
   all back. The save shows the hidden stacks, and any base64 decoder shows a link's title.
4. **Enlarged text breaks a phone's screen,** by more than README.md says. At 360 px with text at
   150%, window 6's letter I covers the head. The page is also 433 px wide, the two captions run
   together, and "Test flake in" lies over "Turn together".
5. **Going back to an earlier miss counts as another try,** though it costs no star by then.
6. **A snapshot can be spent on the very same picture.** In window 1, filters at 0°/90° and then at
   90°/0° give identical snapshots, and cost two. Only window 4's welcome warns of it.
7. **"Hide it" takes the draft as it is at the press.** If another tab hides the draft while you're
   typing a title, you hide the first draft's two discs under that title, with no warning.
8. **One bad value in a save loses every game.** With 40 sheets in one made window's flake, all
   windows start afresh. The page does say so.
9. **A title can be invisible.** A lone zero-width space (U+200B) is accepted.

README.md says that a tab from before the studio drops the made windows and the draft when it saves.
In my one try, with a build of e3fe0e3, both stayed. The old tab said that it couldn't save instead.

### Tried, with no bug found

- Sixteen odd titles, through hiding, a link and a reload: emoji, markup, control characters,
  half of a surrogate pair, 3,000 accents, and 30 and 31 characters.
- Links with a query, over an open question, over a damaged save in a hidden tab, and Back and
  Forward after a removal. Storage that's full, blocked or cleared.
- Declining "Replace your draft?" when it's asked a second time. About 1,000 random presses, wins
  and links in two tabs, one at a time.
- Double clicks and taps where "Lift the veil" or "Take a snapshot" comes up under the pointer, a
  held Enter, and a drag that ends off the stage.
- Every outline at every turn, over the stage, and the panes of 400 random drafts against the flakes
  at each point of a grid.
- A full gallery of seven-flake windows where all seven meet, and a draft of nine piled discs. No
  press that I timed took over 0.2 s, and that gallery needed no sideways scrolling from 360 px up.

## 2027-01-08, of 512a553

A second look at the same code, at what the review above didn't try. I drove the site from
`stet build` in headless Chromium, and found four bugs. None is in the optics or the game's rules.
Touch and high contrast were emulated, and I had no real phone. I didn't retry the bug above.

A flake is written as sheets/grain. To get a given hidden stack, edit "album" in local storage.

### Bug 1: on a phone, scrolling can change a right stack, which then costs a star

At 360 by 740 px, window 1 hides A 3/90°, B 7/105°, C 9/135° and D 3/0°. Take snapshots at 0°/90°
and 30°/120°, and build that stack, with D last. The guide says "Lift the veil!". With the grain
slider near the foot of the screen, the button is below it, out of view. Swipe straight up to reach
it, starting on the slider, two fifths of the way along. Press "Lift the veil".

- Right: the page scrolls, D stays at 0°, and the veil lifts with three stars. The player only
  scrolled, and a swipe that starts on the color chart changes nothing.
- Seen: the page scrolls, and D goes to 60°. Then "Try 1 didn't lift the veil. Look again at D.", and
  a star is gone. It's the same at 390 by 664 and 412 by 780. The button's light does go out and D
  gets a "≠", but the guide is off the screen, and at these angles both stages still match.
- Other sliders do it too. Scrolling from "Top filter" turned 0°/90° into 120°/30°, where the next
  snapshot was spent. In the studio, two swipes on the way to "Hide it for a friend" turned A's
  outline from 0° to 210° and its grain from 45° to 105°, and the window was hidden so.

A bare slider on an empty page does the same in this Chromium.

### Bug 2: in high contrast, every row of stars shows three

Turn on forced colors, as a Windows contrast theme does. DevTools can emulate it, under Rendering.
In a fresh browser, miss twice in window 1, with two different stacks.

- Right: the gallery shows no stars, and the try is worth one, as without high contrast.
- Seen: all six windows show ★★★, and the page says "Worth ★★★". A star that's lost or was never won
  looks just like one that's won. The chosen flake's button can't be read either: its letter, sheets
  and grain are black on near black in a dark theme, and white on near white in a light one.

### Bug 3: after the browser's graphics restart, the pictures stay blank, and one is saved blank

This needs canvases that the GPU draws, which I got with `--enable-gpu --use-angle=swiftshader
--enable-unsafe-swiftshader --ignore-gpu-blocklist --enable-gpu-rasterization`. Win window 1, and
restart the GPU process, as a driver reset would. I used DevTools's `Browser.crashGpuProcess`. Wait
six seconds, and press "Save the picture".

- Right: the picture comes back once the browser has restored the canvas, and the file holds it.
- Seen: the picture and its miniature stay blank. mica-sailboat.png is saved with every pixel
  transparent, and there's no message (3 of 3 tries). In a game, both stages and the snapshot go
  blank. Turning a filter brings back the stages, but not the snapshot's small picture. Going to
  another window and back restores all three. The saved game isn't harmed.

### Bug 4: a saved picture can get another window's name

Win window 1, and press "Spin the filters". Press "Save the picture", and within a second, "Go on to
window 2".

- Right: the file is mica-sailboat.png.
- Seen: it's mica-tulip.png, which also names a picture that's still veiled. That happened in 12 of 12
  tries with the presses 0.1 to 1 s apart, and in none of 3 at 2 s. Without the spin, it took a
  processor slowed four times, and a gap of 0.3 s or less. Window 7's picture was saved as
  mica-sailboat.png in the same way.

### For the owner to decide

I saw each of these, and the first two look deliberate.

1. **Turning an outline can move it for good.** A large leaf at (-55, 0), stepped from 0° to 180°,
   ends at (-30, 5), though it would fit where it began. The studio has no undo.
2. **On a phone, a swipe on a stage never scrolls,** though the stages stay in view and take nearly a
   third of the screen. One that starts on a flake of yours sets its grain to 90°.
3. **A link that meets a full gallery is forgotten.** The page says "Remove a window first", but the
   link has gone from the address. After a removal the message goes, the friend's window isn't
   added, and Back doesn't bring it. You have to find the link again.
4. **The keyboard loses its place after a miss.** The next Tab goes to "Window 1", at the top of the
   page, far from the flake that the hint named.
5. **A phone on its side can't show a stage and the color chart together.** At 740 by 360 px the
   stages scroll away.

### Tried, with no bug found

- 619 random games in our six windows, with crossed, uncrossed and test flake snapshots, against a
  separate model of the optics. It agreed with the chosen flake's swatches, each "≠" and check, the
  veil, and the flakes that each hint named. "Lift the veil!" came up 204 times, and was never wrong.
- By that model, a quarter turn of one of two overlapping flakes in windows 1 and 2 always shows at
  some setting, by at least 69 of 255 in a channel. So it's never refused for too faint a change.
- Saves written by builds of 7e01e34, fb56f55 and 15188c0, and a link from the last. They kept their
  games, stars, made window and draft.
- Back to a cached page after a win in a newer one, and a tab that was frozen while another played.
- Copying a link over plain HTTP, and pasting it. Eleven odd addresses, with index.html, a bad % and
  a code of a million characters among them. Thirteen titles through a link and back, such as a byte
  order mark, a right-to-left override and 30 flags.
- A held Enter on "Start over", "Copy to the studio" and "Remove this window". On ten screens, their
  yes came up over the button only once, and a double tap there removed nothing.
- 960 changes of screen, which left no extra elements or listeners behind.
