# Colors in Clear Mica

A science museum puzzle. Clear mica shows vivid colors between polarizing filters, and from a few
snapshots of a hidden stack you work out each flake's thickness and grain. Build a stack that
matches, and it's unveiled as a stained-glass window. There are six windows, and each can be dealt
again with a new hidden stack. You can also make a window of your own, and hide it for a friend.

It's written in Stet, whose pages are experimental. It has been tried only in Chromium.

    stet run --watch       # serves the page, and prints its address
    stet test              # the page tests need Chromium
    stet test --scripts    # also drives the built page in real time, which needs Python 3
    stet prove

## How to play

1. Turn the filters by their rings or sliders, and take a snapshot of the hidden stack.
2. Choose a flake. Its color gives its sheets, and it's black when its grain lines up with a crossed
   filter. Set your flake's grain with the slider, or by stroking the flake in that direction.
3. From window 3, the test flake shifts a color up or down the chart, which tells a grain from the
   one 90° away.
4. Lift the veil. A miss says where to look, and costs one of three stars, down to the last.

A finger sets a slider by a tap, or by a drag along it. A swipe that scrolls the page sets nothing,
and nor does a touch that stops it gliding.

In high contrast, a star that you haven't got is hollow, whatever is chosen is highlighted, and the
mica keeps its colors.

If the browser's graphics restart, every picture comes back by itself. "Save the picture" paints the
window afresh, as it is at the press and under its name then. If the browser can't do that, the page
saves nothing and says so.

A stack that no test in the window could tell from your latest miss counts as that miss. The button
is disabled for it, and unless it's an exact repeat, a line says why.

A guide suggests each next step. The browser keeps your progress. If your save or a part of it can't
be read, that much is lost, and a message says so until you dismiss it. A reload brings the message
back only until a move or a change of window has been saved. The old text is then kept in the
browser, under its key and ".unread". A tab that had already read your games goes on with them, and
shows no message. If the browser won't save, the page says so, and tries again at each change.

**Tabs can work at the same time.** Each window's game is saved by itself, and so is the draft, so
all that tabs do to different ones is kept, whatever the timing. If two add a window at once and
there's room for one, the first gets it. The other tab says that the gallery is full, and if it was
hiding its draft, gets that back.

The guide says "Lift the veil!", and the button lights up, only when every hidden stack that fits
your snapshots would accept yours. In windows 1 and 2, flakes that are each pinned down alone may
still be 90° out where they overlap. The guide then names them, and asks for a snapshot with crossed
filters that light them together. If none is left, it says that a try is a guess. Until you try the
veil, the guide, the marks and the button go only by your snapshots and your own stack. After a
miss, the guide heeds the latest hint too, and suggests no try until you've changed all it named.

Flakes in doubt get an amber square marked "90?" in place of the green check. Those that are pinned
down alone, but can't all be right where they overlap, get a red arrow. That includes two that meet
only through a third, so you can always win without changing a flake that has a check, and the guide
never asks you to. The guide errs toward doubt, since it reads each flake where it lies alone: one
that only an overlap could pin down keeps its gray question mark.

## Making a window

"Make a window" opens the studio, which is always lit. A draft has 2 to 9 flakes, lettered from the
lowest, and the browser keeps it. Each is a disc, a leaf, a drop, a square or a triangle, in one of
three sizes. Its outline turns in steps of 15°, which leaves its grain alone.

Move a flake by dragging it, with the arrow buttons or with the arrow keys, in steps of 5. Its
position is (x, y) from the middle of a stage of radius 100, with y downward. It stops at the edge,
and if a new shape, size or turn wouldn't fit, it moves to the nearest place where that does. Since
a stroke moves a flake here, its grain is set with the slider.

**Each flake needs room for a circle of radius 17 where it lies alone,** and the studio names those
that have none. A letter's radius is at most 12, so it hides less than half of that circle. The
circle's middle is looked for on a grid of 2.5, so room for a radius of 19 is always found.

"Hide it for a friend" asks for a title of 1 to 30 characters once trimmed, where an emoji or an
accented letter counts as one, and for 3 to 6 snapshots. The window joins the gallery, veiled, and
the studio goes back to its first draft. It's played as ours are, always with the test flake. Its
title shows once it's unveiled. Only then can it be started over, which asks first, veils the same
stack afresh and keeps its best stars.

"Copy the link" gives a link that carries the window, and nobody's progress. Opening it adds the
window and goes there. Two windows are the same if their titles, snapshot counts and flakes are.
Opening or hiding one that's already in the gallery goes to its game as it stands. A link that's
damaged, or is for a window that the studio couldn't hide, gets a message and changes nothing.

"Copy to the studio" opens the studio with a made window's flakes as your draft, which is then like
any other. It adds nothing to the gallery, and changes no window's game, stars or link. **It works
only while the window is unveiled,** since the studio would show the sheets and grains that the veil
hides. That goes for one that you hid yourself, and for one that's been started over. Until then the
button is disabled, and a line says why. Our six have no such button.

Unless your draft is the first draft or already that copy, you're asked before it's replaced, and
declining changes nothing. If another tab removes or veils the window while you're asked, your draft
stays. If another tab changes the draft meanwhile, you're asked again.

The gallery holds six made windows, numbered from 7 in the order that they came, and refuses
another until one is removed. Removing one asks first, and forgets its game and its stars.

## The rules, and what holds them

A *pane* is a part of the stage where just the same flakes lie: one flake alone, or an overlap. A
*setting* is the angles of both filters, and of the test flake if it's in.

Three gaps apply to several rules:

- **The proofs take one change to a game at a time.** For two at the same moment, see "Limits".
  That the browser's save gives back just what a change left is only tested.
- All that's drawn or written on the page is only tested, by reading back its text and pixels.
- The proofs don't rule out a move that stops with an error (a panic).

| Rule | Proved | Only tested |
|-|-|-|
| Thicknesses are whole sheets | A flake's type allows only 1 to 9 sheets. | A save with a fraction of a sheet is refused. |
| Snapshots are limited | A game never has more than its limit, and all of them can be used. Repeating a setting costs none, but any new setting costs one, even if it shows the same colors. The game shows the hidden stack only at the settings of its snapshots. A veiled window is never copied to the studio. | The page shows the right count and the right snapshot. Three good snapshots separate any two lone flakes that the window's tests can. |
| Both stacks use the same optics | A pane whose own flakes are right has the same color in both stacks, in every snapshot, however wrong the rest of your stack is. Each snapshot is compared with your stack in that snapshot's light. | The optics themselves, against Malus's law, the textbook formula for one flake, and Stokes's calculus for a pile. |
| A pane's color comes from its own flakes | In both stacks, the optics are given all of a pane's flakes, lowest first, and no others. | That both stages paint each pane so, in all six windows. Five thin overlaps are too narrow to read back. |
| The panes take in every overlap that shows | This is checked as each of our six windows is built: a second method has to find just the same overlaps. | The geometry of both methods, by hand and against each other on generated layouts and drafts. Both ignore an overlap of far less than a pixel. A made window gets no second check. |
| Angles that look identical are accepted equally | The veil lifts exactly when both stacks have the same color in every pane, at every setting that the window offers. An exact copy is never refused. A window with the test flake accepts nothing else, given fact 2 below. | Which angles turn out to look alike. |
| Each flake has an uncovered part | This is checked as each of our six is laid out. The check passes just those layouts where each flake's marked spot measures well inside it, and well clear of the others. | Measuring those distances. |
| Letters leave the colors in view | Nothing. | On both stages of our six windows, and of two crowded made ones, on six screens from 360 px wide up, at least half of the part where each flake lies alone is clear of all letters. In our six, each letter lies on its own flake, though on three small ones it straddles the edge, and a press on it chooses that flake. |
| A miss costs one star | A wrong stack that looks like your latest miss in every pane, at every setting that the window offers, is kept from trying, and a try of it would change nothing. Any other wrong stack may try, counts as a miss, and costs just one star, down to the last. A stack that would lift the veil is never kept from trying. Nothing else in a game costs a star. A win earns the stars that were at stake, and no later move in that game changes its stack or its stars. | The stars and the count of tries on the page, in one tab and in two. That the button is disabled when a stack is kept from trying, and the line that says why. |
| The hint after a miss is true | Every miss gets a hint. It names only panes where some setting would tell the refused stack from the hidden one, and never one whose flakes were all right. No wrong pane has fewer flakes than one that it names. | That it names every flake that's wrong where it lies alone, or else one overlap. Its words. |
| A window's best stars were won | They start at none, and change only by rising to the stars of that window's game while it stands unveiled. Every win counts toward them. A made window's go with it when it's removed. | The stars in the gallery. |
| Each move does what it says | A snapshot, a change to a flake or a try has just its own effect on that window's game, and starting over deals a fresh one. In a made window, starting over does nothing until it's unveiled, and then veils the same stack afresh. No move touches another window's game or stars. | That each control makes its move, and that the browser keeps the result. |
| Tabs keep each other's work | However out of date a tab is, a change writes nothing for a window or a draft that it left as it was. A window in the gallery has the game that was last saved for it, with at least those stars, and the draft is the one last saved, whatever else is in the save. Taking back a window that came too late touches nothing but the record of its arrival. | That a change is saved in full, and that each part gets a key of its own in the browser. Which made windows are in the gallery, their order, and who gets the last place. These are tried with tabs that lag by drawn amounts, and with real tabs. |
| Scrolling changes nothing | Nothing. | That five kinds of swipe, from every slider on a phone, change nothing that's shown or saved, and that stopping a glide doesn't. Touch is emulated, and hasn't been tried on a real phone. |
| The page can be read in high contrast | Nothing. | On each screen, with forced colors emulated in a dark theme and a light one: the stars, each text's contrast, the mark on whatever is chosen, and the swatches' colors. |
| Pictures come back, and none is saved blank | Nothing. | Every canvas on each screen, after Chromium's GPU process is crashed, and saves during and after that. One pixel of a picture is checked on every save. |
| A saved picture is of the window at the press | Nothing. | Its name and its colors, after eight things that you or another tab might do while the file is being made. |
| If your save can't be read, you're told | Nothing. | That you either keep your stars or get the message, for five kinds of damage to a whole save and five to one game, whenever the page meets them. That it's marked as an alert, which hasn't been tried with a screen reader. |
| A flake's mark is true | A right flake is never marked as differing. One with a check, an amber "90?" or a red arrow is the hidden flake, or in windows 1 and 2 may be the one 90° away. The guide never asks for a change to a flake with a check. | That the checks agree with each other, so that a winning stack keeps them all. That a flake does get each mark when it should, and that each has a sign of its own. The guide's words. |
| "Lift the veil!" is never wrong | If the guide says it, or the button is to be lit, a try lifts the veil and costs no star, in every window and after any snapshots. The proof rests on fact 1 below. | That the guide does say it once the flakes are pinned down and their overlaps are settled. That the snapshot it asks for settles them. The guide's words and its other advice, and the button's light. |
| The guide's quarter turns are worth trying | If it says to turn one of an overlap's flakes 90°, each of them is the hidden flake or the one 90° away. | That it speaks of the test flake only where that changed a color. |
| The guide heeds the hint | It suggests no try while a pane that the latest hint named looks as it did when it was refused, and so none that the button would bar. If it says that another test would tell your stack from the hidden one, that's true. | The guide's words. |
| The guide gives nothing away | Two games of a window that have the same snapshots, the same stack of yours and the same last miss and hint, if any, get the same marks, advice and button, down to whether you may try, whatever they hide. | That the page draws them so. |
| A draft stays within its limits | It has 2 to 9 flakes, and each passes the check that it's on the stage. Adding one leaves the others as they were, and removing one closes them up. Setting an outline changes no sheets or grain. | The shapes, and measuring whether one is on the stage. Each control, and that a reload keeps the draft. |
| In a made window, each flake has a part that lies alone | This is checked whenever one is hidden, opened or read from a save, and none can be played without passing. Each flake has a spot that measures 17 inside it, and 17 from every other. A window is refused for this just when the studio's check names a flake. | Measuring those distances. That the search finds a spot wherever there's room for 19. The studio's words, and its button. |
| A made window can be won without guessing | It starts with at least three snapshots, and offers the three settings of fact 2 below. Once you've taken those, a stack that matches every snapshot is the hidden one, and the guide says to lift the veil. Other settings may leave you guessing. | Fact 2 below. |
| A link opens exactly the window that was hidden | Hiding gives the draft's outlines and flakes, with the trimmed title and the count of snapshots. A link's code reads back as just that, and a new game of it has just those, with no progress. Opening one that's in the gallery changes no game, star or draft. | Putting the code in an address and taking it out. That a code is refused if it's cut short, or has a character changed. That it shows no plain text. |
| The gallery holds six made windows | A new one is taken just when there's room and it passes the studio's checks, and it comes last. A refusal changes nothing, not even the draft. | The messages and the numbers. That a window which loses the last place to another tab's is refused too. That the rest keep their order when one is removed. |
| One window never changes another | Hiding, opening, playing or removing a made window leaves every other window's game and stars as they were. | That the page names the right window, even in a tab that missed a removal. |
| A copy has the window's flakes, and changes no window | Any unveiled made window can be copied, however full the gallery is. The draft then has just its outlines, sheets and grains, in order. Copying changes nothing in the save but the draft. | The button, that it opens the studio, and that a reload keeps the copy. That changing the copy leaves the window's picture, stars and link alone. |
| A copy replaces your work only if you agree | Unless your draft is the first draft or already that copy, it's replaced only after a yes (Stet calls this kind of proof experimental). If the window is gone or veiled, nothing changes. | That the yes was to this question, and about this very draft: you're asked again if another tab changes it, and a tab that missed another's work still asks. That declining changes nothing. |

Some proofs take two facts as given. Each is tested on all 108 possible flakes.

1. Filters alone can't tell a lone flake from the one whose grain is 90° away.
2. Three snapshots tell any two lone flakes apart: filters at 0° and 90° with the test flake at 45°,
   at 30° and 120° with it at 75°, and at 60° and 150° with it at 105°.

Without the test flake, a grain looks just like the one 90° away, so windows 1 and 2 accept either.
Flakes that overlap must be turned together, though, since their overlap shows the difference.

The rules about stars hold for play, and not for a save that's been edited. A save is checked as
it's read, and is refused if it has too many snapshots, an unveiled stack that doesn't match, or a
made window that couldn't be hidden.

## Limits

Saves and tabs:

- If two tabs change the very same game, or the draft, at the same moment, one change may win, and
  the other is lost with no message. That moment can last while a new tab loads.
- A window that just missed the gallery's last place isn't always taken back, as when its tab is
  closed at once. It then waits out of sight until another is removed.
- A tab that still runs an older version erases nothing that this one has saved, and sees none of
  it. This version takes in that tab's stars and new windows, which come ahead of its own, and its
  moves in any game or draft that this version hasn't changed. Its other moves are lost. A tab from
  before the studio says that it can't save if the save has made windows from a version in between.
- One bad value loses the game or the draft that it's in. In an older version's save, it loses all
  that hasn't been changed since.
- A save can be read and edited. It holds the hidden stacks, and its misses and best stars are taken
  on trust, so someone who edits it can award themselves stars. Only a server could prevent that.

Playing:

- Only the latest miss is remembered, with its hint. Going back to an earlier one counts as another
  try, and the guide may suggest it. By then one star is left, so it costs none.
- A new setting costs a snapshot even if it shows the very same picture, as 0°/90° and 90°/0° do.
- Five overlaps in windows 3, 4 and 6 are slivers. No win depends on them, but they count when a
  stack is compared with a snapshot.
- The guide goes by the latest hint, as well as by your snapshots.
- After a miss, the keyboard loses its place, and Tab goes to the top of the page.

Made windows:

- Once a made window has been removed, its link starts it afresh, with all of its snapshots and
  stars. So does opening the link in another browser.
- To mend a window that you've just hidden, even its title, you have to win it first, since the page
  doesn't tell its maker from the friend who plays next. Starting it over leaves any copy in the
  studio, where the next player can see its sheets and grains.
- A link can be decoded. It keeps the title, sheets and grains from a glance, and no more.
- A link that meets a full gallery is forgotten, so you have to open it again once there's room.
- "Hide it" takes the draft as it is at the press, even if another tab has just changed or hidden it.
- A title can be invisible, such as a lone zero-width space.
- Turning an outline near the edge can move it for good, and the studio has no undo.

On a phone:

- A stroke on a stage never scrolls the page. One that starts on a flake of yours sets its grain, or
  in the studio moves it.
- On its side, a phone can't show a stage and the color chart together.
- With enlarged text, a letter can hide most of a small flake, captions and switches can run
  together, and the page can be wider than the screen.

## The optics

Colors come from Jones calculus over 31 wavelengths, with a fit to the CIE 1931 observer. The mica
is ideal: each sheet delays light by 145 nm, and absorbs and reflects none. The test flake is one
sheet. Grains and filters move in steps of 15°. In an unveiled window, the picture's flakes and the
petals round it follow the filters, and the scenery is ordinary colored glass.

## The code

- site/src/rules has the optics, the geometry and the game, with no vars or views. Start at
  game.stet. The longer proofs are in its proofs folder. survey.stet is a slow check of
  layout.stet, which the page never runs. Keep the two apart.
- A game is of a Puzzle, which is one of our pictures or a made window. The studio's rules start at
  draft.stet, and shelf.stet has the made windows. Each is known by its Design, which is what a link
  carries, so a change to that or to cut.stet's shapes changes links that have been sent.
- site/src/visit.stet has the visitor's games and draft, and bench.stet the state of the
  instruments. rules/save.stet cuts the album into parts, and keeper.stet stores each under a key
  that starts with "album/". They lie over the whole album that older versions saved as "album".
- site/src/paint draws on the canvases, and site/src/views has the markup and most page tests.
- test/ has scripts for what a page test can't do: tabs that race, a page that glides, high
  contrast, a restart of the graphics, and a file that's slow to come.

A saved game is checked against the rules as it's read, so a change to the optics or to a picture
needs `stet accept`. A test reads a save from an earlier version, in site/src/rules/samples.

The page uses Stet's look, icons, dialogs and toasts. It leaves out extra/gestures, which zooms but
doesn't turn a ring or carry a flake; extra/data_table, since the swatches are a row of buttons with
nothing to sort; and widgets/tabs, since the gallery is navigation between whole screens. The
messages about a lost save or a refused link aren't toasts, since they have to stay without covering
anything.
