# Colors in Clear Mica

This is a puzzle for a science museum's visitors. Clear mica shows vivid colors between polarizing
filters, and from a few snapshots of a hidden stack you work out each flake's thickness and grain.
Build a stack that matches, and it's unveiled as a stained-glass window. There are six windows, and
you can also make your own and hide it for a friend.

## Running it

It's a web page with no server. It's written in Stet, whose pages are experimental, and has been
tried only in Chromium.

    stet run --watch       # serves the page, and prints its address
    stet test              # the page tests need Chromium
    stet test --scripts    # also drives the built page in real time, which needs Python 3
    stet prove

## An example

Open the page with this after its address. It's the link to a window that someone has made.

    #gi5C2XCiAizhl_AYHgcYeAWD7SRsLbmVA0lUd28gbW9vbnOiBTFDH4fmnout-LIAwGwJwNniOBgAAMBsCcDZ4hgZAAgkc3AZ

1. The link opens window 7, which hides two discs. Switch on "Test flake in".
2. Press "Take a snapshot" with "Bottom filter" at 0°, at 30° and at 60°.
3. Choose flake A, and give it 7 sheets and a grain of 30°. It now matches all three snapshots.
4. Choose flake B, and give it 5 sheets and a grain of 120°. The guide says "Lift the veil!".
5. Press "Lift the veil". The window is unveiled as "Two moons", with three stars.

To find such answers yourself, read each flake where it lies alone. Its color gives its sheets, and
it's black when its grain lines up with a crossed filter. From window 3, the test flake shifts a
color up or down the chart, which tells a grain from the one 90° away. You can turn the filters by
their rings too, and set a grain by stroking the flake in that direction.

## What is proved, and what is only tested

The rules are below, by subject. Any that isn't marked as proved or checked is only tested. A *pane*
is a part of the stage where just the same flakes lie, which is one flake alone or an overlap. A
*setting* is the angles of both filters, and of the test flake if it's in.

The proofs have four gaps.

- They don't cover the page's words, pictures and controls, which are tested by reading them back.
- They take one change to a game at a time, and don't cover a save that's been edited.
- They don't rule out a move that stops with an error (a panic).
- Some take two facts as given. Each is tested on all 108 possible flakes.

The first is that filters alone can't tell a lone flake from the one whose grain is 90° away. The
second is that *the three settings* tell any two lone flakes apart. Those are filters at 0° and 90°
with the test flake at 45°, at 30° and 120° with it at 75°, and at 60° and 150° with it at 105°.

### The optics

Colors come from Jones calculus over 31 wavelengths, with a fit to the CIE 1931 observer. The mica
is ideal: each sheet delays light by 145 nm, and absorbs and reflects none. The test flake is one
sheet. Grains and filters move in steps of 15°. In an unveiled window, the picture's flakes and the
petals round it follow the filters, and the scenery is ordinary colored glass.

**Proved.** A flake has a whole number of sheets, from 1 to 9. In both stacks, a pane's color comes
from all of its own flakes, lowest first, and from no others. So a pane whose flakes are right has
the same color in both, in every snapshot, however wrong the rest of your stack is.

**Checked as our six windows are built.** Each flake has a marked spot that measures well inside it
and well clear of the others, and it's proved that the check passes just such layouts. A second
method also has to find just the same overlaps as the panes do. A made window gets no second method.

**Only tested.** The optics agree with Malus's law, the textbook formula for one flake, and Stokes's
calculus for a pile. The geometry is tested by hand, and by comparing the two methods on generated
layouts and drafts. Both ignore an overlap of far less than a pixel. Both stages paint each pane in
its color in all six windows, apart from five slivers in windows 3, 4 and 6 that are too narrow to
read back. No win depends on those, but they count when a stack is compared with a snapshot.

### Snapshots, the veil and the stars

**Proved.**

- A game never has more snapshots than its limit, and all of them can be used. Repeating a setting
  costs none, but any new setting costs one, even if it shows the same colors, as 0°/90° and 90°/0°
  do. The hidden stack shows only at your snapshots' settings, and yours is compared in that light.
- The veil lifts exactly when both stacks have the same color in every pane, at every setting that
  the window offers. An exact copy is never refused, and with the test flake nothing else will do.
- A wrong stack that looks like your latest miss in that way is kept from trying, and a try of it
  would change nothing. A stack that would lift the veil is never kept from trying.
- Any other wrong stack may try. It counts as a miss, and costs one of three stars, down to the
  last. Nothing else in a game costs a star.
- Every miss gets a hint. That names only panes where some setting would tell your stack from the
  hidden one, and never one whose flakes were all right. No wrong pane has fewer flakes than those.
- A win earns the stars at stake, and no later move in that game changes its stack or its stars.
- A window's best stars start at none, and change only by rising to the stars of its game while that
  stands unveiled. Every win counts toward them.
- A snapshot, a change to a flake or a try has just its own effect, and no move touches another
  window's game or stars. Starting one of our six over deals a fresh game. A made window can be
  started over only once it's unveiled, which veils the same stack afresh.

**Only tested.** Without the test flake, windows 1 and 2 accept a grain that's 90° out, though
flakes that overlap must be turned together. In every window, three good snapshots separate any two
lone flakes that its tests can. A hint names every flake that's wrong where it lies alone, or else
one overlap. When a stack is kept from trying, the button is disabled, and a line says why unless
it's an exact repeat. Starting over asks first.

### The guide and the marks

A guide suggests each next step, and each of your flakes has a mark. A green check means that it's
pinned down. In windows 1 and 2, an amber "90?" means that it may still be 90° out in an overlap.
Flakes that are pinned down alone, but can't all be right where they overlap, get a red arrow, even
if they meet only through a third. The guide errs toward doubt, since it reads each flake where it
lies alone. So one that only an overlap could pin down keeps its gray question mark.

**Proved.**

- If the guide says "Lift the veil!", or the button is to be lit, every hidden stack that fits your
  snapshots would accept yours. So a try lifts the veil, and costs no star.
- A right flake is never marked as differing. One with a check, a "90?" or a red arrow is the hidden
  flake, or in windows 1 and 2 may be the one 90° away. The guide never asks for a change to a flake
  with a check.
- If the guide says to turn one of an overlap's flakes 90°, each of them is the hidden flake or the
  one 90° away. If it says that another test would tell your stack from the hidden one, that's true.
- It suggests no try while a pane that the latest hint named looks as it did when it was refused,
  and so none that the button would bar.
- It gives nothing away. The marks, the advice and the button, down to whether you may try, go only
  by your snapshots, your own stack, and the latest miss and its hint.

**Only tested.** Each flake gets the mark that it should, and each mark has a sign of its own. You
can always win without changing a flake that has a check. The guide does say "Lift the veil!" once
the flakes are pinned down and their overlaps are settled. If an overlap is in doubt, it names the
flakes, and asks for a snapshot with crossed filters that light them together, which settles it. If
none is left, it says that a try is a guess. It speaks of the test flake only where that changed a
color. Its other advice is only tested too.

### The studio

"Make a window" opens the studio, which is always lit. A draft's flakes are lettered from the
lowest. Each is a disc, a leaf, a drop, a square or a triangle, in one of three sizes, and its
outline turns in steps of 15°. You move one by dragging it, or with the arrow buttons or keys, in
steps of 5, so its grain is set only with the slider. Its position is (x, y) from the middle of a
stage of radius 100, with y downward.

"Hide it for a friend" asks for a title of 1 to 30 characters once trimmed, where an emoji or an
accented letter counts as one, and for 3 to 6 snapshots. The window joins the gallery and is played
as ours are, always with the test flake, and its title shows once it's unveiled.

**Proved.**

- A draft has 2 to 9 flakes, and each passes the check that it's on the stage. Adding one leaves the
  others as they were, and removing one closes them up. Setting an outline changes no sheets or
  grain.
- Hiding gives a window with the draft's outlines and flakes, the trimmed title and the count of
  snapshots. The studio then goes back to its first draft.
- A made window can be won without guessing. Once you've taken the three settings, a stack that
  matches every snapshot is the hidden one, and the guide says to lift the veil. Other settings may
  leave you guessing.

**Checked whenever a window is hidden, opened or read from a save.** Each flake needs room for a
circle of radius 17 where it lies alone, so a letter, whose radius is at most 12, hides less than
half of that. It's proved that no made window can be played without passing, and that one is refused
for this just when the studio's check names a flake.

**Only tested.** The shapes are only tested, and so is measuring them. The circle's middle is looked
for on a grid of 2.5, so room for a radius of 19 is always found. A flake stops at the stage's edge,
and if a new shape, size or turn wouldn't fit, it moves to the nearest place where that does.

### Links, copies and the gallery

"Copy the link" gives a link that carries a made window, and opening it adds the window and goes
there. Two windows are the same if their titles, snapshot counts and flakes are, and opening or
hiding one that's already in the gallery just goes to it.

"Copy to the studio" opens the studio with a made window's flakes as your draft, which is then like
any other. Our six have no such button.

**Proved.**

- The gallery holds six made windows. A new one is taken just when there's room and it passes the
  studio's checks. It comes last, veiled, with nobody's progress. A refusal changes nothing.
- A link's code reads back as exactly the window that was hidden. One that comes again keeps its
  game and stars as they stand, and no link changes the draft.
- Hiding, opening or removing a made window leaves every other window's game and stars as they were.
  Removing one forgets its own.
- A made window can be copied just while it's unveiled, whoever hid it and however full the gallery
  is, since the studio would show what the veil hides. The draft then has just its outlines, sheets
  and grains, in order, and nothing else in the save changes. If it's gone or veiled, nothing
  changes.
- Unless your draft is the first draft or already that copy, a copy replaces it only after a yes.
  Stet calls this kind of proof experimental.

**Only tested.**

- Made windows are numbered from 7 in the order that they came. Removing one asks first, and the
  rest keep their order. Each control acts on the right window, even in a tab that missed a removal.
- A code goes into an address and comes out whole, and shows no plain text. A link that's cut short,
  has a character changed, or is for a window that the studio couldn't hide, gets a message and
  changes nothing. So does a new window that meets a full gallery.
- While a window is veiled, "Copy to the studio" is disabled, and a line says why. Changing a copy
  leaves the window's picture, stars and link alone.
- The yes is to this question, and about this very draft. You're asked again if another tab changes
  it, and a tab that missed another's work still asks. Declining changes nothing.

### Saves and tabs

The browser keeps your games and your draft, and several tabs can work on them at once.

**Proved.** However out of date a tab is, a change writes nothing for a window or a draft that it
left as it was. A window in the gallery has the game that was last saved for it, with at least those
stars, and the draft is the one last saved, whatever else is in the save. Taking back a late window
touches nothing but the record of its arrival.

**Checked as a save is read.** It's refused if it has a fraction of a sheet, too many snapshots, an
unveiled stack that doesn't match, or a made window that couldn't be hidden.

**Only tested.** Races are tried with tabs that lag by drawn amounts, and with real tabs.

- A change is saved in full, and the browser gives it back. Each game and the draft has a key of its
  own, so all that tabs do to different ones is kept, whatever the timing.
- Each tab stays where it is, and a reload goes to where any tab went last. If your window is
  removed, you go to the last of our six that was opened.
- If two tabs add a window at once and there's room for one, the first gets it, and the other window
  is *late*. Its tab says that the gallery is full, and if it was hiding its draft, gets that back.
- If the browser won't save, the page says so, and tries again at each change.
- If a save or a part of it can't be read, that much is lost, and an alert says so until you dismiss
  it. A reload brings the alert back only until a move or a change of window has been saved. The bad
  text is then kept in the browser, under its key and ".unread". A tab that had already read your
  games goes on with them, and shows no alert. This is tried with five kinds of damage to a whole
  save and five to one game, but not with a screen reader.

### Screens and pictures

Nothing here is proved.

- Letters leave in view at least half of the part where each flake lies alone. That's tested on both
  stages of our six windows and of two crowded made ones, on six screens from 360 px wide up. In our
  six, each letter lies on its own flake, though on three small ones it straddles the edge, and a
  press on it chooses that flake.
- A finger sets a slider by a tap, or by a drag along it. A swipe that scrolls the page sets
  nothing, and nor does a touch that stops it gliding. Five kinds of swipe are tried from every
  slider, with emulated touch and never on a real phone.
- In high contrast, each text can be read, a star that you haven't got is hollow, whatever is chosen
  is highlighted, and the mica keeps its colors. Each screen is tried with forced colors, emulated
  in a dark theme and a light one.
- If the browser's graphics restart, every picture comes back by itself. That's tested on each
  screen by crashing Chromium's GPU process.
- "Save the picture" paints the window afresh, as it is at the press and under its name then,
  whatever you or another tab do meanwhile. One pixel is checked on every save, and if the browser
  couldn't paint it, the page saves nothing and says so.

## Limits

### Saving

- If two tabs change the very same game, or the draft, at the same moment, one change may win, and
  the other is lost with no message. That moment can last while a new tab loads.
- A late window isn't always taken back, as when its tab is closed at once. It then waits out of
  sight until another is removed.
- A tab that still runs an older version erases nothing that this one has saved, and sees none of
  it. This version takes in that tab's stars and new windows, which come ahead of its own, and its
  moves in any game or draft that this version hasn't changed. Its other moves are lost. A version
  with no studio says that it can't save if the older save has made windows.
- One bad value loses the game or the draft that it's in. In an older version's save, it loses all
  that hasn't been changed since.
- A save can be read and edited. It holds the hidden stacks, and its misses and best stars are taken
  on trust, so someone who edits it can award themselves stars. Only a server could prevent that.

### Playing

- Only the latest miss is remembered, with its hint. Going back to an earlier one counts as another
  try, and the guide may suggest it. By then one star is left, so it costs none.
- After a miss, the keyboard loses its place, and Tab goes to the top of the page.

### Made windows

- Once a made window has been removed, its link starts it afresh, with all of its snapshots and
  stars. So does opening the link in another browser.
- To mend a window that you've just hidden, even its title, you have to win it first, since the page
  doesn't tell its maker from the friend who plays next. Starting it over leaves any copy in the
  studio, where the next player can see its sheets and grains.
- A link can be decoded. It keeps the title, sheets and grains from a glance, and no more.
- A link that meets a full gallery is forgotten, so you have to open it again once there's room.
- "Hide it" takes the draft as it is at the press, even if another tab has just changed or hidden
  it.
- A title can be invisible, such as a lone zero-width space.
- Turning an outline near the edge can move it for good, and the studio has no undo.

### On a phone

- A stroke on a stage never scrolls the page. One that starts on a flake of yours sets its grain, or
  in the studio moves it.
- On its side, a phone can't show a stage and the color chart together.
- With enlarged text, a letter can hide most of a small flake, captions and switches can run
  together, and the page can be wider than the screen.

## The code

site/src/rules has the optics, the geometry and the game, with no vars or views. The longer proofs
are in its proofs folder.

- Start at game.stet. A Game is of a Puzzle, which is one of our pictures or a made window.
  progress.stet says what each move does to a game and its stars.
- album.stet holds every window's Progress, the draft and the Bookmark, which says where the visitor
  is. The made windows are in shelf.stet, and the studio's rules start at draft.stet.
- A made window is known by its Design, which is what a link carries. So a change to that, or to
  cut.stet's shapes, changes links that have been sent.
- save.stet cuts the album into parts, which are stored under keys that start with "album/". They
  lie over older_save.stet's form, in which older versions stored the whole album as "album". The
  samples folder has a save in each form. A saved game is checked against the rules as it's read, so
  a change to the optics or to a picture needs `stet accept`.
- survey.stet is a slow check of layout.stet, which the page never runs. Keep the two apart.

The page's state is in site/src. keeper.stet reads and writes the browser's storage. visit.stet says
where this tab is and what's on the stage, and bench.stet how the instruments stand. arrivals.stet
hides drafts, follows links and takes back a late window. site/src/paint draws on the canvases, and
site/src/views has the markup.

Tests lie beside the code that they test, and what they share is in site/src/helpers. The scripts in
test/ do what a page test can't, and test/chromium.py lists those things.

The page uses Stet's look, icons, dialogs and toasts. It leaves out extra/gestures, which zooms but
doesn't turn a ring or carry a flake; extra/data_table, since the swatches are a row of buttons with
nothing to sort; and widgets/tabs, since the gallery is navigation between whole screens. The
messages about a lost save or a refused link aren't toasts, since they have to stay without covering
anything.
