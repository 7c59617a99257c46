# Reviews

## 2027-01-08, at 6bd6b26

Two bugs were found, and both move the map during a drag. No wrong score, lost save or panic was seen.

### What was tried

All of it was on the built site in Chromium, by mouse, keyboard and imitation touch.

- 136 lines, most of them carried on, in 14 random towns of the largest size, with odd names and many
  ties. Refusals, totals, car counts, each driver's change and the number of switches all matched a
  separate model that tries every route. No cone that was down moved, and Escape brought back the old
  line and its result. None of those lines saved time, so bests and challenges were tried by hand.
- Carrying on in Great Snarl to gold, from a link, before the score and by keyboard. Letting go off the map.
- Links that are cut short, tampered with or deeply nested, or whose line strands someone. Saves that
  are cut short, full storage, two tabs at once, and a double click on "Copy to My town".
- Phones from 320 to 430 wide, upright and sideways ones, and desktop windows with a scrollbar.

### Bugs

**1. In Build on a phone, the map jumps when it's touched, and a junction lands in the wrong place.**

- Input: a phone of 390 by 800 with a touch screen, as Chromium's mobile mode imitates it, and nothing
  saved. Go to My town, press Build, and swipe up 200 pixels from the tabs, to see the whole map. Put
  a finger on junction 2, at (450, 110), and drag it 30 pixels down the screen.
- Right: the map keeps still, and the junction goes to (499, 110), as it does at 375 and 412 wide.
  "The map never moves under your finger during a drag" must always hold, and building must work by
  touch on a phone.
- Seen: the map drops 31 pixels as the finger lands, and the junction is saved at (448, 110). The
  jump is 44 pixels at 384 wide, 25 at 393 and 6 at 402.
- Also seen at those widths: Undo runs off the right of the screen, and the page scrolls sideways by
  15 pixels at 390. After scrolling that way, the map jumps sideways on a touch, and the same drag
  ends at (499, 135).
- In a test, `add_touch_screen()` before the visit shows the cut-off Undo, and
  `overflows_horizontally` is then true. The jump itself was seen through Chromium's own protocol.

**2. In some desktop windows, the map grows when it's pressed, and the line misses its street.**

- Input: a window of 1400 by 900 inside, with an ordinary scrollbar that takes up 15 pixels, and
  nothing saved. In Little Braess, drag the mouse between the places where (370, 235) and (455, 235)
  are before the press.
- Right: the map keeps still, by the same rule. The line closes The Zip and saves 112 minutes, as it
  does at 1400 by 850.
- Seen: on the press the scrollbar goes, and the map grows from 999 by 666 pixels to 1014 by 676
  until the release. The line ends at (448, 232), and the page says "That line crosses no street."
  The first drag of the ticket's case 1 likewise ends at (103, 254), and not at (105, 258).
- It happens at heights of 900 to 909 at that width, and 820 to 829 at 1280 wide. There's a like band
  at 1200, 1366, 1440 and 1536 wide. It wasn't seen at 1920 wide, or in the tests' browser, whose
  scrollbar takes no room.

### For the owner to decide

These follow README.md, but could hurt a player.

- **A friend's line that you lengthen shows "Gold!", and keeps nothing.** Open a link to Twin Bridges'
  gold, from (540, 215) to (660, 215), and carry it on to (680, 215). The link leaves the address, as
  if the line were now yours, but there are still "0 of 6 golds" and nothing says why. Should it
  count, or should the page say that it doesn't?
- **One slip still spoils a line, once you let go.** Carry Little Braess's gold on to (700, 100), and
  Escape no longer takes those cones back. Clear and "My best line" recover it only if it was your best.
- **"Copy to My town" replaces your town without asking, and only that tab can undo it.** After a
  reload, Undo is disabled and the old town is gone for good. A friend's link usually opens in a tab
  that's soon closed.
- **A saved town or set of medals that can't be read is replaced with no warning.** The old text stays
  in the browser's storage, under `my_town.unread` or `cabinet.unread`, where no player would look.
- **Signs and names now cover more than cones in a built town.** A street from (100, 50) to (500, 50)
  puts its sign over the emblem of a home at (300, 100). While a line is down, the outline of a very wide
  name paints grass across the streets and buildings that it overlaps, so a street can look cut.

## 2027-01-08, again, at 0db6254

One small bug was found, in taps on a phone. No wrong score or panic was seen. The code hasn't changed
since the review above, so its two bugs are still open.

### What was tried

This review looked where the first didn't, on the released site in Chromium.

- A separate model tried every set of streets in all six towns, and skipped none. Its best saving is
  each town's gold. All six golds were then won by mouse, up to "Champion!", and by keyboard.
- About 2,800 random clicks, drags and runs of keys, building and playing in two tabs, by mouse and
  touch. Some drags had the other tab at work in the middle. My town's best was compared with the model
  884 times while it had one, and the score on show 128 times. They always agreed.
- Storage that's blocked or cleared, Back after another tab's edits, and a clipboard that refuses.
- A half-typed town name followed by Play, Undo, a tab or a drag. Odd numbers and names in the forms.
  Double clicks that land on Remove, which are ignored. Each sign and name in the six copies opens its
  own street.
- Escape during a touch drag, and a second finger or the mouse on a button during one.
- Sorting the match report, forced colors, larger text, and long street names on phones. Carrying on
  in Great Snarl and in challenges, in eleven sizes of window with no scrollbar, never moved the map.

### Bug

**On a phone, a tap that slips by 5 pixels wipes the line, or adds cones to it.**

- Input: a phone of 390 by 800 with a touch screen, and nothing saved. In Little Braess, draw from
  (370, 235) to (530, 235), and wait for the saving of 112. Tap the grass at (200, 500), and let the
  finger slip 5 pixels down the screen, which is about a millimeter, before it lifts.
- Right: nothing changes. The ticket says "A tap still does nothing", and README.md agrees. Chromium
  itself counts this touch as a tap, and sends a click for it, as it does for a slip of 12 pixels.
- Seen: the line and its result go. Two cones stand at (200, 500) and (208, 500), and the page says
  "That line crosses no street." A saved best is safe, but any other line has to be drawn again. That
  includes every line in a challenge. A friend's line goes too, and its link leaves the address.
- Inside the ring, such a tap lays cones. In Great Snarl, draw from (70, 215) to (105, 258), and tap
  (115, 293) in the same way. The line gains cones at (115, 278) and (123, 293), and is played again.
- The line is also wiped at 844 by 390 and at 667 by 375. A slip of 4 pixels at 390 by 800 does nothing.
- This was Chromium's imitation of touch, through its own protocol. Some real phones may hide so small
  a slip from the page, and none was tried.

### For the owner to decide

- **Undo can't be taken back, and can cost a best.** In My town, move junction 2 to (500, 110), and
  play a line that saves 112. Press Build and then Undo. The edited town and its best are gone, with
  no warning and no Redo. Should there be one?
- **One arrow key throws a challenge away.** With the focus on the Challenge tab, Left goes to My town.
  The tab and the link go at once, and Back has no step for them, so the player needs the friend's
  message again. That follows README.md, but a keyboard player may only have been looking along the tabs.
- **If the browser won't copy a link, there's no other way to get it.** The page says "This browser
  wouldn't copy the link", and shows it nowhere, so that player can't share a line or send a challenge.
