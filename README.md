# The Cone League

The Cone League is a puzzle on a web page. You draw one line of traffic cones across a town, and try
to get its selfish drivers home sooner. Closing a street really can speed everyone up, which is known
as Braess's paradox. There are six towns to win, and one that you build yourself.

## Start it, and play a first line

You need Stet, and Node 22.15 or later. Run this in the project's folder, and open the address that
it prints.

    stet run

The page opens in Little Braess, where 16 bakers take 560 minutes in all to get home.

1. Drag across The Zip, which is the shortcut down the middle of the map. With a keyboard, Tab to the
   map, press Enter, press Right three times, and press Enter again.
2. Watch the drivers switch routes, or press "Skip to the score".
3. The town now takes 448 minutes. The page says "It helped! The town saves 112 minutes a night.", and
   you've won gold.
4. Pick a driver's tile to see their old and new routes, or press "Next town".

To watch that closure without drawing it, add `?town=little_braess&line=440.240-460.240` to the address.

## What must always hold

- Closing the same streets in the same town gets the same score, whether the cones were laid in one go
  or carried on. A line that you finished earns the same whether you watch, skip or move on.
- No score is given or kept until nobody wants to change route.
- Carrying on a line never moves or takes away a cone that was already down.
- A tap never changes the line on the map.
- The map never moves or changes size during a drag, with or without a touch screen or a scrollbar.
- Outside the league, a best or a gold is what its line really saves in that town as it now stands.
- No edit, link or saved town crashes the page, or gets a town played that breaks a limit.
- Building and challenges never change the league's towns, medals or best lines.
- A challenge never replaces a town that you've worked on unless you agree.

## The other rules

A sentence that's marked *(proved)* holds for any town and any line, within the limits that are given under
"What is proved". Distances are in the map's own units, of which it has 900 by 600.

### Lines

- A line has 1 to 40 cones, each within 23 of the one before, even if it came from a link *(proved)*.
- It closes just the streets whose center line it crosses or touches, and a lone cone closes none
  *(proved)*. A line that closes none isn't scored.
- It's refused if it leaves anyone with no way home, and only then *(proved)*.
- A line can be carried on from within 40 of its last cone and from nowhere else, and the new cones
  reach the pointer unless they run out *(proved)*. A ring shows that reach, and starting outside it
  begins a new line.
- Any finished line can be carried on, even one that was refused or crosses no street. It's always the
  whole line that's described, played, kept and sent, so a full one is just played again.
- Escape, or an interrupted drag, takes back just the new cones. A line that was being carried on comes
  back with its result. Escape takes nothing back once you let go.

### Traffic

Streets run both ways. Traffic could settle in more than one way, so the order of turns is fixed. All
of these are *(proved)*.

- A lane takes a minute more for each route that uses it, and no other street is slowed.
- Street counts always match the drivers' routes, and each route leads from work to home.
- Every line starts from the town's usual evening, with no cones. To find that, the drivers set out on
  the routes that are quickest when empty, and take turns until they've settled.
- A turn changes one driver's route, and only to a strictly shorter trip. Any open route counts as
  shorter than one through the cones.
- Blocked drivers go first, and then the first on the list who can gain. Each takes their quickest open
  route.
- If two routes are equally quick, trace both back from home. Where they part, the driver takes the
  street that comes first in the town's list.
- Each switch is recorded with its driver, the route that they left, and their minutes before and after.
- The switching never goes on forever.

### Scores and medals

- The score holds each driver's own trips, before and after, and the saving counts them all *(proved)*.
- Any saving earns a medal, and nothing else does *(proved)*. Silver takes half of gold's saving, gold
  takes all of it, and less is bronze *(proved)*. In the league, gold is the best saving that's possible.
- The browser keeps your best line in each town. A line takes its place, and is called a new best, just
  when it saves more *(proved)*.
- "Next town" is only offered in the league. It leads to another town whose gold is still to be won,
  and there's one whenever such a gold is left *(proved)*.
- You move on from a line by starting another, carrying it on, pressing Clear or Build, or going to
  another town. If its drivers are still switching, they settle unseen. The score is entered for the
  town where the line was drawn, even if you cancel the next line, and you get a notice only if it's
  your new best.
- A half-drawn line and a refused one win nothing. Reloading or closing the page before the score may
  drop the line.
- Every street is named in "You closed", in each switch and in the match report. Only the "Closing…" of
  a drag, and lists of people, are cut short.

### The pointer and the keys

- A press only becomes a drag once it has moved 8, or 16 in Build, and the drag begins where the press
  did. A finger or a stylus that never gets more than 12 pixels from where it landed is a tap, at any
  size of map.
- A mouse's click leaves a finished line alone. Unlike a tap, it drops one that the keyboard has half drawn.
- The arrow keys move a cursor on the map. In play, Enter or Space starts a line and finishes it. Inside
  the ring, either one carries the line on, and lays cones as far as the cursor at once.
- In Build, Enter taps, and Space picks up a junction and puts it down. That cursor takes smaller
  steps, and keeps its place when the map loses the focus.

### Links to a line

- "Share this line" copies a link that replays it. If the browser won't copy a link, the page says so,
  but doesn't show the link.
- A link's line wins nothing, even if you lengthen it. For as long as it shows a medal, words under the
  medals say that it isn't kept, and that drawing the line yourself would count. The line becomes yours
  once you carry it across another street.
- The link stays in the address until you start a new line, finish carrying it on with new cones, press
  Clear or Hint, or go to another town. Then `town` and `line` leave, with no reload and no new step
  for Back, and the rest of the address stays.
- A link that can't be read leaves at once, with a warning. One whose line crosses no street, or is
  refused, doesn't ask you to match it.

### My town

My town is one town, which the browser keeps. It begins as a copy of Little Braess. Press Build, and
choose a tool above the map. Select opens a street or a junction, or drags a junction. Junction adds one
where you tap, and Street joins two. The panels beside the map do all of that through forms, and also
have the crews.

An edit that would break one of these limits is refused, says why, and changes nothing.

- There are up to 16 junctions. They're at least 100 apart, and at least 50 from the map's edge and
  from any street that doesn't end there. Removing one removes its streets.
- There are up to 24 streets, of 1 to 60 whole minutes. No two cross, join the same junctions or share
  a name.
- There are up to 3 crews, of different trades, with at least one driver each and at most 32 in all. A
  junction holds at most one workplace or home, and can't be removed while it does.
- A name has 1 to 20 Unicode code points, once the spaces round it are dropped. Names that differ in
  case are different.

These are the rest of its rules.

- A built town is played with straight streets, and with its streets and crews in the order that they
  were added *(proved)*. A copy keeps its original's order and name, and an empty map is "New town".
- A town is unfinished just when it has no crew, or someone has no way home *(proved)*. It's kept, but
  can't be played, and the page says what's missing.
- The signs show the usual evening, or each street's empty minutes if the town is unfinished.
- My town opens ready to play, but it opens in Build if it's unfinished or has just been copied in.
- It has no medals or hints. Its best is dropped by any edit that changes more than names, and by
  starting again, even from the same town *(proved)*.
- Undo takes back each edit since the page opened, including starting again, and brings back the best
  that the town had. Undoing a renaming keeps a better line that you've drawn since. Saving a form
  unchanged is no edit.
- There's no Redo, so an edit that you undo is gone, with any other best that you won on it.
- A save that can't be read gives way silently. For My town, that includes one that breaks a limit, and
  the copy of Little Braess takes its place.

### Challenges

- Outside the league, "Challenge a friend" takes the place of "Share this line", once the line on the
  map has scored a saving. Its link opens the town under a Challenge tab, with no cones.
- Gold is what the link's line saves there, Hint names that line's streets, and nothing won is kept.
- The link and the tab stay until you leave for another town in any way, even by an arrow key on the tab.
- If the link can't be read, its town breaks a limit or is unfinished, or its line saves nothing, Little
  Braess opens with a warning, and the link leaves the address.
- "Copy to My town" asks first, and names the town that you'd lose, unless My town is just as it first
  began, with no best. Declining, or Escape, leaves you in the challenge with your line. Agreeing makes
  an edit that you can undo.

### Two tabs

- If another tab edits My town, this one shows that, closes any form, and has nothing left to undo.
  Unless that was a renaming, a line that's in play in My town is dropped unscored.
- An edit that you make before the news arrives is dropped too, unless it's starting again.
- If another tab changes My town or its best while "Copy to My town" is asking, agreeing asks again.
- If another tab's edit drops your drag, that drag is over, so the map may then move under your finger.

### The screen

- The page can't be scrolled while the map is pressed, and its scrollbar is hidden meanwhile.
- The whole map fits any window that's wider than it's tall, down to 667 by 375, once you've scrolled
  past the heading. Where it has to shrink, it leaves at least 80 pixels beside it, where a swipe scrolls.
- From 320 wide up, every button fits, and the page doesn't scroll sideways.
- Street names are larger on a phone, which is a window that's upright and at most 600 wide, or sideways
  and at most 480 tall. They're at least 9 pixels at 390 by 800 and at 844 by 390, and no sign hides one.
  A built town's signs and names may overlap things, though.
- Signs and names are drawn over the cones and the ring, and names are outlined while there's a line on
  the map. The ring is too wide for a sign to hide it.

## What is proved

Besides the rules that are marked above, these parts of what must always hold are proved.

- The same closures get the same score, whether the turns are watched or skipped. Skipping keeps the
  line, the closed streets, the traffic before and the switches so far.
- There's no score while anyone is blocked, or has a quicker open route of any kind.
- Every cone that was down keeps its place and order when a line is carried on.
- My town's best and a challenge's gold are what their line saves there, if it can be played. There's
  neither in an unfinished town, or for a line that's played and saves no time. Going back to an earlier
  town brings it back unchanged, with a best at least as good as it had.
- Every built town keeps the limits. The check passes every town that keeps them, and measures distances
  and crossings exactly.
- Laying cones, closing streets, switching, working out each driver's trips, checking a town and making
  an edit never panic.

This is where the proofs stop.

- Just one thing is proved of the page itself. Whatever makes an edit, undoes one or enters a line in My
  town has looked for another tab's save at some point before. No proof covers which values the page
  gives to the rules, what it does with their answers, or whether it panics.
- A town panics if it has more than 32 drivers, a street to a missing junction, someone who lives where
  they work, or someone with no way home even without cones. A built town's limits rule out the first
  three, and the page doesn't play a town with the fourth. The six towns are only tested for these.
- The rule for ties needs every street to take at least a minute, which is only tested for the six towns.
- Adding up totals, awarding medals, keeping best lines, choosing the next town and reading a link
  aren't proved never to panic. Their rules hold whenever they don't.
- The proofs trust three helpers that are only tested. Those measure the gap between two cones, look up
  a league town's saved best, and tell whether two built towns differ only in names.

## What is only tested

Everything else is only tested, which means that it's tried on chosen and generated cases. That takes in
all that the page does, such as its totals, words and drawings, the pointer and the keys, saving and
links, and which town each score is entered for. It also takes in these things, which lie close to a
proof.

- A line that strands someone can't become a best or a gold by way of a save or a link.
- Every good edit, link and save gets in, and reads back as it was. Each edit makes the change that was
  asked for, a refusal gives the right reason, renaming a street keeps the best, and Undo picks the right
  town.
- Each switch is recorded rightly when you skip, as it's proved to be when you watch.
- The cones head straight for the pointer, evenly spaced.
- Each of the league's streets is drawn between its own junctions, and meets no other away from its ends.
- Each league town's gold can be won, and no line beats it. gold.tests searches every set of streets,
  and skips only those that strand someone or that a lower bound rules out. The bound is argued in a
  comment, and tested on every set in three towns.

Each turn is also compared with a model that tries every route, in small generated towns.

The tests have limits too. Stet's pages are experimental, and this one has only been tried in Chromium.
Sizes are measured in that browser's font, touch is only its imitation, and no stylus has been tried.

## The code

    stet run --watch                  # serves the page, and rebuilds it after each edit
    stet prove --thorough
    stet test --thorough --scripts    # needs Chromium, on the PATH
    stet release                      # writes the site to site/dist

The code is in site/src, and each file begins by saying what it's for. The rules have no vars or views,
so that their claims can be proved.

| The rules of | Are in |
|-|-|
| Lines | cone_line, stroke and geometry, whose lemmas are in proofs/ |
| Traffic | streets, satnav, traffic, potential and attempt |
| Scores and medals | score, gold and trophies |
| Towns | town, and towns, which has the league's maps, stories and golds |
| Built towns | limits, blueprint, edits, my_town, challenge and town_file |

The page's state is in layers. A file may call on its own row or those below, but never on one above.

| Layer | Files |
|-|-|
| Input | pointer tells a tap from a drag, and controls chooses between laying cones and working the tools. cursor is the keyboard's, and mode says how playing and building differ. |
| Building and links | tools turns gestures into edits, and editing makes them. sharing opens and copies links. |
| The game | game is in charge of moving on, and enters each score. two_tabs catches up with another tab. |
| What's on the page | venue has the town, and play has the line and whose it is. There are also hints, following and open_form. |
| What's kept | season has the league's bests, workshop has My town and its Undo, and address takes links away. |

app.stet puts the views together, inside frame.stet, which holds the page still during a drag. The moving
cars only illustrate the traffic, and decide nothing.

Tests are in the .tests files, and the page tests share the steps in player.tests. Keep each spec function
and slow model apart from the code that it checks, however alike they look. The scripts in test/ drive the
built site in Chromium, for what a page test's browser leaves out. That's a scrollbar that takes up room,
a phone's way of fitting a page to its screen, and a clipboard that refuses.

The page uses Stet's look, icons, tabs, dialog, menu, tooltips, toasts, undo and data table. It leaves
out these parts that might seem to fit.

- extra/zoomable pans on a drag, which here has to draw. On a phone the map turns on its side instead.
- widgets/shortcuts is for commands that work all over a page. Apart from Escape, the keys here only
  steer the map's cursor while the map has the focus.
- extra/data_table isn't used for the builder's streets and crews. Those are buttons that open a form,
  and their order decides ties, so it mustn't be sorted.
