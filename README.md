# The Cone League

Draw one line of traffic cones across town, and get selfish drivers home sooner. It's a puzzle
about Braess's paradox, in six towns and one that you build yourself.

Drag on the map to lay up to 40 cones. Each street that the line crosses is closed, and the drivers
switch routes one at a time until none can do better alone. The scoreboard then shows what the town
saved, and who paid for it. Pick a driver's tile to see their old and new routes. With a keyboard,
Tab to the map, move with the arrows, and press Enter to start and finish. Escape cancels a line.
To carry a finished line on, start inside the ring round its last cone.

Any saving wins bronze, half of the best possible saving wins silver, and all of it wins gold. The
browser keeps your best line in each town, and "Share this line" copies a link that replays one.

In My town, press Build and choose a tool above the map. Select opens a street or a junction, or drags
a junction. Junction adds one where you tap, and Street joins two. The panels beside the map do all of
that through forms, and have the crews. With a keyboard, the arrows move a cursor on the map, Enter
taps, and Space picks up a junction and puts it down. Once a line saves time there, "Challenge a
friend" copies a link that carries the town.

    stet run --watch                  # serves the page, and needs Node 22.15 or later
    stet prove --thorough
    stet test --thorough --scripts    # needs Chromium, on the PATH
    stet release                      # writes the site to site/dist

It's written in Stet, whose pages are experimental. It has only been tried in Chromium.

## The rules that it keeps

These are proved, for any town and any line.

| Rule | In site/src |
|-|-|
| A line has 1 to 40 cones, each within 23 of the one before, on a map that's 900 wide. That goes for one from a link too. | cone_line.stet |
| A line can be carried on from within 40 of its last cone, and from nowhere else. Every cone that was down keeps its place and order, and the new ones reach the pointer unless they run out. | stroke.stet, cone_line.stet |
| The closed streets are just those whose center line shares a point with the line. A lone cone closes none. | attempt.stet, town.stet, geometry.stet |
| A line is refused if it leaves anyone with no way home, and only then. | attempt.stet, traffic.stet |
| Every line starts from the town's usual evening, with no cones. To find that, the town's drivers set out on the routes that are quickest when empty, and take turns until they've settled. | attempt.stet, town.stet, traffic.stet |
| A turn changes one driver's route, and only to a strictly shorter trip. Any open route counts as shorter than one through the cones. | traffic.stet |
| Blocked drivers go first, and then the first on the list who can gain. Each takes their quickest open route, and breaks a tie as "Where the brief is silent" says. | attempt.stet, traffic.stet, satnav.stet |
| Each switch is recorded with the driver who made it, the route that they left, and their minutes before and after. | attempt.stet, traffic.stet |
| Street counts always match the drivers' routes, and each route leads from work to home. | traffic.stet |
| A lane takes a minute more for each car, and no other street is slowed. | streets.stet, traffic.stet |
| The switching never goes on forever. | potential.stet, attempt.stet |
| There's no score until nobody is blocked and nobody has a quicker open route of any kind. The score then holds each driver's own trips, before and after, and the saving counts them all. | attempt.stet, traffic.stet, satnav.stet, score.stet |
| Closing the same streets always gets the same score, however the line was laid, and whether you watch or skip to it. Skipping keeps the line, the closed streets, the traffic before and the switches so far. | attempt.stet |
| Laying cones, closing streets, switching and working out each driver's trips never panic. | cone_line.stet, attempt.stet |
| Any saving earns a medal, and nothing else does. Silver takes half of gold's saving, and gold takes all of it. | score.stet |
| Entering a line never lowers a town's best. The best saving is kept with the line that it was entered with, and a tie keeps the earlier one. An entry is called a new best just when it beats the saved one. | trophies.stet |
| The next town is never the current one, or one whose gold is won. There's one whenever another gold is left. | towns.stet |
| No edit, link or save gives a built town that breaks a limit in "My town, and challenges". The check passes every town that keeps them, and measures distances and crossings exactly. Checking a town or making an edit never panics. | limits.stet, geometry.stet, blueprint.stet, edits.stet |
| A built town is played with its own streets and crews, in their order, and each street is straight. It's finished just when it has a crew, and every crew has a way home. | blueprint.stet |
| My town's best, and a challenge's gold, are what their line saves in that town, if the line can be played. An unfinished town has neither, and nor does a line that's played and saves no time. | blueprint.stet, my_town.stet, challenge.stet |
| A line becomes My town's best just when it saves more than the last. The best is dropped by starting again, and by any edit that changes more than names. Going back to an earlier town brings it back unchanged, with a best at least as good as it had. | my_town.stet |

This is where the proofs stop.

- No proof covers the page itself: which values it gives to the rules, what it does with their
  answers, or whether it panics.
- A line that strands someone is proved to be refused in play. That it can't be My town's best or a
  challenge's gold, when it comes from a save or a link, is only tested.
- Bad towns are proved to be kept out. That every good edit, link and save gets in is only tested, and
  so is which earlier town Undo goes back to.
- A town panics if it has more than 32 drivers, a street to a missing junction, someone who lives
  where they work, or someone with no way home even without cones. A built town's limits rule out the
  first three, and the page doesn't play a town with the fourth. That the six towns have none of these,
  and that no edit, link or saved town crashes the page, is only tested.
- The rule for ties needs every street to take at least a minute. That's tested for the six towns,
  and is one of a built town's limits.
- Adding up totals, awarding medals, keeping best lines, choosing the next town and reading a link
  aren't proved never to panic. Their rules hold whenever they don't.
- The proofs trust three helpers that are only tested. Those measure the gap between two cones, look up
  a league town's saved best, and tell whether two built towns differ only in names.
- The record of each switch is proved when you watch, and only tested when you skip.

These are only tested.

- That each town's gold can be won, and that no line beats it. gold.tests searches every set of
  streets, whether or not a line could close it, and skips only those that strand someone or that a
  lower bound rules out. The bound is argued in a comment, and tested on every set in three towns.
- That the cones head straight for the pointer, evenly spaced, and that a line reads back from its code.
- That the page carries on the line that's on the map, plays the whole of it, and brings the old one
  back on Escape. That the signs are drawn over the cones, and that the ring is wider than a sign.
- That each street is drawn between its own junctions, and meets no other away from its ends.
- That the map keeps still during a drag, with and without a touch screen or a scrollbar that takes up
  room, and that no medal, wheel or key moves it.
- That the map fits a wide window, that every button fits from 320 wide up, and that a phone's street
  names are large enough and clear of the signs, all in the test browser's font.
- That a finger's tap changes no line, and where a tap ends and a drag begins.
- That "Copy to My town" asks before it replaces any work, even another tab's.
- That a medal on show in the league is either kept, or said to have come from a link.
- That moving on skips to the old line's score and enters it for its own town, and that the link then
  leaves the address.
- That each edit makes the change that was asked for, that a refusal gives the right reason, and that
  renaming a street keeps the best.
- That a built town reads back from storage and from its link, and that a copy matches its original.
- That building works by mouse, touch and keyboard, in two tabs at once, and with storage full, and
  that neither it nor a challenge touches the league's medals. Touch is only Chromium's imitation.
- That the page plays the line and the town that it shows, and enters each score with its own line.
- All else that the page does with the rules: its totals, averages, words and drawings, the pointer
  and the keys, saving, and links.

Each turn is also compared with a model that tries every route, in small generated towns.

## Where the brief is silent

- Streets run both ways, and a lane takes a minute more for each route that uses it.
- A line closes a street by crossing or touching its center line. One that closes none isn't scored.
- Traffic can settle in more than one way, so the order is fixed. Blocked drivers go first, and then
  the first driver on the list who can gain. Every line starts again from the town's usual evening,
  so closing the same streets always gets the same score.
- If two routes are equally quick, trace both back from home. Where they part, the driver takes the
  one whose street comes first in the town's list, which for the league is in towns.stet.
- Replaying a link doesn't add to your medals. Drawing the same line yourself does, and so does
  carrying it on across another street.
- Street names are larger on a phone, which is a window that's upright and at most 600 wide, or
  sideways and at most 480 tall.

## What the owner has settled

These must always hold.

- A line that you finished drawing earns the same, in the same town, whether you watch, skip or move on.
- No score is kept until nobody wants to change route.
- The map never moves or changes size during a drag, with or without a touch screen or a scrollbar.
- A tap never changes the line on the map.

**A finished line counts, even if you move on before its score.** If you start another line, press
Clear or Build, or go to another town while the drivers are switching, they settle unseen. The score is entered
for the town where the line was drawn, even if you then cancel the new line. The page goes straight on,
and shows a notice only if the old line is your new best there. A half-drawn line, a refused one and
one from a link win nothing. Reloading or closing the page before the score may drop the line.

**The whole map fits any window that's wider than it's tall,** down to 667 by 375, once you've
scrolled past the heading. Where it has to shrink for that, it leaves at least 80 pixels beside it,
where a swipe scrolls. Street names are at least 9 pixels on the screen at 390 by 800 and at 844 by
390, and no sign hides one. From 320 wide up, every button fits, and the page doesn't scroll sideways.

**A finger that never gets more than 12 pixels from where it landed is a tap,** at any size of map.
A drag begins where the finger landed. Any pointer also has to move 8 on the map to start a line, or
16 in Build, and that's all that a mouse needs.

**A medal that a link's line shows isn't kept, and the page says so,** whether or not you've
lengthened the line. The words are under the medals for as long as that result is, and say that
drawing the line yourself would count.

**A link is forgotten once you move on.** It stays in the address while its line is on the map. When
you start a line, press Clear or Hint, or go to another town, `town` and `line` leave the address,
with no reload and no new step for Back. The rest of the address stays. A link that can't be read
leaves at once, with a warning. One whose line crosses no street, or is refused, doesn't ask you to
match it.

**A lone cone closes nothing,** even on a center line.

**Every street is named** in "You closed", in each switch and in the match report. Only the "Closing…"
of a drag, and lists of people, are cut short.

**These limits are meant.**

- There's no Redo, so an edit that you undo is gone, with any best that you won on it.
- Escape takes nothing back once you let go.
- Any way of leaving a challenge ends it, even an arrow key on its tab.
- A save that can't be read gives way silently.
- If the browser won't copy a link, the link isn't shown.
- A built town's signs and names may overlap things.
- If another tab's edit drops your drag, that drag is over, so the map may then move under your finger.

The owner didn't say, so these were decided here.

- A stylus taps as a finger does. A tap leaves even a line that the keyboard has half drawn, which a
  mouse's click drops.
- The page can't be scrolled while the map is pressed, and its scrollbar is hidden meanwhile.

## Carrying on a line

These must always hold.

- Carrying on never moves or takes away a cone that was already down.
- The same cones get the same score, whether they were laid in one go or carried on.

**The last cone of a finished line wears a ring,** in the league, My town or a challenge. A drag that
begins within 40 of that cone carries the line on from it, and so does Enter with the cursor there.
Any further away starts a new line, and a tap does nothing. The page says what the whole line would
close, and it's the whole line that's played, kept, shared or sent as a challenge.

**Escape, or an interrupted drag, takes back just the new cones.** The old line is then on the map
again, with its result.

**A sign's words can be read where cones pass it,** and the ring stays in sight there.

The owner didn't say, so these were decided here.

- A line from a link still wins nothing if you only lengthen it. It's yours, and can win a medal, once
  you carry it across another street. The link leaves the address when you finish with new cones, so
  it's still there after Escape.
- Carrying on while the drivers are switching counts as moving on, so the old line gets its score
  first. That's the result that Escape brings back.
- Any finished line can be carried on, even one that was refused or crosses no street. The 40 cones
  are for the whole line, so a full one is just played again.
- Enter lays cones as far as the cursor at once. Space does the same, as it does for a new line.
- The ring is drawn at the full reach of 40, so no sign can hide it. Signs and street names go over
  the cones and the ring, and names are outlined while there's a line on the map.

## My town, and challenges

These must always hold.

- Outside the league, a best or a gold is what its line really saves in that town as it now stands.
- No edit, link or saved town crashes the page, or gets a town played that breaks a limit.
- Building and challenges never change the league's towns, medals or best lines.
- A challenge never replaces a town that you've worked on unless you agree.

**My town** is one town, which the browser keeps. It begins as a copy of Little Braess, with straight
streets. Pressing Build counts as moving on from a line. Undo takes back each edit since the page
opened, including starting again. The signs show the usual evening, whenever there is one.

**An edit that would break a limit** is refused, says why, and changes nothing.

- Up to 16 junctions, at least 100 apart, and at least 50 from the map's edge and from any street that
  doesn't end there. Removing one removes its streets.
- Up to 24 streets, of 1 to 60 whole minutes. No two cross, join the same junctions or share a name.
- Up to 3 crews, of different trades, with at least one driver each and at most 32 in all. A junction
  holds at most one workplace or home, and can't be removed while it does.
- Names have 1 to 20 characters.

**A town is unfinished** if it has no crew, or someone has no way home. It's kept, but can't be played,
and the page says what's missing.

**The league's rules apply,** with crews and streets in the order that they were added. A copy keeps
its original's order. My town has no medals or hints, but keeps your best line. Any edit but a
renaming drops that best, and undoing the edit brings it back.

**"Challenge a friend"** takes the place of "Share this line" outside the league, once the line on the
map has scored a saving. Its link opens the town under a Challenge tab, with no cones. Gold is what the
link's line saves there, Hint names that line's streets, and nothing won is kept. The link and the tab
stay until you go to another town. If the link can't be read, its town breaks a limit or is unfinished,
or its line saves nothing, Little Braess opens with a warning, and the link leaves the address. "Next
town" is only offered in the league.

**"Copy to My town" asks first,** and names the town that you'd lose. Declining, or Escape, changes
nothing, and leaves you in the challenge with your line. Agreeing makes an edit that you can undo. It
doesn't ask if My town is just as it first began, with no best.

The owner didn't say, so these were decided here.

- My town opens ready to play. It opens in Build if it's unfinished, and after "Copy to My town". The
  signs of an unfinished town give each street's empty minutes.
- A copy keeps its original's name, and an empty map is "New town". Spaces round a typed name are
  dropped. Its length is in Unicode code points, and names that differ in case are different.
- Saving a form unchanged is no edit. Starting again always drops the best, even from the same town.
  Undoing a renaming keeps a better line that you've drawn since.
- If another tab edits My town, this one shows that, closes any form, and has nothing left to undo.
  Unless that was a renaming, a line that's in play here is dropped unscored.
- If another tab changes My town or its best while "Copy to My town" is asking, agreeing asks again.
- A saved town that can't be read, or breaks a limit, gives way to the copy of Little Braess.

## The code

The rules are in the files in the table, and have no vars or views. The lemmas about geometry are in
site/src/proofs. towns.stet has the maps, and town_file.stet the form in which a built town is saved
and sent. game.stet, pen.stet and season.stet hold the state of play, workshop.stet, tools.stet and
forms.stet that of building, and app.stet puts the views together.
The moving cars only illustrate the traffic, and decide nothing.

The scripts in test/ drive the built site in Chromium, for what a page test's browser leaves out: a
scrollbar that takes up room, and a phone's way of fitting a page to its screen.

The page uses Stet's look, icons, tabs, dialog, menu, tooltips, toasts, undo and data table. It leaves
out these parts that might seem to fit:

- extra/zoomable pans on a drag, which here has to draw. On a phone the map turns on its side instead.
- widgets/shortcuts is for commands that work all over a page. Apart from Escape, the keys here only
  steer the map's cursor while the map has the focus.
- extra/data_table isn't used for the builder's streets and crews. Those are buttons that open a form,
  and their order decides ties, so it mustn't be sorted.
