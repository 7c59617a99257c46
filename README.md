# The Cone League

Draw one line of traffic cones across town, and get selfish drivers home sooner. It's a puzzle
about Braess's paradox, in six towns.

Drag on the map to lay up to 40 cones. Each street that the line crosses is closed, and the drivers
switch routes one at a time until none can do better alone. The scoreboard then shows what the town
saved, and who paid for it. Pick a driver's tile to see their old and new routes. With a keyboard,
Tab to the map, move with the arrows, and press Enter to start and finish. Escape cancels a line.

Any saving wins bronze, half of the best known saving wins silver, and all of it wins gold. The
browser keeps your best line in each town, and "Share this line" copies a link that replays one.

    stet run --watch                  # serves the page, and needs Node 22.15 or later
    stet prove --thorough
    stet test --thorough --scripts    # needs Chromium
    stet release                      # writes the site to site/dist

It's written in Stet, whose pages are experimental. It has only been tried in Chromium.

## The rules that it keeps

These are proved, for any town and any line. The proofs are about calls that don't panic.

| Rule | In site/src |
|-|-|
| A turn changes one driver's route, and only to a strictly shorter trip. Any open route counts as shorter than one through the cones. | traffic.stet |
| There's no score until nobody is blocked and nobody has a quicker open route of any kind. The score then holds each driver's own trips, before and after. | attempt.stet, traffic.stet, satnav.stet |
| Street counts always match the drivers' routes, and each route leads from work to home. | traffic.stet |
| A line is refused if it leaves anyone with no way home, and only then. | attempt.stet, traffic.stet |
| The switching never goes on forever. | potential.stet, attempt.stet |
| The closed streets are just those that the line is found to cross. | attempt.stet, town.stet |
| Any saving earns a medal, and nothing else does. Entering a worse line never lowers a town's best. | score.stet, trophies.stet |

These are only tested.

- Finding whether a line crosses a street, and laying the cones without a gap.
- How long a street takes for a given number of cars. Settled traffic is also compared with a model
  that tries every route.
- That each town's gold can be won. Nothing here shows that no line does better.
- All that the page does with the rules: its totals, averages, words and drawings, the pointer and
  the keys, saving, and links.

## Where the brief is silent

- Streets run both ways, and a lane takes a minute more for each route that uses it.
- A line closes a street by crossing or touching its center line. One that closes none isn't scored.
- Traffic can settle in more than one way, so the order is fixed. Blocked drivers go first, and then
  the first driver on the list who can gain. Every line starts again from the town's usual evening,
  so closing the same streets always gets the same score.
- A line that came in a link doesn't add to your medals.

## The code

The rules are in the files above, with geometry.stet, streets.stet and cone_line.stet, and have no
vars or views. towns.stet has the maps. game.stet, pen.stet and season.stet hold the state, and
app.stet puts the views together. The moving cars only illustrate the traffic, and decide nothing.

The page uses Stet's look, icons, tabs, dialog, tooltips, toasts and data table. It leaves out two
parts that might seem to fit:

- extra/zoomable pans on a drag, which here has to draw. On a phone the map turns on its side instead.
- widgets/shortcuts is for commands that work all over a page. Apart from Escape, the keys here only
  steer the map's cursor while the map has the focus.
