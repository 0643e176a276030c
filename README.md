# A Village for a Beagle

A village that's scored entirely by its smells. Residents carry scents from door to door all day, and at dawn Biscuit the beagle follows what's left of their trails. It's a web page that draws on a 2D canvas, written in Stet, whose pages are experimental. It has been tried only in Chromium.

    stet run --watch    # serves the page, with Node 22.15 or later
    stet test           # the page tests need Chromium
    stet prove

## Playing

Press **Let Biscuit out** and watch. Then change the village with the tools, and press **Start a new day** to see what he makes of it.

- A source is worth 10 points, and one more for each scent under each pace of the trail that led there. Losing a trail loses those points, so build long, unbroken ways that many people share.
- People prefer cobbles, and carry scents farther over them, but a trail there fades four times as fast as on grass. Cobbles over a stream make a bridge.
- **Nose's view** dims everything but the ribbons. Point at a cell to smell it, or pick out one scent below the map.
- There are six **Puzzles**, and **Share** copies a link to the village. Your own village, its best score and which puzzles you've solved are kept in the browser.
- On the map, the arrow keys and Enter do what the pointer does. **Rules** lists the other keys.

## The rules that it keeps

These are proved, for every village:

| Rule | Where |
|-|-|
| A resident carries only scents from places already visited that day, and starts each day with none. | `Day`, `Walker.step` |
| Trails never strengthen without a new footstep. At each tick every print fades, and any new one is under someone who has just stepped there and has been to its source. The beagle's paws change nothing. | `Day.advance`, `Walk.advance` |
| Grass holds a trail longer than stone, and no scent lies in a stream. | `grass_outlasts_stone`, `Day` |
| Wherever there's a scent to follow, and so at every fork, the beagle follows the strongest that he hasn't yet traced, back the way it came. Two ways are closed to him: into water, and along a stretch that he has already followed for that scent. Otherwise a broken trail would hold him all morning. | `Walk.advance` |
| Each source scores once per morning, and only when he's at its door. | `Tally`, `Walk.advance` |
| He never steps in a stream, and takes at most 120 paces. | `Walk` |
| There's one kennel, and no home or shop stands in two places. | `Village` |

The rest is only tested: that residents do pick up scents and leave them, and how strongly; their routes, and that they're home by bedtime; which stretches count as already followed; how he casts about for the richest spot when there's no trail underfoot; the points for a trail; that each puzzle can be solved; saving and links; and what the page does and shows. Tests read the ground, the ribbons, the dotted routes and the beagle back from the canvas. The other drawing was checked by eye.

## Where the brief was silent

- A shower rinses the village as each day begins, and errands don't vary. So a village always scores the same, and only yesterday's trails count.
- Homes are sources too. The butcher, the dairy, trees and bridges are additions.
- Building during a day or a morning plays the rest of it out at once. A cell that's changed loses its scent, and Undo doesn't bring that back.
- Of two scents that are just as strong, he takes the one that was laid first.

## The code

In site/src, rules/ has the rules, with no vars or views. paint/ draws the canvas, views/ has the markup, and the files beside them hold the page's state.

It uses Stet's look, icons, menus, tabs, dialog, toasts, tooltips, shortcuts and extra/undo. It leaves out extra/zoomable, which pans by the same drag that builds here, and extra/data_table, since the diary and the errands are short lists of sentences with no columns.
