# A Village for a Beagle

This is a game about building a village that's scored by its smells. Residents carry scents from door to door all day, and at dawn Biscuit the beagle follows what's left of their trails. You change the village to give him a better morning.

## Running it

It's a web page that draws on a 2D canvas. It's written in Stet, whose pages are experimental, and it has been tried only in Chromium. Serving it takes Node 22.15 or later, and the tests need Chromium.

    stet run --watch            # serves the page at http://127.0.0.1:8080
    stet prove                  # proves the claims
    stet test --scripts         # runs the tests
    slow/graphics_restart.sh    # crashes Chromium's GPU process under the page, in about 3 minutes

## A first morning

1. Open the page for the first time, and press **Let Biscuit out**. Watch him, or press **Skip to breakfast**. He traces 6 of the 7 sources for 201 points, "A decent walk". His diary says that he lost the herring at the water's edge.
2. Bring the fish stall to his side of the stream: drag it to the square just above Dev's house.
3. Press **Start a new day**, and watch or skip until breakfast. Now he traces all 7 for 250 points, "Tail up, nose down".

From there, build long, unbroken ways that many people share, plan their days in the **Errands** tab, or try the six **Puzzles**. Point at a cell to smell it, or pick out one scent below the map. **Nose's view** dims everything but the trails, and **Share** copies a link to the village. On the map, the arrow keys and Enter do what the pointer does, and **Rules** lists the other keys.

## The rules

A *proved* rule holds for every village. The proofs don't cover what the page gives the rules or does with their answers, so the controls and the wording are only tested. So is that watching or skipping plays every step by these rules. Only the search for his way home is proved never to panic.

### Errands

These are proved, in `Village`, `Plan.is_allowed`, `plan_outings` and `Day`:

- A resident's plan has a whole hour from 9:00 to 22:00, and up to four calls, with no place twice. Each is at a shop or someone else's home, built or not. Any such plan is accepted for someone with a home, and changes nobody else's. Someone with no home has the usual errands.
- Whoever goes out leaves at their hour, stops at each call that isn't skipped, in order, comes to no other door but their own, and is home before 23:00.
- Building and moving keep everyone's errands. Clearing a cell resets only those of whoever lived there.

These are only tested:

- A step takes five minutes, and a call fifteen. People take the easiest route, prefer cobbles, and don't cut through their own homes. If the only way home is through a place that they called at, they go back the way they came, and don't stop there again.
- A call is skipped if it's "not here", if there's "no way through", or if it's "too far" to be home in time. It stays on the list, and later ones are still tried. Someone who makes no call stays home.
- An empty field, the first village and the puzzles have the usual errands. A change of errands begins with the next new day, and holds for every day after.
- A shop tool's hint names whoever has that shop on their list.

### Trails

Each shop and home is the *source* of one scent. A *print* is what one footstep leaves of one scent.

These are proved, in `Day`, `Walker.step`, `Trails`, `grass_stays_ahead`, `Walk` and `Round`:

- Each day begins with a shower, so there are no trails and nobody has a scent. A resident carries only scents from places already visited that day.
- They pick up the scent of each door that they leave, and tread it in at each dry step until it has worn off. A print lies where they stepped, points back to the cell that they came from, and is never stronger than what's left on their shoes.
- Trails never strengthen without a new footstep. Every print fades until dawn, Biscuit's paws change none, and digging only takes them away. A cell smells of a scent as strongly as its strongest print does.
- Of two prints that start alike, the one on a lawn stays stronger than the one on cobbles or a bridge, until that one is gone.
- The trails that are shown are the day's, less those on any cell that has changed since. No stream smells, even while it's being dug.

It's only tested that cobbles wear less scent off shoes than grass does, and that a trail on them fades four times as fast.

### The morning

A *stretch* is the ground between two neighboring cells. To *cast about* is to look for a scent nearby, when there's none to follow where he stands.

These are proved, in `Round`, `Walk`, `Nose` and `Tally`:

- The morning begins at dawn, in the day's village, on exactly the trails that are left then. He never steps in a stream, and takes at most 120 paces. A skip always ends, at dawn or at breakfast.
- From dawn to breakfast, he follows the strongest scent under his nose that he hasn't yet traced, back the way it came. The two exceptions are a way into water, and a stretch that's closed.
- Following a scent along a stretch closes it, both ways, for that scent alone, so that a broken trail can't hold him all morning. Nothing else closes one, and they're all open at dawn and after each find. A stretch that he follows out of its scent's own door closes like any other, so he may miss that source.
- Each source scores once per morning, and only when he's at its door. It always scores if he follows its scent there, and never when he casts about.
- Casting about overlooks no scent that he could follow within three paces, by a way that keeps out of streams and trees and goes through no door.

These are only tested:

- Dawn is at six, and a village always gives the same morning, at any frame rate.
- A source is worth 10 points, and one more for each scent under each pace of the trail that led there. Losing a trail loses those points.
- Of two scents that are just as strong, he takes the one that was laid first.
- At each pace that he casts about, he first tries three paces over lawns, cobbles and bridges. Only if that finds nothing does he cross his kennel, or go up to a door. He makes for the cell with most scents to follow, and doesn't cast when nothing is in reach.
- Each step, his or a resident's, is to a neighboring cell. That's proved only for the trot home, so no proof says that he can't jump a stream before then.
- Wherever the strongest scents lead over dry ground to a source, he follows them there, unless breakfast comes first or they lead back into a door that he left along its own scent. So a closed stretch only turns him from a circle or a dead end.

### The trot home

A way home is *clear* if it crosses no cell with a scent that he could follow.

These are proved, in `Walk`, `Turn` and `shortest_way`:

- He turns for home just when he has paces left, has no scent to follow, and finds none by casting about. From then on, his finds, his score and the diary's chapters don't change.
- He takes a shortest clear way to his kennel, round streams, trees and other buildings, though he may set off from a door. It's breakfast when he gets there, or wherever his 120 paces run out. With no clear way, he stays where he turned.
- At breakfast, the diary has a line about going home just if he left the kennel and later turned. That line is true: he got home in that many paces, or ran out of them, or waited to be fetched with ways home but none clear, or had no way home.

It's only tested that the trot leaves paw prints, and where the "?" goes. If he missed a source, it marks the cell where he turned, from his first pace away from it and for as long as his paw prints show.

### The diary

These are proved, in `Walk`, `Diary` and `entries.of`:

- It gains a *chapter* just when he finds a source or loses a trail, and its points add up to the score. Turning off after a stronger scent, or being called in for breakfast, isn't losing a trail. It leaves out only giving up on a scent that has a chapter already.
- Its reason for a loss is true. It's "the water's edge" if that scent came to his cell out of a stream, and "faded" if none is left there. Otherwise he "gave up", and every way on is a closed stretch.
- Chapters in a row with the same headline make one entry, and no others do. The entries hold every chapter once, in order, and with all of its points.

These are only tested:

- Each chapter gives its paces, its carrier and any scent that it beat. An entry of several gives their count and their total paces. The line about going home follows the entries, and then come the misses.
- The reason for each miss is true, except that "a stronger scent" may be one that won a tie. It's the reason that held when he turned, so it isn't "breakfast came first" if the trot uses up his paces.

### Building

These are proved, in `Village` and `Stroke.reach`:

- There's one kennel, and no home or shop stands in two places.
- Building on a cell or clearing it changes no other, except where a moved building stood. That becomes a lawn, or in a puzzle, what the puzzle began with there.

These are only tested:

- A drag changes only the cells that it crosses, and Clear does nothing but clear them. Cobbles over a stream make a bridge.
- Changing the map or the errands during a day or a morning plays the rest of it out at once. So does a stroke that's then canceled, as by a pinch. The page would panic if it dug up a cell any sooner, since `Round.dig_up` checks that on every call.
- Once a stroke ends, the scents on the cells that it changed are gone, and Undo doesn't bring them back. A canceled stroke takes none away, and nor does a change of errands.
- Each change, by a stroke or to the errands, is one step of Undo, and choosing what's already set does nothing.

### Puzzles

These are only tested:

- Each puzzle can be solved. Its own buildings can't be moved, and its errands can't be changed.
- A cell that a puzzle refuses is skipped, even if the drag began there, and the drag goes on from it.
- A puzzle is solved only at breakfast, so leaving during the trot home doesn't count. Its card says "Solved" only while the map shows the village that solved it, but the menu remembers for good.
- **Start over** can be undone. Choosing the open puzzle again wipes the attempt, with no Undo.
- Your own Undo steps wait for you while a puzzle is open, unless another tab changes your village or the kept one.

### Saving and sharing

An empty field, the first village or a friend's can replace your village. `Holding.replace` proves that the one that's replaced is then *kept*, with its errands, and is the one on offer to bring back. The exceptions are the unchanged first village, a field with only lawn and the kennel, and a village that's the same as the new one. Those leave the kept one in place.

These are only tested:

- The browser saves your village, the kept one, your best morning and the puzzles that you've solved, for every tab. If it can't, the page says so.
- Every way of replacing a village keeps to the rule above, and is one step of Undo, with what it did to the kept village. Building and puzzles never touch the kept village.
- Only the latest is kept, even if it's a friend's that you never changed. Bringing it back is a replacement too, so doing that twice returns you to where you were. It's disabled when nothing is kept, or the kept village is the same as yours.
- Your best morning is the best of any village that has been yours. That includes a friend's that you made yours and undid at once, and nothing resets it.
- Errands are part of a village, so they're saved and shared with it, and villages that differ only in errands are different.
- You can change a friend's village, but nothing is saved unless you make it yours.
- Older links and saves still open. If they have no errands, or a save's can't be read, they get the usual ones. A village with those has only its map in its link.
- A link is refused whole if it's cut short, or has errands that the page wouldn't let you plan.

### The picture

These are only tested:

- With no new footstep, a trail's ribbon only narrows. It sways, but its twists keep their places. The nose's view draws all ribbons wider.
- The whole map fits in the window. One finger on the map builds, so a strip at least 44 pixels across is always in view beside, above or below it, to scroll from.
- In a narrow or very low window, name tags grow so that their type is at least 9 pixels. They then move to stay inside the map, and clear of each other and of the time of day.
- If the browser's graphics restart, every picture is drawn again, and the village, the morning and Undo are untouched.

### Only checked by hand

Two fingers scroll from the map, and a click on the map that closes a menu builds nothing. A tab that still runs the page from before errands erases nothing. The page works in forced colors, though the chosen tool's name and the scents' swatches vanish. Tests read the ground, the ribbons, the routes, the name tags, the paw prints, the "?" and the beagle back from the canvas, and the other drawing was checked by eye.

## The code

In site/src, rules/ has the rules, with no vars or views. paint/ draws the canvas, views/ has the markup, and the files beside them hold the page's state. The butcher, the dairy, trees and bridges are additions to SPEC.md.

A module's tests are beside it, under its name. These others span several modules:

| File in site/src | What it tests |
|-|-|
| rules/walk_model.tests | It compares each pace, chapter and score with a plain model. |
| rules/recorded_mornings.tests | It pins recorded paces and scores, up to where a first cast finds nothing. The rest of the morning may not lower them. |
| morning.tests | It watches casting about and the trot home on the page. |
| planning.tests | It tries changes of errands with the day, Undo, saves and links. |
| puzzles.tests | It plays the puzzles. Their recorded answers are in rules/puzzles.tests. |
| replacing.tests | It replaces villages and brings them back. |
| layout.tests | It tries 80 windows, from 360 by 260 up, and emulated swipes. |

Routes, skipped calls, the trails at dawn, drags in a puzzle and the kept village are compared with plain models too, on generated input. A model or a spec function may look like a copy of the code that it checks. Keep them apart, or one slip would change both.

The page uses Stet's look, icons, menus, tabs, dialog, toasts, tooltips, shortcuts, extra/sortable and extra/undo. It leaves out extra/zoomable, which pans by the same drag that builds here, and extra/data_table, since the diary and the errands are short lists of sentences with no columns. Calls are added from a menu and not the combobox's MultiSelect, since there are at most nine places to offer, and the list needs an order and a reason on each row.
