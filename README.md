# A Village for a Beagle

A village that's scored entirely by its smells. Residents carry scents from door to door all day, and at dawn Biscuit the beagle follows what's left of their trails. It's a web page that draws on a 2D canvas, written in Stet, whose pages are experimental. It has been tried only in Chromium.

    stet run --watch            # serves the page, with Node 22.15 or later
    stet test --scripts         # the page tests and the script need Chromium
    stet prove
    slow/graphics_restart.sh    # crashes Chromium's GPU process under the page, in about 3 minutes

## Playing

Press **Let Biscuit out** and watch. Then change the village with the tools, and press **Start a new day** to see what he makes of it.

- A source is worth 10 points, and one more for each scent under each pace of the trail that led there. Losing a trail loses those points, so build long, unbroken ways that many people share.
- People prefer cobbles, and carry scents farther over them, but a trail there fades four times as fast as on grass. Cobbles over a stream make a bridge.
- When he runs out of scents he trots home, and if he missed a source, a **?** marks where he gave up. If a scent lies across every way home, he waits to be fetched.
- In the **Errands** tab, plan when each resident leaves and where they call. Later trails are fresher at dawn, but everyone has to be home before 23:00.
- **Nose's view** dims everything but the ribbons. Point at a cell to smell it, or pick out one scent below the map.
- There are six **Puzzles**, and **Share** copies a link to the village. Your own village, the best morning that any version of it has had, the last village that was replaced, and which puzzles you've solved are kept in the browser.
- **My village** starts again from an empty field or the first village, and brings back the last village that was replaced. Only one is kept, the latest.
- On the map, the arrow keys and Enter do what the pointer does. **Rules** lists the other keys.

## The rules that it keeps

### Proved

These hold for every village. The last column names the parts of a rule that are only tested. Three more gaps apply to all of them:

- **The page.** The proofs cover the rules, and not what the page gives them or does with their answers. So the controls, the drawing, the wording, saving, links and Undo are only tested. So is that watching or skipping plays every step by these rules.
- **Jumps.** That each step is to a neighboring cell is proved only for the trot home. So no proof says that he can't jump a stream before then.
- **Panics.** Only the search for his way home is proved never to panic.

A *print* is what one footstep leaves of one scent. A *stretch* is the ground between two neighboring cells. A *chapter* of the diary tells how one trail ended. To *cast about* is to look for a scent nearby, when there's none to follow where he stands. A way home is *clear* if it crosses no cell with a scent that he could follow.

| Errands | Where | Only tested |
|-|-|-|
| A resident who goes out leaves at the hour that was set, and is home before 23:00. They stop at each call that isn't skipped, in order, and come to no other door but their own. | `plan_outings`, `Day` | Which calls are skipped and why, and that they stop only once at each. |
| Errands always begin from 9:00 to 22:00, and have at most four calls, with no place twice and none at the resident's own home. Any such plan is accepted for someone with a home, and changes nobody else's. Someone with no home has the usual errands. | `Village`, `Plan.is_allowed` | That a puzzle's errands can't be changed. |
| Building and moving keep everyone's errands. Clearing one cell resets only the errands of whoever lived there. | `Village`, `Stroke.reach` | That the Clear tool does nothing but clear cells. |

| Trails | Where | Only tested |
|-|-|-|
| A resident starts each day with no scents, and carries only those from places already visited that day. | `Day`, `Walker.step` | |
| They pick up the scent of each door that they leave, and tread it in at each dry step until it has worn off. A print is never stronger than what's left on their shoes. | `Day.advance`, `Walker.step` | How much each ground wears off. |
| Each print lies where someone stepped after visiting its source, and points back to the cell that they came from. | `Day` | |
| Trails never strengthen without a new footstep. Every print fades until dawn, Biscuit's paws change none, and digging only takes them away. A cell smells of a scent as strongly as its strongest print does. | `Day`, `Walk`, `Round`, `Trails.sniff` | |
| Of two prints that start alike, the one on a lawn stays stronger than the one on cobbles or a bridge, until that one is gone. | `grass_stays_ahead`, `Tile.ground` | That it lasts four times as long. |
| The trails that are shown are the day's, less those on any cell that has changed since. No stream smells, even while it's being dug. | `Day`, `Day.trails_shown_on` | |

| The morning | Where | Only tested |
|-|-|-|
| It begins at dawn, in the day's village, and on exactly the trails that are left then. | `Round` | That dawn is at six. |
| From dawn to breakfast, he follows the strongest scent under his nose that he hasn't yet traced, back the way it came. The two exceptions are a way into water, and a stretch that's closed to him. | `Walk.advance` | Which he takes in a tie. |
| Following a scent along a stretch closes it, both ways, for that scent alone, so that a broken trail can't hold him all morning. Nothing else closes one. They're all open at dawn, and again after each find. | `Walk.new`, `Walk.advance`, `stretches_are_told_apart` | |
| Each source scores once per morning, and only when he's at its door. It always scores if he follows its scent there, and never when he casts about. | `Tally`, `Walk`, `Round` | The points for the trail that led there. |
| He never steps in a stream, and takes at most 120 paces. A skip always ends, at dawn or at breakfast. | `Walk`, `Round.skip_phase` | |
| The diary gains a chapter whenever he finds a source or loses a trail, and its points add up to the score. It leaves out only giving up on a scent that has a chapter already. | `Walk.advance`, `Round` | The reason that it gives for a miss, and each chapter's details. |
| Its reason for a loss is true. At the water's edge, that scent came to his cell out of a stream. Where it had faded, none is left on his cell. Where he gave up, some is, and every way on is a closed stretch. | `Walk.advance` | |
| Chapters in a row with the same headline make one entry, and no others do. The entries hold every chapter once, in order, and with all of its points. | `entries.of` | An entry's count and paces. |

| The trot home | Where | Only tested |
|-|-|-|
| He turns for home just when he has paces left, has no scent to follow where he stands, and finds none by casting about. So he never turns with a scent to follow within three paces, by a way that keeps out of streams and trees and goes through no door. | `Walk.advance`, `Nose.cast_about` | Which way he casts, and that he doesn't cast when nothing is in reach. |
| Once he has turned, his finds, his score and the diary's chapters don't change. | `Walk.advance` | That the reasons for misses don't either. |
| He takes a shortest clear way to his kennel, round streams, trees and other buildings. He's there at breakfast, unless he has used all 120 paces or has no clear way there. | `shortest_way`, `Nose.scented_cells`, `Walk`, `Walk.finish` | That a village always gives the same way, and where the "?" goes. |
| At breakfast, the diary has a line about going home just if he left the kennel and later turned. That line is true: he got home in that many paces, or ran out of paces on the way, or waited where he turned with ways home but none clear, or had no way home. | `Walk.trot` | |

| Building | Where | Only tested |
|-|-|-|
| There's one kennel, and no home or shop stands in two places. | `Village` | |
| Building on a cell or clearing it changes no other, except where a moved building stood. That becomes a lawn, or in a puzzle, what the puzzle began with there. | `Village`, `Stroke.reach` | That a drag changes only the cells that it crosses, and that a puzzle's own buildings can't be moved. |
| A village that's replaced is kept, with its errands, and is the one on offer to bring back. The exceptions are the unchanged first village, a bare field, and a village that's the same as the new one. Those leave the kept one in place. | `Holding.replace` | That each way of replacing a village keeps to this. |

### Only tested

- On generated villages, the routes' effort, the trails at dawn, and each pace, chapter and score are compared with plain models, and so are the skipped calls and the times home. All but the routes' effort are tried with drawn errands too. A morning is the same at any frame rate.
- A village with drawn errands reads back the same from its link and from its saved text, and the link is refused wherever it's cut.
- With the usual errands, 40 generated villages and the puzzles have the paces and the scores that were recorded before errands could be planned, up to where a first cast finds nothing.
- Up to there, 80 generated mornings, the first village and the puzzles go through the cells that were recorded before he could trot home, for the same scores, and the rest of the morning lowers none. Every single use of a puzzle's first tool that solved it then still does. For Bath day, the one puzzle that another find could spoil, those are all of its answers.
- Wherever the strongest scents lead over dry ground to a source, he follows them all the way there, unless breakfast comes first. So a closed stretch only turns him from a circle or a dead end. The circle may be one out of a source's own door and back in.
- Each reason that the diary gives for a miss is true of that morning, except that "a stronger scent" may be one that won a tie.
- With no new footstep, a ribbon only narrows. It sways, but its twists keep their places. The nose's view draws all ribbons wider.
- Drawn sessions of building, planning, replacing, undoing, reloading and changing tabs are compared with a plain model of the kept village.
- Drawn drags in a puzzle are compared with a plain model, which changes just the cells that are crossed and that the budget allows.
- In 80 windows, from 360 by 260 up, the map fits and leaves a strip to scroll from. At three sideways sizes, emulated swipes reach the tools and come back, and build nothing.
- On a phone, name tags stay inside the map and clear of each other, in generated crowds of buildings.
- Each puzzle can be solved. Examples cover the tools, planning by pointer and by keys, saving, links, and what the page does and shows.
- Every picture comes back after any one canvas is lost, or all of them, and after a real crash of Chromium's GPU process.
- Tests read the ground, the ribbons with their lanes and thinning, the dotted routes, the name tags, the paw prints, the "?" and the beagle back from the canvas. The other drawing was checked by eye.

### Checked as it runs

A cell is dug up only once the morning is over (`Round.dig_up`). The page plays the round out first, and would panic if it didn't.

## More rules

- The fork rule has two exceptions. He won't follow a scent into water, or over the same ground twice with no find in between.
- A stretch that he follows out of its scent's own door closes like any other, so he may miss that source.
- When there's no scent to follow, he casts about for one within three paces, over lawns, cobbles and bridges. If that finds none, he casts a second time, and may cross his kennel, and go up to a door but not through one. Coming to a door that way doesn't score it. He starts with the first cast again at each pace, and turns for home when both find nothing.
- A trail is lost "at the water's edge" if its scent came to his cell out of a stream, and otherwise "where the trail had faded" if none of it is left on his cell. In every other loss he "gave up", and the diary leaves that out if the scent has a chapter already.
- Chapters in a row with the same headline show as one entry, with their count and their total paces.
- People don't cut through their own homes. If Ada's is the only way between two shops, she skips the second, with "no way through".
- A shower rinses the village as each day begins, and errands are the same each day until you change them. So a village always scores the same, and only yesterday's trails count.
- Homes are sources too. The butcher, the dairy, trees and bridges are additions.
- Building during a day or a morning plays the rest of it out at once. A cell shows no scent from the moment that a stroke changes it. Canceling the stroke leaves its scents as they were, but once the stroke ends they're gone, and Undo doesn't bring them back.
- When an empty field, the first village or a friend's replaces your village, the browser keeps the old one, through reloads and for every tab. Bringing it back is a replacement too, so doing that twice returns you to where you were. It's disabled when nothing is kept, or the kept village is the same as yours.
- The first village with its map and its errands unchanged, and a field with only lawn and the kennel, are never kept, and leave the kept one in place. So does replacing a village with an identical one.
- Undo and Redo take a replacement as one step, with what it did to the kept village. Building and puzzles never touch that.
- Your own Undo steps wait for you while a puzzle is open, unless another tab changes your village or the kept one.
- A cell that a puzzle refuses is skipped, even if the drag began there, and the drag goes on from it.
- A puzzle's card says "Solved" only while the map shows the village whose morning solved it. The Puzzles menu remembers it for good.
- The whole map fits in the window. One finger on the map builds, so wherever the page is scrolled, a strip at least 44 pixels across is in view beside, above or below it, to scroll from.
- If the browser's graphics restart, every picture is drawn again, and the village, the morning and Undo are untouched.
- In a narrow or very low window, name tags grow so that their type is at least 9 pixels. They then move as far as it takes to stay inside the map, and clear of each other and of the time of day.
- Of two scents that are just as strong, he takes the one that was laid first. The diary may still call the one that won the tie "stronger".
- Turning off after a stronger scent, or being called in for breakfast, isn't losing a trail, and gets no chapter.

### The trot home

- He goes to his kennel by the shortest clear way, and it's breakfast when he gets there. A scent that he has traced doesn't bar a way, and nor does one that leads only into water or over a closed stretch.
- He goes over lawns, cobbles and bridges, and round streams, trees and buildings. He may set off from a door. A village always gives the same way.
- These paces count toward his 120, leave paw prints, and earn no points. If they run out on the way, it's breakfast where he stands. If there are ways home but none is clear, he waits to be fetched where he turned. If there's no way home, he stays there too.
- At breakfast, a line between the diary's entries and the misses says which of those four happened. There's none if he never left the kennel, or had used all 120 paces before he could turn.
- The reasons for misses are those of the moment when he turned. So "breakfast came first" is never the reason once he has turned, even if the trot uses up his paces.
- If he missed a source, a small "?" marks the cell where he turned, from his first pace away from it and for as long as his paw prints show.
- Until a first cast finds nothing, every morning is pace for pace what it was before he could cast twice or trot home. No village scores less than it did, and whatever solved a puzzle still does.

### Errands

- A resident who has a home leaves at a whole hour from 9:00 to 22:00, and several may share one. They have up to four calls, each at a shop or another resident's home, built or not, and no place twice.
- Calls are tried in order. One is skipped if it's "not here", if there's "no way through", or if it's "too far" to be home before 23:00. It stays on the list, and later ones are still tried.
- A step takes five minutes, and a call fifteen. Someone who makes no call stays home.
- Whatever is planned, a resident who goes out leaves at their hour, makes every call that isn't skipped, in order, comes to no other door but their own, and is home before 23:00. If the only way home is through a place that they called at, they go back the way they came, and don't stop there again.
- An empty field, the first village, the puzzles, and older saves and links have the usual errands. With those, every village has the link that it had before errands could be planned, and the same morning until a first cast finds nothing.
- Errands are part of the village. They're saved, shared, followed by other tabs, kept and brought back with it, and it then gives the same morning. Villages that differ only in errands are different.
- Each change is one step of Undo, and choosing what's already set does nothing. Like building, a change plays out the rest of a day or a morning first. It changes no trail, and the new errands begin with the next new day.
- Moving a home keeps its errands. Clearing it forgets them, and other people's calls there stay, as "not here".
- A shop tool's hint names whoever has that shop on their list. Someone with no home has their usual list.
- If saved errands can't be read, the village opens with its map and the usual ones.
- A link is refused whole if it's cut short, or has errands that the page wouldn't let you plan, such as any for someone with no home.
- A puzzle's errands can't be changed. A friend's can, but nothing is saved unless you make the village yours.

## The code

In site/src, rules/ has the rules, with no vars or views. paint/ draws the canvas, views/ has the markup, and the files beside them hold the page's state.

It uses Stet's look, icons, menus, tabs, dialog, toasts, tooltips, shortcuts, extra/sortable and extra/undo. It leaves out extra/zoomable, which pans by the same drag that builds here, and extra/data_table, since the diary and the errands are short lists of sentences with no columns. Calls are added from a menu and not the combobox's MultiSelect, since there are at most nine places to offer, and the list needs an order and a reason on each row.
