# Reviews

## 2027-01-08, at 3abf5d1

Cells are (column, row), counted from 0 at the top left. Each case starts in a fresh browser, in the first village, and was seen on the built page in Chromium.

### Bugs

**1. He gives up with a scent within three paces, if it lies at a door or just past his kennel.**

README.md says that he "casts about for one within three paces", and the Kennel tool says that he "can find a trail up to three paces off". Neither leaves out doors or the kennel. He does step on to both at other times, and follows the scents at a door once he's there.

| Input | The right answer | What it did |
|-|-|-|
| Start from an empty field. Build a home at (4, 8), next to the kennel, and the bakery at (5, 8). Play a day. | He sets off. Ada's door is one pace away, and pointing at it shows warm bread at 73% and lavender at 70%. | 0 points in 0 paces, and "He found nothing to follow. He needs a trail within three paces of his kennel." It's the same with the bakery at (6, 8). |
| Move the kennel to (10, 0), and play a day. | He sets off. The bakery is three paces away over lawn, with sausages at 58%, lavender at 58% and woodsmoke at 34%. | 0 of 7 traced in 0 paces, with the same advice. |
| Move the kennel to (13, 8), and play a day. | He goes on from (13, 10). Mint tea that he hasn't followed lies three paces off, at (13, 7) and (12, 8), by way of his kennel. | He turns for home at (13, 10), with 17 points. |

It's common. By a model that agrees with the page, he turns with a scent to follow at a door within three paces in 1,371 of 6,000 generated villages, and with one past his kennel in 58.

The tickets say that every village keeps its paces and its score, and casting to those cells would change some. If the owner wants them kept, then it's README.md, the Rules dialog, the tool's hint and the diary's advice that are wrong.

**2. The diary blames "a stronger scent" for a tie.** This one is small, and changes no score.

- Input: build a home at (6, 9), which is Elsie's, and play a day.
- The right answer: a reason that's true, as README.md says that each one is. He follows the wet ink to (8, 4), and the sausages from there. The two are exactly as strong there (218 of 1,000), and at (7, 4), where they part (226, shown as 23% each). He took the sausages only because they were laid first.
- What it did: "Missed Elsie’s door: a stronger scent led him away."

### For the owner to decide

Both are as README.md or a ticket says, but could cost a player something.

- **Leaving during the trot home loses a solved puzzle.** In puzzle 1, lay cobbles at (9, 5), and watch a day until it says "3 of 3 traced". Press "Back to my village" while he's trotting home, and the menu still says "Puzzles 0/6". Nothing on the trot could have changed the result.
- **A friend's village pushes out your own, even if you never change it.** Build a dairy at (5, 8). Open a friend's link, press "Make it my village", choose "Start from an empty field", and reload. The friend's village is the one that's kept, though its link could bring it back. Yours is gone, with no warning.

### Tried, and found right

- 200 generated villages with drawn errands, opened by their links, against a separate model written from the code: the score, the finds, the paces, the line about going home and the times home. They included crowded, flooded, wooded and paved ones.
- Two tabs, a frozen tab, the browser's Back button after keeping a friend's village, full storage, and nine bad links.
- A stroke that ends off the map, Undo and Redo by keys, and taps, drags and a pinch at 390 pixels wide.
- Ten sources with four long calls for each resident. It drew 16 frames a second or more in a headless browser, and a skip took under a second.
- 438 random clicks, drags and keys, with no panic.

## 2027-01-08, a second review, at 2f16028

This one looked where the first didn't: the diary's reasons for a loss, other windows and browser settings, and a drag that a puzzle refuses. Cells and cases are as above.

### Bugs

**1. The diary says that a trail "had faded" where it's strong and unbroken.** It changes no score, but the diary is how a player learns what to mend.

| Input | The right answer | What it did |
|-|-|-|
| Plant a tree at (9, 4), watch a day, and pause after his 38th pace, at (9, 8). | No talk of fading. "Under his nose" shows herring at 62%. Its ribbon runs on over lawn to (10, 8), at 65%, and breaks only at the stream. He stops because he has been along it already. | "Lost the herring where the trail had faded." It's said twice more that morning, at 62% and 54%. |
| Dig a stream at (9, 8), and play a day. | The same. He stops at (9, 9), where the herring is at 59%, and runs on to the water's edge. | "Lost the herring where the trail had faded. 2 times, 6 paces in all." Only the second of the two is true. |
| Move the kennel to (15, 8), and play a day. | No talk of a circle. He takes one pace, from (14, 7) to the fish stall, which is a dead end for that scent. | "Followed the roses round in a circle. 1 pace.", and the same for the lavender. |

I tried 2,184 single changes to the first village in a model that agrees with the page on these cases. In 130, a trail is called faded on a cell that still smells of it, and in 39 that's at 50% or more. By that model, case 8 of the ticket in 4d51a57 pins a mild one: the last of its three fadings is at (12, 3), where the mint tea is at 6%.

**2. On a phone that's held sideways, the map traps the page, and a swipe to get past it builds.**

- Input: open the page by touch at 844 by 390, and swipe up to reach the tools.
- The right answer: the tools, Undo and the diary can be reached by ordinary scrolling, which changes nothing in the village.
- What it did: the map is 589 pixels tall and leaves 8 at each side, and the tools begin 745 down. One finger doesn't scroll from the map or from beside it. A drag from the buttons above it went 64 pixels, and no farther. Two fingers do scroll, but nothing says so. Once at the tools, choose Tree and swipe back toward "Start a new day": as soon as a swipe begins on the map, it plants a row of trees, which is saved. The tools are off the screen at 667 by 375 and 1024 by 768 too.

**3. The map stays blank after the browser's graphics restart.** That can happen when a driver resets, or a phone takes back memory.

- Input: open the page in Chromium with accelerated canvases (I used `--enable-gpu --use-angle=swiftshader --ignore-gpu-blocklist --enable-gpu-rasterization`), and send the DevTools command `Browser.crashGpuProcess`. The canvas gets `contextlost`, and then `contextrestored`.
- The right answer: the village is drawn again, since the browser has given the canvas back.
- What it did: the map is plain green with a speck in its corner, and the tools lose their pictures, with no message. Building and a new day don't mend it, and clicks still build on the unseen map. A reload does, but that costs the Undo steps.

**4. In a puzzle, a drag can change a cell that it never crossed.** This one is small, and Undo takes it back.

- Input: in puzzle 6, plant trees at (3, 2), (4, 2) and (5, 2), which uses all three changes. With Cobbles, press on (3, 2), drag through (3, 3) and (4, 3) to (5, 3), and let go.
- The right answer: only (3, 2) becomes cobbles. README.md says that "a drag changes only the cells that it crosses".
- What it did: the trees at (4, 2) and (5, 2) became cobbles too.

### For the owner to decide

- **A friend's score becomes your best for good, even after Undo.** Play the first morning, for 201. Open a link to the village of TICKET.md's case 7, press "Make it my village", and press Undo without letting him out. Your village is back, but it says "Your best morning: 486", after a reload too. Nothing resets it.
- **Pinching to zoom ends the morning.** At 390 pixels wide, choose Tree, let him out, and pinch the map. Nothing is built, but it's breakfast at once.
- **Choosing the puzzle that's already open wipes the attempt,** with no Undo. "Start over" does the same as a step that can be undone.

### Tried, and found right

- All six puzzles in a row by "Next puzzle", and "Puzzles 6/6" after a reload.
- The shortcuts after the focused button is disabled, behind the Rules dialog and in a menu, and Undo by keys in the list of hours. A click on the map that closes a menu builds nothing.
- Storage that's blocked outright, and a tab that still runs the page from before errands. Each says that it couldn't save, and the old tab erases nothing.
- Dark mode with reduced motion at 1080 by 650. In forced colors the page works, though the chosen tool's name and the scents' swatches vanish.
