# Reviews

## 2027-01-08, at 3abf5d1

Cells are (column, row), counted from 0 at the top left. Each case starts in a fresh browser, in the first village, and was seen on the built page in Chromium.

### Bugs

**1. He gives up with a scent within three paces, if it lies at a door or just past his kennel.**

README.md says that he "casts about for one within three paces", and the Kennel tool says that he "can find a trail up to three paces off". Neither leaves out doors or the kennel. He does step on to both at other times, and follows the scents at a door once he's there.

| Input | The right answer | What it did |
|-|-|-|
| Start from an empty field. Build a home at (4, 8), next to the kennel, and the bakery at (5, 8). Play a day. | He sets off. Ada's door is one pace away, and pointing at it shows warm bread at 73% and lavender at 70%. | 0 points in 0 paces, and "He found nothing to follow. He needs a trail within three paces of his kennel." It's the same with the bakery at (6, 8). |
| Move the kennel to (10, 0), and play a day. | He sets off. The bakery is three paces away over lawn, with sausages at 58%, lavender at 58% and woodsmoke at 34%. | 0 of 7 traced in 0 paces, with the same advice. |
| Move the kennel to (13, 8), and play a day. | He goes on from (13, 10). Mint tea that he hasn't followed lies three paces off, at (13, 7) and (12, 8), by way of his kennel. | He turns for home at (13, 10), with 17 points. |

It's common. By a model that agrees with the page, he turns with a scent to follow at a door within three paces in 1,371 of 6,000 generated villages, and with one past his kennel in 58.

The tickets say that every village keeps its paces and its score, and casting to those cells would change some. If the owner wants them kept, then it's README.md, the Rules dialog, the tool's hint and the diary's advice that are wrong.

**2. The diary blames "a stronger scent" for a tie.** This one is small, and changes no score.

- Input: build a home at (6, 9), which is Elsie's, and play a day.
- The right answer: a reason that's true, as README.md says that each one is. He follows the wet ink to (8, 4), and the sausages from there. The two are exactly as strong there (218 of 1,000), and at (7, 4), where they part (226, shown as 23% each). He took the sausages only because they were laid first.
- What it did: "Missed Elsie’s door: a stronger scent led him away."

### For the owner to decide

Both are as README.md or a ticket says, but could cost a player something.

- **Leaving during the trot home loses a solved puzzle.** In puzzle 1, lay cobbles at (9, 5), and watch a day until it says "3 of 3 traced". Press "Back to my village" while he's trotting home, and the menu still says "Puzzles 0/6". Nothing on the trot could have changed the result.
- **A friend's village pushes out your own, even if you never change it.** Build a dairy at (5, 8). Open a friend's link, press "Make it my village", choose "Start from an empty field", and reload. The friend's village is the one that's kept, though its link could bring it back. Yours is gone, with no warning.

### Tried, and found right

- 200 generated villages with drawn errands, opened by their links, against a separate model written from the code: the score, the finds, the paces, the line about going home and the times home. They included crowded, flooded, wooded and paved ones.
- Two tabs, a frozen tab, the browser's Back button after keeping a friend's village, full storage, and nine bad links.
- A stroke that ends off the map, Undo and Redo by keys, and taps, drags and a pinch at 390 pixels wide.
- Ten sources with four long calls for each resident. It drew 16 frames a second or more in a headless browser, and a skip took under a second.
- 438 random clicks, drags and keys, with no panic.
