# Reviews

## 2027-01-08, at 7a35bfe

I found one small bug, and none in the three rules. Cells are (across, down).

### The bug: an imp that's more than a day away is shown as due tonight

**Input.** With nothing saved, furnish the Spare Room: give Needle a mousehole at (8,8), remove Grub's, drag the bed from (80,60) to (146,102), and set 600 inches of chalk. With the ruler, draw (0,14) to (151,14), (159,22) to (8,22), and (0,30) to (151,30). Needle is due at 4:57 pm. Then draw (159,38) to (15,38).

**The right answer.** Needle now takes 1,477 minutes, as the verdict's "1,117 minutes to spare" confirms. His row has to show that this is after dawn, and later than before, since the score is the minutes until the first imp arrives.

**What it did.** His row says "12:37 am", just as it would for an imp that takes 37 minutes. That's above a scale from "midnight" to "cockcrow, 6 am", and under a score of 360. Only the color and the bar say otherwise. The score, the best and the verdict are right. A line in night.tests expects the clock to wrap like this.

### For the owner to decide

I saw each of these. They look deliberate, or could fairly be wanted.

1. **A new dare wipes the Guest Room without asking.** I beat a dare with 360 + 71, opened a second link, and opened the first again. Its drawing and best were gone, and neither Back nor Undo brought them back.
2. **One night in another layout wipes the Spare Room's best.** With a best of 360 + 62, I changed the chalk from 320 to 321, played a night, and undid the change. The best was gone, and has to be earned again.
3. **Splitting a stroke with the thumb costs 3 inches,** which is README.md's open question. On (40,40) to (40,80), a rub at (40,60) takes 10 inches of line and gives back 7.0, and one at (44,50) costs 1.0.
4. **A dare's hints don't show where a stroke crossed furniture.** In the ticket's case 7, with Needle at (8,30) in Grub's place and 177 inches, I drew both walls as one stroke across the desk. The friend sees two golden lines. Tracing them as two strokes runs out of chalk, and gives 9:11 am against the sender's 10:12.
5. **Dragging the thumb out of the room doesn't always call a rub off.** The hand stops at the room's edge. After drawing (130,60) to (159,60), I lifted the thumb over the panel, 35 inches past the last mark and level with it, and that mark went. The page did offer the rub first.
6. **Two tabs that save at the same instant lose a change without a word.** I lifted a dot in two rooms at once, 20 times, and one room lost all 20. It took a script to be that quick.

### What I tried

All of it was on the built page, in Chromium.

- 3,575 random steps in the six rooms and the Spare Room: ruler, freehand, rag, thumb, furnishing, Undo, Redo, Sweep, nights and reloads. After each, the chalk, the score, every imp's time and the saved strokes matched a separate model with its own search. The model took freehand paths from the save, and checked only where they end.
- The largest room, with 30 pieces, 4 imps and 196 dots. A stroke or a rub took under 0.2 s. Every kind of furniture at its smallest and largest, and a bed next to a mousehole.
- Links that were cut short, had punctuation after them, broke a limit or were deeply nested. Each was smudged, and changed nothing. One with 1.4 million steps opened in 3 s, and didn't hold up the other rooms.
- Saves that were cut short, edited, or cleared during a dare, and storage that was full. Two tabs in one room, during a rub and during a night.
- The thumb by touch on a phone, and double clicks on the Spare Room's buttons at five window sizes.

## 2027-01-08, a second look, at 59b10b9

I looked where the review above didn't: small screens, slow devices, the keyboard's focus, and what a browser does to a page. I found three bugs, worst first. None breaks the three rules or loses a save. The code hasn't changed, so the bug above is still open.

### Bug 1: a small phone on its side gets stuck on the room

**Input.** Open the page on a touch screen of 640 by 360. Swipe up on the room, to get to the tools. Then scroll to "Blow out the candle" (I did that by script), tap it, and let the night end. Try to get to the verdict and "Back to the drawing".

**The right answer.** README.md says that the page fits a phone either way up. The room should be in view, and a finger should be able to reach the buttons, as it can at 667 by 375.

**What it did.** The room is 627 by 470, so it's taller than the screen, and the tools and the score are below it. The swipe scrolled nothing, and drew a stroke that cost 33 inches. Once the candle was out, the room filled the screen, with its top 110 pixels and the clock cut off, and no button in sight. No swipe moved the page, even at the very edge. A reload came back to the same place. Turning the phone upright got me out. It's the same at 568 by 320 and at 640 by 280, while at 641 by 360 the room fits.

### Bug 2: on a slow device, a freehand line cuts the corners that the hand went round

**Input.** Slow Chromium's CPU by 6 times, on a touch screen of 390 by 800. In the Garret, drag a finger through (56,15), (56,80), (106,80) and (106,90), a cell every 8 ms, which takes a second.

**The right answer.** The line goes round both corners, and costs about 121.8 inches. README.md says that it "passes less than 3 inches from every place that the hand has been", and lists that as proved. At full speed, it was never more than 1.4 inches off.

**What it did.** In six tries out of six, the saved line missed the finger's path, by 3.2 to 8.5 inches, and cost 115.2 to 117.8. The browser had reported every one of the 125 moves, in 12 to 16 batches. It also missed by over 3 inches in three tries of six at half the finger's speed, and in two of six with the CPU slowed by 4 times. With a mouse and the CPU slowed by 6 times, a one-second circle round the Study's bed came out as a hexagon, 5.4 inches off. The chalk and the score are right for the line that's left. I had no real phone, and this Chromium paints without a GPU, so I can't say how slow a phone has to be.

### Bug 3: the room vanishes when the browser's graphics restart

**Input.** Draw (40,40), (40,80) in the Garret. Make Chromium restart its graphics process, as it does after a crash, by sending `Browser.crashGpuProcess` from DevTools. It tells the page that each canvas was lost, and then restored.

**The right answer.** The room is shown again, since the game is still running, and its walls still count.

**What it did.** The floor, walls, furniture, bed, chalk and Grub's portrait stayed blank, with no message. Only Grub, his dots, the sleeper's face and the cursor came back. The next stroke brought the chalk back, but the furniture stayed invisible, even after a night. Going to another room and back restored it all.

### For the owner to decide

1. **A dare's hints can't be hidden by their button until every one has been shown.** With a dare of 60 dots, it took 60 clicks to get "Hide the hints". Escape doesn't hide them.
2. **Once a guest's drawing lasts until dawn, the line stops speaking of the friend.** Peeking then gives "That will hold them. Blow out the candle!", and not the ticket's "Your friend chalked the golden marks", even though the dare isn't beaten yet. A dare whose furniture lasts until dawn by itself opens with those words.
3. **The thumb's 3 inches are paid for each pass of a line that was gone over.** On (40,40) to (40,80), back, and down again in one stroke, a rub at (44,60) costs 3.0 inches, where it costs 1.0 on a single pass. This belongs with README.md's open question.

### What else I tried

All of it was on the built page, in Chromium, and I found nothing more.

- Thirty window sizes from 320 by 568 to 2560 by 1300, with all eight tabs. Double taps on the night's buttons on three phones and a tablet. Forced colors.
- Shortcuts before any click, after the focused button was disabled or removed, in the lesson and in the chalk field. The order of Tab, a held Enter, and Space during a drag. Twelve odd or borderline amounts of chalk.
- A pen, a right click during a stroke, and a resize during a stroke.
- Leaving the page and coming back after another tab had drawn. Back and Forward over a dare's link. A tab that was frozen during a night.
- Storage that's blocked outright, with a dare. A clipboard that refuses. A dare with no strokes.
- 205 changes, of which just 200 could be undone. That a refusal and a lost night start their sounds, and start none with the sound off.
