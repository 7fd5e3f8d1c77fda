# Reviews

## 2027-01-08, at 7a35bfe

I found one small bug, and none in the three rules. Cells are (across, down).

### The bug: an imp that's more than a day away is shown as due tonight

**Input.** With nothing saved, furnish the Spare Room: give Needle a mousehole at (8,8), remove Grub's, drag the bed from (80,60) to (146,102), and set 600 inches of chalk. With the ruler, draw (0,14) to (151,14), (159,22) to (8,22), and (0,30) to (151,30). Needle is due at 4:57 pm. Then draw (159,38) to (15,38).

**The right answer.** Needle now takes 1,477 minutes, as the verdict's "1,117 minutes to spare" confirms. His row has to show that this is after dawn, and later than before, since the score is the minutes until the first imp arrives.

**What it did.** His row says "12:37 am", just as it would for an imp that takes 37 minutes. That's above a scale from "midnight" to "cockcrow, 6 am", and under a score of 360. Only the color and the bar say otherwise. The score, the best and the verdict are right. A line in night.tests expects the clock to wrap like this.

### For the owner to decide

I saw each of these. They look deliberate, or could fairly be wanted.

1. **A new dare wipes the Guest Room without asking.** I beat a dare with 360 + 71, opened a second link, and opened the first again. Its drawing and best were gone, and neither Back nor Undo brought them back.
2. **One night in another layout wipes the Spare Room's best.** With a best of 360 + 62, I changed the chalk from 320 to 321, played a night, and undid the change. The best was gone, and has to be earned again.
3. **Splitting a stroke with the thumb costs 3 inches,** which is README.md's open question. On (40,40) to (40,80), a rub at (40,60) takes 10 inches of line and gives back 7.0, and one at (44,50) costs 1.0.
4. **A dare's hints don't show where a stroke crossed furniture.** In the ticket's case 7, with Needle at (8,30) in Grub's place and 177 inches, I drew both walls as one stroke across the desk. The friend sees two golden lines. Tracing them as two strokes runs out of chalk, and gives 9:11 am against the sender's 10:12.
5. **Dragging the thumb out of the room doesn't always call a rub off.** The hand stops at the room's edge. After drawing (130,60) to (159,60), I lifted the thumb over the panel, 35 inches past the last mark and level with it, and that mark went. The page did offer the rub first.
6. **Two tabs that save at the same instant lose a change without a word.** I lifted a dot in two rooms at once, 20 times, and one room lost all 20. It took a script to be that quick.

### What I tried

All of it was on the built page, in Chromium.

- 3,575 random steps in the six rooms and the Spare Room: ruler, freehand, rag, thumb, furnishing, Undo, Redo, Sweep, nights and reloads. After each, the chalk, the score, every imp's time and the saved strokes matched a separate model with its own search. The model took freehand paths from the save, and checked only where they end.
- The largest room, with 30 pieces, 4 imps and 196 dots. A stroke or a rub took under 0.2 s. Every kind of furniture at its smallest and largest, and a bed next to a mousehole.
- Links that were cut short, had punctuation after them, broke a limit or were deeply nested. Each was smudged, and changed nothing. One with 1.4 million steps opened in 3 s, and didn't hold up the other rooms.
- Saves that were cut short, edited, or cleared during a dare, and storage that was full. Two tabs in one room, during a rub and during a night.
- The thumb by touch on a phone, and double clicks on the Spare Room's buttons at five window sizes.
