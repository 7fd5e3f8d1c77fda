# Chalk Until Cockcrow

A drawing puzzle for the browser. An apprentice's chalk circle only works if it has an opening, so you can't keep the imps out. Draw curls and baffles that join up with the furniture, until their shortest way to the bed lasts from midnight to dawn.

Drag on the floor to draw, and the imps' routes and your score follow as you go. The ruler draws straight lines, the rag rubs a stroke out, and the thumb rubs out a bit of one. Then blow out the candle and watch the night. There are six rooms, each with hints, and the browser keeps your drawings. You can also furnish a Spare Room of your own, and send it to a friend as a dare. A finger or the keyboard works too, and the ? button lists the keys.

    stet run --watch                  # serves it at http://127.0.0.1:8080
    stet prove --thorough             # proves the claims
    stet test --thorough --scripts    # runs the tests, which need Chromium and node
    stet release                      # writes the site to site/dist

It's written in Stet, whose pages are experimental. It has only been tried in Chromium.

The smallest windows that it fits are 568 by 280 pixels on its side, and 320 by 568 upright. In any window that's wider than it's tall, the whole room stays in view, and the panel scrolls beside it. If that window is 640 pixels wide or less, the title gives up its place to the tabs.

## The rules

1. Each imp takes a shortest route on the room's grid, for its own width.
2. A stroke that would seal any imp away from the bed is refused.
3. Erasing returns exactly the chalk that the stroke cost.

SPEC.md leaves the rest open, and this is what was decided.

- The grid is 160 cells by 120, and the page calls a cell an inch. An imp steps to any of eight neighbors, and a diagonal step counts as 1.4. It has arrived when its middle is on the bed.
- An imp is a disc 3, 5 or 9 cells wide. Fatter ones walk faster, or only the thinnest would matter. Imps don't get in each other's way.
- A stroke costs its length on bare floor and 3 inches more, so that a row of dots saves little against the thinnest imp. It stops where the chalk runs out, and leaves no mark on furniture or the bed. The rag takes a whole stroke at a time.
- A freehand line follows every move that the browser reports, however it batches them, so it's the same on a slow device. That takes a browser that lists the moves in a batch, which Chromium does for a page on https or localhost. Elsewhere the line goes straight to the end of each batch.
- A stroke ends where the hand is lifted, unless the chalk ran out. If the hand has come back less than 3 inches along its own line, the overshoot is neither drawn nor paid for. If it's lifted off that line, even by a cell, the stroke goes on from its tip to the hand. The chalk, figures and warning that show while it's held are what lifting would give.
- In mid-stroke, a hand that goes back by less than 3 inches is taken to be shaking, which costs nothing. Going back further draws, and is paid for, even over the same line.
- A press on the floor while the keyboard holds a tool down lifts that tool where it had got to, and does nothing more, however it then moves. Escape, a shortcut, a button, lost focus and an interrupted touch give a stroke up.
- A refusal names the widest imp that the stroke would seal out, and asks for a gap of that imp's width. If the stroke's chalk would lie under an imp of that name as it stands in its hole, it asks for more room round the mousehole instead. The warning while the stroke is held names the same imp.
- A refusal goes for good when the player changes the floor, asks for a hint, blows out the candle or leaves the room.
- A hint shows a stroke's marks in gold, and in a fainter gold where it passed over furniture, the bed or a wall between two of them. Nothing shows before its first mark or after its last.
- The score is the whole minutes until the first imp arrives, up to the night's 360. An imp that arrives on the stroke of six is too late. A room's best also counts the minutes to spare, and is set when a night is watched or skipped to its end.
- An imp's time is given by the clock, and from 1,440 minutes on it's followed by the whole days, as in "12:37 am +1 day".
- A double click on a button that moves the night along, or on to the next room, counts as one click, wherever its second half lands. So does any longer run of quick clicks.
- A lost night's verdict names the imp that got there first, even if another was due in the same minute. In a dead heat, it names the one that's listed first.
- When the browser has restarted its graphics, every picture comes back by itself, and the game goes on as it was.
- Each room keeps its own Undo and Redo, 200 changes deep, until the page is reloaded, so Sweep doesn't ask. They start afresh in a room whose drawing another tab has changed, since this one then takes that drawing. A tab that only finds out at its next change adds a new stroke to that drawing, but doesn't rub out or sweep what it hasn't shown.
- Each saved drawing, each best and the latest room is read by itself. One that names an unknown room or can't be read is passed over, as is a best below 0, and the next save keeps the old text under the key "progress.replaced". If a room is listed twice, the last entry that can be read counts. Text that isn't a JSON object gives a fresh start, and is kept under the key "progress.unread".
- All the rooms share one saved value. So if two tabs save within a few milliseconds, one change may be lost, even in different rooms.

### The thumb

- It acts once, where it's lifted. It takes the stroke with the nearest mark, the newest in a tie, and rubs out just those of its marks that are 4 inches or less from the hand. With no mark that near, it does nothing. Each rub is one step of Undo.
- Whatever stays is one or more ordinary strokes, in the old one's place in the order. A leftover without a mark is dropped.
- The line goes right up to the chalk that stays, even across furniture, so that furniture no longer counts as passed over. An end that the thumb didn't cut keeps its path.
- It gives back the length of line that's gone, measured on bare floor as drawing measures it, less 3 inches for each leftover after the first, even on a line that was gone over. If no mark stays, it's the same as the rag.
- So a small nick in the middle of a line can cost chalk. If there's too little in hand for that, the rub is refused, and changes nothing.
- Until it's lifted, the marks that would go are gold, and the line under the room says what the rub would give back or cost. If it would be refused, they're red, and the line warns of that. The chalk left, the routes and the score follow once it's lifted.

### The Spare Room

It starts with the Garret's bed, Grub and 320 inches, and has no hints. While the candle is lit, Furnish changes its *layout*: the furniture, the bed's place, the mouseholes and the chalk. The strokes stay, and each change is one step of Undo. A refused change does nothing, and gets the first reason that applies:

1. It breaks a limit: sides of 8 to 60 inches, 30 pieces, 1 to 4 imps, 20 to 600 whole inches of chalk.
2. Something would leave the floor, or two things would share a cell: pieces, the bed, or the bodies of imps in their holes.
3. It would cover chalk, or uncover floor that a stroke passed over. Every such stroke turns red. A new imp that would stand on chalk counts as covering it.
4. The strokes cost more than the new chalk.
5. With the strokes there, it would seal an imp out. The widest is named.

- A round piece takes the shorter side of the box that's dragged, at its top left. An imp stands at the nearest cell on the outline from (8,8) to (151,111), and the top or bottom wins a tie.
- A change that leaves the layout as it was is no step of Undo. Leaving the room, blowing out the candle or taking up a drawing tool ends the furnishing.
- The room keeps one best, with the layout that earned it. That best and its sun show only in that layout, and a night in another replaces it. The order in which things were put down makes no difference to a layout.
- A saved layout that can't be read, or that breaks a rule with its strokes there, is passed over with its drawing. A saved stroke that can't be read is just left out, as in any room. Only a stroke's path is saved, so if a save is edited to put a piece on part of one, it's read as passing over that piece.
- "On to the …" and "an apprentice no longer" count only the first six rooms, and show only in them.

### Dares

- "Copy a dare" is enabled while the Spare Room's drawing lasts until dawn. The link ends in `#dare=` and then the layout and the strokes, as JSON in URL-safe base64. It shows for as long as the room is as it was copied.
- Opening it shows the Guest Room, with that layout and a clean floor. The sender's strokes are its hints, which it calls your friend's notes, and the time to beat is worked out from them. Only more whole minutes to spare beat it.
- The Guest Room keeps its drawing and best until a dare with another layout or other strokes replaces it. A stroke or a night that another tab was in the middle of doesn't count toward the new dare.
- A link that can't be read, breaks a rule of furnishing or drawing, or doesn't last until dawn is smudged, and changes nothing. The line under the room says so until the player next does something. Smudged or not, the dare leaves the address.

## What's proved

These are proved of the game's rules (site/src/rules), for every room and every drawing. Three limits apply to all of them:

- That a button or a gesture uses the right rule, and that the page shows its answer, is only tested.
- The proofs are about one tab. What happens when another tab changes the room is only tested, except where it's mentioned.
- "The hand" is a cell in the room. A pointer that's dragged outside counts as being at the room's edge.

**Routes**

- Every imp has a route from its hole to the bed, and no way that's wide enough for it is shorter. So no drawing seals an imp out.
- At no step of its route does an imp's body lie over chalk, furniture or a wall. That body is a disc of the imp's width, and a step counts its true length, rounded down to a tenth of a cell.

**Chalk**

- A line never skips a cell. As it's drawn freehand, its tip follows the hand, unless the hand only shook, and nothing behind the tip changes.
- Until it's lifted, a freehand line passes less than 3 inches from every cell that it's been given. That the page gives it every place that the hand has been, in order and however the browser batches the moves, is only tested. Between two places that the browser reports, the hand is taken to have gone straight.
- When the hand is lifted, the line runs from where it began to the hand. A hand that has come back less than 3 inches along its own line takes off just that overshoot. Otherwise the whole line is kept.
- No press begins a stroke while another is under way.
- A stroke is cut short at the last cell that the chalk can pay for. If it's allowed, just that stroke is added, and just its cost is taken.
- A stroke is refused only if it marks no floor, the chalk runs out before it marks any, or it would seal an imp out. It then changes neither the floor nor what can be undone.
- A refusal's reason is true, and the imp that it names is the widest that would be sealed out. It blames a mousehole just when the chalk would lie under an imp of that name in its hole.
- Erasing gives back just the stroke's cost, leaves the other strokes alone, and never fails or panics. Sweeping gives it all back. The chalk in hand and on the floor always adds up to the room's allowance.

**The thumb**

- It adds no mark, and takes none that's more than 4 inches from the hand or on another stroke.
- It chooses the stroke with the nearest mark, the newest in a tie, and takes all of that stroke's marks that are in reach. With none in reach, nothing changes.
- The leftovers have the rest of that stroke's marks, in order, and take its place. Each has a mark, and costs what its path would cost to draw. Where their paths begin and end is only tested.
- It gives back the length that's gone, less 3 inches for each leftover after the first, or plus 3 if there's none. So the chalk still adds up to the room's allowance. That it makes no more leftovers than it has to, at 3 inches each, is only tested.
- A rub is one step of Undo. It's refused just when it would cost more chalk than is in hand, and then changes neither the floor nor what can be undone.

**Rooms and undo**

- In each of the six rooms, the drawing is always on that room's plan, even after an undo or a redo. Leaving or entering a room touches no other room's Undo or Redo.
- Coming back to a room gives the drawing, Undo and Redo that were left there. If another tab or a new dare has changed what's saved for that room, it gives the saved drawing instead, with nothing to undo or redo. Either way, no old refusal comes back.
- Undo, straight after a change, brings back just the floor from before it. Redo reverses an undo, and Undo a redo. A change leaves nothing to redo.

**Furnishing**

- No furnishing, Undo, save or link gives a room where an imp is sealed out, since every drawing has a route for every imp.
- The Spare Room's and the Guest Room's layouts always keep the limits. Everything in them is on the floor, and no two things share a cell.
- Furnishing never changes a stroke's marks, or what erasing it returns.
- A change that's allowed is one step of Undo, unless it changes nothing. One that's refused, or tried in another room, changes neither the floor nor what can be undone.
- A change is refused for disturbing a stroke, for too little chalk or for sealing an imp out only when that's true, and no earlier reason applies. The refusal names just the strokes that are in the way, or the widest imp.
- The cell that's found for a mousehole is as near to the press as any on the outline.

It's only tested that a change does what was asked, and that one which fits the floor and the limits isn't refused for breaking them.

**Dares**

- A dare's text reads back with exactly the layout, strokes and first arrival that were sent.
- Any dare that opens can be won with its chalk, by repeating its sender's strokes exactly. It isn't proved that tracing the hints by hand will do, since a hand may stray, and a hint doesn't show which way its stroke went, or how often.
- Opening a dare touches no other room's layout, drawing or best. The same dare again keeps the Guest Room's drawing and best, and a different one wipes both.

Copying the link, and taking it from the address bar, are only tested.

**Hints**

- In any room, a hint has every cell that its stroke passed over from its first mark to its last, and no other. The ones that aren't bare floor are kept apart from its marks. That the page paints them all, and those in a fainter gold, is only tested.

**Saving**

- A drawing that's written as text reads back with the same strokes, the same chalk left and the same time for each imp.
- Saving a drawing or a best touches no other room. A saved drawing comes back with the same layout and strokes.
- Once a dare has been replaced, a night of it sets no best. That its strokes stay out of the new dare is only tested.
- After a night, the room's best is the first imp's time or the old best in that layout, whichever is greater. Only a dawn earns a sun.
- Playing never lowers or forgets a best in the six rooms. The Spare Room's best shows only in the layout that earned it, and a night in another layout replaces it.
- The page saves only the latest room, a drawing with its layout, a best, a dare and the sound switch, and a best only when a night ends. That the four short functions in progress.stet then use the rules above is only tested.
- A tab reads what's saved again before it saves a drawing. That it then keeps another tab's strokes is only tested.

These are about the page's record of progress, the `Ledger`. That the record itself survives a reload, in the browser's storage, is only tested.

**The night**

- The score is the quickest imp's time, or the whole night if that's less.
- Two different minutes of arrival are never written the same.
- The night's minute starts at 0, never passes the score, and stops on it.
- At each moment, an imp has taken just the whole steps that its pace allows. None is on the bed before the night is over.
- The verdict opens with an imp's name just when the score is short of dawn. No imp is ahead of that one, it's on the bed when the night ends, and the time that's given is the score.

The proofs are about calls that return, so they don't say that a search ends, or how soon. Those about a press, about entering a room and about when the page saves also rely on Stet's experimental model of a page.

## What's checked as it runs

- That a room's own furniture seals no imp out. A test opens all six rooms, and a saved layout or dare is searched as it's read.
- That the stroke to be erased is one of the drawing's. It's proved that the search under the rag finds the nearest stroke within its reach if there is one, and no other, but not that the hand passes that on.

## What's only tested

- The definitions that the claims share with the code: the shapes of the furniture, which cells are neighbors or bare floor, what counts as a shake, whether a drawing is still the one that's saved, whether two layouts or dares are the same, the imps' paces, a stroke's extra 3 inches, and that a time is written as a clock would give it. Routes are also compared with a plain search that has its own discs and steps.
- That each of the six rooms can be won with its chalk, by drawing its hints.
- That a ring or a wall is drawn once it has the gap that its refusal asked for. The gap still has to be where the imps can get to it.
- Turning a pointer's or a key's moves into cells, that a line is straight and a shaky one is smoothed, and that the thumb acts where it's lifted.
- That the same moves give the same line in any batches, by mouse or finger, and that it passes less than 3 inches from each of them. A script has Chromium batch them, by keeping the page busy.
- The paths of the thumb's leftovers, which are compared with a plain model.
- Which furnishing a gesture stands for, what a held piece shows, and whether a dare is beaten.
- That the page fits a phone either way up, and that a finger can reach its buttons without drawing. That's tried in about 50 sizes of window.
- That the smallest pictures stay on their pieces. Larger ones were only looked at.
- What the page shows: its figures, the rest of its words, how fast the night passes, an imp's place between two steps, and sample pixels of the furniture, chalk, routes and imps.
- That every canvas has the same pixels after Chromium's graphics process is crashed, in the evening and at a verdict. During a night, sample pixels are read.
- Long runs of changes, undos and redos, which are compared with a plain list of versions, and that they stay in the room. So is that the page puts each room's Undo away as it leaves, and asks for it on coming back.
- That every change is saved, that the line that's held ends under the hand, and that the night that's playing belongs to the drawing on the floor and has ended before its verdict shows. These are checked after every event in every page test.
- That the saved JSON reads back, and that a bad entry in it costs the others nothing. Both are tried on generated ledgers, and on a list of bad layouts and dares.
- Reloading, two tabs at once, double clicks, when a refusal goes, and gestures that are interrupted.

Nothing checks what the sounds are like.

## The code

site/src/rules has the rules, with no vars or views. site/src/paint has the pictures. Beside them, game.stet keeps the drawing in a `Visit` and the rooms that were left in a `House`, hand.stet the gesture in a `Trail`, vigil.stet the night in a `Playback`, and progress.stet what's saved in a `Ledger`. workbench.stet has the tools for furnishing, and dares.stet copies and opens links. The other files are the views and the rooms. The scripts in test/ drive Chromium for what a page test can't make it do.

The page uses Stet's look, icons, tabs, dialog, tooltips, shortcuts and extra/undo. It leaves out toasts, since a warning has to come and go with the stroke that's being held, and not with a timer. The kinds of furniture and the breeds are plain words, so they're in the browser's own lists.
