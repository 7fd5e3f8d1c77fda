# Chalk Until Cockcrow

This is a drawing puzzle for the browser. An apprentice's chalk circle only works if it has an opening, so you can't keep the imps out. Instead you draw walls that join up with the furniture, until the imps' shortest way to the bed lasts from midnight to dawn. There are six rooms to win, and a Spare Room that you can furnish and send to a friend as a dare.

The game has three main rules, and all three are proved for every room and every drawing.

1. Each imp takes a shortest route on the room's grid, for its own width.
2. A stroke that would seal any imp away from the bed is refused.
3. Erasing returns exactly the chalk that the stroke cost.

It's only tested that your gestures reach the right rule, that the page shows its answer, and that the browser keeps your drawings.

## Start it

You need Stet and node. Run this in the project's folder, and open http://127.0.0.1:8080.

    stet run --watch

## Win your first night

You begin in the Garret, with 320 inches of chalk. The green dots show how the imp Grub will get to the bed. That takes 88 minutes, and the night has 360. The golden circle is the first hint of one way to win, but these two strokes are quicker to draw.

          [wardrobe]
                  |          [ chest ]
                  |                 |
    Grub          |   [bed]         |
                  |                 |
                  +----------+      |
                             [  desk  ]

Drag from the wardrobe down past the bed, across, and down onto the desk. Then drag from the desk up onto the chest. Begin and end each stroke on the furniture, so that it leaves no crack.

A mouse or a finger gives slightly different figures each time, but the keyboard gives just these. Keep the mouse off the room, press Tab five times to reach the room, and then press these keys.

| Keys | What they do | Chalk left | Grub is due |
|-|-|-|-|
| Left 6 times, Up 11 times | The hand goes to the wardrobe. | 320.0 inches | 1:28 am |
| Space, Down 16 times, Right 12 times, Down 2 times, Space | It draws the first wall. | 200.2 inches | 5:09 am |
| Right 6 times, Space, Up 14 times, Space | It draws the second wall. | 142.2 inches | 7:02 am |

Now press B to blow out the candle. The night takes 15 seconds, and ends with "Cock-a-doodle-doo!" and 62 minutes to spare. The Garret earns a sun, and you can go on to the Scullery.

The ruler draws straight lines, the rag rubs out a stroke, and the thumb rubs out a bit of one. The ? button lists the keys.

The rest of this page has [the rules in full](#the-rules-in-full), [the known limits](#known-limits), [what's proved](#whats-proved), [what's only tested](#whats-only-tested) and [a guide to the code](#the-code).

## The rules in full

SPEC.md gives the three main rules, and the rest were decided here. Places are (across, down).

### Imps and the night

- The grid is 160 cells by 120, and the page calls a cell an inch. An imp steps to any of eight neighbors, and a diagonal step counts as 1.4. It has arrived when its middle is on the bed.
- An imp is a disc 3, 5 or 9 cells wide. Fatter ones walk faster, or only the thinnest would matter. Imps don't get in each other's way.
- The score is the whole minutes until the first imp arrives, up to the night's 360. An imp that arrives on the stroke of six is too late.
- A room's best also counts the minutes to spare. It's set when a night is watched or skipped to its end, and only a dawn earns a sun.
- An imp's time is given by the clock, and from 1,440 minutes on it's followed by the whole days, as in "12:37 am +1 day".
- A lost night's verdict names the imp that got there first, even if another was due in the same minute. In a dead heat, it names the one that's listed first.
- "On to the …" and "an apprentice no longer" count only the first six rooms, and show only in them.

### Drawing

- A stroke costs its length on bare floor and 3 inches more, so that a row of dots saves little against the thinnest imp. It leaves no mark on furniture or the bed. The rag takes a whole stroke at a time.
- A freehand line follows every move that the browser reports, however it batches them, and goes straight from each to the next. A pointer that's dragged outside the room counts as being at its edge.
- A hand that goes back by less than 3 inches in mid-stroke is only shaking, which costs nothing. Going back further draws, and is paid for, even over the same line.
- A stroke ends where the hand is lifted, or where the chalk runs out. If the hand has come back less than 3 inches along its own line, the overshoot is neither drawn nor paid for. If it's lifted off that line, even by a cell, the stroke goes on from its tip to the hand.
- While a stroke is held, the chalk, the routes, the figures and any warning are what lifting it would give.
- Escape, a shortcut, a button, lost focus and an interrupted touch all give a stroke up. A press on the floor while the keyboard holds a tool down lifts that tool where it had got to, and does nothing more, however it then moves.
- A stroke is refused if it marks no floor, if the chalk runs out before it marks any, or if it would seal an imp out. The refusal names the widest such imp, and asks for a gap of that width. If the chalk would lie under an imp of that name as it stands in its hole, it asks for more room round the mousehole instead.
- A hint shows a stroke from its first mark to its last. The marks are gold, and a fainter gold shows where it passed over furniture, the bed or a wall.

### The thumb

- The thumb acts once, where it's lifted. It chooses the stroke with the nearest mark, or the newest in a tie, and rubs out those of its marks that are 4 inches or less from the hand. With no mark that near, it does nothing.
- Whatever stays is one or more ordinary strokes, in the old one's place in the order. A leftover without a mark is dropped, so if no mark stays, the thumb is the same as the rag.
- The line is rubbed out right up to the chalk that stays, even across furniture, which then no longer counts as passed over. An end that wasn't cut keeps its path.
- A rub gives back the length of line that's gone, measured as drawing measures it, less 3 inches for each leftover after the first. A line that was gone over pays that for each pass. So a small nick can cost chalk, and is refused if there's too little in hand.
- Until the thumb is lifted, the marks that would go are gold, and the line under the room says what the rub would give back or cost. If it would be refused, they're red, and the line warns of that. The chalk left, the routes and the score follow once it's lifted.

### Undo and refusals

- Each stroke, erasure, rub, sweep or furnishing is one step of Undo, unless it changes nothing. Each room keeps its own Undo and Redo, 200 changes deep, until the page is reloaded, so Sweep doesn't ask first.
- Anything that's refused changes nothing. Its reason goes for good when the player changes the floor, asks for a hint, blows out the candle or leaves the room.

### The Spare Room

The Spare Room starts with the Garret's bed, Grub and 320 inches, and has no hints. While the candle is lit, Furnish changes its *layout*, which is the furniture, the bed's place, the mouseholes and the chalk. The strokes stay. A change is refused for the first of these reasons that applies.

1. It breaks a limit. A piece's sides are 8 to 60 inches, and the room has at most 30 pieces, 1 to 4 imps, and 20 to 600 whole inches of chalk.
2. Something would leave the floor, or two things would share a cell. That goes for the pieces, the bed, and the bodies of imps in their holes.
3. It would cover chalk, even with a new imp, or uncover floor that a stroke passed over. Every such stroke turns red.
4. The strokes cost more than the new chalk.
5. With the strokes there, it would seal an imp out. The widest is named.

These rules also hold there.

- A round piece takes the shorter side of the box that's dragged, at its top left. An imp stands at the nearest cell on the outline from (8,8) to (151,111), and the top or bottom wins a tie.
- Leaving the room, blowing out the candle or taking up a drawing tool ends the furnishing.
- The room keeps one best, with the layout that earned it. That best and its sun show only in that layout, and a night in any other replaces them for good. The order in which things were put down makes no difference to a layout.

### Dares

- "Copy a dare" is enabled while the Spare Room's drawing lasts until dawn. The link ends in `#dare=` and then the layout and the strokes, as JSON in URL-safe base64. It shows for as long as the room is as it was copied.
- Opening the link shows the Guest Room, with that layout and a clean floor. The sender's strokes are its hints, which it calls your friend's notes, and the time to beat is worked out from them. Only more whole minutes to spare beat it.
- The Guest Room keeps its drawing and best until a dare with another layout or other strokes replaces it. That doesn't ask first, and can't be undone.
- A link is smudged if it can't be read, breaks a rule of furnishing or drawing, or doesn't last until dawn. It changes nothing, and the line under the room says so until the player next does something. Smudged or not, the dare leaves the address.

### Saves and other tabs

- The browser keeps the latest room, each room's drawing and best, the Spare Room's layout, the dare and the sound switch.
- Each saved drawing, each best and the latest room is read by itself. One that names an unknown room or can't be read is passed over, and so is a best below 0, or a stroke that can't be read. If a room is listed twice, the last entry that can be read counts.
- A saved layout that can't be read, or that breaks a rule with its strokes there, is passed over with its drawing. Only a stroke's path is saved, so if a save is edited to put a piece on part of one, it's read as passing over that piece.
- When an entry is passed over, the next save keeps the old text under the key "progress.replaced". Text that isn't a JSON object gives a fresh start, and is kept under "progress.unread".
- When another tab changes a room, this one takes that drawing, and starts the room's Undo and Redo afresh. A tab that only finds out at its next change adds a new stroke to that drawing, but doesn't rub out or sweep what it hasn't shown. A stroke or a night that was under way in one dare doesn't count toward the next.

### The page

- The page fits windows down to 568 by 280 pixels on their side, and 320 by 568 upright. In any window that's wider than it's tall, the whole room stays in view, and the panel scrolls beside it. If that window is 640 pixels wide or less, the title gives up its place to the tabs.
- A double click, or any longer run of quick clicks, counts as one click on a button that moves the night along or goes on to the next room, wherever the rest of it lands.
- When the browser has restarted its graphics, every picture comes back by itself.

## Known limits

- Stet's pages are experimental. The game has only been tried in Chromium, and never on a real phone.
- A slow device only follows every move if the browser lists the moves in a batch, which Chromium does on https or localhost. Elsewhere the line goes straight to the end of each batch, and may cut corners.
- All the rooms share one saved value. If two tabs save within a few milliseconds, one change may be lost without a word, even in different rooms.
- Dragging the thumb out of the room doesn't always call a rub off, since the hand stops at the edge, where there may be chalk in its reach.
- A hint doesn't show which way its stroke went, or how often, so tracing a dare's hints by hand isn't sure to win it.
- The hints' button only hides them once every one has been shown, which takes 60 clicks for a dare of 60 dots. Escape doesn't hide them, but leaving the room does.
- Once a guest's drawing lasts until dawn, the line under the room says "That will hold them", and no longer speaks of the friend's marks, even if the dare isn't beaten yet.

## What's proved

These are proved for every room and every drawing, in one tab unless another is mentioned. The proofs are about calls that return, so they don't say that a search ends, or how soon. Those about a press, about entering a room and about when the page saves also rely on Stet's experimental model of a page.

- **Every imp has a shortest route.** So no stroke, furnishing, Undo, save or link seals one out. Its body, a disc of its width, never lies over chalk, furniture or a wall, and a step counts its true length, rounded down to a tenth of a cell.
- **A line never skips a cell.** At each freehand move its tip goes to the hand, unless the hand only shook, and nothing behind the tip changes. Lifting ends it at the hand, and takes off nothing but an overshoot. No press begins a stroke while another is under way.
- **A line from `trail_through` passes less than 3 inches from each corner that it's given.** The ruler and the master's hints use that function. A freehand line is built by `Trail.extend` directly, so this proof doesn't cover it.
- **A stroke is drawn as far as the chalk can pay, and takes just its cost.** It's refused just when the rules say so, for a true reason that names the right imp.
- **Chalk is never made or lost.** What's in hand and on the floor always adds up to the room's allowance. Erasing never fails, gives back just the stroke's cost, and leaves the others alone. Sweeping gives it all back.
- **The thumb takes just the marks that the rules say, and adds none.** The leftovers have the stroke's other marks, in order and in its place, and each has a mark, and costs what its path would cost to draw. The refund and the refusal are as the rules say.
- **A hint has just its stroke's cells from the first mark to the last,** with the marks apart from the rest.
- **Each change to the floor is one step of Undo, and leaves nothing to redo.** Undo then brings back just the floor from before it, and Undo and Redo reverse each other. A refusal changes neither the floor nor what can be undone, and nor does furnishing outside the Spare Room.
- **Each room keeps its own drawing, Undo and Redo,** and the six keep their plans. If another tab or a new dare has changed what's saved, coming back gives that drawing instead, with nothing to undo or redo. No old refusal comes back.
- **A layout always keeps the limits,** with everything on the floor, and no cell shared. Furnishing never changes a stroke's marks or cost. A refusal for disturbing a stroke, too little chalk or sealing an imp out is true, is the first that applies, and names the right strokes or imp. A mousehole is as near to the press as any on the outline.
- **A dare reads back with the layout, strokes and first arrival that were sent.** Any that opens can be won by repeating its sender's strokes exactly. Opening one touches no other room. The same dare keeps the Guest Room's drawing and best, and another wipes both.
- **The `Ledger`, which is the page's record of progress, gives back what it was given.** A drawing has the same layout, strokes, chalk left and times. Saving a drawing or a best touches no other room.
- **After a night, the best is its first arrival or the old best in that layout, whichever is greater.** Only a dawn earns a sun, and a replaced dare's night sets no best. Playing never lowers or forgets a best in the six rooms, and the Spare Room's shows only in the layout of its latest night.
- **The page saves only what the rules list,** and a best only when a night ends. It reads what's saved again before it saves a drawing.
- **The score is the quickest imp's time, or the whole night if that's less.** The clock starts at 0, never passes the score, and stops on it, and no two minutes are written the same. Each imp has taken just the whole steps that its pace allows, and none is on the bed before the night is over.
- **The verdict names an imp just when the score is short of dawn.** No imp is ahead of that one, it's on the bed when the night ends, and the time that's given is the score.

## What's checked as it runs

- Each time that a room is opened, the game checks that its own furniture seals no imp out. A test opens all six rooms, and a saved layout or dare is searched as it's read.
- Each time that the rag is used, the game checks that its stroke is one of the drawing's. It's proved that the search under the rag finds just the nearest stroke in reach, but not that the hand passes that on.

## What's only tested

Tests check each of these things, and no proof does. Nothing checks what the sounds are like.

- **The claims share some definitions with the code.** These are the shapes of the furniture, which cells are neighbors or bare floor, what counts as a shake, the imps' paces, a stroke's extra 3 inches, how a clock writes a time, whether a drawing is still the one that's saved, and whether two layouts or dares are the same. Routes are also compared with a plain search that has its own discs and steps.
- **The rooms can be won.** Each of the six is won by drawing its hints, and the Garret by the keys above. A ring or a wall is drawn once it has the gap that its refusal asked for, though the imps still have to be able to get to that gap.
- **Buttons and gestures use the right rule.** That covers turning a pointer's or a key's moves into cells, straight and smoothed lines, where the thumb acts, which furnishing a gesture stands for, double clicks, interrupted gestures, and when a refusal goes.
- **A freehand line passes less than 3 inches from every place that the hand has been.** The same moves give the same line in any batches, by mouse or finger. A script has Chromium batch them, by keeping the page busy.
- **The thumb's leftovers begin and end in the right places,** and there are no more of them than there have to be. They're compared with a plain model.
- **A furnishing does what was asked,** and one that fits the floor and the limits isn't refused for breaking them.
- **Long runs of changes, undos and redos agree with a plain list of versions,** and stay in their room. The page puts each room's Undo away as it leaves, and asks for it on coming back.
- **A dare's link is copied, and is taken from the address bar.** The verdict says whether the dare is beaten.
- **Progress survives a reload.** The four short functions in progress.stet use the `Ledger`'s rules, the saved JSON reads back, and a bad entry costs the others nothing. The last two are tried on generated ledgers, and on a list of bad layouts and dares.
- **Two tabs keep each other's strokes,** and a replaced dare's strokes stay out of the new one.
- **The page shows the right answers.** Tests read its figures and words, how fast the night passes, an imp's place between two steps, and sample pixels of the furniture, chalk, hints, routes, imps and a held piece. The smallest pictures stay on their pieces, and larger ones were only looked at.
- **The page fits a phone either way up,** and a finger can reach its buttons without drawing. That's tried in about 50 sizes of window.
- **Every canvas has the same pixels after Chromium's graphics process is crashed,** in the evening and at a verdict. During a night, only sample pixels are read.
- **The page's state stays in step.** Every change is saved, a held line ends under the hand, and the night that's playing belongs to the drawing on the floor, and ends before its verdict shows. These are checked after every event in every page test.

## The code

    stet prove --thorough             # proves the claims
    stet test --thorough --scripts    # runs the tests, which need Chromium and node
    stet release                      # writes the site to site/dist

The program is in site/src. Its rules/ folder has the rules and their claims, with no vars or views, and paint/ has the pictures. The files beside them hold the state and the views.

- game.stet keeps the drawing in a `Visit` and the rooms that were left in a `House`, and follows other tabs.
- hand.stet keeps the gesture in a `Trail`. pointer.stet and keys.stet move the hand, and picture.stet says what the stage shows.
- vigil.stet keeps the night in a `Playback`.
- progress.stet keeps what's saved in a `Ledger`, which rules/salvage.stet reads.
- workbench.stet has the tools for furnishing, and dares.stet copies and opens links.

The page tests share their steps in player.tests, and all the tests share the rooms in rules/samples.tests. The scripts in test/ drive Chromium for what a page test can't make it do.

The page uses Stet's look, icons, tabs, dialog, tooltips, shortcuts and extra/undo. It leaves out toasts, since a warning has to come and go with the stroke that's being held, and not with a timer. The kinds of furniture and the breeds are plain words, so they're in the browser's own lists.
