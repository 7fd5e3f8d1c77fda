# Chalk Until Cockcrow

A drawing puzzle for the browser. An apprentice's chalk circle only works if it has an opening, so you can't keep the imps out. Draw curls and baffles that join up with the furniture, until their shortest way to the bed lasts from midnight to dawn.

Drag on the floor to draw, and the imps' routes and your score follow as you go. The ruler draws straight lines, and the rag rubs a stroke out. Then blow out the candle and watch the night. There are six rooms, each with hints, and the browser keeps your drawings. A finger or the keyboard works too, and the ? button lists the keys.

    stet run --watch                  # serves it at http://127.0.0.1:8080
    stet prove --thorough             # proves the claims
    stet test --thorough --scripts    # runs the tests, which need Chromium
    stet release                      # writes the site to site/dist

It's written in Stet, whose pages are experimental. It has only been tried in Chromium.

## The rules

1. Each imp takes a shortest route on the room's grid, for its own width.
2. A stroke that would seal any imp away from the bed is refused.
3. Erasing returns exactly the chalk that the stroke cost.

SPEC.md leaves the rest open, and this is what was decided.

- The grid is 160 cells by 120, and the page calls a cell an inch. An imp steps to any of eight neighbors, and a diagonal step counts as 1.4. It has arrived when its middle is on the bed.
- An imp is a disc 3, 5 or 9 cells wide. Fatter ones walk faster, or only the thinnest would matter. Imps don't get in each other's way.
- A stroke costs its length on bare floor and 3 inches more, so that a row of dots saves little against the thinnest imp. It stops where the chalk runs out, and leaves no mark on furniture or the bed. The rag takes a whole stroke at a time.
- A refusal names the widest imp that the stroke would seal out, and asks for a gap of that imp's width. The warning while the stroke is held names the same imp.
- The score is the whole minutes until the first imp arrives, up to the night's 360. An imp that arrives on the stroke of six is too late. A room's best also counts the minutes to spare, and is set when a night is watched or skipped to its end.
- A lost night's verdict names the imp that got there first, even if another was due in the same minute.
- Undo starts afresh in each room. It also does if another tab draws in the same room, since this one then takes that drawing.

## What's proved

These hold for every room and every drawing. The page keeps its chalk in a `Drawing` (site/src/rules/drawing.stet), so no handler can break them.

- Every imp has a route from its hole to the bed, and no way that's wide enough for it is shorter. So no drawing seals an imp out.
- At no step of its route does an imp's body lie over chalk, furniture or a wall.
- A refused stroke changes nothing, and the reason for it is true: it marks no floor, it costs more than is left, or the imp that's named would really have no way in, while every wider imp would still have one. Cutting a stroke short where the chalk runs out comes before that, and is only tested.
- Drawing takes just the stroke's cost. Erasing gives just that back, leaves the other strokes alone, and is never refused. The chalk in hand and on the floor always adds up to the room's allowance.
- The score is the quickest imp's time, or the whole night if that's less.

The proofs are about calls that return, so they don't say that a search ends, or how soon.

## What's only tested

- The definitions that the claims share with the code: the shapes of imps and furniture, and the length of a step. Routes are compared with a plain search that has its own discs and steps.
- That each room can be won with its chalk, by drawing its hints.
- That a ring or a wall is drawn once it has the gap that its refusal asked for. The gap still has to be where the imps can get to it.
- Turning a pointer's or a key's moves into a stroke, and finding the stroke under the rag.
- What the page shows: its figures, its words, the night's clock, and sample pixels of the furniture, chalk, routes and imps.
- Undo, saving, two tabs at once, and gestures that are interrupted. A saved drawing is drawn again under the rules when it's read.

Nothing checks what the sounds are like.

## The code

site/src/rules has the rules, with no vars or views. site/src/paint has the pictures. Beside them, game.stet, hand.stet and vigil.stet keep the drawing, the gesture and the night, and the other files are the views and the rooms.

The page uses Stet's look, icons, tabs, dialog, tooltips, shortcuts and extra/undo. It leaves out toasts, since a warning has to come and go with the stroke that's being held, and not with a timer.
