# The Biggest Possible Sofa

Steer an oversized block of foam round a bend while the walls shave it down, and keep the largest sofa you can. It's the moving sofa problem as a puzzle, with four corridors and three stars to earn in each, and a hallway that you build yourself.

- **Drag a numbered pose** to slide it, or a white knob to turn it. The fields and the keys (see Help) make finer moves. A route has from one to nine poses, between a fixed start and finish.
- **Play** the trip, or drag along the chart of what each moment costs. **Show me** goes to the costliest moment, with its cells in red.
- **Nudge it** takes the movers' suggestion. Nudges are small, and can get stuck short of the third star.
- In **Your Hallway**, type or step a width, or drag an inner wall or the door's edge, to see what would get round your own corner and through your own door.
- **Try it in…** carries your poses from The Corner, The Squeeze or Your Hallway to either of the other two.
- What's left is upholstered as you go. Your routes and best sofas are saved in the browser, and **Share** copies a link. Opening one shows its route in that tab alone, and **Undo** goes back to the one you had, even after a reload. Once you change it, it's saved as your current route, in every tab, but counts only toward **Best from a link**, and Undo can still reach yours.

It's written in Stet, whose pages are experimental. It has only been tried in Chromium, where touch screens were emulated. These commands need Node 22.15 or later, and some tests need Chromium.

    stet run --watch    # serves the page
    stet test           # runs the tests
    stet prove          # proves the claims
    stet release        # writes the site to site/dist

## The rules

The block is 170 by 50 cells, each 2 cm square. From one pose to the next it slides and turns at a steady rate, over 20 moments. That glide is carved as a chain of short, straight steps. So now and then a turning block loses a cell that would have missed a wall by under a millimeter, or keeps one that would have grazed it by under 0.2 mm.

**Only foam that gets all the way through counts.** A sofa has got through when it could slide straight on down the last hall from its finish, as far as you like, without losing a cell. Every finish is far enough along for that, and has the whole block in view. The Squeeze's last hall is narrower than the block, so its trip has one more fixed stop after your poses, the *lineup*. From there the block slides 25 cm straight on to the finish, and the wall shaves off any arm that's hooked over the inner corner, like any other foam.

**Each cell outside the sofa is charged to one moment,** unless it was trimmed before the trip: the first at whose end it has been shaved off, or is no longer joined to the final sofa's cells by foam that's still there. So a cell that breaks away and is shaved later is charged only to the break. If no sofa is left, each cell is charged to the moment that shaves it. The chart's bars are these charges. The costliest moment's cells are red until it ends, and if any of them broke away, its note gives both parts. The figures beside the score go by how each cell ends up instead, so their "broken off" is only the loose foam that reaches the finish.

Saves and links hold poses and never scores, so they're always scored by these rules. Your best is the route that was saved as your best, until a change of yours beats what it scores today. So an older save's best may score less than its current route. Tabs share your routes, so an edit in one ends the others' steps to undo in that corridor.

**A route from a link stays from a link,** through every change, nudge and reload, and the floor plan says so. It never becomes your best, or earns stars on the corridor's tab. A change to it sets the corridor's second record, "Best from a link", if there's none or the change scores more. Opening a link, Undo and Redo set no record, and neither record ever goes down.

"Start over" and bringing back your best return to a route of your own. The best from a link comes back still from a link, and Undo and Redo restore a route as it was. A link to the very route that's on show changes nothing. Nor does a damaged link, and the page says so. The routes and bests in saves from before this rule are your own. The page can't tell a friend's link from one of yours, or notice numbers that you copy by hand.

**From a link's route, Undo can always reach the route of yours that it replaced.** While a corridor's route is from a link, the route of yours that it last replaced stays saved, with its widths in Your Hallway. When Undo has no other step it goes back to that route, as your own, in any tab, after any reload and after any number of changes. That step sets no record and lists no hallway, and Redo returns to the link's route, still from a link. Undoing your way back to a link's route, as after "Start over", also brings back the route that it had replaced. An older save whose route is already from a link has none to go back to.

### The screen and the keys

**You can always scroll to every control without changing your route.** One finger on the floor plan drags, and never scrolls. So the whole plan fits the window, with room to swipe above and below it, or beside it on a phone that's held sideways. Two fingers on its empty floor zoom and move the page.

**Changing a pose's numbers never moves its controls,** at any width from 320 px, and nor does seeking or finding a nudge. The scoreboard and the notes keep room for their longest words.

**In a pose's or a width's field, the keys for Undo and Redo do just what those buttons do.** But if the field has typing that you haven't entered, Ctrl+Z only puts its number back. A step that's redone drops that typing.

### Your Hallway

It has three widths, "First hall", "Door" and "Last hall", which are at first 100, 80 and 120 cm. Its outer walls, start and first route are The Corner's, and each width is measured from an outer wall. The first hall's inner wall runs on, 10 cm thick, across the mouth of the last hall, and the door is the gap at its end. The finish is 480 across and 230 plus the first hall's width down, where the block's tail has just cleared the door. There's no lineup.

**A width is rounded down to an even number, and held within 60 to 150.** The door is held to the last hall's width, and narrows with it. Text that's no number changes nothing. A drag counts once it's let go, so a door that narrowed on the way widens again if the wall comes back, and Escape cancels it. Changing a width keeps the poses, and whether they're from a link. It's a change like any other, and can set a record in the new hallway. Nudges never move a wall, and "Start over" keeps the widths.

**Rows that don't fit the first hall at the start are trimmed** before the trip. No route could save them, so they're charged to no moment, and the figures give them apart. The bars, the trimmed cells and the score add up to 8,500. In place of stars there's the sofa's length and depth: the smallest box, along the block's rows and columns, that holds it.

**Each set of widths has its own two records.** Only a route carved in those widths can set them, and they never go down. The scoreboard shows those of the widths on show, even during a drag. "Recent hallways" lists the last six in which you moved, added or removed a pose, took a nudge or tried a route from another corridor, newest first and each once. That counts changes to a link's route too, and Undo leaves the list alone. Choosing one shows your own best there, as one step to undo. Dropping off the list loses no record.

In a low window, its floor plan and the sofa's picture shrink, so that with a mouse the controls are in view at 1280 × 800.

A link carries the widths, as in `/?plan=hallway-100-80-120_430.100.0_470.110.45_480.150.90`, and they show in that tab alone until you change something. A link whose widths couldn't be set is damaged.

### Trying a route in another corridor

The Corner, The Squeeze and Your Hallway turn the same bend, and in each of them "Try it in…" offers the other two. Choosing one opens it, and replaces its poses with the ones that you were looking at. It keeps its own walls, start, finish and any lineup, and Your Hallway keeps the widths that it shows, even if they're a link's. So the route scores just what it would if you typed it there.

**There it's a change like any other,** even if the sofa comes out smaller: one step to undo, saved, shared between tabs, and able to set a record. Undo stays in that corridor, and brings back the route that was replaced. The corridor that you came from is left as it was, with its steps to undo.

**The route keeps its origin,** whatever it replaces. One from a link stays from a link, and can set only "Best from a link". One of your own stays yours, and can set your best. But if the corridor already shows those very poses, it just opens, and nothing else changes: not its origin, its records or the list of hallways.

### Limits

- A save that can't be read starts afresh, without notice.
- A link that's cut short may still be a route, and opens as one.
- A kept cell may graze a wall by under 0.2 mm.
- A press that slips one pixel is a drag.
- Undo keeps 1,000 steps in each corridor, besides the way back from a link's route to yours.
- At 1280 × 800, a touch screen may have to scroll to Undo.

### What's proved

The proofs cover the rules, for any route in any corridor, with Your Hallway at any widths. Three gaps are shared by all of them:

- **The page is only tested.** That's everything that's drawn or written, the layout, the controls, links, saving, tabs and most of Undo, and that the page gives each rule the right route and carves again after an edit.
- **Where things lie is only tested.** That's the places of the walls, starts and finishes, and of the block at each pose and moment, which takes a cosine. The proofs are about the straight steps, and tests keep those within 0.2 mm of the true glide.
- **A crash isn't ruled out.** A proof says that an answer is right, if there is one.

| Rule | Proved | Only tested, besides the above |
|-|-|-|
| The block goes by way of your poses. | It goes from the start through your poses in order, then any lineup, to the finish. It never jumps, or skips a stop. | |
| What's left fits the whole trip. | No point of a surviving cell is ever inside a wall, though it may slide along one. | |
| Every sofa gets through. | No surviving cell meets a wall as it slides straight on from the finish. | |
| The sofa is always carved from the full block. | A cell is cut off exactly when the check for touching a wall catches it on this trip. Earlier trips have no say. | That the check spares every cell that stays 1 mm clear of the walls. |
| The score is the cell count of the largest connected piece. | The sofa is one whole piece, joined by its cells' sides. The score is its exact size, and no piece is larger. A tie goes to the piece that begins first, row by row. Nudges and bests use the same score. The sofa and what's broken off, shaved off and trimmed add up to 8,500. | |
| Only the sofa is upholstered. | The cells to upholster are exactly those that are scored. | That the picture has them all, however thin the piece. It smooths their outline, while the floor plan shows the exact cells. |
| A nudge is suggested only after it has been tried and has raised the score. | A nudge moves one pose and no wall, and raises the score by exactly its stated gain. It's the best of the small moves on the movers' list, and there's a nudge whenever one of those helps. | That the list has the right 78 moves, and that a nudge is withdrawn and sought again after a change. |
| Every cell that's lost on the trip is charged to exactly one moment. | Each is charged as the rules above say. The moments' counts, the trimmed cells and the score add up to 8,500. The costliest moment has the most, and is the earliest in a tie. | How its note divides them into shaved off and broken away. |
| Your best sofa is kept, and a route from a link can't touch it. | A change to your own route becomes your best exactly when it beats your best. A change to a link's route never does. Neither record ever goes down, and going back to an earlier route, as Undo and Redo do, sets neither. No other corridor is touched. | That the page knows whose a route is, and which actions count as changes. A save that can't be read starts afresh, without its records. |
| The best from a link is kept apart. | A change to a link's route sets that record exactly when there's none or the change beats it. A change to your own never does. | The same. |
| A link's route can't wipe out yours. | Saving a route from a link keeps your own, with its widths, in every corridor. While it hides one of yours, Undo is on. With no other step, Undo takes away an opened link, or else goes to your route, as your own. Going back to an earlier route restores the one that it had replaced. | That the page saves what Undo gives it, that the ordinary steps come back in order, and Redo. |
| Each record in Your Hallway belongs to one set of widths. | The two rules above hold for each set of widths by itself, and only a route carved in those widths can set its records. | That changing a width keeps the poses, and whose they are. |
| An edit is to one pose, or one wall. | Changing, adding, removing or dragging a pose leaves the other poses as they were, in order. Dragging a pose moves no wall, and dragging a wall moves no pose. | That a press takes what shows under it, where a drag puts it, and that dragging a wall changes the right width. |
| Only widths that can be set are ever used. | Setting a width rounds it down and holds it in range, and moves nothing else but a door that would be too wide. A link's three widths are accepted exactly when they could be set. | Reading the numbers from a field, a drag or a link. |
| Just the rows that don't fit the first hall are trimmed. | All of those rows are trimmed and no others, whatever the route. The other four corridors trim nothing. | |
| The size is the smallest box that holds the sofa. | The box holds every cell, and couldn't be shorter or shallower. There's a size exactly when there's a cell. | Which side is the length, and which the depth. |
| "Recent hallways" has the last six. | It never has more than six, or one twice. Listing a hallway puts it first, and keeps the five newest others in order. | Which changes list one, and what choosing one does. |
| A route that's tried elsewhere is the same route. | Only the three corridors with the same bend offer each other. The route keeps its poses and whose it is, and takes the other corridor's walls and widths, so it scores as if typed there. It's always carried, unless those poses are there already. | That it's one step to undo. |
| Trying a route leaves its own corridor alone. | The corridor that you came from keeps its saved route and both records. A link's route changes none of your bests. | That the page saves it in the way that was proved, and that the corridor keeps its steps to undo and any open link. |

The stars are only tested: that each can be earned, that a first route earns none, and that only taking nudges from The Squeeze's first route doesn't earn its third.

A pose's bounds, a route's one to nine poses and a hallway's widths are checked whenever a save or a link is read.

## The code

| In site/src | What's there |
|-|-|
| rules/ | The rules and their claims, with no vars or views. Begin at sofa.stet, and see bill.stet for the charges. |
| upholstery/ | Turns a piece of foam into a picture of a velvet sofa. |
| state/ | The plan, the playhead, the edits and the search for a nudge. |
| drawing/, views/ | The floor plan's canvas, and the markup. |

Carving and upholstering run as Wasm. Nudges and portraits are worked out in workers.

Your Hallway's routes and records are saved apart from the four corridors', so that a tab that still runs an older page can't save over them. A browser's 5 MB holds some 25,000 of its records. A page from before replaced routes were kept drops them when it saves, which leaves an older save.

The page uses Stet's look, icons, tabs, menus, dialog, toasts, shortcuts and extra/undo. It leaves three parts that might have fitted. extra/zoomable pans on a drag and on the arrow keys, which move a pose here. extra/data_table and extra/sortable would list the poses, but one is edited at a time, and their order is that of the trip.
