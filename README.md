# The Biggest Possible Sofa

Steer an oversized block of foam round a bend while the walls shave it down, and keep the largest sofa you can. It's the moving sofa problem as a puzzle, with four corridors and three stars to earn in each, and a hallway that you build yourself.

- **Drag a numbered pose** to slide it, or a white knob to turn it. The fields and the keys (see Help) make finer moves. A route has from one to nine poses, between a fixed start and finish.
- **Play** the trip, or drag along the chart of what each moment costs. **Show me** goes to the costliest moment, with its cells in red.
- **Nudge it** takes the movers' suggestion. Nudges are small, and can get stuck short of the third star.
- In **Your Hallway**, type or step a width, or drag an inner wall or the door's edge, to see what would get round your own corner and through your own door.
- **Try it in…** carries your poses from The Corner, The Squeeze or Your Hallway to either of the other two.
- What's left is upholstered as you go. Your routes and best sofas are saved in the browser, and **Share** copies a link. Opening one shows its route in that tab alone, and **Undo** goes back to the one you had, even after a reload. Once you change it, it's saved as your current route, in every tab, but counts only toward **Best from a link**.

It's written in Stet, whose pages are experimental. It has only been tried in Chromium. These commands need Node 22.15 or later, and some tests need Chromium.

    stet run --watch    # serves the page
    stet test           # runs the tests
    stet prove          # proves the claims
    stet release        # writes the site to site/dist

## The rules

The block is 170 by 50 cells, each 2 cm square. From one pose to the next it slides and turns at a steady rate, over 20 moments. That glide is carved as a chain of short, straight steps. The walls err toward shaving, so now and then a turning block loses a cell that would have missed them by under a millimeter.

**Only foam that gets all the way through counts.** A sofa has got through when it could slide straight on down the last hall from its finish, as far as you like, without losing a cell. Every finish is far enough along for that, and has the whole block in view. The Squeeze's last hall is narrower than the block, so its trip has one more fixed stop after your poses, the *lineup*. From there the block slides 25 cm straight on to the finish, and the wall shaves off any arm that's hooked over the inner corner, like any other foam.

**Each cell outside the sofa is charged to one moment,** unless it was trimmed before the trip: the first at whose end it has been shaved off, or is no longer joined to the final sofa's cells by foam that's still there. So a cell that breaks away and is shaved later is charged only to the break. If no sofa is left, each cell is charged to the moment that shaves it. The chart's bars are these charges. The costliest moment's cells are red until it ends, and if any of them broke away, its note gives both parts. The figures beside the score go by how each cell ends up instead, so their "broken off" is only the loose foam that reaches the finish.

Saves and links hold poses and never scores, so they're always scored by these rules. Your best is the route that was saved as your best, until a change of yours beats what it scores today. So an older save's best may score less than its current route. Tabs share your routes, so an edit in one ends the others' steps to undo in that corridor.

**A route from a link stays from a link,** through every change, nudge and reload, and the floor plan says so. It never becomes your best, or earns stars on the corridor's tab. A change to it sets the corridor's second record, "Best from a link", if there's none or the change scores more. Opening a link, Undo and Redo set no record, and neither record ever goes down.

"Start over" and bringing back your best return to a route of your own. The best from a link comes back still from a link, and Undo and Redo restore a route as it was. A link to the very route that's on show changes nothing. The routes and bests in saves from before this rule are your own. The page can't tell a friend's link from one of yours, or notice numbers that you copy by hand.

### Your Hallway

It has three widths, "First hall", "Door" and "Last hall", which are at first 100, 80 and 120 cm. Its outer walls, start and first route are The Corner's, and each width is measured from an outer wall. The first hall's inner wall runs on, 10 cm thick, across the mouth of the last hall, and the door is the gap at its end. The finish is 480 across and 230 plus the first hall's width down, where the block's tail has just cleared the door. There's no lineup.

**A width is rounded down to an even number, and held within 60 to 150.** The door is held to the last hall's width, and narrows with it. Text that's no number changes nothing. A drag counts once it's let go, so a door that narrowed on the way widens again if the wall comes back, and Escape cancels it. Changing a width keeps the poses, and whether they're from a link. It's a change like any other, and can set a record in the new hallway. Nudges never move a wall, and "Start over" keeps the widths.

**Rows that don't fit the first hall at the start are trimmed** before the trip. No route could save them, so they're charged to no moment, and the figures give them apart. The bars, the trimmed cells and the score add up to 8,500. In place of stars there's the sofa's length and depth: the smallest box, along the block's rows and columns, that holds it.

**Each set of widths has its own two records.** Only a route carved in those widths can set them, and they never go down. The scoreboard shows those of the widths on show, even during a drag. "Recent hallways" lists the last six in which you moved, added or removed a pose, took a nudge or tried a route from another corridor, newest first and each once. That counts changes to a link's route too, and Undo leaves the list alone. Choosing one shows your own best there, as one step to undo. Dropping off the list loses no record.

In a low window, its floor plan and the sofa's picture shrink, so that the controls are in view at 1280 × 800.

A link carries the widths, as in `/?plan=hallway-100-80-120_430.100.0_470.110.45_480.150.90`, and they show in that tab alone until you change something. A link whose widths couldn't be set is damaged.

### Trying a route in another corridor

The Corner, The Squeeze and Your Hallway turn the same bend, and in each of them "Try it in…" offers the other two. Choosing one opens it, and replaces its poses with the ones that you were looking at. It keeps its own walls, start, finish and any lineup, and Your Hallway keeps the widths that it shows, even if they're a link's. So the route scores just what it would if you typed it there.

**There it's a change like any other,** even if the sofa comes out smaller: one step to undo, saved, shared between tabs, and able to set a record. Undo stays in that corridor, and brings back the route that was replaced. The corridor that you came from is left as it was, with its steps to undo.

**The route keeps its origin,** whatever it replaces. One from a link stays from a link, and can set only "Best from a link". One of your own stays yours, and can set your best. But if the corridor already shows those very poses, it just opens, and nothing else changes: not its origin, its records or the list of hallways.

### What's proved

| Rule | Proved | Only tested |
|-|-|-|
| The block goes by way of your poses. | A trip's stops are the start, your poses in order, any lineup, and the finish. Its first step begins at the start, and each other one where the last ended. The steps come to every stop in turn, and end at the finish. | That they stay within 0.2 mm of the true glide, and the floats that put the block at a pose. |
| What's left fits the whole trip. | In any corridor and at any widths, no point of a surviving cell is inside a wall at any instant of any step. It may slide along one. | That the walls are where they should be. |
| Every sofa gets through. | For any route in any corridor, with Your Hallway at any widths, no surviving cell meets a wall as it slides straight on from the finish, given where the block lies there. | Where it lies, which takes a cosine. Every finish is tested, at each of the first hall's widths. |
| The sofa is always carved from the full block. | A cell is lost exactly when the contact test says that it meets a wall on this trip. Nothing else has a say. | That this test takes no cell that stays 1 mm clear of the walls, and that the page carves again after each edit. |
| The score is the cell count of the largest connected piece. Cells connect by their sides. | The sofa is one whole piece of what's left, the score is its exact size, and no piece is larger. A tie goes to the piece that begins first, row by row. Nudges and bests are judged by that same score. The sofa, what breaks off, what's shaved off and what's trimmed add up to the whole block. | The figures on the screen. |
| Only the sofa is upholstered. | The cells to upholster are exactly those that are scored, so they leave out any piece that breaks off. | That the showroom paints those cells, however thin the piece. |
| A nudge is suggested only after it has been tried and has raised the score. | Every nudge moves one pose by its stated shift and no wall, and raises the score of the plan that it was found for by exactly its stated gain. No listed shift that keeps a pose in bounds gains more, and if any of them gains, there's a nudge. | That the list has the right 78 shifts, that a nudge's words are right, and that it's withdrawn and sought again when the plan changes. |
| Every cell that's lost on the trip is charged to exactly one moment, and the costliest has the most, or is the earliest of several. | A cut belongs to the moment of the first step in which its cell meets a wall, and the steps' moments run in order with none skipped. Each cell outside the sofa is charged as above, and none that's inside it or trimmed is. Each moment's count is right, and the counts, the trimmed cells and the score add up to 8,500. The choice among the moments is right. | That the block really is at that step in that moment, the note's two parts, the bars as they're drawn, and which cells are red. |
| Your best sofa is kept, and a route from a link can't touch it. | Neither record ever goes down. Recording a change to your own route makes it your best exactly when it beats your best. Recording any step from a link's route leaves all your bests alone. Switching to a route, as undo and redo do, sets neither record. The route is kept with its origin, and no other corridor is touched. | Which origin a route has on the page, whether each control records or switches, that opening a link does neither, the tab's stars, and saving and loading. |
| The best from a link is kept apart. | Recording a change to a link's route sets that record exactly when there's none or the change beats it. No other step that's recorded does. | Which steps the page records as such changes, and that the record is hidden until there is one. |
| An edit is to one pose, or one wall. | Replacing, adding, removing or dragging a pose leaves the others as they were, in order. Dragging a pose moves no wall, and dragging a wall moves no pose. | That a press takes the handle or the wall that shows under it, and where a drag puts it. |
| Each record in Your Hallway belongs to one set of widths. | What's proved above of records holds for each set of widths by itself. A record is only ever replaced by the plan that's being recorded, in that plan's widths. | That the page shows the records of the widths on show, and keeps the poses and their origin when a width changes. |
| Only widths that can be set are ever used. | Setting a width rounds it down and holds it in range, and moves nothing else but a door that would be too wide. Three numbers are taken for widths exactly when they could be set. | Reading the numbers from a field, a drag or a link. |
| Just the rows that don't fit the first hall are trimmed. | That's so for any route and any widths, given where the block lies at the start, and each of those cells meets a wall. The four corridors trim nothing. | Where it lies, and the figure on the screen. |
| The size is the smallest box that holds the sofa. | Any two of its cells fit within the length and the depth, and some two need all of each. There's a size exactly when there's a cell. | The words on the screen. |
| The list has the last six hallways. | It never has more than six, or one twice. Listing a hallway puts it first, and keeps the five newest others in order. | Which changes list one, and what choosing one does. |
| A route that's tried elsewhere is the same route. | Just the three corridors with the same bend offer each other. The carried plan has the very same poses and origin, and the other corridor's walls and widths, which is all that a score goes by. Nothing is carried exactly when the poses are there already. | That the menu shows those corridors, and carries the route on show onto the plan on show. The one step to undo, and the keys. |
| Trying a route leaves its own corridor alone. | Recording a carried route under its own origin leaves the saved route and both records of the corridor that it came from as they were. If it's from a link, it changes none of your bests. | That the page records it so, and keeps that corridor's steps to undo and any link that's open there. |

The proofs are about calls that return, so they don't rule out a panic. They stop where floats turn poses into steps, and at the screen. Everything there is only tested: the drawings, the figures, the controls, undo and links. So are the stars: that each can be earned, that a first route earns none, and that only taking nudges from The Squeeze's first route doesn't earn its third. The upholstered picture smooths the sofa's outline, while the floor plan shows its exact cells.

A pose's bounds, a route's one to nine poses and a hallway's widths are checked at run time, whenever a save or a link is read.

## The code

| In site/src | What's there |
|-|-|
| rules/ | The rules and their claims, with no vars or views. Begin at sofa.stet, and see bill.stet for the charges. |
| upholstery/ | Turns a piece of foam into a picture of a velvet sofa. |
| state/ | The plan, the playhead, the edits and the search for a nudge. |
| drawing/, views/ | The floor plan's canvas, and the markup. |

Carving and upholstering run as Wasm. Nudges and portraits are worked out in workers.

Your Hallway's routes and records are saved apart from the four corridors', so that a tab that still runs an older page can't save over them. A browser's 5 MB holds some 25,000 of its records.

The page uses Stet's look, icons, tabs, menus, dialog, toasts, shortcuts and extra/undo. It leaves three parts that might have fitted. extra/zoomable pans on a drag and on the arrow keys, which move a pose here. extra/data_table and extra/sortable would list the poses, but one is edited at a time, and their order is that of the trip.
