# The Biggest Possible Sofa

This web page turns the moving sofa problem into a puzzle. You steer an oversized block of foam round a bend, and the walls shave off whatever they touch. What's left is upholstered as your sofa, and the aim is to make it as large as you can. Four corridors have three stars each to earn. In a fifth, Your Hallway, you set the widths, to see what would get round your own corner and through your own door.

## Start it

The page is written in Stet, whose pages are experimental. It has only been tried in Chromium, where touch screens were emulated. These commands need Node 22.15 or later, and some tests need Chromium.

    stet run --watch    # serves the page at http://127.0.0.1:8080
    stet test           # runs the tests
    stet prove          # proves the claims
    stet release        # writes the site to site/dist

## Make a bigger sofa

A *pose* is a place and an angle that the block passes through, and your *route* is your poses in order. Try this in a browser that has nothing saved.

1. Open the page. The Corner's first route scores 3,732 cells.
2. Wait a moment, until the note says "A nudge to pose 2 gains 304 cells".
3. Click **Nudge it**. Pose 2 is now 462 across, 118 down and turned 45°. The score and "Your best" are both 4,036.
4. Click **Start over**. The score is 3,732 again, but "Your best" is still 4,036, and **Bring it back** returns to it.

Nudges are small, and can get stuck short of the third star, so make your own moves too. Drag a numbered pose to slide it, or a white knob to turn it. The fields and the keys, which Help lists, make finer moves. To see where the foam goes, **Play** the trip, or drag along the chart of what each moment costs. **Show me** goes to the costliest moment.

## The rules

### Carving and scoring

The block is 170 by 50 cells, each 2 cm square. A route has from one to nine poses, between a fixed start and finish. From each to the next, the block slides and turns at a steady rate, over 20 moments. The sofa is always carved from the full block, and its score is the number of cells in the largest connected piece.

**Only foam that gets all the way through counts.** A sofa has got through when it could slide straight on down the last hall, as far as you like, without losing a cell. Every finish is far enough along for that, and has the whole block in view. The Squeeze's last hall is narrower than the block, so it has one more fixed stop after your poses, the *lineup*. From there the block slides 25 cm straight on to the finish, which shaves off any arm that's hooked over the inner corner.

**Each cell that's lost on the trip is charged to one moment,** and the chart's bars are these charges. It's the first moment at whose end the cell has been shaved off, or is no longer joined to the final sofa's cells by foam that's still there. So a cell that breaks away and is shaved later is charged only to the break. If no sofa is left, each cell is charged to the moment that shaves it.

The costliest moment's cells are red until it ends, and if any of them broke away, its note gives both parts. The figures beside the score go by how each cell ends up instead, so their "broken off" is only the loose foam that reaches the finish.

### Changes, records and saves

A *change* moves, adds or removes a pose, takes a nudge, sets a width, or tries a route from another corridor. Each one is saved in the browser, is one step to undo, and can set a record.

**Each corridor has two records, and neither ever goes down.** A change to your own route becomes "Your best" if it beats it, and that record earns the stars on the corridor's tab. A change to a link's route sets "Best from a link" instead, if there's none or it scores more. Opening a link, Undo and Redo set no record.

Saves and links hold poses and never scores, so they're always scored by today's rules. An older save's best may therefore score less than its current route, and it stays your best until you beat what it scores today. "Start over" can do that too, but only from a route of your own.

Tabs share your routes and records, so an edit in one ends the others' steps to undo in that corridor.

### Links and Undo

**Share** copies a link to the route on show. In Your Hallway it carries the widths too, as in `/?plan=hallway-100-80-120_430.100.0_470.110.45_480.150.90`. Opening a link shows it in that tab alone. Once you change it, it's saved as your current route, in every tab. A link to the very route and widths that are on show changes nothing. Nor does a damaged link, such as one whose widths couldn't be set, and the page says so.

**A route from a link stays from a link,** through every change and reload, and the floor plan says so. "Start over" and bringing back your best return to a route of your own. The best from a link comes back still from a link, and Undo and Redo restore a route as it was. The routes and bests in saves from before this rule are your own.

**Undo can always reach the route of yours that a link's replaced.** While a corridor's route is from a link, the route of yours that it last replaced stays saved, with its widths in Your Hallway. When Undo has no other step, it takes away a link that you've only opened, and then goes back to that route, as your own. That works in any tab, after any reload and after any number of changes, and Redo returns to the link's route. Undoing your way back to a link's route, as after "Start over", also brings back the route that it had replaced.

**In a pose's or a width's field, the keys for Undo and Redo do just what those buttons do.** But if the field has typing that you haven't entered, Ctrl+Z only puts its number back. Ctrl+Shift+Z drops that typing and redoes, or does nothing if there's no step to redo.

### Your Hallway

Its three widths are "First hall", "Door" and "Last hall", which are at first 100, 80 and 120 cm. Its outer walls, start and first route are The Corner's, and each width is measured from an outer wall. The first hall's inner wall runs on, 10 cm thick, across the mouth of the last hall, and the door is the gap at its end. The finish is 480 across and 230 plus the first hall's width down, where the block's tail has just cleared the door. There's no lineup.

You can type or step a width, or drag an inner wall or the door's edge. **A width is rounded down to an even number, and held within 60 to 150.** The door is held to the last hall's width, and narrows with it. Text that's no number changes nothing. A drag counts once it's let go, so a door that narrowed on the way widens again if the wall comes back, and Escape cancels it. Changing a width keeps the poses. Nudges never move a wall, and "Start over" keeps the widths.

**Rows that don't fit the first hall at the start are trimmed** before the trip. No route could save them, so they're charged to no moment, and the figures give them apart. The bars, the trimmed cells and the score add up to 8,500. In place of stars there's the sofa's length and depth, which are those of the smallest box, along the block's rows and columns, that holds it.

**Each set of widths has its own two records,** which only a route carved in those widths can set. The scoreboard shows those of the widths on show, even during a drag.

"Recent hallways" lists the last six in which you made any change but to a width, even to a link's route, newest first and each once. Undo and Redo leave the list alone. Choosing a hallway shows your own best there, as one step to undo. Dropping off the list loses no record.

### Trying a route in another corridor

The Corner, The Squeeze and Your Hallway turn the same bend, and in each of them **Try it in…** offers the other two. Choosing one opens it, and replaces its poses with the ones that you were looking at. It keeps its own walls, start, finish and any lineup, and Your Hallway keeps the widths that it shows, even if they're a link's. So the route scores just what it would if you typed it there.

That's a change in the new corridor, even if the sofa comes out smaller, and Undo there brings back the route that was replaced. The corridor that you came from is left as it was, with its steps to undo. Whatever it replaces, your own route stays yours, and a link's stays from a link. But if the corridor already shows those very poses, it just opens, and nothing else changes, not even whose they are.

### The screen

**You can always scroll to every control without changing your route.** One finger on the floor plan drags, and never scrolls. So the whole plan fits the window, with room to swipe above and below it, or beside it on a phone that's held sideways. Two fingers on its empty floor zoom and move the page. In a low window, Your Hallway's plan and the sofa's picture shrink, so that with a mouse the controls are in view at 1280 × 800.

**Changing a pose's numbers never moves its controls,** at any width from 320 px, and nor does seeking or finding a nudge. The scoreboard and the notes keep room for their longest words.

### Limits

- The glide is carved as a chain of short, straight steps. So a turning block may lose a cell that would have missed a wall by under a millimeter, or keep one that would have grazed it by under 0.2 mm.
- A save that can't be read starts afresh, without its records and without notice. A pose's bounds, the number of poses and the widths are checked whenever a save or a link is read.
- A browser's 5 MB holds some 25,000 of Your Hallway's records.
- A link that's cut short may still be a route, and opens as one.
- The page can't tell a friend's link from one of yours, or notice numbers that you copy by hand.
- Undo keeps 1,000 steps in each corridor, besides the way back from a link's route to yours.
- An older save whose route is already from a link has no route of yours to go back to. A tab that still runs an older page drops replaced routes when it saves, which leaves such a save.
- Undo can save over another tab's edit that this tab hasn't yet heard of.
- A press that slips one pixel is a drag.
- At 1280 × 800, a touch screen may have to scroll to Undo.

## What's proved, and what's only tested

The proofs cover any route in any corridor, with Your Hallway at any widths. They all share three gaps.

- **The page is only tested.** That covers all that's drawn or written, the layout, the controls, links, saving, tabs and most of Undo. It also covers that the page gives each rule the right route, knows whose that is and which actions are changes, and carves again after an edit.
- **Where things lie is only tested.** That covers the places of the walls, starts and finishes, and of the block at each pose and moment, which takes a cosine. The proofs are about the straight steps, and tests keep those within 0.2 mm of the true glide.
- **A crash isn't ruled out.** A proof says that an answer is right, if there is one.

Each of these is proved, apart from what it calls only tested.

- **The block goes by way of your poses,** in order, from the start, through any lineup, to the finish. It never jumps, or skips a stop.
- **What's left fits the whole trip, and gets through.** No point of a surviving cell is ever inside a wall, even as it slides straight on from the finish, though it may slide along one.
- **The sofa is always carved from the full block.** A cell is cut off exactly when the check for touching a wall catches it on this trip. It's only tested that the check spares every cell that stays 1 mm clear.
- **The score is the exact size of the largest piece,** whose cells are joined by their sides. A tie goes to the piece that begins first, row by row. Nudges and records use the same score. The sofa and what's broken off, shaved off and trimmed add up to 8,500.
- **The cells to upholster are exactly those that are scored.** It's only tested that the picture has them all, however thin the piece. It smooths their outline, while the floor plan shows the exact cells.
- **A nudge raises the score by exactly its stated gain,** and moves one pose and no wall. It's the best of the small moves on the movers' list, and there's a nudge whenever one of those helps. It's only tested that the list has the right 78 moves, and that a nudge is withdrawn and sought again after a change.
- **Each lost cell is charged as the rules say,** and the charges, the trimmed cells and the score add up to 8,500. The costliest moment has the most, and is the earliest in a tie. The two parts in its note are only tested.
- **A change sets its own kind of record exactly when the rules say, and never the other.** Neither record ever goes down, and restoring a route, as Undo and Redo do, sets neither. No other corridor's or set of widths' records are touched, and nor is another corridor's route. It's only tested that changing a width keeps the poses, and whose they are.
- **Saving a route from a link keeps your own,** with its widths, and Undo is on while it's hidden. With no other step, Undo takes away an opened link, or else goes to your route, as your own. Restoring a route also restores the one that it had replaced. It's only tested that the page saves what Undo gives it, that the ordinary steps come back in order, and that Redo works.
- **An edit is to one pose, or one wall.** Changing, adding, removing or dragging a pose leaves the others as they were, in order. Dragging a pose moves no wall, and dragging a wall moves no pose. It's only tested that a press takes what shows under it, and that a drag puts it in the right place or changes the right width.
- **Setting a width rounds it down and holds it in range,** and moves nothing else but a door that would be too wide. A link's widths are accepted exactly when they could be set. Reading the numbers from a field, a drag or a link is only tested.
- **Just the rows that don't fit the first hall are trimmed,** whatever the route, and the other four corridors trim nothing.
- **The size is the smallest box that holds the sofa,** and there's a size exactly when there's a cell. Which side is the length is only tested.
- **"Recent hallways" never has more than six, or one twice.** Listing a hallway puts it first, and keeps the five newest others in order. Which changes list one, and what choosing one does, are only tested.
- **A route that's tried elsewhere keeps its poses and whose it is,** and takes the other corridor's walls and widths. Only the three corridors with the same bend offer each other, and the route is always carried unless those poses are there already. The corridor that you came from keeps its saved route and both records, and a link's route changes none of your bests. It's only tested that the page saves it that way, as one step to undo, and that the first corridor keeps its steps and any open link.

The stars are only tested. Each can be earned, a first route earns none, and only taking nudges from The Squeeze's first route doesn't earn its third.

## The code

| In site/src | What's there |
|-|-|
| app.stet, app.css | These lay out the page, and decide the floor plan's size. |
| rules/ | The rules and their claims have no vars or views. Begin at sofa.stet for the carving, and bill.stet for the charges. level_state.stet says what a level holds, and progress.stet how that and the records are saved. |
| state/ | workshop.stet has what's on show. steps.stet changes it, and history.stet has Undo and Redo. saves.stet and opened_links.stet keep routes in the browser, and bests.stet reads the records. The rest have drags, keys, edits to a pose, the playhead and the search for a nudge. |
| views/, drawing/ | These have the markup, and draw the floor plan's canvas. |
| upholstery/ | This turns a piece of foam into a picture of a velvet sofa. |
| features/ | These test what spans several modules, such as Undo and saving. page_model.tests compares the whole page with a plain model. Other tests lie beside their modules. |
| helpers.tests, samples.tests | These have the steps and the named plans that tests share. |

In the code, a *level* is one of the five corridors' tabs. Your Hallway is one level, but each set of its widths is a different `Corridor`.

Carving and upholstering run as Wasm. Nudges and portraits are worked out in workers. Your Hallway's routes and records are saved apart from the four corridors', so that a tab that still runs a page from before it can't save over them.

The page uses Stet's look, icons, tabs, menus, dialog, toasts, shortcuts and extra/undo. It leaves three parts that might have fitted. extra/zoomable pans on a drag and on the arrow keys, which move a pose here. extra/data_table and extra/sortable would list the poses, but one is edited at a time, and their order is that of the trip.
