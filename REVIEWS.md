# Reviews

## 2027-01-08, at 40a33fd

I found two bugs, both in the controls, and none in the carving, the scores or the records.

### What I tried

All of it was in the built page, in Chromium, with mouse, key and touch events.

- 150 random links, in all five corridors, against a separate model of the true glide. Every score was within README.md's margins, and from 3 under to 2 over the model's. The figures and the bars always added up to 8,500, and the sofa's size agreed.
- Instant clicks and taps, a drag let go off the canvas, a right click during a drag, half-typed numbers, odd text in the fields, and keys in the menus and in Help.
- Two tabs, reloads, the browser's Back and Forward, carrying a link's route, full storage (which warns), a damaged save and damaged links.
- Windows from 320 to 1920 px wide, and the heaviest routes. A nudge took about 2 s for nine ordinary poses, and 12 s for nine that each turn 540°.

### Bugs, worst first

**1. Clicking a pose's + twice can press "Start over", which throws the route away.**

- Input: in a 960 × 1000 window, which is half of a usual screen, with nothing saved, open Your Hallway. Type 111 in Down, press Enter, and wait for the nudge to be offered. Without moving the mouse, click the middle of Turn's + twice, 0.1 to 0.25 s apart.
- Right answer: pose 2 is (470, 111, 47) and scores 3,152, as it does at 1280 × 800. Both clicks were aimed at +.
- What it did: the first click moved the pose's panel up by 36 px, and the second pressed "Start over". The first route came back, at 3,148, with no notice. Undo recovers the route, until a reload.
- It also happened at 1100 × 900, 8 px below the button's middle. At 900 and 960 px wide, The Corner's and The Dogleg's panels jump as well, by 19 or 36 px.
- On a 360 or 390 px phone, the same steps with taps 5 px or more below the middle lose the second tap. It lands on "Start over", though it didn't press it, and the turn stays at 46.
- At 960 × 1000, typing 111 in Down and then clicking "Try it in…", with no Enter between, doesn't open the menu.

**2. After a damaged link, the page calls a friend's sofa your own.** This one is small.

- Input: open `/?plan=corner_367.100.0_410.153.40_441.182.64_480.209.90`, and then `/?plan=corner_367.100` in the same tab.
- Right answer: it says that the link is damaged, and doesn't call the route on show yours, since "a route from a link stays from a link".
- What it did: it said "That link is damaged, so here's your own sofa", above the friend's 5,389 cells and "This route is from a link". The player's own sofa has 3,732.

### For the owner to decide

I saw each of these. They follow from README.md's rules or from the gaps that it names, but could hurt a player.

- **Should a link's route be able to replace your own for good?** In The Squeeze, set pose 2's Down to 60. Open the first link above in a second tab, try it in The Squeeze, and reload. Neither tab can undo that, so your route is gone, since it wasn't your best. Changing a link's route does the same in its own corridor. Unfinished work has no other copy.
- **Should a damaged save be announced?** With the last five characters cut off the saved "progress", the page opened with first routes and no stars, and said nothing.
- **Should a link that's cut short be noticed?** The first link above, without its last character, opens as "a friend's sofa" of 859 cells in place of 5,389.
- **Should Ctrl+Z in a field undo the last step?** Today the browser undoes the last typing, even in another field. In Your Hallway, enter 70 for Door, add a pose, click in Across and press Ctrl+Z. The pose stays, and the focus jumps to Door, which shows 80 beside the score for 70. Leaving that field sets the door to 80.
- **Is it fine that a sofa can keep a cell that grazes a wall?** The first link above scores 5,389, but on the true glide only 5,388 cells stay clear. The overlap is under 0.2 mm, and 15 of the 150 links gained a cell or two that way. README.md said only that the walls err toward shaving.

## 2027-01-08, a second review, at b0ddfee

I looked where the review above didn't, and found two bugs, both in the layout on a touch screen. I found none in the charges, the nudges or the saves. The code hasn't changed since that review, so its bugs and questions are still open.

### What I tried

All of it was in the released page, in Chromium. Touch screens were emulated, and I had no real phone.

- The chart, bar by bar, against a separate model of the true glide, on 60 random links in all five corridors. In 15 of them the costliest moment broke foam away. No bar was more than 3 cells from the model's. I took each link's nudge, and all 60 moved and gained just what they said.
- Saves from four older builds, with the old page still open in another tab. The new page read them all, and lost nothing. The three oldest pages then warned that they couldn't save.
- A tab that was frozen, or came back from the browser's cache, after another had set a best. Storage that was blocked, or cleared while in use. A save of 20,000 hallway records, where an edit took 0.25 s.
- One, two and four cores, 30 edits during searches for a nudge, a worker or Wasm file that wouldn't load, and Share with no clipboard API. With no worker, the page froze for about 2 s in each search of nine poses, but still gave a nudge.
- Keys after each kind of click, Caps Lock, a key held for 1,100 steps, forced colors, and scrolling and rotating a phone.

### Bugs, worst first

**1. On a phone that's held sideways, the floor plan traps the page, and the controls can't be reached.**

- Input: on an 844 × 390 touch screen, with nothing saved, open `/`. Flick up gently from the corridors' tabs (95 px, at 600 to 1,200 px a second). Then swipe up or down anywhere.
- Right answer: the page scrolls on to Play, the nudge, Undo and the sofa, or back to the tabs, as it does when the phone is upright.
- What it did: the flick stopped 148 to 362 px down, where the floor plan fills the screen, and not even the score shows. From 201 px down, none of 14 swipes moved the page, even those in the margins. A reload came back to the same place. Turning the phone upright freed it.
- Slow swipes from the top got no further than 93 px, and Play is at 797. Only a hard flick, of 1,500 px a second or more, got past the plan.
- A swipe that begins on the block edits the route instead, with Undo out of reach. From the top of the page, one from (615, 300) to (615, 120) took the score from 3,732 to 900.
- The same trap came at 667 × 375 and 800 × 360, and on turning a 390 × 844 phone sideways after scrolling it 145 px.

**2. At 1280 × 800 on a touch screen, a link pushes Undo out of view.** This one is small, since the page scrolls.

- Input: on a 1280 × 800 touch screen, open `/?plan=hallway-100-80-120_405.100.0_428.153.31_480.206.90`.
- Right answer: README.md says that Your Hallway's "controls are in view at 1280 × 800". They are with a mouse, or with a route of your own.
- What it did: the row with Undo, "Try it in…" and "Start over" began 798 px down. Undo is the way back from a link to your own route.

### For the owner to decide

Both are further ways to lose your own route to a link's, which is the first question above.

- **Should a click that slips by one pixel move a wall?** At 1280 × 800, in Your Hallway, set pose 2's Down to 60, and open the link from bug 2. Press the last hall's grip, move 1 px to the right, and let go. The hall goes from 120 to 118 cm, and the friend's route is saved over yours, for good after a reload. A slip of 1 px to the left changes nothing. That follows from rounding a width down.
- **Should Undo always reach your own route?** It keeps 1,000 steps, and each repeat of a held key is one. After 1,100 turns of a link's pose with Q and E, undoing all the way ended on a route from the link. README.md gives no limit.
