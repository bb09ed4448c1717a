# Reviews

## 2027-01-08, at 40a33fd

I found two bugs, both in the controls, and none in the carving, the scores or the records.

### What I tried

All of it was in the built page, in Chromium, with mouse, key and touch events.

- 150 random links, in all five corridors, against a separate model of the true glide. Every score was within README.md's margins, and from 3 under to 2 over the model's. The figures and the bars always added up to 8,500, and the sofa's size agreed.
- Instant clicks and taps, a drag let go off the canvas, a right click during a drag, half-typed numbers, odd text in the fields, and keys in the menus and in Help.
- Two tabs, reloads, the browser's Back and Forward, carrying a link's route, full storage (which warns), a damaged save and damaged links.
- Windows from 320 to 1920 px wide, and the heaviest routes. A nudge took about 2 s for nine ordinary poses, and 12 s for nine that each turn 540°.

### Bugs, worst first

**1. Clicking a pose's + twice can press "Start over", which throws the route away.**

- Input: in a 960 × 1000 window, which is half of a usual screen, with nothing saved, open Your Hallway. Type 111 in Down, press Enter, and wait for the nudge to be offered. Without moving the mouse, click the middle of Turn's + twice, 0.1 to 0.25 s apart.
- Right answer: pose 2 is (470, 111, 47) and scores 3,152, as it does at 1280 × 800. Both clicks were aimed at +.
- What it did: the first click moved the pose's panel up by 36 px, and the second pressed "Start over". The first route came back, at 3,148, with no notice. Undo recovers the route, until a reload.
- It also happened at 1100 × 900, 8 px below the button's middle. At 900 and 960 px wide, The Corner's and The Dogleg's panels jump as well, by 19 or 36 px.
- On a 360 or 390 px phone, the same steps with taps 5 px or more below the middle lose the second tap. It lands on "Start over", though it didn't press it, and the turn stays at 46.
- At 960 × 1000, typing 111 in Down and then clicking "Try it in…", with no Enter between, doesn't open the menu.

**2. After a damaged link, the page calls a friend's sofa your own.** This one is small.

- Input: open `/?plan=corner_367.100.0_410.153.40_441.182.64_480.209.90`, and then `/?plan=corner_367.100` in the same tab.
- Right answer: it says that the link is damaged, and doesn't call the route on show yours, since "a route from a link stays from a link".
- What it did: it said "That link is damaged, so here's your own sofa", above the friend's 5,389 cells and "This route is from a link". The player's own sofa has 3,732.

### For the owner to decide

I saw each of these. They follow from README.md's rules or from the gaps that it names, but could hurt a player.

- **Should a link's route be able to replace your own for good?** In The Squeeze, set pose 2's Down to 60. Open the first link above in a second tab, try it in The Squeeze, and reload. Neither tab can undo that, so your route is gone, since it wasn't your best. Changing a link's route does the same in its own corridor. Unfinished work has no other copy.
- **Should a damaged save be announced?** With the last five characters cut off the saved "progress", the page opened with first routes and no stars, and said nothing.
- **Should a link that's cut short be noticed?** The first link above, without its last character, opens as "a friend's sofa" of 859 cells in place of 5,389.
- **Should Ctrl+Z in a field undo the last step?** Today the browser undoes the last typing, even in another field. In Your Hallway, enter 70 for Door, add a pose, click in Across and press Ctrl+Z. The pose stays, and the focus jumps to Door, which shows 80 beside the score for 70. Leaving that field sets the door to 80.
- **Is it fine that a sofa can keep a cell that grazes a wall?** The first link above scores 5,389, but on the true glide only 5,388 cells stay clear. The overlap is under 0.2 mm, and 15 of the 150 links gained a cell or two that way. README.md said only that the walls err toward shaving.
