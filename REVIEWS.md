# Reviews

All that these two reviews found is settled. It has been mended, or is among README.md's limits.

## 2027-01-09, of 3f865cd

Two bugs, both small. Neither loses a drawing or breaks a rule of SPEC.md. Places are in the sheet's units.

### Bugs

**1. Erasing the cord's gear can reverse the rest of the machine.**

- Input: on a blank sheet, draw from (1500, 1500) to (10500, 1500). Wire the gear at (1500, 1500), and then erase it.
- Right answer: the other nine turn as before, with the one at (2470, 1500) counterclockwise. README.md says of erasing that the other gears keep their directions, and called that proved.
- What it did: all nine reversed, with no word of it, in 4 of 6 tries in fresh browsers. In the other two they went on as before.

**2. Once the plug is found, a line that adds no gear isn't explained.**

- Input: on a blank sheet, draw through (10000, 2000), (1500, 2000), (1500, 3200) and (10000, 3200). Hunt, and pull the motor's plug. Choose Draw, and draw from (5000, 2000) to (5000, 3200). Then draw from (5000, 2000) to (9000, 2000).
- Right answer: first "No gears would fit and turn at the red mark, so there's a gap.", as with the plug in, and then "There's no room for another gear along that line." README.md says that the page tells of a gap before all else, and that a line that finds no room says so.
- What it did: the red mark showed, but after both lines the message was still "You found the plug in 1 try!"

### For the owner to decide

Each was seen, and may be as you want it.

- **Undo of a replaced drawing is easily lost.** With a drawing of your own, open a link, take a copy and press Replace. Press Back and then Forward. Undo is disabled, and the drawing is gone for good. After any Replace, one stroke in a second tab does the same.
- **A drawing from an upright phone is saved on its side.** At 390 by 844, draw a T and press Save picture. The file shows it turned a quarter counterclockwise.
- **Erasing the wired gear can start another part.** Draw from (1500, 1500) to (10500, 1500), and from (2000, 5000) to (5000, 5000). Wire the gear at (2000, 5000), and erase it. The lower line stops and the upper one starts. A test asks for this, but it's much like the fault that you had mended in "Hide it again".
- **A damaged link can open with no warning.** `#AX/1AAMH0Au4AAAaAAuaC7gB9BIBDyILuAH0FwAS1gu4AAAUAR` is an old link of six gears less its last 22 characters, and opens as four gears. README.md names that gap. A new link with one character changed also opened, at 11 of 19 places.
- **A line can cross a gear and get neither a join nor a mark.** README.md gives this for crowded sheets, but three lines are enough: (4600, 4700) to (6200, 3500), (6700, 5200) to (7500, 2000), and (6100, 2300) to (7300, 5300). The third crosses the first's last gear, and 7 gears stay still. It's rare: 3 of 48,000 random lines.

### What was tried

In Chromium, on the built page, with no other fault and no panic:

- 150 random steps of Draw, Belt, Erase, Wire, Turn, Undo and Redo. After each, the overlaps, teeth, ratios, belts and pale gears were measured from the page. Each of the five machines was then reloaded, shared, copied, changed, and opened again from its link.
- Two tabs, a frozen tab, a page brought back by Back, and a change to storage that the tab didn't hear of. Ctrl+Z in dialogs and in mid-stroke, a second mouse button, and letting go off the sheet.
- Old, cut, percent-encoded and malformed links. A saved picture with a belt. 47 sizes of window, for the maker and a friend, with and without a touch screen.
- Scribbles of up to 28 seconds, 425 gears with 40 belts, and 660 gears. The slowest step was erasing all 660 at once, at 2.6 seconds.

Through the packer alone: thousands of triangles, ellipses, rectangles of four strokes, short joins between trains and lines over the edge, and redrawing across an erased gear in each sample.

## 2027-01-09, a second review, of 734393c

One more bug, a wrong message. It loses nothing and breaks no rule of SPEC.md. The code is as it was for the first review, so bugs 1 and 2 are still open.

### Bug

**3. The page can tell of a loop where there's none.**

- Input: on a blank sheet, draw from (1500, 3500) to (10500, 3500), and then across it from (4500, 2400) to (10500, 4600).
- Right answer: the usual "Draw any line, and it fills with gears. Touch an old line to mesh with it." The two lines make an X of 17 gears and 16 meshes, so no loop was drawn and none was closed. README.md keeps the news of a changed count for a loop that would jam.
- What it did: "An odd number of gears would have jammed that loop, so it got an even number." The gears themselves were right. Through the packer, it happened to 12 of 3,000 slanting lines across that first one, and to 1 of 8,000 random pairs of lines.

### For the owner to decide

Each was seen, and may be as you want it.

- **Save picture shows a friend where the plug is.** Open a link, and press Save picture before hunting. The file has one cord, the motor's, leaving the paper straight out from its plug. With that plug at (7744, 6550), the cord crossed the bottom edge at 7744. A copy is kept from giving that away, but the picture isn't.
- **A hand that rests on a touch screen takes the stroke.** Rest a finger at (9000, 6000), and draw from (1500, 1500) to (10500, 1500) with a stylus. The line gets no gears and no message, and the finger leaves one gear. A line by a second finger is lost too. If the stylus comes down first, all is well.
- **An open Share box keeps an old link.** Press Share on a sheet of 14 gears, and draw a line in a second tab. The first tab now shows 19 gears behind the box, which says "The whole machine is in this link" and still has the link of 14.
- **"There's no room" can be said where there is.** Draw from (1500, 1500) to (10500, 1500), from (2000, 3000) to (10000, 3000), and from (5400, 1700) to (5400, 2800), which ends just on a still gear's teeth. It gets no gear and no mark, and 9 gears stay still. Drawn the other way, or 20 units to either side, it joins them. It's the rare missed join that README.md names, but it was 6 of 3,652 such rungs.
- **On a phone, the notice of a failed save covers the tools.** At 390 by 844, with the browser's storage blocked, draw a line. "Your changes couldn't be saved on this device." lies over all six tools until it's dismissed.
- **In a dark high-contrast theme the paper can't be seen.** With forced colors, the sheet and the desk are one black, so nothing shows where a line can go. The gears and the buttons show well.

### What was tried

In Chromium, on the built page, with no other fault and no panic:

- Touch and stylus events, sent through the browser's own input and not from a real screen. Drawing, erasing, wiring and hunting by finger, upright and sideways, a pinch, a long press, and turning the phone in mid-stroke. A tap just after a quick swipe was lost, but so it was on a plain page, so that's the browser's doing.
- Storage that's full, blocked, or cleared from another tab. A link opened over a drawing that couldn't be saved, a link with a query, and drawing on under a damaged link.
- Tab order and drawing by keys. Ctrl+Z with nothing focused, as a capital and on a Russian layout. Over 200 steps of Undo and Redo. Copy link, and closing a menu or a dialog by a click on the sheet.
- A quarter turn by hand, with each gear's angle measured. The speeds after a join and its Undo. A friend's "Hide it again" and its Undo.
- 200 sizes of window around the layout's breakpoints, with the longest message, with and without a touch screen. Browser fonts of 20 and 24 pixels.
- A phone's screen with the processor slowed six times. It drew 25 frames a second with 97 gears, and the longest stall in a long scribble was 2.4 seconds.

Through the packer alone: 6,000 lines that start or end on another, 4,000 lassos, 2,500 chords of a ring and 483 arcs closed by a second stroke. Each was joined or marked. Also shaky lines rounded to pixels, dots, short and parallel lines, lines that slant off the sheet, and mending an erased gear from rim to rim.
