# Reviews

## 2027-01-09, of 3f865cd

Two bugs, both small. Neither loses a drawing or breaks a rule of SPEC.md. Places are in the sheet's units.

### Bugs

**1. Erasing the cord's gear can reverse the rest of the machine.**

- Input: on a blank sheet, draw from (1500, 1500) to (10500, 1500). Wire the gear at (1500, 1500), and then erase it.
- Right answer: the other nine turn as before, with the one at (2470, 1500) counterclockwise. README.md says of erasing that the other gears keep their directions, and called that proved.
- What it did: all nine reversed, with no word of it, in 4 of 6 tries in fresh browsers. In the other two they went on as before.

**2. Once the plug is found, a line that adds no gear isn't explained.**

- Input: on a blank sheet, draw through (10000, 2000), (1500, 2000), (1500, 3200) and (10000, 3200). Hunt, and pull the motor's plug. Choose Draw, and draw from (5000, 2000) to (5000, 3200). Then draw from (5000, 2000) to (9000, 2000).
- Right answer: first "No gears would fit and turn at the red mark, so there's a gap.", as with the plug in, and then "There's no room for another gear along that line." README.md says that the page tells of a gap before all else, and that a line that finds no room says so.
- What it did: the red mark showed, but after both lines the message was still "You found the plug in 1 try!"

### For the owner to decide

Each was seen, and may be as you want it.

- **Undo of a replaced drawing is easily lost.** With a drawing of your own, open a link, take a copy and press Replace. Press Back and then Forward. Undo is disabled, and the drawing is gone for good. After any Replace, one stroke in a second tab does the same.
- **A drawing from an upright phone is saved on its side.** At 390 by 844, draw a T and press Save picture. The file shows it turned a quarter counterclockwise.
- **Erasing the wired gear can start another part.** Draw from (1500, 1500) to (10500, 1500), and from (2000, 5000) to (5000, 5000). Wire the gear at (2000, 5000), and erase it. The lower line stops and the upper one starts. A test asks for this, but it's much like the fault that you had mended in "Hide it again".
- **A damaged link can open with no warning.** `#AX/1AAMH0Au4AAAaAAuaC7gB9BIBDyILuAH0FwAS1gu4AAAUAR` is an old link of six gears less its last 22 characters, and opens as four gears. README.md names that gap. A new link with one character changed also opened, at 11 of 19 places.
- **A line can cross a gear and get neither a join nor a mark.** README.md gives this for crowded sheets, but three lines are enough: (4600, 4700) to (6200, 3500), (6700, 5200) to (7500, 2000), and (6100, 2300) to (7300, 5300). The third crosses the first's last gear, and 7 gears stay still. It's rare: 3 of 48,000 random lines.

### What was tried

In Chromium, on the built page, with no other fault and no panic:

- 150 random steps of Draw, Belt, Erase, Wire, Turn, Undo and Redo. After each, the overlaps, teeth, ratios, belts and pale gears were measured from the page. Each of the five machines was then reloaded, shared, copied, changed, and opened again from its link.
- Two tabs, a frozen tab, a page brought back by Back, and a change to storage that the tab didn't hear of. Ctrl+Z in dialogs and in mid-stroke, a second mouse button, and letting go off the sheet.
- Old, cut, percent-encoded and malformed links. A saved picture with a belt. 47 sizes of window, for the maker and a friend, with and without a touch screen.
- Scribbles of up to 28 seconds, 425 gears with 40 belts, and 660 gears. The slowest step was erasing all 660 at once, at 2.6 seconds.

Through the packer alone: thousands of triangles, ellipses, rectangles of four strokes, short joins between trains and lines over the edge, and redrawing across an erased gear in each sample.
