# Reviews

## 2027-01-08, at 239c7cb, after the trimmer

**No bug found.** Signs below are spelled as in a link.

### What was tried

All of it was on the built page, served from a subfolder, in Chromium, with a mouse, keys and emulated touch.

- The copies and figures in the ticket's seven cases, and one alphabet played from Sinai to Rome, sending twice
  in each chapter.
- 200 random alphabets of six signs, each with up to eight random scribes, against a separate model of
  README.md's rules. They were made to have level sides, repeated places and points at the lines' heights.
  Every copy, percentage and score agreed, with 21 ties among them. Tilts were checked to half a unit.
- About 5,700 random presses, drags and runs of keys, in pairs of tabs, with no panic. In two shorter runs,
  the tabs' signs and scribes were then compared, and agreed with each other and after a reload.
- Undo after erasing, redrawing and taking a link; double clicks; letting go off the sheet; dragging a scribe
  along the line; and full storage, which gets a warning.
- A point held by a finger at five screen sizes, where the sheet never shifted, and a phone in dark mode.
- Six signs with as many corners as their ink allows, up to 2,455. Rome took under a second.

### For the owner to decide

README.md allows each of these, but a player could be hurt or puzzled.

1. **Taking a link can lose your own signs for good.** With the game open, open `?signs=ox.170.140.830.140.500.860`
   in a new tab, press "Use these signs" and close that tab. The first tab has the new ox, and its Undo does
   nothing. The dialog does say which signs it would replace.
2. **A rounded top isn't always a run,** though the ticket says so. At 4 squares, case 5's eye keeps its peak,
   which moves from `500.290` to `500.300`. A run would add a corner, which SPEC.md forbids, so the two
   conflict. Signs that look the same can therefore wear differently. At 2 squares, the ox
   `170.140.500.860.830.140` stays a V, 66% like itself, while `170.140.499.860.501.860.830.140` gets a foot
   2.4 squares wide, and 53%.
3. **One unit can turn a long line into a blot.** Put a straightener at 150° before a trimmer at 7 squares. The
   ox `170.140.400.860.600.860.830.150` ends as the blot `830.150`, since it touches the line. With 149 for its
   last number, it ends as the line `170.150.830.150`.
4. **A tilter at 0° still moves the sign,** to the middle of the sheet, and that now changes what a trimmer
   cuts. Put one before case 5's trimmer, and the eye isn't trimmed at all. Neither the habit nor How it works
   says that a tilter centers a sign.
5. **A tapped line is lost on a reload** if the pen hasn't been lifted, even with all three dots reached.
6. **A link with a period after it loses its last sign,** as might happen at the end of a sentence. Alphabet C
   then offers just the ox and the house, and doesn't say that the water was left out.

At 360 pixels, the standings' five "Not sent yet" labels also run together, and read as one line.

## 2027-01-09, at acd4fb0, where the last review didn't look

**One bug found.**

### The bug: with a second tab open, a chapter that's just been won loses its best score and its tick

1. As a new player, open this link, and press "Use these signs":

       ?signs=ox.500.860.170.140.830.140_house.200.500.500.150.800.600.800.850.200.850_water.900.560.100.560_snake.300.200.130.270.870.730.500.520.600.400.300.600_eye.500.290.900.500.500.900.100.500_hand.790.300.700.600.420.880.170.520

2. Send it in Byblos, which scores 4 of 6. Leave that tab as it is.
3. Open the game in a second tab, and send it in Rome, which scores 6 of 8.
4. Still in the second tab, choose the snake, press "Reshape", and drag its end from 300,600 to 300,800.

**The right answer** is "Best 8 of 8" and a tick for Rome, since the reader now gives 8 of 8. README.md says that
the browser keeps your best scores, and that no tab saves over another's work. It excepts two saves within a few
milliseconds, but here the player makes one change in one tab, and can't avoid the loss by going slowly.

**The page** says "8 of 8 signs read correctly", but Rome has "Best 6 of 8" and no tick, with no warning, and still
does after a reload. Byblos, in the tab that wasn't touched, gets "Best 6 of 6" and its tick. Sending again records
the win, but not if the player has since changed the snake back.

It happened 9 times in 10 with the first tab hidden behind the second, and 4 in 5 when the snake was redrawn in
step 4. In two windows it happened 40 times in 40, half of them with the chapters swapped, which loses Byblos's win.
Nothing was lost if the first tab had sent nothing, or had sent Rome too, or if its own best didn't rise.

### What else was tried

All of it was on the built page in Chromium, and none of it showed a bug.

- About 4,300 random steps by mouse, keys and emulated touch, with the scribes' animation on. After every fourth,
  the standings matched a separate model of README.md's rules, over some 300 alphabets. The rack, scribes, dials,
  chart, message and comparison also matched a freshly loaded page, so no view was stale.
- Signs, scores and scribes saved by the builds at 7fda6aa and 441a919, and 441a919 left open beside today's.
- Back and Forward after taking a link, the link to the results, twelve odd or garbled links, and Share over
  plain HTTP. Playing with storage blocked, and with it full.
- A stylus, two fingers, two mouse buttons, the Tab order, and Undo on a Russian keyboard.
- Drawing, tapping and holding at fourteen window sizes with scroll bars, at the page's top and end. The sheet
  never shifted.

### For the owner to decide

No rule forbids these, but a player could be hurt or puzzled.

1. **In a dark high-contrast theme, the message's worn signs are almost invisible.** With forced colors emulated,
   they're dark brown on black, at a contrast of 1.3 to 1. The chosen sign's name is black on dark brown,
   and the ink gauge's bar is gone.
2. **A click that slips by one pixel reshapes a sign.** With the water `100.560.900.560`, press "Reshape", press
   the sheet at 300,596 and let go a pixel to the right. It's saved as `100.560.302.596.900.560`, with a corner
   over a third of a square off the line. Undo takes it back.
3. **Ctrl+Z after dismissing a scribe undoes the last change to a sign,** and the scribe stays dismissed.
4. **A phone on its side can't show the whole sheet.** At 740 by 360 the sheet is 500 pixels tall, so the ox's
   three dots never show whole together.
5. **Winning Rome gives away chapters that haven't been sent.** With the link above, but the snake ending at
   300,800 and the eye's 500,900 at 500,700, send only Rome. The page says that the signs would fail in Euboea,
   which the standings keep back as "Not sent yet".

The storage warning also covers most of "Send it to the reader" at 1280 by 800, until it's dismissed. At 360
pixels, choosing the hand's margin leaves its tab in "How the reader decided" out of sight.
