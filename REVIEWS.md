# Reviews

## 2027-01-08, at 239c7cb, after the trimmer

**No bug found.** Signs below are spelled as in a link.

### What was tried

All of it was on the built page, served from a subfolder, in Chromium, with a mouse, keys and emulated touch.

- The copies and figures in the ticket's seven cases, and one alphabet played from Sinai to Rome, sending twice
  in each chapter.
- 200 random alphabets of six signs, each with up to eight random scribes, against a separate model of
  README.md's rules. They were made to have level sides, repeated places and points at the lines' heights.
  Every copy, percentage and score agreed, with 21 ties among them. Tilts were checked to half a unit.
- About 5,700 random presses, drags and runs of keys, in pairs of tabs, with no panic. In two shorter runs,
  the tabs' signs and scribes were then compared, and agreed with each other and after a reload.
- Undo after erasing, redrawing and taking a link; double clicks; letting go off the sheet; dragging a scribe
  along the line; and full storage, which gets a warning.
- A point held by a finger at five screen sizes, where the sheet never shifted, and a phone in dark mode.
- Six signs with as many corners as their ink allows, up to 2,455. Rome took under a second.

### For the owner to decide

README.md allows each of these, but a player could be hurt or puzzled.

1. **Taking a link can lose your own signs for good.** With the game open, open `?signs=ox.170.140.830.140.500.860`
   in a new tab, press "Use these signs" and close that tab. The first tab has the new ox, and its Undo does
   nothing. The dialog does say which signs it would replace.
2. **A rounded top isn't always a run,** though the ticket says so. At 4 squares, case 5's eye keeps its peak,
   which moves from `500.290` to `500.300`. A run would add a corner, which SPEC.md forbids, so the two
   conflict. Signs that look the same can therefore wear differently. At 2 squares, the ox
   `170.140.500.860.830.140` stays a V, 66% like itself, while `170.140.499.860.501.860.830.140` gets a foot
   2.4 squares wide, and 53%.
3. **One unit can turn a long line into a blot.** Put a straightener at 150° before a trimmer at 7 squares. The
   ox `170.140.400.860.600.860.830.150` ends as the blot `830.150`, since it touches the line. With 149 for its
   last number, it ends as the line `170.150.830.150`.
4. **A tilter at 0° still moves the sign,** to the middle of the sheet, and that now changes what a trimmer
   cuts. Put one before case 5's trimmer, and the eye isn't trimmed at all. Neither the habit nor How it works
   says that a tilter centers a sign.
5. **A tapped line is lost on a reload** if the pen hasn't been lifted, even with all three dots reached.
6. **A link with a period after it loses its last sign,** as might happen at the end of a sentence. Alphabet C
   then offers just the ox and the house, and doesn't say that the water was left out.

At 360 pixels, the standings' five "Not sent yet" labels also run together, and read as one line.
