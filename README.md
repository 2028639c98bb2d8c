# Letters That Survive Copying

The letter A began as a picture of an ox's head. In this game you invent a small alphabet, a line of
hurried scribes wears it down, and a reader tries a message in what's left.

1. **Draw** each sign in one stroke, through its three dots, before the ink runs out. Drag, or tap
   from corner to corner. On the keyboard, the arrows aim, Space makes a corner and Enter lifts the pen.
2. **Send it to the reader.** A chart shows each sign's descent beside the message, and each worn sign
   is laid over the originals to show why it was read as it was.
3. **Reshape or redraw** what was misread, and the results follow. The standings show how each sign
   would fare in all five chapters.

Five chapters go from Sinai to Rome, and from three signs to six. One alphabet can survive them all.
In the workshop you hire your own scribes, and Share copies a link to your signs. The browser keeps
your signs, your best scores and the workshop's scribes.

It's written in Stet, whose pages are experimental, and it has only been tried in Chromium.

    stet run --watch    # serves it at http://127.0.0.1:8080
    stet test           # needs Node 22.15 or later, and Chromium
    stet test --scripts # also runs the scripts in test/, which need Python 3.10 or later
    stet prove
    stet release        # writes the site to site/dist

## Reshaping

"Reshape" gives every end and corner of the chosen sign a handle, and the sheet then draws no new line.
It lasts, across signs and chapters, until "Done" or until the chosen sign is undrawn.

| To | With a mouse or a finger | With the keys, on the sheet |
|-|-|-|
| Choose a point or a side | Press it | Space goes to the next along the line, and Shift+Space to the one before |
| Move a point | Drag its handle | The arrows, by half a square, or by a tenth with Shift |
| Pull out a new corner | Drag from a side | The arrows, starting from the middle of the chosen side |
| Let go | Release it | Enter |
| Put a held point back | Undo | Escape, or Ctrl+Z |
| Remove the chosen point | "Remove point" | Delete or Backspace |

- **While a point is held,** the dots, the ink gauge, the scribes' copies and the standings follow it.
  Your saved signs, your best scores and the reader's results don't.
- **On letting go or removing,** a shape that passes its dots and is within its ink is kept, as one step
  of Undo. It isn't steadied, but a point that's no longer a corner goes. Any other shape goes back, and
  the sheet blames the dots, the ink or both. Neither that, nor a move that changes nothing, is a step.
- **A press takes the nearest handle in reach,** or else the nearest side. The reach is 0.4 of a square,
  or 0.65 for a finger. Of several that are as near, it takes the first along the line.
- **A handle moves as far as the pointer does,** and doesn't jump to it, so a press alone only chooses.
  A side gets no corner until it's pulled.
- **A press that slips is still a press alone,** until the pointer has been at least 4 pixels from where it
  was pressed, or 10 for a finger. From then on it's a drag, even if it comes back closer. The distance is
  in a straight line, and a stylus counts as a mouse.
- **A held point also goes back** on choosing another sign or chapter, on sending, on "Done", and when
  another tab or a link changes that sign. Redo and Space wait until it's let go. A pointer can take
  over the point that the keys are holding, and a press anywhere else on the sheet puts that back.
- **"Reshape" and "Remove point" put the focus on the sheet.** Once a point is removed, a side is chosen
  in its place, so a repeated press removes nothing more.

## Bringing back your signs

When a link replaces one of your signs with a different one, the browser keeps the old sign, through
reloads and for every tab. "Bring back my signs" shows while any is kept. It puts them all back, as one
step of Undo, and changes no other sign.

- **The limit is one kept sign for each thing,** in this browser. It's the one from before the first link.
  A further link leaves it alone, so an earlier link's sign isn't kept as well. Share leaves it out.
- **It's kept until you redraw, reshape or erase** the sign in its place, which is then your own work.
  After that, only Undo can offer the old sign again.

The ticket left these open:

- **A redrawn sign is yours even if it comes out the same,** and "Use the old picture" is redrawing. An
  attempt that's refused or put back doesn't count, and nor does a reshaping that changes nothing.
- **A link's sign for a thing that you hadn't drawn** stays when you press the button. A later link that
  replaces it keeps it, like one of your own.
- **A link that gives you your kept sign again** leaves it kept, so the button still shows.
- **The button** drops an unfinished line or a held point, and puts the focus on the sheet.

## The standings

The table by the sheet has a row for each sign and a column for each chapter.

- **A margin** is the worn sign's whole percentage against its own original, less its highest against
  any other in that chapter. Its cell also says whether the sign is read correctly, is unreadable, or is
  misread and as what. The cell is blank if the chapter doesn't use the sign.
- **Each column ends with the score** that today's signs would get. When all five are full, the table
  says that this one alphabet survives every chapter. It sets no best score, and takes away no tick.
- **A chapter with no best score** says "Not sent yet". Otherwise, one that lacks signs names them.
  Neither shows any figures.
- **While a held shape isn't allowed,** the figures are the kept sign's, and the table says so.
- **Choosing a margin** goes to that chapter and sign, sends the alphabet without the wait, and brings
  the reader's comparison of that sign into view. With the keys, tab to it and press Enter or Space.
- **At 1280 by 800,** the whole sheet and the table show together. At 360 by 740, so can the sheet and
  any sign's row. The sheet never shifts under a held point. From 1200 pixels up, a chapter's scribes
  stand side by side, to stay in view below the table.

## The trimmer

Real letters lost their tails once they were written between ruled lines. The workshop's "Trimmer" has
two level lines, equally far above and below the middle of the sheet. The dial sets them from 2 to 9
squares apart, by half squares, and starts at 6. They show faintly on that scribe's copies, beside the
sheet and in the chart. No chapter has a trimmer.

- **Nothing in the copy lies beyond the lines,** and a sign that already fits is copied exactly.
- **Ends and corners between the lines, or on one, don't move.** The sign isn't shrunk or centered.
- **An end that's beyond a line loses its tail.** The copy ends where the stroke, followed from that end,
  first meets the line.
- **A part that goes beyond a line and comes back** is cut down to that line, and still reaches it. A flat
  foot or a rounded top comes out as a run along the line, from where it went out to where it came back.
- **A sign that lies wholly beyond one line** is pressed flat on it, straight up or down.
- **A place where the stroke meets a line** is rounded to the nearest whole unit, and a half goes to the
  right.

The ticket left these open:

- **A tip stays one corner.** A tip is a part with just one corner beyond the line, however gentle. A run
  would make two corners of it, and no scribe adds a corner, even one who has cut others off elsewhere.
  So it goes to the nearest place on the run that it would have had, which is straight up or down unless
  it leans past the run's end. Its sides swing in to follow it. At 6 squares, the ox
  `170.140.500.860.830.140` is copied as `198.200.500.800.803.200`.
- **A tip does get its run** if the point before or after it is on that line, since that adds no corner.
- **Touching a line is meeting it.** So a sign that's beyond a line, but for one point on it, loses both
  tails and is left as a blot.
- **A point that's no longer a corner goes,** such as one in the middle of a run. The line still passes
  through its place.

## Where the brief was silent

- **A corner is any change of direction,** so a curve is a run of gentle corners. A scribe who turns
  a circle into a diamond leaves fewer corners, though sharper ones. A stroke's ends aren't corners, even
  where they meet.
- **A side is rounded up** to a whole unit before it's compared with a scribe's limit. A square is 100
  units, so a side of 199.1 isn't under 2 squares.
- **A bend is rounded to the nearest degree** before it's compared, so 59.5° isn't gentler than 60°.
- **Corners go one at a time.** Of those under the limit, the first to go is the one that juts out
  least from the line between its neighbors, going by the square of that gap, rounded up. Of several
  that jut out equally, the highest goes, and of those the farthest left, as they lie on the copy that
  this scribe was given. The rest are then judged afresh, and a point that's no longer a corner goes
  too. Dropping and straightening never take a stroke's ends.
- **Corners that still tie go together.** That happens where a stroke turns more than once at the very
  same place. No choice between them would do, since a stroke can be its own reverse.
- **The pen's direction never changes a score.** A sign drawn from its other end gets the same copy from
  every scribe, point for point in reverse.
- **A tilted sign** goes in the middle of the sheet, and is shrunk if it wouldn't fit. Its points are
  rounded to whole units, which can cost it a very slight corner.
- **"By shape alone"** means that the reader ignores a sign's size, its position and the route that the
  pen took, but not a tilt or a flip. Signs are centered and enlarged to fill a grid of 25 by 25 cells.
  A cell is inked if the line comes within half a cell of its center, going across and then down.
  The likeness is 1,200 / (12 + g) percent, rounded down, where g is the mean squared gap from one
  sign's cells to the other's nearest, averaged over both ways.
- **A tie** is two originals with the same whole percentage for first place, so 43.9% against 43.1% is
  unreadable. The player can always tell the reading from the figures on show.
- **A sign scores each time** that it's in the message.
- **Every score that the reader gives counts** toward its chapter's best, in any tab, however many are
  scored at once. That includes a tab that has sent its chapter and is following another tab's change.
- **A saved best score** that's below zero or above full marks is ignored, and the next score replaces it.
- **A shared link** replaces just the signs that it carries, and asks first. One that's cut inside its
  last sign may offer a shorter sign, which the preview shows.
- **A line is lost** if the page closes before the pen lifts, even if it has reached its dots.
- **Undo** covers the signs, from any chapter, until the page is reloaded or another tab changes them.
  It takes back an unfinished line whole, and doesn't cover the workshop's scribes.
- **"Redraw the ox" and "Draw the house next"** choose that sign and put the focus on the sheet, with
  the pen up. Like any choice of a sign that's drawn, "Redraw" doesn't end reshaping.
- **The whole sheet can show at once** in any window from 568 by 320 up. In a short one it shrinks to fit,
  and its gauge and buttons are then a scroll away.
- **In forced colors,** the message's signs and the ink gauge take the theme's color for text, and the
  chosen sign takes its highlight. The other signs keep their papyrus, and those that are usually pale
  are darker. Only a copy's ghost of the one before, and an attempt that was refused, stay faint.
- **The whole chart shows** at any width from 360 pixels up, with no scrolling sideways, and from 1024 up
  it's beside the message. As its columns narrow, the captions are left out, and then the scribes' names
  stand on end. A phone never has the captions.
- Some scribes flip a sign, as happened when writing changed direction.
- A stroke is steadied when the pen lifts, and it's the steadied line that has to pass the dots. Of
  points that stray equally far, steadying keeps the highest first, and of those the farthest left.

## The rules, and how they're kept

The proofs are about the rules, and not about what's on the screen or in the browser's storage. They cover
calls that return, and most don't rule out a panic.

**The scribes**

| Proved | Only tested |
|-|-|
| Each copy is made from the previous copy and one scribe's habit, and nothing else. | That the scribes who copy are the ones on show, in that order and with those habits. |
| No copy has more corners than any before it. A stroke's corners are just the places where it changes direction. | |
| Dropping and straightening take out the corners that are under the limit, in the order given above, until none is left. Both ends stay, and no point moves. A sign with no such corner is copied exactly. | How a bend is measured in degrees, and so which bends are under a straightener's limit. |
| A flip is an exact mirror image. | |
| A tilt turns, shrinks and moves every point alike, to the nearest whole unit. A sign that's shrunk still spans the sheet. | That the turn is by the stated angle, since the proof takes its sine and cosine on trust. That the sign is centered. |
| Nothing in a trimmer's copy lies beyond the lines. A sign that fits is copied exactly, and one that reached a line still does. | |
| A trimmer moves no point that's between the lines or on one. A tail is cut where it first meets the line, and a sign that's wholly beyond a line is pressed flat. Tips and crossings go where "The trimmer" says, with its rounding. | That a part's two crossings join up as its run along the line. |
| A sign drawn from its other end gets the same copy, in reverse, from a scribe who drops, straightens, flips or trims. | The same for a scribe who tilts, and for steadying. So it's only tested that the pen's direction never changes a score. |

**The reader and the score**

| Proved | Only tested |
|-|-|
| The reader compares the last copy with every original, and chooses the one whose likeness is higher than all the rest. A tie for first place is unreadable. | |
| A likeness is from 0 to 100, and is the same both ways. It's 100 just when both signs ink the same cells. | Which cells a sign inks, and every figure below 100. So it's only tested that a closer shape gets a higher figure. |
| Two signs that leave the same ink look the same to the reader, whatever route the pen took. So do two that differ by a move or a whole-number enlargement. | That flipping both signs leaves their likeness alone. |
| The score is the number of signs in the message that were read as what was meant. A chapter asks for just the signs in its message. | How a message is made from its text, and that the page scores the chapter that it shows. |
| A best score is never below zero or above full marks. A new score raises it or leaves it, and leaves the other chapters' alone. | That the page records each score, and that no tab's save loses or lowers another's, however close together they come. |
| A column of the standings has the readings and the score that sending the same signs would give. If it lacks signs, it names just those. | That the table is given today's signs, and puts each figure in its cell. |
| A margin is the lead over the highest other likeness. It's above 0 just when the reader chooses the sign's own original. | |
| In the standings, a held shape stands in for its sign just when it's allowed. | |

**Drawing, reshaping and saving**

| Proved | Only tested |
|-|-|
| A stroke becomes a sign just when it passes every dot and is within its ink. That goes for one that's reshaped, shared or saved, too. | Where each sign's dots are, and how much ink it has. |
| The pen can't overdraw its ink, and reaches any place that it has the ink for. | Where it stops when it runs dry, how it steadies a line, and that steadying never loses a dot. |
| Reshaping moves, adds or removes one point, and then leaves out just the points that are no longer corners. The rest keep their places and their order. A point that's let go where it was taken changes nothing. | That the page saves just that shape, and only on letting go or removing. Putting a point back. |
| A press finds the nearest point in reach, or else the nearest side in reach. Stepping along the line comes to each point and side in turn. | Which of several that are as near is taken, and what's chosen afterward. When a press becomes a drag. |
| Taking a link's signs changes those signs and no others. | That a shared sign reads back the same, and that saved signs, kept signs, scores and scribes come back. |
| No link changes the sign that you can get back to, and a sign is kept just when a link replaces it with a different one. Bringing back restores every kept sign, and changes no other. Making or erasing a sign gives up its own kept sign, and no other. | Which gestures count as making a sign, and that the button shows when it should and brings signs back. |
| | Undo, and that no tab saves over another's signs or scribes. Changing them in two tabs within a few milliseconds can still lose one change. |

Two rules are checked as the page runs: that a score is in range when it's recorded, and that the
workshop's scribes are within their dials.

The page tests draw with a mouse, fingers and keys, and read back the chart, the message, the overlays,
the figures, the dials and a trimmer's lines. One works out each chapter's score from the percentages on
show, and another does so for every cell of the standings. Others measure each chart at fifteen widths
and the standings at eleven, in the fonts that are installed. The reader and the trimmer are each compared
with a slow, plain model, and so are random runs of links and edits in two tabs. Others let several tabs'
scores land in any order, and measure the sheet in fifty windows. The scripts in test/ race real windows
for best scores, and measure contrast in emulated forced colors. Tests also check that every chapter can be
won, and that the old pictures win none.

## The code

It's all in site/src.

| Part | Files |
|-|-|
| Rules, with no vars or views | point, stroke, pen, hold, things, alphabet, folio, scribes, tilting, trimming, offset, shape, reader, trial, message, chapters, forecast, standing, bests, workshop, spelling |
| Definitions and lemmas for the claims, which never run | wear, turning, cutting, covering, parabola |
| State | portfolio (the alphabet and kept signs), desk (drawing), reshaping, journey (the chapter), progress |
| Views | app, masthead, ancestry, timeline, studio, board, glyph, standings, scriptorium, hiring, results, chart, letter, comparison, sharing |

The page uses Stet's look, icons, tabs, dialog, toasts, shortcuts, undo, sortable and data_table. It
leaves out tooltips, since its few icon-only buttons are plain enough, and extra/sortable's dragging
helper, which makes a finger rest before it moves and so doesn't suit a pen or a handle.
