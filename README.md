# Letters That Survive Copying

The letter A began as a picture of an ox's head, and wore down through copying. This game lets you see how
that happens, and try to do better. You invent a small alphabet, a line of hurried scribes wears it down,
and a reader tries a message in what's left. Your aim is to draw signs that can still be told apart.

Five chapters go from Sinai to Rome, and from three signs to six. One alphabet can survive them all.
There's also a workshop, where you hire your own scribes.

This page says how to [start and play](#starting-and-playing), gives [the rules](#the-rules), says
[what's proved and what's only tested](#whats-proved-and-whats-only-tested), and maps [the code](#the-code).

## Starting and playing

The game is a web page written in Stet. Stet's pages are experimental, and this one has only been tried in
Chromium. With Stet and Node 22.15 or later, this command serves it at http://127.0.0.1:8080:

    stet run --watch

To play a chapter, draw each of its signs in one stroke through three dots, and press "Send it to the
reader". A chart then shows each sign's descent beside the message, and each worn sign is laid over the
originals to show why it was read as it was. Reshape or redraw what went wrong, and the results follow.

You can try that with signs that are already drawn:

1. Open this link, and press "Use these signs".

       http://127.0.0.1:8080/?signs=ox.170.140.500.860.830.140_house.200.850.800.700.800.850.500.150_water.100.560.900.560

2. In Sinai, press "Send it to the reader". It scores **3 of 5**. The worn house is 38% like your house and
   38% like your ox, so it's unreadable, and the message has it twice.
3. Choose the house, and press "Reshape". Drag the upper of its two right-hand corners up by one square.
   The score becomes **5 of 5**, which wins the chapter.

## The rules

### Units and spelling

The sheet is ruled into 10 squares each way, and a square is 100 units. A place is two whole numbers from 0
to 1000, which are its units across and then down from the top left.

A link spells a sign as the name of its thing and then the places on its line, with periods between them.
So `ox.170.140.500.860.830.140` is a V that runs from 170,140 down to 500,860 and up to 830,140. An
underscore comes between one sign and the next, and they all follow `?signs=` in the address.

### Drawing

A sign is one stroke that passes its three dots and is within its ink. Draw it by dragging, or by tapping
from corner to corner. On the keyboard, the arrows aim, Space makes a corner and Enter lifts the pen.

- **A corner is any change of direction,** so a curve is a run of gentle corners. A stroke's ends aren't
  corners, even where they meet.
- **A stroke is steadied when the pen lifts,** and it's the steadied line that has to pass the dots. Of
  points that stray equally far, steadying keeps the highest first, and of those the farthest left.
- **A line is lost** if the page closes before the pen lifts, even if it has reached its dots.
- **The pen's direction never changes a score.** A sign drawn from its other end gets the same copy from
  every scribe, point for point in reverse.
- **"Redraw the ox" and "Draw the house next"** choose that sign and put the focus on the sheet, with the
  pen up.

### Reshaping

"Reshape" gives every end and corner of the chosen sign a handle, and the sheet then draws no new line.
It lasts, across signs and chapters, until "Done" or until the chosen sign is undrawn. So "Redraw", which
chooses a sign that's drawn, doesn't end it.

| To | With a mouse or a finger | With the keys, on the sheet |
|-|-|-|
| Choose a point or a side | Press it. | Space goes to the next along the line, and Shift+Space to the one before. |
| Move a point | Drag its handle. | The arrows move it by half a square, or by a tenth with Shift. |
| Pull out a new corner | Drag from a side. | The arrows pull it from the middle of the chosen side. |
| Let go | Release it. | Press Enter. |
| Put a held point back | Press "Undo". | Press Escape or Ctrl+Z. |
| Remove the chosen point | Press "Remove point". | Press Delete or Backspace. |

- **A press takes the nearest handle in reach,** or else the nearest side. The reach is 0.4 of a square,
  or 0.65 for a finger. Of several that are as near, it takes the first along the line.
- **A handle moves as far as the pointer does,** and doesn't jump to it, so a press alone only chooses.
  A side gets no corner until it's pulled.
- **A press that slips is still a press alone,** until the pointer has been at least 4 pixels from where it
  was pressed, or 10 for a finger. From then on it's a drag, even if it comes back closer. The distance is
  in a straight line, and a stylus counts as a mouse.
- **While a point is held,** the dots, the ink gauge, the scribes' copies and the standings follow it.
  Your saved signs, your best scores and the reader's results don't. Redo and Space wait until it's let go.
- **On letting go or removing,** a shape that passes its dots and is within its ink is saved, as one step
  of Undo. It isn't steadied, but a point that's no longer a corner goes. Any other shape goes back, and
  the sheet blames the dots, the ink or both. Neither that, nor a move that changes nothing, is a step.
- **A held point also goes back** on choosing another sign or chapter, on sending, on "Done", and when
  another tab or a link changes that sign. A pointer can take over the point that the keys are holding,
  and a press anywhere else on the sheet puts that back.
- **"Reshape" and "Remove point" put the focus on the sheet.** Once a point is removed, a side is chosen
  in its place, so a repeated press removes nothing more.

### The scribes

Each scribe sees only the copy before, and follows one habit, which the page states. No scribe adds a
corner. One who turns a circle into a diamond leaves fewer corners, though sharper ones. There are five
habits, and the workshop has a dial for each but the flipper's.

- **A corner dropper** leaves out each corner that has a side shorter than a limit.
- **A straightener** runs straight past each corner whose bend is gentler than a limit.
- **A tilter** turns the whole sign by an angle.
- **A flipper** makes a mirror image, as happened when writing changed direction.
- **A trimmer** cuts the sign down to two level lines, as real letters lost their tails once they were
  written between ruled lines. No chapter has one, so you'll only meet a trimmer in the workshop.

#### Dropping and straightening

- **A side is rounded up** to a whole unit before it's compared with the limit, so a side of 199.1 isn't
  under 2 squares.
- **A bend is rounded to the nearest degree** before it's compared, so 59.5° isn't gentler than 60°.
- **Corners go one at a time.** Of those under the limit, the first to go is the one that juts out
  least from the line between its neighbors, going by the square of that gap, rounded up. Of several
  that jut out equally, the highest goes, and of those the farthest left, as they lie on the copy that
  this scribe was given. The rest are then judged afresh, and a point that's no longer a corner goes too.
- **Corners that still tie go together.** That happens where a stroke turns more than once at the very
  same place. No choice between them would do, since a stroke can be its own reverse.
- **A stroke's ends always stay.**

#### Tilting

A tilted sign goes in the middle of the sheet, and is shrunk if it wouldn't fit. Its points are rounded to
whole units, which can cost it a very slight corner.

#### Trimming

A trimmer's lines are equally far above and below the middle of the sheet. The dial sets them from 2 to 9
squares apart, by half squares, and starts at 6. They show faintly on that scribe's copies, beside the
sheet and in the chart.

- **Nothing in the copy lies beyond the lines,** and a sign that already fits is copied exactly.
- **Ends and corners between the lines, or on one, don't move.** The sign isn't shrunk or centered.
- **An end that's beyond a line loses its tail.** The copy ends where the stroke, followed from that end,
  first meets the line.
- **A part that goes beyond a line and comes back** is cut down to that line, and still reaches it. A flat
  foot or a rounded top comes out as a run along the line, from where it went out to where it came back.
- **A tip stays one corner.** A tip is a part with just one corner beyond the line, however gentle. A run
  would make two corners of it, which isn't allowed even if others have been cut off elsewhere. So it goes
  to the nearest place on the run that it would have had, which is straight up or down unless it leans
  past the run's end. Its sides swing in to follow it. At 6 squares, `ox.170.140.500.860.830.140` is
  copied as `ox.198.200.500.800.803.200`.
- **A tip does get its run** if the point before or after it is on that line, since that adds no corner.
- **A sign that lies wholly beyond one line** is pressed flat on it, straight up or down.
- **Touching a line is meeting it.** So a sign that's beyond a line, but for one point on it, loses both
  tails and is left as a blot.
- **A place where the stroke meets a line** is rounded to the nearest whole unit, and a half goes to the
  right.
- **A point that's no longer a corner goes,** such as one in the middle of a run. The line still passes
  through its place.

### The reader and the score

The reader takes each worn sign for the original that it's most like, by shape alone. A sign that's read
correctly scores a point each time that it's in the message.

- **"By shape alone"** means that the reader ignores a sign's size, its position and the route that the
  pen took, but not a tilt or a flip. Signs are centered and enlarged to fill a grid of 25 by 25 cells.
  A cell is inked if the line comes within half a cell of its center, going across and then down.
  The likeness is 1,200 / (12 + g) percent, rounded down, where g is the mean squared gap from one
  sign's cells to the other's nearest, averaged over both ways.
- **A tie is unreadable.** That's two originals with the same whole percentage for first place, such as
  43.9% against 43.1%. So you can always tell the reading from the figures on show.
- **Every score that the reader gives counts** toward its chapter's best, in any tab, however many are
  scored at once. That includes a tab that has sent its chapter and is following another tab's change.

### The standings

The table by the sheet shows how your signs would fare in all five chapters. It has a row for each sign and
a column for each chapter.

- **A margin** is the worn sign's whole percentage against its own original, less its highest against
  any other in that chapter. Its cell also says whether the sign is read correctly, is unreadable, or is
  misread and as what. The cell is blank if the chapter doesn't use the sign.
- **Each column ends with the score** that today's signs would get. When all five are full, the table
  says that this one alphabet survives every chapter. It sets no best score, and takes away no tick.
- **A chapter with no best score** says "Not sent yet". Otherwise, one that lacks signs names them.
  Neither shows any figures.
- **While a held shape isn't allowed,** the figures are the saved sign's, and the table says so.
- **Choosing a margin** goes to that chapter and sign, sends the alphabet without the wait, and brings
  the reader's comparison of that sign into view. With the keys, tab to it and press Enter or Space.

### Saving and Undo

The browser saves your signs, your best scores and the workshop's scribes.

- **Best scores that an earlier version of the page saved** still count.
- **A saved best score that's below zero or above full marks** is ignored, and the next score replaces it.
- **No tab saves over another's work,** with one exception. If signs or scribes are changed in two tabs
  within a few milliseconds, one change can be lost.
- **Undo** covers the signs, from any chapter, until the page is reloaded or another tab changes them.
  It takes back an unfinished line whole, and doesn't cover the workshop's scribes.

### Links, and bringing back your signs

"Share" copies a link to your signs. A link replaces just the signs that it carries, and asks first. One
that's cut inside its last sign may offer a shorter sign, which the preview shows.

When a link replaces one of your signs with a different one, the old one becomes a *kept sign*. The browser
has it through reloads and for every tab, and "Share" leaves it out.

- **"Bring back my signs"** shows while any sign is kept. It puts them all back, as one step of Undo, and
  changes no other sign. It drops an unfinished line or a held point, and puts the focus on the sheet.
- **The limit is one kept sign for each thing,** in this browser. It's the one from before the first link.
  A further link leaves it alone, so an earlier link's sign isn't kept as well.
- **A sign is kept until you redraw, reshape or erase** the one in its place, which is then your own work.
  After that, only Undo can offer the old sign again.
- **A redrawn sign is yours even if it comes out the same,** and "Use the old picture" is redrawing. An
  attempt that's refused or put back doesn't count, and nor does a reshaping that changes nothing.
- **A link's sign for a thing that you hadn't drawn** stays when you press the button. A later link that
  replaces it keeps it, like one of your own.
- **A link that gives you your kept sign again** leaves it kept, so the button still shows.

### Screens and colors

- **The whole sheet can show at once** in any window from 568 by 320 pixels up. In a short one it shrinks
  to fit, and its gauge and buttons are then a scroll away. It never shifts under a held point.
- **At 1280 by 800,** the whole sheet and the standings show together. At 360 by 740, so can the sheet and
  any sign's row. From 1200 pixels up, a chapter's scribes stand side by side, to stay in view below the
  standings.
- **The whole chart shows** at any width from 360 pixels up, with no scrolling sideways, and from 1024 up
  it's beside the message. As its columns narrow, the captions are left out, and then the scribes' names
  stand on end. A phone never has the captions.
- **In forced colors,** the message's signs and the ink gauge take the theme's color for text, and the
  chosen sign takes its highlight. The other signs keep their papyrus, and those that are usually pale
  are darker. Only a copy's ghost of the one before, and an attempt that was refused, stay faint.

## What's proved, and what's only tested

A proof holds for every input, and a test only for those that it tries. The proofs are about the rules, and
not about what's on the screen or in the browser's storage. They cover calls that return, and most don't
rule out a panic.

### The scribes

| Proved | Only tested |
|-|-|
| Each copy is made from the previous copy and one scribe's habit, and nothing else. | The scribes who copy are the ones on show, in that order and with those habits. |
| No copy has more corners than any before it. A stroke's corners are just the places where it changes direction. | |
| Dropping and straightening take out the corners that are under the limit, in the order given above, until none is left. Both ends stay, and no point moves. A sign with no such corner is copied exactly. | A bend's degrees are measured rightly, which decides whether it's under a straightener's limit. |
| A flip is an exact mirror image. | |
| A tilt turns, shrinks and moves every point alike, to the nearest whole unit. A sign that's shrunk still spans the sheet. | The turn is by the stated angle, since the proof takes its sine and cosine on trust. The sign is centered. |
| Nothing in a trimmer's copy lies beyond the lines. A sign that fits is copied exactly, and one that reached a line still does. | |
| A trimmer moves no point that's between the lines or on one. A tail is cut where it first meets the line, and a sign that's wholly beyond a line is pressed flat. Tips and crossings go where "Trimming" says, with its rounding. | A part's two crossings join up as its run along the line. |
| A sign drawn from its other end gets the same copy, in reverse, from a scribe who drops, straightens, flips or trims. | The same goes for a scribe who tilts, and for steadying. So it's only tested that the pen's direction never changes a score. |

### The reader and the score

| Proved | Only tested |
|-|-|
| The reader compares the last copy with every original, and chooses the one whose likeness is higher than all the rest. A tie for first place is unreadable. | |
| A likeness is from 0 to 100, and is the same both ways. It's 100 just when both signs ink the same cells. | A sign inks the right cells, and every figure below 100 is right. So it's only tested that a closer shape gets a higher figure. |
| Two signs that leave the same ink look the same to the reader, whatever route the pen took. So do two that differ by a move or a whole-number enlargement. | Flipping both signs leaves their likeness alone. |
| The score is the number of signs in the message that were read as what was meant. A chapter asks for just the signs in its message. | A message is made rightly from its text, and the page scores the chapter that it shows. |
| A best score is never below zero or above full marks. A new score raises it or leaves it, and leaves the other chapters' alone. With an old version's save, a chapter gets the higher of its two bests. | The page records each score. No tab's save loses or lowers another's, however close together they come. |
| A column of the standings has the readings and the score that sending the same signs would give. If it lacks signs, it names just those. | The table is given today's signs, and puts each figure in its cell. |
| A margin is the lead over the highest other likeness. It's above 0 just when the reader chooses the sign's own original. | |
| In the standings, a held shape stands in for its sign just when it's allowed. | |

### Drawing, reshaping and saving

| Proved | Only tested |
|-|-|
| A stroke becomes a sign just when it passes every dot and is within its ink. That goes for one that's reshaped, shared or saved, too. | Each sign has the right dots and the right amount of ink. |
| The pen can't overdraw its ink, and reaches any place that it has the ink for. | The pen stops in the right place when it runs dry. Steadying follows its rule, and never loses a dot. |
| Reshaping moves, adds or removes one point, and then leaves out just the points that are no longer corners. The rest keep their places and their order. A point that's let go where it was taken changes nothing. | The page saves just that shape, and only on letting go or removing. A point goes back when it should. |
| A press finds the nearest point in reach, or else the nearest side in reach. Stepping along the line comes to each point and side in turn. | The reach is as stated, the first of several that are as near is taken, and the right part is chosen afterward. A press becomes a drag when it should. |
| Taking a link's signs changes those signs and no others. | A shared sign reads back the same. Saved signs, kept signs, scores and scribes come back. |
| No link changes the sign that you can get back to, and a sign is kept just when a link replaces it with a different one. Bringing back restores every kept sign, and changes no other. Making or erasing a sign gives up its own kept sign, and no other. | The right gestures count as making a sign. The button shows when it should, and brings signs back. |
| | Undo works, and no tab saves over another's signs or scribes, with the exception given above. |

Two things are checked as the page runs. A score has to be in range when it's recorded, and the workshop's
scribes have to be within their dials.

### How it's tested

The page tests draw with a mouse, fingers and keys, and read back the chart, the message, the overlays,
the figures, the dials and a trimmer's lines. One works out each chapter's score from the percentages on
show, and another does so for every cell of the standings. Others measure each chart at fifteen widths
and the standings at eleven, in the fonts that are installed. The reader and the trimmer are each compared
with a slow, plain model, and so are random runs of links and edits in two tabs. Others let several tabs'
scores land in any order, and measure the sheet in fifty windows. The scripts in test/ race real windows
for best scores, and measure contrast in emulated forced colors. Tests also check that every chapter can be
won, and that the old pictures win none.

## The code

    stet test           # runs the tests, which need Chromium
    stet test --scripts # also runs the scripts in test/, which need Python 3.10 or later
    stet prove          # proves the claims
    stet release        # writes the site to site/dist

The code is all in site/src. A view's styles are in the .css file of the same name, and site/style.css has
the colors and the page's layout, including the sheet's sizes.

| Subject | Rules, with no vars or views | State | Views |
|-|-|-|-|
| Signs and links | point, stroke, things, alphabet, folio, spelling | sign_store | glyph, sharing |
| The sheet | input, pen, hold | desk, drawing, reshaping | studio, board, sheet, ink_well, advice, tools |
| The scribes | scribes, wearing, tilting, flipping, trimming, workshop | | scriptorium, hiring |
| The reader | offset, shape, reader, trial, message | | results, chart, letter, comparison |
| Chapters and scores | chapters, bests, old_save, forecast, scorecard | journey, progress | timeline, standings |
| The page | | | app, masthead, ancestry |

The files wearing_spec, tilting_spec, flipping_spec, trimming_spec, shape_spec and parabola_spec never run.
They hold definitions and lemmas for the claims, and mustn't be merged with the code that they check.

A rule's tests are in the .tests file of the same name. The page tests go by subject, and they share the
alphabets, gestures, saves and ways to read the screen that are in site/src/helpers.

| Subject | Page tests |
|-|-|
| The sheet | drawing, reshaping, slipping, putting_back, focus |
| Saving and links | saving, sharing, bringing_back |
| The scribes | journey, hiring, hiring_a_trimmer |
| The reader | results, chart |
| Chapters and scores | timeline, progress (best scores), standings |
| The page | app, masthead, layout |

The page uses Stet's look, icons, tabs, dialog, toasts, shortcuts, undo, sortable and data_table. It
leaves out tooltips, since its few icon-only buttons are plain enough, and extra/sortable's dragging
helper, which makes a finger rest before it moves and so doesn't suit a pen or a handle.
