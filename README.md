# Letters That Survive Copying

The letter A began as a picture of an ox's head. In this game you invent a small alphabet, a line of
hurried scribes wears it down, and a reader tries a message in what's left.

1. **Draw** each sign in one stroke, through its three dots, before the ink runs out. Drag, or tap
   from corner to corner. On the keyboard, the arrows aim, Space makes a corner and Enter lifts the pen.
2. **Send it to the reader.** A chart shows each sign's descent beside the message, and each worn sign
   is laid over the originals to show why it was read as it was.
3. **Redraw** what was misread, and the results follow.

Five chapters go from Sinai to Rome, and from three signs to six. One alphabet can survive them all.
In the workshop you hire your own scribes, and Share copies a link to your signs. The browser keeps
your signs and best scores, but not the workshop's scribes.

It's written in Stet, whose pages are experimental, and it has only been tried in Chromium.

    stet run --watch    # serves it at http://127.0.0.1:8080
    stet test           # needs Node 22.15 or later, and Chromium
    stet prove
    stet release        # writes the site to site/dist

## Where the brief was silent

- **A corner is any change of direction,** so a curve is a run of gentle corners. A scribe who turns
  a circle into a diamond leaves fewer corners, though sharper ones.
- **"By shape alone"** ignores a sign's size, its position and the way that the pen went. It doesn't
  ignore a tilt or a flip. Signs are compared on a grid of 25 by 25 cells.
- **A tie** is two originals with the same whole percentage for first place. The page shows those figures.
- **A sign scores each time** that it's in the message.
- Some scribes flip a sign, as happened when writing changed direction.
- A stroke is steadied when the pen lifts, and it's the steadied line that has to pass the dots.

## The rules, and how they're kept

| Proved | Only tested |
|-|-|
| Each copy is made from the previous copy and one scribe's habit, and nothing else. | That a tilt or a flip goes the stated way. |
| No copy has more corners than any before it. | What counts as a change of direction, against a separate count. |
| Dropping and straightening keep both ends, use only points that were there, and leave no corner under the limit. A sign with no such corner is unchanged. | How sides and angles are measured, which habit uses which measure, and which corner goes first. |
| The reader compares the last copy with every original, and chooses one just when its likeness is higher than all the rest. Two originals that look the same are never chosen. | The likeness itself, and that size, position and direction don't affect it. |
| The score is the number of signs in the message that were read as what was meant. | That the page shows that score, and keeps the best. |
| A stroke is accepted just when it passes every dot and is within its ink, even if it comes from a link or from storage. The pen can't overdraw its ink. | How length and nearness to a dot are measured, and that steadying never loses a dot. |

The proofs are about calls that return, and don't rule out a panic. Everything on the screen is only
tested: page tests draw with a mouse, fingers and keys, and read back the chart, the message and the
figures. A test also checks that every chapter can be won, and that the old pictures win none.

## The code

It's all in site/src.

| Part | Files |
|-|-|
| Rules, with no vars or views | point, stroke, pen, things, alphabet, scribes, shape, reader, trial, message, chapters, workshop, spelling |
| State | portfolio (the alphabet), desk (the gestures), journey (the chapter), progress |
| Views | app, masthead, ancestry, timeline, studio, board, glyph, scriptorium, hiring, results, chart, letter, comparison, sharing |

The page uses Stet's look, icons, tabs, dialog, toasts, shortcuts, undo, sortable and data_table. It
leaves out tooltips, since its few icon-only buttons are plain enough, and extra/sortable's dragging
helper, which makes a finger rest before it moves and so doesn't suit a pen.
