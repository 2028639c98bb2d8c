// The title, and the rules for anyone who wants them.
import widgets/dialog
import ./ancestry { Ancestry }
import ./desk

pub view Masthead() {
  var shows_rules = false

  <header class="masthead">
    <div class="title">
      <h1>"Letters That Survive Copying"</h1>
      <p>
        "The letter A began as an ox's head. Invent signs that can still be read once hurried scribes have worn them down. "
        <button class="link" on.click={@shows_rules = true}>"How it works"</button>
      </p>
    </div>
    <Ancestry thing={desk.thing}/>
  </header>
  if @shows_rules { <Rules on.close={@shows_rules = false}/> }
}

view Rules(on.close) {
  <dialog.Dialog aria-label="How it works" on.close={on.close()}>
    <h2 tabindex="-1" autofocus>"How it works"</h2>
    <ol class="rules">
      <li>
        <b>"You draw. "</b>
        "Each sign is one stroke through three dots, and its ink is limited. It needn't look like anything."
      </li>
      <li>
        <b>"The scribes copy. "</b>
        "Each sees only the copy before, follows one habit, and never adds a corner. Any change of direction is a corner, so a curve is a run of gentle ones."
      </li>
      <li>
        <b>"The reader reads. "</b>
        "Each worn sign is taken for the original that it's most like, by shape alone. If two originals get the same percentage for first place, it's unreadable."
      </li>
      <li>
        <b>"You score "</b>
        "a point for each sign in the message that's read correctly. Reshape or redraw a sign, and the results follow."
      </li>
    </ol>
    <p class="muted small-print">
      "Corners go one at a time, beginning with the one that juts out least, and the rest are then judged afresh. Of several that jut out equally, the highest goes, and of those the farthest left, on the copy that the scribe was given. Any that still tie are at the very same place, and go together. Only a trimmer cuts off a stroke's ends. Bends are judged to the nearest degree, and a tilted sign is shrunk if it wouldn't fit."
    </p>
    <p class="muted about-trimming">
      "The workshop's trimmer keeps between two ruled lines. Tails are cut off, and any other part that's beyond a line is cut down to it. A pointed tip keeps its point if cutting it flat would add a corner."
    </p>
    <p class="muted">
      "To draw with the keyboard, tab to the sheet. The arrow keys aim, in finer steps with Shift. Space makes a corner, Enter lifts the pen, and Escape cancels."
    </p>
    <h3>"Reshaping"</h3>
    <div class="about-reshaping">
      <p>
        "Reshape gives each end and corner a handle, until you press Done. Drag a handle to move it, or drag from a side to pull out a new corner. Remove point takes out the one that you've chosen. When you let go, a shape that misses a dot or needs too much ink goes back."
      </p>
      <p class="muted">
        "With the keyboard, Space chooses the next point or side, and Shift+Space the one before. The arrow keys move the point, or pull a corner from the middle of the side. Enter lets go, Escape or Undo puts it back, and Delete removes the point."
      </p>
    </div>
    <h3>"The standings"</h3>
    <div class="about-standings">
      <p>
        "Once you've sent a chapter, the table shows what its reader would make of today's signs, even while you hold a point. A margin is the worn sign's percentage against its own original, less its highest against any other, so it has to be above 0. Only sending sets a best score."
      </p>
      <p class="muted">
        "Choose a margin to send that chapter at once and see why. With the keyboard, tab to it and press Enter."
      </p>
    </div>
    <footer><button class="primary" on.click={on.close()}>"Back to the drawing"</button></footer>
  </dialog.Dialog>
}
