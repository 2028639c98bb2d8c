// A link that carries an alphabet, and what happens when someone opens one.
import browser
import icons { Icon }
import router
import widgets/dialog
import widgets/toasts
import ./alphabet { Alphabet }
import ./desk
import ./glyph { Glyph }
import ./sign_store
import ./spelling { read_alphabet, spell }
import ./things { Thing, names_of }

action copy_link() {
  skip if running

  address = window.location.origin + window.location.pathname
  if await Clipboard.write("{address}?signs={spell(sign_store.alphabet)}") {
    toasts.show("Copied a link to your alphabet.", kind: :success)
  } else {
    toasts.show("This browser wouldn't copy the link.", kind: :error)
  }
}

pub view ShareButton() {
  <button
    class="small ghost"
    disabled={sign_store.alphabet.signs.is_empty()}
    on.click={copy_link()}
  >
    <Icon name={icons.link}/>"Share"
  </button>
}

// A link never replaces the player's own signs without asking.
pub view Gift() {
  live offered = read_alphabet(router.query("signs") else "")
  live at_stake =
    Thing.all.filter(it => @offered.signs.has(it) and sign_store.alphabet.signs.has(it))

  fn close() { router.replace("?") }

  fn accept() {
    desk.abandon_gesture()
    sign_store.adopt(@offered)
    close()
  }

  if router.query("signs") is none { return }
  <dialog.Dialog aria-label="A shared alphabet" on.close={close()}>
    <h2>"Someone has sent you an alphabet"</h2>
    if @offered.signs.is_empty() {
      <p>"But none of its signs can be read. The link may have been cut short."</p>
      <footer><button class="primary" on.click={close()}>"Close"</button></footer>
    } else {
      <Specimen letters={@offered}/>
      if not @at_stake.is_empty() {
        <p>"It would replace your {names_of(@at_stake)}."</p>
        <p class="muted">
          "Your own signs can be brought back with “Bring back my signs”. Each is kept until you redraw, reshape or erase the one in its place."
        </p>
      }
      <footer>
        <button on.click={close()}>"No thanks"</button>
        <button class="primary" on.click={accept()}>"Use these signs"</button>
      </footer>
    }
  </dialog.Dialog>
}

view Specimen(letters: Alphabet) {
  <ul class="specimen">
    for thing, sign in letters.signs { <li><Glyph stroke={sign}/>{thing.title}</li> }
  </ul>
}
