// A game in which the player invents an alphabet, and hurried scribes wear it down.
import site
import widgets/shortcuts { Command }
import widgets/tabs
import widgets/toasts
import ./desk
import ./journey
import ./masthead { Masthead }
import ./results { Results }
import ./scriptorium { Scriptorium }
import ./sharing { Gift }
import ./sign_store { Direction }
import ./standings { Standings }
import ./studio { Studio }
import ./timeline { Timeline }

const config = site.Config { base: "./" }

const commands: List<Command<Direction>> = [
  Command { id: :back, label: "Undo", keys: "mod+z" },
  Command { id: :forward, label: "Redo", keys: "mod+shift+z" },
]

view Page() {
  var listener = shortcuts.Listener()

  <main
    id="top"
    class="page"
    on.keydown={
      // A point stays held when the focus leaves the sheet.
      if event.key == "Escape" and desk.is_reshaping { desk.abandon_gesture() }
      if @listener.press(event, commands) is some(direction) {
        desk.retrace(direction, journey.rack)
      }
    }
  >
    <Masthead/>
    <Timeline/>
    <tabs.Panel id="chapters" class="workbench">
      <Studio things={journey.rack}/>
      <div class="beside">
        <Standings/>
        <Scriptorium/>
      </div>
    </tabs.Panel>
    <Results/>
    <Gift/>
    <toasts.ToastList/>
  </main>
}
