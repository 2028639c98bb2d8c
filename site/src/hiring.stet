// The controls for the player's own line of scribes.
import icons { Icon }
import storage
import extra/sortable { Move, Sortable }
import ./chapters { Scribe }
import ./glyph { Glyph }
import ./scribes { Habit }
import ./stroke { Stroke }
import ./workshop { Crew, dial_for, first_hires, next_name, turned_to }

table Trade    | label: Str       | habit: Habit {
  dropper      | "Corner dropper" | :drops_corners(150)
  straightener | "Straightener"   | :straightens(45)
  tilter       | "Tilter"         | :tilts(15)
  flipper      | "Flipper"        | :mirrors
  trimmer      | "Trimmer"        | :trims(600)
}

live saved = storage.slot("workshop", Crew { scribes: first_hires })
pub live line = @saved.value.scribes

fn hire(habit: Habit) {
  @saved.change(crew => {
    if next_name(crew.scribes) is some(name) { crew.scribes.push(Scribe { name, habit }) }
  })
}

fn adjust(name: Str, value: Int) {
  @saved.change(crew => {
    if edit crew.scribes.first_where(it => it.name == name) is some(scribe) {
      scribe.habit = turned_to(scribe.habit, value)
    }
  })
}

fn reorder(move: Move<Text>) {
  @saved.change(crew => move.apply(edit crew.scribes, it => it.name))
}

fn dismiss(name: Str) {
  @saved.change(crew => crew.scribes.retain(it => it.name != name))
}

// `copies` is the descent of the sign that's on the sheet.
pub view Hiring(copies: [Stroke]) {
  if @line.is_empty() {
    <p class="muted">"With no scribes, the reader gets your originals."</p>
  }
  <Sortable
    class="hires"
    items={@line}
    id={scribe => scribe.name}
    name={scribe => scribe.name}
    label="Your scribes"
    by_handle_only
    on.move={reorder(value)}
  >
    view row(scribe) { <Hire scribe={scribe} copies={copies}/> }
  </Sortable>
  <div class="vacancies" role="group" aria-label="Hire a scribe">
    for trade in Trade.all {
      <button class="small" disabled={next_name(@line) is none} on.click={hire(trade.habit)}>
        <Icon name={icons.plus}/>{trade.label}
      </button>
    }
  </div>
}

view Hire(scribe: Scribe, copies: [Stroke]) {
  place = @line.find_where(it => it.name == scribe.name) else return

  <div class="hire">
    <Glyph stroke={copies[place + 1]} model={copies[place]} lines={scribe.habit.lines()}/>
    <div class="terms">
      <strong>{scribe.name}</strong>
      <span class="habit">{scribe.habit.description()}</span>
    </div>
    if dial_for(scribe.habit) is some(dial) {
      <input
        type="range"
        aria-label="{scribe.name}'s habit"
        aria-valuetext={scribe.habit.description()}
        min={dial.low}
        max={dial.high}
        step={dial.step}
        value={dial.value}
        on.input={adjust(scribe.name, value)}
      />
    }
    <button
      class="ghost icon small"
      aria-label="Dismiss {scribe.name}"
      on.click={dismiss(scribe.name)}
    >
      <Icon name={icons.x}/>
    </button>
  </div>
}
